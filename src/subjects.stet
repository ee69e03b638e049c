// The mentions that a verb could agree with, and where each stands in its sentence.
import ./clauses
import ./lexicon
import ./people { Person, PersonId, Reader }
import ./person_words
import ./possible_subjects
import ./roles { Mention }
import ./syntax { is_aside_punctuation, key_at, verb_position }
import ./verb_signs { is_verb_by_list, is_verb_by_list_or_ending }
import ./verbs
import ./words { Word }

// A mention that a verb could agree with. One that isn't sure may be an object instead, as in
// "Records show Ms. Vale paid", so only the writer can give it a verb.
pub data Subject { at: Size, person: PersonId, is_plural: Bool, is_sure: Bool = true }

// A mention that's a subject or an object, and the positions of the verbs that may be its own even
// if it's an object.
pub data Candidate {
  subject: Subject,
  is_object: Bool,
  possible_verb: Int?,         // as in "This morning Ms. Vale called"
  verb_of_doubtful_who: Int?,  // as in "Ms. Vale, a veteran, who is"
}

pub fn candidate_at(sentence: [Word], at: Size, people: [Person]) -> Candidate? {
  :mention(Mention { person, form }) = sentence[at].role else return none
  if form is not :subject | :object { return none }
  (is_name, is_object) = (sentence[at].is_name(), form is :object)
  is_plural = if is_name { people[person].is_plural } else { sentence[at].key == "they" }
  Candidate {
    subject: Subject { at, person, is_plural },
    is_object,
    possible_verb: if is_name and is_object {
      possible_subjects.verb_of(sentence, at)
    } else {
      none
    },
    verb_of_doubtful_who: verb_of_doubtful_who(sentence, at),
  }
}

// Whom a joined verb could belong to, since the start of the sentence or its last semicolon.
pub type SubjectsSoFar {
  pub readonly all: List<Subject> = [],     // in their order
  pub readonly described: Subject? = none,  // the latest object with a "who" or "which" of its own
  last_subject_at: Int = -1,                // of the latest mention that's no object
}

pub fn SubjectsSoFar.new() -> SubjectsSoFar { SubjectsSoFar {} }

// This comes after the candidate's first verbs are attached, since those show whether a "who" is a
// subject.
pub fn SubjectsSoFar.note(edit self, sentence: [Word], candidate: Candidate) {
  subject = candidate.subject

  // Later verbs may be a doubtful "who"'s too, which only matters if it's a reader.
  has_doubtful_who = candidate.verb_of_doubtful_who is not none and subject.person < Reader.all.size
  if not candidate.is_object {
    is_sure = @all.is_empty() or not is_named_in_passing(sentence, subject)
    @all.push(Subject { ..subject, is_sure })
    @last_subject_at = subject.at
  } else if own_relative(sentence, subject) is not none {
    @described = subject
  } else if candidate.possible_verb is not none or has_doubtful_who {
    @all.push(Subject { ..subject, is_sure: false })
  }
}

// The described object, unless a subject has come since. That subject takes the verbs straight
// after a joint, but not those after a phrase, since it may only be inside the phrase.
pub fn SubjectsSoFar.still_described(self) -> Subject? {
  if @described is some(object) and object.at > @last_subject_at { object } else { none }
}

// Where this person last stood as a subject, or as an object whose "who" is one.
pub fn SubjectsSoFar.latest_of(self, person: PersonId) -> Subject? {
  if @still_described() is some(object) and object.person == person { return object }
  @all.last_where(subject => subject.person == person)
}

pub fn can_be_subject(word: Word, person: PersonId) -> Bool {
  word.role is :mention(mention) and mention.person == person and mention.form is :subject | :object
}

// As Mr. Lee is in "called the bank and Mr. Lee and is upset" and "paid, Mr. Lee says, and is
// current", where an earlier subject's verbs go on after him.
fn is_named_in_passing(sentence: [Word], subject: Subject) -> Bool {
  if syntax.is_inverted(sentence, subject.at) or own_relative(sentence, subject) is not none {
    return false
  }

  before = key_at(sentence, subject.at - 1)
  at = verb_position(sentence, subject.at)
  key = key_at(sentence, at)
  if is_aside_punctuation(key) {
    return before == "," or clauses.verb_after_aside(sentence, at) is none
  }

  if lexicon.prepositions.has(key) {
    for later in at..sentence.size {
      if is_verb_by_list(sentence, later) { break }
      if clauses.is_joint(sentence, later) { return true }
    }
  }

  lexicon.conjunctions.has(key)
    or (lexicon.saying_verbs.has(key)
      and is_aside_punctuation(before)
      and is_aside_punctuation(key_at(sentence, at + 1)))
}

pub fn relative_after(sentence: [Word], subject: Subject) -> Int? {
  relative = subject.at + if key_at(sentence, subject.at + 1) is "," | "(" { 2 } else { 1 }
  match key_at(sentence, relative) {
    // With no comma, it's the friend in "a friend of Ms. Vale who lives nearby".
    "who" if relative == subject.at + 1 and follows_another_person(sentence, subject.at) => none
    "who" | "which" => relative
    _ if clauses.who_after_aside(sentence, subject.at) is some(who) and who.follows_age => who.at
    else => none
  }
}

// After any aside but an age, the "who" may be another's: "Ms. Vale, mother of a veteran, who is".
fn verb_of_doubtful_who(sentence: [Word], name: Size) -> Int? {
  who = try clauses.who_after_aside(sentence, name)
  verb = verb_position(sentence, who.at)
  if who.follows_age or verb >= sentence.size { none } else { verb }
}

pub fn follows_another_person(sentence: [Word], at: Size) -> Bool {
  noun = key_at(sentence, at - 2)
  key_at(sentence, at - 1) is "of" | "at" | "for" | "from"
    and (person_words.common_noun(noun) is not none
      or person_words.is_one_person(verbs.base_of(noun)))
}

// The position of a "who" that means this person and is a subject too, which it isn't in "Ms. Vale,
// who the clerk dislikes".
fn own_relative(sentence: [Word], subject: Subject) -> Int? {
  relative = try relative_after(sentence, subject)
  verb = verb_position(sentence, relative)
  is_subject =
    is_verb_by_list_or_ending(sentence, verb) or sentence.get(verb)?.role is some(:verb(..))
  if is_subject { relative } else { none }
}

pub fn last_appearance(sentence: [Word], subject: Subject) -> Int {
  own_relative(sentence, subject) else subject.at
}

pub fn leads_main_clause(sentence: [Word], subject: Subject) -> Bool {
  subject.is_sure and not is_inside_another_clause(sentence, subject)
}

pub fn is_inside_another_clause(sentence: [Word], subject: Subject) -> Bool {
  // An object's "who" starts a clause of its own.
  sentence[subject.at].role is :mention(Mention { form: :subject, .. })
    and not syntax.starts_clause(sentence, subject.at)
    and sentence[..subject.at].any(word => match word.role {
      :mention(mention) => mention.person != subject.person or mention.form is :determiner
      :stranger(_) | :in_doubt(_) => true
      else => lexicon.determiners.has(word.key)
    })
}
