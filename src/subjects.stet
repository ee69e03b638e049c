// The mentions that a verb could agree with, and where each stands in its sentence.
import ./clauses
import ./lexicon
import ./people { PersonId }
import ./person_words
import ./roles { Mention }
import ./syntax { is_aside_mark, key_at, verb_position }
import ./verb_signs { is_verb_by_list, is_verb_by_list_or_ending }
import ./verbs
import ./words { Word }

// A mention that a verb could agree with. One that isn't sure may be an object instead, as in
// "Records show Ms. Vale paid", so only the writer can give it a verb.
pub data Subject { at: Size, person: PersonId, is_plural: Bool, is_sure: Bool = true }

pub fn can_be_subject(word: Word, person: PersonId) -> Bool {
  word.role is :mention(mention) and mention.person == person and mention.form is :subject | :object
}

// As Mr. Lee is in "called the bank and Mr. Lee and is upset" and "paid, Mr. Lee says, and is
// current", where an earlier subject's verbs go on after him.
pub fn is_named_in_passing(sentence: [Word], subject: Subject) -> Bool {
  if syntax.is_inverted(sentence, subject.at) or own_relative(sentence, subject) is not none {
    return false
  }

  before = key_at(sentence, subject.at - 1)
  at = verb_position(sentence, subject.at)
  key = key_at(sentence, at)
  if is_aside_mark(key) {
    return before == "," or clauses.verb_after_aside(sentence, at) is none
  }

  if lexicon.prepositions.has(key) {
    for later in at..sentence.size {
      if is_verb_by_list(sentence, later) { break }
      if clauses.is_joint(sentence, later) { return true }
    }
  }

  lexicon.conjunctions.has(key)
    or (lexicon.saying_verbs.has(key)
      and is_aside_mark(before)
      and is_aside_mark(key_at(sentence, at + 1)))
}

pub fn relative_after(sentence: [Word], subject: Subject) -> Int? {
  relative = subject.at + if key_at(sentence, subject.at + 1) is "," | "(" { 2 } else { 1 }
  match key_at(sentence, relative) {
    // With no comma, it's the friend in "a friend of Ms. Vale who lives nearby".
    "who" if relative == subject.at + 1 and follows_another_person(sentence, subject.at) => none
    "who" | "which" => relative
    _ if clauses.who_after_aside(sentence, subject.at) is some(who) and who.follows_age => who.at
    else => none
  }
}

// After any aside but an age, the "who" may be another's: "Ms. Vale, mother of a veteran, who is".
pub fn verb_of_doubtful_who(sentence: [Word], name: Size) -> Int? {
  who = try clauses.who_after_aside(sentence, name)
  verb = verb_position(sentence, who.at)
  if who.follows_age or verb >= sentence.size { none } else { verb }
}

pub fn follows_another_person(sentence: [Word], at: Size) -> Bool {
  noun = key_at(sentence, at - 2)
  key_at(sentence, at - 1) is "of" | "at" | "for" | "from"
    and (person_words.common_noun(noun) is not none
      or person_words.is_one_person(verbs.base_of(noun)))
}

// The position of a "who" that means this person and is a subject too, which it isn't in "Ms. Vale,
// who the clerk dislikes".
pub fn own_relative(sentence: [Word], subject: Subject) -> Int? {
  relative = try relative_after(sentence, subject)
  verb = verb_position(sentence, relative)
  is_subject =
    is_verb_by_list_or_ending(sentence, verb) or sentence.get(verb)?.role is some(:verb(..))
  if is_subject { relative } else { none }
}

pub fn last_appearance(sentence: [Word], subject: Subject) -> Int {
  own_relative(sentence, subject) else subject.at
}

pub fn leads_main_clause(sentence: [Word], subject: Subject) -> Bool {
  subject.is_sure and not is_inside_another_clause(sentence, subject)
}

pub fn is_inside_another_clause(sentence: [Word], subject: Subject) -> Bool {
  // An object's "who" starts a clause of its own.
  sentence[subject.at].role is :mention(Mention { form: :subject, .. })
    and not syntax.starts_clause(sentence, subject.at)
    and sentence[..subject.at].any(word => match word.role {
      :mention(mention) => mention.person != subject.person or mention.form is :determiner
      :stranger(_) | :in_doubt(_) => true
      else => lexicon.determiners.has(word.key)
    })
}
