// Finds the verbs that have to agree with each person in a sentence.
import ./account { Answer }
import ./chars
import ./clauses { is_lone_comma }
import ./lexicon
import ./people { Person, PersonId, Reader }
import ./person_words
import ./phrases
import ./possible_subjects
import ./reading_rules
import ./retell
import ./roles { Mention, Question, ask }
import ./syntax { is_aside_mark, key_at, next, previous, verb_position }
import ./verb_signs {
  is_verb_after_joint, is_verb_by_list, is_verb_by_list_or_ending, is_verb_by_list_or_object,
  takes_object,
}
import ./verbs { Inflection }
import ./words { Sentence, Word }

// A mention that a verb could agree with. One that isn't sure may be an object instead, as in
// "Records show Ms. Vale paid", so only the writer can give it a verb.
data Subject { at: Size, person: PersonId, is_plural: Bool, is_sure: Bool = true }

pub fn attach(edit sentence: Sentence, people: [Person]) {
  claim reading_rules.are_same(sentence, old sentence)
  claim if reading_rules.is_tied_together(old sentence) { reading_rules.is_tied_together(sentence) }

  var subjects = List<Subject>()
  phrase_joints = phrases.joints(sentence)

  // The latest object that has a "who" or a "which" of its own, until another subject comes.
  var described: Subject? = none

  // The same, but kept past a subject, which may only be inside a phrase.
  var last_described: Subject? = none
  for at in 0..sentence.size {
    if sentence[at].key == ";" {
      subjects.clear()
      described = none
      last_described = none
    }

    if sentence[at].answer is some(:verb_of(person)) {
      own = if described?.person == person {
        described
      } else {
        subjects.last_where(subject => subject.person == person)
      }

      is_joined = phrase_joints.has(at) or clauses.is_joint(sentence, previous(sentence, at))
      attach_as_answered(edit sentence, at, person, if is_joined { own } else { none })
    }

    :mention(mention) = sentence[at].role else {
      if is_span_of_time(sentence, at) { continue }
      if described is some(object) {
        attach_verb_after_who(edit sentence, at, object, subjects, people)
      }

      attach_joined_verb(edit sentence, at, subjects, people)
      if phrase_joints.get(at) is some(joint) {
        attach_verb_after_phrase(edit sentence, at, joint, subjects, last_described, people)
      }

      continue
    }

    if mention.form is not :subject | :object { continue }
    is_name = sentence[at].is_name()
    is_plural = if is_name { people[mention.person].is_plural } else { sentence[at].key == "they" }
    subject = Subject { at, person: mention.person, is_plural }
    attach_relative_verb(edit sentence, subject, people)
    doubtful_verb = verb_of_doubtful_who(sentence, at)
    if doubtful_verb is some(verb) { ask_if_changed(edit sentence, verb, [subject], people) }
    if mention.form is :subject {
      attach_main_verb(edit sentence, subject, people)
      is_sure = subjects.is_empty() or not is_named_in_passing(sentence, subject)
      subjects.push(Subject { ..subject, is_sure })
      described = none
      continue
    }

    has_relative = own_relative(sentence, subject) is not none
    if has_relative {
      described = subject
      last_described = subject
    }

    if not is_name { continue }
    if syntax.standing(sentence, at) is :unclear and is_verb_by_list(sentence, next(sentence, at)) {
      link(edit sentence, next(sentence, at), [subject], is_sure: false)
    }

    // Later verbs may be a doubtful "who"'s too, which only matters if it's a reader.
    main_verb = possible_subjects.verb_of(sentence, at)
    has_doubtful_who = doubtful_verb is not none and mention.person < Reader.all.size
    if not has_relative and (main_verb is not none or has_doubtful_who) {
      subjects.push(Subject { ..subject, is_sure: false })
    }

    if main_verb is some(verb) and not possible_subjects.ends_longer_subject(sentence, at) {
      ask_if_changed(edit sentence, verb, [subject], people)
    }
  }
}

// As Mr. Lee is in "called the bank and Mr. Lee and is upset" and "paid, Mr. Lee says, and is
// current", where an earlier subject's verbs go on after him.
fn is_named_in_passing(sentence: [Word], subject: Subject) -> Bool {
  if syntax.is_inverted(sentence, subject.at) or own_relative(sentence, subject) is not none {
    return false
  }

  before = key_at(sentence, subject.at - 1)
  at = verb_position(sentence, subject.at)
  key = key_at(sentence, at)
  if is_aside_mark(key) {
    return before == "," or clauses.verb_after_aside(sentence, at) is none
  }

  if lexicon.prepositions.has(key) {
    for later in at..sentence.size {
      if is_verb_by_list(sentence, later) { break }
      if clauses.is_joint(sentence, later) { return true }
    }
  }

  lexicon.conjunctions.has(key)
    or (lexicon.saying_verbs.has(key)
      and is_aside_mark(before)
      and is_aside_mark(key_at(sentence, at + 1)))
}

// As in "and weeks later", which only looks like a joined verb.
fn is_span_of_time(sentence: [Word], at: Size) -> Bool {
  key_at(sentence, at + 1) is "later" | "ago" and lexicon.spans_of_time.has(sentence[at].key)
}

fn inflect(word: Str, may_be_plural: Bool) -> Inflection? {
  verbs.inflect(word, is_plural: false)
    else if may_be_plural { verbs.inflect(word, is_plural: true) } else { none }
}

// Attaches a verb to the first of these subjects, or asks whose it is. A word that's the same for
// every reader, such as "sent", needs neither.
fn link(edit sentence: Sentence, at: Int, subjects: [Subject], is_sure: Bool) {
  require can_be_subject(sentence[subjects[0].at], subjects[0].person)

  claim if reading_rules.is_tied_together(old sentence) { reading_rules.is_tied_together(sentence) }

  word = sentence.get(at) else return
  if not is_open(word) { return }
  forms = inflect(word.key, subjects[0].is_plural) else return

  // "They put" may be in the past, and then mustn't become "Sam puts".
  if is_sure and word.role is :literal and not verbs.is_past(word.key) {
    sentence[at].role = :verb(subjects[0].at, forms)
  } else {
    ask_whose(edit sentence[at], subjects)
  }
}

// Whether the word could be made a verb, without going against the writer.
fn is_open(word: Word) -> Bool {
  word.kind is :plain
    and word.role is :literal | :in_doubt(Question { topic: :whose_verb, .. })
    and word.answer is none
    and not lexicon.is_function_word(word.key)
}

// Adds to the choices, if this is already being asked.
fn ask_whose(edit word: Word, subjects: [Subject]) {
  var choices = List<Answer>()
  if word.role is :in_doubt(question) {
    choices = question.choices.filter(each => each != :as_typed)
  }

  for subject in subjects { choices.push_unique(:verb_of(subject.person)) }
  word.role = ask(:whose_verb, choices)
}

// Asks whose a verb is, unless it's the same in every letter. The subjects are in their order.
fn ask_if_changed(edit sentence: Sentence, at: Int, subjects: [Subject], people: [Person]) {
  claim if reading_rules.is_tied_together(old sentence) { reading_rules.is_tied_together(sentence) }

  if is_open(sentence[at]) and may_change(sentence, at, subjects, people) {
    ask_whose(edit sentence[at], subjects.reversed())
  }
}

// A joined verb goes with `own`, the person's last appearance as a subject, and not with the nearer
// mention in "you say I was at your office and have proof".
fn attach_as_answered(edit sentence: Sentence, at: Size, person: PersonId, own: Subject?) {
  require sentence[at].kind is not :plain or sentence[at].role is not :mention(_)
  require own is not some(earlier) or can_be_subject(sentence[earlier.at], person)

  claim if reading_rules.is_tied_together(old sentence) { reading_rules.is_tied_together(sentence) }

  forms = inflect(sentence[at].key, may_be_plural: true) else return
  subject = if own is some(earlier) {
    some(earlier.at)
  } else {
    sentence[..at].find_last_where(word => can_be_subject(word, person))
      else sentence.find_where(word => can_be_subject(word, person))
  }

  if subject is some(position) and sentence[at].kind is :plain {
    sentence[at].role = :verb(position, forms)
  }
}

pub fn can_be_subject(word: Word, person: PersonId) -> Bool {
  word.role is :mention(mention) and mention.person == person and mention.form is :subject | :object
}

fn relative_after(sentence: [Word], subject: Subject) -> Int? {
  relative = subject.at + if key_at(sentence, subject.at + 1) is "," | "(" { 2 } else { 1 }
  match key_at(sentence, relative) {
    // With no comma, it's the friend in "a friend of Ms. Vale who lives nearby".
    "who" if relative == subject.at + 1 and follows_another_person(sentence, subject.at) => none
    "who" | "which" => relative
    _ if clauses.who_after_aside(sentence, subject.at) is some(who) and who.follows_age => who.at
    else => none
  }
}

// After any aside but an age, the "who" may be another's: "Ms. Vale, mother of a veteran, who is".
fn verb_of_doubtful_who(sentence: [Word], name: Size) -> Int? {
  who = try clauses.who_after_aside(sentence, name)
  verb = verb_position(sentence, who.at)
  if who.follows_age or verb >= sentence.size { none } else { verb }
}

fn follows_another_person(sentence: [Word], at: Size) -> Bool {
  noun = key_at(sentence, at - 2)
  key_at(sentence, at - 1) is "of" | "at" | "for" | "from"
    and (person_words.common_noun(noun) is not none
      or person_words.is_one_person(verbs.base_of(noun)))
}

// As in "Ms. Vale, who has waited".
fn attach_relative_verb(edit sentence: Sentence, subject: Subject, people: [Person]) {
  relative = relative_after(sentence, subject) else return
  verb = verb_position(sentence, relative)
  is_sure = if sentence[relative].key == "who" {
    not (follows_another_person(sentence, subject.at)
      and would_change(sentence, verb, subject, people))
  } else {
    // "Which" isn't the agency in "a letter from the Office, which is enclosed".
    syntax.standing(sentence, subject.at) is not :object
  }

  link(edit sentence, verb, [subject], is_sure)
}

fn attach_main_verb(edit sentence: Sentence, subject: Subject, people: [Person]) {
  if syntax.is_inverted(sentence, subject.at) {
    return link(edit sentence, subject.at - 1, [subject], is_sure: true)
  }

  at = verb_position(sentence, subject.at)
  key = key_at(sentence, at)
  who = clauses.who_after_aside(sentence, subject.at)
  if (is_aside_mark(key) and key != ")") or who is not none {
    if clauses.verb_after_aside(sentence, at) is some(verb) {
      is_sure = key_at(sentence, subject.at - 1) != ","
        and not (aside_may_go_on(sentence, verb)
          and may_be_anothers_verb(sentence, verb, [subject], people))
      link(edit sentence, verb, [subject], is_sure)
      attach_like(edit sentence, verb, subject, people, is_sure: false)
    } else if who is some(late) {
      // No comma leads to the verb in "Ms. Vale (82) who lives alone has called".
      ask_about_unclear_verb(edit sentence, late.at, subject, people)
    }
  } else if key == "like" and sentence[subject.at].key == "they" {
    attach_like(edit sentence, at, subject, people, is_sure: true)
  } else if lexicon.prepositions.has(key) {
    // "Ms. Vale of Elm Street has" is plain enough, but a longer phrase may hold another subject.
    for verb in at + 1..sentence.size {
      if is_verb_by_list(sentence, verb) {
        return link(
          edit sentence,
          verb,
          [subject],
          is_sure: sentence[at + 1..verb].all(word => chars.is_capitalized(word.text)),
        )
      }
    }
  } else if verbs.is_finite(key) or ends_as_verb(key) {
    is_sure = verbs.is_finite(key)
      or not sentence[subject.at].is_name()
      or not follows_noun(sentence, subject.at)
    link(edit sentence, at, [subject], is_sure)
  } else if not verbs.rare_pasts.has(key) {
    ask_about_unclear_verb(edit sentence, at, subject, people)
  }
}

// "Like" is a preposition too, so `link` passes it over. It's a verb in "they like the plan", and
// may be one in "they, however, like the plan".
fn attach_like(
  edit sentence: Sentence,
  at: Size,
  subject: Subject,
  people: [Person],
  is_sure: Bool,
) {
  require can_be_subject(sentence[subject.at], subject.person)

  claim if reading_rules.is_tied_together(old sentence) { reading_rules.is_tied_together(sentence) }

  word = sentence[at]
  is_unclaimed = word.kind is :plain and word.role is :literal and word.answer is none
  if word.key != "like" or not is_unclaimed { return }
  forms = inflect(word.key, subject.is_plural) else return
  if is_sure {
    sentence[at].role = :verb(subject.at, forms)
  } else if would_change(sentence, at, subject, people) {
    ask_whose(edit sentence[at], [subject])
  }
}

fn ends_as_verb(key: Str) -> Bool {
  key.bytes is ['a'..='z', ..]
    and verbs.has_s_ending(key)
    and not lexicon.adverbs_in_s.has(key)
    and not lexicon.spans_of_time.has(key)
}

// The word at `start` may be a verb that isn't listed, as in "they certify", or may only lead to
// one, as in "they very rarely answer".
fn ask_about_unclear_verb(edit sentence: Sentence, start: Int, subject: Subject, people: [Person]) {
  claim if reading_rules.is_tied_together(old sentence) { reading_rules.is_tied_together(sentence) }

  first = sentence.get(start) else return
  if first.kind is :ending or first.key is ")" | ":" { return }
  if first.key.bytes is ['a'..='z', ..] { ask_if_changed(edit sentence, start, [subject], people) }
  for verb in phrases.delayed_verbs(sentence, subject.at, start) {
    ask_if_changed(edit sentence, verb, [subject], people)
  }
}

fn follows_noun(sentence: [Word], at: Size) -> Bool {
  syntax.could_start_noun(sentence, previous(sentence, at))
}

// As it does past "needs" in "Ms. Vale, whose car stalls, needs oil and is old, has called".
fn aside_may_go_on(sentence: [Word], verb: Size) -> Bool {
  rest = sentence[verb..]
  list_end = rest.find_where(word => lexicon.conjunctions.has(word.key)) else return false
  any closer in list_end..rest.size { clauses.ends_aside(rest, closer) }
}

fn attach_joined_verb(edit sentence: Sentence, at: Size, subjects: [Subject], people: [Person]) {
  if may_be_anothers_verb(sentence, at, subjects, people) {
    ask_if_changed(edit sentence, at, subjects, people)
  } else {
    attach_further_verb(edit sentence, at, subjects, people)
  }
}

// As in "I wrote to Ms. Vale, who lives alone and has no car".
fn attach_verb_after_who(
  edit sentence: Sentence,
  at: Size,
  object: Subject,
  subjects: [Subject],
  people: [Person],
) {
  who = last_appearance(sentence, object)
  joint = previous(sentence, at)
  if joint < who
      or not clauses.is_joint(sentence, joint)
      or not would_change(sentence, at, object, people) {
    return
  }

  // A "which" may not mean the object, so it only adds a choice to a question that's asked anyway.
  has_rival = may_change(sentence, at, subjects, people)
  if sentence[who].key == "which" and not has_rival { return }

  is_in_aside = is_in_aside_of(sentence, object, at)
  if is_in_aside and not has_rival and not follows_another_person(sentence, object.at) {
    return attach_joined_verb(edit sentence, at, [object], people)
  }

  if (is_in_aside or may_have_later_verbs(sentence, object))
      and is_verb_after_joint(sentence, at)
      and not is_lone_comma(sentence, joint) {
    link(edit sentence, at, [object] + subjects.reversed(), is_sure: false)
  }
}

fn is_in_aside_of(sentence: [Word], object: Subject, at: Int) -> Bool {
  who = last_appearance(sentence, object)
  who > object.at + 1 and not sentence[who..at].any(word => word.key is "," | ")")
}

// The main verb is still to come after "The letter to Ms. Vale, who is 80,", and is the letter's.
// It may be hers after "This morning Ms. Vale, who is 80,".
fn may_have_later_verbs(sentence: [Word], object: Subject) -> Bool {
  possible_subjects.verb_of(sentence, object.at) is not none
    or any earlier in 0..object.at { is_verb_by_list_or_ending(sentence, earlier) }
}

// As in "Ms. Vale applied in May and after a long wait was denied".
fn attach_verb_after_phrase(
  edit sentence: Sentence,
  at: Size,
  joint: Int,
  subjects: [Subject],
  described: Subject?,
  people: [Person],
) {
  claim if reading_rules.is_tied_together(old sentence) { reading_rules.is_tied_together(sentence) }

  var owners = subjects.filter(subject => subject.at < joint)

  // The phrase is an aside in "Ms. Vale, after the claim was denied, called".
  if owners.last() is some(nearest) and joint == nearest.at + 1 and sentence[joint].key == "," {
    return
  }

  if described is some(object)
      and last_appearance(sentence, object) < joint
      and not owners.any(owner => owner.at > object.at and leads_main_clause(sentence, owner))
      and (sentence[last_appearance(sentence, object)].key == "who"
        or may_change(sentence, at, owners, people))
      and (is_in_aside_of(sentence, object, joint) or may_have_later_verbs(sentence, object)) {
    owners.push(Subject { ..object, is_sure: false })
  }

  if owners.last() is some(nearest)
      and phrases.is_plainly_joined(sentence, joint, at)
      and is_alone_until(sentence, nearest, joint) {
    return link(edit sentence, at, owners.reversed(), is_sure: true)
  }

  if not may_change(sentence, at, owners, people) { return }

  // A name inside the phrase may only seem to be the subject, as in "with my son and Mr. Lee has".
  if sentence[at].role is :verb(subject, _)
      and subject > joint
      and sentence[at].answer is none
      and sentence[subject].is_name()
      and not owners.all(owner => can_be_subject(sentence[subject], owner.person)) {
    sentence[at].role = :literal
  }

  inner = subjects
    .filter(subject => subject.at > joint)
    .map(subject => Subject { ..subject, is_sure: false })
  ask_if_changed(edit sentence, at, owners + inner, people)
}

// Whether this subject has had a verb by the joint, and nothing else can have become a subject.
fn is_alone_until(sentence: [Word], subject: Subject, joint: Size) -> Bool {
  verb = verb_position(sentence, subject.at)
  leads_main_clause(sentence, subject)
    and is_verb_by_list_or_ending(sentence, verb)
    and phrases.joins_only_verbs(sentence, verb, joint)
    and clauses.last_opener(sentence, subject.at, joint) is none
    and not has_another_clause(sentence, subject.at, joint)
}

// Whether any letter would have another word here, if this were the subject's verb.
fn would_change(sentence: [Word], at: Int, subject: Subject, people: [Person]) -> Bool {
  key = key_at(sentence, at)
  forms = inflect(key, subject.is_plural) else return false
  Reader.all.any(reader => retell.verb_form(sentence, subject.at, forms, people, reader.id) != key)
}

// The same for each of these subjects, back to the last one that surely began a main clause.
fn may_change(sentence: [Word], at: Int, subjects: [Subject], people: [Person]) -> Bool {
  for subject in reverse subjects {
    if would_change(sentence, at, subject, people) { return true }
    if leads_main_clause(sentence, subject) { break }
  }

  false
}

// Whether this is a joined verb that only the writer may give to the nearest subject, as in "Ms.
// Vale says that the roof leaks and needs repair".
fn may_be_anothers_verb(sentence: [Word], at: Size, subjects: [Subject], people: [Person]) -> Bool {
  nearest = subjects.last() else return false
  joint = previous(sentence, at)
  if not clauses.is_joint(sentence, joint) or not would_change(sentence, at, nearest, people) {
    return false
  }

  // The name only seems to be a subject in "Mold sickens Ms. Vale and is spreading".
  if joint == next(sentence, nearest.at)
      and is_verb_by_list_or_ending(sentence, nearest.at - 1)
      and sentence[joint].key != "," {
    return is_verb_after_joint(sentence, at)
  }

  opener = clauses.last_opener(sentence, last_appearance(sentence, nearest), at) else return false

  // There's no list in "The form, which Ms. Vale says was sent, is lost".
  is_past_clause = not leads_main_clause(sentence, nearest) and is_lone_comma(sentence, joint)
  not is_past_clause
    and (is_verb_after_joint(sentence, at) or clauses.is_joined_to_verb(sentence, opener, at))
}

// The position of a "who" that means this person and is a subject too, which it isn't in "Ms. Vale,
// who the clerk dislikes".
fn own_relative(sentence: [Word], subject: Subject) -> Int? {
  relative = try relative_after(sentence, subject)
  verb = verb_position(sentence, relative)
  is_subject =
    is_verb_by_list_or_ending(sentence, verb) or sentence.get(verb)?.role is some(:verb(..))
  if is_subject { relative } else { none }
}

fn last_appearance(sentence: [Word], subject: Subject) -> Int {
  own_relative(sentence, subject) else subject.at
}

// As in "Ms. Vale lives alone and has no car".
fn attach_further_verb(edit sentence: Sentence, at: Size, subjects: [Subject], people: [Person]) {
  nearest = subjects.last() else return
  key = sentence[at].key
  joint = previous(sentence, at)
  if not clauses.is_joint(sentence, joint) { return }
  if not is_verb_after_joint(sentence, at) {
    // An unlisted word may be a verb in "calls and shivers", or a noun in "calls and roofers come".
    follows_own_verb = joint == verb_position(sentence, nearest.at) + 1
    if follows_own_verb and sentence[joint].key != "," and verbs.has_s_ending(key) {
      ask_if_changed(edit sentence, at, subjects, people)
    }

    return
  }

  // After "they will call and" or "they want to call and", the next verb has no tense either.
  is_bare = not verbs.is_auxiliary(key) and not verbs.has_s_ending(key)
  if is_bare
      and sentence[nearest.at..at].any(
        word => word.key is "to" | "'ll" | "'d" | "do" | "don't" or verbs.is_modal(word.key)
      ) {
    return
  }

  is_nested = is_inside_another_clause(sentence, nearest)
  if not nearest.is_sure or (is_nested and sentence[joint].key == ",") {
    if not ends_inner_clause(sentence, nearest, at) {
      ask_if_changed(edit sentence, at, subjects, people)
    }

    return
  }

  // A noun can only be joined to another noun, so "works" is a verb after "lives alone and".
  may_be_noun = (not is_verb_by_list_or_object(sentence, at)
      or lexicon.also_nouns.has(verbs.base_of(key)))
    and not takes_object(sentence, at)
    and sentence[previous(sentence, joint)].role is not :verb(..)
  has_rival = is_nested or has_another_clause(sentence, last_appearance(sentence, nearest), at)
  link(edit sentence, at, subjects.reversed(), is_sure: not may_be_noun and not has_rival)
}

// Whether the comma before this verb closes an aside, as in "The form, which Ms. Vale sent, is
// lost".
fn ends_inner_clause(sentence: [Word], subject: Subject, verb: Size) -> Bool {
  joint = previous(sentence, verb)
  if sentence[joint].key != "," or key_at(sentence, joint + 1) == "then" { return false }
  if not is_lone_comma(sentence, joint) {
    opener = sentence[..subject.at].find_last_where(word => word.key == ",") else return false
    return sentence[opener + 1].key is "which" | "who" | "whom" | "whose"
      and not aside_may_go_on(sentence, verb)
  }

  // Nothing is opened by the first comma of "called, waited, was cut off".
  any opener in 0..joint {
    sentence[opener].key == ","
      and (opener < subject.at or not is_verb_by_list(sentence, next(sentence, opener)))
  }
}

fn leads_main_clause(sentence: [Word], subject: Subject) -> Bool {
  subject.is_sure and not is_inside_another_clause(sentence, subject)
}

fn is_inside_another_clause(sentence: [Word], subject: Subject) -> Bool {
  // An object's "who" starts a clause of its own.
  sentence[subject.at].role is :mention(Mention { form: :subject, .. })
    and not syntax.starts_clause(sentence, subject.at)
    and sentence[..subject.at].any(word => match word.role {
      :mention(mention) => mention.person != subject.person or mention.form is :determiner
      :stranger(_) | :in_doubt(_) => true
      else => lexicon.determiners.has(word.key)
    })
}

// Whether something else has had a verb since the subject, as in "She says the form is lost and".
fn has_another_clause(sentence: [Word], subject: Int, end: Size) -> Bool {
  var has_opened = false
  for at in subject + 1..end {
    key = sentence[at].key
    is_own = sentence[at].role is :verb(..) or sentence[previous(sentence, at)].role is :verb(..)
    if has_opened and is_verb_by_list(sentence, at) and not is_own { return true }
    has_opened = has_opened
      or lexicon.subordinators.has(key)
      or lexicon.is_reporting_verb(key)
      or lexicon.other_subjects.has(key)
      or (syntax.starts_clause(sentence, at)
        and not is_verb_by_list(sentence, at)
        and not lexicon.is_adverb(key))
  }

  false
}
