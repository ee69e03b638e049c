// Gives a verb to its subject, or asks whose it is. Which verb and which subject is up to
// first_verbs.stet and joined_verbs.stet, or to the writer's answer.
import ./account { Answer }
import ./lexicon
import ./people { Person, PersonId, Reader }
import ./reading_rules
import ./retell
import ./roles { Question, ask }
import ./subjects { Subject, can_be_subject, leads_main_clause }
import ./syntax { key_at }
import ./verbs { Inflection }
import ./words { Sentence, Word }

pub fn inflect(word: Str, may_be_plural: Bool) -> Inflection? {
  verbs.inflect(word, is_plural: false)
    else if may_be_plural { verbs.inflect(word, is_plural: true) } else { none }
}

// Attaches a verb to the first of these subjects, or asks whose it is. A word that's the same for
// every reader, such as "sent", needs neither.
pub fn link(edit sentence: Sentence, at: Int, subjects: [Subject], is_sure: Bool) {
  require can_be_subject(sentence[subjects[0].at], subjects[0].person)

  claim if reading_rules.is_tied_together(old sentence) { reading_rules.is_tied_together(sentence) }

  word = sentence.get(at) else return
  if not is_open(word) { return }
  forms = inflect(word.key, subjects[0].is_plural) else return

  // "They put" may be in the past, and then mustn't become "Sam puts".
  if is_sure and word.role is :literal and not verbs.is_past(word.key) {
    sentence[at].role = :verb(subjects[0].at, forms)
  } else {
    ask_whose(edit sentence[at], subjects)
  }
}

// Whether the word could be made a verb, without going against the writer.
fn is_open(word: Word) -> Bool {
  word.kind is :plain
    and word.role is :literal | :in_doubt(Question { topic: :whose_verb, .. })
    and word.answer is none
    and not lexicon.is_function_word(word.key)
}

// Adds to the choices, if this is already being asked.
pub fn ask_whose(edit word: Word, subjects: [Subject]) {
  var choices = List<Answer>()
  if word.role is :in_doubt(question) {
    choices = question.choices.filter(each => each != :as_typed)
  }

  for subject in subjects { choices.push_unique(:verb_of(subject.person)) }
  word.role = ask(:whose_verb, choices)
}

// Asks whose a verb is, unless it's the same in every letter. The subjects are in their order.
pub fn ask_if_changed(edit sentence: Sentence, at: Int, subjects: [Subject], people: [Person]) {
  claim if reading_rules.is_tied_together(old sentence) { reading_rules.is_tied_together(sentence) }

  if is_open(sentence[at]) and may_change(sentence, at, subjects, people) {
    ask_whose(edit sentence[at], subjects.reversed())
  }
}

// A joined verb goes with `own`, the person's last appearance as a subject, and not with the nearer
// mention in "you say I was at your office and have proof".
pub fn attach_as_answered(edit sentence: Sentence, at: Size, person: PersonId, own: Subject?) {
  require sentence[at].kind is not :plain or sentence[at].role is not :mention(_)
  require own is not some(earlier) or can_be_subject(sentence[earlier.at], person)

  claim if reading_rules.is_tied_together(old sentence) { reading_rules.is_tied_together(sentence) }

  forms = inflect(sentence[at].key, may_be_plural: true) else return
  subject = if own is some(earlier) {
    some(earlier.at)
  } else {
    sentence[..at].find_last_where(word => can_be_subject(word, person))
      else sentence.find_where(word => can_be_subject(word, person))
  }

  if subject is some(position) and sentence[at].kind is :plain {
    sentence[at].role = :verb(position, forms)
  }
}

// Whether any letter would have another word here, if this were the subject's verb.
pub fn would_change(sentence: [Word], at: Int, subject: Subject, people: [Person]) -> Bool {
  key = key_at(sentence, at)
  forms = inflect(key, subject.is_plural) else return false
  Reader.all.any(reader => retell.verb_form(sentence, subject.at, forms, people, reader.id) != key)
}

// The same for each of these subjects, back to the last one that surely began a main clause.
pub fn may_change(sentence: [Word], at: Int, subjects: [Subject], people: [Person]) -> Bool {
  for subject in reverse subjects {
    if would_change(sentence, at, subject, people) { return true }
    if leads_main_clause(sentence, subject) { break }
  }

  false
}
