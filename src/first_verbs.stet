// Finds the first verb of a subject, and that of any "who" or "which" after it.
import ./chars
import ./clauses
import ./joined_verbs { aside_may_go_on, may_be_anothers_verb }
import ./lexicon
import ./people { Person }
import ./phrases
import ./possible_subjects
import ./reading_rules
import ./subjects { Candidate, Subject, can_be_subject, follows_another_person, relative_after }
import ./syntax { is_aside_punctuation, key_at, previous, verb_position }
import ./verb_links { ask_if_changed, ask_whose, inflect, link, would_change }
import ./verb_signs { is_verb_by_list }
import ./verbs
import ./words { Sentence, Word }

pub fn attach(edit sentence: Sentence, candidate: Candidate, people: [Person]) {
  claim reading_rules.are_same(sentence, old sentence)
  claim if reading_rules.is_tied_together(old sentence) { reading_rules.is_tied_together(sentence) }

  subject = candidate.subject
  attach_relative_verb(edit sentence, subject, people)
  if candidate.verb_of_doubtful_who is some(verb) {
    ask_if_changed(edit sentence, verb, [subject], people)
  }

  if not candidate.is_object {
    attach_main_verb(edit sentence, subject, people)
  } else if sentence[subject.at].is_name() {
    ask_about_objects_verb(edit sentence, subject, candidate.possible_verb, people)
  }
}

// A name that looks like an object may be a subject all the same.
fn ask_about_objects_verb(
  edit sentence: Sentence,
  object: Subject,
  possible_verb: Int?,
  people: [Person],
) {
  after = syntax.next(sentence, object.at)
  if syntax.standing(sentence, object.at) is :unclear and is_verb_by_list(sentence, after) {
    link(edit sentence, after, [object], is_sure: false)
  }

  if possible_verb is some(verb)
      and not possible_subjects.ends_longer_subject(sentence, object.at) {
    ask_if_changed(edit sentence, verb, [object], people)
  }
}

// As in "Ms. Vale, who has waited".
fn attach_relative_verb(edit sentence: Sentence, subject: Subject, people: [Person]) {
  relative = relative_after(sentence, subject) else return
  verb = verb_position(sentence, relative)
  is_sure = if sentence[relative].key == "who" {
    not (follows_another_person(sentence, subject.at)
      and would_change(sentence, verb, subject, people))
  } else {
    // "Which" isn't the agency in "a letter from the Office, which is enclosed".
    syntax.standing(sentence, subject.at) is not :object
  }

  link(edit sentence, verb, [subject], is_sure)
}

fn attach_main_verb(edit sentence: Sentence, subject: Subject, people: [Person]) {
  if syntax.is_inverted(sentence, subject.at) {
    return link(edit sentence, subject.at - 1, [subject], is_sure: true)
  }

  at = verb_position(sentence, subject.at)
  key = key_at(sentence, at)
  who = clauses.who_after_aside(sentence, subject.at)
  if (is_aside_punctuation(key) and key != ")") or who is not none {
    if clauses.verb_after_aside(sentence, at) is some(verb) {
      is_sure = key_at(sentence, subject.at - 1) != ","
        and not (aside_may_go_on(sentence, verb)
          and may_be_anothers_verb(sentence, verb, [subject], people))
      link(edit sentence, verb, [subject], is_sure)
      attach_like(edit sentence, verb, subject, people, is_sure: false)
    } else if who is some(late) {
      // No comma leads to the verb in "Ms. Vale (82) who lives alone has called".
      ask_about_unclear_verb(edit sentence, late.at, subject, people)
    }
  } else if key == "like" and sentence[subject.at].key == "they" {
    attach_like(edit sentence, at, subject, people, is_sure: true)
  } else if lexicon.prepositions.has(key) {
    // "Ms. Vale of Elm Street has" is plain enough, but a longer phrase may hold another subject.
    for verb in at + 1..sentence.size {
      if is_verb_by_list(sentence, verb) {
        return link(
          edit sentence,
          verb,
          [subject],
          is_sure: sentence[at + 1..verb].all(word => chars.is_capitalized(word.text)),
        )
      }
    }
  } else if verbs.is_finite(key) or ends_as_verb(key) {
    is_sure = verbs.is_finite(key)
      or not sentence[subject.at].is_name()
      or not follows_noun(sentence, subject.at)
    link(edit sentence, at, [subject], is_sure)
  } else if not verbs.rare_pasts.has(key) {
    ask_about_unclear_verb(edit sentence, at, subject, people)
  }
}

// "Like" is a preposition too, so `link` passes it over. It's a verb in "they like the plan", and
// may be one in "they, however, like the plan".
fn attach_like(
  edit sentence: Sentence,
  at: Size,
  subject: Subject,
  people: [Person],
  is_sure: Bool,
) {
  require can_be_subject(sentence[subject.at], subject.person)

  claim if reading_rules.is_tied_together(old sentence) { reading_rules.is_tied_together(sentence) }

  word = sentence[at]
  is_unclaimed = word.kind is :plain and word.role is :literal and word.answer is none
  if word.key != "like" or not is_unclaimed { return }
  forms = inflect(word.key, subject.is_plural) else return
  if is_sure {
    sentence[at].role = :verb(subject.at, forms)
  } else if would_change(sentence, at, subject, people) {
    ask_whose(edit sentence[at], [subject])
  }
}

fn ends_as_verb(key: Str) -> Bool {
  key.bytes is ['a'..='z', ..]
    and verbs.has_s_ending(key)
    and not lexicon.adverbs_in_s.has(key)
    and not lexicon.spans_of_time.has(key)
}

// The word at `start` may be a verb that isn't listed, as in "they certify", or may only lead to
// one, as in "they very rarely answer".
fn ask_about_unclear_verb(edit sentence: Sentence, start: Int, subject: Subject, people: [Person]) {
  claim if reading_rules.is_tied_together(old sentence) { reading_rules.is_tied_together(sentence) }

  first = sentence.get(start) else return
  if first.kind is :ending or first.key is ")" | ":" { return }
  if first.key.bytes is ['a'..='z', ..] { ask_if_changed(edit sentence, start, [subject], people) }
  for verb in phrases.delayed_verbs(sentence, subject.at, start) {
    ask_if_changed(edit sentence, verb, [subject], people)
  }
}

fn follows_noun(sentence: [Word], at: Size) -> Bool {
  syntax.could_start_noun(sentence, previous(sentence, at))
}
