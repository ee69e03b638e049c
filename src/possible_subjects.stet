// Judges whether a name that doesn't look like a subject may be one all the same, as it is in "This
// morning Ms. Vale called".
import ./clauses
import ./lexicon
import ./pronoun_forms
import ./syntax { key_at, previous }
import ./verb_signs { is_verb_by_list, is_verb_by_list_or_ending, takes_object }
import ./verbs
import ./words { Word }

// The position of the verb whose subject it may be.
pub fn verb_of(sentence: [Word], name: Size) -> Int? {
  if follows_preposition(sentence, name) { return none }
  at = syntax.verb_position(sentence, name)
  if has_verb_after(sentence, name) { return at }

  // There's no aside in "evicted Ms. Vale, changed the locks, sold the car".
  is_aside = syntax.is_aside_punctuation(key_at(sentence, at))
    and not clauses.is_joint(sentence, at + 1)
    and not is_verb_by_list_or_ending(sentence, syntax.next(sentence, at))
  if is_aside or clauses.who_after_aside(sentence, name) is not none {
    clauses.verb_after_aside(sentence, at)
  } else {
    none
  }
}

// "Like" isn't a preposition in "It looks like Ms. Vale paid".
fn follows_preposition(sentence: [Word], name: Size) -> Bool {
  before = key_at(sentence, name - 1)
  lexicon.prepositions.has(before)
    and not (before == "like"
      and lexicon.seeming_verbs.has(key_at(sentence, previous(sentence, name - 1))))
}

fn has_verb_after(sentence: [Word], name: Size) -> Bool {
  at = syntax.verb_position(sentence, name)
  key = key_at(sentence, at)
  if verbs.rare_pasts.has(key) { return true }
  if not is_verb_by_list_or_ending(sentence, at) or lexicon.is_function_word(key) { return false }

  // The verb has no tense in "helped Ms. Vale apply".
  if not verbs.has_s_ending(key) { return verbs.is_auxiliary(key) or verbs.is_past(key) }
  if is_verb_by_list(sentence, at) or takes_object(sentence, at) { return true }

  // It's a noun in "sends Ms. Vale letters", but not after "was sent".
  before = key_at(sentence, name - 1)
  is_gift = pronoun_forms.giving_verbs.has(verbs.base_of(before))
    and not lexicon.clause_takers.has(before)
    and key_at(sentence, previous(sentence, name - 1)) is not "is" | "was" | "were" | "been"
  not is_gift and not lexicon.adverbs_in_s.has(key)
}

// Whether the name only ends the subject of the next verb, as in "Reaching Ms. Vale is hard" and "A
// letter to Mr. Lee and Ms. Vale is here".
pub fn ends_longer_subject(sentence: [Word], name: Size) -> Bool {
  before = previous(sentence, name)
  key = key_at(sentence, before)
  if key == "and" {
    return lexicon.prepositions.has(key_at(sentence, before - 2)) and sentence[before - 1].is_name()
  }

  before == 0
    and verbs.is_gerund(key)
    and not lexicon.saying_verbs.has(key)
    and not lexicon.clause_takers.has(key)
}
