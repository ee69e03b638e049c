// Judges whether a word in a sentence is a verb with a tense. No list has every verb, and many
// verbs are nouns too, so choose a test by which mistake would do more harm. From the strictest:
//
//   is_verb_and_no_noun        "needs" but not "calls"     where a noun would fit as well
//   is_verb_by_list            "calls" too                 the usual test
//   is_verb_by_list_or_object  "dislikes the cold" too     for a verb that may then be changed
//   is_verb_by_list_or_ending  "shivers" too, or "forms"   to ask, or to notice another clause
//
// For the word after an "and" or a comma, use `is_verb_after_joint`.
import ./lexicon
import ./syntax { key_at, previous }
import ./verbs
import ./words { Word }

// Whether it's a listed verb that isn't as often a noun.
pub fn is_verb_and_no_noun(sentence: [Word], at: Int) -> Bool {
  is_verb_by_list(sentence, at) and not lexicon.also_nouns.has(verbs.base_of(sentence[at].key))
}

// Whether it's listed in verbs.stet or ends in "ed", and the word before doesn't make it a noun or
// an infinitive.
pub fn is_verb_by_list(sentence: [Word], at: Int) -> Bool {
  word = sentence.get(at) else return false
  before = key_at(sentence, at - 1)
  if word.kind is not :plain or word.text == "May" or lexicon.prepositions.has(before) {
    return false
  }

  is_owned = lexicon.determiners.has(before) or before == "'s"
  verbs.is_auxiliary(word.key) or (verbs.is_finite(word.key) and not is_owned)
}

pub fn is_verb_by_list_or_object(sentence: [Word], at: Int) -> Bool {
  is_verb_by_list(sentence, at) or takes_object(sentence, at)
}

// Whether a word such as "calls" shows itself to be a verb by what follows it.
pub fn takes_object(sentence: [Word], at: Int) -> Bool {
  after = sentence.get(at + 1) else return false
  (verbs.has_s_ending(sentence[at].key) or verbs.is_base(sentence[at].key))
    and (after.is_name()
      or lexicon.is_pronoun(after.key)
      or after.key is "a" | "an" | "the" | "me" | "us" | "my" | "our")
}

// This lets through any plural that doesn't follow a word such as "the" or "two".
pub fn is_verb_by_list_or_ending(sentence: [Word], at: Int) -> Bool {
  word = sentence.get(at) else return false
  before = key_at(sentence, at - 1)
  is_noun = lexicon.spans_of_time.has(word.key)
    or (lexicon.determiners.has(before) and before != "this")
    or lexicon.prepositions.has(before)
    or before is "two" | "three" | "four" | "five" | "few" | "many"
  is_verb_by_list(sentence, at)
    or (word.kind is :plain
      and (verbs.has_s_ending(word.key) or verbs.is_past(word.key))
      and not lexicon.is_adverb(word.key)
      and not is_noun)
}

// After a joint, an ending counts unless it seems to be in a list of nouns. So "and certifies" has
// a verb, though that isn't listed, but "forms and letters" is just two nouns.
pub fn is_verb_after_joint(sentence: [Word], at: Size) -> Bool {
  joint = previous(sentence, at)
  is_verb_by_list_or_object(sentence, at)
    or (verbs.has_s_ending(sentence[at].key)
      and key_at(sentence, joint) != ","
      and key_at(sentence, joint - 1) != ","
      and not verbs.has_s_ending(key_at(sentence, joint - 1)))
}
