// Finds where another clause may have begun, so that a later verb could belong to its subject. No
// list holds every verb, so nothing here depends on knowing that clause's own.
import ./lexicon
import ./syntax { is_verb_at, key_at, next, previous }
import ./verbs
import ./words { Word }

// The last word between these two positions that can open another clause.
pub fn last_opener(sentence: [Word], subject: Int, verb: Int) -> Int? {
  for at in reverse subject + 1..verb {
    if opens_clause(sentence, at) { return at }
  }

  none
}

fn opens_clause(sentence: [Word], at: Int) -> Bool {
  key = sentence[at].key
  lexicon.subordinators.has(key)
    or lexicon.rare_subordinators.has(key)
    or (lexicon.saying_verbs.has(key)
      and (not may_be_noun(sentence, at) or looks_like_clause(sentence, next(sentence, at))))
}

// As in "filed a claim" and "has hearing loss", but not "will claim" or "has written".
fn may_be_noun(sentence: [Word], at: Int) -> Bool {
  word = sentence[at]
  is_verb = match key_at(sentence, previous(sentence, at)) {
    "has" | "have" | "had" => verbs.is_participle(word.key)
    before => before == "to" or verbs.is_auxiliary(before) or word.role is :verb(..)
  }

  lexicon.saying_nouns.has(verbs.base_of(word.key)) and not is_verb
}

// Whether the words from here to the next joint could be a subject and then a verb.
fn looks_like_clause(sentence: [Word], start: Int) -> Bool {
  if lexicon.prepositions.has(key_at(sentence, start)) { return false }
  for at in start..sentence.size {
    if is_joint(sentence, at) { return false }
    if at > start and could_be_verb(sentence, at) { return true }
  }

  false
}

pub fn is_joint(sentence: [Word], at: Int) -> Bool {
  key_at(sentence, at) == "," or lexicon.conjunctions.has(key_at(sentence, at))
}

fn could_be_verb(sentence: [Word], at: Int) -> Bool {
  before = key_at(sentence, at - 1)
  is_verb_at(sentence, at)
    or (sentence[at].kind is :plain
      and verbs.has_s_ending(sentence[at].key)
      and not lexicon.is_adverb(sentence[at].key)
      and not lexicon.spans_of_time.has(sentence[at].key)
      and not lexicon.determiners.has(before)
      and not lexicon.prepositions.has(before))
}

// Whether this word is joined straight to the other clause's verb, and so is a verb itself. That
// holds in "that the roof leaks and drips", but not in "that it lists names and dates".
pub fn is_joined_to_verb(sentence: [Word], opener: Int, at: Int) -> Bool {
  var verb = opener + 1
  while verb < at and not could_be_verb(sentence, verb) { verb += 1 }
  has_subject = verb > opener + 1 or sentence[opener].key is "that" | "which" | "who"
  is_list_of_words = every between in verb..at {
    is_joint(sentence, between)
      or lexicon.is_adverb(sentence[between].key)
      or is_joint(sentence, next(sentence, between))
  }

  verb < at and has_subject and is_list_of_words and not is_verb_at(sentence, next(sentence, at))
}
