// Finds where another clause may have begun, so that a later verb could belong to its subject. No
// list holds every verb, so nothing here needs that clause's own verb to be listed.
import ./chars
import ./lexicon
import ./phrases
import ./syntax { key_at, next, previous }
import ./verb_signs { is_verb_by_list, is_verb_by_list_or_ending, is_verb_by_list_or_object }
import ./verbs
import ./words { Word }

// The last word between these two positions that can open another clause.
pub fn last_opener(sentence: [Word], subject: Int, verb: Int) -> Int? {
  for at in reverse subject + 1..verb {
    if opens_clause(sentence, at) { return at }
  }

  none
}

fn opens_clause(sentence: [Word], at: Int) -> Bool {
  key = sentence[at].key
  lexicon.subordinators.has(key)
    or lexicon.rare_subordinators.has(key)
    or (lexicon.saying_verbs.has(key) and not may_be_noun(sentence, at))
    or (may_lead_to_subject(sentence, at) and looks_like_clause(sentence, next(sentence, at)))
    or phrases.leads_to_clause(sentence, at)
    or may_end_sentence(sentence, at)
}

// The next one may have been typed with no capital.
fn may_end_sentence(sentence: [Word], at: Int) -> Bool {
  sentence[at].key is "." | "!" | "?"
    and sentence.get(at + 1) is some(after)
    and after.kind is not :punctuation
    and not is_joint(sentence, at + 1)
}

// As in "filed a claim" and "has hearing loss", but not "will claim" or "has written".
fn may_be_noun(sentence: [Word], at: Int) -> Bool {
  word = sentence[at]
  is_verb = match key_at(sentence, previous(sentence, at)) {
    "has" | "have" | "had" => verbs.is_participle(word.key)
    before => before == "to" or verbs.is_auxiliary(before) or word.role is :verb(..)
  }

  lexicon.saying_nouns.has(verbs.base_of(word.key)) and not is_verb
}

// These words are followed by a clause only now and then, as in "but the roof leaks".
fn may_lead_to_subject(sentence: [Word], at: Int) -> Bool {
  after = sentence.get(next(sentence, at)) else return false
  is_pronoun =
    after.key is "he" | "she" | "it" | "they" | "this" or lexicon.other_subjects.has(after.key)
  match sentence[at].key {
    "but" | "yet" | ":" | "—" | "–" | "-" | "deny" | "denies" | "denying" => true
    "denied" => key_at(sentence, previous(sentence, at)) is not "is" | "was" | "were" | "be"
      | "been" | "being" | "got"
    "," => is_pronoun
    "and" | "or" => is_pronoun or follows_whole_clause(sentence, at)
    key => (lexicon.saying_verbs.has(key) or lexicon.clause_takers.has(key))
      and (lexicon.is_function_word(after.key)
        or after.key == "out"
        or chars.is_capitalized(after.text))
  }
}

// As the "and" does in "called and" and "has a flat, and", but not in "has a lease, a photo, and".
fn follows_whole_clause(sentence: [Word], conjunction: Int) -> Bool {
  last = previous(sentence, conjunction)
  if key_at(sentence, last) != "," { return is_verb_by_list(sentence, last) }
  start = sentence[..last].find_last_where(word => word.key == ",") else return true
  any at in start..last { is_verb_by_list_or_ending(sentence, at) }
}

// Whether the words from here to the next joint could be a subject and then a verb.
pub fn looks_like_clause(sentence: [Word], start: Int) -> Bool {
  if lexicon.prepositions.has(sentence[start].key) or is_verb_by_list_or_ending(sentence, start) {
    return false
  }

  for at in start + 1..sentence.size {
    if syntax.starts_clause(sentence, at) { return false }
    if is_verb_by_list_or_ending(sentence, at) { return true }
  }

  false
}

pub fn is_joint(sentence: [Word], at: Int) -> Bool {
  key_at(sentence, at) == "," or lexicon.conjunctions.has(key_at(sentence, at))
}

// A list always ends with a conjunction.
pub fn is_lone_comma(sentence: [Word], joint: Size) -> Bool {
  not sentence[joint..].any(word => lexicon.conjunctions.has(word.key))
}

// Whether this word is joined straight to the other clause's verb, and so is a verb itself. That
// holds in "that the roof leaks and drips", but not in "that it lists names and dates".
pub fn is_joined_to_verb(sentence: [Word], opener: Int, at: Int) -> Bool {
  var verb = opener + 1
  while verb < at and not is_verb_by_list_or_ending(sentence, verb) { verb += 1 }
  has_subject = verb > opener + 1 or sentence[opener].key is "that" | "which" | "who"
  is_list_of_words = every between in verb..at {
    is_joint(sentence, between)
      or lexicon.is_adverb(sentence[between].key)
      or is_joint(sentence, next(sentence, between))
  }

  verb < at
    and has_subject
    and is_list_of_words
    and not is_verb_by_list(sentence, next(sentence, at))
}

// As in "Ms. Vale, a veteran, has". There's no aside in "her landlord, Mr. Lee, has".
pub fn verb_after_aside(sentence: [Word], opener: Int) -> Int? {
  if verbs.is_auxiliary(key_at(sentence, next(sentence, opener))) { return none }
  for closer in opener + 1..sentence.size {
    if ends_aside(sentence, closer) { return next(sentence, closer) }
  }

  none
}

pub fn ends_aside(sentence: [Word], closer: Int) -> Bool {
  sentence[closer].key is "," | ")" | "—" | "–" | "-"
    and is_verb_by_list_or_object(sentence, next(sentence, closer))
}

pub data LateWho { at: Int, follows_age: Bool }

// Finds a "who" that follows a name and one aside, as in "Ms. Vale, 82, who".
pub fn who_after_aside(sentence: [Word], name: Size) -> LateWho? {
  // There's no aside in "I called Ms. Vale, and Mr. Lee, who".
  if not sentence[name].is_name() or is_joint(sentence, name + 2) { return none }
  closer = try end_of_aside(sentence, name + 1)
  at = closer + if key_at(sentence, closer + 1) is "," | "(" { 2 } else { 1 }
  if key_at(sentence, at) != "who" { return none }
  LateWho { at, follows_age: is_age(sentence[name + 2..closer]) }
}

// What closes the comma or the bracket at `opener`, past any brackets inside.
fn end_of_aside(sentence: [Word], opener: Int) -> Int? {
  if key_at(sentence, opener) is not "," | "(" | "[" { return none }
  is_in_commas = sentence[opener].key == ","
  var depth = 0
  for at in opener + 1..sentence.size {
    is_outermost = is_in_commas and depth == 0
    match sentence[at].key {
      "," if is_outermost and not is_in_number(sentence, at) => return at
      "(" if is_outermost and key_at(sentence, at + 1) == "who" => return at
      "(" | "[" => depth += 1
      ")" | "]" if depth > 0 => depth -= 1
      ")" | "]" => return if is_in_commas { none } else { at }
      else => {}
    }
  }

  none
}

// As the comma of "1,200" is.
fn is_in_number(sentence: [Word], comma: Int) -> Bool {
  sentence.get(comma + 1) is some(after)
    and after.gap.is_empty()
    and after.key.bytes is ['0'..='9', ..]
    and sentence[comma - 1].key.bytes is [.., '0'..='9']
}

fn is_age(aside: [Word]) -> Bool {
  match aside.map(word => word.key[..]) {
    [years] | ["age" | "aged", years] | [years, "years", "old"] =>
      years.size <= 3 and years.parse_digits(10) is not none
    else => false
  }
}
