// Finds the verbs that are joined on across a phrase, as in "applied in May and so far has no
// answer". Nothing marks where most phrases end, so one may have several words that could be its
// verb.
import ./clauses { is_joint, is_lone_comma }
import ./lexicon
import ./roles { Mention }
import ./syntax { is_aside_punctuation, key_at, next, previous, verb_position }
import ./time_phrases
import ./verb_signs {
  is_verb_and_no_noun, is_verb_by_list, is_verb_by_list_or_ending, takes_object,
}
import ./verbs
import ./words { Word }

// Maps the position of each such word to that of the joint before its phrase.
pub fn joints(sentence: [Word]) -> Map<Int, Int> {
  var found = Map<Int, Int>()
  for joint in 0..sentence.size {
    start = phrase_after(sentence, joint) else continue
    for verb in possible_verbs(sentence, joint, start) { found[verb] = joint }
  }

  found
}

// The words that could be a subject's first verb, where a phrase at `start` comes before it, as in
// "Ms. Vale last week was denied".
pub fn delayed_verbs(sentence: [Word], subject: Size, start: Size) -> List<Int> {
  var end = start
  while end < sentence.size and not is_joint(sentence, end) { end += 1 }
  verbs_in_phrase(sentence[..end], subject, start)
}

// Whether just a phrase such as "in June" stands between this joint and a form of "be", "have" or
// "do", so that the verb has no subject of its own.
pub fn is_plainly_joined(sentence: [Word], joint: Int, verb: Int) -> Bool {
  if word_after_time(sentence, joint) != verb or not is_auxiliary_at(sentence, verb) {
    return false
  }

  // The subject comes last in "and so far has he called?" and "and in June was the hearing".
  if sentence[sentence.size - 1].key == "?" { return false }
  if sentence[verb].key.trim_suffix("n't") is not "is" | "was" | "are" | "were" { return true }
  after = key_at(sentence, next(sentence, verb))
  verbs.is_participle(after)
    or verbs.is_gerund(after)
    or lexicon.prepositions.has(after)
    or lexicon.states.has(after)
}

// Whether every joint in this stretch joins a verb, so that no "and the" can have begun a clause.
pub fn joins_only_verbs(sentence: [Word], start: Int, end: Int) -> Bool {
  every joint in start..end {
    not is_joint(sentence, joint)
      or is_joint(sentence, next(sentence, joint))
      or is_verb_by_list(sentence, word_after_time(sentence, joint) else next(sentence, joint))
  }
}

// The position of the next word, if a phrase such as "in June" follows this joint.
fn word_after_time(sentence: [Word], joint: Int) -> Int? {
  word_after(sentence, (try time_phrases.end(sentence, start_after(sentence, joint))) - 1)
}

// Whether a phrase after this joint seems to lead to a subject and its verb, as in "and in June the
// roof leaks".
pub fn leads_to_clause(sentence: [Word], joint: Int) -> Bool {
  start = phrase_after(sentence, joint) else return false
  after_time = word_after_time(sentence, joint)
  var has_subject = false
  for at in start + 1..sentence.size {
    if has_subject {
      if is_verb_by_list_or_ending(sentence, at) { return true }
      if lexicon.conjunctions.has(sentence[at].key) { break }
    } else if ends_search(sentence, at) or phrase_after(sentence, at) is not none {
      break
    } else {
      is_bare_noun = after_time == at
        and syntax.could_start_noun(sentence, at)
        and not is_verb_by_list_or_ending(sentence, at)
      has_subject = is_bare_noun
        or (starts_subject(sentence, at) and (after_time == at or not is_object(sentence, at)))
    }
  }

  false
}

// As "a lawyer" is in "with a lawyer", "to get a lawyer" and "on finding a lawyer".
fn is_object(sentence: [Word], at: Int) -> Bool {
  before = key_at(sentence, at - 1)
  opener = key_at(sentence, at - 2)
  is_preposition(before)
    or (is_preposition(opener) and verbs.is_gerund(before))
    or (opener == "to" and verbs.is_base(before))
}

// The next word, past adverbs, "herself", "no longer" and punctuation such as a comma.
fn word_after(sentence: [Word], at: Int) -> Int {
  var position = verb_position(sentence, at)
  while is_aside_punctuation(key_at(sentence, position)) {
    position = verb_position(sentence, position)
  }

  position
}

// The same after a joint, where "no longer" is itself the phrase.
fn start_after(sentence: [Word], joint: Int) -> Int {
  at = next(sentence, joint)
  if key_at(sentence, at) == "no" { at } else { word_after(sentence, joint) }
}

fn is_preposition(key: Str) -> Bool {
  lexicon.prepositions.has(key) or lexicon.other_prepositions.has(key)
}

// Where a phrase begins, if this is a joint and has one after it.
fn phrase_after(sentence: [Word], joint: Int) -> Int? {
  if not is_joint(sentence, joint) { return none }
  start = start_after(sentence, joint)
  is_comma = sentence[joint].key == ","
  if is_comma and is_joint(sentence, previous(sentence, joint)) { return none }
  if time_phrases.end(sentence, start) is not none { return start }

  // There's no list in "called, as the rent is late".
  is_phrase =
    is_preposition(key_at(sentence, start)) or end_of_bare_phrase(sentence, start) is not none
  if is_phrase and not (is_comma and is_lone_comma(sentence, joint)) { start } else { none }
}

// The position just past a phrase with no preposition, such as "three visits later" or "last week".
fn end_of_bare_phrase(sentence: [Word], start: Int) -> Int? {
  if is_verb_by_list(sentence, start) { return none }
  if time_phrases.bare_end(sentence, start) is some(end) { return end }

  // The subject comes last in "and so is Mr. Lee".
  if key_at(sentence, start) == "so" and is_verb_by_list(sentence, next(sentence, start)) {
    return if sentence.get(start + 2)?.role is some(:mention(_)) { none } else { start + 1 }
  }

  for at in start..sentence.size {
    if sentence[at].key is "later" | "ago" { return at + 1 }
    if is_joint(sentence, at) or is_auxiliary_at(sentence, at) { break }
  }

  none
}

fn possible_verbs(sentence: [Word], joint: Int, start: Int) -> List<Int> {
  if (time_phrases.end(sentence, start) else time_phrases.bare_end(sentence, start)) is some(end) {
    after = word_after(sentence, end - 1)
    if is_verb_after_time(sentence, after) { return [after] }

    // The phrase goes on in "on the day she called".
    if starts_subject(sentence, after) and key_at(sentence, start + 1) != "the" { return [] }
  } else if not is_preposition(sentence[start].key) {
    after = word_after(sentence, (end_of_bare_phrase(sentence, start) else return []) - 1)
    return if may_be_joined_verb(sentence, joint, after) { [after] } else { [] }
  }

  verbs_in_phrase(sentence, joint, start)
}

// Whether this is a subject, as in "in June checks were stopped" and "in June payments stopped".
fn has_own_verb(sentence: [Word], at: Int) -> Bool {
  after = next(sentence, at)
  is_auxiliary_at(sentence, after)
    or (not is_verb_by_list(sentence, at)
      and verbs.is_past(key_at(sentence, after))
      and not syntax.could_start_noun(sentence, after + 1))
}

fn is_verb_after_time(sentence: [Word], at: Int) -> Bool {
  key = key_at(sentence, at)
  is_auxiliary_at(sentence, at)
    or ((verbs.is_finite(key) or verbs.has_s_ending(key))
      and not time_phrases.is_time(key)
      and not has_own_verb(sentence, at)
      and (verbs.is_past(key)
        or not has_later_verb(sentence, at)
        or is_verb_and_no_noun(sentence, at)
        or lexicon.saying_verbs.has(key)))
}

// The search goes on past a verb that may belong to a clause inside the phrase, as in "after the
// claim was denied is in debt" and "with the money she saved has paid".
fn verbs_in_phrase(sentence: [Word], joint: Int, start: Int) -> List<Int> {
  var found = List<Int>(), inner_clauses = 0
  for at in start..sentence.size {
    if ends_phrase(sentence, at) { break }
    if lexicon.subordinators.has(sentence[at].key) or is_second_noun(sentence, at) {
      inner_clauses += 1
    }

    if at == start { continue }
    before = previous(sentence, at)
    is_taken = lexicon.conjunctions.has(sentence[before].key) or is_subject_at(sentence, before)
    if not is_taken and may_be_joined_verb(sentence, joint, at) { found.push(at) }
    if ends_search(sentence, at) {
      if inner_clauses == 0 { break }
      inner_clauses -= 1
    }
  }

  found
}

fn ends_phrase(sentence: [Word], at: Int) -> Bool {
  sentence[at].key == ";"
    or phrase_after(sentence, at) is not none
    or starts_new_clause(sentence, at)
}

// As "the judge" is in "at the hearing the judge".
fn is_second_noun(sentence: [Word], at: Int) -> Bool {
  starts_subject(sentence, at) and syntax.could_start_noun(sentence, at - 1)
}

// Whether this has a tense of its own, which the second word of "has had" doesn't, nor the last of
// "against her will" and "to do".
fn is_auxiliary_at(sentence: [Word], at: Int) -> Bool {
  word = sentence.get(at) else return false
  before = key_at(sentence, previous(sentence, at))
  match word.key {
    "may" => word.text != "May"
    "will" => before != "her" and not lexicon.determiners.has(before)
    "have" | "had" | "do" => before != "to" and (before == "may" or not verbs.is_auxiliary(before))
    key => verbs.is_auxiliary(key)
  }
}

// The search through a phrase ends at a word that's surely a verb, whoever its subject is.
fn ends_search(sentence: [Word], at: Int) -> Bool {
  if is_auxiliary_at(sentence, at) { return true }
  if not is_verb_by_list(sentence, at) { return false }
  before = previous(sentence, at)
  if is_subject_at(sentence, before) { return true }

  // It isn't in "despite calls and visits" or "with signed and dated forms".
  key = sentence[at].key
  if not is_joint(sentence, before) {
    return takes_object(sentence, at)
      and verbs.has_s_ending(key)
      and is_verb_and_no_noun(sentence, at)
  }

  takes_object(sentence, at)
    or (verbs.is_past(key) and not verbs.is_past(key_at(sentence, before - 1)))
}

// As "the judge" does in "at the hearing, the judge was rude".
fn starts_new_clause(sentence: [Word], at: Int) -> Bool {
  before = key_at(sentence, at - 1)
  (before is "," | "but" | "yet" or (before == "and" and key_at(sentence, at - 2) == ","))
    and starts_subject(sentence, at)
    and clauses.looks_like_clause(sentence, at)
}

// Whether this begins a person or a thing, and not a time such as "the next day".
fn starts_subject(sentence: [Word], at: Int) -> Bool {
  word = sentence.get(at) else return false
  if word.is_name() or lexicon.is_pronoun(word.key) or lexicon.other_subjects.has(word.key) {
    return true
  }

  if not lexicon.determiners.has(word.key) { return false }
  for later in at + 1..=at + 3 {
    if is_auxiliary_at(sentence, later) { break }
    if time_phrases.is_time(key_at(sentence, later)) { return false }
  }

  true
}

// Whether the next verb is surely this word's. It is in "at the office it was", but not in "after
// mailing it was" or "with my son and Mr. Lee has".
fn is_subject_at(sentence: [Word], at: Int) -> Bool {
  word = sentence.get(at) else return false
  before = key_at(sentence, at - 1)
  if word.is_name() {
    return word.role is :mention(Mention { form: :subject, .. })
      and lexicon.subordinators.has(before)
  }

  may_be_object = is_preposition(before)
    or verbs.is_gerund(before)
    or verbs.is_finite(before)
    or before == "all"
    or key_at(sentence, at - 2) == "to"
  word.key is "i" | "we" | "he" | "she" | "they" | "who"
    or (not may_be_object
      and (word.key is "it" | "that" | "which" or lexicon.other_subjects.has(word.key)))
}

// Whether a word in the phrase after this joint may be the joined verb.
fn may_be_joined_verb(sentence: [Word], joint: Int, at: Int) -> Bool {
  if is_auxiliary_at(sentence, at) { return true }
  if not is_verb_by_list_or_ending(sentence, at)
      or key_at(sentence, at - 1) == "her"
      or has_own_verb(sentence, at) {
    return false
  }

  key = sentence[at].key
  if takes_object(sentence, at) or lexicon.saying_verbs.has(key) { return true }
  if is_verb_by_list(sentence, at) {
    return is_verb_and_no_noun(sentence, at) or not has_later_verb(sentence, at)
  }

  // An unlisted word is a noun in "and on food stamps." and "to me and to the state senators in
  // May".
  sentence.get(at + 1) is some(after)
    and after.kind is not :punctuation
    and not is_joint(sentence, at + 1)
    and not has_later_verb(sentence, at)
    and not repeats_preposition(sentence, joint)
}

fn repeats_preposition(sentence: [Word], joint: Int) -> Bool {
  preposition = key_at(sentence, word_after(sentence, joint))
  any at in 0..joint {
    sentence[at].key == preposition and time_phrases.end(sentence, at) is none
  }
}

// As there is after "calls" in "despite many calls to the office has no answer".
fn has_later_verb(sentence: [Word], at: Int) -> Bool {
  for later in at + 1..sentence.size {
    key = sentence[later].key
    if key is "," | ";" or lexicon.subordinators.has(key) or is_subject_at(sentence, later) {
      break
    }

    is_verb = is_auxiliary_at(sentence, later)
      or (verbs.has_s_ending(key)
        and is_verb_by_list_or_ending(sentence, later)
        and (takes_object(sentence, later) or is_verb_and_no_noun(sentence, later)))
    if is_verb { return not is_joint(sentence, previous(sentence, later)) }
  }

  false
}
