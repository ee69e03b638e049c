// Questions about a word's neighbors. A position may be outside the sentence, where there's no
// word.
import ./lexicon
import ./person_words
import ./time_phrases
import ./verb_signs { is_verb_by_list }
import ./verbs
import ./words { Word }

pub fn key_at(sentence: [Word], at: Int) -> Str {
  if 0 <= at < sentence.size { sentence[at].key } else { "" }
}

fn is_adverb_at(sentence: [Word], at: Int) -> Bool {
  sentence.get(at) is some(word) and word.kind is :plain and lexicon.is_adverb(word.key)
}

// The position of the next word that isn't an adverb.
pub fn next(sentence: [Word], at: Int) -> Int {
  var position = at + 1
  while is_adverb_at(sentence, position) { position += 1 }
  position
}

// The position of the previous word that isn't an adverb.
pub fn previous(sentence: [Word], at: Int) -> Int {
  var position = at - 1
  while is_adverb_at(sentence, position) { position -= 1 }
  position
}

pub fn is_aside_punctuation(key: Str) -> Bool { key is "," | "(" | ")" | "—" | "–" | "-" }

// Where a subject's verb would be, as in "she herself no longer drives".
pub fn verb_position(sentence: [Word], subject: Int) -> Int {
  var at = next(sentence, subject)
  if key_at(sentence, at).ends_with("self")
      or key_at(sentence, at) is "themselves" | "both" | "all" | "each" {
    at = next(sentence, at)
  }

  if key_at(sentence, at) == "no" and key_at(sentence, at + 1) == "longer" {
    at = next(sentence, at + 1)
  }

  at
}

// Whether this could begin the thing that's owned, after a word such as "her".
pub fn could_start_noun(sentence: [Word], at: Int) -> Bool {
  word = sentence.get(at) else return false
  match word.kind {
    :plain => not lexicon.is_function_word(word.key)
      and (not verbs.is_auxiliary(word.key) or word.text == "May")
    :name | :possible_name | :quotation(_) => true
    :punctuation => word.key is "$" | "£" | "€" | "#"
    :ending | :opening_mark(_) | :closing_mark => false
  }
}

// The same, or a word that usually begins something else, as in "her US passport", "her several
// appeals" and "her (late) husband".
pub fn could_start_owned(sentence: [Word], at: Int) -> Bool {
  match key_at(sentence, at) {
    "us" | "it" => sentence[at].text is "US" | "IT" and could_start_noun(sentence, at + 1)
    "several" | "every" =>
      could_start_noun(sentence, at + 1) and not time_phrases.is_time(key_at(sentence, at + 1))
    "(" => key_at(sentence, at + 2) == ")" and could_start_noun(sentence, next(sentence, at + 2))
    else => could_start_noun(sentence, at)
  }
}

// Whether nothing but punctuation, or an item's number such as "2)", comes before this word.
pub fn is_first(sentence: [Word], at: Size) -> Bool {
  is_numbered = key_at(sentence, 1) == ")" and key_at(sentence, 0).to_int() is not none
  every earlier in 0..at {
    sentence[earlier].kind is :punctuation or (earlier == 0 and is_numbered)
  }
}

pub fn starts_clause(sentence: [Word], at: Int) -> Bool {
  before = sentence.get(previous(sentence, at)) else return true
  before.kind is :punctuation | :quotation(_) or lexicon.conjunctions.has(before.key)
}

// Whether this is the speaker in `"No," says Ms. Vale.`
pub fn is_speaker_after_verb(sentence: [Word], at: Int) -> Bool {
  verb = key_at(sentence, at - 1)
  quotation =
    sentence.get(at - if key_at(sentence, at - 2) == "," { 3 } else { 2 }) else return false
  quotation.kind is :quotation(_)
    and (lexicon.is_reporting_verb(verb) or verbs.base_of(verb) is "ask" | "asked" | "write")
    and key_at(sentence, at + 1) is "" | "." | "," | ";"
}

// Whether the word comes just after its own verb, as in "Has Ms. Vale called?" or "nor does she".
pub fn is_inverted(sentence: [Word], at: Size) -> Bool {
  if is_speaker_after_verb(sentence, at) { return true }
  if not verbs.is_auxiliary(key_at(sentence, at - 1)) { return false }
  if at == 1 or key_at(sentence, at - 2) is "nor" | "neither" | "so" | "only" | "as" { return true }
  if key_at(sentence, sentence.size - 1) != "?" { return false }
  opener =
    sentence[..at - 1].find_last_where(word => word.key is "," | ";" | ":" | "and" | "but" | "or")
  not (any earlier in (opener else 0)..at - 1 { verbs.is_auxiliary(sentence[earlier].key) })
}

// Whether the word comes after "a" or "an", any describing words, a word for a person, and "of". An
// "A" that's somebody's name is a describing word, and no article.
pub spec fn is_after_a_friend_of(sentence: [Word], at: Int) -> Bool {
  3 <= at <= sentence.size
    and sentence[at - 1].key == "of"
    and person_words.is_one_person(sentence[at - 2].key)
    and any article in 0..at - 2 {
      sentence[article].key is "a" | "an"
        and not could_describe(sentence, article)
        and every between in article + 1..at - 2 { could_describe(sentence, between) }
    }
}

// Whether the word comes after "a friend of", "an old and trusted client of" or the like.
pub fn follows_a_friend_of(sentence: [Word], at: Int) -> Bool {
  claim result == is_after_a_friend_of(sentence, at)

  if key_at(sentence, at - 1) != "of" or not person_words.is_one_person(key_at(sentence, at - 2)) {
    return false
  }

  var article = at - 3
  while could_describe(sentence, article) {
    invariant article <= at - 3
    invariant every between in article + 1..at - 2 { could_describe(sentence, between) }

    article -= 1
  }

  key_at(sentence, article) is "a" | "an"
}

// Whether this could be one of the describing words between "a" and its noun.
fn could_describe(sentence: [Word], at: Int) -> Bool {
  word = sentence.get(at) else return false
  match word.key {
    "," | "(" | ")" | "'" | "'s" | "and" | "or" | "but" | "yet" | "so" | "outside" => true
    "no" => key_at(sentence, at + 1) == "longer"
    "became" | "becomes" | "remained" | "remains" => false
    // A name does in "a Housing Office clerk", but not in "a judge made Mr. Lee guardian".
    _ if word.is_name() => not is_verb_by_list(sentence, at - 1)
    else => could_start_noun(sentence, at) or is_adverb_at(sentence, at) or word.text is "IT" | "US"
  }
}

pub type Standing = subject | object | unclear

// Judges from the words before a name whether it's the subject of a verb.
pub fn standing(sentence: [Word], at: Size) -> Standing {
  before = previous(sentence, at)
  key = key_at(sentence, before)
  if key == "and" {
    // In "a letter to Mr. Lee and Ms. Vale is", no clause has ended, so none can be starting.
    if not (any earlier in 0..before { is_verb_by_list(sentence, earlier) }) { return :object }
    if lexicon.prepositions.has(key_at(sentence, before - 2)) and sentence[before - 1].is_name() {
      return :unclear
    }
  }

  if starts_clause(sentence, at) or is_inverted(sentence, at) or lexicon.is_reporting_verb(key) {
    return :subject
  }

  if key == "like" { return :unclear }
  if lexicon.prepositions.has(key) or (verbs.is_gerund(key) and before == 0) { return :object }
  if is_verb_by_list(sentence, before)
      or verbs.is_base(key)
      or verbs.is_participle(key)
      or verbs.is_gerund(key) {
    :unclear
  } else {
    :subject
  }
}
