// Reads the few phrases that are known to hold no subject, such as "in June" and "two weeks later".
import ./lexicon
import ./syntax { key_at }
import ./verbs { word_set }
import ./words { Word }

const set_phrases: List<List<Text>> = [
  "as a result", "at first", "at last", "at once", "at present", "by now", "by then", "for now",
  "from now on", "from then on", "in fact", "in the end", "in the meantime", "in turn",
  "no longer", "since then", "so far", "to date",
].map(phrase => phrase.words().map(word => Text(word)))

const prepositions = word_set("at by during for in on over throughout within")

const times = word_set("""
  afternoon autumn day evening fall hour minute month morning night spring summer time week weekend
  while winter year
  """)

// "This" and "that" are left out, since "time" is the subject in "for that time was needed".
const counts = word_set("""
  a an the following next last same past few several many couple of first second third one two three
  four five six seven eight nine ten eleven twelve
  """)

fn is_number(key: Str) -> Bool { key.bytes is ['0'..='9', ..] }

pub fn is_time(key: Str) -> Bool {
  times.has(key) or lexicon.spans_of_time.has(key) or lexicon.dates.has(key) or is_number(key)
}

// The position just past such a phrase, if one starts here.
pub fn end(sentence: [Word], start: Int) -> Int? {
  for phrase in set_phrases {
    if every at in 0..phrase.size { key_at(sentence, start + at) == phrase[at] } {
      return start + phrase.size
    }
  }

  has_preposition = prepositions.has(key_at(sentence, start))
  var at = if has_preposition { start + 1 } else { start }
  while counts.has(key_at(sentence, at))
      or (is_number(key_at(sentence, at)) and is_time(key_at(sentence, at + 1))) {
    at += 1
  }

  if not is_time(key_at(sentence, at)) { return none }
  if key_at(sentence, at + 1) is "later" | "ago" { return at + 2 }
  if not has_preposition { return none }
  if is_number(key_at(sentence, at + 1)) { at + 2 } else { at + 1 }
}

// The position just past "last week" or "the next day". That may be a subject, unlike those above.
pub fn bare_end(sentence: [Word], start: Int) -> Int? {
  at = if key_at(sentence, start) == "the" { start + 1 } else { start }
  is_lead = key_at(sentence, at) is "last" | "next" | "this" | "that" | "each" | "every"
    | "following" | "same"
  if is_lead and is_time(key_at(sentence, at + 1)) { at + 2 } else { none }
}
