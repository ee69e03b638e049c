// Finds the words with a capital that may be the name of someone who isn't listed, such as "Joan
// Baker". Only the writer can tell those from "Dayton" and "Medicaid".
import ./account { Account, Answer }
import ./chars
import ./earlier_pronouns
import ./lexicon
import ./names
import ./people { Person }
import ./roles { Question, Role, UnlistedName }
import ./syntax { key_at }
import ./words { Word, span_of }

// Returns those that may be a person, and any others that the writer has answered about.
pub fn find(sentence: [Word], account: Account, everyone: [Person]) -> List<UnlistedName> {
  var found = List<UnlistedName>(), start: Size = 0
  for end in 0..=sentence.size {
    if end < sentence.size and could_be_in_name(sentence, end, account, everyone) { continue }
    if start < end and name_in(sentence, start, end, account) is some(name) { found.push(name) }
    start = end + 1
  }

  found
}

fn could_be_in_name(sentence: [Word], at: Size, account: Account, everyone: [Person]) -> Bool {
  word = sentence[at]

  // Part of a listed name can be, once the writer has said that it's somebody else.
  word.kind is :plain | :possible_name
    and word.named.is_empty()
    and chars.is_capitalized(word.text)
    and word.text != word.text.upper_ascii()
    and not word.key.starts_with("the ")
    and not lexicon.is_function_word(word.key.trim_suffix("'m"))
    and not is_date(sentence, at)
    and earlier_pronouns.may_be_in_unlisted_name(word, account, everyone)
    and word.answer is not some(:verb_of(_))
}

// "Jan" is a month only before a number.
fn is_date(sentence: [Word], at: Size) -> Bool {
  key = sentence[at].key
  lexicon.dates.has(key)
    or (key.ends_with("days") and lexicon.dates.has(key.trim_suffix("s")))
    or (lexicon.short_months.has(key.trim_suffix("."))
      and key_at(sentence, at + if key_at(sentence, at + 1) == "." { 2 } else { 1 }).bytes
        is ['0'..='9', ..])
}

// Judges the words from `start` up to `end`, each of which could be in a name.
fn name_in(sentence: [Word], start: Size, end: Size, account: Account) -> UnlistedName? {
  whole = name_of(sentence[start..end], account)
  if whole.is_person is not none { return whole }
  if key_at(sentence, start - 1) is "in" | "the" | "a" | "an" { return none }
  if not syntax.is_first(sentence, start) { return whole }

  // Any first word has a capital, so that's only a sign of a name if another follows.
  if start + 1 == end { return none }
  rest = name_of(sentence[start + 1..end], account)
  if rest.is_person is none and names.could_lead(sentence[start].text) { whole } else { rest }
}

fn name_of(words: [Word], account: Account) -> UnlistedName {
  text = words.map(word => word.text).join(" ")
  key = names.plainly(text)
  UnlistedName {
    text,
    key,
    span: span_of(words),
    readers: words[0].readers,
    is_person: account.unlisted_names.get(key),
  }
}

pub fn answers(name: UnlistedName) -> List<Answer> {
  [:about_name(name.key, true), :about_name(name.key, false)]
}

pub fn ask_about(name: UnlistedName) -> Role {
  :in_doubt(Question { topic: :is_person(name), choices: answers(name) })
}
