// Finds where a word that's neither a name nor a quotation ends, and the white space before a word.
import unicode
import ./chars
import ./lexicon
import ./quotes
import ./reading_rules

pub fn leading_space(text: Str) -> Text {
  claim text.starts_with(result) and reading_rules.is_white_space(result)

  var space = ""
  for c in text.chars {
    invariant space.bytes + _rest.bytes == text.bytes and reading_rules.is_white_space(space)

    if not c.is_space() { break }
    space.push_char(c)
  }

  space
}

pub fn plain_end(text: Str, start: Size) -> Size {
  var end = start + chars.after(text, start).utf8_size()
  while not is_word_end(text, end) { end += chars.after(text, end).utf8_size() }
  if chars.after(text, end) == '.' and is_abbreviation(text[start..end]) { end + 1 } else { end }
}

// A hyphenated word, an address such as her@example.org, and "she/her" are each one word.
pub fn is_word_end(text: Str, at: Size) -> Bool {
  c = chars.after(text, at)
  if c is not '\'' | '’' | '-' | '.' | '/' | '@' | '_' { return not chars.is_in_word(c) }
  ending_size(text, at) is not none
    or not chars.is_in_word(chars.after(text, at + c.utf8_size()))
    or quotes.quotation_at(text, at) is not none
}

// The size of the 's, 'll or the like that begins here, if one does.
pub fn ending_size(text: Str, at: Size) -> Size? {
  apostrophe = chars.after(text, at)
  if apostrophe is not '\'' | '’' or chars.before(text, at).is_space() { return none }
  (letters, _) = unicode.split_prefix_where(text[at + apostrophe.utf8_size()..], chars.is_in_word)
  if letters.lower_ascii() is "s" | "re" | "ve" | "ll" | "d" | "" {
    apostrophe.utf8_size() + letters.size
  } else {
    none
  }
}

fn is_abbreviation(word: Str) -> Bool {
  key = word.lower_ascii()
  is_initial = word.char_count() == 1 and chars.is_capitalized(word)
  is_title = word.size <= 4 and lexicon.titles.has(key) and key != "miss"
  is_initial
    or is_title
    or word.bytes is [.., '.', 'a'..='z' | 'A'..='Z']
    or lexicon.abbreviations.has(key)
}
