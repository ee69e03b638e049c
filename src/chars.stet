// Looking at the characters on either side of a byte offset.
import unicode

// The character that starts at this offset. The end of the text counts as the end of a line.
pub fn after(text: Str, at: Size) -> Char {
  if text.bytes.decode_char(at) is some((c, _)) { c } else { '\n' }
}

// The character before this offset, less any accent. The start of the text counts as a new line.
pub fn before(text: Str, at: Size) -> Char {
  if at == 0 { '\n' } else { after(text, unicode.grapheme_start(text, at - 1)) }
}

pub fn is_in_word(c: Char) -> Bool {
  unicode.is_letter(c) or c.is_digit() or unicode.category(c).label.starts_with("M")
}

pub fn is_hyphen(c: Char) -> Bool { c is '-' | '\u{2010}' | '\u{2011}' }
pub fn is_capitalized(word: Str) -> Bool { unicode.is_upper(after(word, 0)) }

// The word with its first character as a capital, and the rest as it was.
pub spec fn capitalized(word: [u8]) -> [u8] {
  if word.size <= Size.max_items() and word.decode_char(0) is some((first, size)) {
    "{unicode.title_char(first)}".bytes + word[size..]
  } else {
    word
  }
}

pub fn capitalize(word: Str) -> Text {
  claim result == capitalized(word)

  (first, size) = word.bytes.decode_char(0) else return word
  "{unicode.title_char(first)}{word[size..]}"
}

expect capitalize("élan") == "Élan"
expect is_in_word('\u{301}') and before("e\u{301}s", 3) == 'e'
