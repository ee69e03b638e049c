// What a number is, and what a reader may be told, for the claims in references.stet. This is kept
// apart from that code on purpose, so that one slip can't change both.
import unicode
import ./people { Reader }
import ./words { Sentence }

spec fn is_ascii_alphanumeric(c: u8) -> Bool { c is 'A'..='Z' | 'a'..='z' | '0'..='9' }

// Whether the bytes from `start` up to `end` are letters and digits, with at least one digit, and
// with a hyphen, slash or period only between two of them.
pub spec fn is_number(text: [u8], start: Int, end: Int) -> Bool {
  0 <= start < end <= text.size
    and any at in start..end { text[at] is '0'..='9' }
    and every at in start..end {
      is_ascii_alphanumeric(text[at])
        or (text[at] is '-' | '/' | '.'
          and start < at < end - 1
          and is_ascii_alphanumeric(text[at - 1])
          and is_ascii_alphanumeric(text[at + 1]))
    }
}

// Whether the text has this number at `start`. It's not part of a longer one, and no space and
// digit follow it.
pub spec fn has_whole_number(text: [u8], start: Int, number: [u8]) -> Bool {
  end = start + number.size
  is_number(text, start, end)
    and text[start..end] == number
    and not (end + 1 < text.size and text[end] == ' ' and text[end + 1] is '0'..='9')
    and every first in 0..=start {
      every last in end..=text.size {
        if is_number(text, first, last) { first == start and last == end }
      }
    }
}

spec fn is_any_letter_or_ascii_digit(c: Char) -> Bool { unicode.is_letter(c) or c.is_digit() }

// Whether these characters, straight after a number, may be more of it.
pub spec fn may_be_more(rest: [Char]) -> Bool {
  is_unspaced(rest) or is_broken_at_hyphen(rest) or has_capitals_and_digit(rest)
}

// As in "1:24-cv".
pub spec fn is_unspaced(rest: [Char]) -> Bool {
  any at in 0..rest.size {
    is_any_letter_or_ascii_digit(rest[at]) and every before in 0..at { not rest[before].is_space() }
  }
}

pub spec fn is_broken_at_hyphen(rest: [Char]) -> Bool {
  rest is ['-', '\n', next, ..] and is_any_letter_or_ascii_digit(next) and not next.is_space()
}

// As in "24 CV 1234".
pub spec fn has_capitals_and_digit(rest: [Char]) -> Bool {
  rest is [' ', first, ..] and is_capital(first) and is_capitals_then_digit(rest[2..])
}

spec fn is_capital(c: Char) -> Bool { unicode.is_upper(c) and not c.is_space() }

pub spec fn is_capitals_then_digit(rest: [Char]) -> Bool {
  any end in 0..rest.size - 1 {
    rest[end] == ' ' and rest[end + 1].is_digit() and every at in 0..end { is_capital(rest[at]) }
  }
}

// Whether the text has this number at `start`, with nothing after it that may be more of it.
pub spec fn has_all_of_number(text: Str, start: Int, number: Str) -> Bool {
  has_whole_number(text.bytes, start, number.bytes)
    and not may_be_more(text[start + number.size..].char_list())
}

// The words that this reader gets, as they were typed, with the gaps of that reader's letter.
pub spec fn own_text(sentences: [Sentence], reader: Reader) -> [u8] {
  sentences.flat_map(sentence => sentence.flat_map(word => if word.goes_to(reader) {
    word.gap_for(reader).bytes + word.text.bytes
  } else {
    []
  }))
}
