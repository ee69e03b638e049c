// Finds the reference for a letter's "Re:" line, such as "claim number 4471".
import unicode
import ./chars
import ./people { Reader }
import ./reference_rules as rules
import ./words { Sentence }

pub table Kind | title: Str {
  claim        | "Claim"
  case         | "Case"
  file         | "File"
}

pub data Reference { kind: Kind, number: Text }

// Returns the first reference that this reader gets all of. It has to read the same in the whole
// account, so that leaving out a passage can't make one up, or leave half a number.
pub fn first_for(sentences: [Sentence], account: Str, reader: Reader) -> Reference? {
  // The number is whole, and exactly as typed in the account.
  claim if result is some(found) {
    any start in 0..account.size {
      rules.has_whole_number(account.bytes, start, found.number.bytes)
    }
  }

  // It's whole in this reader's own text too, so it tells them nothing from anyone else's passage.
  claim if result is some(found) {
    any start: Size {
      rules.has_whole_number(rules.own_text(sentences, reader), start, found.number.bytes)
    }
  }

  // Nothing that may be more of it follows, in that text or in the account without its marks.
  claim if result is some(found) {
    any start: Size {
      rules.has_all_of_number(text_for(sentences, reader), start, found.number)
    }
      and any start: Size {
        rules.has_all_of_number(without_marks(sentences), start, found.number)
      }
  }

  // All of the reference is read from that text, and not just its number.
  claim if result is some(found) {
    any start: Size { reference_at(text_for(sentences, reader), start) == found }
  }

  (whole, own) = (without_marks(sentences), text_for(sentences, reader))
  var in_whole: Size = 0, in_own: Size = 0
  for sentence in sentences {
    for word in sentence {
      in_whole += word.gap.size + word.text.size
      if not word.goes_to(reader) { continue }
      in_own += word.gap_for(reader).size + word.text.size
      if not has_digit(word.text) { continue }

      // A quotation is one word, so a number can begin anywhere in it.
      for left in reverse 1..=word.text.size {
        found = reference_at(own, in_own - left) else continue
        is_uncut = number_at(account, word.end() - left) == found.number
        if is_uncut and reference_at(whole, in_whole - left) == found { return found }
      }
    }
  }

  none
}

fn without_marks(sentences: [Sentence]) -> Text {
  var text = ""
  for sentence in sentences {
    for word in sentence {
      text.add(word.gap)
      text.add(word.text)
    }
  }

  text
}

// The words that this reader gets, as they were typed.
fn text_for(sentences: [Sentence], reader: Reader) -> Text {
  claim result.bytes == rules.own_text(sentences, reader)

  var text = ""
  for sentence in sentences {
    for word in sentence {
      if not word.goes_to(reader) { continue }
      text.add(word.gap_for(reader))
      text.add(word.text)
    }
  }

  text
}

// Returns the reference whose number begins at this offset.
fn reference_at(text: Str, start: Size) -> Reference? {
  claim if result is some(found) { rules.has_all_of_number(text, start, found.number) }

  number = try number_at(text, start)
  kind = try kind_ending(text[..start])
  if runs_on(text[start + number.size..]) { none } else { Reference { kind, number } }
}

// Returns the number that begins at this offset, unless a space and a digit follow it.
fn number_at(text: Str, start: Size) -> Str? {
  claim if result is some(number) { rules.has_whole_number(text.bytes, start, number.bytes) }

  if not is_letter_or_digit(text, start) or is_in_number(text, start - 1) { return none }
  var end = start
  while is_in_number(text, end) { end += 1 }
  number = text[start..end]
  if has_digit(number) and not is_digit_next(text[end..]) { number } else { none }
}

fn has_digit(text: Str) -> Bool { text.bytes.any(c => c.is_digit()) }

fn is_letter_or_digit(text: Str, at: Int) -> Bool {
  text.get(at) is some('a'..='z' | 'A'..='Z' | '0'..='9')
}

fn is_in_number(text: Str, at: Int) -> Bool {
  if text.get(at) is some('-' | '/' | '.') {
    is_letter_or_digit(text, at - 1) and is_letter_or_digit(text, at + 1)
  } else {
    is_letter_or_digit(text, at)
  }
}

// Whether the text after a number may be more of it.
fn runs_on(rest: Str) -> Bool {
  claim if rules.may_be_more(rest.char_list()) { result }

  is_unspaced(rest) or is_broken_at_hyphen(rest) or has_capitals_and_digit(rest)
}

// Whether a letter or a digit comes before the next white space, as in "1:24-cv" and "4,471".
fn is_unspaced(rest: Str) -> Bool {
  claim if rules.is_unspaced(rest.char_list()) { result }

  for c in rest.chars {
    invariant if rules.is_unspaced(rest.char_list()) { rules.is_unspaced(_rest.char_list()) }

    if could_be_in_number(c) { return true }
    if c.is_space() { break }
  }

  false
}

// The soft hyphen counts here, since the end of a line is where it shows.
fn is_broken_at_hyphen(rest: Str) -> Bool {
  claim if rules.is_broken_at_hyphen(rest.char_list()) { result }

  var has_hyphen = false, breaks = 0
  for c in rest.chars {
    invariant if rules.is_broken_at_hyphen(rest.char_list()) {
      breaks <= 1
        and (has_hyphen or breaks == 0)
        and breaks >= 0
        and _rest.char_list() == rest.char_list()[if has_hyphen { 1 + breaks } else { 0 }..]
    }

    if not has_hyphen {
      if not is_hyphen(c) and c != '\u{ad}' { break }
      has_hyphen = true
    } else if c == '\n' {
      breaks += 1
    } else if not c.is_space() {
      return breaks == 1 and could_be_in_number(c)
    }
  }

  false
}

// As in "24 CV 1234".
fn has_capitals_and_digit(rest: Str) -> Bool {
  claim if rules.has_capitals_and_digit(rest.char_list()) { result }

  var has_word = false, is_past_word = false
  for c in rest.chars {
    invariant if rules.has_capitals_and_digit(rest.char_list()) {
      if is_past_word {
        _rest.char_list() is [next, ..] and next.is_digit()
      } else if has_word {
        rules.is_capitals_then_digit(_rest.char_list())
      } else {
        _rest == rest or _rest.char_list() == rest.char_list()[1..]
      }
    }

    if c == '\n' { break }
    if c.is_space() {
      is_past_word = has_word
    } else if is_past_word or not unicode.is_upper(c) {
      return is_past_word and c.is_digit()
    } else {
      has_word = true
    }
  }

  false
}

// A letter, an accent or a digit, of any script.
fn could_be_in_number(c: Char) -> Bool {
  chars.is_in_word(c) or unicode.category(c).label.starts_with("N")
}

// Whether a digit comes next in this line, past any spaces.
fn is_digit_next(text: Str) -> Bool {
  claim if text.bytes is [' ', '0'..='9', ..] { result }

  for c in text.chars {
    invariant if text.bytes is [' ', '0'..='9', ..] {
      _rest == text or _rest.bytes == text.bytes[1..]
    }

    if c == '\n' or not c.is_space() { return c.is_digit() }
  }

  false
}

fn is_hyphen(c: Char) -> Bool { c is '-' | '\u{2010}' | '\u{2011}' }

// Reads "claim number is " or the like, backward from the end of the text.
fn kind_ending(text: Str) -> Kind? {
  var rest = try before_gap(text)
  if rest.strip_suffix(":") is some(before) {
    rest = try before_gap(before)
  } else if rest.size == text.size {
    return none
  } else if before_word(rest, "is") is some(before) {
    rest = try before_gap(before)
  }

  rest = try before_gap(try before_word(rest, "number"))
  Kind.all.first_where(kind => before_word(rest, kind.name) is not none)
}

// Takes any white space off the end. Returns none if that has more than one line break.
fn before_gap(text: Str) -> Str? {
  (before, gap) = unicode.split_suffix_where(text, c => c.is_space())
  if gap.count("\n") > 1 { none } else { before }
}

// Takes this whole word off the end, whatever its capitals.
fn before_word(text: Str, word: Str) -> Str? {
  from text

  last = text.last_bytes(word.size)
  if not last.equals_no_case_ascii(word) { return none }
  before = text[..text.size - last.size]
  if ends_inside_word(before) { none } else { before }
}

// As "show" and "cross-" do.
fn ends_inside_word(text: Str) -> Bool {
  last = chars.before(text, text.size)
  chars.is_in_word(
    if is_hyphen(last) { chars.before(text, text.size - last.utf8_size()) } else { last }
  )
}
