// Half a number is worse than none, so these rules judge whether one may go on past where it seems
// to end. Each is given the text after the number.
import unicode
import ./chars
import ./reference_rules as rules

pub fn runs_on(rest: Str) -> Bool {
  claim if rest.bytes is [' ', '0'..='9', ..] { result }
  claim if rules.may_be_more(rest.char_list()) { result }

  is_digit_next(rest)
    or is_unspaced(rest)
    or is_broken_at_hyphen(rest)
    or has_capitals_and_digit(rest)
}

// Whether 0 to 9 comes next in this line, past any spaces, as in "123 45 6789".
pub fn is_digit_next(rest: Str) -> Bool {
  claim if rest.bytes is [' ', '0'..='9', ..] { result }

  for c in rest.chars {
    invariant if rest.bytes is [' ', '0'..='9', ..] {
      _rest == rest or _rest.bytes == rest.bytes[1..]
    }

    if c == '\n' or not c.is_space() { return c.is_digit() }
  }

  false
}

// Whether a letter or a digit comes before the next white space, as in "1:24-cv" and "4,471".
fn is_unspaced(rest: Str) -> Bool {
  claim if rules.is_unspaced(rest.char_list()) { result }

  for c in rest.chars {
    invariant if rules.is_unspaced(rest.char_list()) { rules.is_unspaced(_rest.char_list()) }

    if is_any_letter_or_digit(c) { return true }
    if c.is_space() { break }
  }

  false
}

// The soft hyphen counts here, since the end of a line is where it shows.
fn is_broken_at_hyphen(rest: Str) -> Bool {
  claim if rules.is_broken_at_hyphen(rest.char_list()) { result }

  var has_hyphen = false, breaks = 0
  for c in rest.chars {
    invariant if rules.is_broken_at_hyphen(rest.char_list()) {
      breaks <= 1
        and (has_hyphen or breaks == 0)
        and breaks >= 0
        and _rest.char_list() == rest.char_list()[if has_hyphen { 1 + breaks } else { 0 }..]
    }

    if not has_hyphen {
      if not chars.is_hyphen(c) and c != '\u{ad}' { break }
      has_hyphen = true
    } else if c == '\n' {
      breaks += 1
    } else if not c.is_space() {
      return breaks == 1 and is_any_letter_or_digit(c)
    }
  }

  false
}

// As in "24 CV 1234".
fn has_capitals_and_digit(rest: Str) -> Bool {
  claim if rules.has_capitals_and_digit(rest.char_list()) { result }

  var has_word = false, is_past_word = false
  for c in rest.chars {
    invariant if rules.has_capitals_and_digit(rest.char_list()) {
      if is_past_word {
        _rest.char_list() is [next, ..] and next.is_digit()
      } else if has_word {
        rules.is_capitals_then_digit(_rest.char_list())
      } else {
        _rest == rest or _rest.char_list() == rest.char_list()[1..]
      }
    }

    if c == '\n' { break }
    if c.is_space() {
      is_past_word = has_word
    } else if is_past_word or not unicode.is_upper(c) {
      return is_past_word and c.is_digit()
    } else {
      has_word = true
    }
  }

  false
}

// A letter, an accent or a digit, of any script.
fn is_any_letter_or_digit(c: Char) -> Bool {
  chars.is_in_word(c) or unicode.category(c).label.starts_with("N")
}
