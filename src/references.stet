// Finds the reference for a letter's "Re:" line, such as "claim number 4471".
import unicode
import ./chars
import ./half_numbers
import ./people { Reader }
import ./reference_rules as rules
import ./words { Sentence }

pub table Kind | title: Str {
  claim        | "Claim"
  case         | "Case"
  file         | "File"
}

pub data Reference { kind: Kind, number: Text }

// Returns the first reference that this reader gets all of. It has to read the same in the whole
// account, so that leaving out a passage can't make one up, or leave half a number.
pub fn first_for(sentences: [Sentence], account: Str, reader: Reader) -> Reference? {
  // The number is whole, and exactly as typed in the account.
  claim if result is some(found) {
    any start in 0..account.size {
      rules.has_whole_number(account.bytes, start, found.number.bytes)
    }
  }

  // It's whole in this reader's own text too, so it tells them nothing from anyone else's passage.
  claim if result is some(found) {
    any start: Size {
      rules.has_whole_number(rules.own_text(sentences, reader), start, found.number.bytes)
    }
  }

  // Nothing that may be more of it follows, in that text or in the account without its marks.
  claim if result is some(found) {
    any start: Size {
      rules.has_all_of_number(text_for(sentences, reader), start, found.number)
    }
      and any start: Size {
        rules.has_all_of_number(without_marks(sentences), start, found.number)
      }
  }

  // All of the reference is read from that text, and not just its number.
  claim if result is some(found) {
    any start: Size { reference_at(text_for(sentences, reader), start) == found }
  }

  (whole, own) = (without_marks(sentences), text_for(sentences, reader))
  var in_whole: Size = 0, in_own: Size = 0
  for sentence in sentences {
    for word in sentence {
      in_whole += word.gap.size + word.text.size
      if not word.goes_to(reader) { continue }
      in_own += word.gap_for(reader).size + word.text.size
      if not has_digit(word.text) { continue }

      // A quotation is one word, so a number can begin anywhere in it.
      for left in reverse 1..=word.text.size {
        found = reference_at(own, in_own - left) else continue
        if is_uncut(account, word.end() - left, found.number)
            and reference_at(whole, in_whole - left) == found {
          return found
        }
      }
    }
  }

  none
}

fn without_marks(sentences: [Sentence]) -> Text {
  var text = ""
  for sentence in sentences {
    for word in sentence {
      text.add(word.gap)
      text.add(word.text)
    }
  }

  text
}

// The words that this reader gets, as they were typed.
fn text_for(sentences: [Sentence], reader: Reader) -> Text {
  claim result.bytes == rules.own_text(sentences, reader)

  var text = ""
  for sentence in sentences {
    for word in sentence {
      if not word.goes_to(reader) { continue }
      text.add(word.gap_for(reader))
      text.add(word.text)
    }
  }

  text
}

// Returns the reference whose number begins at this offset.
fn reference_at(text: Str, start: Size) -> Reference? {
  claim if result is some(found) { rules.has_all_of_number(text, start, found.number) }

  number = try number_at(text, start)
  kind = try kind_ending(text[..start])
  if half_numbers.runs_on(text[start + number.size..]) { none } else { Reference { kind, number } }
}

// Whether the account has this number at this offset, with no mark to cut it. The account still has
// its marks, whose letters most of the rules against half a number would take for more of it, as in
// "4471.]][[nobody:". So this applies only the one that they can't mislead.
fn is_uncut(account: Str, start: Size, number: Str) -> Bool {
  claim if result { rules.has_whole_number(account.bytes, start, number.bytes) }

  number_at(account, start) == number
    and not half_numbers.is_digit_next(account[start + number.size..])
}

// Returns the number that begins at this offset, whatever follows it.
fn number_at(text: Str, start: Size) -> Str? {
  claim if result is some(number) {
    rules.has_whole_number(text.bytes, start, number.bytes)
      or text[start + number.size..].bytes is [' ', '0'..='9', ..]
  }

  if not is_ascii_letter_or_digit(text, start) or is_in_number(text, start - 1) { return none }
  var end = start
  while is_in_number(text, end) { end += 1 }
  number = text[start..end]
  if has_digit(number) { number } else { none }
}

fn has_digit(text: Str) -> Bool { text.bytes.any(c => c.is_digit()) }

fn is_ascii_letter_or_digit(text: Str, at: Int) -> Bool {
  text.get(at) is some('a'..='z' | 'A'..='Z' | '0'..='9')
}

fn is_in_number(text: Str, at: Int) -> Bool {
  if text.get(at) is some('-' | '/' | '.') {
    is_ascii_letter_or_digit(text, at - 1) and is_ascii_letter_or_digit(text, at + 1)
  } else {
    is_ascii_letter_or_digit(text, at)
  }
}

// Reads "claim number is " or the like, backward from the end of the text.
fn kind_ending(text: Str) -> Kind? {
  var rest = try before_gap(text)
  if rest.strip_suffix(":") is some(before) {
    rest = try before_gap(before)
  } else if rest.size == text.size {
    return none
  } else if before_word(rest, "is") is some(before) {
    rest = try before_gap(before)
  }

  rest = try before_gap(try before_word(rest, "number"))
  Kind.all.first_where(kind => before_word(rest, kind.name) is not none)
}

// Takes any white space off the end. Returns none if that has more than one line break.
fn before_gap(text: Str) -> Str? {
  (before, gap) = unicode.split_suffix_where(text, c => c.is_space())
  if gap.count("\n") > 1 { none } else { before }
}

// Takes this whole word off the end, whatever its capitals.
fn before_word(text: Str, word: Str) -> Str? {
  from text

  last = text.last_bytes(word.size)
  if not last.equals_no_case_ascii(word) { return none }
  before = text[..text.size - last.size]
  if ends_inside_word(before) { none } else { before }
}

// As "show" and "cross-" do.
fn ends_inside_word(text: Str) -> Bool {
  last = chars.before(text, text.size)
  chars.is_in_word(
    if chars.is_hyphen(last) { chars.before(text, text.size - last.utf8_size()) } else { last }
  )
}
