// Reads the marks around a passage that's for some readers only: [[agency, legislator: and ]].
import unicode
import ./people { Reader }
import ./span { Span }

// Some of the three readers.
pub data Audience { constituent: Bool = false, agency: Bool = false, legislator: Bool = false }

pub const nobody = Audience {}
pub const all_readers = Audience { constituent: true, agency: true, legislator: true }

pub fn Audience.has(self, reader: Reader) -> Bool {
  match reader {
    :constituent => @constituent
    :agency => @agency
    :legislator => @legislator
  }
}

pub fn audience_where(test: fn(Reader) -> Bool) -> Audience {
  Audience { constituent: test(:constituent), agency: test(:agency), legislator: test(:legislator) }
}

// `listed` is none if there's no proper list and colon.
pub data Opening { size: Size, listed: Audience? }

// Returns the opening mark that the text begins with. A misspelled list is part of its mark, but
// the words of "[[He said this:" aren't.
pub fn opening(text: Str) -> Opening? {
  rest = try text.strip_prefix("[[")
  (list, after) =
    unicode.split_prefix_where(rest, c => unicode.is_letter(c) or c.is_space() or c == ',')
  entries = list.split(',').map(entry => unicode.trim(entry).lower_ascii())
  if after.starts_with(":") and entries.all(entry => entry.chars.all(unicode.is_letter)) {
    Opening { size: list.size + 3, listed: audience_of(entries) }
  } else {
    Opening { size: 2, listed: none }
  }
}

fn audience_of(entries: [Text]) -> Audience? {
  if entries is ["nobody"] { return nobody }
  if entries.any(entry => Reader.from_name(entry) is none) { return none }
  audience_where(reader => entries.has(reader.name))
}

pub fn opening_for(readers: Audience) -> Text {
  names = Reader.all.filter(reader => readers.has(reader)).map(reader => reader.name)
  if names.is_empty() { "[[nobody:" } else { "[[{names.join(", ")}:" }
}

// Finds each [[ that has a reader or "nobody" after it, whether or not it makes a proper mark.
pub fn readers_marks_in(text: Str) -> List<Span> {
  var found = List<Span>(), from: Size = 0
  while text[from..].find_bytes("[[") is some(offset) {
    start = from + offset
    (name, rest) = unicode.split_prefix_where(without_indent(text[start + 2..]), unicode.is_letter)
    if audience_of([name.lower_ascii()]) is not none {
      mark = opening(text[start..]) else panic("it begins with [[")
      found.push(Span { start, end: max(start + mark.size, text.size - rest.size) })
    }

    from = start + 1
  }

  found
}

pub fn has_readers_mark(text: Str) -> Bool { not readers_marks_in(text).is_empty() }

// The first of an odd number of brackets is text, so that a passage can end with "[sic]".
pub fn is_closing_at(text: Str, at: Size) -> Bool {
  require at <= text.size

  text[at..].starts_with("]]")
    and (text[..at].ends_with("]") or (text.bytes.skip(at, "]") - at) % 2 == 0)
}

// Whether this is one or more marks, with nothing but white space around them.
pub fn are_marks(text: Str) -> Bool {
  claim if result { text.contains("[[") or text.contains("]]") }

  var rest = without_indent(text)
  if mark_size(rest) is none { return false }
  prove text.contains("[[") or text.contains("]]")
  while mark_size(rest) is some(size) { rest = without_indent(rest[size..]) }
  rest.is_empty()
}

fn mark_size(text: Str) -> Size? {
  if text.starts_with("]]") { 2 } else { opening(text)?.size }
}

fn without_indent(text: Str) -> Str { unicode.split_prefix_where(text, c => c.is_space()).1 }
