// Finds direct quotations. Wherever the marks could be read in two ways, the quotation is taken to
// be the longer one, since changing somebody's words is worse than leaving the writer's alone.
//
// In names, a quotation mark is a `quote`, since elsewhere a `mark` is a passage's [[ or ]].
import unicode
import ./chars
import ./passage_marks

// One that isn't closed runs to the end of the text.
pub data Quotation { end: Size, is_closed: Bool }

// Returns the quotation that opens at this offset, if one does.
pub fn quotation_at(text: Str, start: Size) -> Quotation? {
  // These always open one, and so does a straight double mark that doesn't follow a digit.
  claim if chars.after(text, start) is '“' | '„' | '«' | '‹' { result is not none }
  claim if chars.after(text, start) == '"' and not chars.before(text, start).is_digit() {
    result is not none
  }

  // A line that begins with > is one, to its end, however it's indented, and after any marks of
  // passages. A > anywhere else opens nothing.
  claim if chars.after(text, start) == '>' {
    if has_only_indent_before(text, start) or passage_marks.are_marks(last_line(text[..start])) {
      result is some(line)
        and line.is_closed
        and (line.end == text.size or text[line.end] == '\n')
        and not text.bytes[start..line.end].has('\n')
    } else {
      result is none
    }
  }

  // Any other counts as closed only if it ends with a mark of its own, or with the rest of a > line
  // that has that mark. If not, it takes all the rest.
  claim if result is some(quotation) and chars.after(text, start) != '>' {
    if quotation.is_closed {
      any quote_end in start..=quotation.end {
        ends_with_quote(text, start, quote_end)
          and quotation.end
            == if ends_in_quoted_line(text[start..quote_end]) {
              quote_end + text[quote_end..].find_or_end('\n')
            } else {
              quote_end
            }
      }
    } else {
      quotation.end == text.size
    }
  }

  found = match chars.after(text, start) {
    '>' if begins_line(text, start) => some(line_end(text, start))
    '"' | '“' | '„' | '«' | '”' if not is_inch_sign(text, start) => double_end(text, start)
    '\'' | '‘' if opens_single(text, start) => single_end(text, start)
    '‹' => end_after(text, start, '›')
    '›' if leads_word(text, start) => end_after(text, start, '‹')
    '»' if leads_word(text, start) => end_after(text, start, '«')
    '‚' if leads_word(text, start) => end_after(text, start, '‘')
    else => return none
  }

  end = found else return Quotation { end: text.size, is_closed: false }
  prove chars.after(text, start) == '>' or ends_with_quote(text, start, end)
  Quotation {
    end: if ends_in_quoted_line(text[start..end]) { line_end(text, end) } else { end },
    is_closed: true,
  }
}

// Puts a * for each byte of any mark that could open a quotation, so every word keeps its offset.
pub fn without_quotes(quotation: Str) -> Text {
  var plain = ""
  for (at, c) in unicode.char_indices(quotation) {
    is_quote = c is '"' | '“' | '”' | '„' | '«' | '»' | '‹' | '›' | '‚' | '‘' | '>'
      or (c == '\'' and not chars.is_in_word(chars.before(quotation, at)))
    if is_quote { plain.add("*".repeat(c.utf8_size())) } else { plain.push_char(c) }
  }

  plain
}

// Whether the last line of these words begins with >.
pub fn ends_in_quoted_line(words: Str) -> Bool {
  (indent, rest) = last_line(words).cut('>')
  rest is not none and is_indent(indent)
}

// The white space that begins this offset's line.
pub fn indent_at(text: Str, at: Size) -> Str {
  unicode.split_prefix_where(last_line(text[..at]), c => c.is_space()).0
}

fn begins_line(text: Str, at: Size) -> Bool {
  before = last_line(text[..at])
  is_indent(before) or passage_marks.are_marks(before)
}

fn line_end(text: Str, at: Size) -> Size { at + text[at..].find_or_end('\n') }

fn last_line(text: Str) -> Str {
  if text.bytes.find_last('\n') is some(at) { text[at + 1..] } else { text }
}

fn is_indent(text: Str) -> Bool { text.chars.all(c => c.is_space()) }

// Whether the mark that closes this quotation could as well be an apostrophe, an inch mark or the
// start of another quotation.
pub fn may_end_elsewhere(text: Str, start: Size, end: Size) -> Bool {
  if chars.after(text, start) == '>' { return false }
  last = unicode.grapheme_start(text, end - 1)
  match chars.after(text, last) {
    '\'' | '’' => is_likely_apostrophe(text, last)
    _ if is_inch_sign(text, last) => any earlier in start + 1..last { is_inch_sign(text, earlier) }
    '"' => follows_gap(text, last) or chars.is_in_word(chars.after(text, end))
    '“' | '”' | '«' | '»' | '‘' | '‹' | '›' => false
    else => ends_in_quoted_line(text[start..end])  // Its mark is somewhere inside that line.
  }
}

// Whether there's nothing but white space between the start of its line and this offset.
spec fn has_only_indent_before(text: Str, at: Size) -> Bool {
  (before, after_break) = text[..at].cut_last('\n')
  every c in (after_break else before).chars { c.is_space() }
}

// Whether a quotation mark ends at `end`, other than the one at `start`.
spec fn ends_with_quote(text: Str, start: Size, end: Int) -> Bool {
  any last in start + 1..text.size {
    quote = chars.after(text, last)
    quote is '"' | '“' | '”' | '«' | '»' | '\'' | '‘' | '’' | '‹' | '›'
      and last + quote.utf8_size() == end
  }
}

fn past_char(text: Str, at: Size) -> Size { at + chars.after(text, at).utf8_size() }

// Whether the mark here is attached to what follows it, as it isn't in "Home » Forms".
fn leads_word(text: Str, at: Size) -> Bool {
  not chars.is_in_word(chars.before(text, at)) and not precedes_gap(text, at)
}

// The end of a passage stands where a gap would.
fn precedes_gap(text: Str, at: Size) -> Bool {
  next = past_char(text, at)
  chars.after(text, next).is_space() or text[next..].starts_with("]]")
}

fn end_after(text: Str, start: Size, closer: Char) -> Size? {
  var at = past_char(text, start)
  while at < text.size {
    if chars.after(text, at) == closer { return past_char(text, at) }
    at = past_char(text, at)
  }

  none
}

fn is_inch_sign(text: Str, at: Size) -> Bool {
  chars.after(text, at) is '"' | '”'
    and chars.before(text, at).is_digit()
    and not chars.is_in_word(chars.after(text, past_char(text, at)))
}

// Whether the mark here, inside a quotation, opens another. In German, “ is a closing mark.
fn opens_double(text: Str, at: Size) -> Bool {
  match chars.after(text, at) {
    '„' | '«' => true
    '“' => follows_gap(text, at) or follows_lead_in(text, at)
    '"' => (follows_gap(text, at) and not precedes_gap(text, at)) or follows_lead_in(text, at)
    else => false
  }
}

fn follows_gap(text: Str, at: Size) -> Bool {
  before = chars.before(text, at)
  before.is_space() or before is '(' | '['
}

// A closing mark can follow punctuation too, but then no word or amount comes straight after it.
fn follows_lead_in(text: Str, at: Size) -> Bool {
  next = chars.after(text, past_char(text, at))
  not chars.is_in_word(chars.before(text, at))
    and (chars.is_in_word(next) or next is '$' | '£' | '€' | '#')
}

fn double_end(text: Str, start: Size) -> Size? {
  claim if result is some(end) { ends_with_quote(text, start, end) }

  var at = past_char(text, start), depth = 1
  var possible_end: Size? = none
  while at < text.size {
    c = chars.after(text, at)
    next = past_char(text, at)
    if opens_double(text, at) {
      if possible_end is not none { return possible_end }

      // A long quotation repeats its opening mark at each paragraph.
      if not text[..at].ends_with("\n\n") { depth += 1 }
    } else if c is '"' | '“' | '”' | '»' {
      if depth > 1 {
        depth -= 1
      } else if is_inch_sign(text, at) {
        possible_end = next
      } else {
        return next
      }
    }

    at = next
  }

  possible_end
}

// An apostrophe at the start of a word may stand for missing letters, as in '90s.
fn is_elision(text: Str, at: Size) -> Bool {
  rest = text[past_char(text, at)..]
  rest.bytes is ['0'..='9', '0', 's', ..]
    or ["til ", "em ", "em.", "em,", "em'", "em’", "cause "].any(word => rest.starts_with(word))
}

// Whether this is a single mark with no plain use as an apostrophe. Outside any quotation, that's a
// sign that one was missed.
pub fn is_stray_quote(text: Str, at: Size) -> Bool {
  chars.after(text, at) is '\'' | '‘' | '’'
    and not is_likely_apostrophe(text, at)
    and not is_elision(text, at)
}

fn opens_single(text: Str, at: Size) -> Bool {
  before = chars.before(text, at)
  if is_elision(text, at) or not leads_word(text, at) { return false }
  if before.is_space() or before is '(' | '[' | '—' | '–' | '-' | ':' { return true }

  // After other punctuation it may close a quotation, or be the apostrophe of "Jr.'s".
  (letters, _) = unicode.split_prefix_where(text[past_char(text, at)..], chars.is_in_word)
  letters.lower_ascii() is not "" | "s" | "re" | "ve" | "ll" | "d"
}

// Any closing mark may only be an apostrophe, as in "o' the year". So the quotation ends at the
// last one before another quotation or paragraph begins. Once it has had a likely end, a likely
// apostrophe doesn't count.
fn single_end(text: Str, start: Size) -> Size? {
  claim if result is some(end) { ends_with_quote(text, start, end) }

  var at = past_char(text, start), depth = 1, has_likely_end = false
  var possible_end: Size? = none
  while at < text.size {
    c = chars.after(text, at)
    next = past_char(text, at)
    if text[at..].starts_with("\n\n") and possible_end is not none { break }
    if c is '\'' | '‘' and opens_single(text, at) {
      if depth == 0 { break }

      // A year such as '26 opens nothing, and nor does the mark that's repeated at each paragraph.
      if not chars.after(text, next).is_digit() and not text[..at].ends_with("\n\n") { depth += 1 }
    } else if c is '\'' | '’' and not chars.is_in_word(chars.after(text, next)) {
      depth = max(depth - 1, 0)
      is_likely_end = not is_likely_apostrophe(text, at)
      if depth == 0 and (is_likely_end or not has_likely_end) {
        possible_end = next
        has_likely_end = is_likely_end
      }
    }

    at = next
  }

  possible_end
}

// As in "the kids' school", "Mr. Ruiz' dog", "callin'" and "a 6' fence".
fn is_likely_apostrophe(text: Str, at: Size) -> Bool {
  chars.before(text, at).lower_ascii() is 's' | 'x' | 'z' | 'n' | '0'..='9'
}
