// The white space that's left where a mark or a passage is taken out.
import ./people { Reader }
import ./quotes
import ./reading_rules
import ./words { Gap, Word }

spec fn breaks_in(gap: [u8]) -> Int { gap.count(c => c == '\n') }

// Makes one gap of two. If both end a line, the lines on either side keep their own ends.
pub fn larger(before: Str, after: Str) -> Gap {
  claim breaks_in(result) == max(breaks_in(before), breaks_in(after))

  match (around_breaks(before), around_breaks(after)) {
    (none, none) => if after.size > before.size { after } else { before }
    (some(_), none) => before
    (none, some(_)) => after
    (some((line_end, earlier, _)), some((_, later, indent))) => "{line_end}{if earlier.bytes.count(c => c == '\n') > later.bytes.count(c => c == '\n') { earlier } else { later }}{indent}"
  }
}

// Cuts a gap before its first line break and after its last.
fn around_breaks(gap: Str) -> (Str, Str, Str)? {
  claim match result {
    some((line_end, breaks, indent)) =>
      breaks_in(line_end) == 0 and breaks_in(breaks) == breaks_in(gap) and breaks_in(indent) == 0
    none => breaks_in(gap) == 0
  }

  (first, last) = (try gap.bytes.find('\n'), try gap.bytes.find_last('\n'))
  (gap[..first], gap[first..last + 1], gap[last + 1..])
}

// A gap up to the start of its last line, which is a new one even if the gap had no break.
fn line_breaks(gap: Str) -> Str {
  if gap.bytes.find_last('\n') is some(last) { gap[..last + 1] } else { "\n" }
}

// Gives each word after a mark the gap that it has in this reader's letter. The white space inside
// a passage that's left out goes with it. `text` is the whole account.
pub fn close_for(edit all: List<Word>, reader: Reader, text: Str) {
  claim all.size == (old all).size
    and every at, word in all { word == Word { ..(old all)[at], gaps_left: word.gaps_left } }

  var before_marks: Text? = none, has_begun = false
  for edit word in all {
    if not word.goes_to(reader) { continue }
    if word.is_passage_mark() {
      before_marks = larger(before_marks else "", word.gap)
      continue
    }

    if before_marks.take() is some(before) {
      var gap: Text = if has_begun { larger(before, word.gap) } else { "" }
      if word.is_quoted_line() {
        gap = "{if has_begun { line_breaks(gap) } else { "" }}{quotes.indent_at(text, word.start)}"
      }

      word.gaps_left.push((reader, gap))
    }

    has_begun = true
  }
}

// The same for the whole account, which is read as if its marks weren't there.
pub fn close(edit all: List<Word>) {
  claim all.size == (old all).size and every at, word in all {
    word == Word { ..(old all)[at], gap: word.gap }
      and (word.gap == (old all)[at].gap or reading_rules.is_white_space(word.gap))
  }

  var before_marks: Text? = none
  for edit word in all {
    if before_marks.take() is some(before) { word.gap = larger(before, word.gap) }
    if word.is_passage_mark() { before_marks = word.gap }
  }
}
