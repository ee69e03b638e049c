// The white space that's left where a mark or a passage is taken out.
import ./people { Reader }
import ./quotes
import ./words { Word }

// Makes one gap of two. If both end a line, the lines on either side keep their own ends.
pub fn larger(before: Str, after: Str) -> Text {
  match (around_breaks(before), around_breaks(after)) {
    (none, none) => if after.size > before.size { after } else { before }
    (some(_), none) => before
    (none, some(_)) => after
    (some((line_end, earlier, _)), some((_, later, indent))) =>
      "{line_end}{if earlier.count("\n") > later.count("\n") { earlier } else { later }}{indent}"
  }
}

// Cuts a gap before its first line break and after its last.
fn around_breaks(gap: Str) -> (Str, Str, Str)? {
  (first, last) = (try gap.bytes.find('\n'), try gap.bytes.find_last('\n'))
  (gap[..first], gap[first..last + 1], gap[last + 1..])
}

// A gap up to the start of its last line, which is a new one even if the gap had no break.
fn line_breaks(gap: Str) -> Str {
  if gap.bytes.find_last('\n') is some(last) { gap[..last + 1] } else { "\n" }
}

// Gives each word after a mark the gap that it has in this reader's letter. The white space inside
// a passage that's left out goes with it. `text` is the whole account.
pub fn close_for(edit all: List<Word>, reader: Reader, text: Str) {
  var before_marks: Text? = none, has_begun = false
  for edit word in all {
    if not word.goes_to(reader) { continue }
    if word.is_mark() {
      before_marks = larger(before_marks else "", word.gap)
      continue
    }

    if before_marks.take() is some(before) {
      var gap: Text = if has_begun { larger(before, word.gap) } else { "" }
      if word.is_quoted_line() {
        gap = "{if has_begun { line_breaks(gap) } else { "" }}{quotes.indent_at(text, word.start)}"
      }

      word.gaps_left.push((reader, gap))
    }

    has_begun = true
  }
}

// The whole account's words, as if its marks weren't there.
pub fn without_marks(take all: List<Word>) -> List<Word> {
  var before_marks: Text? = none
  for edit word in all {
    if before_marks.take() is some(before) { word.gap = larger(before, word.gap) }
    if word.is_mark() { before_marks = word.gap }
  }

  all.retain(word => not word.is_mark())
  all
}
