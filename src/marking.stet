// Writes, changes and removes the marks of a passage.
import unicode
import ./account { Account }
import ./case { Case, Reading }
import ./chars
import ./choices { Choice }
import ./gaps
import ./passage_marks { all_readers }
import ./people { Person }
import ./quotes
import ./span { Span }
import ./splitting
import ./words { Word }

pub data Marked { account: Account, cursor: Size }

// Gives the chosen text the readers that are ticked. Returns none if a new mark would fall inside a
// quotation, or pair up with a ]] that closed nothing.
pub fn write(case: Case, reading: Reading, choice: Choice, cursor: Size) -> Marked? {
  var marked = Marked { account: case.account, cursor }
  if choice.ticked == all_readers {
    passage = choice.passage else return marked
    if passage.closing is some(mark) { marked.remove(mark) }
    marked.remove(passage.opening)
    return marked
  }

  // The later mark goes first, so that the earlier one's offsets still hold.
  is_closed = choice.passage is some(passage) and passage.closing is not none
  if not is_closed {
    marked.close(choice.span.end, word_over(reading, choice.span.end - 1))
  }

  opening = passage_marks.opening_for(choice.ticked)
  if choice.passage is some(passage) {
    (start, end) = (passage.opening.start, passage.opening.end)
    needs_space = passage.listed is none and not chars.after(case.account.text, end).is_space()
    marked.replace(start, end, if needs_space { "{opening} " } else { opening })
  } else {
    marked.open(choice.span.start, word_over(reading, choice.span.start), opening)
  }

  if is_closed or unmarked(marked.account, case.people) == unmarked(case.account, case.people) {
    marked
  } else {
    none
  }
}

fn unmarked(account: Account, people: [Person]) -> List<Text> {
  splitting.split(account, people).filter(word => not word.is_passage_mark()).map(word => word.text)
}

fn word_over(reading: Reading, offset: Size) -> Word? {
  sentence = reading.sentences[try words.last_begun(reading.sentences, offset)]
  sentence.first_where(word => word.span().covers(offset))
}

// Beside a > line a mark has a line of its own, which leaves that line as it was typed.
fn Marked.open(edit self, at: Size, first: Word?, opening: Str) {
  (earlier, _) = unicode.split_suffix_where(@account.text[..at], c => c.is_space() and c != '\n')
  line_start = earlier.size
  if first is some(word)
      and word.is_quoted_line()
      and (earlier.is_empty() or earlier.ends_with("\n")) {
    @replace(line_start, line_start, "{opening}\n")
  } else {
    @replace(at, at, "{opening} ")
  }
}

fn Marked.close(edit self, at: Size, last: Word?) {
  ends_quoted_line = last is some(word) and quotes.ends_in_quoted_line(word.text)
  @replace(at, at, if ends_quoted_line { "\n]]" } else { "]]" })
}

// Leaves the gap that the letters had there.
fn Marked.remove(edit self, mark: Span) {
  text = @account.text
  (earlier, space) = unicode.split_suffix_where(text[..mark.start], c => c.is_space())
  (after, later) = unicode.split_prefix_where(text[mark.end..], c => c.is_space())
  end = mark.end + after.size
  if earlier.is_empty() {
    // The account begins as a line does.
    return @replace(0, end, gaps.larger("\n{space}", after)[1..])
  }

  // The white space at the end of a line may belong to a quotation.
  before = space[(space.find('\n') else 0)..]
  is_last = after.is_empty() and later.is_empty()
  @replace(mark.start - before.size, end, if is_last { "" } else { gaps.larger(before, after) })
}

// The cursor stays with its word.
fn Marked.replace(edit self, start: Size, end: Size, text: Str) {
  @account.replace(start, end, text)
  new_end = start + text.size
  @cursor = if @cursor >= end { new_end + (@cursor - end) } else { min(@cursor, new_end) }
}
