// Works out which readers get each word of an account.
import ./gaps
import ./passage_marks { Audience, Span, all_readers, audience_where, nobody }
import ./people { Reader }
import ./words { Word }

// One that isn't closed runs to the account's end. `listed` is none if it has no proper list.
pub data Passage { opening: Span, closing: Span? = none, listed: Audience? }

// All of it, with its marks. `text` is the whole account.
pub fn Passage.span(self, text: Str) -> Span {
  Span { start: @opening.start, end: @closing?.end else text.size }
}

pub fn Passage.names(self, reader: Reader) -> Bool { (@listed else nobody).has(reader) }

pub fn Passage.holds(self, offset: Size) -> Bool {
  @opening.start <= offset and (@closing is not some(mark) or offset < mark.end)
}

pub fn mark_ending_at(all: [Passage], offset: Size) -> Span? {
  for passage in all {
    if passage.opening.end == offset { return passage.opening }
    if passage.closing?.end == offset { return passage.closing }
  }

  none
}

// Returns the passages in the order that they open.
pub fn find(all: [Word]) -> List<Passage> {
  var found = List<Passage>(), open = List<Size>()
  for word in all {
    if word.kind is :opening_mark(listed) {
      open.push(found.size)
      found.push(Passage { opening: word.span(), listed })
    } else if word.kind is :closing_mark and open.pop() is some(innermost) {
      found[innermost].closing = word.span()
    }
  }

  found
}

// Takes the marks out of an account's words, and leaves each word with its readers.
pub fn share_out(take all: List<Word>, text: Str) -> List<Word> {
  address(edit all)
  for reader in Reader.all { gaps.close_for(edit all, reader, text) }
  gaps.without_marks(all)
}

// A mark is given the readers of the white space before it.
fn address(edit all: List<Word>) {
  var readers = all_readers, outside = List<Audience>(), has_stopped = false
  for edit word in all {
    has_stopped = has_stopped or stops_letters(word)
    word.readers = if has_stopped { nobody } else { readers }
    if word.kind is :opening_mark(listed) {
      outside.push(readers)
      readers = audience_where(reader => readers.has(reader) and (listed else nobody).has(reader))
    } else if word.kind is :closing_mark and outside.pop() is some(earlier) {
      readers = earlier
    }
  }
}

// A quotation can't be cut, and there's no telling where a passage that begins inside one ends.
fn stops_letters(word: Word) -> Bool {
  word.kind is :quotation(_) and not passage_marks.readers_marks_in(word.text).is_empty()
}
