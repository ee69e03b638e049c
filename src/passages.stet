// Works out which readers get each word of an account.
import ./gaps
import ./passage_marks { Audience, all_readers, audience_where, nobody }
import ./passage_rules as rules
import ./people { Reader }
import ./reading_rules
import ./span { Span }
import ./words { Word }

// One that isn't closed runs to the account's end. `listed` is none if it has no proper list.
pub data Passage { opening: Span, closing: Span? = none, listed: Audience? }

// All of it, with its marks. `text` is the whole account.
pub fn Passage.span(self, text: Str) -> Span {
  Span { start: @opening.start, end: @closing?.end else text.size }
}

pub fn Passage.names(self, reader: Reader) -> Bool { (@listed else nobody).has(reader) }

pub fn Passage.holds(self, offset: Size) -> Bool {
  @opening.start <= offset and (@closing is not some(mark) or offset < mark.end)
}

pub fn mark_ending_at(all: [Passage], offset: Size) -> Span? {
  for passage in all {
    if passage.opening.end == offset { return passage.opening }
    if passage.closing?.end == offset { return passage.closing }
  }

  none
}

// Returns the passages in the order that they open.
pub fn find(all: [Word]) -> List<Passage> {
  var found = List<Passage>(), open = List<Size>()
  for word in all {
    if word.kind is :opening_mark(listed) {
      open.push(found.size)
      found.push(Passage { opening: word.span(), listed })
    } else if word.kind is :closing_mark and open.pop() is some(innermost) {
      found[innermost].closing = word.span()
    }
  }

  found
}

// Gives each of an account's words its readers, and the gaps that are left beside the marks.
pub fn share_out(take all: List<Word>, text: Str) -> List<Word> {
  // A word goes to a reader just when every passage around it names them, unless a quotation has
  // stopped the letters.
  claim result.size == (old all).size and every at, word in result {
    every reader: Reader { word.goes_to(reader) == rules.is_for(old all, at, reader) }
  }

  // Nothing else changes but white space.
  claim every at, word in result {
    word
        == Word { ..(old all)[at], readers: word.readers, gap: word.gap, gaps_left: word.gaps_left }
      and (word.gap == (old all)[at].gap or reading_rules.is_white_space(word.gap))
  }

  // With no marks, not even that does.
  claim if not (old all).any(word => word.is_passage_mark()) {
    every at, word in result { word == Word { ..(old all)[at], readers: word.readers } }
  }

  address(edit all)
  if not all.any(word => word.is_passage_mark()) { return all }
  for reader in Reader.all { gaps.close_for(edit all, reader, text) }
  gaps.close(edit all)
  all
}

// A mark is given the readers of the white space before it.
fn address(edit all: List<Word>) {
  claim all.size == (old all).size and every at, word in all {
    word == Word { ..(old all)[at], readers: word.readers }
      and every reader: Reader { word.goes_to(reader) == rules.is_for(old all, at, reader) }
  }

  var readers = all_readers, outside = List<Audience>(), has_stopped = false
  for at, edit word in all {
    invariant has_stopped == rules.has_quoted_mark((old all)[..at])
    invariant are_nested(outside, readers, rules.open_lists((old all)[..at]))

    has_stopped = has_stopped or stops_letters(word)
    word.readers = if has_stopped { nobody } else { readers }
    if word.kind is :opening_mark(listed) {
      outside.push(readers)
      readers = audience_where(reader => readers.has(reader) and (listed else nobody).has(reader))
    } else if word.kind is :closing_mark and outside.pop() is some(earlier) {
      readers = earlier
    }
  }
}

// Whether `inside` is who all of these lists name, and each of `outside` is who the lists before
// that one do.
spec fn are_nested(outside: [Audience], inside: Audience, lists: [Audience]) -> Bool {
  outside.size == lists.size and every reader: Reader {
    inside.has(reader) == rules.all_name(lists, reader) and every at, readers in outside {
      readers.has(reader) == rules.all_name(lists[..at], reader)
    }
  }
}

// A quotation can't be cut, and there's no telling where a passage that begins inside one ends.
fn stops_letters(word: Word) -> Bool {
  word.kind is :quotation(_) and passage_marks.has_readers_mark(word.text)
}
