// Who has to get each word, for the claims in passages.stet. This is kept apart from that code on
// purpose, so that one slip can't change both.
import ./passage_marks { Audience, nobody }
import ./people { Reader }
import ./words { Word }

// The lists of the passages that are still open after these words, from the outermost in.
pub spec fn open_lists(before: [Word]) -> [Audience] {
  last = before.last() else return []
  open = open_lists(before[..before.size - 1])
  match last.kind {
    :opening_mark(some(listed)) => open + [listed]
    :opening_mark(none) => open + [nobody]
    :closing_mark if open.size > 0 => open[..open.size - 1]
    else => open
  }
}

pub spec fn all_name(lists: [Audience], reader: Reader) -> Bool {
  every list in lists { list.has(reader) }
}

pub spec fn has_quoted_mark(words: [Word]) -> Bool {
  any word in words {
    word.kind is :quotation(_) and passage_marks.has_readers_mark(word.text)
  }
}

// Whether every passage around the word names the reader, and no quotation has stopped the letters.
// `all` is the whole account, with its marks.
pub spec fn is_for(all: [Word], at: Int, reader: Reader) -> Bool {
  0 <= at < all.size
    and all_name(open_lists(all[..at]), reader)
    and not has_quoted_mark(all[..at + 1])
}

// How many more passages these words open than they close.
spec fn depth(words: [Word]) -> Int {
  words.count(word => word.kind is :opening_mark(_))
    - words.count(word => word.kind is :closing_mark)
}

// Whatever comes before a passage or inside it, none of it is for a reader that it doesn't name.
// This only counts marks: the word at `at` is inside while more have opened than closed.
pub proof fn no_passage_gets_out(all: [Word], opening: Size, at: Size, reader: Reader) {
  require opening < at < all.size
  require all[opening].kind is :opening_mark(listed) and not (listed else nobody).has(reader)
  require every end in opening + 1..=at { depth(all[opening..end]) > 0 }

  claim not is_for(all, at, reader)

  stays_open(all, opening, at, reader)
}

proof fn stays_open(all: [Word], opening: Size, at: Size, reader: Reader) {
  require opening < at <= all.size
  require all[opening].kind is :opening_mark(listed) and not (listed else nobody).has(reader)
  require every end in opening + 1..=at { depth(all[opening..end]) > 0 }

  claim open_lists(all[..at]).size == open_lists(all[..opening]).size + depth(all[opening..at])
    and not open_lists(all[..at])[open_lists(all[..opening]).size].has(reader)

  if opening + 1 < at { stays_open(all, opening, at - 1, reader) }
}
