// Works out which readers get each word of an account.
import ./gaps
import ./passage_marks { Audience, all_readers, audience_where, nobody }
import ./people { Reader }
import ./words { Word }

// Takes the marks out of an account's words, and leaves each word with its readers.
pub fn share_out(take all: List<Word>, text: Str) -> List<Word> {
  address(edit all)
  for reader in Reader.all { gaps.close_for(edit all, reader, text) }
  gaps.without_marks(all)
}

// A mark is given the readers of the white space before it.
fn address(edit all: List<Word>) {
  var readers = all_readers, outside = List<Audience>()
  for edit word in all {
    word.readers = readers
    if word.kind is :opening_mark(listed) {
      outside.push(readers)
      readers = audience_where(reader => word.goes_to(reader) and (listed else nobody).has(reader))
    } else if word.kind is :closing_mark {
      readers = outside.pop() else panic("a ]] is only a mark if it closes something")
    }
  }
}
