// A word of an account, with all that the editor has worked out about it.
import ./account { Answer }
import ./passage_marks { Audience, all_readers }
import ./people { Person, PersonId, Reader }
import ./reading_rules
import ./roles { Role }
import ./span { Span }

// A whole name is one word, and so is a whole quotation. An ending is the 's or 'll of the word
// before it. The marks of a passage are words only until the sentences are found.
pub type Kind =
  | plain
  | name
  | possible_name
  | ending
  | punctuation
  | quotation(is_closed: Bool)
  | opening_mark(listed: Audience?)
  | closing_mark

pub type Gap = Text where it.chars.all(c => c.is_space())

pub data Word {
  gap: Text,  // the white space before it
  text: Text,
  key: Text,  // in lower case, with straight apostrophes
  start: Size,
  kind: Kind,
  named: List<PersonId>,  // whose name it may be, or who is named inside the quotation
  answer: Answer?,
  earlier_people: Frozen<List<Person>>? = none,  // see earlier_pronouns.stet
  role: Role = :literal,
  readers: Audience = all_readers,
  gaps_left: List<(Reader, Gap)> = [],  // its gap in each letter, if a mark was before it
  stranded_for: List<PersonId> = [],    // the readers who don't get its person's last mention
}

pub type Sentence = List<Word>

pub fn Word.end(self) -> Size { @start + @text.size }
pub fn Word.span(self) -> Span { Span { start: @start, end: @end() } }
pub fn Word.is_name(self) -> Bool { @kind is :name | :possible_name }
pub fn Word.is_passage_mark(self) -> Bool { @kind is :opening_mark(_) | :closing_mark }
pub fn Word.is_quoted_line(self) -> Bool { @kind is :quotation(_) and @text.starts_with(">") }
pub fn Word.goes_to(self, reader: Reader) -> Bool { @readers.has(reader) }

pub fn Word.gap_for(self, reader: Reader) -> Str {
  claim if @gaps_left.is_empty() {
    result == @gap
  } else {
    reading_rules.is_white_space(result) or result == @gap
  }

  if @gaps_left.find_where(left => left.0 == reader) is some(at) { @gaps_left[at].1 } else { @gap }
}

pub fn span_of(sentence: [Word]) -> Span {
  Span { start: sentence[0].start, end: sentence[sentence.size - 1].end() }
}

// The position of the last sentence that begins at this offset or before it.
pub fn last_begun(sentences: [Sentence], offset: Size) -> Size? {
  Size.of(sentences.partition_point(sentence => sentence[0].start <= offset) - 1)
}

pub fn is_blank_line(gap: Str) -> Bool { gap.count("\n") >= 2 }
pub fn Word.starts_paragraph(self) -> Bool { is_blank_line(@gap) }
