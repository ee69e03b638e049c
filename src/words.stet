// Splits an account into sentences of words.
import unicode
import ./account { Account, Answer, Mark }
import ./chars
import ./lexicon
import ./names { Spelling }
import ./passage_marks { Audience, Span, all_readers }
import ./people { Person, PersonId, Reader }
import ./pronoun_forms
import ./quotes
import ./reading_rules
import ./roles { Role }

// A whole name is one word, and so is a whole quotation. An ending is the 's or 'll of the word
// before it. The marks of a passage are words only until the sentences are found.
pub type Kind =
  | plain
  | name
  | possible_name
  | ending
  | punctuation
  | quotation(is_closed: Bool)
  | opening_mark(listed: Audience?)
  | closing_mark

pub type Gap = Text where it.chars.all(c => c.is_space())

pub data Word {
  gap: Text,  // the white space before it
  text: Text,
  key: Text,  // in lower case, with straight apostrophes
  start: Size,
  kind: Kind,
  named: List<PersonId>,  // whose name it may be, or who is named inside the quotation
  answer: Answer?,
  earlier_people: Frozen<List<Person>>? = none,  // if pronouns have changed since it was typed
  role: Role = :literal,
  readers: Audience = all_readers,
  gaps_left: List<(Reader, Gap)> = [],  // its gap in each letter, if a mark was before it
  stranded_for: List<PersonId> = [],    // the readers who don't get its person's last mention
}

pub type Sentence = List<Word>

const max_leading_words = 4  // as in "State Senator Maria L. Ortiz"

pub fn Word.end(self) -> Size { @start + @text.size }
pub fn Word.span(self) -> Span { Span { start: @start, end: @end() } }
pub fn Word.is_name(self) -> Bool { @kind is :name | :possible_name }
pub fn Word.is_mark(self) -> Bool { @kind is :opening_mark(_) | :closing_mark }
pub fn Word.is_quoted_line(self) -> Bool { @kind is :quotation(_) and @text.starts_with(">") }
pub fn Word.goes_to(self, reader: Reader) -> Bool { @readers.has(reader) }

pub fn Word.gap_for(self, reader: Reader) -> Str {
  claim if @gaps_left.is_empty() {
    result == @gap
  } else {
    reading_rules.is_white_space(result) or result == @gap
  }

  if @gaps_left.find_where(left => left.0 == reader) is some(at) { @gaps_left[at].1 } else { @gap }
}

// The people with the pronouns that they had when this word was typed, which decide who it means.
pub fn Word.people_then(self, now: [Person]) -> [Person] {
  if @earlier_people is some(then) { then } else { now }
}

pub fn Word.marked(self, answer: Answer) -> Mark { Mark { start: @start, end: @end(), answer } }

pub fn span_of(sentence: [Word]) -> Span {
  Span { start: sentence[0].start, end: sentence[sentence.size - 1].end() }
}

// The position of the last sentence that begins at this offset or before it.
pub fn last_begun(sentences: [Sentence], offset: Size) -> Size? {
  Size.of(sentences.partition_point(sentence => sentence[0].start <= offset) - 1)
}

// The people before a restatement. Going by "it" has a say in how a name may be shortened.
data Era { people: Frozen<List<Person>>, spellings: List<Spelling> }

fn eras_of(account: Account, people: [Person]) -> List<Era> {
  List.filled_by(account.restatements.size, number => {
    then = account.people_before(number, people)
    Era { spellings: names.spellings(then), people: Frozen.of(then) }
  })
}

// The end and the era of each word that was typed before a restatement, by its start. One that an
// answer made a pronoun can be listed again, and then has the later era.
fn earlier_words(account: Account) -> Map<Size, (Size, Size)> {
  var found = Map<Size, (Size, Size)>()
  for era, restatement in account.restatements {
    for word in restatement.words { found[word.start] = (word.end, era) }
  }

  found
}

// Whether the writer has said who a word is, though it was no pronoun then. It counts as typed at
// that answer, since only the pronouns of that time can tell its form.
fn is_made_a_pronoun(kind: Kind, key: Str, answer: Answer?, then: [Person]) -> Bool {
  kind is :plain
    and answer is some(:person(_) | :person_as(..))
    and pronoun_forms.spelled(key, then).is_empty()
}

// Whether the writer has said whose name this is, by these spellings. "Acme" is short for Acme
// Homes while that has no pronouns, and once it's answered, stays so even if Acme Homes is given
// "it".
fn is_answered_name(text: Str, mark: Mark, spellings: [Spelling]) -> Bool {
  mark.answer is :person(id) | :person_as(id, _)
    and longest_name_at(text, mark.start, spellings) is some((_, end, named))
    and end == mark.end
    and named.has(id)
}

pub fn split(account: Account, people: [Person]) -> List<Word> {
  claim reading_rules.is_all_of(result, account.text)
  claim every word in result {
    reading_rules.is_word_of(word, account.text) and word.role is :literal
  }

  claim every word in result { word.gaps_left.is_empty() }

  text = account.text
  spellings = names.spellings(people)
  unstated = names.spellings(people.map(person => Person { ..person, pronouns: [] }))
  marks = Map.of(account.marks, mark => (mark.start, mark))
  (eras, earlier) = (eras_of(account, people), earlier_words(account))
  var words = List<Word>(), at: Size = 0, open_passages = 0
  loop {
    invariant reading_rules.typed_text(words) == text.bytes[..at]

    gap = leading_space(text[at..])
    start = at + gap.size
    if start == text.size { break }
    typed = earlier.get(start)
    known: [Spelling] = if marks.get(start) is some(mark)
        and is_answered_name(text, mark, unstated) {
      unstated
    } else if typed is some((_, era)) {
      eras[era].spellings
    } else {
      spellings
    }

    (kind, end, named) = read_word(text, start, known, is_in_passage: open_passages > 0)
    if kind is :opening_mark(_) { open_passages += 1 }
    if kind is :closing_mark { open_passages -= 1 }
    key = unicode.lower(text[start..end]).replace("’", "'")
    answer: Answer? = if marks.get(start) is some(mark) and mark.end == end {
      mark.answer
    } else {
      none
    }

    words.push(Word {
      gap,
      text: text[start..end],
      key,
      start,
      kind,
      named,
      answer,
      earlier_people: if typed is some((last, era))
          and last == end
          and not is_made_a_pronoun(kind, key, answer, eras[era].people) {
        eras[era].people
      } else {
        none
      },
    })

    at = end
  }

  words
}

// The words that there would be if nothing were quoted.
pub fn split_unquoted(account: Account, people: [Person]) -> List<Word> {
  var text = ""
  for word in split(account, people) {
    text.add(word.gap)
    text.add(if word.kind is :quotation(_) { quotes.without_marks(word.text) } else { word.text })
  }

  split(Account { ..account, text }, people)
}

// The marks of passages are in no sentence.
pub fn into_sentences(take words: List<Word>) -> List<Sentence> {
  claim reading_rules.all_words(result) == (old words).filter(word => not word.is_mark())

  var sentences = List<Sentence>(), sentence = List<Word>()
  for word in take words {
    if word.is_mark() { continue }
    if starts_sentence(word, sentence) { sentences.push(replace(edit sentence, [])) }
    sentence.push(word)
  }

  if not sentence.is_empty() { sentences.push(sentence) }
  sentences
}

fn leading_space(text: Str) -> Text {
  claim text.starts_with(result) and reading_rules.is_white_space(result)

  var space = ""
  for c in text.chars {
    invariant space.bytes + _rest.bytes == text.bytes and reading_rules.is_white_space(space)

    if not c.is_space() { break }
    space.push_char(c)
  }

  space
}

fn read_word(
  text: Str,
  start: Size,
  spellings: [Spelling],
  is_in_passage: Bool,
) -> (Kind, Size, List<PersonId>) {
  claim match quotes.quotation_at(text, start) {
    some(quotation) => result.0 == :quotation(quotation.is_closed) and result.1 == quotation.end
    none => result.0 is not :quotation(_)
  }

  if quotes.quotation_at(text, start) is some(quotation) {
    return (
      :quotation(quotation.is_closed),
      quotation.end,
      named_in(text[start..quotation.end], spellings),
    )
  }

  if passage_marks.opening(text[start..]) is some(mark) {
    return (:opening_mark(mark.listed), start + mark.size, [])
  }

  if passage_marks.is_closing_at(text, start) {
    return (if is_in_passage { :closing_mark } else { :punctuation }, start + 2, [])
  }

  if ending_size(text, start) is some(size) { return (:ending, start + size, []) }
  if longest_name_at(text, start, spellings) is some(name) { return name }
  first = chars.after(text, start)
  if not chars.is_in_word(first) { return (:punctuation, start + first.utf8_size(), []) }
  (:plain, plain_end(text, start), [])
}

fn plain_end(text: Str, start: Size) -> Size {
  var end = start + chars.after(text, start).utf8_size()
  while not is_word_end(text, end) { end += chars.after(text, end).utf8_size() }
  if chars.after(text, end) == '.' and is_abbreviation(text[start..end]) { end + 1 } else { end }
}

// A hyphenated word, an address such as her@example.org, and "she/her" are each one word.
fn is_word_end(text: Str, at: Size) -> Bool {
  c = chars.after(text, at)
  if c is not '\'' | '’' | '-' | '.' | '/' | '@' | '_' { return not chars.is_in_word(c) }
  ending_size(text, at) is not none
    or not chars.is_in_word(chars.after(text, at + c.utf8_size()))
    or quotes.quotation_at(text, at) is not none
}

fn ending_size(text: Str, at: Size) -> Size? {
  mark = chars.after(text, at)
  if mark is not '\'' | '’' or chars.before(text, at).is_space() { return none }
  (letters, _) = unicode.split_prefix_where(text[at + mark.utf8_size()..], chars.is_in_word)
  if letters.lower_ascii() is "s" | "re" | "ve" | "ll" | "d" | "" {
    mark.utf8_size() + letters.size
  } else {
    none
  }
}

fn name_at(text: Str, start: Size, spellings: [Spelling]) -> (Kind, Size, List<PersonId>)? {
  rest = text[start..]
  best =
    try spellings.first_where(each => each.size_in(rest) is some(size) and is_word_end(rest, size))
  var named = List<PersonId>()
  for each in spellings {
    if each.text == best.text and each.is_certain == best.is_certain {
      named.push_unique(each.person)
    }
  }

  (
    if best.is_certain and named.size == 1 { :name } else { :possible_name },
    start + (try best.size_in(rest)),
    named,
  )
}

// A name can be longer than it's listed, as in "Sen. Maria Ortiz", "Dana M. Vale" and "the County
// Benefits Office". It may then be somebody else's.
fn longest_name_at(text: Str, start: Size, spellings: [Spelling]) -> (Kind, Size, List<PersonId>)? {
  claim result is not some((:quotation(_), _, _))

  var longest = name_at(text, start, spellings)
  if longest is some((:name, _, _)) { return longest }

  has_article = text[start..].starts_with("the ") or text[start..].starts_with("The ")
  var at = if has_article { start + 4 } else { start }
  var are_titles = true
  for _ in 0..max_leading_words {
    if not unicode.is_upper(chars.after(text, at)) { break }
    lead = text[at..plain_end(text, at)]
    gap = leading_space(text[at + lead.size..])

    // A title comes first, so the name begins later in "In Salem Senator Ortiz".
    if names.is_title(lead) and not are_titles and not has_article { break }
    are_titles = are_titles and names.is_title(lead)
    at += lead.size + gap.size
    is_new_line = gap.contains("\n") and not (are_titles and gap.count("\n") == 1)
    if gap.is_empty() or is_new_line or not names.could_lead(lead) { break }
    if not names.could_be_led(text[at..]) { break }

    (_, end, named) = name_at(text, at, spellings) else continue
    found = text[at..end]
    is_part = spellings.any(each => each.is_part and each.text == found) and not found.contains(" ")
    if (has_article or are_titles or is_part) and end > (longest?.1 else start) {
      longest = (:possible_name, end, named)
    }

    if not is_part { break }
  }

  longest
}

fn named_in(quotation: Str, spellings: [Spelling]) -> List<PersonId> {
  var all = List<PersonId>()
  for (at, _) in unicode.char_indices(quotation) {
    if chars.is_in_word(chars.before(quotation, at)) { continue }
    (_, _, named) = name_at(quotation, at, spellings) else continue
    for id in named { all.push_unique(id) }
  }

  all
}

fn is_abbreviation(word: Str) -> Bool {
  key = word.lower_ascii()
  is_initial = word.char_count() == 1 and chars.is_capitalized(word)
  is_title = word.size <= 4 and lexicon.titles.has(key) and key != "miss"
  is_initial
    or is_title
    or word.bytes is [.., '.', 'a'..='z' | 'A'..='Z']
    or lexicon.abbreviations.has(key)
}

pub fn is_blank_line(gap: Str) -> Bool { gap.count("\n") >= 2 }
pub fn Word.starts_paragraph(self) -> Bool { is_blank_line(@gap) }

fn starts_sentence(word: Word, so_far: [Word]) -> Bool {
  last = so_far.last_where(each => each.key != ")") else return false
  if word.gap.is_empty() { return false }
  is_new_item = word.gap.contains("\n")
    and (word.key is "-" | "*" | "•" or quotes.ends_in_quoted_line(last.text))
  if word.starts_paragraph() or is_new_item { return true }
  is_capitalized = chars.is_capitalized(word.text)
  match last.kind {
    :punctuation if last.key == ":" => word.gap.contains("\n") and not carries_on(word)
    :punctuation => last.key is "." | "!" | "?" and not carries_on(word)
    :quotation(_) => is_capitalized and last.text.char_list() is [.., '.' | '!' | '?', _]
    // The period of "5 p.m." ends a sentence before "She", but not before "Monday".
    else => last.key.ends_with(".")
      and not lexicon.titles.has(last.key.trim_suffix("."))
      and is_capitalized
      and (word.kind is :name or lexicon.is_function_word(word.key))
  }
}

// No list has every abbreviation, so what follows shows that "Oak Rd. and" and "no. 12" go on.
fn carries_on(word: Word) -> Bool {
  first = chars.after(word.text, 0)
  unicode.is_lower(first) or (first.is_digit() and not word.gap.contains("\n"))
}
