// Splits an account into words.
import unicode
import ./account { Account, Answer, Mark }
import ./chars
import ./names { Spelling }
import ./passage_marks
import ./people { Person, PersonId }
import ./pronoun_forms
import ./quotes
import ./reading_rules
import ./word_ends
import ./words { Kind, Word }

// The people before a restatement. Going by "it" has a say in how a name may be shortened.
data Era { people: Frozen<List<Person>>, spellings: List<Spelling> }

fn eras_of(account: Account, people: [Person]) -> List<Era> {
  List.filled_by(account.restatements.size, number => {
    then = account.people_before(number, people)
    Era { spellings: names.spellings(then), people: Frozen.of(then) }
  })
}

// The end and the era of each word that was typed before a restatement, by its start. One that an
// answer made a pronoun can be listed again, and then has the later era.
fn earlier_words(account: Account) -> Map<Size, (Size, Size)> {
  var found = Map<Size, (Size, Size)>()
  for era, restatement in account.restatements {
    for word in restatement.words { found[word.start] = (word.end, era) }
  }

  found
}

// Whether the writer has said who a word is, though it was no pronoun then. It counts as typed at
// that answer, since only the pronouns of that time can tell its form.
fn is_made_a_pronoun(kind: Kind, key: Str, answer: Answer?, then: [Person]) -> Bool {
  kind is :plain
    and answer is some(:person(_) | :person_as(..))
    and pronoun_forms.spelled(key, then).is_empty()
}

// Whether the writer has said whose name this is, by these spellings. "Acme" is short for Acme
// Homes while that has no pronouns, and once it's answered, stays so even if Acme Homes is given
// "it".
fn is_answered_name(text: Str, mark: Mark, spellings: [Spelling]) -> Bool {
  mark.answer is :person(id) | :person_as(id, _)
    and names.longest_name_at(text, mark.start, spellings) is some((_, end, named))
    and end == mark.end
    and named.has(id)
}

pub fn split(account: Account, people: [Person]) -> List<Word> {
  claim reading_rules.is_all_of(result, account.text)
  claim every word in result {
    reading_rules.is_word_of(word, account.text) and word.role is :literal
  }

  claim every word in result { word.gaps_left.is_empty() }

  text = account.text
  spellings = names.spellings(people)
  unstated = names.spellings(people.map(person => Person { ..person, pronouns: [] }))
  marks = Map.of(account.marks, mark => (mark.start, mark))
  (eras, earlier) = (eras_of(account, people), earlier_words(account))
  var words = List<Word>(), at: Size = 0, open_passages = 0
  loop {
    invariant reading_rules.typed_text(words) == text.bytes[..at]

    gap = word_ends.leading_space(text[at..])
    start = at + gap.size
    if start == text.size { break }
    typed = earlier.get(start)
    known: [Spelling] = if marks.get(start) is some(mark)
        and is_answered_name(text, mark, unstated) {
      unstated
    } else if typed is some((_, era)) {
      eras[era].spellings
    } else {
      spellings
    }

    (kind, end, named) = read_word(text, start, known, is_in_passage: open_passages > 0)
    if kind is :opening_mark(_) { open_passages += 1 }
    if kind is :closing_mark { open_passages -= 1 }
    key = unicode.lower(text[start..end]).replace("’", "'")
    answer: Answer? = if marks.get(start) is some(mark) and mark.end == end {
      mark.answer
    } else {
      none
    }

    words.push(Word {
      gap,
      text: text[start..end],
      key,
      start,
      kind,
      named,
      answer,
      earlier_people: if typed is some((last, era))
          and last == end
          and not is_made_a_pronoun(kind, key, answer, eras[era].people) {
        eras[era].people
      } else {
        none
      },
    })

    at = end
  }

  words
}

// The words that there would be if nothing were quoted.
pub fn split_unquoted(account: Account, people: [Person]) -> List<Word> {
  var text = ""
  for word in split(account, people) {
    text.add(word.gap)
    text.add(if word.kind is :quotation(_) { quotes.without_marks(word.text) } else { word.text })
  }

  split(Account { ..account, text }, people)
}

fn read_word(
  text: Str,
  start: Size,
  spellings: [Spelling],
  is_in_passage: Bool,
) -> (Kind, Size, List<PersonId>) {
  claim match quotes.quotation_at(text, start) {
    some(quotation) => result.0 == :quotation(quotation.is_closed) and result.1 == quotation.end
    none => result.0 is not :quotation(_)
  }

  if quotes.quotation_at(text, start) is some(quotation) {
    return (
      :quotation(quotation.is_closed),
      quotation.end,
      names.named_in(text[start..quotation.end], spellings),
    )
  }

  if passage_marks.opening(text[start..]) is some(mark) {
    return (:opening_mark(mark.listed), start + mark.size, [])
  }

  if passage_marks.is_closing_at(text, start) {
    return (if is_in_passage { :closing_mark } else { :punctuation }, start + 2, [])
  }

  if word_ends.ending_size(text, start) is some(size) { return (:ending, start + size, []) }
  if names.longest_name_at(text, start, spellings) is some(name) { return name }
  first = chars.after(text, start)
  if not chars.is_in_word(first) { return (:punctuation, start + first.utf8_size(), []) }
  (:plain, word_ends.plain_end(text, start), [])
}
