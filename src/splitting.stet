// Splits an account into words.
import unicode
import ./account { Account }
import ./chars
import ./earlier_pronouns { History }
import ./names { Spelling }
import ./passage_marks
import ./people { Person, PersonId }
import ./quotes
import ./reading_rules
import ./word_ends
import ./words { Kind, Word }

pub fn split(account: Account, people: [Person]) -> List<Word> {
  claim reading_rules.is_all_of(result, account.text)
  claim every word in result {
    reading_rules.is_word_of(word, account.text) and word.role is :literal
  }

  claim every word in result { word.gaps_left.is_empty() }

  text = account.text
  history = History.new(account, people)
  answers = Map.of(account.answers, each => (each.span().start, each))
  var words = List<Word>(), at: Size = 0, open_passages = 0
  loop {
    invariant reading_rules.typed_text(words) == text.bytes[..at]

    gap = word_ends.leading_space(text[at..])
    start = at + gap.size
    if start == text.size { break }
    answered = answers.get(start)
    spellings = history.spellings_at(text, start, answered)
    (kind, end, named) = read_word(text, start, spellings, is_in_passage: open_passages > 0)
    if kind is :opening_mark(_) { open_passages += 1 }
    if kind is :closing_mark { open_passages -= 1 }
    var word = Word {
      gap,
      text: text[start..end],
      key: unicode.lower(text[start..end]).replace("’", "'"),
      start,
      kind,
      named,
      answer: if answered is some(given) and given.span().end == end { given.answer } else { none },
    }

    word.earlier_people = history.earlier_people(word)
    words.push(word)
    at = end
  }

  words
}

// The words that there would be if nothing were quoted.
pub fn split_unquoted(account: Account, people: [Person]) -> List<Word> {
  var text = ""
  for word in split(account, people) {
    text.add(word.gap)
    text.add(if word.kind is :quotation(_) { quotes.without_quotes(word.text) } else { word.text })
  }

  split(Account { ..account, text }, people)
}

fn read_word(
  text: Str,
  start: Size,
  spellings: [Spelling],
  is_in_passage: Bool,
) -> (Kind, Size, List<PersonId>) {
  claim match quotes.quotation_at(text, start) {
    some(quotation) => result.0 == :quotation(quotation.is_closed) and result.1 == quotation.end
    none => result.0 is not :quotation(_)
  }

  if quotes.quotation_at(text, start) is some(quotation) {
    return (
      :quotation(quotation.is_closed),
      quotation.end,
      names.named_in(text[start..quotation.end], spellings),
    )
  }

  if passage_marks.opening(text[start..]) is some(mark) {
    return (:opening_mark(mark.listed), start + mark.size, [])
  }

  if passage_marks.is_closing_at(text, start) {
    return (if is_in_passage { :closing_mark } else { :punctuation }, start + 2, [])
  }

  if word_ends.ending_size(text, start) is some(size) { return (:ending, start + size, []) }
  if names.longest_name_at(text, start, spellings) is some(name) { return name }
  first = chars.after(text, start)
  if not chars.is_in_word(first) { return (:punctuation, start + first.utf8_size(), []) }
  (:plain, word_ends.plain_end(text, start), [])
}
