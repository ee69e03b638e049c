// Gathers words into sentences.
import unicode
import ./chars
import ./lexicon
import ./quotes
import ./reading_rules
import ./words { Sentence, Word }

// The marks of passages are in no sentence.
pub fn into_sentences(take words: List<Word>) -> List<Sentence> {
  claim reading_rules.all_words(result) == (old words).filter(word => not word.is_passage_mark())

  var sentences = List<Sentence>(), sentence = List<Word>()
  for word in take words {
    if word.is_passage_mark() { continue }
    if starts_sentence(word, sentence) { sentences.push(replace(edit sentence, [])) }
    sentence.push(word)
  }

  if not sentence.is_empty() { sentences.push(sentence) }
  sentences
}

fn starts_sentence(word: Word, so_far: [Word]) -> Bool {
  last = so_far.last_where(each => each.key != ")") else return false
  if word.gap.is_empty() { return false }
  is_new_item = word.gap.contains("\n")
    and (word.key is "-" | "*" | "•" or quotes.ends_in_quoted_line(last.text))
  if word.starts_paragraph() or is_new_item { return true }
  is_capitalized = chars.is_capitalized(word.text)
  match last.kind {
    :punctuation if last.key == ":" => word.gap.contains("\n") and not carries_on(word)
    :punctuation => last.key is "." | "!" | "?" and not carries_on(word)
    :quotation(_) => is_capitalized and last.text.char_list() is [.., '.' | '!' | '?', _]
    // The period of "5 p.m." ends a sentence before "She", but not before "Monday".
    else => last.key.ends_with(".")
      and not lexicon.titles.has(last.key.trim_suffix("."))
      and is_capitalized
      and (word.kind is :name or lexicon.is_function_word(word.key))
  }
}

// No list has every abbreviation, so what follows shows that "Oak Rd. and" and "no. 12" go on.
fn carries_on(word: Word) -> Bool {
  first = chars.after(word.text, 0)
  unicode.is_lower(first) or (first.is_digit() and not word.gap.contains("\n"))
}
