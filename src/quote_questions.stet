// Asks about the quotation marks that leave it unclear which words are quoted. A wrong guess would
// change somebody's words, or leave some of the writer's own untold.
import ./quotes
import ./reading_rules
import ./roles { ask }
import ./words { Sentence }

// `text` is the whole account.
pub fn attach(edit sentence: Sentence, text: Str) {
  claim reading_rules.are_same(sentence, old sentence)
  claim if reading_rules.is_tied_together(old sentence) { reading_rules.is_tied_together(sentence) }

  for edit word in sentence {
    if word.role is not :literal or word.answer is not none { continue }
    if word.kind is :quotation(true) and quotes.may_end_elsewhere(text, word.start, word.end()) {
      word.role = ask(:quotation_end, [])
    } else if word.text.char_count() == 1 and quotes.is_stray_quote(text, word.start) {
      word.role = ask(:stray_quote, [])
    }
  }
}
