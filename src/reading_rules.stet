// What has to stay true of an account's words while they're split, shared out and given their
// roles, for the claims of those steps. This is kept apart from that code on purpose, so that one
// slip can't change both.
import unicode
import ./quotes
import ./verbs
import ./words { Sentence, Word }

// The text that these words make, each after its gap.
pub spec fn typed_text(words: [Word]) -> [u8] {
  words.flat_map(word => word.gap.bytes + word.text.bytes)
}

pub spec fn is_white_space(text: Str) -> Bool {
  every c in text.chars { c.is_space() }
}

// Whether the word is what the text has at its offset, after nothing but white space. If a
// quotation opens there, the word is all of it, and knows whether it's closed. No other word is a
// quotation.
pub spec fn is_word_of(word: Word, text: Str) -> Bool {
  end = word.start + word.text.size
  is_white_space(word.gap)
    and end <= text.size
    and text.bytes[word.start..end] == word.text.bytes
    and word.key == unicode.lower(word.text).replace("’", "'")
    and match quotes.quotation_at(text, word.start) {
      some(quotation) => word.kind == :quotation(quotation.is_closed) and end == quotation.end
      none => word.kind is not :quotation(_)
    }
}

// Whether these words make the whole text, once and in order, less any white space at its end.
pub spec fn is_all_of(words: [Word], text: Str) -> Bool {
  any rest: Text {
    typed_text(words) + rest.bytes == text.bytes and is_white_space(rest)
  }
}

pub spec fn all_words(sentences: [Sentence]) -> [Word] { sentences.flat_map(sentence => sentence) }

// Whether no word is a verb or an ending yet.
pub spec fn has_no_ties(words: [Word]) -> Bool {
  every word in words { word.role is not :verb(..) | :ending(..) }
}

// Whether each verb is in one of its own two forms, and it and each ending go with a mention.
pub spec fn is_tied_together(words: [Word]) -> Bool {
  every at, word in words {
    match word.role {
      :verb(subject, forms) => word.kind is :plain
        and verbs.are_forms_of(forms, word.key)
        and subject < words.size
        and words[subject].role is :mention(mention)
        and mention.form is :subject | :object
      :ending(subject, _) =>
        word.kind is :ending and subject == at - 1 and words[subject].role is :mention(_)
      else => true
    }
  }
}

// Whether these are the same words, apart from what they're taken to mean.
pub spec fn are_same(words: [Word], others: [Word]) -> Bool {
  words.size == others.size and every at, word in words {
    word
      == Word { ..others[at], role: word.role, named: word.named, stranded_for: word.stranded_for }
  }
}

pub proof fn same_sentences_have_same_words(sentences: [Sentence], others: [Sentence]) {
  require sentences.size == others.size
  require every at in 0..others.size { are_same(sentences[at], others[at]) }

  claim are_same(all_words(sentences), all_words(others))

  if others.size > 0 {
    same_sentences_have_same_words(sentences[..others.size - 1], others[..others.size - 1])
  }
}
