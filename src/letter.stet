// Puts together the whole letter for one reader.
import ./case { Case }
import ./names
import ./people { Person, Reader }
import ./retell
import ./syntax
import ./words { Sentence, Word }

// What a letter has in place of one word of the account, which starts at the offset `source`.
pub data Piece { gap: Text, text: Text, source: Size, is_changed: Bool }

// Returns which word goes at this position. They keep their order, except that "says Ms. Vale"
// becomes "you say".
fn word_for(sentence: [Word], at: Size, reader: Reader) -> Size {
  require at < sentence.size

  // A quotation stays in its place.
  claim if sentence[at].kind is :quotation(_) { result == at }

  if is_late_speaker(sentence, at, reader) { return at - 1 }
  if is_late_speaker(sentence, at + 1, reader) { at + 1 } else { at }
}

fn is_late_speaker(sentence: [Word], at: Size, reader: Reader) -> Bool {
  0 < at < sentence.size
    and sentence[at].is_name()
    and sentence[at].role is :mention(mention)
    and mention.person == reader.id
    and sentence[at - 1].kind is :plain
    and syntax.is_speaker_after_verb(sentence, at)
}

pub fn body(sentences: [Sentence], people: [Person], reader: Reader) -> List<Piece> {
  var pieces = List<Piece>()
  for sentence in sentences {
    for at, word in sentence {
      text = retell.wording(sentence, word_for(sentence, at, reader), people, reader.id)
      pieces.push(Piece { gap: word.gap, is_changed: text != word.text, text, source: word.start })
    }
  }

  pieces
}

pub fn join(pieces: [Piece]) -> Text { pieces.map(piece => piece.gap + piece.text).join("") }

// Whether a question is open, or a quotation isn't closed.
pub spec fn is_draft(sentences: [Sentence]) -> Bool {
  any sentence in sentences {
    any word in sentence { word.role is :in_doubt(_) or word.kind is :quotation(false) }
  }
}

// Says why the letters aren't ready to send, if they aren't.
pub fn unfinished(sentences: [Sentence]) -> Text? {
  claim (result is not none) == is_draft(sentences)

  if sentences.any(sentence => sentence.any(word => word.kind is :quotation(false))) {
    return "a quotation isn't closed"
  }

  questions = sentences.sum(sentence => sentence.count(word => word.role is :in_doubt(_)))
  if questions == 0 { none } else { "{questions.with_noun("question", "questions")} to answer" }
}

pub fn opening(of: Case, sentences: [Sentence], reader: Reader) -> Text {
  claim result.starts_with("DRAFT") == is_draft(sentences)

  var text = ""
  if unfinished(sentences) is some(reason) { text.add("DRAFT: {reason}\n\n") }
  if reader is not :constituent { text.add("Re: {of.people[Reader.constituent.id].name}\n\n") }
  "{text}Dear {names.without_article(of.people[reader.id].name)},\n\n"
}

pub fn closing(of: Case) -> Text { "\n\nSincerely,\n{of.signature}\n" }

pub fn write(of: Case, reader: Reader) -> Text {
  // A letter that isn't ready begins with DRAFT, and one that's ready doesn't.
  claim result.starts_with("DRAFT") == is_draft(of.read())

  sentences = of.read()
  opening(of, sentences, reader) + join(body(sentences, of.people, reader)) + closing(of)
}
