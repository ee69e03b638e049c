// Puts together the whole letter for one reader.
part proofs/letter

import ./case { Case, Reading }
import ./names
import ./people { Person, Reader }
import ./quotes
import ./references
import ./retell
import ./syntax
import ./words { Word }

// What a letter has in place of one word of the account, which starts at the offset `source`.
pub data Piece { gap: Text, text: Text, source: Size, is_changed: Bool, is_left_out: Bool }

// Returns which word goes at this position. They keep their order, except that "says Ms. Vale"
// becomes "you say".
fn word_for(sentence: [Word], at: Size, reader: Reader) -> Size {
  require at < sentence.size

  // A quotation stays in its place.
  claim if sentence[at].kind is :quotation(_) { result == at }

  // Nothing moves but the reader's name and the word just before it.
  claim result == at
    or (result < sentence.size and result == at + 1 and is_readers_name(sentence[result], reader))
    or (result == at - 1 and is_readers_name(sentence[at], reader))

  // No word moves into a passage or out of one.
  claim sentence[result].readers == sentence[at].readers

  if is_late_speaker(sentence, at, reader) { return at - 1 }
  if is_late_speaker(sentence, at + 1, reader) { at + 1 } else { at }
}

// Words only move in pairs, so none is left out or used twice.
pub proof fn each_word_is_used_once(sentence: [Word], at: Size, reader: Reader) {
  require at < sentence.size

  claim word_for(sentence, word_for(sentence, at, reader), reader) == at
}

spec fn is_readers_name(word: Word, reader: Reader) -> Bool {
  word.kind is :name | :possible_name
    and word.role is :mention(mention)
    and mention.person == reader.id
}

fn is_late_speaker(sentence: [Word], at: Size, reader: Reader) -> Bool {
  0 < at < sentence.size
    and sentence[at].is_name()
    and sentence[at].role is :mention(mention)
    and mention.person == reader.id
    and sentence[at - 1].kind is :plain
    and sentence[at - 1].readers == sentence[at].readers
    and syntax.is_speaker_after_verb(sentence, at)
}

fn pieces_of(sentence: [Word], people: [Person], reader: Reader) -> List<Piece> {
  // Each word has one piece, with the white space that it has for this reader.
  claim result.size == sentence.size and every at, piece in result {
    piece.gap == sentence[at].gap_for(reader)
      and piece.is_left_out == not sentence[at].goes_to(reader)
      and piece.text == retell.wording(sentence, word_for(sentence, at, reader), people, reader.id)
  }

  // A quotation's piece is that quotation, as typed.
  claim every at, word in sentence {
    if word.kind is :quotation(_) { result[at].text == word.text }
  }

  var pieces = List<Piece>()
  for at, word in sentence {
    text = retell.wording(sentence, word_for(sentence, at, reader), people, reader.id)
    pieces.push(Piece {
      gap: word.gap_for(reader),
      is_changed: text != word.text,
      text,
      source: word.start,
      is_left_out: not word.goes_to(reader),
    })
  }

  pieces
}

pub fn body(reading: Reading, people: [Person], reader: Reader) -> List<Piece> {
  // Every piece is the wording of a word that this reader gets.
  claim every piece in result {
    any sentence in reading.sentences {
      any at, word in sentence {
        word.goes_to(reader) and piece.text == retell.wording(sentence, at, people, reader.id)
      }
    }
  }

  claim every sentence in reading.sentences {
    every word in sentence {
      if word.kind is :quotation(_) and word.goes_to(reader) {
        any piece in result { piece.text == word.text }
      }
    }
  }

  var pieces = reading.sentences.flat_map(sentence => pieces_of(sentence, people, reader))
  pieces.retain(piece => not piece.is_left_out)
  pieces
}

spec fn text_of(pieces: [Piece]) -> [u8] {
  pieces.flat_map(piece => piece.gap.bytes + piece.text.bytes)
}

pub fn join(pieces: [Piece]) -> Text {
  claim result.bytes == text_of(pieces)
  claim every piece in pieces { result.bytes.contains(piece.text.bytes) } by {
    has_each_piece(pieces)
  }

  pieces.map(piece => piece.gap + piece.text).join("")
}

// Whether a passage needs mending, or what this reader gets has an open question or a quotation
// that isn't closed.
pub spec fn is_draft(reading: Reading, reader: Reader) -> Bool {
  not reading.mistakes.is_empty() or any sentence in reading.sentences {
    any word in sentence {
      word.goes_to(reader) and (word.role is :in_doubt(_) or word.kind is :quotation(false))
    }
  }
}

// Says why these readers' letters aren't all ready to send, if they aren't.
pub fn unfinished(reading: Reading, readers: [Reader]) -> Text? {
  claim if not readers.is_empty() {
    (result is not none) == any reader in readers { is_draft(reading, reader) }
  }

  if not reading.mistakes.is_empty() { return "a passage needs mending" }
  open = reading.sentences.flat_map(
    sentence => sentence.filter(
      word => (word.role is :in_doubt(_) or word.kind is :quotation(false))
        and readers.any(reader => word.goes_to(reader))
    )
  )
  if open.is_empty() { return none }
  if open.any(word => word.kind is :quotation(false)) { return "a quotation isn't closed" }
  "{question_count(open).with_noun("question", "questions")} to answer"
}

// An unlisted name is one question, however many pronouns wait for its answer.
fn question_count(open: [Word]) -> Int {
  var asked_names = Set<Text>(), others = 0
  for word in open {
    :in_doubt(question) = word.role else continue
    if question.topic is :is_person(name) { asked_names.add(name.key) } else { others += 1 }
  }

  asked_names.size + others
}

// What the "Re:" line says, if the letter has one.
fn subject(of: Case, reading: Reading, reader: Reader) -> Text? {
  name = of.people[Reader.constituent.id].name
  found = references.first_for(reading.sentences, of.account.text, reader) else {
    return if reader is :constituent { none } else { name }
  }

  lead = if reader is :constituent { found.kind.title } else { "{name}, {found.kind.name}" }
  "{lead} number {found.number}"
}

pub fn opening(of: Case, reading: Reading, reader: Reader) -> Text {
  claim result.starts_with("DRAFT") == is_draft(reading, reader)

  // The "Re:" line comes just before the greeting, and ends with the number that was found.
  claim if references.first_for(reading.sentences, of.account.text, reader) is some(found) {
    result.bytes.ends_with(
      " number ".bytes + found.number.bytes + "\n\n".bytes + greeting(of, reader).bytes
    )
  }

  var text = ""
  if unfinished(reading, [reader]) is some(reason) { text.add("DRAFT: {reason}\n\n") }
  if subject(of, reading, reader) is some(line) { text.add("Re: {line}\n\n") }
  text + greeting(of, reader)
}

fn greeting(of: Case, reader: Reader) -> Text {
  "Dear {names.without_article(of.people[reader.id].name)},\n\n"
}

pub fn closing(of: Case) -> Text { "\n\nSincerely,\n{of.signature}\n" }

pub fn write(of: Case, reader: Reader) -> Text {
  // A letter that isn't ready begins with DRAFT, and one that's ready doesn't.
  claim result.starts_with("DRAFT") == is_draft(of.read(), reader)

  // Between the greeting and the signature, it has the reader's pieces, in order, and no more.
  claim result.bytes
    == opening(of, of.read(), reader).bytes
      + text_of(
        of.read().sentences
          .flat_map(sentence => pieces_of(sentence, of.people, reader))
          .filter(piece => not piece.is_left_out)
      )
      + closing(of).bytes

  // Every quotation that the reader gets reaches it whole.
  claim every sentence in of.read().sentences {
    every word in sentence {
      if word.goes_to(reader)
          and quotes.quotation_at(of.account.text, word.start) is some(quotation) {
        result.bytes.contains(of.account.text.bytes[word.start..quotation.end])
      }
    }
  }

  reading = of.read()
  opening(of, reading, reader) + join(body(reading, of.people, reader)) + closing(of)
}
