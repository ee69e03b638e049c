// The case being edited, with its cursor, its reader and its undo history. This knows nothing about
// the screen or the keys.
import unicode
import ./account { Answer }
import ./case { Case, Reading }
import ./chars
import ./choices { Choice }
import ./earlier_pronouns { people_for }
import ./letter
import ./marking
import ./passages
import ./people { Person, PersonId, Reader }
import ./people_edits
import ./pronoun_forms
import ./roles { Question, Role, Stranger, UnlistedName, ask }
import ./span { Span }
import ./subjects { can_be_subject }
import ./unlisted_names
import ./words { Word }

data Version { case: Case, cursor: Size }

pub type Editor {
  pub readonly case: Case,
  pub readonly reading: Frozen<Reading>,
  pub readonly cursor: Size,
  pub readonly reader: Reader = :constituent,
  past: List<Frozen<Version>> = [],
  future: List<Frozen<Version>> = [],
  is_mid_word: Bool = false,  // The letters of one word are undone together.
}
  // The letters always come from the account as it is now.
  claim @reading == @case.read()

pub data Asking { word: Word, question: Question }

// The words that it's about.
pub fn Asking.span(self) -> Span {
  if @question.topic is :is_person(name) { name.span } else { @word.span() }
}

pub fn Editor.new(take case: Case) -> Editor {
  Editor { reading: Frozen.of(case.read()), cursor: case.account.text.size, case }
}

pub fn Editor.text(self) -> Str { @case.account.text }

pub fn Editor.letter_body(self) -> List<letter.Piece> {
  letter.body(@reading, @case.people, @reader)
}

pub fn Editor.switch_reader(edit self, reader: Reader) {
  // Nothing else changes, so switching back restores the same editor, and with it the same text.
  claim identical(self, Editor { ..old self, reader })

  @reader = reader
}

// The letter is the same after a visit to any other reader.
pub fn switching_back_restores(take editor: Editor, other: Reader) -> Bool {
  claim result

  (reader, before) = (editor.reader, editor.letter_body())
  editor.switch_reader(other)
  editor.switch_reader(reader)
  editor.letter_body() == before
}

pub fn Editor.move_to(edit self, offset: Int) {
  @cursor = unicode.grapheme_start(@text(), offset)
  @is_mid_word = false
}

pub fn Editor.previous_offset(self) -> Size { unicode.grapheme_start(@text(), @cursor - 1) }

pub fn Editor.next_offset(self) -> Size {
  @cursor + unicode.first_graphemes(@text()[@cursor..], 1).size
}

fn Editor.version(self) -> Frozen<Version> { Frozen.of(Version { case: @case, cursor: @cursor }) }

fn Editor.change(edit self, continues_word: Bool = false, action: fn(edit Case)) {
  if not (continues_word and @is_mid_word) { @past.push(@version()) }
  @future.clear()
  action(edit @case)
  @reading = Frozen.of(@case.read())
  @move_to(@cursor)
  @is_mid_word = continues_word
}

fn Editor.restore(edit self, version: Version) {
  @case = version.case
  @reading = Frozen.of(@case.read())
  @move_to(version.cursor)
}

pub fn Editor.undo(edit self) {
  version = @past.pop() else return
  @future.push(@version())
  @restore(version)
}

pub fn Editor.redo(edit self) {
  version = @future.pop() else return
  @past.push(@version())
  @restore(version)
}

// allow(slow-guard): each change reads every answer anyway.
pub fn Editor.insert(edit self, typed: Str) {
  text = typed.replace("\r\n", "\n").replace("\r", "\n")
  at = @cursor
  @change(
    continues_word: text.chars.all(chars.is_in_word),
    (edit draft) => draft.account.replace(at, at, text),
  )
  @cursor = at + text.size
}

// Erases everything between the cursor and this offset.
// allow(slow-guard): each change reads every answer anyway.
pub fn Editor.erase_to(edit self, offset: Size) {
  (start, end) = (min(offset, @cursor), max(offset, @cursor))
  if start == end { return }
  @change((edit draft) => draft.account.replace(start, end, ""))
  @move_to(start)
}

// What comes before the cursor, past any spaces and any marks of passages.
fn Editor.char_before_gap(self) -> Char {
  var end = @cursor
  loop {
    end = @text()[..end].trim_end_chars(" ").size
    mark = passages.mark_ending_at(@reading.passages, end) else return chars.before(@text(), end)
    end = mark.start
  }
}

// allow(slow-guard): each change reads every answer anyway.
pub fn Editor.tag(edit self, id: PersonId) {
  at = @cursor
  starts_sentence = @char_before_gap() is '.' | '!' | '?' | '\n'
  name: Text = if starts_sentence {
    chars.capitalize(@case.people[id].name)
  } else {
    @case.people[id].name
  }

  @change((edit draft) => {
    draft.account.replace(at, at, name)
    draft.account.record(Span { start: at, end: at + name.size }, :tagged(id))
  })

  @cursor = at + name.size
}

// allow(slow-guard): each change reads every answer anyway.
pub fn Editor.answer(edit self, word: Word, answer: Answer) {
  @change((edit draft) => draft.account.record(word.span(), answer))
}

// Returns false if the marks can't be written there.
// allow(slow-guard): each change reads every answer anyway.
pub fn Editor.set_readers(edit self, choice: Choice) -> Bool {
  marked = marking.write(@case, @reading, choice, @cursor) else return false
  if marked.account.text != @text() {
    @change((edit draft) => draft.account = marked.account)
    @move_to(marked.cursor)
  }

  true
}

// Adds the person if `id` is just past the end of the list.
pub fn Editor.put_person(edit self, id: PersonId, person: Person) {
  @change((edit draft) => if id == draft.people.size {
    draft.people.push(person)
  } else {
    people_edits.update(edit draft, id, person)
  })
}

pub fn Editor.remove_person(edit self, id: PersonId) {
  @change((edit draft) => people_edits.remove(edit draft, id))
}

pub fn Editor.sign(edit self, signature: Str) {
  @change((edit draft) => draft.signature = signature)
}

pub fn Editor.first_question(self) -> Asking? {
  // The editor has something to ask for as long as any word is in doubt.
  claim (result is not none) == any sentence in @reading.sentences {
    any word in sentence { word.role is :in_doubt(_) }
  }

  for sentence in @reading.sentences {
    for word in sentence {
      if word.role is :in_doubt(question) { return Asking { word, question } }
    }
  }

  none
}

// Offers every meaning that the word at the cursor could have, so that a wrong guess can be put
// right.
pub fn Editor.question_at_cursor(self) -> Asking? {
  for sentence in @reading.sentences {
    at = sentence.find_last_where(
      word => word.kind is not :punctuation and word.start <= @cursor <= word.end()
    ) else continue
    unlisted = unlisted_names.find(sentence, @case.account, @case.people)
      .filter(name => name.span.covers(sentence[at].start))
    :in_doubt(question) = any_meaning(sentence, at, unlisted.first(), @case.people) else return none
    return Asking { word: sentence[at], question }
  }

  none
}

// `unlisted` is the unlisted name that the word is in, if any.
fn any_meaning(sentence: [Word], at: Size, unlisted: UnlistedName?, everyone: [Person]) -> Role {
  ids: List<PersonId> = List.filled_by(everyone.size, id => id)
  match sentence[at].kind {
    :quotation(_) | :punctuation | :opening_mark(_) | :closing_mark => :literal
    :name | :possible_name =>
      ask(:who, ids.map(id => Answer.person(id)) + (unlisted.map(unlisted_names.answers) else []))
    :ending if sentence[at].key != "'s" => :literal
    :ending => ask(:which_sense, [:ownership, :short_for_is, :short_for_has])
    :plain => {
      if unlisted is some(name) and sentence[at].role is not :verb(..) {
        return unlisted_names.ask_about(name)
      }

      forms = pronoun_forms.spelled(sentence[at].key, everyone + people_for(sentence[at], everyone))
      if not forms.is_empty() {
        var choices = ids.flat_map(id => forms.map(form => Answer.person_as(id, form)))
        if Stranger.group.could_be(sentence[at].key) {
          choices += Reader.all.map(reader => Answer.group_with(reader.id))
        }

        return ask(:who, choices)
      }

      subjects = ids.filter(id => sentence.any(word => can_be_subject(word, id)))
      ask(:whose_verb, subjects.map(id => Answer.verb_of(id)))
    }
  }
}
