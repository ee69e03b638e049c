// The state of the interface.
import ./account { Answer }
import ./case { Case }
import ./case_folder { Visit }
import ./chars
import ./choices { Choice }
import ./editor { Asking, Editor }
import ./people { PersonId, Reader }
import ./person_form { PersonForm }

// What the keys are doing. Questions wait until they're called up, so that no key that was meant
// for the account can answer one.
pub type Mode =
  | typing
  | tagging(query: Text)
  | answering(Asking)   // one open question after another
  | correcting(Asking)  // just the word at the cursor
  | choosing_readers(Choice)
  | listing_people
  | editing(PersonForm)
  | signing(Text)

pub data App {
  editor: Editor,
  saved: Case? = none,
  is_half_saved: Bool = false,  // A save has failed since then, and may have replaced some files.
  visit: Visit = Visit {},
  mode: Mode = :typing,
  selected: Size = 0,  // a row in the mode's list
  notice: Text = "",   // shown until the next key
}

// A new case begins with its people, since nothing can be attached until they have names.
pub fn App.new(take case: Case) -> App {
  App {
    mode: if case == Case.blank() { :listing_people } else { :typing },
    editor: Editor.new(case),
  }
}

pub fn App.has_changes(self) -> Bool {
  if @is_half_saved { return true }
  if @saved is some(saved) { @editor.case != saved } else { @editor.case != Case.blank() }
}

pub fn App.enter(edit self, take mode: Mode) {
  @mode = mode
  @selected = 0
}

// In the middle of a word, as in an email address, an @ is just an @.
pub fn App.type_char(edit self, c: Char) {
  if c == '@' and not chars.is_in_word(chars.before(@editor.text(), @editor.cursor)) {
    @enter(:tagging(""))
  } else {
    @editor.insert("{c}")
  }
}

// A form that's open isn't part of the case yet, so there's nothing in it to undo.
pub fn App.undo(edit self) {
  match @mode {
    :typing | :listing_people => @editor.undo()
    :answering(_) | :correcting(_) => {
      @editor.undo()
      @enter(:typing)
    }
    :tagging(_) | :choosing_readers(_) | :editing(_) | :signing(_) => {}
  }
}

pub fn App.tag(edit self, id: PersonId) {
  @editor.tag(id)
  @enter(:typing)
}

pub fn App.asking(self) -> Asking? {
  if @mode is :answering(asking) | :correcting(asking) { asking } else { none }
}

pub fn App.ask_next_question(edit self) {
  if @editor.first_question() is some(asking) { return @enter(:answering(asking)) }
  @enter(:typing)
  @notice = "There are no questions left."
}

pub fn App.ask_about_cursor(edit self) {
  if @editor.question_at_cursor() is some(asking) { return @enter(:correcting(asking)) }
  @notice = "Put the cursor on a name, a pronoun or a verb, outside any quotation."
}

pub fn App.answer(edit self, asking: Asking, answer: Answer) {
  @editor.answer(asking.word, answer)
  if @mode is :answering(_) { @ask_next_question() } else { @enter(:typing) }
}

pub fn App.choose_readers(edit self) {
  if choices.at_cursor(@editor.reading, @editor.text(), @editor.cursor) is some(choice) {
    return @enter(:choosing_readers(choice))
  }

  @notice = "Type a sentence first."
}

pub fn App.set_readers(edit self, choice: Choice) {
  if not @editor.set_readers(choice) {
    @notice = "Not marked. Close the quotation, or take out the ]] that closes nothing."
  }

  @enter(:typing)
}

pub fn App.accept(edit self, form: PersonForm) {
  person = form.person(@editor.case.people) catch problem {
    @notice = problem.message
    return
  }

  @editor.put_person(form.id, person)
  if form.is_for_tag { return @tag(form.id) }
  @mode = :listing_people
  @selected = form.id
}

pub fn App.cancel(edit self, form: PersonForm) {
  @mode = if form.is_for_tag { :typing } else { :listing_people }
}

pub fn App.remove_person(edit self, id: PersonId) {
  if id < Reader.all.size {
    @notice = "A reader has a letter, and so can be renamed but not removed."
  } else {
    @editor.remove_person(id)
  }
}
