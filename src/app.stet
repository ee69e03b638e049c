// The state of the interface.
import ./account { Answer }
import ./case { Case }
import ./editor { Asking, Editor }

// What the keys are doing. Questions wait until they're called up, so that no key that was meant
// for the account can answer one.
pub type Mode =
  | typing
  | answering(Asking)   // one open question after another
  | correcting(Asking)  // just the word at the cursor

pub data App {
  editor: Editor,
  mode: Mode = :typing,
  selected: Size = 0,  // a row in the mode's list
  notice: Text = "",   // shown until the next key
}

pub fn App.new(take case: Case) -> App { App { editor: Editor.new(case) } }

pub fn App.enter(edit self, take mode: Mode) {
  @mode = mode
  @selected = 0
}

pub fn App.asking(self) -> Asking? {
  if @mode is :answering(asking) | :correcting(asking) { asking } else { none }
}

pub fn App.ask_next_question(edit self) {
  if @editor.first_question() is some(asking) { return @enter(:answering(asking)) }
  @enter(:typing)
  @notice = "There are no questions left."
}

pub fn App.ask_about_cursor(edit self) {
  if @editor.question_at_cursor() is some(asking) { return @enter(:correcting(asking)) }
  @notice = "Put the cursor on a name, a pronoun or a verb, outside any quotation."
}

pub fn App.answer(edit self, asking: Asking, answer: Answer) {
  @editor.answer(asking.word, answer)
  if @mode is :answering(_) { @ask_next_question() } else { @enter(:typing) }
}
