// Puts the editor's questions to the writer.
import unicode
import extra/term_ui as ui
import ./account { Answer }
import ./app { App }
import ./editor { Asking }
import ./people { Form, Person }
import ./roles { Topic }

const max_rows = 7

pub fn title(asking: Asking) -> Text {
  match asking.question.topic {
    :who => "Who is “{asking.word.text}”?"
    :is_person(name) => "Is “{name.text}” a person?"
    :which_sense => "What does “{asking.word.text}” mean here?"
    :whose_verb => "Whose verb is “{asking.word.text}”?"
    :quotation_end => "Does the quotation end at {last_words(asking.word.text)}?"
    :stray_quote => "Is this {asking.word.text} just an apostrophe?"
  }
}

fn last_words(quotation: Str) -> Text { unicode.words(quotation).last_items(2).join(" ") }

table example(form: Form) -> Str {
  :subject    => "you called"
  :object     => "to you"
  :determiner => "your form"
  :possessive => "it's yours"
  :reflexive  => "yourself"
}

fn describe(answer: Answer, topic: Topic, everyone: [Person]) -> Text {
  match answer {
    :tagged(id) | :person(id) | :verb_of(id) => everyone[id].name
    :person_as(id, form) => "{everyone[id].name}, as in “{example(form)}”"
    :group_with(id) => "{everyone[id].name}, together with others"
    :short_for_is => "It's short for “is”"
    :short_for_has => "It's short for “has”"
    :ownership => "It shows whose something is"
    :about_name(_, true) if topic is :who => "A person who isn't listed"
    :about_name(_, false) if topic is :who => "Not a person"
    :about_name(_, true) => "Yes, it's someone who isn't listed"
    :about_name(_, false) => "No, it isn't a person"
    :as_typed if topic is :quotation_end | :stray_quote =>
      `Yes. If not, press Esc and mark the quotation "like this"`
    :as_typed => "None of these, so leave it as typed"
  }
}

pub fn show(edit app: App, asking: Asking) {
  choices = asking.question.choices
  ui.panel(title(asking), () => {
    app.selected = ui.list(
      "choices",
      choices.size,
      app.selected,
      height: :fixed(min(choices.size, max_rows)),
      row => ui.label(
        "{"{row + 1}".pad_start(2)}  {describe(choices[row], asking.question.topic, app.editor.case.people)}"
      ),
    )

    if ui.is_pressed(:enter, help: "choose (or press its number)") {
      app.answer(asking, choices[app.selected])
    }

    for row, digit in "123456789".char_list() {
      if row < choices.size and ui.is_pressed(:char(digit)) { app.answer(asking, choices[row]) }
    }

    if ui.is_pressed(:escape, help: "back") { app.enter(:typing) }
  })
}
