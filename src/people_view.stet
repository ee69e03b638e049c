// The list of people, and the forms for their details and for the signature.
import extra/term_ui as ui
import extra/tui { Style }
import ./app { App }
import ./panes
import ./people { Person, PersonId, Reader }
import ./person_form { PersonForm }

const max_rows = 7

pub fn person_row(id: PersonId, person: Person) {
  ui.row(gap: 1, () => {
    ui.label(" ■", style: Style { color: panes.person_style(id).color })
    ui.label(Reader.all.get(id)?.title else "", width: :fixed(12))
    ui.label("{person.name} ({people.show_pronouns(person.pronouns)})")
  })
}

pub fn show_list(edit app: App) {
  everyone = app.editor.case.people
  ui.panel("People", () => {
    app.selected = ui.list(
      "people",
      everyone.size,
      app.selected,
      height: :fixed(min(everyone.size, max_rows)),
      id => person_row(id, everyone[id]),
    )

    if ui.is_pressed(:enter, help: "edit") {
      app.mode = :editing(PersonForm.of(app.selected, everyone[app.selected]))
    }

    if ui.is_pressed(:char('a'), help: "add") {
      app.mode = :editing(PersonForm { id: everyone.size })
    }

    if ui.is_pressed(:delete, help: "remove") { app.remove_person(app.selected) }
    if ui.is_pressed(:char('s'), help: "sign") { app.mode = :signing(app.editor.case.signature) }

    if ui.is_pressed(:escape, help: "write") { app.enter(:typing) }
  })
}

// Returns true when Enter is pressed.
fn field(title: Str, edit value: Text, placeholder: Str) -> Bool {
  var is_submitted = false
  ui.row(() => {
    ui.label(" {title}", width: :fixed(11))
    is_submitted = ui.text_input(title, edit value, placeholder)
  })

  is_submitted
}

pub fn show_form(edit app: App, take form: PersonForm) {
  ui.panel(Reader.all.get(form.id)?.title else "Person", () => {
    ui.autofocus("Name")
    from_name = field("Name", edit form.name, "as a letter would put it, such as Ms. Vale")
    from_pronouns = field(
      "Pronouns",
      edit form.pronouns,
      "she, he, they, she/they… or blank, to use only the name",
    )
    ui.row(
      padding: (1, 0),
      () => ui.checkbox(
        "plural",
        "More than one person, as in “the Vales are”",
        edit form.is_plural,
      ),
    )
    ui.label(
      " Enter goes on and accepts. Tab moves, and Space ticks the box.",
      style: ui.theme().muted,
    )
    app.mode = :editing(form)

    if from_name { ui.focus("Pronouns") }
    if ui.is_pressed(:enter) or from_pronouns { app.accept(form) }
    if ui.is_pressed(:escape, help: "cancel") { app.cancel(form) }
  })
}

pub fn show_signature(edit app: App, take signature: Text) {
  ui.panel("Signature", () => {
    is_submitted = ui.text_input(
      "signature",
      edit signature,
      "your name (Ctrl-J starts a new line)",
      max_rows: max_rows,
    )
    app.mode = :signing(signature)
    if is_submitted { app.editor.sign(signature) }
    if ui.is_pressed(:escape, help: "cancel") or is_submitted { app.mode = :listing_people }
  })
}
