// The list that opens at @, to put someone's name in the account.
import unicode
import extra/term_ui as ui
import ./app { App }
import ./people { Person, PersonId, Reader }
import ./people_view
import ./person_form { PersonForm }

const rows = 5

// Finds people by the start of any word in their name, or by the kind of reader that they are.
fn matching(query: Str, everyone: [Person]) -> List<PersonId> {
  wanted = " {unicode.name_key(query)}"
  ids: List<PersonId> = List.filled_by(everyone.size, id => id)
  ids.filter(
    id => " {unicode.name_key("{everyone[id].name} {Reader.all.get(id)?.title else ""}")}".contains(
      wanted
    )
  )
}

pub fn show(edit app: App, take query: Text) {
  everyone = app.editor.case.people
  ui.panel("Tag someone", () => {
    is_submitted =
      ui.text_input("query", edit query, "the start of a name, or @ for the sign itself")
    if app.mode != :tagging(query) { app.enter(:tagging(query)) }

    found = matching(query, everyone)
    app.selected = ui.list(
      "matches",
      found.size + 1,
      app.selected,
      takes_focus: false,
      height: :fixed(rows),
      row => {
        if found.get(row) is some(id) {
          people_view.person_row(id, everyone[id])
        } else {
          ui.label(" + Someone new")
        }
      },
    )

    if query == "@" {
      app.editor.insert("@")
      app.enter(:typing)
    } else if ui.is_pressed(:enter, help: "tag") or is_submitted {
      if found.get(app.selected) is some(id) {
        app.tag(id)
      } else {
        app.mode = :editing(PersonForm { id: everyone.size, name: query, is_for_tag: true })
      }
    }

    if ui.is_pressed(:escape, help: "cancel") { app.enter(:typing) }
  })
}
