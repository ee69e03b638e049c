// The list that opens at Ctrl-R, to say who gets a passage.
import extra/term_ui as ui
import ./app { App }
import ./choices { Choice }
import ./people { Reader }

pub fn show(edit app: App, take choice: Choice) {
  ui.panel("Who gets this?", () => {
    for reader in Reader.all {
      ui.label(row(app, choice, reader))
      if ui.is_pressed(:char("123".char_list()[reader.id])) {
        choice.toggle(reader)
        app.mode = :choosing_readers(choice)
      }
    }

    ui.label(" 1, 2 and 3 tick or untick.", style: ui.theme().muted)
    if ui.is_pressed(:enter, help: "mark") { app.set_readers(choice) }
    if choice.passage is none and ui.is_pressed(:tab, help: "paragraph") {
      choice.widen(app.editor.reading, app.editor.text(), app.editor.cursor)
      app.mode = :choosing_readers(choice)
    }

    if ui.is_pressed(:escape, help: "cancel") { app.enter(:typing) }
  })
}

fn row(app: App, choice: Choice, reader: Reader) -> Text {
  tick = if choice.ticked.has(reader) { "x" } else { " " }
  shown =
    " {reader.id + 1}  [{tick}] {reader.title.pad_end(12)} {app.editor.case.people[reader.id].name}"
  is_kept_out = app.editor.reading.passages.any(
    outer => outer.opening.start < choice.span.start
      and outer.holds(choice.span.start)
      and not outer.names(reader)
  )
  if is_kept_out { "{shown} (kept out by a passage around this one)" } else { shown }
}
