// What the screen shows, and what each key does.
import extra/term_ui as ui
import extra/tui { Style }
import ./app { App }
import ./panes
import ./people { Reader }
import ./people_view
import ./question_view
import ./readers_view
import ./tag_view

// This runs again after every key, so it changes the state only inside a handler.
pub fn show(edit app: App) {
  ui.intercept_keys(_ => {
    app.notice.clear()
    false
  })

  top_line(app)
  panes.show(edit app)
  status_line(app)
  match app.mode {
    :typing => shortcuts(edit app)
    :tagging(query) => tag_view.show(edit app, query)
    :choosing_readers(choice) => readers_view.show(edit app, choice)
    :listing_people => people_view.show_list(edit app)
    :editing(form) => people_view.show_form(edit app, form)
    :signing(signature) => people_view.show_signature(edit app, signature)
    :answering(asking) | :correcting(asking) => question_view.show(edit app, asking)
  }

  // This is taken in every mode, or it would suspend the program.
  if ui.is_pressed(:char('z'), mods: :ctrl) { app.undo() }
  ui.key_help()
}

fn top_line(app: App) {
  ui.row(() => {
    ui.label(" Reader: ")
    for reader in Reader.all {
      ui.label(" {reader.title} ", style: Style { reverse: reader == app.editor.reader })
    }

    ui.spacer()
    if app.has_changes() { ui.label("not saved ", style: ui.theme().muted) }
  })
}

fn status_line(app: App) {
  if not app.notice.is_empty() {
    ui.text(" {app.notice}", style: Style { bold: true })
  } else if app.mode is :typing and app.editor.reading.mistakes.first() is some(mistake) {
    ui.label(" {mistake.fault.message}", style: panes.doubt_style)
  } else if app.mode is :typing and app.editor.first_question() is some(asking) {
    ui.label(" {question_view.title(asking)}  Ctrl-A to answer.", style: panes.doubt_style)
  } else {
    ui.label(
      if app.mode is :typing {
        " Type @ to tag someone. Ctrl-Z undoes, and Ctrl-Y redoes."
      } else {
        ""
      },
      style: ui.theme().muted,
    )
  }
}

fn shortcuts(edit app: App) {
  if ui.is_pressed(:tab, help: "reader") { app.editor.switch_reader(app.editor.reader.after(1)) }
  if ui.is_pressed(:tab, mods: :shift) { app.editor.switch_reader(app.editor.reader.after(-1)) }
  if ui.is_pressed(:char('p'), mods: :ctrl, help: "people") { app.enter(:listing_people) }
  if ui.is_pressed(:char('a'), mods: :ctrl) { app.ask_next_question() }
  if ui.is_pressed(:char('f'), mods: :ctrl, help: "fix word") { app.ask_about_cursor() }
  if ui.is_pressed(:char('r'), mods: :ctrl, help: "who") { app.choose_readers() }
  if ui.is_pressed(:char('y'), mods: :ctrl) { app.editor.redo() }
}
