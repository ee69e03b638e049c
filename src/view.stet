// What the screen shows, and what each key does.
import extra/term_ui as ui
import extra/tui { Style }
import ./app { App }
import ./panes
import ./people { Reader }

// This runs again after every key, so it changes the state only inside a handler.
pub fn show(edit app: App) {
  reader_tabs(app.editor.reader)
  panes.show(edit app.editor)
  shortcuts(edit app)
  ui.key_help()
}

fn reader_tabs(current: Reader) {
  ui.row(() => {
    ui.label(" Reader: ")
    for reader in Reader.all {
      ui.label(" {reader.title} ", style: Style { reverse: reader == current })
    }
  })
}

fn shortcuts(edit app: App) {
  if ui.is_pressed(:tab, help: "reader") { app.editor.switch_reader(app.editor.reader.after(1)) }
  if ui.is_pressed(:tab, mods: :shift) { app.editor.switch_reader(app.editor.reader.after(-1)) }
  if ui.is_pressed(:char('z'), mods: :ctrl) { app.editor.undo() }
  if ui.is_pressed(:char('y'), mods: :ctrl) { app.editor.redo() }
  if ui.is_pressed(:char('q'), mods: :ctrl, help: "quit") { ui.quit() }
}
