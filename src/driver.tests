// Types into the view with no terminal, for the tests.
import extra/term_ui as ui
import extra/tui { Frame, Style }
import ./app { App }
import ./people { Person }
import ./samples { case_of }
import ./view

pub const up = "\x1b[A"
pub const down = "\x1b[B"
pub const left = "\x1b[D"
pub const home = "\x1b[H"
pub const escape = "\x1b"
pub const backspace = "\x7f"

pub fn ctrl(key: u8) -> Text { "{Char(key - 'a' + 1)}" }

pub data Driver { app: App, session: ui.Session }

pub fn Driver.new(text: Str, listed: [Person] = samples.everyone()) -> Driver {
  Driver { app: App.new(case_of(text, [], listed)), session: ui.Session.new((100, 24)) }
}

pub fn Driver.frame(edit self) -> Frame {
  @session.render((edit provider) => with ui.View = edit provider { view.show(edit @app) })
}

pub fn Driver.press(edit self, keys: Str) {
  @session.send_keys(keys)
  _ = @frame()
}

pub fn Driver.shows(edit self, text: Str) -> Bool { @frame().text().contains(text) }

// The parts of the account's first row that are in such a style, with | between them.
pub fn Driver.styled(edit self, test: fn(Style) -> Bool) -> Text {
  var shown = ""
  for run in @frame().runs()[2][1..] {
    if run.text.contains("│") { break }
    shown.add(if test(run.style) { run.text } else { "|" })
  }

  shown.split('|').map(part => part.trim()).filter(part => not part.is_empty()).join("|")
}

pub fn Driver.account(self) -> Str { @app.editor.text() }
pub fn Driver.letter(self) -> Text { samples.body_shown(@app.editor) }
