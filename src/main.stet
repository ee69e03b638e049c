// retell FOLDER
//
// An editor that retells one account for a constituent, an agency and a legislator.
import cli
import io
import json
import screen_io { ScreenIo }
import terminal
import extra/term_ui as ui
import ./app { App }
import ./case { Case, Reading }
import ./case_folder { Visit }
import ./letter
import ./people { Reader }
import ./view

// Retells one account for three readers. The case and its letters are kept in FOLDER, which is made
// if it's missing.
data Options { folder: cli.File }

Options is cli.Cli { folder as "FOLDER" }

// How long the program has to finish after a signal such as SIGTERM.
const time_to_stop = 5s

type Failure { message: LogLine }

// No file is written except by the one function whose claims say what goes in it.
claim never uses files except [files.read, claim_folder, case_folder.save]

// The folder is private because a case holds someone's personal affairs.
fn claim_folder(folder: Path) -> io.Lock {
  io.make_private_folders(folder)
  io.lock("{folder}/", 0s) catch io.Error { reason: :busy, .. } {
    fail Failure { message: "that case is open in another window" }
  }
}

fn open(folder: Path) -> App {
  var visit = Visit {}
  saved = case_folder.load(folder, edit visit) catch json.Error(problem) {
    fail Failure { message: "case.json doesn't hold a valid case: {problem}" }
  }

  case = saved else return App.new(Case.blank())
  var app = App { ..App.new(case), saved: case, visit }
  differing = case_folder.differing_letters(folder, case)
  if not differing.is_empty() {
    app.notice =
      "Not what this account gives: {differing.join(", ")}. Ctrl-S writes the letters again."
  }

  app
}

fn saved_notice(reading: Reading) -> Text {
  reason = letter.unfinished(reading, Reader.all) else return "Saved three letters."
  saved = match Reader.all.count(reader => letter.unfinished(reading, [reader]) is not none) {
    1 => "two letters and one draft"
    2 => "one letter and two drafts"
    else => "three drafts"
  }

  "Saved {saved}: {reason}."
}

fn copies_notice(copies: [Text]) -> Text { "What was there is kept as {copies.join(", ")}." }

fn save(folder: Path, edit app: App) {
  app.is_half_saved = true
  copies = case_folder.save(folder, app.editor.case, app.saved, edit app.visit)
  app.is_half_saved = false
  app.saved = app.editor.case
  app.notice = saved_notice(app.editor.reading)
  if not copies.is_empty() { app.notice.add(" {copies_notice(copies)}") }
}

// Returns false if it failed. The editor then stays open, so that nothing is lost.
fn try_save(folder: Path, edit app: App) -> Bool {
  save(folder, edit app) catch e {
    app.notice = "Not saved: {e}"
    if not app.visit.copies.is_empty() { app.notice.add(". {copies_notice(app.visit.copies)}") }
    return false
  }

  true
}

fn file_shortcuts(folder: Path, edit app: App) {
  if ui.is_pressed(:char('s'), mods: :ctrl, help: "save") { _ = try_save(folder, edit app) }
  if ui.is_pressed(:char('q'), mods: :ctrl, help: "quit") {
    if not app.has_changes() or try_save(folder, edit app) { ui.quit() }
  }
}

fn run(folder: Path) -> ui.Ending {
  _lock = claim_folder(folder)
  var app = open(folder)
  (ending, received) = terminal.full_screen(time_to_stop, screen => with ScreenIo = screen.io() {
    // With the mouse off, the terminal can select and copy text as usual.
    options = ui.Options { uses_mouse: false }
    ui.run(edit app, options, (edit draft, edit provider) => with ui.View = edit provider {
      view.show(edit draft)
      file_shortcuts(folder, edit draft)
    })
  }) catch e {
    fail Failure { message: "can't use the terminal: {e}" }
  }

  // This takes effect when main returns.
  if received is some(signal) { Signals.exit_with_signal(signal) }

  if app.has_changes() {
    save(folder, edit app) catch e {
      if not app.visit.copies.is_empty() { Console.print(copies_notice(app.visit.copies)) }
      Console.print(json.encode(app.editor.case))
      fail Failure { message: "can't save, so case.json is printed above: {e}" }
    }
  }

  if not app.notice.is_empty() { Console.print(app.notice) }
  ending
}

fn main() -> u8 {
  options = cli.read<Options>("retell") catch e { return cli.report(e) }
  ending = run(options.folder.path()) catch e {
    return match e {
      Failure(failure) => io.report(1, "retell: {failure.message}")
      io.Error(problem) => io.report(1, "retell: {problem}")
    }
  }

  match ending {
    :quit => 0
    :interrupted => 130  // as a shell reports Ctrl-C
  }
}
