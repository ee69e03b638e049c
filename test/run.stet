// Types into the built program, PROGRAM, on a terminal of its own, and checks what it draws.
//
// It fills in a person, types a sentence, pastes over a hundred pages, answers their one question,
// keeps a sentence with a claim number from the constituent and reads the saved letters.
import exec
import io
import net
import settings
import tasks
import extra/tui

const paragraph = "\r\rMs. Vale says, \"I told her twice.\" She lives alone and has no car."
  + "\r \t> Ms. Vale lied.\rMs. Vale likes Dayton, and she stays."
  + " [[agency: Ms. Vale is rude. [[nobody: See file number 9.]]]]"

const paragraphs = 5000

// Plays the program's output on `screen`, which is a terminal emulator, until that shows `text`.
fn wait_for(terminal: net.Conn, edit screen: tui.Pane, text: Str) {
  while not screen.frame(0).text().contains(text) {
    output = tasks.limit_waits(10s, () => terminal.next()) catch _ { none }
    _ = screen.push(output else panic("it didn't show {text}, but {screen.frame(0).text()}"))
  }
}

fn write_a_case(folder: Path) {
  program = settings.program("PROGRAM") else panic("PROGRAM isn't set")
  options = exec.Start {
    input: :terminal,
    output: :terminal,
    rows: 24,
    columns: 80,
    input_permit: exec.any_input(),
  }

  :started(child) = exec.start("{program} {exec.any_argument(folder.text())}", options)
    else panic("it didn't start")
  terminal = Exec.stream(child, :input) else panic("it has no terminal")
  var screen = tui.Pane.new(80, 24, 0)
  wait_for(terminal, edit screen, "Dear constituent")
  terminal.add("\r\x15Ms. Vale\rshe\r".bytes)
  wait_for(terminal, edit screen, "Ms. Vale (she/her)")
  terminal.add("\x1b".bytes)
  wait_for(terminal, edit screen, "fix word")
  terminal.add("Ms. Vale has sent her form.".bytes)
  wait_for(terminal, edit screen, "You have sent your form.")
  terminal.add("\x1b[200~{paragraph.repeat(paragraphs)}\r\rShe is done.\x1b[201~".bytes)
  wait_for(terminal, edit screen, "Is “Dayton” a person?")
  terminal.add("\x012".bytes)
  wait_for(terminal, edit screen, "You are done.")
  terminal.add("\x1b[200~ I doubt claim number 4471.\x1b[201~\x12".bytes)
  wait_for(terminal, edit screen, "Who gets this?")
  terminal.add("13\r".bytes)
  wait_for(terminal, edit screen, "[[agency: I doubt")
  terminal.add("\x11".bytes)

  // Read to the end, since it can't end while the terminal's buffer is full.
  while tasks.limit_waits(10s, () => terminal.next()) is not none {}
  if not exec.wait_for_end(child) is :exited(0) { panic("it didn't end cleanly") }
  letter = io.read_text("{folder}/constituent.txt")
  retold = (
    "\n\nYou say, \"I told her twice.\" You live alone and have no car."
      + "\n \t> Ms. Vale lied.\nYou like Dayton, and you stay."
  ).repeat(paragraphs)
  if letter
      != "Dear Ms. Vale,\n\nYou have sent your form.{retold}\n\nYou are done.\n\nSincerely,\n\n" {
    panic("it saved {letter.first_bytes(300)}")
  }

  agencys = io.read_text("{folder}/agency.txt")
  if not agencys.starts_with("Re: Ms. Vale, claim number 4471\n\nDear agency,")
      or agencys.count("and she stays. Ms. Vale is rude.\n\n") != paragraphs
      or not agencys.contains("She is done. I doubt claim number 4471.\n") {
    panic("it saved {agencys.first_bytes(300)}")
  }
}

fn main() { io.with_temp_folder(folder => write_a_case(folder)) }
