import sim
import ./editor { Editor }
import ./letter
import ./passage_marks { Audience, nobody }
import ./people { Reader }
import ./samples { case_of, lee, ortiz }

const agency = Audience { agency: true }

fn Editor.give_to(edit self, ticked: Audience) -> Bool {
  choice = choices.at_cursor(@reading, @text(), @cursor) else panic("there's text")
  @set_readers(Choice { ..choice, ticked })
}

// The account after the text at the | is given these readers, with a | at the cursor.
fn given(typed: Str, ticked: Audience) -> Text {
  var editor = Editor.new(case_of(typed.replace("|", "")))
  editor.move_to(typed.find_or_end('|'))
  is_written = editor.give_to(ticked)
  shown = "{editor.text()[..editor.cursor]}|{editor.text()[editor.cursor..]}"
  if is_written { shown } else { "refused: {shown}" }
}

test "marks are written around a sentence, and taken away again" {
  (plain, marked) = each(
    ("I came. |I saw. I won.", "I came. [[agency: |I saw.]] I won."),
    ("\n  I |saw.  \n", "\n  [[agency: I |saw.]]  \n"),
    ("See note [1]|", "[[agency: See note [1]]]|"),
    (`I said "n|o." I left.`, `[[agency: I said "n|o."]] I left.`),
    ("I read:\n  > N|o. \nI left.", "I read:\n[[agency:\n  > N|o. \n]]\nI left."),
    ("  |> No. ", "[[agency:\n  |> No. \n]]"),
    ("|I said \"no\n> so\" \n\nI left.", "[[agency: |I said \"no\n> so\" \n]]\n\nI left."),
    ("[[nobody: No.\n]] > N|o.", "[[nobody: No.\n]] [[agency: > N|o.\n]]"),
  )
  expect given(plain, agency) == marked
  expect given(marked, all_readers) == plain
  expect given(plain, all_readers) == plain
}

test "a passage's list is written afresh, in order" {
  expect given("[[LEGISLATOR:I |saw.]]", Audience { constituent: true, legislator: true })
    == "[[constituent, legislator:I |saw.]]"
  expect given("[[agency: [[agency: I |saw.]]]]", nobody) == "[[agency: [[nobody: I |saw.]]]]"
}

test "a passage with no proper list, or no end, is mended" {
  expect given(each("[[agancy: I |saw.]]", "[[I |saw.]]", "[[nobody: I |saw."), agency)
    == "[[agency: I |saw.]]"
  expect given("I came. [[agency: I |saw.", all_readers) == "I came. I |saw."
}

test "no mark goes inside a quotation, or pairs up with a stray one" {
  typed = each(`|I said "no.`, `[[nobody: |I said "no.`, "|I came ]] and saw.")
  expect given(typed, agency) == "refused: {typed}"
}

test "tags and answers are kept, and it's one step to undo" {
  var editor = Editor.new(case_of("Senator Ortiz met Ms. Vale. She thanked ", [:person(ortiz)]))
  editor.tag(lee)
  before = editor.case
  expect editor.give_to(agency) and editor.give_to(agency)
  text = editor.text()
  expect editor.case.account.answers.map(each => text[each.span().start..each.span().end])
    == ["She", "Mr. Lee"]
  expect editor.give_to(all_readers) and editor.case == before
  editor.undo()
  expect editor.text() == "Senator Ortiz met Ms. Vale. [[agency: She thanked Mr. Lee]]"
  editor.undo()
  expect editor.case == before
}

const phrases = [
  " Ms. Vale has a form.",
  " She is upset.",
  " Senator Ortiz wrote:",
  " They are away",
  " Sam Jones left at 5 p.m.",
  " and he calls",
  ` "She lied."`,
  ` " No "`,
  " 'the kids' school'",
  " (see note [1])",
  " [sic]",
  " »",
  "\n  > Ms. Vale lied. \n",
  "\n- one",
  "\n",
  "\n\n",
]

fn drawn_editor(picks: [u8]) -> Editor {
  Editor.new(case_of("So" + picks.map(pick => phrases[Int(pick) % phrases.size]).join("")))
}

// Chooses a sentence, a paragraph or a passage, anywhere.
fn Editor.any_choice(edit self) -> Choice {
  @move_to(Sim.below(@text().size + 1))
  var choice = choices.at_cursor(@reading, @text(), @cursor) else panic("there's text")
  if sim.one_of([false, true]) { choice.widen(@reading, @text(), @cursor) }
  choice
}

test "marks that name everyone change no letter, and taking them away restores the account" (
  picks: [u8; 10],
) {
  var editor = drawn_editor(picks)
  before = editor.case
  choice = editor.any_choice()
  expect editor.set_readers(Choice { ..choice, ticked: agency })

  for_all = case_of(editor.text().replace("[[agency:", "[[agency, legislator, constituent:"))
  for reader in Reader.all {
    expect letter.write(for_all, reader) == letter.write(before, reader)
  }

  editor.move_to(editor.reading.passages[0].opening.start)
  expect editor.give_to(all_readers) and editor.case == before
}

test "however often readers are set, no word changes and nothing needs mending" (
  picks: [u8; 10],
  lists: [Audience; 6],
) {
  var editor = drawn_editor(picks)
  typed = unmarked(editor.case.account, editor.case.people)
  for ticked in lists {
    choice = editor.any_choice()
    _ = editor.set_readers(Choice { ..choice, ticked })
    expect editor.reading.mistakes.is_empty()
    expect unmarked(editor.case.account, editor.case.people) == typed
  }
}
