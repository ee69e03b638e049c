import ./driver { Driver, backspace, ctrl, down, escape, home, left, up }

test "the letter follows the typing, and Tab changes its reader" {
  var user = Driver.new("")
  user.press("Ms. Vale has sent her form.")
  expect user.shows("Dear Ms. Vale,") and user.shows("You have sent your form.")
  user.press("\t")
  expect user.shows("Dear Benefits Office,") and not user.shows("You have")
  expect ui.highlighted_text(user.frame()).trim() == "Agency"
}

test "switching readers and back restores the screen" {
  var user = Driver.new(`Ms. Vale told Senator Ortiz "she has it". The Benefits Office is slow.`)
  before = user.frame().text()
  user.press(each("\t\t\t", "\t\x1b[Z", "\x1b[Z\t"))
  expect user.frame().text() == before
}

test "the account can be edited anywhere" {
  var user = Driver.new("")
  user.press("one\rtwo{up}{left}{backspace}é{home}\x1b[3~")
  expect user.account() == "ée\ntwo" and user.frame().cursor == (1, 2)
  user.press(ctrl('z'))
  expect user.account() == "oée\ntwo"
  user.press(ctrl('y'))
  expect user.account() == "ée\ntwo"
}

test "a paste is undone as a whole" {
  var user = Driver.new("Note: ")
  user.press("\x1b[200~Ms. Vale is\rhere.\x1b[201~")
  expect user.letter() == "Note: you are\nhere."
  user.press(ctrl('z'))
  expect user.account() == "Note: "
}

test "both panes scroll with the cursor" {
  var user = Driver.new("Ms. Vale is first.{"\nAnd so on.".repeat(60)}\nMs. Vale is last.")
  expect user.shows("You are last.") and not user.shows("first")
  user.press("\x1b[1;5H")
  expect user.shows("Ms. Vale is first.") and user.shows("You are first.")
}

test "Ctrl-Z never suspends the program" {
  var user = Driver.new("")
  user.press("@{ctrl('z')}\r{ctrl('p')}{down.repeat(3)}\x1b[3~{ctrl('z')}")
  expect user.account() == "Ms. Vale" and user.shows("Mr. Lee")
}

const keys: List<Text> = [
  "@",
  "\r",
  "\t",
  "a",
  "s",
  "1",
  "2",
  "é",
  "[[agency:",
  "]]",
  "\"",
  " she has ",
  ". They",
  up,
  down,
  left,
  home,
  backspace,
  "\x1b[3~",
  escape,
  escape,
  ctrl('a'),
  ctrl('f'),
  ctrl('p'),
  ctrl('r'),
  ctrl('u'),
  ctrl('y'),
  ctrl('z'),
]

test "after any keys, on any screen, everything can be undone" (
  picks: [u8; 40],
  columns: u8,
  rows: u8,
) {
  var user = Driver.new("Senator Ortiz met Ms. Vale. She's paid, and Mr. Lee has his.")
  before = user.app.editor.case
  user.session.resize((Int(columns) % 100 + 1, Int(rows) % 30 + 1))
  for pick in picks { user.press(keys[Int(pick) % keys.size]) }

  for _ in 0..2 { user.press(escape) }

  // " she has " is undone in five steps, and no other key takes more.
  for _ in 0..picks.size * 5 { user.app.editor.undo() }
  expect user.app.mode is :typing and user.app.editor.case == before
}

test "the account dims what the reader doesn't get" {
  var user = Driver.new("I came. [[agency: Mr. Lee left.]] I saw.")
  expect user.styled(style => style.dim) == "[[agency: Mr. Lee left.]]"
  expect user.shows("│I came. I saw.")
  user.press("\t")
  expect user.styled(style => style.dim) == "[[agency:|]]"
  expect user.shows("│I came. Mr. Lee left. I saw.")
}

test "the account dims everything from a quotation that stops the letters" {
  var user = Driver.new(`I said "a [[agency: b]]" to Mr. Lee.`)
  expect user.styled(style => style.dim) == `"a|b]]" to Mr. Lee.`
}

test "an unlisted name that's asked about is dimmed only with its own passage" {
  var user = Driver.new("Ms. Vale likes Dayton. [[agency: She left.]]")
  expect user.styled(style => style.dim) == "[[agency: She left.]]"
  user = Driver.new("[[agency: Ms. Vale likes Dayton.]] She left.")
  expect user.styled(style => style.dim) == "[[agency: Ms. Vale likes Dayton.]]"
}

test "a mark that needs mending is on yellow, and the status line says what's wrong" {
  (text, marks, message) = each(
    ("I came. [[agency: She left.", "[[agency:|She", "A passage isn't closed."),
    ("I came. [[agancy: I saw.]]", "[[agancy:", "or nobody, and then a colon."),
    ("I came [[agency: and saw.]]", "[[agency:", "begins inside a sentence"),
    ("[[agency: I came]] and saw.", "]]", "ends inside a sentence"),
    ("I came.]]", "]]", "A ]] closes nothing."),
    (`I said "[[agency: no]]".`, "[[agency:", "A quotation holds a passage's mark"),
  )
  var user = Driver.new(text)
  user.session.resize((80, 24))
  user.press("\t".repeat(each(0..3)))
  expect user.styled(style => style.background == panes.doubt_style.background) == marks
  expect user.shows(message) and user.shows("DRAFT: a passage needs mending")
}

test "the screen has a passage's number only in the Re: line of its reader" {
  var user = Driver.new("I came. [[agency: File number 88-A.]]")
  expect not user.shows("Re:")
  user.press("\t")
  expect user.shows("│Re: Ms. Vale, file number 88-A ")
  user.press("\t")
  expect user.shows("│Re: Ms. Vale  ")
}
