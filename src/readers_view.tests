import ./driver { Driver, ctrl, escape, left }

const first_account = "Ms. Vale called. I doubt Mr. Lee. I wrote back."

fn on_doubt() -> Driver {
  var user = Driver.new(first_account)
  user.press(left.repeat("ubt Mr. Lee. I wrote back.".size))
  user
}

fn Driver.is_on_doubt(self) -> Bool { @account()[@app.editor.cursor..].starts_with("ubt") }

test "Ctrl-R marks a sentence, changes its readers, and takes the marks away" {
  var user = on_doubt()
  user.press("{ctrl('r')}12\r")
  expect user.account() == "Ms. Vale called. [[legislator: I doubt Mr. Lee.]] I wrote back."
  expect user.is_on_doubt() and user.shows("│You called. I wrote back.")
  user.press("{ctrl('r')}2\r")
  both = "Ms. Vale called. [[agency, legislator: I doubt Mr. Lee.]] I wrote back."
  expect user.account() == both and user.is_on_doubt()
  user.press("{ctrl('r')}1\r")
  expect user.account() == first_account and user.is_on_doubt()
  user.press(ctrl('z'))
  expect user.account() == both and user.is_on_doubt()
}

test "Tab takes the paragraph, and no ticks make a private note" {
  var user = on_doubt()
  user.press("{ctrl('r')}{each("\t123", "12\t\t3")}\r")
  expect user.account() == "[[nobody: {first_account}]]" and user.app.editor.reader is :constituent
}

test "the chosen text is highlighted, and its readers are ticked" {
  var user = on_doubt()
  user.press(ctrl('r'))
  expect user.styled(style => style.reverse) == "I doubt Mr. Lee."
  expect user.shows("1  [x] Constituent") and user.shows("3  [x] Legislator")
  user.press("2\t")
  expect user.styled(style => style.reverse) == first_account and user.shows("2  [ ] Agency")
}

test "Esc changes nothing, and other keys don't reach the account meanwhile" {
  var user = on_doubt()
  user.press("{ctrl('r')}1x4\t{escape}")
  expect user.account() == first_account and user.is_on_doubt() and user.app.mode is :typing
}

test "Ctrl-R says which readers an outer passage keeps out" {
  var user = Driver.new("[[agency: [[agency, legislator: I saw.]]]]")
  user.press("{left.repeat(6)}{ctrl('r')}\t")
  expect user.styled(style => style.reverse) == "[[agency, legislator: I saw.]]"
  expect user.shows("1  [ ] Constituent") and user.shows("2  [x] Agency")
  expect user.shows("3  [x] Legislator   Senator Ortiz (kept out")
    and not user.shows("Office (kept")
}

test "Ctrl-R says why there's nothing to mark" {
  (text, keys, notice) =
    each(("", "", "Type a sentence first."), (`I said "no.`, "1\r", "Close the quotation"))
  var user = Driver.new(text)
  user.press("{ctrl('r')}{keys}")
  expect user.shows(notice) and user.account() == text and user.app.mode is :typing
}
