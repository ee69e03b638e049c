import ./samples { case_of }

// What's chosen with the cursor at the |.
fn chosen(typed: Str, is_widened: Bool = false) -> Text {
  (cursor, text) = (typed.find_or_end('|'), typed.replace("|", ""))
  reading = case_of(text).read()
  var choice = at_cursor(reading, text, cursor) else return "nothing"
  if is_widened { choice.widen(reading, text, cursor) }
  text[choice.span.start..choice.span.end]
}

test "inside passages, the innermost one is chosen" {
  is_widened = each(false, true)
  expect chosen(
    each(
      "[[agency: I came. [[nobody: I |saw.]] I won.]]",
      "[[agency: I came. |[[nobody: I saw.]] I won.]]",
      "I came. [[nobody: I saw.]]| I won.",
      "I came. [[nobody: I saw.]]\n\n|",
    ),
    is_widened,
  ) == "[[nobody: I saw.]]"
  expect chosen("[[agency: [[nobody: I saw.]]| I won.]]") == "[[agency: [[nobody: I saw.]] I won.]]"
  expect chosen("I came. [[agency: I saw.\n|") == "[[agency: I saw.\n"
}

test "outside passages, the cursor's sentence is chosen" {
  expect chosen(
    each(
      "I came. |I saw. I won.",
      "I came. I saw.| I won.",
      "I came.\n| I saw.",
      "I saw.\n|\nI won.",
      "|\n\nI saw. I won.",
      "[[agency: I came.]] I saw.|",
    )
  ) == "I saw."
  expect chosen(each("|", " |\n")) == "nothing"
}

test "a choice widens to the paragraph, with any passages in that" {
  expect chosen("I came.\n\n[[agency: I saw.]] I |won.\nI left.\n\nI slept.", is_widened: true)
    == "[[agency: I saw.]] I won.\nI left."
}

test "a choice never takes part of a passage" {
  expect chosen("|I came. [[agency: I saw.\n\nI won.]] I left.", is_widened: true)
    == "I came. [[agency: I saw.\n\nI won.]]"
  expect chosen("I came. I [[agency: saw. I]] won [[nobody: it. I]] |left. I slept.")
    == "I [[agency: saw. I]] won [[nobody: it. I]] left."
}
