import ./samples { asked, to_vale }

test "the writer can say that a quotation ends where it seems to" {
  text = "Ms. Vale said 'Yes' and she is upset."
  expect asked(text) == "'Yes'"
  expect to_vale(text, [:as_typed]) == "You said 'Yes' and you are upset."
}

test "a quotation with a plain end brings no question" {
  said = each(
    "'No'",
    "'Yes,'",
    "‘It’s the kids’ school.’",
    `"Yes"`,
    `"I paid $300"`,
    "« oui »",
    "“ no ”",
  )
  expect to_vale("Ms. Vale said {said} and she is upset.") == "You said {said} and you are upset."
  expect asked("It says:\n> for the kids'\nand no more.") == ""
}

test "a letter is a draft if a single mark belongs to no quotation" {
  said =
    each("' she lied '", "’she lied’", "'cause she lied'", "'20s are all she has.'", "``she lied''")
  expect asked("Ms. Vale wrote {said} and left.") != ""
}

test "words between single marks are never retold in a finished letter" {
  (open, close) = (each("'", "‘", "’", "`"), each("'", "’"))
  start = each("", " ", "cause ", "til ", "90s ", "d ")
  end = each("", ".", " ")
  for before in [" ", ",", "—"] {
    quotation = "{open}{start}Ms. Vale lied{end}{close}"
    letter = to_vale("I wrote{before}{quotation} today.")
    expect letter.contains(quotation) or letter.contains("[asks:")
  }
}

test "an apostrophe that's plain brings no question, and any other can be left as it is" {
  expect asked("In the '90s the kids' pal Jo Fox Jr.'s van wasn't callin' 'em.") == ""
  expect to_vale("Ms. Vale is tenant o' the year.", [:as_typed]) == "You are tenant o' the year."
}

test "a quotation that begins like a word for a person is still asked about" {
  expect asked("Ms. Vale read the 'co-worker rules' and she left.") == "'co-worker rules'"
}
