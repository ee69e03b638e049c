import ./samples { bodies, office, vale }

test "a pronoun becomes a name where a letter leaves out the mention before it" {
  others = "Mr. Lee has not replied, and he is away."
  expect bodies("[[agency: Mr. Lee has the file.]] He has not replied, and he is away.")
    == [others, "Mr. Lee has the file. He has not replied, and he is away.", others]
}

test "when a pronoun becomes a name, its verb, its ending and its form go with the name" {
  (typed, retold) = each(
    ("They are away.", "Sam Reed is away."),
    ("They're away.", "Sam Reed is away."),
    ("They live alone and have no car.", "Sam Reed lives alone and has no car."),
    ("Their desk is empty.", "Sam Reed's desk is empty."),
    ("I wrote to them.", "I wrote to Sam Reed."),
  )
  expect bodies("[[agency: Sam Reed has the file.]] {typed}")
    == [retold, "Sam Reed has the file. {typed}", retold]
}

test "the reader is you even where their letter leaves out their last mention" {
  expect bodies("[[agency: Ms. Vale called.]] She is upset.")
    == ["You are upset.", "Ms. Vale called. She is upset.", "Ms. Vale is upset."]
  expect bodies("[[nobody: I called the Housing Office.]] It is shut.", [:person(office)])
    == ["The Housing Office is shut.", "You are shut.", "The Housing Office is shut."]
}

test "only the last mention counts, even if it's a pronoun or in a quotation" {
  hidden = each("Mr. Lee left.", "He left.", `I wrote "Mr. Lee left."`)
  expect bodies("Mr. Lee called. [[agency: {hidden}]] He is away.")[0]
    == "Mr. Lee called. Mr. Lee is away."
  kept = each("Mr. Lee left.", `I wrote "Mr. Lee left."`)
  expect bodies("[[agency: Mr. Lee called.]] {kept} He is away.")[0] == "{kept} He is away."
  expect bodies("Mr. Lee called. [[agency: I wrote back.]] He is away.")[0]
    == "Mr. Lee called. He is away."
}

test "a pronoun in one passage may point back into another" {
  expect bodies("[[agency: Mr. Lee called.]] [[agency, legislator: He left.]] He is away.")
    == ["Mr. Lee is away.", "Mr. Lee called. He left. He is away.", "Mr. Lee left. He is away."]
}

test "a pronoun for someone unlisted stays as typed" {
  expect bodies("[[agency: Mrs. Fox called.]] She is upset.")[vale] == "She is upset."
}
