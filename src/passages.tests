import ./samples { bodies }

test "each reader gets their own passages, and the text outside any" {
  expect bodies(
    "Ms. Vale has sent her form.¶[[agency: Please call Ms. Vale.]]¶[[Constituent: Ms. Vale needs her receipt.]]¶I will write again."
  )
    == [
      "You have sent your form.¶You need your receipt.¶I will write again.",
      "Ms. Vale has sent her form.¶Please call Ms. Vale.¶I will write again.",
      "Ms. Vale has sent her form.¶I will write again.",
    ]
}

test "a passage inside another goes only to the readers that both name" {
  expect bodies(
    "Ms. Vale has no heat. [[agency, constituent: Her claim number is 4471. [[legislator, agency: Please fix the boiler.]] I have a copy.]] [[nobody: I doubt Mr. Lee.]]¶I will write again."
  )
    == [
      "You have no heat. Your claim number is 4471. I have a copy.¶I will write again.",
      "Ms. Vale has no heat. Her claim number is 4471. Please fix the boiler. I have a copy.¶I will write again.",
      "Ms. Vale has no heat.¶I will write again.",
    ]
}

test "a passage may hold a > line" {
  expect bodies(
    "Ms. Vale called. [[agency: Mr. Lee wrote:\n  > Ms. Vale has lied.\n]]\nMs. Vale has not."
  )
    == [
      "You called.\nYou have not.",
      "Ms. Vale called. Mr. Lee wrote:\n  > Ms. Vale has lied.\nMs. Vale has not.",
      "Ms. Vale called.\nMs. Vale has not.",
    ]
}

test "brackets in a quotation are just its words" {
  text = each(`Mr. Lee wrote, "Dear [[NAME]], she is late."`, "> See [[agencywide: x]] and ]].")
  expect bodies(text) == [text, text, text]
}

test "a reader's name in a mark is nobody's name" {
  var sample = samples.case_of("[[agency: The agency is slow.]]", [], samples.passage_people())
  sample.people[samples.office] = samples.person("agency", "it")
  sample.update_person(samples.office, samples.person("the Board", "it"))
  expect sample.account.text == "[[agency: The Board is slow.]]"
}

test "a mark before a > doesn't stop its line from being a quotation" {
  line = "> Ms. Vale has lied."
  expect bodies("I read:\n[[constituent, agency: [[constituent: {line}\n]]]]")
    == ["I read:\n{line}", "I read:", "I read:"]
  expect bodies("[[agency: I read.\n]] {line}") == [line, "I read.\n{line}", line]
  expect bodies("I read. [[constituent: {line}]]")[0] == "I read. > You have lied."
}

test "a quotation mark before ]] is read as it is before a space" {
  said = each(`Mr. Lee said " no "`, "Mr. Lee clicked on »")
  expect samples.body_of(samples.case_of("[[agency: {said}]]\n\nMs. Vale left."), :constituent)
    == "You left."
}
