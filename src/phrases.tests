import ./samples { asked, to_vale, told, vale }

// Her letter, with any question answered as her verb.
fn finished(text: Str) -> Text {
  to_vale(text, if asked(text).is_empty() { [] } else { [:verb_of(vale)] })
}

test "a verb is still joined after a phrase" {
  (typed, retold) = each(
    ("so far has no answer", "so far have no answer"),
    ("to date has no answer", "to date have no answer"),
    ("in June was denied", "in June were denied"),
    ("two weeks later was denied", "two weeks later were denied"),
    ("as a result is in debt", "as a result are in debt"),
  )
  text = "Ms. Vale applied in May and {typed}."
  expect finished(text) == "You applied in May and {retold}."
  expect told(each(:agency, :legislator), text).starts_with(text)
}

test "a clause with its own subject keeps its verb" {
  clause = each(
    "the claim was denied",
    "in June the claim was denied",
    "in June it was denied",
    "at the office it was lost",
    "at the hearing, the judge was rude",
    "in June Mr. Lee was told",
    "two weeks later her claim was denied",
    "later the claim was denied",
    "so far nothing has come",
  )
  expect to_vale("Ms. Vale applied in May and {clause}.")
    == "You applied in May and {clause.replace("her claim", "your claim")}."
}

test "a phrase with no verb after it brings no question" {
  expect asked(
    each(
      "Ms. Vale asked for rent and for food stamps.",
      "Ms. Vale is ill and on food stamps.",
      "Ms. Vale wrote about rent and about her needs.",
      "Ms. Vale wrote to the bank and to the state senators in May.",
      "Ms. Vale is ill and in debt and says the rent is late.",
      "Ms. Vale lives in town and in a flat that is cold.",
      "Ms. Vale called, as the rent is late.",
      "Ms. Vale applied and in June said the rent is late.",
      "The check for Ms. Vale bounced and in June was returned.",
      "Mr. Lee applied and after a long wait was denied.",
    )
  ) == ""
}
