import ./samples { body_of, case_of, lee, office, person, sam, vale }

test "a new name goes everywhere but into quotations" {
  var sample = case_of(`Ms. Vale's notice from the Benefits Office says "Ms. Vale is late."`)
  update(edit sample, vale, person("Dana", "she"))
  update(edit sample, office, person("Medicaid", "it"))
  expect sample.account.text == `Dana's notice from Medicaid says "Ms. Vale is late."`
  expect body_of(sample, :constituent) == `Your notice from Medicaid says "Ms. Vale is late."`
}

test "new pronouns apply to what's already typed" {
  var sample =
    case_of("Senator Ortiz wrote.\n\nMs. Vale called. She has lost her card and needs it.")
  update(edit sample, vale, person("Mx. Vale", "they"))
  expect body_of(sample, :agency)
    == "Senator Ortiz wrote.\n\nMx. Vale called. They have lost their card and need it."
}

test "a pronoun whose ending is in question doesn't pass to someone else" {
  var sample = case_of("Senator Ortiz wrote.\n\nMs. Vale called. She's gone.")
  update(edit sample, vale, person("Mx. Vale", "they"))
  expect samples.answer_next(edit sample, (_, _) => :short_for_has)
  expect body_of(sample, :legislator) == "You wrote.\n\nMx. Vale called. They've gone."
}

test "removing someone keeps the answers about everyone else" {
  var sample = case_of("Mr. Lee lost his card.\n\nShe has it.", [:person(sam)])
  remove(edit sample, lee)
  expect body_of(sample, :agency) == "Mr. Lee lost his card.\n\nThey have it."
}

test "a name that's broken across lines is renamed too" {
  var sample = case_of("I met Ms.\nVale.")
  update(edit sample, vale, person("Ms. Hill", "she"))
  expect sample.account.text == "I met Ms. Hill."
}

test "a short name that was said to be theirs still is after a rename" {
  var sample = case_of("Senator Ortiz wrote.\n\nVale has sent her form.", [:person(vale)])
  update(edit sample, vale, person("Ms. Hill", "she"))
  expect body_of(sample, :constituent) == "Senator Ortiz wrote.\n\nYou have sent your form."
  expect body_of(sample, :legislator) == "You wrote.\n\nMs. Hill has sent her form."
}

test "renaming someone changes nothing that they're told, and leaves no old name" {
  typed = each("Dana Vale", "DANA VALE", "dana vale", "Dana", "Vale", "Ms. Vale", "Dr. Dana Vale")
  name = each("Dana Hill", "Jo Vale", "Ms. Hill", "Jo")
  var sample = case_of("Senator Ortiz wrote.\n\nToday {typed} has sent her form.")
  sample.people[vale] = person("Dana Vale", "she")
  _ = samples.answer_next(edit sample, (_, _) => :person(vale))
  update(edit sample, vale, person(name, "she"))

  expect body_of(sample, :constituent) == "Senator Ortiz wrote.\n\nToday you have sent your form."
  expect samples.doubts(sample).is_empty()
  for part in ["dana", "vale"] {
    is_kept = name.lower_ascii().contains(part)
    expect is_kept or not body_of(sample, :agency).lower_ascii().contains(part)
  }
}

test "renaming someone leaves a name that was said to be somebody else's" {
  var sample = case_of("I met Ms. Vale.")
  sample.account.record(sample.read().sentences[0][2].span(), each(:person(lee), :person(sam)))
  update(edit sample, vale, person("Ms. Hill", "she"))
  expect sample.account.text == "I met Ms. Vale."
}

test "a whole name after a title is renamed before it's been asked about" {
  var sample = case_of("I met Dr. Sam Jones.")
  update(edit sample, sam, person("Sam Hill", "they"))
  expect sample.account.text == "I met Sam Hill."
}

test "a new name with the new pronouns doesn't hand on a pronoun that follows a quotation" {
  text = "Ms. Vale called.\n\nI heard, \"Senator Ortiz lies.\" She denies it."
  var sample = case_of(text)
  update(edit sample, samples.ortiz, person("Senator Hill", "they"))
  expect body_of(sample, :constituent).ends_with("lies.\" They deny it.")
}
