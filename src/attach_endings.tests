import sim
import ./letter
import ./samples { asked, kai, to_vale, told }

expect to_vale("Ms. Vale's form and Mr. Lee's came.", [:ownership])
  == "Your form and Mr. Lee's came."

expect to_vale("The form is Ms. Vale’s.") == "The form is yours."

expect to_vale("Ms. Vale's hearing is today. Ms. Vale's signed form came.")
  == "Your hearing is today. Your signed form came."

expect told(:agency, "I read the Benefits Office's letter.") == "I read your letter."

expect to_vale("Ms. Vale's been ill. She's waiting, she'll call and she'd like news.")
  == "You've been ill. You're waiting, you'll call and you'd like news."

expect to_vale("He'd left.", [:person(kai)]) == "Kai had left."
expect to_vale("He'd leave.", [:person(kai)]) == "Kai would leave."

test "the editor asks what 's stands for, and changes neither half until it knows" {
  text = "Ms. Vale called. She's paid."
  expect to_vale(text) == "You called. She's paid. [asks: 's]"
  expect to_vale(text, [:short_for_has]) == "You called. You've paid."
  expect to_vale(text, [:short_for_is]) == "You called. You're paid."
  expect asked("Ms. Vale's sent the form.") == "'s"
}

test "a possessive is still one before a word such as US or several" {
  thing = each("US passport", "several appeals")
  expect to_vale("Ms. Vale's {thing} came.") == "Your {thing} came."
}

test "every kind of possessive is your, or is asked about, however the thing begins" {
  thing =
    each("US passport", "IT job", "several appeals", "every request", "(late) husband", "will")
  (owner, pronouns) = each(("Jo Hill's", "she"), ("her", "she"), ("his", "he"), ("its", "it"))
  var sample = samples.case_of("Jo Hill wrote. I asked about {owner} {thing}.")
  sample.people[samples.vale] = samples.person("Jo Hill", pronouns)
  owned = Answer.person_as(samples.vale, :determiner)
  _ = samples.answer_next(edit sample, (_, choices) => if choices.has(owned) {
    owned
  } else {
    choices[0]
  })

  expect letter.write(sample, :constituent)
    .starts_with("Dear Jo Hill,\n\nYou wrote. I asked about your {thing}.")
}

test "her is an object before a time or an aside" {
  rest = each("several times", "every day", "(twice)", "(twice) in May")
  expect to_vale("Ms. Vale wrote. I called her {rest}.") == "You wrote. I called you {rest}."
}

test "the editor asks about an 's that no verb follows, or that comes before so" {
  text = "Ms. Vale's ill and needs help."
  expect asked(text) == "'s"
  expect to_vale(text, [:short_for_is]) == "You're ill and need help."
  expect to_vale("Ms. Vale's so tired.", [:short_for_is]) == "You're so tired."
  expect to_vale("Ms. Vale's check is late.") == "Your check is late."
}

test "an 's for is never passes for a possessive, whatever describes the person" (seed: u8) {
  word = samples.invented_word(seed)
  state = sim.one_of([
    word,
    "{word}ish",
    "overseas",
    "lonely",
    "tired",
    "sick of calls",
    "happy to help",
    "two months behind",
    "82",
  ])
  degree = sim.one_of(["", "really ", "not ", "very ", "so ", "quite ", "not very ", "still so "])
  (end, retold) = sim.one_of([
    ("", ""),
    (".", "."),
    (" and needs help.", " and need help."),
    (" but has a car.", " but have a car."),
  ])
  (start, you) = sim.one_of([("", "You"), ("I think ", "I think you"), ("Now ", "Now you")])
  text = "{start}Ms. Vale's {degree}{state}{end}"
  var answers: List<Answer> = [:short_for_is]
  if not asked(text, answers).is_empty() { answers.push(:verb_of(samples.vale)) }

  expect to_vale(text).starts_with(text)
  expect to_vale(text, answers) == "{you}'re {degree}{state}{retold}"
}

test "an 's before very, so or quite is asked about even if a verb follows, or a verb of saying leads" {
  degree = each("very", "so", "quite")
  expect asked("Ms. Vale's {degree} sure Mr. Lee lied.") == "'s"
  start = each("I worry", "It looks like", "This morning", "I wrote to Mr. Lee and")
  expect asked("{start} Ms. Vale's {degree} ill.") == "'s"
  expect to_vale("Ms. Vale's very old car broke.", [:ownership]) == "Your very old car broke."
}

test "an 's brings no question where a verb follows, or where the name is no subject" {
  expect asked(
    each(
      "Ms. Vale's roof leaks.",
      "Ms. Vale's kids need help and have none.",
      "Ms. Vale's son, a nurse, called.",
      "Ms. Vale's is late.",
      "Ms. Vale's a nurse.",
      "I sent Ms. Vale's form.",
      "I read Ms. Vale's very long letter.",
      "I asked about Ms. Vale's very old car.",
    )
  ) == ""
}
