import sim
import ./people { Reader }
import ./samples { asked, everyone, if_asked, invented_word, office, ortiz, to_vale, told, vale }

// Her letter, with any question answered as her verb.
fn with_her_verb(text: Str) -> Text { to_vale(text, if_asked(text, :verb_of(vale))) }

test "a verb is still joined after a phrase" {
  (typed, retold) = each(
    ("so far has no answer", "so far have no answer"),
    ("to date has no answer", "to date have no answer"),
    ("in June was denied", "in June were denied"),
    ("two weeks later was denied", "two weeks later were denied"),
    ("as a result is in debt", "as a result are in debt"),
  )
  text = "Ms. Vale applied in May and {typed}."
  expect with_her_verb(text) == "You applied in May and {retold}."
  expect told(each(:agency, :legislator), text).starts_with(text)
}

test "a clause with its own subject keeps its verb" {
  clause = each(
    "the claim was denied",
    "in June the claim was denied",
    "in June it was denied",
    "at the office it was lost",
    "at the hearing, the judge was rude",
    "in June Mr. Lee was told",
    "two weeks later her claim was denied",
    "later the claim was denied",
    "so far nothing has come",
  )
  expect to_vale("Ms. Vale applied in May and {clause}.")
    == "You applied in May and {clause.replace("her claim", "your claim")}."
}

test "a phrase with no verb after it brings no question" {
  expect asked(
    each(
      "Ms. Vale asked for rent and for food stamps.",
      "Ms. Vale is ill and on food stamps.",
      "Ms. Vale wrote about rent and about her needs.",
      "Ms. Vale wrote to the bank and to the state senators in May.",
      "Ms. Vale is ill and in debt and says the rent is late.",
      "Ms. Vale lives in town and in a flat that is cold.",
      "Ms. Vale applied and in June payments stopped.",
      "Ms. Vale called, as the rent is late.",
      "Ms. Vale applied and in June said the rent is late.",
      "The check for Ms. Vale bounced and in June was returned.",
      "Mr. Lee applied and after a long wait was denied.",
    )
  ) == ""
}

const phrases = [
  "so far",
  "so far this year",
  "no longer",
  "to date",
  "in June",
  "on June 5, 2026",
  "on Monday the 5th",
  "in June the next year",
  "in May and June",
  "for two and a half years",
  "from then on",
  "since then",
  "after that",
  "as a result",
  "as a result of the delay",
  "as of today",
  "as a veteran",
  "two weeks later",
  "only a few days later",
  "three visits later",
  "two weeks later in court",
  "weeks later",
  "a year ago",
  "not long ago",
  "at the hearing",
  "on appeal",
  "after a long wait",
  "after mailing it",
  "after I mailed it",
  "despite all that",
  "after moving out",
  "after the claim failed",
  "after Mr. Lee called",
  "because of this",
  "due to illness",
  "throughout the winter",
  "despite repeated calls",
  "despite many calls and letters",
  "despite two missed payments",
  "in a letter dated May 5",
  "in a letter that I saw",
  "on the day I called",
  "with the money I saved",
  "against my will",
  "to do so",
  "with Mr. Lee",
  "with the help of my son and Mr. Lee",
  "(in June)",
  "in June,",
]

const predicates = [
  ("is", "are", "late"),
  ("was", "were", "denied"),
  ("hasn't", "haven't", "heard"),
  ("needs", "need", "help"),
  ("dislikes", "dislike", "the cold"),
]

// Each is given with how the reader's letter has it.
const starts = [
  ("NAME applied", "You applied"),
  ("NAME applied in May", "You applied in May"),
  ("This morning NAME called", "This morning you called"),
  ("The clerk said NAME applied", "The clerk said you applied"),
  ("I wrote to NAME, who applied", "I wrote to you, who applied"),
]

test "whatever the phrase, the verb after it agrees or is asked about" (reader: Reader) {
  (start, retold_start) = sim.one_of(starts)
  middle = "{sim.one_of([" and", " but", ", and", " and then", ", yet"])} {each(phrases)}"
  (singular, plural, rest) = sim.one_of(predicates)
  text = "{start.replace("NAME", everyone()[reader.id].name)}{middle} {singular} {rest}."
  answers = if_asked(text, :verb_of(reader.id), about: singular)

  expect told(reader, text, answers) == "{retold_start}{middle} {plural} {rest}."
  expect told(reader.after(1), text, answers) == text
}

test "no verb that may be another's is changed across a phrase without an answer" (seed: u8) {
  phrase = each(phrases).trim_suffix(",")
  noun = invented_word(seed)
  (singular, _, rest) = sim.one_of(predicates)
  others = sim.one_of([
    "and {phrase} the {noun} {singular} {rest}",
    "and {phrase} {noun} {singular} {rest}",
    "and {phrase} was a {noun}",
    "and the {noun} leaks and {phrase} {singular} {rest}",
    "for a {noun} that leaks and {phrase} {singular} {rest}",
  ])

  expect to_vale("Ms. Vale applied in May {others}.").starts_with("You applied in May {others}.")
}

test "a later verb isn't changed if a phrase brought in a subject" {
  expect to_vale("Ms. Vale applied in May and in June the roof leaks and needs repair.")
    .ends_with("and in June the roof leaks and needs repair. [asks: needs]")
  expect to_vale("Ms. Vale applied in May and in June the claim, a small one, was denied.")
    .ends_with("and in June the claim, a small one, was denied. [asks: was]")
}

test "a phrase with no subject leaves a later verb to agree" {
  did = each(
    "wants to move and to get a lawyer",
    "is set on moving and on finding a flat",
    "spoke to me and to the state senators",
    "applied in May and in June",
  )
  expect to_vale("Ms. Vale {did} and is saving.").ends_with(" and are saving.")
  expect to_vale("Ms. Vale applied and, despite the delay, was approved.")
    == "You applied and, despite the delay, were approved."
}

test "whatever the phrase, its own subject's next verb isn't changed without an answer" (seed: u8) {
  noun = invented_word(seed)
  middle = sim.one_of(["{noun}s and", "{noun}ed but", "leaks, and", "{noun}, a small one,"])
  (singular, _, rest) = sim.one_of(predicates)
  others = "and {each(phrases)} the roof {middle} {singular} {rest}"
  expect to_vale("Ms. Vale applied in May {others}.").starts_with("You applied in May {others}.")
}

test "a verb agrees with no question after a plain phrase of time" {
  expect to_vale("Ms. Vale applied in May, in June was denied, and as a result is in debt.")
    == "You applied in May, in June were denied, and as a result are in debt."
  phrase = each("so far", "to date", "on June 5", "two weeks later", "for three years")
  expect to_vale("Ms. Vale applied in May and {phrase} has no answer.")
    == "You applied in May and {phrase} have no answer."
}

test "the editor asks if the subject may be elsewhere, even after a plain phrase of time" {
  expect asked(
    each(
      "Ms. Vale applied in May and in June was the hearing.",
      "Ms. Vale applied in May and for that time was needed.",
      "Ms. Vale says the roof leaks and in June was fixed.",
      "Ms. Vale rents a flat and the roof leaks and in June was fixed.",
      "Ms. Vale wrote to Mr. Lee, who left and in June was fined.",
      "Ms. Vale had Mr. Lee arrested and in June was freed.",
      "Mold sickens Ms. Vale and in June was found.",
    )
  ) == "was"
}

test "a verb after a phrase follows a stated pronoun" {
  text = "I called the Benefits Office. They lost it and so far have no copy."
  expect to_vale(text, [:person(office)])
    == "I called the Benefits Office. It lost it and so far has no copy."
}

test "each person whose verb it may be is offered" {
  text = "Ms. Vale wrote to the Benefits Office, which moved and in June was closed."
  expect told(:agency, text, [:verb_of(office)]).ends_with(" and in June were closed.")
  across = "Ms. Vale applied and {each("after calling", "with my son and")} Senator Ortiz was seen."
  expect to_vale(across, [:verb_of(vale)]).ends_with(" Senator Ortiz were seen.")
  expect told(:legislator, across, [:verb_of(ortiz)]).ends_with(" you were seen.")
}

expect with_her_verb("Ms. Vale is 80 and no longer drives.") == "You are 80 and no longer drive."

test "a verb is still joined after a time with no preposition, or after so" {
  (typed, retold) = each(
    ("last week was denied", "last week were denied"),
    ("the next day was denied", "the next day were denied"),
    ("so is in debt", "so are in debt"),
  )
  expect with_her_verb("Ms. Vale called and {typed}.") == "You called and {retold}."
}

expect with_her_verb("This morning Ms. Vale, a veteran, called and is upset.")
  == "This morning you, a veteran, called and are upset."

test "after a time with no preposition, a verb agrees or is asked about, and never changes unasked" {
  lead = each("last", "next", "this", "that", "every", "the next", "the following", "the same")
  time = each("week", "morning", "Monday", "June")
  start = "called {sim.one_of(["and", "but", "and then"])} {lead} {time}"
  expect with_her_verb("Ms. Vale {start} was denied.") == "You {start} were denied."
  expect to_vale("Ms. Vale {start} was hard.").starts_with("You {start} was hard.")
  expect to_vale("Ms. Vale {start} the claim was denied.") == "You {start} the claim was denied."
}

test "an aside never hides a verb from a name that may be its subject" {
  start = each("This morning", "Records show", "When the check stopped")
  aside = each(", a veteran,", " (case 12)", " - my client -", ", 82,")
  (typed, retold) = each(("is upset", "are upset"), ("called and is upset", "called and are upset"))
  expect with_her_verb("{start} Ms. Vale{aside} {typed}.") == "{start} you{aside} {retold}."
  expect asked("The landlord evicted Ms. Vale{aside} and has left.") == ""
}

expect to_vale("Ms. Vale is ill and so is Mr. Lee.") == "You are ill and so is Mr. Lee."
