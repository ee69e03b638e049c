import sim
import ./account { Answer }
import ./case { Case }
import ./chars
import ./letter
import ./samples {
  answer_next, asked, case_of, kai, office, ortiz, person, sam, to_vale, told, vale,
}

expect to_vale("Ms. Vale sent her form. She signed it herself. I told her it was hers.")
  == "You sent your form. You signed it yourself. I told you it was yours."

expect to_vale("Ms. Vale sent her forms.") == "You sent your forms."
expect to_vale("When she called, Ms. Vale waited.") == "When you called, you waited."

expect to_vale("Ms. Vale met Mr. Lee. He gave her his card.")
  == "You met Mr. Lee. He gave you his card."

expect to_vale("Ms. Vale called. Nobody came.\n\nIt rained. She left.")
  == "You called. Nobody came.\n\nIt rained. You left."

expect to_vale("Ms. Vale called. Senator Ortiz thanked her.")
  == "You called. Senator Ortiz thanked you."

expect to_vale("Ms. Vale called. She thanked Senator Ortiz.")
  == "You called. You thanked Senator Ortiz."

test "the editor asks when two people fit, and one answer settles the sentence" {
  text = "Senator Ortiz met Ms. Vale. She lost her card."
  expect asked(text) == "She, her"
  expect to_vale(text, [:person(vale)]) == "Senator Ortiz met you. You lost your card."
  expect to_vale(text, [:person(ortiz)]) == "Senator Ortiz met you. She lost her card."
}

test "the editor asks which kind of her" {
  text = "Ms. Vale called. Mr. Lee sent her forms."
  expect to_vale(text, [:person_as(vale, :object)]) == "You called. Mr. Lee sent you forms."
  expect to_vale(text, [:person_as(vale, :determiner)]) == "You called. Mr. Lee sent your forms."
}

test "a pronoun could mean someone who isn't tagged" {
  text = "Ms. Vale told her daughter that she won."
  expect asked(text) == "she"
  expect to_vale(text, [:as_typed]) == "You told your daughter that she won."
  expect told(:agency, text, [:person(vale)]) == "Ms. Vale told her daughter that Ms. Vale won."
  expect asked(each("Ms. Vale saw Dr. Fox. She left.", "Ms. Vale met Maria. She left.")) == "She"
  expect asked("Please call Ms. Vale. Her number is below.") == ""
  expect asked("Ms. Vale's son called. He left.") == ""
  expect asked(each("Ms. Vale, a veteran, lost her card.", "Ms. Vale is a nurse. She left.")) == ""
}

test "a pronoun could mean someone who only shares part of a listed name" {
  text = "Ms. Vale called {each("Sam", "Kai", "Sam Hill", "Ortiz")} and she left."
  expect asked(text, [:as_typed]) == "she"
  expect told(:agency, text, [:as_typed, :person(vale)]) == text.replace(" she ", " Ms. Vale ")
  expect asked("The Office called Ms. Vale and she left.", [:as_typed]) == ""
}

test "a name is used after anyone unlisted whom the pronoun fits, and only then" {
  (other, fits) = each(
    ("the daughter", ["she"]),
    ("Mrs. Fox", ["she"]),
    ("an ex-husband", ["he"]),
    ("the children", ["they"]),
    ("a clerk", ["she", "he", "they"]),
    ("Dana", ["she", "he", "they"]),
    ("the bank", ["they"]),
    ("the machine", []),
  )
  pronoun = each("she", "he", "they", "xe")
  var sample = case_of("Jo Hill told {other} that {pronoun} won.")
  sample.people[vale] = person("Jo Hill", pronoun)
  samples.correct_doubts(edit sample, :person(vale))
  shown = if fits.has(pronoun) { "Jo Hill" } else { pronoun }
  expect letter.write(sample, :agency).contains("\nJo Hill told {other} that {shown} won.\n")
}

test "a pronoun that fits nobody is asked about, and put right" {
  expect to_vale("Sam Jones called. She left.", [:person(sam)]) == "Sam Jones called. They left."
  expect to_vale("Kai lost his card.", [:person(kai), :person(kai)]) == "Kai lost Kai's card."
}

test "they may be a person, an agency or some things" {
  expect asked("Sam Jones lost their card. They left.") == ""
  expect asked("Ms. Vale sent the forms. They got lost.") == ""
  expect asked("Sam Jones sent the forms. They got lost.") == "They"
  text = "I called the Benefits Office. They refused."
  expect told(:agency, text, [:person(office)]) == "I called you. You refused."
}

test "the word it is an agency only where that's plain" {
  expect told(:agency, "The Benefits Office lost its copy and never found it.")
    == "You lost your copy and never found it."
  expect asked("The Benefits Office got the form. It vanished.") == "It"
}

test "an agency may be meant some sentences later" {
  expect asked("I called the Benefits Office. Ms. Vale is ill. It has not replied.") == "It"
  expect asked("I called the Benefits Office.\n\nThey have not replied.") == "They"
  expect asked("I called the Benefits Office.\n\nThe rent is due. It is high.") == ""
}

test "they may be a reader together with others" {
  text = "Ms. Vale and her son have lost their home. They're cold."
  expect asked(text) == "their, They"
  answers = [Answer.group_with(vale), :group_with(vale)]
  expect to_vale(text, answers) == "You and your son have lost your home. You're cold."
  expect told(:agency, text, answers) == text
  expect asked("Mr. Lee and Ms. Vale blame themselves.") == "themselves"
  expect asked("I met Ms. Vale and took the forms. They are here.") == ""
}

test "a name is used where they could be one person or a group" {
  text = "Ms. Vale and Mr. Lee say they paid Sam Jones their fee."
  answers = [Answer.group_with(vale), :person(sam)]
  expect told(:agency, text, answers)
    == "Ms. Vale and Mr. Lee say they paid Sam Jones Sam Jones's fee."
  expect to_vale(text, answers) == "You and Mr. Lee say you paid Sam Jones their fee."
}

test "a pronoun is yours after a word for a person, as a name is" {
  (pronouns, object) = each(("she", "her"), ("he", "him"), ("they", "them"), ("xe", "xem"))
  var sample = case_of("Jo Hill wrote. A friend of {object} has a photo of {object}.")
  sample.people[vale] = person("Jo Hill", pronouns)
  samples.correct_doubts(edit sample, :person(vale))
  expect letter.write(sample, :constituent)
    .starts_with("Dear Jo Hill,\n\nYou wrote. A friend of yours has a photo of you.")
}

test "her and them are yours after a word for a person, once they're known to mean the reader" {
  answers = [Answer.person(vale), :person_as(vale, :object)]
  expect to_vale("Ms. Vale is ill. A friend of her called.", answers)
    == "You are ill. A friend of yours called."
  expect to_vale("Ms. Vale met a friend of her son.", [:person(vale)])
    == "You met a friend of your son."
  expect to_vale("Ms. Vale and Mr. Lee left. I am a friend of them.", [:group_with(vale)])
    == "You and Mr. Lee left. I am a friend of yours."
}

test "she may be someone whose pronouns aren't stated yet" {
  var sample = case_of("Ms. Vale called. Senator Ortiz said she will help.")
  sample.people[ortiz] = person("Senator Ortiz", "name")
  expect samples.doubts(sample).map(word => word.text) == ["she"]
}

expect asked("Ms. Vale met the {each("secretary", "congresswoman", "therapist")}. She was rude.")
  == "She"

test "a pronoun is never taken for the reader's when it may be the other person's" {
  (pronoun, kind) = each(("she", "woman"), ("he", "man"))
  other: Text = each(
    "Kai Roe",
    "the secretary",
    "her therapist",
    "Mr. Lee's new assistant",
    "a co-worker",
    "the grandchild",
    "the chairperson",
    "the pharmacist",
    "the congress{kind}",
    "a police{kind}",
  )
  met = "Jo Hill met {other}"
  var sample = case_of(each("{met}. Then {pronoun} left.", "{met} and {pronoun} left."))
  sample.people[vale] = person("Jo Hill", pronoun)
  sample.people[kai] = person("Kai Roe", "name")
  expect samples.doubts(sample).any(word => word.text == pronoun)
}

test "a word that only looks like one for a person brings no question" {
  rest = each("lost contact", "will volunteer", "is a resident", "wrote to the Benefits Office")
  var sample = case_of("Jo Hill {rest}. Then he left.")
  sample.people[vale] = person("Jo Hill", "he")
  sample.people[office] = person("the Benefits Office", "name")
  expect letter.write(sample, :constituent).contains("Then you left.")
}

expect to_vale("Ms. Vale lives in Dayton. She gets SSI. Ms. Vale applied for Medicaid.")
  == "You live in Dayton. You get SSI. You applied for Medicaid."

test "a word with a capital brings only the question of whether it's a person" {
  text = "Ms. Vale speaks German. Then she left."
  expect asked(text) == "German?"
  expect to_vale(text, [:about_name("german", false)]) == "You speak German. Then you left."
}

// Jo Hill is the constituent, and the other two readers have no pronouns.
fn with_only_hills_pronouns(text: Str, pronouns: Str) -> Case {
  var readers = copy samples.housing_people("Jo Hill", pronouns)[..=ortiz]
  for id in [office, ortiz] { readers[id].pronouns = [] }
  case_of(text, [], readers)
}

// Some of these end as a verb or an adverb does.
fn some_name(seed: u8) -> Text {
  word = chars.capitalize(samples.invented_word(seed))
  sim.one_of([
    word,
    "{word}ed",
    "{word}ly",
    "{word}s",
    "Hope",
    "Émile {word}",
    "{word} O’Neil-Fox",
    "Mary Ann {word}",
    "Will\n{word}",
  ])
}

const before_names = [
  "rents from",
  "lives with",
  "owes",
  "is upset, as is",
  "saw a nurse's dog and",
]

test "no pronoun near an unlisted name is you until the writer has been asked" (seed: u8) {
  name = some_name(seed)
  (pronoun, owner) = sim.one_of([("she", "her"), ("he", "his"), ("they", "their")])
  start = "{sim.one_of(before_names)} {name}{sim.one_of(["", "'s firm", " of late", " (twice)"])}"
  rest = sim.one_of([
    " and {pronoun} left.",
    ". Then {pronoun} left.",
    ". It rained. It got dark. Then {pronoun} left, and {pronoun}'ll stay away.",
    ", but {owner} car broke.",
    ". I lost {owner} card.\n\nThen {pronoun} left.",
  ])
  sample = with_only_hills_pronouns("Jo Hill {start}{rest}", pronoun)

  expect samples.body_of(sample, :constituent).ends_with(rest)
  expect letter.write(sample, :constituent).starts_with("DRAFT")
}

test "after yes a name counts as one that was called does, and after no as a thing does" (
  seed: u8,
  is_person: Bool,
) {
  name = some_name(seed)
  pronoun = sim.one_of(["she", "he"])
  typed = "Jo Hill @ and {pronoun} left. Jo Hill @ again. Then {pronoun} left."
  (words, like) = ("relied on {name}", if is_person { "called Joan Baker" } else { "bought food" })
  var sample = with_only_hills_pronouns(typed.replace("@", words), pronoun)
  var model = with_only_hills_pronouns(typed.replace("@", like), pronoun)

  expect answer_next(edit sample, (_, choices) => choices[if is_person { 0 } else { 1 }])
  while not samples.doubts(model).is_empty() {
    row = Sim.below(4)
    expect answer_next(edit model, (_, choices) => choices[row])
    expect answer_next(edit sample, (_, choices) => choices[row])
  }

  expect samples.doubts(sample).is_empty()
  for reader in people.Reader.all {
    expect samples.body_of(sample, reader) == samples.body_of(model, reader).replace(like, words)
  }
}

test "a month, a weekday, capitals, and a name after in or an article bring no question" {
  words = each(
    "on May 5",
    "on Sept. 5",
    "on Friday",
    "on Fridays",
    "for SSI",
    "while I'm away",
    "in New York City",
    "at the Elm Street Clinic",
    "at The Elm Clinic",
    "for a Medicaid card",
    "for an Access Card",
    "to Mr. Fox",
  )
  expect to_vale("Ms. Vale applied {words} and she won.") == "You applied {words} and you won."
}

test "someone with no stated pronouns forces a name on others" {
  listed = samples.housing_people() + [person("Kai Moss", "name")]
  sample = case_of("Ms. Vale met Kai Moss and she left.", [:person(vale)], listed)
  expect samples.body_of(sample, :constituent) == "You met Kai Moss and you left."
  expect samples.body_of(sample, each(:agency, :legislator))
    == "Ms. Vale met Kai Moss and Ms. Vale left."
}

const two_readings = "Ms. Vale called. [[legislator: Senator Ortiz has the file.]] She is upset."

test "the editor asks if what's left in a letter would attach a pronoun to someone else" {
  expect asked(two_readings) == "She"
  expect samples.bodies(two_readings)
    == [
      "You called. She is upset.",
      "Ms. Vale called. She is upset.",
      "Ms. Vale called. You have the file. She is upset.",
    ].map(body => "DRAFT: 1 question to answer | {body}")
}

test "one answer about a pronoun after a passage holds for all three letters" {
  expect samples.bodies(two_readings, [:person(vale)]) == [
    "You called. You are upset.",
    "Ms. Vale called. She is upset.",
    "Ms. Vale called. You have the file. She is upset.",
  ]
  expect samples.bodies(two_readings, [:person(ortiz)]) == [
    "You called. Senator Ortiz is upset.",
    "Ms. Vale called. Senator Ortiz is upset.",
    "Ms. Vale called. You have the file. You are upset.",
  ]
  expect asked("{two_readings} She wants a reply.", [:person(each(vale, ortiz))]) == ""
}

test "the editor asks who before it asks which form, and where someone unlisted may be meant" {
  hidden = "[[legislator: Senator Ortiz has the file.]]"
  expect asked("Ms. Vale called. {hidden} I sent her forms.", [:person(vale)]) == "her"
  expect asked("{each("Mrs. Fox called.", "Ms. Vale likes Dayton.")} {hidden} She is upset.")
    == "She"
}

test "a passage brings no question for a letter that hasn't the pronoun, or that would only be in doubt" {
  expect asked("Ms. Vale called. [[legislator: Senator Ortiz has the file. She is upset.]]") == ""
  text = "Ms. Vale met Senator Ortiz. [[legislator: Ms. Vale left.]] She is upset."
  expect asked(text) == ""
  expect samples.bodies(text)[1] == "Ms. Vale met Senator Ortiz. Ms. Vale is upset."
}

// What Ms. Vale is told of this, and then any words that are asked about.
fn of_mr_lee(rest: Str) -> Text {
  to_vale("Ms. Vale called. Mr. Lee {rest}").trim_prefix("You called. Mr. Lee ")
}

test "her is asked about where it may own nothing" {
  rest = each(
    "turned her down.",
    "locked her out.",
    "signed her up for help.",
    "cut her off.",
    "met her prior to the hearing.",
    "left her angry.",
    "told her all about it.",
    "saw her right away.",
    "helped her very much.",
    "wished her well.",
  )
  expect of_mr_lee(rest) == "{rest} [asks: her]"
  expect to_vale("Ms. Vale called. Mr. Lee {rest}", [:person_as(vale, :object)])
    == "You called. Mr. Lee {rest.replace(" her ", " you ")}"
}

expect of_mr_lee("kept her down payment.") == "kept her down payment. [asks: her]"
expect of_mr_lee("denied her right to appeal.") == "denied her right to appeal. [asks: her]"
expect of_mr_lee("has her prior address.") == "has your prior address."
expect of_mr_lee("raised her rent.") == "raised your rent."
expect of_mr_lee("denied her claim.") == "denied your claim."

// None of these has anything that she owns, however the sentence goes on.
const done_to_her: List<Text> = [
  "turned her down",
  "threw her out",
  "picked her up",
  "laid her off",
  "set her aside",
  "tore her apart",
  "moved her forward",
  "took her inside",
  "called her back",
  "drove her home",
  "sent her upstairs",
  "saw her prior to it",
  "called her ahead of time",
  "paid her regardless",
  "met her right after",
  "kept her all day",
  "thanked her very much",
  "knew her quite well",
  "treated her worse",
  "left her cold and hungry",
  "made her very nervous",
  "left her penniless",
  "got her evicted",
  "proved her wrong",
  "kept her safe",
  "called her due to it",
  "hurt her somehow",
  "took her months",
]

const hers: List<Text> = [
  "rent", "new lease", "sick son", "very old car", "angry letter", "cold flat", "pending claim",
  "past due bill", "back pay", "home address", "signed form", "hours", "next appointment",
]

fn Case.tells_anyone(self, words: Str) -> Bool {
  people.Reader.all.any(reader => samples.body_of(self, reader).contains(words))
}

test "no letter makes an owner of someone to whom a thing was done" {
  subject = each("Mr. Lee", "I", "Senator Ortiz", "Ms. Vale")
  rest = each(".", " yesterday.", " last week.", " for good.", ", and left.", " 3 times.")
  var garbled = List<Text>()
  for done in done_to_her {
    // Someone may well hurt her own back, or sell her own home.
    if subject is "Senator Ortiz" | "Ms. Vale"
        and (done.ends_with("back") or done.ends_with("home")) {
      continue
    }

    sample = case_of("Ms. Vale called. It rained. {subject} {done}{rest}")
    if sample.tells_anyone(" your ") { garbled.push(done) }
  }

  expect garbled == []
}

test "her before a thing that she owns is your, with no question" {
  (verb, thing) = (each("saw to", "ignored"), each(hers))
  rest = each(".", " yesterday.", " for good.")
  expect of_mr_lee("{verb} her {thing}{rest}") == "{verb} your {thing}{rest}"
}
