import sim
import ./chars
import ./people_edits
import ./samples { answer_all, any_choice, case_of }

test "a letter has a greeting and a signature" {
  sample = Case {
    ..case_of("Ms. Vale has sent her form to the Benefits Office.\n"),
    signature: "Jo",
  }

  expect write(sample, :constituent)
    == "Dear Ms. Vale,\n\nYou have sent your form to the Benefits Office.\n\nSincerely,\nJo\n"
  expect write(sample, :agency)
    == "Re: Ms. Vale\n\nDear Benefits Office,\n\nMs. Vale has sent her form to you.\n\nSincerely,\nJo\n"
}

test "an unfinished letter says that it's a draft" {
  expect write(case_of("She left."), :agency).starts_with("DRAFT: 1 question to answer\n")
  expect write(case_of(`I said "no.`), :agency).starts_with("DRAFT: a quotation isn't closed\n")
}

const vocabulary = [
  " Ms. Vale",
  " Senator Ortiz",
  " the Benefits Office",
  " Mr. Lee",
  " Sam Jones",
  " the Parks",
  " Kai",
  " she",
  " her",
  " hers",
  " herself",
  " he",
  " him",
  " his",
  " they",
  " their",
  " it",
  " its",
  "'s",
  "'re",
  "'d",
  " has",
  " have",
  " is",
  " calls",
  " sent",
  " says",
  " form",
  " clerk",
  " the",
  " and",
  " who",
  " that",
  " to",
  " still",
  " which",
  " but",
  " at",
  " a friend of",
  " this morning",
  " in June",
  " after",
  " so far",
  " weeks later",
  " Joan Baker",
  " 82",
  " very",
  " like",
  ",",
  ";",
  " (",
  ")",
]

fn babble(picks: [u8]) -> Text {
  picks.map(pick => vocabulary[Int(pick) % vocabulary.size]).join("")
}

test "a quotation reaches every letter unchanged" (
  before: [u8; 4],
  quoted: [u8; 6],
  after: [u8; 4],
  reader: Reader,
) {
  (open, close) = [("\"", "\""), ("“", "”"), ("'", "'"), ("‘", "’"), ("\n> ", "\n")][Sim.below(5)]
  quotation = "{open}So{babble(quoted)}.{close}"
  expect write(
    answer_all(case_of("So{babble(before)} {quotation} so{babble(after)}"), any_choice),
    reader,
  ).contains(quotation)
}

test "no letter says she in a sentence with two women" (
  start: [u8; 5],
  middle: [u8; 5],
  end: [u8; 5],
) {
  sample = answer_all(
    case_of("So{babble(start)} Ms. Vale{babble(middle)} Senator Ortiz{babble(end)}"),
    any_choice,
  )
  for piece in body(sample.read(), sample.people, :agency) {
    // A word is left alone only if the writer asked for that, of it or of its ending, or if it
    // means a third woman.
    is_left_alone = sample.account.answers.any(
      each => each.answer is :as_typed and each.span().start <= piece.source + 3
    )
    expect piece.text is not "she" | "her" | "hers" or is_left_alone
  }
}

test "editing or removing someone changes no quotation" (picks: [u8; 6], quoted: [u8; 6]) {
  quotation = "“So{babble(quoted)} Ms. Vale met Mr. Lee.”"
  var sample = answer_all(
    case_of("Ms. Vale{babble(picks)} Mr. Lee {quotation} Ms. Vale{babble(picks)}"),
    any_choice,
  )
  for id in 0..sample.people.size {
    people_edits.update(edit sample, id, samples.person("Jo Ünal {id}", "ze"))
  }

  people_edits.remove(edit sample, samples.lee)
  for reader in Reader.all { expect write(sample, reader).contains(quotation) }
}

test "a word that the writer leaves as typed is the same in every letter" (picks: [u8; 12]) {
  var sample = answer_all(case_of("Ms. Vale{babble(picks)}"), any_choice)
  word = sim.one_of(sample.read().sentences.flat_map(sentence => copy sentence))
  sample.account.record(word.span(), :as_typed)
  for reader in Reader.all {
    pieces = body(sample.read(), sample.people, reader)
    expect pieces.any(piece => piece.source == word.start and piece.text == word.text)
  }
}

test "a sentence about others reads the same to a reader who isn't in it" {
  text = each(
    "Mr. Lee has sent his form.",
    "Sam Jones says they're owed their deposit.",
    "The Parks have lost their home.",
  )
  expect samples.told(each(Reader.all), text) == text
}

// Things that are said inside quotations, with marks that could be taken for the closing one.
const quoted_asides = [
  " the kids' school",
  " Mr. Ruiz' dog",
  " THE PARKS' HOME",
  " o' the year",
  " the '90s",
  " a 30\" door",
  " didn't",
  "\nshe has",
  " Ms. Vale",
]

test "a quotation is kept whatever is before it or inside it, and the rest is still retold" (
  picks: [u8; 4],
) {
  (open, close) =
    sim.one_of([("\"", "\""), ("“", "”"), ("«", "»"), ("‹", "›"), ("'", "'"), ("‘", "’")])
  (inner_open, inner_close) = sim.one_of([("\"", "\""), ("“", "”"), ("'", "'"), ("‘", "’")])
  inner = "{sim.one_of([" ", " (", ":", ",", "—"])}{inner_open}she is late{inner_close}"
  asides = picks.map(pick => quoted_asides[Int(pick) % quoted_asides.size]).join("")
  said = sim.one_of([asides, inner, inner + asides, inner + inner])
  quotation =
    "{sim.one_of([" ", ",", ":", "—", " (", " *", "\n"])}{open}So{said} and she has hers too{close}"

  expect samples.to_vale("Ms. Vale wrote{quotation} and Ms. Vale is upset.")
    == "You wrote{quotation} and you are upset."
}

test "an inner quotation never ends the outer one, whatever punctuation leads to it" {
  (open, close) = each(("\"", "\""), ("“", "”"))
  (inner_open, inner_close) = each(("\"", "\""), ("“", "”"))
  first = each("she", "5", "$5", "#5")
  for c in " !#$%&()*+,-./:;<=>?@[]^_|~—–…•".chars {
    for lead_in in ["", "{c}", "So{c}"] {
      quotation =
        "{open}{lead_in}{inner_open}{first} is hers{inner_close} and she has hers too{close}"
      expect samples.to_vale("Ms. Vale wrote {quotation} and Ms. Vale is upset.")
        == "You wrote {quotation} and you are upset."
    }
  }
}

test "a letter is a draft if a quotation may end somewhere else" {
  said = each(
    "'The kids' school called her.\n\n'She left.'",
    "'the kids' school called her",
    `"He said " she lied " to me"`,
    `"He said"she lied"to me"`,
    "'Yes' and she told the kids' teacher.",
    `"I paid 300" and she has a 30" door.`,
  )
  expect write(case_of("Ms. Vale wrote {said}"), :constituent).starts_with("DRAFT")
}

test "a finished letter has the quoted words as typed, and the rest retold" (picks: [u8; 4]) {
  (open, close) = sim.one_of([("\"", "\""), ("“", "”"), ("'", "'"), ("‘", "’")])
  parts: List<Text> = [
    " the kids' school",
    " Mr. Ruiz’ dog",
    " callin'",
    " a 6' fence",
    " said 'no'",
    " said \" Ms. Vale lied \"",
    ".\n\n{open}So",
    ".\n\nSo",
  ]
  said = picks.map(pick => "{parts[Int(pick) % parts.size]} to Ms. Vale").join("")
  quotation = "{open}So{said} {sim.one_of(["too", "again", "on May 5", "yes."])}{close}"
  rest = sim.one_of(["", " at the kids' school", " about a 30\" door"])
  written = write(case_of("I wrote {quotation} and Ms. Vale is upset{rest}."), :constituent)

  expect written.starts_with("DRAFT")
    or written.contains("\nI wrote {quotation} and you are upset{rest}.\n")
}

test "a sentence goes on past an abbreviation that isn't listed" {
  expect samples.to_vale("Ms. Vale, case no. 123, has no income.")
    == "You, case no. 123, have no income."
  expect samples.to_vale("Ms. Vale pays $800/mo. and has no heat.")
    == "You pay $800/mo. and have no heat."
  text = "Ms. Vale told Senator Ortiz that at 12 Oak Rd. she fell."
  expect samples.told(:agency, text, [:person(samples.vale)]) == text.replace("she", "Ms. Vale")
}

test "no mark inside a sentence hides a verb or a second woman" (seed: u8) {
  word = samples.invented_word(seed)
  stop = each(
    "{word}.",
    "{chars.capitalize(word)}.",
    "{word}. 12",
    "{word}...",
    "{word} (twice!)",
    "{word} (why?)",
  )
  joined = "Ms. Vale went to {stop} and is upset."
  answers = samples.if_asked(joined, :verb_of(samples.vale))
  expect samples.to_vale(joined, answers) == "You went to {stop} and are upset."

  text = "Ms. Vale told Senator Ortiz that at {stop} she fell."
  expect samples.told(:agency, text, [:person(samples.vale)]) == text.replace("she", "Ms. Vale")
}

test "a sentence that's typed with no capital keeps its own verbs" (seed: u8) {
  subject = each("the roof", "water", "in June the roof", "3 Elm Street", "it")
  rest = "{subject} {samples.invented_word(seed)}s and is brown."
  expect samples.to_vale("Ms. Vale has a flat. {rest}").starts_with("You have a flat. {rest}")
}

test "an indented line that begins with > is kept, and so is its indent" {
  kept = "Mr. Lee wrote:\n  > Ms. Vale has lied.\n"
  expect write(case_of("{kept}Ms. Vale has not."), :constituent)
    .starts_with("Dear Ms. Vale,\n\n{kept}You have not.\n")
}

// What comes before the line may leave a quotation open, for a mark in the line to close.
test "a line that begins with > reaches every letter as typed, whatever is around it" (
  picks: [u8; 4],
  indent_picks: List<u8>,
  reader: Reader,
) {
  indent = indent_picks.map(pick => [" ", "\t", "\u{a0}"][pick % 3]).join("")
  mark = sim.one_of(["", "\"", "”", "'", "’", "»"])
  line = "{indent}>{babble(picks)} too{mark} and Ms. Vale has lied. "
  before =
    sim.one_of(["", "Ms.\n", "He wrote:\n\n", "> So\n", "I said 'no'\n", "I said \"no\n", "“So\n"])
  after = sim.one_of(["", "\nMs. Vale has not.", "\n\n> So"])

  expect write(answer_all(case_of("{before}{line}{after}"), any_choice), reader)
    .contains("\n{line}\n")
}

test "a quotation that's closed inside a > line takes the rest of it, and is asked about" {
  quoted = "\"no\n > so\" and Ms. Vale lied"
  text = "I said {quoted}\nMs. Vale has not."
  expect samples.asked(text) == quoted
  expect samples.to_vale(text, [:as_typed]) == "I said {quoted}\nYou have not."
  expect samples.to_vale("Ms. Vale wrote \"\n> I left.\"") == "You wrote \"\n> I left.\""
}

test "a letter is a draft only for the questions in its own text, and counts only those" {
  doubtful = "Ms. Vale met Senator Ortiz and she left."
  expect samples.bodies("Ms. Vale called. [[agency: {doubtful}]]") == [
    "You called.",
    "DRAFT: 1 question to answer | Ms. Vale called. {doubtful}",
    "Ms. Vale called.",
  ]

  text = "[[agency: {doubtful}]]¶[[agency, legislator: {doubtful}]]¶[[nobody: {doubtful}]]"
  expect samples.bodies(text) == [
    "",
    "DRAFT: 2 questions to answer | {doubtful}¶{doubtful}",
    "DRAFT: 1 question to answer | Ms. Vale met you and she left.",
  ]
}

// The three whole letters. ¶ stands for a blank line.
fn letters(text: Str) -> List<Text> {
  sample = case_of(text.replace("¶", "\n\n"), [], samples.housing_people())
  Reader.all.map(reader => write(sample, reader).replace("\n\n", "¶"))
}

// What each of them has before its greeting.
fn headings(text: Str) -> List<Text> { letters(text).map(each => copy each.cut_text("Dear ").0) }

test "the Re: line has the claim number" {
  text = "Ms. Vale has no heat. Her claim number is 4471."
  expect letters(text) == [
    "Re: Claim number 4471¶Dear Ms. Vale,¶You have no heat. Your claim number is 4471.¶Sincerely,¶",
    "Re: Ms. Vale, claim number 4471¶Dear Housing Office,¶{text}¶Sincerely,¶",
    "Re: Ms. Vale, claim number 4471¶Dear Senator Ortiz,¶{text}¶Sincerely,¶",
  ]
}

test "the Re: line sets the word's capitals, and keeps the number's" {
  text = "CASE NUMBER: hx-20/117.b¶Ms. Vale has no heat."
  expect headings(text)[..2]
    == ["Re: Case number hx-20/117.b¶", "Re: Ms. Vale, case number hx-20/117.b¶"]
  for body in samples.bodies(text) { expect body.starts_with("CASE NUMBER: hx-20/117.b¶") }
}

test "the first reference is used, across a line break or in a quotation too" {
  (text, reference) = each(
    (
      "Ms. Vale wrote about file number 88-A, and then about claim number 4471.",
      "File number 88-A",
    ),
    (
      "Ms. Vale lost her claim number. 3 letters came. Her file number is\n7702.",
      "File number 7702",
    ),
    (`Mr. Lee wrote, "Her claim number is 4471."`, "Claim number 4471"),
    (`Mr. Lee wrote, "Case number 1 2, case number 3, case number 4."`, "Case number 3"),
  )
  with_name = "Re: Ms. Vale, {reference[..1].lower_ascii()}{reference[1..]}¶"
  expect headings(text) == ["Re: {reference}¶", with_name, with_name]
}

test "with no reference, the Re: line has only the name, and the constituent has none" {
  expect headings(
    "Ms. Vale's claim number is missing. Her case number is 123 45 6789. Her phone number is 555-0142. The showcase number is 9."
  ) == ["", "Re: Ms. Vale¶", "Re: Ms. Vale¶"]
}

test "a DRAFT line comes before the Re: line" {
  expect headings("Ms. Vale met Senator Ortiz and she left. The case number is 52.")[..2] == [
    "DRAFT: 1 question to answer¶Re: Case number 52¶",
    "DRAFT: 1 question to answer¶Re: Ms. Vale, case number 52¶",
  ]
}

test "a number in a passage is in the Re: line of that passage's readers alone" {
  expect headings("Ms. Vale has no heat. [[agency: Her claim number is 4471.]]")
    == ["", "Re: Ms. Vale, claim number 4471¶", "Re: Ms. Vale¶"]
}

test "half a number never gets into the Re: line" {
  number = each(
    "1:24-cv-01234.",
    "2026–0147.",
    "4,471.",
    "24_117.",
    "44\u{ad}71.",
    "4471-\n22.",
    "24 CV 1234.",
  )
  text = "The case number is {number}"
  expect headings(text) == ["", "Re: Ms. Vale¶", "Re: Ms. Vale¶"]
  expect samples.bodies(text) == [text, text, text]
  expect headings("{text} The file number is 88-A.")[1] == "Re: Ms. Vale, file number 88-A¶"
}

test "a whole number gets into the Re: line, whatever comes later" {
  text = each(
    "The claim number is 4471, and 2 forms are missing.",
    "(The claim number is 4471.)",
    "I opened claim number 4471 in 2026.",
    "Claim number: 4471\n12 Oak Road",
  )
  expect headings(text)[1] == "Re: Ms. Vale, claim number 4471¶"
}

test "a number with a letter outside A to Z is no reference, so a later one is used" {
  text = "The case number is É4471. The file number is 88."
  var sample = case_of(text, [], samples.housing_people())
  if each(false, true) { sample = samples.reopened(sample) }
  expect write(sample, :agency).starts_with("Re: Ms. Vale, file number 88\n\n")
  expect write(sample, :constituent).starts_with("Re: File number 88\n\n")
}
