import sim
import unicode
import ./account { Answer }
import ./chars
import ./letter
import ./people { Person, Reader }
import ./people_edits
import ./samples { asked, case_of, everyone, invented_word, office, person, to_vale, told, vale }

test "each reader's own name becomes you" {
  text = "Ms. Vale asked Senator Ortiz to call the Benefits Office."
  expect told(:constituent, text) == "You asked Senator Ortiz to call the Benefits Office."
  expect told(:agency, text) == "Ms. Vale asked Senator Ortiz to call you."
  expect told(:legislator, text) == "Ms. Vale asked you to call the Benefits Office."
}

expect to_vale(`Ms. Vale read "Ms. Vale failed to appear."`)
  == `You read "Ms. Vale failed to appear."`

test "the editor asks about part of a name" {
  expect asked("Vale met Mr. Vale.") == "Vale, Mr. Vale"
  expect to_vale("Vale met Mr. Vale.", [:person(vale), :as_typed]) == "You met Mr. Vale."
}

test "the editor asks about a name inside a longer phrase" {
  expect asked("Our client Ms. Vale called.") == "Ms. Vale"
  expect told(:agency, "I tried the Benefits Office hotline.", [:person_as(office, :determiner)])
    == "I tried your hotline."
  expect told(:agency, "I tried the Benefits Office twice.") == "I tried you twice."
}

test "a name is known across a line break, and in other capitals" {
  expect to_vale(each("I met Ms.\nVale.", "I met Ms.  Vale.", "I met MS. VALE.")) == "I met you."
  expect told(:agency, "I met the benefits office.", [:person(office)]) == "I met you."
}

test "the reader is yours after a word for a person" {
  text = "Ms. Vale is a longtime constituent of Senator Ortiz."
  expect told(:legislator, text) == "Ms. Vale is a longtime constituent of yours."
  expect to_vale(text) == "You are a longtime constituent of Senator Ortiz."
  expect to_vale("A friend of Ms. Vale has called. A photo of Ms. Vale is enclosed.")
    == "A friend of yours has called. A photo of you is enclosed."
}

const descriptions = [
  "very close",
  "trusted",
  "former, unpaid",
  "old and dear",
  "72-year-old",
  "Medicaid",
  "once loyal",
  `"valued"`,
  "(retired)",
  "claims",
  "IT",
  "not so close",
  "no longer active",
  "children's",
]

// Each noun is given with whether it's one person.
const nouns = [
  ("constituent", true),
  ("client", true),
  ("friend", true),
  ("employee", true),
  ("tenant", true),
  ("sister-in-law", true),
  ("relative", true),
  ("co-worker", true),
  ("supporter", true),
  ("boss", true),
  ("photo", false),
  ("client survey", false),
  ("note from the landlord", false),
  ("clerk called friends", false),
  ("neighbor is guardian", false),
  ("neighbor became guardian", false),
]

type Descriptions = List<u8> where it.size <= 4

test "after of, yours is for the reader, and only after a word for one person" (
  reader: Reader,
  picks: Descriptions,
) {
  article = sim.one_of(["a", "an", "the", "my"])
  (noun, is_person) = each(nouns)
  var phrase = "I saw {article}"
  for pick in picks {
    phrase.add(" {descriptions.get(pick % 16) else invented_word(pick)}")
  }

  phrase.add(" {noun} of")
  name = everyone()[reader.id].name
  you = if is_person and article is "a" | "an" { "yours" } else { "you" }

  expect told(reader, "{phrase} {name}.") == "{phrase} {you}."
  expect told(reader, "{phrase} {name}'s lawyer.") == "{phrase} your lawyer."
  expect told(reader.after(1 + Sim.below(2)), "{phrase} {name}.") == "{phrase} {name}."
}

expect to_vale("A friend of Ms. Vale's been calling.") == "A friend of yours has been calling."
expect to_vale("I met a friend of Ms. Vale's.") == "I met a friend of yours."

expect to_vale("I met a Benefits Office friend of Ms. Vale.", [:as_typed])
  == "I met a Benefits Office friend of yours."

expect to_vale("A judge made Mr. Lee guardian of Ms. Vale.")
  == "A judge made Mr. Lee guardian of you."

test "the agency is your office after at" {
  text = "A clerk at the Benefits Office has lost the form."
  expect told(:agency, text) == "A clerk at your office has lost the form."
  expect told(each(:constituent, :legislator), text) == text
}

test "a possessive and the other readers stay as they were after at" {
  text = "Ms. Vale wrote at the Benefits Office's request. Mr. Lee shouted at Ms. Vale."
  expect told(:agency, text) == "Ms. Vale wrote at your request. Mr. Lee shouted at Ms. Vale."
  expect to_vale(text) == "You wrote at the Benefits Office's request. Mr. Lee shouted at you."
}

test "your office is the agency's name after at, in its own letter alone" (
  named: Reader,
  reader: Reader,
) {
  start = sim.one_of(["I have an appointment", "A clerk", "So"])
  preposition = each("at", "AT", "to", "from")
  end = sim.one_of([".", " has it.", " today, I waited.", " and the bank."])
  name = everyone()[named.id].name
  is_place = named is :agency and preposition is "at" | "AT"
  you: Text = if reader != named { name } else if is_place { "your office" } else { "you" }

  expect told(reader, "{start} {preposition} {name}{end}") == "{start} {preposition} {you}{end}"
}

test "a verb agrees with your office, or with you, whichever it goes with" {
  (name, is_plural, s, has) =
    each(("the Housing Office", false, "s", "has"), ("Social Services", true, "", "have"))
  (text, retold) = each(
    ("I was at {name}, which {has} moved.", "I was at your office, which has moved."),
    (
      "I shouted at {name}, who owe{s} rent and {has} moved.",
      "I shouted at your office, who owes rent and has moved.",
    ),
    (
      "So {name} say{s} I was at {name} and {has} proof.",
      "So you say I was at your office and have proof.",
    ),
  )
  var sample = case_of(text)
  sample.people[office] = Person { ..person(name, "it"), is_plural }
  samples.correct_doubts(edit sample, :verb_of(office))
  expect letter.write(sample, :agency).contains(retold)
  expect letter.write(sample, :legislator).contains(text)
}

// The letter to someone with this name, once each question is answered with its first choice.
fn to_renamed(name: Str, pronouns: Str, reader: Reader, text: Str) -> Text {
  var sample = case_of(text)
  sample.people[reader.id] = person(name, pronouns)
  samples.body_of(samples.answer_all(sample, samples.first_choice), reader)
}

test "a title or a first name goes with the rest of the name" {
  (listed, typed) = each(
    ("Maria Ortiz", "Sen. Maria Ortiz"),
    ("Maria Ortiz", "Congresswoman Maria Ortiz"),
    ("Maria Ortiz", "Maria L. Ortiz"),
    ("Senator Ortiz", "State Senator Ortiz"),
    ("Senator Ortiz", "U.S. Senator Ortiz"),
    ("Senator Ortiz", "Maria Ortiz"),
  )
  expect to_renamed(listed, "she", :legislator, "{typed} has written.") == "You have written."
}

test "no part of a longer name is left beside you" (seed: u8) {
  given = chars.capitalize(invented_word(seed))
  title = each("", "Ms. ", "Mx ", "Dr. ", "Miss ", "Rep. ", "State Senator ", "Councilwoman ")
  (listed, typed) = each(
    ("{given} Hill", "{given} Hill"),
    ("{given} Hill", "{given} Q. Hill"),
    ("{given} Hill", "{given} Ann Hill"),
    ("Ms. Hill", "{given} Hill"),
  )
  (before, you) =
    sim.one_of([("", "You"), ("Today ", "you"), ("On Monday ", "you"), ("I hear ", "you")])
  expect to_renamed(listed, "she", :constituent, "{before}{title}{typed} has left.")
    == "{before}{you} have left."
}

test "an unknown title is asked about, and no other word is taken into a name" (seed: u8) {
  other = chars.capitalize(invented_word(seed))
  var sample = case_of("I wrote to {other} Jo Hill.")
  sample.people[vale] = person("Jo Hill", "she")
  expect letter.write(sample, :constituent).starts_with("DRAFT")

  before = each("Call", "Evicting", "Thankfully", "In May", "With", "I told Mr. Lee")
  name = each("Hill", "Jo Hill")
  expect to_renamed("Jo Hill", "she", :constituent, "{before} {name}.") == "{before} you."
  expect to_vale("In {other} Ms. Vale has a flat.") == "In {other} you have a flat."
}

test "a pasted name is known with the other kind of apostrophe or accent" {
  (listed, typed) = each(
    ("Ms. O'Brien", "Ms. O’Brien"),
    ("Ms. Núñez", "Ms. Nu\u{301}n\u{303}ez"),
    ("Ms. Vale", "Ms. VALE"),
  )
  expect to_renamed(listed, "she", :constituent, "{typed} has left.") == "You have left."
}

fn written_as(name: Str, way: Int) -> Text {
  match way {
    0 => name
    1 => name.replace("'", "’")
    2 => unicode.nfd(name)
    else => unicode.nfd(name).replace("'", "’")
  }
}

test "however a name is listed, it's known however it's written, and renamed" {
  listed = written_as("Zoé O'Núñez", each(0..4))
  typed = written_as(
    each("Zoé O'Núñez", "ZOÉ O'NÚÑEZ", "Ms. O'Núñez", "Zoé O'NÚÑEZ", "O'NÚÑEZ"),
    each(0..4),
  )
  expect to_renamed(listed, "she", :constituent, "{typed} has left.") == "You have left."

  var sample = case_of("{written_as("Zoé O'Núñez", Sim.below(4))} has left.")
  sample.people[vale] = person(listed, "she")
  people_edits.update(edit sample, vale, person("Jo Hill", "she"))
  expect sample.account.text == "Jo Hill has left."
}

test "a name that describes a thing is asked about, whatever its pronouns" {
  var sample = case_of("I called the Benefits Office hotline.")
  sample.people[office] = person("the Benefits Office", "they")
  expect letter.write(sample, :agency).starts_with("DRAFT")
  expect to_vale("I opened the Ms. Vale case.", [:person_as(vale, :determiner)])
    == "I opened your case."
}

test "the word it may mean the agency, whatever its pronouns" {
  var sample = case_of("I called the Benefits Office. It has not replied.")
  sample.people[office] = person("the Benefits Office", "they")
  expect letter.write(sample, :agency).starts_with("DRAFT")
}

test "an agency is asked about in the same places, whichever pronouns it has" (seed: u8) {
  noun = invented_word(seed)
  (text, word, answer, retold) = each(
    (
      "I tried the Benefits Office {noun}.",
      "the Benefits Office",
      Answer.person_as(office, :determiner),
      "I tried your {noun}.",
    ),
    (
      "I tried the Office {noun}.",
      "the Office",
      Answer.person_as(office, :determiner),
      "I tried your {noun}.",
    ),
    (
      "The Benefits Office wrote. It is slow.",
      "It",
      Answer.person(office),
      "You wrote. You are slow.",
    ),
    (
      "The Benefits Office wrote. They are slow.",
      "They",
      Answer.person(office),
      "You wrote. You are slow.",
    ),
  )
  var sample = case_of(text)
  sample.people[office] = person("the Benefits Office", each("it", "they", "it/they", "name"))
  _ = samples.answer_next(edit sample, (doubt, _) => {
    expect doubt.text == word
    answer
  })

  expect letter.write(sample, :agency)
    .starts_with("Re: Ms. Vale\n\nDear Benefits Office,\n\n{retold}\n")
}

expect to_vale("Update:\nMs. Vale has left.\n1) Ms. Vale is ill.")
  == "Update:\nYou have left.\n1) You are ill."

expect to_renamed("Jo Hill", "e/em/eir/eirs/emself", :constituent, "Jo Hill called. E has left.")
  == "You called. You have left."

test "you has a capital just where it begins a sentence or an item" {
  (before, you) = each(
    ("", "You"),
    ("I called. ", "You"),
    ("I called.\n", "You"),
    ("Facts\n\n", "You"),
    ("Facts:\n", "You"),
    ("Facts\n- ", "You"),
    ("I called.\n2) ", "You"),
    ("I called.\n2. ", "You"),
    ("Facts:\n1) ", "You"),
    ("I called. (", "You"),
    ("One fact: ", "you"),
    ("I think\n", "you"),
    ("Later (May 2) ", "you"),
  )
  expect to_vale("{before}Ms. Vale has left.") == "{before}{you} have left."
}

test "a pronoun of any length passes on just its own capital" {
  (set, subject) = each(("e/em/eir/eirs/emself", "E"), ("he", "He"), ("she", "She"))
  expect to_renamed("Jo Hill", set, :constituent, "Jo Hill called. {subject} has left.")
    == "You called. You have left."
}

test "a word before a whole name, or before a title, is never lost with it" (seed: u8) {
  place = chars.capitalize(invented_word(seed))
  (listed, typed) = each(
    ("Senator Ortiz", "Senator Ortiz"),
    ("Maria Ortiz", "Maria Ortiz"),
    ("Maria Ortiz", "Senator Ortiz"),
    ("Maria Ortiz", "Sen. Maria Ortiz"),
  )
  expect to_renamed(listed, "she", :legislator, "In {place} {typed} has an aide.")
    == "In {place} you have an aide."
}
