import ./letter
import ./samples { case_of, lee, office, person, reeds_people, sam, vale }

fn Case.told(self, reader: Reader) -> Text { letter.join(letter.body(@read(), @people, reader)) }

test "a new name goes everywhere but into quotations" {
  var sample = case_of(`Ms. Vale's notice from the Benefits Office says "Ms. Vale is late."`)
  sample.update_person(vale, person("Dana", "she"))
  sample.update_person(office, person("Medicaid", "it"))
  expect sample.account.text == `Dana's notice from Medicaid says "Ms. Vale is late."`
  expect sample.told(:constituent) == `Your notice from Medicaid says "Ms. Vale is late."`
}

test "new pronouns apply to what's already typed" {
  var sample =
    case_of("Senator Ortiz wrote.\n\nMs. Vale called. She has lost her card and needs it.")
  sample.update_person(vale, person("Mx. Vale", "they"))
  expect sample.told(:agency)
    == "Senator Ortiz wrote.\n\nMx. Vale called. They have lost their card and need it."
}

test "a pronoun whose ending is in question doesn't pass to someone else" {
  var sample = case_of("Senator Ortiz wrote.\n\nMs. Vale called. She's gone.")
  sample.update_person(vale, person("Mx. Vale", "they"))
  sample.account.mark(samples.doubts(sample)[0].marked(:short_for_has))
  expect sample.told(:legislator) == "You wrote.\n\nMx. Vale called. They've gone."
}

test "removing someone keeps the answers about everyone else" {
  var sample = case_of("Mr. Lee lost his card.\n\nShe has it.", [:person(sam)])
  sample.remove_person(lee)
  expect sample.told(:agency) == "Mr. Lee lost his card.\n\nThey have it."
}

test "a name that's broken across lines is renamed too" {
  var sample = case_of("I met Ms.\nVale.")
  sample.update_person(vale, person("Ms. Hill", "she"))
  expect sample.account.text == "I met Ms. Hill."
}

test "a short name that was said to be theirs still is after a rename" {
  var sample = case_of("Senator Ortiz wrote.\n\nVale has sent her form.", [:person(vale)])
  sample.update_person(vale, person("Ms. Hill", "she"))
  expect sample.told(:constituent) == "Senator Ortiz wrote.\n\nYou have sent your form."
  expect sample.told(:legislator) == "You wrote.\n\nMs. Hill has sent her form."
}

test "renaming someone changes nothing that they're told, and leaves no old name" {
  typed = each("Dana Vale", "DANA VALE", "dana vale", "Dana", "Vale", "Ms. Vale", "Dr. Dana Vale")
  name = each("Dana Hill", "Jo Vale", "Ms. Hill", "Jo")
  var sample = case_of("Senator Ortiz wrote.\n\nToday {typed} has sent her form.")
  sample.people[vale] = person("Dana Vale", "she")
  if samples.doubts(sample).first() is some(word) {
    sample.account.mark(word.marked(:person(vale)))
  }

  sample.update_person(vale, person(name, "she"))

  expect sample.told(:constituent) == "Senator Ortiz wrote.\n\nToday you have sent your form."
  expect samples.doubts(sample).is_empty()
  for part in ["dana", "vale"] {
    is_kept = name.lower_ascii().contains(part)
    expect is_kept or not sample.told(:agency).lower_ascii().contains(part)
  }
}

test "renaming someone leaves a name that was said to be somebody else's" {
  var sample = case_of("I met Ms. Vale.")
  sample.account.mark(sample.read().sentences[0][2].marked(each(:person(lee), :person(sam))))
  sample.update_person(vale, person("Ms. Hill", "she"))
  expect sample.account.text == "I met Ms. Vale."
}

test "a whole name after a title is renamed before it's been asked about" {
  var sample = case_of("I met Dr. Sam Jones.")
  sample.update_person(sam, person("Sam Hill", "they"))
  expect sample.account.text == "I met Sam Hill."
}

fn Case.reopened(self) -> Case { json.decode_strict<Case>(json.encode(self)) }

fn Case.restate(edit self, id: PersonId, pronouns: Str) {
  @update_person(id, Person { ..@people[id], pronouns: person("Jo", pronouns).pronouns })
}

test "new pronouns don't take someone else's words" {
  var sample = case_of("Sam Reed called Mr. Lee. She said he would come.", [], reeds_people("she"))
  sample.restate(vale, "he")
  if each(false, true) { sample = sample.reopened() }
  expect samples.doubts(sample).is_empty()
  expect sample.told(:constituent) == "You called Mr. Lee. You said he would come."
  expect sample.told(:agency) == "Sam Reed called Mr. Lee. Sam Reed said Mr. Lee would come."
}

test "nor do they answer a question" {
  var sample = case_of("Sam Reed met Senator Ortiz and she left.", [], reeds_people("she"))
  sample.restate(vale, "they")
  if each(false, true) { sample = sample.reopened() }
  for reader in Reader.all {
    expect letter.write(sample, reader).starts_with("DRAFT: 1 question to answer\n")
  }

  sample.account.mark(samples.doubts(sample)[0].marked(:person(vale)))
  expect sample.told(:legislator) == "Sam Reed met you and they left."
}
