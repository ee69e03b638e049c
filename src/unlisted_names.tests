import ./people_edits
import ./samples { asked, case_of, to_vale, vale }

fn yes(key: Str) -> Answer { :about_name(key, true) }
fn no(key: Str) -> Answer { :about_name(key, false) }

test "each name is asked about in turn, until one is a person" {
  text = "Ms. Vale drove from Dayton to Joan Baker and Akron. She left."
  expect asked(text) == "Dayton?"
  expect asked(text, [no("dayton")]) == "Joan Baker?"
  expect asked(text, [no("dayton"), yes("joan baker")]) == "She"
  expect asked(text, [no("dayton"), no("joan baker"), no("akron")]) == ""
}

test "a name isn't asked about if it makes no difference to any question" {
  expect asked("Ms. Vale told Senator Ortiz about Joan Baker. She left.") == "She"
  expect asked(
    each(
      "Ms. Vale sent her form to Joan Baker.",
      "Ms. Vale rents from Joan Baker. Ms. Vale lost her key.",
      "Ms. Vale rents from Joan Baker. It is cold.",
      "At Walmart Ms. Vale hurt herself.",
    )
  ) == ""
}

test "a name that begins a sentence is whole, and leaves out an ordinary first word" {
  expect asked("{each("", "Today ", "From ", "- ")}Joan Baker rents to Ms. Vale. She left.")
    == "Joan Baker?"
}

test "one answer holds wherever the name is, and however it's written" {
  later = each(
    "Ms. Vale owes Zoë O'Neil.",
    "Ms. Vale owes Zoe\u{308}\nO’Neil.",
    "Ms. Vale called Zoë O'Neil.",
    "Ms. Vale confides in Zoë O'Neil.",
    "Zoë O'Neil rents to Ms. Vale.",
    "Sometime Zoë O'Neil rents to Ms. Vale.",
  )
  text = "Ms. Vale rents from Zoë O'Neil. She left.\n\n{later} She left."
  expect asked(text, [yes("zoë o'neil")]) == "She, She"
  expect asked(text, [no("zoë o'neil")]) == ""
}

test "the answer outlasts the words that it was asked about" {
  first = "Ms. Vale likes Dayton, and she stays. "
  var sample = case_of("{first}Ms. Vale left Dayton, and she is sad.", [no("dayton")])
  sample.account.replace(0, first.size, "")
  expect samples.body_of(sample, :constituent) == "You left Dayton, and you are sad."
}

test "part of a listed name may be a person, once it's said to be somebody else's" {
  expect asked("Ms. Vale rents from Joan Lee. She left.", [:as_typed]) == "Joan Lee?"
  expect asked("Ms. Vale rents from Sam Hill. She left.", [:as_typed]) == "Sam Hill?"
}

test "a pronoun that waits isn't settled by a change of pronouns" {
  var sample = case_of("Ms. Vale rents from Joan Baker. She left.")
  people_edits.update(edit sample, vale, samples.person("Ms. Vale", "she/they"))
  expect samples.body_of(sample, :constituent) == "You rent from Joan Baker. She left."
}

test "someone's pronoun isn't a name" {
  expect to_vale("Ms. Vale met Alex Roe: Xe said that she won.")
    == "You met Alex Roe: Xe said that you won."
}

test "a name that was never asked about forces a name, until it's said not to be a person" {
  text = "Ms. Vale told Senator Ortiz about Joan Baker and she left."
  var sample = case_of(text, [:person(vale)])
  expect samples.doubts(sample).is_empty()
  expect samples.body_of(sample, :legislator)
    == "Ms. Vale told you about Joan Baker and Ms. Vale left."
  sample.account.unlisted_names["joan baker"] = false
  expect samples.body_of(sample, :legislator) == "Ms. Vale told you about Joan Baker and she left."
}

test "an unlisted name forces no name on a pronoun that can't mean it" {
  text = each("At Walmart Ms. Vale hurt herself.", "Ms. Vale sent her form to Joan Baker.")
  expect samples.told(:agency, text) == text
}
