import system { FakeDisk }
import ./samples { case_of, vale }

with Fs, Disk, FileInfo, FileControl = FakeDisk.new()

fn first() -> Case {
  Case { ..case_of("Senator Ortiz met Ms. Vale. She is ill.", [:person(vale)]), signature: "Jo" }
}

fn second() -> Case { case_of("Ms. Vale is better.") }

fn opened() -> Case? {
  var visit = Visit {}
  load(".", edit visit)
}

test "each reader gets a file of their own, and the case is read back with its answers" {
  var visit = Visit {}
  expect opened() is none
  expect save(".", first(), none, edit visit).is_empty()
  expect io.read_text("constituent.txt")
    == "Dear Ms. Vale,\n\nSenator Ortiz met you. You are ill.\n\nSincerely,\nJo\n"
  expect io.read_text("agency.txt")
    .contains("Dear Benefits Office,\n\nSenator Ortiz met Ms. Vale. She is ill.")
  expect io.read_text("legislator.txt")
    .contains("Dear Senator Ortiz,\n\nYou met Ms. Vale. She is ill.")
  expect opened() == first() and differing_letters(".", first()).is_empty()
  expect save(".", second(), first(), edit visit).is_empty()
}

test "a letter that was edited by hand is never lost" {
  var visit = Visit {}
  _ = save(".", first(), none, edit visit)
  for number in 1..=2 {
    io.save("agency.txt", "edit {number}")
    expect differing_letters(".", first()) == ["agency.txt"]
    expect save(".", first(), first(), edit visit) == ["agency-old-{number}.txt"]
  }

  expect io.read_text("agency-old-1.txt") == "edit 1"
    and io.read_text("agency-old-2.txt") == "edit 2"
}

test "a power cut during a save loses nothing that was saved before" {
  var visit = Visit {}
  _ = save(".", first(), none, edit visit)
  io.save("agency.txt", "edited")
  Disk.power_loss_after = each(0..30)
  is_saved = {
    _ = save(".", second(), first(), edit visit)
    true
  } catch _ {
    false
  }

  Disk.restart(each(0..4))

  found = opened() else panic("the case is gone")
  expect found == second() or (found == first() and not is_saved)
  expect io.read_text("agency.txt") == "edited" or io.read_text("agency-old-1.txt") == "edited"
  expect [first(), second()].any(
    case => io.read_text("constituent.txt") == letter.write(case, :constituent)
  )
  if is_saved { expect differing_letters(".", found).is_empty() }
}

test "a case with the earlier pronouns of someone who isn't in it is refused" {
  restated = `"restatements":[{"person":99,"earlier":[],"words":[]}]`
  io.save("case.json", json.encode(first()).replace(`"restatements":[]`, restated))
  expect opened() fails json.Error { .. }
}

test "a damaged case is refused" {
  good = json.encode(first())
  io.save("case.json", each(good[..40], good.replace(`"person":0`, `"person":99`), `{"people":[]}`))
  expect opened() fails json.Error { .. }
}

// As the first version of the program wrote it.
const earlier_case = [
  `{"people":[{"name":"Ms. Vale","pronouns":[{"subject":"she","object":"her","determiner":"her",`,
  `"possessive":"hers","reflexive":"herself"}],"is_plural":false},`,
  `{"name":"the Housing Office","pronouns":[],"is_plural":false},`,
  `{"name":"Senator Ortiz","pronouns":[],"is_plural":false}],`,
  `"account":{"text":"Ms. Vale says the form is lost and wants a copy. She says the furnace is `,
  `broken and needs repair. A clerk at the Office knows. She has a car that stalls and is old.",`,
  `"marks":[{"start":35,"end":40,"answer":{"verb_of":0}},{"start":84,"end":89,"answer":"as_typed"},`,
  `{"start":109,"end":119,"answer":{"person":1}},{"start":127,"end":130,"answer":{"person":0}}]},`,
  `"signature":""}`,
].join("")

test "an earlier case keeps its answers, and is a draft if it has a new question" {
  io.save("case.json", earlier_case)
  found = opened() else panic("it's there")
  for reader in Reader.all {
    expect letter.write(found, reader).starts_with("DRAFT: 1 question to answer\n")
  }

  expect letter.write(found, :constituent).contains(
    "You say the form is lost and want a copy. You say the furnace is broken and needs repair."
  )
  expect letter.write(found, :constituent).contains("You have a car that stalls and is old.")
  expect letter.write(found, :agency).contains("A clerk at your office knows.")
}

test "an earlier case keeps its answers where a name follows other words, or a verb a phrase" {
  account = [
    `"account":{"text":"Records show Ms. Vale is current and has proof. Ms. Vale applied and so far `,
    `has no answer. Ms. Vale called and in June was denied.",`,
    `"marks":[{"start":22,"end":24,"answer":{"verb_of":0}},{"start":76,"end":79,"answer":{"verb_of":0}},`,
    `{"start":119,"end":122,"answer":"as_typed"}]},"signature":""}`,
  ].join("")
  (people, _) = earlier_case.cut_text(`"account"`)
  io.save("case.json", people + account)
  written = letter.write(opened() else panic("it's there"), :constituent)

  expect written.starts_with("DRAFT: 1 question to answer\n")
  expect written.contains("Records show you are current and has proof.")
  expect written.contains(
    "You applied and so far have no answer. You called and in June was denied."
  )
}

test "an earlier case keeps its answers near an unlisted name, and gains the one about that" {
  account = [
    `"account":{"text":"Ms. Vale rents from Joan Baker. She is ill. Ms. Vale owes Joan Baker. She is rude.",`,
    `"marks":[{"start":32,"end":35,"answer":{"person_as":[0,"subject"]}}]},"signature":""}`,
  ].join("")
  (people, _) = earlier_case.cut_text(`"account"`)
  io.save("case.json", people + account)
  var visit = Visit {}
  var found = load(".", edit visit) else panic("it's there")
  expect samples.body_of(found, :constituent)
    == "You rent from Joan Baker. You are ill. You owe Joan Baker. She is rude."
  expect letter.write(found, :agency).starts_with("DRAFT: 1 question to answer\n")

  found.account.unlisted_names["joan baker"] = true
  _ = save(".", found, none, edit visit)
  expect opened() == found
}

fn is_in_a_file(contents: Str) -> Bool {
  ["case.json", "case-old-1.json"].any(name => Fs.files.get(name) == some(copy contents.bytes))
}

test "another copy's case outlasts a save that's cut short anywhere" {
  var visit = Visit {}
  _ = save(".", first(), none, edit visit)
  io.save("case.json", "theirs")
  has_power_cut = each(false, true)
  changes = each(0..16)
  if has_power_cut { Disk.power_loss_after = changes } else { Fs.failing_changes = [changes] }
  _ = save(".", second(), first(), edit visit) catch _ { List<Text>() }
  if has_power_cut { Disk.restart(each(0..4)) }
  expect is_in_a_file("theirs")
}

test "if the copy can't be made, the save fails and case.json is untouched" {
  var visit = Visit {}
  io.save("case.json", "theirs")
  Fs.denied = ["case-old-1.json"]
  expect save(".", first(), none, edit visit) fails io.Error { .. }
  expect io.read_text("case.json") == "theirs" and not io.exists("agency.txt")
}
