import ./case { Case }
import ./driver { Driver, ctrl, down, escape }
import ./letter
import ./samples

test "a new case starts with its people" {
  var user = Driver { ..Driver.new(""), app: App.new(Case.blank()) }
  user.press("\r{ctrl('u')}Mx. Vale\rthey\r")
  expect user.shows("Constituent  Mx. Vale (they/them)")
  user.press("sJo Park\nCaseworker\r{escape}")
  user.press("Mx. Vale says they are well.")
  expect user.letter() == "You say you are well."
  expect user.app.editor.case.signature == "Jo Park\nCaseworker" and user.shows("Caseworker")
}

test "a new name and new pronouns reach the letters, but not a quotation" {
  var user = Driver.new(`Ms. Vale says she is ill. I read "Ms. Vale lost her card."`)
  user.press("\t{ctrl('p')}\r{ctrl('u')}Mx. Vale\r{ctrl('u')}they\r")
  expect user.letter() == `Mx. Vale says they are ill. I read "Ms. Vale lost her card."`
}

test "a form with a mistake stays open, and canceling it changes nothing" {
  var user = Driver.new("Ms. Vale called.")
  before = user.app.editor.case
  user.press("{ctrl('p')}aDr. Fox\rey\r")
  expect user.shows("all five forms") and user.shows("Dr. Fox")
  user.press(escape)
  expect user.app.mode is :listing_people and user.app.editor.case == before
}

test "a name can be plural" {
  var user = Driver.new("The Foxes have lost their home.")
  user.press("{ctrl('p')}athe Foxes\t\t \r")
  expect user.app.editor.case.people.last() is some(added) and added.is_plural
}

test "anyone but a reader can be removed" {
  var user = Driver.new("")
  user.press("{ctrl('p')}\x1b[3~")
  expect user.shows("not removed") and user.shows("Mr. Lee")
  user.press("{down.repeat(3)}\x1b[3~")
  expect not user.shows("Mr. Lee")
}

test "corrected pronouns bring a question, and its first choice is that person" {
  var user =
    Driver.new("Sam Reed has no heat. They are cold.", samples.housing_people("Sam Reed", "she"))
  user.press("{ctrl('p')}\r\r{ctrl('u')}they\r")
  user.press(escape)
  expect user.shows("DRAFT: 1 question to answer")
  user.press(ctrl('a'))
  expect user.shows("Who is “They”?") and user.shows("1  Sam Reed")
  user.press("1")
  expect user.letter() == "You have no heat. You are cold." and not user.shows("DRAFT")
}

// Opens the constituent's form, and types over the name and the pronouns.
fn Driver.edit_constituent(edit self, name: Str, pronouns: Str) {
  @press("{ctrl('p')}\r{ctrl('u')}{name}\r{ctrl('u')}{pronouns}\r")
  @press(escape)
}

// The three whole letters, which have to be the same after a save and a reopening.
fn Driver.letters(self) -> List<Text> {
  written = Reader.all.map(reader => letter.write(@app.editor.case, reader))
  opened = samples.reopened(@app.editor.case)
  expect Reader.all.map(reader => letter.write(opened, reader)) == written
  written
}

// Whether the letters are finished, and have just these bodies.
fn Driver.has_finished(self, bodies: [Str]) -> Bool {
  letters = @letters()
  Reader.all.all(
    reader => not letters[reader.id].starts_with("DRAFT")
      and letters[reader.id].contains(",\n\n{bodies[reader.id]}\n\nSincerely,")
  )
}

const one_question = "DRAFT: 1 question to answer\n"

test "undo takes back a change of pronouns with its question, and redo brings both again" {
  var user =
    Driver.new("Sam Reed has no heat. They are cold.", samples.housing_people("Sam Reed", "she"))
  user.edit_constituent("Sam Reed", "they")
  expect user.letters().all(text => text.starts_with(one_question))
  user.press(ctrl('z'))
  expect people.show_pronouns(user.app.editor.case.people[samples.vale].pronouns) == "she/her"
  expect not user.letters().any(text => text.starts_with("DRAFT"))
  user.press(ctrl('y'))
  expect user.letters().all(text => text.starts_with(one_question))
}

test "a question that new pronouns bring in a passage makes a draft for its reader alone" {
  text = "Sam Reed has no heat. [[agency: They are cold.]]"
  var user = Driver.new(text, samples.housing_people("Sam Reed", "she"))
  user.edit_constituent("Sam Reed", "they")
  letters = user.letters()
  expect letters[0] == "Dear Sam Reed,\n\nYou have no heat.\n\nSincerely,\n\n"
  expect letters[1].starts_with(one_question) and not letters[2].starts_with("DRAFT")
  user.press("{ctrl('a')}1")
  expect user.has_finished([
    "You have no heat.",
    "Sam Reed has no heat. They are cold.",
    "Sam Reed has no heat.",
  ])
}

test "words keep their earlier pronouns when Ctrl-R puts them in a passage" {
  text = "Sam Reed called Mr. Lee. She said he would come."
  var user = Driver.new(text, samples.housing_people("Sam Reed", "she"))
  user.edit_constituent("Sam Reed", "he")
  user.press("{ctrl('r')}3\r")
  expect user.has_finished([
    "You called Mr. Lee. You said he would come.",
    "Sam Reed called Mr. Lee. Sam Reed said Mr. Lee would come.",
    "Sam Reed called Mr. Lee.",
  ])
}

test "words keep their earlier pronouns when a longer name moves them" {
  text = "Sam Reed called Mr. Lee. She said he would come."
  var user = Driver.new(text, samples.housing_people("Sam Reed", "she"))
  user.edit_constituent("Sam Reed", "he")
  user.edit_constituent("Samuel Reed-Hill", "he")
  others = "Samuel Reed-Hill called Mr. Lee. Samuel Reed-Hill said Mr. Lee would come."
  expect user.has_finished(["You called Mr. Lee. You said he would come.", others, others])
}

test "a new name reaches the Re: line, and a passage's number stays with its reader" {
  text = "Ms. Vale called. [[agency: Ms. Vale has claim number 4471.]]"
  var user = Driver.new(text, samples.housing_people())
  user.edit_constituent("Ms. Hill", "she")
  expect user.letters().map(each => copy each.cut_text("Dear ").0)
    == ["", "Re: Ms. Hill, claim number 4471\n\n", "Re: Ms. Hill\n\n"]
}
