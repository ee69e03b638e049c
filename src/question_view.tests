import ./driver { Driver, ctrl, down, escape, left }
import ./panes
import ./samples

test "a question is shown, but typing never answers it" {
  var user = Driver.new("Senator Ortiz met Ms. Vale. She has ")
  user.press("1 son.\r")
  expect user.shows("Who is “She”?") and user.shows("DRAFT: 1 question to answer")
  expect user.letter() == "Senator Ortiz met you. She has 1 son."
}

test "questions are asked one after another, until none is left" {
  var user = Driver.new("Senator Ortiz met Ms. Vale. She's paid.")
  user.press(ctrl('a'))
  expect user.shows("1  Ms. Vale") and user.shows("2  Senator Ortiz")
  expect ui.highlighted_text(user.frame()) == "Constituent\nShe\n1  Ms. Vale"
  user.press("1")
  expect user.shows("What does “'s” mean here?")
  user.press("{down}\r")
  expect user.letter() == "Senator Ortiz met you. You've paid."
  expect user.shows("no questions left") and not user.shows("DRAFT")
  user.press(" 1")
  expect user.account().ends_with("paid. 1") and not user.shows("no questions left")
}

test "a question can be put off, and other keys don't reach the account meanwhile" {
  var user = Driver.new("She left.")
  user.press("{ctrl('a')}x{escape}")
  expect user.account() == "She left." and user.shows("Ctrl-A to answer")
}

test "a word that the editor attached can be given to someone else" {
  var user = Driver.new("Ms. Vale read her speech")
  user.press("{left.repeat(8)}{ctrl('f')}")
  expect user.shows("6  Senator Ortiz, as in “your form”")
  user.press("6\t\t")
  expect user.letter() == "Ms. Vale read your speech"
}

test "a quotation can't be given a meaning" {
  var user = Driver.new(`I said "she left"`)
  user.press(ctrl('f'))
  expect user.app.mode is :typing and user.shows("outside any quotation")
}

test "a quotation's end is asked about on the screen" {
  var user = Driver.new("Ms. Vale wrote 'I went to the kids' school")
  expect user.shows("Does the quotation end at the kids'?") and user.shows("DRAFT")
  user.press(ctrl('a'))
  expect user.shows("1  Yes. If not, press Esc")
  user.press("1")
  expect not user.shows("DRAFT")
}

test "the editor asks whether an unlisted name is a person, and then who the pronoun is" {
  text = "Ms. Vale rents from Joan Baker. She has not returned the deposit."
  var user = Driver.new(text, samples.housing_people())
  expect user.letter() == "You rent from Joan Baker. She has not returned the deposit."
  expect user.shows("DRAFT: 1 question to answer") and user.shows("Is “Joan Baker” a person?")
  user.press(ctrl('a'))
  expect ui.highlighted_text(user.frame()).starts_with("Constituent\nJoan Baker\n1  Yes")
  user.press("1")
  expect user.shows("Who is “She”?") and user.shows("5  None of these")
  user.press("5")
  expect user.letter() == "You rent from Joan Baker. She has not returned the deposit."
  expect not user.shows("DRAFT")
}

test "the answer about a name can be undone, or changed from any of its words" {
  var user = Driver.new("Ms. Vale rents from Joan Baker. She left.")
  user.press("{ctrl('a')}2")
  expect user.letter() == "You rent from Joan Baker. You left."
  user.press(ctrl('z'))
  expect user.letter() == "You rent from Joan Baker. She left." and user.shows("DRAFT")
  user.press("{ctrl('y')}{left.repeat(each(12, 19))}{ctrl('f')}")
  expect user.shows("Is “Joan Baker” a person?") and not user.shows("DRAFT")
  user.press("1")
  expect user.shows("Who is “She”?") and user.shows("DRAFT")
  user.press("{ctrl('f')}2")
  expect user.letter() == "You rent from Joan Baker. You left." and not user.shows("DRAFT")
}

test "a name that was taken for a person can be said not to be one" {
  var user = Driver.new("Ms. Vale called Medicaid. She left.")
  user.press("{left.repeat(12)}{ctrl('f')}2")
  expect user.letter() == "You called Medicaid. You left." and not user.shows("DRAFT")
}

test "part of a listed name that's somebody else's keeps its other choices" {
  var user = Driver.new("Ms. Vale rents from Joan Lee. She left.", samples.housing_people())
  user.press("{ctrl('a')}22{left.repeat(12)}{ctrl('f')}")
  expect user.letter() == "You rent from Joan Lee. You left."
  expect user.shows("4  Mr. Lee") and user.shows("5  A person who isn't listed")
  user.press("5")
  expect user.shows("Who is “She”?")
}

test "a verb with a capital can still be corrected as a verb" {
  var user = Driver.new("Ms. Vale Has")
  expect user.letter() == "You Have"
  user.press(ctrl('f'))
  expect user.shows("Whose verb is “Has”?")
}

test "an unlisted name is on yellow, along with the pronoun that waits" {
  var user = Driver.new("Ms. Vale rents from Joan Baker. She left.")
  runs = user.frame().runs()[2].filter(run => run.style.background == panes.doubt_style.background)
  expect runs.map(run => run.text) == ["Joan Baker", "She"]
}

test "a question in a passage is asked whichever letter is showing" {
  var user = Driver.new("Ms. Vale called. [[agency: Ms. Vale met Senator Ortiz and she left.]]")
  tabs = each(0..3)
  user.press("\t".repeat(tabs))
  expect user.shows("DRAFT: 1 question to answer") == (tabs == 1)
  user.press(ctrl('a'))
  expect user.shows("Who is “she”?") and user.shows("1  Ms. Vale")
}
