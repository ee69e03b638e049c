import ./case { Case }
import ./driver { Driver, ctrl, down, escape }
import ./samples

test "a new case starts with its people" {
  var user = Driver { ..Driver.new(""), app: App.new(Case.blank()) }
  user.press("\r{ctrl('u')}Mx. Vale\rthey\r")
  expect user.shows("Constituent  Mx. Vale (they/them)")
  user.press("sJo Park\nCaseworker\r{escape}")
  user.press("Mx. Vale says they are well.")
  expect user.letter() == "You say you are well."
  expect user.app.editor.case.signature == "Jo Park\nCaseworker" and user.shows("Caseworker")
}

test "a new name and new pronouns reach the letters, but not a quotation" {
  var user = Driver.new(`Ms. Vale says she is ill. I read "Ms. Vale lost her card."`)
  user.press("\t{ctrl('p')}\r{ctrl('u')}Mx. Vale\r{ctrl('u')}they\r")
  expect user.letter() == `Mx. Vale says they are ill. I read "Ms. Vale lost her card."`
}

test "a form with a mistake stays open, and canceling it changes nothing" {
  var user = Driver.new("Ms. Vale called.")
  before = user.app.editor.case
  user.press("{ctrl('p')}aDr. Fox\rey\r")
  expect user.shows("all five forms") and user.shows("Dr. Fox")
  user.press(escape)
  expect user.app.mode is :listing_people and user.app.editor.case == before
}

test "a name can be plural" {
  var user = Driver.new("The Foxes have lost their home.")
  user.press("{ctrl('p')}athe Foxes\t\t \r")
  expect user.app.editor.case.people.last() is some(added) and added.is_plural
}

test "anyone but a reader can be removed" {
  var user = Driver.new("")
  user.press("{ctrl('p')}\x1b[3~")
  expect user.shows("not removed") and user.shows("Mr. Lee")
  user.press("{down.repeat(3)}\x1b[3~")
  expect not user.shows("Mr. Lee")
}

test "corrected pronouns bring a question, and its first choice is that person" {
  var user = Driver.new("Sam Reed has no heat. They are cold.", samples.reeds_people("she"))
  user.press("{ctrl('p')}\r\r{ctrl('u')}they\r")
  user.press(escape)
  expect user.shows("DRAFT: 1 question to answer")
  user.press(ctrl('a'))
  expect user.shows("Who is “They”?") and user.shows("1  Sam Reed")
  user.press("1")
  expect user.letter() == "You have no heat. You are cold." and not user.shows("DRAFT")
}
