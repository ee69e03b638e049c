import ./driver { Driver, down, escape }
import ./samples { everyone, lee, office, sam }

expect matching("", everyone()).size == everyone().size
expect matching("JON", everyone()) == [sam]
expect matching("agen", everyone()) == [office]
expect matching("mr. l", everyone()) == [lee]

test "people are tagged while typing" {
  var user = Driver.new("")
  user.press("@ben\r owes @\r a reply, says @{down}{down}\r.")
  expect user.account() == "The Benefits Office owes Ms. Vale a reply, says Senator Ortiz."
}

test "a tagged name of one word isn't asked about" {
  var user = Driver.new("")
  user.press("@kai\r met Kai.")
  expect samples.doubts(user.app.editor.case).map(word => word.start) == [8]
}

test "someone new is added and tagged in one go" {
  var user = Driver.new("I met ")
  user.press("@Dr. Fox\r\rthey\r. She is kind.")
  user.press("{driver.ctrl('a')}9")
  expect user.letter() == "I met Dr. Fox. They are kind."
}

test "an @ can still be typed" {
  var user = Driver.new("")
  user.press("jo@example.org @@home @x{escape}")
  expect user.account() == "jo@example.org @home " and user.app.mode is :typing
}
