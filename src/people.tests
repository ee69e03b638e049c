fn understood(typed: Str) -> Text? { show_pronouns(try parse_pronouns(typed)) }

expect understood("she") == "she/her"
expect understood(" He / Him / His ") == "he/him"
expect understood("it") == "it/its"
expect understood("she/they") == "she/they"
expect understood("name") == "name"
expect understood("fae/faer/faer/faers/faerself") == "fae/faer/faer/faers/faerself"

test "forms that weren't stated are never guessed" {
  expect parse_pronouns(each("", "fae", "ze/zir", "she/", "a/b/c/d/5", "she/name")) is none
}

test "what's shown reads back as the same pronouns" {
  set = well_known[each(0..well_known.size)]
  expect parse_pronouns(show_pronouns([set])) == [set]
}

test "someone with two sets goes by both" {
  sam = Person { name: "Sam", pronouns: parse_pronouns("she/they") else panic("it's valid") }
  expect sam.goes_by(each("hers", "them", "themself", "themselves"))
  expect not sam.goes_by("him")
}
