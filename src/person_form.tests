import ./samples { everyone, person }

fn filled(name: Str, pronouns: Str) -> Person {
  PersonForm { id: everyone().size, name, pronouns }.person(everyone())
}

expect filled("  Dr.   Fox ", "He/Him") == person("Dr. Fox", "he")
expect filled("Dr. Fox", "").pronouns.is_empty()
expect filled(" ", "he") fails :no_name
expect filled("ms. vale", "she") fails :name_taken
expect filled("Dr. Fox", "ey/em") fails :unknown_pronouns

test "a form that's accepted as it opened changes nobody" {
  id = each(0..everyone().size)
  expect PersonForm.of(id, everyone()[id]).person(everyone()) == everyone()[id]
}
