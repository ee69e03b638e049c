test "a verb converts in both directions" {
  pairs = """
    is/are was/were has/have doesn't/don't goes/go undergoes/undergo says/say tries/try dies/die
    pays/pay misses/miss uses/use causes/cause focuses/focus fixes/fix buzzes/buzz watches/watch
    aches/ache authorizes/authorize vetoes/veto needs/need sues/sue certifies/certify sees/see
    """.words()
    .list()
  (singular, some(plural)) = pairs[each(0..pairs.size)].cut('/') else panic("it's a pair")
  expect inflect(singular, is_plural: false) == Inflection { singular, plural }
  expect inflect(plural, is_plural: true) == Inflection { singular, plural }
}

test "past tenses and modals never change" {
  expect inflect(
    each("sent", "went", "withheld", "called", "can", "won't", "had"),
    each(true, false),
  ) is none
}

test "a verb that doesn't agree with the subject isn't its verb" {
  expect inflect(each("have", "live"), is_plural: false) is none
  expect inflect(each("has", "lives"), is_plural: true) is none
}

test "every listed verb comes back from its singular" {
  for base in irregular_bases.union(regular_bases) {
    verb = inflect(base, is_plural: true) else panic("{base} has no singular")
    expect inflect(verb.singular, is_plural: false) == verb
  }
}

expect every_form("say reply agree hope wish") == word_set("""
  say says saying said reply replies replying replied agree agrees agreeing agreed
  hope hopes hoping hoped wish wishes wishing wished
  """)

test "a verb whose spelling misleads keeps its stem" {
  base = each("belie", "bias", "cache", "canoe", "refocus", "retie", "tiptoe", "underlie", "vie")
  singular = if base.ends_with("s") { "{base}es" } else { "{base}s" }
  expect inflect(singular, is_plural: false) == Inflection { singular, plural: base }
}
