import ./account { Answer }
import ./samples

test "a verb converts in both directions" {
  pairs = """
    is/are was/were has/have doesn't/don't goes/go undergoes/undergo says/say tries/try dies/die
    pays/pay misses/miss uses/use causes/cause focuses/focus fixes/fix buzzes/buzz watches/watch
    aches/ache authorizes/authorize vetoes/veto needs/need sues/sue certifies/certify sees/see
    """.words()
    .list()
  (singular, some(plural)) = pairs[each(0..pairs.size)].cut('/') else panic("it's a pair")
  expect inflect(singular, is_plural: false) == Inflection { singular, plural }
  expect inflect(plural, is_plural: true) == Inflection { singular, plural }
}

test "past tenses and modals never change" {
  expect inflect(
    each("sent", "went", "withheld", "called", "can", "won't", "had"),
    each(true, false),
  ) is none
}

test "a verb that doesn't agree with the subject isn't its verb" {
  expect inflect(each("have", "live"), is_plural: false) is none
  expect inflect(each("has", "lives"), is_plural: true) is none
}

test "every listed verb comes back from its singular" {
  for base in irregular_bases.union(regular_bases) {
    verb = inflect(base, is_plural: true) else panic("{base} has no singular")
    expect inflect(verb.singular, is_plural: false) == verb
  }
}

expect every_form("say reply agree hope wish") == word_set("""
  say says saying said reply replies replying replied agree agrees agreeing agreed
  hope hopes hoping hoped wish wishes wishing wished
  """)

test "a verb whose spelling misleads keeps its stem" {
  base = each("belie", "bias", "cache", "canoe", "refocus", "retie", "tiptoe", "underlie", "vie")
  singular = if base.ends_with("s") { "{base}es" } else { "{base}s" }
  expect inflect(singular, is_plural: false) == Inflection { singular, plural: base }
}

test "a verb keeps its stem if it doubles its last letter, or ends in a vowel or a single s" {
  (singular, plural) = each(
    ("quizzes", "quiz"),
    ("skis", "ski"),
    ("taxis", "taxi"),
    ("water-skis", "water-ski"),
    ("plateaus", "plateau"),
    ("buses", "bus"),
    ("gases", "gas"),
    ("fizzes", "fizz"),
  )
  expect inflect(singular, is_plural: false) == Inflection { singular, plural }
  expect inflect(plural, is_plural: true) == Inflection { singular, plural }
}

expect not has_s_ending(each("basis", "this", "status", "diagnosis"))

test "every listed verb agrees in a sentence, after a name and after they" {
  called = "I called the Benefits Office."
  for base in irregular_bases.union(regular_bases) {
    verb = inflect(base, is_plural: true) else panic("{base} has no singular")
    expect samples.to_vale("Ms. Vale {verb.singular} the plan.") == "You {base} the plan."

    // "They put" may be in the past, so that's asked about.
    for adverb in ["", "really "] {
      var answers: List<Answer> = [:person(samples.office)]
      if is_past(base) { answers.push(:verb_of(samples.office)) }
      expect samples.to_vale("{called} They {adverb}{base} the plan.", answers)
        == "{called} It {adverb}{verb.singular} the plan."
    }
  }
}
