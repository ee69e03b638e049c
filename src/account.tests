type Offset = Int where 0 <= it <= 12

test "an answer stays with its word, unless the word is edited" (
  a: Offset,
  b: Offset,
  typed: Text,
) {
  var account = Account { text: "ask her once" }
  account.record(Span { start: 4, end: 7 }, :person(0))
  (start, end) = (min(a, b), max(a, b))
  account.replace(start, end, typed)

  answered = account.answers.map(each => account.text[each.span().start..each.span().end]).join(" ")
  expect answered == if end <= 4 or start >= 7 { "her" } else { "" }
}

test "a second answer replaces the first" {
  var account = Account { text: "her" }
  account.record(Span { start: 0, end: 3 }, :person(0))
  account.record(Span { start: 0, end: 3 }, :as_typed)
  expect account.answers == [Answered(Span { start: 0, end: 3 }, :as_typed)]
}
