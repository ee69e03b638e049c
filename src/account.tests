type Offset = Int where 0 <= it <= 12

test "an answer stays with its word, unless the word is edited" (
  a: Offset,
  b: Offset,
  typed: Text,
) {
  var account = Account { text: "ask her once" }
  account.mark(Mark { start: 4, end: 7, answer: :person(0) })
  (start, end) = (min(a, b), max(a, b))
  account.replace(start, end, typed)

  marked = account.marks.map(mark => account.text[mark.start..mark.end]).join(" ")
  expect marked == if end <= 4 or start >= 7 { "her" } else { "" }
}

test "a second answer replaces the first" {
  var account = Account { text: "her" }
  account.mark(Mark { start: 0, end: 3, answer: :person(0) })
  account.mark(Mark { start: 0, end: 3, answer: :as_typed })
  expect account.marks == [Mark { start: 0, end: 3, answer: :as_typed }]
}
