import ./samples { everyone, lee, vale }
import ./sentence_ends
import ./words { Sentence }

fn sentences(text: Str) -> List<Sentence> {
  sentence_ends.into_sentences(split(Account { text }, everyone()))
}

fn shown(text: Str) -> Text {
  sentences(text).map(sentence => sentence.map(word => word.text).join("|")).join(" // ")
}

expect shown("Ms. Vale's form isn't here. She’ll call!")
  == "Ms. Vale|'s|form|isn't|here|. // She|’ll|call|!"

expect shown("The Benefits Office has Sam Jones' file")
  == "The Benefits Office|has|Sam Jones|'|file"

expect shown("Dr. Fox came at 5 p.m. Monday, or 6 p.m. He left")
  == "Dr.|Fox|came|at|5|p.m.|Monday|,|or|6|p.m. // He|left"

expect shown(`She said "No. Never." He left.`) == `She|said|"No. Never." // He|left|.`
expect shown("her@example.org she/her Vale-Smith") == "her@example.org|she/her|Vale-Smith"
expect shown("⚠\u{fe0f}'she is late'") == "⚠|\u{fe0f}|'she is late'"
expect shown("Facts\n\nShe\nleft\n- one") == "Facts // She|left // -|one"

// The marks of a passage are words, but are in no sentence.
expect split(Account { text: "[[" }, everyone()).size == 1 and sentences("[[").is_empty()

test "part of a name, or a name of one word, is only possibly that person" {
  expect sentences(each("Vale", "Mr. Vale", "Ms Vale", "Sam", "the Office", "Kai"))
      .flat_map(all => all.map(word => word.kind))
    == [:possible_name]
}

test "a quotation knows who is named in it" {
  expect sentences(`"Mr. Lee met Ms. Vale's son"`)[0][0].named == [lee, vale]
}

const pieces = [
  "\"",
  "'",
  "’",
  "“",
  "”",
  ">",
  " ",
  "\n",
  ".",
  "-",
  "s",
  "é",
  "\u{301}",
  "5",
  "Ms. Vale",
  "[[",
  "[[agency:",
  "]]",
]

test "splitting loses nothing but the white space at the end" (picks: List<u8>, extra: Text) {
  text = picks.map(pick => pieces[Int(pick) % pieces.size]).join("") + extra
  all = split(Account { text }, everyone())
  joined = all.map(word => word.gap + word.text).join("")
  expect text.starts_with(joined) and unicode.trim(text[joined.size..]).is_empty()
  expect sentences(text).flat_map(sentence => copy sentence)
    == all.filter(word => not word.is_passage_mark())
}

// The claims are about a quotation that opens where a word starts.
test "no word hides the mark that opens a quotation" (picks: List<u8>, extra: Text) {
  text = picks.map(pick => pieces[Int(pick) % pieces.size]).join("") + extra
  for word in sentences(text).flat_map(sentence => copy sentence) {
    if word.kind is :quotation(_) { continue }
    for (at, _) in unicode.char_indices(word.text) {
      expect quotes.quotation_at(text, word.start + at) is none
    }
  }
}
