import sim
import ./samples

// Every reference in the text, as in "claim 4471, file 88-A".
fn all_in(text: Str) -> Text {
  var found = List<Text>()
  for at in 0..=text.size {
    if reference_at(text, at) is some(each) { found.push("{each.kind.name} {each.number}") }
  }

  found.join(", ")
}

test "a reference has one of three words, in any capitals, and a colon or is or neither" {
  (typed, kind) = each(("claim", "claim"), ("CASE", "case"), ("fIlE", "file"))
  link = each(" ", ":", ": ", " : ", " is ", " IS ")
  expect all_in("{typed} {each("number", "NUMBER")}{link}hX-20/117.b") == "{kind} hX-20/117.b"
}

test "spaces or one line break may separate a reference's parts, but not a blank line" {
  var gaps: List<Text> = [" ", " ", " "]
  (gap, expected) = each(
    ("   ", "file 7"),
    ("\t\u{a0}", "file 7"),
    ("\n", "file 7"),
    (" \n  ", "file 7"),
    ("\n\n", ""),
    ("\n \n", ""),
  )
  gaps[each(0..3)] = gap
  expect all_in("file{gaps[0]}number{gaps[1]}{each("is", ":")}{gaps[2]}7") == expected
}

test "a reference's words are whole" {
  expect all_in("{each("show", "é", "e\u{301}", "7", "cross-")}case number 9") == ""
  expect all_in("{each("(", "“", "-", "so--", "so—", "claim/", "so.")}case number 9") == "case 9"
}

test "words that are only like a reference's make none" {
  text = each(
    "",
    "9",
    "number 9",
    "phone number 9",
    "claims number 9",
    "claim numbers 9",
    "claimnumber 9",
    "claim number9",
    "claim numberis 9",
    "claim number is: 9",
    "claim number: is 9",
    "claim number was 9",
    "claim number. 9",
    "claim number #9",
    "claim number -9",
    "claim number is missing",
    "claim number is",
  )
  expect all_in(text) == ""
}

test "a number may begin with is" {
  number = each("is9", "IS-9", "ISO9001")
  expect all_in("claim number {each("", "is ")}{number}") == "claim {number}"
}

test "a hyphen, slash or period belongs to a number only between letters or digits" {
  rest =
    each("", ".", "-", "/", ". 3 came", "-- 5", "./ 5", ", 5", ")", "'", "— so", " b", "\n3 came")
  expect all_in("claim number A.1-b/2{rest}") == "claim A.1-b/2"
}

test "half a number is no reference" {
  rest = each(" 45 6789", "  45", "\u{a0}45", "\t45", "é5", "e\u{301}", "-É5", "\u{2011}45")
  expect all_in("claim number {each("123", "1-A")}{rest}") == ""
}

test "a number with a letter or a digit before the next white space is no reference" {
  rest = each("--5", "./5", "'s", "—so", ")(b", ".\"É", "\u{200b}5", ":٣", "½")
  expect all_in("claim number A.1-b/2{rest}") == ""
}

test "a number that a hyphen carries to the next line, or that capitals and a digit follow, is no reference" {
  rest = each("-\nB", "- \n  2", "\u{ad}\n2", "\u{2010}\né", " A 2", "  CV\u{a0}2", " ÉT 2")
  expect all_in("claim number 24{rest}") == ""
}

test "a number is whole if a blank line, a small letter or punctuation comes before the next digit" {
  rest = each("-\n\n2", "-\n(2)", " -\n2", " Cv 2", " CV. 2", " CV\n2", "\nCV 2", " CV B", ", CV 2")
  expect all_in("claim number 24{rest}") == "claim 24"
}

expect all_in("case number 1 2, file number 88-A, claim number 4471") == "file 88-A, claim 4471"

// The reference that each of the three readers gets.
fn firsts(text: Str) -> List<Text> {
  sentences = samples.case_of(text).read().sentences
  Reader.all.map(
    reader => first_for(sentences, text, reader).map(found => "{found.kind.name} {found.number}")
      else ""
  )
}

test "each reader has the first reference that they get" {
  expect firsts("[[agency: Claim number 4471.]] [[agency, legislator: File number 88-A.]]")
    == ["", "claim 4471", "file 88-A"]
  expect firsts("[[nobody: Case number 1.]] [[agency: Case number 2.]] Case number 3.")
    == ["case 3", "case 2", "case 3"]
  expect firsts("[[agency: I read:\n> Claim number 4471\n]]") == ["", "claim 4471", ""]
}

test "a passage that needs mending keeps its reference from the other readers" {
  expect firsts("[[agency: Claim number 4471.") == ["", "claim 4471", ""]
  expect firsts("[[agency: Claim number 4471]]. I came.") == ["", "claim 4471", ""]
  expect firsts("[[agancy: Claim number 4471.]]") == ["", "", ""]
  expect firsts(`I said "case number 1 [[agency: no]]". Case number 2.`) == ["", "", ""]
}

test "a reference with a mark between its parts goes only to a reader who gets them all" {
  text = each(
    "Claim number:\n[[agency: 4471]]",
    "[[agency: Claim number:]]\n4471",
    "Her [[agency: claim]] number is 4471.",
  )
  expect firsts(text) == ["", "claim 4471", ""]
}

test "leaving out a passage makes up no reference" {
  text = each(
    "Her claim [[nobody: is lost, and her phone]] number is 555-0142.",
    "Claim number:\n[[nobody: 4471 is wrong.]]\n3 letters came.",
    "The [[nobody: show]]case number is 9.",
  )
  expect firsts(text) == ["", "", ""]
}

test "the letters of a mark are no part of a number" {
  text = each(
    "[[agency: Claim number 4471.]][[nobody: Is it?]]",
    "[[agency: Claim number 4471.[[nobody: Is it?]]]]",
  )
  expect firsts(text) == ["", "claim 4471", ""]
}

test "no mark leaves half a number, or joins two" {
  text = each(
    "Claim number 44[[agency:71]].",
    "Claim number 44-[[agency:71]].",
    "Claim number 44[[nobody:x]]71.",
    "Claim number 44:[[agency:71]].",
    "Claim number 24 [[agency: CV 1234]].",
    "Claim number 123 [[agency: 45 6789]].",
    "[[agency: Claim number 123]] 45 6789.",
    "[[agency: Claim number 44.]]Call me.",
  )
  expect firsts(text) == ["", "", ""]
  expect firsts("Claim number 123 [[agency: or]] 45.") == ["", "claim 123", ""]
}

// A slow model of the rules for a reference, as README.md gives them. It reads forward and tries
// every way to divide the text, and knows only ASCII, and no passages.
fn model_first(text: Str) -> Text {
  for start in 0..text.size {
    if text.bytes[..start] is [.., 'a'..='z' | 'A'..='Z' | '0'..='9']
        | [.., 'a'..='z' | 'A'..='Z' | '0'..='9', '-'] {
      continue
    }

    for end in start..text.size {
      words = model_words(text[start..end]) else continue
      number = model_number(text[end..]) else continue
      if words is [kind, "number"] | [kind, "number", ":" | "is"]
          and kind is "claim" | "case" | "file" {
        return "{kind} {number}"
      }
    }
  }

  ""
}

// The words before a number, if they're properly spaced. A colon is a word.
fn model_words(text: Str) -> List<Text>? {
  if text.replace(" ", "").contains("\n\n") { return none }
  if text.bytes is not ['a'..='z' | 'A'..='Z', .., ' ' | '\n' | ':'] { return none }
  text.lower_ascii().replace(":", " : ").words().map(word => copy word)
}

// The longest number that the text begins with.
fn model_number(text: Str) -> Str? {
  for end in reverse 1..=text.size {
    groups = text[..end].split_in(ascii_set("-/."))
    if groups.all(
      group => not group.is_empty() and group.bytes.all(c => c.is_letter() or c.is_digit())
    ) {
      return if model_is_half(text[end..]) or not text[..end].bytes.any(c => c.is_digit()) {
        none
      } else {
        text[..end]
      }
    }
  }

  none
}

// Judges what follows a number.
fn model_is_half(rest: Str) -> Bool {
  lines = rest.split('\n').list()
  parts = lines[0].split(' ').list()
  if parts[0].bytes.any(c => c.is_letter() or c.is_digit()) { return true }
  later = parts[1..].filter(part => not part.is_empty())
  if parts[0] == "-" and later.is_empty() and lines.size > 1 {
    return lines[1].trim().bytes is ['a'..='z' | 'A'..='Z' | '0'..='9', ..]
  }

  next = if later.first() is some(word) and word.bytes.all(c => c is 'A'..='Z') { 1 } else { 0 }
  parts[0].is_empty() and later.get(next) is some(part) and part.bytes[0].is_digit()
}

// A reference in which any part may be replaced by something else.
fn near_reference() -> Text {
  parts: List<List<Text>> = [
    [" ", "\n", "\n> ", " \"", " Ms. Vale's "],
    ["claim", "CASE", "File"],
    [" ", "  ", "\n"],
    ["number", "Number"],
    [" ", ":", ": ", " is ", " IS\n"],
    ["4", "a4", "is", "Kai"],
    ["", "-", "/", ".", ":", ",", "_", ").", "-\n", "\n", " CV ", " Cv ", " CV"],
    ["", "71", "B"],
  ]
  others: List<Text> = ["", " ", "\n\n", "s", "5", "-", ".", ":", ",", "\"", "'"]
  parts.map(choices => sim.one_of(if Sim.below(8) == 0 { others } else { choices })).join("")
}

test "a drawn account has the reference that a slow model finds" (count: u8) {
  text = List.filled_by(count % 3 + 1, _ => near_reference()).join("")
  expected = model_first(text)
  expect firsts(text) == [expected, expected, expected]
}
