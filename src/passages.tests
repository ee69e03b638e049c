import sim
import ./letter
import ./people_edits
import ./samples { bodies }

test "each reader gets their own passages, and the text outside any" {
  expect bodies(
    "Ms. Vale has sent her form.¶[[agency: Please call Ms. Vale.]]¶[[Constituent: Ms. Vale needs her receipt.]]¶I will write again."
  )
    == [
      "You have sent your form.¶You need your receipt.¶I will write again.",
      "Ms. Vale has sent her form.¶Please call Ms. Vale.¶I will write again.",
      "Ms. Vale has sent her form.¶I will write again.",
    ]
}

test "a passage inside another goes only to the readers that both name" {
  expect bodies(
    "Ms. Vale has no heat. [[agency, constituent: Her claim number is 4471. [[legislator, agency: Please fix the boiler.]] I have a copy.]] [[nobody: I doubt Mr. Lee.]]¶I will write again."
  )
    == [
      "You have no heat. Your claim number is 4471. I have a copy.¶I will write again.",
      "Ms. Vale has no heat. Her claim number is 4471. Please fix the boiler. I have a copy.¶I will write again.",
      "Ms. Vale has no heat.¶I will write again.",
    ]
}

test "a passage may hold a > line" {
  expect bodies(
    "Ms. Vale called. [[agency: Mr. Lee wrote:\n  > Ms. Vale has lied.\n]]\nMs. Vale has not."
  )
    == [
      "You called.\nYou have not.",
      "Ms. Vale called. Mr. Lee wrote:\n  > Ms. Vale has lied.\nMs. Vale has not.",
      "Ms. Vale called.\nMs. Vale has not.",
    ]
}

test "brackets in a quotation are just its words" {
  text = each(`Mr. Lee wrote, "Dear [[NAME]], she is late."`, "> See [[agencywide: x]] and ]].")
  expect bodies(text) == [text, text, text]
}

test "a reader's name in a mark is nobody's name" {
  var sample = samples.case_of("[[agency: The agency is slow.]]", [], samples.housing_people())
  sample.people[samples.office] = samples.person("agency", "it")
  people_edits.update(edit sample, samples.office, samples.person("the Board", "it"))
  expect sample.account.text == "[[agency: The Board is slow.]]"
}

test "a mark before a > doesn't stop its line from being a quotation" {
  line = "> Ms. Vale has lied."
  expect bodies("I read:\n[[constituent, agency: [[constituent: {line}\n]]]]")
    == ["I read:\n{line}", "I read:", "I read:"]
  expect bodies("[[agency: I read.\n]] {line}") == [line, "I read.\n{line}", line]
  expect bodies("I read. [[constituent: {line}]]")[0] == "I read. > You have lied."
}

test "a quotation mark before ]] is read as it is before a space" {
  said = each(`Mr. Lee said " no "`, "Mr. Lee clicked on »")
  expect samples.body_of(samples.case_of("[[agency: {said}]]\n\nMs. Vale left."), :constituent)
    == "You left."
}

type Part = sentence | reference | quotation | quoted_line | open(Audience) | close

const gap_sizes = [" ", "\n", "\n\n"]

// A slow model of passages, which builds an account and one reader's letter side by side. A reader
// gets what every open passage names them for, and the largest gap since their last text.
data Model {
  reader: Reader,
  account: Text = "",
  body: Text = "",
  lists: List<Audience> = [],
  largest_gap: Size = 0,
  first_number: Size? = none,
}

fn Model.is_for_reader(self) -> Bool { @lists.all(list => list.has(@reader)) }

fn Model.add_gap(edit self, size: Size) {
  @account.add(gap_sizes[size])
  if @is_for_reader() { @largest_gap = max(@largest_gap, size) }
}

fn Model.add_text(edit self, typed: Str, retold: Str) {
  @account.add(typed)
  if not @is_for_reader() { return }
  if not @body.is_empty() { @body.add(gap_sizes[@largest_gap]) }
  @body.add(retold)
  @largest_gap = 0
}

fn Model.add(edit self, part: Part) {
  number = @account.size
  match part {
    :sentence => {
      subject = if @reader is :constituent { "You have" } else { "Ms. Vale has" }
      @add_text("Ms. Vale has form {number}.", "{subject} form {number}.")
    }
    :reference => {
      said = "The file number is {number}."
      @add_text(said, said)
      if @is_for_reader() and @first_number is none { @first_number = number }
    }
    :quotation => {
      said = "Mr. Lee wrote, \"Ms. Vale has [[{number}]].\" I agree."
      @add_text(said, said)
    }
    :quoted_line => {
      said = "I read:\n \t> Ms. Vale has {number}]]. "
      @add_text(said, said)
      return @add_gap(1 + Sim.below(2))
    }
    :open(list) => {
      @account.add(passage_marks.opening_for(list))
      @lists.push(list)
    }
    :close => {
      if @lists.pop() is none { return }
      @account.add("]]")
    }
  }

  @add_gap(Sim.below(3))
}

test "each reader gets all that's theirs, once and in order, and nothing else" (
  parts: List<Part>,
  reader: Reader,
) {
  var model = Model { reader }
  for part in parts { model.add(part) }
  while not model.lists.is_empty() { model.add(:close) }

  expect bodies(model.account)[reader.id] == model.body.replace("\n\n", "¶")

  (heading, _) = letter.write(samples.case_of(model.account), reader).cut_text("Dear ")
  expect heading.cut_text(" number ").1 == model.first_number.map(number => "{number}\n\n")
}

const debris = [
  " ",
  "\n",
  "\n\n",
  ".",
  ",",
  "\"",
  "“",
  "”",
  "'",
  "»",
  "\n> ",
  ">",
  "[",
  "[[",
  ":",
  "[[agency:",
  "[[constituent, legislator:",
  "[[agancy:",
  "Ms.",
  " Vale",
  " she",
  " says",
  "'s",
  "5",
  "x",
  " claim number ",
]

fn scatter(picks: [u8], others: [Str]) -> Text {
  picks
    .map(pick => if pick % 5 == 0 {
      others[Int(pick) % others.size]
    } else {
      debris[Int(pick) % debris.size]
    })
    .join("")
}

test "whatever is broken around it, a passage's text reaches no reader that it doesn't name" (
  before: List<u8>,
  inside: List<u8>,
  after: List<u8>,
  listed: Audience,
) {
  opening =
    sim.one_of([passage_marks.opening_for(listed), passage_marks.opening_for(listed).upper_ascii()])
  text = scatter(before, ["]]", "]"])
    + opening
    + scatter(inside, ["] ", "[[agency: x]] "])
    + sim.one_of(["qqq", " claim number qqq5 ", "qqq5"])
    + scatter(after, ["]]", "]"])
  sample = samples.case_of(text)
  for reader in Reader.all {
    expect listed.has(reader) or not letter.write(sample, reader).contains("qqq")
  }
}
