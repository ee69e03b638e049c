import ./samples { bodies }

fn drafts(expected: [Str]) -> List<Text> {
  expected.map(body => "DRAFT: a passage needs mending | {body}")
}

fn faults(text: Str) -> List<Text> {
  samples.case_of(text)
    .read().mistakes
    .map(mistake => "{mistake.fault.name} {text[mistake.mark.start..mistake.mark.end]}")
}

test "a passage that isn't closed runs to the end" {
  text = "Ms. Vale called. [[agency: I doubt Mr. Lee. I wrote back."
  expect bodies(text) == drafts([
    "You called.",
    "Ms. Vale called. I doubt Mr. Lee. I wrote back.",
    "Ms. Vale called.",
  ])
  expect faults(text) == ["not_closed [[agency:"]
  expect bodies("[[agency:") == drafts(["", "", ""])
}

test "a passage with no proper list goes to nobody" {
  (typed, mark) = each(("[[agancy: ", "[[agancy:"), ("[[", "[["))
  text = "Ms. Vale called. {typed}I doubt Mr. Lee.]] I wrote back."
  others = "Ms. Vale called. I wrote back."
  expect bodies(text) == drafts(["You called. I wrote back.", others, others])
  expect faults(text) == ["improper_list {mark}"]
}

test "a passage inside a sentence is still kept from the other readers" {
  text = "Ms. Vale has no heat [[agency: in flat 9]] this week."
  expect bodies(text) == drafts([
    "You have no heat this week.",
    "Ms. Vale has no heat in flat 9 this week.",
    "Ms. Vale has no heat this week.",
  ])
  expect faults(text) == ["begins_inside [[agency:", "ends_inside ]]"]
  expect faults("[[agency: I doubt Mr. Lee]].") == ["ends_inside ]]"]
  expect bodies("It is 44[[agency:71]].") == drafts(["It is 44.", "It is 4471.", "It is 44."])
}

test "a word in a passage doesn't trade places with one outside it" {
  expect bodies(`"No," [[agency: says]] Ms. Vale.`)[0] == drafts([`"No," you.`])[0]
}

test "a ]] that closes nothing stays as typed" {
  text = "[[agency: I doubt Mr. Lee.]] I wrote back.]]"
  expect bodies(text)
    == drafts(["I wrote back.]]", "I doubt Mr. Lee. I wrote back.]]", "I wrote back.]]"])
  expect faults(text) == ["closes_nothing ]]"]
}

test "every letter stops before a quotation that holds a reader's mark" {
  mark = each("[[agency:", "[[ NOBODY", "[[Constituent, legislator:", "[[legislator")
  text =
    "Ms. Vale called. Mr. Lee said, \"Her number is {each("", "[")}{mark} 4471]].\" I wrote back."
  others = "Ms. Vale called. Mr. Lee said,"
  expect bodies(text) == drafts(["You called. Mr. Lee said,", others, others])
  expect faults(text) == ["in_quotation {mark}"]
}

test "a quotation that swallows a mark lets no passage out" {
  expect bodies(`I said "no. [[agency: I doubt Mr. Lee.]]`)
    == drafts(["I said", "I said", "I said"])
  expect bodies("> No. [[agency: I doubt\nMr. Lee.]]") == drafts(["", "", ""])
  expect bodies(`[[agency: I said "no.]] I left.`) == drafts(["", `I said "no.]] I left.`, ""])
  expect bodies("[[agency: > No.]]\nI left.") == drafts(["", "> No.]]\nI left.", ""])
}

test "whole sentences in passages need no mending" {
  expect faults(
    each(
      "[[agency: I came.]] [[nobody:]] [[legislator:I saw.]]",
      "[[agency: [[legislator: See note [1]]]]]\n\nI came.",
      "[[agency: Facts\n\n- One]]\n- Two",
    )
  ).is_empty()
}
