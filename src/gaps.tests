import ./samples { bodies }

const sizes = [" ", "  ", "\n", "¶", "¶\n"]

test "a passage that's left out leaves the larger of the gaps on its two sides" {
  (before, after) = (each(0..sizes.size), each(0..sizes.size))
  inside = each(sizes)
  found = bodies("I came.{sizes[before]}[[agency: I saw.{inside}I won.]]{sizes[after]}I left.")
  expect found[0] == "I came.{sizes[max(before, after)]}I left."
  expect found[1] == "I came.{sizes[before]}I saw.{inside}I won.{sizes[after]}I left."
}

test "a mark leaves the larger of its two gaps, but the gaps inside a passage go with the passage" {
  (outside, inside) = (each(0..sizes.size), each(0..sizes.size))
  (outer, inner, left) = (sizes[outside], sizes[inside], sizes[max(outside, inside)])
  found = bodies("I came.{outer}[[agency:{inner}I saw.{inner}]]{outer}I left.")
  expect found[0] == "I came.{outer}I left." and found[1] == "I came.{left}I saw.{left}I left."
}

test "no gap is left at the body's start or end" {
  gap = each(sizes)
  expect bodies(
    "{gap}[[agency:{gap}I came.{gap}]]{gap}I saw.{gap}[[legislator: I left.{gap}]]{gap}"
  ) == ["I saw.", "I came.{gap}I saw.", "I saw.{gap}I left."]
  expect bodies("[[nobody: I came.]]") == ["", "", ""]
}

test "a line keeps its own indent, and doesn't take that of a passage before it" {
  expect bodies("I came.¶    [[agency: I saw.]] \n  I left.")[0] == "I came.¶  I left."
}

test "a > line keeps its own line and its indent, whatever is left out around it" {
  line = "{each("", "  ", "\t\u{a0}")}> Ms. Vale has lied. "
  expect bodies("[[agency: I came.]]\n{line}")[0] == line
  expect bodies("[[constituent:\n{line}\n]]")[0] == line
  expect bodies("I came.¶    [[agency: I saw.]]\n{line}")[0] == "I came.¶{line}"
  expect bodies("{line}\n[[agency: I saw.]] ¶I left.")[0] == "{line}¶I left."
  expect bodies("I came. [[agency: I saw.\n{line.replace(">", "]] >")}")[0] == "I came.\n{line}"
}
