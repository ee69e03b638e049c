// The mark that the text begins with, and who it lists.
fn read(text: Str) -> Text {
  found = opening(text) else return "no mark"
  listed = found.listed else return "{text[..found.size]} is improper"
  readers = Reader.all.filter(reader => listed.has(reader)).map(reader => reader.name)
  "{text[..found.size]} lists {readers.size}: {readers.join(" ")}"
}

expect read("[[agency: Please call: now") == "[[agency: lists 1: agency"

expect read("[[LEGISLATOR,Constituent:No")
  == "[[LEGISLATOR,Constituent: lists 2: constituent legislator"

expect read("[[ agency ,\nagency : No") == "[[ agency ,\nagency : lists 1: agency"
expect read("[[Nobody: No") == "[[Nobody: lists 0: "
expect read(each("[agency: No", " [[agency: No", "")) == "no mark"

test "a list with anything but readers in it is improper" {
  mark = each("[[agancy:", "[[:", "[[agency,:", "[[agency, nobody:", "[[agency, é:")
  expect read("{mark} No") == "{mark} is improper"
}

test "with no list before a colon, the brackets are the whole mark" {
  text =
    each("[[", "[[agency", "[[agency]]:", "[[agency legislator:", "[[He said so:", "[[[agency:")
  expect read(text) == "[[ is improper"
}

test "closing brackets pair up from the last" {
  expect is_closing_at("a]]", 1) and not is_closing_at("a] ]", 1)
  expect is_closing_at("a]]]]", 1) and is_closing_at("a]]]]", 3)
  expect not is_closing_at("a]]]", 1) and is_closing_at("a]]]", 2)
}

test "a mark that's written reads back as the same readers" (readers: Audience) {
  mark = opening_for(readers)
  expect opening("{mark} No") == Opening { size: mark.size, listed: readers }
}
