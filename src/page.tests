fn drawn(text: Str, focus: Size) -> (List<Text>, (Int, Int)) {
  var frame = Frame.new((10, 3))
  cursor = Page.new(text, frame.columns).draw(edit frame, [], focus)
  (frame.text().lines().map(line => "{line.trim_end()}"), cursor)
}

test "text wraps at spaces, and scrolls to show the cursor" {
  text = "one two three four five six seven"
  expect drawn(text, 4) == (["one two", "three", "four five"], (4, 0))
  expect drawn(text, text.size) == (["three", "four five", "six seven"], (9, 2))
}

test "there's a row for the cursor in an empty text, and after a last line break" {
  expect drawn("", 0).1 == (0, 0)
  expect drawn("one\n", 4).1 == (0, 1)
}

test "moving by rows keeps to the column, whatever the widths" {
  page = Page.new("abcd\n日本語\nx", 20)
  expect page.below(2, 1) == "abcd\n日".size
  expect page.below("abcd\n日本".size, -1) == 4
  expect page.below(3, 2) == page.text.size
  expect page.below(3, -1) == 0
  expect page.row_start(8) == 5 and page.row_end(8) == "abcd\n日本語".size
}

test "the cursor is on the screen, in any text" (text: Text, offset: u8, columns: u8, rows: i8) {
  var frame = Frame.new((Int(columns) + 1, 4))
  page = Page.new(text, frame.columns)
  moved = page.below(unicode.grapheme_start(text, offset), rows)
  (column, row) = page.draw(edit frame, [], moved)
  expect 0 <= column < frame.columns and 0 <= row < frame.rows
  expect page.row_start(moved) <= moved <= page.row_end(moved)
}
