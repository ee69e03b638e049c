// Wraps a text into rows, and converts between its offsets and places on the screen.
import unicode
import extra/tui { Frame, Run, StyledRange }

// `starts` has the offset at which each row begins.
pub type Page { text: Str, starts: List<Size> }

// The last column is kept free, for a cursor at the end of a full row.
pub fn Page.new(text: Str, columns: Size) -> Page {
  var starts: List<Size> = [0], end = 0
  for row in tui.wrap([Run { text }], max(columns - 1, 1)) {
    line = row.map(run => run.text).join("")
    end += line.size
    if end < text.size or tui.without_line_break(line) != line { starts.push(end) }
  }

  Page { text, starts }
}

fn Page.row_of(self, offset: Size) -> Size { @starts.partition_point(start => start <= offset) - 1 }

fn Page.column_of(self, offset: Size) -> Size {
  tui.display_width(@text[@row_start(offset)..offset])
}

fn Page.line(self, row: Size) -> Str { @text[@starts[row]..(@starts.get(row + 1) else @text.size)] }

pub fn Page.row_start(self, offset: Size) -> Size { @starts[@row_of(offset)] }

// The last place for a cursor in this offset's row, which is before the space or break that ends
// it.
pub fn Page.row_end(self, offset: Size) -> Size {
  next_start = @starts.get(@row_of(offset) + 1) else return @text.size
  unicode.grapheme_start(@text, next_start - 1)
}

// The offset that's this many rows below another, or above it, and as near as may be to its column.
pub fn Page.below(self, offset: Size, rows: Int) -> Size {
  row = @row_of(offset) + rows
  if row < 0 { return 0 }
  start = @starts.get(row) else return @text.size
  column = @column_of(offset)
  var at = start
  for grapheme in unicode.graphemes(@text[start..@row_end(start)]) {
    if tui.display_width(@text[start..at + grapheme.size]) > column { break }
    at += grapheme.size
  }

  at
}

// Draws the rows around `focus`, and returns the column and row at which that offset is shown.
pub fn Page.draw(self, edit frame: Frame, styles: [StyledRange], focus: Size) -> (Int, Int) {
  top = (@row_of(focus) - frame.rows / 2).clamp(0, max(@starts.size - frame.rows, 0))
  for row in top..min(top + frame.rows, @starts.size) {
    line = tui.without_line_break(@line(row))
    frame.put_row(0, row - top, tui.styled_runs(line, styles, offset: @starts[row]))
  }

  // Spaces at the end of a row may pass the edge.
  (min(@column_of(focus), frame.columns - 1), @row_of(focus) - top)
}
