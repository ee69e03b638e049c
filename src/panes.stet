// The account and one reader's letter, side by side.
import extra/term_ui as ui
import extra/tui { Event, Frame, Style, StyledRange }
import ./editor { Editor }
import ./letter
import ./page { Page }
import ./people { PersonId }
import ./words { Word }

pub const doubt_style = Style { color: :black, background: :yellow }
pub const quotation_style = Style { italic: true }
pub const changed_style = Style { color: :green, bold: true }

pub fn person_style(id: PersonId) -> Style {
  colors: [tui.Color; 4] = [:cyan, :magenta, :yellow, :blue]
  Style { color: colors[id % colors.size], underline: true }
}

pub fn show(edit editor: Editor) {
  ui.row(height: :fill, () => {
    ui.panel("Account", width: :fill, () => ui.with_size((columns, rows) => {
      ui.on_event(event => handle(edit editor, event, columns, rows))
      ui.canvas((edit frame) => draw_account(edit frame, editor))
    }))

    ui.panel("Letter to {editor.case.people[editor.reader.id].name}", width: :fill, () => {
      ui.canvas((edit frame) => draw_letter(edit frame, editor))
    })
  })
}

// Returns false if the event isn't for typing or moving the cursor.
fn handle(edit editor: Editor, event: Event, columns: Size, rows: Size) -> Bool {
  match event {
    :paste(text) => editor.insert(text)
    :key(:char(c), :plain) => editor.insert("{c}")
    :key(:enter, :plain) => editor.insert("\n")
    :key(:backspace, :plain) => editor.erase_to(editor.previous_offset())
    :key(:delete, :plain) => editor.erase_to(editor.next_offset())
    :key(key, mods) =>
      editor.move_to(destination(editor, key, mods, columns, rows) else return false)
    else => return false
  }

  true
}

fn destination(editor: Editor, key: tui.Key, mods: tui.Mods, columns: Size, rows: Size) -> Size? {
  page = Page.new(editor.text(), columns)
  match key {
    :left => editor.previous_offset()
    :right => editor.next_offset()
    :up => page.below(editor.cursor, -1)
    :down => page.below(editor.cursor, 1)
    :page_up => page.below(editor.cursor, -rows)
    :page_down => page.below(editor.cursor, rows)
    :home if mods is :ctrl => 0
    :end if mods is :ctrl => editor.text().size
    :home => page.row_start(editor.cursor)
    :end => page.row_end(editor.cursor)
    else => none
  }
}

// A verb or an ending takes the color of the person that it's attached to.
fn style_of(word: Word, sentence: [Word]) -> Style? {
  if word.kind is :quotation(_) { return quotation_style }
  match word.role {
    :mention(mention) => person_style(mention.person)
    :verb(subject, _) | :ending(subject, _) => style_of(sentence[subject], sentence)
    :in_doubt(_) => doubt_style
    :literal | :stranger(_) => none
  }
}

fn draw_account(edit frame: Frame, editor: Editor) {
  var styles = List<StyledRange>()
  for sentence in editor.sentences {
    for word in sentence {
      style = style_of(word, sentence) else continue
      styles.push(StyledRange { start: word.start, end: word.end(), style })
    }
  }

  frame.cursor = Page.new(editor.text(), frame.columns).draw(edit frame, styles, editor.cursor)
}

// The letter scrolls along with the account.
fn draw_letter(edit frame: Frame, editor: Editor) {
  var text = letter.opening(editor.case, editor.sentences, editor.reader)
  var styles = List<StyledRange>(), focus = text.size
  for piece in editor.letter_body() {
    text.add(piece.gap)
    if piece.source <= editor.cursor { focus = text.size }
    if piece.is_changed {
      styles.push(StyledRange {
        start: text.size,
        end: text.size + piece.text.size,
        style: changed_style,
      })
    }

    text.add(piece.text)
  }

  text.add(letter.closing(editor.case))
  _ = Page.new(text, frame.columns).draw(edit frame, styles, focus)
}
