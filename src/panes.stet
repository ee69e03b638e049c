// The account and one reader's letter, side by side.
import extra/term_ui as ui
import extra/tui { Event, Frame, Style, StyledRange }
import ./app { App }
import ./editor { Editor }
import ./letter
import ./page { Page }
import ./people { PersonId }
import ./roles { Question }
import ./span { Span }
import ./words { Word }

pub const doubt_style = Style { color: :black, background: :yellow }
const asked_style = Style { bold: true, reverse: true }
const quotation_style = Style { italic: true }
const left_out_style = Style { dim: true }
const changed_style = Style { color: :green, bold: true }

pub fn person_style(id: PersonId) -> Style {
  colors: [tui.Color; 4] = [:cyan, :magenta, :yellow, :blue]
  Style { color: colors[id % colors.size], underline: true }
}

pub fn show(edit app: App) {
  ui.row(height: :fill, () => {
    ui.panel("Account", width: :fill, () => ui.with_size((columns, rows) => {
      if app.mode is :typing { ui.on_event(event => handle(edit app, event, columns, rows)) }

      ui.canvas((edit frame) => draw_account(edit frame, app))
    }))

    ui.panel("Letter to {app.editor.case.people[app.editor.reader.id].name}", width: :fill, () => {
      ui.canvas((edit frame) => draw_letter(edit frame, app.editor, focus_of(app)))
    })
  })
}

// The offset in the account that both panes keep in view.
fn focus_of(app: App) -> Size {
  if app.asking() is some(asking) { asking.span().start } else { app.editor.cursor }
}

// Returns false if the event isn't for typing or moving the cursor.
fn handle(edit app: App, event: Event, columns: Size, rows: Size) -> Bool {
  if event is :key(:char(c), :plain) {
    app.type_char(c)
    return true
  }

  edit editor = app.editor
  match event {
    :paste(text) => editor.insert(text)
    :key(:enter, :plain) => editor.insert("\n")
    :key(:backspace, :plain) => editor.erase_to(editor.previous_offset())
    :key(:delete, :plain) => editor.erase_to(editor.next_offset())
    :key(key, mods) =>
      editor.move_to(destination(editor, key, mods, columns, rows) else return false)
    else => return false
  }

  true
}

fn destination(editor: Editor, key: tui.Key, mods: tui.Mods, columns: Size, rows: Size) -> Size? {
  page = Page.new(editor.text(), columns)
  match key {
    :left => editor.previous_offset()
    :right => editor.next_offset()
    :up => page.below(editor.cursor, -1)
    :down => page.below(editor.cursor, 1)
    :page_up => page.below(editor.cursor, -rows)
    :page_down => page.below(editor.cursor, rows)
    :home if mods is :ctrl => 0
    :end if mods is :ctrl => editor.text().size
    :home => page.row_start(editor.cursor)
    :end => page.row_end(editor.cursor)
    else => none
  }
}

// A verb or an ending takes the color of the person that it's attached to.
fn style_of(word: Word, sentence: [Word]) -> Style? {
  match word.role {
    :mention(mention) | :group(mention) => person_style(mention.person)
    :verb(subject, _) | :ending(subject, _) => style_of(sentence[subject], sentence)
    :in_doubt(_) => doubt_style
    _ if word.kind is :quotation(_) => quotation_style
    :literal | :stranger(_) => none
  }
}

fn styled(span: Span, style: Style) -> StyledRange {
  StyledRange { start: span.start, end: span.end, style }
}

// Dims the marks and whatever else lies between the words that the reader gets.
fn left_out_styles(editor: Editor) -> List<StyledRange> {
  var styles = List<StyledRange>(), start: Size = 0
  for sentence in editor.reading.sentences {
    for word in sentence {
      if not word.goes_to(editor.reader) { continue }
      if not editor.text()[start..word.start].is_blank() {
        styles.push(StyledRange { start, end: word.start, style: left_out_style })
      }

      start = word.end()
    }
  }

  styles.push(StyledRange { start, end: editor.text().size, style: left_out_style })
  styles
}

fn draw_account(edit frame: Frame, app: App) {
  reader = app.editor.reader
  var styles = left_out_styles(app.editor)
  for sentence in app.editor.reading.sentences {
    for word in sentence {
      style = style_of(word, sentence) else continue
      styles.push(styled(word.span(), Style { ..style, dim: not word.goes_to(reader) }))
      if word.role is :in_doubt(Question { topic: :is_person(name), .. }) {
        styles.push(styled(name.span, Style { ..style, dim: not name.readers.has(reader) }))
      }
    }
  }

  for mistake in app.editor.reading.mistakes { styles.push(styled(mistake.mark, doubt_style)) }

  if app.asking() is some(asking) { styles.push(styled(asking.span(), asked_style)) }
  if app.mode is :choosing_readers(choice) { styles.push(styled(choice.span, asked_style)) }

  place = Page.new(app.editor.text(), frame.columns).draw(edit frame, styles, focus_of(app))
  if app.mode is :typing { frame.cursor = place }
}

fn draw_letter(edit frame: Frame, editor: Editor, account_focus: Size) {
  var text = letter.opening(editor.case, editor.reading, editor.reader)
  var styles = List<StyledRange>(), focus = text.size
  for piece in editor.letter_body() {
    text.add(piece.gap)
    if piece.source <= account_focus { focus = text.size }
    if piece.is_changed {
      styles.push(StyledRange {
        start: text.size,
        end: text.size + piece.text.size,
        style: changed_style,
      })
    }

    text.add(piece.text)
  }

  text.add(letter.closing(editor.case))
  _ = Page.new(text, frame.columns).draw(edit frame, styles, focus)
}
