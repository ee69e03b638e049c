// Picks the text whose readers are to be set.
import unicode
import ./case { Reading }
import ./chars
import ./passage_marks { Audience, all_readers, audience_where, nobody }
import ./passages { Passage }
import ./people { Reader }
import ./span { Span }
import ./words

// `passage` is none if the text has no marks of its own yet.
pub data Choice { span: Span, passage: Passage? = none, ticked: Audience = all_readers }

pub fn Choice.toggle(edit self, reader: Reader) {
  before = @ticked
  @ticked = audience_where(other => before.has(other) != (other == reader))
}

// The innermost passage at the cursor, or else its sentence. An empty account has neither.
pub fn at_cursor(reading: Reading, text: Str, cursor: Size) -> Choice? {
  require cursor <= text.size

  near = nearest_text(text, cursor)
  for offset in [cursor, near] {
    passage = reading.passages.last_where(passage => passage.holds(offset)) else continue
    return Choice { span: passage.span(text), passage, ticked: passage.listed else nobody }
  }

  sentence = reading.sentences[try words.last_begun(reading.sentences, near)]
  Choice { span: uncut(words.span_of(sentence), reading, text) }
}

// In white space, the cursor goes with what's before it, unless that's an indent.
fn nearest_text(text: Str, cursor: Size) -> Size {
  if not chars.after(text, cursor).is_space() { return cursor }
  (earlier, before) = unicode.split_suffix_where(text[..cursor], c => c.is_space())
  (after, later) = unicode.split_prefix_where(text[cursor..], c => c.is_space())
  is_indent = before.contains("\n") and not after.contains("\n") and not later.is_empty()
  if is_indent or earlier.is_empty() { cursor + after.size } else { earlier.size - 1 }
}

// Takes the paragraph of the cursor's sentence.
pub fn Choice.widen(edit self, reading: Reading, text: Str, cursor: Size) {
  require cursor <= text.size

  if @passage is not none { return }
  sentences = reading.sentences
  at = words.last_begun(sentences, nearest_text(text, cursor)) else return
  var first = at, last = at
  while first > 0 and not sentences[first][0].starts_paragraph() { first -= 1 }
  while last + 1 < sentences.size and not sentences[last + 1][0].starts_paragraph() { last += 1 }
  @span = uncut(words.span_of(sentences[first]).join(words.span_of(sentences[last])), reading, text)
}

// Grows a span until it cuts no passage and no sentence. A ]] inside another passage would close
// that one, and let the rest of it out.
fn uncut(first: Span, reading: Reading, text: Str) -> Span {
  wholes = reading.passages.map(passage => passage.span(text))
    + reading.sentences.map(sentence => words.span_of(sentence))
  var span = first
  loop {
    before = span
    for whole in wholes {
      if whole.overlaps(span) { span = span.join(whole) }
    }

    if span == before { return span }
  }
}
