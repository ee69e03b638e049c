// A stretch of an account, such as a word, a name or a passage.
import json { Json }

// The bytes from `start` up to `end`.
pub data Span { start: Size, end: Size } where start < end
pub Span is Json

pub fn Span.covers(self, offset: Size) -> Bool { @start <= offset < @end }
pub fn Span.overlaps(self, other: Span) -> Bool { @start < other.end and other.start < @end }

pub fn Span.join(self, other: Span) -> Span {
  Span { start: min(@start, other.start), end: max(@end, other.end) }
}

pub fn Span.moved_to(self, start: Size) -> Span { Span { start, end: start + (@end - @start) } }

// Something that's kept about a stretch of the account, and so has to follow it through edits.
pub trait Placed {
  span(self) -> Span
  move_to(edit self, start: Size)
}

pub Span is Placed {
  fn span(self) -> Span { self }
  fn move_to(edit self, start: Size) { self = @moved_to(start) }
}

// The bytes from `start` up to `end`, which may be none, have given way to `size` others. This
// drops what that cuts into, and moves what comes after it.
pub fn follow_edit<T: Placed>(edit all: List<T>, start: Size, end: Size, size: Size) {
  all.retain(each => each.span().end <= start or end <= each.span().start)
  growth = size - (end - start)
  for edit each in all {
    if each.span().start >= end { each.move_to(each.span().start + growth) }
  }
}
