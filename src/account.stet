// The account as the caseworker typed it, with her tags and her answers. Every letter is worked
// out afresh from this.
import json { Json }
import ./earlier_pronouns { EarlierPronouns }
import ./people { Form, PersonId }
import ./span { Placed, Span, follow_edit }

// What the writer has said that a word means.
pub type Answer =
  | tagged(PersonId)  // She picked this name from the list as she typed.
  | person(PersonId)
  | person_as(PersonId, Form)
  | group_with(PersonId)  // "They" are this person and others.
  | verb_of(PersonId)
  | short_for_is
  | short_for_has
  | ownership  // The 's of "Ms. Vale's form".
  | as_typed
  | about_name(key: Text, is_person: Bool)  // An unlisted name is a person's, or isn't.

pub Answer is Json

pub fn Answer.who(self) -> PersonId? {
  match self {
    :tagged(id) | :person(id) | :person_as(id, _) | :group_with(id) | :verb_of(id) => id
    :short_for_is | :short_for_has | :ownership | :as_typed | :about_name(..) => none
  }
}

// What this answer becomes when someone is removed, and everyone after them moves up.
fn Answer.without(self, removed: PersonId) -> Answer {
  match self {
    _ if @who() == removed => :as_typed
    :tagged(id) if id > removed => :tagged(id - 1)
    :person(id) if id > removed => :person(id - 1)
    :person_as(id, form) if id > removed => :person_as(id - 1, form)
    :group_with(id) if id > removed => :group_with(id - 1)
    :verb_of(id) if id > removed => :verb_of(id - 1)
    else => self
  }
}

// This counts only while its span is exactly one word, so an answer about "her" says nothing once
// that has grown into "here". It spells its span out only because case.json does.
pub type Answered { start: Size, end: Size, pub readonly answer: Answer } where start < end
pub Answered is Json

pub fn Answered.new(span: Span, take answer: Answer) -> Answered {
  Answered { start: span.start, end: span.end, answer }
}

pub Answered is Placed {
  fn span(self) -> Span { Span { start: @start, end: @end } }

  fn move_to(edit self, start: Size) {
    self = Answered { ..self, start, end: @span().moved_to(start).end }
  }
}

pub data Account {
  text: Text = "",
  answers: List<Answered> = [],
  unlisted_names: Map<Text, Bool> = Map(),       // whether each is a person, by its key
  earlier_pronouns: List<EarlierPronouns> = [],  // the oldest first
}

pub Account is Json { answers as "marks", earlier_pronouns as "restatements" }

// The words on either side keep their answers and their earlier pronouns. Any that the change cuts
// into lose both.
pub fn Account.replace(edit self, start: Size, end: Size, replacement: Str) {
  require start <= end <= @text.size

  @text = "{@text[..start]}{replacement}{@text[end..]}"
  follow_edit(edit @answers, start, end, replacement.size)
  for edit earlier in @earlier_pronouns {
    follow_edit(edit earlier.words, start, end, replacement.size)
  }
}

// Records an answer, in place of any earlier one about the same words. One about an unlisted name
// holds wherever that name is, and so isn't kept with any word.
pub fn Account.record(edit self, span: Span, answer: Answer) {
  claim @text == old @text

  if answer is :about_name(key, is_person) {
    @unlisted_names[key] = is_person
    return
  }

  @answers.retain(other => not span.overlaps(other.span()))
  @answers.push(Answered(span, answer))
}

// Everyone after this person moves up.
pub fn Account.forget(edit self, removed: PersonId) {
  @answers = @answers.map(each => Answered { ..each, answer: each.answer.without(removed) })
  @earlier_pronouns = earlier_pronouns.without_person(replace(edit @earlier_pronouns, []), removed)
}
