// The account as the caseworker typed it, with her tags and her answers. Every letter is worked
// out afresh from this.
import json { Json }
import ./earlier_pronouns { EarlierPronouns }
import ./people { Form, PersonId }

// What the writer has said that a word means.
pub type Answer =
  | tagged(PersonId)  // She picked this name from the list as she typed.
  | person(PersonId)
  | person_as(PersonId, Form)
  | group_with(PersonId)  // "They" are this person and others.
  | verb_of(PersonId)
  | short_for_is
  | short_for_has
  | ownership  // The 's of "Ms. Vale's form".
  | as_typed
  | about_name(key: Text, is_person: Bool)  // An unlisted name is a person's, or isn't.

pub Answer is Json

pub fn Answer.who(self) -> PersonId? {
  match self {
    :tagged(id) | :person(id) | :person_as(id, _) | :group_with(id) | :verb_of(id) => id
    :short_for_is | :short_for_has | :ownership | :as_typed | :about_name(..) => none
  }
}

// What this answer becomes when someone is removed, and everyone after them moves up.
fn Answer.without(self, removed: PersonId) -> Answer {
  match self {
    _ if @who() == removed => :as_typed
    :tagged(id) if id > removed => :tagged(id - 1)
    :person(id) if id > removed => :person(id - 1)
    :person_as(id, form) if id > removed => :person_as(id - 1, form)
    :group_with(id) if id > removed => :group_with(id - 1)
    :verb_of(id) if id > removed => :verb_of(id - 1)
    else => self
  }
}

// A mark counts only while its bytes are exactly one word, so an answer about "her" says nothing
// once that has grown into "here".
pub data Mark { start: Size, end: Size, answer: Answer } where start < end
pub Mark is Json

// Like a mark, this counts only while its bytes are exactly one word.
pub data Place { start: Size, end: Size } where start < end
pub Place is Json

pub data Account {
  text: Text = "",
  marks: List<Mark> = [],
  unlisted_names: Map<Text, Bool> = Map(),       // whether each is a person, by its key
  earlier_pronouns: List<EarlierPronouns> = [],  // the oldest first
}

pub Account is Json { earlier_pronouns as "restatements" }

// The marks on either side stay with their words, and any that the change cuts into are dropped.
pub fn Account.replace(edit self, start: Size, end: Size, replacement: Str) {
  require start <= end <= @text.size

  @text = "{@text[..start]}{replacement}{@text[end..]}"
  @marks.retain(mark => mark.end <= start or end <= mark.start)
  growth = replacement.size - (end - start)
  for edit mark in @marks {
    if mark.start >= end {
      mark = Mark { ..mark, start: mark.start + growth, end: mark.end + growth }
    }
  }

  for edit earlier in @earlier_pronouns {
    earlier.words.retain(word => word.end <= start or end <= word.start)
    for edit word in earlier.words {
      if word.start >= end {
        word = Place { start: word.start + growth, end: word.end + growth }
      }
    }
  }
}

// Records an answer, in place of any earlier one about the same words. One about an unlisted name
// holds wherever that name is, and so isn't kept with any word.
pub fn Account.mark(edit self, mark: Mark) {
  claim @text == old @text

  if mark.answer is :about_name(key, is_person) {
    @unlisted_names[key] = is_person
    return
  }

  @marks.retain(other => other.end <= mark.start or mark.end <= other.start)
  @marks.push(mark)
}

// Everyone after this person moves up.
pub fn Account.forget(edit self, removed: PersonId) {
  @marks = @marks.map(mark => Mark { ..mark, answer: mark.answer.without(removed) })
  @earlier_pronouns = earlier_pronouns.without_person(replace(edit @earlier_pronouns, []), removed)
}
