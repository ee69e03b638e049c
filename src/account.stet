// The account as the caseworker typed it, with her tags and her answers. Every letter is worked
// out afresh from this.
import json { Json }
import ./people { Form, Person, PersonId, Pronouns }

// What the writer has said that a word means.
pub type Answer =
  | tagged(PersonId)  // She picked this name from the list as she typed.
  | person(PersonId)
  | person_as(PersonId, Form)
  | group_with(PersonId)  // "They" are this person and others.
  | verb_of(PersonId)
  | short_for_is
  | short_for_has
  | ownership  // The 's of "Ms. Vale's form".
  | as_typed
  | about_name(key: Text, is_person: Bool)  // An unlisted name is a person's, or isn't.

pub Answer is Json

pub fn Answer.who(self) -> PersonId? {
  match self {
    :tagged(id) | :person(id) | :person_as(id, _) | :group_with(id) | :verb_of(id) => id
    :short_for_is | :short_for_has | :ownership | :as_typed | :about_name(..) => none
  }
}

// What this answer becomes when someone is removed, and everyone after them moves up.
fn Answer.without(self, removed: PersonId) -> Answer {
  match self {
    _ if @who() == removed => :as_typed
    :tagged(id) if id > removed => :tagged(id - 1)
    :person(id) if id > removed => :person(id - 1)
    :person_as(id, form) if id > removed => :person_as(id - 1, form)
    :group_with(id) if id > removed => :group_with(id - 1)
    :verb_of(id) if id > removed => :verb_of(id - 1)
    else => self
  }
}

// A mark counts only while its bytes are exactly one word, so an answer about "her" says nothing
// once that has grown into "here".
pub data Mark { start: Size, end: Size, answer: Answer } where start < end
pub Mark is Json

// Like a mark, this counts only while its bytes are exactly one word.
pub data Place { start: Size, end: Size } where start < end
pub Place is Json

// A change of someone's pronouns. `words` were typed before it, and after any earlier change that
// mattered to them. They're still read by the pronouns that everyone had then. Giving pronouns to
// someone with none is no change, though an older case.json may list it as one.
pub data Restatement { person: PersonId, earlier: List<Pronouns>, words: List<Place> }
pub Restatement is Json

pub data Account {
  text: Text = "",
  marks: List<Mark> = [],
  unlisted_names: Map<Text, Bool> = Map(),  // whether each is a person, by its key
  restatements: List<Restatement> = [],     // the oldest first
}

pub Account is Json

// The marks on either side stay with their words, and any that the change cuts into are dropped.
pub fn Account.replace(edit self, start: Size, end: Size, replacement: Str) {
  require start <= end <= @text.size

  @text = "{@text[..start]}{replacement}{@text[end..]}"
  @marks.retain(mark => mark.end <= start or end <= mark.start)
  growth = replacement.size - (end - start)
  for edit mark in @marks {
    if mark.start >= end {
      mark = Mark { ..mark, start: mark.start + growth, end: mark.end + growth }
    }
  }

  for edit restatement in @restatements {
    restatement.words.retain(word => word.end <= start or end <= word.start)
    for edit word in restatement.words {
      if word.start >= end {
        word = Place { start: word.start + growth, end: word.end + growth }
      }
    }
  }
}

// Records an answer, in place of any earlier one about the same words. One about an unlisted name
// holds wherever that name is, and so isn't kept with any word.
pub fn Account.mark(edit self, mark: Mark) {
  claim @text == old @text

  if mark.answer is :about_name(key, is_person) {
    @unlisted_names[key] = is_person
    return
  }

  @marks.retain(other => other.end <= mark.start or mark.end <= other.start)
  @marks.push(mark)
}

// The people as they were before this restatement, and all those after it. Anyone who had no
// pronouns then has the next that they were given.
pub fn Account.people_before(self, number: Size, now: [Person]) -> List<Person> {
  // No word is read as though someone had no pronouns, once they have some.
  claim result.size == now.size and every id, person in result {
    if person.pronouns.is_empty() { now[id].pronouns.is_empty() }
  }

  var then = copy now
  for restatement in reverse @restatements[number..] {
    if not restatement.earlier.is_empty() {
      then[restatement.person].pronouns = restatement.earlier
    }
  }

  then
}

// Everyone after this person moves up. The words of their restatements pass to the next one.
pub fn Account.forget(edit self, removed: PersonId) {
  @marks = @marks.map(mark => Mark { ..mark, answer: mark.answer.without(removed) })
  var words = List<Place>()
  for restatement in replace(edit @restatements, []) {
    words += restatement.words
    if restatement.person == removed { continue }
    person = if restatement.person > removed { restatement.person - 1 } else { restatement.person }
    @restatements.push(Restatement { ..restatement, person, words: replace(edit words, []) })
  }
}
