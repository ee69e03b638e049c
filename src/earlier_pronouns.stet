// A word is read by the pronouns that people had when it was typed, and the writer's answers
// outlast any later pronouns. All the code for those two rules is here.
//
// When someone's pronouns change, `before_change` notes the earlier ones for the account to keep.
// As the account is split, a `History` of those notes gives each word its `earlier_people`. From
// then on, whatever decides who a word means has to ask `people_for`.
import json { Json }
import ./account { Account, Answered }
import ./names { Spelling }
import ./people { Person, PersonId, Pronouns }
import ./pronoun_forms
import ./roles { UnlistedName }
import ./span { Span }
import ./splitting
import ./words { Word }

// The pronouns that someone had until a change. `words` were typed before it, and after any earlier
// change that mattered to them. An older case.json may have one with no pronouns, which is no
// change.
pub data EarlierPronouns { person: PersonId, pronouns: List<Pronouns>, words: List<Span> }

pub EarlierPronouns is Json { pronouns as "earlier" }

// What the account has to keep, if anything, before this person is given new pronouns. It lists the
// words that those could make the editor read in another way. That takes in quoted words, whose
// quotation marks may be moved later.
pub fn before_change(
  account: Account,
  now: [Person],
  id: PersonId,
  pronouns: [Pronouns],
) -> EarlierPronouns? {
  claim if result is some(earlier) { earlier.person == id }

  (before, after) = (now[id], Person { ..now[id], pronouns: copy pronouns })

  // Someone with no pronouns is taken to have had the new ones all along.
  if before.pronouns.is_empty() { return none }

  // "It" has a say in names. Cleared pronouns give way to the next ones, which could be any words.
  are_all_affected = before.goes_by("it") != after.goes_by("it") or pronouns.is_empty()
  either = now + [after]
  affected = splitting.split_unquoted(account, now)
    .filter(
      word => word.earlier_people is none
        and (are_all_affected or not pronoun_forms.spelled(word.key, either).is_empty())
    )
    .map(word => word.span())
  if affected.is_empty() and account.earlier_pronouns.is_empty() { return none }
  EarlierPronouns { person: id, pronouns: before.pronouns, words: affected }
}

// Everyone after this person moves up. The words of their changes pass to the next change.
pub fn without_person(take all: List<EarlierPronouns>, removed: PersonId) -> List<EarlierPronouns> {
  var kept = List<EarlierPronouns>(), words = List<Span>()
  for earlier in take all {
    words += earlier.words
    if earlier.person == removed { continue }
    person = if earlier.person > removed { earlier.person - 1 } else { earlier.person }
    kept.push(EarlierPronouns { ..earlier, person, words: replace(edit words, []) })
  }

  kept
}

// The people as they were before all of these changes. Anyone who had no pronouns then has the next
// that they were given.
fn undo(changes: [EarlierPronouns], now: [Person]) -> List<Person> {
  // No word is read as though someone had no pronouns, once they have some.
  claim result.size == now.size and every id, person in result {
    if person.pronouns.is_empty() { now[id].pronouns.is_empty() }
  }

  var people = copy now
  for earlier in reverse changes {
    if not earlier.pronouns.is_empty() { people[earlier.person].pronouns = earlier.pronouns }
  }

  people
}

// An account's earlier pronouns, arranged for looking up each word as it's split. Going by "it" has
// a say in how a name may be shortened, so the spellings of names depend on pronouns too.
pub type History {
  spellings_now: List<Spelling>,
  spellings_without_pronouns: List<Spelling>,
  earlier: List<EarlierPeople>,   // one for each change
  words: Map<Size, EarlierWord>,  // by their start
}

data EarlierPeople { people: Frozen<List<Person>>, spellings: List<Spelling> }

// `change` is the first one that mattered to the word.
data EarlierWord { span: Span, change: Size }

pub fn History.new(account: Account, now: [Person]) -> History {
  changes = account.earlier_pronouns

  // A word that an answer made a pronoun can be listed again, and then has the later change.
  var words = Map<Size, EarlierWord>()
  for change, earlier in changes {
    for word in earlier.words { words[word.start] = EarlierWord { span: word, change } }
  }

  History {
    spellings_now: names.spellings(now),
    spellings_without_pronouns: names.spellings(now.map(each => Person { ..each, pronouns: [] })),
    earlier: List.filled_by(changes.size, change => {
      people = undo(changes[change..], now)
      EarlierPeople { spellings: names.spellings(people), people: Frozen.of(people) }
    }),
    words,
  }
}

// The spellings by which to look for a name at this offset. `answered` is any answer that starts
// there.
pub fn History.spellings_at(self, text: Str, start: Size, answered: Answered?) -> [Spelling] {
  from self

  if answered is some(given) and is_answered_name(text, given, @spellings_without_pronouns) {
    return @spellings_without_pronouns
  }

  if @words.get(start) is some(typed) { @earlier[typed.change].spellings } else { @spellings_now }
}

// The people as they were when this word was typed, if a change since then has mattered to it.
pub fn History.earlier_people(self, word: Word) -> Frozen<List<Person>>? {
  typed = try @words.get(word.start)
  people = @earlier[typed.change].people
  if typed.span != word.span() or is_answered_pronoun(word, people) { none } else { people }
}

// The people with the pronouns that decide who this word means.
pub fn people_for(word: Word, now: [Person]) -> [Person] {
  if word.earlier_people is some(earlier) { earlier } else { now }
}

// The rest of this file is the second rule. An answer says that a word is a listed name, a pronoun
// or part of an unlisted name, and it stays that whatever pronouns anyone is given.

// Whether the writer has said whose name this is, by these spellings. "Acme" is short for Acme
// Homes while that has no pronouns, and once it's answered, stays so even if Acme Homes is given
// "it".
fn is_answered_name(text: Str, given: Answered, spellings: [Spelling]) -> Bool {
  given.answer is :person(id) | :person_as(id, _)
    and names.longest_name_at(text, given.span().start, spellings) is some((_, end, named))
    and end == given.span().end
    and named.has(id)
}

// Whether the writer has said who a word is, though it was no pronoun when it was typed. It counts
// as typed at that answer, since only the pronouns of that time can tell its form.
fn is_answered_pronoun(word: Word, earlier: [Person]) -> Bool {
  word.kind is :plain
    and word.answer is some(:person(_) | :person_as(..))
    and pronoun_forms.spelled(word.key, earlier).is_empty()
}

// A pronoun is in no unlisted name, but the answer that "Em" is a person holds even once "em" is
// somebody's pronoun.
pub fn may_be_in_unlisted_name(word: Word, account: Account, now: [Person]) -> Bool {
  pronoun_forms.spelled(word.key, people_for(word, now)).is_empty()
    or account.unlisted_names.any(
      (key, is_person) => is_person and key.words().has(names.plainly(word.text))
    )
}

// That "Em" is then no pronoun, unless the word has an answer of its own.
pub fn may_be_pronoun(word: Word, unlisted: [UnlistedName]) -> Bool {
  word.kind is :plain and (word.answer is not none or is_person(word, unlisted) != true)
}

// Whether new pronouns may bring a question about this word. They may if it meant nobody listed by
// the earlier ones, and neither it nor a name that it's in has an answer.
pub fn may_be_asked_again(word: Word, unlisted: [UnlistedName]) -> Bool {
  word.kind is :plain
    and word.earlier_people is not none
    and word.role is :literal | :stranger(_)
    and word.answer is none
    and is_person(word, unlisted) is none
}

// The writer's answer about the unlisted name that this word is in.
fn is_person(word: Word, unlisted: [UnlistedName]) -> Bool? {
  (try unlisted.first_where(name => name.span.covers(word.start))).is_person
}
