// Renames or removes one of a case's people, or changes their pronouns, and keeps the account's
// words meaning whom they did. A case checks all its answers at each change, so the loops here work
// on a copy of its account.
import ./account { Answer }
import ./case { Case }
import ./chars
import ./earlier_pronouns
import ./names
import ./people { Person, PersonId, Reader }
import ./span { Span }
import ./splitting
import ./words { Word }

pub fn update(edit case: Case, id: PersonId, take person: Person) {
  require id < case.people.size

  is_renamed = person.name != case.people[id].name
  if person.pronouns != case.people[id].pronouns {
    if is_renamed and may_keep_old_name(case, id) { answer_as_read(edit case, id) }
    if earlier_pronouns.before_change(case.account, case.people, id, person.pronouns)
        is some(earlier) {
      case.account.earlier_pronouns.push(earlier)
    }

    case.people[id].pronouns = person.pronouns
  }

  if is_renamed { rename(edit case, id, person.name) }
  case.people[id] = person
}

// A quotation outlasts a renaming, and so may a short name or one that was said to be another's.
// Such a word will no longer show who "she" is.
fn may_keep_old_name(case: Case, id: PersonId) -> Bool {
  splitting.split(case.account, case.people).any(
    word => word.named.has(id)
      and (word.kind is not :name or (word.answer is some(answer) and answer.who() != id))
  )
}

// Answers each of this person's pronouns as it's read now. That's for when their name goes, since a
// "she" whose person is no longer named would pass to the next nearest woman.
fn answer_as_read(edit case: Case, id: PersonId) {
  sentences = case.read().sentences
  var account = copy case.account
  for sentence in sentences {
    for word in sentence {
      if word.answer is not none { continue }
      if not word.is_name() and word.role is :mention(mention) and mention.person == id {
        account.record(word.span(), :person_as(id, mention.form))
      } else if word.kind is :plain and word.named == [id] {
        // It has no role while its ending is in question, as in "she's gone".
        account.record(word.span(), :person_as(id, :subject))
      }
    }
  }

  case.account = account
}

// Rewrites each use of the whole name, and any other name for them that the new one doesn't cover.
// A quotation isn't a name, so it keeps the old one.
fn rename(edit case: Case, id: PersonId, name: Str) {
  sentences = case.read().sentences
  old_name = case.people[id].name
  var renamed = copy case.people
  renamed[id].name = name
  covered = name_spans(splitting.split(case.account, renamed))
  var account = copy case.account
  for sentence in reverse sentences {
    for at, word in reverse sentence {
      if not word.is_name() { continue }
      said = word.answer?.who()
      is_whole = word.named == [id] and names.ends_with_name(word.text, old_name)
      is_rewritten = match said {
        some(person) => person == id and (is_whole or not covered.has(word.span()))
        // A name of one word, such as "May", may not be a name at all.
        none => is_whole and (word.kind is :name or names.without_article(old_name).contains(" "))
      }

      if not is_rewritten { continue }

      text: Text = if at == 0 { chars.capitalize(name) } else { name }
      account.replace(word.start, word.end(), text)
      account.record(
        Span { start: word.start, end: word.start + text.size },
        word.answer else Answer.tagged(id),
      )
    }
  }

  case.account = account
}

fn name_spans(all: [Word]) -> Set<Span> {
  Set.of(all.filter(word => word.is_name()).map(word => word.span()))
}

// Their name stays in the text, and their pronouns are left as typed, so as not to pass to others.
// allow(slow-guard): this reads every answer anyway.
pub fn remove(edit case: Case, id: PersonId) {
  require Reader.all.size <= id < case.people.size

  answer_as_read(edit case, id)
  case.account.forget(id)
  _ = case.people.remove(id)
}
