// Words a sentence for one reader, once each word's role is known.
import unicode
import ./chars
import ./people { Form, Person, PersonId, Reader }
import ./roles { Ending, Mention, Stranger }
import ./syntax
import ./verbs { Inflection }
import ./wording_rules as rules { has_rival }
import ./words { Word }

// How a letter refers to someone at one place.
type Voice =
  | you  // in any form, such as "yours"
  | your_office
  | name
  | pronoun(Text)
  | pronoun_and_name(Text)  // A name alone can't stand in for "herself".

fn refers_to(word: Word, id: PersonId) -> Bool {
  claim result == (word.named.has(id) or (word.role is :mention(mention) and mention.person == id))

  word.named.has(id) or (word.role is :mention(mention) and mention.person == id)
}

// Whether this pronoun, put at `at`, could be taken for someone other than the person who's meant.
// The reader is "you", and so is no rival. A reflexive can only point back, and so can a pronoun
// for a stranger, since "her" in "her daughter" isn't the daughter.
fn is_ambiguous(
  sentence: [Word],
  at: Size,
  pronoun: Str,
  meant: Mention,
  people: [Person],
  reader: PersonId,
) -> Bool {
  claim result == rules.could_mean_another(sentence, at, pronoun, meant, people, reader)

  reach = if meant.form is :reflexive { at } else { sentence.size }
  for id, other in people {
    is_unstated = other.pronouns.is_empty() and id != Reader.agency.id
    fits = other.goes_by(pronoun) or (is_unstated and pronoun is not "it" | "its" | "itself")
    if id == meant.person or id == reader or not fits { continue }
    if sentence[..reach].any(word => refers_to(word, id)) { return true }
  }

  sentence[..at].any(word => match word.role {
    :stranger(stranger) => stranger.could_be(pronoun)
    :group(member) => member.person != reader and Stranger.group.could_be(pronoun)
    else => false
  })
}

// Keeps the pronoun that was typed if it's one of the person's own, and otherwise uses their first.
fn stated_pronoun(person: Person, form: Form, typed: Str) -> Text? {
  claim result == rules.own_pronoun(person, form, typed)
  claim (result is none) == person.pronouns.is_empty()
  claim if result is some(word) {
    any set in person.pronouns { set.spells(form, word) }
  }

  if person.pronouns.any(set => set.spells(form, typed)) { return typed }
  (try person.pronouns.first()).word(form)
}

// As the agency is in "a clerk at the Housing Office", but not in "at the Housing Office's
// request".
fn is_place(sentence: [Word], at: Size, meant: Mention) -> Bool {
  meant.person == Reader.agency.id
    and meant.form is :subject | :object
    and sentence[at].is_name()
    and syntax.key_at(sentence, at - 1) == "at"
}

fn voice(sentence: [Word], at: Size, meant: Mention, people: [Person], reader: PersonId) -> Voice {
  require at < sentence.size and meant.person < people.size

  // The reader, and nobody else, is "you" or "your office".
  claim (result is :you | :your_office) == (meant.person == reader)

  // No person is called an office, and the agency is only where it was named after "at".
  claim if result is :your_office {
    meant.person == Reader.agency.id
      and sentence[at].is_name()
      and at > 0
      and sentence[at - 1].key == "at"
  }

  // A pronoun is always one that the person has stated.
  claim if result is :pronoun(word) | :pronoun_and_name(word) {
    any set in people[meant.person].pronouns { set.spells(meant.form, word) }
  }

  // It never stands alone if it could mean someone else in the sentence.
  claim if result is :pronoun(word) {
    not has_rival(
      if meant.form is :reflexive { sentence[..at] } else { sentence },
      word,
      meant.person,
      people,
      reader,
    )
  }

  // Nor does it if the letter leaves out that person's last mention.
  claim if result is :pronoun(_) { not sentence[at].stranded_for.has(reader) }

  if meant.person == reader {
    return if is_place(sentence, at, meant) { :your_office } else { :you }
  }

  if sentence[at].is_name() { return :name }
  pronoun = stated_pronoun(people[meant.person], meant.form, sentence[at].key) else return :name
  is_unclear = sentence[at].stranded_for.has(reader)
    or is_ambiguous(sentence, at, pronoun, meant, people, reader)
  if not is_unclear { return :pronoun(pronoun) }
  if meant.form is :reflexive { :pronoun_and_name(pronoun) } else { :name }
}

table second_person(form: Form, is_plural: Bool) -> Str {
  :subject or :object | _     => "you"
  :determiner         | _     => "your"
  :possessive         | _     => "yours"
  :reflexive          | false => "yourself"
  :reflexive          | true  => "yourselves"
}

// The reader takes the possessive in "a friend of yours".
fn readers_form(sentence: [Word], at: Size, form: Form) -> Form {
  if form is :subject | :object and syntax.follows_a_friend_of(sentence, at) {
    :possessive
  } else {
    form
  }
}

fn name_as(person: Person, form: Form) -> Text {
  owner = if person.is_plural and person.name.ends_with("s") {
    "{person.name}'"
  } else {
    "{person.name}'s"
  }

  match form {
    :subject | :object => person.name
    :determiner | :possessive => owner
    :reflexive => "{owner} self"
  }
}

// Gives a new word the capitals and the kind of apostrophe of the one that it replaces.
fn in_style_of(typed: Str, word: Str) -> Text {
  claim rules.reads_as(result, word)

  styled: Text = if typed.contains("’") { word.replace("'", "’") } else { word }
  if typed.char_count() > 1 and typed == unicode.upper(typed) { return unicode.upper(styled) }
  if chars.is_capitalized(typed) { chars.capitalize(styled) } else { styled }
}

fn mention_text(sentence: [Word], at: Size, form: Form, person: Person, voiced: Voice) -> Text {
  word = sentence[at]
  match voiced {
    :you => {
      you = second_person(readers_form(sentence, at, form), person.is_plural)
      if not word.is_name() { return in_style_of(word.text, you) }
      if syntax.is_first(sentence, at) { chars.capitalize(you) } else { you }
    }
    :your_office => "your office"
    :name if word.is_name() => word.text
    :name if chars.is_capitalized(word.text) => chars.capitalize(name_as(person, form))
    :name => name_as(person, form)
    :pronoun(pronoun) => in_style_of(word.text, pronoun)
    :pronoun_and_name(pronoun) => "{in_style_of(word.text, pronoun)} ({person.name})"
  }
}

// What a verb or an ending has to know about its subject, as this reader sees it.
data Subject { is_plural: Bool, is_name: Bool }

fn subject_at(sentence: [Word], at: Size, people: [Person], reader: PersonId) -> Subject {
  claim sentence[at].role is :mention(meant)
    and result.is_plural == rules.takes_plural(sentence, at, meant, people, reader)
    and result.is_name == rules.is_noun(sentence, at, meant, people, reader)

  :mention(meant) = sentence[at].role else panic("a subject is always a mention")
  match voice(sentence, at, meant, people, reader) {
    :you => Subject { is_plural: true, is_name: false }
    :your_office => Subject { is_plural: false, is_name: true }
    :name => Subject { is_plural: people[meant.person].is_plural, is_name: true }
    :pronoun(word) | :pronoun_and_name(word) => Subject {
      is_plural: word is "they" | "them",
      is_name: false,
    }
  }
}

// The form of a verb that this reader sees, if its subject is the mention at `subject`.
pub fn verb_form(
  sentence: [Word],
  subject: Size,
  forms: Inflection,
  people: [Person],
  reader: PersonId,
) -> Text {
  if subject_at(sentence, subject, people, reader).is_plural {
    forms.plural
  } else {
    forms.singular
  }
}

fn ending_text(ending: Ending, subject: Subject) -> Text {
  match (subject.is_name, subject.is_plural) {
    (false, false) => ending.singular
    (false, true) => ending.plural
    (true, false) => ending.after_name
    (true, true) => ending.after_plural_name
  }
}

// Returns what the reader sees in place of one word.
pub fn wording(sentence: [Word], at: Size, people: [Person], reader: PersonId) -> Text {
  require at < sentence.size

  // A quotation never changes, whatever role it was given, and nor does a word that's in doubt.
  claim if sentence[at].kind is :quotation(_) { result == sentence[at].text }
  claim if sentence[at].role is :in_doubt(_) { result == sentence[at].text }

  // The reader is "your office", or the form of "you" that belongs there, as in "a friend of
  // yours".
  claim if sentence[at].kind is not :quotation(_)
      and sentence[at].role is :mention(meant)
      and meant.person == reader {
    rules.is_right_for_reader(result, sentence, at, meant, people)
  }

  claim if sentence[at].kind is not :quotation(_)
      and sentence[at].role is :group(member)
      and member.person == reader {
    rules.is_you(result, sentence, at, member.form, is_plural: true)
  }

  // Anyone but the reader keeps a name that was typed. In place of a pronoun they get one that they
  // stated wherever it's clear, and otherwise their name.
  claim if sentence[at].kind is not :quotation(_)
      and sentence[at].role is :mention(meant)
      and meant.person != reader {
    rules.is_right_for_another(result, sentence, at, meant, people, reader)
  }

  // A verb agrees with the mention that it's attached to, and so does an ending such as 's.
  claim if sentence[at].kind is not :quotation(_) and sentence[at].role is :verb(subject, forms) {
    sentence[subject].role is :mention(meant)
      and rules.reads_as(
        result,
        if rules.takes_plural(sentence, subject, meant, people, reader) {
          forms.plural
        } else {
          forms.singular
        },
      )
  }

  claim if sentence[at].kind is not :quotation(_)
      and sentence[at].role is :ending(subject, ending) {
    sentence[subject].role is :mention(meant)
      and rules.is_right_ending(
        result,
        sentence[at].text,
        ending,
        sentence,
        subject,
        meant,
        people,
        reader,
      )
  }

  // Someone who isn't listed stays as typed, and so does a word that's attached to nobody.
  claim if sentence[at].role is :literal | :stranger(_) { result == sentence[at].text }
  claim if sentence[at].role is :group(member) and member.person != reader {
    result == sentence[at].text
  }

  word = sentence[at]
  if word.kind is :quotation(_) { return word.text }
  match word.role {
    :literal | :stranger(_) | :in_doubt(_) => word.text
    :mention(meant) => {
      voiced = voice(sentence, at, meant, people, reader)
      mention_text(sentence, at, meant.form, people[meant.person], voiced)
    }
    :group(member) if member.person == reader => in_style_of(
      word.text,
      second_person(readers_form(sentence, at, member.form), is_plural: true),
    )
    :group(_) => word.text
    :verb(subject, forms) =>
      in_style_of(word.text, verb_form(sentence, subject, forms, people, reader))
    :ending(position, ending) => {
      subject = subject_at(sentence, position, people, reader)
      if subject.is_name and sentence[position].is_name() { return word.text }

      // The ending is the friend's in "A friend of Ms. Vale's been calling".
      if syntax.follows_a_friend_of(sentence, position) {
        return in_style_of(word.text, ending.after_name)
      }

      in_style_of(word.text, ending_text(ending, subject))
    }
  }
}

// Whichever way the letter words a subject, its verb goes with that. This looks only at the two
// texts, and not at how either was chosen, so no letter has "you has", "they has" or "Sam have".
pub proof fn verb_agrees_with_what_is_shown(
  sentence: [Word],
  at: Size,
  subject: Size,
  forms: Inflection,
  meant: Mention,
  people: [Person],
  reader: PersonId,
) {
  require at < sentence.size and subject < sentence.size and meant.person < people.size
  require sentence[at].kind is not :quotation(_) and sentence[at].role == :verb(subject, forms)
  require sentence[subject].kind is not :quotation(_) and sentence[subject].role == :mention(meant)
  require meant.form is :subject | :object

  claim if wording(sentence, subject, people, reader) returns shown {
    if wording(sentence, at, people, reader) returns verb {
      rules.agree(shown, verb, forms, sentence[subject], meant, people[meant.person], reader)
    }
  }
}
