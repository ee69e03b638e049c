// What a letter has to say in place of each word, for the claims in retell.stet. This is kept apart
// from that code on purpose, so that one slip can't change both.
import unicode
import ./chars
import ./people { Form, Person, PersonId, Reader }
import ./roles { Mention, Stranger }
import ./syntax
import ./words { Word }

// Whether what's shown is this word, in any capitals and with either kind of apostrophe.
pub spec fn reads_as(shown: Str, word: Str) -> Bool {
  has_letters(shown, word) or has_letters(shown, word.replace("'", "’"))
}

spec fn has_letters(shown: Str, word: Str) -> Bool {
  shown == word
    or shown == chars.capitalized(word)
    or (word.size <= Size.max_items() and shown == unicode.upper(word))
}

// Whether what's shown is the person's name, as in "Kai", "Kai's" and "Kai's self".
pub spec fn names(shown: Str, person: Person, form: Form) -> Bool {
  mark = if person.is_plural and person.name.ends_with("s") { "'" } else { "'s" }
  name = match form {
    :subject | :object => "{person.name}"
    :determiner | :possessive => "{person.name}{mark}"
    :reflexive => "{person.name}{mark} self"
  }

  shown == name or shown == chars.capitalized(name)
}

// The pronoun that was typed if it's one of the person's own, or else their first, if they have
// one.
pub spec fn own_pronoun(person: Person, form: Form, typed: Str) -> Text? {
  if person.pronouns.is_empty() { return none }
  is_own = any set in person.pronouns { set.spells(form, typed) }
  if is_own { typed } else { person.pronouns[0].word(form) }
}

// Whether the pronoun, put at `at`, could mean someone else in the sentence.
pub spec fn could_mean_another(
  sentence: [Word],
  at: Size,
  pronoun: Str,
  meant: Mention,
  people: [Person],
  reader: PersonId,
) -> Bool {
  reach = if meant.form is :reflexive { sentence[..at] } else { sentence }
  has_rival(reach, pronoun, meant.person, people, reader)
    or has_unlisted_rival(sentence[..at], pronoun, reader)
}

// Whether anyone but the reader and the person who's meant is in these words and goes by the
// pronoun.
pub spec fn has_rival(
  words: [Word],
  pronoun: Str,
  meant: PersonId,
  people: [Person],
  reader: PersonId,
) -> Bool {
  any id in 0..people.size {
    id != meant and id != reader and people[id].goes_by(pronoun) and any word in words {
      word.named.has(id) or (word.role is :mention(mention) and mention.person == id)
    }
  }
}

// The same for someone who isn't listed, such as "her daughter", or a group that the reader isn't
// in.
pub spec fn has_unlisted_rival(words: [Word], pronoun: Str, reader: PersonId) -> Bool {
  any word in words {
    (word.role is :stranger(stranger) and fits(pronoun, stranger))
      or (word.role is :group(member) and member.person != reader and fits(pronoun, :group))
  }
}

spec fn fits(pronoun: Str, stranger: Stranger) -> Bool {
  is_she = pronoun is "she" | "her" | "hers" | "herself"
  is_he = pronoun is "he" | "him" | "his" | "himself"
  is_they = pronoun is "they" | "them" | "their" | "theirs" | "themself" | "themselves"
  match stranger {
    :woman => is_she
    :man => is_he
    :group => is_they
    :anyone => is_she or is_he or is_they
  }
}

// Whether this is what the letter has to show for a word that means someone other than its reader.
pub spec fn is_right_for_another(
  shown: Str,
  sentence: [Word],
  at: Size,
  meant: Mention,
  people: [Person],
  reader: PersonId,
) -> Bool {
  person = people[meant.person]
  if sentence[at].kind is :name | :possible_name { return shown == sentence[at].text }
  pronoun =
    own_pronoun(person, meant.form, sentence[at].key) else return names(shown, person, meant.form)
  if not could_mean_another(sentence, at, pronoun, meant, people, reader) {
    return reads_as(shown, pronoun)
  }

  if meant.form is not :reflexive { return names(shown, person, meant.form) }
  any first: Text {
    reads_as(first, pronoun) and shown == "{first} ({person.name})"
  }
}

// Whether this is the agency's name, straight after "at" and not as an owner.
spec fn is_office(sentence: [Word], at: Size, meant: Mention) -> Bool {
  meant.person == Reader.agency.id
    and meant.form is :subject | :object
    and sentence[at].kind is :name | :possible_name
    and at > 0
    and sentence[at - 1].key == "at"
}

// Whether what's shown is the form of "you" that belongs here.
pub spec fn is_you(shown: Str, sentence: [Word], at: Size, form: Form, is_plural: Bool) -> Bool {
  match form {
    :subject | :object if syntax.is_after_a_friend_of(sentence, at) => reads_as(shown, "yours")
    :subject | :object => reads_as(shown, "you")
    :determiner => reads_as(shown, "your")
    :possessive => reads_as(shown, "yours")
    :reflexive if is_plural => reads_as(shown, "yourselves")
    :reflexive => reads_as(shown, "yourself")
  }
}

// Whether this is what the letter has to show for a word that means its reader.
pub spec fn is_right_for_reader(
  shown: Str,
  sentence: [Word],
  at: Size,
  meant: Mention,
  people: [Person],
) -> Bool {
  if is_office(sentence, at, meant) { return shown == "your office" }
  is_you(shown, sentence, at, meant.form, people[meant.person].is_plural)
}
