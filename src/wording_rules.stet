// What a letter has to say in place of each word, for the claims in retell.stet. This is kept apart
// from that code on purpose, so that one slip can't change both.
import unicode
import ./chars
import ./people { Form, Person, PersonId, Reader }
import ./roles { Ending, Mention, Stranger }
import ./syntax
import ./verbs { Inflection }
import ./words { Word }

// Whether what's shown is this word, in any capitals and with either kind of apostrophe.
pub spec fn reads_as(shown: Str, word: Str) -> Bool {
  has_letters(shown, word) or has_letters(shown, word.replace("'", "’"))
}

spec fn has_letters(shown: Str, word: Str) -> Bool {
  shown == word
    or shown == chars.capitalized(word)
    or (word.size <= Size.max_items() and shown == unicode.upper(word))
}

// Whether what's shown is the person's name, as in "Kai", "Kai's" and "Kai's self".
pub spec fn names(shown: Str, person: Person, form: Form) -> Bool {
  ending = if person.is_plural and person.name.ends_with("s") { "'" } else { "'s" }
  name = match form {
    :subject | :object => "{person.name}"
    :determiner | :possessive => "{person.name}{ending}"
    :reflexive => "{person.name}{ending} self"
  }

  shown == name or shown == chars.capitalized(name)
}

// The pronoun that was typed if it's one of the person's own, or else their first, if they have
// one.
pub spec fn own_pronoun(person: Person, form: Form, typed: Str) -> Text? {
  if person.pronouns.is_empty() { return none }
  is_own = any set in person.pronouns { set.spells(form, typed) }
  if is_own { typed } else { person.pronouns[0].word(form) }
}

// Whether the pronoun could mean someone else, or points back to something that the letter leaves
// out.
spec fn is_unclear(
  sentence: [Word],
  at: Size,
  pronoun: Str,
  meant: Mention,
  people: [Person],
  reader: PersonId,
) -> Bool {
  could_mean_another(sentence, at, pronoun, meant, people, reader)
    or sentence[at].stranded_for.has(reader)
}

// Whether the pronoun, put at `at`, could mean someone else in the sentence.
pub spec fn could_mean_another(
  sentence: [Word],
  at: Size,
  pronoun: Str,
  meant: Mention,
  people: [Person],
  reader: PersonId,
) -> Bool {
  reach = if meant.form is :reflexive { sentence[..at] } else { sentence }
  has_rival(reach, pronoun, meant.person, people, reader)
    or has_unlisted_rival(sentence[..at], pronoun, reader)
}

// Whether anyone but the reader and the person who's meant is in these words and could be called
// by the pronoun.
pub spec fn has_rival(
  words: [Word],
  pronoun: Str,
  meant: PersonId,
  people: [Person],
  reader: PersonId,
) -> Bool {
  any id in 0..people.size {
    id != meant and id != reader and could_be_called(people, id, pronoun) and any word in words {
      word.named.has(id) or (word.role is :mention(mention) and mention.person == id)
    }
  }
}

// Someone who has stated no pronouns could be called by any but "it", unless they're the agency.
spec fn could_be_called(people: [Person], id: PersonId, pronoun: Str) -> Bool {
  if people[id].pronouns.is_empty() {
    id != Reader.agency.id and pronoun is not "it" | "its" | "itself"
  } else {
    people[id].goes_by(pronoun)
  }
}

// The same as `has_rival` for someone who isn't listed, such as "her daughter", or a group that the
// reader isn't in.
pub spec fn has_unlisted_rival(words: [Word], pronoun: Str, reader: PersonId) -> Bool {
  any word in words {
    (word.role is :stranger(stranger) and fits(pronoun, stranger))
      or (word.role is :group(member) and member.person != reader and fits(pronoun, :group))
  }
}

spec fn fits(pronoun: Str, stranger: Stranger) -> Bool {
  is_she = pronoun is "she" | "her" | "hers" | "herself"
  is_he = pronoun is "he" | "him" | "his" | "himself"
  is_they = pronoun is "they" | "them" | "their" | "theirs" | "themself" | "themselves"
  match stranger {
    :woman => is_she
    :man => is_he
    :group => is_they
    :anyone => is_she or is_he or is_they
  }
}

// Whether this is what the letter has to show for a word that means someone other than its reader.
pub spec fn is_right_for_another(
  shown: Str,
  sentence: [Word],
  at: Size,
  meant: Mention,
  people: [Person],
  reader: PersonId,
) -> Bool {
  person = people[meant.person]
  if sentence[at].kind is :name | :possible_name { return shown == sentence[at].text }
  pronoun =
    own_pronoun(person, meant.form, sentence[at].key) else return names(shown, person, meant.form)
  if not is_unclear(sentence, at, pronoun, meant, people, reader) {
    return reads_as(shown, pronoun)
  }

  if meant.form is not :reflexive { return names(shown, person, meant.form) }
  any first: Text {
    reads_as(first, pronoun) and shown == "{first} ({person.name})"
  }
}

// Whether this is the agency's name, straight after "at" and not as an owner.
spec fn is_office(sentence: [Word], at: Size, meant: Mention) -> Bool {
  meant.person == Reader.agency.id
    and meant.form is :subject | :object
    and sentence[at].kind is :name | :possible_name
    and at > 0
    and sentence[at - 1].key == "at"
}

// Whether what's shown is the form of "you" that belongs here.
pub spec fn is_you(shown: Str, sentence: [Word], at: Size, form: Form, is_plural: Bool) -> Bool {
  match form {
    :subject | :object if syntax.is_after_a_friend_of(sentence, at) => reads_as(shown, "yours")
    :subject | :object => reads_as(shown, "you")
    :determiner => reads_as(shown, "your")
    :possessive => reads_as(shown, "yours")
    :reflexive if is_plural => reads_as(shown, "yourselves")
    :reflexive => reads_as(shown, "yourself")
  }
}

// Whether this is what the letter has to show for a word that means its reader.
pub spec fn is_right_for_reader(
  shown: Str,
  sentence: [Word],
  at: Size,
  meant: Mention,
  people: [Person],
) -> Bool {
  if is_office(sentence, at, meant) { return shown == "your office" }
  is_you(shown, sentence, at, meant.form, people[meant.person].is_plural)
}

// Whether the letter has a name for this mention, or "your office", and not a pronoun.
pub spec fn is_noun(
  sentence: [Word],
  at: Size,
  meant: Mention,
  people: [Person],
  reader: PersonId,
) -> Bool {
  if meant.person == reader { return is_office(sentence, at, meant) }
  if sentence[at].kind is :name | :possible_name { return true }
  pronoun = own_pronoun(people[meant.person], meant.form, sentence[at].key) else return true
  meant.form is not :reflexive and is_unclear(sentence, at, pronoun, meant, people, reader)
}

// Whether what the letter has for this mention goes with "are", and not with "is".
pub spec fn takes_plural(
  sentence: [Word],
  at: Size,
  meant: Mention,
  people: [Person],
  reader: PersonId,
) -> Bool {
  if meant.person == reader { return not is_office(sentence, at, meant) }
  person = people[meant.person]
  if is_noun(sentence, at, meant, people, reader) { return person.is_plural }
  own_pronoun(person, meant.form, sentence[at].key) is some("they" | "them")
}

// Whether this is what the letter has to show for an ending, typed as `typed`, after the mention at
// `at`.
pub spec fn is_right_ending(
  shown: Str,
  typed: Str,
  ending: Ending,
  sentence: [Word],
  at: Size,
  meant: Mention,
  people: [Person],
  reader: PersonId,
) -> Bool {
  has_noun = is_noun(sentence, at, meant, people, reader)
  if has_noun and sentence[at].kind is :name | :possible_name { return shown == typed }

  // After "a friend of yours" it's the friend's.
  is_friends = syntax.is_after_a_friend_of(sentence, at)
  is_plural = not is_friends and takes_plural(sentence, at, meant, people, reader)
  (short, long) = match ending {
    :be => if is_plural { ("'re", " are") } else { ("'s", " is") }
    :have => if is_plural { ("'ve", " have") } else { ("'s", " has") }
    :will => ("'ll", " will")
    :would => ("'d", " would")
    :had => ("'d", " had")
    :ownership => ("", "")
  }

  reads_as(shown, if has_noun or is_friends { long } else { short })
}

// Whether a subject and a verb go together, as they stand in a letter.
pub spec fn agree(
  subject: Str,
  verb: Str,
  forms: Inflection,
  typed: Word,
  meant: Mention,
  person: Person,
  reader: PersonId,
) -> Bool {
  (is_singular, is_plural) = (reads_as(verb, forms.singular), reads_as(verb, forms.plural))
  if meant.person == reader {
    return (subject == "your office" and is_singular)
      or ((reads_as(subject, "you") or reads_as(subject, "yours")) and is_plural)
  }

  is_name = (typed.kind is :name | :possible_name and subject == typed.text)
    or names(subject, person, meant.form)
  (is_name and if person.is_plural { is_plural } else { is_singular })
    or any set in person.pronouns {
      pronoun = set.word(meant.form)
      reads_as(subject, pronoun)
        and if pronoun is "they" | "them" { is_plural } else { is_singular }
    }
}
