// Gives each name its role.
import ./account { Answer }
import ./chars
import ./earlier_pronouns { people_for }
import ./lexicon
import ./names
import ./people { Form, Person, PersonId, Reader, is_organization }
import ./person_words
import ./reading_rules
import ./roles { Mention, Role, ask }
import ./syntax { key_at }
import ./verbs
import ./words { Sentence, Word }

pub fn attach(edit sentence: Sentence, people: [Person]) {
  claim reading_rules.are_same(sentence, old sentence)
  claim if reading_rules.has_no_ties(old sentence) { reading_rules.has_no_ties(sentence) }

  for at in 0..sentence.size {
    if not sentence[at].is_name() { continue }
    if sentence[at].kind is :possible_name and sentence[at].answer is some(answer) {
      sentence[at].named = if answer.who() is some(id) { [id] } else { [] }
    }

    sentence[at].role = role_of(sentence, at, people_for(sentence[at], people))
  }
}

fn role_of(sentence: [Word], at: Size, people: [Person]) -> Role {
  word = sentence[at]
  person = match word.answer {
    some(:as_typed) => return :literal
    some(:person_as(id, form)) => return :mention(Mention { person: id, form })
    some(:person(id)) => return :mention(Mention { person: id, form: form_of(sentence, at) })
    some(:tagged(id)) => id
    _ if word.kind is :name => word.named[0]
    else => {
      owners =
        word.named.filter(id => id < Reader.all.size and describes_noun(sentence, at, people, id))
      return ask(
        :who,
        word.named.map(id => Answer.person(id))
          + owners.map(id => Answer.person_as(id, :determiner)),
      )
    }
  }

  // Only a reader's name ever changes, so there's nothing to ask about anyone else's.
  if person < Reader.all.size and is_in_longer_phrase(sentence, at, people, person) {
    return ask(:which_sense, [:person(person), :person_as(person, :determiner)])
  }

  :mention(Mention { person, form: form_of(sentence, at) })
}

fn form_of(sentence: [Word], at: Size) -> Form {
  if syntax.standing(sentence, at) is :subject { :subject } else { :object }
}

// "You" can't simply replace the name in "our client Ms. Vale" or "the Benefits Office hotline".
fn is_in_longer_phrase(sentence: [Word], at: Size, people: [Person], id: PersonId) -> Bool {
  before = key_at(sentence, at - 1)
  if lexicon.determiners.has(before) or person_words.common_noun(before) is not none { return true }
  follows_unknown_title(sentence, at) or describes_noun(sentence, at, people, id)
}

fn describes_noun(sentence: [Word], at: Size, people: [Person], id: PersonId) -> Bool {
  after = sentence.get(at + 1) else return false
  is_noun = after.kind is :plain
    and syntax.could_start_noun(sentence, at + 1)
    and not lexicon.is_adverb(after.key)
    and not lexicon.dates.has(after.key)
  if not is_noun { return false }

  // A person's name only does so after "the", as in "the Ms. Vale case", or as part of a longer
  // name.
  if not is_organization(people, id) and not sentence[at].key.starts_with("the ") {
    return chars.is_capitalized(after.text)
  }

  not verbs.is_finite(after.key) or verbs.is_auxiliary(key_at(sentence, at + 2))
}

// As in "Selectman Jo Hill", which can't be told from "In Salem Jo Hill".
fn follows_unknown_title(sentence: [Word], at: Size) -> Bool {
  sentence.get(at - 1) is some(before)
    and before.kind is :plain | :possible_name
    and names.could_lead(before.text)
    and names.could_be_led(sentence[at].text)
    and not sentence[at].gap.contains("\n")
}
