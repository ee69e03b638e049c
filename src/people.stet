// The people in a case, and the pronouns that they've stated.
import json { Json }
import unicode

// A position in the case's list of people.
pub type PersonId = Size

// The three readers are the first three people of every case.
pub table Reader | id: PersonId | title: Str {
  constituent    | 0            | "Constituent"
  agency         | 1            | "Agency"
  legislator     | 2            | "Legislator"
}

pub fn Reader.after(self, steps: Int) -> Reader {
  Reader.all[(@id + steps).floor_mod(Reader.all.size)]
}

// As in they, them, their, theirs and themself.
pub type Form = subject | object | determiner | possessive | reflexive
pub Form is Json

pub data Pronouns {
  subject: Text,
  object: Text,
  determiner: Text,
  possessive: Text,
  reflexive: Text,
}

pub Pronouns is Json

pub fn Pronouns.word(self, form: Form) -> Str {
  match form {
    :subject => @subject
    :object => @object
    :determiner => @determiner
    :possessive => @possessive
    :reflexive => @reflexive
  }
}

// Both "themself" and "themselves" are in use for one person, so either is understood.
pub fn Pronouns.spells(self, form: Form, word: Str) -> Bool {
  @word(form) == word
    or (form is :reflexive and @subject == "they" and (word == "themself" or word == "themselves"))
}

pub fn Pronouns.has(self, word: Str) -> Bool {
  claim result == any form: Form { @spells(form, word) }

  Form.all.any(form => @spells(form, word))
}

fn from_forms(forms: [Str]) -> Pronouns? {
  [subject, object, determiner, possessive, reflexive] = forms else return none
  Pronouns { subject, object, determiner, possessive, reflexive }
}

pub const well_known: List<Pronouns> = [
  "she her her hers herself",
  "he him his his himself",
  "they them their theirs themselves",
  "it it its its itself",
  "xe xem xyr xyrs xemself",
  "ze hir hir hirs hirself",
].filter_map(line => from_forms(line.words().list()))

pub type Name = Text where not it.is_blank(), "can't be blank"

// Someone with no pronouns goes by name alone. `is_plural` is for a name such as "the Vales".
pub data Person { name: Name, pronouns: List<Pronouns>, is_plural: Bool = false }
pub Person is Json

pub fn Person.goes_by(self, word: Str) -> Bool {
  claim result == any set in @pronouns { set.has(word) }

  @pronouns.any(set => set.has(word))
}

// The agency is one, whatever pronouns it has.
pub fn is_organization(everyone: [Person], id: PersonId) -> Bool {
  id == Reader.agency.id or everyone[id].goes_by("it")
}

// Reads "she", "she/her", "she/they", all five forms of any other set, or "name" for no pronouns.
pub fn parse_pronouns(typed: Str) -> List<Pronouns>? {
  lower = unicode.lower(typed)
  words = lower.split('/').map(word => unicode.trim(word))
  if words is ["name"] { return List<Pronouns>() }
  if words.any(word => word.is_empty() or not word.chars.all(unicode.is_letter)) { return none }
  if from_forms(words) is some(set) { return [set] }

  var sets = List<Pronouns>()
  for word in words {
    if sets.any(set => set.has(word)) { continue }
    sets.push(try well_known.first_where(set => set.subject == word))
  }

  sets
}

// Writes pronouns in the way that `parse_pronouns` reads them.
pub fn show_pronouns(sets: [Pronouns]) -> Text {
  match sets {
    [] => "name"
    [set] if not well_known.has(set) => Form.all.map(form => set.word(form)).join("/")
    [set] if set.subject == set.object => "{set.subject}/{set.determiner}"
    [set] => "{set.subject}/{set.object}"
    else => sets.map(set => set.subject).join("/")
  }
}
