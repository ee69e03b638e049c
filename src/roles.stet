// What a word does in its sentence. Roles don't depend on who is reading.
import ./account { Answer }
import ./passage_marks { Audience }
import ./people { Form, PersonId }
import ./span { Span }
import ./verbs { Inflection }

// `subject` is the position in the sentence of the mention that the word goes with.
pub type Role =
  | literal
  | mention(Mention)
  | group(with_member: Mention)  // "they", for this person together with others
  | verb(subject: Size, Inflection)
  | ending(subject: Size, Ending)
  | stranger(Stranger)
  | in_doubt(Question)

pub data Mention { person: PersonId, form: Form }

// An ending is spelled out if its pronoun has to become a name, as "they'll" becomes "Sam will".
// One for ownership disappears, as "Ms. Vale's" becomes "your".
pub table Ending | singular: Str | plural: Str | after_name: Str | after_plural_name: Str {
  be             | "'s"          | "'re"       | " is"           | " are"
  have           | "'s"          | "'ve"       | " has"          | " have"
  will           | "'ll"         | "'ll"       | " will"         | " will"
  would          | "'d"          | "'d"        | " would"        | " would"
  had            | "'d"          | "'d"        | " had"          | " had"
  ownership      | ""            | ""          | ""              | ""
}

// Someone who isn't one of the case's people, such as "her daughter", but whom a pronoun could
// mean.
pub type Stranger = woman | man | anyone | group

pub fn Stranger.could_be(self, pronoun: Str) -> Bool {
  match pronoun {
    "she" | "her" | "hers" | "herself" => self is :woman | :anyone
    "he" | "him" | "his" | "himself" => self is :man | :anyone
    "they" | "them" | "their" | "theirs" | "themself" | "themselves" => self is :group | :anyone
    else => false
  }
}

// Words such as "Joan Baker" or "Dayton". `is_person` is the writer's answer.
pub data UnlistedName { text: Text, key: Text, span: Span, readers: Audience, is_person: Bool? }

pub type Topic =
  | who
  | is_person(UnlistedName)  // A pronoun that could mean this name is in doubt meanwhile.
  | which_sense
  | whose_verb
  | quotation_end
  | stray_quote

pub data Question { topic: Topic, choices: List<Answer> }

// Leaving the word alone is always one of the choices.
pub fn ask(topic: Topic, take choices: List<Answer>) -> Role {
  choices.push(:as_typed)
  :in_doubt(Question { topic, choices })
}
