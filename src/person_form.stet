// A person's details while they're being typed.
import unicode
import ./people { Person, PersonId, Pronouns }

pub data PersonForm {
  id: PersonId,  // just past the end of the list, for someone new
  name: Text = "",
  pronouns: Text = "",
  is_plural: Bool = false,
  is_for_tag: Bool = false,  // Their name goes into the account once the form is accepted.
}

pub table Problem  | message: Str {
  no_name          | "Type a name, as it should appear in a letter."
  name_taken       | "Someone else has that name, and a letter couldn't tell them apart."
  unknown_pronouns | "Type she, he, they, it, xe, ze, a mix such as she/they, or all five forms, such as ey/em/eir/eirs/emself."
}

pub fn PersonForm.of(id: PersonId, person: Person) -> PersonForm {
  PersonForm {
    id,
    name: person.name,
    pronouns: if person.pronouns.is_empty() { "" } else { people.show_pronouns(person.pronouns) },
    is_plural: person.is_plural,
  }
}

pub fn PersonForm.person(self, everyone: [Person]) -> Person {
  name = unicode.words(@name).join(" ")
  if name.is_empty() { fail Problem.no_name }
  for id, other in everyone {
    if id != @id and unicode.name_key(other.name) == unicode.name_key(name) {
      fail Problem.name_taken
    }
  }

  pronouns = if @pronouns.is_blank() {
    List<Pronouns>()
  } else {
    people.parse_pronouns(@pronouns) else fail Problem.unknown_pronouns
  }

  Person { name, pronouns, is_plural: @is_plural }
}
