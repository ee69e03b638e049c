// People for the tests.
import ./people { Person }

pub fn person(name: Str, pronouns: Str) -> Person {
  Person { name, pronouns: people.parse_pronouns(pronouns) else panic("bad pronouns: {pronouns}") }
}

pub const vale = 0
pub const office = 1
pub const ortiz = 2
pub const lee = 3
pub const sam = 4
pub const alex = 5
pub const kai = 6
pub const parks = 7

pub fn everyone() -> List<Person> {
  [
    person("Ms. Vale", "she"),
    person("the Benefits Office", "it"),
    person("Senator Ortiz", "she"),
    person("Mr. Lee", "he"),
    person("Sam Jones", "they"),
    person("Alex Roe", "xe/they"),
    person("Kai", "name"),
    Person { ..person("the Parks", "they"), is_plural: true },
  ]
}
