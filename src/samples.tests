// What the tests share: two casts of people, and the ways to answer questions and read a letter.
import json
import sim
import ./account { Account, Answer }
import ./case { Case }
import ./editor { Editor }
import ./letter
import ./people { Person, Reader }
import ./roles { Question }
import ./words { Word }

pub fn person(name: Str, pronouns: Str) -> Person {
  Person { name, pronouns: people.parse_pronouns(pronouns) else panic("bad pronouns: {pronouns}") }
}

pub const vale = 0
pub const office = 1
pub const ortiz = 2
pub const lee = 3
pub const sam = 4
pub const alex = 5
pub const kai = 6
pub const parks = 7

// Someone for each kind of name and pronouns.
pub fn everyone() -> List<Person> {
  [
    person("Ms. Vale", "she"),
    person("the Benefits Office", "it"),
    person("Senator Ortiz", "she"),
    person("Mr. Lee", "he"),
    person("Sam Jones", "they"),
    person("Alex Roe", "xe/they"),
    person("Kai", "name"),
    Person { ..person("the Parks", "they"), is_plural: true },
  ]
}

// Just the three readers and Mr. Lee, with the same ids.
pub fn housing_people(constituent: Str = "Ms. Vale", pronouns: Str = "she") -> List<Person> {
  [
    person(constituent, pronouns),
    person("the Housing Office", "it"),
    person("Senator Ortiz", "she"),
    person("Mr. Lee", "he"),
  ]
}

pub fn doubts(of: Case) -> List<Word> {
  of.read().sentences.flat_map(sentence => sentence.filter(word => word.role is :in_doubt(_)))
}

// Answers the first open question, and returns false if there's none. `pick` is given the word and
// the choices, and has to return one of those.
pub fn answer_next(edit sample: Case, pick: fn(Word, [Answer]) -> Answer) -> Bool {
  open = doubts(sample)
  word = open.first() else return false
  :in_doubt(question) = word.role else panic("it's in doubt")
  answer = pick(word, question.choices)
  expect question.choices.has(answer)
  sample.account.record(word.span(), answer)
  true
}

// The case once no question is left, which also shows that the questions run out.
pub fn answer_all(take sample: Case, pick: fn(Word, [Answer]) -> Answer) -> Case {
  for _ in 0..=sample.account.text.size {
    if not answer_next(edit sample, pick) { return sample }
  }

  panic("the questions never end")
}

pub fn first_choice(_word: Word, choices: [Answer]) -> Answer { choices[0] }
pub fn any_choice(_word: Word, choices: [Answer]) -> Answer { choices[Sim.below(choices.size)] }

// Says this of each word that's in doubt now, as Ctrl-F would, whatever is asked about it.
pub fn correct_doubts(edit sample: Case, answer: Answer) {
  open = doubts(sample)
  for word in open { sample.account.record(word.span(), answer) }
}

// A case whose first questions have had these answers, in order.
pub fn case_of(text: Str, answers: [Answer] = [], listed: [Person] = everyone()) -> Case {
  var sample = Case { people: copy listed, account: Account { text } }
  for answer in answers {
    if not answer_next(edit sample, (_, _) => answer) {
      panic("nothing more is asked about: {text}")
    }
  }

  sample
}

// The answers for a text that may or may not bring a question. With `about`, the question has to be
// about that word, and be the only one.
pub fn if_asked(text: Str, answer: Answer, about: Str? = none) -> List<Answer> {
  open = asked(text)
  is_asked = if about is some(word) { open == word } else { not open.is_empty() }
  if is_asked { [answer] } else { [] }
}

// The words that the editor asks about. An unlisted name stands in for the pronoun that waits.
pub fn asked(text: Str, answers: [Answer] = []) -> Text {
  doubts(case_of(text, answers))
    .map(word => match word.role {
      :in_doubt(Question { topic: :is_person(name), .. }) => "{name.text}?"
      else => word.text
    })
    .join(", ")
}

// What a reader is told. Any question that's left open shows at the end.
pub fn told(reader: Reader, text: Str, answers: [Answer] = []) -> Text {
  open = asked(text, answers)
  retold = body_of(case_of(text, answers), reader)
  if open.is_empty() { retold } else { "{retold} [asks: {open}]" }
}

pub fn to_vale(text: Str, answers: [Answer] = []) -> Text { told(:constituent, text, answers) }

// What a reader's letter has between its greeting and its signature.
pub fn body_of(sample: Case, reader: Reader) -> Text {
  letter.join(letter.body(sample.read(), sample.people, reader))
}

// The same as an editor shows it, which is from the reading that it keeps.
pub fn body_shown(editor: Editor) -> Text { letter.join(editor.letter_body()) }

// The bodies of the three letters, after any DRAFT line. ¶ stands for a blank line. The people are
// `housing_people` and Sam Reed, who goes by they.
pub fn bodies(text: Str, answers: [Answer] = []) -> List<Text> {
  listed = housing_people() + [person("Sam Reed", "they")]
  sample = case_of(text.replace("¶", "\n\n"), answers, listed)
  Reader.all.map(reader => {
    (first_line, _) = letter.write(sample, reader).cut('\n')
    body = body_of(sample, reader).replace("\n\n", "¶")
    if first_line.starts_with("DRAFT") { "{first_line} | {body}" } else { body }
  })
}

// A word that's in none of the editor's lists.
pub fn invented_word(seed: u8) -> Text {
  ["bl", "gr", "sn", "v"][seed % 4]
    + ["a", "e", "i", "o"][seed / 4 % 4]
    + ["rp", "mf", "lk", "nt"][seed / 16 % 4]
}

// The case as it is after it's saved and opened again.
pub fn reopened(sample: Case) -> Case { json.decode_strict<Case>(json.encode(sample)) }
