import json
import sim
import ./case { Case }
import ./letter
import ./people { Reader }
import ./people_edits
import ./roles { Question, Role }
import ./samples { body_of, case_of, housing_people, lee, office, person, reopened, sam, vale }
import ./unlisted_names

fn Case.give_pronouns(edit self, id: PersonId, pronouns: Str) {
  people_edits.update(edit self, id, Person {
    ..@people[id],
    pronouns: person("Jo", pronouns).pronouns,
  })
}

test "new pronouns don't take someone else's words" {
  var sample = case_of(
    "Sam Reed called Mr. Lee. She said he would come.",
    [],
    housing_people("Sam Reed", "she"),
  )
  sample.give_pronouns(vale, "he")
  if each(false, true) { sample = reopened(sample) }
  expect samples.doubts(sample).is_empty()
  expect body_of(sample, :constituent) == "You called Mr. Lee. You said he would come."
  expect body_of(sample, :agency) == "Sam Reed called Mr. Lee. Sam Reed said Mr. Lee would come."
}

test "new pronouns don't answer a question" {
  var sample =
    case_of("Sam Reed met Senator Ortiz and she left.", [], housing_people("Sam Reed", "she"))
  sample.give_pronouns(vale, "they")
  if each(false, true) { sample = reopened(sample) }
  for reader in Reader.all {
    expect letter.write(sample, reader).starts_with("DRAFT: 1 question to answer\n")
  }

  expect samples.answer_next(edit sample, (_, _) => :person(vale))
  expect body_of(sample, :legislator) == "Sam Reed met you and they left."
}

// What each word is taken to mean, or what's asked about it. Verbs are left out, since which of
// them are asked about depends on which would change.
fn Case.meanings(self) -> List<(Text, List<PersonId>, Role)> {
  @read().sentences.flat_map(sentence => sentence.map(word => {
    is_verb = word.role is :verb(..) | :in_doubt(Question { topic: :whose_verb, .. })
    (word.text, word.named, if is_verb { Role.literal } else { word.role })
  }))
}

// One of the answers to one of the questions about who a word is, if there's any.
fn Case.some_answer(self) -> Answered? {
  open = samples.doubts(self)
    .filter(word => word.role is not :in_doubt(Question { topic: :whose_verb, .. }))
  if open.is_empty() { return none }
  word = open[Sim.below(open.size)]
  :in_doubt(question) = word.role else panic("it's in doubt")
  Answered(word.span(), sim.one_of(question.choices))
}

const some_pronouns: List<Text> = [
  "she", "he", "they", "it", "name", "xe/she", "ey/em/eir/eirs/emself", "per/per/per/pers/perself",
]

fn some_sentence() -> Text {
  subject = sim.one_of([
    "Sam Reed", "Mr. Lee", "Senator Ortiz", "Acme Homes", "Acme", "The Homes", "My daughter", "She",
    "He", "They", "It", "Ey",
  ])
  object = sim.one_of([
    "Sam Reed", "Mr. Lee", "Reed", "the Acme", "Joan Baker", "Em", "her", "him", "them", "em",
    "her forms", "his son", "their rent", "eir rent", "Sam Reed forms", "$5 per day",
  ])
  rest = sim.one_of([
    "", "", " and she's gone", " and he left", " and they left", " and ey left",
    " and hurt herself",
  ])
  sentence = "{subject} {sim.one_of(["met", "sent", "relies on"])} {object}{rest}."
  sim.one_of([
    "{sentence} ",
    "{sentence} ",
    "{sentence}\n\n",
    "[[agency: {sentence}]] ",
    "\"{sentence}\" ",
  ])
}

fn Case.words(self) -> List<Word> { @read().sentences.flat_map(sentence => copy sentence) }

// A pronoun has no role while its ending is in question, but it still names its person.
fn means_nobody(word: Word) -> Bool {
  word.named.is_empty()
    and word.role is not :mention(_) | :group(_)
    and word.role is not :in_doubt(Question { topic: :who | :is_person(_) | :which_sense, .. })
}

// The words that meant nobody in `unchanged` and have no answer, but don't mean nobody when they're
// erased and typed again.
fn Case.due_for_a_question(self, unchanged: Case) -> List<Word> {
  unchanged.read().sentences.flat_map(sentence => {
    answered = unlisted_names.find(sentence, unchanged.account, unchanged.people)
      .filter(name => name.is_person is not none)
    sentence.filter(word => {
      if word.kind is not :plain or not means_nobody(word) { return false }
      if word.answer is not none or answered.any(name => name.span.covers(word.start)) {
        return false
      }

      var retyped = copy self
      retyped.account.replace(word.start, word.end(), word.text)
      retyped.words().any(
        again => again.start == word.start and again.kind is :plain and not means_nobody(again)
      )
    })
  })
}

// Each word means what it does in `unchanged`, unless it's due for a question about who it is.
fn Case.compare_with(self, unchanged: Case) {
  due = @due_for_a_question(unchanged)
  (found, expected) = (@meanings(), unchanged.meanings())
  expect found.size == expected.size
  for at, word in @words() {
    if not due.any(each => each.start == word.start) {
      expect found[at] == expected[at]
      continue
    }

    id = Sim.below(@people.size)
    expect word.role is :in_doubt(Question { topic: :who, choices })
      and choices.has(:person(id))
      and choices.has(:as_typed)

    // The answer holds, whatever pronouns anyone has later.
    var answered = copy self
    answered.account.record(word.span(), :person(id))
    for other in 0..=@people.size {
      now = reopened(answered).words().first_where(each => each.start == word.start)
        else panic("it's gone")
      expect now.named == [id]
        or (now.role is :mention(mention) and mention.person == id)
        or (now.role is :in_doubt(Question { topic: :which_sense, choices })
          and choices[0].who() == id)
      if other < @people.size { answered.give_pronouns(other, sim.one_of(some_pronouns)) }
    }
  }
}

test "after any changes of pronouns, words mean what they did or are due for a question, and answers do what they would have" (
  size: u8,
  changes: [u8; 3],
) {
  listed = ["Sam Reed", "Acme Homes", "Senator Ortiz", "Mr. Lee"].map(
    name => person(name, sim.one_of(some_pronouns))
  )
  var unchanged = case_of(List.filled_by(size % 4 + 1, _ => some_sentence()).join(""), [], listed)
  var sample = copy unchanged
  for change in changes {
    id = change % listed.size

    // Any of the text may be in a quotation just while the pronouns are changed.
    opening = sim.one_of(["", "", "", "“ ", "\" ", "‹ ", "> ", "'So "])
    sample.account.replace(0, 0, opening)
    sample.give_pronouns(id, sim.one_of(some_pronouns))
    sample.account.replace(0, opening.size, "")

    // Someone's first pronouns are no change.
    if unchanged.people[id].pronouns.is_empty() { unchanged.people[id] = sample.people[id] }
    sample = reopened(sample)
    sample.compare_with(unchanged)
    if unchanged.some_answer() is some(given) {
      unchanged.account.record(given.span(), given.answer)
      sample.account.record(given.span(), given.answer)
      sample.compare_with(unchanged)
    }
  }
}

fn Case.swap(edit self, typed: Str, replacement: Str) {
  start = @account.text.bytes.find_bytes(typed) else panic("it isn't there")
  @account.replace(start, start + typed.size, replacement)
}

test "a word that's typed or edited after a change goes by the new pronouns, and the rest by the old" {
  var sample = case_of(
    "Sam Reed called Mr. Lee. She said he would come.",
    [],
    housing_people("Sam Reed", "she"),
  )
  sample.give_pronouns(vale, "he")
  sample.swap("", "Hi. ")
  expect body_of(sample, :constituent) == "Hi. You called Mr. Lee. You said he would come."
  sample.swap("She", "He")
  expect samples.doubts(sample).map(word => word.text) == ["He"]
}

test "an earlier her follows the words after it" {
  var sample = case_of("Ms. Vale called. I thanked her.")
  sample.give_pronouns(vale, "they")
  sample.account.replace(30, 30, " son")
  expect body_of(sample, :agency) == "Ms. Vale called. I thanked their son."
}

test "removing someone whose pronouns had changed leaves the other changes in force" {
  var sample = case_of("Sam Jones called. They left.\n\nSenator Ortiz met Ms. Vale and she left.")
  sample.give_pronouns(lee, "they")
  sample.give_pronouns(sam, "he")
  sample.give_pronouns(vale, "he")
  people_edits.remove(edit sample, lee)
  expect body_of(reopened(sample), :agency).starts_with("Sam Jones called. He left.")
  expect samples.doubts(sample).map(word => word.text) == ["she"]
}

// Sam Reed has the first of these pronouns while the text is typed, and then each of the others.
fn with_changes(text: Str, history: [Str]) -> Case {
  var sample = case_of(text, [], housing_people("Sam Reed", history[0]))
  for pronouns in history[1..] { sample.give_pronouns(vale, pronouns) }
  if each(false, true) { reopened(sample) } else { sample }
}

// The word that's asked about, which has to be the one question of all three letters.
fn Case.only_question(self) -> Word {
  for reader in Reader.all {
    expect letter.write(self, reader).starts_with("DRAFT: 1 question to answer\n")
  }

  word = samples.doubts(self)[0]
  expect word.role is :in_doubt(Question { topic: :who, .. })
  word
}

test "first pronouns apply to what's already typed" {
  text = "Sam Reed has no heat. They are cold."
  sample = with_changes(text, ["name", "they"])
  expect samples.doubts(sample).is_empty()
  expect body_of(sample, :constituent) == "You have no heat. You are cold."
  expect body_of(sample, :agency) == text and body_of(sample, :legislator) == text
}

test "first pronouns leave a question that they don't settle, and can bring one" {
  (text, pronouns, asked) = each(
    ("Sam Reed met Senator Ortiz and she left.", "she", "she"),
    ("Sam Reed sent the forms. They got lost.", "they", "They"),
  )
  expect with_changes(text, ["name", pronouns]).only_question().text == asked
}

test "an answer outlasts first pronouns" {
  var sample =
    case_of("Sam Reed has no heat. She is cold.", [:as_typed], housing_people("Sam Reed", "name"))
  sample.give_pronouns(vale, "she")
  if each(false, true) { sample = reopened(sample) }
  expect samples.doubts(sample).is_empty()
  expect body_of(sample, :constituent) == "You have no heat. She is cold."
}

test "an answer about a name outlasts first pronouns that are spelled like it" {
  name = each("Em", "Em Baker")
  var sample = case_of(
    "Sam Reed rents from {name}. Mr. Lee likes {name}, and he stays.",
    [:about_name(name.lower_ascii(), true), :person(lee)],
    housing_people("Sam Reed", "name"),
  )
  sample.give_pronouns(vale, "ey/em/eir/eirs/emself")
  expect samples.doubts(sample).is_empty()
  expect body_of(sample, :constituent)
    == "You rent from {name}. Mr. Lee likes {name}, and Mr. Lee stays."
}

test "an answer about a short name outlasts first pronouns, though an organization wouldn't have had that name" {
  listed = [person("Acme Homes", "name")] + housing_people("Sam Reed", "name")[office..]
  var sample = case_of("Acme has no heat.", [:person(vale)], listed)
  sample.give_pronouns(vale, "it")
  if each(false, true) { sample = reopened(sample) }
  expect body_of(sample, :constituent) == "You have no heat."
}

test "an answered her follows the words after it, though first pronouns came with a new name" {
  text = `I heard "Sam Reed called." I thanked her.`
  var sample = case_of(text, [:person(vale)], housing_people("Sam Reed", "name"))
  people_edits.update(edit sample, vale, person("Sam Hill", "she"))
  sample.account.replace(text.size - 1, text.size - 1, " son")
  expect body_of(sample, :constituent).ends_with("I thanked your son.")
}

test "pronouns that replace stated ones aren't the first, even after those were cleared" {
  text = "Sam Reed called Mr. Lee. She said he would come."
  sample = with_changes(text, each(["name", "she", "he"], ["she", "name", "he"]))
  expect samples.doubts(sample).is_empty()
  expect body_of(sample, :constituent) == "You called Mr. Lee. You said he would come."
  expect body_of(sample, :agency) == "Sam Reed called Mr. Lee. Sam Reed said Mr. Lee would come."
}

test "a case that was saved when first pronouns counted as a change opens with its answers" {
  account = `{"text":"Sam Reed has no heat. She is cold. She is ill.",`
    + `"marks":[{"start":35,"end":38,"answer":"as_typed"}],"unlisted_names":{},"restatements":`
    + `[{"person":0,"earlier":[],"words":[{"start":22,"end":25},{"start":35,"end":38}]}]}`
  sample = json.decode_strict<Case>(
    "\{\"people\":{json.encode(housing_people("Sam Reed", "she"))},\"account\":{account},\"signature\":\"\"\}"
  )
  expect samples.doubts(sample).is_empty()
  expect body_of(sample, :constituent) == "You have no heat. You are cold. She is ill."
}

type Event = write(at_start: Bool) | answer | form(PersonId, List<Pronouns>, is_renamed: Bool)

fn some_or_no_pronouns() -> List<Pronouns> {
  if Sim.below(3) == 0 { [] } else { person("Jo", sim.one_of(some_pronouns)).pronouns }
}

fn some_event() -> Event {
  match Sim.below(6) {
    0 => :write(Sim.below(2) == 0)
    1 => :answer
    else => :form(Sim.below(4), some_or_no_pronouns(), Sim.below(3) == 0)
  }
}

// The pronouns that someone has now, or else the next that they're given.
fn Case.next_pronouns(self, id: PersonId, coming: [Event]) -> List<Pronouns> {
  var next = copy @people[id].pronouns
  for event in coming {
    if event is :form(who, given, _) and who == id and next.is_empty() { next = given }
  }

  next
}

// Whether every word that may name this person is their whole name.
fn Case.has_only_whole_names(self, id: PersonId) -> Bool {
  splitting.split(@account, @people).all(word => word.kind is :name or not word.named.has(id))
}

// Each word that was said to be someone still is, unless there's a further question about it.
fn Case.check_answers(self) {
  all = @words()
  for given in @account.answers {
    :person(id) = given.answer else continue
    word = all.first_where(each => each.end() > given.span().start) else panic("it's gone")
    expect word.named.has(id)
      or word.role is :in_doubt(_)
      or (word.role is :mention(mention) and mention.person == id)
  }
}

// `early` is the same case, but has each person's next pronouns whenever `late` has none for them.
fn compare_with_pronouns_stated_early(events: [Event]) {
  listed = ["Sam Reed", "Acme Homes", "Senator Ortiz", "Mr. Lee"].map(name => Person {
    name,
    pronouns: some_or_no_pronouns(),
  })

  var late = case_of(some_sentence() + some_sentence() + some_sentence(), [], listed)
  var early = copy late
  for id in 0..listed.size { early.people[id].pronouns = late.next_pronouns(id, events) }

  for step, event in events {
    match event {
      :write(at_start) => {
        (at, text) = (if at_start { 0 } else { late.account.text.size }, some_sentence())
        late.account.replace(at, at, text)
        early.account.replace(at, at, text)
      }
      :answer => if late.some_answer() is some(given) {
        late.account.record(given.span(), given.answer)
        early.account.record(given.span(), given.answer)
      }
      :form(id, pronouns, is_renamed) => {
        // A name that a renaming leaves in the text settles its pronouns, as README.md says.
        can_rename = late.has_only_whole_names(id) and early.has_only_whole_names(id)
        name = if is_renamed and can_rename { "Jo Hill{step}" } else { late.people[id].name }
        people_edits.update(edit late, id, Person { name, pronouns })
        people_edits.update(edit early, id, Person {
          name,
          pronouns: late.next_pronouns(id, events[step + 1..]),
        })
      }
    }
  }

  late = reopened(late)
  late.check_answers()
  expect late.meanings() == early.meanings()
  for reader in Reader.all {
    expect letter.write(late, reader) == letter.write(early, reader)
  }
}

test "it makes no difference whether pronouns were left blank until after the typing" (
  sizes: [u8; 8],
) {
  for size in sizes {
    compare_with_pronouns_stated_early(List.filled_by(size % 6 + 4, _ => some_event()))
  }
}

test "a they that meant nobody is asked about, if it could now mean someone" {
  text = "The pipes froze. They burst.\n\nSam Reed has no heat. They are cold."
  var sample =
    with_changes(text, each(["she", "they"], ["she", "she/they"], ["name", "she", "they"]))
  asked = sample.only_question()
  expect text[asked.start..] == "They are cold."
  expect body_of(sample, :constituent).ends_with("You have no heat. They are cold.")
  sample.account.record(asked.span(), :person(vale))
  if each(false, true) { sample = reopened(sample) }
  expect samples.doubts(sample).is_empty()
  expect body_of(sample, :constituent)
    == "The pipes froze. They burst.\n\nYou have no heat. You are cold."
}

test "a word that was no pronoun is asked about once it's one, and the answer outlasts the new pronouns" {
  ey = "ey/em/eir/eirs/emself"
  var sample =
    with_changes("Sam Reed has no heat. Ey is cold.", each(["she", ey], ["she", "name", ey]))
  asked = sample.only_question()
  expect asked.text == "Ey"
  sample.account.record(asked.span(), :person(vale))
  for next in each([], ["he"], ["name", "they", "she"]) { sample.give_pronouns(vale, next) }
  if each(false, true) { sample = reopened(sample) }
  expect samples.doubts(sample).is_empty()
  expect body_of(sample, :constituent) == "You have no heat. You are cold."
}

test "a question that new pronouns bring settles no other" {
  // The first "He" was the brother, which leaves a doubt about the second.
  var sample = with_changes("Sam Reed met my brother. He left. Later he and Mr. Lee met.", ["she"])
  before = samples.doubts(sample).map(word => word.start)
  sample.give_pronouns(vale, "he")
  expect before == [40] and samples.doubts(sample).map(word => word.start) == [25, 40]
}

test "a word that I've left as typed isn't asked about again" {
  var sample = with_changes("Sam Reed has no heat. They are cold.", ["she", "they"])
  sample.account.record(sample.only_question().span(), :as_typed)
  sample.give_pronouns(vale, "she/they")
  expect samples.doubts(sample).is_empty()
  expect body_of(sample, :constituent) == "You have no heat. They are cold."
}

test "a question goes away with the pronouns that brought it" {
  sample = with_changes("Sam Reed has no heat. They are cold.", ["she", "they", each("she", "he")])
  expect samples.doubts(sample).is_empty()
  expect body_of(sample, :constituent) == "You have no heat. They are cold."
}

test "words that were in a quotation during a change are read by the old pronouns too" {
  text = "Sam Reed called Mr. Lee. She said he would come."
  var sample = case_of("I said \"no. {text}", [], housing_people("Sam Reed", "she"))
  sample.give_pronouns(vale, "he")
  sample.swap("no.", "no.\"")
  expect samples.doubts(sample).is_empty()
  expect body_of(sample, :constituent)
    == "I said \"no.\" You called Mr. Lee. You said he would come."
}
