import ./case { Case }
import ./letter
import ./people { Person }
import ./samples { body_of, case_of, doubts, housing_people, reopened }

fn Case.asked(self) -> List<Text> { doubts(self).map(word => word.text) }

test "she is asked about after an everyday word for a person" {
  other = each(
    "her grandma",
    "her mum",
    "her toddler",
    "her fiancée",
    "the mayor",
    "the principal",
    "the surgeon",
    "the plumber",
  )
  text = "Ms. Vale cares for {other}. She has dementia."
  draft = case_of(text, [], housing_people())
  expect draft.asked() == ["She"] and letter.write(draft, :constituent).starts_with("DRAFT")
  expect letter.write(case_of(text, [:as_typed], housing_people()), :constituent).starts_with(
    "Dear Ms. Vale,\n\nYou care for {other.replace("her ", "your ")}. She has dementia.\n"
  )
}

test "they is asked about after an everyday word for a group" {
  other = each("the police", "the bank", "the IRS", "the hospital", "the gas company")
  draft =
    case_of("Sam Reed called {other}. They were rude.", [], housing_people("Sam Reed", "they"))
  expect draft.asked() == ["They"]
  expect body_of(draft, :constituent) == "You called {other}. They were rude."
}

test "a form brings no question" {
  expect samples.bodies("Ms. Vale sent her form. She is upset.")[0]
    == "You sent your form. You are upset."
  sample =
    case_of("Sam Reed sent the form. They are upset.", [], housing_people("Sam Reed", "they"))
  expect sample.asked().is_empty()
  expect body_of(sample, :constituent) == "You sent the form. You are upset."
}

// Who turns up in a caseworker's accounts. These are kept apart from the editor's lists on purpose.
// An underscore stands for a space.
const some_women = """
  grandma granny nana mum mommy mama auntie stepmum great-grandma half-sister goddaughter fiancée
  fiance\u{301}e waitress midwife nun congresswoman mother-in-law
  """

const some_men = """
  grandpa granddad daddy papa stepdad step-father great-uncle godson fiancé waiter handyman guy
  """

const some_people = """
  toddler infant newborn kid teen teenager preschooler twin grandkid stepchild youngest ex sibling
  mayor governor sheriff commissioner prosecutor magistrate cop detective trooper bailiff assessor
  ombudsman councilmember police_chief principal surgeon plumber mechanic cashier driver cook
  coach tutor professor babysitter nanny pastor rabbi janitor super paramedic firefighter realtor
  banker bank_teller paralegal interpreter engineer cleaner security_guard hairdresser carpenter
  exterminator dentist social_worker vet GP two-year-old little_one minor head_of_the_school
  """

const some_groups = """
  police bank IRS DMV VA hospital clinic pharmacy gas_company utility insurer school
  school_district college court city county city_council board committee union church shelter
  charity nursing_home food_bank post_office department housing_authority government army team
  crew couple jury store grandchildren policemen townspeople plumbers fire_brigade postal_service
  """

test "a pronoun that may be someone else's is never you, wherever they came in" {
  (pronoun, others) = each(
    ("she", "{some_women} {some_people}"),
    ("he", "{some_men} {some_people}"),
    ("they", "{some_groups} {some_people}"),
  )
  (before, after) = each(
    ("Sam Reed wrote to the", ". Then"),
    ("Sam Reed relies on a local", " and"),
    ("Sam Reed went to my", "'s door. It rained. Then"),
    ("Sam Reed waited. The", " came, but"),
  )
  var missed = List<Text>()
  for word in others.words() {
    other = word.replace("_", " ")
    sample =
      case_of("{before} {other}{after} {pronoun} left.", [], housing_people("Sam Reed", pronoun))
    if not body_of(sample, :constituent).ends_with(" {pronoun} left.") { missed.push(other) }
  }

  expect missed == []
}

test "a thing brings no question, even if it's named after a person or a group" {
  pronoun = each("she", "he", "they")
  thing = each(
    "form",
    "letter",
    "heater",
    "voucher",
    "computer",
    "bank account",
    "police report",
    "hospital bill",
    "school bus",
    "court date",
    "driver's license",
    "toddler bed",
    "principal balance",
    "minor leak",
    "ten-year-old stove",
    "vacuum cleaner",
    "phone service",
    "chair",
  )
  sample = case_of(
    "Sam Reed asked about the {thing}. Then {pronoun} left.",
    [],
    housing_people("Sam Reed", pronoun),
  )
  expect body_of(sample, :constituent) == "You asked about the {thing}. Then you left."
}

test "a word for a job or a place brings no question where it's used as a verb" {
  pronoun = each("she", "they")
  rest = each("can cook", "will coach", "had to bank online", "had to board a bus")
  sample = case_of("Sam Reed {rest}. Then {pronoun} left.", [], housing_people("Sam Reed", pronoun))
  expect body_of(sample, :constituent) == "You {rest}. Then you left."
}

test "a surname that's also a job is still asked about as a name" {
  text = "Ms. Vale rents from Joan {each("Baker", "Cook", "Carpenter", "Church")}. She is ill."
  expect samples.asked(text).starts_with("Joan ")
}

test "an organization with a name may be they, though it isn't a person or the agency" {
  (name, answers) =
    each(("Mercy Hospital", 0), ("Social Security", 0), ("the Dayton Housing Office", 1))
  var sample = case_of(
    "Sam Reed wrote to {name}. They were rude.",
    List.filled(answers, :as_typed),
    housing_people("Sam Reed", "they"),
  )
  sample.account.unlisted_names[name.lower_ascii()] = false
  expect sample.asked() == ["They"]
}

test "a group straight before a name is still a group" {
  expect case_of(
    "At the bank Sam Reed waited. They were rude.",
    [],
    housing_people("Sam Reed", "they"),
  ).asked() == ["They"]
}

// The case as it's typed, and then as it is after a save and a reopening.
fn typed_or_reopened(text: Str, listed: [Person]) -> Case {
  sample = case_of(text, [], listed)
  if each(false, true) { reopened(sample) } else { sample }
}

test "a step-relative or an in-law counts as a woman or a man, as the plain word does" {
  woman = each("stepgrandma", "stepsister", "sister-in-law")
  expect typed_or_reopened("Ms. Vale cares for her {woman}. She is ill.", housing_people()).asked()
    == ["She"]

  (text, retold) = each(
    ("Ms. Vale cares for her grandpa. She is ill.", "You care for your grandpa. You are ill."),
    ("A stepson of Ms. Vale called.", "A stepson of yours called."),
  )
  sample = typed_or_reopened(text, housing_people())
  expect sample.asked().is_empty() and body_of(sample, :constituent) == retold
}

test "the plural of a word for a person may be they" {
  others = each("their stepsisters", "their grandmas", "the attorneys")
  sample = typed_or_reopened(
    "Sam Reed called {others}. They were rude.",
    housing_people("Sam Reed", "they"),
  )
  expect sample.asked() == ["They"]
}
