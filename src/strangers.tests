import ./case { Case }
import ./letter
import ./samples { body_of, case_of, doubts, housing_people, reeds_people }

fn Case.asked(self) -> List<Text> { doubts(self).map(word => word.text) }

test "she is asked about after an everyday word for a person" {
  other = each(
    "her grandma",
    "her mum",
    "her toddler",
    "her fiancée",
    "the mayor",
    "the principal",
    "the surgeon",
    "the plumber",
  )
  text = "Ms. Vale cares for {other}. She has dementia."
  draft = case_of(text, [], housing_people())
  expect draft.asked() == ["She"] and letter.write(draft, :constituent).starts_with("DRAFT")
  expect letter.write(case_of(text, [:as_typed], housing_people()), :constituent).starts_with(
    "Dear Ms. Vale,\n\nYou care for {other.replace("her ", "your ")}. She has dementia.\n"
  )
}

test "they is asked about after an everyday word for a group" {
  other = each("the police", "the bank", "the IRS", "the hospital", "the gas company")
  draft = case_of("Sam Reed called {other}. They were rude.", [], reeds_people("they"))
  expect draft.asked() == ["They"]
  expect body_of(draft, :constituent) == "You called {other}. They were rude."
}

test "a form brings no question" {
  expect samples.bodies("Ms. Vale sent her form. She is upset.")[0]
    == "You sent your form. You are upset."
  sample = case_of("Sam Reed sent the form. They are upset.", [], reeds_people("they"))
  expect sample.asked().is_empty()
  expect body_of(sample, :constituent) == "You sent the form. You are upset."
}
