import ./account { Account }
import ./samples { everyone }
import ./splitting

// The forms that the first pronoun could be.
fn forms_in(text: Str) -> List<Form> {
  sentence = splitting.split(Account { text }, everyone())
  for at in 0..sentence.size {
    forms = possible(sentence, at, everyone())
    if not forms.is_empty() { return forms }
  }

  []
}

test "her is an object if no thing follows it" {
  expect forms_in(
    each(
      "I called her.",
      "I called her twice.",
      "I sent her a form.",
      "I told her that I can't.",
      "I called her last week.",
      "I will see her next week.",
      "Let her know.",
      "The letter to her was late.",
      "I told her she won.",
      "I called her repeatedly about it.",
    )
  ) == [:object]
}

test "her is a determiner before a thing" {
  expect forms_in(
    each(
      "I sent her form.",
      "I denied her claim.",
      "Her two sons left.",
      "I lost her monthly check.",
      "I know her last name.",
      "I met her family.",
      "I kept her own copy.",
      "I asked about her back pay.",
      "I read her will.",
    )
  ) == [:determiner]
}

test "her could be an object or a determiner before a gift, an amount or the like" {
  expect forms_in(
    each(
      "I sent her forms.",
      "I sent her new forms.",
      "I owe her money.",
      "I helped her file.",
      "I kept her waiting.",
      "I paid her $50.",
      "I called her back.",
      "I told her Mr. Lee left.",
      "I called her March 3.",
      "I wrote to her asking why.",
    )
  ) == [:object, :determiner]
}

expect forms_in("The form is his.") == [:possessive]
expect forms_in("I have his form.") == [:determiner]
expect forms_in("I lost it.") == [:object]
expect forms_in("I think it left.") == [:subject]
expect forms_in("Nothing here.") == []
