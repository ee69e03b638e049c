// Roles are given by hand here, so these tests don't depend on how the editor finds them.
import ./account { Account }
import ./roles { Role }
import ./samples { alex, everyone, kai, office, ortiz, parks, sam, vale }
import ./splitting
import ./verbs { Inflection }

fn retold(text: Str, given: [(Int, Role)], reader: PersonId) -> Text {
  var sentence = splitting.split(Account { text }, everyone())
  for (at, role) in given { sentence[at].role = role }
  List
    .filled_by(sentence.size, at => sentence[at].gap + wording(sentence, at, everyone(), reader))
    .join("")
}

fn means(person: PersonId, form: Form) -> Role { :mention(Mention { person, form }) }

const has = Role.verb(0, Inflection { singular: "has", plural: "have" })

fn has_sent(text: Str, who: PersonId, reader: PersonId) -> Text {
  retold(text, [(0, means(who, :subject)), (1, has), (3, means(who, :determiner))], reader)
}

test "the reader becomes you, in the capitals that were typed" {
  expect has_sent("Ms. Vale has sent her form.", vale, reader: vale) == "You have sent your form."
  expect has_sent("SHE HAS SENT HER FORM.", vale, reader: vale) == "YOU HAVE SENT YOUR FORM."
  expect has_sent("Ms. Vale has sent her form.", vale, reader: office)
    == "Ms. Vale has sent her form."
}

test "stated pronouns win over typed ones" {
  typed = "She has sent her form."
  expect has_sent(typed, sam, reader: office) == "They have sent their form."
  expect has_sent(typed, alex, reader: office) == "Xe has sent xyr form."
  expect has_sent(typed, kai, reader: office) == "Kai has sent Kai's form."
  expect has_sent("They have sent xyr form.", alex, reader: office) == "They have sent xyr form."
}

test "a pronoun that could mean two people becomes a name, unless one is the reader" {
  text = "Ms. Vale showed Senator Ortiz her form."
  given = [(0, means(vale, :subject)), (2, means(ortiz, :object)), (3, means(vale, :determiner))]
  expect retold(text, given, office) == "Ms. Vale showed Senator Ortiz Ms. Vale's form."
  expect retold(text, given, ortiz) == "Ms. Vale showed you her form."
}

test "a reflexive that could mean two people gets a name after it" {
  expect retold(
    "Ms. Vale asked Senator Ortiz about herself.",
    [(4, means(vale, :reflexive))],
    office,
  ) == "Ms. Vale asked Senator Ortiz about herself (Ms. Vale)."
  expect retold(
    "Ms. Vale introduced herself to Senator Ortiz.",
    [(2, means(vale, :reflexive))],
    office,
  ) == "Ms. Vale introduced herself to Senator Ortiz."
}

test "a contraction is spelled out after a name" {
  text = "Sam Jones told the Parks they’re late."
  expect retold(text, [(3, means(sam, :subject)), (4, :ending(3, :be))], office)
    == "Sam Jones told the Parks Sam Jones is late."
  expect retold(text, [(3, means(parks, :subject)), (4, :ending(3, :be))], office)
    == "Sam Jones told the Parks the Parks are late."
  expect retold("She’s late.", [(0, means(vale, :subject)), (1, :ending(0, :be))], vale)
    == "You’re late."
}

// The claims look a form up just as the code does, so this spells each one out.
test "each of the five forms is the one that was stated" {
  (stated, forms) = each(
    ("she", "she her her hers herself"),
    ("he", "he him his his himself"),
    ("they", "they them their theirs themselves"),
    ("it", "it it its its itself"),
    ("xe", "xe xem xyr xyrs xemself"),
    ("ze", "ze hir hir hirs hirself"),
    ("ey/em/eir/eirs/emself", "ey em eir eirs emself"),
  )
  var listed = everyone()
  listed[kai] = samples.person("Kai", stated)
  var sentence = splitting.split(Account { text: "he him his his himself" }, listed)
  for at, form in [Form.subject, :object, :determiner, :possessive, :reflexive] {
    sentence[at].role = means(kai, form)
  }

  shown = List.filled_by(5, at => wording(sentence, at, listed, vale))
  expect shown.join(" ") == forms
}

test "someone with no stated pronouns forces a name for every pronoun but it" {
  (stated, owner) = each(
    ("she", "her"),
    ("he", "his"),
    ("they", "their"),
    ("xe", "xyr"),
    ("ey/em/eir/eirs/emself", "eir"),
    ("it", "its"),
  )
  other = each(vale, office, ortiz, kai)
  reader = each(vale, office, ortiz)
  var listed = everyone()
  listed[sam] = samples.person("Sam Jones", stated)
  listed[other] = samples.person("Jo Hill", "name")
  var sentence = splitting.split(Account { text: "Sam Jones sent {owner} form to Jo Hill" }, listed)
  sentence[2].role = means(sam, :determiner)

  is_forced = stated != "it" and other != office and other != reader
  expect wording(sentence, 2, listed, reader) == if is_forced { "Sam Jones's" } else { owner }
}
