import sim
import ./account { Answer }
import ./people { PersonId, Reader }
import ./samples {
  asked, everyone, if_asked, invented_word, lee, office, ortiz, sam, to_vale, told, vale,
}

test "the spec's example" {
  text = "Ms. Vale has sent her form."
  expect told(:constituent, text) == "You have sent your form."
  expect told(each(:agency, :legislator), text) == text
}

test "a verb is found past adverbs and asides" {
  expect to_vale("Ms. Vale still doesn’t know.") == "You still don’t know."
  expect to_vale("Ms. Vale herself no longer drives.") == "You yourself no longer drive."
  expect to_vale("Ms. Vale, who is 80, was ill.") == "You, who are 80, were ill."
  expect to_vale("Ms. Vale, however, recertifies the lease.")
    == "You, however, recertify the lease."
  expect to_vale("Ms. Vale - a nurse - has none.") == "You - a nurse - have none."
  expect to_vale("Ms. Vale (case 12) goes today.") == "You (case 12) go today."
  expect to_vale("Ms. Vale of Elm Street has called.") == "You of Elm Street have called."
  expect to_vale("I think Ms. Vale qualifies.") == "I think you qualify."
}

test "a verb may come first" {
  expect to_vale("Has Ms. Vale called? Why does she wait? Is her form in?")
    == "Have you called? Why do you wait? Is your form in?"
  expect to_vale("Ms. Vale isn't paid, nor is she insured.")
    == "You aren't paid, nor are you insured."
  expect to_vale("The applicant is Ms. Vale.") == "The applicant is you."
}

test "another subject's verb is left alone" {
  expect to_vale("The letter from Ms. Vale has come.") == "The letter from you has come."
  expect to_vale("Ms. Vale's son has called.") == "Your son has called."
  expect to_vale("Reaching Ms. Vale is hard.") == "Reaching you is hard."
  expect to_vale("A letter to Mr. Lee and Ms. Vale is here.")
    == "A letter to Mr. Lee and you is here."
  expect to_vale("Ms. Vale and Mr. Lee have called.") == "You and Mr. Lee have called."
  expect to_vale("The form Ms. Vale has sent is lost.") == "The form you have sent is lost."
  expect to_vale("The form, which Ms. Vale sent, is lost.") == "The form, which you sent, is lost."
  expect to_vale("Mr. Lee sends Ms. Vale letters and is kind.")
    == "Mr. Lee sends you letters and is kind."
}

test "one subject may have several verbs" {
  expect to_vale("Ms. Vale lives alone, works nights and has no car.")
    == "You live alone, work nights and have no car."
  expect to_vale("Ms. Vale applied in May but still hasn't heard.")
    == "You applied in May but still haven't heard."
  expect to_vale("Ms. Vale sends forms and letters and calls the bank.")
    == "You send forms and letters and call the bank."
}

test "the editor asks about a word that may be a noun, or someone else's verb" {
  expect asked("Ms. Vale makes visits and calls.") == "calls"
  expect asked("Ms. Vale says the form is lost and needs replacing.") == "needs"
  expect asked("The man who called Ms. Vale is here.") == "is"
  text = "Ms. Vale says that Mr. Lee is rude and wants a refund."
  expect to_vale(text, [:verb_of(vale)]) == "You say that Mr. Lee is rude and want a refund."
  expect to_vale(text, [:verb_of(lee)]) == "You say that Mr. Lee is rude and wants a refund."
}

test "verbs follow a change from they to a singular" {
  text = "I called the Benefits Office. They deny it and are firm, but will look and write."
  expect to_vale(text, [:person(office)])
    == "I called the Benefits Office. It denies it and is firm, but will look and write."
  expect asked("I called the Benefits Office. They cut the grant.", [:person(office)]) == "cut"
}

test "a speaker may follow the verb, but you never does" {
  expect to_vale(`"I am ill," says Ms. Vale.`) == `"I am ill," you say.`
  expect to_vale(`"Why?" asked Ms. Vale.`) == `"Why?" you asked.`
  expect told(:agency, `"I am ill," says Ms. Vale.`) == `"I am ill," says Ms. Vale.`
  expect to_vale(`Form "A" says Ms. Vale is ill.`) == `Form "A" says you are ill.`
}

test "a verb after another clause is asked about, and stays as typed until then" {
  (text, verb) = each(
    ("Ms. Vale believes the notice contains errors and is invalid.", "is"),
    ("Ms. Vale says that the roof leaks and needs repair.", "needs"),
    ("Ms. Vale has a car that stalls and needs repair.", "needs"),
    ("Ms. Vale got a letter saying the benefit ends in May and is not renewable.", "is"),
  )
  expect asked(text) == verb
  expect told(each(:constituent, :agency, :legislator), text).contains(" and {verb} ")
}

test "the answer settles a verb after another clause" {
  expect to_vale("Ms. Vale believes the notice contains errors and is invalid.", [:as_typed])
    == "You believe the notice contains errors and is invalid."
  text = "Ms. Vale says that the roof leaks and wants it fixed."
  expect asked(text) == "wants"
  expect to_vale(text, [:verb_of(vale)]) == "You say that the roof leaks and want it fixed."
}

test "a verb agrees if no clause has opened since its subject" {
  expect to_vale("Ms. Vale says that she has called four times and was told to wait.")
    == "You say that you have called four times and were told to wait."
  expect to_vale("Ms. Vale applied in May, was denied in June, and is now appealing.")
    == "You applied in May, were denied in June, and are now appealing."
}

// Each of these ends where another clause's verb goes.
const openings = [
  "bought a car that",
  "bought a car, which",
  "hired a man who",
  "hired a man whose van",
  "called Mr. Lee, who",
  "left because the roof",
  "called when the roof",
  "asked whether the roof",
  "paid, although the roof",
  "said that the roof",
  "said the roof",
  "thought the roof",
  "complained the roof",
  "told me the roof",
  "will claim the roof",
  "got a letter saying the roof",
  "got a letter alleging the roof",
  "denied the roof",
  "denied water",
  "maintained water",
  "found out the roof",
  "grew afraid the roof",
  "had been concerned the roof",
  "sent a photo showing the roof",
  "will pay provided the roof",
  "left in case the roof",
  "called but the roof",
  "called and the roof",
  "rented a flat, and the roof",
  "had one problem: the roof",
  "bought a car and this",
]

const joints = [" and", " but", " or", " yet", ", and", " and still", ",", ", then"]

const predicates = [
  ("is", "are", "late"),
  ("wasn't", "weren't", "paid"),
  ("has", "have", "stopped"),
  ("needs", "need", "help"),
  ("dislikes", "dislike", "the cold"),
  ("shivers", "shiver", "at night"),
]

test "whatever verb the other clause has, only an answer changes the next one" (
  reader: Reader,
  seed: u8,
) {
  other_verb = sim.one_of([invented_word(seed) + "s", invented_word(seed) + "ed", "fails"])
  middle = "{each(openings)} {other_verb}{sim.one_of(joints)}"
  (singular, plural, rest) = sim.one_of(predicates)
  text = "Today {everyone()[reader.id].name} {middle} {singular} {rest}."
  as_typed = "Today you {middle} {singular} {rest}."

  expect told(reader, text) == "{as_typed} [asks: {singular}]"
  expect told(reader, text, [:as_typed]) == as_typed
  expect told(reader, text, [:verb_of(reader.id)]) == "Today you {middle} {plural} {rest}."
  expect told(reader.after(1), text, [:verb_of(reader.id)]) == text
}

test "a who that means the person counts as that person" {
  expect to_vale("Ms. Vale, who lives alone and has no car, is ill and needs help.")
    == "You, who live alone and have no car, are ill and need help."
  expect told(:agency, "The Benefits Office, which lost it, is shut and has no phone.")
    == "You, which lost it, are shut and have no phone."
  expect asked("Ms. Vale, who says the roof leaks and needs repair, called.") == "needs"
  expect asked("Ms. Vale, who the clerk dislikes and has ignored, called.") == "has"
}

test "nothing is asked about a word that's the same in every letter" {
  expect asked(
    each(
      "Mr. Lee says that the roof leaks and needs repair.",
      "Sam Jones called. They say the roof leaks and want it fixed.",
      "Ms. Vale says that the roof leaked and needed repair.",
      "Ms. Vale believes the notice contains errors and omissions.",
      "Ms. Vale says that rats and roaches are everywhere.",
      "Ms. Vale reports leaks and drafts.",
      "The form, which Ms. Vale says was sent, is lost.",
    )
  ) == ""
}

test "a doubtful verb is asked about if a stated pronoun would change it" {
  expect asked("Sam Jones called. She says the roof leaks and needs repair.", [:person(sam)])
    == "needs"
}

test "a noun such as claim opens a clause only if one seems to follow" {
  thing = each(
    "a claim",
    "a notice two weeks old",
    "hearing loss",
    "her disability claim for food stamps",
    "a fair hearing",
    "state benefits",
    "a written notice",
  )
  expect asked("Ms. Vale has {thing} and is waiting.") == ""
  expect asked("Ms. Vale got notice the benefit ends in May and is not renewable.") == "is"
}

test "each verb of a list is asked about, even inside an aside" {
  expect asked("Ms. Vale says the roof leaks, drips, and sags.") == "drips, sags"
  expect asked("Ms. Vale, whose car stalls, needs oil and is old, has called.") == "needs, is, has"
  expect to_vale("Ms. Vale, whose car stalls, needs food and a ride.")
    == "You, whose car stalls, need food and a ride."
}

test "another clause may begin with no word to announce it" {
  expect to_vale("Ms. Vale called, but the roof leaks and needs repair.")
    == "You called, but the roof leaks and needs repair. [asks: needs]"
  expect to_vale("Mold sickens Ms. Vale and is spreading.")
    == "Mold sickens you and is spreading. [asks: is]"
}

test "an object isn't taken for another clause" {
  did = each(
    "found a new job",
    "was denied her food stamps",
    "has no car but two bikes",
    "- a nurse - lives alone",
    "sees a doctor every two weeks",
    "sent the lease and the bank statements",
    "sent the lease, a photo, and the bank statements",
    "is old but healthy, takes two pills",
    "applied, and was denied food stamps,",
  )
  expect to_vale("Ms. Vale {did} and is waiting.").ends_with(" and are waiting.")
  expect to_vale("Most days Ms. Vale walks and is tired.") == "Most days you walk and are tired."
}

test "a bare and after a noun brings no question, even where a clause follows it" {
  expect to_vale("Ms. Vale rents a flat and the roof leaks and needs repair.")
    == "You rent a flat and the roof leaks and need repair."
}

test "a who makes a subject of someone who was an object" {
  expect to_vale("I wrote to Ms. Vale, who no longer drives and has no car.")
    == "I wrote to you, who no longer drive and have no car."
  expect to_vale("Mr. Lee met Ms. Vale, who is 80 and has no car.")
    == "Mr. Lee met you, who are 80 and have no car."
  expect to_vale("The letter to Ms. Vale, who is 80 and has no car, is lost and needs replacing.")
    == "The letter to you, who are 80 and have no car, is lost and needs replacing."
  expect asked("I called Mr. Lee, who makes visits and calls.") == ""
  expect asked("I met Ms. Vale, who says the roof leaks and needs repair.") == "needs"
  expect asked("Medicaid dropped Ms. Vale, who is 80, and has not replied.") == "has"
}

test "a verb after an object's who may be that person's or the subject's" {
  text = "Ms. Vale wrote to Senator Ortiz, who chairs the panel and wants a vote."
  expect told(:legislator, text, [:verb_of(ortiz)])
    == "Ms. Vale wrote to you, who chair the panel and want a vote."
  expect to_vale(text, [:verb_of(vale)])
    == "You wrote to Senator Ortiz, who chairs the panel and want a vote."
}

test "a who's verbs agree wherever its name stands" (reader: Reader) {
  (before, after) = each(
    ("Today", ", called."),
    ("I wrote to", "."),
    ("The clerk thanked", "."),
    ("A letter for", ", is lost."),
  )
  (singular, plural, rest) = sim.one_of(predicates)
  joint = sim.one_of(["and", "but", "and still"])
  name = everyone()[reader.id].name
  expect told(reader, "{before} {name}, who {singular} {rest} {joint} has none{after}")
    == "{before} you, who {plural} {rest} {joint} have none{after}"
}

expect to_vale("A friend of Ms. Vale who lives nearby has called.")
  == "A friend of yours who lives nearby has called."

test "a who that may mean someone else changes no verb without an answer" (
  reader: Reader,
  seed: u8,
) {
  someone = sim.one_of(["A friend", "The son", "An assistant", "One lawyer"])
  name = everyone()[reader.id].name
  start = "{someone} {each("of", "for", "from")} {name}"
  verb = invented_word(seed)
  clause = "who {verb}s daily and has a car"

  expect told(reader, "{start} {clause} called.").ends_with(" {clause} called.")
  text = "{start}, {clause}, called."
  expect told(reader, text).ends_with(", {clause}, called. [asks: {verb}s, has]")
  expect told(reader, text, [:verb_of(reader.id), :verb_of(reader.id)])
    .ends_with(", who {verb} daily and have a car, called.")
}

expect told(:agency, "A clerk at the Benefits Office, who is new, has lost it.")
  == "A clerk at your office, who is new, has lost it."

test "a name may be a subject whatever comes before it" {
  (reader, text, retold) = each(
    (
      Reader.constituent,
      "This morning Ms. Vale called and wants an update.",
      "This morning you called and want an update.",
    ),
    (
      Reader.constituent,
      "Last fall Ms. Vale applied for a voucher and has heard nothing.",
      "Last fall you applied for a voucher and have heard nothing.",
    ),
    (
      Reader.constituent,
      "Records show Ms. Vale paid and is current.",
      "Records show you paid and are current.",
    ),
    (
      Reader.constituent,
      "It appears Ms. Vale applied in time and is eligible.",
      "It appears you applied in time and are eligible.",
    ),
    (
      Reader.constituent,
      "When the check stopped Ms. Vale called and was put on hold.",
      "When the check stopped you called and were put on hold.",
    ),
    (
      Reader.agency,
      "At the hearing the Benefits Office lost the file and was ordered to find it.",
      "At the hearing you lost the file and were ordered to find it.",
    ),
    (
      Reader.legislator,
      "Last fall Senator Ortiz wrote and has had no reply.",
      "Last fall you wrote and have had no reply.",
    ),
  )
  expect told(reader, text, [:verb_of(reader.id)]) == retold
  expect told(reader.after(each(1, 2)), text, [:verb_of(reader.id)]) == text
}

test "a name that may be an object changes no verb without an answer" {
  text = "Evicting Ms. Vale violated the lease and was illegal."
  expect to_vale(text) == "Evicting you violated the lease and was illegal. [asks: was]"
  expect to_vale(text, [:as_typed]) == "Evicting you violated the lease and was illegal."
}

test "nothing is asked where a name is plainly an object, or plainly a subject" {
  text = each(
    "The landlord evicted Ms. Vale and has changed the locks.",
    "The check for Ms. Vale bounced and was returned.",
    "A tenant like Ms. Vale called and was put on hold.",
    "The clerk helped Ms. Vale apply and was kind.",
    "The clerk denied Ms. Vale benefits and has not said why.",
    "I called Ms. Vale weeks ago and was told to wait.",
    "I called Ms. Vale afterwards and was told to wait.",
    "The landlord, who had Ms. Vale evicted, is selling.",
    "This morning Mr. Lee called and wants an update.",
  )
  expect to_vale(text) == text.replace("Ms. Vale", "you")
  expect to_vale("Last week Ms. Vale called and is upset.") == "Last week you called and are upset."
}

// Each of these could come before a name, and none ends in a preposition.
const beginnings = [
  "This morning",
  "Last fall",
  "In the spring",
  "At the hearing",
  "At first",
  "By then",
  "On my last visit",
  "Records show",
  "It appears",
  "It looks like",
  "Assuming",
  "When the check stopped",
  "Once the rent was paid",
  "The roof leaks and",
  "The pipes burst and",
  "Mold sickens Mr. Lee and",
  "The man who called",
  "Mr. Lee called and this morning",
  "Mr. Lee found",
]

// These are the same in every letter.
const past_verbs = ["called", "wrote", "could pay", "had left", "never paid", "quit"]

test "whatever comes before a name and its verb, a joined verb is asked about" (
  reader: Reader,
  seed: u8,
) {
  before = each(beginnings)
  middle = sim.one_of([sim.one_of(past_verbs), invented_word(seed) + "ed"]) + sim.one_of(joints)
  (singular, plural, rest) = sim.one_of(predicates[..4])
  text = "{before} {everyone()[reader.id].name} {middle} {singular} {rest}."

  expect told(reader, text) == "{before} you {middle} {singular} {rest}. [asks: {singular}]"
  expect told(reader, text, [:verb_of(reader.id)]) == "{before} you {middle} {plural} {rest}."
  expect told(reader.after(1), text, [:verb_of(reader.id)]) == text
}

test "the verb straight after a name that may be a subject is asked about, listed or not" {
  before = each(beginnings)
  (singular, plural, rest) = each(predicates)
  text = "{before} Ms. Vale {singular} {rest} and has no car."

  expect asked(text) == "{singular}, has"
  expect to_vale(text, [:verb_of(vale), :verb_of(vale)])
    == "{before} you {plural} {rest} and have no car."
}

test "a name that may be a subject casts doubt on an earlier subject's verb" {
  text = "Senator Ortiz wants {each("Ms. Vale", "Mr. Lee")} housed and is writing."
  expect asked(text) == "is"
  expect told(:legislator, text, [:verb_of(ortiz)]).ends_with(" housed and are writing.")
  expect to_vale(text, [:verb_of(ortiz)]).ends_with(" housed and is writing.")
}

expect asked("This morning Ms. Vale slid and was hurt.") == "was"

test "a verb isn't lost in a list, or to a name that has no verb of its own" {
  expect to_vale("The next day Ms. Vale called, was put on hold, and gave up.", [:verb_of(vale)])
    == "The next day you called, were put on hold, and gave up."
  expect to_vale("Ms. Vale called the bank and Mr. Lee and is upset.", [:verb_of(vale)])
    == "You called the bank and Mr. Lee and are upset."
  expect to_vale("Ms. Vale calls and shivers.", [:verb_of(vale)]) == "You call and shiver."
}

test "a comma that closes an aside joins no verb" {
  text = each(
    "The form, which Ms. Vale sent, is lost and can't be found.",
    "The form, as Ms. Vale knows, is lost.",
    "The form Ms. Vale sent, a W-2, is lost.",
  )
  expect asked(text) == "" and to_vale(text).contains(", is lost")
}

// Whether the joined verb agrees at once or after an answer, and is as typed for another reader.
fn expect_agreement(reader: Reader, before: Str, middle: Str, predicate: (Str, Str, Str)) {
  (singular, plural, rest) = predicate
  text = "{before} {everyone()[reader.id].name} {middle} {singular} {rest}."
  answers = if_asked(text, :verb_of(reader.id), about: singular)
  expect told(reader, text, answers) == "{before} you {middle} {plural} {rest}."
  expect told(reader.after(1), text, answers) == text
}

const plain_beginnings = ["Today", "Last week", "The next day", "The clerk said that", "On May 5,"]

test "whatever stands between a name's first verb and a joined one, it agrees or is asked about" (
  reader: Reader,
) {
  before = sim.one_of([sim.one_of(beginnings), sim.one_of(plain_beginnings)])
  between = each(
    "",
    " twice, waited",
    " the bank and Mr. Lee",
    " the bank and Mr. Lee in May",
    " the bank, Mr. Lee, and the clinic",
    " the bank, the clinic, and Sam Jones",
    " (Mr. Lee says)",
    ", Mr. Lee thinks,",
  )
  joint = if between.ends_with(",") { " and" } else { sim.one_of(joints) }
  (singular, plural, rest) = sim.one_of(predicates[..4])
  expect_agreement(
    reader,
    before,
    "called{between}{joint}",
    (singular, plural, "{rest} and gave up"),
  )
}

test "a verb agrees or is asked about when other words come between it and its subject" {
  (typed, retold) = each(
    ("very much wants an answer", "very much want an answer"),
    ("last week was denied", "last week were denied"),
    ("so far has no answer", "so far have no answer"),
    ("nowadays lives alone", "nowadays live alone"),
    ("who lives alone has no car", "who live alone have no car"),
  )
  text = "Ms. Vale {typed}."
  expect to_vale(text, if_asked(text, :verb_of(vale))) == "You {retold}."
}

test "a word that's no verb isn't given a verb's ending" {
  rest = each("very rarely answer", "last wrote in May", "overspent")
  expect to_vale("I called the Benefits Office. They {rest}.", [:person(office)])
    .starts_with("I called the Benefits Office. It {rest}.")
}

const words_before_a_verb = [
  "very much",
  "quite often",
  "right now",
  "no doubt",
  "last week",
  "this month",
  "the next day",
  "every day",
  "two weeks ago",
  "more than once",
  "so far",
  "since May",
  "when asked",
  "as a veteran",
  "these days",
  "nowadays",
  "afterwards",
  "likewise",
  "most days",
]

// Ms. Vale's letter, once every question about one of these words has given it to the person, and
// the rest are left as typed.
fn with_own_words(text: Str, own: [Str], person: PersonId) -> Text {
  sample = samples.answer_all(
    samples.case_of(text),
    (word, choices) => choices.first_where(each => each.who() == person and own.has(word.text))
      else Answer.as_typed,
  )
  samples.body_of(sample, :constituent)
}

test "whatever comes between a subject and its verb stays, and the verb agrees" (seed: u8) {
  between = words_before_a_verb.get(seed % 32) else invented_word(seed)
  (one, many, rest) = each(
    ("is", "are", "late"),
    ("has", "have", "no staff"),
    ("wants", "want", "proof"),
    ("calls", "call", "me"),
    ("sent", "sent", "forms"),
  )
  expect with_own_words("Ms. Vale {between} {one} {rest}.", [one], vale)
    == "You {between} {many} {rest}."

  start = "I called the Benefits Office."
  expect with_own_words("{start} They {between} {many} {rest}.", ["They", many], office)
    == "{start} It {between} {one} {rest}."
}

test "a who after an age is the person" {
  expect to_vale("Ms. Vale, 82, who lives alone, has no heat.")
    == "You, 82, who live alone, have no heat."
}

test "a who after any aside but an age is asked about" {
  text = "Ms. Vale, a veteran, who lives alone, has no heat."
  expect asked(text) == "lives"
  expect to_vale(text, [:verb_of(vale)]) == "You, a veteran, who live alone, have no heat."
}

// The sentence has @ for a name with an aside and a "who", and a mark after each of that one's
// verbs.
const places_for_who = [
  "@ lives# alone, has# no heat.",
  "@ lives# alone and needs# a car, has# no heat.",
  "@ lived alone and needs# a car, has# no heat.",
  "@ still recertifies# on time, called.",
  "I wrote to @ lives# alone.",
  "I wrote to @ lives# alone and needs# a car.",
  "I wrote to @ lived alone and needs# a car.",
  "I called @ lives# alone and in June needs# a car.",
  "The letter to @ lives# alone, is lost.",
  "This morning @ lives# alone, has# no heat.",
  "This morning @ lives# alone, called and needs# a car.",
  "Records show @ lives# alone, called and needs# a car.",
]

fn with_who(place: Str, name: Str, marks: Str, aside: Str) -> Text {
  place.replace("@", "{name}{marks.replace("_", aside)} who")
}

fn as_typed(place: Str) -> Text { place.replace("#", "") }

fn for_you(place: Str) -> Text {
  place.replace("has#", "have").replace("ies#", "y").replace("s#", "")
}

test "an age before a who changes nothing about which verbs agree" {
  place = places_for_who[each(0..places_for_who.size)]
  marks = each(", _,", " (_),", " (_)")
  age = each("82", "age 82", "aged 101", "82 years old")
  plain = as_typed(with_who(place, "Ms. Vale", ",", ""))
  text = as_typed(with_who(place, "Ms. Vale", marks, age))
  you = if place.starts_with("@") { "You" } else { "you" }

  expect asked(text) == asked(plain)
  expect to_vale(text, all_vales(text)) == for_you(with_who(place, you, marks, age))
}

// Says that each verb that's asked about is Ms. Vale's, apart from the letter's "is".
fn all_vales(text: Str) -> List<Answer> {
  samples.doubts(samples.case_of(text))
    .map(word => if word.text == "is" { Answer.as_typed } else { :verb_of(vale) })
}

test "after any aside but an age, the verbs of a who change only when the writer says so" {
  place = places_for_who[each(0..places_for_who.size)]
  marks = each(", _,", " (_),", " (_)", " [_],")
  aside = each(
    "a veteran",
    "the mother of a veteran",
    "a tenant of Mr. Lee",
    "case 82",
    "82 and blind",
    "40213",
    "with a debt of $1,200",
    "a veteran (army, 1970)",
  )
  text = as_typed(with_who(place, "Ms. Vale", marks, aside))
  you = if place.starts_with("@") { "You" } else { "you" }
  unanswered = samples.body_of(samples.case_of(text), :constituent)

  expect not unanswered.contains(" live ") and not unanswered.contains(" need ")
  expect to_vale(text, all_vales(text)) == for_you(with_who(place, you, marks, aside))
}

test "a who's verb brings no question if no letter would change, or if there's no aside" {
  expect asked(
    each(
      "Mr. Lee, a veteran, who lives alone, has no heat.",
      "Ms. Vale, a veteran, who lived alone, has no heat.",
      "Ms. Vale, a veteran, who the clerk dislikes, has no heat.",
      "I called Ms. Vale, and Mr. Lee, who lives nearby, came.",
    )
  ) == ""
}

expect to_vale("Ms. Vale, 82 (who lives alone), called.") == "You, 82 (who live alone), called."
expect asked("I called Ms. Vale, who lives alone and has no car, told her so and left.") == ""
expect asked("Ms. Vale (82) who lives alone has no heat.") == "has"

test "a who after an age is still asked about if it may be somebody else" {
  expect asked("I met a friend of Ms. Vale, 82, who lives nearby.") == "lives"
}

expect to_vale("Ms. Vale quizzes the clerk. Ms. Vale skis.") == "You quiz the clerk. You ski."

test "like is a verb after they" {
  text = "I called the Housing Office. They like the plan."
  sample = samples.case_of(text, [:person(office)], samples.housing_people())
  expect samples.body_of(sample, :constituent) == "I called the Housing Office. It likes the plan."
  expect samples.doubts(sample).is_empty()
}

test "like is asked about after an aside, and is no verb after a name" {
  called = "I called the Benefits Office."
  text = "{called} They, however, like the plan."
  expect to_vale(text, [:person(office), :verb_of(office)])
    == "{called} It, however, likes the plan."
  expect to_vale("Ms. Vale, like Mr. Lee, has a plan.") == "You, like Mr. Lee, have a plan."
  expect to_vale("Ms. Vale like Mr. Lee has a plan.").starts_with("You like Mr. Lee ")
}

test "a verb that's spelled oddly is still a noun in a list" {
  text = "Ms. Vale pays for boots and {each("skis", "taxis", "quizzes", "buses")}."
  expect to_vale(text) == text.replace("Ms. Vale pays", "You pay")
}

test "an object with a who doesn't hide a verb from the subject before it" {
  expect asked("Ms. Vale called Mr. Lee, {each("", "82, ")}who fails, is late.") == "is"
  expect asked("Ms. Vale called Mr. Lee, a clerk, who fails and shivers.") == "shivers"
}
