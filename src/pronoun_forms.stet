// Tells apart the pronouns that are spelled alike, as in "called her" and "her form".
import ./lexicon
import ./people { Form, Person }
import ./syntax { could_start_noun, key_at }
import ./verbs { word_set }
import ./words { Word }

// These can take two objects, as in "sent her money".
pub const giving_verbs = word_set("""
  ask asked asking award awarded bring brought charge charged charging cost denied deny denying email emailed faxed
  gave give given giving grant granted hand handed issue issued lend lent mail mailed offer offered owe owed paid pay
  paying promise promised refund refunded refused send sending sent show showed shown tell told write wrote
  """)

// These can take an object and then a verb or a state, as in "helped her file" or "kept her
// waiting".
const causing_verbs = word_set("""
  consider considered declare declared deemed find found had has have hear heard help helped helping keep kept
  leave left made make making ruled saw see want wanted watch watched
  """)

const mass_nouns = word_set("""
  access advice aid assistance care cash compensation coverage credit food help information interest mail
  medicaid medicare money notice paperwork payment permission proof rent support time treatment
  """)

const amounts = word_set(
  "$ £ € one two three four five six seven eight nine ten many more less enough several every"
)

// Returns the forms that are spelled this way, in anyone's pronouns.
pub fn spelled(key: Str, everyone: [Person]) -> List<Form> {
  Form.all.filter(
    form => people.well_known.any(set => set.spells(form, key))
      or everyone.any(person => person.pronouns.any(set => set.spells(form, key)))
  )
}

// Returns the forms that this word could be here. With none it isn't a pronoun, and with more than
// one the editor can't tell.
pub fn possible(sentence: [Word], at: Size, everyone: [Person]) -> List<Form> {
  if is_initials(sentence, at) { return [] }
  forms = spelled(sentence[at].key, everyone)
  match forms {
    [:object, :determiner] => object_or_determiner(sentence, at)
    [:determiner, :possessive] => if is_before_noun(sentence, at) {
      [:determiner]
    } else {
      [:possessive]
    }
    [:subject, :object] => if syntax.standing(sentence, at) is :subject {
      [:subject]
    } else {
      [:object]
    }
    else => forms
  }
}

// As in "her IT job", but not in a sentence that's all in capitals.
fn is_initials(sentence: [Word], at: Size) -> Bool {
  sentence[at].text == "IT"
    and sentence.get(at + 1) is some(after)
    and after.text != after.text.upper_ascii()
}

fn is_before_noun(sentence: [Word], at: Size) -> Bool {
  syntax.could_start_owned(sentence, syntax.next(sentence, at))
    or key_at(sentence, at + 1) == "will"
}

fn object_or_determiner(sentence: [Word], at: Size) -> List<Form> {
  if not is_before_noun(sentence, at) { return [:object] }
  before = verbs.base_of(key_at(sentence, at - 1))
  after = sentence[at + 1].key
  if syntax.starts_clause(sentence, at) or lexicon.subordinators.has(before) or after == "own" {
    return [:determiner]
  }

  if before is "let" | "letting" { return [:object] }

  ends_phrase = not could_start_noun(sentence, at + 2)
  if after is "last" | "next" {
    following = key_at(sentence, at + 2)
    is_time = lexicon.dates.has(following)
      or following is "night" | "week" | "month" | "year" | "spring" | "summer" | "fall" | "winter"
    return if is_time or ends_phrase { [:object] } else { [:determiner] }
  }

  is_amount = amounts.has(after) or after.bytes is ['0'..='9', ..]
  is_gift = giving_verbs.has(before)
    and (verbs.has_s_ending(after)
      or mass_nouns.has(after)
      or verbs.has_s_ending(key_at(sentence, at + 2)))
  is_caused = causing_verbs.has(before)
    and (verbs.is_base(after) or verbs.is_gerund(after) or verbs.is_participle(after))
  is_circumstance = lexicon.is_adverb(after)
      and after is not "first" | "monthly" | "weekly" | "only" | "earlier"
    or (lexicon.dates.has(after) or lexicon.states.has(after))
      and (ends_phrase or key_at(sentence, at + 2).bytes is ['0'..='9', ..])
  is_speech = sentence[at + 1].kind is :quotation(_) or after is "asking" | "saying" | "stating"
  is_friends_verb = syntax.follows_a_friend_of(sentence, at) and verbs.is_finite(after)
  if is_amount
      or is_friends_verb
      or is_gift
      or is_caused
      or is_circumstance
      or is_speech
      or after == "("
      or sentence[at + 1].is_name() {
    [:object, :determiner]
  } else {
    [:determiner]
  }
}
