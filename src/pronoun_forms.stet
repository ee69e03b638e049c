// Tells apart the pronouns that are spelled alike, as in "called her" and "her form".
import ./lexicon
import ./people { Form, Person }
import ./syntax { could_start_noun, key_at }
import ./time_phrases
import ./verbs { word_set }
import ./words { Word }

// These can take two objects, as in "sent her money".
pub const giving_verbs = word_set("""
  ask asked asking award awarded bring brought charge charged charging cost denied deny denying email emailed faxed
  gave give given giving grant granted hand handed issue issued lend lent mail mailed offer offered owe owed paid pay
  paying promise promised refund refunded refused send sending sent show showed shown tell told write wrote
  """)

// These can take an object and then a verb or a state, as in "helped her file" or "kept her
// waiting".
const causing_verbs = word_set("""
  consider considered declare declared deemed find found had has have hear heard help helped helping keep kept
  leave left made make making ruled saw see want wanted watch watched
  """)

const mass_nouns = word_set("""
  access advice aid assistance care cash compensation coverage credit food help information interest mail
  medicaid medicare money notice paperwork payment permission proof rent support time treatment
  """)

const amounts = word_set(
  "$ £ € one two three four five six seven eight nine ten many more less enough several every"
)

// These say little about the next word, as in "turned her down Monday" and "her down payment".
const particles = word_set("""
  ahead all apart aside down forward off out up
  """)

// These may say how or where someone was left, as well as describe a thing of theirs.
const describing_words = word_set("""
  abroad alive alright angry anywhere asleep awake bad bankrupt better blind broke busy calm clean
  cold comfortable crazy dead deaf dizzy downtown dry eager elsewhere empty-handed enough everywhere
  fair far fast free glad good guilty happy hard healthy hot hungry innocent insane lazy long lucky
  mad miserable much naked negligent nowhere ok okay overnight poor pregnant proud quick quiet quite
  rich right rude sad safe short silent sober somehow somewhat somewhere sore sorry straight stuck
  stupid sure thirsty together uncertain uncomfortable uneasy unhappy unsafe unsure unwell upset
  very vulnerable warm weak well wet whole worse wrong
  """)

// Returns the forms that are spelled this way, in anyone's pronouns.
pub fn spelled(key: Str, everyone: [Person]) -> List<Form> {
  Form.all.filter(
    form => people.well_known.any(set => set.spells(form, key))
      or everyone.any(person => person.pronouns.any(set => set.spells(form, key)))
  )
}

// Returns the forms that this word could be here. With none it isn't a pronoun, and with more than
// one the editor can't tell.
pub fn possible(sentence: [Word], at: Size, everyone: [Person]) -> List<Form> {
  if is_initials(sentence, at) { return [] }
  forms = spelled(sentence[at].key, everyone)
  match forms {
    [:object, :determiner] => object_or_determiner(sentence, at)
    [:determiner, :possessive] => if is_before_noun(sentence, at) {
      [:determiner]
    } else {
      [:possessive]
    }
    [:subject, :object] => if syntax.standing(sentence, at) is :subject {
      [:subject]
    } else {
      [:object]
    }
    else => forms
  }
}

// As in "her IT job", but not in a sentence that's all in capitals.
fn is_initials(sentence: [Word], at: Size) -> Bool {
  sentence[at].text == "IT"
    and sentence.get(at + 1) is some(after)
    and after.text != after.text.upper_ascii()
}

fn is_before_noun(sentence: [Word], at: Size) -> Bool {
  syntax.could_start_owned(sentence, syntax.next(sentence, at))
    or key_at(sentence, at + 1) == "will"
}

// Whether what follows a word such as "her" may be no thing at all, as in "turned her down", "left
// her angry" and "took her months".
pub fn may_own_nothing(sentence: [Word], at: Size) -> Bool {
  if syntax.is_first(sentence, at) { return false }
  after = key_at(sentence, at + 1)
  particles.has(after)
    or (is_describing(after) and not leads_to_noun(sentence, at + 1))
    or (lexicon.spans_of_time.has(after)
      and key_at(sentence, at - 1) is "take" | "takes" | "took" | "taken" | "taking")
}

fn is_describing(key: Str) -> Bool {
  describing_words.has(key)
    or (lexicon.other_prepositions.has(key) and key != "next")
    or lexicon.rare_subordinators.has(key)
    or lexicon.adverbs_in_s.has(key)
    or (key.size > 4
      and not key.ends_with("eed")
      and ["ed", "ful", "less", "ous"].any(end => key.ends_with(end)))
}

// Whether a thing comes after any describing words here. A time or an amount is no thing.
fn leads_to_noun(sentence: [Word], start: Int) -> Bool {
  var at = start
  while could_start_noun(sentence, at) {
    key = sentence[at].key
    if time_phrases.is_time(key) or amounts.has(key) { return false }
    if not (is_describing(key) or lexicon.states.has(key) or lexicon.is_adverb(key)) { return true }
    at += 1
  }

  false
}

fn object_or_determiner(sentence: [Word], at: Size) -> List<Form> {
  if not is_before_noun(sentence, at) { return [:object] }
  if may_own_nothing(sentence, at) { return [:object, :determiner] }
  before = verbs.base_of(key_at(sentence, at - 1))
  after = sentence[at + 1].key
  if syntax.starts_clause(sentence, at) or lexicon.subordinators.has(before) or after == "own" {
    return [:determiner]
  }

  if before is "let" | "letting" { return [:object] }

  ends_phrase = not could_start_noun(sentence, at + 2)
  if after is "last" | "next" {
    following = key_at(sentence, at + 2)
    is_time = lexicon.dates.has(following)
      or following is "night" | "week" | "month" | "year" | "spring" | "summer" | "fall" | "winter"
    return if is_time or ends_phrase { [:object] } else { [:determiner] }
  }

  is_amount = amounts.has(after) or after.bytes is ['0'..='9', ..]
  is_gift = giving_verbs.has(before)
    and (verbs.has_s_ending(after)
      or mass_nouns.has(after)
      or verbs.has_s_ending(key_at(sentence, at + 2)))
  is_caused = causing_verbs.has(before)
    and (verbs.is_base(after) or verbs.is_gerund(after) or verbs.is_participle(after))
  is_circumstance = lexicon.is_adverb(after)
      and after is not "first" | "monthly" | "weekly" | "only" | "earlier"
    or lexicon.dates.has(after)
      and (ends_phrase or key_at(sentence, at + 2).bytes is ['0'..='9', ..])
  is_state = lexicon.states.has(after) and not leads_to_noun(sentence, at + 1)
  is_speech = sentence[at + 1].kind is :quotation(_) or after is "asking" | "saying" | "stating"
  is_friends_verb = syntax.follows_a_friend_of(sentence, at) and verbs.is_finite(after)
  if is_amount
      or is_friends_verb
      or is_gift
      or is_caused
      or is_circumstance
      or is_state
      or is_speech
      or after == "("
      or sentence[at + 1].is_name() {
    [:object, :determiner]
  } else {
    [:determiner]
  }
}
