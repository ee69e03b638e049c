// English verb forms. Every word here is in lower case, with a straight apostrophe.

// A verb as it follows "she", and as it follows "you" or "they".
pub data Inflection { singular: Text, plural: Text }

data Irregular { base: Text, past: Text, participle: Text }

const irregular_table: [u8] = embed "irregular_verbs.txt"

const irregulars: List<Irregular> = irregular_table.utf8_lossy().lines().map(line => {
  [base, past, participle] = line.words().list() else panic("each line has three forms")
  Irregular { base, past, participle }
})

const irregular_bases: Set<Text> = Set.of(irregulars.map(verb => verb.base))
const irregular_pasts: Set<Text> = Set.of(irregulars.map(verb => verb.past))
const irregular_participles: Set<Text> = Set.of(irregulars.map(verb => verb.participle))

// Past tenses that the table leaves out, since their verbs are rare or are more often nouns.
pub const rare_pasts = word_set("""
  awoke burnt burst clung crept dove dreamt dwelt flung knelt lay leapt learnt misheard misspoke
  outgrew overdrew overslept overspent overtook prepaid reread resold retook shone shrank slid spat
  spelt spilt sprang spun strove stung sublet swept swung thrust withstood wound
  """)

const auxiliaries: List<Inflection> = [
  ("is", "are"),
  ("isn't", "aren't"),
  ("was", "were"),
  ("wasn't", "weren't"),
  ("has", "have"),
  ("hasn't", "haven't"),
  ("does", "do"),
  ("doesn't", "don't"),
].map(((singular, plural)) => Inflection { singular, plural })

pub fn word_set(words: Str) -> Set<Text> {
  var set = Set<Text>()
  for word in words.words() { set.add(word) }
  set
}

const unchanging_auxiliaries = word_set("""
  can can't cannot could couldn't did didn't had hadn't may might must mustn't ought shall should
  shouldn't will won't would wouldn't
  """)

// Any regular verb can be conjugated. This list is for telling verbs from nouns, and for the ones
// whose spelling misleads, such as "unties" and "focuses".
const regular_bases = word_set("""
  accept ache acknowledge act add admit advise agree allege allow answer appeal appear apply
  appreciate approve argue arrive ask assist assume attend await belie believe belong bias blame
  cache call cancel canoe care carry chair change charge check claim close collect complain complete
  confirm consider contact contend continue cook cover cry decide decline delay demand deny depend
  describe deserve die disagree dispute doubt earn echo email enclose exceed expect explain face
  fail fax fear file fill finish fix focus follow handle help hope ignore include inform insist
  intend intervene issue lack learn lie like list live look love mail maintain manage miss move need
  note notify object offer open oppose owe own phone plan prefer proceed process promise provide
  qualify reach reapply recall receive recommend refer refocus refuse reject rely remain remember
  renew rent reply report represent request require reside respond retie retire return review seem
  serve sign sponsor start state stay stop struggle study submit succeed suffer suggest support
  suppose suspect talk thank tie tiptoe travel treat trust try underlie untie urge use verify vie
  visit vote wait walk want watch wish wonder work worry
  """)

pub fn is_base(word: Str) -> Bool { irregular_bases.has(word) or regular_bases.has(word) }

// Whether a verb after this word has no tense, as in "can call" and "did call".
pub fn is_modal(word: Str) -> Bool {
  unchanging_auxiliaries.has(word) and word is not "had" | "hadn't"
}

pub fn is_auxiliary(word: Str) -> Bool {
  unchanging_auxiliaries.has(word)
    or auxiliaries.any(verb => verb.singular == word or verb.plural == word)
}

fn is_regular_past(word: Str) -> Bool {
  word.size > 3 and word.ends_with("ed") and not is_base(word)
}

pub fn is_past(word: Str) -> Bool { irregular_pasts.has(word) or is_regular_past(word) }
pub fn is_participle(word: Str) -> Bool { irregular_participles.has(word) or is_regular_past(word) }

pub fn is_gerund(word: Str) -> Bool {
  word.size > 4 and word.ends_with("ing") and not word.ends_with("thing") and not is_base(word)
}

// Whether the word ends as "sends" and "forms" do, and not as "address" and "status" do.
pub fn has_s_ending(word: Str) -> Bool {
  word.size > 3
    and word.ends_with("s")
    and (not ["ss", "us", "is", "ias", "'s"].any(end => word.ends_with(end))
      or ["skis", "taxis", "eaus"].any(end => word.ends_with(end)))
}

// Whether this is a known verb, in a form that can follow a subject.
pub fn is_finite(word: Str) -> Bool {
  is_auxiliary(word) or is_past(word) or is_base(base_of(word))
}

fn takes_es(base: Str) -> Bool {
  ["s", "x", "z", "ch", "sh", "o"].any(end => base.ends_with(end))
}

fn singular_of(base: Str) -> Text {
  if base == "quiz" { return "quizzes" }
  if base.strip_suffix("y") is some(stem)
      and stem.bytes.last() is some(last)
      and not "aeiou".has(last) {
    return "{stem}ies"
  }

  if takes_es(base) { "{base}es" } else { "{base}s" }
}

// All the forms of these verbs, apart from those with a doubled letter, such as "admitted".
pub fn every_form(bases: Str) -> Set<Text> {
  var forms = Set<Text>()
  for base in bases.words() {
    singular = singular_of(base)
    stem = if base.ends_with("ee") { base } else { base.trim_suffix("e") }
    forms.extend([base, singular, "{stem}ing"])
    if irregulars.first_where(verb => verb.base == base) is some(verb) {
      forms.extend([verb.past, verb.participle])
    } else {
      forms.add("{singular.trim_suffix("s").trim_suffix("e")}ed")
    }
  }

  forms
}

// Takes the ending off a word such as "sends", and returns any other word as it is.
pub fn base_of(word: Str) -> Text {
  if not has_s_ending(word) { return word }
  if word == "quizzes" { return "quiz" }
  without_s = word.trim_suffix("s")
  if is_base(without_s) { return without_s }
  if word.strip_suffix("ies") is some(stem) { return "{stem}y" }
  if word.strip_suffix("es") is some(stem) and takes_es(stem) {
    // Few verbs end in a single s or z, and many end as "refuse" and "authorize" do.
    has_silent_e = stem.bytes is [.., before, last] and last is 's' | 'z' and before != last
    if is_base(stem) or stem is "bus" | "gas" or not has_silent_e { return stem }
  }

  without_s
}

// Whether these could be the forms of this word, the right way round.
pub spec fn are_forms_of(verb: Inflection, word: Str) -> Bool {
  (singular, plural) = (verb.singular.bytes, verb.plural.bytes)
  match word {
    "is" | "are" => singular == "is" and plural == "are"
    "isn't" | "aren't" => singular == "isn't" and plural == "aren't"
    "was" | "were" => singular == "was" and plural == "were"
    "wasn't" | "weren't" => singular == "wasn't" and plural == "weren't"
    "has" | "have" => singular == "has" and plural == "have"
    "hasn't" | "haven't" => singular == "hasn't" and plural == "haven't"
    "does" | "do" => singular == "does" and plural == "do"
    "doesn't" | "don't" => singular == "doesn't" and plural == "don't"
    "quizzes" | "quiz" => singular == "quizzes" and plural == "quiz"
    else => (word == verb.singular or word == verb.plural)
      and (singular == plural + "s"
        or singular == plural + "es"
        or (plural.ends_with("y") and singular == plural[..plural.size - 1] + "ies"))
  }
}

// Returns both forms of a verb that follows a singular or a plural subject. It's none if the word
// is the same after any subject, or can't follow this one.
pub fn inflect(word: Str, is_plural: Bool) -> Inflection? {
  claim if result is some(verb) {
    word == if is_plural { verb.plural } else { verb.singular }
  }

  claim if result is some(verb) { are_forms_of(verb, word) }

  if is_auxiliary(word) {
    return auxiliaries.first_where(
      verb => word == if is_plural { verb.plural } else { verb.singular }
    )
  }

  if has_s_ending(word) == is_plural { return none }
  if not is_plural { return Inflection { singular: word, plural: base_of(word) } }
  if not is_base(word)
      and (is_past(word) or is_participle(word) or is_gerund(word) or word == "be") {
    return none
  }

  Inflection { singular: singular_of(word), plural: word }
}
