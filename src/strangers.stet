// Notices people who aren't on the case's list, such as "her daughter" or "Dr. Fox".
import ./chars
import ./lexicon
import ./person_words
import ./reading_rules
import ./roles { Stranger, UnlistedName }
import ./syntax { key_at }
import ./verb_signs { is_verb_by_list }
import ./verbs
import ./words { Sentence, Word }

pub fn attach(edit sentence: Sentence, unlisted: [UnlistedName]) {
  claim reading_rules.are_same(sentence, old sentence)
  claim if reading_rules.has_no_ties(old sentence) { reading_rules.has_no_ties(sentence) }

  // A quotation is never taken for a person.
  claim every at, word in sentence {
    if word.kind is :quotation(_) { word.role == (old sentence)[at].role }
  }

  for at in 0..sentence.size {
    if sentence[at].role is :literal
        and sentence[at].kind is not :quotation(_)
        and sentence[at].named.is_empty()
        and stranger_as_answered(sentence, at, unlisted) is some(stranger) {
      sentence[at].role = :stranger(stranger)
    }
  }
}

// The writer's answer about a name outranks any guess, but "Mr. Fox" is still a man.
fn stranger_as_answered(sentence: [Word], at: Size, unlisted: [UnlistedName]) -> Stranger? {
  guess = by_common_noun_or_name(sentence, at)
  everyday = by_everyday_noun(sentence, at)
  name = unlisted.first_where(each => each.span.covers(sentence[at].start))
    else return guess else everyday

  // "Joan Baker" is no baker, but "Mercy Hospital" is a hospital whatever the answer.
  group = if everyday is some(:group) { everyday } else { none }
  match name.is_person {
    some(false) => group
    some(true) if name.span.start == sentence[at].start and guess is not some(:woman | :man) =>
      :anyone
    else => guess else group
  }
}

fn by_common_noun_or_name(sentence: [Word], at: Size) -> Stranger? {
  (first_word, _) = sentence[at].key.cut(' ')
  noun = person_words.common_noun(first_word)
    else if has_determiner(sentence, at) { person_words.rarer_noun(first_word) } else { none }
  if noun is some(stranger) {
    return if describes_known_person(sentence, at) { none } else { stranger }
  }

  if looks_like_name(sentence, at) { :anyone } else { none }
}

fn by_everyday_noun(sentence: [Word], at: Size) -> Stranger? {
  if describes_thing(sentence, at) { return none }
  key = sentence[at].key
  is_named_group = person_words.initials.has(sentence[at].text)
    or person_words.is_two_word_group(key_at(sentence, at - 1), key)
  stranger = if is_named_group {
    Stranger.group
  } else {
    try (person_words.everyday_noun(key) else by_doubtful_noun(sentence, at))
  }

  // A group is no title for the name after it, as in "the bank Sam Reed uses".
  if stranger is :group and is_name_at(sentence, at + 1) { return stranger }
  if describes_known_person(sentence, at) { none } else { stranger }
}

// As "police" does in "the police report".
fn describes_thing(sentence: [Word], at: Size) -> Bool {
  after = key_at(sentence, at + 1)
  person_words.things.has(after)
    or (after == "'s" and key_at(sentence, at + 2) is "license" | "licence")
}

// A word such as "cook" or "bank" counts only after "the" or the like.
fn by_doubtful_noun(sentence: [Word], at: Size) -> Stranger? {
  if not has_determiner(sentence, at) and not sentence[at].key.starts_with("the ") { return none }
  noun = person_words.stem(sentence[at].key)
  if is_doubtful_person(sentence, at, noun) { return :anyone }
  if person_words.doubtful_groups.has(noun) { :group } else { none }
}

fn is_doubtful_person(sentence: [Word], at: Size, noun: Str) -> Bool {
  (before, after) = (key_at(sentence, at - 1), key_at(sentence, at + 1))
  if person_words.describers.has(noun) or sentence[at].key.ends_with("-old") {
    next = syntax.next(sentence, at)
    return not syntax.could_start_noun(sentence, next)
      or is_verb_by_list(sentence, next)
      or lexicon.dates.has(after)
  }

  match noun {
    "chair" | "head" => after == "of"
    "one" => before is "little" | "loved"
    "cleaner" => before != "vacuum"
    else => person_words.doubtful_people.has(noun)
  }
}

// As "contact" has in "her new contact", but not in "lost contact".
fn has_determiner(sentence: [Word], at: Size) -> Bool {
  for before in reverse at - 3..at {
    key = key_at(sentence, before)
    if lexicon.determiners.has(key) or key is "her" | "'s" | "'" { return true }
    if not syntax.could_start_noun(sentence, before) { break }
  }

  false
}

// The noun brings in nobody new in "landlord Mr. Lee", "Ms. Vale, a veteran," or "she is a nurse".
fn describes_known_person(sentence: [Word], at: Size) -> Bool {
  if is_name_at(sentence, at + 1) { return true }
  if key_at(sentence, at + 1) == ","
      and is_name_at(sentence, at + 2)
      and key_at(sentence, at + 3) is "," | "." {
    return true
  }

  any article in at - 3..at {
    key_at(sentence, article) is "a" | "an"
      and (key_at(sentence, article - 1) == "as"
        or (key_at(sentence, article - 1) is "," | "is" | "was"
          and (is_name_at(sentence, article - 2) or key_at(sentence, article - 2) is "she" | "he")))
  }
}

fn is_name_at(sentence: [Word], at: Int) -> Bool {
  sentence.get(at) is some(word) and word.is_name()
}

// Most capitalized words are places and programs, so one counts only if it acts as a person would.
fn looks_like_name(sentence: [Word], at: Size) -> Bool {
  word = sentence[at]

  // Part of a listed name gets here once the writer has said that it's somebody else.
  is_proper = word.kind is :plain | :possible_name
    and not word.key.starts_with("the ")
    and chars.is_capitalized(word.text)
    and word.text != word.text.upper_ascii()
    and not lexicon.is_function_word(word.key)
    and not lexicon.is_adverb(word.key)
    and not lexicon.dates.has(word.key)
    and not verbs.is_finite(word.key)
  is_proper
    and (lexicon.is_personal_verb(key_at(sentence, at + 1))
      or lexicon.is_personal_verb(key_at(sentence, at - 1)))
}
