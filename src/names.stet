// Recognizes people's names in the text, whether they were tagged, typed out or pasted.
import unicode
import ./chars
import ./lexicon
import ./people { Person, PersonId }
import ./verbs
import ./word_ends
import ./words { Kind }

const max_leading_words = 4  // as in "State Senator Maria L. Ortiz"

// One way in which a name may be written. "Ms. Vale" is certain, but "Vale", "Mr. Vale" and a name
// of one word, such as "May", could be someone or something else.
pub data Spelling { text: Text, person: PersonId, is_certain: Bool, is_part: Bool = false }

// Returns how many bytes this takes at the start of the text, if it's there. In pasted text, a line
// may break in the middle of a name.
pub fn Spelling.size_in(self, text: Str) -> Size? {
  var rest = text
  for part in @text.words() {
    if rest.size < text.size {
      (gap, after) = unicode.split_prefix_where(rest, c => c.is_space())
      if gap.is_empty() or gap.count("\n") > 1 { return none }
      rest = after
    }

    rest = try rest.strip_prefix(part)
  }

  if rest.size < text.size { text.size - rest.size } else { none }
}

pub fn without_article(name: Str) -> Str { name.trim_prefix("the ").trim_prefix("The ") }

// Whether what was typed ends with all of this name, however it's written.
pub fn ends_with_name(typed: Str, name: Str) -> Bool {
  " {plainly(typed)}".ends_with(" {plainly(without_article(name))}")
}

// The same for every way of writing a name.
pub fn plainly(name: Str) -> Text {
  unicode.name_key(unicode.words(name).join(" ")).replace("’", "'")
}

pub fn is_title(word: Str) -> Bool {
  key = word.lower_ascii().trim_suffix(".")
  chars.is_capitalized(word) and (lexicon.titles.has(key) or lexicon.offices.has(key))
}

// Whether this word could be a title or a first name, if a name came next.
pub fn could_lead(word: Str) -> Bool {
  key = unicode.lower(word)
  is_ordinary = lexicon.is_function_word(key)
    or lexicon.dates.has(key)
    or (lexicon.is_adverb(key) and not lexicon.names_in_ly.has(key))
    or verbs.is_finite(key)
    or verbs.is_gerund(key)
    or key == "dear"
  is_title(word) or (chars.is_capitalized(word) and not is_ordinary)
}

// Whether the word before this name could be part of it, as it can't before "Ms. Vale".
pub fn could_be_led(name: Str) -> Bool {
  (first, _) = unicode.split_prefix_where(name, chars.is_in_word)
  first.lower_ascii() != "the" and not lexicon.first_titles.has(first.lower_ascii())
}

// Lists the longest spellings first, and of two that are alike, the certain one.
pub fn spellings(people: [Person]) -> List<Spelling> {
  var all = List<Spelling>()
  for id, person in people {
    full = without_article(person.name)
    parts = full.words().list()
    for article in ["", "the ", "The "] {
      text = "{article}{full}"
      is_certain = text.contains(" ")
      all.push(Spelling { text: chars.capitalize(text), person: id, is_certain })
      all.push_unique(Spelling { text, person: id, is_certain })
      if is_certain {
        all.push(Spelling { text: unicode.upper(text), person: id, is_certain })
        all.push(Spelling { text: unicode.lower(text), person: id, is_certain: false })
      }
    }

    for text in shortenings(parts, is_organization: person.goes_by("it") or full != person.name) {
      all.push(Spelling { text, person: id, is_certain: false, is_part: true })
    }
  }

  all
    .flat_map(spelling => look_alikes(spelling.text).map(text => Spelling { ..spelling, text }))
    .sorted_by(spelling => (-spelling.text.size, not spelling.is_certain))
}

// Pasted text may have the other kind of apostrophe, or accents that are apart from their letters.
fn look_alikes(text: Str) -> List<Text> {
  var all: List<Text> = [text]
  for form in [unicode.nfc(text), unicode.nfd(text)] {
    all.push_unique(form.replace("’", "'"))
    all.push_unique(form.replace("'", "’"))
  }

  all
}

fn shortenings(parts: [Str], is_organization: Bool) -> List<Text> {
  [first, .., last] = parts else return []
  if is_organization {
    return ["the {last}", "The {last}", "the {first}", "The {first}"]
  }

  var short: List<Text> = [last]
  short.push_unique(unicode.upper(last))
  if not lexicon.titles.has(first.lower_ascii().trim_suffix(".")) { short.push(first) }
  for title in lexicon.titles {
    short.push("{chars.capitalize(title)} {last}")
    short.push("{chars.capitalize(title)}. {last}")
  }

  short
}

fn name_at(text: Str, start: Size, spellings: [Spelling]) -> (Kind, Size, List<PersonId>)? {
  rest = text[start..]
  best = try spellings.first_where(
    each => each.size_in(rest) is some(size) and word_ends.is_word_end(rest, size)
  )
  var named = List<PersonId>()
  for each in spellings {
    if each.text == best.text and each.is_certain == best.is_certain {
      named.push_unique(each.person)
    }
  }

  (
    if best.is_certain and named.size == 1 { :name } else { :possible_name },
    start + (try best.size_in(rest)),
    named,
  )
}

// A name can be longer than it's listed, as in "Sen. Maria Ortiz", "Dana M. Vale" and "the County
// Benefits Office". It may then be somebody else's.
pub fn longest_name_at(
  text: Str,
  start: Size,
  spellings: [Spelling],
) -> (Kind, Size, List<PersonId>)? {
  claim result is not some((:quotation(_), _, _))

  var longest = name_at(text, start, spellings)
  if longest is some((:name, _, _)) { return longest }

  has_article = text[start..].starts_with("the ") or text[start..].starts_with("The ")
  var at = if has_article { start + 4 } else { start }
  var are_titles = true
  for _ in 0..max_leading_words {
    if not unicode.is_upper(chars.after(text, at)) { break }
    lead = text[at..word_ends.plain_end(text, at)]
    gap = word_ends.leading_space(text[at + lead.size..])

    // A title comes first, so the name begins later in "In Salem Senator Ortiz".
    if is_title(lead) and not are_titles and not has_article { break }
    are_titles = are_titles and is_title(lead)
    at += lead.size + gap.size
    is_new_line = gap.contains("\n") and not (are_titles and gap.count("\n") == 1)
    if gap.is_empty() or is_new_line or not could_lead(lead) { break }
    if not could_be_led(text[at..]) { break }

    (_, end, named) = name_at(text, at, spellings) else continue
    found = text[at..end]
    is_part = spellings.any(each => each.is_part and each.text == found) and not found.contains(" ")
    if (has_article or are_titles or is_part) and end > (longest?.1 else start) {
      longest = (:possible_name, end, named)
    }

    if not is_part { break }
  }

  longest
}

pub fn named_in(quotation: Str, spellings: [Spelling]) -> List<PersonId> {
  var all = List<PersonId>()
  for (at, _) in unicode.char_indices(quotation) {
    if chars.is_in_word(chars.before(quotation, at)) { continue }
    (_, _, named) = name_at(quotation, at, spellings) else continue
    for id in named { all.push_unique(id) }
  }

  all
}
