// The small classes of English words that show how a sentence is put together, in lower case.
import ./people
import ./verbs { word_set }

pub const titles = word_set(
  "mr ms mrs mx miss dr prof rev sen rep hon gov sgt lt senator representative judge officer"
)

pub const abbreviations =
  word_set("approx apt aug ave co dec dept etc feb inc jan jr nov oct sept sr st vs")

pub const determiners = word_set("""
  a an the this these those my our your their his its another any each every no some several
  """)

pub const prepositions = word_set("""
  about above across against along among around at behind below beside besides between by concerning
  despite during except for from in including inside into like near of on onto outside over per
  regarding through to toward towards under unlike upon via with within without
  """)

pub const conjunctions = word_set("and but or nor yet")

// These begin a clause inside another.
pub const subordinators = word_set("""
  after although as because before how if once since so than that though unless until what whatever
  when whenever where whereas whether which while who whom whose why
  """)

// Subjects that are never one of the people in the case.
pub const other_subjects = word_set("""
  i we you there anybody anyone anything everybody everyone everything nobody nothing somebody
  someone something
  """)

pub fn is_pronoun(word: Str) -> Bool { people.well_known.any(set => set.has(word)) }

// Whether the word holds a sentence together, and so is neither a noun nor a verb.
pub fn is_function_word(word: Str) -> Bool {
  determiners.has(word)
    or prepositions.has(word)
    or conjunctions.has(word)
    or subordinators.has(word)
    or other_subjects.has(word)
    or is_pronoun(word)
    or word == "me"
    or word == "us"
}
