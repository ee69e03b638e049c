// The small classes of English words that show how a sentence is put together, in lower case.
// Words for people are in person_words.stet.
import ./people
import ./verbs { word_set }

pub const titles = word_set(
  "mr ms mrs mx miss dr prof rev sen rep hon gov sgt lt senator representative judge officer"
)

// Nothing that comes before one of these is part of the name.
pub const first_titles = word_set("mr ms mrs mx miss")

// More words that stand before a name as a title does, or before a title.
pub const offices = word_set("""
  alderman alderwoman assemblyman assemblymember assemblywoman congressman congresswoman councillor
  councilman councilmember councilor councilwoman delegate doctor honorable mayor state u.s
  """)

pub const abbreviations =
  word_set("approx apt aug ave co dec dept etc feb inc jan jr nov oct sept sr st vs")

pub const determiners = word_set("""
  a an the this these those my our your their his its another any each every no some several
  """)

pub const prepositions = word_set("""
  about above across against along among around at behind below beside besides between by concerning
  despite during except for from in including inside into like near of on onto outside over per
  regarding through to toward towards under unlike upon via with within without
  """)

// These begin a phrase as a preposition does, or as the first word of one, but have other uses too.
pub const other_prepositions = word_set("""
  according after ahead amid amidst amongst apart as aside atop barring because before beneath beyond
  considering contrary down due excluding following given minus next notwithstanding off opposite out
  owing past pending plus prior pursuant regardless since subsequent thanks throughout till underneath
  until up versus
  """)

pub const conjunctions = word_set("and but or nor yet")

// These begin a clause inside another.
pub const subordinators = word_set("""
  after although as because before how if once since so than that though unless until what whatever
  when whenever where whereas whether which while who whom whose why
  """)

// So do these, though they say little about the word that follows them.
pub const rare_subordinators =
  word_set("lest till whereby wherein whereupon wherever whichever whilst whoever whomever")

// Subjects that are never one of the people in the case.
pub const other_subjects = word_set("""
  i we you there anybody anyone anything everybody everyone everything nobody nothing somebody
  someone something
  """)

pub fn is_pronoun(word: Str) -> Bool { people.well_known.any(set => set.has(word)) }

// Whether the word holds a sentence together, and so is neither a noun nor a verb.
pub fn is_function_word(word: Str) -> Bool {
  determiners.has(word)
    or prepositions.has(word)
    or conjunctions.has(word)
    or subordinators.has(word)
    or other_subjects.has(word)
    or is_pronoun(word)
    or word == "me"
    or word == "us"
}

const plain_adverbs = word_set("""
  afterward afterwards again almost alone already also always anymore anyway anyways away earlier either even
  ever first further here however indeed instead just later maybe meanwhile neither nevertheless never
  nonetheless not now nowadays often oftentimes once perhaps please rather seldom sometimes soon still then
  therefore thus today tomorrow tonight too twice yesterday
  """)

const not_adverbs = word_set(
  "ally apply assembly comply elderly family fly imply july rally reapply rely reply supply tally"
)

pub fn is_adverb(word: Str) -> Bool {
  plain_adverbs.has(word) or (word.ends_with("ly") and not not_adverbs.has(word))
}

pub const names_in_ly = word_set("beverly billy carly emily holly kelly kimberly lily molly sally")

// These say when or where, though they end as a verb would.
pub const adverbs_in_s = word_set("""
  afternoons downstairs evenings fridays indoors mondays mornings outdoors overseas
  saturdays sundays thursdays tuesdays upstairs wednesdays weekdays weekends
  """)

pub const dates = word_set("""
  monday tuesday wednesday thursday friday saturday sunday january february march april may june july
  august september october november december last next
  """)

pub const short_months = word_set("jan feb mar apr jun jul aug sep sept oct nov dec")

pub const spans_of_time = word_set("days hours minutes months nights times weeks years")

// These describe a person as often as a thing, as in "found her ineligible".
pub const states = word_set("""
  able afraid aware back eligible fit home homeless ill ineligible late liable ready responsible sick unable unfit
  """)

// A whole clause can follow these with no "that", as in "I think Ms. Vale is right".
const reporting_verbs = word_set("""
  admit admitted agree agreed argue argued assume assumed believe believed claim claimed confirm confirmed
  decide decided ensure explain explained fear feared feel felt hear heard hope hoped insist insisted know knew
  learn learned mean meant note noted prove proved report reported say said saying seem seemed state stated
  suspect suspected think thought understand understood wrote
  """)

pub fn is_reporting_verb(word: Str) -> Bool { reporting_verbs.has(verbs.base_of(word)) }

// Verbs of saying or thinking. Their clause may come after an object, as in "told me the roof
// leaks".
pub const saying_verbs = verbs.every_form("""
  acknowledge admit advise affirm agree allege announce answer argue assert assume assure attest
  believe certify claim comment complain concede conclude confess confirm consider contend convince
  decide declare determine disclose discover dispute doubt emphasize estimate expect explain fear
  feel figure forget guess hear hope imagine imply indicate inform insist know learn maintain mean
  mention note notice notify observe predict presume promise realise realize reassure recall reckon
  recognise recognize regret reiterate remark remember remind repeat reply report respond reveal say
  state stress suggest suppose suspect swear tell testify think understand verify warn wish wonder
  worry write
  """)
  .union(word_set("admitted admitting forgetting learnt regretted regretting"))

// The forms of those that are as often a noun, or describe one.
pub const saying_nouns = word_set("""
  answer certified claim comment dispute doubt estimate fear feeling figure guess hearing hope mean
  meaning note notice promise remark repeat reply report state stress understanding warning wish
  worry writing written
  """)

// These take an object at least as often as a clause: "found a job" and "found the roof leaks".
pub const clause_takers = verbs.every_form("""
  accept add ensure find point prove read see seem show
  """)
  .union(word_set("""
    afraid aware case certain concern concerned confident evidence glad news proof provided sure time upset word
    """))

pub const seeming_verbs = verbs.every_form("appear feel look seem sound")

// Verbs that are as often a noun.
pub const also_nouns = word_set("""
  answer appeal call change charge check claim cost cut delay demand doubt email fax fear file help hope issue list
  mail note offer pay phone plan promise rent reply report request return review study support visit vote wish work worry
  """)

const personal_verbs = word_set("""
  ask asked call called came drove emailed help helped meet met phoned said say spoke tell thanked told visit visited wrote
  """)

// Whether this is something that one person does to another.
pub fn is_personal_verb(word: Str) -> Bool { personal_verbs.has(verbs.base_of(word)) }
