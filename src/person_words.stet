// The words for people and groups who aren't listed, in lower case. strangers.stet finds them in a
// sentence.
//
// A new word nearly always belongs in `everyday`, or in one of the lists after it if it has other
// uses too. Those words only put a later pronoun in doubt. The words in `common` and `relations`
// have a say in grammar as well, so adding one there changes finished letters:
// - Both make the reader "yours" in "a friend of Ms. Vale", and make the verb the friend's in "a
//   friend of Ms. Vale who lives nearby".
// - `common` also brings the question about "our client Ms. Vale".
import ./roles { Stranger }
import ./verbs { word_set }

// Nouns, by whom they stand for. Those for one person are listed with no "step" and no plural.
data Nouns { women: Set<Text>, men: Set<Text>, anyone: Set<Text>, groups: Set<Text> }

fn without_step(word: Str) -> Str { word.trim_prefix("step") }

// A "stepson" is a man as a "son" is, and "sons" are a group.
fn Nouns.stranger(self, word: Str) -> Stranger? {
  noun = without_step(word)
  if @one_person(noun) is some(stranger) { return stranger }
  is_plural = noun.strip_suffix("s") is some(one) and @one_person(one) is not none
  if is_plural or @groups.has(noun) { :group } else { none }
}

fn Nouns.one_person(self, noun: Str) -> Stranger? {
  if @women.has(noun) { return :woman }
  if @men.has(noun) { return :man }
  if @anyone.has(noun) { :anyone } else { none }
}

// The words that have a say in grammar.

const common = Nouns {
  women: word_set("""
    aunt daughter girl girlfriend granddaughter grandmother lady landlady mom mother mrs ms niece
    sister widow wife woman
    """),
  men: word_set("""
    boy boyfriend brother dad father gentleman grandfather grandson husband man mr nephew son uncle
    widower
    """),
  anyone: word_set("""
    adjuster agent aide applicant attorney baby boss caregiver caseworker child claimant clerk
    client colleague constituent counselor cousin director doctor dr employee employer examiner
    friend guardian inspector judge landlord lawyer manager neighbor nurse officer official owner
    parent partner person physician receptionist representative roommate senator spouse supervisor
    teacher tenant veteran worker
    """),
  groups: word_set("children family kids men people staff women"),
}

// Who a common noun or a title stands for. It may be as in "Mrs.", "ex-wife" or "son-in-law".
pub fn common_noun(word: Str) -> Stranger? {
  common.stranger(word.trim_suffix(".").trim_prefix("ex-").trim_suffix("-in-law"))
}

// More words for a person, which say what they are to someone else.
const relations = word_set("""
  accountant acquaintance admirer adviser advisor advocate ally appointee assistant associate backer
  beneficiary buddy carer caretaker classmate companion confidant contact contractor coworker
  creditor critic customer delegate dependent deputy descendant donor enemy fan follower godchild
  grandchild grandparent guest heir helper housemate in-law intern lodger member mentor neighbour
  opponent patient peer pupil relative renter resident rival secretary sibling spokesman
  spokesperson spokeswoman sponsor staffer student subordinate supporter teammate therapist victim
  visitor volunteer voter ward witness
  """)

pub fn is_one_person(word: Str) -> Bool {
  (_, after_hyphen) = word.cut_last('-')
  [word, after_hyphen else word].any(
    noun => relations.has(noun) or common_noun(noun) is some(:woman | :man | :anyone)
  )
}

// The words that only put a pronoun in doubt.

const not_people = word_set("checklist german human ottoman roman waitlist")

// Who a relation stands for, or a word that ends as "spokeswoman" and "pianist" do. It may also be
// a verb, or describe a thing.
pub fn rarer_noun(word: Str) -> Stranger? {
  if word.ends_with("woman") { return :woman }
  has_ending = word.size > 5 and ["man", "person", "ist", "cian"].any(end => word.ends_with(end))
  if is_one_person(word) or (has_ending and not not_people.has(word)) { :anyone } else { none }
}

const everyday = Nouns {
  women: word_set("""
    abuela actress auntie aunty barmaid bride gal goddaughter godmother gramma grammy gran grandaunt
    grandma grandmom grandmum grandniece grannie granny headmistress hostess housewife mam mama
    mamma matron momma mommy mum mummy nana nanna nun schoolgirl seamstress stewardess waitress
    """),
  men: word_set("""
    abuelo bridegroom daddy godfather godson grampa gramps grandad granddad granddaddy grandnephew
    grandpa grandpop granduncle hubby lad papa schoolboy
    """),
  // Many people write "fiancé" and "fiancée" for each other, and the accent may be stored apart.
  anyone: word_set("""
    abuser actor adjudicator administrator adolescent adoptee ambassador analyst appraiser
    arbitrator architect assemblymember assessor attacker attendant auditor babysitter bailiff baker
    banker barber barista barrister bartender bishop boarder bookkeeper borrower builder bureaucrat
    burglar buyer cabbie carer carpenter cashier chancellor chaplain chef childminder chiropractor
    citizen collector colonel commander commissioner comptroller concierge congressmember
    conservator constable consul consultant coordinator cop coroner corporal cosigner councillor
    councilmember councilor counsellor courier custodian deacon dealer defendant defender designer
    detective developer dietitian dispatcher doorkeeper doula editor educator eldest emt evaluator
    ex executor exterminator farmer fiance fiance\u{301} fiance\u{301}e fiancee fiancé fiancée
    firefighter flatmate gardener godparent governor gp grandbaby grandkid grocer groundskeeper
    hairdresser headmaster headteacher healer homeowner housekeeper imam immigrant infant inmate
    installer instructor interpreter interviewer intruder investigator janitor juror kindergartener
    kindergartner laborer labourer landscaper lawmaker leader leaseholder lecturer legislator lender
    liaison librarian lieutenant locksmith lover magistrate maid mayor mechanic mediator medic
    merchant midwife monk mover nanny navigator newborn notary ob-gyn obgyn operator organizer
    orphan painter paralegal paramedic paraprofessional passenger pastor payee pcp pensioner
    petitioner phlebotomist photographer plaintiff planner plumber practitioner preacher preparer
    preschooler president preteen priest prisoner professor programmer prosecutor rabbi ranger
    realtor recipient recruiter refugee registrar regulator repairer reporter researcher retiree
    reverend reviewer roofer roomie sailor schoolchild seller sergeant sheriff shopkeeper singer
    sitter soldier solicitor stalker stranger superintendent surgeon surveyor sweetheart taxpayer
    teen teenager teller thief toddler trainee trainer translator treasurer triplet trooper trucker
    trustee undertaker underwriter vendor veterinarian vicar waiter warden welder writer youngest
    youngster
    """),
  groups: word_set("""
    academy administration agency army association authority bakery brigade bureau business charity
    clinic co-op college committee company congregation congress consulate cooperative corporation
    council county courthouse daycare dealership department district embassy enforcement facility
    factory faculty feds firm folks foundation government headquarters helpline hospice hospital
    hotel hotline household institution insurer irs jury kindergarten lab laboratory legislature
    library management medicaid medicare military ministry mosque motel municipality navy non-profit
    nonprofit organisation organization pantry parish parliament personnel pharmacy police precinct
    preschool prison restaurant senate society supermarket synagogue township tribe tribunal
    university utility
    """),
}

// Who an everyday noun stands for.
pub fn everyday_noun(word: Str) -> Stranger? {
  if everyday.stranger(last_part(word)) is some(stranger) { return stranger }
  if everyday.groups.has(word) or ends_as_people(stem(word)) { :group } else { none }
}

// It's the last part that counts in "great-grandma" and "the County Office".
fn last_part(word: Str) -> Str {
  word[(word.bytes.find_last_where(c => c is '-' | ' ') else -1) + 1..]
}

// What to look up in the doubtful lists below.
pub fn stem(word: Str) -> Str { without_step(last_part(word)) }

// As "grandchildren" and "policemen" do.
fn ends_as_people(noun: Str) -> Bool {
  noun.size > 6
    and ["children", "men", "people"].any(end => noun.ends_with(end))
    and noun is not "abdomen" | "regimen" | "specimen"
}

pub fn is_two_word_group(first: Str, second: Str) -> Bool {
  (first, second) is ("care" | "funeral" | "group" | "nursing", "home")
    | ("front" | "help", "desk")
    | ("customer" | "postal" | "revenue", "service")
    | ("animal", "control")
    | ("city", "hall")
    | ("emergency", "room")
    | ("legal", "aid")
    | ("red", "cross")
    | ("social", "security")
}

// These are matched with their capitals, which tell "ICE" from "ice".
pub const initials = word_set("""
  CPS DCF DHS DMV DSS EPA ER FBI FEMA HMO HOA HR HUD ICE PTA SSA TSA UPS USCIS USDA USPS VA YMCA
  """)

// The next two lists are as often verbs, or describe a thing, so they count only after "the" or the
// like.
pub const doubtful_people = word_set("""
  apprentice author broker butcher candidate captain carrier chauffeur chief coach cook counsel dean
  doc driver engineer guard guy host kid kin lifeguard marshal minister pilot porter principal
  provider referee rep server super suspect tailor tech tutor vet
  """)

pub const doubtful_groups = word_set("""
  bank board branch cafe center centre church city club commission community couple court crew
  division garage group gym institute jail office panel program school shelter shop state station
  store team town union village
  """)

// These also need to have no noun after them, since "a minor leak" is a thing.
pub const describers = word_set("adult elder executive juvenile minor orderly senior twin youth")

// A word for a person or a group only describes one of these, as in "the police report".
pub const things = word_set("""
  account address application appointment badge balance bed bill book bracelet bus calendar car card
  case certificate contract copy date deposit discount document door fee file form gown id injury
  invoice key lease letter licence license light loan number parking permit policy prescription
  problem receipt record referral refund report room seat statement tax transcript transfer uniform
  voucher website year
  """)
