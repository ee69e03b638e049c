// Everyday words for people and groups, beyond those in lexicon.stet. They say nothing about how a
// sentence is put together, and serve only to put a later pronoun in doubt.
import ./lexicon
import ./roles { Stranger }
import ./syntax { key_at }
import ./verbs { word_set }
import ./words { Word }

const women = word_set("""
  abuela actress auntie aunty barmaid bride gal goddaughter godmother gramma grammy gran grandaunt
  grandma grandmom grandmum grandniece grannie granny headmistress hostess housewife mam mama mamma
  matron momma mommy mum mummy nana nanna nun schoolgirl seamstress stewardess waitress
  """)

const men = word_set("""
  abuelo bridegroom daddy godfather godson grampa gramps grandad granddad granddaddy grandnephew
  grandpa grandpop granduncle hubby lad papa schoolboy
  """)

// Many people write "fiancé" and "fiancée" for each other, and the accent may be stored apart.
const anyone = word_set("""
  abuser actor adjudicator administrator adolescent adoptee ambassador analyst appraiser arbitrator
  architect assemblymember assessor attacker attendant auditor babysitter bailiff baker banker
  barber barista barrister bartender bishop boarder bookkeeper borrower builder bureaucrat burglar
  buyer cabbie carer carpenter cashier chancellor chaplain chef childminder chiropractor citizen
  collector colonel commander commissioner comptroller concierge congressmember conservator
  constable consul consultant coordinator cop coroner corporal cosigner councillor councilmember
  councilor counsellor courier custodian deacon dealer defendant defender designer detective
  developer dietitian dispatcher doorkeeper doula editor educator eldest emt evaluator ex executor
  exterminator farmer fiance fiance\u{301} fiance\u{301}e fiancee fiancé fiancée firefighter
  flatmate gardener godparent governor gp grandbaby grandkid grocer groundskeeper hairdresser
  headmaster headteacher healer homeowner housekeeper imam immigrant infant inmate installer
  instructor interpreter interviewer intruder investigator janitor juror kindergartener
  kindergartner laborer labourer landscaper lawmaker leader leaseholder lecturer legislator lender
  liaison librarian lieutenant locksmith lover magistrate maid mayor mechanic mediator medic
  merchant midwife monk mover nanny navigator newborn notary ob-gyn obgyn operator organizer orphan
  painter paralegal paramedic paraprofessional passenger pastor payee pcp pensioner petitioner
  phlebotomist photographer plaintiff planner plumber practitioner preacher preparer preschooler
  president preteen priest prisoner professor programmer prosecutor rabbi ranger realtor recipient
  recruiter refugee registrar regulator repairer reporter researcher retiree reverend reviewer
  roofer roomie sailor schoolchild seller sergeant sheriff shopkeeper singer sitter soldier
  solicitor stalker stranger superintendent surgeon surveyor sweetheart taxpayer teen teenager
  teller thief toddler trainee trainer translator treasurer triplet trooper trucker trustee
  undertaker underwriter vendor veterinarian vicar waiter warden welder writer youngest youngster
  """)

const groups = word_set("""
  academy administration agency army association authority bakery brigade bureau business charity
  clinic co-op college committee company congregation congress consulate cooperative corporation
  council county courthouse daycare dealership department district embassy enforcement facility
  factory faculty feds firm folks foundation government headquarters helpline hospice hospital hotel
  hotline household institution insurer irs jury kindergarten lab laboratory legislature library
  management medicaid medicare military ministry mosque motel municipality navy non-profit nonprofit
  organisation organization pantry parish parliament personnel pharmacy police precinct preschool
  prison restaurant senate society supermarket synagogue township tribe tribunal university utility
  """)

// These are matched with their capitals, which tell "ICE" from "ice".
const initials = word_set("""
  CPS DCF DHS DMV DSS EPA ER FBI FEMA HMO HOA HR HUD ICE PTA SSA TSA UPS USCIS USDA USPS VA YMCA
  """)

// The next two lists are as often verbs, or describe a thing, so they count only after "the" or the
// like.
const doubtful_people = word_set("""
  apprentice author broker butcher candidate captain carrier chauffeur chief coach cook counsel dean
  doc driver engineer guard guy host kid kin lifeguard marshal minister pilot porter principal
  provider referee rep server super suspect tailor tech tutor vet
  """)

const doubtful_groups = word_set("""
  bank board branch cafe center centre church city club commission community couple court crew
  division garage group gym institute jail office panel program school shelter shop state station
  store team town union village
  """)

// These also need to have no noun after them, since "a minor leak" is a thing.
const describers = word_set("adult elder executive juvenile minor orderly senior twin youth")

// A word for a person or a group only describes one of these, as in "the police report".
const things = word_set("""
  account address application appointment badge balance bed bill book bracelet bus calendar car card
  case certificate contract copy date deposit discount document door fee file form gown id injury
  invoice key lease letter licence license light loan number parking permit policy prescription
  problem receipt record referral refund report room seat statement tax transcript transfer uniform
  voucher website year
  """)

// Says who this word may stand for, if anyone. `is_noun` is whether it has "the" or the like.
pub fn stranger_at(sentence: [Word], at: Size, is_noun: Bool) -> Stranger? {
  after = key_at(sentence, at + 1)
  if things.has(after) or (after == "'s" and key_at(sentence, at + 2) is "license" | "licence") {
    return none
  }

  key = sentence[at].key
  if groups.has(key)
      or initials.has(sentence[at].text)
      or is_two_word_group(key_at(sentence, at - 1), key) {
    return :group
  }

  // It's the last part that counts in "great-grandma" and "the County Office".
  noun = key[(key.bytes.find_last_where(c => c is '-' | ' ') else -1) + 1..].trim_prefix("step")
  if women.has(noun) { return :woman }
  if men.has(noun) { return :man }
  if anyone.has(noun) or (is_noun and is_doubtful_person(sentence, at, noun)) { return :anyone }
  is_group = are_people(noun) or groups.has(noun) or (is_noun and doubtful_groups.has(noun))
  if is_group { :group } else { none }
}

fn is_doubtful_person(sentence: [Word], at: Size, noun: Str) -> Bool {
  (before, after) = (key_at(sentence, at - 1), key_at(sentence, at + 1))
  if describers.has(noun) or sentence[at].key.ends_with("-old") {
    next = syntax.next(sentence, at)
    return not syntax.could_start_noun(sentence, next)
      or syntax.is_verb_at(sentence, next)
      or lexicon.dates.has(after)
  }

  match noun {
    "chair" | "head" => after == "of"
    "one" => before is "little" | "loved"
    "cleaner" => before != "vacuum"
    else => doubtful_people.has(noun)
  }
}

fn is_two_word_group(first: Str, second: Str) -> Bool {
  (first, second) is ("care" | "funeral" | "group" | "nursing", "home")
    | ("front" | "help", "desk")
    | ("customer" | "postal" | "revenue", "service")
    | ("animal", "control")
    | ("city", "hall")
    | ("emergency", "room")
    | ("legal", "aid")
    | ("red", "cross")
    | ("social", "security")
}

fn are_people(noun: Str) -> Bool {
  if noun.strip_suffix("s") is some(one) {
    return women.has(one) or men.has(one) or anyone.has(one)
  }

  noun.size > 6
    and ["children", "men", "people"].any(end => noun.ends_with(end))
    and noun is not "abdomen" | "regimen" | "specimen"
}
