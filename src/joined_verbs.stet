// Finds the verbs that are joined on to an earlier one, by an "and", a comma or the like.
import ./clauses { is_lone_comma }
import ./lexicon
import ./people { Person }
import ./phrases
import ./possible_subjects
import ./reading_rules
import ./subjects {
  Subject, SubjectsSoFar, can_be_subject, follows_another_person, is_inside_another_clause,
  last_appearance, leads_main_clause,
}
import ./syntax { key_at, next, previous, verb_position }
import ./verb_links { ask_if_changed, link, may_change, would_change }
import ./verb_signs {
  is_verb_after_joint, is_verb_by_list, is_verb_by_list_or_ending, is_verb_by_list_or_object,
  takes_object,
}
import ./verbs
import ./words { Sentence, Word }

// Attaches this word if it's such a verb, or asks about it. `phrase_joint` is the joint that it
// follows across a phrase, if any.
pub fn attach(
  edit sentence: Sentence,
  at: Size,
  phrase_joint: Int?,
  so_far: SubjectsSoFar,
  people: [Person],
) {
  claim reading_rules.are_same(sentence, old sentence)
  claim if reading_rules.is_tied_together(old sentence) { reading_rules.is_tied_together(sentence) }

  if is_span_of_time(sentence, at) { return }
  if so_far.still_described() is some(object) {
    attach_verb_after_who(edit sentence, at, object, so_far.all, people)
  }

  attach_joined_verb(edit sentence, at, so_far.all, people)
  if phrase_joint is some(joint) {
    attach_verb_after_phrase(edit sentence, at, joint, so_far.all, so_far.described, people)
  }
}

// As in "and weeks later", which only looks like a joined verb.
fn is_span_of_time(sentence: [Word], at: Size) -> Bool {
  key_at(sentence, at + 1) is "later" | "ago" and lexicon.spans_of_time.has(sentence[at].key)
}

fn attach_joined_verb(edit sentence: Sentence, at: Size, subjects: [Subject], people: [Person]) {
  claim if reading_rules.is_tied_together(old sentence) { reading_rules.is_tied_together(sentence) }

  if may_be_anothers_verb(sentence, at, subjects, people) {
    ask_if_changed(edit sentence, at, subjects, people)
  } else {
    attach_further_verb(edit sentence, at, subjects, people)
  }
}

// Whether this is a joined verb that only the writer may give to the nearest subject, as in "Ms.
// Vale says that the roof leaks and needs repair".
pub fn may_be_anothers_verb(
  sentence: [Word],
  at: Size,
  subjects: [Subject],
  people: [Person],
) -> Bool {
  nearest = subjects.last() else return false
  joint = previous(sentence, at)
  if not clauses.is_joint(sentence, joint) or not would_change(sentence, at, nearest, people) {
    return false
  }

  // The name only seems to be a subject in "Mold sickens Ms. Vale and is spreading".
  if joint == next(sentence, nearest.at)
      and is_verb_by_list_or_ending(sentence, nearest.at - 1)
      and sentence[joint].key != "," {
    return is_verb_after_joint(sentence, at)
  }

  opener = clauses.last_opener(sentence, last_appearance(sentence, nearest), at) else return false

  // There's no list in "The form, which Ms. Vale says was sent, is lost".
  is_past_clause = not leads_main_clause(sentence, nearest) and is_lone_comma(sentence, joint)
  not is_past_clause
    and (is_verb_after_joint(sentence, at) or clauses.is_joined_to_verb(sentence, opener, at))
}

// As in "Ms. Vale lives alone and has no car".
fn attach_further_verb(edit sentence: Sentence, at: Size, subjects: [Subject], people: [Person]) {
  nearest = subjects.last() else return
  key = sentence[at].key
  joint = previous(sentence, at)
  if not clauses.is_joint(sentence, joint) { return }
  if not is_verb_after_joint(sentence, at) {
    // An unlisted word may be a verb in "calls and shivers", or a noun in "calls and roofers come".
    follows_own_verb = joint == verb_position(sentence, nearest.at) + 1
    if follows_own_verb and sentence[joint].key != "," and verbs.has_s_ending(key) {
      ask_if_changed(edit sentence, at, subjects, people)
    }

    return
  }

  // After "they will call and" or "they want to call and", the next verb has no tense either.
  is_bare = not verbs.is_auxiliary(key) and not verbs.has_s_ending(key)
  if is_bare
      and sentence[nearest.at..at].any(
        word => word.key is "to" | "'ll" | "'d" | "do" | "don't" or verbs.is_modal(word.key)
      ) {
    return
  }

  is_nested = is_inside_another_clause(sentence, nearest)
  if not nearest.is_sure or (is_nested and sentence[joint].key == ",") {
    if not ends_inner_clause(sentence, nearest, at) {
      ask_if_changed(edit sentence, at, subjects, people)
    }

    return
  }

  // A noun can only be joined to another noun, so "works" is a verb after "lives alone and".
  may_be_noun = (not is_verb_by_list_or_object(sentence, at)
      or lexicon.also_nouns.has(verbs.base_of(key)))
    and not takes_object(sentence, at)
    and sentence[previous(sentence, joint)].role is not :verb(..)
  has_rival = is_nested or has_another_clause(sentence, last_appearance(sentence, nearest), at)
  link(edit sentence, at, subjects.reversed(), is_sure: not may_be_noun and not has_rival)
}

// Whether the comma before this verb closes an aside, as in "The form, which Ms. Vale sent, is
// lost".
fn ends_inner_clause(sentence: [Word], subject: Subject, verb: Size) -> Bool {
  joint = previous(sentence, verb)
  if sentence[joint].key != "," or key_at(sentence, joint + 1) == "then" { return false }
  if not is_lone_comma(sentence, joint) {
    opener = sentence[..subject.at].find_last_where(word => word.key == ",") else return false
    return sentence[opener + 1].key is "which" | "who" | "whom" | "whose"
      and not aside_may_go_on(sentence, verb)
  }

  // Nothing is opened by the first comma of "called, waited, was cut off".
  any opener in 0..joint {
    sentence[opener].key == ","
      and (opener < subject.at or not is_verb_by_list(sentence, next(sentence, opener)))
  }
}

// As it does past "needs" in "Ms. Vale, whose car stalls, needs oil and is old, has called".
pub fn aside_may_go_on(sentence: [Word], verb: Size) -> Bool {
  rest = sentence[verb..]
  list_end = rest.find_where(word => lexicon.conjunctions.has(word.key)) else return false
  any closer in list_end..rest.size { clauses.ends_aside(rest, closer) }
}

// Whether something else has had a verb since the subject, as in "She says the form is lost and".
fn has_another_clause(sentence: [Word], subject: Int, end: Size) -> Bool {
  var has_opened = false
  for at in subject + 1..end {
    key = sentence[at].key
    is_own = sentence[at].role is :verb(..) or sentence[previous(sentence, at)].role is :verb(..)
    if has_opened and is_verb_by_list(sentence, at) and not is_own { return true }
    has_opened = has_opened
      or lexicon.subordinators.has(key)
      or lexicon.is_reporting_verb(key)
      or lexicon.other_subjects.has(key)
      or (syntax.starts_clause(sentence, at)
        and not is_verb_by_list(sentence, at)
        and not lexicon.is_adverb(key))
  }

  false
}

// As in "I wrote to Ms. Vale, who lives alone and has no car".
fn attach_verb_after_who(
  edit sentence: Sentence,
  at: Size,
  object: Subject,
  subjects: [Subject],
  people: [Person],
) {
  claim if reading_rules.is_tied_together(old sentence) { reading_rules.is_tied_together(sentence) }

  who = last_appearance(sentence, object)
  joint = previous(sentence, at)
  if joint < who
      or not clauses.is_joint(sentence, joint)
      or not would_change(sentence, at, object, people) {
    return
  }

  // A "which" may not mean the object, so it only adds a choice to a question that's asked anyway.
  has_rival = may_change(sentence, at, subjects, people)
  if sentence[who].key == "which" and not has_rival { return }

  is_in_aside = is_in_aside_of(sentence, object, at)
  if is_in_aside and not has_rival and not follows_another_person(sentence, object.at) {
    return attach_joined_verb(edit sentence, at, [object], people)
  }

  if (is_in_aside or may_have_later_verbs(sentence, object))
      and is_verb_after_joint(sentence, at)
      and not is_lone_comma(sentence, joint) {
    link(edit sentence, at, [object] + subjects.reversed(), is_sure: false)
  }
}

fn is_in_aside_of(sentence: [Word], object: Subject, at: Int) -> Bool {
  who = last_appearance(sentence, object)
  who > object.at + 1 and not sentence[who..at].any(word => word.key is "," | ")")
}

// The main verb is still to come after "The letter to Ms. Vale, who is 80,", and is the letter's.
// It may be hers after "This morning Ms. Vale, who is 80,".
fn may_have_later_verbs(sentence: [Word], object: Subject) -> Bool {
  possible_subjects.verb_of(sentence, object.at) is not none
    or any earlier in 0..object.at { is_verb_by_list_or_ending(sentence, earlier) }
}

// As in "Ms. Vale applied in May and after a long wait was denied".
fn attach_verb_after_phrase(
  edit sentence: Sentence,
  at: Size,
  joint: Int,
  subjects: [Subject],
  described: Subject?,
  people: [Person],
) {
  claim if reading_rules.is_tied_together(old sentence) { reading_rules.is_tied_together(sentence) }

  var owners = subjects.filter(subject => subject.at < joint)

  // The phrase is an aside in "Ms. Vale, after the claim was denied, called".
  if owners.last() is some(nearest) and joint == nearest.at + 1 and sentence[joint].key == "," {
    return
  }

  if described is some(object)
      and last_appearance(sentence, object) < joint
      and not owners.any(owner => owner.at > object.at and leads_main_clause(sentence, owner))
      and (sentence[last_appearance(sentence, object)].key == "who"
        or may_change(sentence, at, owners, people))
      and (is_in_aside_of(sentence, object, joint) or may_have_later_verbs(sentence, object)) {
    owners.push(Subject { ..object, is_sure: false })
  }

  if owners.last() is some(nearest)
      and phrases.is_plainly_joined(sentence, joint, at)
      and is_alone_until(sentence, nearest, joint) {
    return link(edit sentence, at, owners.reversed(), is_sure: true)
  }

  if not may_change(sentence, at, owners, people) { return }

  // A name inside the phrase may only seem to be the subject, as in "with my son and Mr. Lee has".
  if sentence[at].role is :verb(subject, _)
      and subject > joint
      and sentence[at].answer is none
      and sentence[subject].is_name()
      and not owners.all(owner => can_be_subject(sentence[subject], owner.person)) {
    sentence[at].role = :literal
  }

  inner = subjects
    .filter(subject => subject.at > joint)
    .map(subject => Subject { ..subject, is_sure: false })
  ask_if_changed(edit sentence, at, owners + inner, people)
}

// Whether this subject has had a verb by the joint, and nothing else can have become a subject.
fn is_alone_until(sentence: [Word], subject: Subject, joint: Size) -> Bool {
  verb = verb_position(sentence, subject.at)
  leads_main_clause(sentence, subject)
    and is_verb_by_list_or_ending(sentence, verb)
    and phrases.joins_only_verbs(sentence, verb, joint)
    and clauses.last_opener(sentence, subject.at, joint) is none
    and not has_another_clause(sentence, subject.at, joint)
}
