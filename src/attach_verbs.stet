// Finds the verbs that have to agree with each person in a sentence.
import ./clauses
import ./first_verbs { attach_main_verb, attach_relative_verb }
import ./joined_verbs {
  attach_joined_verb, attach_verb_after_phrase, attach_verb_after_who, is_span_of_time,
}
import ./people { Person, Reader }
import ./phrases
import ./possible_subjects
import ./reading_rules
import ./subjects { Subject, is_named_in_passing, own_relative, verb_of_doubtful_who }
import ./syntax { next, previous }
import ./verb_links { ask_if_changed, attach_as_answered, link }
import ./verb_signs { is_verb_by_list }
import ./words { Sentence }

pub fn attach(edit sentence: Sentence, people: [Person]) {
  claim reading_rules.are_same(sentence, old sentence)
  claim if reading_rules.is_tied_together(old sentence) { reading_rules.is_tied_together(sentence) }

  var subjects = List<Subject>()
  phrase_joints = phrases.joints(sentence)

  // The latest object that has a "who" or a "which" of its own, until another subject comes.
  var described: Subject? = none

  // The same, but kept past a subject, which may only be inside a phrase.
  var last_described: Subject? = none
  for at in 0..sentence.size {
    if sentence[at].key == ";" {
      subjects.clear()
      described = none
      last_described = none
    }

    if sentence[at].answer is some(:verb_of(person)) {
      own = if described?.person == person {
        described
      } else {
        subjects.last_where(subject => subject.person == person)
      }

      is_joined = phrase_joints.has(at) or clauses.is_joint(sentence, previous(sentence, at))
      attach_as_answered(edit sentence, at, person, if is_joined { own } else { none })
    }

    :mention(mention) = sentence[at].role else {
      if is_span_of_time(sentence, at) { continue }
      if described is some(object) {
        attach_verb_after_who(edit sentence, at, object, subjects, people)
      }

      attach_joined_verb(edit sentence, at, subjects, people)
      if phrase_joints.get(at) is some(joint) {
        attach_verb_after_phrase(edit sentence, at, joint, subjects, last_described, people)
      }

      continue
    }

    if mention.form is not :subject | :object { continue }
    is_name = sentence[at].is_name()
    is_plural = if is_name { people[mention.person].is_plural } else { sentence[at].key == "they" }
    subject = Subject { at, person: mention.person, is_plural }
    attach_relative_verb(edit sentence, subject, people)
    doubtful_verb = verb_of_doubtful_who(sentence, at)
    if doubtful_verb is some(verb) { ask_if_changed(edit sentence, verb, [subject], people) }
    if mention.form is :subject {
      attach_main_verb(edit sentence, subject, people)
      is_sure = subjects.is_empty() or not is_named_in_passing(sentence, subject)
      subjects.push(Subject { ..subject, is_sure })
      described = none
      continue
    }

    has_relative = own_relative(sentence, subject) is not none
    if has_relative {
      described = subject
      last_described = subject
    }

    if not is_name { continue }
    if syntax.standing(sentence, at) is :unclear and is_verb_by_list(sentence, next(sentence, at)) {
      link(edit sentence, next(sentence, at), [subject], is_sure: false)
    }

    // Later verbs may be a doubtful "who"'s too, which only matters if it's a reader.
    main_verb = possible_subjects.verb_of(sentence, at)
    has_doubtful_who = doubtful_verb is not none and mention.person < Reader.all.size
    if not has_relative and (main_verb is not none or has_doubtful_who) {
      subjects.push(Subject { ..subject, is_sure: false })
    }

    if main_verb is some(verb) and not possible_subjects.ends_longer_subject(sentence, at) {
      ask_if_changed(edit sentence, verb, [subject], people)
    }
  }
}
