// Finds the verbs that have to agree with each person in a sentence. This goes through the words
// once, and hands each to the rules for its kind.
import ./clauses
import ./first_verbs
import ./joined_verbs
import ./people { Person }
import ./phrases
import ./reading_rules
import ./subjects { SubjectsSoFar }
import ./syntax
import ./verb_links
import ./words { Sentence }

pub fn attach(edit sentence: Sentence, people: [Person]) {
  claim reading_rules.are_same(sentence, old sentence)
  claim if reading_rules.is_tied_together(old sentence) { reading_rules.is_tied_together(sentence) }

  phrase_joints = phrases.joints(sentence)
  var so_far = SubjectsSoFar.new()
  for at in 0..sentence.size {
    if sentence[at].key == ";" { so_far = SubjectsSoFar.new() }
    if sentence[at].answer is some(:verb_of(person)) {
      is_joined = phrase_joints.has(at) or clauses.is_joint(sentence, syntax.previous(sentence, at))
      own = if is_joined { so_far.latest_of(person) } else { none }
      verb_links.attach_as_answered(edit sentence, at, person, own)
    }

    if sentence[at].role is not :mention(_) {
      joined_verbs.attach(edit sentence, at, phrase_joints.get(at), so_far, people)
    } else if subjects.candidate_at(sentence, at, people) is some(candidate) {
      first_verbs.attach(edit sentence, candidate, people)
      so_far.note(sentence, candidate)
    }
  }
}
