// Works out what an ending such as 's or 'd stands for, after a name or a pronoun.
import ./account { Answer }
import ./lexicon
import ./people { Form }
import ./reading_rules
import ./roles { Ending, Mention, ask }
import ./syntax { could_start_owned, key_at }
import ./time_phrases
import ./verb_signs { is_verb_by_list, is_verb_by_list_or_ending }
import ./verbs
import ./words { Sentence, Word }

pub fn attach(edit sentence: Sentence) {
  claim reading_rules.are_same(sentence, old sentence)
  claim if reading_rules.has_no_ties(old sentence) { reading_rules.is_tied_together(sentence) }

  for at in 1..sentence.size {
    invariant if reading_rules.has_no_ties(old sentence) {
      every i, word in sentence {
        word.role is not :verb(..) and (i < at or word.role is not :ending(..))
      }
    }

    if sentence[at].kind is not :ending { continue }
    :mention(Mention { person, .. }) = sentence[at - 1].role else continue
    endings = possible(sentence, at)
    if endings is [ending] {
      sentence[at - 1].role = :mention(Mention { person, form: form_before(ending, sentence, at) })
      sentence[at].role = :ending(at - 1, ending)
    } else {
      // The two halves change together or not at all, or a letter could say "you's".
      sentence[at - 1].role = :literal
      sentence[at - 1].named = [person]
      if not endings.is_empty() {
        sentence[at].role = ask(:which_sense, endings.filter_map(answer_for))
      }
    }
  }
}

table answer_for(ending: Ending) -> Answer? {
  :be                     => :short_for_is
  :have                   => :short_for_has
  :ownership              => :ownership
  :will or :would or :had => none
}

fn form_before(ending: Ending, sentence: [Word], at: Size) -> Form {
  if ending is not :ownership { return :subject }
  if could_start_owned(sentence, at + 1) or key_at(sentence, at + 1) == "will" {
    :determiner
  } else {
    :possessive
  }
}

fn possible(sentence: [Word], at: Size) -> List<Ending> {
  if sentence[at].answer is some(answer) {
    return Ending.all.filter(ending => answer_for(ending) == answer)
  }

  after = key_at(sentence, syntax.next(sentence, at))
  match sentence[at].key {
    "'re" => [:be]
    "'ve" => [:have]
    "'ll" => [:will]
    "'d"
      if after is "been" | "better"
        or (verbs.is_participle(after) and not verbs.is_base(after)) => [:had]
    "'d" => [:would]
    "'s" if after is "been" | "got" | "had" => [:have]
    "'s" if sentence[at - 1].is_name() => possible_after_name(sentence, at)
    "'s" if verbs.is_participle(after) => [:be, :have]
    "'s" => [:be]
    else => [:ownership]
  }
}

// It nearly always shows ownership, but not in "Ms. Vale's sent the form" or "Ms. Vale's waiting".
fn possible_after_name(sentence: [Word], at: Size) -> List<Ending> {
  position = syntax.next(sentence, at)
  after = key_at(sentence, position)
  if after is "very" | "so" | "quite" and may_begin_clause(sentence, at - 1) {
    return [:ownership, :be, :have]
  }

  if syntax.standing(sentence, at - 1) is not :subject { return [:ownership] }
  if (lexicon.determiners.has(after) or lexicon.prepositions.has(after))
      and not could_start_owned(sentence, position) {
    return [:be]
  }

  is_predicate = verbs.is_participle(after) or verbs.is_gerund(after) or lexicon.states.has(after)
  has_own_verb = any later in position + 1..=position + 2 { is_verb_by_list(sentence, later) }
  if (is_predicate and not has_own_verb) or not has_verb_in_clause(sentence, position) {
    [:ownership, :be, :have]
  } else {
    [:ownership]
  }
}

// As the name may in "I worry Ms. Vale's very ill", but not in "I read Ms. Vale's very long
// letter".
fn may_begin_clause(sentence: [Word], name: Size) -> Bool {
  before = key_at(sentence, syntax.previous(sentence, name))
  match syntax.standing(sentence, name) {
    :subject => true
    :object => false
    :unclear =>
      before is "like" | "and" or lexicon.saying_verbs.has(before) or time_phrases.is_time(before)
  }
}

// Whether a verb comes before the next "and" or "but". The first word is the thing that's owned, or
// else describes the person, so it's no verb in "Ms. Vale's tired and needs help".
fn has_verb_in_clause(sentence: [Word], first: Int) -> Bool {
  if verbs.is_auxiliary(key_at(sentence, first)) { return true }
  for at in first..sentence.size {
    if sentence[at].key is "and" | "but" { break }
    if at > first and is_verb_by_list_or_ending(sentence, at) { return true }
  }

  false
}
