// Works out who each pronoun means, reading the account from the start.
import ./account { Answer }
import ./earlier_pronouns { people_for }
import ./lexicon
import ./people { Form, Person, PersonId, Reader }
import ./pronoun_forms
import ./reading_rules
import ./roles { Mention, Role, Stranger, UnlistedName, ask }
import ./syntax
import ./unlisted_names
import ./verb_signs { is_verb_by_list }
import ./verbs
import ./words { Sentence, Word }

// What has been read so far. Each map holds the number of the last sentence that had its key.
type Context {
  sentence_number: Int = 0,
  first_nearby: Int = 0,  // the sentence before this one, unless that's in another paragraph
  first_in_paragraph: Int = 0,
  people: Map<PersonId, Int> = Map(),
  joined: Map<PersonId, Int> = Map(),  // as in "Ms. Vale and her husband"
  strangers: Map<Stranger, Int> = Map(),
  last_plural_noun: Int = -1,
  open_names: List<OpenName> = [],  // in their order
}

// An unlisted name that may be a person, since the writer hasn't said.
data OpenName { name: UnlistedName, sentence_number: Int }

// The whole account so far, and what's left of it in each letter.
pub type Contexts { whole: Context = Context {}, letters: List<Letter> }

data Letter { reader: Reader, context: Context = Context {} }

// With no passages, every letter is the whole account.
pub fn Contexts.new(has_passages: Bool) -> Contexts {
  Contexts { letters: if has_passages { Reader.all.map(reader => Letter { reader }) } else { [] } }
}

pub fn Contexts.attach(
  edit self,
  edit sentence: Sentence,
  unlisted: [UnlistedName],
  everyone: [Person],
) {
  claim reading_rules.are_same(sentence, old sentence)
  claim if reading_rules.has_no_ties(old sentence) { reading_rules.has_no_ties(sentence) }

  @whole.begin_sentence(sentence.any(word => word.starts_paragraph()))
  for edit letter in @letters {
    reader = letter.reader
    first = sentence.first_where(word => word.goes_to(reader)) else continue
    letter.context.begin_sentence(words.is_blank_line(first.gap_for(reader)))
  }

  for at in 0..sentence.size {
    if earlier_pronouns.may_be_pronoun(sentence[at], unlisted)
        and @pronoun_role(sentence, at, people_for(sentence[at], everyone)) is some(role) {
      sentence[at].role = role
    }

    // The word is noted as it was first read, so that this question changes no other word.
    doubt = @now_in_doubt(sentence, at, unlisted, everyone)
    @whole.note(sentence, at, unlisted)
    for edit letter in @letters {
      if sentence[at].goes_to(letter.reader) { letter.context.note(sentence, at, unlisted) }
    }

    if doubt is some(likeliest) { sentence[at].role = ask_who([], likeliest, everyone) }
  }

  count_unasked_names(edit sentence, @whole.open_names_since(@whole.sentence_number))
}

fn Context.begin_sentence(edit self, follows_blank_line: Bool) {
  is_new_paragraph = @sentence_number == 0 or follows_blank_line
  @sentence_number += 1
  @first_nearby = if is_new_paragraph { @sentence_number } else { @sentence_number - 1 }
  if is_new_paragraph { @first_in_paragraph = @sentence_number }
}

// Remembers whoever this word brings in.
fn Context.note(edit self, sentence: [Word], at: Size, unlisted: [UnlistedName]) {
  match sentence[at].role {
    :mention(mention) => @people[mention.person] = @sentence_number
    :stranger(stranger) => @strangers[stranger] = @sentence_number
    else => if verbs.has_s_ending(sentence[at].key) and not is_verb_by_list(sentence, at) {
      @last_plural_noun = @sentence_number
    }
  }

  if sentence[at].role is :mention(mention) and is_joined(sentence, at) {
    @joined[mention.person] = @sentence_number
  }

  for id in sentence[at].named { @people[id] = @sentence_number }

  // A name that begins as "Mr. Fox" does is plainly a person.
  if unlisted.first_where(each => each.span.start == sentence[at].start) is some(name)
      and name.is_person is none
      and sentence[at].role is not :stranger(:woman | :man) {
    @open_names.push(OpenName { name, sentence_number: @sentence_number })
  }
}

// A pronoun that the writer has answered brings no question about the names before it. Any of them
// may still be a person, and so has to force a name as one does.
fn count_unasked_names(edit sentence: Sentence, open_names: [OpenName]) {
  claim reading_rules.are_same(sentence, old sentence)
  claim if reading_rules.has_no_ties(old sentence) { reading_rules.has_no_ties(sentence) }

  last_answered = sentence.find_last_where(
    word => word.kind is :plain and word.role is :mention(_) and word.answer is not none
  ) else return
  for at in 0..last_answered {
    if sentence[at].role is :literal
        and open_names.any(open => open.name.span.start == sentence[at].start) {
      sentence[at].role = :stranger(:anyone)
    }
  }
}

fn is_joined(sentence: [Word], at: Size) -> Bool {
  (syntax.key_at(sentence, at + 1) == "and"
      and not is_verb_by_list(sentence, syntax.next(sentence, at + 1)))
    or (syntax.key_at(sentence, at - 1) == "and" and sentence[at].is_name())
}

// A group is only ever retold for a reader who is in it.
fn Context.groups_for(self, pronoun: Str) -> List<Answer> {
  if not Stranger.group.could_be(pronoun) { return [] }
  Reader.all
    .filter(reader => @joined.get(reader.id) is some(last) and last >= @first_in_paragraph)
    .map(reader => Answer.group_with(reader.id))
}

type Verdict =
  | person(PersonId)
  | nobody_listed
  | unsure(likeliest: List<PersonId>)
  | depends_on(UnlistedName, if_not: PersonId)  // It's unsure if that name is a person.

// Returns none if the word isn't a pronoun.
fn Contexts.pronoun_role(self, sentence: [Word], at: Size, everyone: [Person]) -> Role? {
  word = sentence[at]
  if word.answer is some(:person_as(person, form)) { return :mention(Mention { person, form }) }
  if word.answer is some(:verb_of(_)) { return none }
  forms = pronoun_forms.possible(sentence, at, everyone)
  if forms.is_empty() { return none }

  groups = @whole.groups_for(word.key)
  verdict: Verdict = match word.answer {
    some(:group_with(person)) => return :group(Mention { person, form: forms[0] })
    some(:person(id)) => :person(id)
    some(:as_typed) => :nobody_listed
    _ if not groups.is_empty() => :unsure([])
    else => @who(sentence, at, forms, everyone)
  }

  match verdict {
    :person(person) => {
      if forms is [form] { return :mention(Mention { person, form }) }

      // Had Ms. Vale sent the forms to herself, it wouldn't say "Ms. Vale sent her forms".
      if own_subject(sentence, at) == person and forms.has(:determiner) {
        return :mention(Mention { person, form: :determiner })
      }

      ask(:which_sense, forms.map(form => Answer.person_as(person, form)))
    }
    :nobody_listed => match [Stranger.woman, :man, :group].first_where(
      kind => kind.could_be(word.key)
    ) {
      some(stranger) => :stranger(stranger)
      none => :literal
    }
    :unsure(likeliest) => ask_who(groups, likeliest, everyone)
    :depends_on(name, _) => unlisted_names.ask_about(name)
  }
}

fn ask_who(groups: [Answer], likeliest: [PersonId], everyone: [Person]) -> Role {
  var choices = copy groups
  for id in likeliest { choices.push_unique(:person(id)) }
  for id in 0..everyone.size { choices.push_unique(:person(id)) }
  ask(:who, choices)
}

// An unanswered word that meant nobody listed is in doubt if it could mean someone by the pronouns
// that people have now. Returns the likeliest of them if so.
fn Contexts.now_in_doubt(
  self,
  sentence: [Word],
  at: Size,
  unlisted: [UnlistedName],
  everyone: [Person],
) -> List<PersonId>? {
  if not earlier_pronouns.may_be_asked_again(sentence[at], unlisted) { return none }
  match try @pronoun_role(sentence, at, everyone) {
    :mention(mention) => [mention.person]
    :in_doubt(question) => question.choices.filter_map(choice => choice.who())
    else => none
  }
}

// The whole account decides, unless what's left in a letter would give the pronoun to someone else.
fn Contexts.who(self, sentence: [Word], at: Size, forms: [Form], everyone: [Person]) -> Verdict {
  verdict = @whole.who(sentence, at, forms, everyone)
  :person(meant) = verdict else return verdict

  // It's someone else in "Senator Ortiz turned her down", but not in "paid her down payment".
  if forms is [:object, :determiner]
      and own_subject(sentence, at) == meant
      and pronoun_forms.may_own_nothing(sentence, at) {
    return :unsure([meant])
  }

  var listed: List<PersonId> = [meant], may_be_unlisted = false
  for letter in @letters {
    if not sentence[at].goes_to(letter.reader) { continue }
    left = letter.context
    match left.who(sentence, at, forms, everyone) {
      :person(id) | :depends_on(_, id) => listed.push_unique(id)
      :nobody_listed => if not left.strangers_since(left.first_nearby, sentence[at].key)
          .is_empty() {
        may_be_unlisted = true
      }
      :unsure(_) => {}
    }
  }

  if listed.size > 1 or may_be_unlisted { :unsure(listed.sorted()) } else { verdict }
}

// The subject of the verb that comes just before this word, as in "Ms. Vale has thanked her".
fn own_subject(sentence: [Word], at: Size) -> PersonId? {
  verb = syntax.key_at(sentence, at - 1)
  if lexicon.is_function_word(verb) or syntax.starts_clause(sentence, at) { return none }
  var position = syntax.previous(sentence, at - 1)
  while verbs.is_auxiliary(syntax.key_at(sentence, position)) {
    position = syntax.previous(sentence, position)
  }

  :mention(Mention { person, form: :subject }) = (try sentence.get(position)).role else return none
  person
}

fn Context.was_seen_since(self, id: PersonId, first: Int) -> Bool {
  @people.get(id) is some(last) and last >= first
}

fn Context.strangers_since(self, first: Int, pronoun: Str) -> List<Stranger> {
  @strangers.filter_map((stranger, last) => if last >= first and stranger.could_be(pronoun) {
    some(stranger)
  } else {
    none
  })
}

fn Context.open_names_since(self, first: Int) -> [OpenName] {
  @open_names[@open_names.partition_point(open => open.sentence_number < first)..]
}

fn ids_where(everyone: [Person], test: fn(PersonId, Person) -> Bool) -> List<PersonId> {
  var ids = List<PersonId>()
  for id, person in everyone {
    if test(id, person) { ids.push(id) }
  }

  ids
}

fn Context.who(self, sentence: [Word], at: Size, forms: [Form], everyone: [Person]) -> Verdict {
  key = sentence[at].key
  subject = own_subject(sentence, at)
  if subject is some(id) and everyone[id].goes_by(key) and (forms is [:reflexive] or key == "its") {
    return :person(id)
  }

  // "Her" isn't Ms. Vale in "Ms. Vale thanked her", and nor is "she" in "She thanked Ms. Vale".
  possible = ids_where(
    everyone,
    (id, _) => not (forms is [:object] and subject == id)
      and not (forms is [:subject]
        and at == 0
        and sentence.any(word => word.is_name() and word.named.has(id))),
  )
  fitting = possible.filter(id => everyone[id].goes_by(key))

  // An agency stays in mind for the rest of its paragraph, and for the sentence after its own.
  in_mind = min(@first_in_paragraph, @sentence_number - 1)
  organizations =
    possible.filter(id => people.is_organization(everyone, id) and @was_seen_since(id, in_mind))

  // "It" is usually a thing, so it's never taken for granted, and isn't asked about as an object.
  if key is "it" | "its" | "itself" {
    return if organizations.is_empty() or forms is [:object] {
      :nobody_listed
    } else {
      :unsure(organizations)
    }
  }

  // "They" may also be an agency, some things, or two of the people together.
  if Stranger.group.could_be(key) {
    seen = fitting.filter(id => @people.has(id) and not organizations.has(id))
    if seen.is_empty() and organizations.is_empty() { return :nobody_listed }
    is_crowded = @people.count((_, last) => last >= @first_nearby) > 1
    is_own = forms is [:determiner] and subject is some(id) and fitting.has(id)
    has_rival = is_crowded
      or @last_plural_noun >= @first_nearby
      or organizations.any(id => not fitting.has(id))
    if has_rival and not is_own { return :unsure(organizations + seen) }
  }

  unstated = possible.filter(
    id => everyone[id].pronouns.is_empty() and not people.is_organization(everyone, id)
  )
  @nearest(sentence, at, fitting, unstated)
}

// Chooses among the people who go by this pronoun, if just one of them is close enough to be meant.
// Those who have stated no pronouns are never chosen, but could be meant as much as a stranger
// could.
fn Context.nearest(
  self,
  sentence: [Word],
  at: Size,
  fitting: [PersonId],
  unstated: [PersonId],
) -> Verdict {
  key = sentence[at].key
  here = fitting.filter(id => @was_seen_since(id, @sentence_number))

  // Once a pronoun is settled, the rest of its sentence follows, until someone else comes in.
  is_settled = sentence[..at].any(
    word => not word.is_name() and word.role is :mention(mention) and here.has(mention.person)
  )
  latest = fitting.filter_map(id => @people.get(id)).max() else @first_nearby
  first = if is_settled { @sentence_number } else { min(latest, @first_nearby) }

  // A name may come after its pronoun, as in "When she called, Ms. Vale was put on hold".
  candidates = fitting.filter(
    id => @was_seen_since(id, first)
      or (here.is_empty() and sentence[at..].any(word => word.named.has(id)))
  )
  rivals_from = if here.is_empty() { first } else { @sentence_number }
  strangers = @strangers_since(rivals_from, key)
  rivals = unstated.filter(id => @was_seen_since(id, rivals_from))
  open_names = @open_names_since(rivals_from)
  match candidates {
    // A stated pronoun such as "per" may be an ordinary word as well.
    [id] if strangers.is_empty() and rivals.is_empty() and not lexicon.prepositions.has(key) => {
      if open_names.is_empty() or not Stranger.anyone.could_be(key) { return :person(id) }
      :depends_on(open_names[0].name, id)
    }
    [] if strangers.any(stranger => stranger is not :anyone) => :nobody_listed
    else => :unsure(candidates + rivals)
  }
}
