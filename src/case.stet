// A case is one account and the people in it. Its letters are worked out from those alone.
import json { Json }
import ./account { Account, Answer, Mark, Place, Restatement }
import ./attach_endings
import ./attach_names
import ./attach_pronouns
import ./attach_verbs
import ./chars
import ./last_mentions { LastMentions }
import ./mistakes { Mistake }
import ./names
import ./passages { Passage }
import ./people { Person, PersonId, Pronouns, Reader }
import ./pronoun_forms
import ./quote_questions
import ./reading_rules
import ./sentence_ends
import ./splitting
import ./strangers
import ./unlisted_names
import ./words { Sentence, Word }

pub data Case { people: List<Person>, account: Account = Account {}, signature: Text = "" }
  where people.size >= Reader.all.size, "needs a constituent, an agency and a legislator",
    account.marks.all(mark => mark.answer.who() is not some(id) or id < people.size),
    "has an answer about someone who isn't in it",
    account.restatements.all(each => each.person < people.size),
    "has earlier pronouns of someone who isn't in it"

pub Case is Json { is_saved = true }

// Nobody's pronouns are assumed, so the two people go by name until theirs are stated.
pub fn Case.blank() -> Case {
  Case {
    people: [
      Person { name: "the constituent", pronouns: [] },
      Person { name: "the agency", pronouns: people.well_known.filter(set => set.subject == "it") },
      Person { name: "the legislator", pronouns: [] },
    ],
  }
}

// What the editor makes of an account. The marks of its passages are in no sentence.
pub data Reading { sentences: List<Sentence>, passages: List<Passage>, mistakes: List<Mistake> }

// Splits the account into sentences, and gives each word its readers and its role.
pub fn Case.read(self) -> Reading {
  // No word is dropped, doubled or changed on the way, and each keeps its readers.
  claim reading_rules.are_same(
    reading_rules.all_words(result.sentences),
    passages.share_out(splitting.split(@account, @people), @account.text)
      .filter(word => not word.is_mark()),
  )

  // Each quotation is still one word.
  claim every sentence in result.sentences {
    every word in sentence { reading_rules.is_word_of(word, @account.text) }
  }

  // So what retell.stet proves of a verb's two forms is about the verb that was typed.
  claim every sentence in result.sentences { reading_rules.is_tied_together(sentence) }

  typed_words = splitting.split(@account, @people)
  found = passages.find(typed_words)
  var sentences = sentences_of(typed_words, @account.text)
  var contexts = attach_pronouns.Contexts.new(has_passages: not found.is_empty())
  var mentions = LastMentions.new()
  spec typed = sentences
  for edit sentence in sentences {
    attach_names.attach(edit sentence, @people)
    unlisted = unlisted_names.find(sentence, @account, @people)
    strangers.attach(edit sentence, unlisted)
    contexts.attach(edit sentence, unlisted, @people)
    mentions.attach(edit sentence)
    attach_endings.attach(edit sentence)
    attach_verbs.attach(edit sentence, @people)
    quote_questions.attach(edit sentence, @account.text)
  }

  proof reading_rules.same_sentences_have_same_words(sentences, typed)
  Reading { mistakes: mistakes.find(found, sentences), passages: found, sentences }
}

fn sentences_of(take all: List<Word>, text: Str) -> List<Sentence> {
  proved require every word in all {
    reading_rules.is_word_of(word, text) and word.role is :literal
  }

  claim reading_rules.all_words(result)
    == passages.share_out(old all, text).filter(word => not word.is_mark())
  claim every sentence in result {
    every word in sentence {
      reading_rules.is_word_of(word, text) and word.role is :literal
    }
  }

  sentence_ends.into_sentences(passages.share_out(all, text))
}

pub fn Case.update_person(edit self, id: PersonId, take person: Person) {
  require id < @people.size

  is_renamed = person.name != @people[id].name
  if person.pronouns != @people[id].pronouns {
    if is_renamed and @may_keep_old_name(id) { @pin_pronouns(id) }

    // Someone with no pronouns is taken to have had the new ones all along.
    if not @people[id].pronouns.is_empty() { @restate(id, person.pronouns) }
    @people[id].pronouns = person.pronouns
  }

  if is_renamed { @rename(id, person.name) }
  @people[id] = person
}

// Notes the words that the new pronouns could make the editor read in another way, so that they go
// on being read by the old ones. That takes in quoted words, whose marks may be moved later.
fn Case.restate(edit self, id: PersonId, pronouns: [Pronouns]) {
  (before, after) = (@people[id], Person { ..@people[id], pronouns: copy pronouns })

  // "It" has a say in names. Cleared pronouns give way to the next ones, which could be any words.
  are_all_affected = before.goes_by("it") != after.goes_by("it") or pronouns.is_empty()
  either = @people + [after]
  affected = splitting.split_unquoted(@account, @people)
    .filter(
      word => word.earlier_people is none
        and (are_all_affected or not pronoun_forms.spelled(word.key, either).is_empty())
    )
    .map(word => Place { start: word.start, end: word.end() })
  if not affected.is_empty() or not @account.restatements.is_empty() {
    @account.restatements.push(Restatement {
      person: id,
      earlier: before.pronouns,
      words: affected,
    })
  }
}

// A quotation outlasts a renaming, and so may a short name or one that was said to be another's.
// Such a word will no longer show who "she" is.
fn Case.may_keep_old_name(self, id: PersonId) -> Bool {
  splitting.split(@account, @people).any(
    word => word.named.has(id)
      and (word.kind is not :name or (word.answer is some(answer) and answer.who() != id))
  )
}

// Without this, a "she" whose person is no longer named would pass to the next nearest woman.
fn Case.pin_pronouns(edit self, id: PersonId) {
  sentences = @read().sentences
  for sentence in sentences {
    for word in sentence {
      if word.answer is not none { continue }
      if not word.is_name() and word.role is :mention(mention) and mention.person == id {
        @account.mark(word.marked(:person_as(id, mention.form)))
      } else if word.kind is :plain and word.named == [id] {
        // It has no role while its ending is in question, as in "she's gone".
        @account.mark(word.marked(:person_as(id, :subject)))
      }
    }
  }
}

// Rewrites each use of the whole name, and any other name for them that the new one doesn't cover.
// A quotation isn't a name, so it keeps the old one.
fn Case.rename(edit self, id: PersonId, name: Str) {
  sentences = @read().sentences
  old_name = @people[id].name
  var renamed = copy @people
  renamed[id].name = name
  covered = name_spans(splitting.split(@account, renamed))
  for sentence in reverse sentences {
    for at, word in reverse sentence {
      if not word.is_name() { continue }
      said = word.answer?.who()
      is_whole = word.named == [id] and names.ends_with_name(word.text, old_name)
      is_rewritten = match said {
        some(person) => person == id and (is_whole or not covered.has((word.start, word.end())))
        // A name of one word, such as "May", may not be a name at all.
        none => is_whole and (word.kind is :name or names.without_article(old_name).contains(" "))
      }

      if not is_rewritten { continue }

      text: Text = if at == 0 { chars.capitalize(name) } else { name }
      @account.replace(word.start, word.end(), text)
      @account.mark(Mark {
        start: word.start,
        end: word.start + text.size,
        answer: word.answer else Answer.tagged(id),
      })
    }
  }
}

fn name_spans(all: [Word]) -> Set<(Size, Size)> {
  Set.of(all.filter(word => word.is_name()).map(word => (word.start, word.end())))
}

// Their name stays in the text, and their pronouns are left as typed, so as not to pass to others.
// allow(slow-guard): this reads every mark anyway.
pub fn Case.remove_person(edit self, id: PersonId) {
  require Reader.all.size <= id < @people.size

  @pin_pronouns(id)
  @account.forget(id)
  _ = @people.remove(id)
}
