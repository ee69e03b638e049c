// A case is one account and the people in it. Its letters are worked out from those alone.
import json { Json }
import ./account { Account }
import ./attach_endings
import ./attach_names
import ./attach_pronouns
import ./attach_verbs
import ./last_mentions { LastMentions }
import ./mistakes { Mistake }
import ./passages { Passage }
import ./people { Person, Reader }
import ./quote_questions
import ./reading_rules
import ./sentence_ends
import ./splitting
import ./strangers
import ./unlisted_names
import ./words { Sentence, Word }

pub data Case { people: List<Person>, account: Account = Account {}, signature: Text = "" }
  where people.size >= Reader.all.size, "needs a constituent, an agency and a legislator",
    account.answers.all(each => each.answer.who() is not some(id) or id < people.size),
    "has an answer about someone who isn't in it",
    account.earlier_pronouns.all(each => each.person < people.size),
    "has earlier pronouns of someone who isn't in it"

pub Case is Json { is_saved = true }

// Nobody's pronouns are assumed, so the two people go by name until theirs are stated.
pub fn Case.blank() -> Case {
  Case {
    people: [
      Person { name: "the constituent", pronouns: [] },
      Person { name: "the agency", pronouns: people.well_known.filter(set => set.subject == "it") },
      Person { name: "the legislator", pronouns: [] },
    ],
  }
}

// What the editor makes of an account. The marks of its passages are in no sentence.
pub data Reading { sentences: List<Sentence>, passages: List<Passage>, mistakes: List<Mistake> }

// Splits the account into sentences, and gives each word its readers and its role.
pub fn Case.read(self) -> Reading {
  // No word is dropped, doubled or changed on the way, and each keeps its readers.
  claim reading_rules.are_same(
    reading_rules.all_words(result.sentences),
    passages.share_out(splitting.split(@account, @people), @account.text)
      .filter(word => not word.is_passage_mark()),
  )

  // Each quotation is still one word.
  claim every sentence in result.sentences {
    every word in sentence { reading_rules.is_word_of(word, @account.text) }
  }

  // So what retell.stet proves of a verb's two forms is about the verb that was typed.
  claim every sentence in result.sentences { reading_rules.is_tied_together(sentence) }

  typed_words = splitting.split(@account, @people)
  found = passages.find(typed_words)
  var sentences = sentences_of(typed_words, @account.text)
  var contexts = attach_pronouns.Contexts.new(has_passages: not found.is_empty())
  var mentions = LastMentions.new()
  spec typed = sentences
  for edit sentence in sentences {
    attach_names.attach(edit sentence, @people)
    unlisted = unlisted_names.find(sentence, @account, @people)
    strangers.attach(edit sentence, unlisted)
    contexts.attach(edit sentence, unlisted, @people)
    mentions.attach(edit sentence)
    attach_endings.attach(edit sentence)
    attach_verbs.attach(edit sentence, @people)
    quote_questions.attach(edit sentence, @account.text)
  }

  proof reading_rules.same_sentences_have_same_words(sentences, typed)
  Reading { mistakes: mistakes.find(found, sentences), passages: found, sentences }
}

fn sentences_of(take all: List<Word>, text: Str) -> List<Sentence> {
  proved require every word in all {
    reading_rules.is_word_of(word, text) and word.role is :literal
  }

  claim reading_rules.all_words(result)
    == passages.share_out(old all, text).filter(word => not word.is_passage_mark())
  claim every sentence in result {
    every word in sentence {
      reading_rules.is_word_of(word, text) and word.role is :literal
    }
  }

  sentence_ends.into_sentences(passages.share_out(all, text))
}
