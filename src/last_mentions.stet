// Notices the pronouns that a letter has without the mention that they point back to.
import ./passage_marks { Audience }
import ./people { PersonId, Reader }
import ./reading_rules
import ./words { Sentence }

// Who got the last mention of each person so far.
pub type LastMentions { readers: Map<PersonId, Audience> = Map() }

pub fn LastMentions.new() -> LastMentions { LastMentions {} }

// A pronoun counts as a mention too, and so does a name in a quotation.
pub fn LastMentions.attach(edit self, edit sentence: Sentence) {
  claim reading_rules.are_same(sentence, old sentence)
  claim if reading_rules.has_no_ties(old sentence) { reading_rules.has_no_ties(sentence) }

  for edit word in sentence {
    if word.role is :mention(mention) {
      if @readers.get(mention.person) is some(last) {
        word.stranded_for =
          Reader.all.filter(reader => not last.has(reader)).map(reader => reader.id)
      }

      @readers[mention.person] = word.readers
    }

    for id in word.named { @readers[id] = word.readers }
  }
}
