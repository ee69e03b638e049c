// A case is one account and the people in it. Its letters are worked out from those alone.
import json { Json }
import ./account { Account }
import ./attach_endings
import ./attach_names
import ./attach_pronouns
import ./attach_verbs
import ./people { Person, Reader }
import ./strangers
import ./words { Sentence }

pub data Case { people: List<Person>, account: Account = Account {}, signature: Text = "" }
  where people.size >= Reader.all.size, "needs a constituent, an agency and a legislator"

pub Case is Json

// Splits the account into sentences, and gives each word its role.
pub fn Case.read(self) -> List<Sentence> {
  var sentences = words.split(@account, @people)
  var context = attach_pronouns.Context.new()
  for edit sentence in sentences {
    attach_names.attach(edit sentence, @people)
    strangers.attach(edit sentence)
    context.attach(edit sentence, @people)
    attach_endings.attach(edit sentence)
    attach_verbs.attach(edit sentence, @people)
  }

  sentences
}
