// Finds the marks of passages that need mending.
import ./passage_marks
import ./passages { Passage }
import ./span { Span }
import ./words { Sentence }

pub table Fault  | message: Str {
  improper_list  | "After [[ put constituent, agency, legislator or nobody, and then a colon."
  not_closed     | "A passage isn't closed. Put ]] at its end."
  begins_inside  | "A passage begins inside a sentence. Move its mark."
  ends_inside    | "A passage ends inside a sentence. Move its ]]."
  closes_nothing | "A ]] closes nothing. Take it out, or open its passage."
  in_quotation   | "A quotation holds a passage's mark, so every letter stops before it."
}

pub data Mistake { fault: Fault, mark: Span }

// Returns them in the account's order.
pub fn find(all: [Passage], sentences: [Sentence]) -> List<Mistake> {
  var found = all.flat_map(passage => mistakes_of(passage, sentences))
  for sentence in sentences {
    for word in sentence {
      if word.kind is :punctuation and word.text == "]]" {
        found.push(Mistake { fault: :closes_nothing, mark: word.span() })
      } else if word.kind is :quotation(_) {
        for inner in passage_marks.readers_marks_in(word.text) {
          found.push(Mistake {
            fault: :in_quotation,
            mark: inner.moved_to(word.start + inner.start),
          })
        }
      }
    }
  }

  found.sort_by(mistake => mistake.mark.start)
  found
}

fn mistakes_of(passage: Passage, sentences: [Sentence]) -> List<Mistake> {
  var found = List<Mistake>()
  if passage.listed is none {
    found.push(Mistake { fault: :improper_list, mark: passage.opening })
  }

  if is_inside_sentence(passage.opening, sentences) {
    found.push(Mistake { fault: :begins_inside, mark: passage.opening })
  }

  match passage.closing {
    none => found.push(Mistake { fault: :not_closed, mark: passage.opening })
    some(mark) => if is_inside_sentence(mark, sentences) {
      found.push(Mistake { fault: :ends_inside, mark })
    }
  }

  found
}

fn is_inside_sentence(mark: Span, sentences: [Sentence]) -> Bool {
  words.last_begun(sentences, mark.start) is some(at)
    and mark.start < words.span_of(sentences[at]).end
}
