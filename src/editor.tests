import ./samples { body_shown, case_of, office, ortiz, person, vale }

test "tagging and typing are retold at once, and undone a word at a time" {
  var editor = Editor.new(case_of(""))
  editor.tag(office)
  for typed in [" ", "ow", "es", " "] { editor.insert(typed) }
  editor.tag(vale)
  expect body_shown(editor) == "The Benefits Office owes you"
  for _ in 0..3 { editor.undo() }
  expect editor.text() == "The Benefits Office "
  editor.redo()
  expect editor.text() == "The Benefits Office owes"
}

test "a wrong guess can be corrected" {
  var editor = Editor.new(case_of("Ms. Vale read her speech."))
  editor.move_to(15)
  asking = editor.question_at_cursor() else panic("the cursor is on a pronoun")
  expect asking.question.choices.has(:person_as(ortiz, :determiner))
  editor.answer(asking.word, :person_as(ortiz, :determiner))
  editor.switch_reader(:legislator)
  expect body_shown(editor) == "Ms. Vale read your speech."
}

test "a word that was called a verb stays one when it becomes somebody's pronoun" {
  text = each("Then fae said Ms. Vale left.", "Then fae's sure Ms. Vale left.")
  var editor = Editor.new(case_of("Ms. Vale called. {text}"))
  editor.move_to(22)
  asking = editor.question_at_cursor() else panic("the cursor is on a word")
  expect asking.word.text == "fae" and asking.question.choices.has(:verb_of(vale))
  editor.answer(asking.word, :verb_of(vale))
  before = body_shown(editor)
  editor.put_person(vale, person("Ms. Vale", "fae/faer/faer/faers/faerself"))
  expect body_shown(editor) == before
}

type Step =
  | insert(Text)
  | phrase
  | tag(u8)
  | move(u8)
  | backspace
  | delete
  | answer(u8)
  | correct(u8)
  | rename(u8)
  | remove
  | undo
  | redo

fn Editor.pick(edit self, asking: Asking?, choice: u8) {
  Asking { word, question } = asking else return
  @answer(word, question.choices[Int(choice) % question.choices.size])
}

test "after any edits, switching readers and back restores the text" (
  steps: List<Step>,
  first: Reader,
  second: Reader,
) {
  var editor =
    Editor.new(case_of("Ms. Vale's told Senator Ortiz she has sent her forms. Kai's is late."))
  for step in steps {
    count = editor.case.people.size
    match step {
      :insert(text) => editor.insert(text)
      :phrase => editor.insert(" and he's sure they have ")
      :tag(id) => editor.tag(Int(id) % count)
      :move(offset) => editor.move_to(offset)
      :backspace => editor.erase_to(editor.previous_offset())
      :delete => editor.erase_to(editor.next_offset())
      :answer(choice) => editor.pick(editor.first_question(), choice)
      :correct(choice) => editor.pick(editor.question_at_cursor(), choice)
      :rename(id) => editor.put_person(Int(id) % count, person("Zoë Ünal", "they"))
      :remove => if count > 3 { editor.remove_person(3) }
      :undo => editor.undo()
      :redo => editor.redo()
    }
  }

  editor.switch_reader(first)
  before = body_shown(editor)
  editor.switch_reader(second)
  expect letter.write(editor.case, second).contains(body_shown(editor))
  editor.switch_reader(first)
  expect body_shown(editor) == before
}

test "a tag after a mark has the capital that it would have without it" {
  (text, article) = each(
    ("[[agency: ", "The"),
    ("[[agency: I came.]] [[nobody: [[agency:", "The"),
    ("I called [[agency: ", "the"),
    ("I wrote: ", "the"),
  )
  var editor = Editor.new(case_of(text))
  editor.tag(office)
  expect editor.text() == "{text}{article} Benefits Office"
}

test "a word can be corrected to a pronoun that's new, or to one that's no longer anyone's" {
  (before, after) = each(("she", "ey/em/eir/eirs/emself"), ("ey/em/eir/eirs/emself", "she"))
  var editor =
    Editor.new(case_of("Sam Reed called. Ey left.", [], samples.housing_people("Sam Reed", before)))
  editor.put_person(vale, person("Sam Reed", after))
  editor.move_to(18)
  asking = editor.question_at_cursor() else panic("the cursor is on a word")
  expect asking.question.choices.has(:person_as(vale, :subject))
}
