# retell: one case, three letters

A full-screen terminal editor for a caseworker. Describe a problem once, and it's retold for the
constituent, the agency and the legislator: "Ms. Vale has sent her form" becomes "You have sent your
form" in her own letter. When it can't tell what a word means, it asks.

    stet build
    tmp/main vale

The folder `vale` is made if it's missing. It holds the case in case.json, and the letters in
constituent.txt, agency.txt and legislator.txt.

A new case opens on its list of people. To try it:
1. Press Enter to edit the constituent, and Ctrl-U to clear the name.
2. Type `Ms. Vale`, Enter, `she`, Enter, and then Esc.
3. Type `@`, Enter, and ` has sent her form.`
4. Press Tab to see the other letters, and Ctrl-Q to save and quit.

| Key | What it does |
|-|-|
| @ | Tag someone, or add someone new. A name that's typed out or pasted is recognized too |
| Tab, Shift-Tab | Switch the reader |
| Ctrl-A | Answer the questions, whose words are on yellow |
| Ctrl-F | Say what the word at the cursor means, if the editor has it wrong |
| Ctrl-P | Edit the people, their pronouns and your signature |
| Ctrl-Z, Ctrl-Y | Undo, redo |
| Arrows, Home, End, Page Up, Page Down | Move. Ctrl-Home and Ctrl-End go to the ends of the account |
| Ctrl-S | Save the case and all three letters |
| Ctrl-Q | Save and quit |

In the account, each person's name, pronouns and verbs are underlined in one color. In the letter,
the words that changed are green. Pronouns can be she, he, they, it, xe or ze, a mix such as
`she/they`, or any five forms, such as `ey/em/eir/eirs/emself`. Someone with none goes by name.

The editor reads English by rules of thumb and a table of irregular verbs, so read a letter before
you send it. NOTES.md has the smaller rules.

## What's proved
- Whatever was found to be a quotation is worded exactly as typed, for every reader, and so is a word
  that the editor is asking about. Finding quotations, and joining the words into a letter, are only
  tested.
- For a word that's attached to one person, the choice between "you", a pronoun and a name:
  - It's "you" for the reader, and for nobody else.
  - A pronoun is one that the person has stated.
  - A pronoun never stands alone if another listed person in the sentence, other than the reader, goes
    by it too. For a reflexive such as "herself", only those who come before it count.

  Attaching words to people, and spelling out that choice, are only tested.
- Switching to another reader and back gives the same retold text, and changes nothing else in the
  editor. The text is always retold from the account as it is now.

## What's only tested
Verbs and their agreement, when a question is asked, people who aren't listed, the screen and its
keys, and saving, which is tried with power cuts, a full disk and two copies at once. test/run.stet
pastes about a hundred pages into the built program and compares the saved letter.

That a case's answers are all about its own people is checked when it's read, and at each change.
