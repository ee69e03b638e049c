# Notes

## Open questions
- A name can't stand in for a reflexive: "Ms. Vale called Senator Ortiz Ms. Vale" isn't English. So
  where "herself" follows two people that it could mean, the name is added: "herself (Ms. Vale)".
- The spec doesn't say whether a letter may be saved while the editor still has questions. It is
  saved, with the doubtful words as typed, and its first line says that it's a draft.

## What must always hold
1. Words inside a direct quotation never change.
2. A name is used whenever a pronoun could mean two people in the same sentence.
3. Nobody is called by a pronoun that they didn't state.
4. Switching readers and back restores the same text.
5. The reader, and nobody else, becomes "you", and the verbs agree.
6. When the editor can't tell what a word means, it asks, and leaves the word as typed until then.
7. What I saved is never lost, and each reader's file holds that reader's letter.
