# Notes

## Open questions
- Should a question that new pronouns brought outlast them? It doesn't here, since the editor goes by what the
  word would be if it were typed now. If Sam goes from `she` to `they`, and on to `he` or back to `she` before
  I answer, "They" means nobody listed again, as it did when I typed it. Rule 19 could be read as keeping it.

## What must always hold
1. Words inside a direct quotation never change.
2. A name is used whenever a pronoun could mean two people in the same sentence, also when one of them
   has stated no pronouns.
3. Nobody is called by a pronoun that they didn't state.
4. Switching readers and back restores the same text.
5. The reader, and nobody else, becomes "you", "yours" or "your office", and the verbs agree.
6. When the editor can't tell what a word means, it asks, and leaves the word as typed until then.
7. What I saved is never lost, and each reader's file holds that reader's letter.
8. A verb that may belong to something else is never changed to suit the reader without my being
   asked. This stops at a clause that begins after a noun and a bare "and", as in "rents a flat and
   the roof leaks and needs repair", since a question at every "and the" would be too many.
9. A joined verb agrees with "you", or is asked about and leaves the letter a draft, whatever comes
   before a name that has a verb straight after it, unless that's a preposition. So does one after a
   phrase that begins with a preposition or "as", ends in "later" or "ago", or is "so", "so far" or a
   time such as "last week". README.md has the limits.
10. A letter with an open question or an unclosed quotation in its own text begins with DRAFT, and so
    do all three if a passage needs mending.
11. A pronoun that may mean an unlisted name, such as "Joan Baker", never becomes "you" until I've been
    asked. README.md says which words may be such a name.
12. A quotation or a `>` line is exactly as typed in every letter that has it, however it's indented.
13. No text of a passage reaches the letter of a reader whom it doesn't name, on the screen or in the
    file, even in a draft.
14. Unless a passage needs mending, each reader gets everything else, once and in order.
15. If a letter leaves out the last mention of a listed person before their pronoun, that pronoun is
    unclear there. The editor asks who a pronoun is if the text that's left in some letter would
    attach it to someone else.
16. The number in a "Re:" line is whole, and exactly as typed in the account.
17. A reference changes nothing in a letter but its "Re:" line, and never brings a question or a draft.
18. A saved case that my window hasn't read is never replaced without a copy. README.md has the one limit.
19. Changing pronouns that I've stated never gives a word to someone else, and never answers who it is for me.
20. I get the same letters and questions whether I state someone's first pronouns before I type or after.
    README.md has the limit.

## Other rules
- A quotation is text in double, single or angled marks, or a line that begins with `>`, after any
  white space. One that isn't closed runs to the end of the account. A mark inside a listed name is
  part of that name.
- Until a question about a quotation's marks is answered, the draft shows the editor's guess.
- A sentence goes on past a period, ! or ? if a small letter or a number follows, as in "Oak Rd. and".
  A line after a colon begins a new one, unless it begins with a small letter.
- A pronoun is attached without asking if just one person who goes by it was mentioned in its own
  sentence or the one before, or else if just one was mentioned last. It's asked about if someone
  unlisted, or someone who has stated no pronouns, is as near. "It" is asked about only near an
  agency, whatever that agency's pronouns, and never as an object.
- An everyday word for a relative, a child, an official or a job is someone unlisted. So is one for a group
  or an organization, for "they" alone, even in a name that I've said isn't a person. Once I've answered,
  such a word forces a name as "her daughter" does: "Sam Reed told the bank that Sam Reed won".
- An unlisted name that begins with a word such as "Mr." or "Judge", or has a verb such as "called"
  beside it, counts as a person without my being asked.
- If a pronoun is in doubt anyway, or I've answered it, it brings no question about an unlisted name.
  That name then forces a name on others as a person would, until I say by Ctrl-F that it isn't one.
- An answer about an unlisted name also holds where that name begins a sentence, or follows "in" or an
  article. It stays in the case if the name is erased.
- Part of a name, or a name of one word, is asked about unless it was tagged.
- So is a name with more before it than is listed, such as "Sen. Maria Ortiz" or "Dana M. Vale", even if
  it was tagged. All of it then becomes "you". A reader's name after any other unknown word with a
  capital is asked about too, and that word stays.
- A name is the same with either kind of apostrophe, and however its accents are stored.
- A word that the writer leaves as typed is the same in every letter, whatever rules 2, 3 and 5 say.
  If it's an ending such as 's, so is the name or pronoun before it.
- A word that the writer has called a verb stays one, even if someone later states it as a pronoun.
- "I", "we" and "you" in the account are never changed.
- "They" can mean a reader together with others, and is then "you" in that reader's letter.
- The reader is "you", and so never forces a name on someone who shares their pronouns.
- Where a reflexive follows two people that it could mean, the name is added: "herself (Ms. Vale)".
- Someone who isn't listed, such as "her daughter", counts as a second person only for the pronouns
  that come after them in the sentence. A pronoun that means them stays as typed. Part of a listed
  name can be such a person, once the writer has said that it isn't the listed one.
- Someone with several sets of pronouns keeps the one that was typed, and otherwise gets their first.
- A "which" straight after a subject counts as that person, as a "who" does.
- In "a friend of Ms. Vale who lives nearby", the verb is the friend's. With a comma before "who", the
  editor asks. The same goes for a person "at", "for" or "from" someone.
- A name that only ends a list, or speaks in an aside, doesn't take the next verb from an earlier
  subject. The editor asks in "Ms. Vale called the bank and Mr. Lee and is upset".
- In "Senator Ortiz turned her down", the editor asks who "her" is. If I say that it's the subject, it's
  "your", as in "Ms. Vale paid her down payment".
- In "a friend of her called", the editor asks which kind of "her" it is.
- Words keep their order, except that `"No," says Ms. Vale` becomes `"No," you say`.
- Renaming someone rewrites their whole name in the account, with any title before it, outside
  quotations. So it does a short name that was said to be theirs, if the new name doesn't cover it.
- A word goes on being read by the pronouns that everyone had when it was typed, until I change that word.
  That holds for one that comes out of a quotation. case.json keeps the earlier pronouns for this. Which
  verbs are asked about follows the new ones.
- What I type while someone's pronouns are cleared is read by the next that I give them. A new case's agency
  already has "it", so giving it others is a change.
- A name that I've said is a person, such as "Em", stays one even if someone states it as a pronoun. After
  either answer about a name, a change of pronouns brings no question about its words.
- A question that new pronouns bring changes no other word until I answer it, and each such word is asked about
  by itself.
- Removing someone leaves their words as typed. The three readers can't be removed, and no two people
  share a name.
- A passage's list may have white space around its words. `nobody` beside a reader isn't a proper list.
- Of an odd number of `]` in a row, the first is text, so a passage can end with "[sic]".
- A quotation mark straight before `]]` is read as it is before a space.
- A `>` with only marks and white space before it begins a `>` line, so a `]]` later in that line closes
  nothing and is just its words.
- Where the gaps on both sides of what's left out have a line break, the next line keeps its own indent.
  A `>` line keeps its indent and a line of its own even at the body's start, or after a mere space.
- A name in a quotation counts as a mention of that person, and so does a pronoun.
- A sentence in a passage brings the same questions as it would for all three readers.
- "Someone else" in rule 15 takes in someone unlisted, so the editor asks about "She" in
  `Her daughter called. [[agency: Ms. Vale wrote.]] She is upset.` It doesn't ask where the text that's
  left would only be in doubt.
- In a passage inside another, Ctrl-R ticks the readers that it names, and says which of them the outer
  passage keeps out.
- In white space outside any passage, Ctrl-R takes what's just before the cursor, or in an indent what's
  after it. It takes all of any passage that the sentence or paragraph overlaps.
- Ctrl-R puts the marks around a `>` line on lines of their own, and closes a passage that wasn't closed.
  If its `]]` would fall in an unclosed quotation, or come after one that closes nothing, it writes
  nothing and says so.
- A letter has a greeting and a signature. The agency's and the legislator's begin with "Re:" and
  the constituent's name, and then any reference. The constituent's has a "Re:" line only for a reference.
- A reference is "claim", "case" or "file", then "number", then a colon or "is" or neither, and then the
  number. By rule 13, each letter uses the first one that its reader gets all of.
- A reference is read as if the marks of passages weren't there. It has to read the same in the whole
  account and in what the reader gets, and no mark may cut its number.
- Any white space with at most one line break separates the parts of a reference, and only a colon needs
  none beside it. A hyphenated word, such as "cross-claim", isn't the whole word "claim".
- In the rules against half a number, several spaces or a tab count as one space, and a line break may have
  spaces around it. A letter or a digit may be of any script, and a hyphen may be soft or non-breaking.
- A reference takes away no question. In "Ms. Vale has Claim Number 4471. She is upset." the editor still
  asks whether "Claim Number" is a person, by rule 11.
- A draft is saved like any other letter, with the doubtful words as typed.
- An @ after a letter or a digit is just an @, and so is @@.
- Changes are also saved at Ctrl-C or a signal. If that fails, case.json is printed instead. If a
  save fails at Ctrl-S or Ctrl-Q, the editor stays open, and the case counts as not saved until a save
  succeeds, even if the change is undone.
- A letter's file that isn't what the last saved case gives, such as one edited by hand or worded by
  an earlier version, is kept as agency-old-1.txt or the like before it's replaced. Opening a case
  reports such files.
- Any change to case.json's bytes brings a copy, even of its spacing alone. If the copy can't be made, the
  save fails and case.json is untouched. A missing case.json is just written again. A copy that a failed save
  made is named in its message, and again when a save succeeds.
- A new folder is private to its owner, and a case can be open in only one window at a time.
