# Notes

## What must always hold
A "limit" is a known way in which today's program breaks the rule. README.md has examples under "Known limits".

1. A direct quotation or a `>` line is exactly as typed in every letter that has it, however it's indented.
   Limit: words are retold if the editor misses a quotation's marks, or takes an inch mark for its end.
2. A name is used whenever a pronoun could mean two people in the same sentence, also when one of them has
   stated no pronouns. It's also used if the letter leaves out that person's last mention.
   Limit: someone unlisted counts only if the editor notices them, and never gets a name.
3. Nobody is called by a pronoun that they didn't state.
   Limit: "they" stays as typed for someone with no pronouns, and any five words are taken for one set.
4. Switching readers and back restores the same text.
5. The reader, and nobody else, becomes "you", "yours" or "your office".
   Limit: so can part of a longer name or an address, or a name that describes a noun. Renaming can give a
   reader someone else's name or pronoun. A name in mixed capitals is missed.
6. The reader's verbs agree, and a verb that may belong to something else is never changed without my being
   asked. So a joined verb agrees or is asked about, whatever comes before its subject's name, unless that's a
   preposition. The same goes for one after the phrases that README.md lists.
   Limit: some verbs are missed, and some are taken from another subject. That's meant for a clause that begins
   after a noun and a bare "and", since a question at every "and the" would be too many.
7. When the editor can't tell what a word means, it asks, and leaves the word as typed until then. So it asks
   about a pronoun that may mean an unlisted name, such as "Joan Baker", and about one that the text left in
   some letter would attach to someone else, listed or not.
   Limit: it misses some unlisted people, and guesses at some uses of "her", 's and 'd. An answer outlives an
   edit to its sentence, and renaming overwrites a name that's in question.
8. A letter with an open question or an unclosed quotation in its own text begins with DRAFT, and so do all
   three if a passage needs mending.
   Limit: a later quotation's mark can pass for a closing one that I forgot.
9. No text of a passage reaches the letter of a reader whom it doesn't name, on the screen or in the file, even
   in a draft. Unless a passage needs mending, each reader gets everything else, once and in order.
   Limit: a later pronoun can become a name that only a passage had, a stray `]]` ends a passage early, and
   single brackets make no passage.
10. The number in a "Re:" line is whole, and exactly as typed in the account. A reference changes nothing else
    in a letter, and brings no question or draft.
    Limit: half a number gets through after some kinds of white space. After a space only 0 to 9 count as digits,
    so `case number 4471 ３` gives 4471. Capitals or a period in a reference can bring a draft.
11. What I saved is never lost, and each reader's file holds that reader's letter. A saved case that my window
    hasn't read is never replaced without a copy.
    Limit: a change to case.json is lost if it lands between a save's last look at the file and its replacing it.
12. Changing pronouns that I've stated never gives a word to someone else, and never answers who it is for me.
    A question that new pronouns brought goes away with them.
13. I get the same letters and questions whether I state someone's first pronouns before I type or after.
    Limit, which is accepted: removing someone settles their pronouns as they're read just then, and so can
    changing their name and their pronouns in one form.

## Other rules
**Sentences and quotations**
- A sentence goes on past a period, ! or ? if a small letter or a number follows, as in "Oak Rd. and".
  A line after a colon begins a new one, unless it begins with a small letter.
- A quotation mark inside a listed name is part of that name. One straight before `]]` is read as it is
  before a space.
- Until a question about a quotation's marks is answered, the draft shows the editor's guess.
- A name in a quotation counts as a mention of that person, and so does a pronoun.

**Names**
- Part of a name, or a name of one word, is asked about unless it was tagged.
- So is a name with more before it than is listed, such as "Sen. Maria Ortiz" or "Dana M. Vale", even if
  it was tagged. All of it then becomes "you". A reader's name after any other unknown word with a
  capital is asked about too, and that word stays.
- A name is the same with either kind of apostrophe, and however its accents are stored.
- An @ after a letter or a digit is just an @, and so is @@.

**Pronouns**
- A pronoun is attached without asking if just one person who goes by it was mentioned in its own
  sentence or the one before, or else if just one was mentioned last. It's asked about if someone
  unlisted, or someone who has stated no pronouns, is as near. "It" is asked about only near an
  agency, whatever that agency's pronouns, and never as an object.
- "I", "we" and "you" in the account are never changed.
- "They" can mean a reader together with others, and is then "you" in that reader's letter.
- The reader is "you", and so never forces a name on someone who shares their pronouns.
- Where a reflexive follows two people that it could mean, the name is added: "herself (Ms. Vale)".
- Someone with several sets of pronouns keeps the one that was typed, and otherwise gets their first.
- In "Senator Ortiz turned her down", the editor asks who "her" is. If I say that it's the subject, it's
  "your", as in "Ms. Vale paid her down payment". In "a friend of her called", it asks which kind of "her" it is.

**People who aren't listed**
- Someone such as "her daughter" counts as a second person only for the pronouns that come after them in the
  sentence. So does a group, for "they" alone, even in a name that I've said isn't a person: "Sam Reed told the
  bank that Sam Reed won". Part of a listed name can be such a person, once I've said that it isn't the listed one.
- An unlisted name that begins with a word such as "Mr." or "Judge", or has a verb such as "called"
  beside it, counts as a person without my being asked.
- If a pronoun is in doubt anyway, or I've answered it, it brings no question about an unlisted name.
  That name then forces a name on others as a person would, until I say by Ctrl-F that it isn't one.
- An answer about an unlisted name also holds where that name begins a sentence, or follows "in" or an
  article. It stays in the case if the name is erased.

**Verbs**
- A "who" or a "which" straight after a subject counts as that person.
- In "a friend of Ms. Vale who lives nearby", the verb is the friend's. With a comma before "who", the
  editor asks. The same goes for a person "at", "for" or "from" someone.
- A name that only ends a list, or speaks in an aside, doesn't take the next verb from an earlier
  subject. The editor asks in "Ms. Vale called the bank and Mr. Lee and is upset".

**Answers, and changes to people**
- A word that I leave as typed is the same in every letter, whatever rules 2, 3, 5 and 6 say.
  If it's an ending such as 's, so is the name or pronoun before it.
- A word that I've called a verb stays one, and a name that I've said is a person, such as "Em", stays one,
  even if someone later states it as a pronoun. After either answer about a name, a change of pronouns brings
  no question about its words.
- A word goes on being read by the pronouns that everyone had when it was typed, until I change that word.
  That holds for one that comes out of a quotation. Which verbs are asked about follows the new pronouns.
- Clearing someone's pronouns before I change them makes no difference to what's already typed. A new case's
  agency already has "it", so giving it others is a change.
- A question that new pronouns bring changes no other word until I answer it, and each such word is asked about
  by itself.
- Renaming someone rewrites their whole name in the account, with any title before it, outside
  quotations. So it does a short name that was said to be theirs, if the new name doesn't cover it.
- Removing someone leaves their words as typed. The three readers can't be removed, and no two people
  share a name.

**Passages**
- A passage's list may have white space around its words. `nobody` beside a reader isn't a proper list.
- Of an odd number of `]` in a row, the first is text, so a passage can end with "[sic]".
- A `>` with only marks and white space before it begins a `>` line.
- Where the gaps on both sides of what's left out have a line break, the next line keeps its own indent.
  A `>` line keeps its indent and a line of its own even at the body's start, or after a mere space.
- A sentence in a passage is asked about whichever letter is showing. Rule 7 brings no question where the text
  that's left in a letter would only put a pronoun in doubt.
- In a passage inside another, Ctrl-R ticks the readers that it names, and says which of them the outer
  passage keeps out.
- In white space outside any passage, Ctrl-R takes what's just before the cursor, or in an indent what's
  after it. It takes all of any passage that the sentence or paragraph overlaps.
- Ctrl-R puts the marks around a `>` line on lines of their own, and closes a passage that wasn't closed.
  If its `]]` would fall in an unclosed quotation, or come after one that closes nothing, it writes
  nothing and says so.

**References**
- A reference is read as if the marks of passages weren't there. It has to read the same in the whole
  account and in what the reader gets, and no mark may cut its number.
- Any white space with at most one line break separates the parts of a reference, and only a colon needs
  none beside it. A hyphenated word, such as "cross-claim", isn't the whole word "claim".
- In the rules against half a number, several spaces or a tab count as one space, a line break may have spaces
  around it, and a hyphen may be soft or non-breaking. A letter may be of any script. So may a digit, except
  after a space.

**Saving**
- Changes are also saved at Ctrl-C or a signal. If that fails, case.json is printed instead. If a
  save fails at Ctrl-S or Ctrl-Q, the editor stays open, and the case counts as not saved until a save
  succeeds, even if the change is undone.
- A letter's file that isn't what the last saved case gives, such as one edited by hand or worded by
  an earlier version, is kept as agency-old-1.txt or the like before it's replaced. Opening a case
  reports such files.
- Any change to case.json's bytes brings a copy, even of its spacing alone. If the copy can't be made, the
  save fails and case.json is untouched. A missing case.json is just written again. A copy that a failed save
  made is named in its message, and again when a save succeeds.
- A new folder is private to its owner, and a case can be open in only one window at a time.
