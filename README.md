# retell: one case, three letters

A full-screen terminal editor for a caseworker. Describe a problem once, and it's retold for the
constituent, the agency and the legislator: "Ms. Vale has sent her form" becomes "You have sent your
form" in her own letter. When it can't tell what a word means, it asks.

    stet build
    tmp/main vale

The folder `vale` is made if it's missing. It holds the case in case.json, and the letters in
constituent.txt, agency.txt and legislator.txt. If something else, such as a sync, changes case.json while
the case is open, a save first keeps that file as case-old-1.json or the next free number, and says so. To
open such a copy, put it in a folder of its own as case.json. A change that lands in the instant between the
save's last look at the file and its replacing it can still be lost.

A new case opens on its list of people. To try it:
1. Press Enter to edit the constituent, and Ctrl-U to clear the name.
2. Type `Ms. Vale`, Enter, `she`, Enter, and then Esc.
3. Type `@`, Enter, and ` has sent her form.`
4. Press Tab to see the other letters, and Ctrl-Q to save and quit.

| Key | What it does |
|-|-|
| @ | Tag someone, or add someone new. A name that's typed out or pasted is recognized too |
| Tab, Shift-Tab | Switch the reader |
| Ctrl-A | Answer the questions, whose words are on yellow |
| Ctrl-F | Say what the word at the cursor means, if the editor has it wrong |
| Ctrl-R | Say who gets the passage or the sentence at the cursor. 1, 2 and 3 tick the readers, and Tab takes the paragraph |
| Ctrl-P | Edit the people, their pronouns and your signature |
| Ctrl-Z, Ctrl-Y | Undo, redo |
| Arrows, Home, End, Page Up, Page Down | Move. Ctrl-Home and Ctrl-End go to the ends of the account |
| Ctrl-S | Save the case and all three letters |
| Ctrl-Q | Save and quit |

In the account, each person's name, pronouns and verbs are underlined in one color. In the letter,
the words that changed are green. Pronouns can be she, he, they, it, xe or ze, a mix such as
`she/they`, or any five forms, such as `ey/em/eir/eirs/emself`. Someone with none goes by name, and
can force a name on others in the same sentence.

You can type first and fill in the people afterward. What you typed while someone had no pronouns is read as
though they'd already had the ones that you next give them, and your answers stay. The limit is that two edits
settle a person's pronouns as they're read just then, which someone else's first pronouns won't undo. One is
removing that person. The other is changing both their name and their pronouns in one form, while a quotation
or a short name has the old name.

If you change pronouns that you've stated, the letters use the new ones, but each word that's already typed
goes on meaning whom it did, and an open question about who it is stays open. Clearing them first makes no
difference. A word that meant nobody listed, and that you haven't answered, is asked about if it would be a
listed person's pronoun, or one in question, were it typed there now. So changing Sam from `she` to `they` asks
who "They" is in "Sam Reed has no heat. They are cold."

The editor reads English by rules of thumb and a table of irregular verbs, so read a letter before
you send it. NOTES.md has the smaller rules.

## Known limits
Unless it says otherwise, each of these happens with no question and no DRAFT line. The constituent is Ms. Vale
(she), the agency is the Housing Office (it), the legislator is Senator Ortiz (she), and Mr. Lee (he) is listed too.

### A wrong fact, a changed account or a private note that gets out
- **Renaming can overwrite someone else's name** in the account. Rename the agency to `the Salem Housing Office`,
  and an unanswered "the Dayton Housing Office" becomes that too. Correct `John Smith` to `Jon Smith`, and
  "Mrs. John Smith" becomes "Jon Smith". Answer the questions before you rename anyone.
- **Renaming can hand a quoted person's pronoun to a reader.** List Ms. Fox (she), type `Ms. Vale called. Mr. Lee
  said, "Ms. Fox lies." She denies it.`, and correct her name to `Ms. Foxe`. Ms. Vale now gets "You deny it."
- **"She'd" can change its meaning.** Where "she" has to become a name, `She'd run out of oil` becomes "Ms. Vale
  would run out of oil". Write "had" out.
- **An answer outlives an edit to its sentence.** In `Ms. Vale met Senator Ortiz. She left.`, answer Ms. Vale, and
  then replace her name with `Mr. Lee`. She's still told "You left." Ctrl-F changes an answer.
- **A later "he" can become a name that only a private note had.** `[[nobody: Mr. Lee hit her.]] He has a key.`
  tells all three "Mr. Lee has a key."
- **A slip in the brackets lets a note out.** `[nobody: Ms. Vale lies.]` has single ones, and reaches everyone. In
  `[[nobody: See 5.703[d[2]]. Ms. Vale lies.]]` the first `]]` ends the note, and the rest is in all three drafts.
- **"They" isn't asked about for someone with no pronouns.** If that's Kai Moss, `Kai Moss has no heat. They are
  cold.` gives Kai "You have no heat. They are cold.", and the others keep "They".
- **Any five pronouns are taken for one set.** With `she/her/they/them/theirs`, "her form" becomes "they form".
  Type `she/they`.
- **A pronoun for someone unlisted can become "you",** or lose its person. `Anna lives with Ms. Vale. She is
  five.` gives "You are five." Of `[[agency: Mrs. Fox called.]] She is upset.` the others get just "She is
  upset." List such a person.
- **Part of a longer name or an address can become "you".** "Mr. Her" gives "Mr. You", "Her Honor" gives "Your
  Honor", and `apply?name=her` gives `apply?name=you`. If the agency is `Social Security`, then "applied for
  Social Security" gives it "applied for you".
- **Quoted words change if their marks are missed,** as they are in `'cause she lies'` and between backticks or
  full-width marks. In `"The hole is 6" wide and she made it.` the inch mark ends the quotation.
- **A forgotten closing mark can go unnoticed** if a later paragraph begins with a quotation. Everything between
  them then stays as typed.
- **The "Re:" line can have the wrong number.** It takes someone else's if that comes first. `24 cv 1234` gives
  24, `4471 ３` gives 4471, and "what her case number is" gives 2 if the next line is "2 weeks ago".
- **Ctrl-R leaves an item's number behind,** so a bare "2." in a list shows a reader that something was held back.

### Wrong grammar
| The account | A letter |
|-|-|
| `Ms. Vale called. Her Housing Office claim number is 4471.` | "… Her you claim number is 4471." |
| `The tenant before Ms. Vale was evicted.` | "The tenant before you were evicted." |
| `Everyone but Ms. Vale has heat.` | "Everyone but you have heat." |
| `Never has Ms. Vale missed a payment.` | "Never has you missed a payment." |
| `Ms. Vale:`, and on the next line `- has no heat` | "You:", and then "- has no heat" |
| `Ms. Vale is/was a tenant.` | "You is/wa a tenant." |
| `Ms. Vale applied and very much wants a reply.` | "You applied and very much wants a reply." |
| `Ms. Vale rents a flat and the roof leaks and needs repair.` | "… and the roof leaks and need repair." |
| `Ms. Vale called. She's since moved.` | "You called. You're since moved." |
| `Ms. Vale's sure Mr. Lee lied.` | "Your sure Mr. Lee lied." |
| `Ms. Vale called. Mr. Lee left her frantic.` | "You called. Mr. Lee left your frantic." |
| `A letter marked "final" asked Ms. Vale, a veteran, to leave.` | "A letter marked "final" you asked, …" |
| `Mr. and Mrs. Vale have no heat.`, if she's listed as Mrs. Vale | "Mr. and you have no heat." |
| `Ms. Vale wrote to the Water Dept. She has no water.`, if that's the agency | "… to you She has no water." |
| `Background`, and on the next line `Ms. Vale has no heat.` | "you have no heat.", with no capital |
| `Ms. Vale has no heat.She is cold.` | "You have no heat.She is cold." |
| `Ms. vale has no heat.` | "Ms. vale has no heat.", even in her own |

Renaming can leave wrong grammar in the account too. "Ms. Jones' letter" becomes "Ms. Vale' letter", "Her Housing
Office case" becomes "Her the Rent Board case", and a name that ended in "Jr." takes the sentence's period with it.

### Slips with keys
- A question's choices from the tenth on have no key. Pressing 1 and 0 takes the first choice, and types a 0 into
  the account. Use the arrows and Enter.
- Ctrl-S saves without what's in an open form, such as a signature that you haven't entered, and Ctrl-Q then drops it.

## The number in the "Re:" line
Type "claim", "case" or "file", then "number", then a colon or "is" or neither, and then the number. From
`Her claim number is 4471.` the agency and the legislator get "Re: Ms. Vale, claim number 4471", and the
constituent gets "Re: Claim number 4471". A number has letters from A to Z and at least one digit, and may
have a hyphen, slash or period between two of those. One in a quotation counts too.

- Of several references, the first is used. The editor doesn't ask whose number it is.
- Half a number is worse than none, so there's no reference if any of these follows the number. A later
  reference is then used, if there is one.
  - A space and a digit, as in `123 45 6789`.
  - Anything with a letter or a digit before the next white space, as in `1:24-cv-01234` and `4,471`.
  - A hyphen, one line break, and a letter or a digit.
  - A space, a word all in capitals, a space and a digit, as in `24 CV 1234`.
- That also loses some whole numbers: "4471 3 times", "4471—she says" and "4471 SSI 2026".
- Any other white space ends the number, so half of one can still get through. `24 cv 1234`, `24 CV1234`,
  `24 - 1234` and `24, 1234` all give 24, and so does a line break after 24 with no hyphen.
- A reference in a passage counts only for that passage's readers, so the three letters can differ.

## Passages for some readers only
`[[agency: Please call Ms. Vale.]]` goes to the agency alone. Before the colon come any of `constituent`,
`agency` and `legislator`, with commas between, or `nobody` for a private note. Type the marks, or let
Ctrl-R write them. A passage holds whole sentences, and one inside another goes only to the readers that
both name. The account dims what the current reader doesn't get.

If a letter leaves out someone's last mention, their next pronoun becomes their name there. If the text
that's left would give a pronoun to someone else, the editor asks who it is. A letter is a draft only for
the questions in its own text.

All three letters begin "DRAFT: a passage needs mending", with the mark on yellow, if:
- a passage isn't closed. It runs to the account's end.
- a `[[` has no proper list and colon. Its passage goes to nobody.
- a passage begins or ends inside a sentence. It's still kept from the other readers.
- a `]]` closes nothing. It stays as typed.
- a quotation holds `[[` and then a reader or `nobody`. Every letter stops before that quotation.

These are the limits.
- A pronoun for someone unlisted stays as typed, even if the letter leaves them out. Of
  `[[agency: Mrs. Fox called.]] She is upset.` the others get "She is upset". List such a person. The same
  goes for a "they" that means a group, and for words such as "the form" or "this".
- The editor's own idea of a sentence decides where a passage may end. It sees no end in `at 5 p.m.]] Bring`
  or `called.]] 3 people`, and takes a list's dash for part of its item. A blank line always ends one, and
  Ctrl-R shows what it takes for the sentence.
- A `]]` in a `>` line is just its words, so put it on the next line.
- A mark in the middle of a word or a name cuts it in two.

## The rules of thumb, and their limits
**Someone else's "she" or "they".** The editor asks who a pronoun is after an everyday word for a relative, a
child, an official or a job, as in "Ms. Vale cares for her grandma. She has dementia". It asks about "they"
after a word for a group or an organization too, such as "the police" or "the IRS".
- The words come from lists, and one that's missing from them can still give "you", with no question.
- A word that's as often a verb, such as "cook" or "bank", counts only after "the", "her" or the like.
  One such as "minor" or "two-year-old" also needs to have no noun after it.
- A thing brings no question, and nor does "the police report" or "her bank account". Those things come from
  a list too, so it does ask after "the hospital elevator".
- "Grandma" can only be "she", so "Sam Reed cares for their grandma. They are ill" gives "You are ill".

**Is it a person?** An unlisted word with a capital, inside a sentence, may be a person, and such words
side by side are one name. If that would put a pronoun in doubt, as in "Ms. Vale rents from Joan Baker.
She has not paid", the editor first asks whether it's a person, and the pronoun stays as typed
meanwhile. One answer holds for that name throughout the account, and Ctrl-F on the name changes it.
- It goes by the capital, so it also asks about "Dayton", "Medicaid" and "German".
- Months, weekdays, words all in capitals and small words such as "When" don't count. Nor does a name
  straight after "in", "the", "a" or "an", one word that begins a sentence, or a name inside a
  quotation. So "Anna lives with Ms. Vale. She is five" gives "You are five", as do "lives with June"
  and "confides in Anna". List such a person.
- "Joan" and "Joan Baker" are two names, and so are the two ends of "Joan Q. Baker".
- An unlisted person can be "she", "he" or "they", but not "xe" or the like.

**"You" or "your"?** The editor asks which "her" is before "down", "out", "up", "off", "all" and the like. It
also asks before a describing word with no thing after it, as in "left her angry" and "met her prior to the
hearing". "Her angry letter" and "her prior address" get "your".
- It also asks where you'd have no doubt: "her down payment", "her right to appeal".
- The describing words come from a list, or end in "ed", "ful", "less" or "ous". Any other word is taken
  for a thing, so "left her frantic" gives "left your frantic", with no question. Use Ctrl-F.
- "Her back" or "her home" is the subject's own, if that fits, as in "Ms. Vale hurt her back". So name the
  person in "Senator Ortiz called her back".

**Words after a subject.** If anything but an adverb or an aside comes between a subject and its verb,
the editor asks whose the verb is, as in "Ms. Vale last week was denied". It also asks before it adds
an "s" to a word that it doesn't know as a verb, as when "they certify" becomes "it certifies".
- The search stops at a comma or an "and", and a rare verb can be taken for a noun on the way.
- "Like" is a verb after "they", but one that's joined on stays as typed: "It called and like the plan".
- Verbs that are spelled oddly, such as "quizzes" and "skis", come from a list. One that's missing from it
  can stay as typed or be misspelled, as "gasses" is.

**"Who" after an aside.** A "who" may follow a name and one aside, in commas or brackets. If the aside is
only an age, its verb agrees with the person: "You, 82, who live alone". After any other aside the editor
asks whose the verb is, if some letter would change it.
- An age is a number of up to three digits, alone or as in "age 82", "aged 82" or "82 years old".
- It still asks after "a friend of Ms. Vale, 82,", since that may be the friend.
- Any words between two commas pass for an aside, unless they begin with "and" or the like.
- After two asides, or one with a comma of its own such as "of Dayton, Ohio", the verb stays as typed
  with no question. So does the 's of any "who's".

**Whose verb?** Take a verb that's joined on by "and", "but", "or", "nor", "yet" or a comma in a
list, and that some letter would change. If a word that can open another clause stands between it
and the person's last appearance as a subject, the editor asks whose it is, as it does for "needs" in
"Ms. Vale says that the roof leaks and needs repair". Such words are "that", "which", "who",
"because", "when" and their like, and verbs of saying or thinking. A "who" that means the person
counts as that person.
- It goes by the word, so it also asks where you'd have no doubt: "has waited since May and is upset".
- The verbs of saying or thinking come from a list. A noun such as "a claim", a verb such as "find"
  or "deny", and a joint such as "but" count only if a subject and a verb seem to follow.
- A clause with no such word can be missed, and the verb is then changed: "rents a flat and the roof
  leaks and needs repair". With a comma after "flat", it asks. That's meant, since a question at every
  "and the" would be too many.
- A rare verb in a list or after a plural noun can be taken for a noun, and then stays as typed:
  "believes the notice contains errors and protests".

**Words before a name.** A name that has a verb straight after it, in any tense, may be that verb's
subject, whatever comes before the name. A verb that's joined on later, and that some letter would
change, agrees with the person or is asked about. It agrees in "Last week Ms. Vale called and is
upset", and the editor asks in "This morning Ms. Vale called and wants an update".
- It also asks where you'd have no doubt: "Evicting Ms. Vale violated the lease and was illegal".
- A name straight after a preposition is no subject: "The check for Ms. Vale bounced and was
  returned". The "like" of "It looks like Ms. Vale paid" isn't a preposition.
- Adverbs or an aside may come between the name and its verb: "This morning Ms. Vale, a veteran, called".
- A verb with no tense doesn't count: "helped Ms. Vale apply and was kind". Nor does a rare verb that
  could be a thing that's given, as "letters" is in "sent Ms. Vale letters".
- Someone who begins a new clause takes the verbs that follow: "called and Mr. Lee answered and is
  upset".

**A phrase before a joined verb.** A verb is still joined when a phrase stands between it and the
"and", "but" or the like, if that phrase begins with a preposition or "as", ends in "later" or "ago",
or is "so", "so far", "no longer" or a time such as "last week" or "the next day". The verb agrees, or
is asked about. If the phrase may hold a subject of its own, the verb is never changed without a
question.
- Only "is", "was", "has", "does" and their other forms agree unasked, and only after a plain phrase
  such as "in June", "two weeks later" or "as a result". The editor asks about the rest. A verb
  straight after a comma, as in "and, despite the delay, was approved", goes by the first rule.
- Where a subject plainly follows, as in "and in June the claim was denied", the verb stays as typed
  with no question. Where that's less plain it asks: "and at the hearing the judge was rude".
- After any other phrase the verb stays as typed, with no question: "and very much wants a
  reply", "and three times was turned away". Name the person again, or use Ctrl-F.
- A rare verb can be taken for a noun here too, mostly at the end of a clause: "and after the hearing
  shivers".

**A name's 's.** It usually shows whose something is. Where the name could be a subject, the editor asks
what it means before "very", "so" or "quite", and where no verb follows before the next "and", the next
"but" or the sentence's end, as in "Ms. Vale's ill and needs help".
- It also asks where you'd have no doubt: "Ms. Vale's son and daughter called".
- Before an article or a preposition it's "is", with no question: "Ms. Vale's a nurse".
- A later word that looks like a verb hides the question: "Ms. Vale's sure Mr. Lee lied" gives "Your sure".
- After a preposition or most verbs, the name is taken for no subject: "Records show Ms. Vale's ill". After
  "I worry", "It looks like" or "This morning", only "very", "so" and "quite" bring the question.

**"A constituent of yours."** The reader is "yours" after "a" or "an", any describing words, a word
for a person, and "of". That goes for a name, and for a pronoun such as "him". After any other "of"
the reader is "you", and a possessive is "your": "a photo of you", "a friend of your son".
- The words for a person come from a list, and one that's missing from it gives "of you".
- So do "the landlord of Ms. Vale" and "two friends of Ms. Vale". Write "Ms. Vale's landlord".
- A possessive straight before a verb is misread, so write "A friend of Ms. Vale called", with no 's.

**"A clerk at your office."** In the agency's own letter, its name straight after "at" becomes "your
office", and a verb that goes with it agrees: "at your office, which has moved". Its possessive is
still "your", as in "at your request", and the other two readers are "you" after "at".
- It's "office" whatever the agency is, and whatever "at" means: "angry at your office".
- A pronoun for the agency is "you", and so is its name after any other word, such as "in".

## Where a name begins
A title, a first name or an initial before a listed name is part of it, and the editor asks who it is.
- Any unknown word with a capital can pass for a first name before a bare surname. The question then
  shows it, as "Salem Vale" in "In Salem Vale has a flat". Put a comma between them.
- A first name that's also a month or a verb is left behind: "June Vale" gives "June you".
- A name in mixed capitals, such as "Ms. vale", isn't recognized.
- No word is dropped, so "our client Ms. Vale" can only be "our client you", "our client your" or her
  name. The editor asks which.

## Where a quotation ends
Where its marks can be read in two ways, a quotation is taken to be the longer one. Single marks are
also apostrophes, so double ones are safer.
- The editor asks whether a quotation ends where it seems to if its last mark is a single one after s,
  x, z, n or a digit, as in `'the kids' school`. It also asks about a `"` that has a space before it or
  a word straight after it, and about the last of two inch marks. If the guess is wrong, mend the marks.
- One that's closed partway through a `>` line takes the rest of that line too. The editor asks,
  unless that line ends with a mark.
- If a closing mark is missing, an apostrophe after another letter, as in `o' the year`, or a lone inch
  mark can pass for it. The rest is then retold, and the letter isn't a draft.
- A single mark opens nothing before a space or an elision such as `'90s`, and ’ never opens one.
  The editor asks about any single mark that's left over, unless it's in a word or an elision, or follows
  s, x, z, n, a digit or a listed name. So `'cause she lies'` is retold with no question.
- A double mark between punctuation and a word opens an inner quotation, so `"No,"she said` isn't
  closed.
- Backticks and 「」 make no quotation.

## What's proved
The editor first finds the quotations and the marks of passages, and decides what each word means. A word
is "attached" when the editor takes it to mean a listed person, or to be their verb. The proofs are about
what it does from there, for every account and every reader. They don't show that it decided rightly, so
a letter with no DRAFT line can still be wrong, as the known limits show. Nor do they rule out a crash.
src/wording_rules.stet states what a letter has to say for each word.

**Quotations, and the rest of the text**
- The words and the marks of passages, with the white space between them, are the whole account, once
  and in order. Only white space at its very end is dropped. Deciding what they mean changes none of them.
- A quotation that opens where a word starts is kept as one word. It reaches every letter that has it
  exactly as typed, and in its place.
- Between its greeting and its signature, a letter has the wording of each word that its reader gets, in
  order, with white space between and nothing else. In an account with no marks, that's the white space
  that was typed. Only the reader's name and the word before it can trade places, as when "says Ms. Vale"
  becomes "you say".
- A word that's in question, or attached to nobody, is worded as typed.
- At the start of a word, “, „, « and ‹ always open a quotation, and so does `"` unless it follows a
  digit. So does a `>` with only white space before it in its line, and that takes the rest of the line.
- Any other quotation ends at a quotation mark, or at the end of the line if that mark is in a `>` line.
  Failing that, it takes the rest of the account and counts as not closed.

**Passages,** once their marks are found and their lists are read
- A reader gets a word just when every passage around it names them. A passage with no proper list names
  nobody. The one exception is that every letter stops before a quotation that holds a mark such as
  `[[agency:`.
- So a passage is left out of the body of any letter that it isn't for, even a draft. That's proved of the
  saved letter, and of the text that the screen is given. A stray `]]` ends a passage early, and what
  follows it isn't kept back. A later "he" or "she" can still become a name that only the passage had.
- No word trades places with one that has other readers.
- Where taking out a mark or a passage joins two stretches of white space, the result has as many line
  breaks as the larger had.

**The "Re:" line,** when a reference is found for a letter
- The line before the greeting ends with "number" and a number that's exactly as typed in the account.
- That number is whole: `20/117.b` is never cut to 20, and no space and digit follow it. With the marks of
  passages taken out, no letter or digit follows before the next white space, or straight after a `-` and a
  line break. Nor do a space, a word in capitals, a space and a digit. Other kinds of space, hyphen and digit
  are only tested, and after any other white space the number may go on unnoticed.
- The reference is read from the words that this reader gets, and its number is whole there too. So it
  never comes from a passage that doesn't name them.

**Pronouns,** for a word that's attached to someone other than the reader
- A name stays as typed.
- A pronoun becomes one that the person stated, wherever that's clear: the typed one if it's theirs,
  and otherwise their first. It becomes their name if it isn't clear, or if they stated none. An unclear
  "herself" or the like is followed by the name.
- A pronoun is unclear in just three cases. Finding unlisted people and last mentions is only tested.
  1. Another listed person in the sentence, other than the reader, goes by it too. Anyone but the agency
     who has stated no pronouns counts as going by all of them except "it". For "herself" or the
     like, only those who come before it count.
  2. It fits an unlisted person or a group, such as "her daughter", found earlier in the sentence.
  3. The letter leaves out that person's last mention.

**The reader**
- A word that's attached to the reader is "your office" just when it's the agency's name straight after
  "at", and not a possessive. Otherwise it's the form of "you" that suits it.
- It's "yours" just when it stands for a possessive such as "hers", or for a plain name or pronoun after
  "a friend of" or the like. Which words count as a person, or as describing one, is only tested.

**Verbs,** once they're attached
- A verb takes the form for "you" if the letter has "you" or "yours" for its subject, and the singular
  after "your office". For anyone else, it agrees with the name or the pronoun that the letter shows.
  The same goes for an ending such as 's, except that it stays as typed after a name that does, and is
  singular after "a friend of yours".
- Its two forms are those of the word that was typed. They're exact for "is", "was", "has", "does"
  and "quizzes". For any other verb they differ by "s", "es" or "ies", and which of those is only tested.

**Drafts and saving**
- A letter begins with DRAFT just when its own text has an open question or an unclosed quotation, or a
  mistake was found in a passage. Finding those mistakes is only tested.
- A save writes the case first, and only ever replaces a reader's file with that reader's letter. If it
  succeeds, it has written all three. No other code writes files, apart from making and locking the
  folder. The files' names, and the copies of edited letters, are only tested.
- A save replaces case.json only if, at its last look, that file is what the window has on record or has been
  copied byte for byte. A save that writes the file puts it on record. That opening a case does too is only
  tested. So are the message, and that no needless copy is made.

**Switching readers**
- Switching to another reader and back gives the same retold text, and changes nothing else in the
  editor. The text is always retold from the account as it is now.

## What's only tested
- Where words and sentences end, whose name a word may be, and that no opening mark is hidden inside a word.
- Which mark ends a quotation, when the other marks open one, and when the editor asks about a mark. That a
  `>` line is kept whole if an earlier quotation runs into it, or if it follows a passage's mark.
- Who a word means and in which form, which verbs are attached and to whom, and when a question is
  asked. So a verb that the editor misses stays as typed, whatever is proved above.
- That a pronoun waits for the answer about an unlisted name, which words are such a name, and how many
  questions a draft says that it has.
- Which brackets are marks, which readers a list names, and whether a quotation holds a reader's mark.
  Which white space is kept beside marks, and the indent of a `>` line there. Drawn accounts are compared
  with a slow model.
- Which words make a reference, that one is found when it's there, and that it's the first. Drawn accounts
  are compared with a slow model. The rest of the "Re:" line, and that line when there's no reference.
- Looking up each form in a set of pronouns, which the claims and the code share.
- Which capitals and which kind of apostrophe a new word gets, and the greeting and the signature.
- Renaming or removing someone, and changing their pronouns. Drawn accounts are compared, word by word, with
  the same case before its pronouns were changed, and with one whose first pronouns were stated before typing.
  The questions that new pronouns bring are compared with erasing each word and typing it again.
- The screen, including its DRAFT line and what it dims, and the keys, including what Ctrl-R writes.
- That saving loses nothing, which is tried with power cuts, a full disk and two copies at once. A save
  that's cut short can leave an earlier letter in a file, and opening the case reports that.

test/run.stet pastes over a hundred pages into the built program and compares the saved letters.

## What's checked as it runs
That a case's answers and earlier pronouns are all its own people's is checked when it's read, and at each
change. That a verb is given to a name or a pronoun is checked each time one is attached. That a gap left by
a mark is only white space is checked each time one is made. Before Ctrl-R adds a `]]`, it checks that every
word and quotation would still read the same.
