# retell: one case, three letters

A caseworker who takes up someone's problem has to write to three readers: the constituent, the agency and the
legislator. With this full-screen terminal editor, you describe the problem once, and it retells that account for
each of them. "Ms. Vale has sent her form" becomes "You have sent your form" in her own letter.

The editor leaves quotations as they are, and uses each person's stated pronouns. When it can't tell what a word
means, it asks you. It reads English by rules of thumb, so **read each letter before you send it.** The
[known limits](#known-limits) show what can go wrong.

## Write one account and get three letters
Build the program, and give it a folder for the case. It makes the folder if that's missing.

    stet build
    tmp/main vale

A new case opens on its list of people. In a form, Ctrl-U clears the field.
1. Press Enter and Ctrl-U. Type `Ms. Vale`, Enter, `she` and Enter.
2. Press Down, Enter and Ctrl-U. Type `the Housing Office`, and press Enter twice to keep its pronoun, "it".
3. Press Down, Enter and Ctrl-U. Type `Senator Ortiz`, Enter, `she` and Enter.
4. Press `s` to sign, and type `Jo Park` and Enter. Press Esc to leave the list.
5. Type this account. It's on the left of the screen, and Tab changes whose letter is on the right.

       Ms. Vale has sent her form to the Housing Office. Ms. Vale met Senator Ortiz, and she wants an answer.

6. The letters now begin with DRAFT, because "she" could mean either woman. Press Ctrl-A to see the question, and
   `1` to answer Ms. Vale.
7. Press Ctrl-Q to save and quit.

The folder now holds the case in case.json, and a letter for each reader. This is vale/constituent.txt:

    Dear Ms. Vale,

    You have sent your form to the Housing Office. You met Senator Ortiz, and you want an answer.

    Sincerely,
    Jo Park

The other two begin with "Re: Ms. Vale" and their own greetings. The agency's has her name in place of "she", which
could still be taken for the senator.

| File | What it says |
|-|-|
| agency.txt | Ms. Vale has sent her form to you. Ms. Vale met Senator Ortiz, and Ms. Vale wants an answer. |
| legislator.txt | Ms. Vale has sent her form to the Housing Office. Ms. Vale met you, and she wants an answer. |

Run `tmp/main vale` again to go on with the case.

## Using the editor
| Key | What it does |
|-|-|
| @ | Tag someone, or add someone new. A name that's typed out or pasted is recognized too |
| Tab, Shift-Tab | Switch the reader |
| Ctrl-A | Answer the questions, whose words are on yellow |
| Ctrl-F | Say what the word at the cursor means, if the editor has it wrong |
| Ctrl-R | Say who gets the passage or the sentence at the cursor. 1, 2 and 3 tick the readers, and Tab takes the paragraph |
| Ctrl-P | Edit the people, their pronouns and your signature |
| Ctrl-Z, Ctrl-Y | Undo, redo |
| Arrows, Home, End, Page Up, Page Down | Move. Ctrl-Home and Ctrl-End go to the ends of the account |
| Ctrl-S, Ctrl-Q | Save the case and all three letters, even drafts. Ctrl-Q then quits |

In the account, each person's words are underlined in one color, and what the reader doesn't get is dim. In the
letter, the words that changed are green.

**Pronouns** can be she, he, they, it, xe or ze, a mix such as `she/they`, or any five forms, such as
`ey/em/eir/eirs/emself`. Someone with none goes by name. You can type first, since what you typed while someone had no
pronouns is read by the next ones that you give them, and your answers stay. If you change pronouns that you've
stated, the letters use the new ones, but each word goes on meaning whom it did. The editor then asks about any
unanswered word that meant nobody listed, and could mean someone if you typed it now.

**A passage** is for some readers only. `[[agency: Please call Ms. Vale.]]` goes to the agency alone. Before the
colon come any of `constituent`, `agency` and `legislator`, with commas between, or `nobody` for a private note. You
can type these marks, or let Ctrl-R write them. A passage holds whole sentences, and one inside another goes only to
the readers that both name.

**A reference** goes in the "Re:" line. Type "claim", "case" or "file", then "number", then a colon or "is" or
neither, and then the number. From `Her claim number is 4471.` the agency and the legislator get "Re: Ms. Vale, claim
number 4471", and the constituent gets "Re: Claim number 4471". Each letter uses the first one that its reader gets.

**If something else changes case.json** while the case is open, as a sync might, a save first keeps that file as
case-old-1.json or the next free number, and says so. To open a copy, put it in a folder of its own as case.json.

## What's proved, and what's only tested
The editor first decides what each word means, and then writes the letters. The deciding is only tested, so a letter
with no DRAFT line can still be wrong. The writing is proved, for every account and every reader, though the proofs
don't rule out a crash. `stet prove` checks the proofs, and `stet test --scripts` runs the tests.

### Proved, once the editor has decided what the words mean
- **No words are lost or added.** Between its greeting and its signature, a letter has the wording of each word that
  its reader gets, in order, with only white space between. In an account with no passages, that's the white space
  that was typed. Only the reader's name and the word before it can trade places, as when "says Ms. Vale" becomes "you
  say". A word stays as typed if it's in question, or is no listed person's name, pronoun or verb.
- **A quotation reaches every letter that has it exactly as typed,** if it opens where a word starts. There, “, „, «
  and ‹ always open one, and so do a `"` that follows no digit and a `>` that begins its line.
- **A reader gets a word just when every passage around it names them,** even in a draft. The one exception is that
  every letter stops before a quotation that holds a mark such as `[[agency:`. A later "he" or "she" can still become
  a name that only a passage had.
- **The reader becomes the form of "you" that belongs there.** That's "yours" after "a friend of" or the like, and
  "your office" for the agency's name straight after "at".
- **Anyone else keeps a name that was typed, and gets only pronouns that they stated.** Their pronoun becomes their
  name if they stated none, or if it's unclear, and an unclear "herself" is followed by the name. It's unclear in just
  three cases:
  1. Another listed person in the sentence, other than the reader, goes by it too. Anyone but the agency who has no
     pronouns counts as going by all of them except "it". For "herself", only those who come before it count.
  2. It fits an unlisted person or a group, such as "her daughter", that was found earlier in the sentence.
  3. The letter was found to leave out that person's last mention.
- **A verb that was given to someone agrees** with the name or the pronoun that the letter shows for them. So does an
  ending such as 's, unless it follows a name that stays or "a friend of yours". The two forms are exact for "is",
  "was", "has" and "does", and for most other verbs are only proved to differ by "s", "es" or "ies".
- **A letter begins with DRAFT** just when its own text has an open question or an unclosed quotation, or a mistake
  was found in a passage.
- **A number that's found for the "Re:" line is exactly as typed, and comes from text that this reader gets.** It's
  never cut short, as `20/117.b` to 20, and it keeps to the four [rules against half a number](#the-fine-points).
  Those are proved for a plain space, a plain hyphen and the digits 0 to 9.
- **A save writes the case first, and then only each reader's own letter to their file.** If it succeeds, it has
  written all three. It replaces case.json only if, at its last look, that file is what the window has on record or
  has been copied. No other code writes files, apart from making and locking the folder.
- **Switching readers and back gives the same text,** which is always retold from the account as it is now.

### Only tested
- The tests alone cover where words, sentences and quotations end, who each word means, which verbs belong to whom,
  and when a question is asked. So a verb that the editor misses stays as typed, whatever is proved above.
- They cover finding unlisted people, last mentions, the marks of passages and their mistakes, and references. For
  passages and references, random accounts are compared with a slow, plain model.
- They cover renaming or removing someone, and changing their pronouns. Random accounts are compared, word by word,
  with the same case before a change, and with one whose first pronouns were stated before the typing.
- They cover looking up each form of a pronoun, the capitals and apostrophes of new words, the greeting, the
  signature, the screen and the keys.
- They try saving with power cuts, a full disk and two windows, and check the files' names and the copies. A save
  that's cut short can leave an earlier letter in a file, and opening the case reports that.
- One types the example above, and test/run.stet pastes over a hundred pages into the built program.

A few rules are checked as the program runs. A case's answers and earlier pronouns have to be about its own people,
a verb has to go with a name or a pronoun, and Ctrl-R adds a `]]` only if every word would still read the same.

## Known limits
Unless it says otherwise, each of these happens with no question and no DRAFT line. The constituent is Ms. Vale
(she), the agency is the Housing Office (it), the legislator is Senator Ortiz (she), and Mr. Lee (he) is listed too.

### A wrong fact, a changed account or a private note that gets out
- **Renaming can overwrite someone else's name** in the account. Rename the agency to `the Salem Housing Office`,
  and an unanswered "the Dayton Housing Office" becomes that too. Correct `John Smith` to `Jon Smith`, and
  "Mrs. John Smith" becomes "Jon Smith". Answer the questions before you rename anyone.
- **Renaming can hand a quoted person's pronoun to a reader.** List Ms. Fox (she), type `Ms. Vale called. Mr. Lee
  said, "Ms. Fox lies." She denies it.`, and correct her name to `Ms. Foxe`. Ms. Vale now gets "You deny it."
- **"She'd" can change its meaning.** Where "she" has to become a name, `She'd run out of oil` becomes "Ms. Vale
  would run out of oil". Write "had" out.
- **An answer outlives an edit to its sentence.** In `Ms. Vale met Senator Ortiz. She left.`, answer Ms. Vale, and
  then replace her name with `Mr. Lee`. She's still told "You left." Ctrl-F changes an answer.
- **A later "he" can become a name that only a private note had.** `[[nobody: Mr. Lee hit her.]] He has a key.`
  tells all three "Mr. Lee has a key."
- **A slip in the brackets lets a note out.** `[nobody: Ms. Vale lies.]` has single ones, and reaches everyone. In
  `[[nobody: See 5.703[d[2]]. Ms. Vale lies.]]` the first `]]` ends the note, and the rest is in all three drafts.
- **"They" isn't asked about for someone with no pronouns.** If that's Kai Moss, `Kai Moss has no heat. They are
  cold.` gives Kai "You have no heat. They are cold.", and the others keep "They".
- **Any five pronouns are taken for one set.** With `she/her/they/them/theirs`, "her form" becomes "they form".
  Type `she/they`.
- **A pronoun for someone unlisted can become "you",** or lose its person. `Anna lives with Ms. Vale. She is
  five.` gives "You are five." Of `[[agency: Mrs. Fox called.]] She is upset.` the others get just "She is
  upset." List such a person.
- **Part of a longer name or an address can become "you".** "Mr. Her" gives "Mr. You", "Her Honor" gives "Your
  Honor", and `apply?name=her` gives `apply?name=you`. If the agency is `Social Security`, then "applied for
  Social Security" gives it "applied for you".
- **Quoted words change if their marks are missed,** as they are in `'cause she lies'` and between backticks or
  full-width marks. In `"The hole is 6" wide and she made it.` the inch mark ends the quotation.
- **A forgotten closing mark can go unnoticed** if a later paragraph begins with a quotation. Everything between
  them then stays as typed.
- **The "Re:" line can have the wrong number.** It takes someone else's if that comes first. `24 cv 1234` gives
  24, `4471 ３` gives 4471, and "what her case number is" gives 2 if the next line is "2 weeks ago".
- **Ctrl-R leaves an item's number behind,** so a bare "2." in a list shows a reader that something was held back.

### Wrong grammar
| The account | A letter |
|-|-|
| `Ms. Vale called. Her Housing Office claim number is 4471.` | "… Her you claim number is 4471." |
| `The tenant before Ms. Vale was evicted.` | "The tenant before you were evicted." |
| `Everyone but Ms. Vale has heat.` | "Everyone but you have heat." |
| `Never has Ms. Vale missed a payment.` | "Never has you missed a payment." |
| `Ms. Vale:`, and on the next line `- has no heat` | "You:", and then "- has no heat" |
| `Ms. Vale is/was a tenant.` | "You is/wa a tenant." |
| `Ms. Vale applied and very much wants a reply.` | "You applied and very much wants a reply." |
| `Ms. Vale rents a flat and the roof leaks and needs repair.` | "… and the roof leaks and need repair." |
| `Ms. Vale called. She's since moved.` | "You called. You're since moved." |
| `Ms. Vale's sure Mr. Lee lied.` | "Your sure Mr. Lee lied." |
| `Ms. Vale called. Mr. Lee left her frantic.` | "You called. Mr. Lee left your frantic." |
| `A letter marked "final" asked Ms. Vale, a veteran, to leave.` | "A letter marked "final" you asked, …" |
| `Mr. and Mrs. Vale have no heat.`, if she's listed as Mrs. Vale | "Mr. and you have no heat." |
| `Ms. Vale wrote to the Water Dept. She has no water.`, if that's the agency | "… to you She has no water." |
| `Background`, and on the next line `Ms. Vale has no heat.` | "you have no heat.", with no capital |
| `Ms. Vale has no heat.She is cold.` | "You have no heat.She is cold." |
| `Ms. vale has no heat.` | "Ms. vale has no heat.", even in her own |

Renaming can leave wrong grammar in the account too. "Ms. Jones' letter" becomes "Ms. Vale' letter", and a name
that ended in "Jr." takes the sentence's period with it. "Her Housing Office case" becomes "Her the Rent Board case",
though those letters are drafts.

### Slips with keys
- A question's choices from the tenth on have no key. Pressing 1 and 0 takes the first choice, and types a 0 into
  the account. Use the arrows and Enter.
- Ctrl-S saves without what's in an open form, such as a signature that you haven't entered, and Ctrl-Q then drops it.

## The fine points
NOTES.md has the rules that must always hold, and some smaller ones.

**Quotations** are in double, single or angled marks, or are lines that begin with `>`. One that isn't closed runs to
the account's end. If its marks can be read in two ways, the editor takes the longer one. It asks about a doubtful
end, as in `'the kids' school` or partway through a `>` line, and about a single mark that's left over. Double marks
are safest, but one between punctuation and a word opens an inner quotation, so `"No,"she said` isn't closed.

**A passage needs mending** if it isn't closed, has no proper list, or begins or ends inside a sentence. The same goes
for a `]]` that closes nothing, and for a quotation that holds a reader's mark. All three letters are then drafts, and
the mark is on yellow. An unclosed passage runs to the account's end, and one with no proper list goes to nobody. The
editor sees no sentence end in `at 5 p.m.]] Bring`, `117.b.]] Please` or `called.]] 3 people`, but a blank line always
is one. A `]]` in a `>` line is just its words, so put it on the next line.

**A number** has letters from A to Z and at least one digit, and may have a hyphen, slash or period between two of
those. One in a quotation counts, and one after `#` doesn't. Half a number is worse than none, so there's no reference
if any of these four follows it, though that also loses "4471 3 times". Any other white space ends the number.
1. A space and a digit, as in `123 45 6789`.
2. A letter or a digit before the next white space, as in `1:24-cv-01234` and `4,471`.
3. A hyphen, one line break, and a letter or a digit.
4. A space, a word in capitals, a space and a digit, as in `24 CV 1234`.

**Someone who isn't listed** puts a later pronoun in doubt, and a pronoun that means them stays as typed. The editor
knows everyday words for relatives, jobs and groups, such as "her grandma" and "the police", but not those that its
lists lack. "Grandma" can only be "she", and a group only "they". "Cook" or "bank" counts only after "the" or the
like, and "the police report" is a thing.

**"Is it a person?"** is asked about unlisted words with capitals, such as "Joan Baker", "Dayton", "Case Number" or
"Hx-20", if they'd put a "she", "he" or "they" in doubt. One answer holds for that name throughout. Months, weekdays,
words all in capitals and quoted words don't count. Nor does a name after "in", "the", "a" or "an", or one word that
begins a sentence. "Joan" and "Joan Baker" are two names.

**A longer name** brings a question. That's a title, a first name or an initial before a listed name, and any unknown
word with a capital can pass for a first name, though a month or a verb can't: "June Vale" gives "June you". No word is
dropped, so "our client Ms. Vale" can only be "our client you", "our client your" or her name.

**"You" or "your"** is asked about where "her" comes before "down", "out", "up" or the like, or before a describing
word with no thing after it, as in "left her angry". A word that the editor doesn't know is taken for a thing. "Her
back" and "her home" are the subject's own, if that fits.

**A name's 's** usually shows whose something is, but is "is" before an article or a preposition. Where the name could
be a subject, the editor asks before "very", "so" or "quite", and if no verb follows, as in "Ms. Vale's ill".

**"Yours"** follows "a" or "an", any describing words, a known word for a person, and "of". Otherwise it's "you", as in
"a photo of you" and "the landlord of you", so write "Ms. Vale's landlord". **"Your office"** is used whatever the
agency is and whatever "at" means, but its possessive is still "your", as in "at your request".

**"Whose verb?"** is asked only if some letter would change the verb. It goes by the words, so it's sometimes asked
where you'd have no doubt, and a rare verb can be taken for a noun and stay as typed. The editor asks:
- if anything but an adverb or an aside comes between a subject and its verb, as in "Ms. Vale last week was denied",
  and before it adds an "s" to a word that it doesn't know as a verb.
- after a "who" that follows an aside, unless that's only an age, as in "Ms. Vale, 82, who lives alone". After two
  asides the verb stays as typed, and so does the 's of "who's".
- about a joined verb after a word that can open another clause, such as "that", "which", "because" or a verb of
  saying: "Ms. Vale says that the roof leaks and needs repair".
- if a name may be a subject or an object, as in "This morning Ms. Vale called and wants an update". A name straight
  after a preposition is no subject, and someone who begins a new clause takes the verbs that follow.
- about a verb that's joined on across a phrase. The phrase may begin with a preposition or "as", end in "later" or
  "ago", or be "so", "so far", "no longer" or a time such as "last week". After a plain one such as "in June", the
  forms of "is", "has" and "does" agree unasked. After any other kind of phrase, the verb stays as typed.

**First pronouns have one limit.** Two edits settle a person's pronouns as they're read just then, which someone
else's first pronouns won't undo. One is removing that person. The other is changing both their name and their
pronouns in one form, while a quotation or a short name has the old name.
