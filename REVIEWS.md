# Reviews

## 2027-01-09, at 6096767
I ran the built program on a terminal with about 230 accounts, and read the saved letters. They tried
references, passages, quotations, lists, headings and people who aren't listed. I also renamed and removed
people, changed their pronouns, edited earlier text, and used undo and Ctrl-R.

These held up: a second window, also through a link; a case.json that's empty or cut short; a letter edited
by hand; a folder moved while open; Ctrl-C and a closed terminal. A case.json or a letter that links out of
the folder is refused at opening. Accounts of 200 to 540 KB took at most 0.15 s a key. The slowest was a
ledger of 3,000 rows with no sentence end, at 0.7 s a key.

Unless it says otherwise, the constituent is Ms. Vale (she), the agency is the Housing Office (it), the
legislator is Senator Ortiz (she), and Mr. Lee (he) is listed too. ⏎ is a line break, and the rules are those
of NOTES.md. **A wrong letter below had no question and no DRAFT line, unless one is mentioned.**

### Bugs, worst first
1. **Someone else's "she" or "they" becomes "you".** Each pronoun here may mean someone who isn't listed, so
   the editor should ask, by rules 5 and 6. It does ask after "her daughter" or "the dentist".

   | Account | The constituent's letter |
   |-|-|
   | `Ms. Vale cares for her grandma. She has dementia.` | "You care for your grandma. You have dementia." |
   | `Ms. Vale wrote to the mayor. She has not replied.` | "You wrote to the mayor. You have not replied." |
   | `Sam Reed called the police. They were rude.` | "You called the police. You were rude." |

   In the last, the constituent is Sam Reed (they). "Mum", "toddler", "fiancée", "principal" and "surgeon"
   go as the first two do, and "the bank", "the IRS", "the gas company" and "mice" as the last.

2. **Changing someone's pronouns gives them another person's words.** The constituent is Sam Reed (she).
   - Type `Sam Reed called Mr. Lee. She said he would come.` Sam's letter rightly has "You said he would
     come." Now change Sam to `he` by Ctrl-P. That letter should stay as it was, or the editor should ask, by
     rule 5. It has "You said you would come." The agency's has "He said he would come."
   - Type `Sam Reed met Senator Ortiz and she left.`, and change Sam to `they` before answering who "she"
     is. The question should stay, by rule 6, since "she" was typed while it fitted both. It's gone, and the
     senator's letter has "Sam Reed met you and you left."

3. **A save destroys a case.json that was replaced while the editor was open.** Open and save a case of
   `Ms. Vale called.` In a copy of the folder, add ` [[nobody: Check her rent.]]` and save. Copy those files
   over the open folder, as a sync or a restore would. In the first window, type ` Hi.` and press Ctrl-Q. By
   rule 7 the other saved case should be kept, or the save refused. It says "Saved three letters.", and the
   note is in no file of that folder. If the letters differ too, they get copies, but case.json doesn't.

4. **The agency's name becomes "you" where it describes a noun.** The agency's letter should have "your", or
   the editor should ask, as it does for "The Housing Office case number is 4471."

   | Account | The agency's letter |
   |-|-|
   | `The Housing Office file number is 88.` | "You file number is 88." |
   | `Ms. Vale has no heat. Her Housing Office claim number is 4471.` | "… Her you claim number is 4471." |
   | `Ms. Vale called the Housing Office help line.` | "Ms. Vale called you help line." |
   | `Ms. Vale read the Housing Office report.` | "Ms. Vale read you report." |

   So it goes with "phone number", "review" and "call".

5. **After a change of pronouns, editing beside an earlier "her" garbles it.** The letters should follow the
   account as it now reads, as they do when no pronouns were changed.
   - Type `Ms. Vale called. I thanked her`, change her to `they`, and type ` son.` She gets "I thanked you
     son.", and the agency "I thanked them son." They should have "your son" and "their son".
   - Type `Ms. Vale called. I thanked her son`, change her to `she/they`, and replace ` son` with a period.
     She gets "I thanked your."

6. **A reference's number brings a question or a draft,** against the ticket and rule 17. Each of these
   should give finished letters, as it does with `HX-20`, `88-A` or `117-b` for its number.
   - `Ms. Vale has claim number Hx-20. She is upset.` asks "Is “Hx-20” a person?"
   - `Ms. Vale has case number 88.A. Please call her.` asks "Is “Please” a person?"
   - `[[agency: Ms. Vale has case number 117.b.]] Please call Ms. Vale.` makes all three letters "DRAFT: a
     passage needs mending", though the passage is a whole sentence. The ticket's own number ends this way.

7. **"You" loses its capital after a heading.** `Claim number: 4471⏎Ms. Vale has no heat.` should give her
   "You have no heat." on its second line. That line is "you have no heat." The same happens after
   `Background⏎`, and in `a) Ms. Vale called.`

8. **Some verbs and pronouns are missed or mangled.** By rules 5 and 6, each should agree or be asked about.

   | Account | The constituent's letter |
   |-|-|
   | `Ms. Vale:⏎- has no heat⏎- is 82` | "You:⏎- has no heat⏎- is 82" |
   | `Ms. Vale has no heat.She is cold.` | "You have no heat.She is cold." |
   | `Never has Ms. Vale missed a payment.` | "Never has you missed a payment." |
   | `Ms. Vale is/was a tenant.` | "You is/wa a tenant." |

9. **Renaming the agency adds a stray "the" to the account.** In `Her Housing Office case is open.`, after a
   sentence about Ms. Vale, rename it to `the Rent Board`. That should give "Her Rent Board case". The account
   and the letters have "Her the Rent Board case". The letters are drafts, with one question.

### Known gaps that could hurt, for the owner to decide
README.md or NOTES.md names each of these, or it follows from the ticket. I saw each one happen.
- **Half a number gets into the "Re:" line.** The court number `1:24-cv-01234` gives "case number 1",
  `24 CV 1234` gives 24, and `2026–004471` with an en dash gives 2026. `4471-⏎22` gives 4471, and an unseen
  soft hyphen inside `4471` cuts it too. Should these be no reference, as `123 45 6789` is?
- **Something else passes for the number.** `Ms. Vale asked what her case number is⏎2 weeks ago.` gives "case
  number 2", and a numbered list after "claim number:" gives 1. Someone else's number, if it comes first, is
  put beside the constituent's name. `claim number is #4471` gives no reference.
- **A private note can get out.** In `[[nobody: See 5.703[d[2]]. She lies about her income.]]` the first `]]`
  ends the note, so her draft has "You lie about your income." With single brackets, `[nobody: She lies.]`
  reaches everyone in a finished letter.
- **A name from a private note gets out.** `Ms. Vale called. [[nobody: Mr. Lee hit her.]] He has a key.`
  tells all three "Mr. Lee has a key.", with no question.
- **Quoted words change** in `Ms. Vale called. Mr. Lee said 'cause she lies' to me.`, which gives "'cause you
  lie'". So they do between backticks, or between full-width marks (＂), which README.md doesn't mention.
- **A finished letter can say the wrong thing.** `Anna lives with Ms. Vale. She is five.` gives "You are five."
  `[[agency: Mrs. Fox called.]] She is upset.` leaves the others just "She is upset."
- **Or it can have bad grammar:** "Your sure Mr. Lee lied", "the roof leaks and need repair", and "You applied
  and very much wants a reply".
- **Capitals in a reference bring a draft.** `Ms. Vale has no heat. Case Number: 4471. She is cold.` asks
  whether "Case Number" is a person. This is the open question in NOTES.md.

## 2027-01-09, a second review, at d511f5d
The code is the same as above, so those nine bugs stand and aren't repeated. I ran the built program on a
terminal with about 350 accounts, and read the saved letters. I looked at other kinds of people: couples,
relatives with one name, names with a period or an apostrophe, and people with no pronouns. I also tried the
pronouns field, renaming, editing after an answer, everyday uses of "her", and odd pasted characters.

These held up:
- 320 sessions of 500 random keys, pastes and resizes, down to a window of one cell. None crashed, and each
  case gave the same letters when it was opened again.
- A letter that isn't UTF-8, a deleted case.json, and a save that fails and is then tried again. If one letter
  links to another, the save is refused with a warning.
- Tabs and control characters on the screen, no-break spaces in a name, and a line of 320 KB.
- In an account of 535 KB, renaming someone or changing their pronouns took about 5 s, and each key after
  that about 0.6 s. At 32 KB each took at most half a second.

The people, ⏎ and the rules are as above. **A wrong letter below had no question and no DRAFT line, unless
one is mentioned.**

### Bugs, worst first
1. **"Her" becomes "your" in everyday sentences.** Each of these follows `Ms. Vale called.` or the like. Her
   letter should have "you", or the editor should ask, by rules 5 and 6.

   | Account | The constituent's letter |
   |-|-|
   | `The Housing Office turned her down.` | "The Housing Office turned your down." |
   | `Mr. Lee locked her out.` | "Mr. Lee locked your out." |
   | `I signed her up for help.` | "I signed your up for help." |
   | `I met her prior to the hearing.` | "I met your prior to the hearing." |
   | `The letter left her angry.` | "The letter left your angry." |

   So it goes with "cut her off", "told her all about it", "saw her right away", "helped her very much", "took
   her months" and "wish her well". If she's changed to `they`, the other letters get "turned their down".

2. **Renaming someone overwrites another's name, and drops the open question about it.** A name that's still
   in question should stay as typed, by rule 6. It does stay if the question was answered "None of these".
   - `The Housing Office sent Ms. Vale to the Dayton Housing Office.` has a question about the second office.
     Rename the agency to `the Salem Housing Office`. The account becomes "The Salem Housing Office sent
     Ms. Vale to the Salem Housing Office.", and the agency gets "You sent Ms. Vale to you." Undo brings
     "Dayton" back, but nothing says that it went.
   - The constituent is John Smith (he), in `John Smith has no heat. Mrs. John Smith is ill.` Correct his name
     to `Jon Smith`. The "Mrs." is erased, and he gets "You have no heat. You are ill."

3. **Renaming someone who is named in a quotation hands their pronoun to a reader.** List Ms. Fox (she), and
   type `Ms. Vale called.⏎⏎Mr. Lee said, "Ms. Fox lies." She denies it.` Ms. Vale's letter rightly has "She
   denies it." Correct the name to `Ms. Foxe`. That should stay, or the editor should ask, by rule 5. Ms. Vale
   now gets "You deny it."

4. **"She'd" for "she had" becomes "would", which changes the facts.** Type `Ms. Vale told Senator Ortiz that
   she'd run out of oil.`, and answer that "she" is Ms. Vale. The agency gets "that Ms. Vale would run out of
   oil." It may as well be "had run out", so the editor should ask, by rule 6. "She'd quit" goes the same way.
   With no question at all, `Ms. Vale called. [[nobody: Ms. Vale cried.]] She'd run out of oil.` tells the
   agency and the legislator "Ms. Vale would run out of oil."

5. **Two sets of pronouns, stated in five words, are taken for one new set.** Give Ms. Vale
   `she/her/they/them/theirs`, and type `Ms. Vale sent her form.` The form should read that as `she/they`, or
   refuse it. The agency and the legislator get "Ms. Vale sent they form." With `she/her/hers/they/them` they
   get "sent hers form". `she/her/they/them` and `she/her/hers/they/them/theirs` give "her form".

6. **Someone else's verb is changed to suit the reader.** Each verb should stay, or be asked about, by rule 8.

   | Account | The constituent's letter |
   |-|-|
   | `The tenant before Ms. Vale was evicted.` | "The tenant before you were evicted." |
   | `Mr. Lee rather than Ms. Vale owes the money.` | "Mr. Lee rather than you owe the money." |
   | `Her son, not Ms. Vale, is the owner.` | "Your son, not you, are the owner." |
   | `Everyone but Ms. Vale has heat.` | "Everyone but you have heat." |
   | `Anyone who knows Ms. Vale is impressed.` | "Anyone who knows you are impressed." |
   | `Which office has Ms. Vale on its list?` | "Which office have you on its list?" |

   Words trade places wrongly too. `A letter marked "final" asked Ms. Vale, a veteran, to leave.` gives
   `A letter marked "final" you asked, a veteran, to leave.`

7. **A name that ends in a period takes the sentence's period with it.** The agency is `the Water Dept.`, in
   `Ms. Vale wrote to the Water Dept. She has no water.` It should get "wrote to you. She has no water.", and
   gets "wrote to you She has no water." So it goes with `Acme Housing Inc.`, and a constituent who is
   `John Smith Jr.` gets "I spoke to you You have no heat." Renaming him to `John Smith` takes that period out
   of the account.

8. **"They" is never asked about for someone with no stated pronouns.** The constituent is Kai Moss, with none.
   `Kai Moss has no heat. They are cold.` gives Kai "You have no heat. They are cold.", and the others keep
   "They", against rule 3. `Kai Moss hurt themself.` gives "You hurt themself." NOTES.md says that the editor
   asks here, and it does for "he" and "her".

9. **Part of a longer name or an address becomes "you".** Each should stay as typed, or be asked about.

   | Account | The constituent's letter |
   |-|-|
   | `Mr. and Mrs. Vale have no heat.`, for Mrs. Vale | "Mr. and you have no heat." |
   | `John Smith, Jr. is ill.`, for John Smith | "You, Jr. is ill." |
   | `Ms. Vale rents from Mr. Her.` | "You rent from Mr. You." |
   | `Ms. Vale called. Her Honor denied the motion.` | "You called. Your Honor denied the motion." |
   | `Ms. Vale applied at https://example.org/apply?name=her&step=2 today.` | "…?name=you&step=2 today." |

10. **Renaming leaves the wrong possessive.** Rename `Ms. Jones` to `Ms. Vale` in `I read Ms. Jones' letter.`
    The agency should get "Ms. Vale's letter", and gets "Ms. Vale' letter". Renaming `Ms. Vale` to `the Vales`,
    with the box ticked, gives "The Vales's son".

11. **"She's" for "she has" becomes "you're".** After `Ms. Vale called.`, `She's since moved.` and `She's long
    been ill.` give "You're since moved." and "You're long been ill." They should have "You've", or a question.

12. **A choice's number can pick another choice, and type into the account.** List a fifth person, and press
    Ctrl-F on "her" in `Ms. Vale called. I thanked her.` There are 11 choices, and the help says "press its
    number". Pressing 1 and 0 takes the first, and the account and the letters then have "I thanked her0."

### Known gaps that could hurt, for the owner to decide
These are in addition to those above. I saw each one happen.
- **An answer outlives the sentence that it was about.** In `Ms. Vale met Senator Ortiz. She left.`, answer
  Ms. Vale, and then replace her name with `Mr. Lee`. She's still told "You left." Say that `Ms. Vale's ill.`
  has "is", and change it to `Ms. Vale's son is ill.`, and she gets "You're son is ill." Should such an edit
  bring the question back?
- **A forgotten closing mark may bring no draft.** In `Mr. Lee said, "I will fix it.⏎⏎Ms. Vale has no heat, and
  she is ill.⏎⏎"Not my problem," he said.` all three paragraphs pass for one quotation, so her own letter has
  "Ms. Vale has no heat". In `Mr. Lee said, "Ms. Vale lies. The hole is 6" wide and she made it.` the inch mark
  closes it, and his words become "you made it".
- **A slip in a name's capitals** leaves `Ms. vale has no heat. She is cold.` as typed in her finished letter.
- **An agency that's named like its benefit.** If it's `Social Security`, then `Ms. Vale applied for Social
  Security.` gives it "Ms. Vale applied for you."
- **Ctrl-R leaves an item's number behind.** Keep the second item of a numbered list from the constituent, and
  her letter has "1. You called.⏎2.⏎3. You left.", which shows her that something was held back.
- **Ctrl-S saves without what's in an open form.** With a signature typed but not yet entered, the letters are
  saved unsigned, and Ctrl-Q then drops it with no warning.
