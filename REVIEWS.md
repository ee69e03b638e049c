# Reviews

## 2027-01-09, at 6096767
I ran the built program on a terminal with about 230 accounts, and read the saved letters. They tried
references, passages, quotations, lists, headings and people who aren't listed. I also renamed and removed
people, changed their pronouns, edited earlier text, and used undo and Ctrl-R.

These held up: a second window, also through a link; a case.json that's empty or cut short; a letter edited
by hand; a folder moved while open; Ctrl-C and a closed terminal. A case.json or a letter that links out of
the folder is refused at opening. Accounts of 200 to 540 KB took at most 0.15 s a key. The slowest was a
ledger of 3,000 rows with no sentence end, at 0.7 s a key.

Unless it says otherwise, the constituent is Ms. Vale (she), the agency is the Housing Office (it), the
legislator is Senator Ortiz (she), and Mr. Lee (he) is listed too. ⏎ is a line break, and the rules are those
of NOTES.md. **A wrong letter below had no question and no DRAFT line, unless one is mentioned.**

### Bugs, worst first
1. **Someone else's "she" or "they" becomes "you".** Each pronoun here may mean someone who isn't listed, so
   the editor should ask, by rules 5 and 6. It does ask after "her daughter" or "the dentist".

   | Account | The constituent's letter |
   |-|-|
   | `Ms. Vale cares for her grandma. She has dementia.` | "You care for your grandma. You have dementia." |
   | `Ms. Vale wrote to the mayor. She has not replied.` | "You wrote to the mayor. You have not replied." |
   | `Sam Reed called the police. They were rude.` | "You called the police. You were rude." |

   In the last, the constituent is Sam Reed (they). "Mum", "toddler", "fiancée", "principal" and "surgeon"
   go as the first two do, and "the bank", "the IRS", "the gas company" and "mice" as the last.

2. **Changing someone's pronouns gives them another person's words.** The constituent is Sam Reed (she).
   - Type `Sam Reed called Mr. Lee. She said he would come.` Sam's letter rightly has "You said he would
     come." Now change Sam to `he` by Ctrl-P. That letter should stay as it was, or the editor should ask, by
     rule 5. It has "You said you would come." The agency's has "He said he would come."
   - Type `Sam Reed met Senator Ortiz and she left.`, and change Sam to `they` before answering who "she"
     is. The question should stay, by rule 6, since "she" was typed while it fitted both. It's gone, and the
     senator's letter has "Sam Reed met you and you left."

3. **A save destroys a case.json that was replaced while the editor was open.** Open and save a case of
   `Ms. Vale called.` In a copy of the folder, add ` [[nobody: Check her rent.]]` and save. Copy those files
   over the open folder, as a sync or a restore would. In the first window, type ` Hi.` and press Ctrl-Q. By
   rule 7 the other saved case should be kept, or the save refused. It says "Saved three letters.", and the
   note is in no file of that folder. If the letters differ too, they get copies, but case.json doesn't.

4. **The agency's name becomes "you" where it describes a noun.** The agency's letter should have "your", or
   the editor should ask, as it does for "The Housing Office case number is 4471."

   | Account | The agency's letter |
   |-|-|
   | `The Housing Office file number is 88.` | "You file number is 88." |
   | `Ms. Vale has no heat. Her Housing Office claim number is 4471.` | "… Her you claim number is 4471." |
   | `Ms. Vale called the Housing Office help line.` | "Ms. Vale called you help line." |
   | `Ms. Vale read the Housing Office report.` | "Ms. Vale read you report." |

   So it goes with "phone number", "review" and "call".

5. **After a change of pronouns, editing beside an earlier "her" garbles it.** The letters should follow the
   account as it now reads, as they do when no pronouns were changed.
   - Type `Ms. Vale called. I thanked her`, change her to `they`, and type ` son.` She gets "I thanked you
     son.", and the agency "I thanked them son." They should have "your son" and "their son".
   - Type `Ms. Vale called. I thanked her son`, change her to `she/they`, and replace ` son` with a period.
     She gets "I thanked your."

6. **A reference's number brings a question or a draft,** against the ticket and rule 17. Each of these
   should give finished letters, as it does with `HX-20`, `88-A` or `117-b` for its number.
   - `Ms. Vale has claim number Hx-20. She is upset.` asks "Is “Hx-20” a person?"
   - `Ms. Vale has case number 88.A. Please call her.` asks "Is “Please” a person?"
   - `[[agency: Ms. Vale has case number 117.b.]] Please call Ms. Vale.` makes all three letters "DRAFT: a
     passage needs mending", though the passage is a whole sentence. The ticket's own number ends this way.

7. **"You" loses its capital after a heading.** `Claim number: 4471⏎Ms. Vale has no heat.` should give her
   "You have no heat." on its second line. That line is "you have no heat." The same happens after
   `Background⏎`, and in `a) Ms. Vale called.`

8. **Some verbs and pronouns are missed or mangled.** By rules 5 and 6, each should agree or be asked about.

   | Account | The constituent's letter |
   |-|-|
   | `Ms. Vale:⏎- has no heat⏎- is 82` | "You:⏎- has no heat⏎- is 82" |
   | `Ms. Vale has no heat.She is cold.` | "You have no heat.She is cold." |
   | `Never has Ms. Vale missed a payment.` | "Never has you missed a payment." |
   | `Ms. Vale is/was a tenant.` | "You is/wa a tenant." |

9. **Renaming the agency adds a stray "the" to the account.** In `Her Housing Office case is open.`, after a
   sentence about Ms. Vale, rename it to `the Rent Board`. That should give "Her Rent Board case". The account
   and the letters have "Her the Rent Board case". The letters are drafts, with one question.

### Known gaps that could hurt, for the owner to decide
README.md or NOTES.md names each of these, or it follows from the ticket. I saw each one happen.
- **Half a number gets into the "Re:" line.** The court number `1:24-cv-01234` gives "case number 1",
  `24 CV 1234` gives 24, and `2026–004471` with an en dash gives 2026. `4471-⏎22` gives 4471, and an unseen
  soft hyphen inside `4471` cuts it too. Should these be no reference, as `123 45 6789` is?
- **Something else passes for the number.** `Ms. Vale asked what her case number is⏎2 weeks ago.` gives "case
  number 2", and a numbered list after "claim number:" gives 1. Someone else's number, if it comes first, is
  put beside the constituent's name. `claim number is #4471` gives no reference.
- **A private note can get out.** In `[[nobody: See 5.703[d[2]]. She lies about her income.]]` the first `]]`
  ends the note, so her draft has "You lie about your income." With single brackets, `[nobody: She lies.]`
  reaches everyone in a finished letter.
- **A name from a private note gets out.** `Ms. Vale called. [[nobody: Mr. Lee hit her.]] He has a key.`
  tells all three "Mr. Lee has a key.", with no question.
- **Quoted words change** in `Ms. Vale called. Mr. Lee said 'cause she lies' to me.`, which gives "'cause you
  lie'". So they do between backticks, or between full-width marks (＂), which README.md doesn't mention.
- **A finished letter can say the wrong thing.** `Anna lives with Ms. Vale. She is five.` gives "You are five."
  `[[agency: Mrs. Fox called.]] She is upset.` leaves the others just "She is upset."
- **Or it can have bad grammar:** "Your sure Mr. Lee lied", "the roof leaks and need repair", and "You applied
  and very much wants a reply".
- **Capitals in a reference bring a draft.** `Ms. Vale has no heat. Case Number: 4471. She is cold.` asks
  whether "Case Number" is a person. This is the open question in NOTES.md.
