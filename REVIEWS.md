# Reviews

## 2027-01-09, at 9b438a5
I read the code, and ran about 70 drafts through `--report`. In a terminal I tried accepting, marking
names, renaming, correcting, unfolding, screens down to 1 by 1, control characters, and saving through
a link or over a changed or deleted file. 40,000 random drafts gave `--report` no panic. Large drafts
of eight shapes, up to 700 KB, each took under 0.1 s. No work was lost, but some answers were wrong.

### Bugs, worst first
Each can be seen with `--report`, apart from where keys are given.

**1. A limit in the middle of a list's lead-in is ignored.**

    2.1 The following definitions apply for purposes of this Section 2.1:
    (a) "Rate" means 2%.
    3. It pays the Rate.

- Right: "Rate" holds only in 2.1, and Section 3's use is "Out of its section". NOTES.md says that a
  limit that introduces a list limits the list, and rule 8 that it governs nothing outside. That's
  the answer when the lead-in begins with "For purposes of this Section 2.1,".
- Seen: "Rate" is general, it governs Section 3, and there's `PROBLEMS (0)`. It's the same with "The
  following terms have these meanings for purposes of this Section 2.1:" and "The following terms as
  used in this Section 2.1 have these meanings:". If an earlier section has a general "Rate", that
  one governs inside the section too, against SPEC.md, and the section's own is "Defined twice".

**2. An undefined phrase isn't listed if it begins with a word such as "Prior", "Other" or "Subject",
even in the middle of a sentence.**

    1. "Fund" means the partnership.
    2. The Fund may buy from any Prior Fund, Other Fund or Annex Fund.

- Right: all three are missing, as "Successor Fund" is in the same place. None is among the
  exceptions that NOTES.md gives.
- Seen: `PROBLEMS (0)`. "Pending Investment", "Subject Interest" and "Fee Schedule" go unlisted too,
  where "Investment", "Interest" and "Fee" are terms. Others are cut short, as in "Missing: Kind
  Distribution" for "In-Kind Distribution" and "Missing: Fault Removal" for "No-Fault Removal". "The
  Subject Company" in mid-sentence counts as "Missing: Company", so accepting that hides both
  phrases, against rule 12, and correcting it to "Issuer" gives "the Subject Issuer".

**3. An Accepted note is read as part of the draft when the paragraph on the line above is of a
certain length.** Open this, with a line ending after Section 2:

    1. "Rate" means 1%.

    2. For purposes of this Section, "Rate" means 2%.

Press Ctrl-End, Ctrl-P, Down and Ctrl-K, to accept "Unused: Rate (Section 2)". Go back to the draft by
Ctrl-T, press Enter, and type the next section where the caret is. The draft now ends:

    3. It shall give notice of each payment on the first day of each month.
    [Accepted: Unused: Rate (Section 2)]

- Right: "Problems (1, and 1 accepted)", with "Unused: Rate" listed. The ticket's cases 3 and 4 have a
  note straight below a paragraph, and it's the answer if Section 3 stops at "each payment."
- Seen: "Problems (1)". The accepted problem is back, and **"Unused: Rate", which was never accepted,
  is gone** (rule 12), since the note's word counts as a use. Renaming the general "Rate" then offers
  to rewrite the note. A note straight below a wrapped paragraph, a title or a signature line isn't
  read either. Below a definition of "Reserve" that's wrapped over two lines,
  `[Accepted: Unused: Reserve]` makes up the circle "Reserve → Reserve" (rule 3).

**4. The usual definition of "Control" gives one of its forms an empty meaning.**

    1. "Control" (including the terms "Controlling" and "Controlled") means the power to direct a Person.
    2. "Person" means anybody.
    3. It pays whoever is Controlled by it.

- Right: "Controlled" has the meaning of "Control", so a change to "Person" reaches Section 3 (rule
  5). If the wording isn't recognized, "Controlled" should at least be missing, as "Controlling" is.
- Seen: "Controlled" is in the glossary with a blank meaning, and unfolds as `Controlled ⟦⟧`. No
  problem names it, and Ctrl-R on "Person" leaves out Section 3.

**5. A middle initial ends a sentence, and cuts a meaning short.**

    1. It is managed by John Q. Smith (the "Key Person").

- Right: the meaning has the whole name, as it does for "John Smith".
- Seen: "Key Person" means "Smith", and "John Q" is missing. A circle can be lost so:
  `1. "Fee" means 2% of the Cost.` with `2. The Fee paid to John Q. Smith (the "Cost") is due yearly.`
  shows none, but shows "Fee → Cost → Fee" without the "Q."

### Gaps for the owner to decide
I tried these, and each could hurt a user. README.md or NOTES.md names them, or the rule behind them.

- **Circles that aren't shown,** with `PROBLEMS (0)`. One is `a fee (the "Fee") of 2% of the Value`
  with `"Value" means assets less the Fee`, since "of" doesn't carry a meaning on. Another runs through
  a later paragraph of the last entry in a list of definitions. A page number that's left between
  blank lines in the middle of a meaning also ends it, if the next word has a capital.
- **A circle can't be accepted,** as NOTES.md asks. An everyday later sentence, such as "No company
  that it owns is an Affiliate", makes "Affiliate" circular, so that draft's list can never be emptied.
- **Terms are lost in what looks like a statute's name.** With "Manager" and "Bad Act" defined, "a
  Manager Bad Act" is a use of neither and isn't missing, and both are called unused.
- **A section's own meaning runs on** through a bare "II." or "Article Twenty-One", and governs there.
  Below "For purposes of this definition:", the second unmarked entry is general.
- **A rename changes undefined longer phrases.** Renaming "Partner" to "Investor" gives "a Limited
  Investor" if "Limited Partner" isn't defined. It also gives "Investor(ies)" for "Party(ies)", and
  the two wrong articles that README.md names. The preview shows them all, with no warning.
- **A Names note can become a meaning.** If the draft ends with `3. "Fee" means:`, Ctrl-N on "Delaware"
  makes "Fee" mean "[Names: Delaware]".
- **Lone CR line endings are slow** as well as unread: one such draft of 700 KB took 5 s to report on.
- **Quit lets go of the only copy** unasked, if the file was deleted while the draft was unchanged.

## 2027-01-09, a second review, at 0b54e8b
The code is the same as above, so those findings stand, and aren't repeated. I ran about 70 more
drafts through `--report`, with one definition inside another, limits to two places, and text that
looks like a heading. In a terminal I tried Find, undo, marking names, Save as, Open, keys typed ahead
and recovery after a hang-up. I also ran 250 sessions of 400 random edits, pastes, renames and
resizes. None panicked, and undoing everything always gave back the file's bytes. Large drafts of
twelve more shapes, up to 550 KB, each took under a second. No work was lost.

### Bugs, worst first
Each can be seen with `--report`, apart from where keys are given.

**1. A definition inside another's sentence cuts the outer one short, so a circle is lost or made up.**

    1. "Fee" means 2% of the Cost, where "Cost" means the price paid. It is reduced by the Rebate.
    2. "Rebate" means half of the Fee.
    3. It pays the Fee.

- Right: the circle "Fee → Rebate → Fee" (rule 3), and "Rebate" reaches all three sections (rule 5).
  NOTES.md says that a definition that opens a paragraph has the whole paragraph. The circle is shown
  if "Cost" is defined in a sentence of its own there, as `For this purpose "Cost" means…`.
- Seen: `PROBLEMS (0)`. The second sentence is in neither meaning, and Ctrl-R on "Rebate" lists only
  Section 1.

The inner meaning also runs past its closing bracket:

    1. "Fee" means 2% of the Cost (where "Cost" means the price paid) less the Rebate.
    2. "Rebate" means half of the Cost.

- Right: no circle, since "Cost" is just the price paid.
- Seen: "Fee" means `2% of the Cost (`, "Cost" means `the price paid) less the Rebate.`, and the
  circle "Cost → Rebate → Cost" is listed, which can't be accepted.

**2. A date, an address or a reference at the start of a line begins a section,** and the section
that it's in loses its own definitions from there on.

    1. "Rate" means 1%.

    2. For purposes of this Section, "Rate" means 2%. It pays the Rate on:

    30 June 2027
    31 December 2027

    After that it pays half the Rate.

- Right: the last "Rate" is in Section 2, and is 2% (rules 2, 7 and 8).
- Seen: `PROBLEMS (0)`. It unfolds as `Rate ⟦1%⟧`, and the top line says "Section 31".

Each of these does the same:
- The address "65 Broadway" or "10 Hudson Yards" in place of the dates. NOTES.md says that a street
  address begins no section, and "65 Water Street" doesn't.
- A wrapped line that ends `may elect under Code`, with `Section 754. It then pays…` below it. NOTES.md
  says that only the next number begins a section in mid-sentence. Wrapped a word sooner, it's right.
- The paragraph `Schedule 1 (Payments) lists the days for paying the Rate.` Later sections are then
  cited as "Schedule 1, Section 3". Likewise "Exhibit B, Section 2" follows a list of exhibits in
  Section 1 that ends with the line `Exhibit B - Fees`.

**3. A limit to "this Section and Section 3" is taken for the first alone, with no warning.**

    1. "Rate" means 1%.
    2. For purposes of this Section and Section 3, "Rate" means 2%. It pays the Rate.
    3. It pays the Rate.

- Right: NOTES.md says that a limit to several sections is a problem. "This Section 2 and Section 3"
  does give "Unknown section: Rate".
- Seen: `PROBLEMS (0)`, the glossary says "for Section 2 only", and Section 3 unfolds as `Rate ⟦1%⟧`.
  "Section 3 and this Section" holds only in Section 3, also with no problem. `In this Agreement and
  in Schedule 1, "Rate" means…` holds only in the Schedule.

**4. A wrapped line of capitalized words is taken for a caption, and splits a term.**

    1. "Limited Partner" means an investor.

    2. "Partner" means a member.

    3. The Manager, the Administrator, the Custodian and the Limited
    Partners shall meet once a year.

    4. Each Limited Partner is a Partner.

- Right: Section 3 uses "Limited Partner" (rule 1), and "Manager", "Administrator" and "Custodian" are
  missing. That's the answer when Section 3 is on one line.
- Seen: `PROBLEMS (0)`, and Section 3 uses "Partner". Renaming "Limited Partner" to "Investor" changes
  Sections 1 and 4, and leaves "Limited Partners" in Section 3, still with no problem listed.

**5. A limit that leads into its list with a comma or a short dash doesn't limit the list.**

    1. For purposes of this Section,
    (a) "Cap" means 3%; and
    (b) "Rate" means 2%.
    2. It pays the Rate up to the Cap.

- Right: both hold only in Section 1, and are out of their section in Section 2 (rule 8). NOTES.md
  says that a limit that introduces a list limits the list.
- Seen: both are general, with `PROBLEMS (0)`. Below `In this Section –` or `In this Section -`, only
  the first of two unmarked entries is limited, though both are after "—". On one line, `For purposes
  of this Section: "Rate" means 2%. "Cap" means 5%.` limits only "Rate", and `For purposes of this
  Section, the following definitions apply. "Rate" means 2%.` limits nothing.

**6. An undefined term that's a whole item isn't listed as missing.**

    1. "Expenses" means:
    (a) Organizational Costs;
    (b) Placement Fees;
    (c) Broken Deal Costs.
    2. It pays the Expenses.

- Right: all three are missing. They're part of a meaning, and not headings or passages in capitals.
- Seen: `PROBLEMS (0)`. With "; and" after (b), "Placement Fees" alone is listed.

**7. A name in brackets after "etc.", "et seq." or "Jr." has a blank meaning.** This is like bug 5 of
the first review, but needs no initial, and loses all of the meaning.

    1. "Fee" means 2% of the Costs.
    2. It pays the Fee, taxes, rent, etc. (the "Costs").

- Right: "Costs" has the words before its brackets, and "Fee → Costs → Fee" is shown, as it is without
  the "etc."
- Seen: a blank meaning in the glossary, and `PROBLEMS (0)`. The meaning is blank too in `6 Del. C.
  § 17-101 et seq. (the "Act")` and `John Smith, Jr. (the "Key Person")`.

### Gaps for the owner to decide
I tried these, and each could hurt a user. None plainly breaks a rule.

- **Wordings that aren't read, with no warning.** `"Rate" shall, for purposes of this Section, mean
  2%` defines nothing, so a general "Rate" governs there. `"Rate" means 2% for purposes of Section 2
  only` and `(the "Rate", for purposes of this Section only)` are general.
- **More circles that aren't shown.** With `"Expenses" means costs. The term "Expenses" includes the
  Fee.` and a "Fee" that uses "Expenses", there's only "Defined twice", which can be accepted. An index
  entry that goes on "as adjusted by the Rebate" doesn't lean on "Rebate".
- **Parties that are numbered "1." and "2."** above Section 1 count as sections. "For purposes of
  Section 2", written in Section 1, then means the second party, and not the real Section 2.
- **Find misses a phrase that's wrapped** over two lines, and says "That isn't in the draft."
- **Save as doesn't keep a draft private.** The copy of a file with mode 600 had mode 644. Save keeps
  the mode, but leaves a hard link to the file with the old text.
- **Typing at the very start of a file with a byte-order mark** goes before the mark, which is then
  saved in the middle of the text.
