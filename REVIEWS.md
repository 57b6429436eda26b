# Reviews

## 2027-01-09, at 9b438a5
I read the code, and ran about 70 drafts through `--report`. In a terminal I tried accepting, marking
names, renaming, correcting, unfolding, screens down to 1 by 1, control characters, and saving through
a link or over a changed or deleted file. 40,000 random drafts gave `--report` no panic. Large drafts
of eight shapes, up to 700 KB, each took under 0.1 s. No work was lost, but some answers were wrong.

### Bugs, worst first
Each can be seen with `--report`, apart from where keys are given.

**1. A limit in the middle of a list's lead-in is ignored.**

    2.1 The following definitions apply for purposes of this Section 2.1:
    (a) "Rate" means 2%.
    3. It pays the Rate.

- Right: "Rate" holds only in 2.1, and Section 3's use is "Out of its section". NOTES.md says that a
  limit that introduces a list limits the list, and rule 8 that it governs nothing outside. That's
  the answer when the lead-in begins with "For purposes of this Section 2.1,".
- Seen: "Rate" is general, it governs Section 3, and there's `PROBLEMS (0)`. It's the same with "The
  following terms have these meanings for purposes of this Section 2.1:" and "The following terms as
  used in this Section 2.1 have these meanings:". If an earlier section has a general "Rate", that
  one governs inside the section too, against SPEC.md, and the section's own is "Defined twice".

**2. An undefined phrase isn't listed if it begins with a word such as "Prior", "Other" or "Subject",
even in the middle of a sentence.**

    1. "Fund" means the partnership.
    2. The Fund may buy from any Prior Fund, Other Fund or Annex Fund.

- Right: all three are missing, as "Successor Fund" is in the same place. None is among the
  exceptions that NOTES.md gives.
- Seen: `PROBLEMS (0)`. "Pending Investment", "Subject Interest" and "Fee Schedule" go unlisted too,
  where "Investment", "Interest" and "Fee" are terms. Others are cut short, as in "Missing: Kind
  Distribution" for "In-Kind Distribution" and "Missing: Fault Removal" for "No-Fault Removal". "The
  Subject Company" in mid-sentence counts as "Missing: Company", so accepting that hides both
  phrases, against rule 12, and correcting it to "Issuer" gives "the Subject Issuer".

**3. An Accepted note is read as part of the draft when the paragraph on the line above is of a
certain length.** Open this, with a line ending after Section 2:

    1. "Rate" means 1%.

    2. For purposes of this Section, "Rate" means 2%.

Press Ctrl-End, Ctrl-P, Down and Ctrl-K, to accept "Unused: Rate (Section 2)". Go back to the draft by
Ctrl-T, press Enter, and type the next section where the caret is. The draft now ends:

    3. It shall give notice of each payment on the first day of each month.
    [Accepted: Unused: Rate (Section 2)]

- Right: "Problems (1, and 1 accepted)", with "Unused: Rate" listed. The ticket's cases 3 and 4 have a
  note straight below a paragraph, and it's the answer if Section 3 stops at "each payment."
- Seen: "Problems (1)". The accepted problem is back, and **"Unused: Rate", which was never accepted,
  is gone** (rule 12), since the note's word counts as a use. Renaming the general "Rate" then offers
  to rewrite the note. A note straight below a wrapped paragraph, a title or a signature line isn't
  read either. Below a definition of "Reserve" that's wrapped over two lines,
  `[Accepted: Unused: Reserve]` makes up the circle "Reserve → Reserve" (rule 3).

**4. The usual definition of "Control" gives one of its forms an empty meaning.**

    1. "Control" (including the terms "Controlling" and "Controlled") means the power to direct a Person.
    2. "Person" means anybody.
    3. It pays whoever is Controlled by it.

- Right: "Controlled" has the meaning of "Control", so a change to "Person" reaches Section 3 (rule
  5). If the wording isn't recognized, "Controlled" should at least be missing, as "Controlling" is.
- Seen: "Controlled" is in the glossary with a blank meaning, and unfolds as `Controlled ⟦⟧`. No
  problem names it, and Ctrl-R on "Person" leaves out Section 3.

**5. A middle initial ends a sentence, and cuts a meaning short.**

    1. It is managed by John Q. Smith (the "Key Person").

- Right: the meaning has the whole name, as it does for "John Smith".
- Seen: "Key Person" means "Smith", and "John Q" is missing. A circle can be lost so:
  `1. "Fee" means 2% of the Cost.` with `2. The Fee paid to John Q. Smith (the "Cost") is due yearly.`
  shows none, but shows "Fee → Cost → Fee" without the "Q."

### Gaps for the owner to decide
I tried these, and each could hurt a user. README.md or NOTES.md names them, or the rule behind them.

- **Circles that aren't shown,** with `PROBLEMS (0)`. One is `a fee (the "Fee") of 2% of the Value`
  with `"Value" means assets less the Fee`, since "of" doesn't carry a meaning on. Another runs through
  a later paragraph of the last entry in a list of definitions. A page number that's left between
  blank lines in the middle of a meaning also ends it, if the next word has a capital.
- **A circle can't be accepted,** as NOTES.md asks. An everyday later sentence, such as "No company
  that it owns is an Affiliate", makes "Affiliate" circular, so that draft's list can never be emptied.
- **Terms are lost in what looks like a statute's name.** With "Manager" and "Bad Act" defined, "a
  Manager Bad Act" is a use of neither and isn't missing, and both are called unused.
- **A section's own meaning runs on** through a bare "II." or "Article Twenty-One", and governs there.
  Below "For purposes of this definition:", the second unmarked entry is general.
- **A rename changes undefined longer phrases.** Renaming "Partner" to "Investor" gives "a Limited
  Investor" if "Limited Partner" isn't defined. It also gives "Investor(ies)" for "Party(ies)", and
  the two wrong articles that README.md names. The preview shows them all, with no warning.
- **A Names note can become a meaning.** If the draft ends with `3. "Fee" means:`, Ctrl-N on "Delaware"
  makes "Fee" mean "[Names: Delaware]".
- **Lone CR line endings are slow** as well as unread: one such draft of 700 KB took 5 s to report on.
- **Quit lets go of the only copy** unasked, if the file was deleted while the draft was unchanged.
