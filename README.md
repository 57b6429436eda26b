# Defined Terms Desk

Defined Terms Desk is a terminal editor for lawyers who draft fund documents and other contracts in
plain text. Such a draft gives special meanings to phrases such as "Business Day", and those
definitions lean on one another. The editor finds them as you type, along with their plurals and any
that are limited to one section or item.

You can unfold a term to read its whole meaning in place, list every clause that a change to its
definition would reach, and rename it throughout the draft. The editor also keeps a glossary, and a
list of problems such as missing, unused and circular terms.

## Try it
Build the program, and open the sample draft. The screens here are from a terminal of 80 columns by
24 rows.

    stet build
    tmp/main examples/harbor-fund.txt

**Unfold a term.** Press Ctrl-F, type `Management Fee to` and press Enter. The caret is now on the
term in Section 3.1. Press Ctrl-U to see its meaning, and again to see the meanings inside that:

    3.1 The Fund shall pay the Management Fee ⟦1.5% a year of the Net Asset Value
    ⟦the Asset Value less the Liabilities, on the latest Valuation Date⟧⟧ to the
    General Partner on each Valuation Date.

That's only for reading, and the draft hasn't changed. Press Esc to fold it again.

**See its reach.** Press Ctrl-R. A list opens with each clause that a change to the definition would
reach, and the arrow keys move through it:

    ╭ Management Fee reaches 5 clauses ────────────────────────────────────────────╮
    │Section 1.1, in “Liabilities”                                                 │
    ││ …Fund, including any accrued Management Fee.                                │
    │Section 1.1, in “Management Fee”                                              │
    │  …means 1.5% a year of the Net Asset Value.                                  │
    │  Through Net Asset Value → Liabilities → Management Fee                      │

**Print the report.** Press Ctrl-Q to quit, and then run this:

    tmp/main --report examples/harbor-fund.txt

It prints the glossary, which begins like this:

    GLOSSARY (14)

    Asset Value
        the fair value of all that the Fund owns.
        Defined in Section 1.1. 1 use.

It ends with the problems that the sample has left for you to settle:

    PROBLEMS (6)

    Circular: Liabilities
        Liabilities → Management Fee → Net Asset Value → Liabilities

    Missing: New York
        Not defined, but used 2 times, first in Section 1.1.

    Missing: Default Rate
        Not defined, but used in Section 2.2.

    Missing: London
        Not defined, but used in Section 4.1.

    Out of its section: Notice Period (Section 4)
        Not defined elsewhere, but used in Section 3.2.

    Unused: Side Letter
        Defined in Section 1.1, but never used.

To work on a draft of your own, give its name in place of the sample's, or run `tmp/main` alone to
begin a new one. Before you rely on an answer, read [Limits](#limits), which lists the ways that a
draft is known to be misread.

## Keys
| Key | What it does |
|-|-|
| Ctrl-U, Ctrl-B | Unfolds the term at the caret one more level, or folds one back. Esc folds them all |
| Ctrl-D | Goes to the term's definition |
| Ctrl-R | Lists the clauses reached by the term at the caret, or by the definition that it's in |
| Ctrl-E | Renames that definition, or the one chosen in the glossary. On a missing term, corrects it to a defined one |
| Ctrl-G, Ctrl-P | Shows the glossary, or the problems. Enter goes to an entry, and Esc closes the list |
| Ctrl-T | Switches between the draft and the list, which keeps up as you edit |
| Ctrl-N | Marks a missing term as a name, by listing it in a `[Names: …]` note in the draft |
| Ctrl-K | Accepts the problem that's chosen in the list, by adding its heading to an `[Accepted: …]` note in the draft |
| Ctrl-F, Ctrl-Z, Ctrl-Y | Find, undo and redo |
| Ctrl-S, Ctrl-W, Ctrl-O, Ctrl-Q | Save, save as, open and quit |
| F1 | Help |

Each edit reads the whole draft again, which takes about 50 ms at 300 pages.

## What's proved
Stet's compiler proves the rules below for every draft, where a test only tries some. They're proved
of what the program finds in a draft: its sections, definitions, limits, meanings, uses, undefined
phrases and notes. **Finding those is only tested,** so a misread draft can still get a wrong answer
with no warning. The keys and the screen are only tested too, and a crash isn't ruled out. Where a
rule says that a problem is listed, you may instead have accepted it, unless it's a circle.

- **Longest match.** No two uses overlap. Where terms compete for the same words, one only loses to
  another that's at least as long. That each winner then counts as a use is only tested.
- **Limits.** A definition that's limited to a section or an item governs no use that begins outside
  it. Inside, it outranks the general definition and that of anything larger. That ranking is proved,
  but that every use goes by it is only tested.
- **Links.** One definition leans on another exactly when its meaning uses the other, it borrows the
  other's meaning, or its name follows the other's in the same brackets. Circles and reach are made
  of those links, and no others.
- **Circles.** Every circular definition is in a chain on the list of problems, and each chain is a
  real and unbroken circle. That relies on a library's grouping of the definitions, which is checked
  on every call.
- **Reach.** A clause is listed exactly when a use in it leads to the definition, directly or by any
  chain. It's listed once, in the draft's order, and with a real chain. Ctrl-R takes the definition
  whose use or name is at the caret, or else one that the caret is in, even if another has the same
  title.
- **Unused terms.** A definition is listed, as unused or for another fault of its own, if nothing uses
  it outside a heading and nothing borrows its meaning. No other is called unused.
- **Missing terms.** Each undefined phrase that's found is listed, unless it's in the Names note, or
  its capital may only be there to start a sentence. So is each use outside its term's section, apart
  from in a heading.
- **Accepted problems.** A problem is left out exactly when it isn't a circle and its heading is in
  an Accepted note. The number accepted is the number left out. That headings are compared exactly,
  apart from spacing, is only tested.
- **Accepting.** Ctrl-K either changes nothing, or adds the chosen heading and no other to the
  Accepted notes. Every other clause and every meaning keeps its words, every use keeps its clause and
  definition, and the links stay the same. That's checked on every Ctrl-K, by reading the new text.
- **Nothing stale.** An open reach, the list of problems and their count are those of the present
  text.
- **Reading.** Moving, finding, unfolding, folding and looking through a list never change the text.
  Unfolding and folding don't move the caret or add to the undo history either.
- **Renaming keeps the meaning.** A definition's rename is only previewed if every use keeps its
  definition, and any new use is among the warnings. That's checked on every rename, by reading the
  new text. Working out where each use has moved to is only tested.
- **Renaming changes nothing else.** Only the words that the preview marks change, and you get
  exactly the previewed text. Its questions and refusals change nothing. An undo straight afterwards
  gives back exactly the text before.
- **Saving.** Whatever is sent to a file is the draft's exact text. Save and Save as send it to be
  written only if the file is as it was last seen, or is still absent, and it counts as saved only if
  that succeeds. A recovery never replaces a file. Quit and Open go ahead unasked only when the draft
  is as it was last read or saved. That the right file is written, and that a recovery is made at
  all, are only tested.

## What's only tested
**Reading the draft is only tested.** That covers finding its sections, items, definitions, limits,
meanings, plurals, uses, undefined phrases and notes, which the proofs take as given. Besides
examples, the tests check it in these ways:

- Generated drafts are compared with plain models. The models cover uses, circles, missing and
  unused terms, reach and the rows that Ctrl-R shows. They also cover how nested items are cited,
  which definition governs each, which meaning a section borrows, and where a meaning ends if it's
  in brackets or has a list or later paragraphs.
- A draft has to keep its sections wherever its lines end, and when a table of contents, a date, an
  address or a reference is added.
- A numbered list is compared with the same list in bullets, a definition with itself without an
  inner one, and a draft with itself without a note below it.
- Each kind of lead-in is tried with each layout of its list.

Which words a rename changes, what it writes there, and that it isn't refused without cause are only
tested, on examples and against a plain model. So are its checks of the sections and definitions, its
care for other uses when it corrects a missing phrase, and cancelling it.

That Ctrl-K only inserts the note's bytes, that it isn't refused without cause, which problem is
chosen next, and that the titles and the report show the right counts are only tested.

That an open reach stays with the same definition through edits is only tested. So are the glossary,
the wording of the lists and of an unfolding, undoing anything but a rename, the keys, the dialogs
and the screen, and that no key but Quit ends the program. So is the library's writing of the file,
byte for byte, and with a full disk, a power cut, a signal and two editors at once.

## Renaming
Ctrl-E asks for the new name. If the draft needs them, it also asks for the plural or singular, and
for "a" or "an", and Enter accepts what it offers. A preview then shows each clause that will change.
Enter applies it all, as one step to undo, and Esc or Ctrl-C cancels at any point. Nothing is saved.

It changes the name in the definition, a plural beside it, its mention of itself, its index entries
and every use that it governs, in headings too. Definitions that borrow its meaning change with it.
Each place keeps its number, any capitals that it was put in and its possessive ending exactly as
it's written, and one that's split over two lines is joined. Longer terms, other definitions of the
name, words in lower case and proper names all stay. So do words that already spell the new name,
which become uses. The preview first warns of whatever would become a use, even of another term.

It refuses a name that's empty, unchanged or wouldn't be read as a term, and a form that wouldn't be
read as its other number. It refuses a name that another definition for the same scope has, even as
the plural beside its own. It also refuses a rename that would give any use another definition or
none, or change what the draft defines. That includes making a section, an item, a meaning or a
limit begin or end elsewhere, as one may when two lines are joined.

On a missing phrase, in the draft or in the problems, Ctrl-E asks which defined term was meant, and
writes that wherever the phrase is missing. The term has to hold at each of those places.

## Accepting a problem
Some problems are meant to be there, such as a term that's kept for a side letter. Choose one in the
list and press Ctrl-K. That adds its heading to a note, as one step to undo, and saves nothing:

    [Accepted: Unused: Reserve; Missing: Prime Rate]

You may also type or edit the note. Every problem whose heading is in it is left out of the list,
the count and the report. Their titles then say how many, as in "Problems (3, and 2 accepted)". A
heading's words, capitals, apostrophes and hyphens have to be exactly the same in the note. Spacing
and line breaks don't matter, unless they join or divide a word. Deleting an entry brings its
problem back. The glossary, reach, unfolding and colours stay as they are, and Ctrl-E and Ctrl-N
still work on the phrase in the draft.

A circle is always listed, so Ctrl-K refuses it, and an entry for one does nothing. Ctrl-K also
refuses a heading that wouldn't be read back as one entry, such as one with a semicolon or a lone
square bracket, and a note that would change how the draft reads.

## How a draft is read
Definitions can be worded in the usual ways, with straight, curly or single quotes:

    1. "Business Day" means a weekday.
    2. "Affiliate" of Harbor GP LLC (the "Manager") has the meaning given in the Advisers Act of 1940.
    3. For purposes of this Section, "Business Day" means any day.
    (b) For purposes of this clause (b), "Business Day" means a Monday.

A limit holds for a whole list of definitions if its lead-in ends with a colon or a dash, with a
comma before items that have markers, or with a full stop after words such as "the following terms".
That's so even if it's written like a caption. The entries may begin below it or on the same line,
but one on that line has only its sentence as its meaning. Such a lead-in doesn't limit a name in
brackets in another kind of sentence, or a numbered subsection that isn't an entry. A limit in any
other sentence holds for each term that the sentence goes on to define, and for no more.

A term in brackets means the words before them, back to any earlier name in its sentence. A later
name in the same brackets takes its meaning through the closing bracket, and depends on each earlier
one in them. Reach and circles follow that, but it isn't a use, and an unfolding doesn't open it.

Wording can't always show where a meaning in brackets ends, so there's one simple rule. If the
closing bracket is followed, after an optional comma, by "equal to", "in an amount", "at a rate",
"at the rate", "calculated", "computed", "determined", "consisting of", "commencing" or "beginning",
the meaning runs on to the end of its sentence, with any list that completes it:

    4. The fund shall pay an annual fee (the "Management Fee") equal to 2% of Commitments.

One definition is inside another if it's in brackets, or follows "where" or "for purposes of this
definition". The outer one keeps all that it would have had, and the inner one's words too, but a
limit in those words isn't the outer one's. The inner one ends at its closing bracket, or else with
its sentence:

    5. "Fee" means 2% of the Cost (where "Cost" means the price paid) less the Rebate.

A definition that's joined in any other way, as by "and", is beside the one before, and ends it. But
in `where "Cost" means … and "Tax" means …`, "Tax" is inside the outer one too if that has used the
term by then, or if the two are for "this definition". The first unmarked entry below a meaning that
ends "where:" or "for purposes of this definition:" is inside it, and keeps its own paragraph.

An item is cited with the items around it, as in Section 5.4(b)(i)(A). Only the markers show how
items nest, so an (i) straight after (h) is taken as the next letter unless (ii) follows it, and a
lone (i) under (h) is cited as a letter. Likewise (v) after (u) is a letter unless (vi) follows, and
(x) after (w) unless (xi) does.

## Limits
The editor goes by the conventions of English drafting, so an unusual wording may not be recognized.
NOTES.md has the conventions that aren't given here.

### Known faults
These give a wrong answer today, and often no problem is listed to warn you.

- `"Commitment" of a Limited Partner means…`, if it's wrapped before "Partner", defines "Partner"
  and cuts "Commitment" short.
- In `"Control" (including the terms "Controlling" and "Controlled") means…`, "Controlled" gets a
  blank meaning, so its uses aren't in any reach, and "Controlling" is listed as missing.
- A middle initial ends a sentence, so in `John Q. Smith (the "Key Person")` the meaning is only
  "Smith", and a circle through the words before it isn't shown.
- A name in brackets straight after "etc.", "et seq." or "Jr." has a blank meaning, which can hide a
  circle too.
- A page number that's left between blank lines ends the meaning that it's in, if the next word has
  a capital.
- `"Rate" shall, for purposes of this Section, mean 2%` defines nothing, so any general "Rate"
  governs there.
- `"Rate" means 2% for purposes of Section 2 only` and `(the "Rate", for purposes of this Section
  only)` are both taken to be general.
- A limit to "this Section and Section 3", or to "Section 3 and this Section", holds only in the
  first that it names, and "In this Agreement and in Schedule 1" holds only in the Schedule.
- "In this Part" limits a definition, but "Part" is then listed as missing.
- A later sentence such as `The term "Expenses" includes the Fee` is listed as a second definition,
  and a circle through it isn't shown.
- A line such as "Exhibit B - Fees" in a list of exhibits begins that Exhibit, so later sections are
  cited as "Exhibit B, Section 2".
- Parties that are numbered "1." and "2." above Section 1 count as sections, so a limit to "Section
  2" may be taken to mean the second party.
- If a section's first line has only capitalized and minor words, as in "3. The Manager and the
  Limited", it's taken for a caption even though it's wrapped. Its undefined terms aren't listed,
  and a term that runs on to the next line is split, so a rename misses it.
- An undefined term that's a whole item, such as "(b) Placement Fees;", isn't listed as missing.
- Terms are lost in what looks like a statute's name, so "a Manager Bad Act" is no use of "Manager"
  or of "Bad Act", and isn't missing either.
- A rename also changes a longer phrase that isn't defined, so renaming "Partner" to "Investor"
  gives "Limited Investor", and "Party(ies)" keeps its "(ies)" whatever the new name. The preview
  shows these, but doesn't warn of them.
- Find misses a phrase that's wrapped over two lines.
- What you type at the very start of a file with a byte-order mark goes before the mark, which is
  then saved in the middle of the text.
- Save as doesn't keep a private file's permissions, so others may be able to read the copy. Save
  keeps them, but any hard link to the file is left with the old text.

### Simple rules
Where a draft can't settle the answer there's one simple rule, which can be wrong with no warning:

- **Numberings.** A section begins at a line such as `4.`, `4.2`, `Section 4.2`, `Article IV`, `Part
  2` or `Schedule 1`, and includes its subsections. A number may end in one capital letter (2.01A,
  2A), that of a Schedule, Exhibit, Annex or Appendix may have hyphens (A-1), and an Article's may
  be a word from One to Twenty. 2.01A is beside 2.01, and A-1 is beside A. "Article Two", "Article
  II" and "Article 2" all name the same Article. A bare "II.", "Article Twenty-One" and "2A.1" begin
  no section, so the section above runs on through them, with its own definitions. A line that ends
  with a lone CR doesn't count as a line, and a long draft of those can take seconds to read.
- **Dates and addresses.** A street address begins no section. Nor does a day that's followed by a
  month's name and a year, unless it has a full stop and is in sequence, as "3. June 2027" may be.
  Nor does a whole number with no full stop and no word such as "Section", unless it's the first in
  the draft or an attachment, follows on from the section above, or leads on to the next. So "3
  Hudson Yards" in Section 2 begins one, and a lone "7 Loans" between 2 and 9 doesn't. A letter has
  to be in sequence too, so "3M Company" neither follows on from 3 nor leads on to 4.
- **References.** A reference begins no section if its sentence goes on in small letters after a
  title in brackets. But "Exhibit A (Form of Notice) to the Agreement" is a heading, since its line
  is all title.
- **Wrapped numbers.** If the line before stops in the middle of a sentence, a section begins only
  with the next number in the draft, or with a heading that has its line to itself. That holds after
  a capitalized word too, unless the lines since the last stop or colon are all like titles.
- **Captioned items.** The paragraphs below a list's last item are in it, up to the next item or
  section, if the last two items each have only a caption on their line and a paragraph below. Any
  sentence of at most six words that begins with a capital passes for such a caption, and a closing
  paragraph is then taken in too. The last item's own items don't end it, but the next definition
  does if the list is part of a meaning. Under a longer caption, or in a list of one, the paragraphs
  are outside the item.
- **Later paragraphs.** Unmarked paragraphs between two entries are part of the first one's meaning,
  and don't end the list. That holds in a list that's introduced by a limit, or by a colon or a long
  dash at the end of a line, and in a section whose caption has "Definitions" or "Defined Terms",
  even in small letters. An entry for a term in lower case counts as an entry, as any paragraph does
  that opens with such a word in quotes. A title between two entries stays out of the meaning, but
  doesn't end the list. A paragraph that leads into the second entry stays out too, and begins a new
  list. That's one that ends with a colon, a comma or "as follows", or says that the following terms
  apply. The last entry's paragraphs stay out, as do those of an entry on its lead-in's line and any
  outside such a list, so a circle through those isn't shown.
- **Numbered lists.** Inside a section, a "1." after a colon begins a list if its paragraph ends
  with a semicolon or a comma, or one word after either. Otherwise it begins a section. The list
  takes each next number through the first entry that ends with a full stop, so without one it can
  take in the next section. A full stop ends it even in an item or a paragraph below an entry. It
  completes a meaning as any list does, and its entries are cited like bullets.
- **A limit late in its lead-in** counts only if that speaks of "the following" terms or
  definitions, and a bare "in" counts there only straight after "apply". So "The following terms
  have these meanings in this Section:" limits nothing, though "apply only in this Section" is a
  limit. It doesn't count after "except", "not" or "on the following terms", or if it adds a place,
  as in "and throughout this Agreement".
- **"Means" without quotes** defines nothing before "is", "are", "was", "were", "shall", "will",
  "may", "must" or "include". Before another verb it still does, as in "Reasonable means exist." The
  verb has to be in lower case, so Start Date means May 1 is a definition.
- **"For purposes of this definition:"** limits only the first of the unmarked entries below it.
  Letter them to limit them all.
- **A meaning that goes on after its brackets** in other words than those under "How a draft is
  read" stops at them. So a circle through the Value in `a fee (the "Fee") of 2% of the Value` isn't
  shown.
- **A definition that mentions its own term** is circular, even where a section's meaning was meant
  to build on the general one, and even in a later sentence such as "No company that it owns is an
  Affiliate". It stays on the list until you reword it.
- **A general signpost** such as "Rate" has the meaning given in Section 3 is only an index entry,
  and not a second definition. It's a problem if the term is defined nowhere else, but not if it
  only names the wrong section. If Section 3 limits its meaning, a use elsewhere is a problem, and
  isn't in its reach. A signpost is a definition if it points to a statute or another document, even
  to "the Agreement", or goes on to add or leave out a capitalized term, as in "and includes the
  Bonus". But one that goes on "as adjusted by the Rebate" doesn't lean on "Rebate", so a circle
  through those words isn't shown.
- **A short numbered line in capitals,** such as "2.2 The Fee." or "2. IT SHALL PAY NO FEE.", is
  taken for a caption, so a term that's only there is called unused.
- **The start of a sentence.** In the middle of a sentence, a missing phrase is listed whole, as
  "Prior Fund", "In-Kind Distribution" and "Fee Schedule" are. But "Schedule" and the like are left
  out before a number or a letter, and "The" before a term or a name. A phrase that starts a
  sentence loses words such as "Each", "Prior" and "Schedule", so "Other Fees are waived" lists
  nothing, and "Subject Company pays" lists "Company". A sentence also starts after a colon, and
  below a caption of at most six words. Where one may be starting, as after a semicolon, a quote or
  a line with no punctuation, a phrase loses such a first word unless it's "Following", "Other",
  "Pending", "Prior", "Subject" or hyphenated.
- **A note ends the clause above it.** If you put one in the middle of a sentence, a meaning goes on
  below it and is shown without it, but a term or a limit that it divides isn't read as one.
- **A capital "A"** before a renamed term is taken for an article only at the start of a sentence,
  which includes a caption, an item and the words after a colon. So "Class A" is safe, but "IF A
  PARTNER" keeps its "A" whatever the new name, and the label in "A Shares vote." can become "An".
- **Quit doesn't look at the file again.** If the file was deleted or replaced while the draft was
  unchanged, the editor's copy is let go unasked.

## The code
| Files in src/ | What they do |
|-|-|
| span, tokens, sentence_starts | Split a draft into words and marks, and tell where its sentences start |
| headings, contents, markers, bare_numbers, wrapped_numbers, numbered_lists | Read the numbers and markers that may begin a clause |
| division, item_starts, clauses, items, outline | Divide the draft into clauses, and arrange those in items and sections |
| term_entries, lead_ins, announcements | Tell whether a clause is an entry in a list of definitions, or leads into a list |
| wording, brackets, inline_names, nesting | Find the terms that a sentence defines |
| scopes, signposts, definitions, later_paragraphs | Find how far each meaning runs, and where it holds |
| forms, phrases, lexicon, precedence, missing | Find the uses and the missing terms |
| links, analysis | Put those together, with the chains between definitions |
| notes, acceptance | Read and extend both kinds of note, and check a newly accepted problem |
| glossary, problems, reach, entry, report, unfolding, marks | Say what counsel is shown |
| target, plurals, respelling, rewrite, comparison, plan, renaming | Work out a rename, and check it |
| draft, rows, page, reading, subject, listing, pane, desk | Hold the editor's state |
| keys, view, page_view, pane_view, dialogs, rename_view, styles | Read the keys and draw the screen |
| storage, app, main | Open and save |

The tests of src/x.stet are in src/x.tests. These are the other files for tests:

| Files | What they do |
|-|-|
| model, items_model, inline_names_model | Compare generated drafts with plain models |
| samples, shown, editor, key_codes | Give the tests their drafts, what counsel is shown, an editor with no terminal, and its keys |
| readme | Runs the example under "Try it" |
| test/large.stet | Edits drafts of about 300 pages in the built program |

`stet test --scripts` runs all of the tests, and `stet prove` checks the proofs.
