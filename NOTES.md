# Notes

## Open questions
None.

## Rules that must always hold
1. The longest matching term wins.
2. A definition that's limited to a section or an item governs all of it, and nothing outside it.
   There it outranks the general one, and gives way only to a narrower one.
3. Every circular definition is shown with its full chain, and no chain is made up.
4. Unfolding a term, or any other kind of reading, never changes my draft.
5. When I ask what a definition reaches, no clause is left out, however indirectly it's reached, and
   through meanings in brackets too.
6. My work isn't lost: whichever way my draft is written to a file, the file holds exactly what I
   wrote, and nothing is discarded or overwritten without my say.
7. Every place that I'm shown is one that I could cite, and the words are there.
8. Renaming a definition never changes what my draft means: every use keeps its definition, and
   nothing else becomes a use unless the preview warned me.
9. In a rename, only the words that the preview showed change. Every other byte stays.
10. A refusal or a cancel changes nothing, and one undo gives back exactly the draft that I had.
11. A problem that I haven't accepted is always listed, and the number accepted is the number left
    out.
12. Accepting changes nothing in my draft but the note, and no meaning, use or reach.

## Other rules
### Clauses and sections
- No line of a table of contents begins a section. The table runs from the title "Contents" or "Table
  of Contents" to the first sentence, or to the first section that it lists. Elsewhere, a contents
  line is known by a tab or a row of dots before its page number.
- A clause ends at a blank line, a section number or an item such as `(a)`. It also ends at a line
  that ends a sentence, unless its paragraph is wrapped over several lines, and at a colon or a title
  with an entry below it.
- An abbreviation such as "L.P." ends a sentence only before a word such as "The", "Each" or "For".
- An item begins a line, or directly follows its section's number, its parent's marker, or the
  caption of either. Any other marker is just text. If the line before has no closing punctuation,
  the marker has to be in sequence with another item's, and not part of a reference such as "clause
  (b)". Otherwise it's a wrapped line. A first sentence counts as a caption here, if the list goes
  on below.
- After an item's caption, only the first marker of a new list begins an item. So "(a) It pays. (b)
  It waits" on one line is one item. A sentence that defines a term isn't an item's caption.
- An item runs to the next of its list. The last ends where its own items, or a list that it
  introduces, end. A paragraph is cited by the item that it's in, and so is a bullet.
- A list that a separate paragraph introduces is wherever that paragraph is. Each definition in a
  list of them letters its own items afresh, and they're cited by the section, as in 1.1(a).
- Markers may be skipped. One that goes back in the middle of a sentence starts a nested list, as
  (x) does.

### Definitions
- A term is defined by "means", "has the meaning", "includes", "refers to" or a colon after it, or by
  quotes in brackets or "referred to as" after its meaning. "Means" needs no quotes. Terms in lower
  case aren't tracked.
- If a term comes before its meaning, a definition that opens a paragraph has the whole paragraph,
  and any other has its sentence. Both take in a list that completes them.
- "This definition" is all of an entry's paragraphs. A later one that says "For purposes of this
  definition:" doesn't end the list, and is in the meaning if its own entries have markers.
- A list completes a meaning that's unfinished, or that ends with "the following" or "as follows". If
  the list has no markers, it ends with its sentence, or at the next definition. If it has, the
  paragraphs between its items, or under its last item's caption, are part of the meaning too.
- A plural beside its singular isn't a second definition, unless it adds a capitalized word:
  (each a “Party” and, with the Manager, the “Parties”).
- A limit is "for purposes of", "as used in" or "in", and then this or a numbered Section, Article
  or Schedule, or this subsection, paragraph or definition.
- A line that opens with a quote goes on with a limited sentence that stops at ", and" or a semicolon.
  But in a list of entries, a bare semicolon ends the entry, and so does "; and" unless there's a blank
  line above that entry.
- After "and", ";" or "provided that", a limit belongs to the definition that follows. In the middle
  of a sentence, a bare "in Section 5" is a limit only if it leads straight to the term.
- A bare "this Section" is all of 4 in a draft numbered 4, 4.1 and 4.2. Under an Article, whose
  sections begin at 4.1, it's 4.1. The glossary says which was taken.
- A limit may name an item: "Section 5.4(b)(i)", "this clause (b)" or "clause (i) of Section 5.4(b)".
  A marker alone is the item around it that has that marker, or else the nearest in its section. A
  bare "this subsection" inside an item is the outermost item around it.
- A limit to several sections or items, or to one that isn't there, is a problem, and holds nowhere.
  If two lists in a section have the same markers, only a limit written in one can name its items.
- A signpost that's limited to a section, such as In this Section, "Rate" has the meaning given in
  Section 2, borrows the meaning that's written in the place that it names, or else the one that
  governs there, the general one or the first. That counts as a use, and reach, circles and
  unfolding follow it. It's a problem if the term is defined nowhere else.
- If a term is defined twice for the same scope, the first governs and the second is a problem.

### Uses
- A term is matched with its own capitals or all in capitals, in the singular or the plural. A plural
  that has its own definition keeps that, unless the singular's is for a narrower section.
- A term's length is counted in words and marks. Of two that are equally long, the earlier wins.
- Words are read where they're written, so a general "Valuation Date" keeps the general "Business
  Day" even when it's used in a section that has its own.
- Outside its section, a term is a problem, and doesn't displace a shorter one that's defined there.
- A term in a heading is reached by its definition.
- A term inside the name of a company or a statute, or inside a name in the note, isn't a use. Nor
  is one that only names itself: “Agreement” means this Agreement, or Acme Fund (the “Fund”).
- A capitalized phrase is missing unless it's such a name, a month, a weekday, a cross-reference, a
  heading or a passage in capitals. One word at the start of a sentence counts only if it's also
  capitalized in the middle of one.
- NOW, THEREFORE (with or without its comma), IN WITNESS WHEREOF, FOR VALUE RECEIVED and RESOLVED
  (with or without FURTHER) are neither missing nor uses of a term, if they're in capitals.
- Where circles are tangled, mending one may bring another to light.
- An open reach stays with its definition as the draft is edited, even if another has the same title.
  It follows a rename, and its undo. If the name is retyped or deleted, the list says that it's gone
  until the name is back in its place.
- An unfolding opens each definition once, at the first level where it's met, and marks a circle
  with ↻. Typing, or moving along the line, folds it.

### Renaming
- Ctrl-E takes the entry that's chosen in the glossary, or the missing phrase that's chosen in the
  problems, if that list has the keys. Otherwise it takes the missing phrase at the caret, the
  definition that Ctrl-R would, or the one whose index entry or plural is at the caret, in that order.
- An index entry belongs to the definition that a section's signpost to the same place would borrow.
- A mention of itself changes if it's all of the name after "this". Part of a title stays, as in this
  Partnership Agreement, this Agreement of Merger and Acme Fund (the “Fund”).
- A use outside the term's section isn't governed by it, so it stays. Nor is it a missing phrase.
- The new name is taken to be in the same number as the old one. It may be its other form too, if it
  already reads as that number, as "Series" does for a plural.
- The full stop of a name such as "U.S." stays if it ends a sentence.
- The question about "a" or "an" shows the singular, unless the draft only has the plural.
- A capital "A" before a name that was put in capitals becomes "AN", and otherwise "An".
- If words already spell the new name, and a shorter term is among them, that term would lose its
  use, so the rename is refused. If another term runs into them from outside, they don't count.
- After a refusal she's asked the same question again, or for the name if the whole rename is at fault.
- A missing phrase is corrected where the problems count it, and where it's missing in capitals, so
  not in a heading. A shorter term inside it goes with it. Each place takes the definition that the
  answer has there.
- If a missing phrase is only written in one number, that's guessed from its ending. She's asked for
  the term's other form if the two seem to differ, and may then give the term as it is.

### Accepting
- An `[Accepted: …]` or `[Names: …]` note begins a line, whatever is above it, or follows another
  note. It ends at its closing bracket. It defines nothing, and no meaning or item runs on to take
  it in.
- An Accepted note's lines may break anywhere, but a blank line ends it. Brackets may be paired inside
  it, as in “Tranche [A] Loan”.
- Ctrl-K extends the last note that's closed. If that would change a meaning, as when the note is in
  the middle of one, it begins another at the end of the draft.
- A rename leaves the note alone, so an accepted problem comes back under its new heading.

### Files
- A file with no line ending gets LF, from Enter, Ctrl-N and Ctrl-K.
- A draft is UTF-8 text, and keeps its line endings. A name that's typed in the editor has to be
  within the working folder. One on the command line may be anywhere. A link that leads out of the
  working folder can't be opened, and a draft that's opened in the editor by a link needs Save as.
- Ctrl-C is Quit in the draft, and cancels a dialog. Ctrl-Z never suspends the program.
- If the file has changed since it was opened, saving asks before it overwrites.
- If the program is stopped by a signal or loses its terminal, unsaved work is kept in
  `recovered-draft-N.txt` in the working folder. Nothing is kept after a kill or a power cut.
