# Notes

## Open questions
- **Which section is "this Section"?** In a draft numbered 4, 4.1 and 4.2, it's taken to be all of 4.
  Under an Article, whose sections begin at 4.1, it's 4.1. The glossary says which was taken, and
  "this Section 4.1" settles it.
- **Does a section's meaning reach into a general definition that the section uses?** It's taken
  not to. Words are read where they're written, so a general "Valuation Date" keeps the general
  "Business Day" even when it's used in a section that has its own.
- **Is a definition that mentions its own term circular?** It's always reported, even in a later
  sentence, and even where a section's meaning was meant to build on the general one.

## Rules that must always hold
1. The longest matching term wins.
2. A section's own definition outranks the general one within that section, and nowhere else.
3. Every circular definition is shown with its full chain, and no chain is made up.
4. Unfolding a term, or any other kind of reading, never changes my draft.
5. When I ask what a definition reaches, no clause is left out, however indirectly it's reached.
6. My work isn't lost: what's saved is exactly what I wrote, and nothing is discarded or
   overwritten without my say.
