// Where the draft's notes go, both that of names and that of accepted problems.
import ./accepted_note
import ./names_note
import ./span { Span }
import ./tokens { Token }

// Whether some words begin with a note of either kind.
pub fn is_note(words: [Token]) -> Bool { accepted_note.is_note(words) or names_note.is_note(words) }

// Returns what to insert in a draft to list one more entry, and where. With no closed note to
// extend, it begins one as the last paragraph.
pub fn addition(text: Str, note: Span?, label: Str, entry: Str) -> (Size, Text) {
  if note is some(found) { return (found.end - 1, "; {entry}") }

  (text.size, "{if text.ends_with("\n") { "\n" } else { "\n\n" }}[{label}: {entry}]\n")
}
