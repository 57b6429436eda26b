// A drafting note lists the headings of the problems that counsel has accepted:
//
//     [Accepted: Unused: Reserve; Missing: Prime Rate]
//
// It's kept in the draft, as the note of names is.
import ./clauses { Clause }
import ./span { Span }
import ./tokens { Token, after_phrase }

pub fn is_note(words: [Token]) -> Bool { after_phrase(words, 0, ["[ accepted :"]) is not none }

// How many of these words are a note, if they begin with one that's closed in its paragraph. A
// heading may have brackets of its own, or be wrapped before what looks like a section's number.
pub fn closed_size(words: [Token]) -> Size? {
  if not is_note(words) { return none }

  var depth = 0
  for at, word in words {
    if at > 0 and word.gap is :blank_line { break }
    if word.text == "[" { depth += 1 }
    if word.text == "]" { depth -= 1 }
    if depth == 0 { return at + 1 }
  }

  none
}

// The keys of the entries in a draft's notes.
pub fn listed(words: [Token], notes: [Clause]) -> Set<Text> {
  var keys = Set<Text>()
  for clause in notes {
    note = words[clause.tokens.start..clause.tokens.end]
    if not is_note(note) { continue }

    end = if closed_size(note) is none { note.size } else { note.size - 1 }
    for entry in note[3..end].split_where(word => word.text == ";") { keys.add(key(entry)) }
  }

  keys
}

pub fn last_closed(words: [Token], notes: [Clause]) -> Span? {
  notes.last_where(note => closed_size(words[note.tokens.start..note.tokens.end]) is not none)?.span
}

// Unlike a term's key, this keeps every difference but those of spacing.
fn key(entry: [Token]) -> Text { entry.map(word => word.text).join(" ") }

pub fn heading_key(heading: Str) -> Text { key(tokens.split(heading)) }
