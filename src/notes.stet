// Counsel's notes list the phrases that are names and not terms, and the headings of the problems
// that she has accepted:
//
//     [Names: Delaware; New York]
//     [Accepted: Unused: Reserve; Missing: Prime Rate]
//
// They're kept in the draft, so that they're saved, shared and undone along with everything else.
import ./forms
import ./span { Span }
import ./tokens { Token, is_at }

pub table Kind | label: Str {
  names        | "Names"
  accepted     | "Accepted"
}

// The number of tokens before a note's entries: its bracket, its label and its colon.
const opening_size = 3

data Note { kind: Kind, span: Span, is_closed: Bool }

// A draft's notes, in its order, with the keys of the entries of each kind.
pub type Notes {
  all: List<Note> = [],
  pub readonly names: Set<Text> = Set(),
  pub readonly accepted: Set<Text> = Set(),
}

// The kind of note that some words begin with, if they do.
pub fn kind_of(words: [Token]) -> Kind? {
  [bracket, label, colon, ..] = words else return none
  if bracket.text != "[" or colon.text != ":" { return none }
  try Kind.all.first_where(kind => label.is_one_of([kind.label]))
}

// The position after the note that begins at `start`. Unless its brackets are paired, that's after
// its first closing bracket, or sooner if another clause `begins_at` a position. A note isn't read
// for terms, so it mustn't take in what's written after it.
pub fn Kind.end(self, words: [Token], start: Size, begins_at: fn(Size) -> Bool) -> Size {
  if @paired_size(words[start..]) is some(size) { return start + size }

  var end = start + 1
  while end < words.size and words[end - 1].text != "]" and not begins_at(end) { end += 1 }
  end
}

// The number of tokens in a note whose brackets pair up within its paragraph. A heading may have
// brackets of its own, or be wrapped before what looks like a section's number. A name is only a
// run of capitalized words, so no pair is sought in a note of those.
fn Kind.paired_size(self, words: [Token]) -> Size? {
  if self is :names { return none }

  var depth = 0
  for at, word in words {
    if at > 0 and word.gap is :blank_line { break }
    if word.text == "[" { depth += 1 }
    if word.text == "]" { depth -= 1 }
    if depth == 0 { return at + 1 }
  }

  none
}

pub fn Notes.new() -> Notes { Notes {} }

// `words` are all of one note.
pub fn Notes.add(edit self, kind: Kind, words: [Token]) {
  is_closed = match kind {
    :names => is_at(words, words.size - 1, ["]"])
    :accepted => kind.paired_size(words) is not none
  }

  end = if is_closed { words.size - 1 } else { words.size }
  for entry in words[opening_size..end].split_where(word => word.text == ";") {
    match kind {
      :names => @names.extend(forms.inflections(forms.key(entry)))
      :accepted => @accepted.add(exact_key(entry))
    }
  }

  @all.push(Note { kind, span: tokens.extent(words), is_closed })
}

// A name covers its other forms, as a term does. But a heading stands for one problem, so this
// keeps every difference but those of spacing.
fn exact_key(entry: [Token]) -> Text { entry.map(word => word.text).join(" ") }

pub fn heading_key(heading: Str) -> Text { exact_key(tokens.split(heading)) }

// Those that are wholly within part of the draft.
pub fn Notes.within(self, area: Span) -> List<Span> {
  @all.filter_map(note => if area.covers(note.span) { note.span } else { none })
}

// The note of a kind that the next entry would be added to.
pub fn Notes.last_closed(self, kind: Kind) -> Span? {
  @all.last_where(note => note.kind == kind and note.is_closed)?.span
}

// Returns what to insert in a draft to list one more entry, and where. With no closed note to
// extend, it begins one as the last paragraph.
pub fn Kind.addition(self, text: Str, note: Span?, entry: Str) -> (Size, Text) {
  if note is some(found) { return (found.end - 1, "; {entry}") }

  (text.size, "{if text.ends_with("\n") { "\n" } else { "\n\n" }}[{@label}: {entry}]\n")
}
