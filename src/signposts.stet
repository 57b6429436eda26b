// A signpost only says that its term is defined elsewhere in the draft: “Fund” has the meaning
// given in Section 2. This reads where it points, and finds the definition that's there.
import ./definitions { Definition }
import ./forms
import ./headings
import ./markers
import ./scopes { Setting }
import ./span { Span }
import ./tokens { Token, after_phrase, is_at }
import ./wording

// `place` is the extent of the section or the item that's named, if the draft has it. A signpost is
// qualified if it goes on like "and includes the Bonus".
pub data Signpost { place: Span?, is_qualified: Bool }

const unnumbered_places: [Str; 6] = [
  "above", "below", "definition", "introduction", "preamble", "recitals",
]

const qualifiers: [Str; 10] = [
  "except", "exclude", "excludes", "excluding", "include", "includes", "including", "less", "plus",
  "than",
]

// It's none if the meaning is in a statute or another document.
pub fn read(meaning: [Token], setting: Setting) -> Signpost? {
  if not wording.is_borrowing(meaning, 0) { return none }

  end = meaning.find_where(word => word.is_one_of(qualifiers)) else meaning.size
  is_qualified = meaning[end..].any(word => word.is_capitalized())
  for at in 0..end {
    if not begins_place(meaning, at) {
      if begins_document(meaning, at) { break }
      continue
    }

    is_statute = headings.named_number(meaning, at) is not none and follows_title(meaning, at)
    if is_statute or has_other_owner(meaning[at..end]) { return none }

    return Signpost { place: scopes.extent_cited(meaning[at..end], setting), is_qualified }
  }

  none
}

fn begins_place(words: [Token], at: Size) -> Bool {
  words[at].is_one_of(unnumbered_places)
    or after_phrase(words, at, ["this agreement", "this deed"]) is not none
    or headings.named_number(words, at) is not none
    or (markers.after_unit(words, at) is some(next) and markers.at(words, next) is not none)
}

// Whether a word is like the last of "in the Code" or "under ERISA".
fn begins_document(words: [Token], at: Size) -> Bool {
  before = if is_at(words, at - 1, ["the"]) { at - 2 } else { at - 1 }
  words[at].is_capitalized() and is_at(words, before, ["in", "under"])
}

// Whether a number is like that of "Code Section 704" or "Treas. Reg. § 1.704".
fn follows_title(words: [Token], at: Size) -> Bool {
  before = if is_at(words, at - 1, [".", ","]) { at - 2 } else { at - 1 }
  words.get(before)?.is_capitalized() == true
}

// Whether a reference goes on like "of the Code" or "to the Credit Agreement". Brackets may hold a
// section's caption, and "the definition of" is followed by a term.
fn has_other_owner(reference: [Token]) -> Bool {
  var depth = 0, is_in_term = false
  for at, word in reference {
    if word.text == "(" { depth += 1 }
    if word.text == ")" { depth -= 1 }
    if depth > 0 { continue }
    if word.is_one_of([",", ";", "and"]) or (at > 0 and tokens.follows_period(reference, at)) {
      break
    }

    if word.is_one_of(["definition"]) { is_in_term = true }
    if not word.is_one_of(["in", "of", "to", "under"]) or (is_in_term and word.text == "of") {
      continue
    }

    is_in_term = false
    owner = if is_at(reference, at + 1, ["the"]) { at + 2 } else { at + 1 }
    name = reference.get(owner) else break
    is_own = name.is_one_of(["this"]) or begins_place(reference, owner)
    if not is_own and (word.text == "of" or name.is_capitalized()) { return true }
  }

  false
}

// Gives each signpost its lender, if the term has a real definition anywhere. That includes the
// index entries among the `repeats`.
pub fn follow(edit defined: List<Definition>, edit repeats: List<Definition>) {
  var numbers = Map<Text, List<Size>>()
  for number, definition in defined {
    for key in forms.inflections(definition.key) { numbers.get_or_insert(key, []).push(number) }
  }

  for number in 0..defined.size {
    signpost = defined[number].signpost else continue
    key = defined[number].key
    others = numbers[key].filter(other => other != number)
    if others.any(other => defined[other].signpost is none) {
      defined[number].lender = others.min_by(other => signpost.distance(defined[other], key))
    }
  }

  for edit entry in repeats {
    if entry.lender is none and entry.signpost is some(signpost) {
      entry.lender =
        numbers[entry.key].min_by(other => signpost.distance(defined[other], entry.key))
    }
  }
}

// The lender is the definition that's written in the place, or else the one that governs there.
// Failing those, it's the general one, or the first.
fn Signpost.distance(self, other: Definition, key: Str) -> (Bool, Bool, Int, Bool, Bool) {
  limit = other.scope.limit()
  is_written_there = @place is some(place) and place.has(other.name_span.start)
  holds_there = if limit is some(extent) {
    @place is some(place) and extent.has(place.start)
  } else {
    true
  }

  breadth = if holds_there { limit?.size() else Int.max_value() } else { 0 }
  (not is_written_there, not holds_there, breadth, other.signpost is not none, other.key != key)
}
