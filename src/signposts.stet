// A signpost only says that its term is defined elsewhere in the draft: “Fund” has the meaning
// given in Section 2. This reads where it points, and finds the definition that's there.
import ./definitions { Definition }
import ./forms
import ./headings
import ./markers
import ./scopes { Setting }
import ./span { Span }
import ./tokens { Token, is_at }
import ./wording

// `place` is the extent of the section or the item that's named, if the draft has it.
pub data Signpost { place: Span? }

pub fn read(meaning: [Token], setting: Setting) -> Signpost? {
  if not (wording.is_borrowing(meaning, 0) and points_inward(meaning)) { return none }

  for at in 0..meaning.size {
    if headings.named_number(meaning, at) is none and markers.after_unit(meaning, at) is none {
      continue
    }

    return Signpost { place: scopes.extent_cited(meaning[at..], setting) }
  }

  Signpost { place: none }
}

// Whether a meaning points to a part of this draft, and not to a statute or another document.
fn points_inward(meaning: [Token]) -> Bool {
  for at, word in meaning {
    if word.is_one_of(["preamble", "recitals", "introduction", "above", "below"]) { return true }
    if headings.named_number(meaning, at) is not none {
      of = meaning[at..].find_where(later => later.text == "of") else return true
      return is_at(meaning, at + of + 1, ["this"])
        or headings.named_number(meaning, at + of + 1) is not none
    }
  }

  false
}

// Gives each signpost its lender, if the term has a real definition anywhere.
pub fn follow(edit defined: List<Definition>) {
  var numbers = Map<Text, List<Size>>()
  for number, definition in defined {
    for key in forms.inflections(definition.key) { numbers.get_or_insert(key, []).push(number) }
  }

  for number in 0..defined.size {
    signpost = defined[number].signpost else continue
    key = defined[number].key
    others = numbers[key].filter(other => other != number)
    if others.any(other => defined[other].signpost is none) {
      defined[number].lender = others.min_by(other => signpost.distance(defined[other], key))
    }
  }
}

// The lender is the definition that's written in the place, or else the one that governs there.
// Failing those, it's the general one, or the first.
fn Signpost.distance(self, other: Definition, key: Str) -> (Bool, Bool, Int, Bool, Bool) {
  limit = other.scope.limit()
  is_written_there = @place is some(place) and place.has(other.name_span.start)
  holds_there = if limit is some(extent) {
    @place is some(place) and extent.has(place.start)
  } else {
    true
  }

  breadth = if holds_there { limit?.size() else Int.max_value() } else { 0 }
  (not is_written_there, not holds_there, breadth, other.signpost is not none, other.key != key)
}
