// Compares how a draft reads before and after a rewrite. New words can upset the reading in many
// ways, so nothing here tries to foresee them: the new text is simply read again.
import ./analysis { Analysis, Use }
import ./definitions { Definition }
import ./rewrite { Rewrite }
import ./span { Span }

// Why a rename is refused, in words for counsel.
pub data Objection { reason: Text }

// Whether each of some old uses begins within a use of the same definition in the new draft.
pub spec fn are_kept(kept: [Use], rewrite: Rewrite, after: Analysis) -> Bool {
  every use in kept {
    any found in after.uses {
      found.definition == use.definition and found.span.has(rewrite.offset(use.span.start))
    }
  }
}

// Whether a use in the new draft has no words but those of an old one.
pub spec fn is_old(use: Use, kept: [Use], rewrite: Rewrite) -> Bool {
  any earlier in kept {
    use.span.start == rewrite.offset(earlier.span.start)
      and use.span.end <= rewrite.offset(earlier.span.end)
  }
}

// Fails unless the draft keeps its sections and definitions, and each of the `kept` uses is still
// one of the same definition. Returns the uses in the new draft that go beyond those.
pub fn new_uses(kept: [Use], before: Analysis, rewrite: Rewrite, after: Analysis) -> List<Use> {
  claim if succeeds { are_kept(kept, rewrite, after) }
  claim if succeeds {
    every use in after.uses { result.has(use) or is_old(use, kept, rewrite) }
  }

  check_sections(before, rewrite, after)
  check_definitions(before, rewrite, after)

  var ends = Map<Size, Size>()
  for use in kept {
    span = rewrite.moved(use.span)
    found = after.uses_in(span)
    if not found.any(each => each.span.has(span.start) and each.definition == use.definition) {
      fail lost_use(
        use,
        before,
        found.first_where(each => each.definition != use.definition),
        after,
      )
    }

    ends[span.start] = span.end
  }

  after.uses.filter(use => not (ends.get(use.span.start) is some(end) and use.span.end <= end))
}

fn lost_use(use: Use, before: Analysis, taker: Use?, after: Analysis) -> Objection {
  (place, term) = (before.place(use.clause), before.title(use.definition))
  reason = if taker is some(other) {
    "In {place}, “{after.title(other.definition)}” would take a use of “{term}”."
  } else {
    "In {place}, a use of “{term}” would be left with no definition."
  }

  Objection { reason }
}

fn check_sections(before: Analysis, rewrite: Rewrite, after: Analysis) {
  expected = before.outline.extents().map(((label, span)) => (label, rewrite.moved(span)))
  found = after.outline.extents()
  at = first_difference(expected, found) else return
  (label, _) = expected.get(at) else found[at]
  fail Objection { reason: "That would change the draft's sections, at {label}." }
}

// All that's read of a definition, apart from its words.
data Shape {
  name: Span,
  meaning: Span,
  limit: Span?,
  is_signpost: Bool,
  lender: Size?,
  earlier_names: List<Size>,
}

fn shape_of(definition: Definition, moved: fn(Span) -> Span) -> Shape {
  Shape {
    name: moved(definition.name_span),
    meaning: moved(definition.meaning),
    limit: definition.scope.limit().map(moved),
    is_signpost: definition.signpost is not none,
    lender: definition.lender,
    earlier_names: definition.earlier_names,
  }
}

fn check_definitions(before: Analysis, rewrite: Rewrite, after: Analysis) {
  expected = before.definitions.map(each => shape_of(each, span => rewrite.moved(span)))
  found = after.definitions.map(each => shape_of(each, span => span))
  if first_difference(expected, found) is some(at) {
    fail changed_definition(at, if found.size > expected.size { after } else { before })
  }

  expected_repeats = before.repeats.map(each => (rewrite.moved(each.span), each.definition))
  found_repeats = after.repeats.map(each => (each.span, each.definition))
  if first_difference(expected_repeats, found_repeats) is some(at) {
    fail changed_definition((expected_repeats.get(at) else found_repeats[at]).1, before)
  }
}

fn changed_definition(number: Size, terms: Analysis) -> Objection {
  Objection {
    reason: "That would change what the draft defines: “{terms.title(number)}”, in {terms.place_of(number)}.",
  }
}

fn first_difference<T: Equal>(one: [T], other: [T]) -> Size? {
  shared = min(one.size, other.size)
  for at in 0..shared {
    if one[at] != other[at] { return at }
  }

  if one.size == other.size { none } else { shared }
}
