// The list of things that counsel has to settle.
import ./analysis { Analysis, Use }
import ./entry { Entry }
import ./forms
import ./missing { Missing }
import ./span { Span }

// A Size here is a definition's number.
pub type Problem =
  | circular(List<Size>)
  | missing(Missing)
  | stray(List<Use>)
  | repeated(later: Size, first: Size)
  | unknown_scope(Size, Text)
  | dead_signpost(Size)
  | unused(Size)

// Circles come first, then terms that lack a meaning, and then faults in single definitions.
pub fn find(terms: Analysis) -> List<Problem> {
  // Every circle is listed.
  claim every circle in terms.circles { result.has(:circular(circle)) }

  circular: List<Problem> = terms.circles.map(circle => :circular(circle))
  circular + undefined(terms) + faulty(terms)
}

fn undefined(terms: Analysis) -> List<Problem> {
  var problems: List<Problem> = terms.missing.map(phrase => :missing(phrase))
  for _, strays in terms.strays
      .filter(stray => not stray.is_in_heading)
      .group_by(stray => stray.definition) {
    problems.push(:stray(strays))
  }

  problems
}

fn faulty(terms: Analysis) -> List<Problem> {
  counts = terms.use_counts()
  var problems = List<Problem>(), firsts = Map<(Text, Span?), Size>()
  for number, definition in terms.definitions {
    first =
      firsts.get_or_insert((forms.name_key(definition.name), definition.scope.limit()), number)
    if definition.scope is :unknown(written) {
      problems.push(:unknown_scope(number, written))
    } else if first != number {
      problems.push(:repeated(number, first))
    } else if definition.is_signpost {
      problems.push(:dead_signpost(number))
    } else if counts[number] == 0 {
      problems.push(:unused(number))
    }
  }

  problems
}

pub fn Problem.entry(self, terms: Analysis) -> Entry {
  match self {
    :circular(circle) => Entry {
      ..about(terms, "Circular", circle[0], ""),
      lines: [terms.chain_text(circle)],
    }
    :missing(found) => Entry {
      title: "Missing: {found.phrase.name}",
      lines: ["Not defined, but {usage(terms, found.spans.size, found.phrase.clause)}."],
      offset: found.phrase.span.start,
    }
    :stray(strays) => Entry {
      title: "Out of its section: {terms.title(strays[0].definition)}",
      lines: ["Not defined elsewhere, but {usage(terms, strays.size, strays[0].clause)}."],
      offset: strays[0].span.start,
    }
    :repeated(later, first) =>
      about(terms, "Defined twice", later, ", and first in {terms.place_of(first)}, which governs")
    :unknown_scope(number, written) => about(
      terms,
      "Unknown section",
      number,
      " for “{written}”, which isn't one section of this draft",
    )
    :dead_signpost(number) =>
      about(terms, "Missing", number, " only by pointing to a definition that isn't there")
    :unused(number) => about(terms, "Unused", number, ", but never used")
  }
}

fn about(terms: Analysis, kind: Str, number: Size, fault: Str) -> Entry {
  Entry {
    title: "{kind}: {terms.title(number)}",
    lines: ["Defined in {terms.place_of(number)}{fault}."],
    offset: terms.definitions[number].name_span.start,
  }
}

fn usage(terms: Analysis, count: Size, first_clause: Size) -> Text {
  place = terms.place(first_clause)
  if count == 1 { "used in {place}" } else { "used {count} times, first in {place}" }
}
