// The list of things that counsel has to settle.
import ./analysis { Analysis, Use }
import ./definitions { Definition }
import ./entry { Entry }
import ./missing { Missing }
import ./notes
import ./span { Span }

// A Size here is a definition's number.
pub type Problem =
  | circular(List<Size>)
  | missing(Missing)
  | stray(List<Use>)
  | repeated(later: Size, first: Size)
  | unknown_scope(Size, Text)
  | dead_signpost(Size)
  | unused(Size)

// Whether a problem is about a single definition, and that's this one.
spec fn Problem.is_about(self, number: Int) -> Bool {
  self is :unused(own) | :repeated(own, _) | :unknown_scope(own, _) | :dead_signpost(own)
    and own == number
}

spec fn is_same_term(one: Definition, other: Definition) -> Bool {
  one.key == other.key and one.scope.limit() == other.scope.limit()
}

// Whether what a problem says is true of the draft.
spec fn Problem.is_real(self, terms: Analysis) -> Bool {
  match self {
    :circular(circle) => terms.circles.has(circle)
    :missing(phrase) => terms.missing.has(phrase)
    :stray(strays) => strays.size > 0 and every stray in strays { terms.strays.has(stray) }
    :repeated(later, first) => first < later < terms.definitions.size
      and is_same_term(terms.definitions[first], terms.definitions[later])
    :unknown_scope(number, _) => terms.definitions.get(number)?.scope is some(:unknown(_))
    :dead_signpost(number) => terms.definitions.get(number)?.points_nowhere() == true
    :unused(number) => terms.is_unused(number)
  }
}

// Whether this is the draft's list of problems, with none left off and none made up.
pub spec fn are_all(problems: [Problem], terms: Analysis) -> Bool {
  (every problem in problems { problem.is_real(terms) })
    and (every circle in terms.circles { problems.has(:circular(circle)) })
    and has_undefined(problems, terms)
    and has_faulty(problems, terms)
}

// Every missing term is listed, and so is every use outside its term's section.
spec fn has_undefined(problems: [Problem], terms: Analysis) -> Bool {
  (every phrase in terms.missing { problems.has(:missing(phrase)) })
    and every stray in terms.strays {
      stray.is_in_heading
        or any problem in problems { problem is :stray(strays) and strays.has(stray) }
    }
}

// A definition is listed if it's unused, points to nothing or has an unknown limit. It's only
// listed once, so that may be for another of its faults.
spec fn has_faulty(problems: [Problem], terms: Analysis) -> Bool {
  every number, definition in terms.definitions {
    if terms.is_unused(number) or definition.points_nowhere() or definition.scope is :unknown(_) {
      any problem in problems { problem.is_about(number) }
    }
  }
}

// Circles come first, then terms that lack a meaning, and then faults in single definitions.
pub fn find(terms: Analysis) -> List<Problem> {
  claim are_all(result, terms)

  circular: List<Problem> = terms.circles.map(circle => :circular(circle))
  circular + undefined(terms) + faulty(terms)
}

fn undefined(terms: Analysis) -> List<Problem> {
  claim has_undefined(result, terms)
  claim every problem in result { problem.is_real(terms) }

  var problems: List<Problem> = terms.missing.map(phrase => :missing(phrase))
  for _, strays in terms.strays
      .filter(stray => not stray.is_in_heading)
      .group_by(stray => stray.definition) {
    problems.push(:stray(strays))
  }

  problems
}

fn faulty(terms: Analysis) -> List<Problem> {
  claim has_faulty(result, terms)
  claim every problem in result { problem.is_real(terms) }

  counts = terms.use_counts()
  var problems = List<Problem>(), firsts = Map<(Text, Span?), Size>()
  for number, definition in terms.definitions {
    invariant every key, earlier in firsts {
      earlier < number
        and terms.definitions[earlier].key == key.0
        and terms.definitions[earlier].scope.limit() == key.1
    }

    first = firsts.get_or_insert((definition.key, definition.scope.limit()), number)
    if definition.scope is :unknown(written) {
      problems.push(:unknown_scope(number, written))
    } else if first != number {
      problems.push(:repeated(number, first))
    } else if definition.points_nowhere() {
      problems.push(:dead_signpost(number))
    } else if counts[number] == 0 {
      problems.push(:unused(number))
    }
  }

  problems
}

// The problems that are still to be settled, and those that are left out of the list.
pub data Agenda { listed: List<Problem>, accepted: List<Problem> }

// Every problem is in one of the two lists. It's only left out if its heading is in a note, and a
// circle never is.
pub spec fn Agenda.is_of(self, terms: Analysis) -> Bool {
  are_all(@listed + @accepted, terms)
    and (every circle in terms.circles { @listed.has(:circular(circle)) })
    and (every problem in @accepted { terms.notes.accepted.has(problem.key(terms)) })
    and every problem in @listed {
      problem is :circular(_) or not terms.notes.accepted.has(problem.key(terms))
    }
}

pub fn Agenda.new(terms: Analysis) -> Agenda {
  claim result.is_of(terms)

  // The number accepted is the number left out.
  claim result.accepted.size == find(terms).size - result.listed.size

  all = find(terms)
  var agenda = Agenda { listed: [], accepted: [] }
  for problem in all {
    if problem.is_accepted(terms) {
      agenda.accepted.push(problem)
    } else {
      agenda.listed.push(problem)
    }
  }

  proof order_is_ignored(all, agenda.listed + agenda.accepted, terms)
  agenda
}

proof fn order_is_ignored(all: [Problem], reordered: [Problem], terms: Analysis) {
  require are_all(all, terms)
  require every problem in all { reordered.has(problem) }
  require every problem in reordered { all.has(problem) }
  claim are_all(reordered, terms)
}

// The count in the list's title.
pub fn Agenda.tally(self) -> Text {
  if @accepted.is_empty() {
    "{@listed.size}"
  } else {
    "{@listed.size}, and {@accepted.size} accepted"
  }
}

// Every circular definition has to be shown with its chain.
pub fn Problem.can_be_accepted(self) -> Bool { self is not :circular(_) }

// Most drafts have no note, and then no heading needs to be written out.
fn Problem.is_accepted(self, terms: Analysis) -> Bool {
  @can_be_accepted()
    and not terms.notes.accepted.is_empty()
    and terms.notes.accepted.has(@key(terms))
}

// Its heading, as a note is searched for it.
pub fn Problem.key(self, terms: Analysis) -> Text { notes.heading_key(@entry(terms).title) }

pub fn Problem.entry(self, terms: Analysis) -> Entry {
  match self {
    :circular(circle) => Entry {
      ..about(terms, "Circular", circle[0], ""),
      lines: [terms.chain_text(circle)],
    }
    :missing(found) => Entry {
      title: "Missing: {found.phrase.name}",
      lines: ["Not defined, but {usage(terms, found.spans.size, found.phrase.clause)}."],
      offset: found.phrase.span.start,
    }
    :stray(strays) => Entry {
      title: "Out of its section: {terms.title(strays[0].definition)}",
      lines: ["Not defined elsewhere, but {usage(terms, strays.size, strays[0].clause)}."],
      offset: strays[0].span.start,
    }
    :repeated(later, first) =>
      about(terms, "Defined twice", later, ", and first in {terms.place_of(first)}, which governs")
    :unknown_scope(number, written) => about(
      terms,
      "Unknown section",
      number,
      " for “{written}”, which isn't one section of this draft",
    )
    :dead_signpost(number) =>
      about(terms, "Missing", number, " only by pointing to a definition that isn't there")
    :unused(number) => about(terms, "Unused", number, ", but never used")
  }
}

fn about(terms: Analysis, kind: Str, number: Size, fault: Str) -> Entry {
  Entry {
    title: "{kind}: {terms.title(number)}",
    lines: ["Defined in {terms.place_of(number)}{fault}."],
    offset: terms.definitions[number].name_span.start,
  }
}

fn usage(terms: Analysis, count: Size, first_clause: Size) -> Text {
  place = terms.place(first_clause)
  if count == 1 { "used in {place}" } else { "used {count} times, first in {place}" }
}
