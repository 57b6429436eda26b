// Writes drafts from a plan, and compares what's found in them with a plain reading of SPEC.md.
// The model works on the plan and never on the text, and calls none of the code that it checks.
import text_search
import ./analysis { Analysis }
import ./desk { Command, Desk }
import ./problems
import ./reach

table Word | text: Str {
  net      | "Net"
  asset    | "Asset"
  value    | "Value"
}

type Term = List<Word> where 1 <= it.size <= 3
type Wording = List<Term> where it.size <= 3
type Place = Int where 1 <= it <= 3

// A paragraph defines a term, or else just uses some. Each item of `wording` is a run of words.
data Paragraph { section: Place, defines: Term?, is_local: Bool, wording: Wording, is_plural: Bool }

type Plan = List<Paragraph> where it.size <= 12

fn spelled(words: [Word]) -> Text { words.map(word => word.text).join(" ") }

fn written(plan: [Paragraph]) -> Text {
  var text = ""
  for at, paragraph in plan {
    text.add("{paragraph.section}.{at + 1} ")
    if paragraph.defines is some(term) {
      text.add(
        "{if paragraph.is_local { "For purposes of this Section, " } else { "" }}“{spelled(term)}” means one"
      )
    } else {
      text.add("It pays one")
    }

    for run in paragraph.wording {
      text.add(" or the {spelled(run)}{if paragraph.is_plural { "s" } else { "" }}")
    }

    text.add(".\n")
  }

  text
}

// With no line of its own for Section 1, "this Section" in 1.2 would be 1.2.
fn with_headings(text: Str) -> Text {
  var draft = "", section = ""
  for line in text.lines() {
    if line[..1] != section { draft.add("{line[..1]}. Heading\n") }
    section = line[..1]
    draft.add("{line}\n")
  }

  draft
}

// The paragraph whose definition governs some words in a section.
fn governor(plan: [Paragraph], words: [Word], section: Int) -> Int? {
  own = plan.find_where(
    each => each.defines is some(term)
      and term == words
      and each.is_local
      and each.section == section
  )
  own
    else plan.find_where(each => each.defines is some(term) and term == words and not each.is_local)
}

// Takes the longest term in a run, and then reads what's on each side of it.
fn read_run(plan: [Paragraph], run: [Word], section: Int) -> List<Int> {
  for size in reverse 1..run.size + 1 {
    for start in 0..=run.size - size {
      found = governor(plan, run[start..start + size], section) else continue
      return read_run(plan, run[..start], section)
        + [found]
        + read_run(plan, run[start + size..], section)
    }
  }

  []
}

fn leans_on(plan: [Paragraph], at: Int) -> List<Int> {
  plan[at].wording.flat_map(run => read_run(plan, run, plan[at].section))
}

fn leans_at_all(plan: [Paragraph], at: Int, target: Int) -> Bool {
  var found = leans_on(plan, at)
  for _ in plan {
    found = Set.of(found + found.flat_map(each => leans_on(plan, each))).keys()
  }

  found.has(target)
}

// The paragraph that a clause is, from its number.
fn paragraph_of(terms: Analysis, clause: Size) -> Int {
  ((terms.place(clause).cut('.').1 else "").to_int() else panic("it's a paragraph")) - 1
}

test "uses, circles, unused terms and reach agree with the model" (unsorted: Plan) {
  plan = unsorted.sorted_by(paragraph => paragraph.section)
  terms = Analysis(with_headings(written(plan)))
  homes = terms.definitions.map(definition => paragraph_of(terms, definition.clause))
  everywhere = List.filled_by(plan.size, at => at)
  expect homes == everywhere.filter(at => plan[at].defines is not none)

  for at in everywhere {
    uses = terms.uses.filter(use => paragraph_of(terms, use.clause) == at)
    expect uses.map(use => homes[use.definition]) == leans_on(plan, at)
  }

  listed = problems.find(terms)
  for number, home in homes {
    is_shown = listed.any(problem => problem is :circular(circle) and circle.has(number))
    expect is_shown == leans_at_all(plan, home, home)

    is_idle =
      listed.any(problem => problem is :unused(idle) | :repeated(idle, _) and idle == number)
    expect is_idle == everywhere.all(at => not leans_on(plan, at).has(home))

    reached =
      reach.find(terms, number).contacts.map(contact => paragraph_of(terms, contact.use.clause))
    expect reached == everywhere.filter(at => leans_at_all(plan, at, home))
  }
}

fn is_all_terms(plan: [Paragraph], run: [Word], section: Int) -> Bool {
  read_run(plan, run, section).sum(at => plan[at].defines?.size else 0) == run.size
}

test "a run of words is a problem if any of it has no meaning there" (unsorted: Plan) {
  plan = unsorted.sorted_by(paragraph => paragraph.section)
  text = with_headings(written(plan))
  listed = problems.find(Analysis(text))
  starts = text_search.find_all(text, " or the ").map(found => found.end)
  runs = plan.flat_map(paragraph => paragraph.wording.map(run => (run, paragraph.section)))
  for at, (run, section) in runs {
    (start, end) = (starts[at], starts[at] + spelled(run).size)
    is_missing = listed.any(
      problem => problem is :missing(found) and found.spans.any(span => span.start == start)
    )
    is_stray = listed.any(
      problem => problem is :stray(strays) and strays.any(stray => start <= stray.span.start < end)
    )
    if is_all_terms(plan, run, section) {
      expect not is_missing
    } else {
      expect is_missing or is_stray
    }
  }

  for problem in listed {
    if problem is :missing(found) { expect found.spans.all(span => starts.has(span.start)) }
  }
}

// Scrolls a short pane to its end, and returns the place in each title that came into view.
fn places_shown(edit desk: Desk) -> List<Text> {
  desk.resize_pane(60, 3)
  var places = List<Text>()
  for _ in 0..desk.terms.clauses.size * 3 {
    pane = desk.pane else panic("a list is open")
    for row in pane.visible_rows(desk.terms.value) {
      if row.is_title { places.push_unique(row.text.cut(',').0) }
    }

    desk.apply(:move(:down))
  }

  places
}

test "Ctrl-R in a definition shows the clauses that the model says it reaches" (
  unsorted: Plan,
  pick: u8,
) {
  plan = unsorted.sorted_by(paragraph => paragraph.section)
  everywhere = List.filled_by(plan.size, at => at)
  homes = everywhere.filter(at => plan[at].defines is not none)
  if homes.is_empty() { return }

  home = homes[pick % homes.size]
  var desk = Desk(with_headings(written(plan)))
  for command in [
    Command.find("{plan[home].section}.{home + 1} "),
    :find("“"),
    :move(:right),
    :show_reach,
  ] {
    desk.apply(command)
  }

  expect places_shown(edit desk) == everywhere
    .filter(at => leans_at_all(plan, at, home))
    .map(at => "Section {plan[at].section}.{at + 1}")
}
