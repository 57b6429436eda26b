// Writes drafts from a plan, and compares what's found in them with a plain reading of SPEC.md.
// The model works on the plan and never on the text, and calls none of the code that it checks.
import text_search
import ./analysis { Analysis }
import ./desk { Command, Desk }
import ./problems
import ./reach
import ./renaming { Renaming }
import ./target

table Word | text: Str {
  net      | "Net"
  asset    | "Asset"
  value    | "Value"
}

type Term = List<Word> where 1 <= it.size <= 3
type Wording = List<Term> where it.size <= 3
type Place = Int where 1 <= it <= 3

// A paragraph defines a term, or else just uses some. Each item of `wording` is a run of words.
data Paragraph { section: Place, defines: Term?, is_local: Bool, wording: Wording, is_plural: Bool }

type Plan = List<Paragraph> where it.size <= 12

fn spelled(words: [Word]) -> Text { words.map(word => word.text).join(" ") }

fn written(plan: [Paragraph]) -> Text { written_with(plan, (_, run) => copy run) }

// `reworded` may give a paragraph's run other words.
fn written_with(plan: [Paragraph], reworded: fn(Paragraph, [Word]) -> List<Word>) -> Text {
  var text = ""
  for at, paragraph in plan {
    text.add("{paragraph.section}.{at + 1} ")
    if paragraph.defines is some(term) {
      text.add(
        "{if paragraph.is_local { "For purposes of this Section, " } else { "" }}“{spelled(term)}” means one"
      )
    } else {
      text.add("It pays one")
    }

    for run in paragraph.wording {
      text.add(
        " or the {spelled(reworded(paragraph, run))}{if paragraph.is_plural { "s" } else { "" }}"
      )
    }

    text.add(".\n")
  }

  text
}

// With no line of its own for Section 1, "this Section" in 1.2 would be 1.2.
fn with_headings(text: Str) -> Text {
  var draft = "", section = ""
  for line in text.lines() {
    if line[..1] != section { draft.add("{line[..1]}. Heading\n") }
    section = line[..1]
    draft.add("{line}\n")
  }

  draft
}

// The paragraph whose definition governs some words in a section.
fn governor(plan: [Paragraph], words: [Word], section: Int) -> Int? {
  own = plan.find_where(
    each => each.defines is some(term)
      and term == words
      and each.is_local
      and each.section == section
  )
  own
    else plan.find_where(each => each.defines is some(term) and term == words and not each.is_local)
}

// The words of a run from `start` to `end` are the term of the paragraph `home`.
data Mention { start: Int, end: Int, home: Int }

// Takes the longest term in a run, and then reads what's on each side of it.
fn mentions(plan: [Paragraph], run: [Word], section: Int, offset: Int = 0) -> List<Mention> {
  for size in reverse 1..run.size + 1 {
    for start in 0..=run.size - size {
      end = start + size
      home = governor(plan, run[start..end], section) else continue
      return mentions(plan, run[..start], section, offset)
        + [Mention { start: offset + start, end: offset + end, home }]
        + mentions(plan, run[end..], section, offset + end)
    }
  }

  []
}

fn read_run(plan: [Paragraph], run: [Word], section: Int) -> List<Int> {
  mentions(plan, run, section).map(mention => mention.home)
}

fn leans_on(plan: [Paragraph], at: Int) -> List<Int> {
  plan[at].wording.flat_map(run => read_run(plan, run, plan[at].section))
}

fn leans_at_all(plan: [Paragraph], at: Int, target: Int) -> Bool {
  var found = leans_on(plan, at)
  for _ in plan {
    found = Set.of(found + found.flat_map(each => leans_on(plan, each))).keys()
  }

  found.has(target)
}

// The paragraph that a clause is, from its number.
fn paragraph_of(terms: Analysis, clause: Size) -> Int {
  ((terms.place(clause).cut('.').1 else "").to_int() else panic("it's a paragraph")) - 1
}

test "uses, circles, unused terms and reach agree with the model" (unsorted: Plan) {
  plan = unsorted.sorted_by(paragraph => paragraph.section)
  terms = Analysis(with_headings(written(plan)))
  homes = terms.definitions.map(definition => paragraph_of(terms, definition.clause))
  everywhere = List.filled_by(plan.size, at => at)
  expect homes == everywhere.filter(at => plan[at].defines is not none)

  for at in everywhere {
    uses = terms.uses.filter(use => paragraph_of(terms, use.clause) == at)
    expect uses.map(use => homes[use.definition]) == leans_on(plan, at)
  }

  listed = problems.find(terms)
  for number, home in homes {
    is_shown = listed.any(problem => problem is :circular(circle) and circle.has(number))
    expect is_shown == leans_at_all(plan, home, home)

    is_idle =
      listed.any(problem => problem is :unused(idle) | :repeated(idle, _) and idle == number)
    expect is_idle == everywhere.all(at => not leans_on(plan, at).has(home))

    reached =
      reach.find(terms, number).contacts.map(contact => paragraph_of(terms, contact.use.clause))
    expect reached == everywhere.filter(at => leans_at_all(plan, at, home))
  }
}

fn is_all_terms(plan: [Paragraph], run: [Word], section: Int) -> Bool {
  read_run(plan, run, section).sum(at => plan[at].defines?.size else 0) == run.size
}

test "a run of words is a problem if any of it has no meaning there" (unsorted: Plan) {
  plan = unsorted.sorted_by(paragraph => paragraph.section)
  text = with_headings(written(plan))
  listed = problems.find(Analysis(text))
  starts = text_search.find_all(text, " or the ").map(found => found.end)
  runs = plan.flat_map(paragraph => paragraph.wording.map(run => (run, paragraph.section)))
  for at, (run, section) in runs {
    (start, end) = (starts[at], starts[at] + spelled(run).size)
    is_missing = listed.any(
      problem => problem is :missing(found) and found.spans.any(span => span.start == start)
    )
    is_stray = listed.any(
      problem => problem is :stray(strays) and strays.any(stray => start <= stray.span.start < end)
    )
    if is_all_terms(plan, run, section) {
      expect not is_missing
    } else {
      expect is_missing or is_stray
    }
  }

  for problem in listed {
    if problem is :missing(found) { expect found.spans.all(span => starts.has(span.start)) }
  }
}

// Scrolls a short pane to its end, and returns the place in each title that came into view.
fn places_shown(edit desk: Desk) -> List<Text> {
  desk.resize_pane(60, 3)
  var places = List<Text>()
  for _ in 0..desk.terms.clauses.size * 3 {
    pane = desk.pane else panic("a list is open")
    for row in pane.visible_rows(desk.terms.value) {
      if row.is_title { places.push_unique(row.text.cut(',').0) }
    }

    desk.apply(:move(:down))
  }

  places
}

test "Ctrl-R in a definition shows the clauses that the model says it reaches" (
  unsorted: Plan,
  pick: u8,
) {
  plan = unsorted.sorted_by(paragraph => paragraph.section)
  everywhere = List.filled_by(plan.size, at => at)
  homes = everywhere.filter(at => plan[at].defines is not none)
  if homes.is_empty() { return }

  home = homes[pick % homes.size]
  var desk = Desk(with_headings(written(plan)))
  for command in [
    Command.find("{plan[home].section}.{home + 1} "),
    :find("“"),
    :move(:right),
    :show_reach,
  ] {
    desk.apply(command)
  }

  expect places_shown(edit desk) == everywhere
    .filter(at => leans_at_all(plan, at, home))
    .map(at => "Section {plan[at].section}.{at + 1}")
}

// Whether a mention is inside words that already spell a name, and that no term runs out of.
fn is_in_name(mention: Mention, all: [Mention], run: [Word], name: [Word]) -> Bool {
  any start in 0..=run.size - name.size {
    start <= mention.start
      and mention.end <= start + name.size
      and run[start..start + name.size] == name
      and [start, start + name.size].all(edge => not all.any(each => each.start < edge < each.end))
  }
}

// A run once a paragraph's term is renamed, and where each of its mentions then starts.
fn renamed_run(
  plan: [Paragraph],
  run: [Word],
  section: Int,
  home: Int,
  name: [Word],
) -> (List<Word>, List<Int>) {
  all = mentions(plan, run, section)
  var words = List<Word>(), starts = List<Int>(), done = 0
  for mention in all {
    words.extend(run[done..mention.start])
    starts.push(words.size)
    changes = mention.home == home and not is_in_name(mention, all, run, name)
    words.extend(if changes { name } else { run[mention.start..mention.end] })
    done = mention.end
  }

  words.extend(run[done..])
  (words, starts)
}

// The draft after a rename, and the paragraphs to be warned of. It's none if it's to be refused.
fn renamed(plan: [Paragraph], home: Int, name: Term) -> (Text, List<Int>)? {
  own = plan[home]
  if plan.any(
    each => each.defines == name
      and each.is_local == own.is_local
      and (not own.is_local or each.section == own.section)
  ) {
    return none
  }

  var new_plan = copy plan, warned = List<Int>()
  new_plan[home].defines = name
  for at, paragraph in plan {
    for run in paragraph.wording {
      (words, starts) = renamed_run(plan, run, paragraph.section, home, name)
      var added = mentions(new_plan, words, paragraph.section)
      for number, was in mentions(plan, run, paragraph.section) {
        now = try mentions(new_plan, words, paragraph.section)
          .first_where(each => each.start <= starts[number] < each.end and each.home == was.home)
        is_absorbed =
          was.home == home and is_in_name(was, mentions(plan, run, paragraph.section), run, name)
        if now.start == starts[number] and not is_absorbed { added.retain(each => each != now) }
      }

      if not added.is_empty() { warned.push_unique(at) }
    }
  }

  text = written_with(
    new_plan,
    (paragraph, run) => renamed_run(plan, run, paragraph.section, home, name).0,
  )
  (with_headings(text), warned)
}

fn expect_model_rename(plan: [Paragraph], terms: Analysis, number: Size, name: Term) {
  var renaming = Renaming(target.of_definition(number, terms))
  renaming.answer(spelled(name), terms)
  if renaming.stage is :other_number { renaming.answer("", terms) }

  (text, warned) = renamed(plan, paragraph_of(terms, terms.definitions[number].clause), name) else {
    expect renaming.objection is not none
    return
  }

  :preview(found) = renaming.stage else panic("it's refused")
  expect found.rewrite.after == text
  expect found.warnings.map(each => each.place)
    == warned.map(at => "Section {plan[at].section}.{at + 1}")
}

// A term of one word is added, and the draft's own runs are tried as names, since those are the
// ones that clash or are there already.
test "a rename is refused, or writes and warns of what the model says" (
  unsorted: Plan,
  word: Word,
  name: Term,
  pick: u8,
) {
  short = Paragraph { section: 1, defines: [word], is_local: false, wording: [], is_plural: false }
  plan = ([short] + unsorted).sorted_by(paragraph => paragraph.section)
  terms = Analysis(with_headings(written(plan)))
  for each_name in [name] + plan.flat_map(paragraph => copy paragraph.wording).first_items(4) {
    for number in [0, pick % terms.definitions.size] {
      expect_model_rename(plan, terms, number, each_name)
    }
  }
}
