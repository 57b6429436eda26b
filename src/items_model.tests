// Writes a section of nested items from a plan, and compares what's found in it with the plan.
// Every row of the plan uses "Day" once, so the uses say how each row was read.
import ./analysis { Analysis }

table Ending | text: Str {
  period     | "."
  quoted     | ", or “one.”"
  semicolon  | "; and"
  operator   | "; plus"
  bare       | ""
}

// These bring a list up to the markers that are both letters and numerals.
table Run | count: Size {
  one     | 1
  two     | 2
  to_iv   | 4
  to_h    | 8
  to_u    | 21
}

type Depth = Int where 0 <= it <= 4

// Where the first item of a list is written.
type Start = own_line | after_space | joined | after_title | after_small_letters

// How a limit names its item. A number picks any of the items.
type Naming = this_section | this_clause | this_subsection | section(u8) | clause_of(u8) | absent

// A definition of "Day", and where its limit is written.
data Limit { naming: Naming, position: Position }

type Position = before | after | lead_in

data Step {
  depth: Depth,
  run: Run,
  start: Start,
  is_short: Bool,
  ending: Ending,
  has_paragraph: Bool,
  limit: Limit?,
}

type Plan = List<Step> where 1 <= it.size <= 8

// `path` has the item's position in each list, from the outermost. A paragraph has no marker, and
// the path of the item that it's in.
data Row { path: List<Size>, step: Step, is_paragraph: Bool = false, limit: Limit? = none }

fn marker(depth: Size, position: Size) -> Text {
  units = ["", "i", "ii", "iii", "iv", "v", "vi", "vii", "viii", "ix"]
  numeral = "x".repeat(position / 10) + units[position % 10]
  at = (position - 1) % 26
  letter = "abcdefghijklmnopqrstuvwxyz"[at..at + 1].repeat((position + 25) / 26)
  names: List<Text> = [letter, numeral, letter.upper_ascii(), "{position}", numeral.upper_ascii()]
  "({names[depth]})"
}

fn markers(path: [Size]) -> Text {
  List.filled_by(path.size, depth => marker(depth, path[depth])).join("")
}

// Ends the lists below a depth. No reader could tell a lone (i) under (h) from the letter, or a
// last letter (v) from the numeral after (iv), so such a list gets another item.
fn end_lists(edit rows: List<Row>, edit path: List<Size>, size: Size) {
  while path.size > size {
    while path[path.size - 1] is 1 | 22 | 24 {
      path[path.size - 1] += 1
      rows.push(Row { path, step: rows[rows.size - 1].step })
    }

    _ = path.pop()
  }
}

// An item runs to the next of its list, so a paragraph before that one is in it. A paragraph after
// the last item is in none, unless that has a caption.
fn rows_of(plan: Plan) -> List<Row> {
  var rows = List<Row>(), path = List<Size>()
  for step in plan {
    end_lists(edit rows, edit path, step.depth + 1)
    if path.size <= step.depth {
      path.push(0)
    } else if step.has_paragraph {
      rows.push(Row { path, step, is_paragraph: true })
    }

    for count in 0..step.run.count {
      path[path.size - 1] += 1
      rows.push(Row { path, step, limit: if count == 0 { step.limit } else { none } })
      if path[path.size - 1] >= 30 { break }
    }
  }

  end_lists(edit rows, edit path, 0)
  rows.push(Row { path: [], step: plan[0], is_paragraph: true })
  for at in 0..rows.size {
    if rows[at].is_paragraph { rows[at].path = path_of_paragraph(rows, at) }
  }

  rows
}

// If a list's last two items each have only a caption on their line, and a paragraph below, then
// the paragraphs below the last are in it.
fn path_of_paragraph(rows: [Row], at: Size) -> List<Size> {
  above = rows[at - 1].path
  for size in reverse rows[at].path.size + 1..above.size + 1 {
    last = copy above[..size]
    if is_captioned(rows, last) and is_captioned(rows, last[..size - 1] + [last[size - 1] - 1]) {
      return last
    }
  }

  rows[at].path
}

// No lead-in here has more than six words.
fn is_captioned(rows: [Row], path: [Size]) -> Bool {
  at = rows.find_where(row => row.path == path) else return false
  has_words(rows, at) and match rows[at].limit {
    some(limit) => limit.position is :lead_in
    none => rows[at].step.is_short and rows[at + 1].is_paragraph
  }
}

// A row has no words of its own if its first item follows on the same line.
fn has_words(rows: [Row], at: Size) -> Bool {
  not (rows.get(at + 1) is some(next)
    and next.path.size > rows[at].path.size
    and next.step.start is not :own_line)
}

// The path of the item that a row's limit names. No list is long enough to have the absent one.
fn target(rows: [Row], row: Row, naming: Naming) -> List<Size> {
  items = rows.filter(each => not each.is_paragraph)
  match naming {
    :this_section | :this_clause => row.path
    :this_subsection => [row.path[0]]
    :section(pick) | :clause_of(pick) => items[pick % items.size].path
    :absent => [52]
  }
}

fn definition(rows: [Row], row: Row, limit: Limit) -> Text {
  path = target(rows, row, limit.naming)
  own = marker(path.size - 1, path[path.size - 1])
  reference = match limit.naming {
    :this_section => "this Section 5.4{markers(path)}"
    :this_clause => "this clause {own}"
    :this_subsection => "this subsection"
    :section(_) | :absent => "Section 5.4{markers(path)}"
    :clause_of(_) => "clause {own} of Section 5.4{markers(path[..path.size - 1])}"
  }

  match limit.position {
    :before => " For purposes of {reference}, “Day” means one."
    :after if reference.starts_with("this") =>
      " “Day” means one for the purposes of {reference} only."
    :after => " “Day” means, in {reference}, one."
    :lead_in => " In {reference}:\n“Day” means one."
  }
}

fn written(rows: [Row]) -> Text {
  var text = "1. “Day” means a weekday.\n" + match rows[0].step.start {
    :own_line => "Section 5.4 Notices.\n"
    :after_space | :after_title => "Section 5.4 Notices. "
    :after_small_letters => "Section 5.4 Notice periods. "
    :joined => "5.4"
  }

  for at, row in rows {
    if row.is_paragraph {
      text.add("\nIt waits a Day.\n")
      continue
    }

    next = rows[at + 1]
    text.add(marker(row.path.size - 1, row.path[row.path.size - 1]))
    if has_words(rows, at) {
      if row.limit is some(limit) { text.add(definition(rows, row, limit)) }
      ends_paragraph = next.is_paragraph or row.limit?.position == :lead_in
      text.add(if row.step.is_short { " It waits for one" } else { " It waits for just one" })
      text.add(" more Day{if ends_paragraph { "." } else { row.step.ending.text }}\n")
    } else {
      text.add(match next.step.start {
        :own_line | :joined => ""
        :after_space => " "
        :after_title => " Status of Lenders. "
        :after_small_letters => " Status of lenders. "
      })
    }
  }

  text
}

fn worded(rows: [Row]) -> List<Row> {
  List.filled_by(rows.size, at => at).filter(at => has_words(rows, at)).map(at => rows[at])
}

test "the place that's shown for any words is the item that they were written in" (plan: Plan) {
  rows = rows_of(plan)
  terms = Analysis(written(rows))
  expect terms.uses.map(use => terms.place(use.clause))
    == worded(rows).map(row => "Section 5.4{markers(row.path)}")
}

test "a definition governs all of its item, unless a narrower one does, and nothing else" (
  plan: Plan,
) {
  rows = rows_of(plan)
  terms = Analysis(written(rows))

  // The general definition comes first, and its empty path is around every row.
  var limits: List<List<Size>> = [[]]
  for row in worded(rows) {
    if row.limit is some(limit) { limits.push(target(rows, row, limit.naming)) }
  }

  expect terms.definitions.size == limits.size
  expect terms.uses.map(use => Int(use.definition))
    == worded(rows).filter_map(row => limits.find_min_by(limit => if row.path.starts_with(limit) {
      -limit.size
    } else {
      1
    }))
}
