// Lists that are numbered "1." and "2.", as sections are.
import ./analysis { Analysis }
import ./shown { faults, paragraphs, reached }

test "a circle may pass through a numbered list" {
  terms = paragraphs("""
    Section 1.1 "Fee" means the sum of:
    1. the Base; and
    2. the Bonus.
    Section 1.2 "Base" means ten dollars.
    Section 1.3 "Bonus" means half of the Fee.
    """)
  expect faults(terms) == ["Circular: Fee | Fee → Bonus → Fee"]
}

test "a section's own definition holds in its numbered list" {
  terms = paragraphs("""
    1. "Rate" means one percent.
    2. In this Section, "Rate" means two percent. It shall:
    1. pay at the Rate; and
    2. report the Rate.
    3. It lends at the Rate.
    """)
  expect reached(terms, 1) == ["Section 2", "Section 2"]
  expect reached(terms, 0) == ["Section 3"]
  expect faults(terms) == []
}

table Pause     | text: Str {
  semicolon     | ";"
  comma         | ","
  and_next      | "; and"
  operator      | ", plus"
  either        | "; and/or"
  within_quotes | " or “cash,”"
}

table Wording | text: Str {
  small       | "the Rate"
  capital     | "The Rate"
  sum         | "$5 or the Rate"
  wrapped     | "the greater of ten and\nthe Rate"
  sentences   | "one. It pays the Rate"
  with_items  | "the sum of:\n(x) one; and\n(y) the Rate"
  marked      | "(x) the Rate"
}

// Only the first entry has to end with a pause.
data Entry { wording: Wording, pause: Pause, is_bare: Bool }

type Entries = List<Entry> where 2 <= it.size <= 12

table Leader | text: Str {
  in_section | "2. “Fee” means the sum of:"
  limited    | "2. In this Section, “Rate” means two. “Fee” means the sum of:"
  in_item    | "2. Terms\n(a) In this clause (a), “Rate” means two. “Fee” means the sum of:"
  by_caption | "2. Notice periods. (a) “Fee” means the sum of:"
}

fn listed(entries: Entries, is_numbered: Bool, gap: Str) -> Text {
  var text = ""
  for at, entry in entries {
    wording = if at == 0 and entry.wording is :with_items { Wording.small } else { entry.wording }
    ending = if at + 1 == entries.size {
      "."
    } else if at > 0 and entry.is_bare and gap == "\n\n" {
      ""
    } else {
      entry.pause.text
    }

    text.add("{gap}{if is_numbered { "{at + 1}." } else { "•" }} {wording.text}{ending}")
  }

  text
}

// Where each use is, which definition it has, and whether it's in the meaning of "Fee".
fn readings(text: Str) -> List<(Text, Text, Bool)> {
  terms = Analysis(text)
  fee = terms.definitions.first_where(each => each.name == "Fee") else panic("it's defined")
  terms.uses.map(
    use => (terms.place(use.clause), terms.title(use.definition), fee.meaning.has(use.span.start))
  )
}

test "a numbered list is read just as it would be with bullets" (
  leader: Leader,
  drawn: Entries,
  is_spaced: Bool,
) {
  gap = if is_spaced { "\n\n" } else { "\n" }
  before = "1. “Rate” means one.\n{leader.text}"

  // The next section has the number that the list would go on with.
  after = "{if leader.text.contains("(a)") { "\n(b) It keeps the Rate." } else { "" }}\n{drawn.size + 1}. It lends at the Rate."
  numbered = readings(before + listed(drawn, true, gap) + after)
  expect numbered.count(reading => reading.2) == drawn.size
  expect numbered.last() == ("Section {drawn.size + 1}", "Rate", false)
  if drawn.all(entry => entry.pause is not :either | :operator | :within_quotes) or is_spaced {
    expect numbered == readings(before + listed(drawn, false, gap) + after)
  }
}

test "a numbered list completes the meaning in a bullet, and no more" {
  list = "the sum of:\n1. one; and\n2. two."
  text = "1. Terms\n• “Fee” means {list}\n• It pays."
  expect Analysis(text).definitions[0].meaning.of(text) == list
}

test "any other number still begins a section" {
  (text, sections) = each(
    ("It is agreed:\n1. It pays; and\n2. It waits.", "1 2"),
    ("5. It is agreed.\n1. It pays; and\n2. It waits.", "5 1 2"),
    ("5. It is agreed:\n1. It pays.\n2. It waits.", "5 1 2"),
    ("5. It is agreed:\n1. It pays; it waits\n2. It waits.", "5 1 2"),
    ("5. It is agreed:\n1. It pays $1,000\n2. It waits.", "5 1 2"),
    ("5. It is agreed:\n6. It pays; and\n7. It waits.", "5 6 7"),
    ("5. It shall:\n1. pay; and\n2. wait;\n6. It waits;\n3. It ends.", "5 6 3"),
    ("2. It shall:\n1. pay; and\n2. say “done.”\n3. It waits.", "2 3"),
    ("2. It shall:\n1. pay; and\n2. wait,\nin each case today.\n3. It waits.", "2 3"),
    ("2. It shall:\n1. pay; and\n2. wait.\nIt also lends;\n3. It waits.", "2 3"),
  )
  found = paragraphs(text).outline.sections
  expect found.map(section => section.number.key[..]).join(" ") == sections
}
