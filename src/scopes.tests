import ./analysis { Analysis }
import ./division
import ./glossary
import ./shown { faults, headwords, reached, unfolded }
import ./unfolding { Unfolding }

const draft = "ARTICLE I\n1.1 Terms.\n1.1.1 It is here.\n2. Costs\nSchedule A\n2. Rates"

// Reads a phrase as if it were written in Section 1.1.1.
fn scope_of(phrase: Str) -> Text {
  words = tokens.split(draft)
  sections = Outline(words, division.split(words).0, draft.size)
  here = draft.cut_text("here").0.size
  setting = Setting {
    outline: sections,
    paragraph: Span { start: here, end: here + 4 },
    definition: Span { start: here, end: here + 4 },
    label: "Section 1.1.1",
  }

  match among(tokens.split(phrase), setting) {
    none => "no limit"
    some(:general) => "general"
    some(:limited(label, _)) => label
    some(:unknown(written)) => "unknown: {written}"
  }
}

expect scope_of("For purposes of this Section,") == "Section 1.1"
expect scope_of("As used in this subsection,") == "Section 1.1.1"
expect scope_of("Despite that, solely in this Article,") == "Article I"
expect scope_of("For the purposes of Section 2 only,") == "Section 2"
expect scope_of("In Section 2 of Schedule A,") == "Schedule A, Section 2"
expect scope_of("In Section 2 of this Agreement,") == "Section 2"
expect scope_of("For purposes of this definition,") == "one paragraph of Section 1.1.1"
expect scope_of("In this Agreement,") == "general"

expect scope_of("In Section 9,") == "unknown: Section 9"
expect scope_of("In this Schedule,") == "unknown: this Schedule"
expect scope_of("In Sections 1 and 2, the term") == "unknown: Sections 1 and 2"
expect scope_of("In Section 1.1 and Section 2,") == "unknown: Section 1.1 and Section 2"

expect scope_of("Except for purposes of Section 2,") == "no limit"
expect scope_of("As provided in Section 2,") == "no limit"
expect scope_of("For purposes of Section 704(b) of the Code,") == "no limit"
expect scope_of("The sums in clause (a) and in clause (b)") == "no limit"
expect scope_of("The sums (a) here and (b) in Section 2") == "no limit"

fn notices(limit: Str) -> Analysis {
  Analysis("""
    1. "Business Day" means a weekday.
    Section 5.4 Notices.
    (a) Calls are made on a Business Day.
    (b) For purposes of {limit}, "Business Day" means any day. Notice is given on a Business Day, and:
    (i) a reply is due on the next Business Day; and
    (ii) it may be sent by hand.
    (c) Payments are made on a Business Day.
    """)
}

test "a definition that's limited to an item holds there and below, and nowhere else" {
  terms = notices(
    each(
      "this Section 5.4(b)",
      "this clause (b)",
      "this subsection (b)",
      "this paragraph (b)",
      "this subsection",
    )
  )
  expect headwords(terms) == ["Business Day: 2", "Business Day (Section 5.4(b)): 2"]
  expect faults(terms) == []
  expect reached(terms, 0) == ["Section 5.4(a)", "Section 5.4(c)"]
  expect reached(terms, 1) == ["Section 5.4(b)", "Section 5.4(b)(i)"]

  (root, term) = terms.term_at(terms.text.size - 1) else panic("(c) ends with a term")
  expect unfolded(Unfolding(root, term), terms) == " ⟦a weekday⟧"
}

test "a limit may name a nested item" {
  expect headwords(notices("Section 5.4(b)(i)"))
    == ["Business Day: 3", "Business Day (Section 5.4(b)(i)): 1"]
}

test "a limit to an item that isn't there is an unknown section" {
  terms = notices("Section 5.4(z)")
  expect headwords(terms) == ["Business Day: 4", "Business Day: 0"]
  expect faults(terms) == [
    "Unknown section: Business Day | Defined in Section 5.4(b) for “Section 5.4(z)”, which isn't one section of this draft.",
  ]
}

test "an item on its heading's line keeps its limit" {
  terms = Analysis("""
    Section 5.4 Notices. (a) For purposes of this Section 5.4(a), "Call Notice" means a letter. It sends a Call Notice.
    (b) It keeps each Call Notice.
    """)
  expect glossary.headwords(terms).map(each => each.entry(terms).lines[1])
    == ["Defined in Section 5.4(a), for Section 5.4(a) only. 1 use."]
  expect faults(terms) == [
    "Out of its section: Call Notice (Section 5.4(a)) | Not defined elsewhere, but used in Section 5.4(b).",
  ]
}

// Reads a limit as if it were written in Section 5.4(b)(i).
fn item_scope_of(limit: Str) -> Text {
  terms = Analysis("""
    5. Calls
    5.3 Fees. (d) It pays.
    5.4 Notices.
    (a) It waits.
    (b) It sends:
    (i) for purposes of {limit}, "Day" means one; and
    (ii) a letter.
    """)
  match terms.definitions[0].scope {
    :general => "general"
    :limited(label, _) => label
    :unknown(written) => "unknown: {written}"
  }
}

test "a marker alone is the nearest item that has it, in its own section" {
  expect item_scope_of(each("this clause (i)", "this sub-clause (i)", "this clause (b)(i)"))
    == "Section 5.4(b)(i)"
  expect item_scope_of(each("clause (ii) below", "clause (ii) of this subsection"))
    == "Section 5.4(b)(ii)"
  expect item_scope_of(each("paragraph (a)", "clause (a) of this Section")) == "Section 5.4(a)"
  expect item_scope_of("clause (d) of Section 5.3") == "Section 5.3(d)"
  expect item_scope_of("this clause (d)") == "unknown: clause (d)"
  expect item_scope_of("clause (a) of Section 5.3") == "unknown: clause (a)"
  expect item_scope_of("this Section 5.4(b) of the Agreement") == "Section 5.4(b)"
}

test "a limit that isn't one item of this draft is never widened" {
  limit = each(
    "Section 5.4(i)",
    "Section 5(a)",
    "Section 9(a)",
    "Section 5.4(a) and (b)",
    "Section 5.4(a), (b) or (c)",
    "Section 5.4(a) and Section 5.4(b)",
    "clause (a) and clause (b)",
    "subsections (a) through (b)",
  )
  expect item_scope_of(limit) == "unknown: {limit}"
  expect item_scope_of("clause (a) of the definition of Fee") == "unknown: clause (a)"
}

test "an item of a statute is no limit" {
  expect item_scope_of(
    each("Section 5.4(b)(ii) of the Code", "paragraph (2) of Section 704(c) of the Code")
  ) == "general"
}

test "a limit may follow the meaning in a list, or lead into a run of definitions" {
  item = each(
    "“Day” means one for purposes of this Section 2(a); and",
    "For purposes of this Section 2(a), (i) “Day” means one.",
  )
  expect Analysis("2. Terms\n(a) {item}\n(b) It ends.").title(0) == "Day (Section 2(a))"
}

test "where several lists have the same markers, a limit is to the one that it's written in" {
  lists = "1. Terms\n“Fee” means:\n(a) one; or\n(b) two.\n“Cost” means:\n(a) a Day; or\n"
  terms = Analysis("{lists}(b) a Day, and in this Section 1(b), “Day” means one.")
  expect terms.uses.size == 1 and terms.strays.size == 1
  expect Analysis("{lists}(b) two.\n2. In Section 1(b), “Day” means one.").definitions[2].scope
    == :unknown("Section 1(b)")
}

test "a limit is kept after a marker in the middle of a line" {
  definition = "For purposes of this Section 2(a), “Day” means one."
  expect Analysis("2. Terms\n(a) Days. (i) {definition}").title(0) == "Day (Section 2(a))"
  expect Analysis("2. It pays. It waits. (a) {definition}").definitions[0].scope
    == :unknown("Section 2(a)")
  expect Analysis("2. Notice periods. (a) {definition}\n(b) It ends.").title(0)
    == "Day (Section 2(a))"
}
