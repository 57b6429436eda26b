// Definitions that are limited to an item, as counsel sees them.
import ./analysis { Analysis }
import ./glossary
import ./problems
import ./reach
import ./unfolding { Unfolding }

fn notices(limit: Str) -> Analysis {
  Analysis("""
    1. "Business Day" means a weekday.
    Section 5.4 Notices.
    (a) Calls are made on a Business Day.
    (b) For purposes of {limit}, "Business Day" means any day. Notice is given on a Business Day, and:
    (i) a reply is due on the next Business Day; and
    (ii) it may be sent by hand.
    (c) Payments are made on a Business Day.
    """)
}

fn headwords(terms: Analysis) -> List<Text> {
  glossary.headwords(terms).map(each => "{each.entry(terms).title}: {each.use_count}")
}

fn faults(terms: Analysis) -> List<Text> {
  problems.find(terms).map(problem => {
    entry = problem.entry(terms)
    "{entry.title} | {entry.lines.join(" ")}"
  })
}

fn reached(terms: Analysis, changed: Size) -> List<Text> {
  found = reach.find(terms, changed)
  List.filled_by(found.contacts.size, at => found.entry(at, terms).title)
}

test "a definition that's limited to an item holds there and below, and nowhere else" {
  terms = notices(
    each(
      "this Section 5.4(b)",
      "this clause (b)",
      "this subsection (b)",
      "this paragraph (b)",
      "this subsection",
    )
  )
  expect headwords(terms) == ["Business Day: 2", "Business Day (Section 5.4(b)): 2"]
  expect faults(terms) == []
  expect reached(terms, 0) == ["Section 5.4(a)", "Section 5.4(c)"]
  expect reached(terms, 1) == ["Section 5.4(b)", "Section 5.4(b)(i)"]

  (root, term) = terms.term_at(terms.text.size - 1) else panic("(c) ends with a term")
  expect Unfolding(root, term).pieces(terms).map(piece => piece.text[..]).join("") == " ⟦a weekday⟧"
}

test "a limit may name a nested item" {
  expect headwords(notices("Section 5.4(b)(i)"))
    == ["Business Day: 3", "Business Day (Section 5.4(b)(i)): 1"]
}

test "a limit to an item that isn't there is an unknown section" {
  terms = notices("Section 5.4(z)")
  expect headwords(terms) == ["Business Day: 4", "Business Day: 0"]
  expect faults(terms) == [
    "Unknown section: Business Day | Defined in Section 5.4(b) for “Section 5.4(z)”, which isn't one section of this draft.",
  ]
}

test "an item on its heading's line keeps its limit" {
  terms = Analysis("""
    Section 5.4 Notices. (a) For purposes of this Section 5.4(a), "Call Notice" means a letter. It sends a Call Notice.
    (b) It keeps each Call Notice.
    """)
  expect glossary.headwords(terms).map(each => each.entry(terms).lines[1])
    == ["Defined in Section 5.4(a), for Section 5.4(a) only. 1 use."]
  expect faults(terms) == [
    "Out of its section: Call Notice (Section 5.4(a)) | Not defined elsewhere, but used in Section 5.4(b).",
  ]
}
