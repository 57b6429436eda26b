const draft = """
  1. “Day” means a weekday.
  2. “Date” means the last Day.
  3. “Fee” means 2% on each Date.
  4. It pays the Fee:
  (a) in cash; and
  (b) with the Fee for the whole of the quarter before, within two Days.
  5. In this Section, “Day” means any day. It waits a Day.
  """

fn reached(changed: Size) -> List<Text> {
  terms = Analysis(draft)
  found = find(terms, changed)
  List.filled_by(found.contacts.size, at => {
    entry = found.entry(at, terms)
    "{entry.title} | {entry.lines.join(" | ")}"
  })
}

test "a general meaning reaches through other definitions, but not into a section with its own" {
  expect reached(0) == [
    "Section 2, in “Date” | 2. “Date” means the last Day.",
    "Section 3, in “Fee” | 3. “Fee” means 2% on each Date. | Through Date → Day",
    "Section 4 | 4. It pays the Fee: | Through Fee → Date → Day",
    "Section 4(b) | …quarter before, within two Days.",
  ]
}

expect reached(3) == ["Section 5 | …means any day. It waits a Day."]

test "a nested item is cited with the items around it" {
  terms = Analysis("""
    1. "Business Day" means a weekday.
    Section 5.4 Notices.
    (a) Calls are made on a Business Day.
    (b) Notice is given on a Business Day, and:
    (i) a reply is due on the next Business Day; and
    (ii) it may be sent:
    (A) by hand on a Business Day; or
    (B) by post.
    (c) Payments are made on a Business Day.
    """)
  expect find(terms, 0).contacts.map(contact => title(terms, contact.use)) == [
    "Section 5.4(a)",
    "Section 5.4(b)",
    "Section 5.4(b)(i)",
    "Section 5.4(b)(ii)(A)",
    "Section 5.4(c)",
  ]
}

test "a general meaning reaches a section that only points to it" {
  terms = Analysis("""
    1. “Fee” means 2%.
    2. In this Section, “Fee” has the meaning given in Section 1. It pays the Fee.
    """)
  expect find(terms, 0).contacts.map(contact => title(terms, contact.use)) == ["Section 2"]
}
