import ./shown { faults, headwords, paragraphs, reached }

test "an item may begin after its parent's caption" {
  terms = paragraphs("""
    1. "Form" means a letter.
    2. Taxes.
    (a) Payments. It sends a Form.
    (b) Status of {each("lenders", "Lenders")}. (i) For purposes of this clause (i), "Form" means a tax return. It files a Form.
    (ii) It keeps a Form.
    """)
  expect headwords(terms) == ["Form: 2", "Form (Section 2(b)(i)): 1"]
  expect reached(terms, 0) == ["Section 2(a)", "Section 2(b)(ii)"]
  expect faults(terms) == []
}

test "no other marker in the middle of an item's line begins an item" {
  (own, rest, below) = each(
    ("(a)", "It pays. (b) It waits for a Day.", "(c) It ends."),
    ("(a)", "Payments. (b) It waits for a Day.", "(c) It ends."),
    ("(h)", "Payments. (i) It waits for a Day.", "(j) It ends."),
    ("(a)", "It pays. It lends. (i) It waits for a Day.", "(ii) It ends."),
    ("(a)", "It pays. (i) It waits for a Day.", "(b) It lends. (i) One.\n(ii) Two."),
    ("(a)", "It pays. (i) It waits for a Day.", "(b)(i) One.\n(ii) Two."),
    ("(a)", "“Fee” means ten. (i) It waits for a Day.", "(ii) It ends."),
  )
  terms = paragraphs("1. “Day” means one.\n2. Terms.\n{own} {rest}\n{below}")
  expect terms.uses.map(use => terms.place(use.clause)) == ["Section 2{own}"]
}
