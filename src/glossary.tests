fn entries(text: Str) -> List<Entry> {
  terms = Analysis(text)
  headwords(terms).map(headword => headword.entry(terms))
}

test "the order ignores case and accents, and puts a general meaning first" {
  text = "1. In this Section, “Fee” means a.\n2. “ERISA” means b. “Fee” means c. “Élan” means d. “Equity” means e."
  expect entries(text).map(each => each.title)
    == ["Élan", "Equity", "ERISA", "Fee", "Fee (Section 1)"]
}

test "an entry has the meaning, where it holds, and any circle" {
  expect entries("1. In this Section, “Fee” means twice\n  the Fee.")[0].lines == [
    "twice the Fee.",
    "Defined in Section 1, for Section 1 only. 1 use.",
    "Circular: Fee (Section 1) → Fee (Section 1)",
  ]
}
