import ./shown

// Unfolds the term at the end of a draft.
fn unfolded_to(text: Str, levels: Size) -> Text {
  terms = Analysis(text)
  (root, term) = terms.term_at(text.size) else panic("there's a term at the end")
  var unfolding = Unfolding(root, term)
  for _ in 1..levels { _ = unfolding.deepen(terms) }
  term.of(text) + shown.unfolded(unfolding, terms)
}

const fees = "“Fee” means 2% of\n  Value on a Date.\n“Value” means cash on a Date, at Cost.\n“Date” means 1 May.\n“Cost” means price.\nIt pays Fees"

expect unfolded_to(fees, 1) == "Fees ⟦2% of Value on a Date⟧"
expect unfolded_to(fees, 2) == "Fees ⟦2% of Value ⟦cash on a Date, at Cost⟧ on a Date ⟦1 May⟧⟧"

expect unfolded_to(fees, 9)
  == "Fees ⟦2% of Value ⟦cash on a Date, at Cost ⟦price⟧⟧ on a Date ⟦1 May⟧⟧"

test "a circle is marked where it closes" {
  expect unfolded_to("“Fee” means Value.\n“Value” means cash less Fees.\nIt pays a Fee", 9)
    == "Fee ⟦Value ⟦cash less Fees ↻⟧⟧"
}

test "a meaning is read where it's written" {
  text = "1. “Day” means a. “Date” means a Day.\n2. In this Section, “Day” means b. It pays on a"
  expect unfolded_to("{text} Day", 2) == "Day ⟦b⟧"
  expect unfolded_to("{text} Date", 2) == "Date ⟦a Day ⟦a⟧⟧"
}

test "definitions that each use the next one twice don't double at each level" {
  text = List.filled_by(60, n => "“T{n}” means T{n + 1} or T{n + 1}.\n").join("") + "It is T0"
  expect unfolded_to(text, 60).count("⟦") == 60
}
