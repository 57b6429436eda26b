// Returns each clause's body.
fn bodies(text: Str) -> Text {
  words = tokens.split(text)
  split(words).map(clause => tokens.spelling(words[clause.body.start..clause.body.end])).join("|")
}

expect bodies("FUND AGREEMENT\n\n4. Fees\nIt pays.\n4.1 Timing. It pays daily.")
  == "||It pays.|It pays daily."

expect bodies("It pays:\n(a) Management Fees; and\n(b) Costs. All of them.")
  == "It pays:|Management Fees; and|All of them."

expect bodies("“A” means a;\n“B” means b (the\n“C”).") == "“A” means a;|“B” means b (the “C”)."
expect bodies("ARTICLE I\nSection 1.1 It pays.") == "|It pays."

test "a wrapped paragraph is one clause, wherever its lines end" {
  expect bodies("It pays under\nSection 4.2. The rest is kept.\nIt is\n(a) due.")
    == "It pays under Section 4.2. The rest is kept. It is (a) due."
  line = "It pays all that is due from it on the last day of each calendar quarter."
  expect bodies("First.\n\n{line}\nIt keeps the rest.") == "First.|{line} It keeps the rest."
  expect bodies("It pays.\nIt keeps the rest.") == "It pays.|It keeps the rest."
}
