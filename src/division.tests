// Returns each clause's body.
fn bodies(text: Str) -> Text {
  words = tokens.split(text)
  split(words).0.map(clause => tokens.spelling(words[clause.body.start..clause.body.end])).join("|")
}

expect bodies("FUND AGREEMENT\n\n4. Fees\nIt pays.\n4.1 Timing. It pays daily.")
  == "||It pays.|It pays daily."

expect bodies("It pays:\n(a) Management Fees; and\n(b) Costs. All of them.")
  == "It pays:|Management Fees; and|All of them."

expect bodies("“A” means a;\n“B” means b (the\n“C”).") == "“A” means a;|“B” means b (the “C”)."
expect bodies("ARTICLE I\nSection 1.1 It pays.") == "|It pays."

test "a wrapped paragraph is one clause, wherever its lines end" {
  expect bodies("It pays under\nSection 4.2. The rest is kept.\nIt is\n(a) due.")
    == "It pays under Section 4.2. The rest is kept. It is (a) due."
  line = "It pays all that is due from it on the last day of each calendar quarter."
  expect bodies("First.\n\n{line}\nIt keeps the rest.") == "First.|{line} It keeps the rest."
  expect bodies("It pays.\nIt keeps the rest.") == "It pays.|It keeps the rest."
}

test "an item may follow its section's number or caption, or its parent's marker" {
  expect bodies("5.4 Notices. (a) It pays.\n(b) (i) It waits.") == "|It pays.||It waits."
  expect bodies("5.4{each("", " ", "\n")}(a)(i) It pays.") == "||It pays."
  expect bodies("5.4 Notices.\n5.4(a) It pays.\n5.4(b) It waits.") == "|It pays.|It waits."
  expect bodies("5.4 It pays (a) cash or (b) notes.") == "It pays (a) cash or (b) notes."
}

test "a list needs no punctuation" {
  expect bodies("It pays the sum of\n(a) cash; plus\n(i) notes\n(ii) bills\n(b) land")
    == "It pays the sum of|cash; plus|notes|bills|land"
  expect bodies("(u) cash:\n(v) notes\n(vi) bills\n(v) land") == "cash:|notes|bills|land"
  expect bodies("It is “due.”\n(c) It pays.") == "It is “due.”|It pays."
}

test "a marker that a wrapped line happens to begin with isn't an item" {
  (line, rest) = each(
    ("It pays under clause", "(b) today."),
    ("It pays under clauses (a) and", "(b) today."),
    ("It pays within thirty", "(30) days."),
    ("It pays in", "(i) cash or (ii) notes."),
  )
  expect bodies("(a) {line}\n{rest}\n(b) It waits.") == "{line} {rest}|It waits."
}
