// One definition inside another.
import ./analysis { Analysis }
import ./shown { faults, meanings, paragraphs, reached }

test "an inner definition doesn't hide a circle through the outer one" {
  joiner = each("where", "provided that for purposes of this definition")
  fee = "2% of the Cost, {joiner} \"Cost\" means the price paid. It is reduced by the Rebate."
  terms =
    paragraphs("1. \"Fee\" means {fee}\n2. \"Rebate\" means half of the Fee.\n3. It pays the Fee.")
  expect meanings(terms)[..2] == ["Fee={fee}", "Cost=the price paid."]
  expect faults(terms) == ["Circular: Fee | Fee → Rebate → Fee"]
  expect reached(terms, 2) == ["Section 1, in “Fee”", "Section 2, in “Rebate”", "Section 3"]
}

test "a definition in brackets ends there, and makes up no circle" {
  fee = `2% of the Cost (where "Cost" means the price paid) less the Rebate.`
  terms =
    paragraphs("1. \"Fee\" means {fee}\n2. \"Rebate\" means half of the Cost.\n3. It pays the Fee.")
  expect meanings(terms)[..2] == ["Fee={fee}", "Cost=the price paid"]
  expect faults(terms) == [] and reached(terms, 2) == ["Section 1, in “Fee”", "Section 3"]
}

test "definitions that are joined in other ways stay side by side" {
  joiner = each(" and", ";", ", and the term")
  terms =
    paragraphs("1. \"Fee\" means 2%{joiner} \"Cost\" means the Fee plus tax.\n2. It pays the Cost.")
  expect meanings(terms) == ["Fee=2%", "Cost=the Fee plus tax."] and faults(terms) == []
}

// `meaning` is that of "Cost". One that isn't in brackets has the rest of its sentence.
table Inner | text: Str                                        | meaning: Str                                 | is_closed: Bool {
  bracketed | " (“Cost” means cash)"                           | "cash"                                       | true
  square    | " [where “Cost” means cash]"                     | "cash"                                       | true
  with_more | " (where “Cost” means cash (net) and “Tax” means duty)" | "cash (net)"                          | true
  sentences | " (where “Cost” means cash. It is net)"          | "cash. It is net"                            | true
  late      | " (it is net. “Cost” means cash)"                | "cash"                                       | true
  limited   | " (for purposes of this Section, “Cost” means cash)" | "cash"                                   | true
  plain     | ", where “Cost” means cash"                      | "cash."                                      | false
  the_term  | " where the\nterm “Cost” means cash"             | "cash."                                      | false
  marked    | ", where: (i) “Cost” means cash"                 | "cash."                                      | false
  purpose   | ", where, for this purpose, “Cost” means cash"   | "cash."                                      | false
  proviso   | "; provided that for purposes of this definition “Cost” means cash" | "cash."                   | false
  comma     | ", for the purposes of this definition, “Cost” means cash" | "cash."                            | false
  own_limit | ", where “Cost” means cash for purposes of this Section" | "cash for purposes of this Section." | false
  pair      | ", where “Cost” means cash and “Tax” means duty" | "cash"                                       | false
  second    | ", where “Cost” means cash, and where “Tax” means duty" | "cash"                                | false
  deeper    | ", where “Cost” means Net, where “Net” means cash" | "Net, where “Net” means cash."             | false
}

test "an outer definition has all that it would without the inner one, and the inner one's words" {
  inner = each(Inner.all)
  (before, after) = each(
    ("“Fee” means ", ""),
    ("In this Section, “Fee” means ", ""),
    ("It waits. “Fee” or “Fees” means ", ""),
    ("It pays a sum (the “Fee”) equal to ", ""),
    ("“Fee” means ", " for purposes of this Section"),
    ("It pays ", " (the “Fee”)"),
  )
  if not (inner.is_closed or after.is_empty()) { return }

  rest = if inner.is_closed { " less the Rebate{after}." } else { "." }
  later = each("", " It is net of the Rebate.", "\nIt is paid.\n“Toll” means one.")
  plain = Analysis("1. Definitions\n{before}the Cost plus Tax{rest}{later}")
  terms = Analysis("1. Definitions\n{before}the Cost plus Tax{inner.text}{rest}{later}")
  fee = terms.definitions.first_where(found => found.name == "Fee") else panic("it's defined")
  expect fee.meaning.of(terms.text)
    == plain.definitions[0].meaning.of(plain.text).replace("plus Tax", "plus Tax{inner.text}")
  expect (fee.scope is :general) == (plain.definitions[0].scope is :general)
  expect meanings(terms).has("Cost={inner.meaning}")
}

test "a definition after an inner one is beside the outer one, unless that has used its term" {
  inner = each(", where “Cost” means cash", " (where “Cost” means cash)")
  terms = Analysis("“Fee” means a Cost{inner}{each(", and", ";")} “Rebate” means half the Fee.")
  expect meanings(terms) == ["Fee=a Cost{inner}", "Cost=cash", "Rebate=half the Fee."]
}

test "a “where” that doesn't lead to the term puts nothing inside" {
  expect meanings(
    Analysis("“Site” means where it is{each(",", " and")} “Rent” means the Site's.")
  )[0] == "Site=where it is"
}

test "a limit before the inner definition is that one's, and one before that is the outer one's" {
  terms = Analysis(
    "1. “Fee” means a Cost for purposes of this Section{each(", where", "; provided that")} for purposes of this definition “Cost” means cash."
  )
  expect [terms.title(0), terms.title(1)]
    == ["Fee (Section 1)", "Cost (one paragraph of Section 1)"]
}

test "an entry below “where:” is inside the one above, which keeps its later paragraphs" {
  terms = paragraphs("""
    1. Definitions
    “Fee” means 2% of the Cost{each(", where:", ". For purposes of this definition:")}
    “Cost” means cash.
    It is net of the Rebate.
    “Rebate” means half the Fee.
    """)
  expect meanings(terms)[1] == "Cost=cash."
    and faults(terms) == ["Circular: Fee | Fee → Rebate → Fee"]
}

test "each entry on the line of “For purposes of this definition:” is inside the outer one" {
  fee = "a Cost. For purposes of this definition: “Cost” means a Tax. “Tax” means duty. It is net."
  expect meanings(Analysis("“Fee” means {fee}")) == ["Fee={fee}", "Cost=a Tax.", "Tax=duty."]
}
