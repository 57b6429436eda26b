import ./analysis { Analysis }
import ./report
import ./shown { faults, headwords }

table Sample | text: Str                          | is_completed: Bool | belongs: Bool | may_head: Bool | heads: Bool {
  plain      | "It pays."                         | false              | false         | false          | false
  short_dash | "It pays –"                        | false              | false         | false          | false
  comma      | "If it pays,"                      | false              | true          | false          | false
  as_follows | "It pays as follows."              | true               | true          | false          | false
  mention    | "It obeys the definitions."        | false              | false         | true           | false
  announced  | "These definitions apply."         | false              | true          | true           | false
  run_in     | "In this Section: “Fee” means 2%." | false              | false         | true           | true
  limited    | "In Part 1, these meanings apply." | false              | true          | true           | true
  colon      | "It pays:"                         | true               | true          | true           | true
  long_dash  | "It pays—"                         | true               | true          | true           | true
  limit_dash | "In this Section –"                | true               | true          | true           | true
}

test "a clause answers each question about those below it" {
  sample = each(Sample.all)
  found = Analysis(sample.text).clauses[0].lead_in
  expect found.is_completed_below == sample.is_completed
    and found.belongs_with_next == sample.belongs
  expect found.may_head_list == sample.may_head and found.heads_list == sample.heads
}

// Section 2 has these paragraphs.
fn draft(paragraphs: [Str]) -> Analysis {
  gap = each("\n\n", "\n")
  Analysis(
    [
      `1. "Rate" means 1%.`,
      "2. {paragraphs.join(gap)}",
      "2.1 It pays the Rate up to the Cap.",
      "3. It pays the Rate up to the Cap.",
    ].join(gap)
  )
}

fn expect_both_limited(terms: Analysis) {
  expect headwords(terms) == ["Cap (Section 2): 1", "Rate: 1", "Rate (Section 2): 1"]
  expect faults(terms)
    == ["Out of its section: Cap (Section 2) | Not defined elsewhere, but used in Section 3."]
}

const items: [Str; 2] = [`(a) "Cap" means 3%; and`, `(b) "Rate" means 2%.`]

test "a limit may come late in its lead-in, or before a comma or a dash" {
  lead_in = each(
    "The following definitions apply for purposes of this Section:",
    "The following terms as used in this Section have these meanings:",
    "The following definitions apply in this Section:",
    "For purposes of this Section,",
    "In this Section –",
  )
  expect_both_limited(draft([lead_in, items[0], items[1]]))
}

test "saying where terms are used is no limit" {
  expect headwords(draft(["The following terms are used in Section 3:", items[0], items[1]]))
    == ["Cap: 2", "Rate: 2", "Rate: 0"]
}

test "a limit holds for unmarked entries, wherever their lines begin" {
  section = each(
    `In this Section -|"Cap" means 3%.|"Rate" means 2%.`,
    `In this Section: "Cap" means 3%.|"Rate" means 2%.`,
    `In this Section: "Cap" means 3%. "Rate" means 2%.`,
    `In this Section, the following definitions apply. "Cap" means 3%. "Rate" means 2%.`,
    "For purposes of this Section, \"Cap\" means three percent of all that is paid, and\n\"Rate\" means 2%.",
  )
  expect_both_limited(draft(section.split('|').list()))
}

test "a limit in one sentence doesn't reach the next paragraph" {
  expect headwords(draft([`In this Section, "Cap" means 3%.`, `"Rate" means 2%.`]))
    == ["Cap (Section 2): 1", "Rate: 2", "Rate: 0"]
}

table Wording | text: Str                               | is_sentence: Bool {
  early       | "In #"                                  | false
  purposes    | "For purposes of #"                     | false
  then_terms  | "In #, the following definitions apply" | true
  late        | "The following terms have these meanings solely for purposes of #" | true
  used        | "The following capitalized terms when used in # have these meanings" | true
  apply       | "It waits. The following definitions shall apply in #" | true
  only        | "In this Agreement, the following terms apply only in #" | true
  agreed      | "It is agreed that for purposes of # the following terms apply" | true
}

// A "|" is where a paragraph or a line may end.
table Listing | text: Str {
  unmarked    | "|“Cap” means a Rate.|“control” means votes.|“Rate” means 2%."
  semicolons  | "|“Cap” means a Rate;|“Toll” means 1%; and|“Rate” means 2%."
  lettered    | "|(i) “Cap” means a Rate; and|(ii) “Rate” means 2%."
  later       | "|“Cap” means a Rate.|It is paid in cash.\n“Rate” means 2%."
}

test "a limit holds for its whole list and no further, however that's led into and laid out" (
  wording: Wording,
  listing: Listing,
  breaks: u8,
) {
  ending = each(":", ":-", " –", " -", "—", ".", ",")
  if (ending == "." and not wording.is_sentence) or (ending == "," and listing is not :lettered) {
    return
  }

  (before, place, label) = each(
    ("2. ", "this Section", "Section 2"),
    ("2. Definitions\n\n“Fee” means one.\n\n", "Section 2", "Section 2"),
    ("2. Terms\n\n(a) It pays.\n\n(b) ", "this clause (b)", "Section 2(b)"),
  )
  var text = "1. “Rate” means 1%.\n\n{before}{wording.text.replace("#", place)}{ending}"
  for at, part in listing.text[1..].split('|').list() {
    text.add("{[" ", "\n", "\n\n", "\n\n"][(breaks >> (2 * at)) & 3]}{part}")
  }

  terms = Analysis("{text}\n\n3. “Sum” means the Rate.")
  titles = List.filled_by(terms.definitions.size, number => terms.title(number))
  expect titles.filter(title => not title.ends_with("({label})") and title != "Fee")
    == ["Rate", "Sum"]
  expect terms.uses.map(use => terms.title(use.definition)) == ["Rate ({label})", "Rate"]
}

test "a sentence that defines two terms reads the same wherever it's wrapped" {
  before = each(
    "For purposes of this Section,",
    "“Fee” means one. For purposes of this definition,",
    "“Fee” means a Cap or a Rate, where",
  )
  words = "{before} “Cap” means 3%{each(", and", "; and", ", or")} “Rate” means 2%. It pays the Rate.".words()
    .list()

  // A first line with only "2. For" on it is a caption.
  at = each(2..words.size)
  (above, below) = ("1. It waits.\n\n2. {words[..at].join(" ")}", words[at..].join(" "))
  if above.ends_with(".") { return }

  expect report.of("{above}\n{below}") == report.of("{above} {below}")
}

test "the first term of a wrapped sentence may be in brackets" {
  text = "1. For purposes of this Section, it pays a sum (the “Cap”), and\n“Rate” means the Cap."
  expect headwords(Analysis(text)) == ["Cap (Section 1): 1", "Rate (Section 1): 0"]
}

test "words that only look like a limit leave a list general" {
  lead_in = each(
    "The following terms have the meanings given in Section 3:",
    "The following terms have these meanings in this Section:",
    "The following definitions do not apply in Section 3:",
    "The following definitions apply except for purposes of Section 3:",
    "The following definitions apply other than as used in Section 3.",
    "The following definitions apply for purposes of Section 704 of the Code:",
    "The following definitions apply in this Section and throughout this Agreement:",
    "The following sums are counted for purposes of Section 3:",
    "It is valued for purposes of Section 3 on the following terms:",
  )
  expect headwords(draft([lead_in, items[0], items[1]])) == ["Cap: 2", "Rate: 2", "Rate: 0"]
}

test "a limit doesn't run on to a definition that it doesn't lead into" {
  section = each(
    "In this Section, “Cap” means{each(",", " –")}\n(a) one; or\n(b) two.\n“Toll” means 2%.",
    "In this Section,\n“Cap” means 3%.\n“Toll” means 2%.",
    "In this Section, Co-Investor means one.\n“Toll” means 2%.",
    "It pays a sum (in this Section, the “Cap”), and\n“Toll” means 2%.",
    "In this Section: “Cap” means 3%. It pays a sum (the “Toll”).",
    "In this Section: “Cap” means 3%.\n2.1 It pays a sum (the “Toll”).",
    "In this Section: “Cap” means 3%. In this Agreement: “Fee” means 1%. “Toll” means 2%.",
    "“Fee” means one.\nFor purposes of this definition: “Cap” means 3%.\n“Toll” means 2%.",
    "“Fee” means one. For purposes of this definition, “Cap” means 3%;\n“Toll” means 2%;",
    "“Fee” means one;\nfor purposes of this Section, “Cap” means 3%;\n“Toll” means 2%;",
  )
  expect headwords(Analysis("1. Terms\n\n2. {section}")).has("Toll: 0")
}

test "an entry on its lead-in's line has only its sentence" {
  expect faults(Analysis("1. In this Section: “Cap” means 3%. It pays the Cap.")) == []
}

// The sections in which a term is written outside its limit.
fn strays(text: Str) -> List<Text> {
  terms = Analysis(text)
  terms.strays.map(stray => "{stray.span.of(text)} in {terms.place(stray.clause)}")
}

test "a list of terms for one definition stays within it" {
  text = """
    1. Terms
    “Affiliate” means one under Control. For purposes of this definition:
    (a) “Control” means Votes; and
    (b) “Votes” means shares.
    2. It has Control of an Affiliate.
    """
  expect strays(text) == ["Control in Section 2"]
}

test "a lead-in's terms hold throughout its list, and not in the next section" {
  lead_in = each(
    "In this Section:",
    "For purposes of this paragraph:",
    "For purposes of this Section, the following terms apply.",
    "“Fee” means one. For purposes of this definition:",
    "“Fee” means one. In this Section:",
  )
  list = each(
    "(a) “Rate” means a Base; and\n(b) “Base” means cash.",
    "(a) “Rate” means a Base.\n(b) “control” means votes.\n(c) “Base” means cash.",
    "“Base” means cash.",
    "“Rate” means a Base.\n“control” means votes.\n“Base” means cash.",
  )

  // After a definition's own first term, an entry with no marker is the next general one.
  if lead_in.starts_with("“") and list.starts_with("“Rate") { return }

  expect strays("1. Terms\n{lead_in}\n{list}\n2. It has a Base.") == ["Base in Section 2"]
}

test "a lead-in that looks like a title still limits its list" {
  expect strays("1. Terms\n\nIn Section 1:\n\n“Base” means cash.\n\n2. It has a Base.")
    == ["Base in Section 2"]
}

test "a lead-in limits its list whatever its capitals, and wherever its line is" {
  before =
    each("1. ", "1.\n", "1. Terms\n", "1. Terms\n\n", "1. Terms. ", "1. It pays.\n", "1. (a) ")
  lead_in =
    each("In Section 1:", "IN THIS SECTION:", "For Purposes of Section 1—", "In this Section:")
  list = each("“Base” means cash.", "(i) “Base” means cash.")
  expect strays("{before}{lead_in}\n{list}\n2. It has a Base.") == ["Base in Section 2"]
}
