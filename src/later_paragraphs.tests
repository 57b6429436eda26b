// Definitions that run to several paragraphs.
import ./analysis { Analysis }
import ./shown { faults, headwords, paragraphs }

fn meaning(terms: Analysis, number: Size) -> Text {
  terms.definitions[number].meaning.of(terms.text)
}

fn fee_and_bonus(caption: Str) -> Analysis {
  paragraphs("""
    Section 1.1 {caption}
    "Fee" means ten dollars.
    For the avoidance of doubt, it includes the Bonus.
    "Bonus" means half of the Fee.
    Section 1.2 It pays the Fee.
    """)
}

test "a circle may pass through a definition's later paragraph" {
  expect faults(fee_and_bonus("Definitions.")) == ["Circular: Fee | Fee → Bonus → Fee"]
}

test "outside a list of definitions, the next paragraph is no part of a meaning" {
  terms = fee_and_bonus("Payments.")
  expect meaning(terms, 0) == "ten dollars." and faults(terms) == []
}

test "a later paragraph doesn't end a limited list" {
  terms = paragraphs("""
    Section 1.1 "Rate" means one percent.
    Section 1.2 In this Section:
    "Fee" means ten dollars.
    It is paid in cash.
    "Rate" means two percent.
    It pays the Fee at the Rate.
    Section 1.3 It lends at the Rate.
    """)
  expect headwords(terms) == ["Fee (Section 1.2): 1", "Rate: 1", "Rate (Section 1.2): 1"]
  expect meaning(terms, 1).ends_with("paid in cash.") and meaning(terms, 2) == "two percent."
  expect faults(terms) == []
}

// `limit` is where the list's entries hold, or empty if that's everywhere.
table Heading   | text: Str                                         | limit: Str {
  definitions   | "1. Definitions"                                  | ""
  defined_terms | "Section 1 Certain Defined Terms."                | ""
  small_letters | "1. Defined terms."                               | ""
  article       | "ARTICLE I\n\nDEFINITIONS"                        | ""
  subsection    | "1. Definitions and Interpretation\n1.1 General." | ""
  colon         | "1. It uses these words:"                         | ""
  limited       | "1. Terms\nIn this Section:"                      | "Section 1"
  no_colon      | "1. Definitions\nIn this Section, the following terms apply." | "Section 1"
  last_item     | "1. Terms\n(a) It pays.\n(b) In this clause (b):" | "Section 1(b)"
}

table Later  | text: Str {
  sentence   | "It includes the Bonus."
  own_list   | "It includes:\n(x) cash; and\n(y) the Bonus."
  quoted     | "“Bonus” shall not include tips."
  meanings   | "Words in this definition have their usual meanings."
  other_list | "It counts for all other definitions."
}

table Statement | text: Str                             | is_tracked: Bool {
  one_line      | "“Term#” means ten."                  | true
  unquoted      | "Term# means ten."                    | true
  with_list     | "“Term#” means the sum of:\n(x) one; and\n(y) two." | true
  lower_case    | "“control” means votes."              | false
  named         | "The term “person” includes a trust." | false
}

data Entry { statement: Statement, later: List<Later> } where later.size <= 2

type Entries = List<Entry> where 1 <= it.size <= 5

test "an entry has all that's above the next, and the list goes on to its last entry" (
  heading: Heading,
  entries: Entries,
  has_bullets: Bool,
  is_spaced: Bool,
) {
  gap = if is_spaced { "\n\n" } else { "\n" }
  var text = "{heading.text}{gap}", expected = List<(Text, Text)>()
  for at, entry in entries {
    first = entry.statement.text.replace("#", "{at}")
    whole = first + entry.later.map(later => "{gap}{later.text}").join("")
    text.add("{if has_bullets { "• " } else { "" }}{whole}{gap}")
    if entry.statement.is_tracked {
      kept: Text = if at + 1 == entries.size { first } else { whole }
      limit: Text = if heading.limit.is_empty() { "" } else { " ({heading.limit})" }
      expected.push(("Term{at}{limit}", kept.cut_text("means ").1 else ""))
    }
  }

  terms = Analysis("{text}Schedule A\n“Bonus” means one.")
  expect List.filled_by(terms.definitions.size - 1, at => (terms.title(at), meaning(terms, at)))
    == expected

  // A limit to an item reaches to the end of its list.
  for definition in terms.definitions {
    expect definition.scope.limit()?.has(definition.meaning.end - 1) != false
  }
}

test "entries that have markers or numbers have their later paragraphs too" {
  (first, second) = each(("(a)", "(b)"), ("1.1", "1.2"), ("1.1 Fees.", "1.2 Bonuses."))
  terms = paragraphs("""
    1. {each("Definitions", "In this agreement:")}
    {first} "Fee" means ten.
    It includes the Bonus.
    {second} "Bonus" means half of the Fee.
    It is paid with the Bonus.
    """)
  expect faults(terms) == ["Circular: Fee | Fee → Bonus → Fee"]
  expect meaning(terms, 1) == "half of the Fee."
}

test "what leads into the next entry is no part of the one before" {
  lead = each(
    "In this Section:",
    "In Section 1:",
    "The following terms apply to each Fee.",
    "The parts of the Fee are as follows.",
    "Parts of the Fee",
  )
  text =
    "1. Definitions\n“Fee” means ten.\nIt is net.\n\n{lead}\n\n{each("", "(a) ")}“Rate” means two."
  expect meaning(Analysis(text), 0) == "ten.\nIt is net."
}

test "a paragraph isn't between two entries if the list ends below it" {
  (before, after) = each(
    ("1. Definitions", "2. “Rate” means two."),
    ("1.1 Definitions", "1.2 “Rate” means two."),
    ("1. In this Section:", "2. “Rate” means two."),
    ("ARTICLE I\nSection 1.1 Definitions.\nSection 1.2 Payments.", "“Rate” means two."),
    ("1. Definitions\n(a) Terms.", "(b) Reading.\n“Rate” means two."),
    ("1. It shall:\n(a) pay; and\n(b) wait.", "“Rate” means two."),
    ("1. It pays as the definitions in this agreement say.", "“Rate” means two."),
  )
  expect meaning(paragraphs("{before}\n“Fee” means ten.\nIt pays the Fee.\n{after}"), 0) == "ten."
}

test "a term that's defined in another's list doesn't take that one's later paragraphs" {
  lead = each(":", " one.\nFor purposes of this definition:")
  terms = paragraphs(
    "1. Definitions\n“Fee” means{lead}\n(a) “Base” means two.\nIt is net.\n“Rate” means three."
  )
  expect meaning(terms, 0).ends_with("It is net.") and meaning(terms, 1) == "two."
}

test "an entry in lower case needs no quotes" {
  text = "1. Definitions\n\n“Fee” means ten.\n\nIt is net.\n\nbusiness day means a day for the Fee."
  expect meaning(Analysis(text), 0) == "ten.\n\nIt is net."
}

test "“this definition” is all of its paragraphs, and no more" {
  rest = each(
    " For purposes of this definition, “Control” means votes.\nIt is net of Control.",
    "\nIt is net of Control.\nFor purposes of this definition, “Control” means votes.",
    "\nFor purposes of this definition, “Control” means votes.\nIt is net of Control.",
    "\nIt is net of Control.\nFor purposes of this definition:\n(a) “Control” means votes.",
    "\nIt is net of Control.\nFor purposes of this definition:\n“Control” means votes.",
  )
  terms = paragraphs(
    "1. In this Section:\n“Affiliate” means one in Control.{rest}\n“Owner” means an Affiliate in Control."
  )
  expect headwords(terms) == [
    "Affiliate (Section 1): 1",
    "Control (one paragraph of Section 1): 2",
    "Owner (Section 1): 0",
  ]
  expect terms.strays.size == 1
}

test "a paragraph about reasonable means is no entry" {
  later = "{each("Reasonable", "reasonable")} means are used for the Bonus."
  text = "1. Definitions\n\n“Fee” means ten.\n\n{later}\n\n“Bonus” means one."
  expect meaning(Analysis(text), 0) == "ten.\n\n{later}"
}
