import ./analysis { Analysis }
import ./shown { faults, headwords, paragraphs, reached }
import ./tokens { spelling, split }

// Returns the first line's number, key and caption.
fn heading(text: Str) -> Text? {
  words = split(text)
  (number, end) = try heading_at(words, 0)
  "{number.title}|{number.key}|{spelling(words[end..caption_end(words, end)])}"
}

expect heading("4. Fees") == "Section 4|4|Fees"
expect heading("4 Fees and Expenses\nThe Fund pays.") == "Section 4|4|Fees and Expenses"
expect heading("Section 4.2 Management Fee. The Fund pays.") == "Section 4.2|4.2|Management Fee."
expect heading("4.2 The Fund shall pay.") == "Section 4.2|4.2|"
expect heading("4.2.1 the first of these;") == "Section 4.2.1|4.2.1|"
expect heading("ARTICLE XIV\nDISSOLUTION") == "Article XIV|14|DISSOLUTION"
expect heading("EXHIBIT C - Form of Notice") == "Exhibit C|exhibit C|Form of Notice"

expect heading("30 Business Days must pass.") is none
expect heading("2.5% of Commitments") is none
expect heading("Section 4.2 applies.") is none
expect heading("Section 4.2(a) applies.") is none
expect heading("Article IV Fees ....... 12") is none
expect heading("Schedule 1 Partners\t40") is none

fn rates(first_limit: Str, second_limit: Str) -> Analysis {
  paragraphs("""
    Section 1.01 "Rate" means one percent.
    ARTICLE TWO
    Section 2.01 {first_limit}, "Rate" means two percent. It pays at the Rate.
    Section 2.01A It lends at the Rate.
    EXHIBIT A
    {second_limit}, "Rate" means three percent. It pays at the Rate.
    EXHIBIT A-1
    It lends at the Rate.
    """)
}

test "Section 2.01A is beside 2.01, and Exhibit A-1 is beside A" {
  terms = rates("In this Section", "In this Exhibit")
  expect headwords(terms) == ["Rate: 2", "Rate (Section 2.01): 1", "Rate (Exhibit A): 1"]
  expect reached(terms, 0) == ["Section 2.01A", "Exhibit A-1"]
  expect faults(terms) == []
}

test "an Article may be numbered in words" {
  expect headwords(rates("In this Article", "In this Exhibit"))
    == ["Rate: 1", "Rate (Article Two): 2", "Rate (Exhibit A): 1"]
}

test "a limit may name Exhibit A-1" {
  terms = rates("In this Section", "For purposes of Exhibit A-1")
  expect reached(terms, 2) == ["Exhibit A-1"]
  expect reached(terms, 0) == ["Section 2.01A", "Exhibit A"]
}

// `before` and `after` are the numbers of the sections on each side.
table Numbering | before: Str     | own: Str        | after: Str {
  plain         | "Section 2.01"  | "Section 2.02"  | "Section 2.03"
  lettered      | "Section 2.01"  | "Section 2.01A" | "Section 2.01B"
  second_letter | "Section 2.01A" | "Section 2.01B" | "Section 2.02"
  has_lettered  | "Section 2.01"  | "Section 2.02"  | "Section 2.02A"
  whole         | "Section 2"     | "Section 2A"    | "Section 3"
  two_digits    | "Section 12"    | "Section 12A"   | "Section 13"
  article       | "Article 2"     | "Article 2A"    | "Article 3"
  in_words      | "Article One"   | "Article Two"   | "Article Twenty"
  schedule      | "Schedule 1"    | "Schedule 1A"   | "Schedule 2"
  exhibit       | "Exhibit A"     | "Exhibit A-1"   | "Exhibit A-2"
  has_hyphened  | "Exhibit A"     | "Exhibit B"     | "Exhibit B-1"
  annex         | "Annex I"       | "Annex I-A"     | "Annex II"
  appendix      | "Appendix 1-1"  | "Appendix 1-2"  | "Appendix 1-2-1"
}

// Each of the three sections uses "Rate" once, and the middle one begins with `opening`.
fn three_sections(numbering: Numbering, general: Str, opening: Str) -> Analysis {
  paragraphs("""
    "Rate" means one percent.
    {general}
    {numbering.before}
    It pays at the Rate.
    {numbering.own}
    {opening}It lends at the Rate.
    {numbering.after}
    It borrows at the Rate.
    """)
}

test "a limit that names a section governs it and no other, however it's numbered" {
  numbering = each(Numbering.all)
  name = numbering.own.replace("-", each("-", "\u{2011}"))
  definition = each(
    "For purposes of {name}, “Rate” means two.",
    "Despite that, in {name}, “Rate” means two.",
    "“Rate” means two for the purposes of this {name} only.",
    "For purposes of {name}:\n“Rate” means two.",
    "For purposes of this {name.cut(' ').0}, “Rate” means two.",
  )
  terms = three_sections(numbering, "", "{definition}\n")
  expect headwords(terms) == ["Rate: 2", "Rate ({numbering.own}): 1"]
  expect reached(terms, 0) == [numbering.before, numbering.after]
  expect faults(terms) == []
}

test "a signpost or a limit finds a section or its item from afar, however it's numbered" {
  numbering = each(Numbering.all)
  (own, after) = (numbering.own, numbering.after)
  terms = three_sections(
    numbering,
    "In {own}(a), “Rate” means two. In {after}, “Rate” has the meaning given in {own}(a).",
    "(a) ",
  )
  expect reached(terms, 1) == ["{own}(a)", after]
  expect faults(terms) == []
}

test "a limit to two sections is a problem, however they're numbered" {
  numbering = each(Numbering.all)
  second = each(numbering.after, numbering.after.cut(' ').1 else "")
  terms = three_sections(numbering, "In {numbering.own} and {second}, “Rate” means two.", "")
  expect terms.definitions[1].scope == :unknown("{numbering.own} and {second}")
}

fn sections(text: Str) -> List<Text> {
  Analysis(text).outline.sections.filter(each => not each.is_implied).map(each => copy each.label)
}

test "a section's number begins it, with or without a caption or the word before it" {
  numbering = each(Numbering.all)
  titles: List<Text> = [numbering.before, numbering.own, numbering.after]
  is_bare = each(false, true)
  rest = each(". It pays.", " Fees\nIt pays.", " - Fees\nIt pays.", ". It pays in cash")
  if rest.ends_with("cash") and not numbering.own.starts_with("Section") { return }

  lines =
    titles.map(title => "{if is_bare { title.trim_prefix("Section ") } else { title[..] }}{rest}")
  expect sections(lines.join("\n")) == titles
}

test "an Article in words is the same as in digits" {
  words = """
    One Two Three Four Five Six Seven Eight Nine Ten Eleven Twelve Thirteen Fourteen Fifteen Sixteen
    Seventeen Eighteen Nineteen Twenty
    """.words()
    .map(word => copy word)
  at = each(0..20)
  terms = Analysis("In Article {at + 1}, “Rate” means two.\nARTICLE {words[at].upper_ascii()}")
  expect terms.title(0) == "Rate (Article {words[at]})"
}

test "a number that only begins like a section's isn't taken for that one" {
  (heading, other) = each(
    ("Article Twenty", "Article Twenty-One"),
    ("Article Twenty", "Article Twenty One"),
    ("Section 2A", "Section 2A.1"),
    ("Section 2A", "Section 2AB"),
    ("Section 2", "Section 2a"),
  )
  text = "{heading}\nIn {other}, “Rate” means two.\n{other}"
  expect sections(text) == [heading]
  expect Analysis(text).definitions[0].scope is not :limited(_, _)
}

test "a limit may name a Part" {
  terms = paragraphs("""
    Part 1
    1. "Rate" means 1%.
    Part 2
    2. Wherever used in Part 2, "Rate" means 2%.
    3. It lends at the Rate.
    Part 3
    4. It borrows at the Rate.
    """)
  expect headwords(terms) == ["Rate: 1", "Rate (Part 2): 1"] and faults(terms) == []
}
