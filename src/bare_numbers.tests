// Dates, addresses and references that begin a line with a number, as a section does.
import ./analysis { Analysis }
import ./shown { all_three, faults, headwords, paragraphs, reached, sections_with }

test "an address begins no section" {
  expect sections_with("It writes to:\n\nAcme LLC\n55 Water Street\nNew York") == all_three
}

test "no kind of address begins a section" {
  street = each("10 Downing Street", "9 West 57th Street", "30 Rockefeller Plaza", "1 Park Avenue")
  expect sections_with("It writes to:{each("\n", "\n\n")}{street}{each("", ", Floor 4")}")
    == all_three
}

test "a date, an address or a reference leaves its section whole" {
  line = each(
    "30 June 2027",
    "3 June 2027",
    "65 Broadway",
    "10 Hudson Yards",
    "3M Company",
    "Schedule 1 (Payments) lists the days.",
    "Section 9 (Payments) lists the days.",
    "It may elect under Code\nSection 754. It then waits.",
  )
  text = [
    `1. "Rate" means 1%.`,
    `2. For purposes of this Section, "Rate" means 2%. It pays as set out below.`,
    line,
    "After that it pays half the Rate.",
    "3. It lends at the Rate.",
  ].join(each("\n\n", "\n"))
  terms = Analysis(text)
  expect reached(terms, 0) == ["Section 3"] and reached(terms, 1) == ["Section 2"]
  expect not faults(terms).any(fault => fault.starts_with("Unused") or fault.contains("After"))
  expect terms.outline.label(text.cut_text("half").0.size) == "Section 2"
}

test "sections need no full stops, and may skip some numbers" {
  terms = paragraphs("""
    1 Definitions
    "Rate" means 1%.
    2 Payment
    For purposes of this Section, "Rate" means 2%. It pays the Rate.
    7 Loans
    It lends at the Rate.
    8 Notices
    It gives notice of the Rate.
    """)
  expect headwords(terms) == ["Rate: 2", "Rate (Section 2): 1"] and faults(terms) == []
  expect reached(terms, 0) == ["Section 7", "Section 8"]
}

table Stray | text: Str {
  date      | "# June 2027"
  in_caps   | "# JUNE, 2027"
  address   | "65 Broadway"
  with_dash | "77 - Hudson Yards"
  company   | "#M Company"
  schedule  | "Schedule # (Payments) lists the days."
  section   | "Section # (Payment (Late) Days), as amended, lists them."
  item      | "Section #.1 (b) (Payments)\nlists the days."
  list      | "It pays in:\n1. cash; and\n2. notes."
}

// A section that `skips` some numbers has the next one below it. Each stray line has its section's
// number, or one of the next two.
data Part { skips: Bool, has_stop: Bool, strays: List<(Stray, u8)> } where strays.size <= 3

type Parts = List<Part> where 1 <= it.size <= 5

test "a draft has the sections that were written, whatever lines are in them" (parts: Parts) {
  var text = each("", "Schedule A\n\n"), number = 0
  var expected: List<Text> = if text.is_empty() { [] } else { ["Schedule A"] }
  for part in parts {
    number += if part.skips { 4 } else { 0 }
    for _ in 0..if part.skips { 2 } else { 1 } {
      number += 1
      expected.push("Section {number}")
      text.add("{number}{if part.has_stop { "." } else { "" }} Terms\n\nIt pays.\n\n")
      for (stray, step) in part.strays {
        text.add("{stray.text.replace("#", "{number + step % 3}")}\n\n")
      }
    }
  }

  expect Analysis(text).outline.sections.map(section => section.number.title) == expected
}

test "a heading that's only like a date, an address or a reference still begins its section" {
  (lines, added) = each(
    ("65. Broadway", "Section 65"),
    ("Section 65 Broadway", "Section 65"),
    ("2A Loans\n\n2B Notes", "Section 2A, Section 2B"),
    ("7 Loans\n\n7.1 It lends.", "Section 7, Section 7.1"),
    ("Article II\n\n3 Loans", "Article II, Section 3"),
    ("2.1 June 2027 Closing", "Section 2.1"),
    ("3. June 2027 Closing", "Section 3"),
    ("Section 2.1 (a) it pays.", "Section 2.1"),
    ("Section 9 (Payments) It pays.", "Section 9"),
    ("Part 2 (Payments)\n\nin cash", "Part 2"),
    ("Part 2 (Payments) of the Agreement", "Part 2"),
    ("It pays the Fee\n2.1 It waits.", "Section 2.1"),
    ("It pays the Fee\nArticle IV. Loans", "Article IV"),
    ("It writes to:\nAcme LLC\nNew York\n7. It waits.", "Section 7"),
  )
  expect sections_with(lines) == "Section 1, Section 2, {added}, Section 3"
}

test "a meaning goes on through a date or an address" {
  meaning =
    each("the sum due on\n3 June 2027\nless costs.", "this:\n65 Broadway\nNew York, or here.")
  text = "1. Terms\n\n2. “Fee” means {meaning}\n\n3. Fees"
  expect Analysis(text).definitions[0].meaning.of(text) == meaning
}

test "a list with no punctuation goes on below an address" {
  terms = Analysis(
    "1. It writes to\n(a) the fund{each("", " at")}\n65 Broadway\n(b) the manager\n2. Fees"
  )
  expect terms.outline.items.map(item => item.path) == ["(a)", "(b)"]
}
