import ./division
import ./tokens

fn outline_of(text: Str) -> Outline {
  words = tokens.split(text)
  Outline(words, division.split(words).0, text.size)
}

// The sections around the first "here".
fn place_of_here(text: Str) -> Text {
  outline_of(text).around(text.cut_text("here").0.size).map(section => section.label).join(" > ")
}

expect place_of_here("Start here.\n1. Terms") == ""

expect place_of_here("4. Fees\n4.1 Paid.\n4.2 Due.\n\nMore here.\n5. Costs")
  == "Section 4 > Section 4.2"

expect place_of_here("4. Fees\n4.1 Paid.\n4.10 Due here.") == "Section 4 > Section 4.10"
expect place_of_here("4. Fees\n5.1 Due here.") == "Section 5 > Section 5.1"

expect place_of_here("ARTICLE II\nSection 2.1 Paid.\nARTICLE III\nSection 1. Due here.")
  == "Article III > Section 1"

expect place_of_here("9. End\nSCHEDULE 1\n1. Due here.") == "Schedule 1 > Schedule 1, Section 1"

test "a reference finds the nearest section with its number" {
  text = "1. Terms\n2. Fees\nSchedule A\n1. Rates\n2. Dates"
  outline = outline_of(text)
  expect outline.referred_to(headings.section_number("2"), 0)?.label == "Section 2"
  expect outline.referred_to(headings.section_number("1"), text.size)?.label
    == "Schedule A, Section 1"
  expect outline.referred_to(headings.section_number("3"), 0) is none
}
