import ./shown { all_three, sections_with }

test "a wrapped line that begins with a year or a reference begins no section" {
  text = each(
    "It ends on December 31,\n2025. It then waits.",
    "It pays as set out on\nSchedule 1. It then waits.",
  )
  expect sections_with(text) == all_three
}

table Ending | text: Str {
  year       | "on December 31, 2025"
  day        | "by each March 15"
  first_day  | "by each January 1"
  ratio      | "if its cover is above 1.25"
  count      | "when its members number 12"
  schedule   | "as set out on Schedule 1"
  exhibit    | "on a form that follows Exhibit B"
  article    | "unless that would breach Article IV"
  section    | "unless that would breach Section 7.2"
  cited      | "under Section 3"
  lettered   | "unless that would breach Section 409A"
  hyphenated | "on a form that follows Exhibit B-2"
  in_words   | "unless that would breach Article Four"
  day_first  | "on 3 June 2027 or on 30 June 2028"
  statute    | "under Internal Revenue Code Section 754"
  regulation | "under Treas. Reg. Section 1.704"
  bracketed  | "under the Code (as amended) Section 754"
  titled     | "as Schedule 1 (Due Dates) says"
  mid_line   | "if Code Section 754 so provides"
}

type Endings = List<Ending> where 1 <= it.size <= 5

// `breaks` says which of the spaces become line breaks.
test "wherever a paragraph's lines end, it begins no section" (endings: Endings, breaks: u64) {
  var text = "", count = 0
  for ending in endings {
    text.add("It pays")
    for word in "{ending.text}.".words() {
      text.add("{if (breaks >> count) & 1 == 1 { "\n" } else { " " }}{word}")
      count += 1
    }

    text.add(" ")
  }

  expect sections_with(text) == all_three
}

test "a real section still begins after a line with no punctuation" {
  (line, added) = each(
    ("2.1 It waits.", "Section 2.1"),
    ("Section 2.01 Delay. It waits.", "Section 2.01"),
    ("2.4 Delay", "Section 2.4"),
    ("Section 7 Place of Payment", "Section 7"),
    ("7 Place of Payment\n\n8 Time", "Section 7, Section 8"),
  )
  expect sections_with("It pays in cash\n{line}") == "Section 1, Section 2, {added}, Section 3"
  expect sections_with("It pays in cash\n7 Place of Payment") == all_three
  expect sections_with("It pays in cash\nSchedule 1\nRates").contains("Schedule 1")
}
