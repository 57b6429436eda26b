// Ordinary text that begins a line with a number, as a section does.
import ./analysis { Analysis }

// Returns the sections of a draft whose second one has this text.
fn sections_with(text: Str) -> Text {
  Analysis("1. Terms\n\n2. Notices\n\n{text}\n\n3. Fees").outline.sections
    .map(section => section.label)
    .join(", ")
}

const all_three = "Section 1, Section 2, Section 3"

test "a wrapped line that begins with a year or a reference begins no section" {
  text = each(
    "It ends on December 31,\n2025. It then waits.",
    "It pays as set out on\nSchedule 1. It then waits.",
  )
  expect sections_with(text) == all_three
}

test "an address begins no section" {
  expect sections_with("It writes to:\n\nAcme LLC\n55 Water Street\nNew York") == all_three
}
