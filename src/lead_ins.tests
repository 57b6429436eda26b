// A limit that comes before several definitions.
import ./analysis { Analysis }
import ./shown { faults, headwords }

// Section 2 has these paragraphs.
fn draft(paragraphs: [Str]) -> Analysis {
  gap = each("\n\n", "\n")
  Analysis(
    [
      `1. "Rate" means 1%.`,
      "2. {paragraphs.join(gap)}",
      "2.1 It pays the Rate up to the Cap.",
      "3. It pays the Rate up to the Cap.",
    ].join(gap)
  )
}

fn expect_both_limited(terms: Analysis) {
  expect headwords(terms) == ["Cap (Section 2): 1", "Rate: 1", "Rate (Section 2): 1"]
  expect faults(terms)
    == ["Out of its section: Cap (Section 2) | Not defined elsewhere, but used in Section 3."]
}

const items: [Str; 2] = [`(a) "Cap" means 3%; and`, `(b) "Rate" means 2%.`]

test "a limit may come late in its lead-in, or before a comma or a dash" {
  lead_in = each(
    "The following definitions apply for purposes of this Section:",
    "The following terms as used in this Section have these meanings:",
    "The following definitions apply in this Section:",
    "For purposes of this Section,",
    "In this Section –",
  )
  expect_both_limited(draft([lead_in, items[0], items[1]]))
}

test "saying where terms are used is no limit" {
  expect headwords(draft(["The following terms are used in Section 3:", items[0], items[1]]))
    == ["Cap: 2", "Rate: 2", "Rate: 0"]
}

test "a limit holds for unmarked entries, wherever their lines begin" {
  section = each(
    `In this Section -|"Cap" means 3%.|"Rate" means 2%.`,
    `In this Section: "Cap" means 3%.|"Rate" means 2%.`,
    `In this Section: "Cap" means 3%. "Rate" means 2%.`,
    `In this Section, the following definitions apply. "Cap" means 3%. "Rate" means 2%.`,
    "For purposes of this Section, \"Cap\" means three percent of all that is paid, and\n\"Rate\" means 2%.",
  )
  expect_both_limited(draft(section.split('|').list()))
}

test "a limit in one sentence doesn't reach the next paragraph" {
  expect headwords(draft([`In this Section, "Cap" means 3%.`, `"Rate" means 2%.`]))
    == ["Cap (Section 2): 1", "Rate: 2", "Rate: 0"]
}
