// Definitions that point to another: “Rate” has the meaning given in Section 3.
import ./analysis { Analysis }
import ./shown { faults_in, reached, unfolded }
import ./unfolding { Unfolding }

test "a section that borrows another's own meaning depends on it" {
  terms = Analysis("""
    3. In this Section, “Rate” means half the Fee.
    5. In this Section, “Rate” has the meaning given in Section 3. “Fee” means twice the Rate.
    6. It pays the Fee.
    """)
  expect reached(terms, 0) == ["Section 3, in “Rate”", "Section 5, in “Fee”", "Section 6"]
  expect shown.headings(terms) == ["Circular: Rate (Section 3)"]

  var unfolding = Unfolding(1, terms.uses[1].span)
  while unfolding.deepen(terms) {}
  expect unfolded(unfolding, terms)
    == " ⟦has the meaning given in Section 3 ⟦half the Fee ⟦twice the Rate ↻⟧⟧⟧"
}

// What a section says of "Rate". Section 1 has the general meaning, and a number picks a section.
type Stance = silent | own | borrows(u8)
type Stances = List<Stance> where it.size <= 6

// The section whose words give "Rate" its meaning in another, or none if they go round in a circle.
fn origin(stances: [Stance], section: Int) -> Int? {
  var at = section
  for _ in 0..=stances.size {
    match stances.get(at - 2) {
      none | some(:silent) => return 1
      some(:own) => return at
      some(:borrows(pick)) => at = lender(stances, at, pick)
    }
  }

  none
}

// Any section but the borrower.
fn lender(stances: [Stance], section: Int, pick: Int) -> Int {
  other = pick % stances.size + 1
  if other < section { other } else { other + 1 }
}

test "a meaning reaches exactly the sections that have it, however they borrow it" (
  stances: Stances,
) {
  var text = "1. “Rate” means one."
  for at, stance in stances {
    text.add(
      "\n{at + 2}. " + match stance {
        :silent => ""
        :own => "In this Section, “Rate” means two. "
        :borrows(pick) => "In this Section, “Rate” has the meaning given in Section {lender(stances, at + 2, pick)}. "
      }
    )

    text.add("It pays the Rate.")
  }

  terms = Analysis(text)
  sections = List.filled_by(stances.size, at => at + 2)
  for number, definition in terms.definitions {
    if definition.meaning.of(text).starts_with("has") { continue }

    expect reached(terms, number)
      == sections
        .filter(at => origin(stances, at).map(home => "Section {home}") == terms.place_of(number))
        .map(at => "Section {at}")
  }

  expect terms.circles.is_empty() == sections.all(at => origin(stances, at) is not none)
}

test "a term from the tax regulations isn't missing" {
  text =
    "“Minimum Gain” has the meaning given in Regulations Section 1.704-2(d).\nIt has Minimum Gain."
  expect not shown.headings(Analysis(text)).has("Missing: Minimum Gain")
}

test "a signpost to another definition doesn't displace the meaning that's there" {
  terms = Analysis("""
    1. “Base” has the meaning given in the definition of “Fee”.
    2. “Fee” means half of its Value (the “Base”).
    3. “Value” means cash.
    4. It reports the Base.
    """)
  expect shown.headings(terms) == [] and reached(terms, terms.definitions.size - 1).has("Section 4")
}

test "what a signpost adds to a meaning isn't dropped" {
  terms = Analysis("""
    1. “Fee” has the meaning given in Section 2, and includes the Bonus.
    2. It pays a sum (the “Fee”).
    3. “Bonus” means half of the Fee.
    """)
  expect shown.headings(terms).has("Circular: Fee")
}

const tails: [Str; 4] = [
  "",
  " (Payment of Fees)",
  ", as of the date hereof",
  " and includes any sum in lieu of it",
]

fn with_signpost(place: Str) -> Text {
  "1. “Rate” has the meaning given in {place}.\n2. It pays the Rate.\n"
}

test "a signpost into this draft gives way to the real meaning, and is missing without one" {
  place = each(
    "Section 3",
    "Section 3 hereof",
    "Section 3 of this Agreement",
    "clause (a) of Section 3",
    "paragraph 3 of Schedule 1",
    "the Recitals",
    "the preamble to this Agreement",
    "the first paragraph of this Agreement",
    "the definition of “Fee”",
    "the definition of Cost of Funds in Section 3",
  )
  text = with_signpost(place + each(tails))
  expect shown.headings(Analysis(text)).has("Missing: Rate")

  terms = Analysis("{text}3. It has a sum (the “Rate”).")
  expect terms.definitions.map(definition => definition.meaning.of(terms.text)) == ["It has a sum"]
}

test "a meaning from another document is a definition" {
  place = each(
    "Section 3 of the Code",
    "Section 3(3) of ERISA",
    "Code Section 3",
    "Treasury Regulations Section 1.704-2(b)(3)",
    "Treas. Reg. § 1.704-1",
    "section 3 of that law",
    "the Credit Agreement, as in force on the date of this Agreement",
    "ERISA and not the one in Section 3",
    "the preamble to the Credit Agreement",
    "Schedule 1 to the Deed of Trust",
    "the definition of “Fee” in the Credit Agreement",
  )
  expect not shown.headings(Analysis(with_signpost(place + each(tails)))).has("Missing: Rate")
}

test "a term that a signpost adds or takes away is followed, or else the two are reported" {
  change = each("and includes", "but shall exclude", "plus", "less", "except for", "other than")
  signpost = "“Rate” has the meaning given in Section 3{each(",", ";", "")} {change} a Bonus.\n"
  real = "3. It has a sum (the “Rate”).\n"
  ending = "4. “Bonus” means one.\n5. It pays the Rate."
  first = Analysis("1. {signpost}{real}{ending}")
  expect reached(first, first.definitions.size - 1).has("Section 5")
  expect shown.headings(Analysis("{real}3.1 {signpost}{ending}")).has("Defined twice: Rate")
}

test "a signpost that's limited to a section still needs a definition to point to" {
  signpost = "2. In this Section, “Fee” has the meaning given in Section 1. It pays the Fee."
  expect faults_in("1. It waits.\n{signpost}") == [
    "Missing: Fee (Section 2) | Defined in Section 2 only by pointing to a definition that isn't there.",
  ]
  expect faults_in("1. “Fee” means 2%.\n{signpost}") == []
  expect faults_in("1. In this Section, “Fee” means 2%. It has a Fee.\n{signpost}") == []
}
