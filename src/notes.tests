// The notes of names and of accepted problems are no part of the draft, wherever they are.
import ./analysis { Analysis }
import ./desk { Command, Desk }
import ./report
import ./samples
import ./shown { agenda }
import ./unfolding { Unfolding }

test "a note straight below a long line is read as a note" {
  text = """
    1. "Rate" means 1%.

    2. For purposes of this Section, "Rate" means 2%.

    3. It shall give notice of each payment on the first day of each month.
    [Accepted: Unused: Rate (Section 2)]
    """
  expect agenda(text) == ["1, and 1 accepted", "Unused: Rate"]
}

const wrapped = "for each share that is held at the end of\nthe year, less any costs."

test "a note straight below a wrapped paragraph is read as a note" {
  text = "1. \"Reserve\" means one dollar {wrapped}\n[Accepted: Unused: Reserve]"
  expect agenda(text) == ["0, and 1 accepted"]
  expect Analysis(text).definitions[0].meaning.of(text) == "one dollar {wrapped}"
  expect agenda("1. It pays in Delaware {wrapped}\n[Names: Delaware]") == ["0"]
}

test "a note of names doesn't become a meaning" {
  var desk = Desk("1. It pays in Delaware the Fee.\n\n2. \"Fee\" means:")
  for command in [Command.find("Delaware"), :mark_as_name] { desk.apply(command) }
  expect desk.draft.text.ends_with("[Names: Delaware]\n")
  expect desk.terms.definitions[0].meaning.size() == 0
}

// The entries match nothing, but would be uses and missing terms if they were read as text.
fn idle_note() -> Str {
  each("[Accepted: Unused: the Fund in Ohio]", "[Names: the Fund in Ohio]")
}

type Pieces = List<u8> where it.size <= 40

test "below any draft, a note has its entries read, and changes nothing else" (pieces: Pieces) {
  text = "“Fund” means one. " + samples.draft_of(pieces)
  gap = each("\n", "\r\n  ", "\n\n")
  expect report.of("{text}{gap}{idle_note()}") == report.of(text)
  expect Analysis("{text}{gap}[Accepted: Unused: Toll]").notes.accepted.has("Unused : Toll")
  expect Analysis("It pays in Utah.\n{text}{gap}[Names: Utah]").missing
    .all(found => found.phrase.name != "Utah")
}

fn first_unfolded(text: Str) -> Text {
  terms = Analysis(text)
  shown.unfolded(Unfolding(0, terms.definitions[0].name_span), terms)
}

test "a meaning goes on past a note in the middle of it, and is shown without it" {
  (above, below) = each(
    ("2% of the", "Bonus."),
    ("2% of the Bonus", "less costs."),
    ("these:", "The Bonus."),
    ("these:\nThe cash; and", "The Bonus."),
    ("these:\n(a) cash; and", "(b) the Bonus."),
  )
  (before, after) = ("“Fee” means {above}\n", "{below}\n“Bonus” means a Fee.")
  noted = "{before}{idle_note()}\n{after}"
  expect report.of(noted) == report.of(before + after)
  expect first_unfolded(noted) == first_unfolded(before + after)
}

test "only a note of accepted problems goes on past an inner bracket or a section's number" {
  entry = each("Tranche [A] Fund", "Tier;\n2. Fund")
  (label, uses) = each(("Names", 1), ("Accepted", 0))
  expect Analysis("1. “Fund” means one.\n\n[{label}: {entry}]").uses.size == uses
}

test "a name covers its plural, but an accepted heading has to be exact" {
  (names, accepted) = ("[Names: Harbor Trust]", "[Accepted: Missing: Prime Rate]")
  both = each("{names} {accepted}", "{accepted} {names}")
  text = "1. It pays two Harbor Trusts at both Prime Rates.\n\n{both}\n\n"
  expect report.of(text).contains("\nPROBLEMS (1)\n\nMissing: Prime Rates\n")
}
