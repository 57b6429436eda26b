// The notes of names and of accepted problems are no part of the draft, wherever they are.
import ./analysis { Analysis }
import ./desk { Command, Desk }
import ./report
import ./samples
import ./shown { agenda, faults_in, meanings }
import ./unfolding { Unfolding }

test "a note straight below a long line is read as a note" {
  text = """
    1. "Rate" means 1%.

    2. For purposes of this Section, "Rate" means 2%.

    3. It shall give notice of each payment on the first day of each month.
    [Accepted: Unused: Rate (Section 2)]
    """
  expect agenda(text) == ["1, and 1 accepted", "Unused: Rate"]
}

const wrapped = "for each share that is held at the end of\nthe year, less any costs."

test "a note straight below a wrapped paragraph is read as a note" {
  text = "1. \"Reserve\" means one dollar {wrapped}\n[Accepted: Unused: Reserve]"
  expect agenda(text) == ["0, and 1 accepted"]
  expect Analysis(text).definitions[0].meaning.of(text) == "one dollar {wrapped}"
  expect agenda("1. It pays in Delaware {wrapped}\n[Names: Delaware]") == ["0"]
}

test "a note of names doesn't become a meaning" {
  var desk = Desk("1. It pays in Delaware the Fee.\n\n2. \"Fee\" means:")
  for command in [Command.find("Delaware"), :mark_as_name] { desk.apply(command) }
  expect desk.draft.text.ends_with("[Names: Delaware]\n")
  expect desk.terms.definitions[0].meaning.size() == 0
}

// The entries match nothing, but would be uses and missing terms if they were read as text.
fn idle_note() -> Str {
  each("[Accepted: Unused: the Fund in Ohio]", "[Names: the Fund in Ohio]")
}

type Pieces = List<u8> where it.size <= 40

test "below any draft, a note has its entries read, and changes nothing else" (pieces: Pieces) {
  text = "“Fund” means one. " + samples.draft_of(pieces)
  gap = each("\n", "\r\n  ", "\n\n")
  expect report.of("{text}{gap}{idle_note()}") == report.of(text)
  expect Analysis("{text}{gap}[Accepted: Unused: Toll]").notes.accepted.has("Unused : Toll")
  expect Analysis("It pays in Utah.\n{text}{gap}[Names: Utah]").missing
    .all(found => found.phrase.name != "Utah")
}

fn first_unfolded(text: Str) -> Text {
  terms = Analysis(text)
  shown.unfolded(Unfolding(0, terms.definitions[0].name_span), terms)
}

test "a meaning goes on past a note in the middle of it, and is shown without it" {
  (above, below) = each(
    ("2% of the", "Bonus."),
    ("2% of the Bonus", "less costs."),
    ("these:", "The Bonus."),
    ("these:\nThe cash; and", "The Bonus."),
    ("these:\n(a) cash; and", "(b) the Bonus."),
  )
  (before, after) = ("“Fee” means {above}\n", "{below}\n“Bonus” means a Fee.")
  noted = "{before}{idle_note()}\n{after}"
  expect report.of(noted) == report.of(before + after)
  expect first_unfolded(noted) == first_unfolded(before + after)
}

test "only a note of accepted problems goes on past an inner bracket or a section's number" {
  entry = each("Tranche [A] Fund", "Tier;\n2. Fund")
  (label, uses) = each(("Names", 1), ("Accepted", 0))
  expect Analysis("1. “Fund” means one.\n\n[{label}: {entry}]").uses.size == uses
}

test "a name covers its plural, but an accepted heading has to be exact" {
  (names, accepted) = ("[Names: Harbor Trust]", "[Accepted: Missing: Prime Rate]")
  both = each("{names} {accepted}", "{accepted} {names}")
  text = "1. It pays two Harbor Trusts at both Prime Rates.\n\n{both}\n\n"
  expect report.of(text).contains("\nPROBLEMS (1)\n\nMissing: Prime Rates\n")
}

test "a note's words are neither uses nor missing, and define nothing" {
  entry =
    each("Unused: Fee", "Out of its section: Due Date", "Unused: Fee means", "“Cost” means it")
  terms = shown.paragraphs("1. “Fee” means one.\n[{each("Accepted", "ACCEPTED")}: {entry}]")
  expect shown.headwords(terms) == ["Fee: 0"] and terms.missing.is_empty()
}

test "what's written straight after a note is still read" {
  note = each("[Accepted: Unused: Bonus]", "[Accepted: Unused: Tranche [A] Fee]", "[Accepted: [A]")
  terms = Analysis("“Fee” means one.\n\n{note}{each(" ", "\n", "\n\n")}It pays the Fee.")
  expect shown.headwords(terms) == ["Fee: 1"] and shown.reached(terms, 0) == ["Preamble"]
}

test "a note that isn't closed doesn't take in the next section" {
  terms =
    shown.paragraphs("1. “Fee” means one.\n[Accepted: Unused: Fee\n2. It pays [ten] as a Fee.")
  expect shown.headwords(terms) == ["Fee: 1"] and shown.reached(terms, 0) == ["Section 2"]
}

test "a line of a note begins no section" {
  entry = each("Unused: Tier\n1 Capital", "Unused:\nSchedule A Assets", "Unused: Fee;\n(a) Fee")
  terms = Analysis("2. “Fee” means one.\n\n[Accepted: {entry}]")
  expect terms.outline.extents().size == 1 and terms.missing.is_empty() and terms.uses.is_empty()
}

test "no meaning runs on into a note" {
  (before, after) = each(
    ("“Fee” means", ""),
    ("“Fee” means the following:", ""),
    ("“Fee” means:\n(a) Cash.\nIt is paid.\n(b) Notes.\nThey are paid.", ""),
    ("1. Definitions\n“Fee” means one.", "\n\n“Cost” means two."),
  )
  expect meanings(Analysis("{before}\n\n[Accepted: Defined twice: Fee]{after}"))
    == meanings(Analysis(before + after))
}

// It isn't a note in the middle of a clause.
expect Analysis("“Fee” means one.\n\nIt is [Accepted: Unused: Fee]").uses.size == 1
expect Analysis("[{each("\n\nAccepted", "Accepted\n\n")}: Unused: Fee]").notes.accepted.is_empty()

test "a heading may be spaced and wrapped in any way, and be in any of the notes" {
  note = each(
    "[Accepted:Missing:Manager's Fee-Cap Sum]",
    "[ Accepted :\r\n  Missing : Manager's\tFee-\r\nCap\u{a0}Sum\r\n]",
    "[Accepted: ; Unused: Bonus;\nMissing: Manager's Fee-Cap Sum;]",
    "[Accepted: Missing: Manager's Fee-Cap Sum",
    "[Accepted: Missing: Manager's Fee-Cap Sum] [Accepted:]",
  )
  expect agenda("1. “Manager's Fee-Cap Sum” has the meaning given in Section 2.\n\n{note}")
    == ["0, and 1 accepted"]
}

test "an entry that differs in any other way does nothing" {
  entry = each(
    "Missing: Manager’s Fee-Cap",
    "Missing: Manager's Fee\u{2011}Cap",
    "Missing: Manager's Fee-Caps",
    "Missing: Manager's Fee-Ca p",
    "Missing: Manager's Fee-Cap.",
    "Missing: Manager's Fee",
    "missing: Manager's Fee-Cap",
    "Unused: Manager's Fee-Cap",
    "Manager's Fee-Cap",
    "",
  )
  expect agenda("1. “Manager's Fee-Cap” has the meaning given in Section 2.\n\n[Accepted: {entry}]")
    == ["1", "Missing: Manager's Fee-Cap"]
}

test "what's written straight after a note of names is still read" {
  gap = each(" ", "\n", "\r\n", "\n\n")
  expect faults_in(
    "“Fee” means 2%.\n\n[Names: Ohio]{gap}It pays the Fee in Ohio; Utah waits a Day."
  )
    == [
      "Missing: Utah | Not defined, but used in Preamble.",
      "Missing: Day | Not defined, but used in Preamble.",
    ]
}
