import ./analysis { Analysis }
import ./report
import ./shown { agenda, meanings }

test "a note's words are neither uses nor missing, and define nothing" {
  entry =
    each("Unused: Fee", "Out of its section: Due Date", "Unused: Fee means", "“Cost” means it")
  terms = shown.paragraphs("1. “Fee” means one.\n[{each("Accepted", "ACCEPTED")}: {entry}]")
  expect shown.headwords(terms) == ["Fee: 0"] and terms.missing.is_empty()
}

test "what's written straight after a note is still read" {
  note = each("[Accepted: Unused: Bonus]", "[Accepted: Unused: Tranche [A] Fee]", "[Accepted: [A]")
  terms = Analysis("“Fee” means one.\n\n{note}{each(" ", "\n", "\n\n")}It pays the Fee.")
  expect shown.headwords(terms) == ["Fee: 1"] and shown.reached(terms, 0) == ["Preamble"]
}

test "a note that isn't closed doesn't take in the next section" {
  terms =
    shown.paragraphs("1. “Fee” means one.\n[Accepted: Unused: Fee\n2. It pays [ten] as a Fee.")
  expect shown.headwords(terms) == ["Fee: 1"] and shown.reached(terms, 0) == ["Section 2"]
}

test "a line of a note begins no section" {
  entry = each("Unused: Tier\n1 Capital", "Unused:\nSchedule A Assets", "Unused: Fee;\n(a) Fee")
  terms = Analysis("2. “Fee” means one.\n\n[Accepted: {entry}]")
  expect terms.outline.extents().size == 1 and terms.missing.is_empty() and terms.uses.is_empty()
}

test "no meaning runs on into a note" {
  (before, after) = each(
    ("“Fee” means", ""),
    ("“Fee” means the following:", ""),
    ("“Fee” means:\n(a) Cash.\nIt is paid.\n(b) Notes.\nThey are paid.", ""),
    ("1. Definitions\n“Fee” means one.", "\n\n“Cost” means two."),
  )
  expect meanings(Analysis("{before}\n\n[Accepted: Defined twice: Fee]{after}"))
    == meanings(Analysis(before + after))
}

// It isn't a note in the middle of a clause.
expect Analysis("“Fee” means one.\n\nIt is [Accepted: Unused: Fee]").uses.size == 1
expect Analysis("[{each("\n\nAccepted", "Accepted\n\n")}: Unused: Fee]").notes.accepted.is_empty()

test "the report leaves out an accepted problem, but not another of the same term" {
  text = """
    1. "Fee" means ten dollars.
    2. "Reserve" means one dollar.
    3. It pays the Fee.
    4. "Reserve" means two dollars.
    [Accepted: Unused: Reserve]
    """
  expect report.of(text).cut_text("PROBLEMS").1 == """
     (1, and 1 accepted)

    Defined twice: Reserve
        Defined in Section 4, and first in Section 2, which governs.

    """
}

test "a heading may be spaced and wrapped in any way, and be in any of the notes" {
  note = each(
    "[Accepted:Missing:Manager's Fee-Cap Sum]",
    "[ Accepted :\r\n  Missing : Manager's\tFee-\r\nCap\u{a0}Sum\r\n]",
    "[Accepted: ; Unused: Bonus;\nMissing: Manager's Fee-Cap Sum;]",
    "[Accepted: Missing: Manager's Fee-Cap Sum",
    "[Accepted: Missing: Manager's Fee-Cap Sum] [Accepted:]",
  )
  expect agenda("1. “Manager's Fee-Cap Sum” has the meaning given in Section 2.\n\n{note}")
    == ["0, and 1 accepted"]
}

test "an entry that differs in any other way does nothing" {
  entry = each(
    "Missing: Manager’s Fee-Cap",
    "Missing: Manager's Fee\u{2011}Cap",
    "Missing: Manager's Fee-Caps",
    "Missing: Manager's Fee-Ca p",
    "Missing: Manager's Fee-Cap.",
    "Missing: Manager's Fee",
    "missing: Manager's Fee-Cap",
    "Unused: Manager's Fee-Cap",
    "Manager's Fee-Cap",
    "",
  )
  expect agenda("1. “Manager's Fee-Cap” has the meaning given in Section 2.\n\n[Accepted: {entry}]")
    == ["1", "Missing: Manager's Fee-Cap"]
}

test "problems with the same heading are each counted" {
  expect agenda(
    "{"“Fee” means one.\n".repeat(3)}[Accepted: Defined twice: Fee; Defined twice: Fee]"
  ) == ["1, and 2 accepted", "Unused: Fee"]
}

test "a circle stays on the list, and isn't counted as accepted" {
  expect agenda("“Fee” means a Fee.\n[Accepted: Circular: Fee]") == ["1", "Circular: Fee"]
}
