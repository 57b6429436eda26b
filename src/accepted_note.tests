import ./analysis { Analysis }
import ./shown

fn meanings(text: Str) -> List<Text> {
  Analysis(text).definitions.map(each => "{each.name}={each.meaning.of(text)}")
}

test "a note's words are neither uses nor missing, and define nothing" {
  entry =
    each("Unused: Fee", "Out of its section: Due Date", "Unused: Fee means", "“Cost” means it")
  terms = shown.paragraphs("1. “Fee” means one.\n[{each("Accepted", "ACCEPTED")}: {entry}]")
  expect shown.headwords(terms) == ["Fee: 0"] and terms.missing.is_empty()
}

test "what's written straight after a note is still read" {
  note = each("[Accepted: Unused: Bonus]", "[Accepted: Unused: Tranche [A] Fee]", "[Accepted: [A]")
  terms = Analysis("“Fee” means one.\n\n{note}{each(" ", "\n", "\n\n")}It pays the Fee.")
  expect shown.headwords(terms) == ["Fee: 1"] and shown.reached(terms, 0) == ["Preamble"]
}

test "a note that isn't closed doesn't take in the next section" {
  terms =
    shown.paragraphs("1. “Fee” means one.\n[Accepted: Unused: Fee\n2. It pays [ten] as a Fee.")
  expect shown.headwords(terms) == ["Fee: 1"] and shown.reached(terms, 0) == ["Section 2"]
}

test "a line of a note begins no section" {
  entry = each("Unused: Tier\n1 Capital", "Unused:\nSchedule A Assets", "Unused: Fee;\n(a) Fee")
  terms = Analysis("2. “Fee” means one.\n\n[Accepted: {entry}]")
  expect terms.outline.extents().size == 1 and terms.missing.is_empty() and terms.uses.is_empty()
}

test "no meaning runs on into a note" {
  (before, after) = each(
    ("“Fee” means", ""),
    ("“Fee” means the following:", ""),
    ("“Fee” means:\n(a) Cash.\nIt is paid.\n(b) Notes.\nThey are paid.", ""),
    ("1. Definitions\n“Fee” means one.", "\n\n“Cost” means two."),
  )
  expect meanings("{before}\n\n[Accepted: Defined twice: Fee]{after}") == meanings(before + after)
}

// It isn't a note in the middle of a clause.
expect Analysis("“Fee” means one.\n\nIt is [Accepted: Unused: Fee]").uses.size == 1
