import ./desk { Desk }
import ./plan { Passage, Plan }
import ./samples
import ./shown
import ./span { Span }
import ./target as targets

// What came of some answers: what was offered, and then the preview or the objection.
data Outcome {
  offers: List<Text> = [],
  text: Text = "",
  changes: List<Text> = [],
  warnings: List<Text> = [],
  objection: Text = "",
}

fn places(passages: [Passage]) -> List<Text> { passages.map(passage => passage.place) }

// Starts where a search for some words goes. Once the answers run out, offers are accepted.
fn outcome(text: Str, from: Str, answers: [Str]) -> Outcome {
  var desk = Desk(text)
  desk.apply(:find(from))
  terms = desk.terms.value
  var renaming = Renaming(desk.target()), offers = List<Text>()
  loop {
    renaming.answer(answers.get(offers.size) else "", terms)
    if renaming.objection is some(objection) {
      return Outcome { offers, objection: objection.reason }
    }

    if renaming.stage is :preview(plan) {
      return Outcome {
        offers,
        text: plan.rewrite.after,
        changes: places(plan.changes),
        warnings: places(plan.warnings),
      }
    }

    offers.push(renaming.offer())
  }
}

test "a term is renamed in each form, and other terms and names stay" {
  expect outcome(samples.partners, "Limited", ["Investor"]) == Outcome {
    offers: ["Investors", "an"],
    changes: ["Section 1", "Section 2", "Section 3", "Section 4"],
    text: """
      1. "Investor" means a holder of shares.
      2. "Limited Partner Committee" means three Investors.
      3. Investors. An Investor may see an Investor's account, but no other limited partner may.
      4. It is agreed that NO INVESTOR IS LIABLE FOR ANY DEBT.
      5. The Limited Partner Committee meets at Harbor Limited Partner Services LLC.
      """,
  }
}

fn rates(general: Str, own: Str) -> Text {
  """
    1. "{general}" means one percent.
    2. For purposes of this Section, "{own}" means two percent. It pays at the {own}.
    3. It lends at the {general}.
    4. For purposes of this Section, "{own}" has the meaning given in Section 2. It borrows at the {own}.
    """
}

test "a definition is renamed with its borrowers, and without others of its name" {
  text = rates("Rate", "Rate")
  expect outcome(text, "Rate.\n4", ["Base Rate"])
    == Outcome { text: rates("Base Rate", "Rate"), changes: ["Section 1", "Section 3"] }
  expect outcome(text + "\n5.", each("Rate.\n3", "Rate.\n5"), ["Default Rate"])
    == Outcome { text: rates("Rate", "Default Rate") + "\n5.", changes: ["Section 2", "Section 4"] }
}

fn defaults(article: Str, one: Str, many: Str) -> Text {
  """
    1. "{one}" has the meaning given in Section 2.
    2. It reports each late payment (each {article} "{one}" and together the "{many}").
    3. It may cure two {many}.
    """
}

test "an index entry and a plural beside the name are renamed too" {
  (text, from) = (defaults("a", "Default", "Defaults"), "Defaults.")
  expect outcome(text, from, ["Event of Default"]).text
    == defaults("an", "Event of Default", "Events of Default")
  expect outcome(text, from, ["Unit Index", "Unit Indices", "a"]).text
    == defaults("a", "Unit Index", "Unit Indices")
  expect outcome(text, from, ["Series"]).text == defaults("a", "Series", "Series")

  form = each("Unit Lists", "Unit Index", "unit indices")
  expect outcome(text, from, ["Unit Index", form]).objection
    == "“{form}” wouldn't be read as the plural of “Unit Index”."
  expect outcome(text, from, ["Unit", "", "the"]).objection == "“the” isn't “a” or “an”."
}

test "a term that's defined in the plural is asked for its singular" {
  found = outcome("“Liabilities” means debts. It has a Liability.", "Liabilities", ["Obligations"])
  expect found.offers == ["Obligation", "an"]
  expect found.text == "“Obligations” means debts. It has an Obligation."
}

test "a name that would clash or isn't a term is refused, with the reason" {
  (from, name, reason) = each(
    ("Fee", "Cost", "“Cost” is already defined in Section 2."),
    ("Fee", "Levy", "In Section 4, “Levy (Section 4)” would take a use of “Fee”."),
    ("Fee", "Charge", "In Section 5, “Net Charge” would take a use of “Fee”."),
    ("Fee", "fee", "“fee” wouldn't be read as a term."),
    ("Fee", "Fee.", "“Fee.” wouldn't be read as a term."),
    ("Fee", "\"Toll\"", "“\"Toll\"” wouldn't be read as a term."),
    ("Fee", " Fee ", "“Fee” is its name already."),
    ("Fee", "", "The name can't be empty."),
    ("Levy", "Fee", "In Section 4, “Fee (Section 4)” would take a use of “Fee”."),
  )
  expect outcome(samples.charges, from, [name]).objection.starts_with(reason)
}

test "a plural beside a name isn't defined twice either" {
  text = "1. “Fee” or “Fees” means one.\n2. “Costs” means two."
  expect outcome(text, "Fee", ["Cost"]).objection == "“Costs” is already defined in Section 2."
  expect outcome(text, "Costs", ["Fees"]).objection == "“Fee” is already defined in Section 1."
}

test "a section's term may take a general one's name, if it takes none of its uses" {
  after = Analysis(outcome(samples.charges, "Levy", ["Cost"]).text)
  expect shown.headwords(after) == ["Cost: 1", "Cost (Section 4): 1", "Fee: 2", "Net Charge: 1"]
}

test "words that already spell the new name stay, with a warning" {
  found = outcome(samples.management_fee, "Fee", ["Management Fee"])
  expect found.changes == ["Section 1", "Section 2"] and found.warnings == ["Section 3"]
  expect found.text
    == "1. \"Management Fee\" means ten dollars.\n2. It pays the Management Fee.\n3. It may waive the Management Fee."

  after = Analysis(found.text)
  expect shown.headwords(after) == ["Management Fee: 2"] and shown.faults(after).is_empty()
  expect outcome("{samples.management_fee}\n4. “Management” means staff.", "Fee", [
    "Management Fee",
  ]).objection == "In Section 3, “Management Fee” would take a use of “Management”."
}

expect outcome("1. \"NAV\" means ten dollars.\n2. It reports the NAV.", "NAV", [
  "Net Asset Value",
]).text == "1. \"Net Asset Value\" means ten dollars.\n2. It reports the Net Asset Value."

expect outcome("“Agreement” means this Agreement.", "Agreement", ["Contract"]).text
  == "“Contract” means this Contract."

test "a shorter term that a self-name hid is warned of" {
  text = "1. “Fund” means any fund.\n2. It runs Acme Growth Fund (the “Growth Fund”)."
  expect outcome(text, "Growth Fund”", ["Vehicle"]).warnings == ["Section 2"]
}

test "a missing phrase is refused a term that doesn't hold wherever it's written" {
  (name, reason) = each(
    ("Balance", "“Balance” isn't defined for Section 2."),
    ("Reserve", "“Reserve” isn't a defined term."),
    ("Remaining Commitment", "“Remaining Commitment” isn't a defined term."),
    ("", "The name can't be empty."),
  )
  expect outcome(samples.commitments, "Remaining", [name]).objection == reason

  text = "1. In this Section, “Fee” means one. It pays the Toll.\n2. It pays the Toll."
  expect outcome(text, "Toll", ["Fee"]).objection == "“Fee” isn't defined for Section 2."
}

test "a corrected phrase keeps its number and capitals, whichever is written or answered first" {
  (written, answers, corrected) = each(
    ("all Levies and the Levy", "Fee", "all Fees and the Fee"),
    ("all Levies and the Levy", "Fees", "all Fees and the Fee"),
    ("the Levy and all Levies", "Fees", "the Fee and all Fees"),
    ("all Levies", "Fee", "all Fees"),
    ("all Levies", "Fee Fee", "all Fee"),
    ("the Levy and no LEVIES", "Fee", "the Fee and no FEES"),
  )
  expect outcome("“Fee” means one. It pays {written}.", "Lev", answers.words().list()).text
    == "“Fee” means one. It pays {corrected}."
}

test "a missing phrase comes before a term inside it, and a definition around it" {
  text = "1. “Fee” means one.\n2. “Toll” means the Big Fee, or the Fee."
  expect outcome(text, each("Big", "Fee,"), ["Fee"]).text == text.replace("Big ", "")
  expect outcome("“Deed” means this Contract. The Contract binds.", "Contract", ["Deed"]).text
    == "“Deed” means this Deed. The Deed binds."
}

test "a correction mustn't take another term's words, or be taken by another" {
  text = "1. “Fee” means one. “Paid in Kind” means two. “Fee in Cash” means three.\n2. It is "
  expect outcome(text + "Paid in Kind Toll.", "Toll", ["Fee"]).objection
    == "In Section 2, a use of “Paid in Kind” would be left with no definition."
  expect outcome(text + "a Toll in Cash.", "Toll", ["Fee"]).objection
    == "In Section 2, “Fee in Cash” would take a use of “Fee”."
}

const names: List<Text> = [
  "Fee",
  "Fund",
  "Fund Fee",
  "Funds",
  "Item",
  "Act",
  "L.P.",
  "Section 1",
  "Article One",
  "Fee of Fund",
  "Société",
  "RESOLVED",
  "Définitions and Fees",
]

// The definition of each use, in order. Those that a plan warns of are left out.
fn definitions_used(terms: Analysis, warned: [Span]) -> List<Size> {
  terms.uses.filter(use => not warned.has(use.span)).map(use => use.definition)
}

// Each stretch of a text between some marks.
fn between(text: Str, marks: [Span]) -> List<Text> {
  List.filled_by(
    marks.size + 1,
    at => copy text[marks.get(at - 1)?.end else 0..marks.get(at)?.start else text.size],
  )
}

fn expect_harmless(before: Analysis, target: Target, plan: Plan) {
  after = Analysis(plan.rewrite.after)
  shown_marks = plan.changes.flat_map(passage => copy passage.marks)
  expect between(after.text, shown_marks)
    == between(before.text, plan.rewrite.moves.map(move => move.from))
  expect plan.changes.all(passage => passage.marks.all(mark => passage.clause.covers(mark)))
  expect after.definitions.size == before.definitions.size
  expect twice_defined(after) <= twice_defined(before)
  if target.is_missing() { return }

  // A warning may take in an old use, so those are counted on neither side.
  warned = plan.warnings.flat_map(passage => copy passage.marks)
  taken_in = before.uses
    .map(use => use.span)
    .filter(span => warned.any(mark => mark.has(plan.rewrite.offset(span.start))))
  expect definitions_used(after, warned) == definitions_used(before, taken_in)
  expect after.outline.extents().map(each => each.0) == before.outline.extents().map(each => each.0)
}

fn twice_defined(terms: Analysis) -> Size {
  shown.faults(terms).count(fault => fault.starts_with("Defined twice"))
}

type Pieces = List<u8> where it.size <= 60

test "no rename in any draft does harm, and one undo takes it back" (pieces: Pieces, pick: u8) {
  text = "“Fund” means a Fee. " + samples.draft_of(pieces)
  terms = Analysis(text)
  all = List.filled_by(terms.definitions.size, number => targets.of_definition(number, terms))
    + terms.missing.map(found => targets.of_missing(found, terms))
  for at, target in all {
    var renaming = Renaming(target)
    renaming.answer(names[(pick + at) % names.size], terms)
    for _ in 0..2 {
      if renaming.objection is none { renaming.answer("", terms) }
    }

    :preview(plan) = renaming.stage else continue
    expect_harmless(terms, target, plan.value)

    var desk = Desk(text)
    desk.rename(plan.value)
    desk.apply(:change(:undo))
    expect desk.draft.text == text
  }
}
