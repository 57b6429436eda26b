import ./report
import ./shown { agenda, faults_in }

expect faults_in("") == []
expect faults_in("1. “Fee” means 2%.\n2. It pays the Fees.") == []

test "a circle is shown with its whole chain, through plurals and lists" {
  text = "“Fee” means 2% of Value.\n“Value” means:\n(a) cash; less\n(b) Costs.\n“Cost” means a Fee."
  expect faults_in(text) == ["Circular: Fee | Fee → Value → Cost → Fee"]
}

test "a section's own meaning can make a circle, or break one" {
  expect faults_in("1. In this Section, “Day” means a Day. It pays each Day.")
    == ["Circular: Day (Section 1) | Day (Section 1) → Day (Section 1)"]
  expect faults_in("1. “Fee” means Cost.\n2. “Cost” means a Fee. In this Section, “Fee” means 2%.")
    == ["Unused: Fee | Defined in Section 1, but never used."]
}

test "a term isn't circular for naming the thing that it stands for" {
  expect faults_in("“Agreement” means this Agreement.\nIt signs the Agreement.") == []
  expect faults_in("“Agreement” means this Amended and Restated Agreement.").last()
    == "Unused: Agreement | Defined in Preamble, but never used."
  expect faults_in("Acme Fund (the “Fund”) is formed. The Fund pays.") == []
}

test "a term is circular even if it comes back inside an undefined phrase" {
  expect faults_in("“Value” means the Value Asset.")[0] == "Circular: Value | Value → Value"
}

test "a heading doesn't use a term" {
  expect faults_in("1. “Fee” means 2%.\n2. Fees")
    == ["Unused: Fee | Defined in Section 1, but never used."]
}

test "each other kind of problem says where it is" {
  text = """
    1. “Fee” means 2%.
    2. “Fee” means 3%.
    3. In this Section, “Rate” means 4%. The Rate is fixed.
    4. In Section 9, “Cost” means price.
    5. “Gain” has the meaning given in Section 3.
    6. It pays the Fee at the Rate on a Due Date, and on all later Due Dates.
    """
  expect faults_in(text) == [
    "Missing: Due Date | Not defined, but used 2 times, first in Section 6.",
    "Out of its section: Rate (Section 3) | Not defined elsewhere, but used in Section 6.",
    "Defined twice: Fee | Defined in Section 2, and first in Section 1, which governs.",
    "Unknown section: Cost | Defined in Section 4 for “Section 9”, which isn't one section of this draft.",
    "Missing: Gain | Defined in Section 5 only by pointing to a definition that isn't there.",
  ]
}

test "the report leaves out an accepted problem, but not another of the same term" {
  text = """
    1. "Fee" means ten dollars.
    2. "Reserve" means one dollar.
    3. It pays the Fee.
    4. "Reserve" means two dollars.
    [Accepted: Unused: Reserve]
    """
  expect report.of(text).cut_text("PROBLEMS").1 == """
     (1, and 1 accepted)

    Defined twice: Reserve
        Defined in Section 4, and first in Section 2, which governs.

    """
}

test "problems with the same heading are each counted" {
  expect agenda(
    "{"“Fee” means one.\n".repeat(3)}[Accepted: Defined twice: Fee; Defined twice: Fee]"
  ) == ["1, and 2 accepted", "Unused: Fee"]
}

test "a circle stays on the list, and isn't counted as accepted" {
  expect agenda("“Fee” means a Fee.\n[Accepted: Circular: Fee]") == ["1", "Circular: Fee"]
}
