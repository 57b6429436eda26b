import ./analysis { Analysis }
import ./desk { Command, Desk }
import ./renaming { Renaming }
import ./shown

fn missing_in(text: Str) -> Text {
  Analysis("“Fee” means a.\n\n{text}").missing
    .map(each => "{each.phrase.name} {each.spans.size}")
    .join("|")
}

expect missing_in("It pays on a Payment Date, or on two Payment Dates.") == "Payment Date 2"

expect missing_in("It pays after an Event of Default, with a Notice of Fees.")
  == "Event of Default 1|Notice 1"

expect missing_in("It pays the Fee Offset under ERISA.") == "Fee Offset 1|ERISA 1"

test "a capital that begins a sentence isn't enough" {
  expect missing_in("Payments are due. Accrued Fees are too. Each Fee is.") == ""
  expect missing_in("Payments are due. It makes a Payment.") == "Payments 2"
  expect missing_in("Carried Interest is due.") == "Carried Interest 1"
  expect missing_in("Unpaid Carried Interest is still Carried Interest.") == "Carried Interest 2"
}

test "headings, references, dates and names aren't missing" {
  expect missing_in("4. Payment Terms\n4.1 Due Date. It pays by 1 March, under Section 5.") == ""
  expect missing_in("THIS LIMITED PARTNERSHIP AGREEMENT is made today.") == ""
  expect missing_in("IT IS NOT REGISTERED. It pays Acme LLC and Bolt, L.P. today.") == ""
  expect missing_in("It is in the State of Delaware.\n\n[Names: State of Delaware; Ohio]") == ""
}

const funds = """
  1. "Fund" means the partnership.
  2. "Fee" means ten dollars.
  3. The Fund may buy from any Prior Fund, Other Fund or Annex Fund, and make an In-Kind Distribution to the Subject Company under the Fee Schedule.
  4. Subject to Schedule 1, it pays the Fee. Other Fees are waived.
  """

const undefined_phrases: [Str; 6] = [
  "Prior Fund",
  "Other Fund",
  "Annex Fund",
  "In-Kind Distribution",
  "Subject Company",
  "Fee Schedule",
]

test "a phrase is listed whole, even with a word such as Prior or Schedule" {
  expect shown.faults(shown.paragraphs(funds))
    == undefined_phrases.map(name => "Missing: {name} | Not defined, but used in Section 3.")
}

test "a correction takes the whole phrase" {
  var desk = Desk(funds)
  desk.apply(:find("Company"))
  var renaming = Renaming(desk.target())
  renaming.answer("Fund", desk.terms.value)
  :preview(plan) = renaming.stage else panic("nothing more is asked")
  expect plan.rewrite.after == funds.replace("Subject Company", "Fund")
}
