import ./analysis { Analysis }
import ./desk { Command, Desk }
import ./renaming { Renaming }
import ./shown { faults_in }

fn missing_in(text: Str) -> Text {
  Analysis("“Fee” means a.\n\n{text}").missing
    .map(each => "{each.phrase.name} {each.spans.size}")
    .join("|")
}

expect missing_in("It pays on a Payment Date, or on two Payment Dates.") == "Payment Date 2"

expect missing_in("It pays after an Event of Default, with a Notice of Fees.")
  == "Event of Default 1|Notice 1"

expect missing_in("It pays the Fee Offset under ERISA.") == "Fee Offset 1|ERISA 1"

test "a capital that begins a sentence isn't enough" {
  expect missing_in("Payments are due. Accrued Fees are too. Each Fee is.") == ""
  expect missing_in("Payments are due. It makes a Payment.") == "Payments 2"
  expect missing_in("Carried Interest is due.") == "Carried Interest 1"
  expect missing_in("Unpaid Carried Interest is still Carried Interest.") == "Carried Interest 2"
}

test "headings, references, dates and names aren't missing" {
  expect missing_in("4. Payment Terms\n4.1 Due Date. It pays by 1 March, under Section 5.") == ""
  expect missing_in("THIS LIMITED PARTNERSHIP AGREEMENT is made today.") == ""
  expect missing_in("IT IS NOT REGISTERED. It pays Acme LLC and Bolt, L.P. today.") == ""
  expect missing_in("It is in the State of Delaware.\n\n[Names: State of Delaware; Ohio]") == ""
}

const funds = """
  1. "Fund" means the partnership.
  2. "Fee" means ten dollars.
  3. The Fund may buy from any Prior Fund, Other Fund or Annex Fund, and make an In-Kind Distribution to the Subject Company under the Fee Schedule.
  4. Subject to Schedule 1, it pays the Fee. Other Fees are waived.
  """

const undefined_phrases: [Str; 6] = [
  "Prior Fund",
  "Other Fund",
  "Annex Fund",
  "In-Kind Distribution",
  "Subject Company",
  "Fee Schedule",
]

test "a phrase is listed whole, even with a word such as Prior or Schedule" {
  expect shown.faults(shown.paragraphs(funds))
    == undefined_phrases.map(name => "Missing: {name} | Not defined, but used in Section 3.")
}

test "a word such as Subject is left out of a phrase only if it starts the sentence" {
  expect shown.agenda("1. The Subject Company pays.") == ["1", "Missing: Subject Company"]
  expect shown.agenda("1. Subject Company pays.") == ["1", "Missing: Company"]
}

test "a correction takes the whole phrase" {
  var desk = Desk(funds)
  desk.apply(:find("Company"))
  var renaming = Renaming(desk.target())
  renaming.answer("Fund", desk.terms.value)
  :preview(plan) = renaming.stage else panic("nothing more is asked")
  expect plan.rewrite.after == funds.replace("Subject Company", "Fund")
}

table First | text: Str {
  prior     | "Prior "
  other     | "Other "
  subject   | "Subject "
  pending   | "Pending "
  following | "Following "
  all_risks | "All Risks "
  in_kind   | "In-Kind "
  no_fault  | "No-Fault "
  annex     | "Annex "
  of        | "Schedule of Net "
  plain     | "Exit "
}

table Last | text: Str {
  term     | "Fee"
  other    | "Company"
  schedule | "Fee Schedule"
  clause   | "Default Clause"
  inside   | "Exhibit Fee"
}

test "in the middle of a sentence, any phrase is one problem, which can be accepted or named" {
  phrase = each(First.all).text + each(Last.all).text
  before =
    each("It pays the ", "It pays any\n", "It pays Ohio, ", "The ", "It may pay (a) cash or (b) ")
  text = "“Fee” means a.\n\n{before}{phrase} today, with the Fee.\n\n[Names: Ohio]"
  expect Analysis(text).missing.map(found => copy found.phrase.span.of(text)) == [phrase]

  var desk = Desk(text)
  command = each(Command.accept, :mark_as_name)
  for step in [Command.show_problems, command] { desk.apply(step) }
  expect desk.problem_count == 0 and desk.draft.text.count(phrase) == 2
  expect command is :accept or desk.terms.uses.size == 1
}

test "a word such as Schedule is no part of a phrase if it's alone, or has a number or a letter" {
  reference = each(
    "Schedule",
    "Schedule of Fees",
    "Fee Schedule 1",
    "Fee Schedule\nB",
    "Fee Schedules A and B",
    "Fee Annex IV",
    "Fee Exhibit A-1",
    "Fee Section 13d",
    "Fee Clause (b)",
    "Fee Article Four",
  )
  expect missing_in("It follows the {reference} today.") == ""
}

test "a sentence's first word is no part of a phrase, wherever the sentence begins" {
  before = each(
    "",
    "It waits. ",
    "It says: ",
    "It says: “",
    "It waits. (",
    "4.1 ",
    "(a) It waits. (b) ",
    "4. Notice periods\n",
    "(a) Default interest\n",
  )
  sentence =
    each("Other Fees are due", "Subject to that it pays", "No Fee is due", "Prior Fees are")
  expect missing_in("{before}{sentence}.") == ""
}

test "nor is a word such as The or Each, where a sentence may be beginning" {
  before =
    each("It pays 2%\n", "It waits; ", "It waits; and (b) ", "WHEREAS, ", "It is PROVIDED THAT ")
  expect missing_in("{before}{each("The Fee", "Each Fee", "NO FEE", "It")} is due.") == ""
}

expect missing_in("It pays The Fee to The Carlyle Group, or the Subject.")
  == "The Carlyle Group 1|Subject 1"

test "a word such as Prior makes no statute of a term, and doesn't undo a name" {
  terms = Analysis("""
    1. “Bad Act” means fraud. “Bank” means a lender.
    2. It reports any Prior Bad Act to The Bank of Ohio, or to Other Bank LLC.
    2.1 If Bank of Ohio asks, it waits.
    [Names: Bank of Ohio]
    """)
  expect shown.headwords(terms) == ["Bad Act: 1", "Bank: 0"]
  expect terms.missing.map(found => found.phrase.name) == ["Prior Bad Act"]
}

test "formal words aren't missing terms" {
  text = """
    NOW, THEREFORE, the parties agree as follows:
    1. It pays the NAV.
    IN WITNESS WHEREOF, the parties have signed.
    """
  expect faults_in(text) == ["Missing: NAV | Not defined, but used in Section 1."]
}

test "a formal phrase adds no problem to a sentence, and hides none" {
  phrase =
    each("NOW, THEREFORE", "NOW THEREFORE", "IN WITNESS WHEREOF", "FOR VALUE RECEIVED", "RESOLVED")
  rest = each("the Fund pays", "Fund pays", "NAV is due", "it pays the NAV at Cost", "THAT it pays")
  before = each("", "(a) ", "It is ")
  terms =
    "1. In this Section, “Value” means a Fund. It has Value.\n2. “Fund” means one.\n3. Terms\n"
  expect faults_in("{terms}{before}{phrase}{each(", ", ": ")}{rest}.")
    == faults_in("{terms}{before}so, {rest}.")
}

test "a formal phrase needs no comma after it" {
  expect faults_in(
    "RESOLVED THAT it pays. {each("FURTHER RESOLVED", "RESOLVED FURTHER")}, that it waits."
  ) == []
  expect faults_in("NOW, THEREFORE, BE IT RESOLVED that it pays.") == []
  expect faults_in("FOR VALUE RECEIVED Acme Trust pays.")
    == ["Missing: Acme Trust | Not defined, but used in Preamble."]
}

test "the words of a formal phrase may still be missing elsewhere" {
  word = each("NOW", "WITNESS", "Value Received", "Resolved Claim")
  expect faults_in("It pays the {word}.")
    == ["Missing: {word} | Not defined, but used in Preamble."]
}
