// The notes of names and of accepted problems are no part of the draft, wherever they are.
import ./analysis { Analysis }
import ./desk { Command, Desk }
import ./problems { Agenda }

// The count in the list's title, and then each heading.
fn agenda(text: Str) -> List<Text> {
  terms = Analysis(text)
  found = Agenda(terms)
  [found.tally()] + found.listed.map(problem => problem.entry(terms).title)
}

test "a note straight below a long line is read as a note" {
  text = """
    1. "Rate" means 1%.

    2. For purposes of this Section, "Rate" means 2%.

    3. It shall give notice of each payment on the first day of each month.
    [Accepted: Unused: Rate (Section 2)]
    """
  expect agenda(text) == ["1, and 1 accepted", "Unused: Rate"]
}

const wrapped = "for each share that is held at the end of\nthe year, less any costs."

test "a note straight below a wrapped paragraph is read as a note" {
  text = "1. \"Reserve\" means one dollar {wrapped}\n[Accepted: Unused: Reserve]"
  expect agenda(text) == ["0, and 1 accepted"]
  expect Analysis(text).definitions[0].meaning.of(text) == "one dollar {wrapped}"
  expect agenda("1. It pays in Delaware {wrapped}\n[Names: Delaware]") == ["0"]
}

test "a note of names doesn't become a meaning" {
  var desk = Desk("1. It pays in Delaware the Fee.\n\n2. \"Fee\" means:")
  for command in [Command.find("Delaware"), :mark_as_name] { desk.apply(command) }
  expect desk.draft.text.ends_with("[Names: Delaware]\n")
  expect desk.terms.definitions[0].meaning.size() == 0
}
