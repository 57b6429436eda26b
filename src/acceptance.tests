import ./desk { Command, Desk }
import ./editor { Editor }
import ./glossary
import ./key_codes { accept, ctrl_c, down, find, help, mark_as_name, rename, undo }
import ./problems { Agenda }
import ./reach
import ./samples
import ./shown
import ./tokens

// The list of problems has the keys, and one of them is chosen.
fn desk_at(text: Str, position: Size) -> Desk {
  var desk = Desk(text)
  desk.apply(:show_problems)
  desk.resize_pane(200, 1000)
  for _ in 0..position { desk.apply(:move(:down)) }
  desk
}

test "a heading that would be read as another's is refused" {
  text = "“Fee{each(";", "; Cost", "]", "] Cost", " [Cost")}” means one.\n“Fee” means two."
  var desk = desk_at(text, 0)
  expect desk.apply(:accept) fails :harmful_note
  expect desk.draft.text == text and desk.problem_count == 2
}

test "a note in the middle of a meaning is left alone, and another is begun" {
  text = "“Fee” means:\n(a) one; or\n\n[Accepted: Unused: Cost]\n\n(b) two.\n"
  var desk = desk_at(text, 0)
  desk.apply(:accept)
  expect desk.draft.text == "{text}\n[Accepted: Unused: Fee]\n"
}

test "a note is extended above other clauses, and the caret stays with its words" {
  (note, rest) = ("“Fee” means one.\n\n[Accepted: Unused: Cost", "]\n\n2. It pays the Fee in Ohio")
  var desk = Desk(note + rest)
  for command in [Command.move(:draft_end), :show_problems, :accept] { desk.apply(command) }
  expect desk.draft.text == "{note}; Missing: Ohio{rest}"
  expect desk.draft.caret == desk.draft.text.size
}

test "a note that isn't closed isn't extended" {
  text = "“Fee” means one.\n\n[Accepted: Unused: Cost"
  var desk = desk_at(text, 0)
  desk.apply(:accept)
  expect desk.draft.text == "{text}\n\n[Accepted: Unused: Fee]\n"
}

test "a problem can be accepted while a numbered list is half written" {
  var desk = desk_at("1.1 “Fee” means:\n1. cash;\n2. ", 0)
  desk.apply(:accept)
  expect desk.problem_count == 0
}

// All that the glossary and each definition's reach say.
fn glossary_and_reach(terms: Analysis) -> List<Text> {
  var entries = glossary.headwords(terms).map(headword => headword.entry(terms))
  for number in 0..terms.definitions.size {
    found = reach.find(terms, number)
    for at in 0..found.contacts.size { entries.push(found.entry(at, terms)) }
  }

  entries.map(entry => "{entry.title} | {entry.lines}")
}

fn words_of(heading: Str) -> List<Text> { tokens.split(heading).map(word => copy word.text) }

fn heading_words(terms: Analysis) -> List<List<Text>> {
  shown.headings(terms).map(heading => words_of(heading))
}

// Whether some words were put in at one place, and nothing else changed.
fn is_insertion(before: Str, words: Str, after: Str) -> Bool {
  any at in 0..=before.size {
    after.bytes == concat([before.bytes[..at], words, before.bytes[at..]])
  }
}

type Pieces = List<u8> where it.size <= 60

test "accepting in any draft takes just that heading off the list, and only adds to a note" (
  pieces: Pieces,
) {
  text = "“Fund” means a Fee. " + samples.draft_of(pieces)
  before = Analysis(text)
  for at, problem in Agenda(before).listed {
    if problem is :circular(_) { continue }

    heading = problem.entry(before).title
    var desk = desk_at(text, at)
    desk.apply(:accept) catch _ {
      expect heading.has(';') or heading.has('[') or heading.has(']')
      expect desk.draft.text == text
      continue
    }

    after = desk.terms.value
    expect glossary_and_reach(after) == glossary_and_reach(before)
    expect heading_words(after) == heading_words(before).filter(each => each != words_of(heading))
    expect Agenda(after).accepted.size == problems.find(before).size - desk.problem_count
    expect is_insertion(text, "; {heading}", after.text)
      or after.text.strip_prefix(text)?.trim() == "[Accepted: {heading}]"

    desk.apply(:change(:undo))
    expect desk.draft.text == text
  }
}

// The list of problems has the keys, on a screen of 80 columns by 24 rows.
fn with_problems(text: Str) -> Editor {
  var editor = Editor(text)
  editor.app.apply(:show_problems)
  editor
}

// The chosen one has a star.
fn Editor.headings(self) -> List<Text> {
  pane = @app.desk.pane else panic("a list is open")
  List.filled_by(pane.listing.size(), at => {
    star = if at == pane.selected { "*" } else { "" }
    "{star}{pane.listing.entry(at, @app.desk.terms.value).title}"
  })
}

test "Ctrl-K begins a note and extends it, and each is a step to undo" {
  var editor = with_problems(samples.reserve)
  expect editor.headings() == ["*Missing: Prime Rate", "Unused: Reserve"]

  screen = editor.press(down + accept)
  expect editor.text() == "{samples.reserve}\n\n[Accepted: Unused: Reserve]\n"
  expect screen.contains("Problems (1, and 1 accepted)") and screen.contains("1 problem")
  expect editor.headings() == ["*Missing: Prime Rate"]
  terms = editor.app.desk.terms.value
  expect shown.headwords(terms) == ["Fee: 1", "Reserve: 0"] and shown.reached(terms, 1) == []

  expect editor.press(accept).contains("Problems (0, and 2 accepted)")
  expect editor.text() == "{samples.reserve}\n\n[Accepted: Unused: Reserve; Missing: Prime Rate]\n"

  _ = editor.press(undo)
  expect editor.headings() == ["*Missing: Prime Rate"]
  expect editor.press(undo).contains("Problems (2)") and editor.text() == samples.reserve
}

test "a section's own definition is accepted apart from the general one" {
  text = """
    1. "Rate" means one percent.
    2. For purposes of this Section, "Rate" means two percent.
    3. It waits.
    """
  (general, own) = ("Unused: Rate", "Unused: Rate (Section 2)")
  (keys, accepted, left) = each((down, own, general), ("", general, own))
  var editor = with_problems(text)
  _ = editor.press(keys + accept)
  expect editor.text() == "{text}\n\n[Accepted: {accepted}]\n" and editor.headings() == ["*{left}"]
}

test "a note that was typed by hand is extended, beside a note of names" {
  text = """
    1. It pays at the Prime Rate in Delaware.
    2. It may give a Drawdown Notice.
    [Accepted: Unused: Bonus; Missing: Prime
    Rate; missing: drawdown notice]
    """
  var editor = with_problems(text)
  expect editor.press("").contains("Problems (2, and 1 accepted)")
  expect editor.headings() == ["*Missing: Delaware", "Missing: Drawdown Notice"]

  _ = editor.press(mark_as_name)
  expect editor.text() == "{text}\n\n[Names: Delaware]\n"
  expect editor.press(accept).contains("Problems (0, and 2 accepted)")
  expect editor.text()
    == "{text.trim_suffix("]")}; Missing: Drawdown Notice]\n\n[Names: Delaware]\n"
}

test "a rename leaves the note alone, and an accepted phrase can still be corrected or named" {
  var editor = with_problems(samples.reserve)
  _ = editor.press(down + accept + accept)
  before = editor.text()
  preview = editor.press("{find}Reserve\r{rename}Buffer\r")
  expect preview.contains("1 clause will change") and preview.contains("2. \"Buffer\" means")
  expect editor.press("\r").contains("Problems (1, and 1 accepted)")
  expect editor.text() == before.replace(`"Reserve"`, `"Buffer"`)
  expect editor.headings() == ["*Unused: Buffer"]

  expect editor.press("{find}Prime\r{rename}").contains("Which defined term was meant")
  expect editor.press("{ctrl_c}{mark_as_name}").contains("Problems (1)")
  expect editor.text().ends_with("Missing: Prime Rate]\n\n[Names: Prime Rate]\n")
}

test "the next problem is chosen, even if some above it are accepted too" {
  names = ["Fee", "Fee", "Cost", "Fee", "Rate", "Toll"]
  var editor =
    with_problems(names.map(name => "“{name}” means one.\n").join("") + "It pays the Fee.")
  expect editor.press(down + down + accept).contains("Problems (3, and 2 accepted)")
  expect editor.headings() == ["Unused: Cost", "*Unused: Rate", "Unused: Toll"]

  _ = editor.press(down + accept)
  expect editor.headings() == ["Unused: Cost", "*Unused: Rate"]
}

test "every kind of problem can be accepted, apart from a circle" {
  text = """
    1. “Fee” means a Fee.
    2. “Fee” means 3%.
    3. In this Section, “Rate” means 4%. The Rate is fixed.
    4. In Section 9, “Cost” means price.
    5. “Gain” has the meaning given in Section 3.
    6. It pays the Rate in the U.S. on a Due Date.
    7. “Tranche [A] Loan” means a loan.
    """
  var editor = with_problems(text)
  expect editor.press(accept).contains("can't be accepted") and editor.text() == text
  screen = editor.press((down + accept).repeat(7))
  expect screen.contains("Problems (1, and 7 accepted)") and screen.contains("Fee → Fee")
}

test "Ctrl-K doesn't reach the list from a dialog" {
  var editor = with_problems(samples.reserve)
  _ = editor.press(each(help, find, rename) + accept)
  expect editor.text() == samples.reserve
}
