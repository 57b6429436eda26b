// These press the keys on a screen of 80 columns by 24 rows.
import ./editor { Editor }
import ./key_codes { accept, ctrl_c, down, find, help, mark_as_name, rename, undo }
import ./samples
import ./shown

// The list of problems has the keys.
fn with_problems(text: Str) -> Editor {
  var editor = Editor(text)
  editor.app.apply(:show_problems)
  editor
}

// The chosen one has a star.
fn Editor.headings(self) -> List<Text> {
  pane = @app.desk.pane else panic("a list is open")
  List.filled_by(pane.listing.size(), at => {
    star = if at == pane.selected { "*" } else { "" }
    "{star}{pane.listing.entry(at, @app.desk.terms.value).title}"
  })
}

test "Ctrl-K begins a note and extends it, and each is a step to undo" {
  var editor = with_problems(samples.reserve)
  expect editor.headings() == ["*Missing: Prime Rate", "Unused: Reserve"]

  screen = editor.press(down + accept)
  expect editor.text() == "{samples.reserve}\n\n[Accepted: Unused: Reserve]\n"
  expect screen.contains("Problems (1, and 1 accepted)") and screen.contains("1 problem")
  expect editor.headings() == ["*Missing: Prime Rate"]
  terms = editor.app.desk.terms.value
  expect shown.headwords(terms) == ["Fee: 1", "Reserve: 0"] and shown.reached(terms, 1) == []

  expect editor.press(accept).contains("Problems (0, and 2 accepted)")
  expect editor.text() == "{samples.reserve}\n\n[Accepted: Unused: Reserve; Missing: Prime Rate]\n"

  _ = editor.press(undo)
  expect editor.headings() == ["*Missing: Prime Rate"]
  expect editor.press(undo).contains("Problems (2)") and editor.text() == samples.reserve
}

test "a section's own definition is accepted apart from the general one" {
  text = """
    1. "Rate" means one percent.
    2. For purposes of this Section, "Rate" means two percent.
    3. It waits.
    """
  (general, own) = ("Unused: Rate", "Unused: Rate (Section 2)")
  (keys, accepted, left) = each((down, own, general), ("", general, own))
  var editor = with_problems(text)
  _ = editor.press(keys + accept)
  expect editor.text() == "{text}\n\n[Accepted: {accepted}]\n" and editor.headings() == ["*{left}"]
}

test "a note that was typed by hand is extended, beside a note of names" {
  text = """
    1. It pays at the Prime Rate in Delaware.
    2. It may give a Drawdown Notice.
    [Accepted: Unused: Bonus; Missing: Prime
    Rate; missing: drawdown notice]
    """
  var editor = with_problems(text)
  expect editor.press("").contains("Problems (2, and 1 accepted)")
  expect editor.headings() == ["*Missing: Delaware", "Missing: Drawdown Notice"]

  _ = editor.press(mark_as_name)
  expect editor.text() == "{text}\n\n[Names: Delaware]\n"
  expect editor.press(accept).contains("Problems (0, and 2 accepted)")
  expect editor.text()
    == "{text.trim_suffix("]")}; Missing: Drawdown Notice]\n\n[Names: Delaware]\n"
}

test "a rename leaves the note alone, and an accepted phrase can still be corrected or named" {
  var editor = with_problems(samples.reserve)
  _ = editor.press(down + accept + accept)
  before = editor.text()
  preview = editor.press("{find}Reserve\r{rename}Buffer\r")
  expect preview.contains("1 clause will change") and preview.contains("2. \"Buffer\" means")
  expect editor.press("\r").contains("Problems (1, and 1 accepted)")
  expect editor.text() == before.replace(`"Reserve"`, `"Buffer"`)
  expect editor.headings() == ["*Unused: Buffer"]

  expect editor.press("{find}Prime\r{rename}").contains("Which defined term was meant")
  expect editor.press("{ctrl_c}{mark_as_name}").contains("Problems (1)")
  expect editor.text().ends_with("Missing: Prime Rate]\n\n[Names: Prime Rate]\n")
}

test "the next problem is chosen, even if some above it are accepted too" {
  names = ["Fee", "Fee", "Cost", "Fee", "Rate", "Toll"]
  var editor =
    with_problems(names.map(name => "“{name}” means one.\n").join("") + "It pays the Fee.")
  expect editor.press(down + down + accept).contains("Problems (3, and 2 accepted)")
  expect editor.headings() == ["Unused: Cost", "*Unused: Rate", "Unused: Toll"]

  _ = editor.press(down + accept)
  expect editor.headings() == ["Unused: Cost", "*Unused: Rate"]
}

test "every kind of problem can be accepted, apart from a circle" {
  text = """
    1. “Fee” means a Fee.
    2. “Fee” means 3%.
    3. In this Section, “Rate” means 4%. The Rate is fixed.
    4. In Section 9, “Cost” means price.
    5. “Gain” has the meaning given in Section 3.
    6. It pays the Rate in the U.S. on a Due Date.
    7. “Tranche [A] Loan” means a loan.
    """
  var editor = with_problems(text)
  expect editor.press(accept).contains("can't be accepted") and editor.text() == text
  screen = editor.press((down + accept).repeat(7))
  expect screen.contains("Problems (1, and 7 accepted)") and screen.contains("Fee → Fee")
}

test "Ctrl-K doesn't reach the list from a dialog" {
  var editor = with_problems(samples.reserve)
  _ = editor.press(each(help, find, rename) + accept)
  expect editor.text() == samples.reserve
}
