import extra/tui { Frame }
import ./editor { Editor }
import ./key_codes {
  accept, backspace, delete, down, draft_end, find, fold, glossary, go_to_definition, help,
  mark_as_name, page_down, page_up, problems, reach, redo, rename, switch_focus, undo, unfold, up,
  word_left, word_right,
}
import ./samples

fn frame_after(text: Str, typed: Str, size: (Int, Int) = (70, 12)) -> Frame {
  var editor = Editor(text, size)
  editor.frame(typed)
}

fn screen_after(text: Str, typed: Str) -> Text { frame_after(text, typed).text() }

expect screen_after("", "Business Dax{backspace}y").contains("Business Day")

test "a long paragraph wraps, and scrolls to follow the caret" {
  screen = screen_after("", "First " + "the fund shall pay ".repeat(60) + "last")
  expect screen.contains("last") and not screen.contains("First")
}

test "a term is recognized as it's typed" {
  frame = frame_after("", "1. “Fee” means 2%.\r2. It pays Fees")
  expect frame.runs()[2]
    .any(run => run.text == "Fees" and run.style == styles.of_mark(:general_use))
  expect frame.text().contains("Section 2   1 definition   0 problems")
  expect frame.text().contains("Fee: 2%.")
}

const fees = "1. “Fee” means 2% of Value.\n2. “Value” means cash.\n3. It pays a Fee"

test "a term unfolds in place, a level at a time, and folds again" {
  expect screen_after(fees, draft_end + unfold).contains("3. It pays a Fee ⟦2% of Value⟧")
  expect screen_after(fees, draft_end + unfold.repeat(2)).contains("a Fee ⟦2% of Value ⟦cash⟧⟧")
  expect screen_after(fees, draft_end + unfold.repeat(3)).contains("nothing more to unfold")
  expect screen_after(fees, draft_end + unfold.repeat(2) + fold).contains("⟦2% of Value⟧")
  expect not screen_after(fees, draft_end + unfold + fold).contains("⟦")
  expect screen_after(fees, unfold).contains("Put the caret on a defined term")
}

test "typing folds a term, and none of its meaning is left behind" {
  screen = screen_after(fees, "{draft_end}{unfold}s now")
  expect screen.contains("3. It pays a Fees now") and not screen.contains("⟦")
}

test "an unfolding that's taller than the screen scrolls" {
  text = "“Fee” means {"a lot and ".repeat(100)}more.\nIt pays a Fee"
  expect screen_after(text, draft_end + unfold).contains("It pays a Fee ⟦a lot")
  expect screen_after(text, draft_end + unfold + page_down).contains("more⟧")
}

fn status_line_of(screen: Str) -> Str { screen.lines()[22].trim() }

test "a meaning is shown without the note that's in it, on the status line and unfolded" {
  text = "1. \"Fee\" means 2% of the\n[Names: Delaware]\nprice paid.\n\n2. It pays the Fee.\n\n"
  var editor = Editor.at(text, "Fee.")
  expect status_line_of(editor.press("")) == "Fee: 2% of the price paid."

  screen = editor.press(unfold)
  expect screen.contains("Fee ⟦2% of the price paid⟧.")
  expect status_line_of(screen) == "Fee is unfolded 1 level, for reading only."
}

test "Ctrl-D goes to the definition that governs at the caret" {
  text = """
    1. "Rate" means 1%.

    2. It pays the Rate. For purposes of this Section, "Rate" means 2%.

    3. It lends at the Rate.

    """
  (from, to, status) = each(
    ("Rate. For", `Rate" means 2%`, "Rate (Section 2): 2%."),
    ("Rate.\n", `Rate" means 1%`, "Rate: 1%."),
    ("lends", "lends", "Put the caret on a defined term first."),
  )
  var editor = Editor.at(text, from)
  expect status_line_of(editor.press(go_to_definition)) == status
  expect text[editor.app.desk.draft.caret..].starts_with(to)
}

// The draft with a list beside it.
fn wide_after(text: Str, typed: Str) -> Text { frame_after(text, typed, (120, 20)).text() }

test "the glossary leads to a definition, and letters don't reach the draft" {
  screen = frame_after(fees, "{glossary}v\rNet ", each((120, 20), (60, 24))).text()
  expect screen.contains("Glossary (2)") and screen.contains("2. “Net Value” means cash.")
  expect not wide_after(fees, glossary + glossary).contains("Glossary (")
}

test "a problem goes away as it's settled" {
  expect wide_after(fees, "{draft_end} at Cost.{problems}").contains("Missing: Cost")
  expect wide_after(fees, "{draft_end} at Cost.{problems}\t\r“Cost” means price.")
    .contains("nothing to settle")
}

test "a definition's reach stays open while its clauses are visited" {
  screen = wide_after(fees, "{draft_end}{go_to_definition}{down}{reach}{down}\rfixed ")
  expect screen.contains("Value reaches 2 clauses") and screen.contains("Through Fee → Value")
  expect screen.contains("3. It pays a fixed Fee")
}

test "two definitions with the same title each have their own reach" {
  (first, second) = ("{find}votes\r{reach}", "{find}shares\r{reach}")
  screen = wide_after(samples.two_controls, each(second, first + second))
  expect screen.contains("Through Subsidiary") and not screen.contains("Through Affiliate")

  other = wide_after(samples.two_controls, each(first, second + first))
  expect other.contains("Through Affiliate") and not other.contains("Through Subsidiary")
}

test "a search goes to each match in turn, and starts again" {
  expect screen_after(fees, "{find}value\r{find}\r*").contains("“*Value” means")
  expect screen_after(fees, "{draft_end}{find}value\r*").contains("2% of *Value")
  expect screen_after(fees, "{find}cost\r").contains("That isn't in the draft.")
}

test "the help fits a standard terminal" {
  screen = frame_after("", help, (80, 24)).text()
  expect screen.contains("Ctrl-U") and screen.contains("Missing") and screen.contains("cancel")
  expect screen.contains("Ctrl-E") and screen.contains("Ctrl-K")
}

test "the keys for the problems fit a standard terminal" {
  last = frame_after(fees, problems, (80, 24)).text().lines()[23]
  expect last.contains("^K accept") and last.trim_end().ends_with("Esc close")
}

const reading_keys: List<Text> = [
  unfold,
  unfold,
  fold,
  go_to_definition,
  glossary,
  problems,
  reach,
  switch_focus,
  down,
  page_down,
  draft_end,
  up,
  page_up,
  word_right,
  word_left,
]

const editing_keys: List<Text> = [
  "\r",
  backspace,
  delete,
  rename,
  accept,
  mark_as_name,
  undo,
  redo,
  "F",
  "“",
  "\t",
]

// Draws the screen after each key, at a size that keeps changing.
fn draft_after(text: Str, choices: [(u8, u8)], among: [Text]) -> Text {
  var editor = Editor(text)
  for (key, size) in choices.first_items(30) {
    editor.session.resize((size % 128, size % 20))
    _ = editor.frame(among[key % among.size])
  }

  editor.text()
}

test "no keys for reading change the draft" (pieces: List<u8>, choices: List<(u8, u8)>) {
  text = samples.draft_of(pieces)
  expect draft_after(text, choices, reading_keys) == text
}

test "any draft can be edited at any size" (pieces: List<u8>, choices: List<(u8, u8)>) {
  _ = draft_after(samples.draft_of(pieces), choices, reading_keys + editing_keys)
}

test "the title bar is one unbroken bar" {
  expect frame_after(fees, "").runs()[0].all(run => run.style == styles.bar)
}

test "an entry that's typed in the note leaves its problem out, until it's deleted" {
  text = "{fees} at Cost.\n\n[Accepted: Missing: Cos"
  accepted = wide_after(text, "{problems}\t{draft_end}t]")
  expect accepted.contains("Problems (0, and 1 accepted)") and accepted.contains("0 problems")

  restored = wide_after(text, "{problems}\t{draft_end}t]{backspace}{backspace}")
  expect restored.contains("Problems (1)") and restored.contains("1 problem")
}
