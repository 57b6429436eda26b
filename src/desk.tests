import ./rows

fn small_desk(text: Str) -> Desk {
  var desk = Desk(text)
  desk.resize(10, 3)
  desk
}

// Returns the text with a bar at the caret.
fn after_moving(text: Str, motions: [Motion]) -> Text {
  var desk = small_desk(text)
  for motion in motions { desk.apply(:move(motion)) }
  "{text[..desk.draft.caret]}|{text[desk.draft.caret..]}"
}

expect after_moving("the Fund shall pay", [:right, :down]) == "the Fund s|hall pay"
expect after_moving("the Fund shall pay", [:row_end]) == "the Fund| shall pay"
expect after_moving("the Fund shall pay", [:draft_end, :word_left]) == "the Fund shall |pay"
expect after_moving("the Fund shall pay", [:word_right, :word_right]) == "the Fund |shall pay"
expect after_moving("Fund\n\nManager", [:row_end, :down, :down]) == "Fund\n\nMana|ger"
expect after_moving("Fund\r\nFee", [:row_end, :right]) == "Fund\r\n|Fee"
expect after_moving("基金\nFund", [:right, :down]) == "基金\nFu|nd"
expect after_moving("a\nb\nc\nd\ne", [:page_down, :page_down, :page_up]) == "a\n|b\nc\nd\ne"

test "a missing term can be settled as a name, in a note that can be undone" {
  var desk = Desk("It is in New York or Ohio")
  desk.apply(:move(:draft_end))
  desk.apply(:mark_as_name)
  expect desk.draft.caret == 25 and desk.problem_count == 1

  desk.apply(:show_problems)
  desk.apply(:mark_as_name)
  expect desk.draft.text == "It is in New York or Ohio\n\n[Names: Ohio; New York]\n"
  expect desk.problem_count == 0
  expect desk.apply(:mark_as_name) fails :no_missing_term

  desk.apply(:change(:undo))
  expect desk.problem_count == 1
}

test "the caret is always on the page" (text: Text, commands: List<Command>) {
  var desk = small_desk(text)
  for command in commands {
    desk.apply(command) catch _ {}
    row = rows.below(desk.draft.text, desk.draft.caret, 0, 10)
    expect desk.page.visible_rows(desk.draft.text).has(row)
  }
}
