import ./renaming { Renaming }
import ./rows
import ./samples

fn small_desk(text: Str) -> Desk {
  var desk = Desk(text)
  desk.resize(10, 3)
  desk
}

// Returns the text with a bar at the caret.
fn after_moving(text: Str, motions: [Motion]) -> Text {
  var desk = small_desk(text)
  for motion in motions { desk.apply(:move(motion)) }
  "{text[..desk.draft.caret]}|{text[desk.draft.caret..]}"
}

expect after_moving("the Fund shall pay", [:right, :down]) == "the Fund s|hall pay"
expect after_moving("the Fund shall pay", [:row_end]) == "the Fund| shall pay"
expect after_moving("the Fund shall pay", [:draft_end, :word_left]) == "the Fund shall |pay"
expect after_moving("the Fund shall pay", [:word_right, :word_right]) == "the Fund |shall pay"
expect after_moving("Fund\n\nManager", [:row_end, :down, :down]) == "Fund\n\nMana|ger"
expect after_moving("Fund\r\nFee", [:row_end, :right]) == "Fund\r\n|Fee"
expect after_moving("基金\nFund", [:right, :down]) == "基金\nFu|nd"
expect after_moving("a\nb\nc\nd\ne", [:page_down, :page_down, :page_up]) == "a\n|b\nc\nd\ne"

test "a missing term can be settled as a name, in a note that can be undone" {
  var desk = Desk("It is in New York or Ohio")
  desk.apply(:move(:draft_end))
  desk.apply(:mark_as_name)
  expect desk.draft.caret == 25 and desk.problem_count == 1

  desk.apply(:show_problems)
  desk.apply(:mark_as_name)
  expect desk.draft.text == "It is in New York or Ohio\n\n[Names: Ohio; New York]\n"
  expect desk.problem_count == 0
  expect desk.apply(:mark_as_name) fails :no_missing_term

  desk.apply(:change(:undo))
  expect desk.problem_count == 1
}

test "a clause that's typed below the note of names is reached, and the note can still grow" {
  var desk = Desk("“Fee” means 2% in Ohio")
  for command in [
    Command.find("Ohio"),
    :mark_as_name,
    :move(:draft_end),
    :change(:insert("It pays a Fee in Utah")),
    :mark_as_name,
    :find("Fee"),
    :show_reach,
  ] {
    desk.apply(command)
  }

  expect desk.draft.text.ends_with("\n\n[Names: Ohio; Utah]\nIt pays a Fee in Utah")
  expect listed_titles(desk) == ["Preamble"]
}

test "the caret is always on the page" (text: Text, commands: List<Command>) {
  var desk = small_desk(text)
  for command in commands {
    desk.apply(command) catch _ {}
    row = rows.below(desk.draft.text, desk.draft.caret, 0, 10)
    expect desk.page.visible_rows(desk.draft.text).has(row)
  }
}

fn listed_titles(desk: Desk) -> List<Text> {
  listing = desk.pane?.listing else panic("a list is open")
  List.filled_by(listing.size(), at => listing.entry(at, desk.terms.value).title)
}

// The draft has the focus, and the caret is at the start of the second "Control"'s meaning.
fn with_second_reach() -> Desk {
  var desk = Desk(samples.two_controls)
  for command in [Command.find("shares"), :show_reach, :switch_focus] { desk.apply(command) }
  desk
}

const second_reach: List<Text> = ["Section 1, in “Subsidiary”", "Section 3"]

test "a reach stays with its definition when another like it is written above" {
  var desk = with_second_reach()
  desk.apply(:find(each(`"Affiliate"`, `"Subsidiary"`)))
  desk.apply(
    :change(
      :insert(
        "“Parent” means one in Control. For purposes of this definition, “Control” means cash.\n\n"
      )
    )
  )
  expect listed_titles(desk) == second_reach
  for action in [Edit.undo, :redo] {
    desk.apply(:change(action))
    expect listed_titles(desk) == second_reach
  }
}

test "a reach stays with its definition when its section is renumbered" {
  var desk = with_second_reach()
  for command in [Command.move(:draft_start), :change(:delete_after), :change(:insert("4"))] {
    desk.apply(command)
  }

  expect listed_titles(desk) == ["Section 4, in “Subsidiary”", "Section 3"]
  expect desk.pane?.topic is some(:reach(subject))
    and subject.title == "Control (one paragraph of Section 4)"
}

test "a deleted definition's reach doesn't pass to another, and an undo brings it back" {
  var desk = with_second_reach()
  (start, deletion) =
    each(("shares", Edit.delete_before), (`, "Control" means s`, Edit.delete_after))
  desk.apply(:find(start))
  count = each(10, 12, 30)
  for _ in 0..count { desk.apply(:change(deletion)) }
  expect desk.pane?.listing.value is some(:lost)

  for _ in 0..count { desk.apply(:change(:undo)) }
  expect listed_titles(desk) == second_reach
}

test "a reach doesn't guess between two definitions that come back together" {
  var desk = Desk("")
  desk.apply(:change(:insert(samples.two_controls)))
  for command in [
    Command.find(each("votes", "shares")),
    :show_reach,
    :change(:undo),
    :change(:redo),
  ] {
    desk.apply(command)
  }

  expect desk.pane?.listing.value is some(:lost)
}

const other_words: List<Text> = [
  "\n\n“Parent” means one in Control. For purposes of this definition, “Control” means cash.\n\n",
  "\n\nFor purposes of this paragraph, “Control” means land.\n\n",
  " ",
  "\n\n",
]

type Step = write(place: u8, words: u8) | undo | redo
type Steps = List<Step> where it.size <= 12

test "no edits around a definition give its reach to another" (steps: Steps) {
  var desk = with_second_reach()
  places = ["1. Def", `"Affiliate"`, `"Subsidiary"`, "2. It", "3. It"]
  for step in steps {
    match step {
      :write(place, words) => {
        desk.apply(:find(places[place % places.size]))
        desk.apply(:change(:insert(other_words[words % other_words.size])))
      }
      :undo => desk.apply(:change(:undo))
      :redo => desk.apply(:change(:redo))
    }

    expect listed_titles(desk) == second_reach
  }
}

// Renames the target, and accepts each offer.
fn rename(edit desk: Desk, name: Str) {
  var renaming = Renaming(desk.target())
  for answer in [name, "", ""] { renaming.answer(answer, desk.terms.value) }
  :preview(plan) = renaming.stage else panic("it's refused")
  desk.rename(plan.value)
}

test "a reach stays with its definition through a rename of it or another, and an undo and a redo" {
  var desk = with_second_reach()
  (from, title) = each(("shares", "Sway"), ("votes", "Control"))
  desk.apply(:find(from))
  rename(edit desk, "Sway")
  for (name, next) in [(title, Edit.undo), ("Control", Edit.redo), (title, Edit.undo)] {
    expect desk.pane?.topic is some(:reach(subject)) and subject.name == name
    expect listed_titles(desk) == second_reach
    desk.apply(:change(next))
  }
}

test "a deleted definition's reach comes back after a rename is undone too" {
  var desk = with_second_reach()
  for _ in 0..12 { desk.apply(:change(:delete_before)) }
  desk.apply(:find("Affiliate"))
  rename(edit desk, "Member of the Same Group")
  expect desk.pane?.listing.value is some(:lost)

  for _ in 0..13 { desk.apply(:change(:undo)) }
  expect listed_titles(desk) == second_reach
}

test "the glossary's choice is renamed, and stays chosen" {
  var desk = Desk(samples.charges)
  for command in [Command.find("Fee"), :show_glossary] { desk.apply(command) }
  rename(edit desk, "Toll")
  expect listed_titles(desk) == ["Fee", "Levy (Section 4)", "Net Charge", "Toll"]
  expect desk.target().title == "Toll"

  desk.apply(:switch_focus)
  expect desk.target().title == "Fee"
}

test "a rename leaves the caret in its clause, and on the page" {
  var desk = small_desk(samples.partners)
  desk.apply(:find(each("holder", "Partners. A", "A Limited", "ner's", "NER IS")))
  place = desk.terms.outline.label(desk.draft.caret)
  desk.apply(:show_glossary)
  rename(edit desk, each("Owner", "Extraordinarily Patient Investor of Record"))

  expect desk.terms.outline.label(desk.draft.caret) == place
  expect desk.page.visible_rows(desk.draft.text)
    .has(rows.below(desk.draft.text, desk.draft.caret, 0, 10))
}

test "an index entry or a plural leads to its definition, and other words to none" {
  var desk = Desk(
    "1. “Fee” has the meaning given in Section 2.\n2. It pays sums (each a “Fee” and together the “Fees”).\n3. It waits."
  )
  desk.apply(:find(each("Fee”", "Fees”")))
  expect desk.target().places.size == 3

  desk.apply(:find("waits"))
  expect desk.target() fails :no_term
}
