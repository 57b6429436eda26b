// These press the keys on a screen of 80 columns by 24 rows.
import ./editor { Editor }
import ./key_codes { ctrl_c, end_key, escape, home, page_down, problems, rename, undo }
import ./samples

test "a rename asks, previews and then applies" {
  var editor = Editor.at(samples.partners, "Limited")
  expect editor.press(rename).contains("new name for “Limited Partner”?")
  expect editor.press("Investor\r").contains("plural of “Investor”? Enter accepts “Investors”.")
  expect editor.press("\r").contains("Enter accepts “an”.")

  screen = editor.press("\r")
  expect screen.contains("4 clauses will change") and not screen.contains("Warning")
  expect screen.contains("Section 4") and screen.contains("NO INVESTOR IS LIABLE")
  expect editor.text() == samples.partners

  expect editor.press("\r").contains("Changed 4 clauses.")
  expect editor.text().contains("3. Investors. An Investor may") and editor.app.dialog is none
  _ = editor.press(undo)
  expect editor.text() == samples.partners
}

test "a cancel at any step changes nothing" {
  var editor = Editor.at(samples.partners, "Limited")
  _ = editor.press(rename + "Investor" + "\r".repeat(each(0..4)))
  expect not editor.press(each(escape, ctrl_c)).contains("╭")
  expect editor.app.desk.draft == Editor.at(samples.partners, "Limited").app.desk.draft
  expect not editor.app.has_quit
}

test "no control key but Enter applies a rename, or reaches the draft or quits" {
  var editor = Editor.at(samples.partners, "Limited")
  _ = editor.press(rename + "Investor" + "\r".repeat(each(0..4)))
  code = u8(each(1..27))
  _ = editor.press("{Char(code)}")
  expect editor.text() == samples.partners or code is '\r' | '\n'
  expect not editor.session.has_quit()
}

test "a refusal gives its reason, and she can try again" {
  var editor = Editor.at(samples.charges, "Fee")
  screen = editor.press("{rename}Charge\r")
  expect screen.contains("In Section 5, “Net Charge” would take a use of “Fee”.")
  expect editor.press("Toll\r").contains("3 clauses will change")
}

test "a place that already has the name is listed apart, and pointed out" {
  var editor = Editor.at(samples.management_fee, "Fee")
  frame = editor.frame("{rename}Management Fee\r")
  (warned, some(changed)) = frame.text().cut_text("These will change") else panic("it has both")
  expect warned.contains("2 clauses will change") and warned.contains("Warning: in 1 clause")
  expect warned.contains("Section 3") and not changed.contains("3. It may")
  expect changed.contains("Section 1") and changed.contains("2. It pays the Management Fee.")
  expect frame.runs().flat_map(row => copy row).count(run => run.style == styles.changed) == 4
}

test "every word of a preview can be scrolled to, even in a clause that's taller than the screen" {
  var text = "1. “Fee” means one.\n2. It pays the Fee"
  for number in 0..400 { text.add(" or w{number}x") }
  for number in 3..40 { text.add(".\n{number}. It pays the Fee") }

  var editor = Editor.at(text, "Fee")
  var seen = editor.press("{rename}Toll\r")
  for _ in 0..8 { seen.add(editor.press(page_down)) }
  for number in 0..400 { expect seen.contains("w{number}x") }
  for number in 3..40 { expect seen.contains("{number}. It pays the Toll") }

  expect editor.press(home).contains("1. “Toll” means")
  expect editor.press(end_key).contains("39. It pays the Toll")
}

expect Editor.at(samples.charges, "It pays the Net")
  .press(rename)
  .contains("Put the caret on a defined term")

test "a missing phrase is corrected, from the draft or from the problems" {
  (caret, keys) = each(("Remaining", ""), ("Commitment.", ""), ("Balance", problems))
  var editor = Editor.at(samples.commitments, caret)
  expect editor.press(keys + rename)
    .contains("Which defined term was meant by “Remaining Commitment”?")
  expect editor.press("Unfunded Commitment\r\r\r").contains("2 clauses will change")
  expect editor.press("\r").contains("0 problems")
  expect editor.text()
    == samples.commitments.replace("a Remaining", "an Unfunded").replace("Remaining", "Unfunded")
}

test "the question about the article shows the singular of a plural's new name" {
  var editor =
    Editor.at("1. \"Partners\" means the members.\n\n2. The Partners pay a Partner.", "Part")
  expect editor.press("{rename}Investors\r\r").contains("Is it “a Investor” or “an Investor”?")
  _ = editor.press("\r\r")
  expect editor.text().ends_with("2. The Investors pay an Investor.")
}

test "the question about the article offers the very words that are then written" {
  (defined, written, name) = each(
    ("Partner", "Partner", "Investor"),
    ("Partners", "Partner", "Investors"),
    ("Investor", "Member", "Investor"),
    ("Investor", "Member", "Investors"),
  )
  var editor = Editor.at("1. “{defined}” means one.\n2. It pays a {written} now.", written)
  var screen = editor.press("{rename}{name}\r")
  if not screen.contains("Is it") { screen = editor.press("\r") }

  offered = screen.cut_text("” or “").1?.cut_text("”").0 else panic("it asks")
  _ = editor.press("\r\r")
  expect editor.text().ends_with("It pays {offered} now.")
}
