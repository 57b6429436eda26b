// The example in README.md, on the sample draft.
import ./editor { Editor }
import ./key_codes { escape, find, reach, unfold }
import ./report

const readme: Str = embed "../README.md"
const sample: Str = embed "../examples/harbor-fund.txt"

// The indented lines that follow some words of README.md.
fn shown_after(words: Str) -> Text {
  lines = (readme.cut_text(words).1 else panic("README.md has the words")).lines()
  start = lines.find_where(line => line.starts_with("    ")) else panic("an example follows")
  rest = lines[start..]
  end = rest.find_where(line => not (line.is_empty() or line.starts_with("    "))) else rest.size
  rest[..end].map(line => line.trim_prefix("    ")).join("\n").trim()
}

fn without_padding(screen: Str) -> Text { screen.lines().map(line => line.trim_end()).join("\n") }

test "the sample's term unfolds, and has its reach, as README.md shows" {
  var editor = Editor(sample)
  _ = editor.press("{find}Management Fee to\r")
  expect without_padding(editor.press(unfold + unfold)).contains(shown_after("**Unfold a term.**"))
  expect not editor.press(escape).contains("⟦")
  expect editor.press(reach).contains(shown_after("**See its reach.**"))
}

test "the sample's report is as README.md shows" {
  printed = report.of(sample).trim()
  expect printed.starts_with(shown_after("It prints the glossary"))
  expect printed.ends_with(shown_after("It ends with the problems"))
}
