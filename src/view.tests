// A Session runs the view with no terminal.
import extra/tui { Frame }
import ./desk { Desk }

fn frame_after(text: Str, typed: Str, size: (Int, Int) = (70, 12)) -> Frame {
  var app = App { desk: Desk(text), file: none }, session = ui.Session.new(size)
  session.send_keys(typed)
  session.render((edit provider) => with ui.View = edit provider { show(edit app) })
}

fn screen_after(text: Str, typed: Str) -> Text { frame_after(text, typed).text() }

expect screen_after("", "Business Dax\x7fy").contains("Business Day")

test "a long paragraph wraps, and scrolls to follow the caret" {
  screen = screen_after("", "First " + "the fund shall pay ".repeat(60) + "last")
  expect screen.contains("last") and not screen.contains("First")
}

test "a term is recognized as it's typed" {
  frame = frame_after("", "1. “Fee” means 2%.\r2. It pays Fees")
  expect frame.runs()[2]
    .any(run => run.text == "Fees" and run.style == styles.of_mark(:general_use))
  expect frame.text().contains("Section 2   1 definition   0 problems")
  expect frame.text().contains("Fee: 2%.")
}
