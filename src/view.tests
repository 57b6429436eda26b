// A Session runs the view with no terminal.

fn screen_after(typed: Str) -> Text {
  var app = App(none), session = ui.Session.new((40, 10))
  session.send_keys(typed)
  frame = session.render((edit provider) => with ui.View = edit provider { show(edit app) })
  frame.text()
}

expect screen_after("Business Dax\x7fy").contains("Business Day")

test "a long paragraph wraps, and scrolls to follow the caret" {
  screen = screen_after("First " + "the Fund shall pay ".repeat(30) + "last")
  expect screen.contains("last") and not screen.contains("First")
}
