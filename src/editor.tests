// The editor with no terminal, for tests that press its keys and read its screen.
import extra/term_ui as ui
import extra/tui { Frame }
import ./app { App }
import ./desk { Desk }
import ./view

pub data Editor { app: App, session: ui.Session }

// The size is in columns and rows.
pub fn Editor.new(text: Str, size: (Int, Int) = (80, 24)) -> Editor {
  Editor { app: App { desk: Desk(text), file: none }, session: ui.Session.new(size) }
}

// Puts the caret at the first place after the start that has some words.
pub fn Editor.at(text: Str, words: Str) -> Editor {
  var editor = Editor(text)
  editor.app.apply(:find(words))
  editor
}

pub fn Editor.frame(edit self, keys: Str) -> Frame {
  @session.send_keys(keys)
  edit app = @app
  @session.render((edit provider) => with ui.View = edit provider { view.show(edit app) })
}

pub fn Editor.press(edit self, keys: Str) -> Text { @frame(keys).text() }

pub fn Editor.text(self) -> Text { @app.desk.draft.text }
