// The boxes that ask a question.
import extra/term_ui as ui
import ./app { App, Departure, Dialog }
import ./storage { DraftFile }

pub fn show(edit app: App, dialog: Dialog) {
  match dialog {
    :unsaved(departure) => unsaved(edit app, departure)
    :overwrite(file) => overwrite(edit app, file)
    :open => if ask_for_text(edit app, "Open") is some(name) { app.open(name) }
    :save_as => if ask_for_text(edit app, "Save as") is some(name) { app.save_as(name) }
  }
}

fn unsaved(edit app: App, departure: Departure) {
  ui.dialog("unsaved", "Unsaved changes", () => {
    ui.text("The draft has changed since it was saved.")
    if ui.is_pressed(:char('s'), help: "save") { app.save_and_leave(departure) }
    if ui.is_pressed(:char('d'), help: "discard") { app.leave_anyway(departure) }
    finish(edit app)
  })
}

fn overwrite(edit app: App, file: DraftFile) {
  ui.dialog("overwrite", "Overwrite?", () => {
    change = if file.contents is none {
      "already exists"
    } else {
      "has been changed by someone else"
    }

    ui.text("{file.name} {change}.")
    if ui.is_pressed(:char('o'), help: "overwrite") { app.overwrite(file) }
    if ui.is_pressed(:char('a'), help: "save as") { app.ask(:save_as) }
    finish(edit app)
  })
}

// Returns the answer when Enter is pressed.
fn ask_for_text(edit app: App, title: Str) -> Text? {
  var answer: Text? = none
  ui.dialog(title, title, () => {
    if ui.text_input("answer", edit app.answer) { answer = app.answer }
    finish(edit app)
  })

  answer
}

fn finish(edit app: App) {
  if ui.is_pressed(:escape, help: "cancel") { app.dialog = none }
  ui.key_help()
}
