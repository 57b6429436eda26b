// The boxes that ask a question.
import extra/term_ui as ui
import extra/tui
import ./app { App, Departure, Dialog }
import ./marks { Kind }
import ./rename_view
import ./storage { DraftFile }
import ./styles

const key_list = """
  Ctrl-U  Unfold the term at the caret, and again for the next level
  Ctrl-B  Fold back one level (Esc folds them all)
  Ctrl-D  Go to the term's definition
  Ctrl-R  List the clauses that the definition reaches
  Ctrl-E  Rename the term throughout, or correct a missing one
  Ctrl-G  Glossary            Ctrl-P  Problems
  Ctrl-T  Switch between the draft and the list (Esc closes it)
  Ctrl-N  Mark a missing term as a name, which needs no definition
  Ctrl-K  Accept the problem that's chosen in the list
  Ctrl-F  Find                Ctrl-Z  Undo       Ctrl-Y  Redo
  Ctrl-S  Save                Ctrl-W  Save as    Ctrl-O  Open
  Ctrl-Q  Quit

  Define a term in any of these ways:
    "Business Day" means a weekday.
    For purposes of this Section, "Business Day" means any day.
    Harbor GP LLC (the "Manager")

  """

const legend: List<(Text, Kind)> = [
  ("General term", :general_use),
  ("A section's own", :local_use),
  ("Circular", :circular_use),
  ("Missing", :undefined),
]

pub fn show(edit app: App, dialog: Dialog) {
  match dialog {
    :unsaved(departure) => unsaved(edit app, departure)
    :overwrite(file) => overwrite(edit app, file)
    :open => if ask_for_text(edit app, "Open") is some(name) { app.open(name) }
    :save_as => if ask_for_text(edit app, "Save as") is some(name) { app.save_as(name) }
    :find => if ask_for_text(edit app, "Find", app.last_query) is some(query) { app.find(query) }
    :help => help(edit app)
    :rename(renaming) => rename_view.show(edit app, renaming)
  }
}

fn help(edit app: App) {
  ui.dialog("help", "Defined Terms Desk", width: :fixed(72), () => {
    for line in key_list.lines() { ui.label(line) }
    ui.styled_text(
      legend
        .map(((text, kind)) => tui.Run { text, style: styles.of_mark(kind) })
        .flat_map(run => [run, tui.Run { text: "  " }])
    )
    finish(edit app)
  })
}

fn unsaved(edit app: App, departure: Departure) {
  ui.dialog("unsaved", "Unsaved changes", () => {
    ui.text("The draft has changed since it was saved.")
    if ui.is_pressed(:char('s'), help: "save") { app.save_and_leave(departure) }
    if ui.is_pressed(:char('d'), help: "discard") { app.leave_anyway(departure) }
    finish(edit app)
  })
}

fn overwrite(edit app: App, file: DraftFile) {
  ui.dialog("overwrite", "Overwrite?", () => {
    change = if file.contents is none {
      "already exists"
    } else {
      "has been changed by someone else"
    }

    ui.text("{file.name} {change}.")
    if ui.is_pressed(:char('o'), help: "overwrite") { app.overwrite(file) }
    if ui.is_pressed(:char('a'), help: "save as") { app.ask(:save_as) }
    finish(edit app)
  })
}

// Returns the answer when Enter is pressed.
fn ask_for_text(edit app: App, title: Str, placeholder: Str = "") -> Text? {
  var answer: Text? = none
  ui.dialog(title, title, () => {
    if ui.text_input("answer", edit app.answer, placeholder) { answer = app.answer }
    finish(edit app)
  })

  answer
}

pub fn finish(edit app: App) {
  if ui.is_pressed(:escape, help: "cancel") { app.dialog = none }

  // Left to the library, Ctrl-C would quit unasked, and Ctrl-Z would suspend the program.
  if ui.is_pressed(:char('c'), mods: :ctrl) { app.dialog = none }
  _ = ui.is_pressed(:char('z'), mods: :ctrl)
  ui.key_help()
}
