// The dialogs of a rename: its questions, and then its preview.
import extra/term_ui as ui
import extra/tui { Run, Style }
import ./app { App }
import ./dialogs
import ./plan { Passage, Plan }
import ./renaming { Renaming, number_word }
import ./styles
import ./tokens

pub fn show(edit app: App, shown: Renaming) {
  (title, name) = (shown.target.title, shown.answers.name)
  match shown.stage {
    :name if shown.target.is_missing() =>
      question(edit app, shown, "Which defined term was meant by “{title}”?")
    :name => question(edit app, shown, "What's the new name for “{title}”?")
    :other_number => question(
      edit app,
      shown,
      "What's the {number_word(not shown.answers.is_plural)} of “{name}”?",
    )
    :article => {
      one = shown.answers.singular()
      question(edit app, shown, "Is it “a {one}” or “an {one}”?")
    }
    :preview(plan) => preview(edit app, shown, plan.value)
  }
}

fn question(edit app: App, shown: Renaming, prompt: Str) {
  offer = shown.offer()
  verb = if shown.target.is_missing() { "Correct" } else { "Rename" }
  ui.dialog("rename", "{verb} {shown.target.title}", width: :fixed(72), () => {
    if shown.objection is some(objection) { ui.text(objection.reason, style: styles.notice) }
    ui.text(if offer.is_empty() { prompt } else { "{prompt} Enter accepts “{offer}”." })
    if ui.text_input("answer", edit app.answer, offer) { app.answer_rename() }
    dialogs.finish(edit app)
  })
}

// The warnings come first, so that they're seen however many clauses change.
fn preview(edit app: App, shown: Renaming, plan: Plan) {
  ui.dialog("preview", "Preview", width: :percent(100), height: :percent(100), () => {
    count = plan.changes.size.with_noun("clause", "clauses")
    ui.text("{count} will change, from “{shown.target.title}” to “{shown.answers.name}”.")
    ui.scroll_list("passages", plan.warnings.size + plan.changes.size, at => {
      if at < plan.warnings.size {
        if at == 0 { ui.text(warning(plan), style: styles.notice) }
        passage(plan.warnings[at], plan.rewrite.after, styles.notice)
      } else {
        if at == plan.warnings.size and at > 0 { ui.text("These will change:") }
        passage(plan.changes[at - plan.warnings.size], plan.rewrite.after, styles.changed)
      }
    })

    if ui.is_pressed(:enter, help: "apply") { app.apply_rename() }
    dialogs.finish(edit app)
  })
}

fn warning(plan: Plan) -> Text {
  count = plan.warnings.size.with_noun("clause", "clauses")
  "Warning: in {count}, words that are already there will stay, and become uses:"
}

fn passage(shown: Passage, text: Str, mark_style: Style) {
  var runs = List<Run>(), marks = shown.marks[..]
  for word in tokens.split(shown.clause.of(text)) {
    start = shown.clause.start + word.start
    while marks.first() is some(mark) and mark.end <= start { marks = marks[1..] }
    if not runs.is_empty() and word.gap is not :joined { runs.push(Run { text: " " }) }

    is_marked = marks.first()?.has(start) == true
    runs.push(Run { text: word.text, style: if is_marked { mark_style } else { Style {} } })
  }

  ui.label(shown.place, style: Style { bold: true })
  ui.column(padding: (2, 0), () => ui.styled_text(runs))
}
