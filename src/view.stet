// Lays out the screen, and passes on the keys.
import extra/term_ui as ui
import ./app { App }
import ./clauses
import ./desk { Desk }
import ./dialogs
import ./entry
import ./keys
import ./page_view
import ./pane_view
import ./styles

// On a narrower screen, a list goes below the draft and not beside it.
const columns_for_two = 100

pub fn show(edit app: App) {
  ui.intercept_keys(_ => {
    app.notice.clear()
    false
  })

  title_bar(app)
  workspace(edit app.desk)
  status_line(app)
  ui.label(key_hints(app.desk), style: styles.muted)
  handle_keys(edit app)
  if app.dialog is some(dialog) { dialogs.show(edit app, dialog) }
  if app.has_quit { ui.quit() }
}

fn workspace(edit desk: Desk) {
  ui.with_size((columns, _) => if columns >= columns_for_two {
    ui.row(height: :fill, () => {
      page_view.show(edit desk)
      pane_view.show(edit desk, :percent(40), :fill)
    })
  } else {
    page_view.show(edit desk)
    pane_view.show(edit desk, :fill, :percent(50))
  })
}

fn title_bar(app: App) {
  name = app.file?.name else "New draft"
  terms = app.desk.terms.value
  ui.row(gap: 3, padding: (1, 0), style: styles.bar, () => {
    ui.label(if app.is_saved() { name } else { "{name} (unsaved)" }, width: :fill)
    if clauses.position_at(terms.clauses, app.desk.draft.caret) is some(clause) {
      ui.label(terms.place(clause))
    }

    ui.label(terms.definitions.size.with_noun("definition", "definitions"))
    ui.label(app.desk.problem_count.with_noun("problem", "problems"))
  })
}

// Shows a notice if there is one, and otherwise the meaning of the term at the caret.
fn status_line(app: App) {
  if not app.notice.is_empty() { return ui.label(app.notice, style: styles.notice) }

  terms = app.desk.terms.value
  if app.desk.reading is some(shown) {
    levels = shown.unfolding.levels.with_noun("level", "levels")
    return ui.label(
      "{terms.title(shown.unfolding.root)} is unfolded {levels}, for reading only.",
      style: styles.hint,
    )
  }

  (number, _) = terms.term_at(app.desk.draft.caret) else return ui.label("")
  meaning = entry.flatten(terms.wording(terms.definitions[number].meaning))
  ui.label("{terms.title(number)}: {meaning}", style: styles.hint)
}

fn key_hints(desk: Desk) -> Str {
  if desk.pane is some(pane) and pane.has_focus {
    match pane.topic {
      :glossary => "↑↓ choose  A-Z jump  Enter go there  ^E rename  ^T draft  Esc close"
      :problems => "↑↓ choose  Enter go  ^K accept  ^N it's a name  ^E correct  ^T draft  Esc close"
      :reach(_) => "↑↓ choose  Enter go there  ^T draft  Esc close"
    }
  } else if desk.reading is not none {
    "^U unfold further  ^B fold back  ↑↓ scroll  Esc fold all"
  } else if desk.pane is not none {
    "F1 help  ^T list  Esc close list  ^U unfold  ^R reach  ^S save  ^Q quit"
  } else {
    "F1 help  ^U unfold  ^R reach  ^G glossary  ^P problems  ^S save  ^Q quit"
  }
}

fn handle_keys(edit app: App) {
  ui.on_event(event => {
    match event {
      :key(:function(1), _) => app.ask(:help)
      :key(:char('f'), :ctrl) => app.ask(:find)
      :key(:char('e'), :ctrl) => app.begin_rename()
      :key(:char('s'), :ctrl) => app.save()
      :key(:char('w'), :ctrl) => app.ask(:save_as)
      :key(:char('o'), :ctrl) => app.leave(:open_another)
      :key(:char('q' | 'c'), :ctrl) => app.leave(:quit)
      else => app.apply(keys.command_for(event, app.desk.is_in_pane()) else return false)
    }

    true
  })
}
