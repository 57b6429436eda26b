// Draws the list beside the draft.
import extra/term_ui as ui
import extra/tui { Frame, Style }
import ./analysis { Analysis }
import ./desk { Desk }
import ./pane { Pane }
import ./styles

pub fn show(edit desk: Desk, width: ui.Length, height: ui.Length) {
  shown = desk.pane else return
  border = if shown.has_focus { styles.hint } else { styles.muted }
  ui.panel(
    heading(shown),
    width: width,
    height: height,
    border_style: border,
    () => ui.with_size((columns, rows) => {
      desk.resize_pane(max(columns, 1), max(rows, 1))
      if desk.pane is some(resized) { contents(resized, desk.terms.value) }
    }),
  )
}

fn heading(shown: Pane) -> Text {
  count = shown.listing.size()
  tally = if shown.listing.value is :problems(agenda) { agenda.tally() } else { "{count}" }
  match shown.topic {
    :glossary => "Glossary ({tally})"
    :problems => "Problems ({tally})"
    :reach(subject) => "{subject.title} reaches {count.with_noun("clause", "clauses")}"
  }
}

fn contents(shown: Pane, terms: Analysis) {
  if shown.listing.size() == 0 {
    return ui.text(shown.listing.when_empty(), style: styles.muted)
  }

  ui.canvas((edit frame) => draw_rows(edit frame, shown, terms))
}

fn draw_rows(edit frame: Frame, shown: Pane, terms: Analysis) {
  for position, row in shown.visible_rows(terms) {
    is_selected = row.entry == shown.selected
    if row.is_title {
      style = Style {
        bold: true,
        reverse: is_selected and shown.has_focus,
        underline: is_selected and not shown.has_focus,
      }

      frame.put(0, position, row.text, style)
    } else {
      if is_selected { frame.put(0, position, "│", styles.hint) }
      frame.put(pane.indent, position, row.text, Style {})
    }
  }
}
