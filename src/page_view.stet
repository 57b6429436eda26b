// Draws the draft.
import extra/term_ui as ui
import extra/tui { Frame, Style }
import ./desk { Desk }
import ./rows

pub fn show(edit desk: Desk) {
  ui.with_size((columns, height) => {
    // The last column is for the caret, after a full row.
    desk.resize(max(columns - 1, 1), max(height, 1))
    ui.canvas((edit frame) => draw(edit frame, desk))
  })
}

fn draw(edit frame: Frame, desk: Desk) {
  text = desk.draft.text[..]
  visible = desk.page.visible_rows(text)
  for position, row in visible {
    frame.put_row(0, position, [tui.Run { text: row.of(text), style: Style {} }])
  }

  caret_row = rows.position_of(visible, desk.draft.caret)
  caret_column = rows.column_of(text, visible[caret_row], desk.draft.caret)
  frame.cursor = (min(caret_column, desk.page.columns), caret_row)
}
