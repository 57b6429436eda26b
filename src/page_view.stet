// Draws the draft.
import extra/term_ui as ui
import extra/tui { Frame, StyledRange }
import ./desk { Desk }
import ./marks
import ./rows
import ./span { Span }
import ./styles

pub fn show(edit desk: Desk) {
  ui.with_size((columns, height) => {
    // The last column is for the caret, after a full row.
    desk.resize(max(columns - 1, 1), max(height, 1))
    ui.canvas((edit frame) => draw(edit frame, desk))
  })
}

fn draw(edit frame: Frame, desk: Desk) {
  text = desk.draft.text[..]
  visible = desk.page.visible_rows(text)
  ranges = term_styles(desk, visible)
  for position, row in visible {
    frame.put_row(0, position, tui.styled_runs(row.of(text), ranges, row.start))
  }

  caret_row = rows.position_of(visible, desk.draft.caret)
  caret_column = rows.column_of(text, visible[caret_row], desk.draft.caret)
  frame.cursor = (min(caret_column, desk.page.columns), caret_row)
}

fn term_styles(desk: Desk, visible: [Span]) -> List<StyledRange> {
  area = Span { start: visible[0].start, end: visible[visible.size - 1].end }
  marks.within(desk.terms.value, area).map(mark => StyledRange {
    start: mark.span.start,
    end: mark.span.end,
    style: styles.of_mark(mark.kind),
  })
}
