// Draws the draft, with any term that's unfolded in it.
import extra/term_ui as ui
import extra/tui { Frame, StyledRange }
import ./analysis { Analysis }
import ./desk { Desk }
import ./marks
import ./page { Page }
import ./reading { Reading }
import ./rows
import ./span { Span }
import ./styles

pub fn show(edit desk: Desk) {
  ui.with_size((columns, height) => {
    // The last column is for the caret, after a full row.
    desk.resize(max(columns - 1, 1), max(height, 1))
    caret: Size? = if desk.is_in_pane() { none } else { desk.draft.caret }
    ui.canvas((edit frame) => if desk.reading is some(shown) {
      draw(
        edit frame,
        shown.text,
        shown.page,
        caret,
        area => reading_styles(shown.value, desk.terms.value, area),
      )
    } else {
      draw(
        edit frame,
        desk.draft.text,
        desk.page,
        caret,
        area => term_styles(desk.terms.value, area),
      )
    })
  })
}

fn draw(
  edit frame: Frame,
  text: Str,
  page: Page,
  shown_caret: Size?,
  styles_in: fn(Span) -> List<StyledRange>,
) {
  visible = page.visible_rows(text)
  area = Span { start: visible[0].start, end: visible[visible.size - 1].end }
  ranges = styles_in(area)
  for position, row in visible {
    frame.put_row(0, position, tui.styled_runs(row.of(text), ranges, row.start))
  }

  if shown_caret is some(caret) and area.touches(caret) {
    position = rows.position_of(visible, caret)
    frame.cursor = (min(rows.column_of(text, visible[position], caret), page.columns), position)
  }
}

fn term_styles(terms: Analysis, area: Span) -> List<StyledRange> {
  marks.within(terms, area).map(mark => StyledRange {
    start: mark.span.start,
    end: mark.span.end,
    style: styles.of_mark(mark.kind),
  })
}

// The draft's own marks move along to make room for the unfolding.
fn reading_styles(shown: Reading, terms: Analysis, area: Span) -> List<StyledRange> {
  inserted = shown.inserted
  var ranges =
    term_styles(terms, Span { start: max(area.start - inserted.size(), 0), end: area.end })
  for edit range in ranges {
    if range.start >= inserted.start { range.start += inserted.size() }
    if range.end > inserted.start { range.end += inserted.size() }
  }

  var start = inserted.start
  for piece in shown.pieces {
    end = start + piece.text.size
    if area.overlaps(Span { start, end }) {
      ranges.push(StyledRange { start, end, style: styles.of_piece(piece) })
    }

    start = end
  }

  ranges
}
