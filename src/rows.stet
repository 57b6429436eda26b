// Wraps a text into the rows of a screen. A row is a span of the text, without its line break.
// Only the lines that are asked for are wrapped, so the cost doesn't grow with the draft.
import unicode
import extra/tui
import ./span { Span }

// The line that `offset` is in, without its line feed.
pub fn line_at(text: Str, offset: Size) -> Span {
  start = if text.bytes[..offset].find_last('\n') is some(found) { found + 1 } else { 0 }
  Span { start, end: offset + text.bytes[offset..].find_or_end('\n') }
}

fn wrap_line(text: Str, line: Span, columns: Size) -> List<Span> {
  var rows = List<Span>(), start = line.start
  for runs in tui.wrap([tui.Run { text: line.of(text).trim_suffix("\r") }], columns) {
    end = start + runs.sum(run => run.text.size)
    rows.push(Span { start, end })
    start = end
  }

  if rows.is_empty() { rows.push(Span { start, end: start }) }
  rows
}

// The position in `rows` of the one that `offset` is in.
pub fn position_of(rows: [Span], offset: Size) -> Size {
  rows.find_last_where(row => row.start <= offset) else panic("the rows begin before the offset")
}

// The row that `offset` is in, and then up to `more` of the rows below it.
pub fn downward(text: Str, offset: Size, more: Size, columns: Size) -> List<Span> {
  var line = line_at(text, offset), rows = wrap_line(text, line, columns)
  rows.remove_range(0, position_of(rows, offset))
  while rows.size <= more and line.end < text.size {
    line = line_at(text, line.end + 1)
    rows.append(wrap_line(text, line, columns))
  }

  rows.first_items(more + 1)
}

// The row that's `count` rows above the one that `offset` is in, or else the first row.
pub fn above(text: Str, offset: Size, count: Size, columns: Size) -> Span {
  var line = line_at(text, offset), rows = wrap_line(text, line, columns)
  var position = position_of(rows, offset) - count
  while position < 0 and line.start > 0 {
    line = line_at(text, line.start - 1)
    rows = wrap_line(text, line, columns)
    position += rows.size
  }

  rows[max(position, 0)]
}

// The row that's `count` rows below the one that `offset` is in, or else the last row.
pub fn below(text: Str, offset: Size, count: Size, columns: Size) -> Span {
  downward(text, offset, count, columns).last() else panic("the offset is in a row")
}

pub fn column_of(text: Str, row: Span, offset: Size) -> Size {
  tui.display_width(text[row.start..offset])
}

// The last offset in a row that's no further right than `column`.
pub fn offset_at(text: Str, row: Span, column: Size) -> Size {
  // The end of a row that wraps is the start of the next one.
  is_wrapped = not text[row.end..line_at(text, row.end).end].trim_suffix("\r").is_empty()
  var offset = row.start
  for grapheme in unicode.graphemes(row.of(text)) {
    next = offset + grapheme.size
    if column_of(text, row, next) > column or (is_wrapped and next == row.end) { break }
    offset = next
  }

  offset
}
