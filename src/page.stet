// The part of the draft that's on the screen, and moving the caret around it.
import unicode
import ./draft { Draft }
import ./rows
import ./span { Span }

pub type Extent = Size where it >= 1

pub data Page {
  columns: Extent = 80,
  height: Extent = 24,
  // The offset of the first row.
  top: Size = 0,
  // Moving up or down returns to this column after a shorter row.
  goal_column: Size? = none,
}

pub type Motion =
  | left
  | right
  | word_left
  | word_right
  | up
  | down
  | page_up
  | page_down
  | row_start
  | row_end
  | draft_start
  | draft_end

// Returns where a motion takes the caret.
pub fn Page.destination(edit self, draft: Draft, motion: Motion) -> Size {
  text = draft.text[..]
  caret = draft.caret
  row = rows.below(text, caret, 0, @columns)
  column = @goal_column else rows.column_of(text, row, caret)
  @goal_column = if motion is :up | :down | :page_up | :page_down { column } else { none }

  match motion {
    :left => draft.previous_offset()
    :right => draft.next_offset()
    :word_left => previous_word(text, caret)
    :word_right => next_word(text, caret)
    :up => rows.offset_at(text, rows.above(text, caret, 1, @columns), column)
    :down => rows.offset_at(text, rows.below(text, caret, 1, @columns), column)
    :page_up => rows.offset_at(text, rows.above(text, caret, @height, @columns), column)
    :page_down => rows.offset_at(text, rows.below(text, caret, @height, @columns), column)
    :row_start => row.start
    :row_end => rows.offset_at(text, row, Size.largest())
    :draft_start => 0
    :draft_end => text.size
  }
}

fn previous_word(text: Str, caret: Size) -> Size {
  (through_word, _) = unicode.split_suffix_where(text[..caret], char => char.is_space())
  unicode.split_suffix_where(through_word, char => not char.is_space()).0.size
}

fn next_word(text: Str, caret: Size) -> Size {
  (_, after_word) = unicode.split_prefix_where(text[caret..], char => not char.is_space())
  text.size - unicode.split_prefix_where(after_word, char => char.is_space()).1.size
}

// Scrolls as little as it takes to show the caret. The text may have changed since the last call.
pub fn Page.follow(edit self, draft: Draft) {
  nearest = unicode.grapheme_start(draft.text, min(@top, draft.caret))
  highest = rows.above(draft.text, draft.caret, @height - 1, @columns)
  @top = max(rows.above(draft.text, nearest, 0, @columns).start, highest.start)
}

// After a jump, this shows the caret with some of the text on each side of it.
pub fn Page.center_on_caret(edit self, draft: Draft) {
  @goal_column = none
  @top = rows.above(draft.text, draft.caret, @height / 3, @columns).start
}

pub fn Page.visible_rows(self, text: Str) -> List<Span> {
  rows.downward(text, @top, @height - 1, @columns)
}
