// The page as it's read while a term is unfolded. This has a copy of the draft with the unfolding
// put in, and scrolls by itself, so the draft and its own page stay as they were.
import ./analysis { Analysis }
import ./page { Motion, Page }
import ./rows
import ./span { Span }
import ./unfolding { Piece, Unfolding }

// The pieces make up the part of `text` that's `inserted`.
pub data Reading {
  unfolding: Unfolding,
  pieces: List<Piece>,
  text: Text,
  inserted: Span,
  page: Page,
}

// Shows as much of the unfolding as fits below its term.
pub fn Reading.new(take unfolding: Unfolding, terms: Analysis, page: Page) -> Reading {
  pieces = unfolding.pieces(terms)
  addition = pieces.map(piece => piece.text[..]).join("")
  start = unfolding.term.end
  text = "{terms.text[..start]}{addition}{terms.text[start..]}"
  inserted = Span { start, end: start + addition.size }

  showing_end = rows.above(text, inserted.end, page.height - 1, page.columns).start
  top = min(max(page.top, showing_end), unfolding.term.start)
  Reading { unfolding, pieces, text, inserted, page: Page { ..page, top } }
}

// Returns false for a motion that doesn't scroll.
pub fn Reading.scroll(edit self, motion: Motion) -> Bool {
  count = if motion is :page_up | :page_down { @page.height } else { 1 }
  match motion {
    :up | :page_up => @page.top = rows.above(@text, @page.top, count, @page.columns).start
    :down | :page_down => @page.top = rows.below(@text, @page.top, count, @page.columns).start
    else => return false
  }

  true
}
