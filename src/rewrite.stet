// A text with many of its words replaced at once, as in a rename.
import ./span { Span }

pub data Replacement { span: Span, text: Text }

// Where some replaced words were, and where their replacement is.
pub data Move { from: Span, to: Span }

pub type Rewrite {
  pub readonly before: Text,
  pub readonly after: Text,
  pub readonly moves: List<Move>,
}

// The replacements have to be in order, and not overlap.
pub fn Rewrite.new(before: Str, replacements: [Replacement]) -> Rewrite {
  var after = "", moves = List<Move>(), done = 0
  for replacement in replacements {
    after.add(before[done..replacement.span.start])
    start = after.size
    after.add(replacement.text)
    moves.push(Move { from: replacement.span, to: Span { start, end: after.size } })
    done = replacement.span.end
  }

  after.add(before[done..])
  Rewrite { before, after, moves }
}

pub fn Rewrite.reversed(self) -> Rewrite {
  moves = @moves.map(move => Move { from: move.to, to: move.from })
  Rewrite { before: @after, after: @before, moves }
}

// Where an offset of the old text is now. One within replaced words goes to the start of the new.
pub fn Rewrite.offset(self, offset: Size) -> Size {
  begun = @moves.partition_point(move => move.from.start <= offset)
  last = @moves.get(begun - 1) else return offset
  if offset < last.from.end { last.to.start } else { last.to.end + (offset - last.from.end) }
}

pub fn Rewrite.moved(self, span: Span) -> Span {
  Span { start: @offset(span.start), end: @offset(span.end) }
}
