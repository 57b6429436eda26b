// A text with many of its words replaced at once, as in a rename.
import ./span { Span }

pub data Replacement { span: Span, text: Text }

// Where some replaced words were, and where their replacement is.
pub data Move { from: Span, to: Span }

pub type Rewrite {
  pub readonly before: Text,
  pub readonly after: Text,
  pub readonly moves: List<Move>,
}
  // Every byte before, between and after the moves is the same in both texts.
  claim every at in 0..@moves.size { is_same_before(at, @moves, @before.bytes, @after.bytes) }
  claim is_same_after(@moves, @before.bytes, @after.bytes)

// Whether the texts are the same between a move and the one before it.
spec fn is_same_before(at: Int, moves: [Move], before: [u8], after: [u8]) -> Bool {
  (from, to) = if at == 0 { (0, 0) } else { (moves[at - 1].from.end, moves[at - 1].to.end) }
  from <= moves[at].from.start <= before.size
    and to <= moves[at].to.start <= after.size
    and before[from..moves[at].from.start] == after[to..moves[at].to.start]
}

spec fn is_same_after(moves: [Move], before: [u8], after: [u8]) -> Bool {
  last = moves.last() else return before == after
  last.from.end <= before.size
    and last.to.end <= after.size
    and before[last.from.end..] == after[last.to.end..]
}

// The replacements have to be in order, and not overlap.
pub fn Rewrite.new(before: Str, replacements: [Replacement]) -> Rewrite {
  claim result.before == before

  var after = "", moves = List<Move>(), done = 0
  for replacement in replacements {
    invariant every at in 0..moves.size { is_same_before(at, moves, before.bytes, after.bytes) }
    invariant done == (moves.last()?.from.end else 0)
      and after.size == (moves.last()?.to.end else 0)

    after.add(before[done..replacement.span.start])
    start = after.size
    after.add(replacement.text)
    moves.push(Move { from: replacement.span, to: Span { start, end: after.size } })
    done = replacement.span.end
  }

  after.add(before[done..])
  Rewrite { before, after, moves }
}

pub fn Rewrite.reversed(self) -> Rewrite {
  moves = @moves.map(move => Move { from: move.to, to: move.from })
  Rewrite { before: @after, after: @before, moves }
}

// Where an offset of the old text is now. One within replaced words goes to the start of the new.
pub fn Rewrite.offset(self, offset: Size) -> Size {
  begun = @moves.partition_point(move => move.from.start <= offset)
  last = @moves.get(begun - 1) else return offset
  if offset < last.from.end { last.to.start } else { last.to.end + (offset - last.from.end) }
}

pub fn Rewrite.moved(self, span: Span) -> Span {
  Span { start: @offset(span.start), end: @offset(span.end) }
}
