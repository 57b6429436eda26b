import ./tokens { Token }

// A stretch of a text, in bytes, from `start` up to but not including `end`.
pub data Span { start: Size, end: Size } where start <= end

pub fn Span.size(self) -> Size { @end - @start }

pub fn Span.has(self, offset: Int) -> Bool { @start <= offset < @end }

// Unlike `has`, this includes the end, where the caret is after a word has been typed.
pub fn Span.touches(self, offset: Int) -> Bool { @start <= offset <= @end }

pub fn Span.of(self, text: Str) -> Str { text[@start..@end] }

pub fn Span.overlaps(self, other: Span) -> Bool { @start < other.end and other.start < @end }

pub fn Span.covers(self, other: Span) -> Bool { @start <= other.start and other.end <= @end }

// The same, but counted in tokens. `tokens.extent` and `tokens.positions_in` lead from one kind to
// the other.
pub data TokenSpan { start: Size, end: Size } where start <= end

pub fn TokenSpan.size(self) -> Size { @end - @start }

pub fn TokenSpan.has(self, position: Int) -> Bool { @start <= position < @end }

pub fn TokenSpan.of(self, words: [Token]) -> [Token] { words[@start..@end] }

pub fn TokenSpan.overlaps(self, other: TokenSpan) -> Bool {
  @start < other.end and other.start < @end
}
