// A clause is a paragraph, a heading or an item of a draft.
import ./headings { Number }
import ./lead_ins { LeadIn }
import ./markers
import ./span { Span, TokenSpan }
import ./term_entries
import ./tokens { Token, follows_period, is_joined }

// How a clause begins. An item has a marker such as "(a)". That's empty for a bullet, and for an
// entry in a numbered list.
pub type Opening = numbered(Number) | item(Text) | plain

// Where a clause is among the draft's tokens. The body is what follows the number and the caption,
// so it's empty in a heading.
pub data Bounds { opening: Opening, tokens: TokenSpan, body: TokenSpan }

// A clause has its bounds, and what's read within them. `after_opening` is the position after its
// number or marker, or after both if it has them. An entry opens by stating a term.
pub data Clause {
  opening: Opening,
  span: Span,
  tokens: TokenSpan,
  after_opening: Size,
  body: TokenSpan,
  is_entry: Bool,
  lead_in: LeadIn,
}

// No token is in two clauses.
pub spec fn are_in_order(clauses: [Clause]) -> Bool {
  every i in 0..clauses.size {
    every j in 0..i { clauses[j].tokens.end <= clauses[i].tokens.start }
  }
}

pub fn Clause.new(words: [Token], bounds: Bounds) -> Clause {
  claim result.tokens == bounds.tokens

  after_opening = bounds.after_opening(words)
  is_entry = term_entries.opens_clause(words, bounds.tokens.start, bounds.body)
  Clause {
    opening: bounds.opening,
    span: tokens.extent(bounds.tokens.of(words)),
    tokens: bounds.tokens,
    after_opening,
    body: bounds.body,
    is_entry,
    lead_in: LeadIn(words, after_opening, bounds.body, is_entry),
  }
}

fn Bounds.after_opening(self, words: [Token]) -> Size {
  if is_numbered_entry(@opening, words[@tokens.start]) { return @tokens.start + 2 }

  (written, end) = opening_at(words, @tokens.start)
  if written is :numbered(_) and @opening is :item(_) { opening_at(words, end).1 } else { end }
}

// The opening that's written at a position, and the position after it.
pub fn opening_at(words: [Token], at: Size) -> (Opening, Size) {
  if headings.heading_at(words, at) is some((number, end)) { return (:numbered(number), end) }
  if words[at].is_one_of(["•", "-", "*"]) and not is_joined(words, at + 1) {
    return (:item(""), at + 1)
  }

  if markers.at(words, at) is some(marker) { return (:item(marker), at + markers.size) }

  (:plain, at)
}

// Whether a number, a marker or a bullet is at this position.
pub fn begins_with_marker(words: [Token], at: Size) -> Bool {
  at < words.size and opening_at(words, at).0 is not :plain
}

pub fn Clause.is_in_numbered_list(self, words: [Token]) -> Bool {
  is_numbered_entry(@opening, words[@tokens.start])
}

fn is_numbered_entry(opening: Opening, first: Token) -> Bool {
  opening == :item("") and first.is_number()
}

pub fn Clause.sentences(self, words: [Token]) -> List<TokenSpan> {
  var found = List<TokenSpan>(), start = @body.start
  for end in @body.start + 1..=@body.end {
    if end == @body.end or follows_period(words, end) {
      found.push(TokenSpan { start, end })
      start = end
    }
  }

  found
}

// The clause that an offset is in, or else the last one before it.
pub fn position_at(clauses: [Clause], offset: Size) -> Size? {
  Size.of(clauses.partition_point(clause => clause.span.start <= offset) - 1)
}
