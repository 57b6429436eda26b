// A clause is a paragraph, a heading or an item of a draft.
import ./announcements
import ./headings { Number }
import ./lead_ins
import ./markers
import ./span { Span }
import ./tokens { Token, follows_period, is_at, is_joined }

// How a clause begins. An item has a marker such as "(a)". That's empty for a bullet, and for an
// entry in a numbered list.
pub type Opening = numbered(Number) | item(Text) | plain

// `tokens` and `body` are positions among the draft's tokens. The body is what follows the number
// and the caption, so it's empty in a heading. An entry opens by stating a term, as in a list of
// definitions, even if that's in lower case.
pub data Clause { opening: Opening, span: Span, tokens: Span, body: Span, is_entry: Bool }

// No token is in two clauses.
pub spec fn are_in_order(clauses: [Clause]) -> Bool {
  every i in 0..clauses.size {
    every j in 0..i { clauses[j].tokens.end <= clauses[i].tokens.start }
  }
}

// The opening that's written at a position, and the position after it.
pub fn opening_at(words: [Token], at: Size) -> (Opening, Size) {
  if headings.heading_at(words, at) is some((number, end)) { return (:numbered(number), end) }
  if words[at].is_one_of(["•", "-", "*"]) and not is_joined(words, at + 1) {
    return (:item(""), at + 1)
  }

  if markers.at(words, at) is some(marker) { return (:item(marker), at + markers.size) }

  (:plain, at)
}

// Whether a number, a marker or a bullet is at this position.
pub fn begins_with_marker(words: [Token], at: Size) -> Bool {
  at < words.size and opening_at(words, at).0 is not :plain
}

pub fn Clause.is_in_numbered_list(self, words: [Token]) -> Bool {
  @opening == :item("") and words[@tokens.start].is_number()
}

// The position after its number or marker, or after both if it has them.
pub fn Clause.after_opening(self, words: [Token]) -> Size {
  if @is_in_numbered_list(words) { return @tokens.start + 2 }

  (written, end) = opening_at(words, @tokens.start)
  if written is :numbered(_) and @opening is :item(_) { opening_at(words, end).1 } else { end }
}

pub fn Clause.sentences(self, words: [Token]) -> List<Span> {
  var found = List<Span>(), start = @body.start
  for end in @body.start + 1..=@body.end {
    if end == @body.end or follows_period(words, end) {
      found.push(Span { start, end })
      start = end
    }
  }

  found
}

// It's empty in a heading, unless that's a lead-in such as "In Article II:".
pub fn Clause.last_sentence(self, words: [Token]) -> [Token] {
  if @body.size() == 0 and @ends_with_colon(words) {
    return words[@after_opening(words)..@tokens.end]
  }

  var start = max(@body.end - 1, @body.start)
  while start > @body.start and not follows_period(words, start) { start -= 1 }
  words[start..@body.end]
}

// A long dash does the same job, and so does a short one after a limit.
pub fn Clause.ends_with_colon(self, words: [Token]) -> Bool {
  is_at(words, @tokens.end - 1, [":", "—"])
    or (is_at(words, @tokens.end - 1, ["–", "-"])
      and lead_ins.ends_at_dash(words, @after_opening(words), @tokens.end))
}

// Whether paragraphs may come between the entries below it, without ending their list.
pub fn Clause.heads_entries(self, words: [Token]) -> Bool {
  @ends_with_colon(words) or (not @is_entry and lead_ins.limiting(words, self) is not none)
}

// Whether it ends with a colon, or with words such as "as follows."
pub fn Clause.points_below(self, words: [Token]) -> Bool {
  @ends_with_colon(words) or is_at(words, @tokens.end - 2, ["following", "follows"])
}

pub fn Clause.introduces_list(self, words: [Token]) -> Bool {
  @heads_entries(words) or announcements.hints_at_list(@last_sentence(words))
}

// Whether it leads into what's next. "The following terms apply." does, but not every sentence
// about definitions.
pub fn Clause.leads_on(self, words: [Token]) -> Bool {
  @points_below(words)
    or is_at(words, @tokens.end - 1, [","])
    or (@introduces_list(words) and announcements.points_ahead(@last_sentence(words)))
}

// Whether a paragraph begins another list of definitions, with an entry of its own or the one
// that's next. One for "this definition" only goes on with the definition above.
pub fn begins_entries(clauses: [Clause], words: [Token], at: Size) -> Bool {
  clause = clauses[at]
  if clause.opening is not :plain or clause.is_entry { return false }

  is_above_entry = clauses.get(at + 1)?.is_entry == true
  if lead_ins.limiting(words, clause) is some(lead) {
    return (lead.end < clause.tokens.end or is_above_entry)
      and not lead_ins.is_for_one_definition(words[lead.start..lead.end])
  }

  is_above_entry
    and clause.leads_on(words)
    and not lead_ins.is_for_one_definition(clause.last_sentence(words))
}

// The clause that an offset is in, or else the last one before it.
pub fn position_at(clauses: [Clause], offset: Size) -> Size? {
  Size.of(clauses.partition_point(clause => clause.span.start <= offset) - 1)
}
