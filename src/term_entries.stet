// Recognizes an entry in a list of definitions, which opens by stating a term, even one in lower
// case. There's one rule, and a function for each place that an entry may begin.
import ./clauses
import ./headings
import ./markers
import ./span { TokenSpan }
import ./tokens { Token, after_phrase, follows_period, is_at }
import ./wording

// `start` is where the clause begins, with any number, marker or caption. Once the draft is
// divided, ask `Clause.is_entry` instead.
pub fn opens_clause(words: [Token], start: Size, body: TokenSpan) -> Bool {
  var end = min(body.start + 1, body.end)
  while end < body.end and not follows_period(words, end) { end += 1 }
  wording.opens_with_tracked_term(words, TokenSpan { start: body.start, end })
    or wording.opens_with_untracked_term(
      words[body.start..end],
      may_lack_quotes: is_at(words, start - 1, [".", ":"]),
    )
}

// While the draft is being divided, nothing shows where a line's clause would end. So only the line
// itself is read.
pub fn opens_line(words: [Token], at: Size) -> Bool {
  (start, end) = (clauses.opening_at(words, at).1, headings.line_end(words, at))
  start < end and opens_clause(words, at, TokenSpan { start, end })
}

// A passage is part of a clause, such as what follows its colon, and may begin with markers. Any
// words may follow a colon, so here a term in lower case needs its quotes or "the term".
pub fn opens_passage(words: [Token], passage: TokenSpan) -> Bool {
  start = markers.path_at(words, passage.start).1
  if start >= passage.end { return false }

  // This comes first, since finding the end of the sentence takes longer, and one may have a colon
  // on every line.
  rest = TokenSpan { start, end: passage.end }
  may_be_entry = words[start].is_quote()
    or after_phrase(words, start, ["the term", "the terms"]) is not none
    or wording.opens_with_tracked_term(words, rest)
  may_be_entry and opens_clause(words, start, rest)
}
