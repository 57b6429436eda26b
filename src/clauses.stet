// Divides a draft into clauses. A paragraph may be on one long line, or wrapped over several.
import ./headings { Number, follows_pause }
import ./span { Span }
import ./tokens { Token, follows_period, is_at }

// How a clause begins. An item has a marker such as "(a)", or a bullet.
pub type Opening = numbered(Number) | item(Text) | plain

// `tokens` and `body` are positions among the draft's tokens. The body is what follows the number
// and the caption, so it's empty in a heading.
pub data Clause { opening: Opening, span: Span, tokens: Span, body: Span }

pub fn split(words: [Token]) -> List<Clause> {
  var clauses = List<Clause>(), start = 0
  while start < words.size {
    clause = clause_from(words, start)
    start = clause.tokens.end
    clauses.push(clause)
  }

  clauses
}

fn clause_from(words: [Token], start: Size) -> Clause {
  (opening, after_opening) = opening_at(words, start)
  after_caption = caption_end(words, opening, after_opening)
  var end = start + 1, is_wrapped = false
  while end < words.size {
    if words[end].begins_line() {
      ends_heading = end == after_caption and after_caption > after_opening
      if ends_heading
          or begins_clause(words, end, is_wrapped or fills_first_line(words, start, end)) {
        break
      }

      if end > after_caption and not follows_pause(words, end) { is_wrapped = true }
    }

    end += 1
  }

  is_title = opening is :plain and is_title(words[start..end])
  Clause {
    opening,
    span: tokens.extent(words[start..end]),
    tokens: Span { start, end },
    body: Span { start: if is_title { end } else { min(after_caption, end) }, end },
  }
}

fn opening_at(words: [Token], at: Size) -> (Opening, Size) {
  if headings.heading_at(words, at) is some((number, end)) { return (:numbered(number), end) }
  if words[at].is_one_of(["•", "-", "*"]) and not is_joined(words, at + 1) {
    return (:item(""), at + 1)
  }

  if words[at..] is [open, marker, close, ..]
      and open.text == "("
      and close.text == ")"
      and is_marker(marker) {
    return (:item("({marker.text})"), at + 3)
  }

  (:plain, at)
}

fn is_joined(words: [Token], at: Size) -> Bool {
  words.get(at) is some(token) and token.gap is :joined
}

fn is_marker(token: Token) -> Bool {
  token.is_word
    and (token.text.size <= 2 or token.text.bytes.all(letter => letter is 'i' | 'v' | 'x'))
}

// An item only has a caption if more follows it, since "(a) Management Fees." is an item's text.
fn caption_end(words: [Token], opening: Opening, at: Size) -> Size {
  end = headings.caption_end(words, at)
  match opening {
    :numbered(_) => end
    :item(_) => if words.get(end) is some(next) and not next.begins_line() { end } else { at }
    :plain => at
  }
}

// A draft that's wrapped by hand has blank lines between its paragraphs, and lines about as wide
// as a page. That's all there is to go by if a paragraph's first line ends with a sentence.
fn fills_first_line(words: [Token], start: Size, end: Size) -> Bool {
  start > 0
    and words[start].gap is :blank_line
    and 60 <= tokens.extent(words[start..end]).size() <= 100
}

// In a paragraph that's wrapped, a line may end with a sentence, or begin with a number, by chance.
fn begins_clause(words: [Token], at: Size, is_wrapped: Bool) -> Bool {
  if words[at].gap is :blank_line { return true }

  match opening_at(words, at).0 {
    :numbered(_) => follows_pause(words, at) or not leads_to_number(words[at - 1])
    :item(_) => follows_pause(words, at) or is_at(words, at - 1, [","])
    :plain if words[at].is_quote() => follows_pause(words, at)
    :plain => follows_period(words, at) and not is_wrapped
  }
}

fn leads_to_number(word: Token) -> Bool {
  word.is_one_of([
    "and", "at", "by", "in", "of", "or", "see", "than", "this", "to", "under", "with",
  ])
    or word.is_one_of(["sections", "clauses"])
    or headings.rank_named(word) is some(:section)
}

fn is_title(words: [Token]) -> Bool {
  words.all(word => headings.suits_title(word) and not word.is_one_of(["\"", "“", "‘"]))
    and not is_at(words, words.size - 1, [".", ",", ";"])
}

// The clause that an offset is in, or else the last one before it.
pub fn position_at(clauses: [Clause], offset: Size) -> Size? {
  Size.of(clauses.partition_point(clause => clause.span.start <= offset) - 1)
}

// Whether one item's marker comes straight after another's, as "(b)" does after "(a)".
pub fn is_next_marker(marker: Str, next: Str) -> Bool {
  numerals = ["(i)", "(ii)", "(iii)", "(iv)", "(v)", "(vi)", "(vii)", "(viii)", "(ix)", "(x)"]
  if numerals.find(marker) is some(at) and numerals.get(at + 1) == next { return true }

  match (marker.bytes, next.bytes) {
    ([_, one, _], [_, other, _]) => Int(other) == Int(one) + 1
    else => marker.is_empty() and next.is_empty()
  }
}
