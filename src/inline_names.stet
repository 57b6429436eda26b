// A term may come after its meaning, most often in brackets: Acme LP (the “Fund”).
part of wording

// After a name's brackets, these carry its meaning on to the end of the sentence.
const sequels: [Str; 10] = [
  "equal to", "in an amount", "at a rate", "at the rate", "calculated", "computed", "determined",
  "consisting of", "commencing", "beginning",
]

// If an inline term begins at a position, adds it and returns the position after it.
fn Reader.read_inline_name(edit self, at: Size) -> Size? {
  (name, end) = try quoted_at(@words, at)
  bracket = @bracket(@innermost.for_names)?.start
  if not is_inline(@words, at, end, is_in_brackets: bracket is not none) { return none }

  // In (each a “Limited Partner” and, with the Manager, the “Parties”), the second term takes in
  // what's said of the first.
  open = bracket else at
  is_first = not (@found.last() is some(last) and last.name.start > open)
  meaning = TokenSpan { start: min(@floor, open), end: if is_first { open } else { at } }
  @found.push(Naming {
    style: :inline,
    name,
    lead: TokenSpan { start: @start, end: at },
    meaning,
    bracket,
  })

  end
}

// Whether the quotes from `at` to `end` name what came before them.
fn is_inline(words: [Token], at: Size, end: Size, is_in_brackets: Bool) -> Bool {
  before = if is_at(words, at - 1, ["a", "an", "the", "this"]) { at - 2 } else { at - 1 }
  if is_at(words, before, ["as"])
      and is_at(words, before - 1, ["to", "herein", "known", "collectively"]) {
    return true
  }

  is_introduced = before < at - 1 or is_at(words, before, [
    "(", ",", "and", "or", "called", "collectively", "each", "hereinafter", "together",
  ])
  is_closed = is_at(words, end, [")", ",", ";", "and", "or"]) or is_at(words, end - 2, [","])
  is_in_brackets and is_introduced and is_closed
}

// Settles the meanings of the names in some brackets. The next name's meaning begins after them.
fn Reader.close_inline_names(edit self, brackets: TokenSpan) {
  for _, edit naming in reverse @found {
    if naming.name.start < brackets.start { break }
    if naming.style is :stated { continue }

    @floor = skip(@words, brackets.end, [",", ";", "and"])
    if naming.bracket == brackets.start { naming.close_brackets(@words, brackets) }
  }
}

// Settles where an inline term's meaning ends. `words` end with its sentence.
fn Naming.close_brackets(edit self, words: [Token], brackets: TokenSpan) {
  next = if is_at(words, brackets.end, [","]) { brackets.end + 1 } else { brackets.end }
  if after_phrase(words, next, sequels) is not none {
    @style = :embedded
    @meaning = TokenSpan { start: @meaning.start, end: words.size }
  } else if @meaning.end > brackets.start {
    @meaning = TokenSpan { start: @meaning.start, end: brackets.end }
  }
}
