// One definition may be inside another: “Fee” means 2% of the Cost, where “Cost” means the price.
part of wording

// These may come between "where" and its term.
const fillers: [Str; 11] = [",", ":", "-", "–", "—", "a", "an", "only", "term", "terms", "the"]

const purpose_words: [Str; 13] = [
  "all", "as", "for", "in", "of", "only", "purpose", "purposes", "solely", "the", "used", "when",
  "within",
]

const connectives: [Str; 9] = [
  ",", ";", "and", "but", "further", "however", "provided", "that", "where",
]

// The terms of a clause. A sentence doesn't end inside the brackets of an inner definition.
pub fn namings_in(draft: [Token], sentences: [TokenSpan]) -> List<Naming> {
  var found = List<Naming>(), at = 0
  while at < sentences.size {
    var sentence = sentences[at]
    words = draft[..sentences[sentences.size - 1].end]
    while brackets_across(words, sentence) is some(brackets) {
      last = sentences.partition_point(each => each.end < brackets.end)
      longer = TokenSpan { start: sentence.start, end: sentences[last].end }
      all = namings(draft, longer)
      has_inner = all.any(naming => naming.style is :stated and brackets.has(naming.name.start))
      has_outer = not found.is_empty() or all.any(naming => not brackets.has(naming.name.start))
      if not (has_inner and has_outer) { break }

      (sentence, at) = (longer, last)
    }

    found.append(namings(draft, sentence))
    at += 1
  }

  found
}

// The outermost brackets that open in a sentence, and close after it.
fn brackets_across(words: [Token], sentence: TokenSpan) -> TokenSpan? {
  var open = List<Size>()
  for at in sentence.start..words.size {
    if at >= sentence.end and open.is_empty() { break }
    if words[at].text is "(" | "[" { open.push(at) }
    if words[at].text is ")" | "]"
        and open.pop() is some(start)
        and open.is_empty()
        and at >= sentence.end {
      return TokenSpan { start, end: at + 1 }
    }
  }

  none
}

// Terms that are stated together, and so end together. These are positions among the namings.
data Statement { first: Size, last: Size }

// A new statement is inside the outermost `depth` open ones, and ends the others at `end`. If it's
// inside any, or in brackets, its `aside` starts there.
data Placement { depth: Size, end: Size, aside: Size? }

// If terms are stated at a position, adds them and returns where their meaning starts.
fn Reader.read_statement(edit self, at: Size) -> Size? {
  lead = TokenSpan { start: @start, end: at }
  (names, meaning_start) = try statement_at(@words, lead)
  placement = @placement(at, names[0])
  @end_statements(placement.depth, placement.end)

  meaning = TokenSpan { start: meaning_start, end: @words.size }
  aside = placement.aside.map(start => TokenSpan { start, end: @words.size })
  @statements.push(Statement { first: @found.size, last: @found.size + names.size - 1 })
  for name in names {
    @found.push(Naming { style: :stated, name, lead, meaning, aside })
  }

  @floor = meaning_start
  meaning_start
}

fn Reader.placement(self, at: Size, name: TokenSpan) -> Placement {
  bracket = @bracket(@innermost.for_statements)?.start
  outside = bracket.map(start => @depth_at(start)) else 0
  if outside < @statements.size and @placement_after_joiner(at) is some(joined) { return joined }

  // In `where “Cost” means this and “Tax” means that`, the wording doesn't show whose "Tax" is.
  end = skip_back(@words, at, [",", ";", "and", "where", "the", "term"])
  for depth in reverse outside + 1..@statements.size {
    (outer, inner) = (@stated_at(depth - 1), @stated_at(depth))
    aside = inner.aside else panic("an inner definition has an aside")
    if mentions(@words[outer.meaning.start..at], name.of(@words))
        or @words[aside.start..inner.name.start].any(word => word.is_one_of(["definition"])) {
      return Placement { depth, end, aside: aside.start }
    }
  }

  Placement { depth: outside, end, aside: bracket }
}

// After "where", a statement is inside the latest one. But after "and where", it's beside that one
// if that came after a "where" too.
fn Reader.placement_after_joiner(self, at: Size) -> Placement? {
  latest = @stated_at(@statements.size - 1)
  joiner = try joiner_before(@words, TokenSpan { start: latest.meaning.start, end: at })
  start = max(skip_back(@words, joiner, connectives), latest.meaning.start)
  is_beside = @words[start..joiner].any(word => word.is_one_of(["and", ";"]))
    and joiner_before(@words, latest.lead) is not none
  Placement { depth: @statements.size - if is_beside { 1 } else { 0 }, end: start, aside: start }
}

// The last term of an open statement.
fn Reader.stated_at(self, depth: Size) -> read Naming { @found[@statements[depth].last] }

// How many of the open statements began before a position.
fn Reader.depth_at(self, at: Size) -> Size {
  @statements.partition_point(statement => @found[statement.last].name.start < at)
}

// Ends the meanings of all but the outermost `depth` statements.
fn Reader.end_statements(edit self, depth: Size, end: Size) {
  for statement in @statements[depth..] {
    for edit naming in @found[statement.first..=statement.last] {
      naming.meaning = TokenSpan {
        start: naming.meaning.start,
        end: max(end, naming.meaning.start),
      }
    }
  }

  @statements.truncate(depth)
}

// Ends what's stated in some brackets. A later name's meaning may then go back past them, to the
// `outer_floor`.
fn Reader.close_statements(edit self, brackets: TokenSpan, outer_floor: Size) {
  depth = @depth_at(brackets.start)
  if depth < @statements.size { @floor = outer_floor }

  @end_statements(depth, brackets.end - 1)
  for _, edit naming in reverse @found {
    if naming.name.start < brackets.start { break }
    if edit naming.aside is some(aside) {
      aside = TokenSpan { start: aside.start, end: min(aside.end, brackets.end) }
    }
  }
}

// Where the "where" or the "for purposes of this definition" begins, if one leads from the end of
// some words to a term.
pub fn joiner_before(words: [Token], span: TokenSpan) -> Size? {
  var term = span.end
  loop {
    term = skip_back(words, term, fillers)
    if markers.at(words, term - markers.size) is none { break }
    term -= markers.size
  }

  for at in reverse span.start..term {
    if words[at].is_one_of(["and", "but", "or", ";", ")", "]"]) { break }

    next = skip(words, at + 1, [","])
    if words[at].is_one_of(["where"])
        and (at + 1 == term or is_at(words, next, ["as", "for", "in", "only", "solely"])) {
      return at
    }

    if after_phrase(words, max(at - 1, 0), ["this definition"]) == at + 1
        and (at + 1 == term or after_phrase(words, next, ["of", "the following"]) is not none) {
      return skip_back(words, at - 1, purpose_words)
    }
  }

  none
}

fn skip_back(words: [Token], from: Size, unwanted: [Str]) -> Size {
  var at = from
  while is_at(words, at - 1, unwanted) { at -= 1 }
  at
}

fn mentions(words: [Token], name: [Token]) -> Bool {
  keys = forms.all(forms.key(name))
  any at in 0..=words.size - name.size { keys.has(forms.key(words[at..at + name.size])) }
}

// The words of a span that speak of one term. Those of an inner definition don't, unless the term
// is among them.
pub fn Naming.own_words(self, words: [Token], span: TokenSpan, others: [Naming]) -> List<Token> {
  var own = List<Token>(), done = span.start
  for other in others {
    if other.aside is some(aside) and span.has(other.name.start) and not aside.has(@name.start) {
      own.extend(words[done..max(done, aside.start)])
      done = max(done, min(aside.end, span.end))
    }
  }

  own.extend(words[done..span.end])
  own
}
