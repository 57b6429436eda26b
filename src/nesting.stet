// One definition may be inside another: “Fee” means 2% of the Cost, where “Cost” means the price.
part of wording

// These may come between "where" and its term.
const fillers: [Str; 11] = [",", ":", "-", "–", "—", "a", "an", "only", "term", "terms", "the"]

const purpose_words: [Str; 13] = [
  "all", "as", "for", "in", "of", "only", "purpose", "purposes", "solely", "the", "used", "when",
  "within",
]

const connectives: [Str; 9] = [
  ",", ";", "and", "but", "further", "however", "provided", "that", "where",
]

// The terms of a clause. A sentence doesn't end inside the brackets of an inner definition.
pub fn namings_in(draft: [Token], sentences: [Span]) -> List<Naming> {
  var found = List<Naming>(), at = 0
  while at < sentences.size {
    var sentence = sentences[at]
    words = draft[..sentences[sentences.size - 1].end]
    while brackets_across(words, sentence) is some(brackets) {
      last = sentences.partition_point(each => each.end < brackets.end)
      longer = Span { start: sentence.start, end: sentences[last].end }
      all = namings(draft, longer)
      has_inner = all.any(naming => naming.style is :stated and brackets.has(naming.name.start))
      has_outer = not found.is_empty() or all.any(naming => not brackets.has(naming.name.start))
      if not (has_inner and has_outer) { break }

      (sentence, at) = (longer, last)
    }

    found.append(namings(draft, sentence))
    at += 1
  }

  found
}

// The outermost brackets that open in a sentence, and close after it.
fn brackets_across(words: [Token], sentence: Span) -> Span? {
  var open = List<Size>()
  for at in sentence.start..words.size {
    if at >= sentence.end and open.is_empty() { break }
    if words[at].text is "(" | "[" { open.push(at) }
    if words[at].text is ")" | "]"
        and open.pop() is some(start)
        and open.is_empty()
        and at >= sentence.end {
      return Span { start, end: at + 1 }
    }
  }

  none
}

// The stated terms of a sentence whose meanings haven't ended yet, from the outermost. Each is a
// position among the sentence's namings.
type Nest { open: List<Size> = [] }

// Ends the meanings that are beside the term that's stated at `at`. If it's inside another, or in
// the brackets that open at `bracket`, returns where its aside starts.
fn Nest.make_way(
  edit self,
  edit found: List<Naming>,
  words: [Token],
  at: Size,
  name: Span,
  bracket: Size?,
) -> Size? {
  latest = @latest(found, bracket) else return bracket
  (meaning, lead) = (found[latest].meaning, found[latest].lead)
  if joiner_before(words, Span { start: meaning.start, end: at }) is some(joiner) {
    start = max(skip_back(words, joiner, connectives), meaning.start)

    // After "and where", it's beside the last inner definition.
    if words[start..joiner].any(word => word.is_one_of(["and", ";"]))
        and joiner_before(words, lead) is not none {
      @end_latest(edit found, start)
    }

    return start
  }

  // In `where “Cost” means this and “Tax” means that`, the wording doesn't show whose "Tax" is.
  end = skip_back(words, at, [",", ";", "and", "where", "the", "term"])
  loop {
    inner = copy found[@latest(found, bracket) else return bracket]
    @end_latest(edit found, end)
    outer = found[@latest(found, bracket) else return bracket].meaning
    start = try inner.aside?.start
    if mentions(words[outer.start..at], words[name.start..name.end])
        or words[start..inner.name.start].any(word => word.is_one_of(["definition"])) {
      return start
    }
  }
}

// The innermost open term, unless that's outside the brackets.
fn Nest.latest(self, found: [Naming], bracket: Size?) -> Size? {
  last = try @open.last()
  if bracket is some(start) and found[last].name.start < start { none } else { last }
}

// Terms that are stated together end together.
fn Nest.end_latest(edit self, edit found: List<Naming>, end: Size) {
  start = found[@open[@open.size - 1]].meaning.start
  while @open.last() is some(last) and found[last].meaning.start == start {
    found[last].meaning = Span { start, end: max(end, start) }
    _ = @open.pop()
  }
}

// Ends what's stated in some brackets, and returns whether anything was.
fn Nest.close(edit self, edit found: List<Naming>, brackets: Span) -> Bool {
  has_statement = @latest(found, brackets.start) is not none
  while @latest(found, brackets.start) is not none { @end_latest(edit found, brackets.end - 1) }
  for _, edit naming in reverse found {
    if naming.name.start < brackets.start { break }
    if edit naming.aside is some(aside) {
      aside = Span { start: aside.start, end: min(aside.end, brackets.end) }
    }
  }

  has_statement
}

// Where the "where" or the "for purposes of this definition" begins, if one leads from the end of
// some words to a term.
pub fn joiner_before(words: [Token], span: Span) -> Size? {
  var term = span.end
  loop {
    term = skip_back(words, term, fillers)
    if markers.at(words, term - markers.size) is none { break }
    term -= markers.size
  }

  for at in reverse span.start..term {
    if words[at].is_one_of(["and", "but", "or", ";", ")", "]"]) { break }

    next = skip(words, at + 1, [","])
    if words[at].is_one_of(["where"])
        and (at + 1 == term or is_at(words, next, ["as", "for", "in", "only", "solely"])) {
      return at
    }

    if after_phrase(words, max(at - 1, 0), ["this definition"]) == at + 1
        and (at + 1 == term or after_phrase(words, next, ["of", "the following"]) is not none) {
      return skip_back(words, at - 1, purpose_words)
    }
  }

  none
}

fn skip_back(words: [Token], from: Size, unwanted: [Str]) -> Size {
  var at = from
  while is_at(words, at - 1, unwanted) { at -= 1 }
  at
}

fn mentions(words: [Token], name: [Token]) -> Bool {
  keys = forms.all(forms.key(name))
  any at in 0..=words.size - name.size { keys.has(forms.key(words[at..at + name.size])) }
}

// The words of a span that speak of one term. Those of an inner definition don't, unless the term
// is among them.
pub fn Naming.own_words(self, words: [Token], span: Span, others: [Naming]) -> List<Token> {
  var own = List<Token>(), done = span.start
  for other in others {
    if other.aside is some(aside) and span.has(other.name.start) and not aside.has(@name.start) {
      own.extend(words[done..max(done, aside.start)])
      done = max(done, min(aside.end, span.end))
    }
  }

  own.extend(words[done..span.end])
  own
}
