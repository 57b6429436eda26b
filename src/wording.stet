// Recognizes the ways that a sentence gives a term its meaning. Spans here are positions among the
// draft's tokens.
part nesting

import ./forms
import ./headings
import ./markers
import ./phrases
import ./span { Span }
import ./tokens { Token, after_phrase, is_at }

// A term that's stated comes before its meaning: “Fund” means Acme LP. One that's inline comes
// after it: Acme LP (the “Fund”). One that's embedded has its meaning on both sides: a fee (the
// “Fee”) equal to 2%.
pub type Style = stated | inline | embedded

// `lead` is what comes before the term in its sentence. A stated term's meaning is taken here to
// end with the sentence or its brackets, or at the next term that's stated beside it. If it's in
// brackets or inside another, its `aside` has all that it adds to the sentence. `bracket` opens the
// brackets that an inline term is in.
pub data Naming {
  style: Style,
  name: Span,
  lead: Span,
  meaning: Span,
  aside: Span? = none,
  bracket: Size? = none,
}

const plain_verbs: [Str; 4] = ["means", "mean", "shall mean", "is defined as"]

// These stay in the meaning, which would be misread without them.
const borrowing_verbs: [Str; 5] = [
  "has the meaning",
  "has the same meaning",
  "have the meanings",
  "have the meaning",
  "is defined in",
]

const term_leads: [Str; 2] = ["the", "term"]

const open_verbs: [Str; 3] = ["includes", "include", "refers to"]

const verbs_after_noun: [Str; 9] = [
  "is", "are", "was", "were", "shall", "will", "may", "must", "include",
]

// After a name's brackets, these carry its meaning on to the end of the sentence.
const sequels: [Str; 10] = [
  "equal to", "in an amount", "at a rate", "at the rate", "calculated", "computed", "determined",
  "consisting of", "commencing", "beginning",
]

pub fn namings(draft: [Token], sentence: Span) -> List<Naming> {
  words = draft[..sentence.end]
  var found = List<Naming>(), brackets = List<Size>(), at = sentence.start

  // An inline term's meaning goes back no further than the term before it.
  var floor = sentence.start

  // The positions in `found` of the terms whose brackets are still open.
  var unclosed = List<Size>()

  // Each open bracket, whether round or square, with the floor before it.
  var enclosures = List<(Size, Size)>(), nest = Nest {}
  while at < sentence.end {
    lead = Span { start: sentence.start, end: at }
    if statement_at(words, lead) is some((names, meaning_start)) {
      aside = nest.make_way(edit found, words, at, names[0], enclosures.last()?.0)
        .map(start => Span { start, end: sentence.end })
      meaning = Span { start: meaning_start, end: sentence.end }
      for name in names {
        nest.open.push(found.size)
        found.push(Naming { style: :stated, name, lead, meaning, aside })
      }

      (at, floor) = (meaning_start, meaning_start)
    } else if quoted_at(words, at) is some((name, end)) and is_inline(words, at, end, brackets) {
      // In (each a “Limited Partner” and, with the Manager, the “Parties”), the second term takes
      // in what's said of the first.
      bracket = brackets.last() else at
      is_first = not (found.last() is some(last) and last.name.start > bracket)
      meaning = Span { start: min(floor, bracket), end: if is_first { bracket } else { at } }
      if not brackets.is_empty() { unclosed.push(found.size) }
      found.push(Naming { style: :inline, name, lead, meaning, bracket: brackets.last() })
      at = end
    } else {
      if words[at].text is "(" | "[" { enclosures.push((at, floor)) }
      if words[at].text is ")" | "]"
          and enclosures.pop() is some((start, outer_floor))
          and nest.close(edit found, Span { start, end: at + 1 }) {
        floor = outer_floor
      }

      if words[at].text == "(" { brackets.push(at) }
      if words[at].text == ")" and brackets.pop() is some(bracket) {
        if found.last_where(naming => naming.style is not :stated or naming.name.start < bracket)
              is some(last)
            and last.name.start > bracket {
          floor = skip(words, at + 1, [",", ";", "and"])
        }

        while unclosed.last() is some(number) and found[number].name.start > bracket {
          found[number].close_brackets(words, Span { start: bracket, end: at + 1 })
          _ = unclosed.pop()
        }
      }

      at += 1
    }
  }

  found
}

// Settles where an inline term's meaning ends. `words` end with its sentence.
fn Naming.close_brackets(edit self, words: [Token], brackets: Span) {
  next = if is_at(words, brackets.end, [","]) { brackets.end + 1 } else { brackets.end }
  if after_phrase(words, next, sequels) is not none {
    @style = :embedded
    @meaning = Span { start: @meaning.start, end: words.size }
  } else if @meaning.end > brackets.start {
    @meaning = Span { start: @meaning.start, end: brackets.end }
  }
}

// Whether a term is stated at the start of its sentence, as in a list of definitions.
pub fn Naming.opens_sentence(self, words: [Token]) -> Bool {
  @style is :stated and words[@lead.start..@lead.end].all(word => word.is_one_of(term_leads))
}

// Whether a sentence's first naming would open it. To recognize an entry, use term_entries.
pub fn opens_with_tracked_term(draft: [Token], sentence: Span) -> Bool {
  words = draft[..sentence.end]
  last = min(skip(words, sentence.start, term_leads), sentence.end - 1)
  any at in sentence.start..=last {
    statement_at(words, Span { start: sentence.start, end: at }) is not none
  }
}

// Whether a sentence opens as an entry does, with a term that isn't tracked: “control” means votes,
// or “Dollars” and “$” mean money.
pub fn opens_with_untracked_term(sentence: [Token], may_lack_quotes: Bool) -> Bool {
  start = after_phrase(sentence, 0, ["the term", "the terms"]) else 0
  [first, second, ..] = sentence[start..] else return false
  if first.is_quote() {
    return not second.is_capitalized() or any at in start..sentence.size {
      is_defining_verb(sentence, at) or sentence[at].text == "mean"
    }
  }

  if not may_lack_quotes { return false }

  for at, word in sentence {
    if at > 0 and defines_unquoted(sentence, at) { return true }
    if not word.is_lowercase() or phrases.is_opener(word) { break }
  }

  false
}

fn skip(words: [Token], from: Size, unwanted: [Str]) -> Size {
  var at = from
  while is_at(words, at, unwanted) { at += 1 }
  at
}

// Returns a capitalized name in quotes, and the position after its closing quote.
fn quoted_at(words: [Token], at: Size) -> (Span, Size)? {
  closer = match (try words.get(at)).text {
    "“" | "\"" => ["”", "\""]
    "‘" | "'" => ["’", "'"]
    else => return none
  }

  first = try words.get(at + 1)
  is_opening = words[at].gap is not :joined or is_at(words, at - 1, ["(", "["])
  if not is_opening or not first.is_word or first.is_lowercase() { return none }

  var close = at + 2
  while not is_at(words, close, closer) or is_apostrophe(words, close) {
    if close >= words.size or words[close].is_one_of(["“", "‘"]) { return none }
    close += 1
  }

  var end = close
  if is_at(words, end - 1, [","])
      or (is_at(words, end - 1, ["."]) and not is_at(words, end - 3, ["."])) {
    end -= 1
  }

  if end - at > 4 and after_phrase(words, end - 3, ["( s )"]) is not none { end -= 3 }
  if words[at + 1..end].any(word => word.is_capitalized()) {
    (Span { start: at + 1, end }, close + 1)
  } else {
    none
  }
}

// Whether a mark is like that of "Manager's Fee" or "Partners' Committee".
fn is_apostrophe(words: [Token], at: Size) -> Bool {
  next = words.get(at + 1) else return false
  is_after_plural = words[at].is_one_of(["'", "’"]) and words[at - 1].text.ends_with("s")
  (next.is_word and next.gap is :joined)
    or (is_after_plural
      and next.is_capitalized()
      and after_phrase(words, at + 1, plain_verbs) is none)
}

// If terms are stated after `lead`, returns their names and where their meaning starts.
fn statement_at(words: [Token], lead: Span) -> (List<Span>, Size)? {
  is_first =
    lead.size() == 0 or words[lead.end].begins_line() or is_at(words, lead.end - 1, [",", ";", ":"])
  (name, after_name) = quoted_at(words, lead.end)
    else return if is_first { unquoted_statement(words, lead.end) } else { none }

  var names: List<Span> = [name], end = after_name
  while quoted_at(words, skip(words, end, [",", "and", "or", "the", "/"])) is some((other, after)) {
    names.push(other)
    end = after
  }

  verb = skip(words, end, [","])
  if after_phrase(words, verb, plain_verbs) is some(after) {
    return (names, skip(words, after, [",", ":"]))
  }

  if is_first and is_at(words, end, [":"]) { return (names, end + 1) }

  may_be_qualified = is_first or is_at(words, lead.end - 1, ["term", "and", "the", "a", "an"])
  is_stated = is_borrowing(words, verb)
    or after_phrase(words, skip(words, verb, ["shall"]), open_verbs) is not none
    or (may_be_qualified and is_qualified(words, verb))
  if is_stated { (names, verb) } else { none }
}

// Whether the words at `at` are like "has the meaning given in".
pub fn is_borrowing(words: [Token], at: Size) -> Bool {
  after_phrase(words, skip(words, at, ["shall"]), borrowing_verbs) is not none
}

// Whether the words at `at` are like those after the term in: “Affiliate” of a Person means.
fn is_qualified(words: [Token], at: Size) -> Bool {
  if not is_at(words, at, ["(", "as", "at", "for", "in", "of", "on", "solely", "when", "with"]) {
    return false
  }

  var depth = 0
  for position in at..words.size {
    if words[position].text == "(" { depth += 1 }
    if words[position].text == ")" { depth -= 1 }
    if depth < 0 or (depth == 0 and words[position].is_one_of([";", "“", "\"", "‘"])) {
      return false
    }

    if is_defining_verb(words, position) { return true }
  }

  false
}

// "Means" is also a noun, as in "by electronic means".
fn is_defining_verb(words: [Token], at: Size) -> Bool {
  is_noun =
    is_at(words, at - 1, ["any", "by", "electronic", "other"]) or is_at(words, at + 1, ["of"])
  is_borrowing(words, at)
    or (after_phrase(words, at, ["means", "shall mean"]) is not none and not is_noun)
}

// With no quotes to show that there's a term, it's also a noun in "Reasonable means are used". A
// capital is no verb's, as in "Start Date means May 1".
fn defines_unquoted(words: [Token], at: Size) -> Bool {
  is_subject = is_at(words, at, ["means"])
    and is_at(words, at + 1, verbs_after_noun)
    and words[at + 1].is_lowercase()
  is_defining_verb(words, at) and not is_subject
}

// A term that was in bold has no quotes once the draft is plain text: Business Day means a weekday.
fn unquoted_statement(words: [Token], at: Size) -> (List<Span>, Size)? {
  if not words[at].is_capitalized()
      or words[at].is_one_of(["a", "it", "such", "that", "the", "this", "which"]) {
    return none
  }

  var end = at + 1
  while words.get(end) is some(word)
      and headings.suits_title(word)
      and (word.is_word or word.is_hyphen() or word.is_one_of(["'", "’", "&"])) {
    end += 1
  }

  if words[end - 1].is_lowercase() or not defines_unquoted(words, end) { return none }

  (
    [Span { start: at, end }],
    skip(words, after_phrase(words, end, plain_verbs) else end, [",", ":"]),
  )
}

// Whether the quotes from `at` to `end` name what came before them.
fn is_inline(words: [Token], at: Size, end: Size, brackets: [Size]) -> Bool {
  before = if is_at(words, at - 1, ["a", "an", "the", "this"]) { at - 2 } else { at - 1 }
  if is_at(words, before, ["as"])
      and is_at(words, before - 1, ["to", "herein", "known", "collectively"]) {
    return true
  }

  is_introduced = before < at - 1 or is_at(words, before, [
    "(", ",", "and", "or", "called", "collectively", "each", "hereinafter", "together",
  ])
  is_closed = is_at(words, end, [")", ",", ";", "and", "or"]) or is_at(words, end - 2, [","])
  not brackets.is_empty() and is_introduced and is_closed
}
