// Recognizes the ways that a sentence gives a term its meaning.
part brackets, inline_names, nesting

import ./forms
import ./headings
import ./markers
import ./phrases
import ./span { TokenSpan }
import ./tokens { Token, after_phrase, is_at }

// A term that's stated comes before its meaning: “Fund” means Acme LP. One that's inline comes
// after it: Acme LP (the “Fund”). One that's embedded has its meaning on both sides: a fee (the
// “Fee”) equal to 2%.
pub type Style = stated | inline | embedded

// `lead` is what comes before the term in its sentence. A stated term's meaning is taken here to
// end with the sentence or its brackets, or at the next term that's stated beside it. If it's in
// brackets or inside another, its `aside` has all that it adds to the sentence. `bracket` opens the
// brackets that an inline term is in.
pub data Naming {
  style: Style,
  name: TokenSpan,
  lead: TokenSpan,
  meaning: TokenSpan,
  aside: TokenSpan? = none,
  bracket: Size? = none,
}

const plain_verbs: [Str; 4] = ["means", "mean", "shall mean", "is defined as"]

// These stay in the meaning, which would be misread without them.
const borrowing_verbs: [Str; 5] = [
  "has the meaning",
  "has the same meaning",
  "have the meanings",
  "have the meaning",
  "is defined in",
]

const term_leads: [Str; 2] = ["the", "term"]

const open_verbs: [Str; 3] = ["includes", "include", "refers to"]

const verbs_after_noun: [Str; 9] = [
  "is", "are", "was", "were", "shall", "will", "may", "must", "include",
]

// Reads one sentence, which begins at `start` and ends with the `words`. An inline term's meaning
// goes back no further than the `floor`, which is after the term before it. The `statements` are
// those whose meanings haven't ended yet, from the outermost. `brackets` has all that have opened.
type Reader {
  words: [Token],
  start: Size,
  floor: Size,
  found: List<Naming> = [],
  statements: List<Statement> = [],
  brackets: List<Bracket> = [],
  innermost: Innermost = Innermost {},
}

pub fn namings(draft: [Token], sentence: TokenSpan) -> List<Naming> {
  var reader = Reader { words: draft[..sentence.end], start: sentence.start, floor: sentence.start }
  var at = sentence.start
  while at < sentence.end {
    at = reader.read_statement(at) else reader.read_inline_name(at) else reader.read_token(at)
  }

  take reader.found
}

// Whether a term is stated at the start of its sentence, as in a list of definitions.
pub fn Naming.opens_sentence(self, words: [Token]) -> Bool {
  @style is :stated and @lead.of(words).all(word => word.is_one_of(term_leads))
}

// Whether a sentence's first naming would open it. To recognize an entry, use term_entries.
pub fn opens_with_tracked_term(draft: [Token], sentence: TokenSpan) -> Bool {
  words = draft[..sentence.end]
  last = min(skip(words, sentence.start, term_leads), sentence.end - 1)
  any at in sentence.start..=last {
    statement_at(words, TokenSpan { start: sentence.start, end: at }) is not none
  }
}

// Whether a sentence opens as an entry does, with a term that isn't tracked: “control” means votes,
// or “Dollars” and “$” mean money.
pub fn opens_with_untracked_term(sentence: [Token], may_lack_quotes: Bool) -> Bool {
  start = after_phrase(sentence, 0, ["the term", "the terms"]) else 0
  [first, second, ..] = sentence[start..] else return false
  if first.is_quote() {
    return not second.is_capitalized() or any at in start..sentence.size {
      is_defining_verb(sentence, at) or sentence[at].text == "mean"
    }
  }

  if not may_lack_quotes { return false }

  for at, word in sentence {
    if at > 0 and defines_unquoted(sentence, at) { return true }
    if not word.is_lowercase() or phrases.is_opener(word) { break }
  }

  false
}

fn skip(words: [Token], from: Size, unwanted: [Str]) -> Size {
  var at = from
  while is_at(words, at, unwanted) { at += 1 }
  at
}

// Returns a capitalized name in quotes, and the position after its closing quote.
fn quoted_at(words: [Token], at: Size) -> (TokenSpan, Size)? {
  open = try words.get(at)
  if open.is_word { return none }

  closer = match open.text {
    "“" | "\"" => ["”", "\""]
    "‘" | "'" => ["’", "'"]
    else => return none
  }

  first = try words.get(at + 1)
  is_opening = open.gap is not :joined or is_at(words, at - 1, ["(", "["])
  if not is_opening or not first.is_word or first.is_lowercase() { return none }

  var close = at + 2
  while not is_at(words, close, closer) or is_apostrophe(words, close) {
    if close >= words.size or words[close].is_one_of(["“", "‘"]) { return none }
    close += 1
  }

  var end = close
  if is_at(words, end - 1, [","])
      or (is_at(words, end - 1, ["."]) and not is_at(words, end - 3, ["."])) {
    end -= 1
  }

  if end - at > 4 and after_phrase(words, end - 3, ["( s )"]) is not none { end -= 3 }
  if words[at + 1..end].any(word => word.is_capitalized()) {
    (TokenSpan { start: at + 1, end }, close + 1)
  } else {
    none
  }
}

// Whether a mark is like that of "Manager's Fee" or "Partners' Committee".
fn is_apostrophe(words: [Token], at: Size) -> Bool {
  next = words.get(at + 1) else return false
  is_after_plural = words[at].is_one_of(["'", "’"]) and words[at - 1].text.ends_with("s")
  (next.is_word and next.gap is :joined)
    or (is_after_plural
      and next.is_capitalized()
      and after_phrase(words, at + 1, plain_verbs) is none)
}

// If terms are stated after `lead`, returns their names and where their meaning starts.
fn statement_at(words: [Token], lead: TokenSpan) -> (List<TokenSpan>, Size)? {
  is_first =
    lead.size() == 0 or words[lead.end].begins_line() or is_at(words, lead.end - 1, [",", ";", ":"])
  (name, after_name) = quoted_at(words, lead.end)
    else return if is_first { unquoted_statement(words, lead.end) } else { none }

  var names: List<TokenSpan> = [name], end = after_name
  while quoted_at(words, skip(words, end, [",", "and", "or", "the", "/"])) is some((other, after)) {
    names.push(other)
    end = after
  }

  verb = skip(words, end, [","])
  if after_phrase(words, verb, plain_verbs) is some(after) {
    return (names, skip(words, after, [",", ":"]))
  }

  if is_first and is_at(words, end, [":"]) { return (names, end + 1) }

  may_be_qualified = is_first or is_at(words, lead.end - 1, ["term", "and", "the", "a", "an"])
  is_stated = is_borrowing(words, verb)
    or after_phrase(words, skip(words, verb, ["shall"]), open_verbs) is not none
    or (may_be_qualified and is_qualified(words, verb))
  if is_stated { (names, verb) } else { none }
}

// Whether the words at `at` are like "has the meaning given in".
pub fn is_borrowing(words: [Token], at: Size) -> Bool {
  after_phrase(words, skip(words, at, ["shall"]), borrowing_verbs) is not none
}

// Whether the words at `at` are like those after the term in: “Affiliate” of a Person means.
fn is_qualified(words: [Token], at: Size) -> Bool {
  if not is_at(words, at, ["(", "as", "at", "for", "in", "of", "on", "solely", "when", "with"]) {
    return false
  }

  var depth = 0
  for position in at..words.size {
    if words[position].text == "(" { depth += 1 }
    if words[position].text == ")" { depth -= 1 }
    if depth < 0 or (depth == 0 and words[position].is_one_of([";", "“", "\"", "‘"])) {
      return false
    }

    if is_defining_verb(words, position) { return true }
  }

  false
}

// "Means" is also a noun, as in "by electronic means".
fn is_defining_verb(words: [Token], at: Size) -> Bool {
  is_noun =
    is_at(words, at - 1, ["any", "by", "electronic", "other"]) or is_at(words, at + 1, ["of"])
  is_borrowing(words, at)
    or (after_phrase(words, at, ["means", "shall mean"]) is not none and not is_noun)
}

// With no quotes to show that there's a term, it's also a noun in "Reasonable means are used". A
// capital is no verb's, as in "Start Date means May 1".
fn defines_unquoted(words: [Token], at: Size) -> Bool {
  is_subject = is_at(words, at, ["means"])
    and is_at(words, at + 1, verbs_after_noun)
    and words[at + 1].is_lowercase()
  is_defining_verb(words, at) and not is_subject
}

// A term that was in bold has no quotes once the draft is plain text: Business Day means a weekday.
fn unquoted_statement(words: [Token], at: Size) -> (List<TokenSpan>, Size)? {
  if not words[at].is_capitalized()
      or words[at].is_one_of(["a", "it", "such", "that", "the", "this", "which"]) {
    return none
  }

  var end = at + 1
  while words.get(end) is some(word)
      and headings.suits_title(word)
      and (word.is_word or word.is_hyphen() or word.is_one_of(["'", "’", "&"])) {
    end += 1
  }

  if words[end - 1].is_lowercase() or not defines_unquoted(words, end) { return none }

  (
    [TokenSpan { start: at, end }],
    skip(words, after_phrase(words, end, plain_verbs) else end, [",", ":"]),
  )
}
