// Finds the capitalized phrases that look like terms, but have no definition.
import unicode
import ./forms
import ./phrases
import ./sentence_starts
import ./span { Span, TokenSpan }
import ./tokens { Token }

pub data Phrase { name: Text, key: Text, span: Span, clause: Size }

// Any word has a capital at the start of a sentence, so a phrase there is in doubt. `rest` is such
// a phrase without its first word, if that's undefined too.
pub data Sighting { phrase: Phrase, is_in_doubt: Bool, rest: Phrase? }

// `phrase` is where it first appears, and `spans` has everywhere that it does.
pub data Missing { phrase: Phrase, spans: List<Span> }

// `is_known` marks the words that are part of a defined term or a proper name.
pub fn sightings(sentence: [Token], is_known: [Bool], clause: Size) -> List<Sighting> {
  // Capitals tell nothing where every word has them.
  if not sentence.any(word => word.is_lowercase()) { return [] }

  formal = phrases.formal(sentence)
  joined_by_of(sentence, is_known).filter_map(whole => {
    run = try after_formal_words(sentence, whole, formal)
    phrase = try undefined(sentence, is_known, run, clause)
    is_first = sentence_starts.is_plainly_first(sentence, run.start)
    is_in_doubt = is_first and not is_known[run.start] and has_small_letters(sentence[run.start])
    has_rest = is_in_doubt and run.size() > 1 and sentence[run.start + 1].is_capitalized()
    rest = if has_rest {
      undefined(sentence, is_known, TokenSpan { start: run.start + 1, end: run.end }, clause)
    } else {
      none
    }

    Sighting { phrase, is_in_doubt, rest }
  })
}

// "Event of Default" is one phrase, but "Notice of Fees" is two if "Fee" is a term.
fn joined_by_of(sentence: [Token], is_known: [Bool]) -> List<TokenSpan> {
  var runs = List<TokenSpan>()
  for run in phrases.capitalized(sentence) {
    of = run.start - 1
    if edit runs.last() is some(last)
        and last.end == of
        and sentence[of].text == "of"
        and (is_known[of] or not (is_known[of - 1] or is_known[of + 1])) {
      last = TokenSpan { start: last.start, end: run.end }
    } else {
      runs.push(run)
    }
  }

  runs
}

// Formal words may run into a term, as in "FOR VALUE RECEIVED Borrower promises".
fn after_formal_words(sentence: [Token], run: TokenSpan, formal: [TokenSpan]) -> TokenSpan? {
  phrase = formal.last_where(each => each.overlaps(run)) else return run
  if phrase.end >= run.end or is_title(run.of(sentence)) { return none }

  rest = try phrases.capitalized(sentence[phrase.end..run.end]).first()
  TokenSpan { start: phrase.end + rest.start, end: run.end }
}

fn is_title(words: [Token]) -> Bool {
  words.count(word => word.text.size > 1) > 2 and not words.any(has_small_letters)
}

fn undefined(sentence: [Token], is_known: [Bool], run: TokenSpan, clause: Size) -> Phrase? {
  words = run.of(sentence)
  is_label = words is [only]
    and (only.text.size == 1 or only.text.bytes.all(byte => byte is 'I' | 'V' | 'X'))

  // "The" adds nothing to a term or a name.
  is_covered = every at in run.start..run.end {
    is_known[at] or not sentence[at].is_word or (at == run.start and sentence[at].text == "The")
  }

  if is_label or phrases.is_reference(words) or is_title(words) or is_covered { return none }

  Phrase { name: tokens.spelling(words), key: forms.key(words), span: tokens.extent(words), clause }
}

fn has_small_letters(word: Token) -> Bool { word.text.chars.any(char => unicode.is_lower(char)) }

spec fn is_listed(phrase: Phrase, names: Set<Text>, found: [Missing]) -> Bool {
  names.has(phrase.key) or any each in found { each.spans.has(phrase.span) }
}

// A sighting is only let go if it's a name, or if it opens a sentence, has no undefined rest, and
// was never sighted beyond doubt. Otherwise it's listed, whole or without its first word.
pub spec fn are_all_listed(all: [Sighting], names: Set<Text>, found: [Missing]) -> Bool {
  every sighting in all { is_dealt_with(sighting, all, names, found) }
}

spec fn is_dealt_with(
  sighting: Sighting,
  all: [Sighting],
  names: Set<Text>,
  found: [Missing],
) -> Bool {
  if any other in all {
    not other.is_in_doubt and other.phrase.key == sighting.phrase.key
  } {
    is_listed(sighting.phrase, names, found)
  } else if sighting.rest is some(rest) {
    is_listed(sighting.phrase, names, found) or is_listed(rest, names, found)
  } else {
    true
  }
}

// Settles the doubts by how each phrase is written elsewhere, and groups singulars with plurals.
// `names` has the keys of the phrases to leave out.
pub fn gather(all: [Sighting], names: Set<Text>) -> List<Missing> {
  claim are_all_listed(all, names, result)

  var certain = copy names
  for done, sighting in all {
    invariant every earlier in all[..done] {
      earlier.is_in_doubt or certain.has(earlier.phrase.key)
    }

    if not sighting.is_in_doubt and not certain.has(sighting.phrase.key) {
      certain.extend(forms.inflections(sighting.phrase.key))
    }
  }

  var found = List<Missing>(), positions = Map<Text, Size>()
  for done, sighting in all {
    invariant every earlier in all[..done] {
      if settle(earlier, certain) is some(settled) { is_listed(settled, names, found) }
    }

    phrase = settle(sighting, certain) else continue
    if names.has(phrase.key) { continue }

    if positions.get(phrase.key) is some(position) {
      found[position].spans.push(phrase.span)
    } else {
      for key in forms.inflections(phrase.key) { _ = positions.get_or_insert(key, found.size) }
      found.push(Missing { phrase, spans: [phrase.span] })
    }
  }

  found
}

fn settle(sighting: Sighting, certain: Set<Text>) -> Phrase? {
  if certain.has(sighting.phrase.key) { return sighting.phrase }

  rest = try sighting.rest
  if certain.has(rest.key) { rest } else { sighting.phrase }
}
