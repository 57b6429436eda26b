// What's to be renamed: each place where it's written, and the form that it has there.
import unicode
import ./analysis { Analysis, Use }
import ./clauses { Clause }
import ./forms
import ./missing { Missing }
import ./phrases
import ./plurals
import ./sentence_starts
import ./span { Span }
import ./tokens { Token, follows_period, is_at }

// `article` is the "a" or "an" before it. It ends a sentence if it has that sentence's full stop,
// as "U.S." may.
pub data Place {
  span: Span,
  is_plural: Bool,
  is_in_capitals: Bool,
  article: Span?,
  ends_sentence: Bool,
}

// The `definitions` are renamed together, and a missing phrase has none. The places are in the
// draft's order.
pub data Target {
  title: Text,
  name: Text,
  is_plural: Bool,
  definitions: List<Size>,
  places: List<Place>,
}

pub fn Target.is_missing(self) -> Bool { @definitions.is_empty() }

// The problems list a phrase in capitals apart, but it's the same phrase.
pub fn of_missing(found: Missing, terms: Analysis) -> Target {
  (name, keys) = (found.phrase.name, forms.all(found.phrase.key))
  spans = terms.missing.filter(each => keys.has(each.phrase.key)).flat_map(each => copy each.spans)
  (is_plural, places) = places_at(spans, name, tokens.split(terms.text), terms)
  Target { title: name, name, is_plural, definitions: [], places }
}

pub fn of_definition(number: Size, terms: Analysis) -> Target {
  definitions = sharing_meaning(number, terms)
  words = tokens.split(terms.text)
  mentions =
    terms.uses + terms.repeats + terms.self_names.filter(each => is_whole_name(each, words, terms))
  spans = definitions.map(each => terms.definitions[each].name_span)
    + mentions.filter(each => definitions.has(each.definition)).map(each => each.span)
  name = terms.definitions[number].name
  (is_plural, places) = places_at(spans, name, words, terms)
  Target { title: terms.title(number), name, is_plural, definitions, places }
}

// A definition, and all that borrow from it or lend to it, directly or not.
fn sharing_meaning(number: Size, terms: Analysis) -> List<Size> {
  var found: List<Size> = [number], next = 0
  while found.get(next) is some(member) {
    for other, definition in terms.definitions {
      if definition.lender == member or terms.definitions[member].lender == other {
        found.push_unique(other)
      }
    }

    next += 1
  }

  found
}

// Whether a self-name is like "this Agreement". It may instead be part of what the thing is really
// called, as in "this Agreement of Merger" or Acme Fund (the “Fund”).
fn is_whole_name(mention: Use, words: [Token], terms: Analysis) -> Bool {
  own = tokens.positions_in(words, mention.span)
  rest = words[own.end..terms.clauses[mention.clause].tokens.end]
  goes_on = phrases.capitalized(rest).first() is some(run)
    and (run.start == 0
      or (run.start == 1
        and rest[0].is_one_of(["of", "and"])
        and terms.term_at(rest[1].start) is none))
  is_at(words, own.start - 1, ["this"]) and not goes_on
}

// Also returns whether `name` is a plural, which is surest if the draft has both numbers.
fn places_at(spans: [Span], name: Str, words: [Token], terms: Analysis) -> (Bool, List<Place>) {
  own = forms.name_key(name)
  inflections = forms.inflections(own)
  other =
    spans.filter_map(span => other_number(forms.name_key(span.of(terms.text)), inflections)).first()
  is_plural = if other is some(key) {
    forms.is_plural_of(own, key)
  } else {
    plurals.looks_plural(name)
  }

  var places = List<Place>()
  for span in spans.sorted_by(each => each.start) {
    (at, clause) = (tokens.positions_in(words, span), terms.clauses[terms.clause_at(span.start)])
    key = forms.key(at.of(words))
    article = article_before(at.start, words, clause)
    is_taken = article is some(word) and places.last()?.span.overlaps(word) == true
    places.push(Place {
      span,
      is_plural: is_plural == (other_number(key, inflections) is none),
      is_in_capitals: key == unicode.upper(key) and not inflections.has(key),
      article: if is_taken { none } else { article },
      ends_sentence: key.ends_with(".")
        and (at.end == clause.tokens.end or follows_period(words, at.end)),
    })
  }

  (is_plural, places)
}

// Which of a term's inflections a key is, with or without capitals, unless it's the term's own.
fn other_number(key: Str, inflections: [Text]) -> Text? {
  at = try inflections.find_where(form => form == key or unicode.upper(form) == key)
  if at > 0 { inflections[at] } else { none }
}

fn article_before(name: Size, words: [Token], clause: Clause) -> Span? {
  is_quoted = words[name].gap is :joined and words.get(name - 1)?.is_quote() == true
  at = name - if is_quoted { 2 } else { 1 }
  if at < clause.tokens.start or not words[at].is_one_of(["a", "an"]) { return none }

  word = words[at]
  is_suffix = word.gap is :joined and (words[at - 1].is_hyphen() or words[at - 1].text == ".")
  is_label =
    is_suffix or (word.text == "A" and not sentence_starts.may_be_article(words, at, clause))
  if is_label { none } else { Span { start: word.start, end: word.end() } }
}
