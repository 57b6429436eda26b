// The words that a rename writes in each place.
import unicode
import ./analysis { Analysis }
import ./forms
import ./rewrite { Replacement }
import ./span { Span }
import ./target { Place, Target }
import ./tokens { Token }

// What counsel has given. `is_plural` is the number of `name`, and `other` is in the other number.
// Whatever isn't needed is empty.
pub data Answers { name: Text = "", is_plural: Bool = false, other: Text = "", article: Text = "" }

// If the draft has no singular, a plural stands in for it, as in "a Partners meeting".
pub fn Answers.singular(self) -> Str {
  if @is_plural and not @other.is_empty() { @other } else { @name }
}

pub fn needs_article(target: Target, answers: Answers, terms: Analysis) -> Bool {
  changing(target, answers, terms).any(place => place.article is not none)
}

// They're in the draft's order.
pub fn replacements(target: Target, answers: Answers, terms: Analysis) -> List<Replacement> {
  var found = List<Replacement>()
  for place in changing(target, answers, terms) {
    if place.article is some(span) {
      text = article_like(span.of(terms.text), answers.article, place)
      if text != span.of(terms.text) { found.push(Replacement { span, text }) }
    }

    found.push(name_in(place, answers))
  }

  found
}

fn changing(target: Target, answers: Answers, terms: Analysis) -> List<Place> {
  words = tokens.split(terms.text)
  keys = forms.all(forms.name_key(answers.name))
  size = tokens.split(answers.name).size
  target.places.filter(
    place => name_in(place, answers).text != place.span.of(terms.text)
      and not is_inside_name(place, keys, size, words, terms)
  )
}

// Whether a place is like the "Fee" of "Management Fee", when that's the new name. The name has
// `size` tokens, and its forms are the `keys`.
fn is_inside_name(place: Place, keys: [Text], size: Size, words: [Token], terms: Analysis) -> Bool {
  own = tokens.positions_in(words, place.span)
  clause = terms.clauses[terms.clause_at(place.span.start)].tokens
  if size <= own.size() { return false }

  for start in max(own.end - size, clause.start)..=min(own.start, clause.end - size) {
    around = words[start..start + size]
    extent = tokens.extent(around)
    if keys.has(forms.key(around)) and terms.uses_in(extent).all(use => extent.covers(use.span)) {
      return true
    }
  }

  false
}

fn name_in(place: Place, answers: Answers) -> Replacement {
  form = if place.is_plural == answers.is_plural { answers.name } else { answers.other }
  keeps_stop = place.ends_sentence and not form.ends_with(".")
  Replacement {
    span: Span { start: place.span.start, end: place.span.end - if keeps_stop { 1 } else { 0 } },
    text: if place.is_in_capitals { unicode.upper(form) } else { form },
  }
}

fn article_like(written: Str, chosen: Str, place: Place) -> Text {
  if written == "AN" or (written == "A" and place.is_in_capitals) { return chosen.upper_ascii() }
  "{written[..1]}{chosen[1..]}"
}
