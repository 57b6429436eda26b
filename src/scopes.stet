// Reads the phrases that limit a definition, such as "for purposes of this Section".
import ./headings
import ./outline { Outline, Section }
import ./span { Span }
import ./tokens { Token, after_phrase, is_at }

// A scope is unknown if its words don't point to one section of the draft.
pub type Scope = general | limited(label: Text, span: Span) | unknown(Text)

// Where a phrase is written. `paragraph` is its clause, with any list that completes that.
pub data Setting { outline: read Outline, paragraph: Span, label: Str }

const purposes: [Str; 4] = [
  "for purposes of",
  "for the purposes of",
  "for purpose of",
  "for the purpose of",
]

const places: [Str; 6] = [
  "as used in", "when used in", "where used in", "wherever used in", "in", "within",
]

// The part of the draft where it holds, or none if that's all of it.
pub fn Scope.limit(self) -> Span? {
  match self {
    :general => none
    :limited(_, span) => span
    :unknown(_) => Span { start: 0, end: 0 }
  }
}

// Finds the last phrase that stands by itself among these words. So "except in Section 5" and "as
// provided in Section 5" aren't limits.
pub fn among(words: [Token], setting: Setting) -> Scope? {
  for at in reverse 0..words.size {
    stands_alone = at == 0 or is_at(words, at - 1, [",", "(", ";", ":", "and", "but"])
    if stands_alone and at_start(words[at..], setting) is some(scope) { return scope }
  }

  none
}

pub fn at_start(words: [Token], setting: Setting) -> Scope? {
  start = if is_at(words, 0, ["only", "solely"]) { 1 } else { 0 }
  reference = after_phrase(words, start, purposes) else try after_phrase(words, start, places)
  resolve(words[reference..], setting)
}

// A meaning may mention any section, so only "for purposes of this Section" at its end limits it.
pub fn at_end(meaning: [Token], setting: Setting) -> Scope? {
  for at in max(meaning.size - 10, 0)..meaning.size {
    reference = after_phrase(meaning, at, purposes) else continue
    is_exception = is_at(meaning, at - 1, ["except", "not", "save", "than"])
    is_last = meaning[reference..].size >= 2
      and meaning[reference + 2..].all(word => not word.is_lowercase() or word.text == "only")
    if is_at(meaning, reference, ["this"]) and is_last and not is_exception {
      return resolve(meaning[reference..], setting)
    }
  }

  none
}

fn resolve(reference: [Token], setting: Setting) -> Scope? {
  is_this = is_at(reference, 0, ["this"])
  named = reference[if is_this { 1 } else { 0 }..]
  if is_at(named, 0, ["agreement", "deed"]) { return :general }
  if is_at(named, 0, ["sections", "clauses", "articles"]) or names_another(named) {
    if named.any(word => word.text == "Code" or word.text == "Act") { return none }
    return :unknown(tokens.spelling(several_sections(named)))
  }

  if headings.named_number(named, 0) is some(number) {
    // "Section 704 of the Code" says when a term is used, and not where.
    of = named.find_where(word => word.is_word and word.text.size > 1 and word.is_lowercase())
      else named.size
    has_owner = is_at(named, of, ["of"]) and not named[..of].any(word => word.text == ",")
    owner = if has_owner { resolve(named[of + 1..], setting) } else { :general }
    from = (try owner).limit()?.start else setting.paragraph.start
    return within(setting.outline.referred_to(number, from), number.title)
  }

  if not is_this { return none }
  if is_at(named, 0, ["definition", "paragraph", "sentence"]) {
    return :limited("one paragraph of {setting.label}", setting.paragraph)
  }

  unit = try named.first()
  rank = try headings.rank_named(unit)
  section: Section? = if unit.is_one_of(["subsection"]) {
    setting.outline.around(setting.paragraph.start).last()
  } else {
    setting.outline.enclosing(rank, setting.paragraph.start)
  }

  within(section, "this {unit.text}")
}

// Whether a reference goes on to a second section, as "Section 4 and Section 5" does.
fn names_another(named: [Token]) -> Bool {
  headings.named_number(named, 0) is not none
    and is_at(named, 2, ["and", "or", "through", "to", ","])
    and (headings.named_number(named, 3) is not none
      or (named.get(3) is some(next) and next.is_number()))
}

// The words of a reference to several sections.
fn several_sections(named: [Token]) -> [Token] {
  end = named.find_where(
    word => word.is_quote()
      or (word.is_lowercase()
        and not word.is_one_of(["and", "or", "through", "to", "sections", "clauses", "clause"]))
  ) else named.size
  if is_at(named, end - 1, [","]) { named[..end - 1] } else { named[..end] }
}

fn within(section: Section?, written: Str) -> Scope {
  if section is some(found) { :limited(found.label, found.span) } else { :unknown(written) }
}
