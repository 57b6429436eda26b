// Reads the phrases that limit a definition, such as "for purposes of this Section".
import ./announcements
import ./headings { Number }
import ./items { Item }
import ./markers
import ./outline { Outline, Section }
import ./span { Span }
import ./tokens { Token, after_phrase, is_at }

// A scope is unknown if its words don't point to one section or item of the draft.
pub type Scope = general | limited(label: Text, span: Span) | unknown(Text)

// Where a phrase is written. `paragraph` is its clause, with any list that completes that.
// `definition` is the same, with any other paragraphs of the entry that it's in.
pub data Setting { outline: read Outline, paragraph: Span, definition: Span, label: Str }

// A reference to a section or an item. `path` has any markers, and `end` is the position after
// them.
data Citation { number: Number?, path: Text, end: Size }

const joiners: [Str; 5] = ["and", "or", "through", "to", ","]

const purposes: [Str; 5] = [
  "for purposes of",
  "for all purposes of",
  "for the purposes of",
  "for purpose of",
  "for the purpose of",
]

const places: [Str; 6] = [
  "as used in", "when used in", "where used in", "wherever used in", "in", "within",
]

// The part of the draft where it holds, or none if that's all of it.
pub fn Scope.limit(self) -> Span? {
  match self {
    :general => none
    :limited(_, span) => span
    :unknown(_) => Span { start: 0, end: 0 }
  }
}

// Finds the last phrase that stands by itself among these words. So "except in Section 5" and "as
// provided in Section 5" aren't limits.
pub fn among(words: [Token], setting: Setting) -> Scope? {
  for at in reverse 0..words.size {
    if not (at == 0 or is_at(words, at - 1, [",", "("]) or begins_statement(words, at)) { continue }

    (_, start) = markers.path_at(words, at)
    if at > 0 and is_one_of_several_places(words, at, start) { continue }
    if at_start(words[start..], setting) is some(scope) { return scope }
  }

  none
}

// The limit that a lead-in gives to its list. In one that speaks of "the following terms", it
// needn't stand by itself.
pub fn of_lead_in(words: [Token], setting: Setting) -> Scope? {
  early = among(words, setting)
  if early?.limit() is not none or not announcements.names_following_terms(words) { return early }

  for at in 1..words.size {
    if begins_late_limit(words, at) and at_start(words[at..], setting) is some(scope) {
      return if scope is :limited(_, _) and adds_a_place(words[at..]) { early } else { scope }
    }
  }

  early
}

// Whether a lead-in has a limit to less than the whole draft.
pub fn is_narrow(words: [Token]) -> Bool { without_outline(words)?.limit() is not none }

// A lead-in's limit, before the draft's sections are known. It only shows whether there is one, and
// whether that's general.
pub fn without_outline(words: [Token]) -> Scope? {
  (outline, nowhere) = (Outline([], [], 0), Span { start: 0, end: 0 })
  of_lead_in(words, Setting { outline, paragraph: nowhere, definition: nowhere, label: "" })
}

// A bare "in" has to come straight after "apply".
fn begins_late_limit(words: [Token], at: Size) -> Bool {
  before = if is_at(words, at - 1, ["only", "solely"]) { at - 2 } else { at - 1 }
  applies = is_at(words, before, ["apply", "applies"])
  is_exception =
    is_at(words, if applies { before - 1 } else { before }, ["except", "not", "save", "than"])
  not is_exception
    and not words[at].is_one_of(["only", "solely"])
    and (applies or not words[at].is_one_of(["in", "within"]))
}

// Whether a limit goes on like "and throughout this Agreement".
fn adds_a_place(words: [Token]) -> Bool {
  at = words.find_where(word => word.is_one_of(["and", "or"])) else return false
  is_at(words, at + 1, ["elsewhere", "for", "in", "this", "throughout"])
    or citation_at(words, at + 1) is not none
}

// Whether something new is said from here, as after "; provided that" or a caption's line.
fn begins_statement(words: [Token], at: Size) -> Bool {
  before = if is_at(words, at - 1, [","]) { at - 2 } else { at - 1 }
  is_proviso = is_at(words, before, ["that"])
    and is_at(words, before - 1, ["provided", "further", "except", "save", ","])
  is_proviso
    or is_at(words, before, [";", ":", "and", "but"])
    or (is_at(words, before, ["where"]) and is_at(words, at, ["for"]))
    or (words[at].begins_line() and words[at].text is "As" | "For" | "In" | "Only" | "Solely")
}

// "The sums in clause (a) and in clause (b)" says where things are, and so do "the sums (a) here
// and (b) in Section 5" and "those named here and in Schedule 1". `start` is the position after any
// markers at `at`.
fn is_one_of_several_places(words: [Token], at: Size, start: Size) -> Bool {
  if not is_at(words, start, ["in", "within"]) { return false }

  follows_and = is_at(words, at - 1, ["and"])
  cited = citation_at(words, start + 1)
  if cited is some(place) and (start > at or (place.number is none and follows_and)) { return true }

  (follows_and or cited is not none) and not leads_to_term(words[start + 1..])
}

// Whether only a reference comes before the next term, or before the list of them.
fn leads_to_term(words: [Token]) -> Bool {
  end = words.find_where(word => word.is_quote() or word.is_one_of(["following", "unless"]))
    else words.size
  not is_at(words, end - 1, ["and"]) and every at in 0..end {
    is_in_suffix(words, at)
      or words[at].is_capitalized()
      or headings.is_numeric(words, at)
      or words[at].is_one_of(joiners)
      or words[at].is_one_of([
        ":", "—", "–", "§", "-", "of", "only", "term", "terms", "the", "this",
      ])
      or words[at].is_one_of(["agreement", "deed", "definition", "sentence"])
      or headings.rank_named(words[at]) is not none
      or markers.after_unit(words, at) is not none
      or markers.is_plural_unit(words[at])
  }
}

pub fn at_start(words: [Token], setting: Setting) -> Scope? {
  start = if is_at(words, 0, ["only", "solely"]) { 1 } else { 0 }
  reference = after_phrase(words, start, purposes) else try after_phrase(words, start, places)
  resolve(words[reference..], setting)
}

// A meaning may mention any section, so only "for purposes of this Section" at its end limits it.
pub fn at_end(meaning: [Token], setting: Setting) -> Scope? {
  // An item may end with "; and", and the suffixes of a reference aren't words.
  goes_on = is_at(meaning, meaning.size - 1, ["and", "or"])
  var last = List<Size>()
  for at in reverse 0..meaning.size - if goes_on { 1 } else { 0 } {
    if last.size == 10 { break }
    if not is_in_suffix(meaning, at) { last.insert(0, at) }
  }

  for at in last {
    reference = after_phrase(meaning, at, purposes) else continue
    is_exception = is_at(meaning, at - 1, ["except", "not", "save", "than"])
    tail = last.filter(later => later >= reference + 2).map(later => meaning[later])

    // After "; provided that", it leads into the next definition.
    start = if is_at(meaning, at - 1, ["only", "solely"]) { at - 1 } else { at }
    if begins_statement(meaning, start) { continue }

    is_last = meaning[reference..].size >= 2
      and tail.all(word => not word.is_lowercase() or word.text == "only")
    if is_at(meaning, reference, ["this"]) and is_last and not is_exception {
      return resolve(meaning[reference..], setting)
    }
  }

  none
}

// Whether a token is in the "(b)" of "Section 5.4(b)", or in the "-1" of "Exhibit A-1".
fn is_in_suffix(words: [Token], at: Size) -> Bool {
  (any back in 0..markers.size { markers.at(words, at - back) is not none })
    or any back in 0..2 { headings.hyphenated_part(words, at - back) is not none }
}

// Reads "Section 5.4", "Section 5.4(b)" or "clause (b)".
fn citation_at(words: [Token], at: Size) -> Citation? {
  named = headings.named_number(words, at)
  (path, end) = markers.path_at(words, named?.1 else try markers.after_unit(words, at))
  if named is none and path.is_empty() { none } else { Citation { number: named?.0, path, end } }
}

// The extent of the one section or item that some words begin by naming.
pub fn extent_cited(reference: [Token], setting: Setting) -> Span? {
  if resolve(reference, setting) is some(:limited(_, extent)) { extent } else { none }
}

fn resolve(reference: [Token], setting: Setting) -> Scope? {
  is_this = is_at(reference, 0, ["this"])
  named = reference[if is_this { 1 } else { 0 }..]
  if is_at(named, 0, ["agreement", "deed"]) { return :general }
  if names_several(named) {
    if named.any(word => word.text == "Code" or word.text == "Act") { return none }
    return :unknown(tokens.spelling(several_sections(named)))
  }

  if citation_at(named, 0) is some(cited) {
    // "Section 704 of the Code" says when a term is used, and not where.
    rest = named[cited.end..]
    of = rest.find_where(word => word.is_word and word.text.size > 1 and word.is_lowercase())
      else rest.size
    has_owner = is_at(rest, of, ["of"]) and not rest[..of].any(word => word.text == ",")
    owner = if has_owner { resolve(rest[of + 1..], setting) } else { :general }
    written = tokens.spelling(named[..cited.end])
    if has_owner and after_phrase(rest, of + 1, ["the definition"]) is not none and not is_this {
      return :unknown(written)
    }

    return cited.scope(if is_this { owner else :general } else { try owner }, written, setting)
  }

  if not is_this { return none }
  if is_at(named, 0, ["definition", "paragraph", "sentence"]) {
    extent = if is_at(named, 0, ["definition"]) { setting.definition } else { setting.paragraph }
    return :limited("one paragraph of {setting.label}", extent)
  }

  unit = try named.first()
  rank = try headings.rank_named(unit)
  here = setting.paragraph.start
  if not unit.is_one_of(["subsection"]) {
    return within(setting.outline.enclosing(rank, here), "this {unit.text}")
  }

  if setting.outline.items_around(here).first() is some(outermost) {
    return within_item(outermost, "this {unit.text}", setting)
  }

  within(setting.outline.around(here).last(), "this {unit.text}")
}

// `owner` is what follows "of", as in "Section 2 of Schedule A" or "clause (i) of Section 5.4(b)".
fn Citation.scope(self, owner: Scope, written: Str, setting: Setting) -> Scope {
  if owner is :unknown(_) and not @path.is_empty() { return owner }

  (sections, paragraph) = (setting.outline, setting.paragraph)
  if @number is some(number) {
    section = sections.referred_to(number, owner.limit()?.start else paragraph.start)
    if @path.is_empty() { return within(section, number.title) }

    found = section else return :unknown(number.title + @path)
    item = sections.item_cited(found.label + @path, found.span, paragraph)
    return within_item(item, number.title + @path, setting)
  }

  near = sections.item_near(@path, paragraph)
  item = if owner is :limited(label, area) {
    sections.item_cited(label + @path, area, paragraph)
      else if near is some(found) and area.has(found.span.start) { near } else { none }
  } else {
    near
  }

  within_item(item, written, setting)
}

// Whether a reference goes on to a second place, as "Section 4 and Section 5" and "clause (a) or
// (b)" do.
fn names_several(named: [Token]) -> Bool {
  if is_at(named, 0, ["sections", "clauses", "articles"]) { return true }
  if markers.at(named, 1) is not none and markers.is_plural_unit(named[0]) { return true }

  first = citation_at(named, 0) else return false
  if not is_at(named, first.end, joiners) { return false }

  next = first.end + if is_at(named, first.end + 1, ["and", "or"]) { 2 } else { 1 }
  if citation_at(named, next) is not none or headings.is_numeric(named, next) { return true }

  // After a comma, a capital letter or a word such as "One" may just begin a term.
  if first.number is some(number)
      and headings.designator_at(named, next, number.rank) is some((_, after))
      and (named[next - 1].text != "," or is_at(named, after, joiners)) {
    return true
  }

  // After a comma, a marker may just begin a list of definitions.
  (path, end) = markers.path_at(named, next)
  not (first.path.is_empty() or path.is_empty())
    and (named[next - 1].text != "," or is_at(named, end, joiners))
}

// The words of a reference to several sections.
fn several_sections(named: [Token]) -> [Token] {
  var end = 0
  while named.get(end) is some(word)
      and not word.is_quote()
      and (not word.is_lowercase()
        or word.is_one_of(joiners)
        or markers.is_plural_unit(word)
        or markers.after_unit(named, end) is not none
        or is_in_suffix(named, end)) {
    end += 1
  }

  if is_at(named, end - 1, [","]) { named[..end - 1] } else { named[..end] }
}

fn within_item(item: Item?, written: Str, setting: Setting) -> Scope {
  found = item else return :unknown(written)
  :limited(setting.outline.label(found.span.start), found.span)
}

fn within(section: Section?, written: Str) -> Scope {
  if section is some(found) { :limited(found.label, found.span) } else { :unknown(written) }
}
