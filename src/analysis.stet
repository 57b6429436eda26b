// What a draft says about its terms. It's worked out afresh from the text after each edit.
import ./clauses { Clause }
import ./definitions { Definition }
import ./division
import ./forms
import ./lexicon { Lexicon }
import ./links { Links }
import ./missing { Missing, Sighting }
import ./notes { Notes }
import ./outline { Outline }
import ./phrases
import ./precedence { Match }
import ./signposts
import ./span { Span, TokenSpan }
import ./tokens { Token }

// A place where a term is written. A heading only names a term, and doesn't rely on it.
pub data Use { span: Span, clause: Size, definition: Size, is_in_heading: Bool }

// Clauses and definitions are known by their positions in these lists, which are all in the
// draft's order. A stray is a use outside the section that the term is defined for. A
// repeat is an index entry, or a plural beside a definition's name. A self-name is a term that only
// names itself in its meaning. Neither is a use.
pub type Analysis {
  pub readonly text: Text,
  pub readonly clauses: List<Clause>,
  pub readonly outline: Outline,
  pub readonly definitions: List<Definition>,
  pub readonly uses: List<Use>,
  pub readonly strays: List<Use>,
  pub readonly repeats: List<Use>,
  pub readonly self_names: List<Use>,
  pub readonly missing: List<Missing>,
  pub readonly links: Links,
  pub readonly circles: List<List<Size>>,
  pub readonly notes: Notes,
  // The undefined phrases that were sighted.
  sightings: ProofOnly<List<Sighting>>,
}
  claim are_in_order(@uses)
  claim are_in_scope(@uses, @definitions)

  // The chains are made of the mentions that were found in the meanings, the signposts that were
  // followed and the names that share brackets: all of them, and no others.
  claim are_mentions(@links.targets, @definitions, @uses)

  // No circle is made up, and every definition that comes back to itself is in one.
  claim @links.are_all_circles(@circles)

  // No phrase that was sighted is lost on its way to the missing terms.
  claim missing.are_all_listed(@sightings, @notes.names, @missing)

// Whether any of a use is written in a span.
spec fn is_within(use: Use, span: Span) -> Bool {
  use.span.start < span.end and span.start < use.span.end
}

pub spec fn are_mentions(targets: [List<Size>], defined: [Definition], uses: [Use]) -> Bool {
  targets.size == defined.size and every source in 0..defined.size {
    (every use in uses {
      if is_within(use, defined[source].meaning) { targets[source].has(use.definition) }
    })
      and (if defined[source].lender is some(lender) { targets[source].has(lender) })
      and (every earlier in defined[source].earlier_names { targets[source].has(earlier) })
      and every target in targets[source] {
        defined[source].lender == target
          or defined[source].earlier_names.has(target)
          or any use in uses {
            use.definition == target and is_within(use, defined[source].meaning)
          }
      }
  }
}

// No words of the draft are part of two uses.
pub spec fn are_in_order(uses: [Use]) -> Bool {
  every i in 0..uses.size {
    every j in 0..i {
      uses[j].span.end <= uses[i].span.start and uses[j].clause <= uses[i].clause
    }
  }
}

// No words are given a meaning that's limited to some other part of the draft.
pub spec fn are_in_scope(uses: [Use], defined: [Definition]) -> Bool {
  every use in uses {
    use.definition < defined.size and defined[use.definition].holds_at(use.span.start)
  }
}

// What's found in the clauses' words.
data Findings { uses: List<Use> = [], strays: List<Use> = [], sightings: List<Sighting> = [] }

pub fn Analysis.new(text: Str) -> Analysis {
  claim result.text == text

  words = tokens.split(text)
  (parts, notes) = division.split(words)
  sections = Outline(words, parts, text.size)
  written = definitions.find(words, parts, sections)
  is_name = mark_names(words, written)
  var (defined, repeats) = split_off_repeats(written, words, is_name)
  signposts.follow(edit defined, edit repeats)
  definitions.link_names(edit defined)

  var found = read_clauses(words, parts, Lexicon(defined), notes.names, is_name)
  var self_names = List<Use>()
  found.uses.retain(use => {
    is_self_name = only_names(text, use.span, defined[use.definition])
    if is_self_name { self_names.push(use) }
    not is_self_name
  })

  links = Links(mentions(defined, found.uses))
  Analysis {
    text,
    clauses: parts,
    outline: sections,
    definitions: defined,
    uses: take found.uses,
    strays: take found.strays,
    repeats: repeats.map(repeat => Use {
      span: repeat.name_span,
      clause: repeat.clause,
      definition: repeat.lender else panic("what's repeated is defined"),
      is_in_heading: false,
    }),
    self_names,
    missing: missing.gather(found.sightings, notes.names),
    circles: links.circles(),
    links,
    notes,
    sightings: proof_only(found.sightings),
  }
}

// `is_known` starts with the words that name a term in its definition.
fn read_clauses(
  words: [Token],
  parts: [Clause],
  terms: Lexicon,
  noted_names: Set<Text>,
  take is_known: List<Bool>,
) -> Findings {
  proved require tokens.are_in_order(words) and clauses.are_in_order(parts)
  claim are_in_order(result.uses)
  claim every defined: [Definition] {
    if terms.is_of(defined) { are_in_scope(result.uses, defined) }
  }

  var findings = Findings {}
  for number, clause in parts {
    // The uses so far end before any word of a later clause.
    invariant every use in findings.uses {
      use.clause < number
        and every at in parts[use.clause].tokens.end..words.size { use.span.end <= words[at].start }
    }

    (start, end) = (clause.tokens.start, clause.tokens.end)
    names = proper_names(words[start..end], terms, noted_names)
    matches = terms.matches(words[start..end], is_known[start..end], names)
    findings.uses.append(uses_of(matches.uses, words, number, clause))
    findings.strays.append(uses_of(matches.strays, words, number, clause))

    for known in names + (matches.uses + matches.strays).map(found => found.words) {
      is_known[start + known.start..start + known.end].fill(true)
    }

    for sentence in clause.sentences(words) {
      (first, last) = (sentence.start, sentence.end)
      findings.sightings.append(
        missing.sightings(words[first..last], is_known[first..last], number)
      )
    }
  }

  findings
}

// `matches` are among the words of one clause.
fn uses_of(matches: [Match], words: [Token], number: Size, clause: Clause) -> List<Use> {
  proved require tokens.are_in_order(words)
  claim if precedence.are_in_order(matches) { are_in_order(result) }
  claim result.size == matches.size and every i, found in matches {
    clause.tokens.start + found.words.start < words.size
      and result[i].definition == found.definition
      and result[i].span.start == words[clause.tokens.start + found.words.start].start
  }

  claim every use in result {
    use.clause == number
      and clause.tokens.start < words.size
      and words[clause.tokens.start].start <= use.span.start
      and every at in clause.tokens.end..words.size { use.span.end <= words[at].start }
  }

  own = words[clause.tokens.start..clause.tokens.end]
  matches.map(found => Use {
    span: tokens.extent(own[found.words.start..found.words.end]),
    clause: number,
    definition: found.definition,
    is_in_heading: clause.tokens.start + found.words.end <= clause.body.start,
  })
}

// For each definition, those that its meaning leans on.
fn mentions(defined: [Definition], uses: [Use]) -> List<List<Size>> {
  proved require are_in_order(uses)
  claim are_mentions(result, defined, uses)

  defined.map(definition => {
    used = overlapping(uses, definition.meaning).map(use => use.definition)
    var targets = Set.of(used + definition.earlier_names).keys()
    if definition.lender is some(lender) { targets.push_unique(lender) }
    targets
  })
}

// A term that's written in its own meaning may only be part of the name of the thing that it stands
// for: “Agreement” means this Partnership Agreement, or Acme Fund (the “Fund”).
fn only_names(text: Str, term: Span, definition: Definition) -> Bool {
  if not definition.meaning.has(term.start) { return false }

  before = tokens.split(text[definition.meaning.start..term.start])
  title = before.find_last_where(
    word => word.is_one_of(["this"]) or not (word.is_capitalized() or word.is_one_of(["and", "of"]))
  )
  follows_this = title is some(at) and before[at].is_one_of(["this"])
  is_named_after = definition.name_span.start > term.start
  follows_this or (is_named_after and phrases.capitalized(before).last()?.end == before.size)
}

// A formal phrase counts as a name, since "FOR VALUE RECEIVED" is no use of the term "Value".
fn proper_names(words: [Token], terms: Lexicon, noted_names: Set<Text>) -> List<TokenSpan> {
  runs = phrases.capitalized(words)
  var names = List<TokenSpan>()
  for at, run in runs {
    if names.last() is some(last) and run.end <= last.end { continue }

    name = phrases.noted_name(words, runs[at..], noted_names)
      else phrases.proper_name(words, run, key => terms.has(key))
    if name is some(found) { names.push(found) }
  }

  (phrases.formal(words) + names).sorted_by(name => name.start)
}

fn mark_names(words: [Token], written: [Definition]) -> List<Bool> {
  var is_name = List.filled(words.size, false)
  for definition in written {
    name = tokens.positions_in(words, definition.name_span)
    is_name[name.start..name.end].fill(true)
  }

  is_name
}

// Sets apart a general signpost that adds nothing to a definition that's there, and the plural in
// “Unit” or “Units” means, which has the singular as its lender.
fn split_off_repeats(
  written: [Definition],
  words: [Token],
  is_name: [Bool],
) -> (List<Definition>, List<Definition>) {
  var given = Set<Text>(), kept = List<Definition>(), repeats = List<Definition>()
  for definition in written {
    if definition.signpost is none { given.extend(forms.inflections(definition.key)) }
  }

  for definition in written {
    key = definition.key
    only_points =
      definition.signpost?.is_qualified == false and definition.scope is :general and given.has(key)
    is_twin = kept.last() is some(last)
      and last.meaning.start == definition.meaning.start
      and forms.inflections(key).has(last.key)
      and not adds_a_term(definition, last, words, is_name)
    if is_twin {
      repeats.push(Definition { ..definition, lender: kept.size - 1 })
    } else if only_points {
      repeats.push(definition)
    } else {
      kept.push(definition)
    }
  }

  (kept, repeats)
}

// In (each a “Party” and, with the Manager, the “Parties”), the plural says more than the singular.
fn adds_a_term(second: Definition, first: Definition, words: [Token], is_name: [Bool]) -> Bool {
  if second.meaning.end <= first.meaning.end { return false }

  added = tokens.positions_in(words, Span { start: first.meaning.end, end: second.meaning.end })
  any at in added.start..added.end { words[at].is_capitalized() and not is_name[at] }
}

fn overlapping(uses: [Use], span: Span) -> [Use] {
  proved require are_in_order(uses)
  claim every use in uses {
    if is_within(use, span) { result.has(use) }
  }

  claim every use in result { uses.has(use) and is_within(use, span) }

  rest = uses[uses.partition_point(use => use.span.end <= span.start)..]
  rest[..rest.partition_point(use => use.span.start < span.end)]
}

pub fn Analysis.uses_in(self, span: Span) -> [Use] { overlapping(@uses, span) }

pub spec fn Analysis.is_unused(self, number: Int) -> Bool {
  (every use in @uses { use.definition != number or use.is_in_heading })
    and every definition in @definitions { definition.lender != number }
}

// How often each term is used or borrowed, apart from in headings.
pub fn Analysis.use_counts(self) -> List<Size> {
  claim result.size == @definitions.size
  claim every number in 0..result.size { (result[number] == 0) == @is_unused(number) }

  var counts: List<Size> = List.filled(@definitions.size, 0)
  for use in @uses {
    if not use.is_in_heading { counts[use.definition] += 1 }
  }

  for definition in @definitions {
    if definition.lender is some(lender) { counts[lender] += 1 }
  }

  counts
}

// The term at the caret: its definition, and where it's written. That may be in the definition.
pub fn Analysis.term_at(self, caret: Size) -> (Size, Span)? {
  if @uses.last_where(use => use.span.touches(caret)) is some(use) {
    return (use.definition, use.span)
  }

  number = try @definitions.find_where(definition => definition.name_span.touches(caret))
  (number, @definitions[number].name_span)
}

// The definition of the term at the caret, or else the one that the caret is in.
pub fn Analysis.definition_at(self, caret: Size) -> Size? {
  claim if any use in @uses { use.span.touches(caret) } {
    any use in @uses { use.span.touches(caret) and result == use.definition }
  } else if any definition in @definitions { definition.name_span.touches(caret) } {
    result is some(number) and @definitions[number].name_span.touches(caret)
  } else if result is some(number) {
    @definitions[number].meaning.touches(caret)
      or @definitions[number].name_span.start <= caret < @definitions[number].meaning.start
  } else {
    every definition in @definitions { not definition.meaning.touches(caret) }
  }

  @term_at(caret)?.0 else @definitions.find_last_where(
    definition => definition.meaning.touches(caret)
      or (definition.name_span.start <= caret < definition.meaning.start)
  )
}

// A definition's term, with its section if it's limited to one.
pub fn Analysis.title(self, number: Size) -> Text {
  definition = @definitions[number]
  if definition.scope is :limited(label, _) {
    "{definition.name} ({label})"
  } else {
    definition.name
  }
}

// The words of a meaning, or of part of one, without any note that's written among them.
pub fn Analysis.wording(self, span: Span) -> Text {
  var text = "", done = span.start
  for note in @notes.within(span) {
    text.add(@text[done..note.start])
    done = note.end
  }

  text + @text[done..span.end]
}

pub fn Analysis.circle_of(self, definition: Size) -> read List<Size>? {
  @circles.first_where(circle => circle.has(definition))
}

pub fn Analysis.chain_text(self, chain: [Size]) -> Text {
  chain.map(number => @title(number)).join(" → ")
}

// The clause that has the words at an offset.
pub fn Analysis.clause_at(self, offset: Size) -> Size {
  clauses.position_at(@clauses, offset) else panic("words are in a clause")
}

pub fn Analysis.place(self, clause: Size) -> Text { @outline.label(@clauses[clause].span.start) }

pub fn Analysis.place_of(self, definition: Size) -> Text { @place(@definitions[definition].clause) }
