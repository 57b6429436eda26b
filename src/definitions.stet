// Finds a draft's definitions: each term, how far its meaning runs, and where it holds.
part later_paragraphs

import ./clauses { Clause }
import ./forms
import ./headings
import ./lead_ins
import ./outline { Outline, Section }
import ./scopes { Scope, Setting }
import ./signposts { Signpost }
import ./span { Span, TokenSpan }
import ./term_entries
import ./tokens { Token, after_phrase, follows_period, is_at }
import ./wording { Naming }

// `key` is the name as the lexicon has it. A signpost's `lender` is the number of the definition
// whose meaning it takes. A name in brackets has the offset of its `bracket`, and leans on the
// `earlier_names` that are written after that.
pub data Definition {
  name: Text,
  key: Text,
  name_span: Span,
  meaning: Span,
  clause: Size,
  scope: Scope,
  signpost: Signpost?,
  lender: Size? = none,
  bracket: Size?,
  earlier_names: List<Size> = [],
}

pub fn Definition.points_nowhere(self) -> Bool { @signpost is not none and @lender is none }

// A limited definition holds only within its extent, and one with an unknown limit holds nowhere.
pub spec fn Definition.holds_at(self, offset: Int) -> Bool {
  match @scope {
    :general => true
    :limited(_, extent) => extent.start <= offset < extent.end
    :unknown(_) => false
  }
}

// A draft, with the terms that each of its clauses names. For an entry with later paragraphs,
// `ends` has the position after the last. `entry_above` has each clause that's between two entries.
type Reader {
  words: [Token],
  clauses: [Clause],
  outline: read Outline,
  namings: List<List<Naming>>,
  ends: Map<Size, Size> = Map(),
  entry_above: Map<Size, EntryPlace> = Map(),
}

// Returns the definitions in the order that they're written.
pub fn find(words: [Token], clauses: [Clause], outline: Outline) -> List<Definition> {
  namings = clauses.map(clause => wording.namings_in(words, clause.sentences(words)))
  var reader = Reader { words, clauses, outline, namings }
  reader.find_later_paragraphs()

  var found = List<Definition>(), limits = List<(Size, Scope)>()
  for at in 0..clauses.size {
    limits.retain(limit => reader.is_listed_under(limit.0, at))
    inherited = limits.last()?.1 else :general
    for naming in namings[at] { found.push(reader.definition(at, naming, inherited)) }
    if reader.lead_in_scope(at) is some(scope) { limits.push((at, scope)) }
  }

  found
}

// Gives each name in brackets its earlier names, once the definitions have their final numbers.
pub fn link_names(edit defined: List<Definition>) {
  for number in 0..defined.size {
    bracket = defined[number].bracket else continue
    first = defined[..number].partition_point(each => each.name_span.start < bracket)
    defined[number].earlier_names = List.filled_by(number - first, at => first + at)
  }
}

fn Reader.definition(self, at: Size, naming: Naming, inherited: Scope) -> Definition {
  name = naming.name.of(@words)
  spelling = tokens.spelling(name)
  name_span = tokens.extent(name)
  whole = TokenSpan { start: naming.meaning.start, end: @meaning_end(at, naming) }
  meaning = whole.of(@words)
  label = @outline.label(@clauses[at].span.start)
  setting = @setting(at, @list_end(at), label)
  Definition {
    name: spelling,
    key: forms.name_key(spelling),
    name_span,
    meaning: if meaning.is_empty() {
      Span { start: name_span.end, end: name_span.end }
    } else {
      tokens.extent(meaning)
    },
    clause: at,
    scope: @own_scope(at, naming, setting) else inherited,
    signpost: signposts.read(naming.own_words(@words, whole, @namings[at]), setting),
    bracket: naming.bracket.map(position => @words[position].start),
  }
}

// `end` is the position after the clause and its list.
fn Reader.setting(self, at: Size, end: Size, label: Str) -> Setting {
  entry = if @clauses[at].is_entry { at } else { @entry_above.get(at)?.clause else at }
  Setting {
    outline: @outline,
    paragraph: tokens.extent(@words[@clauses[at].tokens.start..end]),
    definition: tokens.extent(
      @words[@clauses[entry].tokens.start..max(end, @ends.get(entry) else end)]
    ),
    label,
  }
}

fn Reader.own_scope(self, at: Size, naming: Naming, setting: Setting) -> Scope? {
  if naming.style is :stated {
    meaning = naming.own_words(@words, naming.meaning, @namings[at])
    unbracketed = meaning[if is_at(meaning, 0, ["("]) { 1 } else { 0 }..]
    if (scopes.at_start(unbracketed, setting) else scopes.at_end(meaning, setting)) is some(scope) {
      return scope
    }
  }

  // After a lead-in in the same clause, only a limit of its own comes before that one's.
  limit = @clauses[at].lead_in.limit_before(naming.lead.end)
  before = TokenSpan {
    start: max(naming.lead.start, limit?.words.end else 0),
    end: naming.lead.end,
  }

  if scopes.among(naming.own_words(@words, before, @namings[at]), setting) is some(scope) {
    return scope
  }

  lead = try limit?.words
  is_listed = naming.style is :stated or term_entries.opens_passage(@words, before)
  if is_listed { @scope_of(at, lead) } else { none }
}

// An entry in a list of definitions has its whole paragraph as its meaning, and any later ones. A
// definition among other provisions has only its sentence. Either takes in a list that completes
// it.
fn Reader.meaning_end(self, at: Size, naming: Naming) -> Size {
  if naming.style is :inline { return naming.meaning.end }

  var end = naming.meaning.end
  if @clauses[at].is_entry and naming.opens_sentence(@words) and not @is_listed_inside(at, naming) {
    next = @namings[at].first_where(
      other => other.style is :stated
        and other.name.start >= end
        and (other.lead.start < end or other.opens_sentence(@words))
        and not @is_listed_inside(at, other)
    )
    end = if next is some(other) {
      max(other.lead.start, end)
    } else {
      @ends.get(at) else @clauses[at].tokens.end
    }
  }

  if end == @clauses[at].tokens.end { @list_end(at) } else { end }
}

// Whether a term comes after "For purposes of this definition:" in its own clause.
fn Reader.is_listed_inside(self, at: Size, naming: Naming) -> Bool {
  @clauses[at].lead_in.limit_before(naming.name.start)?.is_for_one_definition == true
}

// The position after a clause and the clauses that complete its last sentence.
fn Reader.list_end(self, at: Size) -> Size { @clauses[@last_of_list(at)].tokens.end }

fn Reader.last_of_list(self, at: Size) -> Size {
  var last = at
  end = @clauses[at].tokens.end
  is_finished = is_at(@words, end - 1, ["."]) or follows_period(@words, end)
  if not is_finished or @clauses[at].lead_in.is_completed_below {
    while last + 1 < @clauses.size and @completes(at, last + 1) { last += 1 }
  }

  last
}

fn Reader.completes(self, leader: Size, at: Size) -> Bool {
  clause = @clauses[at]

  // A note may come between this clause and the word above.
  (start, above) = (clause.tokens.start, @clauses[at - 1].tokens.end - 1)

  // An entry in lower case has no meaning of its own to keep its words in.
  is_untracked = @namings[at].is_empty()
  is_announced = @clauses[leader].lead_in.is_completed_below
  match clause.opening {
    :numbered(_) | :item(_) =>
      @is_nested(@clauses[leader], clause) and (is_announced or not clause.is_entry or is_untracked)
    :plain if clause.is_entry => is_at(@words, above, [":"])
      and (is_untracked or wording.joiner_before(@words, @clauses[at - 1].body) is not none)
    :plain => @words[start].is_lowercase()
      or is_at(@words, above, [":", "means"])
      or @is_cut_by_note(at)
      or (is_announced and @continues_unmarked_list(at))
      or @is_in_item_below(leader, at)
  }
}

// Whether a clause only begins because a note is in the middle of a sentence.
fn Reader.is_cut_by_note(self, at: Size) -> Bool {
  between = @words[@clauses[at - 1].tokens.end - 1..=@clauses[at].tokens.start]
  between.size > 2
    and (between[0].is_lowercase() or between[0].text == ",")
    and between[1..].all(word => word.gap is not :blank_line)
}

fn Reader.is_in_item_below(self, leader: Size, at: Size) -> Bool {
  @outline.items_around(@clauses[at].span.start)
    .any(item => item.owns_paragraphs and item.span.start > @clauses[leader].span.start)
}

// A paragraph that opens with a quote is an entry, even if its term isn't tracked.
fn Reader.continues_unmarked_list(self, at: Size) -> Bool {
  above = @clauses[at - 1]
  above.opening is :plain
    and is_at(@words, above.tokens.end - 1, [";", "and", "or"])
    and not @words[@clauses[at].tokens.start].is_quote()
}

// Whether a numbered clause or an item is below `leader`, and isn't the next one at its level.
fn Reader.is_nested(self, leader: Clause, clause: Clause) -> Bool {
  match (leader.opening, clause.opening) {
    (:numbered(outer), :numbered(inner)) => outline.encloses(outer, inner)
    (_, :numbered(_)) => false
    (:item(outer), :item(inner))
      if outer.is_empty() and inner.is_empty() and not @has_other_bullets(leader, clause) => false
    else => @outline.item_at(leader.span.start)?.span.has(clause.span.start) else true
  }
}

// A bullet may introduce a numbered list, or the other way round.
fn Reader.has_other_bullets(self, leader: Clause, clause: Clause) -> Bool {
  leader.lead_in.is_completed_below
    and leader.is_in_numbered_list(@words) != clause.is_in_numbered_list(@words)
}

// The scope that a clause gives to a list of definitions below it: "In this Section:". An entry may
// do that in a later sentence.
fn Reader.lead_in_scope(self, at: Size) -> Scope? {
  clause = @clauses[at]
  sentence = clause.lead_in.last_sentence
  if clause.lead_in.may_head_list
      and not (clause.is_entry and sentence.size() == clause.body.size())
      and @scope_of(at, sentence) is some(scope) {
    return scope
  }

  @scope_of(at, try clause.lead_in.limits.last()?.words)
}

fn Reader.scope_of(self, at: Size, lead: TokenSpan) -> Scope? {
  var last = at
  while last + 1 < @clauses.size and @is_listed_under(at, last + 1) { last += 1 }

  end = max(@list_end(at), @clauses[last].tokens.end)
  scopes.of_lead_in(lead.of(@words), @setting(at, end, @outline.label(@clauses[at].span.start)))
}

// Below an entry or its later paragraph, the others with no marker are its fellows, apart from one
// straight after its colon.
fn Reader.is_listed_under(self, leader: Size, at: Size) -> Bool {
  clause = @clauses[at]
  run_in = @clauses[leader].lead_in.run_in_limit()
  if clause.opening is :numbered(_) and run_in is not none and not clause.is_entry { return false }
  if clause.opening is not :plain { return @is_nested(@clauses[leader], clause) }

  // A paragraph is in the same list as the entry above it.
  if @entry_above.get(at) is some(entry) and entry.start > @clauses[leader].tokens.start {
    return true
  }

  first = @words[clause.tokens.start]
  if not (clause.is_entry or first.is_quote()) { return first.is_lowercase() }

  is_in_entry =
    @clauses[leader].is_entry or @entry_above.has(leader) or run_in?.is_for_one_definition == true
  not is_in_entry or (at == leader + 1 and @clauses[leader].lead_in.is_completed_below)
}
