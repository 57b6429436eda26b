// What a clause says about the clauses below it. That's worked out once, as `Clause.lead_in`.
import ./announcements
import ./clauses { Clause }
import ./markers
import ./scopes
import ./span { TokenSpan }
import ./term_entries
import ./tokens { Token, after_phrase, follows_period, is_at }
import ./wording

// Each Bool answers its own question. A closing colon or dash says yes to all four, and most
// clauses say no to all four. lead_ins.tests has a table of those in between.
pub data LeadIn {
  // Does its last sentence go on below? One that ends "as follows." does.
  is_completed_below: Bool,
  // Does it go with the entry below, and not the one above? It does if it's completed below, ends
  // with a comma or is like "The following terms apply."
  belongs_with_next: Bool,
  // Is a list straight below it its own? It is if it heads a list, or just speaks of definitions.
  may_head_list: Bool,
  // Does its list go on past paragraphs between the entries? It does below a narrow limit.
  heads_list: Bool,
  // This is empty in a heading, unless that's like "In Article II:".
  last_sentence: TokenSpan,
  limits: List<Limit>,
}

// Words that give one limit to a list of definitions, such as "In this Section:". They run from the
// start of their sentence through its colon, dash, comma or full stop, and state no term
// themselves. A limit is narrow unless it's like "In this Agreement:", and is run in if its list
// begins in the same clause.
pub data Limit { words: TokenSpan, is_narrow: Bool, is_run_in: Bool, is_for_one_definition: Bool }

// `start` is the position after the clause's number or marker.
pub fn LeadIn.new(words: [Token], start: Size, body: TokenSpan, is_entry: Bool) -> LeadIn {
  end = body.end
  has_colon_or_dash = is_at(words, end - 1, [":", "—"]) or ends_at_dash(words, start, end)
  last_sentence = if body.size() > 0 {
    sentence_before(words, body.start, end)
  } else {
    TokenSpan { start: if has_colon_or_dash { start } else { end }, end }
  }

  sentence = words[last_sentence.start..end]
  limits = find_limits(words, start, end)
  heads_list = has_colon_or_dash or (not is_entry and limits.last()?.is_narrow == true)
  may_head_list = heads_list or announcements.hints_at_list(sentence)
  is_completed_below = has_colon_or_dash or is_at(words, end - 2, ["following", "follows"])
  belongs_with_next = is_completed_below
    or is_at(words, end - 1, [","])
    or (may_head_list and announcements.points_ahead(sentence))
  LeadIn { is_completed_below, belongs_with_next, may_head_list, heads_list, last_sentence, limits }
}

// Its last limit, if that one's list begins in the same clause.
pub fn LeadIn.run_in_limit(self) -> Limit? {
  last = try @limits.last()
  if last.is_run_in { last } else { none }
}

// The limit whose list a position in the clause is in.
pub fn LeadIn.limit_before(self, at: Size) -> Limit? {
  try @limits.last_where(limit => limit.words.end <= at)
}

fn find_limits(words: [Token], from: Size, clause_end: Size) -> List<Limit> {
  var found = List<Limit>(), start = from, is_settled = false
  for end in from + 1..=clause_end {
    if words[end - 1].is_word { continue }

    lead = TokenSpan { start, end }
    if not is_settled and leads_to_list(words, lead, clause_end) {
      is_settled = true
      if limit_in(words, lead, clause_end) is some(limit) { found.push(limit) }
    }

    if follows_period(words, end) { (start, is_settled) = (end, false) }
  }

  found
}

fn limit_in(words: [Token], lead: TokenSpan, clause_end: Size) -> Limit? {
  own = lead.of(words)
  scope = try scopes.without_outline(own)
  if states_term(words, lead) { return none }

  Limit {
    words: lead,
    is_narrow: scope is not :general,
    is_run_in: lead.end < clause_end,
    is_for_one_definition: is_for_one_definition(own),
  }
}

// `clause_end` is the position after the clause that the words are in.
fn leads_to_list(words: [Token], lead: TokenSpan, clause_end: Size) -> Bool {
  (mark, next) = (words[lead.end - 1].text, lead.end)
  has_ending = match mark {
    ":" | "–" | "—" => true
    "-" => not (words.get(next) is some(word) and word.is_word and word.gap is :joined)
    "," if next == clause_end => clauses.begins_with_marker(words, next)
    "," => markers.at(words, next) is not none
    "." => (next == clause_end or follows_period(words, next))
      and announcements.announces_terms(words[lead.start..next])
    else => false
  }

  has_ending
    and (next == clause_end
      or term_entries.opens_passage(words, TokenSpan { start: next, end: clause_end }))
}

// A short dash only does a colon's job after a narrow limit. `start` is in or before its sentence.
pub fn ends_at_dash(words: [Token], start: Size, end: Size) -> Bool {
  if not is_at(words, end - 1, ["–", "-"]) { return false }

  lead = sentence_before(words, start, end)
  scopes.is_narrow(words[lead.start..end]) and not states_term(words, lead)
}

fn sentence_before(words: [Token], floor: Size, end: Size) -> TokenSpan {
  var start = end - 1
  while start > floor and not follows_period(words, start) { start -= 1 }
  TokenSpan { start, end }
}

fn states_term(words: [Token], lead: TokenSpan) -> Bool {
  wording.namings(words, lead).any(naming => naming.style is :stated)
}

fn is_for_one_definition(lead: [Token]) -> Bool {
  any at in 0..lead.size {
    after_phrase(lead, at, ["this definition", "this sentence"]) is not none
  }
}

// Whether a paragraph begins another list of definitions, with an entry of its own or the one
// that's next. One for "this definition" only goes on with the definition above.
pub fn begins_another_list(words: [Token], parts: [Clause], at: Size) -> Bool {
  clause = parts[at]
  if clause.opening is not :plain or clause.is_entry { return false }

  is_above_entry = parts.get(at + 1)?.is_entry == true
  if clause.lead_in.limits.last() is some(limit) and limit.is_narrow {
    return (limit.is_run_in or is_above_entry) and not limit.is_for_one_definition
  }

  is_above_entry
    and clause.lead_in.belongs_with_next
    and not is_for_one_definition(clause.lead_in.last_sentence.of(words))
}

// Whether a line that opens with a quote goes on with a sentence above, in which a limit or a
// "where" leads into several definitions. It may instead be the next entry of a list that has
// semicolons. `clause` runs from the start of the open clause to its body.
pub fn is_wrapped_term(words: [Token], clause: TokenSpan, at: Size) -> Bool {
  has_conjunction = is_at(words, at - 1, ["and", "or"])
  has_semicolon = is_at(words, if has_conjunction { at - 2 } else { at - 1 }, [";"])
  if not (words[at].is_quote()
      and words[at].gap is :line_break
      and (has_conjunction or has_semicolon)) {
    return false
  }

  sentence = sentence_before(words, clause.end, at)
  last = wording.namings(words, sentence).last() else return false

  // A limit inside a name's brackets is only that name's.
  lead = words[sentence.start..last.bracket else last.lead.end]
  if not (last.aside?.end == at or (last.aside is none and scopes.is_narrow(lead))) { return false }
  if not has_semicolon { return true }

  is_in_entry = term_entries.opens_passage(words, TokenSpan { start: clause.end, end: at })
    or is_for_one_definition(lead)
  is_listed = lead.any(word => word.text == ":")
    or (clause.size() == 0 and is_at(words, clause.start - 1, [";"]))
  not is_listed
    and (not is_in_entry or (has_conjunction and words[clause.start].gap is :blank_line))
}
