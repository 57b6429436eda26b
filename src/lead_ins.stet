// Finds the words that give one limit to a list of definitions, such as "In this Section:". The
// list may be below them, or begin on their line. Spans here are positions among the draft's
// tokens.
import ./announcements
import ./clauses { Clause }
import ./markers
import ./scopes
import ./span { Span }
import ./term_entries
import ./tokens { Token, after_phrase, follows_period, is_at }
import ./wording

// Each runs from the start of its sentence through its colon, dash, comma or full stop. It has a
// limit, even if that's only "in this Agreement", and states no term itself.
pub fn find(words: [Token], clause: Clause) -> List<Span> {
  var found = List<Span>(), start = clause.after_opening(words), is_settled = false
  for end in start + 1..=clause.tokens.end {
    if words[end - 1].is_word { continue }

    lead = Span { start, end }
    if not is_settled and leads_to_list(words, lead, clause.tokens.end) {
      is_settled = true
      if scopes.is_lead_in(words[start..end]) and not states_term(words, lead) { found.push(lead) }
    }

    if follows_period(words, end) { (start, is_settled) = (end, false) }
  }

  found
}

// The last one, if it limits its list to part of the draft.
pub fn limiting(words: [Token], clause: Clause) -> Span? {
  last = try find(words, clause).last()
  if scopes.is_narrow(words[last.start..last.end]) { last } else { none }
}

// Whether a line that ends with a short dash is a lead-in. `start` is in or before its sentence.
pub fn ends_at_dash(words: [Token], start: Size, end: Size) -> Bool {
  if not is_at(words, end - 1, ["–", "-"]) { return false }

  lead = sentence_before(words, start, end)
  scopes.is_narrow(words[lead.start..end]) and not states_term(words, lead)
}

fn sentence_before(words: [Token], floor: Size, end: Size) -> Span {
  var start = end - 1
  while start > floor and not follows_period(words, start) { start -= 1 }
  Span { start, end }
}

fn states_term(words: [Token], lead: Span) -> Bool {
  wording.namings(words, lead).any(naming => naming.style is :stated)
}

// `clause_end` is the position after the clause that the words are in.
fn leads_to_list(words: [Token], lead: Span, clause_end: Size) -> Bool {
  (mark, next) = (words[lead.end - 1].text, lead.end)
  has_ending = match mark {
    ":" | "–" | "—" => true
    "-" => not (words.get(next) is some(word) and word.is_word and word.gap is :joined)
    "," if next == clause_end => clauses.begins_with_marker(words, next)
    "," => markers.at(words, next) is not none
    "." => (next == clause_end or follows_period(words, next))
      and announcements.announces_terms(words[lead.start..next])
    else => false
  }

  has_ending
    and (next == clause_end
      or term_entries.opens_passage(words, Span { start: next, end: clause_end }))
}

pub fn is_for_one_definition(lead: [Token]) -> Bool {
  any at in 0..lead.size {
    after_phrase(lead, at, ["this definition", "this sentence"]) is not none
  }
}

// Whether a line that opens with a quote goes on with a sentence above, in which a limit or a
// "where" leads into several definitions. It may instead be the next entry of a list that has
// semicolons. `clause` runs from the start of the open clause to its body.
pub fn is_wrapped_term(words: [Token], clause: Span, at: Size) -> Bool {
  has_conjunction = is_at(words, at - 1, ["and", "or"])
  has_semicolon = is_at(words, if has_conjunction { at - 2 } else { at - 1 }, [";"])
  if not (words[at].is_quote()
      and words[at].gap is :line_break
      and (has_conjunction or has_semicolon)) {
    return false
  }

  sentence = sentence_before(words, clause.end, at)
  last = wording.namings(words, sentence).last() else return false

  // A limit inside a name's brackets is only that name's.
  lead = words[sentence.start..last.bracket else last.lead.end]
  if not (last.aside?.end == at or (last.aside is none and scopes.is_narrow(lead))) { return false }
  if not has_semicolon { return true }

  is_in_entry = term_entries.opens_passage(words, Span { start: clause.end, end: at })
    or is_for_one_definition(lead)
  is_listed = lead.any(word => word.text == ":")
    or (clause.size() == 0 and is_at(words, clause.start - 1, [";"]))
  not is_listed
    and (not is_in_entry or (has_conjunction and words[clause.start].gap is :blank_line))
}
