// Divides a draft into clauses. A paragraph may be on one long line, or wrapped over several.
import ./accepted_note
import ./bare_numbers
import ./contents
import ./headings { Number, follows_pause }
import ./lead_ins
import ./markers { Ordinal }
import ./notes
import ./numbered_lists
import ./phrases
import ./span { Span }
import ./tokens { Token, after_phrase, follows_period, is_at }
import ./wording

// How a clause begins. An item has a marker such as "(a)". That's empty for a bullet, and for an
// entry in a numbered list.
pub type Opening = numbered(Number) | item(Text) | plain

// `tokens` and `body` are positions among the draft's tokens. The body is what follows the number
// and the caption, so it's empty in a heading. An entry opens by stating a term, as in a list of
// definitions, even if that's in lower case.
pub data Clause { opening: Opening, span: Span, tokens: Span, body: Span, is_entry: Bool }

const abbreviated_statutes: [Str; 4] = ["reg .", "regs .", "u . s . c .", "c . f . r ."]

// No token is in two clauses.
pub spec fn are_in_order(clauses: [Clause]) -> Bool {
  every i in 0..clauses.size {
    every j in 0..i { clauses[j].tokens.end <= clauses[i].tokens.start }
  }
}

// It takes the sections on each side to tell whether "65 Broadway" begins one. So the draft is
// divided again if any such line turns out not to.
pub fn split(words: [Token]) -> List<Clause> {
  claim are_in_order(result)

  clauses = divide(words, Set())
  figures = bare_numbers.out_of_sequence(words, clauses)
  if figures.is_empty() { clauses } else { divide(words, figures) }
}

// `figures` has the positions of the numbers that are known to begin no section.
fn divide(words: [Token], figures: Set<Size>) -> List<Clause> {
  claim are_in_order(result)

  table_of_contents = contents.find(words)
  var clauses = List<Clause>(), start = 0

  // The number of the latest entry, while a numbered list is open.
  var listed: Int? = none
  while start < words.size {
    // Each clause so far ends before the next begins.
    invariant are_in_order(clauses) and every earlier in clauses { earlier.tokens.end <= start }

    number = numbered_lists.number_at(words, start, listed)
    is_listed = number is some(count) and (count > 1 or begins_list(words, figures, start, clauses))
    if is_listed { listed = number }

    var clause = clause_from(words, figures, start, clauses, listed, is_listed)
    if table_of_contents is some(lines) and lines.has(start) { clause.opening = :plain }
    start = clause.tokens.end
    if clause.opening is :numbered(_) or numbered_lists.is_after_full_stop(words, start) {
      listed = none
    }

    clauses.push(clause)
  }

  clauses
}

// Whether the "1." at a position is in a section, and its paragraph leads on to a "2."
fn begins_list(words: [Token], figures: Set<Size>, start: Size, earlier: [Clause]) -> Bool {
  if latest_number(earlier) is none { return false }

  var end = clause_from(words, figures, start, earlier, 1, true).tokens.end
  while end < words.size and not words[end].begins_line() {
    end = clause_from(words, figures, end, earlier, 1, false).tokens.end
  }

  numbered_lists.leads_on(words[start..end])
}

// `is_listed` is for the clause that begins with the number `listed`.
fn clause_from(
  words: [Token],
  figures: Set<Size>,
  start: Size,
  earlier: [Clause],
  listed: Int?,
  is_listed: Bool,
) -> Clause {
  claim result.tokens.start == start

  (opening, after_opening) = if is_listed {
    (Opening.item(""), start + 2)
  } else if figures.has(start) {
    (Opening.plain, start)
  } else {
    opening_at(words, after_repeated_number(words, start, earlier))
  }

  after_caption = caption_end(words, opening, after_opening)
  is_note = notes.is_note(words[start..])
  var end = start + (accepted_note.closed_size(words[start..]) else 1), is_wrapped = false
  while end < words.size {
    // A note isn't read for terms, so it mustn't take in what's written after it.
    if is_note and words[end - 1].text == "]" { break }

    // An item may directly follow its section's number or its parent's marker, or the caption of
    // either.
    may_share_line = words[end].text == "(" and match opening {
      :numbered(_) =>
        end == after_caption or follows_plain_caption(words, figures, after_opening, end)
      :item(own) =>
        end == after_opening or follows_item_caption(words, figures, own, after_opening, end)
      :plain => false
    }

    if may_share_line and markers.at(words, end) is not none { break }

    if words[end].begins_line() {
      ends_heading = end == after_caption and after_caption > after_opening
      if ends_heading
          or notes.is_note(words[end..])
          or is_first_entry(words, opening, start, end)
          or numbered_lists.number_at(words, end, listed) is not none
          or is_below_figure(words, end)
          or (begins_clause(words, figures, end, is_wrapped or fills_first_line(words, start, end))
            and not is_wrapped_number(words, after_opening, end, opening, earlier)
            and not lead_ins.is_wrapped_term(
              words,
              Span { start, end: min(after_caption, end) },
              end,
            ))
          or is_in_sequence(words, figures, end, opening, earlier) {
        break
      }

      if end > after_caption and not follows_pause(words, end) { is_wrapped = true }
    }

    end += 1
  }

  is_title = opening is :plain and is_title(words[start..end])
  body = Span { start: if is_title { end } else { min(after_caption, end) }, end }
  Clause {
    opening,
    span: tokens.extent(words[start..end]),
    tokens: Span { start, end },
    body,
    is_entry: opens_with_term(words, start, body),
  }
}

fn opening_at(words: [Token], at: Size) -> (Opening, Size) {
  if headings.heading_at(words, at) is some((number, end)) { return (:numbered(number), end) }
  if words[at].is_one_of(["•", "-", "*"]) and not is_joined(words, at + 1) {
    return (:item(""), at + 1)
  }

  if markers.at(words, at) is some(marker) { return (:item(marker), at + markers.size) }

  (:plain, at)
}

// Whether a number, a marker or a bullet is at this position.
pub fn begins_with_marker(words: [Token], at: Size) -> Bool {
  at < words.size and opening_at(words, at).0 is not :plain
}

fn is_joined(words: [Token], at: Size) -> Bool {
  words.get(at) is some(token) and token.gap is :joined
}

// Some drafts give every item its section's number, as in "5.4(b)", which opens no new section.
fn after_repeated_number(words: [Token], at: Size, earlier: [Clause]) -> Size {
  (number, end) = headings.heading_at(words, at) else return at
  is_repeated = is_joined(words, end) and latest_number(earlier) == number
  if is_repeated { end } else { at }
}

// An item only has a caption if more follows it, since "(a) Management Fees." is an item's text.
fn caption_end(words: [Token], opening: Opening, at: Size) -> Size {
  end = headings.caption_end(words, at)
  match opening {
    :numbered(_) => end
    :item(_) => if words.get(end) is some(next) and not next.begins_line() { end } else { at }
    :plain => at
  }
}

// A draft that's wrapped by hand has blank lines between its paragraphs, and lines about as wide
// as a page. That's all there is to go by if a paragraph's first line ends with a sentence.
fn fills_first_line(words: [Token], start: Size, end: Size) -> Bool {
  start > 0
    and words[start].gap is :blank_line
    and 60 <= tokens.extent(words[start..end]).size() <= 100
}

// In a paragraph that's wrapped, a line may end with a sentence, or begin with a number, by chance.
fn begins_clause(words: [Token], figures: Set<Size>, at: Size, is_wrapped: Bool) -> Bool {
  if words[at].gap is :blank_line { return true }

  match opening_at(words, at).0 {
    :numbered(_) if figures.has(at) => follows_period(words, at) and not is_wrapped
    :numbered(_) => not is_led_to(words, at)
    :item(_) => follows_pause(words, at) or follows_period(words, at) or is_at(words, at - 1, [","])
    :plain if words[at].is_quote() => follows_pause(words, at)
    :plain => follows_period(words, at) and not is_wrapped
  }
}

// Whether a line is an entry below a colon, or below a title that begins at `clause`.
fn is_first_entry(words: [Token], opening: Opening, clause: Size, at: Size) -> Bool {
  follows_title = opening is :plain and headings.caption_end(words, clause) == at
  if follows_title or is_at(words, at - 1, [":"]) { return line_opens_with_term(words, at) }

  is_at(words, at - 1, ["–", "-"])
    and line_opens_with_term(words, at)
    and lead_ins.ends_at_dash(words, opening_at(words, clause).1, at)
}

fn line_opens_with_term(words: [Token], at: Size) -> Bool {
  (start, end) = (opening_at(words, at).1, headings.line_end(words, at))
  start < end and opens_with_term(words, at, Span { start, end })
}

// Whether a sentence or an entry begins below a line such as "30 June 2027" or "65 Broadway".
fn is_below_figure(words: [Token], at: Size) -> Bool {
  line = words[..at].find_last_where(word => word.begins_line()) else 0
  words[line].text[0].is_digit()
    and line + 1 < at
    and headings.caption_end(words, line + 1) == at
    and ((words[at].is_capitalized() and phrases.opens_sentence(words, at))
      or line_opens_with_term(words, at))
}

// In the middle of a sentence, a line's number may be a year, a sum or a reference. So it takes the
// next number in the draft, or a heading on a line of its own, to begin a section there. `start` is
// where the words of the current clause begin.
fn is_wrapped_number(
  words: [Token],
  start: Size,
  at: Size,
  current: Opening,
  earlier: [Clause],
) -> Bool {
  (number, end) = headings.heading_at(words, at) else return false
  is_in_mid_sentence(words, start, at)
    and not headings.has_line_to_itself(words, end)
    and not number.could_follow(current.number() else latest_number(earlier))
}

// Whether the line above a number stops in the middle of a sentence.
fn is_in_mid_sentence(words: [Token], start: Size, at: Size) -> Bool {
  if words[at].gap is :blank_line { return false }
  if any from in max(at - 6, 0)..at { after_phrase(words, from, abbreviated_statutes) == at } {
    return true
  }

  if follows_pause(words, at) { return false }

  last = words[at - 1]
  if last.is_lowercase() or last.text == "," or phrases.is_month(last) { return true }

  // A bare number is only a reference after a word such as "Rule".
  may_be_reference =
    last.is_capitalized() or not (headings.is_numeric(words, at) or last.is_one_of(["]", "–", "-"]))
  (headings.rank_named(last) is not none and words.get(at - 2)?.is_lowercase() == true)
    or (may_be_reference and not follows_period(words, at) and not follows_titles(words, start, at))
}

// Whether the lines since the last pause are like a caption or an address.
fn follows_titles(words: [Token], start: Size, at: Size) -> Bool {
  for before in reverse start..at {
    if not headings.suits_title(words[before]) { return false }
    if words[before].begins_line() and follows_pause(words, before) { break }
  }

  true
}

fn Opening.number(self) -> Number? {
  if self is :numbered(number) { number } else { none }
}

fn latest_number(earlier: [Clause]) -> Number? {
  (try earlier.last_where(clause => clause.opening is :numbered(_))).opening.number()
}

// The caption of "5.4 Notice periods. (a) It" reads like a sentence, so it takes a (b) below to
// show that the marker begins an item.
fn follows_plain_caption(words: [Token], figures: Set<Size>, caption: Size, at: Size) -> Bool {
  follows_first_sentence(words, caption, at) and next_below(words, figures, at) is not none
}

// The same goes for an item's caption, but only if the marker is the first of a new list. So "(a)
// Fees. (b) It waits" is one item, and it takes a (ii) below to nest an (i) in "(h) Fees."
fn follows_item_caption(
  words: [Token],
  figures: Set<Size>,
  parent: Str,
  caption: Size,
  at: Size,
) -> Bool {
  marker = markers.at(words, at) else return false
  if parent.is_empty()
      or not markers.can_be_at(marker, 1)
      or not follows_first_sentence(words, caption, at)
      or wording.opens_with_term(words, Span { start: caption, end: at }) {
    return false
  }

  (headings.caption_end(words, caption) == at and not markers.is_next(parent, marker))
    or (next_below(words, figures, at) is some(second) and markers.can_be_at(second, 2))
}

fn follows_first_sentence(words: [Token], start: Size, at: Size) -> Bool {
  follows_period(words, at) and every before in start + 1..at { not follows_period(words, before) }
}

// A list needs no punctuation. So a marker at the start of a line also begins an item if it comes
// next after an item above it, or is the first of a list that goes on below.
fn is_in_sequence(
  words: [Token],
  figures: Set<Size>,
  at: Size,
  current: Opening,
  earlier: [Clause],
) -> Bool {
  marker = markers.at(words, at) else return false
  not is_reference(words, at)
    and markers.readings(marker).any(
      reading => (current is :item(_) and follows_an_item(reading, current, earlier))
        or (reading.position == 1 and next_below(words, figures, at) is not none)
    )
}

fn follows_an_item(reading: Ordinal, current: Opening, earlier: [Clause]) -> Bool {
  for back in 0..=earlier.size {
    opening = if back == 0 { current } else { earlier[earlier.size - back].opening }
    if opening is :numbered(_) { break }
    :item(marker) = opening else continue
    above = markers.readings(marker)
    if above.any(each => each.next() == reading) { return true }

    // The list is already past it.
    if above.last() == reading or above.last() == reading.next() { break }
  }

  false
}

// The marker that goes on from the one at a position, if it begins a line of the same section
// before another list has begun in the same way.
fn next_below(words: [Token], figures: Set<Size>, at: Size) -> Text? {
  marker = try markers.at(words, at)
  var listed: Int? = none
  for later in at + 1..words.size {
    if numbered_lists.number_at(words, later, listed) is some(number) {
      listed = number
    } else if words[later].begins_line() and not figures.has(later) {
      (opening, _) = opening_at(words, later)
      if (opening is :numbered(_) and not is_led_to(words, later)) or opening == :item(marker) {
        break
      }

      :item(below) = opening else continue
      if markers.is_next(marker, below) { return below }
      if markers.path_at(words, later).0.ends_with(marker) { break }
    } else if words[later].text == "("
        and follows_period(words, later)
        and markers.at(words, later) == marker {
      break
    }
  }

  none
}

// Whether a marker is like the last in "under clause (b)" or "under clauses (a) and (b)".
fn is_reference(words: [Token], at: Size) -> Bool {
  markers.after_unit(words, at - 1) == at
    or markers.is_plural_unit(words[at - 1])
    or (is_at(words, at - 1, ["and", "or", "through"])
      and markers.at(words, at - 1 - markers.size) is not none)
}

// Whether the line above a number ends with a word such as "under".
fn is_led_to(words: [Token], at: Size) -> Bool {
  word = words[at - 1]
  not follows_pause(words, at)
    and (word.is_one_of([
      "and", "at", "by", "in", "of", "or", "see", "than", "this", "to", "under", "with",
    ])
      or word.is_one_of(["sections", "clauses"])
      or headings.rank_named(word) is some(:section))
}

fn is_title(words: [Token]) -> Bool {
  words.all(word => headings.suits_title(word) and not word.is_one_of(["\"", "“", "‘"]))
    and not is_at(words, words.size - 1, [".", ",", ";"])
}

pub fn Clause.is_in_numbered_list(self, words: [Token]) -> Bool {
  @opening == :item("") and words[@tokens.start].is_number()
}

// The position after its number or marker, or after both if it has them.
pub fn Clause.after_opening(self, words: [Token]) -> Size {
  if @is_in_numbered_list(words) { return @tokens.start + 2 }

  (written, end) = opening_at(words, @tokens.start)
  if written is :numbered(_) and @opening is :item(_) { opening_at(words, end).1 } else { end }
}

pub fn Clause.sentences(self, words: [Token]) -> List<Span> {
  var found = List<Span>(), start = @body.start
  for end in @body.start + 1..=@body.end {
    if end == @body.end or follows_period(words, end) {
      found.push(Span { start, end })
      start = end
    }
  }

  found
}

pub fn opens_with_term(words: [Token], start: Size, body: Span) -> Bool {
  var end = min(body.start + 1, body.end)
  while end < body.end and not follows_period(words, end) { end += 1 }
  wording.opens_with_term(words, Span { start: body.start, end })
    or wording.opens_with_other_term(
      words[body.start..end],
      may_lack_quotes: is_at(words, start - 1, [".", ":"]),
    )
}

// It's empty in a heading, unless that's a lead-in such as "In Article II:".
pub fn Clause.last_sentence(self, words: [Token]) -> [Token] {
  if @body.size() == 0 and @ends_with_colon(words) {
    return words[@after_opening(words)..@tokens.end]
  }

  var start = max(@body.end - 1, @body.start)
  while start > @body.start and not follows_period(words, start) { start -= 1 }
  words[start..@body.end]
}

// A long dash does the same job, and so does a short one after a limit.
pub fn Clause.ends_with_colon(self, words: [Token]) -> Bool {
  is_at(words, @tokens.end - 1, [":", "—"])
    or (is_at(words, @tokens.end - 1, ["–", "-"])
      and lead_ins.ends_at_dash(words, @after_opening(words), @tokens.end))
}

// Whether paragraphs may come between the entries below it, without ending their list.
pub fn Clause.heads_entries(self, words: [Token]) -> Bool {
  @ends_with_colon(words) or (not @is_entry and lead_ins.limiting(words, self) is not none)
}

// Whether it ends with a colon, or with words such as "as follows."
pub fn Clause.points_below(self, words: [Token]) -> Bool {
  @ends_with_colon(words) or is_at(words, @tokens.end - 2, ["following", "follows"])
}

pub fn Clause.introduces_list(self, words: [Token]) -> Bool {
  last = @last_sentence(words)
  @heads_entries(words)
    or last.any(word => word.is_one_of(["meanings", "definitions"]))
    or any at in 0..last.size {
      is_at(last, at, ["following"]) and is_at(last, at + 1, ["terms"])
    }
}

// Whether it leads into what's next. "The following terms apply." does, but not every sentence
// about definitions.
pub fn Clause.leads_on(self, words: [Token]) -> Bool {
  @points_below(words)
    or is_at(words, @tokens.end - 1, [","])
    or (@introduces_list(words)
      and @last_sentence(words).any(word => word.is_one_of(["below", "following", "these"])))
}

// Whether a paragraph begins another list of definitions, with an entry of its own or the one
// that's next. One for "this definition" only goes on with the definition above.
pub fn begins_entries(clauses: [Clause], words: [Token], at: Size) -> Bool {
  clause = clauses[at]
  if clause.opening is not :plain or clause.is_entry { return false }

  is_above_entry = clauses.get(at + 1)?.is_entry == true
  if lead_ins.limiting(words, clause) is some(lead) {
    return (lead.end < clause.tokens.end or is_above_entry)
      and not lead_ins.is_for_one_definition(words[lead.start..lead.end])
  }

  is_above_entry
    and clause.leads_on(words)
    and not lead_ins.is_for_one_definition(clause.last_sentence(words))
}

// The clause that an offset is in, or else the last one before it.
pub fn position_at(clauses: [Clause], offset: Size) -> Size? {
  Size.of(clauses.partition_point(clause => clause.span.start <= offset) - 1)
}
