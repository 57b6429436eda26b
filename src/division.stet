// Divides a draft into clauses. A paragraph may be on one long line, or wrapped over several.
part item_starts

import ./bare_numbers
import ./clauses { Bounds, Clause, Opening, opening_at }
import ./contents
import ./headings { Number, follows_pause }
import ./lead_ins
import ./markers { Ordinal }
import ./notes { Notes }
import ./numbered_lists
import ./phrases
import ./span { TokenSpan }
import ./term_entries
import ./tokens { Token, follows_period, is_at }
import ./wording
import ./wrapped_numbers

// `figures` has the positions of the numbers that are known to begin no section. `section` is the
// number of the latest one among the clauses that have been `found`.
type Divider {
  words: [Token],
  figures: Set<Size>,
  found: List<Bounds> = [],
  section: Number? = none,
}

// A clause whose end is yet to be found. `list_number` is that of the latest entry, while a
// numbered list is open. It's wrapped once one of its lines has stopped in mid-sentence.
type OpenClause {
  opening: Opening,
  start: Size,
  after_opening: Size,
  after_caption: Size,
  list_number: Int?,
  is_wrapped: Bool = false,
}

// The notes are set aside from the clauses, so that no meaning or item runs on into one.
pub fn split(words: [Token]) -> (List<Clause>, Notes) {
  claim clauses.are_in_order(result.0)

  // It takes the sections on each side to tell whether "65 Broadway" begins one. So the draft is
  // divided again if any such line turns out not to.
  var found = divide(words, Set())
  figures = bare_numbers.out_of_sequence(words, found)
  if not figures.is_empty() { found = divide(words, figures) }

  var parts = List<Clause>(), set_aside = Notes()
  for at, bounds in found {
    // The clauses so far end before any that's still to come.
    invariant clauses.are_in_order(parts) and every earlier in parts {
      every later in at..found.size { earlier.tokens.end <= found[later].tokens.start }
    }

    own = bounds.tokens.of(words)
    if notes.kind_of(own) is some(kind) {
      set_aside.add(kind, own)
    } else {
      parts.push(Clause(words, bounds))
    }
  }

  (parts, set_aside)
}

spec fn are_in_order(found: [Bounds]) -> Bool {
  every i in 0..found.size {
    every j in 0..i { found[j].tokens.end <= found[i].tokens.start }
  }
}

fn divide(words: [Token], take figures: Set<Size>) -> List<Bounds> {
  claim are_in_order(result)

  table_of_contents = contents.find(words)
  var divider = Divider { words, figures }, start = 0, list_number: Int? = none
  while start < words.size {
    // Each clause so far ends before the next begins.
    invariant are_in_order(divider.found)
      and every earlier in divider.found { earlier.tokens.end <= start }

    open = divider.list_entry_at(start, list_number) else divider.clause_at(start, list_number)
    list_number = open.list_number

    var clause = divider.finish(open)
    if table_of_contents is some(lines) and lines.has(start) { clause.opening = :plain }
    start = clause.tokens.end
    if clause.opening is :numbered(number) { (divider.section, list_number) = (number, none) }
    if numbered_lists.is_after_full_stop(words, start) { list_number = none }

    divider.found.push(clause)
  }

  take divider.found
}

// The entry of a numbered list that begins at a position, if one does. A list's "1." has to be in a
// section, and its paragraph has to lead on to a "2."
fn Divider.list_entry_at(self, start: Size, list_number: Int?) -> OpenClause? {
  number = try numbered_lists.number_at(@words, start, list_number)
  entry = @open(start, (:item(""), start + 2), number)
  if number > 1 { return entry }
  if @section is none { return none }

  var end = @end_of(entry)
  while end < @words.size and not @words[end].begins_line() {
    end = @end_of(@clause_at(end, number))
  }

  if numbered_lists.leads_on(@words[start..end]) { entry } else { none }
}

fn Divider.clause_at(self, start: Size, list_number: Int?) -> OpenClause {
  if @figures.has(start) { return @open(start, (:plain, start), list_number) }

  @open(start, opening_at(@words, @after_repeated_number(start)), list_number)
}

// Some drafts give every item its section's number, as in "5.4(b)", which opens no new section.
fn Divider.after_repeated_number(self, at: Size) -> Size {
  (number, end) = headings.heading_at(@words, at) else return at
  if tokens.is_joined(@words, end) and @section == number { end } else { at }
}

// `written` is the clause's opening, and the position after that.
fn Divider.open(self, start: Size, take written: (Opening, Size), list_number: Int?) -> OpenClause {
  (opening, after_opening) = take written
  after_caption = caption_end(@words, opening, after_opening)
  OpenClause { opening, start, after_opening, after_caption, list_number }
}

// An item only has a caption if more follows it, since "(a) Management Fees." is an item's text.
fn caption_end(words: [Token], opening: Opening, at: Size) -> Size {
  end = headings.caption_end(words, at)
  match opening {
    :numbered(_) => end
    :item(_) => if words.get(end) is some(next) and not next.begins_line() { end } else { at }
    :plain => at
  }
}

fn Divider.finish(self, clause: OpenClause) -> Bounds {
  claim result.tokens.start == clause.start

  (start, end) = (clause.start, @end_of(clause))
  is_title = clause.opening is :plain and is_title(@words[start..end])
  body = TokenSpan { start: if is_title { end } else { min(clause.after_caption, end) }, end }
  Bounds { opening: clause.opening, tokens: TokenSpan { start, end }, body }
}

fn is_title(words: [Token]) -> Bool {
  words.all(word => headings.suits_title(word) and not word.is_one_of(["\"", "“", "‘"]))
    and not is_at(words, words.size - 1, [".", ",", ";"])
}

fn Divider.end_of(self, take clause: OpenClause) -> Size {
  if notes.kind_of(@words[clause.start..]) is some(kind) {
    return kind.end(@words, clause.start, at => @ends_before(edit clause, at))
  }

  var end = clause.start + 1
  while end < @words.size and not @ends_before(edit clause, end) { end += 1 }
  end
}

// This is asked of each of a clause's positions in turn, and keeps track of whether it's wrapped.
fn Divider.ends_before(self, edit clause: OpenClause, at: Size) -> Bool {
  if @item_shares_line(clause, at) { return true }
  if not @words[at].begins_line() { return false }
  if @is_set_apart(clause, at) or @is_below_finished_line(clause, at) or @opens_afresh(clause, at) {
    return true
  }

  if at > clause.after_caption and not follows_pause(@words, at) { clause.is_wrapped = true }
  false
}

// A paragraph, a note and an entry of a numbered list each begin a clause, whatever is above.
fn Divider.is_set_apart(self, clause: OpenClause, at: Size) -> Bool {
  @words[at].gap is :blank_line
    or notes.kind_of(@words[at..]) is not none
    or numbered_lists.number_at(@words, at, clause.list_number) is not none
}

// A caption, the lead-in to an entry, a date and an address need no full stop.
fn Divider.is_below_finished_line(self, clause: OpenClause, at: Size) -> Bool {
  is_below_caption = at == clause.after_caption and clause.after_caption > clause.after_opening
  is_below_caption or @is_first_entry(clause, at) or is_below_date_or_address(@words, at)
}

// Whether a line is an entry below a colon, or below a title that's all of the open clause.
fn Divider.is_first_entry(self, clause: OpenClause, at: Size) -> Bool {
  follows_title = clause.opening is :plain and headings.caption_end(@words, clause.start) == at
  if follows_title or is_at(@words, at - 1, [":"]) { return term_entries.opens_line(@words, at) }

  is_at(@words, at - 1, ["–", "-"])
    and term_entries.opens_line(@words, at)
    and lead_ins.ends_at_dash(@words, opening_at(@words, clause.start).1, at)
}

// Whether a sentence or an entry begins below a line such as "30 June 2027" or "65 Broadway". It
// goes by that line's shape alone, since most such lines are never taken for sections.
fn is_below_date_or_address(words: [Token], at: Size) -> Bool {
  line = words[..at].find_last_where(word => word.begins_line()) else 0
  words[line].text[0].is_digit()
    and line + 1 < at
    and headings.caption_end(words, line + 1) == at
    and ((words[at].is_capitalized() and phrases.opens_sentence(words, at))
      or term_entries.opens_line(words, at))
}

// Any other line is judged by how it opens. In a paragraph that's wrapped, one may begin with a
// number or a marker, or follow the end of a sentence, by chance.
fn Divider.opens_afresh(self, clause: OpenClause, at: Size) -> Bool {
  match opening_at(@words, at).0 {
    :numbered(_) if @figures.has(at) =>
      @follows_paragraph_end(clause, at) and not @is_wrapped_number(clause, at)
    :numbered(_) => not wrapped_numbers.is_led_to(@words, at) and not @is_wrapped_number(clause, at)
    :item(_) => @item_begins_line(clause, at)
    :plain if @words[at].is_quote() =>
      follows_pause(@words, at) and not @is_wrapped_term(clause, at)
    :plain => @follows_paragraph_end(clause, at)
  }
}

// Whether the line above ends with a sentence, in a paragraph that isn't wrapped.
fn Divider.follows_paragraph_end(self, clause: OpenClause, at: Size) -> Bool {
  not clause.is_wrapped
    and follows_period(@words, at)
    and not fills_first_line(@words, clause.start, at)
}

// A draft that's wrapped by hand has blank lines between its paragraphs, and lines about as wide
// as a page. That's all there is to go by if a paragraph's first line ends with a sentence.
fn fills_first_line(words: [Token], start: Size, end: Size) -> Bool {
  start > 0
    and words[start].gap is :blank_line
    and 60 <= tokens.extent(words[start..end]).size() <= 100
}

fn Divider.is_wrapped_number(self, clause: OpenClause, at: Size) -> Bool {
  previous: Number? = if clause.opening is :numbered(own) { own } else { @section }
  wrapped_numbers.is_wrapped(@words, clause.after_opening, at, previous)
}

fn Divider.is_wrapped_term(self, clause: OpenClause, at: Size) -> Bool {
  lead_ins.is_wrapped_term(
    @words,
    TokenSpan { start: clause.start, end: min(clause.after_caption, at) },
    at,
  )
}
