// Divides a draft into clauses. A paragraph may be on one long line, or wrapped over several.
part item_starts

import ./accepted_note
import ./bare_numbers
import ./clauses { Clause, Opening, are_in_order, opening_at }
import ./contents
import ./headings { Number, follows_pause }
import ./lead_ins
import ./markers { Ordinal }
import ./notes
import ./numbered_lists
import ./phrases
import ./span { Span }
import ./tokens { Token, follows_period, is_at }
import ./wording
import ./wrapped_numbers

// It takes the sections on each side to tell whether "65 Broadway" begins one. So the draft is
// divided again if any such line turns out not to.
pub fn split(words: [Token]) -> List<Clause> {
  claim are_in_order(result)

  found = divide(words, Set())
  figures = bare_numbers.out_of_sequence(words, found)
  if figures.is_empty() { found } else { divide(words, figures) }
}

// `figures` has the positions of the numbers that are known to begin no section.
fn divide(words: [Token], figures: Set<Size>) -> List<Clause> {
  claim are_in_order(result)

  table_of_contents = contents.find(words)
  var found = List<Clause>(), start = 0

  // The number of the latest entry, while a numbered list is open.
  var listed: Int? = none
  while start < words.size {
    // Each clause so far ends before the next begins.
    invariant are_in_order(found) and every earlier in found { earlier.tokens.end <= start }

    number = numbered_lists.number_at(words, start, listed)
    is_listed = number is some(count) and (count > 1 or begins_list(words, figures, start, found))
    if is_listed { listed = number }

    var clause = clause_from(words, figures, start, found, listed, is_listed)
    if table_of_contents is some(lines) and lines.has(start) { clause.opening = :plain }
    start = clause.tokens.end
    if clause.opening is :numbered(_) or numbered_lists.is_after_full_stop(words, start) {
      listed = none
    }

    found.push(clause)
  }

  found
}

// Whether the "1." at a position is in a section, and its paragraph leads on to a "2."
fn begins_list(words: [Token], figures: Set<Size>, start: Size, earlier: [Clause]) -> Bool {
  if latest_number(earlier) is none { return false }

  var end = clause_from(words, figures, start, earlier, 1, true).tokens.end
  while end < words.size and not words[end].begins_line() {
    end = clause_from(words, figures, end, earlier, 1, false).tokens.end
  }

  numbered_lists.leads_on(words[start..end])
}

// `is_listed` is for the clause that begins with the number `listed`.
fn clause_from(
  words: [Token],
  figures: Set<Size>,
  start: Size,
  earlier: [Clause],
  listed: Int?,
  is_listed: Bool,
) -> Clause {
  claim result.tokens.start == start

  (opening, after_opening) = if is_listed {
    (Opening.item(""), start + 2)
  } else if figures.has(start) {
    (Opening.plain, start)
  } else {
    opening_at(words, after_repeated_number(words, start, earlier))
  }

  after_caption = caption_end(words, opening, after_opening)
  is_note = notes.is_note(words[start..])
  var end = start + (accepted_note.closed_size(words[start..]) else 1), is_wrapped = false
  while end < words.size {
    // A note isn't read for terms, so it mustn't take in what's written after it.
    if is_note and words[end - 1].text == "]" { break }

    // An item may directly follow its section's number or its parent's marker, or the caption of
    // either.
    may_share_line = words[end].text == "(" and match opening {
      :numbered(_) =>
        end == after_caption or follows_plain_caption(words, figures, after_opening, end)
      :item(own) =>
        end == after_opening or follows_item_caption(words, figures, own, after_opening, end)
      :plain => false
    }

    if may_share_line and markers.at(words, end) is not none { break }

    if words[end].begins_line() {
      ends_heading = end == after_caption and after_caption > after_opening
      if ends_heading
          or notes.is_note(words[end..])
          or is_first_entry(words, opening, start, end)
          or numbered_lists.number_at(words, end, listed) is not none
          or is_below_figure(words, end)
          or (begins_clause(words, figures, end, is_wrapped or fills_first_line(words, start, end))
            and not wrapped_numbers.is_wrapped(
              words,
              after_opening,
              end,
              opening.number() else latest_number(earlier),
            )
            and not lead_ins.is_wrapped_term(
              words,
              Span { start, end: min(after_caption, end) },
              end,
            ))
          or is_in_sequence(words, figures, end, opening, earlier) {
        break
      }

      if end > after_caption and not follows_pause(words, end) { is_wrapped = true }
    }

    end += 1
  }

  is_title = opening is :plain and is_title(words[start..end])
  body = Span { start: if is_title { end } else { min(after_caption, end) }, end }
  Clause {
    opening,
    span: tokens.extent(words[start..end]),
    tokens: Span { start, end },
    body,
    is_entry: clauses.opens_with_term(words, start, body),
  }
}

// Some drafts give every item its section's number, as in "5.4(b)", which opens no new section.
fn after_repeated_number(words: [Token], at: Size, earlier: [Clause]) -> Size {
  (number, end) = headings.heading_at(words, at) else return at
  is_repeated = tokens.is_joined(words, end) and latest_number(earlier) == number
  if is_repeated { end } else { at }
}

// An item only has a caption if more follows it, since "(a) Management Fees." is an item's text.
fn caption_end(words: [Token], opening: Opening, at: Size) -> Size {
  end = headings.caption_end(words, at)
  match opening {
    :numbered(_) => end
    :item(_) => if words.get(end) is some(next) and not next.begins_line() { end } else { at }
    :plain => at
  }
}

// A draft that's wrapped by hand has blank lines between its paragraphs, and lines about as wide
// as a page. That's all there is to go by if a paragraph's first line ends with a sentence.
fn fills_first_line(words: [Token], start: Size, end: Size) -> Bool {
  start > 0
    and words[start].gap is :blank_line
    and 60 <= tokens.extent(words[start..end]).size() <= 100
}

// In a paragraph that's wrapped, a line may end with a sentence, or begin with a number, by chance.
fn begins_clause(words: [Token], figures: Set<Size>, at: Size, is_wrapped: Bool) -> Bool {
  if words[at].gap is :blank_line { return true }

  match opening_at(words, at).0 {
    :numbered(_) if figures.has(at) => follows_period(words, at) and not is_wrapped
    :numbered(_) => not wrapped_numbers.is_led_to(words, at)
    :item(_) => follows_pause(words, at) or follows_period(words, at) or is_at(words, at - 1, [","])
    :plain if words[at].is_quote() => follows_pause(words, at)
    :plain => follows_period(words, at) and not is_wrapped
  }
}

// Whether a line is an entry below a colon, or below a title that begins at `clause`.
fn is_first_entry(words: [Token], opening: Opening, clause: Size, at: Size) -> Bool {
  follows_title = opening is :plain and headings.caption_end(words, clause) == at
  if follows_title or is_at(words, at - 1, [":"]) { return line_opens_with_term(words, at) }

  is_at(words, at - 1, ["–", "-"])
    and line_opens_with_term(words, at)
    and lead_ins.ends_at_dash(words, opening_at(words, clause).1, at)
}

fn line_opens_with_term(words: [Token], at: Size) -> Bool {
  (start, end) = (opening_at(words, at).1, headings.line_end(words, at))
  start < end and clauses.opens_with_term(words, at, Span { start, end })
}

// Whether a sentence or an entry begins below a line such as "30 June 2027" or "65 Broadway".
fn is_below_figure(words: [Token], at: Size) -> Bool {
  line = words[..at].find_last_where(word => word.begins_line()) else 0
  words[line].text[0].is_digit()
    and line + 1 < at
    and headings.caption_end(words, line + 1) == at
    and ((words[at].is_capitalized() and phrases.opens_sentence(words, at))
      or line_opens_with_term(words, at))
}

fn latest_number(earlier: [Clause]) -> Number? {
  (try earlier.last_where(clause => clause.opening is :numbered(_))).opening.number()
}

fn is_title(words: [Token]) -> Bool {
  words.all(word => headings.suits_title(word) and not word.is_one_of(["\"", "“", "‘"]))
    and not is_at(words, words.size - 1, [".", ",", ";"])
}
