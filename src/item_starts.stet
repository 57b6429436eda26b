// Tells a marker that begins an item from one that's only text.
part of division

// An item may directly follow its section's number or its parent's marker, or the caption of
// either.
fn Divider.item_shares_line(self, clause: OpenClause, at: Size) -> Bool {
  if @words[at].text != "(" or markers.at(@words, at) is none { return false }

  match clause.opening {
    :numbered(_) => at == clause.after_caption or @follows_plain_caption(clause.after_opening, at)
    :item(own) => at == clause.after_opening or @follows_item_caption(own, clause.after_opening, at)
    :plain => false
  }
}

// The caption of "5.4 Notice periods. (a) It" reads like a sentence, so it takes a (b) below to
// show that the marker begins an item.
fn Divider.follows_plain_caption(self, caption: Size, at: Size) -> Bool {
  follows_first_sentence(@words, caption, at) and @next_below(at) is not none
}

// The same goes for an item's caption, but only if the marker is the first of a new list. So "(a)
// Fees. (b) It waits" is one item, and it takes a (ii) below to nest an (i) in "(h) Fees."
fn Divider.follows_item_caption(self, parent: Str, caption: Size, at: Size) -> Bool {
  marker = markers.at(@words, at) else return false
  if parent.is_empty()
      or not markers.can_be_at(marker, 1)
      or not follows_first_sentence(@words, caption, at)
      or wording.opens_with_tracked_term(@words, TokenSpan { start: caption, end: at }) {
    return false
  }

  (headings.caption_end(@words, caption) == at and not markers.is_next(parent, marker))
    or (@next_below(at) is some(second) and markers.can_be_at(second, 2))
}

fn follows_first_sentence(words: [Token], start: Size, at: Size) -> Bool {
  follows_period(words, at) and every before in start + 1..at { not follows_period(words, before) }
}

// Whether the marker or the bullet that opens a line begins an item.
fn Divider.item_begins_line(self, clause: OpenClause, at: Size) -> Bool {
  follows_pause(@words, at)
    or follows_period(@words, at)
    or is_at(@words, at - 1, [","])
    or @is_in_sequence(clause.opening, at)
}

// A list needs no punctuation. So a marker at the start of a line also begins an item if it comes
// next after an item above it, or is the first of a list that goes on below.
fn Divider.is_in_sequence(self, current: Opening, at: Size) -> Bool {
  marker = markers.at(@words, at) else return false
  not is_reference(@words, at)
    and markers.readings(marker).any(
      reading => (current is :item(_) and @follows_an_item(reading, current))
        or (reading.position == 1 and @next_below(at) is not none)
    )
}

fn Divider.follows_an_item(self, reading: Ordinal, current: Opening) -> Bool {
  for back in 0..=@found.size {
    opening = if back == 0 { current } else { @found[@found.size - back].opening }
    if opening is :numbered(_) { break }
    :item(marker) = opening else continue
    above = markers.readings(marker)
    if above.any(each => each.next() == reading) { return true }

    // The list is already past it.
    if above.last() == reading or above.last() == reading.next() { break }
  }

  false
}

// The marker that goes on from the one at a position, if it begins a line of the same section
// before another list has begun in the same way.
fn Divider.next_below(self, at: Size) -> Text? {
  marker = try markers.at(@words, at)
  var list_number: Int? = none
  for later in at + 1..@words.size {
    if numbered_lists.number_at(@words, later, list_number) is some(number) {
      list_number = number
    } else if @words[later].begins_line() and not @figures.has(later) {
      (opening, _) = opening_at(@words, later)
      if (opening is :numbered(_) and not wrapped_numbers.is_led_to(@words, later))
          or opening == :item(marker) {
        break
      }

      :item(below) = opening else continue
      if markers.is_next(marker, below) { return below }
      if markers.path_at(@words, later).0.ends_with(marker) { break }
    } else if @words[later].text == "("
        and follows_period(@words, later)
        and markers.at(@words, later) == marker {
      break
    }
  }

  none
}

// Whether a marker is like the last in "under clause (b)" or "under clauses (a) and (b)".
fn is_reference(words: [Token], at: Size) -> Bool {
  markers.after_unit(words, at - 1) == at
    or markers.is_plural_unit(words[at - 1])
    or (is_at(words, at - 1, ["and", "or", "through"])
      and markers.at(words, at - 1 - markers.size) is not none)
}
