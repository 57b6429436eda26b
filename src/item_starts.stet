// Tells a marker that begins an item from one that's only text, where no punctuation settles it.
part of division

// The caption of "5.4 Notice periods. (a) It" reads like a sentence, so it takes a (b) below to
// show that the marker begins an item.
fn follows_plain_caption(words: [Token], figures: Set<Size>, caption: Size, at: Size) -> Bool {
  follows_first_sentence(words, caption, at) and next_below(words, figures, at) is not none
}

// The same goes for an item's caption, but only if the marker is the first of a new list. So "(a)
// Fees. (b) It waits" is one item, and it takes a (ii) below to nest an (i) in "(h) Fees."
fn follows_item_caption(
  words: [Token],
  figures: Set<Size>,
  parent: Str,
  caption: Size,
  at: Size,
) -> Bool {
  marker = markers.at(words, at) else return false
  if parent.is_empty()
      or not markers.can_be_at(marker, 1)
      or not follows_first_sentence(words, caption, at)
      or wording.opens_with_term(words, Span { start: caption, end: at }) {
    return false
  }

  (headings.caption_end(words, caption) == at and not markers.is_next(parent, marker))
    or (next_below(words, figures, at) is some(second) and markers.can_be_at(second, 2))
}

fn follows_first_sentence(words: [Token], start: Size, at: Size) -> Bool {
  follows_period(words, at) and every before in start + 1..at { not follows_period(words, before) }
}

// A list needs no punctuation. So a marker at the start of a line also begins an item if it comes
// next after an item above it, or is the first of a list that goes on below.
fn is_in_sequence(
  words: [Token],
  figures: Set<Size>,
  at: Size,
  current: Opening,
  earlier: [Clause],
) -> Bool {
  marker = markers.at(words, at) else return false
  not is_reference(words, at)
    and markers.readings(marker).any(
      reading => (current is :item(_) and follows_an_item(reading, current, earlier))
        or (reading.position == 1 and next_below(words, figures, at) is not none)
    )
}

fn follows_an_item(reading: Ordinal, current: Opening, earlier: [Clause]) -> Bool {
  for back in 0..=earlier.size {
    opening = if back == 0 { current } else { earlier[earlier.size - back].opening }
    if opening is :numbered(_) { break }
    :item(marker) = opening else continue
    above = markers.readings(marker)
    if above.any(each => each.next() == reading) { return true }

    // The list is already past it.
    if above.last() == reading or above.last() == reading.next() { break }
  }

  false
}

// The marker that goes on from the one at a position, if it begins a line of the same section
// before another list has begun in the same way.
fn next_below(words: [Token], figures: Set<Size>, at: Size) -> Text? {
  marker = try markers.at(words, at)
  var listed: Int? = none
  for later in at + 1..words.size {
    if numbered_lists.number_at(words, later, listed) is some(number) {
      listed = number
    } else if words[later].begins_line() and not figures.has(later) {
      (opening, _) = opening_at(words, later)
      if (opening is :numbered(_) and not wrapped_numbers.is_led_to(words, later))
          or opening == :item(marker) {
        break
      }

      :item(below) = opening else continue
      if markers.is_next(marker, below) { return below }
      if markers.path_at(words, later).0.ends_with(marker) { break }
    } else if words[later].text == "("
        and follows_period(words, later)
        and markers.at(words, later) == marker {
      break
    }
  }

  none
}

// Whether a marker is like the last in "under clause (b)" or "under clauses (a) and (b)".
fn is_reference(words: [Token], at: Size) -> Bool {
  markers.after_unit(words, at - 1) == at
    or markers.is_plural_unit(words[at - 1])
    or (is_at(words, at - 1, ["and", "or", "through"])
      and markers.at(words, at - 1 - markers.size) is not none)
}
