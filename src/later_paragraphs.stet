// In a list of definitions, the paragraphs between two entries are part of the first.
part of definitions

// What's between an entry's own list and the next entry, as positions among the clauses. `last` is
// the last clause that's in its meaning.
data Interval { clauses: Span, last: Size }

fn Reader.find_later_paragraphs(edit self) {
  var colons = List<Size>()
  for at, clause in @clauses {
    colons.retain(colon => @is_listed_under(colon, at))
    if clause.is_entry and @interval_below(at) is some(interval) {
      next = interval.clauses.end
      if colons.any(colon => @lists_entries(colon, at) and @is_listed_under(colon, next))
          or @is_in_definitions_section(at, next) {
        @ends[at] = @clauses[interval.last].tokens.end
        for later in interval.clauses.start..next { @entries[later] = at }
      }
    }

    if clause.ends_with_colon(@words) { colons.push(at) }
  }
}

fn Reader.interval_below(self, entry: Size) -> Interval? {
  var last = @last_of_list(entry)
  start = last + 1
  var at = start
  loop {
    clause = try @clauses.get(at)
    if clause.is_entry or clauses.begins_entries(@clauses, @words, at) {
      return if at > start { Interval { clauses: Span { start, end: at }, last } } else { none }
    }

    if clause.opening is not :plain {
      if not @is_nested(@clauses[entry], clause) { return none }
    } else if not @leads_into_entry(at) {
      last = @last_within(entry, at)
    }

    at = max(at, last) + 1
  }
}

// The last clause of a later paragraph's own list. The next entry isn't in that, even with a
// bullet.
fn Reader.last_within(self, entry: Size, paragraph: Size) -> Size {
  list = @clauses[paragraph + 1..@last_of_list(paragraph) + 1]
  paragraph
    + (list.find_where(each => each.is_entry and not @is_nested(@clauses[entry], each))
      else list.size)
}

// A title does, and so may a paragraph for "this definition". But if that one's entries have
// markers, they're its own list.
fn Reader.leads_into_entry(self, at: Size) -> Bool {
  next = @clauses.get(at + 1) else return false
  clause = @clauses[at]
  if clause.leads_on(@words) {
    next.is_entry and next.opening is :plain
  } else {
    clause.body.size() == 0
  }
}

// An unmarked entry isn't in a colon's list if that was a list of something else.
fn Reader.lists_entries(self, colon: Size, entry: Size) -> Bool {
  @clauses[colon + 1].is_entry or @clauses[entry].opening is not :plain
}

fn Reader.is_in_definitions_section(self, first: Size, second: Size) -> Bool {
  @outline.around(@clauses[first].span.start).any(
    section => not section.is_implied
      and section.span.has(@clauses[second].span.start)
      and @has_definitions_caption(section)
  )
}

fn Reader.has_definitions_caption(self, section: Section) -> Bool {
  heading = clauses.position_at(@clauses, section.span.start) else panic("a clause begins it")
  caption = headings.caption_at(@words, @clauses[heading].after_opening(@words))
  any at in 0..caption.size {
    after_phrase(caption, at, ["definitions", "defined terms"]) is not none
  }
}
