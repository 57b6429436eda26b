// In a list of definitions, the paragraphs between two entries are part of the first.
part of definitions

// An entry begins at `start`, among the draft's tokens. That's the start of its clause, unless it's
// on its lead-in's line.
data EntryPlace { clause: Size, start: Size }

fn Reader.find_later_paragraphs(edit self) {
  // The clauses that head the open lists, and the last clauses of the meanings that are still going
  // on.
  var heads = List<Size>(), meanings = List<Size>()
  for at, clause in @clauses {
    heads.retain(head => @is_listed_under(head, at))
    meanings.retain(last => last >= at)
    if clause.is_entry {
      var last = @last_of_list(at)
      if @interval_after(at, last) is some(interval)
          and meanings.all(outer => interval.next <= outer)
          and @are_in_one_list(at, interval.next, heads) {
        entry = EntryPlace { clause: at, start: clause.tokens.start }
        for later in last + 1..interval.next { @entry_above[later] = entry }
        last = interval.last
        @ends[at] = @clauses[last].tokens.end
      }

      meanings.push(last)
    }

    if clause.lead_in.heads_list { heads.push(at) }
    if not clause.is_entry and clause.lead_in.run_in_limit() is some(limit) and limit.is_narrow {
      @pass_paragraphs_below(EntryPlace { clause: at, start: limit.words.end })
    }
  }
}

// A list that begins on its lead-in's line may also have paragraphs before its next entry. They
// don't end the list, but they're no part of a meaning.
fn Reader.pass_paragraphs_below(edit self, entry: EntryPlace) {
  last = @last_of_list(entry.clause)
  interval = @interval_after(entry.clause, last) else return
  if @entry_above.has(entry.clause)
      or @clauses[last + 1..interval.next].any(each => each.opening is :numbered(_)) {
    return
  }

  for later in last + 1..interval.next { @entry_above[later] = entry }
}

// `last` is the last clause that's in an entry's meaning, and `next` is the next entry or its
// lead-in.
data Interval { last: Size, next: Size }

// It's none unless something comes between the end of an entry's own list and the next entry.
fn Reader.interval_after(self, entry: Size, own_last: Size) -> Interval? {
  var last = own_last, at = own_last + 1
  loop {
    clause = try @clauses.get(at)
    if clause.is_entry or lead_ins.begins_another_list(@words, @clauses, at) {
      return if at > own_last + 1 { Interval { last, next: at } } else { none }
    }

    if clause.opening is not :plain {
      if not @is_nested(@clauses[entry], clause) { return none }
    } else if not @leads_into_entry(at) {
      last = @last_within(entry, at)
    }

    at = max(at, last) + 1
  }
}

// The last clause of a later paragraph's own list. The next entry isn't in that, even with a
// bullet.
fn Reader.last_within(self, entry: Size, paragraph: Size) -> Size {
  list = @clauses[paragraph + 1..@last_of_list(paragraph) + 1]
  paragraph
    + (list.find_where(each => each.is_entry and not @is_nested(@clauses[entry], each))
      else list.size)
}

// A title does, and so may a paragraph for "this definition". But if that one's entries have
// markers, they're its own list.
fn Reader.leads_into_entry(self, at: Size) -> Bool {
  next = @clauses.get(at + 1) else return false
  clause = @clauses[at]
  if clause.lead_in.belongs_with_next {
    next.is_entry and next.opening is :plain
  } else {
    clause.body.size() == 0
  }
}

// An unmarked entry isn't in an open list if that began as a list of something else.
fn Reader.are_in_one_list(self, first: Size, second: Size, heads: [Size]) -> Bool {
  heads.any(
    head => (@clauses[head + 1].is_entry
        or @clauses[head].lead_in.run_in_limit() is not none
        or @clauses[first].opening is not :plain)
      and @is_listed_under(head, second)
  ) or @is_in_definitions_section(first, second)
}

fn Reader.is_in_definitions_section(self, first: Size, second: Size) -> Bool {
  @outline.around(@clauses[first].span.start).any(
    section => not section.is_implied
      and section.span.has(@clauses[second].span.start)
      and @has_definitions_caption(section)
  )
}

fn Reader.has_definitions_caption(self, section: Section) -> Bool {
  heading = clauses.position_at(@clauses, section.span.start) else panic("a clause begins it")
  caption = headings.caption_at(@words, @clauses[heading].after_opening)
  any at in 0..caption.size {
    after_phrase(caption, at, ["definitions", "defined terms"]) is not none
  }
}
