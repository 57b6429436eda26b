// Arranges a draft's items in lists, and finds how far each extends. Plain text has no indents to
// trust, so it goes by the markers. Bullets and the entries of numbered lists aren't cited, so they
// count as paragraphs here.
import ./clauses { Clause }
import ./headings
import ./lead_ins
import ./markers { Ordinal }
import ./span { Span }
import ./tokens { Token, follows_period, is_at }

// An item includes those nested in it. `path` has its parents' markers and its own: "(b)(i)". It
// owns its paragraphs if its list's next item or its caption shows that they're in it.
pub data Item { path: Text, span: Span, parent: Size?, owns_paragraphs: Bool }

// The clauses that an item is known to have so far. It may gain more, since a paragraph after an
// item only turns out to be in it when the next item of its list comes. But it has those below it
// at once if both it and the item before are captioned.
type Extent { marker: Text, first: Size, last: Size, has_paragraphs: Bool, has_next: Bool = false }

// The latest item of a list that may go on. `is_in_entry` is for a list that completes a
// definition.
type Level { item: Size, ordinal: Ordinal, is_in_entry: Bool }

// `open` runs from the outermost list, and `depth` is where the latest marker went in it, or the
// innermost list that's left if that one has closed.
type Reader {
  words: [Token],
  clauses: [Clause],
  found: List<Extent> = [],
  open: List<Level> = [],
  depth: Size = 0,
}
  claim @open.is_empty() or @depth < @open.size

// Each item comes before those that are nested in it.
pub fn find(words: [Token], clauses: [Clause]) -> List<Item> {
  var reader = Reader { words, clauses }
  for at, clause in clauses {
    match clause.opening {
      :numbered(_) => reader.open.clear()
      :item(marker) if not marker.is_empty() => reader.add_item(at, marker)
      :item(_) | :plain => reader.add_paragraph(at)
    }
  }

  var items = List<Item>()
  for extent in reader.found {
    start = clauses[extent.first].span.start
    end = if extent.has_next {
      clauses[extent.last + 1].span.start
    } else {
      clauses[extent.last].span.end
    }

    parent = innermost(items, start)
    path = "{parent.map(outer => items[outer].path) else ""}{extent.marker}"
    owns_paragraphs = extent.has_next or extent.has_paragraphs
    items.push(Item { path, span: Span { start, end }, parent, owns_paragraphs })
  }

  items
}

// The position of the innermost item that an offset is in.
pub fn innermost(items: [Item], offset: Size) -> Size? {
  var at = try Size.of(items.partition_point(item => item.span.start <= offset) - 1)
  while not items[at].span.has(offset) { at = try items[at].parent }
  at
}

fn Reader.add_item(edit self, at: Size, marker: Str) {
  // An item that shares its parent's line can't go on with an outer list.
  floor = if @shares_line(at) and not @open.is_empty() { @depth + 1 } else { 0 }
  ordinal = @reading(at, marker, floor)
  start = @clauses[at].tokens.start
  var is_in_entry = false, has_paragraphs = false
  if @list_of(ordinal, at, floor) is some(depth) {
    before = @open[depth]
    @depth = depth

    // The "(a)" of "(a)(ii)" may only repeat the item that it's in.
    if ordinal == before.ordinal and @shares_line(at + 1) {
      return @extend(depth + 1, @found[before.item].first, at)
    }

    @extend(depth, @found[before.item].first, at)
    if ordinal.position > before.ordinal.position {
      @found[before.item].last = at - 1
      @found[before.item].has_next = true
      has_paragraphs = @is_captioned(at) and @is_captioned(@found[before.item].first)
    }

    is_in_entry = before.is_in_entry
  } else {
    // A new list belongs to the clause that leads into it, or else to the latest item.
    is_led = at > 0 and not follows_period(@words, start)
    is_in_entry = @clauses.get(at - 1) is some(leader)
      and leader.is_entry
      and leader.opening is not :item(_)
      and (is_led or leader.lead_in.is_completed_below)
    if @open.last() is some(latest) {
      @extend(@open.size, if is_led { at - 1 } else { @found[latest.item].first }, at)
    }

    @depth = @open.size
  }

  @open.truncate(@depth)
  @open.push(Level { item: @found.size, ordinal, is_in_entry })
  @found.push(Extent { marker, first: at, last: at, has_paragraphs })
}

fn Reader.add_paragraph(edit self, at: Size) {
  if @open.is_empty() { return }

  if @open.find_last_where(level => @resumes_entries(@found[level.item], at)) is some(depth) {
    @extend(depth + 1, @found[@open[depth].item].last, at - 1)
  }

  holder = @open.find_last_where(
    level => @is_below_caption(level, at) or @is_listed_in(@found[level.item], at)
  )
  holders = holder.map(depth => depth + 1) else 0
  @extend(holders, at - 1, at)

  // Each definition in a list of them starts its lettering afresh.
  if @clauses[at].is_entry
      and @open[holders..].find_where(level => level.is_in_entry) is some(depth) {
    @open.truncate(holders + depth)
    @depth = min(@depth, max(@open.size - 1, 0))
  }
}

// Among the outermost `count` open items, those that have clause `from` get all up to clause `to`.
fn Reader.extend(edit self, count: Size, from: Size, to: Size) {
  for level in @open[..count] {
    if @found[level.item].last >= from { @found[level.item].last = to }
  }
}

// Whether an item has only a caption on its line, and a paragraph below. With no period, a caption
// is in the same clause as that paragraph.
fn Reader.is_captioned(self, at: Size) -> Bool {
  clause = @clauses[at]
  start = clause.after_opening
  end = headings.line_end(@words, start - 1)
  has_paragraph = if end < clause.tokens.end {
    not @words[end].is_lowercase() or @words[end - 1].is_one_of([".", ":"])
  } else {
    end == clause.tokens.end and @clauses.get(at + 1)?.opening == :plain
  }

  has_paragraph and headings.is_short_caption(@words[start..end])
}

// The next definition in a list isn't in an item of the one before.
fn Reader.is_below_caption(self, level: Level, at: Size) -> Bool {
  @found[level.item].has_paragraphs
    and @found[level.item].last + 1 == at
    and not (level.is_in_entry and @clauses[at].is_entry)
}

// Whether a paragraph is in a list that an item introduces.
fn Reader.is_listed_in(self, item: Extent, at: Size) -> Bool {
  if item.last + 1 != at { return false }
  if @clauses[at].opening is :item(_) { return true }
  if not @clauses[item.first].lead_in.may_head_list { return false }
  if @clauses[at].is_entry { return @clauses[item.first + 1].is_entry }

  start = @clauses[at].tokens.start
  @words[start].is_lowercase() or is_at(@words, start - 1, [":", "—", ";", ",", "and", "or"])
}

// Paragraphs between two entries don't end a list of definitions that an item's colon introduces.
fn Reader.resumes_entries(self, item: Extent, at: Size) -> Bool {
  @clauses[at].is_entry
    and item.last + 1 < at
    and @clauses[item.first].lead_in.heads_list
    and @clauses[item.first + 1].is_entry
    and @clauses[item.first + 1].opening == @clauses[at].opening
    and every between in item.last + 1..at {
      not lead_ins.begins_another_list(@words, @clauses, between)
    }
}

fn Reader.shares_line(self, at: Size) -> Bool {
  @clauses.get(at) is some(clause) and not @words[clause.tokens.start].begins_line()
}

// The depth of the open list that an item belongs to, or none if it starts one.
fn Reader.list_of(self, ordinal: Ordinal, at: Size, floor: Size) -> Size? {
  if @continued(ordinal, at, floor) is some(depth) { return depth }

  // Markers may be skipped or repeated. But in the middle of a sentence, one that goes back starts
  // a nested list, and so does the (x) of "the greater of (x) this and (y) that".
  depth =
    floor + try @open[floor..].find_last_where(level => level.ordinal.series == ordinal.series)
  latest = @open[depth].ordinal
  is_first = ordinal.position == 1 or ordinal == markers.readings("(x)")[0]
  is_fresh = ordinal.position < latest.position
    or (is_first and not (ordinal == latest and @shares_line(at + 1)))
  if is_fresh and not follows_period(@words, @clauses[at].tokens.start) { none } else { depth }
}

// The innermost list that has this as its next marker. One that has just ended "and (b) this." is
// only taken if there's no other.
fn Reader.continued(self, ordinal: Ordinal, at: Size, floor: Size) -> Size? {
  levels = @open[floor..]
  is_new_sentence = follows_period(@words, @clauses[at].tokens.start)
  unfinished = levels.find_last_where(
    level => level.ordinal.next() == ordinal
      and not (is_new_sentence
        and is_at(@words, @clauses[@found[level.item].first].tokens.start - 1, ["and", "or"]))
  )
  floor + (unfinished else try levels.find_last_where(level => level.ordinal.next() == ordinal))
}

// Settles whether a marker such as "(i)", "(v)" or "(x)" is a letter or a numeral.
fn Reader.reading(self, at: Size, marker: Str, floor: Size) -> Ordinal {
  readings = markers.readings(marker)
  [letter, numeral] = readings else return readings[0]

  next_numeral = @first_below(at, later => later.series == numeral.series or later == letter.next())
  if next_numeral == numeral.next() { return numeral }

  is_next_letter = @continued(letter, at, floor) is not none
  if @continued(numeral, at, floor) is not none {
    // After (u)(iv), it's the letter if (w) is to come with no other (v), or if it has numerals of
    // its own.
    leads_on = @first_below(at, later => later == letter or later == letter.next()) == letter.next()
      or @first_below(at, later => later.series == numeral.series or later.position > 1)
        == Ordinal { ..numeral, position: 1 }
    return if is_next_letter and leads_on { letter } else { numeral }
  }

  is_letter = is_next_letter
    or @first_below(at, later => later.series == letter.series) == letter.next()
    or (numeral.position is 5 | 10 and @open.last()?.ordinal.series != numeral.series)
  if is_letter { letter } else { numeral }
}

// The first reading that fits, among the markers in the rest of the section.
fn Reader.first_below(self, at: Size, fits: fn(Ordinal) -> Bool) -> Ordinal? {
  for clause in @clauses[at + 1..] {
    if clause.opening is :numbered(_) { break }
    :item(marker) = clause.opening else continue
    if markers.readings(marker).last_where(reading => fits(reading)) is some(found) { return found }
  }

  none
}
