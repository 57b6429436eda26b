// The sections and items of a draft, and how far each extends.
import ./clauses { Clause }
import ./headings { Number, Rank }
import ./items { Item }
import ./span { Span }
import ./tokens { Token }

// A section includes those nested in it. It's implied if it has no line of its own, as Section 4
// doesn't in a draft that goes from 3.9 to 4.1.
pub data Section { number: Number, label: Text, span: Span, is_implied: Bool }

// Each section comes before those that are nested in it.
pub type Outline { sections: List<Section>, items: List<Item> }

pub fn Outline.new(words: [Token], clauses: [Clause], text_size: Size) -> Outline {
  var sections = List<Section>(), open = List<Size>()
  for clause in clauses {
    :numbered(number) = clause.opening else continue
    while open.last() is some(last) and not encloses(sections[last].number, number) {
      sections[last].span = Span { start: sections[last].span.start, end: clause.span.start }
      _ = open.pop()
    }

    for level in levels(number) {
      if open.any(each => sections[each].number == level) { continue }

      outermost = open.first().map(first => sections[first].number)
      label = if outermost is some(outer) and outer.rank is :attachment {
        "{outer.title}, {level.title}"
      } else {
        level.title
      }

      span = Span { start: clause.span.start, end: text_size }
      open.push(sections.size)
      sections.push(Section { number: level, label, span, is_implied: level != number })
    }
  }

  Outline { sections, items: items.find(words, clauses) }
}

pub fn encloses(outer: Number, inner: Number) -> Bool {
  Int(outer.rank) < Int(inner.rank)
    or (outer.rank is :section and inner.rank is :section and inner.key.starts_with("{outer.key}."))
}

// For 4.2.1, these are 4, 4.2 and 4.2.1.
fn levels(number: Number) -> List<Number> {
  var found = List<Number>()
  for at, byte in number.key.bytes {
    if byte == '.' and number.rank is :section {
      found.push(headings.section_number(number.key[..at]))
    }
  }

  found + [number]
}

// Each section and then each item, with its label.
pub fn Outline.extents(self) -> List<(Text, Span)> {
  @sections.map(section => (section.label, section.span))
    + @items.map(item => (@label(item.span.start), item.span))
}

// The sections that an offset is in, from the outermost. The end of the text is in the last one.
pub fn Outline.around(self, offset: Size) -> List<Section> {
  before = @sections[..@sections.partition_point(section => section.span.start <= offset)]
  innermost = before.last() else return []
  before.filter(section => section.span.end >= innermost.span.end)
}

// What "this Section" or "this Article" means at an offset.
pub fn Outline.enclosing(self, rank: Rank, offset: Size) -> Section? {
  try @around(offset).first_where(section => section.number.rank == rank and not section.is_implied)
}

// What a reference at an offset points to. Numbering may start again, as in a Schedule, so the
// section in the nearest surroundings is taken, and otherwise the first.
pub fn Outline.referred_to(self, number: Number, offset: Size) -> Section? {
  matching = @sections.filter(section => section.number.is_same_as(number))
  for _, outer in reverse @around(offset) {
    if matching.first_where(section => outer.span.has(section.span.start)) is some(near) {
      return near
    }
  }

  try matching.first()
}

// The innermost item that an offset is in.
pub fn Outline.item_at(self, offset: Size) -> read Item? {
  @items[try items.innermost(@items, offset)]
}

// The items that an offset is in, from the outermost.
pub fn Outline.items_around(self, offset: Size) -> List<Item> {
  var found = List<Item>(), next = items.innermost(@items, offset)
  while next is some(at) {
    found.push(@items[at])
    next = @items[at].parent
  }

  found.reversed()
}

// The item that's cited by a label, within an area. Several lists in a section may have the same
// markers, and then only the one in the paragraph that cites it will do.
pub fn Outline.item_cited(self, label: Str, area: Span, paragraph: Span) -> Item? {
  rest = @items[@items.partition_point(item => item.span.start < area.start)..]
  matching = rest[..rest.partition_point(item => item.span.start < area.end)].filter(
    item => label.ends_with(item.path) and @label(item.span.start) == label
  )
  if matching is [only] { return only }
  try matching.first_where(item => item.span.overlaps(paragraph))
}

// What "clause (b)" means in a paragraph: the (b) that it's in, or else the nearest one.
pub fn Outline.item_near(self, path: Str, paragraph: Span) -> Item? {
  around = @items_around(paragraph.start)
  if around.last_where(item => item.path.ends_with(path)) is some(own) { return own }

  for _, outer in reverse around {
    if @item_cited(@label(outer.span.start) + path, outer.span, paragraph) is some(item) {
      return item
    }
  }

  everywhere = Span { start: 0, end: (try @items.last()).span.end }
  area = @around(paragraph.start).last()?.span else everywhere
  @item_cited(@section_label(paragraph.start) + path, area, paragraph)
}

// Says where an offset is, as in "Section 4.2(a)(i)".
pub fn Outline.label(self, offset: Size) -> Text {
  place = @section_label(offset)
  if @item_at(offset) is some(item) { place + item.path } else { place }
}

fn Outline.section_label(self, offset: Size) -> Text {
  before = @sections.partition_point(section => section.span.start <= offset)
  if before == 0 { "Preamble" } else { @sections[before - 1].label }
}
