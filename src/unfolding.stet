// A term with its meaning opened out after it, and the meanings of the terms in that, and so on:
//
//     Fee ⟦2% of the Value ⟦cash less the Fee ↻⟧⟧
//
// Each definition is opened only once, at the first level where it's met. So an unfolding ends, and
// is never much longer than the definitions themselves.
import ./analysis { Analysis }
import ./span { Span }

// A definition that's open. `at` is the offset of the use that it follows, in its parent's meaning,
// or the end of that meaning if it's borrowed.
type Opened { level: Size, parent: Size?, at: Size }

// `term` is where the root is written, and `opened` is keyed by definition.
pub type Unfolding {
  pub readonly term: Span,
  pub readonly root: Size,
  pub readonly levels: Size = 1,
  opened: Map<Size, Opened>,
}

pub type Role = wording | term | bracket | circle

pub data Piece { text: Text, level: Size, role: Role }

pub fn Unfolding.new(root: Size, term: Span) -> Unfolding {
  Unfolding {
    term,
    root,
    opened: Map.of_pairs([(root, Opened { level: 1, parent: none, at: term.start })]),
  }
}

// Opens one more level, and returns false if there's none.
pub fn Unfolding.deepen(edit self, terms: Analysis) -> Bool {
  before = @opened.size
  for parent in @opened.keys().filter(number => @opened[number].level == @levels) {
    definition = terms.definitions[parent]
    for use in terms.uses_in(definition.meaning) { @open(use.definition, parent, use.span.start) }
    if definition.lender is some(lender) { @open(lender, parent, definition.meaning.end) }
  }

  if @opened.size == before { return false }
  @levels += 1
  true
}

fn Unfolding.open(edit self, number: Size, parent: Size, at: Size) {
  _ = @opened.get_or_insert(number, Opened { level: @levels + 1, parent, at })
}

// Closes the deepest level, and returns false if that's the only one.
pub fn Unfolding.fold(edit self) -> Bool {
  if @levels <= 1 { return false }

  @levels -= 1
  @opened.retain((_, opened) => opened.level <= @levels)
  true
}

// What's shown after the term.
pub fn Unfolding.pieces(self, terms: Analysis) -> List<Piece> {
  var pieces = List<Piece>()
  @add_meaning(edit pieces, terms, @root)
  pieces
}

fn Unfolding.add_meaning(self, edit pieces: List<Piece>, terms: Analysis, number: Size) {
  level = @opened[number].level
  meaning = terms.definitions[number].meaning
  pieces.push(Piece { text: " ⟦", level, role: :bracket })
  var done = meaning.start
  for use in terms.uses_in(meaning) {
    // A term may reach across the edge of a meaning that's cut from the middle of a sentence.
    if use.span.start < meaning.start or use.span.end > meaning.end { continue }

    between = terms.wording(Span { start: done, end: use.span.start })
    pieces.push(Piece { text: on_one_line(between), level, role: :wording })
    pieces.push(Piece { text: on_one_line(use.span.of(terms.text)), level, role: :term })
    done = use.span.end
    @add_nested(edit pieces, terms, use.definition, number, use.span.start)
  }

  rest = terms.wording(Span { start: done, end: meaning.end })
  pieces.push(Piece {
    text: on_one_line(rest.trim_end_chars(ascii_set(".;,"))),
    level,
    role: :wording,
  })

  if terms.definitions[number].lender is some(lender) {
    @add_nested(edit pieces, terms, lender, number, meaning.end)
  }

  pieces.push(Piece { text: "⟧", level, role: :bracket })
}

// Adds a definition's meaning if this is where it was opened, or a mark if it closes a circle.
fn Unfolding.add_nested(
  self,
  edit pieces: List<Piece>,
  terms: Analysis,
  number: Size,
  parent: Size,
  at: Size,
) {
  if @opened.get(number) is some(opened) and opened.parent == parent and opened.at == at {
    @add_meaning(edit pieces, terms, number)
  } else if @is_within(parent, number) {
    pieces.push(Piece { text: " ↻", level: @opened[parent].level, role: :circle })
  }
}

// Whether one open definition is another, or is shown inside it.
fn Unfolding.is_within(self, inner: Size, outer: Size) -> Bool {
  var current = inner
  while current != outer { current = @opened[current].parent else return false }
  true
}

fn on_one_line(text: Str) -> Text {
  var line = ""
  for char in text.chars {
    if not char.is_space() {
      line.push_char(char)
    } else if not line.ends_with(" ") {
      line.push(' ')
    }
  }

  line
}
