// Reads the markers that begin items, such as "(b)", "(iv)" and "(A)". A marker's text includes its
// brackets.
import ./headings
import ./tokens { Token, after_phrase }

pub type Series = letters(is_upper: Bool) | numerals(is_upper: Bool) | numbers

// What a marker counts in, and how far: "(c)" is the third of the small letters.
pub data Ordinal { series: Series, position: Int }

// The number of tokens in a marker.
pub const size = 3

const units: [Str; 9] = [
  "clause", "item", "paragraph", "section", "subclause", "subparagraph", "subsection",
  "sub - clause", "sub - paragraph",
]

const plural_units: [Str; 6] = [
  "clauses", "paragraphs", "sections", "subclauses", "subparagraphs", "subsections",
]

pub fn at(words: [Token], position: Int) -> Text? {
  [open, name, close] = try words.slice(position, position + size) else return none
  if open.text != "(" or close.text != ")" or not name.is_word { return none }

  marker = "({name.text})"
  if readings(marker).is_empty() { none } else { marker }
}

// The markers in a row from a position, as in "(b)(i)", and the position after them.
pub fn path_at(words: [Token], start: Size) -> (Text, Size) {
  var path = "", end = start
  while at(words, end) is some(marker) {
    path.add(marker)
    end += size
  }

  (path, end)
}

// If the words at a position are like "clause", returns the position after them.
pub fn after_unit(words: [Token], position: Size) -> Size? { after_phrase(words, position, units) }

pub fn is_plural_unit(word: Token) -> Bool { word.is_one_of(plural_units) }

// The ways that a marker can be read. "(i)" has two: as a letter, and then as a numeral.
pub fn readings(marker: Str) -> List<Ordinal> {
  name = marker.trim_chars(ascii_set("()")).bytes
  first = name.first() else return []
  if first.is_digit() {
    number = name.filter(byte => byte.is_digit()).to_int() else return []
    return if name.size <= 2 { [Ordinal { series: :numbers, position: number }] } else { [] }
  }

  is_upper = first is 'A'..='Z'
  is_numeral = name.all(byte => byte.lower_ascii() is 'i' | 'v' | 'x')
  var found = List<Ordinal>()

  // After (z) come (aa) and (bb), or (aa) and (ab).
  if name.all(byte => byte == first) or (name.size == 2 and not is_numeral) {
    letter = Int(name[name.size - 1].lower_ascii()) - Int('a') + 1
    found.push(Ordinal { series: :letters(is_upper), position: 26 * (name.size - 1) + letter })
  }

  if is_numeral and headings.roman_value(name.upper_ascii()) is some(position) {
    found.push(Ordinal { series: :numerals(is_upper), position })
  }

  found
}

pub fn Ordinal.next(self) -> Ordinal { Ordinal { ..self, position: @position + 1 } }

// Whether a marker could have this position in its list, counting from 1.
pub fn can_be_at(marker: Str, position: Int) -> Bool {
  readings(marker).any(reading => reading.position == position)
}

// Whether one marker could come straight after another, as "(b)" does after "(a)".
pub fn is_next(marker: Str, next: Str) -> Bool {
  readings(marker).any(reading => readings(next).has(reading.next()))
}

expect is_next("(h)", "(i)") and is_next("(i)", "(ii)") and is_next("(XIX)", "(XX)")
expect is_next("(z)", "(aa)") and is_next("(zz)", "(aaa)") and is_next("(9)", "(10)")
expect not (is_next("(a)", "(B)") or is_next("(ii)", "(c)") or is_next("", ""))
expect path_at(tokens.split("(b)(iii) (Fees)"), 0) == ("(b)(iii)", 6)
