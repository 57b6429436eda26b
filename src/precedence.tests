const general = Meaning { definition: 0, limit: none, fit: :exact }
const in_article = Meaning { definition: 1, limit: Span { start: 10, end: 40 }, fit: :exact }
const in_section = Meaning { definition: 2, limit: Span { start: 20, end: 30 }, fit: :inflected }

test "the narrowest meaning governs, up to the edges of its section" {
  governors = [9, 10, 19, 20, 29, 30, 39, 40].filter_map(
    offset => governing([general, in_section, in_article], offset)?.definition
  )
  expect governors == [0, 1, 1, 2, 2, 1, 1, 0]
  expect governing([in_section], 30) is none
}

test "among equals, an exact name governs, and then the first definition" {
  expect governing([Meaning { ..general, definition: 5, fit: :inflected }, general], 0) == general
  expect governing([general, Meaning { ..general, definition: 5 }], 0) == general
}

fn winners(spans: [(Size, Size)]) -> List<Size> {
  matches = List.filled_by(spans.size, at => Match {
    words: TokenSpan { start: spans[at].0, end: spans[at].1 },
    definition: at,
  })

  longest(matches, 6).map(winner => winner.definition)
}

expect winners([(0, 1), (0, 2), (1, 2)]) == [1]
expect winners([(0, 1), (0, 2), (1, 4)]) == [2, 0]
expect winners([(0, 2), (1, 3)]) == [0]
