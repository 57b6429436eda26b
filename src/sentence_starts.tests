import ./division

// These come before a capital "A".
table Before | text: Str          | is_plain: Bool | is_article: Bool | position: Position {
  nothing    | ""                 | true           | true             | :first
  colon      | "It says: "        | true           | true             | :first
  quote      | "It says: “"       | false          | true             | :first
  marker     | "It says: (a) "    | false          | true             | :first
  caption    | "Notice periods\n" | false          | false            | :first
  pause      | "It waits; (b) "   | false          | true             | :unsure
  semicolon  | "It waits; "       | false          | false            | :unsure
  label      | "It sells Class "  | false          | false            | :middle
}

test "each job has its own idea of where a sentence starts" {
  before = each(Before.all)
  words = tokens.split("{before.text}A Share is sold.")
  at = tokens.split(before.text).size
  expect is_plainly_first(words, at) == before.is_plain
  expect may_be_article(words, at, division.split(words).0[0]) == before.is_article
  expect position_of(words, at) == before.position
}
