import ./division

// Returns the path of the item that each clause is in, or a dash if it's in none.
fn paths(lines: Str) -> Text {
  words = tokens.split(lines.replace("|", "\n"))
  parts = division.split(words).0
  found = find(words, parts)
  parts.map(part => innermost(found, part.span.start).map(at => found[at].path) else "-").join(" ")
}

test "an item runs to the next of its list, and the last ends with its own items" {
  expect paths("(a) One.|It goes on.|(b) Two:|(i) one; and|(ii) two.|It ends.")
    == "(a) (a) (b) (b)(i) (b)(ii) -"
  expect paths("(a) One.|(b) Two.|It goes on.|(i) One.|(ii) Two.") == "(a) (b) (b) (b)(i) (b)(ii)"
  expect paths("It pays:|(a) one; and|(b) two,||in cash.") == "- (a) (b) -"
  expect paths("(a) One.|2. Fees|It pays.|(b) Two.") == "(a) - - (b)"
}

test "the last item takes in a list that it introduces" {
  list = each("• one; and|• two.", "“Fee” means one.|“Cost” means two.", "|one; and||two.")
  expect paths("(a) It has these:|{list}|It ends.") == "(a) (a) (a) -"
  expect paths("(a) In it:|“Fee” means:|(i) one; or|(ii) two.|“Cost” means two.|It ends.")
    == "(a) (a) (a)(i) (a)(ii) (a) -"
}

test "a list that a paragraph introduces is wherever that paragraph is" {
  text = "(a) One.|It also pays:|(i) one; and|(ii) two."
  expect paths(text) == "(a) - (i) (ii)"
  expect paths("{text}|(b) Two.") == "(a) (a) (a)(i) (a)(ii) (b)"
}

test "one definition's list never runs into another's" {
  expect paths(
    "“Fee” means:|(a) one; or|(b) any of:|(i) two;|“Cost” means (a) one, (b) two, or|(c) three."
  ) == "- (a) (b) (b)(i) - (c)"
}

test "a marker may follow a bullet after a definition's list has closed" {
  expect paths("(a)||“Fund” means||(i)||“Fund” means||• (i)") == "(a) - (i) - - (i)"
}

test "markers may be skipped, repeated or used again further in" {
  expect paths("(a) One.|(c) Two.|(c) Three.|(g) Four.|(i) Five.|(j) Six.")
    == "(a) (c) (c) (g) (i) (j)"
  expect paths("(b) It pays:|(a) one; and|(b) two.|(c) It ends.") == "(b) (b)(a) (b)(b) (c)"
  expect paths("(b) It pays:|(x) one; or|(y) two.|(c) It ends.") == "(b) (b)(x) (b)(y) (c)"
  expect paths("(h) Fees. (i) One.|(ii) Two.|(i) It ends.") == "(h) (h)(i) (h)(ii) (i)"
  expect paths("(a)(i) One.|(a)(ii) Two.|(b) Three.") == "(a) (a)(i) (a)(i) (a)(ii) (b)"
}

test "an (i) is a numeral on its parent's line, or if (ii) follows its own items" {
  expect paths("(h) (i) One.|(i) Two.") == "(h) (h)(i) (i)"
  expect paths("(h) One:|(i) two:|(A) three;|(ii) four.") == "(h) (h)(i) (h)(i)(A) (h)(ii)"
  expect paths("(h) One.|(i) Two:|(i) three;|(ii) four.") == "(h) (i) (i)(i) (i)(ii)"
}
