import ./analysis { Analysis }
import ./division
import ./shown { faults, faults_in, headwords, paragraphs, reached }

// Returns the path of the item that each clause is in, or a dash if it's in none.
fn paths(lines: Str) -> Text {
  words = tokens.split(lines.replace("|", "\n"))
  parts = division.split(words).0
  found = find(words, parts)
  parts.map(part => innermost(found, part.span.start).map(at => found[at].path) else "-").join(" ")
}

test "an item runs to the next of its list, and the last ends with its own items" {
  expect paths("(a) One.|It goes on.|(b) Two:|(i) one; and|(ii) two.|It ends.")
    == "(a) (a) (b) (b)(i) (b)(ii) -"
  expect paths("(a) One.|(b) Two.|It goes on.|(i) One.|(ii) Two.") == "(a) (b) (b) (b)(i) (b)(ii)"
  expect paths("It pays:|(a) one; and|(b) two,||in cash.") == "- (a) (b) -"
  expect paths("(a) One.|2. Fees|It pays.|(b) Two.") == "(a) - - (b)"
}

test "the last item takes in a list that it introduces" {
  list = each("• one; and|• two.", "“Fee” means one.|“Cost” means two.", "|one; and||two.")
  expect paths("(a) It has these:|{list}|It ends.") == "(a) (a) (a) -"
  expect paths("(a) In it:|“Fee” means:|(i) one; or|(ii) two.|“Cost” means two.|It ends.")
    == "(a) (a) (a)(i) (a)(ii) (a) -"
}

test "a list that a paragraph introduces is wherever that paragraph is" {
  text = "(a) One.|It also pays:|(i) one; and|(ii) two."
  expect paths(text) == "(a) - (i) (ii)"
  expect paths("{text}|(b) Two.") == "(a) (a) (a)(i) (a)(ii) (b)"
}

test "one definition's list never runs into another's" {
  expect paths(
    "“Fee” means:|(a) one; or|(b) any of:|(i) two;|“Cost” means (a) one, (b) two, or|(c) three."
  ) == "- (a) (b) (b)(i) - (c)"
}

test "a marker may follow a bullet after a definition's list has closed" {
  expect paths("(a)||“Fund” means||(i)||“Fund” means||• (i)") == "(a) - (i) - - (i)"
}

test "markers may be skipped, repeated or used again further in" {
  expect paths("(a) One.|(c) Two.|(c) Three.|(g) Four.|(i) Five.|(j) Six.")
    == "(a) (c) (c) (g) (i) (j)"
  expect paths("(b) It pays:|(a) one; and|(b) two.|(c) It ends.") == "(b) (b)(a) (b)(b) (c)"
  expect paths("(b) It pays:|(x) one; or|(y) two.|(c) It ends.") == "(b) (b)(x) (b)(y) (c)"
  expect paths("(h) Fees. (i) One.|(ii) Two.|(i) It ends.") == "(h) (h)(i) (h)(ii) (i)"
  expect paths("(a)(i) One.|(a)(ii) Two.|(b) Three.") == "(a) (a)(i) (a)(i) (a)(ii) (b)"
}

test "an (i) is a numeral on its parent's line, or if (ii) follows its own items" {
  expect paths("(h) (i) One.|(i) Two.") == "(h) (h)(i) (i)"
  expect paths("(h) One:|(i) two:|(A) three;|(ii) four.") == "(h) (h)(i) (h)(i)(A) (h)(ii)"
  expect paths("(h) One.|(i) Two:|(i) three;|(ii) four.") == "(h) (i) (i)(i) (i)(ii)"
}

test "the paragraph under a last item's caption is in that item" {
  terms = paragraphs("""
    1. "Rate" means one percent.
    2. Interest.
    (a) Ordinary interest.
    It pays at the Rate.
    (b) Default interest.
    For purposes of {each("this subsection", "this clause (b)")}, "Rate" means three percent. It pays at the Rate.
    3. It lends at the Rate.
    """)
  expect headwords(terms) == ["Rate: 2", "Rate (Section 2(b)): 1"]
  expect terms.place_of(1) == "Section 2(b)"
  expect reached(terms, 0) == ["Section 2(a)", "Section 3"]
  expect faults(terms) == []
}

test "a circle may pass through the paragraph under a caption in a meaning" {
  terms = paragraphs("""
    1. "Fee" means the sum of these:
    (a) Fixed part.
    It is ten dollars.
    (b) Variable part.
    It is the Bonus.
    2. "Bonus" means half of the Fee.
    """)
  expect faults(terms) == ["Circular: Fee | Fee → Bonus → Fee"]
}

table Line     | text: Str                              | is_caption: Bool {
  title        | "Default Interest."                    | true
  no_period    | "Default interest"                     | true
  colon        | "Default interest:"                    | true
  six_words    | "Set-off of a non-U.S. lender's sums." | true
  seven_words  | "It is due on the first day."          | false
  with_text    | "Interest. It accrues."                | false
  small_letter | "default interest."                    | false
}

test "a last item has all the paragraphs below it just if it and the one before have captions" {
  (first, last) = (each(Line.all), each(Line.all))
  gap = each("\n", "\n\n")
  terms = Analysis("""
    1. "Rate" means one percent.
    2. Interest.
    (a) {first.text}{gap}It pays.

    (b) {last.text}{gap}It waits.

    It pays at the Rate.

    It keeps the Rate.
    3. It lends at the Rate.
    """)
  place = if first.is_caption and last.is_caption { "Section 2(b)" } else { "Section 2" }
  expect reached(terms, 0) == [place, place, "Section 3"]
}

test "a meaning has every paragraph in its items, and stops at the next definition" {
  list = "{each("these:", "the following.")}\n(a) Fixed part.\nIt is ten.\n" + each(
    "(b) Variable part.\nIt is two.\nIt is net.",
    "(b) Variable part.\nIt is:\n(i) one; or\n(ii) two.\nIt is net.",
    "(b) Variable part.\nIt is two.\n(c) The rest.",
  )
  next = each("“Cost” means price.", "2. It pays.")
  text = "1. Terms\n“Fee” means {list}\n{next}"
  terms = Analysis(text)
  expect terms.definitions[0].meaning.of(text) == list
  expect terms.outline.item_at(text.size - 1) is none
}

test "an (i) after (h) is the next letter unless (ii) follows it, and likewise (v) and (x)" {
  (before, marker, letter, numeral) =
    each(("h", "i", "j", "ii"), ("u", "v", "w", "vi"), ("w", "x", "y", "xi"))
  earlier = "abcdefghijklmnopqrstuvw".cut_text(before).0 + before
  items = earlier.char_list().map(each => "({each}) It waits.\n").join("")
  text = "2. Terms\n{items}({marker}) It pays the Exit Fee.\n"
  missing = "Missing: Exit Fee | Not defined, but used in Section 2"
  expect faults_in(text) == ["{missing}({marker})."]
  expect faults_in("{text}({letter}) It ends.") == ["{missing}({marker})."]
  expect faults_in("{text}({numeral}) It ends.") == ["{missing}({before})({marker})."]
}
