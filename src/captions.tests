// Items that have captions.
import ./analysis { Analysis }
import ./shown { faults, headwords, paragraphs, reached }

test "the paragraph under a last item's caption is in that item" {
  terms = paragraphs("""
    1. "Rate" means one percent.
    2. Interest.
    (a) Ordinary interest.
    It pays at the Rate.
    (b) Default interest.
    For purposes of {each("this subsection", "this clause (b)")}, "Rate" means three percent. It pays at the Rate.
    3. It lends at the Rate.
    """)
  expect headwords(terms) == ["Rate: 2", "Rate (Section 2(b)): 1"]
  expect terms.place_of(1) == "Section 2(b)"
  expect reached(terms, 0) == ["Section 2(a)", "Section 3"]
  expect faults(terms) == []
}

test "a circle may pass through the paragraph under a caption in a meaning" {
  terms = paragraphs("""
    1. "Fee" means the sum of these:
    (a) Fixed part.
    It is ten dollars.
    (b) Variable part.
    It is the Bonus.
    2. "Bonus" means half of the Fee.
    """)
  expect faults(terms) == ["Circular: Fee | Fee → Bonus → Fee"]
}

table Line     | text: Str                              | is_caption: Bool {
  title        | "Default Interest."                    | true
  no_period    | "Default interest"                     | true
  colon        | "Default interest:"                    | true
  six_words    | "Set-off of a non-U.S. lender's sums." | true
  seven_words  | "It is due on the first day."          | false
  with_text    | "Interest. It accrues."                | false
  small_letter | "default interest."                    | false
}

test "a last item has all the paragraphs below it just if it and the one before have captions" {
  (first, last) = (each(Line.all), each(Line.all))
  gap = each("\n", "\n\n")
  terms = Analysis("""
    1. "Rate" means one percent.
    2. Interest.
    (a) {first.text}{gap}It pays.

    (b) {last.text}{gap}It waits.

    It pays at the Rate.

    It keeps the Rate.
    3. It lends at the Rate.
    """)
  place = if first.is_caption and last.is_caption { "Section 2(b)" } else { "Section 2" }
  expect reached(terms, 0) == [place, place, "Section 3"]
}

test "a meaning has every paragraph in its items, and stops at the next definition" {
  list = "{each("these:", "the following.")}\n(a) Fixed part.\nIt is ten.\n" + each(
    "(b) Variable part.\nIt is two.\nIt is net.",
    "(b) Variable part.\nIt is:\n(i) one; or\n(ii) two.\nIt is net.",
    "(b) Variable part.\nIt is two.\n(c) The rest.",
  )
  next = each("“Cost” means price.", "2. It pays.")
  text = "1. Terms\n“Fee” means {list}\n{next}"
  terms = Analysis(text)
  expect terms.definitions[0].meaning.of(text) == list
  expect terms.outline.item_at(text.size - 1) is none
}

test "an item may begin after its parent's caption" {
  terms = paragraphs("""
    1. "Form" means a letter.
    2. Taxes.
    (a) Payments. It sends a Form.
    (b) Status of {each("lenders", "Lenders")}. (i) For purposes of this clause (i), "Form" means a tax return. It files a Form.
    (ii) It keeps a Form.
    """)
  expect headwords(terms) == ["Form: 2", "Form (Section 2(b)(i)): 1"]
  expect reached(terms, 0) == ["Section 2(a)", "Section 2(b)(ii)"]
  expect faults(terms) == []
}

test "no other marker in the middle of an item's line begins an item" {
  (own, rest, below) = each(
    ("(a)", "It pays. (b) It waits for a Day.", "(c) It ends."),
    ("(a)", "Payments. (b) It waits for a Day.", "(c) It ends."),
    ("(h)", "Payments. (i) It waits for a Day.", "(j) It ends."),
    ("(a)", "It pays. It lends. (i) It waits for a Day.", "(ii) It ends."),
    ("(a)", "It pays. (i) It waits for a Day.", "(b) It lends. (i) One.\n(ii) Two."),
    ("(a)", "It pays. (i) It waits for a Day.", "(b)(i) One.\n(ii) Two."),
    ("(a)", "“Fee” means ten. (i) It waits for a Day.", "(ii) It ends."),
  )
  terms = paragraphs("1. “Day” means one.\n2. Terms.\n{own} {rest}\n{below}")
  expect terms.uses.map(use => terms.place(use.clause)) == ["Section 2{own}"]
}
