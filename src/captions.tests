// Items that have captions.
import ./shown { faults, headwords, paragraphs, reached }

test "the paragraph under a last item's caption is in that item" {
  terms = paragraphs("""
    1. "Rate" means one percent.
    2. Interest.
    (a) Ordinary interest.
    It pays at the Rate.
    (b) Default interest.
    For purposes of {each("this subsection", "this clause (b)")}, "Rate" means three percent. It pays at the Rate.
    3. It lends at the Rate.
    """)
  expect headwords(terms) == ["Rate: 2", "Rate (Section 2(b)): 1"]
  expect terms.place_of(1) == "Section 2(b)"
  expect reached(terms, 0) == ["Section 2(a)", "Section 3"]
  expect faults(terms) == []
}

test "a circle may pass through the paragraph under a caption in a meaning" {
  terms = paragraphs("""
    1. "Fee" means the sum of these:
    (a) Fixed part.
    It is ten dollars.
    (b) Variable part.
    It is the Bonus.
    2. "Bonus" means half of the Fee.
    """)
  expect faults(terms) == ["Circular: Fee | Fee → Bonus → Fee"]
}
