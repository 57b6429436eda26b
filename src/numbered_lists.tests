// Lists that are numbered "1." and "2.", as sections are.
import ./shown { faults, paragraphs, reached }

test "a circle may pass through a numbered list" {
  terms = paragraphs("""
    Section 1.1 "Fee" means the sum of:
    1. the Base; and
    2. the Bonus.
    Section 1.2 "Base" means ten dollars.
    Section 1.3 "Bonus" means half of the Fee.
    """)
  expect faults(terms) == ["Circular: Fee | Fee → Bonus → Fee"]
}

test "a section's own definition holds in its numbered list" {
  terms = paragraphs("""
    1. "Rate" means one percent.
    2. In this Section, "Rate" means two percent. It shall:
    1. pay at the Rate; and
    2. report the Rate.
    3. It lends at the Rate.
    """)
  expect reached(terms, 1) == ["Section 2", "Section 2"]
  expect reached(terms, 0) == ["Section 3"]
  expect faults(terms) == []
}
