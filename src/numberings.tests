// The ways that a section may be numbered, and named.
import ./analysis { Analysis }
import ./shown { faults, headwords, paragraphs, reached }

fn rates(first_limit: Str, second_limit: Str) -> Analysis {
  paragraphs("""
    Section 1.01 "Rate" means one percent.
    ARTICLE TWO
    Section 2.01 {first_limit}, "Rate" means two percent. It pays at the Rate.
    Section 2.01A It lends at the Rate.
    EXHIBIT A
    {second_limit}, "Rate" means three percent. It pays at the Rate.
    EXHIBIT A-1
    It lends at the Rate.
    """)
}

test "Section 2.01A is beside 2.01, and Exhibit A-1 is beside A" {
  terms = rates("In this Section", "In this Exhibit")
  expect headwords(terms) == ["Rate: 2", "Rate (Section 2.01): 1", "Rate (Exhibit A): 1"]
  expect reached(terms, 0) == ["Section 2.01A", "Exhibit A-1"]
  expect faults(terms) == []
}

test "an Article may be numbered in words" {
  expect headwords(rates("In this Article", "In this Exhibit"))
    == ["Rate: 1", "Rate (Article Two): 2", "Rate (Exhibit A): 1"]
}

test "a limit may name Exhibit A-1" {
  terms = rates("In this Section", "For purposes of Exhibit A-1")
  expect reached(terms, 2) == ["Exhibit A-1"]
  expect reached(terms, 0) == ["Section 2.01A", "Exhibit A"]
}
