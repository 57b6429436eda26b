// Definitions that run to several paragraphs.
import ./analysis { Analysis }
import ./shown { faults, headwords, paragraphs }

fn meaning(terms: Analysis, number: Size) -> Text {
  terms.definitions[number].meaning.of(terms.text)
}

fn fee_and_bonus(caption: Str) -> Analysis {
  paragraphs("""
    Section 1.1 {caption}
    "Fee" means ten dollars.
    For the avoidance of doubt, it includes the Bonus.
    "Bonus" means half of the Fee.
    Section 1.2 It pays the Fee.
    """)
}

test "a circle may pass through a definition's later paragraph" {
  expect faults(fee_and_bonus("Definitions.")) == ["Circular: Fee | Fee → Bonus → Fee"]
}

test "outside a list of definitions, the next paragraph is no part of a meaning" {
  terms = fee_and_bonus("Payments.")
  expect meaning(terms, 0) == "ten dollars." and faults(terms) == []
}

test "a later paragraph doesn't end a limited list" {
  terms = paragraphs("""
    Section 1.1 "Rate" means one percent.
    Section 1.2 In this Section:
    "Fee" means ten dollars.
    It is paid in cash.
    "Rate" means two percent.
    It pays the Fee at the Rate.
    Section 1.3 It lends at the Rate.
    """)
  expect headwords(terms) == ["Fee (Section 1.2): 1", "Rate: 1", "Rate (Section 1.2): 1"]
  expect meaning(terms, 1).ends_with("paid in cash.") and meaning(terms, 2) == "two percent."
  expect faults(terms) == []
}
