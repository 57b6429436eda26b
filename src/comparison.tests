import text_search
import ./rewrite { Replacement }

// Replaces some words blindly, and returns the objection or else the words that became uses.
fn verdict(text: Str, words: Str, new_words: Str) -> Text {
  rewrite = Rewrite(text, text_search.find_all(text, words).map(found => Replacement {
    span: Span { start: found.start, end: found.end },
    text: new_words,
  }))

  before = Analysis(text)
  added = new_uses(before.uses, before, rewrite, Analysis(rewrite.after)) catch e {
    return e.reason
  }

  added.map(use => use.span.of(rewrite.after)).join(", ")
}

const fees = "1. “Fee” means one.\n2. “Net Cost” means two.\n3. It pays the Net Fee and the Levy."

expect verdict(fees, "Fee", "Service Charge") == ""
expect verdict(fees, "Fee", "Levy") == "Levy"
expect verdict(fees, "Fee", "Cost") == "In Section 3, “Net Cost” would take a use of “Fee”."

expect verdict(fees, "Fee", "Limited")
  == "In Section 3, a use of “Fee” would be left with no definition."

test "new words mustn't begin a section or an item, or end one" {
  expect verdict("1. “Fee” means one.\n2. It pays.\nFee Day is soon.", "Fee", "Schedule 1")
    == "That would change the draft's sections, at Section 2."
  expect verdict("1. It pays:\n(a) cash;\n(b) land.", ";\n", "; ")
    == "That would change the draft's sections, at Section 1(a)."
}

test "new words mustn't add, drop, limit or shorten a definition, or move an index entry" {
  (text, words, new_words) = each(
    ("1. Fee is one.", "is", "means"),
    ("1. Fee means one.", "means", "is"),
    ("1. In this way, “Fee” means one.", "way", "Section"),
    ("1. “Fee” means a late\npayment.\nIt excludes taxes.", "late\npayment", "fine"),
    (
      "1. “Fee” means one.\n2. “Fee” has the meaning given in Section 1.",
      "given in Section 1",
      "none",
    ),
    (
      "1. “Fee” means one.\n2. In this Section, “Fee” means two.\n3. “Fee” has the meaning given in Section 1.",
      "Section 1",
      "Section 2",
    ),
  )
  expect verdict(text, words, new_words)
    .starts_with("That would change what the draft defines: “Fee”, in Section ")
}
