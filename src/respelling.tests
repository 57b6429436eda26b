import ./rewrite { Rewrite }
import ./target as targets

// Renames the term in a definition, and returns what follows that.
fn respelled(term: Str, text: Str, name: Str, other: Str = "", article: Str = "") -> Text {
  terms = Analysis("“{term}” means one.\n\n{text}")
  target = targets.of_definition(0, terms)
  answers = Answers { name, is_plural: target.is_plural, other, article }
  expect needs_article(target, answers, terms) == not article.is_empty()

  after = Rewrite(terms.text, replacements(target, answers, terms)).after
  after.strip_prefix("“{name}” means one.\n\n") else panic("the definition is renamed")
}

test "a use keeps its number, its possessive and its capitals, and is joined" {
  expect respelled("Net Fee", "The Net Fee’s, Net\r\n  Fees' or NET FEES", "Tax", "Taxes")
    == "The Tax’s, Taxes' or TAXES"
  expect respelled("NAV", "The NAV, NAVs or NAVS", "Value", "Values")
    == "The Value, Values or VALUES"
  expect respelled("Debts", "The Debts or one Debt", "Losses", "Loss") == "The Losses or one Loss"
}

test "an article keeps its capital" {
  expect respelled("Fee", "A Fee, a “Fee” or a\nFee. A FEE", "Item", article: "an")
    == "An Item, an “Item” or an\nItem. AN ITEM"
  expect respelled("Item", "An Item, an Item or AN ITEM", "Fee", article: "a")
    == "A Fee, a Fee or A FEE"
  expect respelled("NAV", "A NAV is due.", "Equity", article: "an") == "An Equity is due."
}

test "a sentence keeps its full stop" {
  text = "It is in the U.S. The U.S. fund is in the U.S."
  expect respelled("U.S.", text, "Country")
    == "It is in the Country. The Country fund is in the Country."
  expect respelled("U.S.", text, "U.K.") == "It is in the U.K. The U.K. fund is in the U.K."
}

test "words that already spell the new name stay, unless they run into another term" {
  text = "It pays a Fee Offset, two Fee\nOffsets and no FEE OFFSET."
  expect respelled("Fee", text, "Fee Offset") == text
  expect respelled("Fee", "“Big Net” means two. It is a Big Net Fee.", "Net Fee")
    == "“Big Net” means two. It is a Big Net Net Fee."
  expect respelled("Fee", "Net\n\nFee", "Net Fee") == "Net\n\nNet Fee"
}
