import ./shown { faults_in }

fn texts(text: Str) -> Text { split(text).map(token => token.text).join("|") }

// The words that begin a sentence, after the first.
fn openers(text: Str) -> Text {
  tokens = split(text)
  List
    .filled_by(tokens.size, at => at)
    .filter(at => follows_period(tokens, at))
    .map(at => tokens[at].text)
    .join(" ")
}

expect texts("the Fund’s Co-Investor") == "the|Fund|’|s|Co|-|Investor"
expect texts("\u{feff}Section\u{a0}4.2.1. Société") == "Section|4.2.1|.|Société"

expect split("a,\r\nb c\n \nd").map(token => token.gap)
  == [:blank_line, :joined, :line_break, :space, :blank_line]

expect spelling(split("U.S.\n  Person")) == "U.S. Person"

expect openers("It ends. Then “more.” Again (so.) Last") == "Then Again Last"
expect openers("a U.S. Person of Acme Inc. Holdings in Class A. Next") == "Next"

test "the tokens are all of the text, apart from its spaces" (text: Text) {
  tokens = split(text)
  expect tokens.all(token => text[token.start..token.end()] == token.text)
  expect tokens.map(token => token.text).join("")
    == Text.from_chars(text.char_list().filter(char => not is_blank(char)))
}

test "a sentence may end with a company's name" {
  text = "1. It pays Acme, L.P. For purposes of this Section, “Day” means one. It waits a Day.\n2. It ends a Day later."
  expect faults_in(text)
    == ["Out of its section: Day (Section 1) | Not defined elsewhere, but used in Section 2."]
}

test "a sentence is read the same whether or not the company before it ends in a period" {
  name = each("Acme, L.P.", "Acme L.L.C.", "Acme Inc.", "Acme Ltd.", "Acme Bank, N.A.")
  next = each(
    "The Fee is due.",
    "A Fee is due on a Due Date.",
    "Each Cost is due.",
    "In this Section, “Rate” means a Fee. It has a Rate.",
    "It pays cash (the “Cost”). The Cost is a Fee.",
  )
  (before, after) = ("1. It waits. “Fee” means a sum paid to ", "\n2. It has a Rate and a Fee.")
  expect faults_in("{before}{name}{each(" ", "\n")}{next}{after}")
    == faults_in("{before}Acme LLC. {next}{after}")
}
