fn texts(text: Str) -> Text { split(text).map(token => token.text).join("|") }

// The words that begin a sentence, after the first.
fn openers(text: Str) -> Text {
  tokens = split(text)
  List
    .filled_by(tokens.size, at => at)
    .filter(at => follows_period(tokens, at))
    .map(at => tokens[at].text)
    .join(" ")
}

expect texts("the Fund’s Co-Investor") == "the|Fund|’|s|Co|-|Investor"
expect texts("\u{feff}Section\u{a0}4.2.1. Société") == "Section|4.2.1|.|Société"

expect split("a,\r\nb c\n \nd").map(token => token.gap)
  == [:blank_line, :joined, :line_break, :space, :blank_line]

expect spelling(split("U.S.\n  Person")) == "U.S. Person"

expect openers("It ends. Then “more.” Again (so.) Last") == "Then Again Last"
expect openers("a U.S. Person of Acme Inc. Holdings in Class A. Next") == "Next"

test "the tokens are all of the text, apart from its spaces" (text: Text) {
  tokens = split(text)
  expect tokens.all(token => text[token.start..token.end()] == token.text)
  expect tokens.map(token => token.text).join("")
    == Text.from_chars(text.char_list().filter(char => not is_blank(char)))
}
