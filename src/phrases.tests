fn spelled(words: [Token], spans: [TokenSpan]) -> Text {
  spans.map(span => tokens.spelling(words[span.start..span.end])).join("|")
}

fn runs(sentence: Str) -> Text {
  words = tokens.split(sentence)
  spelled(words, capitalized(words))
}

fn names(sentence: Str) -> Text {
  words = tokens.split(sentence)
  spelled(words, capitalized(words).filter_map(run => proper_name(words, run, key => key == "LLP")))
}

expect runs("Each Co-Investor that is a U.S. Person pays S&P.") == "Co-Investor|U.S. Person|S&P"
expect runs("Under Section 4 and Exhibit A, Class A pays on Monday.") == "Class A"

expect names("by Acme Fund, L.P. and Bolt GP LLC") == "Acme Fund, L.P|Bolt GP LLC"
expect names("by Acme Fund L.P. and Bolt Limited") == "Acme Fund L.P.|Bolt Limited"

expect names("the Securities Act of 1933 or the Internal Revenue Code")
  == "Securities Act of 1933|Internal Revenue Code"

expect names("the Fund, Limited Partners, the Advisers Act and a Feeder LLP") == ""
