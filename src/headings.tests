import ./tokens { spelling, split }

// Returns the first line's number, key and caption.
fn heading(text: Str) -> Text? {
  words = split(text)
  (number, end) = try heading_at(words, 0)
  "{number.title}|{number.key}|{spelling(words[end..caption_end(words, end)])}"
}

expect heading("4. Fees") == "Section 4|4|Fees"
expect heading("4 Fees and Expenses\nThe Fund pays.") == "Section 4|4|Fees and Expenses"
expect heading("Section 4.2 Management Fee. The Fund pays.") == "Section 4.2|4.2|Management Fee."
expect heading("4.2 The Fund shall pay.") == "Section 4.2|4.2|"
expect heading("4.2.1 the first of these;") == "Section 4.2.1|4.2.1|"
expect heading("ARTICLE XIV\nDISSOLUTION") == "Article XIV|14|DISSOLUTION"
expect heading("EXHIBIT C - Form of Notice") == "Exhibit C|exhibit C|Form of Notice"

expect heading("30 Business Days must pass.") is none
expect heading("2.5% of Commitments") is none
expect heading("Section 4.2 applies.") is none
expect heading("Section 4.2(a) applies.") is none
expect heading("Article IV Fees ....... 12") is none
expect heading("Schedule 1 Partners\t40") is none
