test "a term in lower case needs its quotes to open a passage, but not to open a line" {
  (entry, is_passage_entry) = each(
    ("“Fee” means one.", true),
    ("Fee means one.", true),
    ("(a) “control” means votes.", true),
    ("business day means a weekday.", false),
  )
  words = tokens.split("Terms:\n{entry}")
  expect opens_line(words, 2)
  expect opens_passage(words, TokenSpan { start: 2, end: words.size }) == is_passage_entry
}

test "a line is no entry if its verb is on the next" {
  words = tokens.split("Terms:\n“Fee”\nmeans one.")
  expect opens_clause(words, 2, TokenSpan { start: 2, end: words.size })
    and not opens_line(words, 2)
}
