table Sample | text: Str                                | hints: Bool | announces: Bool | names: Bool {
  plain      | "It pays the following sums."            | false       | false           | false
  mention    | "It follows the definitions."            | true        | false           | false
  bargain    | "It lends on the following terms."       | true        | false           | false
  below      | "Words have the meanings below."         | true        | true            | false
  terms      | "The following terms apply."             | true        | true            | true
  words      | "The following capitalized words apply." | false       | true            | true
}

test "each test of a sentence takes its own words" {
  sample = each(Sample.all)
  sentence = tokens.split(sample.text)
  expect hints_at_list(sentence) == sample.hints
  expect announces_terms(sentence) == sample.announces
  expect names_following_terms(sentence) == sample.names
}
