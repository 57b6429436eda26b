// The draft, with brackets around each place of its first definition, and any article for that.
fn marked(text: Str) -> Text {
  var marked = copy text
  for _, place in reverse of_definition(0, Analysis(text)).places {
    marked.insert(place.span.end, ">")
    marked.insert(place.article?.start else place.span.start, "<")
  }

  marked
}

fn is_marked_so(expected: Str) -> Bool {
  marked(expected.replace("<", "").replace(">", "")) == expected
}

test "a term's places are its names and its uses, and no other words" {
  expect is_marked_so(
    each(
      "“<Fee>” or “<Fees>” means one. “Fee Cap” means two.\n2. <Fees>\nNo fee, Fee Cap or <FEE>’s due.",
      "“<Fund>” means one. It is under the Mutual Fund Act of 1940, as Acme Fund LLC is.",
      "“<York>” means one. It is in New York, not <York>.\n\n[Names: New York; York]",
      "1. “<Fee>” has the meaning given in Section 2.\n2. “<Fee>” means one.",
      "1. “<Fee>” means one.\n2. In this Section, “Fee” means two Fees.\n3. It pays the <Fee>.",
      "1. In this Section, “<Fee>” means one. It pays the <Fee>.\n2. It pays the Fee.",
      "1. “<Fee>” means one.\n2. In this Section, “Fee” means two.\n3. “Fee” has the meaning given in Section 2.",
    )
  )
}

test "a self-name is a place only if it's the whole name" {
  expect is_marked_so(
    each(
      "“<Agreement>” means this <Agreement>, as amended.",
      "“<Agreement>” means this <Agreement> and each Side Letter.",
      "“<Agreement>” means this <Agreement> and Exhibit A.",
      "“<Agreement>” means this <Agreement> and Side Letters. “Side Letter” means a note.",
      "“<Agreement>” means this Partnership Agreement.",
      "This Agreement and Plan of Merger (this “<Agreement>”) is made today.",
      "It governs Acme Fund (the “<Fund>”).",
    )
  )
}

test "an article is found before a name or its quote, but a label isn't" {
  expect is_marked_so(
    "1. “<Share>” means one.\n" + each(
      "2. <A Share> is <a\nShare>, <an “Share>” or <AN SHARE>. <A Share> pays. (<A Share> waits.)",
      "2. Voting. <A Share> votes as follows: <A Share> may; (b) <A Share> may not.",
      "2. <A Share>’s Votes\n<A Share> votes.\n(a) <A Share> pays.\n\n“<A Share>” is sold.",
      "2. It sells Class A <Shares>, Class\nA <Shares>, 1-a <Shares> and (a) <Shares>.",
      "Exhibit A <Shares>",
      "Exhibit A\n<Shares>",
      "2. It sells part a\n\n<Shares> pay.",
    )
  )
}

test "each place has its number and its capitals" {
  (text, expected) = each(
    ("“Fee” means one. It pays Fees, FEES and the FEE.", "1 2 2^ 1^"),
    ("“NAV” means one. It pays NAVs, NAVS and the NAV.", "1 2 2^ 1"),
    ("“Criteria” means rules. It meets one CRITERION.", "2 1^"),
  )
  places = of_definition(0, Analysis(text)).places
  expect places
      .map(
        each => "{if each.is_plural { 2 } else { 1 }}{if each.is_in_capitals { "^" } else { "" }}"
      )
      .join(" ")
    == expected
}
