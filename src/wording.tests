import ./shown

// Returns each term in a sentence, with its meaning.
fn read(sentence: Str) -> Text {
  words = tokens.split(sentence)
  namings(words, TokenSpan { start: 0, end: words.size })
    .map(naming => {
      name = tokens.spelling(words[naming.name.start..naming.name.end])
      "{name}={tokens.spelling(words[naming.meaning.start..naming.meaning.end])}"
    })
    .join("|")
}

test "a term is stated in any kind of quotes, or in none" {
  term =
    each("“Business Day”", "\"Business Day\"", "'Business Day,'", "‘Business Day’", "Business Day")
  expect read("{term} {each("means", "shall mean")} a weekday.") == "Business Day=a weekday."
}

expect read("The term “1940 Act” has the meaning in law.") == "1940 Act=has the meaning in law."
expect read("“Person” includes a trust.") == "Person=includes a trust."
expect read("“Investor(s)”: a buyer.") == "Investor=a buyer."
expect read("'Manager's Fee' means 2%.") == "Manager's Fee=2%."

expect read("“Affiliate” of a Person means its parent.")
  == "Affiliate=of a Person means its parent."

expect read("“Affiliate” of Bolt (the “Manager”) means its parent.")
  .starts_with("Affiliate=of Bolt (the “Manager”) means")

expect read("“Dollars” or “USD” means money.") == "Dollars=money.|USD=money."
expect read("“Cost” means price; and “Gain” means profit.") == "Cost=price|Gain=profit."

expect read("Acme LP (the “Fund”) and Bolt Ltd (“Manager”) agree.")
  == "Fund=Acme LP|Manager=Bolt Ltd"

expect read("Buyers (each an “Investor” and, with us, the “Parties”) agree.")
  == "Investor=Buyers|Parties=Buyers (each an “Investor” and, with us, the “Parties”)"

expect read("That sum is referred to as the “Reserve.”") == "Reserve=That sum is referred to as the"

expect read("Mark it “Private” and send it by electronic means.") == ""
expect read("It is risky (see “Risk Factors”).") == ""
expect read("This means that it pays.") == ""
expect read("Electronic means of delivery will do.") == ""
expect read("“control” means power.") == ""

test "only a name's own brackets decide whether its meaning runs on" {
  expect read("A sum (less tax (the “Tax”)) equal to 2%.") == "Tax=A sum (less tax"
  expect read("A sum (the “Fee”, net (of tax)) equal to 2%.")
    == "Fee=A sum (the “Fee”, net (of tax)) equal to 2%."
  expect read("A sum (the “Fee”) (net) equal to 2%.") == "Fee=A sum"
  expect read("A sum (the “Fee”) equal to cash (the “Base”) is due.")
    == "Fee=A sum (the “Fee”) equal to cash (the “Base”) is due.|Base=equal to cash"
}

test "where brackets don't pair up, a statement ends at either shape, and a name at a round one" {
  expect read("It pays (“Cost” means cash] now).") == "Cost=cash"
  expect read("It pays (the “Fee” or “Toll”, net] now).")
    == "Fee=It pays|Toll=It pays (the “Fee” or “Toll”, net] now)"
  expect read("It pays (the “Fee”, net [of tax) equal to 2%.")
    == "Fee=It pays (the “Fee”, net [of tax) equal to 2%."
  expect read("It pays [the “Fee”, net].") == ""
}

test "“means” before a verb is a noun, unless the term has quotes" {
  verb = each("is", "are", "was", "were", "shall", "will", "may", "must", "include")
  subject = each("Reasonable", "Commercially Reasonable", "If so, Lawful")
  expect read("{subject} means {verb} used.") == ""
  expect read("“Fee” means {verb} used.") == "Fee={verb} used."
}

test "a meaning may begin with a word that only looks like such a verb" {
  meaning = each("May 1.", "Will Smith.", "issued shares.", "included costs.")
  expect read("Start means {meaning}") == "Start={meaning}"
}

test "a term may follow “known as” or “hereinafter”" {
  terms = shown.paragraphs("""
    1. The sum held back is known as the "Reserve".
    2. It pays a charge (hereinafter "Levy") from the Reserve.
    3. It keeps the Levy.
    """)
  expect [terms.place_of(0), terms.place_of(1)] == ["Section 1", "Section 2"]
  expect shown.headwords(terms) == ["Levy: 1", "Reserve: 1"] and shown.faults(terms) == []
  expect shown.meanings(terms)[1] == "Levy=It pays a charge"
}

test "a sentence about reasonable means defines nothing" {
  terms = shown.paragraphs(
    "1. Reasonable means are used.\n2. Fee means ten dollars.\n3. It pays the Fee."
  )
  expect shown.headwords(terms) == ["Fee: 1"] and shown.faults(terms) == []
}
