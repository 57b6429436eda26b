import ./samples

// Returns each use as it's written, with the meaning that it has.
fn readings(text: Str) -> Text {
  found = Analysis(text)
  found.uses
    .map(use => "{use.span.of(text)}={found.definitions[use.definition].meaning.of(text)}")
    .join(" ")
}

test "plurals, possessives and capitals are uses, and lower case isn't" {
  expect readings("“Fund” means a.\nFunds, the Fund’s, THE FUND, a fund, Funding.")
    == "Funds=a. Fund=a. FUND=a."
  expect readings("“Business Day” means a.\nOn a Business\r\n  Day.") == "Business\r\n  Day=a."
  expect readings("“Articles” means a.\nSee Article IV.") == ""
}

test "the longest term wins" {
  terms = "“Net Asset” means a.\n“Net Asset Value” means b.\n“Asset Value Report Date” means c.\n"
  expect readings("{terms}Net Assets and Net Asset Values.") == "Net Assets=a. Net Asset Values=b."
  expect readings("{terms}The Net Asset Value Report Date.") == "Asset Value Report Date=c."
}

test "a plural that has its own definition keeps it" {
  expect readings("“Security” means a.\n“Securities” means b.\nSecurity for Securities.")
    == "Security=a. Securities=b."
}

test "a plural in capitals keeps its own definition too" {
  expect readings("“Security” means a.\n“Securities” means b.\nTHE SECURITIES ARE NO SECURITY.")
    == "SECURITIES=b. SECURITY=a."
}

test "a section's own definition holds throughout it, and only there" {
  text = """
    1. “Day” means a.
    2. One Day.
    2.1 In this Section, “Day” means b.
    2.2 Two Days.
    20. One Day.
    """
  expect readings(text) == "Day=b. Days=b. Day=a."
}

test "outside its section, a term is a stray, and a shorter one applies" {
  text = "1. “Day” means a.\n2. In this Section, “Day Count” means b.\n3. The Day Count is set."
  expect readings(text) == "Day=a."
  expect Analysis(text).strays.map(stray => stray.span.of(text)) == ["Day Count"]
}

test "a signpost, or a plural beside its singular, isn't a second definition" {
  text = "Buyers (each a “Partner” and together the “Partners”).\n“Partner” has the meaning given above.\nPartners pay."
  expect Analysis(text).definitions.size == 1 and readings(text) == "Partners=Buyers"
}

test "a term within a proper name isn't a use" {
  expect readings("“Fund” means Acme Fund, L.P., and not Bolt Fund.\n\n[Names: Bolt Fund]") == ""
  expect readings("“Advisers Act” means the Advisers Act of 1940.") == ""
  expect readings("“Investment Company Act” means a.\nThe Investment Company Act applies.")
    == "Investment Company Act=a."
}

test "any text can be read, and its uses are in order" (noise: Text, choices: List<u8>) {
  uses = Analysis(samples.draft_of(choices) + noise).uses
  for at in 1..uses.size { expect uses[at - 1].span.end <= uses[at].span.start }
}

table Spelling | text: Str {
  party        | "Party"
  parties      | "Parties"
  party_fee    | "Party Fee"
  party_fees   | "Party Fees"
  nav          | "Nav"
  navs         | "Navs"
  acronym      | "NAV"
}

type Spellings = List<Spelling> where it.size <= 7

test "a term has its own definition, in capitals too, whatever else is defined" (drawn: Spellings) {
  names = Set.of(drawn.map(spelling => spelling.text)).keys()
  glossary = names.map(name => "“{name}” means one.\n").join("")
  for number, name in names {
    capitals = name.upper_ascii()
    terms = Analysis("{glossary}It has {name} or {capitals}.")
    expect terms.uses.map(use => use.definition) == [number, names.find(capitals) else number]
  }
}

test "a term may have a word processor's hyphen, or an apostrophe within single quotes" {
  expect readings("“Investor” means a.\n“Co-Investor” means b.\nIt has a Co\u{2011}Investor.")
    == "Co\u{2011}Investor=b."
  expect readings("'Partners' Committee' means a.\nIt has a Partners' Committee.")
    == "Partners' Committee=a."
}

test "a term is the same however its quotes, hyphens and apostrophes are typed" {
  (open, close) = each(("“", "”"), ("\"", "\""), ("‘", "’"), ("'", "'"))
  (name, used) = each(
    ("Co-Investor", "Co-Investors"),
    ("Attorney-in-Fact", "Attorneys-in-Fact"),
    ("Partners' Sub-Committee", "Partners' Sub-Committee"),
    ("Manager's Fee", "Manager's Fees"),
  )
  (written, mention) = (retyped(name), retyped(used))
  text = "{open}{written}{close} means a.\nIt has the {mention}."
  expect readings(text) == "{mention}=a."
}

test "a missing term is one phrase however its hyphen is typed" {
  expect Analysis("It has the {retyped("Co-Investor")}.").missing.size == 1
}

fn retyped(term: Str) -> Text {
  term.replace("-", each("-", "\u{2010}", "\u{2011}")).replace("'", each("'", "’"))
}

test "a term within a listed name that has an “of” isn't a use" {
  expect readings("“Bank” means a.\nIt pays Bank of America.\n\n[Names: Bank of America]") == ""
}

table NamePart | text: Str {
  term         | " Bank"
  other        | " Ohio"
  of_term      | " of Bank"
  of_other     | " of America"
  of_the       | " of the West"
  joined       | " and Trust"
  ampersand    | " & Sons"
}

type NameParts = List<NamePart> where 1 <= it.size <= 4

test "whatever name is listed, nothing in it is a use or is missing" (parts: NameParts) {
  name = each("Bank", "First") + parts.map(part => part.text).join("")
  text = "“Bank” means a.\nIt pays {name}, and a Bank.\n\n[Names: {name}]"
  expect readings(text) == "Bank=a." and Analysis(text).missing.is_empty()
}

test "an index entry, a plural and a self-name each know their definition" {
  terms = Analysis("""
    1. “Rate” has the meaning given in Section 3. “Rates” has the meaning given in Section 2.
    2. “Rate” or “Rates” means one percent.
    3. For purposes of this Section, “Rate” means two percent.
    4. “Agreement” means this Agreement.
    """)
  expect (terms.repeats + terms.self_names).map(
    each => "{each.span.of(terms.text)}: {terms.title(each.definition)}"
  ) == ["Rate: Rate (Section 3)", "Rates: Rate", "Rates: Rate", "Agreement: Agreement"]
}
