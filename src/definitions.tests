import ./analysis { Analysis }
import ./division
import ./shown { faults, paragraphs }

fn definitions_in(text: Str) -> List<Definition> {
  words = tokens.split(text)
  parts = division.split(words).0
  find(words, parts, Outline(words, parts, text.size))
}

fn read(text: Str) -> Text { shown.meanings_of(definitions_in(text), text).join("|") }

fn limits(text: Str) -> Text {
  definitions_in(text)
    .map(found => if found.scope is :limited(label, _) {
      "{found.name} in {label}"
    } else {
      found.name
    })
    .join("|")
}

test "an entry has its whole paragraph, and any other definition has its sentence" {
  expect read("“Fee” means 2%. It is net.\nIt is paid.") == "Fee=2%. It is net."
  expect read("“Fee” means 2%. “Cost” means price.") == "Fee=2%.|Cost=price."
  expect read("“Fee” means 2%\n“Cost” means price") == "Fee=2%|Cost=price"
  expect read("4.1 It pays. “Fee” means 2%. The Fee is due.") == "Fee=2%."
  expect read("“Fee” means") == "Fee="
}

test "a meaning takes in the list that completes it, and no more" {
  expect read("“Cause” means:\n(a) fraud; or\n(b) theft,\n\nif proved.\n\nIt ends.")
    == "Cause=(a) fraud; or\n(b) theft,\n\nif proved."
  expect read("(a) “Cause” means:\n(i) fraud;\n(b) It ends.") == "Cause=(i) fraud;"
  expect read("1.1 “Cause” means:\n1.1.1 fraud.\n1.2 It ends.") == "Cause=1.1.1 fraud."
  expect read("Section 1.1\n“Cause” means:\n1.1.1 fraud.\n1.2 It ends.") == "Cause=1.1.1 fraud."
}

test "a limit may come before the term, after it, or after its meaning" {
  sentence = each(
    "In this Section, “Fee” means 2%.",
    "“Fee”, for purposes of this Section 4, means 2%.",
    "“Fee” means, in this Section, 2%.",
    "“Fee” means 2% for purposes of this Section only.",
    "It pays 2% (for purposes of this Section, the “Fee”).",
  )
  expect limits("4. Fees\n{sentence}") == "Fee in Section 4"
}

test "a meaning that only mentions a section is general" {
  meaning = each(
    "the sum set in this Section",
    "notice given for purposes of Section 4",
    "2% except for purposes of this Section",
  )
  expect limits("4. Fees\n“Fee” means {meaning}.") == "Fee"
}

test "a lead-in limits the list below it, and nothing after that" {
  text =
    "4. Fees\n4.1 In this Section:\n“Fee” means 2%;\n(a) “Rate” means 3%.\n4.2 “Cost” means price."
  expect limits(text) == "Fee in Section 4|Rate in Section 4|Cost"
}

test "a signpost points into this draft" {
  signposts = [
    "Section 2",
    "the preamble",
    "Section 2 of this Agreement",
    "Section 2 of the Code",
    "the Act",
  ].map(place => definitions_in("“Fund” has the meaning given in {place}.")[0].signpost is not none)
  expect signposts == [true, true, true, false, false]
}

test "a meaning or a lead-in takes in the items below its own, and no others" {
  expect read("(a) It has:\n(i) costs; and\n(ii) “Fee” means 2%;\n(b) It ends.") == "Fee=2%;"
  expect read("(h) “Cause” means:\n(i) fraud; or\n(ii) theft.")
    == "Cause=(i) fraud; or\n(ii) theft."
  expect read("(a) It ends.\n“Cause” means:\n(i) fraud.\n(b) It pays.") == "Cause=(i) fraud."

  expect limits(
    "4. Fees\n(a) One:\n(i) In this clause (i):\n(A) “Fee” means 2%.\n(b) “Cost” means price."
  ) == "Fee in Section 4(a)(i)|Cost"
  expect limits("4. Fees\n(h) In this clause (h):\n(i) “Fee” means 2%;\n(ii) “Cost” means price.")
    == "Fee in Section 4(h)|Cost in Section 4(h)"
}

test "a lead-in still holds after one that's nested in its list" {
  text = "4. Fees\n(a) In this subsection:\n(i) In this clause (i):\n(A) “Fee” means 2%.\n(ii) “Cost” means price."
  expect limits(text) == "Fee in Section 4(a)(i)|Cost in Section 4(a)"
}

test "a meaning in brackets takes in a list only if it runs on into it" {
  expect read("Buyers (the “Investors” and the “Parties”)\n\n(a) pay.")
    == "Investors=Buyers|Parties=Buyers (the “Investors” and the “Parties”)"
  expect read("A sum (the “Fee”) equal to 2% (net.)\n(a) It is due.")
    == "Fee=A sum (the “Fee”) equal to 2% (net.)"
}

test "a sentence that states hundreds of terms is read promptly" {
  expect definitions_in("“Fund” means RESOLVED\n".repeat(700)).size == 700
}

test "a limit holds after a caption in small letters, and in a proviso" {
  expect limits("4. Notice periods\nFor purposes of this Section, “Day” means one.")
    == "Day in Section 4"
  expect limits("4. “Day” means one; provided that for purposes of this Section, “Day” means two.")
    == "Day|Day in Section 4"
}

test "saying where people are listed doesn't limit their name" {
  expect limits("1. Those named here and in Schedule 1 (the “Investors”) agree.\nSchedule 1")
    == "Investors"
}

test "a limit goes to the definition that it leads into, wherever it begins" {
  (before, general) = each(
    ("Notice periods\n", ""),
    ("Despite that, ", ""),
    ("It waits, and ", ""),
    ("It waits, except that ", ""),
    ("It waits; provided, however, that ", ""),
    ("“Fee” means one; ", "Fee|"),
    ("“Fee” means one, and ", "Fee|"),
    ("“Fee” means one, but ", "Fee|"),
    ("“Fee” means one and, ", "Fee|"),
    ("“Fee” means one; provided that, ", "Fee|"),
    ("“Fee” means one, provided further that ", "Fee|"),
  )
  phrase =
    each("for purposes of", "for all purposes of", "solely for purposes of", "as used in", "in")
  written: Text = if before.ends_with("\n") {
    phrase[..1].upper_ascii() + phrase[1..]
  } else {
    phrase
  }

  place = each("this Section", "Section 4")
  expect limits("4. {before}{written} {place}{each(",", "", ", the term")} “Day” means two.")
    == "{general}Day in Section 4"
}

test "no list of places in a meaning limits any definition" {
  places = each(
    "here and in Schedule 1",
    "here and in Schedule 1 of this Agreement",
    "in Section 1, in Section 4 and in Schedule 1",
    "in Section 1, and in Schedule 1",
    "here and in Section 1 and Section 4",
  )
  naming =
    each("(the “Fees”) are due", "hereto (together, the “Fees”)", "are referred to as “Fees”")
  expect limits("1. Terms\n4. The sums set {places} {naming}.\nSchedule 1") == "Fees"
  expect limits("1. Terms\n4. “Cost” means sums {places}{each(", and", ";")} “Fees” means two.")
    == "Cost|Fees"
}

fn circles(text: Str) -> List<Text> {
  terms = Analysis(text)
  terms.circles.map(circle => terms.chain_text(circle))
}

test "a circle may pass through the last item of a meaning" {
  list = each(
    ":\n(a) the Base, where:\n(i) “Base” means cash; and\n(b) the Bonus.",
    ":\n\nThe cash; and\n\nThe Bonus.",
    " the following.\n(a) the cash; and\n(b) the Bonus.",
    "\n(a) “carried interest” paid; and\n(b) the Bonus.",
    " a and b, where:\n“a” means the Bonus.",
  )
  expect circles("“Fee” means the sum of{list}\n\n“Bonus” means half the Fee.")
    == ["Fee → Bonus → Fee"]
}

test "a circle may pass through a list with stars or hyphens for bullets" {
  bullet = each("*", "-")
  terms = paragraphs("""
    1. "Fee" means the sum of:
    {bullet} the Base; and
    {bullet} the Bonus.
    2. "Base" means ten dollars.
    3. "Bonus" means half of the Fee.
    """)
  expect faults(terms) == ["Circular: Fee | Fee → Bonus → Fee"]
}

test "a meaning doesn't run on through a closing paragraph to another list" {
  closing = each("It pays the Fee as follows.", "It pays the Fee.", "It pays the Fee in:")
  expect circles("“Fee” means:\n(i) one; or\n(ii) two.\n{closing}\n(a) Cash.\n(b) Notes.") == []
}

table Content   | text: Str {
  small_letters | "the cash"
  capital       | "The cash"
  entry         | "“Base” means cash"
  aside         | "the cash, where “Base” means cash"
}

type Contents = List<Content> where 1 <= it.size <= 5

test "a meaning has all of its list, and nothing after it" (contents: Contents, is_marked: Bool) {
  // With no marker, an entry can't be told from the next definition.
  is_lettered = is_marked or contents.has(:entry)
  var list = if is_lettered { each("these:", "these—", "the following.") } else { "these:" }
  for at, content in contents {
    marker = if is_lettered { "({"abcde"[at..at + 1]}) " } else { "" }
    ending = if at + 1 == contents.size {
      "."
    } else if at + 2 == contents.size {
      "; and"
    } else {
      ";"
    }

    list.add("\n\n{marker}{content.text}{ending}")
  }

  text = "1. Terms\n“Fee” means {list}\n\n{each("“Cost” means price.", "It pays.", "2. Fees")}"
  expect Analysis(text).definitions[0].meaning.of(text) == list
}
