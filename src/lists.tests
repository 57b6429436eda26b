// Lists that complete a meaning, or that a limit leads into.
import ./analysis { Analysis }
import ./shown { faults, paragraphs }

fn circles(text: Str) -> List<Text> {
  terms = Analysis(text)
  terms.circles.map(circle => terms.chain_text(circle))
}

// The sections in which a term is written outside its limit.
fn strays(text: Str) -> List<Text> {
  terms = Analysis(text)
  terms.strays.map(stray => "{stray.span.of(text)} in {terms.place(stray.clause)}")
}

test "a circle may pass through the last item of a meaning" {
  list = each(
    ":\n(a) the Base, where:\n(i) “Base” means cash; and\n(b) the Bonus.",
    ":\n\nThe cash; and\n\nThe Bonus.",
    " the following.\n(a) the cash; and\n(b) the Bonus.",
    "\n(a) “carried interest” paid; and\n(b) the Bonus.",
    " a and b, where:\n“a” means the Bonus.",
  )
  expect circles("“Fee” means the sum of{list}\n\n“Bonus” means half the Fee.")
    == ["Fee → Bonus → Fee"]
}

test "a circle may pass through a list with stars or hyphens for bullets" {
  bullet = each("*", "-")
  terms = paragraphs("""
    1. "Fee" means the sum of:
    {bullet} the Base; and
    {bullet} the Bonus.
    2. "Base" means ten dollars.
    3. "Bonus" means half of the Fee.
    """)
  expect faults(terms) == ["Circular: Fee | Fee → Bonus → Fee"]
}

test "a meaning doesn't run on through a closing paragraph to another list" {
  closing = each("It pays the Fee as follows.", "It pays the Fee.", "It pays the Fee in:")
  expect circles("“Fee” means:\n(i) one; or\n(ii) two.\n{closing}\n(a) Cash.\n(b) Notes.") == []
}

test "a list of terms for one definition stays within it" {
  text = """
    1. Terms
    “Affiliate” means one under Control. For purposes of this definition:
    (a) “Control” means Votes; and
    (b) “Votes” means shares.
    2. It has Control of an Affiliate.
    """
  expect strays(text) == ["Control in Section 2"]
}

table Content   | text: Str {
  small_letters | "the cash"
  capital       | "The cash"
  entry         | "“Base” means cash"
  aside         | "the cash, where “Base” means cash"
}

type Contents = List<Content> where 1 <= it.size <= 5

test "a meaning has all of its list, and nothing after it" (contents: Contents, is_marked: Bool) {
  // With no marker, an entry can't be told from the next definition.
  is_lettered = is_marked or contents.has(:entry)
  var list = if is_lettered { each("these:", "these—", "the following.") } else { "these:" }
  for at, content in contents {
    marker = if is_lettered { "({"abcde"[at..at + 1]}) " } else { "" }
    ending = if at + 1 == contents.size {
      "."
    } else if at + 2 == contents.size {
      "; and"
    } else {
      ";"
    }

    list.add("\n\n{marker}{content.text}{ending}")
  }

  text = "1. Terms\n“Fee” means {list}\n\n{each("“Cost” means price.", "It pays.", "2. Fees")}"
  expect Analysis(text).definitions[0].meaning.of(text) == list
}

test "a lead-in's terms hold throughout its list, and not in the next section" {
  lead_in = each(
    "In this Section:",
    "For purposes of this paragraph:",
    "For purposes of this Section, the following terms apply.",
    "“Fee” means one. For purposes of this definition:",
    "“Fee” means one. In this Section:",
  )
  list = each(
    "(a) “Rate” means a Base; and\n(b) “Base” means cash.",
    "(a) “Rate” means a Base.\n(b) “control” means votes.\n(c) “Base” means cash.",
    "“Base” means cash.",
    "“Rate” means a Base.\n“control” means votes.\n“Base” means cash.",
  )

  // After a definition's own first term, an entry with no marker is the next general one.
  if lead_in.starts_with("“") and list.starts_with("“Rate") { return }

  expect strays("1. Terms\n{lead_in}\n{list}\n2. It has a Base.") == ["Base in Section 2"]
}

test "a lead-in that looks like a title still limits its list" {
  expect strays("1. Terms\n\nIn Section 1:\n\n“Base” means cash.\n\n2. It has a Base.")
    == ["Base in Section 2"]
}

test "a lead-in limits its list whatever its capitals, and wherever its line is" {
  before =
    each("1. ", "1.\n", "1. Terms\n", "1. Terms\n\n", "1. Terms. ", "1. It pays.\n", "1. (a) ")
  lead_in =
    each("In Section 1:", "IN THIS SECTION:", "For Purposes of Section 1—", "In this Section:")
  list = each("“Base” means cash.", "(i) “Base” means cash.")
  expect strays("{before}{lead_in}\n{list}\n2. It has a Base.") == ["Base in Section 2"]
}
