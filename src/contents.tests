import ./analysis { Analysis }

// Where each use is, and which definition it has.
fn cited(text: Str) -> List<Text> {
  terms = Analysis(text)
  terms.uses.map(use => "{terms.place(use.clause)}: {terms.title(use.definition)}")
}

test "an Exhibit in the table of contents doesn't take in the whole draft" {
  text = """
    TABLE OF CONTENTS
    ARTICLE I Definitions ........ 1
    ARTICLE II Payments ........ 3
    Exhibit A Form of Notice

    ARTICLE I
    1.1 “Fee” means 2%.
    ARTICLE II
    2.1 It pays the Fee.
    """
  expect cited(text) == ["Section 2.1: Fee"]
}

test "a limit is to a section, and not to its line in the contents" {
  text = """
    Contents
    1. Definitions
    2. Payments

    1. Definitions
    “Fee” means 2%.
    For purposes of Section 2, “Fee” means 3%.
    2. Payments
    It pays the Fee.
    """
  expect cited(text) == ["Section 2: Fee (Section 2)"]
}

table PageNumber | text: Str {
  absent         | ""
  after_space    | " 12"
  after_tab      | "\t12"
  after_dots     | " ..... 12"
}

data Line { is_listed: Bool, page: PageNumber, is_spaced: Bool }

const titles: [Str; 6] = [
  "Article I Terms",
  "1.1 Meanings",
  "Article II Payments",
  "2.1 Notice periods",
  "Schedule 1 Rates",
  "Exhibit A Form of Notice",
]

test "a table of contents changes no place and no meaning" (lines: [Line; 6], has_preamble: Bool) {
  var draft = if has_preamble { "It is agreed, for a Fee, as follows:\n\n" } else { "" }
  var contents = "{each("TABLE OF CONTENTS", "Contents")}\n"
  for at, heading in titles {
    draft.add("{heading}\n\nIt pays the Fee.\n\n")
    if at == 0 or lines[at].is_listed {
      contents.add("{heading}{lines[at].page.text}\n{if lines[at].is_spaced { "\n" } else { "" }}")
    }
  }

  draft.add("“Fee” means one. In Article II, “Fee” means two. In Schedule 1, “Fee” means three.")
  expect cited("{contents}\n{draft}") == cited(draft)
}
