import ./analysis { Analysis }

// Where each use is, and which definition it has.
fn cited(text: Str) -> List<Text> {
  terms = Analysis(text)
  terms.uses.map(use => "{terms.place(use.clause)}: {terms.title(use.definition)}")
}

test "an Exhibit in the table of contents doesn't take in the whole draft" {
  text = """
    TABLE OF CONTENTS
    ARTICLE I Definitions ........ 1
    ARTICLE II Payments ........ 3
    Exhibit A Form of Notice

    ARTICLE I
    1.1 “Fee” means 2%.
    ARTICLE II
    2.1 It pays the Fee.
    """
  expect cited(text) == ["Section 2.1: Fee"]
}

test "a limit is to a section, and not to its line in the contents" {
  text = """
    Contents
    1. Definitions
    2. Payments

    1. Definitions
    “Fee” means 2%.
    For purposes of Section 2, “Fee” means 3%.
    2. Payments
    It pays the Fee.
    """
  expect cited(text) == ["Section 2: Fee (Section 2)"]
}
