// Lists that complete a meaning, or that a limit leads into.
import ./analysis { Analysis }

fn circles(text: Str) -> List<Text> {
  terms = Analysis(text)
  terms.circles.map(circle => terms.chain_text(circle))
}

// The sections in which a term is written outside its limit.
fn strays(text: Str) -> List<Text> {
  terms = Analysis(text)
  terms.strays.map(stray => "{stray.span.of(text)} in {terms.place(stray.clause)}")
}

test "a circle may pass through the last item of a meaning" {
  list = each(
    ":\n(a) the Base, where:\n(i) “Base” means cash; and\n(b) the Bonus.",
    ":\n\nThe cash; and\n\nThe Bonus.",
    " the following.\n(a) the cash; and\n(b) the Bonus.",
  )
  expect circles("“Fee” means the sum of{list}\n\n“Bonus” means half the Fee.")
    == ["Fee → Bonus → Fee"]
}

test "a list of terms for one definition stays within it" {
  text = """
    1. Terms
    “Affiliate” means one under Control. For purposes of this definition:
    (a) “Control” means Votes; and
    (b) “Votes” means shares.
    2. It has Control of an Affiliate.
    """
  expect strays(text) == ["Control in Section 2"]
}
