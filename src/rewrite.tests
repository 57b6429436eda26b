// A stretch of text that stays, then some that's replaced, and its replacement.
data Stretch { kept: Text, removed: Text, inserted: Text }

test "only the replaced words change, and the rest can be found again" (
  stretches: List<Stretch>,
  tail: Text,
) {
  var before = "", after = "", replacements = List<Replacement>(), kept = List<(Span, Text)>()
  for stretch in stretches {
    kept.push((Span { start: before.size, end: before.size + stretch.kept.size }, stretch.kept))
    start = before.size + stretch.kept.size
    before.add("{stretch.kept}x{stretch.removed}")
    after.add("{stretch.kept}y{stretch.inserted}")
    replacements.push(Replacement {
      span: Span { start, end: before.size },
      text: "y{stretch.inserted}",
    })
  }

  rewrite = Rewrite(before + tail, replacements)
  expect rewrite.after == after + tail and rewrite.reversed().after == before + tail
  for (span, text) in kept {
    expect rewrite.moved(span).of(rewrite.after) == text
    expect rewrite.reversed().moved(rewrite.moved(span)) == span
  }

  for replacement in replacements {
    expect rewrite.moved(replacement.span).of(rewrite.after) == replacement.text
    expect rewrite.offset(replacement.span.end - 1) == rewrite.offset(replacement.span.start)
  }
}
