import ./subject { Subject }

fn small_pane(topic: Topic, terms: Analysis) -> Pane {
  var pane = Pane(topic, terms)
  pane.resize(20, 4, terms)
  pane
}

// Each of these definitions leans on the next, and the last on the first.
fn ring(size: Size) -> Analysis {
  Analysis(List.filled_by(size, n => "“T{n}” means T{(n + 1) % size}.\n").join(""))
}

test "all of a circle can be read, however long it is" {
  terms = ring(40)
  var pane = small_pane(:problems, terms), seen = Set<Text>()
  for _ in 0..30 {
    for row in pane.visible_rows(terms) { seen.extend(row.text.words().map(word => copy word)) }
    pane.move(:down, terms)
  }

  for n in 0..40 { expect seen.has("T{n}") }
}

test "the selection is always on the screen" (motions: List<Motion>) {
  terms = ring(6)
  var pane = small_pane(each(Topic.glossary, Topic.reach(Subject(0, terms))), terms)
  for motion in motions {
    pane.move(motion, terms)
    expect pane.visible_rows(terms).any(row => row.entry == pane.selected)
  }
}

test "a list follows the draft as it shrinks" {
  var pane = small_pane(:reach(Subject(5, ring(6))), ring(6))
  pane.move(:draft_end, ring(6))
  pane.refresh(Splice { removed: ring(6).text.size, inserted: ring(2).text.size }, ring(2))
  expect pane.listing.value is :lost and pane.visible_rows(ring(2)).is_empty()
}
