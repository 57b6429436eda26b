// Definitions that point to another: “Rate” has the meaning given in Section 3.
import ./analysis { Analysis }
import ./problems
import ./reach
import ./unfolding { Unfolding }

fn faults(terms: Analysis) -> List<Text> {
  problems.find(terms).map(problem => problem.entry(terms).title)
}

fn reached(terms: Analysis, changed: Size) -> List<Text> {
  reach.find(terms, changed).contacts.map(contact => terms.place(contact.use.clause))
}

test "a section that borrows another's own meaning depends on it" {
  terms = Analysis("""
    3. In this Section, “Rate” means half the Fee.
    5. In this Section, “Rate” has the meaning given in Section 3. “Fee” means twice the Rate.
    6. It pays the Fee.
    """)
  expect reached(terms, 0) == ["Section 3", "Section 5", "Section 6"]
  expect faults(terms) == ["Circular: Rate (Section 3)"]

  var unfolding = Unfolding(1, terms.uses[1].span)
  while unfolding.deepen(terms) {}
  expect unfolding.pieces(terms).map(piece => piece.text[..]).join("")
    == " ⟦has the meaning given in Section 3 ⟦half the Fee ⟦twice the Rate ↻⟧⟧⟧"
}
