// A rename that's been checked and is ready to apply, with what its preview shows.
import ./analysis { Analysis }
import ./clauses
import ./comparison
import ./respelling { Answers }
import ./rewrite { Rewrite }
import ./span { Span }
import ./target { Target }

// A clause of the new text, with the words in it to point out.
pub data Passage { place: Text, clause: Span, marks: List<Span> }

// The words in the `warnings` stay as they are, and become uses.
pub type Plan {
  pub readonly rewrite: Frozen<Rewrite>,
  pub readonly changes: List<Passage>,
  pub readonly warnings: List<Passage>,
}

pub fn Plan.new(target: Target, answers: Answers, terms: Analysis) -> Plan {
  rewrite = Rewrite(terms.text, respelling.replacements(target, answers, terms))
  after = Analysis(rewrite.after)
  added = comparison.new_uses(terms.uses, terms, rewrite, after)
  Plan {
    changes: passages(rewrite.moves.map(move => move.to), after),
    warnings: passages(added.map(use => use.span), after),
    rewrite: Frozen.of(rewrite),
  }
}

// Groups some marks, which are in order, by their clauses.
fn passages(marks: [Span], terms: Analysis) -> List<Passage> {
  var found = List<Passage>()
  for mark in marks {
    number = clauses.position_at(terms.clauses, mark.start) else panic("words are in a clause")
    clause = terms.clauses[number].span
    if edit found.last() is some(last) and last.clause == clause {
      last.marks.push(mark)
    } else {
      found.push(Passage { place: terms.place(number), clause, marks: [mark] })
    }
  }

  found
}
