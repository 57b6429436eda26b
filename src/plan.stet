// A rename that's been checked and is ready to apply, with what its preview shows.
import ./analysis { Analysis, Use }
import ./comparison { Objection }
import ./forms
import ./lexicon { Lexicon }
import ./respelling { Answers }
import ./rewrite { Rewrite }
import ./span { Span }
import ./target { Target }

// A clause of the new text, with the words in it to point out.
pub data Passage { place: Text, clause: Span, marks: List<Span> }

// The words in the `warnings` stay as they are, and become uses.
pub type Plan {
  pub readonly rewrite: Frozen<Rewrite>,
  pub readonly changes: List<Passage>,
  pub readonly warnings: List<Passage>,
}
  // No words change that the preview doesn't point out.
  claim every move in @rewrite.moves { is_marked(move.to, @changes) }

spec fn is_marked(words: Span, passages: [Passage]) -> Bool {
  any passage in passages { passage.marks.has(words) }
}

// Every use keeps its definition, and nothing else becomes a use without a warning.
spec fn Plan.keeps_meaning(self, before: Analysis, after: Analysis) -> Bool {
  comparison.are_kept(before.uses, @rewrite.value, after) and every use in after.uses {
    comparison.is_old(use, before.uses, @rewrite.value) or is_marked(use.span, @warnings)
  }
}

pub fn Plan.new(target: Target, answers: Answers, terms: Analysis) -> Plan {
  claim if succeeds { result.rewrite.before == terms.text }
  claim if succeeds and not target.is_missing() {
    result.keeps_meaning(terms, Analysis(result.rewrite.after))
  }

  rewrite = Rewrite(terms.text, respelling.replacements(target, answers, terms))
  after = Analysis(rewrite.after)
  kept = if target.is_missing() {
    uses_once_corrected(target, answers.name, terms, rewrite, after)
  } else {
    terms.uses
  }

  added = comparison.new_uses(kept, terms, rewrite, after)
  Plan {
    changes: passages(rewrite.moves.map(move => move.to), after),
    warnings: passages(added.map(use => use.span), after),
    rewrite: Frozen.of(rewrite),
  }
}

// The uses that a missing phrase's places are meant to be. Fails unless the term holds at each.
pub fn meant_uses(target: Target, term: Str, terms: Analysis) -> List<Use> {
  (lexicon, key) = (Lexicon(terms.definitions), forms.name_key(term))
  if not lexicon.has(key) { fail Objection { reason: "“{term}” isn't a defined term." } }

  target.places.map(place => {
    clause = terms.clause_at(place.span.start)
    definition = lexicon.governing(key, place.span.start)
      else fail Objection { reason: "“{term}” isn't defined for {terms.place(clause)}." }
    Use { span: place.span, clause, definition, is_in_heading: false }
  })
}

// A shorter term inside the phrase goes with it. A place in the term's own meaning may come to be a
// self-name, and not a use.
fn uses_once_corrected(
  target: Target,
  term: Str,
  terms: Analysis,
  rewrite: Rewrite,
  after: Analysis,
) -> List<Use> {
  inside = Set.of(
    target.places.flat_map(
      place => terms.uses_in(place.span).filter(use => place.span.covers(use.span))
    )
  )
  corrected = meant_uses(target, term, terms).filter(
    use => not after.self_names.any(
      each => each.span.start == rewrite.offset(use.span.start)
        and each.definition == use.definition
    )
  )
  (terms.uses.filter(use => not inside.has(use)) + corrected).sorted_by(use => use.span.start)
}

// Groups some marks, which are in order, by their clauses.
fn passages(marks: [Span], terms: Analysis) -> List<Passage> {
  claim every mark in marks { is_marked(mark, result) }

  var found = List<Passage>()
  for mark in marks {
    number = terms.clause_at(mark.start)
    clause = terms.clauses[number].span
    if edit found.last() is some(last) and last.clause == clause {
      last.marks.push(mark)
    } else {
      found.push(Passage { place: terms.place(number), clause, marks: [mark] })
    }
  }

  found
}
