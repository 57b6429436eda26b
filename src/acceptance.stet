// Adds a problem's heading to a note. A heading may have any marks in it, and a note may be
// anywhere, so as in a rename, the new text is read again to see that no harm is done.
import ./analysis { Analysis, Use }
import ./draft { Draft, Splice }
import ./notes
import ./problems
import ./span { Span }

// The draft with the heading in a note, and the edit that put it there.
pub data Acceptance { draft: Draft, splice: Splice }

// Every clause and every meaning has the same words, every use has the same clause and definition,
// and the same definitions lean on each other.
pub spec fn reads_the_same(before: Analysis, after: Analysis) -> Bool {
  after.clauses.size == before.clauses.size
    and after.definitions.size == before.definitions.size
    and after.uses.size == before.uses.size
    and after.links.targets == before.links.targets
    and (every at, clause in before.clauses {
      is_same(clause.span, before.text.bytes, after.clauses[at].span, after.text.bytes)
    })
    and (every at, definition in before.definitions {
      is_same(
        definition.meaning,
        before.text.bytes,
        after.definitions[at].meaning,
        after.text.bytes,
      )
    })
    and every at, use in before.uses {
      after.uses[at].clause == use.clause and after.uses[at].definition == use.definition
    }
}

spec fn is_same(from: Span, before: [u8], to: Span, after: [u8]) -> Bool {
  from.end <= before.size
    and to.end <= after.size
    and before[from.start..from.end] == after[to.start..to.end]
}

// The notes have gained this entry and no other, and have lost none.
pub spec fn gains_only(key: Text, before: Analysis, after: Analysis) -> Bool {
  every entry: Text {
    after.notes.accepted.has(entry) == (entry == key or before.notes.accepted.has(entry))
  }
}

// It extends the last note if that's harmless, or else begins another. It's none if neither is.
pub fn of(heading: Str, before: Draft, terms: Analysis) -> Acceptance? {
  claim if result is some(accepted) {
    reads_the_same(terms, Analysis(accepted.draft.text))
      and gains_only(notes.heading_key(heading), terms, Analysis(accepted.draft.text))
  }

  for note in [terms.notes.last_closed(:accepted), none] {
    (at, addition) = notes.Kind.accepted.addition(before.text, note, heading)
    var draft = copy before
    splice = draft.insert_at(at, addition)
    after = Analysis(draft.text)
    if accepts_only(heading, terms, after) and gist(after) == gist(terms) {
      return Acceptance { draft, splice }
    }
  }

  none
}

fn accepts_only(heading: Str, before: Analysis, after: Analysis) -> Bool {
  var expected = copy before.notes.accepted
  expected.add(notes.heading_key(heading))
  after.notes.accepted == expected
}

// How a draft reads apart from its Accepted notes, in a form that's the same wherever they are.
// Reach is made of the uses, the links and the places.
data Gist {
  clauses: List<Text>,
  places: List<Text>,
  titles: List<Text>,
  meanings: List<Text>,
  uses: List<Use>,
  links: List<List<Size>>,
  problems: List<Text>,
}

fn gist(terms: Analysis) -> Gist {
  Gist {
    clauses: terms.clauses.map(clause => copy clause.span.of(terms.text)),
    places: List.filled_by(terms.clauses.size, number => terms.place(number)),
    titles: List.filled_by(terms.definitions.size, number => terms.title(number)),
    meanings: terms.definitions.map(definition => copy definition.meaning.of(terms.text)),
    uses: terms.uses.map(use => within_clause(use, terms)),
    links: terms.links.targets,
    problems: problems.find(terms).map(problem => problem.key(terms)),
  }
}

// The same use, with its span counted from the start of its clause.
fn within_clause(use: Use, terms: Analysis) -> Use {
  origin = terms.clauses[use.clause].span.start
  Use { ..use, span: Span { start: use.span.start - origin, end: use.span.end - origin } }
}
