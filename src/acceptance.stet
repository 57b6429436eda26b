// Adds a problem's heading to a note. A heading may have any marks in it, and a note may be
// anywhere, so as in a rename, the new text is read again to see that no harm is done.
import ./accepted_note
import ./analysis { Analysis, Use }
import ./draft { Draft, Splice }
import ./notes
import ./problems
import ./span { Span }

// The draft with the heading in a note, and the edit that put it there.
pub data Acceptance { draft: Draft, splice: Splice }

// It extends the last note if that's harmless, or else begins another. It's none if neither is.
pub fn of(heading: Str, before: Draft, terms: Analysis) -> Acceptance? {
  for note in [terms.accepted_note, none] {
    (at, addition) = notes.addition(before.text, note, "Accepted", heading)
    var draft = copy before
    splice = draft.insert_at(at, addition)
    after = Analysis(draft.text)
    if accepts_only(heading, terms, after) and gist(after) == gist(terms) {
      return Acceptance { draft, splice }
    }
  }

  none
}

fn accepts_only(heading: Str, before: Analysis, after: Analysis) -> Bool {
  var expected = copy before.accepted
  expected.add(accepted_note.heading_key(heading))
  after.accepted == expected
}

// How a draft reads apart from its Accepted notes, in a form that's the same wherever they are.
// Reach is made of the uses, the links and the places.
data Gist {
  clauses: List<Text>,
  places: List<Text>,
  titles: List<Text>,
  meanings: List<Text>,
  uses: List<Use>,
  links: List<List<Size>>,
  problems: List<Text>,
}

fn gist(terms: Analysis) -> Gist {
  Gist {
    clauses: terms.clauses.map(clause => copy clause.span.of(terms.text)),
    places: List.filled_by(terms.clauses.size, number => terms.place(number)),
    titles: List.filled_by(terms.definitions.size, number => terms.title(number)),
    meanings: terms.definitions.map(definition => copy definition.meaning.of(terms.text)),
    uses: terms.uses.map(use => within_clause(use, terms)),
    links: terms.links.targets,
    problems: problems.find(terms).map(problem => problem.key(terms)),
  }
}

// The same use, with its span counted from the start of its clause.
fn within_clause(use: Use, terms: Analysis) -> Use {
  origin = terms.clauses[use.clause].span.start
  Use { ..use, span: Span { start: use.span.start - origin, end: use.span.end - origin } }
}
