// The definition whose reach is being shown. Its number changes as the draft is edited, and another
// may have the same title, so it's followed by where its name is written.
import ./analysis { Analysis }
import ./draft { Splice }
import ./span { Span }

// `definition` is none while the draft doesn't have it. `place` is then what's been written where
// its name was, so that an undo can bring it back.
pub data Subject { definition: Size?, name: Text, title: Text, place: Span }

pub fn Subject.new(number: Size, terms: Analysis) -> Subject {
  definition = terms.definitions[number]
  Subject {
    definition: number,
    name: definition.name,
    title: terms.title(number),
    place: definition.name_span,
  }
}

// `terms` are those of the edited draft. It doesn't guess between two definitions.
pub fn Subject.after(self, splice: Splice, terms: Analysis) -> Subject {
  place = splice.moved(@place)
  may_be_renamed = splice.rename is not none and @definition is not none
  var candidates = List<Size>()
  for number, definition in terms.definitions {
    if definition.name_span.overlaps(place) and (definition.name == @name or may_be_renamed) {
      candidates.push(number)
    }
  }

  if candidates is [only] {
    Subject(only, terms)
  } else {
    Subject { ..self, definition: none, place }
  }
}
