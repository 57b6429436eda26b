// What each term on the screen is, so that it can be drawn to show that.
import ./analysis { Analysis }
import ./span { Span }

pub type Kind = name | general_use | local_use | circular_use | undefined

pub data Mark { span: Span, kind: Kind }

// Where two marks overlap, the later one is on top.
pub fn within(terms: Analysis, area: Span) -> List<Mark> {
  var marks = List<Mark>()
  for missing in terms.missing {
    for span in missing.spans {
      if span.overlaps(area) { marks.push(Mark { span, kind: :undefined }) }
    }
  }

  for stray in terms.strays {
    if stray.span.overlaps(area) and not stray.is_in_heading {
      marks.push(Mark { span: stray.span, kind: :undefined })
    }
  }

  for definition in terms.definitions {
    if definition.name_span.overlaps(area) {
      marks.push(Mark { span: definition.name_span, kind: :name })
    }
  }

  marks + terms.uses_in(area)
    .map(use => Mark { span: use.span, kind: kind_of_use(terms, use.definition) })
}

fn kind_of_use(terms: Analysis, definition: Size) -> Kind {
  if terms.circle_of(definition) is not none { return :circular_use }
  if terms.definitions[definition].scope is :general { :general_use } else { :local_use }
}

test "each kind of term has its mark" {
  text = "1. “Fee” means a Fee. “Day” means a.\n2. In this Section, “Rate” means a Day. It has a Rate Cap.\n3. It has a Rate."
  marks =
    within(Analysis(text), Span { start: 0, end: text.size }).sorted_by(mark => mark.span.start)
  expect marks.map(mark => "{mark.span.of(text)} {mark.kind.name}").join(", ")
    == "Fee name, Fee circular_use, Day name, Rate name, Day general_use, Rate Cap undefined, Rate local_use, Rate undefined"
}
