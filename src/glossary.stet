// The draft's definitions, in alphabetical order.
import text_search
import ./analysis { Analysis }
import ./entry { Entry, flatten }

pub data Headword { definition: Size, use_count: Size }

// Case and accents are ignored, and a general meaning comes before a section's own.
pub fn headwords(terms: Analysis) -> List<Headword> {
  counts = terms.use_counts()
  keys = terms.definitions.map(each => (text_search.fold(each.name), each.scope is not :general))
  List
    .filled_by(counts.size, number => Headword { definition: number, use_count: counts[number] })
    .sorted_by(headword => (keys[headword.definition].0[..], keys[headword.definition].1))
}

pub fn Headword.entry(self, terms: Analysis) -> Entry {
  definition = terms.definitions[@definition]
  reach = match definition.scope {
    :general => ""
    :limited(label, _) => ", for {label} only"
    :unknown(written) => ", for “{written}” only"
  }

  var lines: List<Text> = [
    flatten(terms.wording(definition.meaning)),
    "Defined in {terms.place_of(@definition)}{reach}. {@use_count.with_noun("use", "uses")}.",
  ]
  if terms.circle_of(@definition) is some(circle) {
    lines.push("Circular: {terms.chain_text(circle)}")
  }

  Entry { title: terms.title(@definition), lines, offset: definition.name_span.start }
}
