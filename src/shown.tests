// What counsel is shown of a draft, for tests.
import ./analysis { Analysis }
import ./definitions { Definition }
import ./glossary
import ./problems { Agenda }
import ./reach
import ./unfolding { Unfolding }

pub fn headwords(terms: Analysis) -> List<Text> {
  glossary.headwords(terms).map(each => "{each.entry(terms).title}: {each.use_count}")
}

// Each term with its meaning, as in "Fee=2%."
pub fn meanings(terms: Analysis) -> List<Text> { meanings_of(terms.definitions, terms.text) }

pub fn meanings_of(defined: [Definition], text: Str) -> List<Text> {
  defined.map(each => "{each.name}={each.meaning.of(text)}")
}

// Every problem in full, even if it's accepted.
pub fn faults(terms: Analysis) -> List<Text> {
  problems.find(terms).map(problem => {
    entry = problem.entry(terms)
    "{entry.title} | {entry.lines.join(" ")}"
  })
}

pub fn faults_in(text: Str) -> List<Text> { faults(Analysis(text)) }

// The heading of each problem that's on the list.
pub fn headings(terms: Analysis) -> List<Text> {
  Agenda(terms).listed.map(problem => problem.entry(terms).title)
}

// The count in the list's title, and then each heading.
pub fn agenda(text: Str) -> List<Text> {
  terms = Analysis(text)
  [Agenda(terms).tally()] + headings(terms)
}

pub fn reached(terms: Analysis, changed: Size) -> List<Text> {
  found = reach.find(terms, changed)
  List.filled_by(found.contacts.size, at => found.entry(at, terms).title)
}

// What follows a term on the page.
pub fn unfolded(unfolding: Unfolding, terms: Analysis) -> Text {
  unfolding.pieces(terms).map(piece => piece.text[..]).join("")
}

// Reads a draft that has a paragraph on each line, with each way of setting them apart.
pub fn paragraphs(lines: Str) -> Analysis {
  Analysis(lines.replace("\n", each("\n", "\n\n", "\r\n")))
}

// Returns the sections of a draft whose second one has this text.
pub fn sections_with(text: Str) -> Text {
  Analysis("1. Terms\n\n2. Notices\n\n{text}\n\n3. Fees").outline.sections
    .map(section => section.label)
    .join(", ")
}

// What that returns if the text begins no section.
pub const all_three = "Section 1, Section 2, Section 3"
