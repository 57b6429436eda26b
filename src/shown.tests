// What counsel is shown of a draft, for tests.
import ./analysis { Analysis }
import ./glossary
import ./problems
import ./reach

pub fn headwords(terms: Analysis) -> List<Text> {
  glossary.headwords(terms).map(each => "{each.entry(terms).title}: {each.use_count}")
}

pub fn faults(terms: Analysis) -> List<Text> {
  problems.find(terms).map(problem => {
    entry = problem.entry(terms)
    "{entry.title} | {entry.lines.join(" ")}"
  })
}

pub fn reached(terms: Analysis, changed: Size) -> List<Text> {
  found = reach.find(terms, changed)
  List.filled_by(found.contacts.size, at => found.entry(at, terms).title)
}

// Reads a draft that has a paragraph on each line, with each way of setting them apart.
pub fn paragraphs(lines: Str) -> Analysis {
  Analysis(lines.replace("\n", each("\n", "\n\n", "\r\n")))
}
