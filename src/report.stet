// The glossary and the problems as plain text, to send to a colleague.
import printf
import ./analysis { Analysis }
import ./entry { Entry }
import ./glossary
import ./problems { Agenda }

pub fn of(text: Str) -> Text {
  terms = Analysis(text)
  definitions = glossary.headwords(terms).map(headword => headword.entry(terms))
  agenda = Agenda(terms)
  faults = agenda.listed.map(problem => problem.entry(terms))
  "{part("GLOSSARY ({definitions.size})", definitions)}\n{part("PROBLEMS ({agenda.tally()})", faults)}"
}

// The draft may have come from the other side, so it mustn't be able to control a terminal.
fn part(heading: Str, entries: [Entry]) -> Text {
  var text = "{heading}\n"
  for entry in entries {
    text.add("\n{printf.replace_control_chars(entry.title)}\n")
    for line in entry.lines { text.add("    {printf.replace_control_chars(line)}\n") }
  }

  text
}

expect not of("“Fee” means \x1b[2J.").has('\x1b')
