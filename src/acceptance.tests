import ./desk { Command, Desk }
import ./glossary
import ./problems { Agenda }
import ./reach
import ./samples
import ./shown
import ./tokens

// The list of problems has the keys, and one of them is chosen.
fn desk_at(text: Str, position: Size) -> Desk {
  var desk = Desk(text)
  desk.apply(:show_problems)
  desk.resize_pane(200, 1000)
  for _ in 0..position { desk.apply(:move(:down)) }
  desk
}

test "a heading that would be read as another's is refused" {
  text = "“Fee{each(";", "; Cost", "]", "] Cost", " [Cost")}” means one.\n“Fee” means two."
  var desk = desk_at(text, 0)
  expect desk.apply(:accept) fails :harmful_note
  expect desk.draft.text == text and desk.problem_count == 2
}

test "a note in the middle of a meaning is left alone, and another is begun" {
  text = "“Fee” means:\n(a) one; or\n\n[Accepted: Unused: Cost]\n\n(b) two.\n"
  var desk = desk_at(text, 0)
  desk.apply(:accept)
  expect desk.draft.text == "{text}\n[Accepted: Unused: Fee]\n"
}

test "a note is extended above other clauses, and the caret stays with its words" {
  (note, rest) = ("“Fee” means one.\n\n[Accepted: Unused: Cost", "]\n\n2. It pays the Fee in Ohio")
  var desk = Desk(note + rest)
  for command in [Command.move(:draft_end), :show_problems, :accept] { desk.apply(command) }
  expect desk.draft.text == "{note}; Missing: Ohio{rest}"
  expect desk.draft.caret == desk.draft.text.size
}

test "a note that isn't closed isn't extended" {
  text = "“Fee” means one.\n\n[Accepted: Unused: Cost"
  var desk = desk_at(text, 0)
  desk.apply(:accept)
  expect desk.draft.text == "{text}\n\n[Accepted: Unused: Fee]\n"
}

test "a problem can be accepted while a numbered list is half written" {
  var desk = desk_at("1.1 “Fee” means:\n1. cash;\n2. ", 0)
  desk.apply(:accept)
  expect desk.problem_count == 0
}

// All that the glossary and each definition's reach say.
fn glossary_and_reach(terms: Analysis) -> List<Text> {
  var entries = glossary.headwords(terms).map(headword => headword.entry(terms))
  for number in 0..terms.definitions.size {
    found = reach.find(terms, number)
    for at in 0..found.contacts.size { entries.push(found.entry(at, terms)) }
  }

  entries.map(entry => "{entry.title} | {entry.lines}")
}

fn words_of(heading: Str) -> List<Text> { tokens.split(heading).map(word => copy word.text) }

fn heading_words(terms: Analysis) -> List<List<Text>> {
  shown.headings(terms).map(heading => words_of(heading))
}

// Whether some words were put in at one place, and nothing else changed.
fn is_insertion(before: Str, words: Str, after: Str) -> Bool {
  any at in 0..=before.size {
    after.bytes == concat([before.bytes[..at], words, before.bytes[at..]])
  }
}

type Pieces = List<u8> where it.size <= 60

test "accepting in any draft takes just that heading off the list, and only adds to a note" (
  pieces: Pieces,
) {
  text = "“Fund” means a Fee. " + samples.draft_of(pieces)
  before = Analysis(text)
  for at, problem in Agenda(before).listed {
    if problem is :circular(_) { continue }

    heading = problem.entry(before).title
    var desk = desk_at(text, at)
    desk.apply(:accept) catch _ {
      expect heading.has(';') or heading.has('[') or heading.has(']')
      expect desk.draft.text == text
      continue
    }

    after = desk.terms.value
    expect glossary_and_reach(after) == glossary_and_reach(before)
    expect heading_words(after) == heading_words(before).filter(each => each != words_of(heading))
    expect Agenda(after).accepted.size == problems.find(before).size - desk.problem_count
    expect is_insertion(text, "; {heading}", after.text)
      or after.text.strip_prefix(text)?.trim() == "[Accepted: {heading}]"

    desk.apply(:change(:undo))
    expect desk.draft.text == text
  }
}
