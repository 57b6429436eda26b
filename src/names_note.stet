// A drafting note lists the phrases that counsel has said are names and not terms:
//
//     [Names: Delaware; New York]
//
// It's kept in the draft, so that it's saved, shared and undone along with everything else.
import ./clauses { Clause }
import ./forms
import ./phrases
import ./span { Span }
import ./tokens { Token, after_phrase }

const joiners: [Str; 4] = ["and", "for", "of", "the"]

pub fn is_note(words: [Token]) -> Bool { after_phrase(words, 0, ["[ names :"]) is not none }

// The keys of the names in a draft's notes.
pub fn listed(words: [Token], clauses: [Clause]) -> Set<Text> {
  var keys = Set<Text>()
  for clause in clauses {
    note = words[clause.tokens.start..clause.tokens.end]
    if not is_note(note) { continue }

    for name in note[3..].split_where(word => word.is_one_of([";", "]"])) {
      keys.extend(forms.inflections(forms.key(name)))
    }
  }

  keys
}

// The longest listed name that begins with the first of some runs of capitalized words. It may go
// on through others, as "Bank of the West" does, and may come after a word such as "The".
pub fn name_from(words: [Token], runs: [Span], keys: Set<Text>) -> Span? {
  var found: Span? = none
  for at, run in runs {
    if at > 0 and not words[runs[at - 1].end..run.start].all(word => word.is_one_of(joiners)) {
      break
    }

    for start in reverse runs[0].start..=phrases.after_openers(words, runs[0]) {
      if keys.has(forms.key(words[start..run.end])) { found = Span { start, end: run.end } }
    }
  }

  found
}

pub fn last_closed(words: [Token], clauses: [Clause]) -> Span? {
  clauses.last_where(
    clause => is_note(words[clause.tokens.start..]) and words[clause.tokens.end - 1].text == "]"
  )?.span
}
