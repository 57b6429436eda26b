// Guesses a name's number, and its other form, by the regular rules of English.
import ./forms
import ./tokens { Token }

const irregular: [Str; 3] = ["Children", "Men", "People"]

pub fn looks_plural(name: Str) -> Bool {
  word = head(name).text
  irregular.has(word) or (word.ends_with("s") and not ends_with_any(word, ["ss", "us", "is"]))
}

// A name that already looks to be in that number stays as it is.
pub fn in_number(name: Str, is_plural: Bool) -> Text {
  if looks_plural(name) == is_plural { return name }

  word = head(name)
  changed = if is_plural { plural(word.text) } else { singular(word.text) }
  "{name[..word.start]}{changed}{name[word.end()..]}"
}

// The word that changes. That's the first in "Attorney-in-Fact", but the last in "Paid-in Capital".
fn head(name: Str) -> Token {
  words = tokens.split(name)
  for at in 1..words.size - 1 {
    if not forms.is_preposition(words[at].text) or words[at].gap != words[at + 1].gap { continue }
    return words[if at > 1 and words[at - 1].is_hyphen() { at - 2 } else { at - 1 }]
  }

  words.last() else panic("a name has a word")
}

fn plural(word: Str) -> Text {
  if word.strip_suffix("sis") is some(stem) { return "{stem}ses" }
  if ends_with_any(word, ["s", "x", "z", "ch", "sh"]) { return "{word}es" }

  if word.strip_suffix("y") is some(stem) and not ends_with_any(stem, ["a", "e", "o", "u"]) {
    "{stem}ies"
  } else {
    "{word}s"
  }
}

fn singular(word: Str) -> Text {
  if word.strip_suffix("ies") is some(stem) { return "{stem}y" }

  takes_es = ends_with_any(word, ["sses", "xes", "ches", "shes"]) and word != "Tranches"
  word.trim_suffix(if takes_es { "es" } else { "s" })
}

fn ends_with_any(word: Str, endings: [Str]) -> Bool { endings.any(each => word.ends_with(each)) }
