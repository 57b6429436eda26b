// The ways that a term may be written: in the plural, in the singular, or all in capitals. A form
// is given as a key, which has the term's tokens with a space between them.
import unicode
import ./tokens { Token }

// Each pair is a singular ending and its plural. A pair that doesn't suit a word only makes a form
// that nobody writes.
const endings: List<(Text, Text)> = [
  ("s", "ses"),
  ("x", "xes"),
  ("z", "zes"),
  ("ch", "ches"),
  ("sh", "shes"),
  ("o", "oes"),
  ("y", "ies"),
  ("f", "ves"),
  ("fe", "ves"),
  ("sis", "ses"),
  ("ex", "ices"),
  ("ix", "ices"),
  ("um", "a"),
  ("ion", "ia"),
  ("man", "men"),
  ("Child", "Children"),
  ("Person", "People"),
]

pub fn add_to_key(edit key: Text, word: Token) {
  if not key.is_empty() { key.push(' ') }
  key.add(if word.text == "’" { "'" } else if word.is_hyphen() { "-" } else { word.text })
}

pub fn key(words: [Token]) -> Text {
  var text = ""
  for word in words { add_to_key(edit text, word) }
  text
}

pub fn name_key(name: Str) -> Text { key(tokens.split(name)) }

// The term's own key, and then its plurals and singulars.
pub fn inflections(key: Str) -> List<Text> {
  claim result.size > 0 and result[0] == key

  words: List<Text> = key.split(' ').map(word => copy word)

  // In "Event of Default", it's the word before the preposition that changes.
  preposition = words.find_where(word => is_preposition(word)) else 0
  head = if words.get(preposition - 1) == "-" { preposition - 2 } else { preposition - 1 }
  var keys: List<Text> = [key]
  for at in [words.size - 1, head] {
    word = words.get(at) else continue
    for other in plurals(word) + singulars(word) {
      var changed = copy words
      changed[at] = other
      keys.push_unique(changed.join(" "))
    }
  }

  keys
}

// Disclaimers are written in capitals, and their terms keep their meanings.
pub fn all(key: Str) -> List<Text> {
  var keys = inflections(key)
  for inflected in inflections(key) { keys.push_unique(unicode.upper(inflected)) }
  keys
}

pub fn is_preposition(word: Str) -> Bool { word is "of" | "in" | "at" | "for" | "to" | "on" }

// Given two forms of one term, says whether the first is the plural.
pub fn is_plural_of(key: Str, other: Str) -> Bool {
  (words, others) = (key.split(' ').list(), other.split(' ').list())
  any at in 0..words.size { plurals(others[at]).has(words[at]) }
}

fn plurals(word: Str) -> List<Text> {
  if word.size < 2 { return [] }

  var found = List<Text>()
  if not word.ends_with("s") { found.push("{word}s") }
  for (singular, plural) in endings {
    if word.strip_suffix(singular) is some(stem) { found.push("{stem}{plural}") }
  }

  found
}

fn singulars(word: Str) -> List<Text> {
  if word.size < 2 { return [] }

  var found = List<Text>()
  if not word.ends_with("ss") and word.size > 2 and word.strip_suffix("s") is some(stem) {
    found.push(stem)
  }

  for (singular, plural) in endings {
    if word.strip_suffix(plural) is some(stem) { found.push("{stem}{singular}") }
  }

  found
}
