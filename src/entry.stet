// An item in the glossary or one of the other lists, and the place in the draft that it leads to.
pub data Entry { title: Text, lines: List<Text>, offset: Size }

// Puts some of the draft on one line.
pub fn flatten(text: Str) -> Text { text.words().list().join(" ") }
