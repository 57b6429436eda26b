// Finds a draft's table of contents, whose lines look like headings but begin no sections.
import ./headings { Number, line_end }
import ./span { TokenSpan }
import ./tokens { Token, after_phrase }

// It runs from its title to the first sentence, or to the first section that it lists if that comes
// sooner. If the draft has no such section, the title was something else's.
pub fn find(words: [Token]) -> TokenSpan? {
  start = try after_title(words)
  var first_section: Number? = none, sentence: Size? = none, at = start
  while at < words.size {
    end = line_end(words, at)
    if first_section is some(first) {
      if headings.heading_at(words, at) is some((number, _)) and number.is_same_as(first) {
        return TokenSpan { start, end: sentence else at }
      }
    } else if sentence is none {
      first_section = headings.number_at(words, at)?.0
    }

    if sentence is none and ends_sentence(words[at..end]) { sentence = at }
    at = end
  }

  none
}

fn after_title(words: [Token]) -> Size? {
  for at, word in words {
    if not word.begins_line() { continue }

    end = after_phrase(words, at, ["table of contents", "contents"]) else continue
    if end == line_end(words, at) and word.is_capitalized() { return end }
  }

  none
}

fn ends_sentence(line: [Token]) -> Bool {
  line[line.size - 1].is_one_of([".", ":"]) and not line.all(headings.suits_title)
}
