// Tells the "1." and "2." of a list from those of sections, by the punctuation around them.
import ./headings
import ./notes
import ./tokens { Token, is_at }

// The number that begins a line, if it could begin a list or go on with one. `latest` is that of
// the open list's latest entry.
pub fn number_at(words: [Token], at: Size, latest: Int?) -> Int? {
  [digits, stop, next, ..] = words[at..] else return none
  if stop.text != "." or not digits.begins_line() or next.gap is :joined { return none }

  // A number that ends the draft isn't an entry, and doesn't become one when a note is added below.
  if notes.kind_of(words[at + 2..]) is not none { return none }

  number = try digits.text.parse_digits(10)
  if number == 1 and is_at(words, at - 1, [":"]) { return 1 }

  is_reference =
    digits.gap is :line_break and headings.rank_named(try words.get(at - 1)) is not none
  if latest == number - 1 and not is_reference and not is_after_full_stop(words, at) {
    number
  } else {
    none
  }
}

// Whether the line before a position ends with a full stop, and so ends any list.
pub fn is_after_full_stop(words: [Token], at: Size) -> Bool {
  words.get(at)?.begins_line() == true and ends_with(words[..at], ["."])
}

// Whether a paragraph ends with a semicolon or a comma, or one word after either.
pub fn leads_on(paragraph: [Token]) -> Bool {
  last_word = paragraph.find_last_where(word => word.gap is not :joined) else 0
  ends_with(paragraph, [";", ","])
    or (paragraph.last()?.is_word == true and ends_with(paragraph[..last_word], [";", ","]))
}

// The mark may be inside a quote or a bracket.
fn ends_with(words: [Token], marks: [Str]) -> Bool {
  end = words.find_last_where(word => not (word.is_quote() or word.is_one_of([")", "]"])))
    else return false
  words[end].is_one_of(marks)
}
