// Tells a section's number from one that a wrapped line happens to begin with.
import ./headings { Number, follows_pause }
import ./phrases
import ./tokens { Token, after_phrase, follows_period }

const abbreviated_statutes: [Str; 4] = ["reg .", "regs .", "u . s . c .", "c . f . r ."]

// In the middle of a sentence, a line's number may be a year, a sum or a reference. So it takes the
// number after `previous`, or a heading on a line of its own, to begin a section there. `start` is
// where the words of the current clause begin.
pub fn is_wrapped(words: [Token], start: Size, at: Size, previous: Number?) -> Bool {
  (number, end) = headings.heading_at(words, at) else return false
  is_in_mid_sentence(words, start, at)
    and not headings.has_line_to_itself(words, end)
    and not number.could_follow(previous)
}

// Whether the line above a number stops in the middle of a sentence.
fn is_in_mid_sentence(words: [Token], start: Size, at: Size) -> Bool {
  if words[at].gap is :blank_line { return false }
  if any from in max(at - 6, 0)..at { after_phrase(words, from, abbreviated_statutes) == at } {
    return true
  }

  if follows_pause(words, at) { return false }

  last = words[at - 1]
  if last.is_lowercase() or last.text == "," or phrases.is_month(last) { return true }

  // A bare number is only a reference after a word such as "Rule".
  may_be_reference =
    last.is_capitalized() or not (headings.is_numeric(words, at) or last.is_one_of(["]", "–", "-"]))
  (headings.rank_named(last) is not none and words.get(at - 2)?.is_lowercase() == true)
    or (may_be_reference and not follows_period(words, at) and not follows_titles(words, start, at))
}

// Whether the lines since the last pause are like a caption or an address.
fn follows_titles(words: [Token], start: Size, at: Size) -> Bool {
  for before in reverse start..at {
    if not headings.suits_title(words[before]) { return false }
    if words[before].begins_line() and follows_pause(words, before) { break }
  }

  true
}

// Whether the line above a number ends with a word such as "under".
pub fn is_led_to(words: [Token], at: Size) -> Bool {
  word = words[at - 1]
  not follows_pause(words, at)
    and (word.is_one_of([
      "and", "at", "by", "in", "of", "or", "see", "than", "this", "to", "under", "with",
    ])
      or word.is_one_of(["sections", "clauses"])
      or headings.rank_named(word) is some(:section))
}
