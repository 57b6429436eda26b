// Reads the numbers and captions that begin a draft's sections, and references to those sections.
import ./markers
import ./phrases
import ./tokens { Token, follows_period, is_at }

// From the outermost to the innermost.
pub type Rank = attachment | part | article | section

// `title` is how it's shown, as in "Article IV". `key` is the same for every way of writing it: "4"
// for that Article, "4.2" for a section, and "schedule 1" for a Schedule.
pub data Number { rank: Rank, key: Text, title: Text }

pub fn Number.is_same_as(self, other: Number) -> Bool { @rank == other.rank and @key == other.key }

const minor_words: List<Text> = [
  "a", "an", "and", "as", "at", "by", "etc", "for", "from", "in", "of", "on", "or", "s", "the",
  "to", "upon", "with",
]

const street_words: [Str; 9] = [
  "avenue", "boulevard", "drive", "lane", "parkway", "plaza", "road", "square", "street",
]

const number_words: [Str; 20] = [
  "One", "Two", "Three", "Four", "Five", "Six", "Seven", "Eight", "Nine", "Ten", "Eleven", "Twelve",
  "Thirteen", "Fourteen", "Fifteen", "Sixteen", "Seventeen", "Eighteen", "Nineteen", "Twenty",
]

pub fn rank_named(word: Token) -> Rank? {
  if word.is_one_of(["schedule", "exhibit", "annex", "appendix"]) { return :attachment }
  if word.is_one_of(["part"]) { return :part }
  if word.is_one_of(["article"]) { return :article }
  if word.is_one_of(["section", "subsection", "clause", "paragraph", "§"]) {
    :section
  } else {
    none
  }
}

pub fn section_number(digits: Str) -> Number {
  Number { rank: :section, key: digits, title: "Section {digits}" }
}

// Reads "Section 4.2", "ARTICLE IV" or "Exhibit A-1", and returns the position after it too.
pub fn named_number(tokens: [Token], at: Size) -> (Number, Size)? {
  word = try tokens.get(at)
  if (try tokens.get(at + 1)).is_lowercase() { return none }

  rank = try rank_named(word)
  (designator, end) = try designator_at(tokens, at + 1, rank)
  if rank is :section { return (section_number(designator.key), end) }

  name = word.text.lower_ascii()
  key = if rank is :attachment { "{name} {designator.key}" } else { designator.key }
  (Number { rank, key, title: "{name[..1].upper_ascii()}{name[1..]} {designator.title}" }, end)
}

// Reads what follows a word such as "Exhibit".
pub fn designator_at(tokens: [Token], at: Size, rank: Rank) -> (Number, Size)? {
  word = try tokens.get(at)
  if rank is :section {
    return if is_numeric(tokens, at) { (section_number(word.text), at + 1) } else { none }
  }

  if rank is :article and count_in_words(tokens, at) is some(count) {
    return (Number { rank, key: "{count}", title: number_words[count - 1] }, at + 1)
  }

  var key = try part_key(tokens, at), title = copy word.text, end = at + 1
  while rank is :attachment and hyphenated_part(tokens, end) is some(part) {
    key.add("-{part}")
    title.add("-{tokens[end + 1].text}")
    end += 2
  }

  (Number { rank, key, title }, end)
}

// Whether a token is like "4", "4.2" or "2.01A". The "2A" of "2A.1" is only part of a number.
pub fn is_numeric(tokens: [Token], at: Size) -> Bool {
  word = tokens.get(at) else return false
  if word.is_number() { return true }

  word.text.bytes is ['0'..='9', .., 'A'..='Z']
    and without_letter(word.text).bytes.all(byte => byte.is_digit() or byte == '.')
    and not (tokens[at + 1..] is [stop, next, ..]
      and stop.text == "."
      and next.gap is :joined
      and next.text[0].is_digit())
}

fn without_letter(key: Str) -> Str {
  if key.bytes is [.., 'A'..='Z'] { key[..key.size - 1] } else { key }
}

// "Twenty-One" isn't read, and mustn't be taken for "Twenty".
fn count_in_words(tokens: [Token], at: Size) -> Int? {
  count = 1 + try number_words.find_where(word => tokens[at].is_one_of([word]))
  next = if tokens.get(at + 1)?.is_hyphen() == true { at + 2 } else { at + 1 }
  goes_on =
    count == 20 and is_at(tokens, next, number_words[..9]) and not tokens[next].begins_line()
  if goes_on or tokens[at].is_lowercase() { none } else { count }
}

// The key of a number, a capital letter or a Roman numeral.
fn part_key(tokens: [Token], at: Size) -> Text? {
  word = try tokens.get(at)
  if roman_value(word.text) is some(value) { return "{value}" }

  is_letter = word.text.size == 1 and word.is_capitalized()
  if is_letter or is_numeric(tokens, at) { word.text } else { none }
}

// If the tokens at a position are like the last two of "A-1", returns the key of the second.
pub fn hyphenated_part(tokens: [Token], at: Int) -> Text? {
  [hyphen, part] = try tokens.slice(at, at + 2) else return none
  is_joined = hyphen.is_hyphen() and hyphen.gap is :joined and part.gap is :joined
  if is_joined { part_key(tokens, at + 1) } else { none }
}

// C, D and M are left out, since "Exhibit C" is a letter, and no draft has a hundred Articles.
pub fn roman_value(numeral: [u8]) -> Int? {
  var total = 0, previous = 0
  for letter in numeral {
    value = match letter {
      'I' => 1
      'V' => 5
      'X' => 10
      'L' => 50
      else => return none
    }

    total += if previous < value { value - 2 * previous } else { value }
    previous = value
  }

  total
}

// Reads a number with or without a word such as "Section" before it.
pub fn number_at(tokens: [Token], at: Size) -> (Number, Size)? {
  designator_at(tokens, at, :section) else named_number(tokens, at)
}

// If the line that begins at `at` opens a section, returns its number and the position after that.
pub fn heading_at(tokens: [Token], at: Size) -> (Number, Size)? {
  is_bare = is_numeric(tokens, at)
  (number, after_number) = try number_at(tokens, at)
  var end = after_number
  has_stop = is_at(tokens, end, [".", ":", "-", "–", "—"]) and not tokens[end].begins_line()
  if has_stop { end += 1 }
  if is_contents_entry(tokens, at) { return none }
  if not is_bare and not has_stop and goes_on_after_title(tokens, end) { return none }

  // A whole number with no stop needs a caption, or "30 Business Days must pass" would be one.
  // A date has none either, and nor has "55 Water Street".
  if is_bare and not has_stop and not number.key.has('.') {
    caption = caption_end(tokens, end)
    is_heading = without_letter(number.key).size <= 2
      and caption > end
      and not tokens[end].begins_line()
      and not is_at(tokens, caption - 1, ["."])
      and not is_month_and_year(tokens, end)
      and not tokens[end + 1..caption].any(word => word.is_one_of(street_words))
    return if is_heading { (number, end) } else { none }
  }

  next = tokens.get(end) else return (number, end)
  opens_text = next.is_capitalized() or next.is_quote() or next.is_one_of(["(", "["])
  continues_list = is_bare and next.is_word and follows_pause(tokens, at)
  if next.begins_line()
      or (next.gap is not :joined and (opens_text or continues_list))
      or (number.key.has('.') and numbers_an_item(tokens, end)) {
    (number, end)
  } else {
    none
  }
}

pub fn is_month_and_year(tokens: [Token], at: Size) -> Bool {
  year = tokens.get(if is_at(tokens, at + 1, [","]) { at + 2 } else { at + 1 }) else return false
  year.is_number() and year.text.size == 4 and tokens[at].is_one_of(phrases.months)
}

// Whether the words after a number are like those in "Schedule 1 (Payments) lists the days". The
// title may be wrapped.
fn goes_on_after_title(tokens: [Token], at: Size) -> Bool {
  open = markers.path_at(tokens, at).1
  if not is_at(tokens, open, ["("]) or tokens[open].gap is :blank_line { return false }

  second_line = line_end(tokens, open)
  var depth = 0
  for close in open..if second_line < tokens.size {
    line_end(tokens, second_line)
  } else {
    second_line
  } {
    if tokens[close].text == "(" { depth += 1 }
    if tokens[close].text == ")" { depth -= 1 }
    if depth > 0 { continue }

    next = if is_at(tokens, close + 1, [","]) { close + 2 } else { close + 1 }
    return carries_on(tokens, next)
      and (tokens[next].begins_line() or not has_line_to_itself(tokens, next))
  }

  false
}

// Whether a sentence goes on in small letters at this position.
fn carries_on(tokens: [Token], at: Size) -> Bool {
  tokens.get(at) is some(word) and word.is_lowercase() and word.gap is not :blank_line
}

// Whether a section could be the next, as 4.2.1, 4.2A, 4.3, 5 and 5.1 could after 4.2. Numbering
// may start again under an Article or a Schedule.
pub fn Number.could_follow(self, previous: Number?) -> Bool {
  if @rank is not :section { return false }

  own = counts(@key)
  before = if previous is some(number) and number.rank is not :attachment {
    counts(number.key)
  } else {
    []
  }

  if without_letter(@key) != @key { return not own.is_empty() and before.starts_with(own) }
  if previous?.rank != :section and own.all(count => count <= 1) { return true }

  any level in 0..min(own.size, before.size + 1) {
    own[..level] == before[..level]
      and own[level] - 1 == (before.get(level) else 0)
      and own[level + 1..].all(count => count <= 1)
  }
}

// The 4 of 4.2 or of 4A.
pub fn Number.first_count(self) -> Int { counts(@key).first() else 0 }

// A part that's too large to be a number is left out.
fn counts(key: Str) -> List<Int> {
  without_letter(key).split('.').filter_map(part => part.to_int())
}

// Whether a number that ends at `end` has only a caption after it on its line, as "4.2 Fees" has.
// A period is the end of a sentence, unless what follows it is plainly a caption.
pub fn has_line_to_itself(tokens: [Token], end: Size) -> Bool {
  next_line = line_end(tokens, end - 1)
  is_captioned =
    end < next_line and caption_end(tokens, end) == next_line and not phrases.is_opener(tokens[end])
  (tokens[end - 1].text != "." or is_captioned)
    and tokens[end..next_line].all(word => suits_title(word) and word.text != ".")
    and not carries_on(tokens, next_line)
}

// Whether the words after a number are like those in "5.4(a) It pays", and not "5.4(a) applies".
fn numbers_an_item(tokens: [Token], at: Size) -> Bool {
  (path, end) = markers.path_at(tokens, at)
  not path.is_empty()
    and tokens.get(end) is some(next)
    and next.gap is not :joined
    and (next.is_capitalized() or next.is_quote())
}

// Whether the line before this position stopped as a paragraph or a list's item does.
pub fn follows_pause(tokens: [Token], at: Size) -> Bool {
  tokens[at].gap is :blank_line
    or is_at(tokens, at - 1, [".", ":", ";", "—"])
    or (is_at(tokens, at - 1, ["and", "or"]) and is_at(tokens, at - 2, [";", ","]))
}

pub fn line_end(tokens: [Token], at: Size) -> Size {
  at + 1 + (tokens[at + 1..].find_where(token => token.begins_line()) else tokens.size - at - 1)
}

// A line in a table of contents ends with a tab or a row of dots, and then a page number.
fn is_contents_entry(tokens: [Token], at: Size) -> Bool {
  last = line_end(tokens, at) - 1
  has_leader = is_at(tokens, last - 1, [".", "…"]) and is_at(tokens, last - 2, [".", "…"])
  tokens[last].is_number() and (tokens[last].gap is :tab or has_leader)
}

// Whether a token could be in a title such as "Calculation of the Management Fee".
pub fn suits_title(token: Token) -> Bool {
  not token.is_lowercase() or minor_words.any(word => word == token.text)
}

// A caption is a title that ends with a period or with its line. Returns the position after the
// one that begins at `at`, or `at` if there's none.
pub fn caption_end(tokens: [Token], at: Size) -> Size {
  if not (tokens.get(at) is some(first) and first.is_capitalized()) { return at }

  end = line_end(tokens, at)
  for position in at..end {
    if not suits_title(tokens[position]) or tokens[position].is_one_of(["\"", "“", "‘"]) {
      return at
    }

    if position + 1 < end and follows_period(tokens, position + 1) { return position + 1 }
  }

  is_unfinished = tokens[end - 1].is_lowercase() or tokens[end - 1].is_one_of([",", ";"])
  if is_unfinished { at } else { end }
}

// Whether some words could be a caption in small letters, such as "Default interest." That's one
// sentence of at most six words, which begins with a capital.
pub fn is_short_caption(words: [Token]) -> Bool {
  [first, ..] = words else return false
  last = words[words.size - 1]
  first.is_capitalized()
    and not (last.is_lowercase() and suits_title(last))
    and (every at in 1..words.size { not follows_period(words, at) })
    and tokens.spelling(words).words().filter(word => word is not "&" | "-" | "–" | "—").size <= 6
}

// The caption after a section's number, whether it's a title or a short one. It's empty if there's
// none.
pub fn caption_at(words: [Token], at: Size) -> [Token] {
  if at == words.size or (words[at].begins_line() and heading_at(words, at) is not none) {
    return []
  }

  var end = caption_end(words, at)
  if end > at { return words[at..end] }

  end = at + 1
  while end < words.size and not words[end].begins_line() and not follows_period(words, end) {
    end += 1
  }

  words[at..if is_short_caption(words[at..end]) { end } else { at }]
}
