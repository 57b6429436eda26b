// Reads the numbers and captions that begin a draft's sections, and references to those sections.
import ./markers
import ./tokens { Token, follows_period, is_at }

// From the outermost to the innermost.
pub type Rank = attachment | part | article | section

// `title` is how it's shown, as in "Article IV". `key` is the same for every way of writing it: "4"
// for that Article, "4.2" for a section, and "schedule 1" for a Schedule.
pub data Number { rank: Rank, key: Text, title: Text }

pub fn Number.is_same_as(self, other: Number) -> Bool { @rank == other.rank and @key == other.key }

const minor_words: List<Text> = [
  "a", "an", "and", "as", "at", "by", "etc", "for", "from", "in", "of", "on", "or", "s", "the",
  "to", "upon", "with",
]

const street_words: [Str; 9] = [
  "avenue", "boulevard", "drive", "lane", "parkway", "plaza", "road", "square", "street",
]

pub fn rank_named(word: Token) -> Rank? {
  if word.is_one_of(["schedule", "exhibit", "annex", "appendix"]) { return :attachment }
  if word.is_one_of(["part"]) { return :part }
  if word.is_one_of(["article"]) { return :article }
  if word.is_one_of(["section", "subsection", "clause", "paragraph", "§"]) {
    :section
  } else {
    none
  }
}

pub fn section_number(digits: Str) -> Number {
  Number { rank: :section, key: digits, title: "Section {digits}" }
}

// Reads the two tokens of "Section 4.2", "ARTICLE IV" or "Exhibit A".
pub fn named_number(tokens: [Token], at: Size) -> Number? {
  (word, designator) = (try tokens.get(at), try tokens.get(at + 1))
  if designator.is_lowercase() { return none }

  rank = try rank_named(word)
  if rank is :section {
    return if designator.is_number() { section_number(designator.text) } else { none }
  }

  is_letter = designator.text.size == 1 and designator.is_capitalized()
  roman = roman_value(designator.text)
  if not (designator.is_number() or is_letter or roman is not none) { return none }

  value: Text = if roman is some(number) { "{number}" } else { designator.text }
  name = word.text.lower_ascii()
  key = if rank is :attachment { "{name} {value}" } else { value }
  Number { rank, key, title: "{name[..1].upper_ascii()}{name[1..]} {designator.text}" }
}

// C, D and M are left out, since "Exhibit C" is a letter, and no draft has a hundred Articles.
pub fn roman_value(numeral: [u8]) -> Int? {
  var total = 0, previous = 0
  for letter in numeral {
    value = match letter {
      'I' => 1
      'V' => 5
      'X' => 10
      'L' => 50
      else => return none
    }

    total += if previous < value { value - 2 * previous } else { value }
    previous = value
  }

  total
}

// Reads a number with or without a word such as "Section" before it.
pub fn number_at(tokens: [Token], at: Size) -> Number? {
  if tokens[at].is_number() { section_number(tokens[at].text) } else { named_number(tokens, at) }
}

// If the line that begins at `at` opens a section, returns its number and the position after that.
pub fn heading_at(tokens: [Token], at: Size) -> (Number, Size)? {
  is_bare = tokens[at].is_number()
  number = try number_at(tokens, at)
  var end = at + if is_bare { 1 } else { 2 }
  has_stop = is_at(tokens, end, [".", ":", "-", "–", "—"]) and not tokens[end].begins_line()
  if has_stop { end += 1 }
  if is_contents_entry(tokens, at) { return none }

  // A whole number with no stop needs a caption, or "30 Business Days must pass" would be one.
  // "55 Water Street" has none either.
  if is_bare and not has_stop and not number.key.has('.') {
    caption = caption_end(tokens, end)
    is_heading = number.key.size <= 2
      and caption > end
      and not tokens[end].begins_line()
      and not is_at(tokens, caption - 1, ["."])
      and not tokens[end + 1..caption].any(word => word.is_one_of(street_words))
    return if is_heading { (number, end) } else { none }
  }

  next = tokens.get(end) else return (number, end)
  opens_text = next.is_capitalized() or next.is_quote() or next.is_one_of(["(", "["])
  continues_list = is_bare and next.is_word and follows_pause(tokens, at)
  if next.begins_line()
      or (next.gap is not :joined and (opens_text or continues_list))
      or (number.key.has('.') and numbers_an_item(tokens, end)) {
    (number, end)
  } else {
    none
  }
}

// Whether a section could be the next, as 4.2.1, 4.3, 5 and 5.1 could after 4.2. Numbering may
// start again under an Article or a Schedule.
pub fn Number.could_follow(self, previous: Number?) -> Bool {
  if @rank is not :section { return false }

  own = counts(@key)
  before = if previous is some(number) and number.rank is not :attachment {
    counts(number.key)
  } else {
    []
  }

  if previous?.rank != :section and own.all(count => count <= 1) { return true }

  any level in 0..min(own.size, before.size + 1) {
    own[..level] == before[..level]
      and own[level] - 1 == (before.get(level) else 0)
      and own[level + 1..].all(count => count <= 1)
  }
}

// A part that's too large to be a number is left out.
fn counts(key: Str) -> List<Int> { key.split('.').filter_map(part => part.to_int()) }

// Whether a number that ends at `end` has only a caption after it on its line, as "4.2 Fees" has.
// "Schedule 1." with its period is the end of a sentence.
pub fn has_line_to_itself(tokens: [Token], end: Size) -> Bool {
  tokens[end - 1..line_end(tokens, end - 1)].all(word => suits_title(word) and word.text != ".")
}

// Whether the words after a number are like those in "5.4(a) It pays", and not "5.4(a) applies".
fn numbers_an_item(tokens: [Token], at: Size) -> Bool {
  (path, end) = markers.path_at(tokens, at)
  not path.is_empty()
    and tokens.get(end) is some(next)
    and next.gap is not :joined
    and (next.is_capitalized() or next.is_quote())
}

// Whether the line before this position stopped as a paragraph or a list's item does.
pub fn follows_pause(tokens: [Token], at: Size) -> Bool {
  tokens[at].gap is :blank_line
    or is_at(tokens, at - 1, [".", ":", ";", "—"])
    or (is_at(tokens, at - 1, ["and", "or"]) and is_at(tokens, at - 2, [";", ","]))
}

pub fn line_end(tokens: [Token], at: Size) -> Size {
  at + 1 + (tokens[at + 1..].find_where(token => token.begins_line()) else tokens.size - at - 1)
}

// A line in a table of contents ends with a tab or a row of dots, and then a page number.
fn is_contents_entry(tokens: [Token], at: Size) -> Bool {
  last = line_end(tokens, at) - 1
  has_leader = is_at(tokens, last - 1, [".", "…"]) and is_at(tokens, last - 2, [".", "…"])
  tokens[last].is_number() and (tokens[last].gap is :tab or has_leader)
}

// Whether a token could be in a title such as "Calculation of the Management Fee".
pub fn suits_title(token: Token) -> Bool {
  not token.is_lowercase() or minor_words.any(word => word == token.text)
}

// A caption is a title that ends with a period or with its line. Returns the position after the
// one that begins at `at`, or `at` if there's none.
pub fn caption_end(tokens: [Token], at: Size) -> Size {
  if not (tokens.get(at) is some(first) and first.is_capitalized()) { return at }

  end = line_end(tokens, at)
  for position in at..end {
    if not suits_title(tokens[position]) or tokens[position].is_one_of(["\"", "“", "‘"]) {
      return at
    }

    if position + 1 < end and follows_period(tokens, position + 1) { return position + 1 }
  }

  is_unfinished = tokens[end - 1].is_lowercase() or tokens[end - 1].is_one_of([",", ";"])
  if is_unfinished { at } else { end }
}
