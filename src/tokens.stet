// Splits a draft into words and marks. Everything that reads the draft works on these, so a term
// is recognized however it's spaced, and even if a line ends in the middle of it.
import unicode
import ./phrases
import ./span { Span, TokenSpan }

// What separates a token from the one before it.
pub type Gap = joined | space | tab | line_break | blank_line

// A word, a number such as 4.2, or a single mark. `start` is its offset in the draft.
pub data Token { text: Str, start: Size, gap: Gap, is_word: Bool }

const quotes: List<Text> = ["\"", "“", "”", "'", "‘", "’"]

const abbreviations: List<Text> = [
  "Co", "Corp", "Dr", "Inc", "Ltd", "Mr", "Mrs", "Ms", "No", "Reg", "Sec", "St", "Treas",
]

// None is empty, and each ends before the next begins.
pub spec fn are_in_order(tokens: [Token]) -> Bool {
  every i in 0..tokens.size {
    tokens[i].text.size > 0
      and every j in 0..i { tokens[j].start + tokens[j].text.size <= tokens[i].start }
  }
}

pub fn split(text: Str) -> List<Token> {
  claim are_in_order(result)

  var tokens = List<Token>(), rest = text
  loop {
    invariant every earlier in tokens { earlier.start + earlier.text.size <= text.size - rest.size }

    (spaces, from_token) = unicode.split_prefix_where(rest, is_blank)
    if from_token.is_empty() { return tokens }

    size = word_size(from_token)
    token = if size > 0 { from_token[..size] } else { from_token.first_chars(1) }
    gap: Gap = if tokens.is_empty() { :blank_line } else { gap_of(spaces) }
    tokens.push(Token { text: token, start: text.size - from_token.size, gap, is_word: size > 0 })
    rest = from_token[token.size..]
  }
}

// A byte-order mark is as invisible as a space.
fn is_blank(char: Char) -> Bool { char.is_space() or char == '\u{feff}' }

fn gap_of(spaces: Str) -> Gap {
  match spaces.bytes.count(byte => byte == '\n') {
    0 => if spaces.is_empty() { :joined } else if spaces.has('\t') { :tab } else { :space }
    1 => :line_break
    else => :blank_line
  }
}

fn is_in_word(char: Char) -> Bool {
  if Int(char) < 0x80 { return char is 'a'..='z' | 'A'..='Z' | '0'..='9' }

  is_accent = char is '\u{300}'..='\u{36f}'
  unicode.is_letter(char) or is_accent
}

fn word_size(text: Str) -> Size {
  var size = unicode.split_prefix_where(text, is_in_word).0.size
  while size > 0
      and text.bytes[size - 1..] is [before, '.', after, ..]
      and before.is_digit()
      and after.is_digit() {
    size += 1 + unicode.split_prefix_where(text[size + 1..], is_in_word).0.size
  }

  size
}

pub fn Token.end(self) -> Size { @start + @text.size }

pub fn Token.begins_line(self) -> Bool { @gap is :line_break | :blank_line }

pub fn Token.is_capitalized(self) -> Bool {
  @text.chars.first() is some(first)
    and (first is 'A'..='Z' or (Int(first) >= 0x80 and unicode.is_upper(first)))
}

pub fn Token.is_lowercase(self) -> Bool {
  @text.chars.first() is some(first)
    and (first is 'a'..='z' or (Int(first) >= 0x80 and unicode.is_lower(first)))
}

pub fn Token.is_number(self) -> Bool {
  @text.bytes.all(byte => byte.is_digit() or byte == '.') and @is_word
}

pub fn Token.is_quote(self) -> Bool { not @is_word and quotes.any(quote => quote == @text) }

// A word processor has hyphens of its own, such as one that no line breaks at.
pub fn Token.is_hyphen(self) -> Bool { @text is "-" | "\u{2010}" | "\u{2011}" }

// Whether it's one of these, ignoring case.
pub fn Token.is_one_of(self, choices: [Str]) -> Bool {
  choices.any(choice => @text.equals_no_case_ascii(choice))
}

// Whether there's a token at this position, which is one of these.
pub fn is_at(tokens: [Token], at: Int, choices: [Str]) -> Bool {
  tokens.get(at) is some(token) and token.is_one_of(choices)
}

// Whether there's a token at this position, with no space before it.
pub fn is_joined(tokens: [Token], at: Size) -> Bool {
  tokens.get(at) is some(token) and token.gap is :joined
}

// If the tokens from `at` spell one of the phrases, returns the position after the first that fits.
pub fn after_phrase(tokens: [Token], at: Size, phrases: [Str]) -> Size? {
  initial = (try tokens.get(at)).text[0].lower_ascii()
  for phrase in phrases {
    if phrase[0].lower_ascii() != initial { continue }

    var end = at
    is_spelled = phrase.words().all(word => {
      end += 1
      is_at(tokens, end - 1, [word])
    })

    if is_spelled { return end }
  }

  none
}

// Whether a sentence ends just before this position, at a period or at a quote or bracket after
// one.
pub fn follows_period(tokens: [Token], at: Size) -> Bool {
  if tokens.get(at) is some(next) and (next.gap is :joined or next.is_lowercase()) { return false }

  last = tokens.get(at - 1) else return false
  period = if last.is_quote() or last.is_one_of([")", "]"]) { at - 2 } else { at - 1 }
  is_at(tokens, period, [".", "?", "!"])
    and (not is_abbreviation(tokens, period - 1) or phrases.opens_sentence(tokens, at))
}

// This covers both "Inc" and the "P" of "L.P".
fn is_abbreviation(tokens: [Token], at: Int) -> Bool {
  word = tokens.get(at) else return false
  abbreviations.any(known => known == word.text)
    or (word.is_word and word.gap is :joined and is_at(tokens, at - 1, ["."]))
}

// The part of the draft that some tokens cover. There has to be at least one.
pub fn extent(tokens: [Token]) -> Span {
  Span { start: tokens[0].start, end: tokens[tokens.size - 1].end() }
}

// The positions of the tokens that begin in part of the draft.
pub fn positions_in(tokens: [Token], span: Span) -> TokenSpan {
  TokenSpan {
    start: tokens.partition_point(token => token.start < span.start),
    end: tokens.partition_point(token => token.start < span.end),
  }
}

// The tokens as they were written, on one line.
pub fn spelling(tokens: [Token]) -> Text {
  var text = ""
  for token in tokens {
    if not text.is_empty() and token.gap is not :joined { text.push(' ') }
    text.add(token.text)
  }

  text
}
