// Finds the capitalized phrases in a sentence, and tells which of them are proper names. Spans here
// are positions among the tokens that are given.
import ./forms
import ./headings
import ./markers
import ./sentence_starts { Position }
import ./span { TokenSpan }
import ./tokens { Token, after_phrase, is_at }

// At the start of a sentence, these are only capitalized because they begin it.
const openers = Set.of<Text>(words_of("""
  a after all although among an and another any as at because before between both but by despite
  during each either every except following for from however if in it its neither no none nor
  not nothing notwithstanding of on once only or other our pending prior provided pursuant since so
  some subject such that the their then there these they this those to under unless until upon we
  when whenever where whereas whether which while with within without you your
  """))

// The openers that often begin a term too.
const adjectives: [Str; 5] = ["following", "other", "pending", "prior", "subject"]

pub const months =
  words_of("January February March April May June July August September October November December")

// These are always capitalized, and need no definition.
const common_names = Set.of<Text>(
  months + words_of("Monday Tuesday Wednesday Thursday Friday Saturday Sunday Saturdays Sundays")
)

// Nor do these, but they may be part of a phrase that does, such as "Fee Schedule".
const references = Set.of<Text>(words_of("""
  Section Sections Subsection Clause Clauses Article Paragraph Schedule Schedules Exhibit Exhibits
  Annex Appendix Preamble Recitals
  """))

const company_endings: [Str; 14] = [
  "L . P", "L . L . C", "LP", "LLC", "LLP", "Ltd", "Inc", "Corp", "plc", "GmbH", "SCSp", "S . A",
  "N . A", "N . V",
]

const name_joiners: [Str; 4] = ["and", "for", "of", "the"]

const formal_phrases: [Str; 6] = [
  "NOW , THEREFORE", "NOW THEREFORE", "IN WITNESS WHEREOF", "FOR VALUE RECEIVED",
  "RESOLVED FURTHER", "RESOLVED",
]

fn words_of(text: Str) -> List<Text> { text.words().map(word => copy word) }

// Returns each run of capitalized words, without a word such as "Each" that opens its sentence.
pub fn capitalized(words: [Token]) -> List<TokenSpan> {
  var runs = List<TokenSpan>(), at = 0
  while at < words.size {
    if headings.named_number(words, at) is some((_, end)) {
      at = end
    } else if run_at(words, at) is some(run) {
      runs.push(run)
      at = run.end
    } else {
      at += 1
    }
  }

  runs
}

fn run_at(words: [Token], start: Size) -> TokenSpan? {
  if not can_be_in_run(words, start, has_references: true) { return none }

  whole = TokenSpan { start, end: run_end(words, start, has_references: true) }
  run = words[start..whole.end]
  if is_opener(run[0]) {
    return if keeps_opener(run, sentence_starts.position_of(words, start)) { whole } else { none }
  }

  if not run.any(word => references.has(word.text))
      or sentence_starts.position_of(words, start) is not :first {
    return whole
  }

  if references.has(run[0].text) { return none }
  TokenSpan { start, end: run_end(words, start, has_references: false) }
}

// Neither "SUBJECT TO" nor the "NO FEE" of a passage in capitals is a phrase, but "IT Services" is.
fn keeps_opener(run: [Token], position: Position) -> Bool {
  if position is :first { return false }
  if run.all(word => is_opener(word) or not word.is_word) {
    last = run[run.size - 1]
    return position is :middle and last.is_one_of(adjectives) and not is_in_capitals(last)
  }

  is_emphasis = is_in_capitals(run[0]) and (is_in_capitals(run[1]) or is_opener(run[1]))
  run[0].is_one_of(adjectives) or run[1].is_hyphen() or (position is :middle and not is_emphasis)
}

// Whether a run is only a word such as "Schedule".
pub fn is_reference(run: [Token]) -> Bool { run is [only] and references.has(only.text) }

// The position after any words such as "Prior" or "The" that a run begins with.
pub fn after_openers(words: [Token], run: TokenSpan) -> Size {
  own = run.of(words)
  run.start + (own.find_where(word => word.is_word and not is_opener(word)) else own.size - 1)
}

// Returns each phrase such as "IN WITNESS WHEREOF". It has to be in capitals, since a "Resolved
// Claim" may well be a term.
pub fn formal(words: [Token]) -> List<TokenSpan> {
  var found = List<TokenSpan>()
  for start, word in words {
    if not (word.text.bytes is ['A'..='Z', 'A'..='Z', ..]) { continue }

    end = after_phrase(words, start, formal_phrases) else continue
    if words[start..end].all(is_in_capitals) { found.push(TokenSpan { start, end }) }
  }

  found
}

pub fn is_in_capitals(word: Token) -> Bool { not word.text.bytes.any(byte => byte is 'a'..='z') }

pub fn is_month(word: Token) -> Bool { months.any(month => month == word.text) }

// Whether a word's capital can only mean that it begins a sentence. That of "No. 2" or of a passage
// in capitals doesn't.
pub fn opens_sentence(words: [Token], at: Size) -> Bool {
  word = words.get(at) else return false
  is_opener(word)
    and (word.text == "A" or not is_in_capitals(word))
    and not is_at(words, at + 1, ["."])
}

pub fn is_opener(word: Token) -> Bool { openers.has(word.text.lower_ascii()) }

fn can_be_in_run(words: [Token], at: Size, has_references: Bool) -> Bool {
  word = words.get(at) else return false
  word.is_capitalized()
    and not common_names.has(word.text)
    and (not references.has(word.text) or (has_references and not is_designated(words, at)))
}

// Whether a word such as "Schedule" has a number or a letter after it.
fn is_designated(words: [Token], at: Size) -> Bool {
  next = words.get(at + 1) else return false
  next.text[0].is_digit()
    or headings.designator_at(words, at + 1, :article) is not none
    or (markers.after_unit(words, at) is not none or markers.is_plural_unit(words[at]))
      and markers.at(words, at + 1) is not none
}

fn run_end(words: [Token], start: Size, has_references: Bool) -> Size {
  var end = start + 1
  loop {
    // The periods of "U.S. Person" are part of it.
    is_initial = words[end - 1].text.size == 1 and is_at(words, end, ["."])
    if can_be_in_run(words, end, has_references) and not tokens.follows_period(words, end) {
      end += 1
    } else if (words.get(end)?.is_hyphen() == true or is_at(words, end, ["&"]))
        and can_be_in_run(words, end + 1, has_references)
        and (words[end].gap is :joined or words[end].text == "&") {
      end += 2
    } else if is_initial
        and (is_at(words, end - 2, ["."]) and end - 2 > start
          or (can_be_in_run(words, end + 1, has_references) and words[end + 1].gap is :joined)) {
      end += 1
    } else {
      return end
    }
  }
}

// The longest name among a note's `keys` that begins with the first of some runs of capitalized
// words. It may go on through others, as "Bank of the West" does, and may come after a word such as
// "The".
pub fn noted_name(words: [Token], runs: [TokenSpan], keys: Set<Text>) -> TokenSpan? {
  var found: TokenSpan? = none
  for at, run in runs {
    if at > 0 and not words[runs[at - 1].end..run.start].all(word => word.is_one_of(name_joiners)) {
      break
    }

    for start in reverse runs[0].start..=after_openers(words, runs[0]) {
      if keys.has(forms.key(words[start..run.end])) { found = TokenSpan { start, end: run.end } }
    }
  }

  found
}

// If a run is the name of a company or a statute, returns all of that name. The "Fund" in "Acme
// Fund, L.P." isn't a use of that term. `is_term` says whether a key is a defined term's, as "LP"
// may be.
pub fn proper_name(words: [Token], run: TokenSpan, is_term: fn(Str) -> Bool) -> TokenSpan? {
  after_comma = if is_at(words, run.end, [","]) { run.end + 1 } else { run.end }
  for start in run.start + 1..=after_comma {
    end = after_phrase(words, start, company_endings) else continue
    is_last = end >= run.end or (end + 1 == run.end and words[end].text == ".")
    if is_last and not is_term(forms.key(words[start..end])) {
      return TokenSpan { start: run.start, end: max(end, run.end) }
    }
  }

  // A "Prior Bad Act" is no more a statute than a "Bad Act" is.
  (last, size) = (words[run.end - 1].text, run.end - after_openers(words, run))
  if last == "Limited" and size > 1 { return run }
  if last is not "Act" | "Code" { return none }

  year = if is_at(words, run.end, ["of"]) { run.end + 1 } else { run.end }
  if words.get(year) is some(number) and number.is_number() and number.text.size == 4 {
    return TokenSpan { start: run.start, end: year + 1 }
  }

  if size >= 3 { run } else { none }
}
