// Finds the capitalized phrases in a sentence, and tells which of them are proper names. Spans here
// are positions among the tokens that are given.
import ./forms
import ./headings
import ./span { Span }
import ./tokens { Token, after_phrase, is_at }

// These are only capitalized because they begin a sentence.
const openers = Set.of<Text>(words_of("""
  a after all although among an and another any as at because before between both but by despite
  during each either every except following for from however if in it its neither no none nor
  not nothing notwithstanding of on once only or other our pending prior provided pursuant since so
  some subject such that the their then there these they this those to under unless until upon we
  when whenever where whereas whether which while with within without you your
  """))

pub const months =
  words_of("January February March April May June July August September October November December")

// These are always capitalized, and need no definition.
const common_names = Set.of<Text>(
  months + words_of("""
    Monday Tuesday Wednesday Thursday Friday Saturday Sunday Saturdays Sundays
    Section Sections Subsection Clause Clauses Article Paragraph Schedule Schedules Exhibit Exhibits
    Annex Appendix Preamble Recitals
    """)
)

const company_endings: [Str; 14] = [
  "L . P", "L . L . C", "LP", "LLC", "LLP", "Ltd", "Inc", "Corp", "plc", "GmbH", "SCSp", "S . A",
  "N . A", "N . V",
]

const formal_phrases: [Str; 6] = [
  "NOW , THEREFORE", "NOW THEREFORE", "IN WITNESS WHEREOF", "FOR VALUE RECEIVED",
  "RESOLVED FURTHER", "RESOLVED",
]

fn words_of(text: Str) -> List<Text> { text.words().map(word => copy word) }

// Returns each run of capitalized words, without a word such as "Each" that opens it.
pub fn capitalized(words: [Token]) -> List<Span> {
  var runs = List<Span>(), at = 0
  while at < words.size {
    if headings.named_number(words, at) is some((_, end)) {
      at = end
    } else if can_be_in_run(words, at) and not is_opener(words[at]) {
      run = Span { start: at, end: run_end(words, at) }
      runs.push(run)
      at = run.end
    } else {
      at += 1
    }
  }

  runs
}

// Returns each phrase such as "IN WITNESS WHEREOF". It has to be in capitals, since a "Resolved
// Claim" may well be a term.
pub fn formal(words: [Token]) -> List<Span> {
  var found = List<Span>()
  for start, word in words {
    if not (word.text.bytes is ['A'..='Z', 'A'..='Z', ..]) { continue }

    end = after_phrase(words, start, formal_phrases) else continue
    if words[start..end].all(is_in_capitals) { found.push(Span { start, end }) }
  }

  found
}

fn is_in_capitals(word: Token) -> Bool { not word.text.bytes.any(byte => byte is 'a'..='z') }

pub fn is_month(word: Token) -> Bool { months.any(month => month == word.text) }

// Whether a word's capital can only mean that it begins a sentence. That of "No. 2" or of a passage
// in capitals doesn't.
pub fn opens_sentence(words: [Token], at: Size) -> Bool {
  word = words.get(at) else return false
  is_opener(word)
    and (word.text == "A" or not is_in_capitals(word))
    and not is_at(words, at + 1, ["."])
}

pub fn is_opener(word: Token) -> Bool { openers.has(word.text.lower_ascii()) }

fn can_be_in_run(words: [Token], at: Size) -> Bool {
  words.get(at) is some(word) and word.is_capitalized() and not common_names.has(word.text)
}

fn run_end(words: [Token], start: Size) -> Size {
  var end = start + 1
  loop {
    // The periods of "U.S. Person" are part of it.
    is_initial = words[end - 1].text.size == 1 and is_at(words, end, ["."])
    if can_be_in_run(words, end) and not tokens.follows_period(words, end) {
      end += 1
    } else if (words.get(end)?.is_hyphen() == true or is_at(words, end, ["&"]))
        and can_be_in_run(words, end + 1)
        and (words[end].gap is :joined or words[end].text == "&") {
      end += 2
    } else if is_initial
        and (is_at(words, end - 2, ["."]) and end - 2 > start
          or (can_be_in_run(words, end + 1) and words[end + 1].gap is :joined)) {
      end += 1
    } else {
      return end
    }
  }
}

// If a run is the name of a company or a statute, returns all of that name. The "Fund" in "Acme
// Fund, L.P." isn't a use of that term. `is_term` says whether a key is a defined term's, as "LP"
// may be.
pub fn proper_name(words: [Token], run: Span, is_term: fn(Str) -> Bool) -> Span? {
  after_comma = if is_at(words, run.end, [","]) { run.end + 1 } else { run.end }
  for start in run.start + 1..=after_comma {
    end = after_phrase(words, start, company_endings) else continue
    is_last = end >= run.end or (end + 1 == run.end and words[end].text == ".")
    if is_last and not is_term(forms.key(words[start..end])) {
      return Span { start: run.start, end: max(end, run.end) }
    }
  }

  last = words[run.end - 1].text
  if last == "Limited" and run.size() > 1 { return run }
  if last is not "Act" | "Code" { return none }

  year = if is_at(words, run.end, ["of"]) { run.end + 1 } else { run.end }
  if words.get(year) is some(number) and number.is_number() and number.text.size == 4 {
    return Span { start: run.start, end: year + 1 }
  }

  if run.size() >= 3 { run } else { none }
}
