// Whether a word has its capital only because it starts a sentence. Plain text often can't show
// that, and three jobs ask it. Each has its own function, since a wrong guess harms each
// differently. They agree on a word that begins a paragraph, or is straight after a colon.
import ./clauses { Clause }
import ./headings { follows_pause }
import ./markers
import ./phrases
import ./tokens { Token, follows_period, is_at }

// Where a word is in its sentence. After a semicolon, a quote or an unpunctuated line, another
// sentence may or may not be beginning.
pub type Position = first | unsure | middle

// This is for letting a missing term go unlisted, as "Payments" may in "Payments are due". That can
// hide a problem, so it allows nothing between a colon and the word, and no marker before it.
pub fn is_plainly_first(sentence: [Token], at: Size) -> Bool {
  is_at(sentence, at - 1, [":"]) or not sentence[..at].any(word => word.is_word)
}

// This is for taking "A" as an article, which a rename may rewrite. A label such as the "A" of
// "Class A" mustn't be, so a marker only counts after a pause, and a line break doesn't count. It's
// asked of the whole draft's `words`, so it's the clause that shows where a sentence can begin.
pub fn may_be_article(words: [Token], at: Size, clause: Clause) -> Bool {
  start = before_opening_marks(words, at)
  marker = start - markers.size
  start == clause.after_opening
    or start == clause.body.start
    or follows_period(words, start)
    or is_at(words, start - 1, [":"])
    or (markers.at(words, marker) is not none and follows_pause(words, marker))
}

// This is for leaving a word such as "Each" or "Other" out of a phrase. Keeping it would make up a
// missing "Each Fee", so this looks past any markers, and below a caption. Dropping it would hide a
// missing "Other Fund", so this says when it's unsure. The `words` are of a sentence or a clause.
pub fn position_of(words: [Token], at: Size) -> Position {
  var start = before_opening_marks(words, at)
  is_enclosed = start < at
  while markers.at(words, start - markers.size) is not none { start -= markers.size }
  if is_plainly_first(words, start) or follows_period(words, start) { return :first }

  before = words[..start]
  last = words[start - 1]
  runs_on = last.text == ","
    or (last.is_lowercase() and (phrases.is_opener(last) or headings.suits_title(last)))
  if not runs_on and words[start].gap is :tab | :line_break {
    is_below_caption = headings.line_end(words, 0) == start
      and not phrases.is_opener(words[0])
      and headings.is_short_caption(before)
    return if is_below_caption { :first } else { :unsure }
  }

  // Only formal words may have come so far, as in "WHEREAS, The" and "PROVIDED THAT The".
  is_sure = if last.is_word {
    not (phrases.is_opener(last) and last.text != "A" and phrases.is_in_capitals(last))
  } else {
    runs_on and before.any(word => word.is_lowercase())
  }

  follows_semicolon = last.is_one_of(["and", "or"]) and is_at(words, start - 2, [";"])
  if is_sure and not is_enclosed and not follows_semicolon { :middle } else { :unsure }
}

// Where the quotes and brackets begin that are joined to the front of a word.
fn before_opening_marks(words: [Token], at: Size) -> Size {
  var start = at
  while words[start].gap is :joined and is_at(words, start - 1, ["(", "[", "\"", "“", "'", "‘"]) {
    start -= 1
  }

  start
}
