// Keeps track of the brackets in a sentence.
part of wording

// Statements may be in brackets of either shape, and end at the next closing one of either. Inline
// names are only in round brackets, and wait for a round one. So if a draft's brackets don't pair
// up, as in "( [ )", one mark may close a different bracket for each. These are the innermost that
// are still open, as positions among the reader's brackets.
data Innermost { for_statements: Size? = none, for_names: Size? = none }

// `floor` and `outer` are the reader's floor and innermost brackets from before it opened.
data Bracket { start: Size, floor: Size, outer: Innermost }

// Passes a token that begins no term, and returns the position after it.
fn Reader.read_token(edit self, at: Size) -> Size {
  mark = @words[at].text
  if mark is "(" | "[" { @open_bracket(at) }
  if mark is ")" | "]" { @close_bracket(at) }
  at + 1
}

fn Reader.open_bracket(edit self, at: Size) {
  number = @brackets.size
  @brackets.push(Bracket { start: at, floor: @floor, outer: @innermost })
  @innermost.for_statements = number
  if @words[at].text == "(" { @innermost.for_names = number }
}

fn Reader.close_bracket(edit self, at: Size) {
  if @bracket(@innermost.for_statements) is some(closed) {
    @innermost.for_statements = closed.outer.for_statements
    @close_statements(TokenSpan { start: closed.start, end: at + 1 }, closed.floor)
  }

  if @words[at].text == ")" and @bracket(@innermost.for_names) is some(closed) {
    @innermost.for_names = closed.outer.for_names
    @close_inline_names(TokenSpan { start: closed.start, end: at + 1 })
  }
}

fn Reader.bracket(self, number: Size?) -> Bracket? { @brackets[try number] }
