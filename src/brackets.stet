// Keeps track of the brackets that are open in a sentence.
part of wording

// Statements may be in brackets of either shape, and end at the next closing one of either. Inline
// names are only in round brackets, and wait for a round one. So if a draft's brackets don't pair
// up, as in "( [ )", one may be closed for its names and not for its statements, or the other way
// round. `floor` is the reader's when it opened.
type Bracket { start: Size, floor: Size, holds_statements: Bool, holds_names: Bool }

// Passes a token that begins no term, and returns the position after it.
fn Reader.read_token(edit self, at: Size) -> Size {
  mark = @words[at].text
  if mark is "(" | "[" {
    @brackets.push(Bracket {
      start: at,
      floor: @floor,
      holds_statements: true,
      holds_names: mark == "(",
    })
  } else if mark is ")" | "]" {
    @close_bracket(at)
  }

  at + 1
}

fn Reader.close_bracket(edit self, at: Size) {
  if @brackets.find_last_where(each => each.holds_statements) is some(depth) {
    @brackets[depth].holds_statements = false
    @close_statements(
      TokenSpan { start: @brackets[depth].start, end: at + 1 },
      @brackets[depth].floor,
    )
  }

  if @words[at].text == ")" and @brackets.find_last_where(each => each.holds_names) is some(depth) {
    @brackets[depth].holds_names = false
    @close_inline_names(TokenSpan { start: @brackets[depth].start, end: at + 1 })
  }

  while @brackets.last() is some(last) and not (last.holds_statements or last.holds_names) {
    _ = @brackets.pop()
  }
}

// Where the brackets open that a statement would be in.
fn Reader.statement_bracket(self) -> Size? {
  @brackets.last_where(each => each.holds_statements)?.start
}

// Where the brackets open that an inline name would be in.
fn Reader.name_bracket(self) -> Size? { @brackets.last_where(each => each.holds_names)?.start }
