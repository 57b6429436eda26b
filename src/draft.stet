// The text that's being edited, with its caret and its undo history. The text is kept byte for
// byte as it was opened, including its line endings.
import unicode
import ./rewrite { Rewrite }
import ./span { Span }

// `removed` was replaced by `inserted` at the offset `at`, while the caret was at `caret`.
type Change { at: Size, removed: Text, inserted: Text, caret: Size }

// What one undo takes back. The history is copied for each key, so a rename's texts are shared.
type Step = change(Change) | rename(Frozen<Rewrite>, caret: Size)

pub type Draft {
  pub readonly text: Text,
  pub readonly caret: Size = 0,
  past: List<Step> = [],
  undone: List<Step> = [],
}

pub type Edit = insert(Text) | new_line | delete_before | delete_after | undo | redo

// What an edit did: at the offset `at`, it replaced `removed` bytes with `inserted` bytes. A
// rename, or its undo, replaces the whole text, and `rename` says which words differ.
pub data Splice {
  at: Size = 0,
  removed: Size = 0,
  inserted: Size = 0,
  rename: Frozen<Rewrite>? = none,
}

// Where a span of the old text is now. It takes in whatever was written within it or at its edges.
pub fn Splice.moved(self, span: Span) -> Span {
  if @rename is some(rewrite) { return rewrite.moved(span) }

  shift = @inserted - @removed
  Span {
    start: if span.start <= @at {
      span.start
    } else if span.start < @at + @removed {
      @at
    } else {
      span.start + shift
    },
    end: if span.end < @at { span.end } else { max(span.end, @at + @removed) + shift },
  }
}

// The rename that an undo would take back, if that's the latest step.
pub spec fn Draft.last_rename(self) -> Rewrite? {
  if @past.last() is some(:rename(rewrite, _)) { rewrite.value } else { none }
}

pub fn Draft.new(take text: Text) -> Draft { Draft { text } }

// The caret never splits what a reader sees as one character.
pub fn Draft.move_to(edit self, offset: Size) {
  claim @text == old @text

  @caret = unicode.grapheme_start(@text, offset)
}

// The offset of the character before the caret, or the caret's own at the start of the text.
pub fn Draft.previous_offset(self) -> Size {
  if @caret == 0 { 0 } else { unicode.grapheme_start(@text, @caret - 1) }
}

// The offset past the character at the caret, or the caret's own at the end of the text.
pub fn Draft.next_offset(self) -> Size { @caret + unicode.first_graphemes(@text[@caret..], 1).size }

pub fn Draft.apply(edit self, action: Edit) -> Splice {
  // An undo straight after a rename gives back exactly the text before it.
  claim if action is :undo and (old self).last_rename() is some(rewrite) { @text == rewrite.before }

  match action {
    :insert(typed) => @replace(@caret, @caret, @with_own_line_endings(typed))
    :new_line => @replace(@caret, @caret, @with_own_line_endings("\n"))
    :delete_before => @replace(@previous_offset(), @caret, "")
    :delete_after => @replace(@caret, @next_offset(), "")
    :undo => @undo()
    :redo => @redo()
  }
}

// Adds text somewhere else, and leaves the caret with the words that it was at.
pub fn Draft.insert_at(edit self, offset: Size, addition: Str) -> Splice {
  inserted = @with_own_line_endings(addition)
  caret = if @caret > offset { @caret + inserted.size } else { @caret }
  splice = @replace(offset, offset, inserted)
  @caret = caret
  splice
}

// Leaves the caret with the words that it was at.
pub fn Draft.rename(edit self, rewrite: Frozen<Rewrite>) -> Splice {
  require rewrite.before == @text
  claim @text == rewrite.after and @last_rename() is some(last) and last.before == old @text

  @past.push(:rename(rewrite, @caret))
  @undone.clear()
  @rewrite(rewrite, rewrite.offset(@caret))
}

fn Draft.rewrite(edit self, rewrite: Frozen<Rewrite>, caret: Size) -> Splice {
  @text = rewrite.after
  @move_to(caret)
  Splice { removed: rewrite.before.size, inserted: rewrite.after.size, rename: rewrite }
}

// Terminals paste a line break as CR, and a draft from Windows has CR LF.
fn Draft.with_own_line_endings(self, typed: Str) -> Text {
  plain = typed.replace("\r\n", "\n").replace("\r", "\n")
  if @text.cut('\n').0.ends_with("\r") { plain.replace("\n", "\r\n") } else { plain }
}

fn Draft.replace(edit self, start: Size, end: Size, inserted: Str) -> Splice {
  if start == end and inserted.is_empty() { return Splice {} }

  change = Change { at: start, removed: @text[start..end], inserted, caret: @caret }
  @text.replace_range(start, end, inserted)
  @caret = start + inserted.size
  @undone.clear()
  if edit @past.last() is some(:change(last)) and continues_word(last, change) {
    last.inserted.add(inserted)
  } else {
    @past.push(:change(change))
  }

  Splice { at: start, removed: end - start, inserted: inserted.size }
}

// A word that's typed a key at a time is undone in one step.
fn continues_word(last: Change, next: Change) -> Bool {
  last.removed.is_empty()
    and next.removed.is_empty()
    and next.at == last.at + last.inserted.size
    and next.inserted.char_count() == 1
    and not last.inserted.bytes.any(byte => byte.is_space())
}

fn Draft.undo(edit self) -> Splice {
  step = @past.pop() else return Splice {}
  @undone.push(step)
  match step {
    :rename(rewrite, caret) => @rewrite(Frozen.of(rewrite.reversed()), caret)
    :change(change) => {
      @text.replace_range(change.at, change.at + change.inserted.size, change.removed)
      @caret = change.caret
      Splice { at: change.at, removed: change.inserted.size, inserted: change.removed.size }
    }
  }
}

fn Draft.redo(edit self) -> Splice {
  step = @undone.pop() else return Splice {}
  @past.push(step)
  match step {
    :rename(rewrite, caret) => @rewrite(rewrite, rewrite.offset(caret))
    :change(change) => {
      @text.replace_range(change.at, change.at + change.removed.size, change.inserted)
      @caret = change.at + change.inserted.size
      Splice { at: change.at, removed: change.removed.size, inserted: change.inserted.size }
    }
  }
}
