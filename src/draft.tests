import ./rewrite { Replacement }

fn typed(keys: Str) -> Draft {
  var draft = Draft("")
  for key in keys.chars { _ = draft.apply(:insert("{key}")) }
  draft
}

test "undo takes back a word at a time, and redo restores it" {
  var draft = typed("Business Day")
  _ = draft.apply(:undo)
  expect draft.text == "Business " and draft.caret == 9
  _ = draft.apply(:redo)
  expect draft.text == "Business Day" and draft.caret == 12
}

test "an accented letter is deleted whole" {
  var draft = typed("Socie\u{301}")
  _ = draft.apply(:delete_before)
  expect draft.text == "Soci"
}

test "a draft keeps its own line endings" {
  var windows = Draft("a\r\nb"), unix = Draft("a\nb")
  _ = windows.apply(:insert("x\ry\n"))
  _ = unix.apply(:insert("x\ry\r\n"))
  expect windows.text == "x\r\ny\r\na\r\nb" and unix.text == "x\ny\na\nb"

  _ = windows.apply(:delete_before)
  expect windows.text == "x\r\nya\r\nb"
}

test "any edits can be undone, and then redone" (original: Text, steps: List<(u8, Edit)>) {
  var draft = Draft(original)
  for (offset, action) in steps {
    draft.move_to(offset)
    _ = draft.apply(action)
  }

  edited = copy draft.text
  count = draft.past.size
  for _ in 0..count { _ = draft.apply(:undo) }
  expect draft.text == original
  for _ in 0..count { _ = draft.apply(:redo) }
  expect draft.text == edited
}

test "an edit says which part of the text it replaced" (original: Text, steps: List<(u8, Edit)>) {
  var draft = Draft(original)
  for (offset, action) in steps {
    before = copy draft.text
    draft.move_to(offset)
    splice = draft.apply(action)
    expect draft.text[..splice.at] == before[..splice.at]
    expect draft.text[splice.at + splice.inserted..] == before[splice.at + splice.removed..]
  }
}

test "a rename is one step, apart from what's typed before and after it" {
  var draft = typed("Fee, Fee")
  fees = [0, 5].map(start => Replacement { span: Span { start, end: start + 3 }, text: "Charge" })
  _ = draft.rename(Frozen.of(Rewrite(draft.text, fees)))
  _ = draft.apply(:insert("s"))
  for (action, text) in [
    (Edit.undo, "Charge, Charge"),
    (:undo, "Fee, Fee"),
    (:undo, "Fee, "),
    (:redo, "Fee, Fee"),
    (:redo, "Charge, Charge"),
    (:redo, "Charge, Charges"),
  ] {
    _ = draft.apply(action)
    expect draft.text == text and draft.caret == text.size
  }
}
