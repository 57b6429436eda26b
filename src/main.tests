// These tests run the real main on a simulated machine.
import system { FakeDisk }
import extra/tui
import server/scenarios {
  HostProcess, becomes_true, read_file, read_file_bytes, run_command, start_command, write_file,
}
import ./desk { Desk }
import ./key_codes {
  accept, clear_answer, ctrl_c, draft_end, escape, find, glossary, help, open_another, problems,
  quit, reach, redo, rename, save, save_as, switch_focus, undo, unfold,
}
import ./samples

fn screen(editor: HostProcess) -> Text {
  var pane = tui.Pane.new(80, 24, 0)
  _ = pane.push(editor.terminal_output().bytes)
  pane.frame(0).text()
}

// Types the keys, and waits for the screen to show the text.
fn press(editor: HostProcess, keys: Str, expected: Str) {
  editor.type_text(keys)
  expect becomes_true(5s, () => screen(editor).contains(expected))
}

fn start(arguments: Str) -> HostProcess {
  editor = start_command(arguments, has_terminal: true)
  press(editor, "", if arguments.is_empty() { "New draft" } else { arguments })
  editor
}

test "a draft is saved exactly as it was, apart from the edit" with scenarios {
  scenarios.run(main, autostart: false, () => {
    write_file("lpa.txt", "\u{feff}“Fund”\tmeans  \r\nit")
    editor = start("lpa.txt")
    press(editor, "{draft_end}.", "(unsaved)")
    editor.type_text("{quit}s")
    expect editor.wait_for_exit(5s) == 0
    expect read_file("lpa.txt") == "\u{feff}“Fund”\tmeans  \r\nit."
  })
}

// It has all that an editor might be tempted to tidy.
const untidy = "\u{feff}1.\t“Fee” means ‘ten’.  \r\n\r\n2. It pays\r\nthe Fee"

// Opens that draft, and types an "s" at its end.
fn start_untidy() -> HostProcess {
  write_file("lpa.txt", untidy)
  editor = start("lpa.txt")
  press(editor, "{draft_end}s", "the Fees")
  editor
}

test "a draft that overwrites a changed file is exactly as it was written" with scenarios {
  scenarios.run(main, autostart: false, () => {
    editor = start_untidy()
    (name, keys) = each(("lpa.txt", save), ("other.txt", "{save_as}other.txt\r"))
    write_file(name, "by someone else\n")
    press(editor, keys, "Overwrite?")
    press(editor, "o", "Saved")
    expect read_file_bytes(name) == "{untidy}s".into_bytes()
  })
}

test "a draft that's recovered after a signal is exactly as it was written" with scenarios {
  scenarios.run(main, autostart: false, () => {
    editor = start_untidy()
    editor.signal(each(:term, :hup))
    expect editor.wait_for_exit(10s) is not none
    expect read_file_bytes("recovered-draft-1.txt") == "{untidy}s".into_bytes()
    expect read_file_bytes("lpa.txt") == copy untidy.bytes
  })
}

const awkward: [Str; 14] = [
  "\u{feff}",
  "\r\n",
  "\n",
  "\r",
  "\t",
  " ",
  "\u{a0}",
  "“",
  "’",
  "\u{2011}",
  "e\u{301}",
  "\u{e9}",
  "\x00",
  "Fee",
]

test "whichever way a draft is written, the file has exactly its bytes" (
  choices: List<u8>,
  noise: Text,
  at: u8,
) with Fs, Disk, FileInfo, FileControl = FakeDisk.new() {
  var pieces: List<Text> = choices.map(choice => copy awkward[choice % awkward.size])
  pieces.insert(at % (pieces.size + 1), "x{noise}")
  text = pieces.join("")
  var app = App { ..App(none), desk: Desk(text) }

  rescue_unsaved(app)
  app.save_as("saved.txt")
  io.save("changed.txt", "by someone else\r\n")
  app.overwrite(DraftFile("changed.txt", "changed.txt"))
  for name in ["recovered-draft-1.txt", "saved.txt", "changed.txt"] {
    expect io.read("./{name}") == copy text.bytes
  }
}

fn shares(term: Str, issued: Str) -> Text {
  "\u{feff}1. “{term}” means one part of the capital.\r\n2. It issues an {issued} to each holder.\r\n3. It redeems the Class A {term}s."
}

test "a rename keeps a file's other bytes and its open reach, and is one step to undo"
    with scenarios {
  scenarios.run(main, autostart: false, () => {
    (before, after) =
      (shares("Ordinary Share", "Ordinary\r\nShare"), shares("Equity Interest", "Equity Interest"))
    write_file("lpa.txt", before)
    editor = start("lpa.txt")
    press(editor, "{find}ordinary\r{reach}", "Ordinary Share reaches 2 clauses")
    press(editor, "{rename}Equity Interest\r\r\r", "3 clauses will change")
    press(editor, "\r", "Equity Interest reaches 2 clauses")
    expect ["(unsaved)", "Section 2", "Section 3"].all(words => screen(editor).contains(words))
    expect read_file("lpa.txt") == before

    for (keys, title, text) in [
      ("", "Equity Interest", after),
      (undo, "Ordinary Share", before),
      (redo, "Equity Interest", after),
    ] {
      press(editor, keys, "(unsaved)")
      press(editor, save, "Saved")
      expect screen(editor).contains("{title} reaches 2 clauses")
      expect read_file_bytes("lpa.txt") == copy text.bytes
    }
  })
}

test "a draft still counts as saved after a rename is refused" with scenarios {
  scenarios.run(main, autostart: false, () => {
    write_file("lpa.txt", samples.charges)
    editor = start("lpa.txt")
    press(editor, "{find}fee\r{rename}", "new name")
    for (name, reason) in [
      ("Cost", "already defined"),
      ("Levy", "In Section 4"),
      ("Charge", "In Section 5"),
      ("fee", "read as a term"),
      ("Fee", "its name already"),
      ("", "empty"),
    ] {
      press(editor, "{name}\r", reason)
      expect not screen(editor).contains("(unsaved)")
    }

    editor.type_text(ctrl_c + quit)
    expect editor.wait_for_exit(5s) == 0 and read_file("lpa.txt") == samples.charges
  })
}

test "accepted problems are saved in the draft, and left out of its report" with scenarios {
  scenarios.run(main, autostart: false, () => {
    write_file("lpa.txt", samples.reserve)
    editor = start("lpa.txt")
    press(editor, problems + accept + accept, "Problems (0, and 2 accepted)")
    expect screen(editor).contains("(unsaved)") and read_file("lpa.txt") == samples.reserve

    press(editor, save, "Saved")
    expect run_command("--report lpa.txt").stdout.ends_with("\nPROBLEMS (0, and 2 accepted)\n")
  })
}

test "a note has the file's line endings, and Ctrl-K needs a chosen problem" with scenarios {
  scenarios.run(main, autostart: false, () => {
    before = each("1. It pays at the\r\nPrime Rate.", "\r\n1. It pays at the Prime Rate.")
    write_file("lpa.txt", before)
    editor = start("lpa.txt")
    for (keys, title) in [
      ("", "1 problem"),
      (glossary, "Glossary (0)"),
      ("{problems}\t", "Problems (1)"),
    ] {
      press(editor, keys, title)
      press(editor, accept, "Choose a problem")
      expect not screen(editor).contains("(unsaved)")
    }

    press(editor, problems + accept + save, "Saved")
    after = "{before}\r\n\r\n[Accepted: Missing: Prime Rate]\r\n"
    expect read_file("lpa.txt") == after

    press(editor, accept, "Choose a problem")
    editor.type_text(quit)
    expect editor.wait_for_exit(5s) == 0 and read_file("lpa.txt") == after
  })
}

test "an undo brings back an empty reach, and leaves nothing to save" with scenarios {
  scenarios.run(main, autostart: false, () => {
    write_file("lpa.txt", "1. \"Fee\" means ten dollars.\n\n")
    editor = start("lpa.txt")
    press(editor, "{find}Fee\r{reach}", "No clause relies on this definition.")
    expect screen(editor).contains("Fee reaches 0 clauses")

    press(editor, "{switch_focus}X", "This definition is no longer where it was.")
    expect screen(editor).contains("(unsaved)")

    press(editor, undo, "No clause relies on this definition.")
    expect not screen(editor).contains("(unsaved)")
  })
}

test "unfolding leaves nothing to save" with scenarios {
  scenarios.run(main, autostart: false, () => {
    write_file("lpa.txt", "“Fee” means 2%.\nIt pays a Fee")
    editor = start("lpa.txt")
    press(editor, "{draft_end}{unfold}", "Fee ⟦2%⟧")
    press(editor, save, "Saved")
    expect read_file("lpa.txt") == "“Fee” means 2%.\nIt pays a Fee"
  })
}

test "a new draft is named when it's saved, and another can be opened" with scenarios {
  scenarios.run(main, autostart: false, () => {
    write_file("other.txt", "the other draft")
    editor = start("")
    press(editor, "mine{save}../out.txt\r", "within the working folder")
    press(editor, "{clear_answer}other.txt\r", "other.txt already exists")
    press(editor, "amine.txt\r", "Saved mine.txt")
    press(editor, "{open_another}absent.txt\r", "Can't open")
    press(editor, "{clear_answer}other.txt\r", "the other draft")
    press(editor, "{save_as}third.txt\r", "Saved third.txt")
    expect read_file("mine.txt") == "mine" and read_file("third.txt") == "the other draft"
  })
}

test "two editors that save at once don't overwrite each other unasked" with scenarios {
  scenarios.run(main, autostart: false, () => {
    editors = [start("lpa.txt"), start("lpa.txt")]
    for number, editor in editors { editor.type_text("by {number}{save}") }
    expect becomes_true(5s, () => editors.any(editor => screen(editor).contains("Overwrite?")))

    late = if screen(editors[0]).contains("Overwrite?") { 0 } else { 1 }
    expect read_file("lpa.txt") == "by {1 - late}"
    press(editors[late], "o", "Saved")
    expect read_file("lpa.txt") == "by {late}"
  })
}

test "unsaved work is only discarded on request" with scenarios {
  scenarios.run(main, autostart: false, () => {
    editor = start("lpa.txt")
    press(editor, "work{each(quit, ctrl_c)}", "Unsaved changes")
    editor.type_text("d")
    expect editor.wait_for_exit(5s) == 0
    expect read_file("lpa.txt") is none and read_file("recovered-draft-1.txt") is none
  })
}

test "Ctrl-C at the question about unsaved work goes back to the draft" with scenarios {
  scenarios.run(main, autostart: false, () => {
    editor = start("lpa.txt")
    press(editor, "work{ctrl_c}", "Unsaved changes")
    press(editor, "{ctrl_c} on", "work on")
  })
}

test "no control key in any dialog leaves unsaved work" with scenarios {
  set_time_limit(120s)
  scenarios.run(main, autostart: false, () => {
    write_file("other.txt", "the other draft")
    (keys, title) = each(
      (find, "Find"),
      (help, "Defined Terms Desk"),
      (quit, "Unsaved changes"),
      ("{open_another}d", "Open"),
      (save_as, "Save as"),
      ("{save_as}other.txt\r", "Overwrite?"),
    )
    editor = start("lpa.txt")
    for code in u8(1)..=26 {
      press(editor, "x{keys}", "╭ {title}")
      editor.type_text("{Char(code)}")
      expect editor.wait_for_exit(1s) is none

      // Esc closes whatever is still open. With no pause after it, it would be Alt for the next
      // key.
      editor.type_text(escape)
      expect editor.wait_for_exit(1s) is none and not screen(editor).contains("╭")
    }

    expect screen(editor).contains("x".repeat(26))
  })
}

test "a save that fails doesn't quit" with scenarios {
  scenarios.run(main, autostart: false, () => {
    editor = start("lpa.txt")
    scenarios.main_host().edit_disk(disk => disk.free_bytes = 0)
    press(editor, "work{quit}s", "Not saved")
    expect editor.wait_for_exit(1s) is none
  })
}

test "unsaved work survives a signal, beside any that was recovered before" with scenarios {
  scenarios.run(main, autostart: false, () => {
    write_file("recovered-draft-1.txt", "earlier")
    editor = start("lpa.txt")
    press(editor, "work", "work")
    editor.signal(each(:term, :hup))
    expect editor.wait_for_exit(10s) is not none
    expect read_file("recovered-draft-1.txt") == "earlier"
    expect read_file("recovered-draft-2.txt") == "work"
  })
}

test "it says so if the file isn't text, or there's no terminal" with scenarios {
  scenarios.run(main, autostart: false, () => {
    write_file("lpa.docx", [0x50, 0x4b, 0xff])
    binary = run_command("lpa.docx")
    expect binary.exit_code == 1 and binary.stderr.contains("can't open")
    piped = run_command("")
    expect piped.exit_code == 1 and piped.stderr.contains("can't use the terminal")
  })
}

test "a report has the glossary and the problems" with scenarios {
  scenarios.run(main, autostart: false, () => {
    write_file("lpa.txt", "1. “Fee” means 2%.")
    expect run_command("--report lpa.txt").stdout == """
      GLOSSARY (1)

      Fee
          2%.
          Defined in Section 1. 0 uses.

      PROBLEMS (1)

      Unused: Fee
          Defined in Section 1, but never used.

      """
    expect run_command("--report absent.txt").exit_code == 1
    expect run_command("--report").exit_code == 2
  })
}
