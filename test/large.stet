// Edits a draft of about 300 pages in the built program, PROGRAM, on a terminal of its own. Its
// 1,000 definitions are all circular, so a change to any of them reaches every clause. It then
// renames a term with 4,000 uses in another, and accepts some of 2,000 problems in a third.
import exec
import io
import net
import random
import settings
import tasks
import extra/tui

const words: [Str; 10] = [
  "Net", "Gross", "Capital", "Fund", "Partner", "Interest", "Closing", "Transfer", "Income", "Tax",
]

fn term(number: Int) -> Text {
  "{words[number / 100 % 10]} {words[number / 10 % 10]} {words[number % 10]} Amount"
}

fn large_draft() -> Text {
  var rng = random.new(1), text = "1. Definitions"
  for number in 0..1000 {
    text.add("\n\n“{term(number)}” means the {term(number + 1)} plus the {term(rng.below(1000))}.")
  }

  for section in 2..102 {
    text.add("\n\n{section}. Heading")
    for number in 1..=20 {
      text.add("\n\n{section}.{number}")
      for _ in 0..3 {
        text.add(" It shall pay the {term(rng.below(1000))}s promptly, and in any event by the Due")
        text.add(" Date, without any deduction or withholding.")
      }
    }
  }

  text
}

// Types the keys, and plays the program's output on `screen` until that shows `text`.
fn press(terminal: net.Conn, edit screen: tui.Pane, keys: Str, text: Str) {
  start = Clock.monotonic()
  terminal.add(keys.bytes)
  while not screen.frame(0).text().contains(text) {
    output = tasks.limit_waits(30s, () => terminal.next()) catch _ { none }
    _ = screen.push(output else panic("it didn't show {text}, but {screen.frame(0).text()}"))
  }

  Console.print("{text}: {(Clock.monotonic() - start).ms()} ms")
}

// Opens a draft, and once `work` is done saves it and quits. Returns what was saved.
fn edited<E>(draft: Str, work: fn(net.Conn, edit tui.Pane) fails E) -> Text {
  io.save("large.txt", draft)

  program = settings.program("PROGRAM") else panic("PROGRAM isn't set")
  options = exec.Start {
    input: :terminal,
    output: :terminal,
    rows: 40,
    columns: 160,
    input_permit: exec.any_input(),
  }

  :started(child) = exec.start("{program} large.txt", options) else panic("it didn't start")
  terminal = Exec.stream(child, :input) else panic("it has no terminal")
  var screen = tui.Pane.new(160, 40, 0)
  work(terminal, edit screen)
  press(terminal, edit screen, "\x13", "Saved")
  terminal.add("\x11".bytes)

  // Read to the end, since it can't end while the terminal's buffer is full.
  while tasks.limit_waits(30s, () => terminal.next()) is not none {}
  if not exec.wait_for_end(child) is :exited(0) { panic("it didn't end cleanly") }
  io.read_text("large.txt")
}

fn partners_draft(article: Str, name: Str, date: Str) -> Text {
  var text = "1. “{name}” means a holder.\n\n“Closing” means the first day."
  for number in 0..2000 {
    text.add("\n\n{number / 20 + 2}.{number % 20 + 1} It shall pay {article} {name} by the {date},")
    text.add(" and shall do so promptly and without any deduction or withholding,".repeat(4))
    text.add(" unless all of the other {name}s have agreed in writing that it need not.")
  }

  text
}

// Each clause has a missing term of its own. The note has the first half, and is yet to be closed.
fn missing_terms_draft() -> Text {
  var text = "1. “Closing” means the first day."
  for number in 0..2000 {
    text.add("\n\n{number / 20 + 2}.{number % 20 + 1} It shall pay the Sum{number} by the Closing,")
    text.add(" and shall do so promptly and without any deduction or withholding,".repeat(5))
    text.add(" unless it need not.")
  }

  "{text}\n\n[Accepted: {List.filled_by(1000, number => "Missing: Sum{number}").join("; ")}"
}

fn main() {
  draft = large_draft()
  saved = edited(draft, (terminal, edit screen) => {
    press(terminal, edit screen, "", "1,000 definitions")
    press(terminal, edit screen, "\x06net net net\r\x12", "reaches 3,000 clauses")
    press(terminal, edit screen, "\x15".repeat(40), "nothing more to unfold")
    press(terminal, edit screen, "\x07", "Glossary (1000)")
    press(terminal, edit screen, "\t\x1b[1;5F That is the whole.", "That is the whole.")
  })

  if saved != "{draft} That is the whole." { panic("it saved something else") }

  renamed = edited(partners_draft("a", "Limited Partner", "Due Date"), (terminal, edit screen) => {
    press(terminal, edit screen, "", "2 definitions")
    press(terminal, edit screen, "\x06limited\r\x12", "Limited Partner reaches 2,000 clauses")
    press(terminal, edit screen, "\x05Investor\r\r\r", "2,001 clauses will change")
    press(terminal, edit screen, "\x1b[F", "Section 101.20")
    press(terminal, edit screen, "\r", "Investor reaches 2,000 clauses")
    press(terminal, edit screen, "\x1a", "Limited Partner reaches")
    press(terminal, edit screen, "\x19", "Investor reaches")
    press(terminal, edit screen, "\x10\x05Closing\r", "2,000 clauses will change")
    press(terminal, edit screen, "\r", "0 problems")
    press(terminal, edit screen, "\t\x1b[1;5F That is the whole.", "That is the whole.")
  })

  if renamed != "{partners_draft("an", "Investor", "Closing")} That is the whole." {
    panic("it renamed something else")
  }

  unsettled = missing_terms_draft()
  accepted = edited("{unsettled}]", (terminal, edit screen) => {
    press(terminal, edit screen, "\x10", "Problems (1000, and 1000 accepted)")
    press(terminal, edit screen, "\x0b", "Problems (999, and 1001 accepted)")
    press(terminal, edit screen, "\x1b[F\x0b\x0b", "Problems (997, and 1003 accepted)")
    press(terminal, edit screen, "\x1a", "Problems (998, and 1002 accepted)")
  })

  if accepted != "{unsettled}; Missing: Sum1000; Missing: Sum1999]" {
    panic("it accepted something else")
  }
}
