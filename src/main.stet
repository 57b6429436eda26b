// terms [--report] [FILE]
//
// An editor for legal drafts, which keeps track of their defined terms.
import cli
import io
import screen_io { ScreenIo }
import terminal
import extra/term_ui as ui
import ./app { App }
import ./report
import ./storage { DraftFile }
import ./view

// Edits a legal draft, and keeps track of its defined terms.
data Options {
  file: cli.File?,
  report: Bool,  // print FILE's glossary and problems, and don't edit it
} where not report or file is not none, "--report needs a FILE"

Options is cli.Cli { file as "FILE" }

// How long the program has to finish after a signal such as SIGTERM.
const time_to_stop = 5s

// A file that's missing is a new draft.
fn open(named: cli.File?) -> DraftFile? {
  given = try named
  var file = DraftFile(given.text(), given.path())
  file.read() catch io.Error { reason: :missing, .. } {}
  file
}

fn run_on_screen(edit app: App) {
  // The mouse is left to the terminal, so that text can be selected and copied.
  options = ui.Options { uses_mouse: false }
  (_, received) = terminal.full_screen(time_to_stop, screen => with ScreenIo = screen.io() {
    ui.run(edit app, options, (edit state, edit provider) => with ui.View = edit provider {
      view.show(edit state)
    })
  })

  // If a signal stopped the program, it exits by that signal once main has returned.
  if received is some(signal) { Signals.exit_with_signal(signal) }
}

// Keeps the work of someone who had no chance to save it, as when the terminal was closed.
fn rescue_unsaved(app: App) {
  claim before storage.rescue(text) { text == app.desk.draft.text }

  if app.has_quit or app.is_saved() { return }

  name = storage.rescue(app.desk.draft.text) catch e {
    Console.print(app.desk.draft.text)
    return io.print_error("terms: the unsaved draft is printed above, since it can't be kept: {e}")
  }

  io.print_error("terms: the unsaved draft is in {name}")
}

fn print_report(path: Path) -> u8 {
  text = io.read_text(path) catch e { return io.report(1, "terms: can't open {e}") }
  io.write_stdout(report.of(text)) catch e { return io.report(1, "terms: can't print: {e}") }
  0
}

fn main() -> u8 {
  options = cli.read<Options>("terms") catch e { return cli.report(e) }
  if options.report and options.file is some(file) { return print_report(file.path()) }

  var app = App(open(options.file) catch e { return io.report(1, "terms: can't open {e}") })
  run_on_screen(edit app) catch e { _ = io.report(1, "terms: can't use the terminal: {e}") }
  rescue_unsaved(app)
  if app.has_quit { 0 } else { 1 }
}
