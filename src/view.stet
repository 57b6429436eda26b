// Lays out the screen, and passes on the keys.
import extra/term_ui as ui
import extra/tui { Style }
import ./app { App }
import ./dialogs
import ./keys
import ./page_view

const bar_style = Style { reverse: true }
const notice_style = Style { color: :yellow, bold: true }

pub fn show(edit app: App) {
  ui.intercept_keys(_ => {
    app.notice.clear()
    false
  })

  title_bar(app)
  page_view.show(edit app.desk)
  status_line(app)
  handle_keys(edit app)
  if app.dialog is some(dialog) { dialogs.show(edit app, dialog) }
  if app.has_quit { ui.quit() }
}

fn title_bar(app: App) {
  name = app.file?.name else "New draft"
  ui.row(padding: (1, 0), style: bar_style, () => {
    ui.label(if app.is_saved() { name } else { "{name} (unsaved)" }, style: bar_style, width: :fill)
  })
}

fn status_line(app: App) { ui.label(app.notice, style: notice_style) }

fn handle_keys(edit app: App) {
  ui.on_event(event => {
    match event {
      :key(:char('s'), :ctrl) => app.save()
      :key(:char('w'), :ctrl) => app.ask(:save_as)
      :key(:char('o'), :ctrl) => app.leave(:open_another)
      :key(:char('q' | 'c'), :ctrl) => app.leave(:quit)
      else => app.desk.apply(keys.command_for(event) else return false)
    }

    true
  })
}
