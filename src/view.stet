// What the screen shows.
import extra/term_ui as ui
import ./desk { Desk }
import ./keys
import ./page_view

pub fn show(edit desk: Desk) {
  page_view.show(edit desk)
  if ui.is_pressed(:char('q'), mods: :ctrl) { ui.quit() }
  ui.on_event(event => {
    command = keys.command_for(event) else return false
    desk.apply(command)
    true
  })
}
