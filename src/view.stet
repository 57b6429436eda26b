// What the screen shows.
import extra/term_ui as ui
import ./desk { Desk }
import ./keys

pub fn show(edit desk: Desk) {
  ui.text(desk.draft.text)
  if ui.is_pressed(:char('q'), mods: :ctrl) { ui.quit() }
  ui.on_event(event => {
    command = keys.command_for(event) else return false
    desk.apply(command)
    true
  })
}
