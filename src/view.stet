// What the screen shows, and what each key does.
import extra/term_ui as ui
import ./panel { Panel }

// What the screen remembers between keys.
pub data Controls { selected: Size = 0 }

pub fn show(edit panel: Panel, edit controls: Controls) {
  ui.label(panel.house.routine.clock(panel.now))
  rooms = panel.house.rooms
  controls.selected = ui.list("rooms", rooms.size, controls.selected, index => {
    ui.label("{rooms[index].key} {rooms[index].name}")
  })

  if ui.is_pressed(:char('q'), help: "quit") { ui.quit() }
  ui.key_help()
}
