// What the screen shows, and what each key does.
import extra/term_ui as ui
import extra/tui { Style }
import ./panel { Panel }

// What the screen remembers between keys.
pub data Controls { selected: Size = 0 }

pub fn show(edit panel: Panel, edit controls: Controls, warning: Text? = none) {
  ui.label(panel.house.routine.clock(panel.now))
  controls.selected = ui.list("rooms", panel.house.rooms.size, controls.selected, index => {
    room = panel.house.rooms[index]
    air = panel.temperature(room.name).map(celsius => "{celsius.to_fixed(1)}°") else "silent"
    ui.label("{room.key} {room.name} {if panel.is_open(index) { "OPEN" } else { "shut" }} {air}")
  })

  if warning is some(text) { ui.label(text, style: Style { color: :red, bold: true }) }
  ui.key_help()
  handle_keys(edit panel, edit controls)
}

fn handle_keys(edit panel: Panel, edit controls: Controls) {
  for room in 0..panel.house.rooms.size {
    if ui.is_pressed(:char(panel.house.rooms[room].key_char())) {
      panel.toggle(room)
      controls.selected = room
    }
  }

  if ui.is_pressed(:char('q'), help: "quit") { ui.quit() }
}
