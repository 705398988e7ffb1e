// What the screen shows, and what each key does.
import extra/term_ui as ui
import extra/tui { Style }
import ./panel { Panel }

// What the screen remembers between keys.
pub data Controls { selected: Size = 0 }

pub fn show(edit panel: Panel, edit controls: Controls, warning: Text? = none) {
  ui.label(panel.facts.house.routine.clock(panel.facts.now))
  controls.selected = ui.list("rooms", panel.facts.house.rooms.size, controls.selected, index => {
    room = panel.facts.house.rooms[index]
    air = panel.temperature(room.name).map(celsius => "{celsius.to_fixed(1)}°") else "silent"
    ui.label(
      "{room.key} {room.name} {if panel.facts.diary.is_open(room.name) { "OPEN" } else { "shut" }} {air}"
    )
  })

  if warning is some(text) { ui.label(text, style: Style { color: :red, bold: true }) }
  ui.key_help()
  handle_keys(edit panel, edit controls)
}

fn handle_keys(edit panel: Panel, edit controls: Controls) {
  for room in 0..panel.facts.house.rooms.size {
    if ui.is_pressed(:char(panel.facts.house.rooms[room].key_char())) {
      panel.toggle(panel.facts.house.rooms[room].name)
      controls.selected = room
    }
  }

  if ui.is_pressed(:char('q'), help: "quit") { ui.quit() }
}
