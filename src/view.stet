// What the screen shows, and what each key does.
import extra/term_ui as ui
import extra/tui { Style }
import ./advice { Round }
import ./chart
import ./countdown { muted, open_style, shut_style }
import ./house { Room, Side, porter_key }
import ./panel { Panel }
import ./steps
import ./weather { Forecast }

const alarm = Style { color: :red, bold: true }

type Form { low: Text = "", high: Text = "", problem: Text = "" }

// What the screen remembers between keys.
pub type Controls { selected: Size = 0, form: Form? = none }

pub fn Controls.new() -> Controls { Controls {} }

// A screen that's narrower than this leaves out the details.
const full_width = 76

table Column | title: Str  | width: ui.Length | align: ui.Align | is_detail: Bool {
  key        | "Key"       | :fixed(3)        | :left           | false
  room       | "Room"      | :at_most(16)     | :left           | false
  state      | ""          | :fixed(4)        | :left           | false
  air        | "Air"       | :fixed(6)        | :right          | false
  walls      | "Walls"     | :fixed(6)        | :right          | true
  outside    | "Outside"   | :fixed(7)        | :right          | true
  on_return  | "On return" | :fixed(9)        | :right          | true
  advice     | " Advice"   | :fill            | :left           | false
}

pub fn show(edit panel: Panel, edit controls: Controls, warning: Text? = none) {
  rounds = countdown.coming_rounds(panel.advice(), panel.facts.now)
  show_header(panel)
  countdown.show(panel, rounds)
  ui.with_size((width, rows) => {
    // The rooms come first, and the chart gets what they leave.
    table_rows = Size(panel.facts.house.rooms.size + 1)
    has_chart = rows - table_rows >= chart.least_height
    controls.selected = show_rooms(
      panel,
      rounds,
      controls.selected,
      Column.all.filter(column => width >= full_width or not column.is_detail),
      if has_chart { :fixed(table_rows) } else { :fill },
    )
    if has_chart { chart.show(panel, controls.selected) }
  })

  if warning is some(text) { ui.label(text, style: alarm) }
  ui.key_help()

  handle_keys(edit panel, edit controls)
  if edit controls.form is some(form) and ask_for_forecast(edit panel, edit form) {
    controls.form = none
  }
}

fn handle_keys(edit panel: Panel, edit controls: Controls) {
  for index, room in copy panel.facts.house.rooms {
    help = if index == controls.selected { "opened or shut {room.name}" } else { "" }
    if ui.is_pressed(:char(room.key_char()), help: help) {
      panel.toggle(room.name)
      controls.selected = index
    }
  }

  if panel.facts.house.routine.tonight(panel.facts.now) is some(night) {
    help = if panel.facts.diary.night_off == night { "porter back" } else { "porter off" }
    if ui.is_pressed(:char(porter_key), help: help) { panel.toggle_porter() }
  }

  if ui.is_pressed(:char('f'), help: "forecast") { controls.form = Form {} }
  if ui.is_pressed(:char('q'), help: "quit") { ui.quit() }
}

fn show_header(panel: Panel) {
  now = panel.facts.now
  ui.row(gap: 2, padding: (1, 0), () => {
    ui.label(panel.facts.house.routine.zone.format("%a %H:%M", now), style: Style { bold: true })
    for side in Side.all {
      celsius = panel.temperature(side.name)
      ui.label(
        "{side.name} {reading_text(celsius)}",
        style: if celsius is none { alarm } else { Style {} },
      )
    }

    ui.spacer()
    forecast = panel.facts.diary.forecast else return ui.label("no forecast", style: alarm)
    range = "{degrees(forecast.low)} to {degrees(forecast.high)}"
    if forecast.is_old(now) {
      ui.label("OLD forecast {range}", style: alarm)
    } else {
      ui.label("forecast {range}")
    }
  })
}

// Returns the room that's now selected.
fn show_rooms(
  panel: Panel,
  rounds: [Round],
  selected: Size,
  columns: [Column],
  height: ui.Length,
) -> Size {
  rooms = panel.facts.house.rooms
  headings = columns.map(column => ui.TableColumn {
    title: column.title,
    width: column.width,
    align: column.align,
  })

  ui.table_list("rooms", headings, rooms.size, selected, height: height, (row, index) => {
    column = columns[index]
    (text, style) = cell(panel, rounds, rooms[row], column)
    ui.label(text, style: style, align: column.align)
  })
}

fn cell(panel: Panel, rounds: [Round], room: Room, column: Column) -> (Text, Style) {
  match column {
    :key => (" {room.key}", Style { bold: true })
    :room => (room.name, Style {})
    :state => if panel.facts.diary.is_open(room.name) {
      ("OPEN", open_style)
    } else {
      ("shut", Style {})
    }
    :air => (reading_text(panel.temperature(room.name)), Style {})
    :walls => (panel.projection(room).map(found => degrees(found.walls)) else "", Style {})
    :outside => (reading_text(panel.temperature(room.faces.name)), Style {})
    :on_return => (air_on_return(panel, room).map(degrees) else "", Style {})
    :advice => {
      (text, style) = advice_for(panel, rounds, room)
      (" {text}", style)
    }
  }
}

// The room's projected air when the guests next come back.
fn air_on_return(panel: Panel, room: Room) -> F64? {
  routine = panel.facts.house.routine
  for index, point in (try panel.projection(room)).points {
    at = steps.start(steps.containing(panel.facts.now) + index)
    if routine.has_guests(at) and not routine.has_guests(at - steps.length) { return point.air }
  }

  none
}

fn advice_for(panel: Panel, rounds: [Round], room: Room) -> (Text, Style) {
  if panel.facts.silent_thermometer(room) is some(name) {
    return ("suspended: {name} silent", alarm)
  }

  is_warming = panel.facts.diary.is_open(room.name)
    and panel.temperature(room.name) is some(inside)
    and panel.temperature(room.faces.name) is some(outside)
    and outside > inside
  if room.do_not_disturb is some(hours)
      and panel.facts.house.routine.is_quiet(hours, panel.facts.now) {
    if is_warming { return warm_air_warning() }
    until = "{hours.until.hour.zero_pad(2)}:{hours.until.minute.zero_pad(2)}"
    return ("do not disturb until {until}", muted)
  }

  for round in rounds {
    change = round.changes.first_where(other => other.room == room) else continue
    (who, time) = (countdown.address(round, panel), countdown.time_of(round, panel))
    if change.opens { return ("{who}open {time}", open_style) }
    if not is_warming { return ("{who}shut {time}", shut_style) }

    return match panel.facts.worker_at(round.at) {
      :caretaker => ("shut {time}, warm air in", alarm)
      :porter => ("porter shut {time}, warm air", alarm)  // No more fits in 80 columns.
    }
  }

  if is_warming { warm_air_warning() } else { ("no change", muted) }
}

fn warm_air_warning() -> (Text, Style) { ("warm air is coming in", alarm) }

// Returns true once the form is done with.
fn ask_for_forecast(edit panel: Panel, edit form: Form) -> Bool {
  var is_done = false
  ui.dialog("forecast", "Forecast for the next 24 hours, in °C", () => {
    if field("low", "Night's low", edit form.low) { ui.focus("high") }
    if field("high", "Day's high", edit form.high) { is_done = form.submit(edit panel) }
    if ui.is_pressed(:escape) { is_done = true }
    ui.label(form.problem, style: alarm)
    ui.label("Enter accepts, Tab switches, Esc cancels", style: muted)
  })

  is_done
}

fn Form.submit(edit self, edit panel: Panel) -> Bool {
  forecast = Forecast.parse(@low, @high, panel.facts.now) catch e {
    @problem = e.message
    return false
  }

  panel.enter_forecast(forecast)
  true
}

// Returns true when Enter is pressed in it.
fn field(name: Str, title: Str, edit value: Text) -> Bool {
  var is_entered = false
  ui.row(() => {
    ui.label(title, width: :fixed(14))
    is_entered = ui.text_input(name, edit value)
  })

  is_entered
}

fn degrees(celsius: F64) -> Text { "{celsius.to_fixed(1)}°" }

fn reading_text(celsius: F64?) -> Text { celsius.map(degrees) else "silent" }
