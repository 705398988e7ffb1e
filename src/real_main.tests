// Drives the real main on a simulated machine, through its terminal, its files and its clock.
// main.tests has `with_house`, which sets up that machine.
import tasks
import extra/tui
import server/scenarios { HostProcess, becomes_true, start_command, write_file }
import ./fixtures { example_house, july }
import ./houses { HouseFile }

pub fn screen(process: HostProcess) -> Text {
  var pane = tui.Pane.new(80, 24, 0)
  _ = pane.push(process.terminal_output().bytes)
  pane.frame(0).text()
}

// Waits for these words, however they're spaced.
pub fn shows(process: HostProcess, words: Str) -> Bool {
  becomes_true(3s, () => screen(process).words().list().join(" ").contains(words))
}

// The line that says what the keys do.
pub fn last_line(process: HostProcess) -> Text { screen(process).lines()[23] }

// What's beside the countdown at this time, which has each round that's shown.
pub fn rounds_at(process: HostProcess, clock: Str) -> Text {
  expect shows(process, "Thu {clock}")
  _ = tasks.sleep(2s)
  lines = screen(process).lines()
  bottom = lines.find_where(line => line.starts_with("╰")) else panic("the box has no end")
  rows = lines[2..bottom].map(row => row.char_list()[30..79].map(char => "{char}"))
  rows.map(row => row.join("")).join(" ").words().list().join(" ")
}

// The rounds that are shown for before `end`, if it's now `clock`.
pub fn rounds_before(process: HostProcess, clock: Str, end: Str) -> Text {
  var kept = List<Text>(), is_next_day = false, last = Text(clock)
  for word in rounds_at(process, clock).words() {
    if word.size == 5 and word[2] == ':' {
      is_next_day = is_next_day or word < last
      last = word
      if (is_next_day, word) >= (end < clock, end) { break }
    }

    kept.push(word)
  }

  kept.join(" ")
}

// The tests take place on Thursday, July 1, unless they say otherwise.
pub table Day | label: Str | after_thursday: Duration {
  wednesday   | "Wed"      | -24h
  thursday    | "Thu"      | 0h
  friday      | "Fri"      | 24h
}

pub fn move_to(clock: Str, day: Day = :thursday) {
  scenarios.move_clock(july(1, clock) + day.after_thursday - Clock.now())
}

// Presses a key, and waits for the screen to show the result.
pub fn press(process: HostProcess, keys: Str, expected: Str) {
  process.type_text(keys)
  expect shows(process, expected)
}

// Moves to that time, and presses these keys once the screen has caught up.
pub fn press_at(process: HostProcess, clock: Str, keys: Str, expected: Str, day: Day = :thursday) {
  move_to(clock, day)
  expect shows(process, "{day.label} {clock}")
  press(process, keys, expected)
}

pub fn quit(process: HostProcess) {
  process.type_text("q")
  expect process.wait_for_exit(1s) == 0
}

// Enters a forecast, and waits for its dialog to close.
pub fn enter_forecast(process: HostProcess, low: Int = 16, high: Int = 33) {
  press(process, "f", "Night's low")
  process.type_text("{low}\r{high}\r")
  expect becomes_true(3s, () => not screen(process).contains("Night's low"))
}

pub fn write_house(described: HouseFile) { write_file("riad/house.json", described.json()) }

pub fn add_to_log(lines: Str) {
  write_file("riad/readings.log", (scenarios.read_file("riad/readings.log") else "").bytes + lines)
}

// Adds a line to the log for each reading, such as "Fig 27.4".
pub fn log_readings(readings: [Str]) {
  add_to_log(readings.map(reading => "{Clock.now()} {reading}\n").join(""))
}

// Moves to that time, when the rooms and both sides of the house read as given.
pub fn read_at(clock: Str, rooms: F64, outside: F64) {
  move_to(clock)
  lines = example_house().rooms.map(room => "{room.name} {rooms}")
    + ["street {outside}", "courtyard {outside}"]
  log_readings(lines.map(line => line[..]))
}

pub fn start_panel() -> HostProcess {
  process = start_command("riad", has_terminal: true)
  expect shows(process, "Jasmine")
  process
}

pub fn start_with_forecast() -> HostProcess {
  process = start_panel()
  press(process, "f16\r33\r", "forecast 16.0° to 33.0°")
  process
}

// Starts the panel in this house at that time, with the rooms at 27 degrees.
pub fn start_in(described: HouseFile, clock: Str, outside: F64) -> HostProcess {
  write_house(described)
  read_at(clock, 27.0, outside)
  start_with_forecast()
}

// The rooms with these keys, of which Salon's is the last, have been open since 23:00 on Wednesday.
// That was the last of so many rounds.
pub fn start_with_open_rooms(described: HouseFile, keys: Str, rounds_made: Int = 1) -> HostProcess {
  write_house(described)
  process = start_with_forecast()
  for made, earlier in ["15:00", "16:00"][..rounds_made - 1] {
    press_at(process, earlier, "1", "{made + 1} of 3 rounds made today", day: :wednesday)
  }

  press_at(process, "23:00", keys, "Salon OPEN", day: :wednesday)
  process
}

// Starts the panel on a cool evening with Fig silent, so that the other four rooms are due.
pub fn start_without_fig(clock: Str = "22:02") -> HostProcess {
  move_to(clock)
  log_readings(["street 22", "courtyard 22", "Jasmine 27", "Cedar 27", "Roof room 27", "Salon 27"])
  process = start_panel()
  press(process, "f16\r33\r", "now open Jasmine, Cedar, Roof room, Salon")
  process
}

// Writes a diary in which he opened every room on the evening before July 1.
pub fn leave_every_room_open() {
  entries = example_house().rooms.map(
    room => `{"at":"2027-06-30T22:00:00Z","is_open":true,"ends_round":true,"room":"`
      + room.name
      + `"}`
  )
  write_file(
    "riad/diary.json",
    `{"since":"2027-06-30T22:00:00Z","forecast":null,"entries":[` + entries.join(",") + "]}",
  )
}
