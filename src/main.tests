// These tests run the real main on a simulated machine.
import tasks
import extra/tui
import server/scenarios { HostProcess, becomes_true, run_command, start_command, write_file }
import ./fixtures { example_house, july, past_readings, smooth_day }
import ./houses { HouseFile, example, example_json, late_sleeper, late_sleeper_with_porter }

fn with_house(scene: fn()) { with_house_in("UTC", scene) }

fn with_house_in(time_zone: Str, scene: fn()) {
  scenarios.run(
    main,
    autostart: false,
    settings: ["TZ={time_zone}"],
    files: [("riad/house.json", example_json)],
    scene,
  )
}

fn write_house(described: HouseFile) { write_file("riad/house.json", described.json()) }

fn screen(process: HostProcess) -> Text {
  var pane = tui.Pane.new(80, 24, 0)
  _ = pane.push(process.terminal_output().bytes)
  pane.frame(0).text()
}

// Waits for these words, however they're spaced.
fn shows(process: HostProcess, words: Str) -> Bool {
  becomes_true(3s, () => screen(process).words().list().join(" ").contains(words))
}

fn start_panel() -> HostProcess {
  process = start_command("riad", has_terminal: true)
  expect shows(process, "Jasmine")
  process
}

test "q quits, and Ctrl-C isn't a success" with scenarios {
  (key, code) = each(("q", 0), ("\x03", 130))
  with_house(() => {
    process = start_panel()
    process.type_text(key)
    expect process.wait_for_exit(1s) == code
  })
}

test "it says why it can't start" with scenarios {
  with_house(() => {
    write_file("bad/house.json", "[]")
    for (folder, reason) in [
      ("riad", "can't use the terminal"),
      ("nowhere", "no such file"),
      ("bad", "can't read house.json"),
    ] {
      ended = run_command(folder)
      expect ended.exit_code == 1 and ended.stderr.contains(reason)
    }
  })
}

// Presses a key, and waits for the screen to show the result.
fn press(process: HostProcess, keys: Str, expected: Str) {
  process.type_text(keys)
  expect shows(process, expected)
}

test "a room that's shown as open is still open after a power cut" with scenarios {
  with_house(() => {
    press(start_panel(), "3", "Fig OPEN")
    scenarios.power_loss()
    expect shows(start_panel(), "Fig OPEN")
  })
}

test "a second panel is kept out of the folder" with scenarios {
  with_house(() => {
    first = start_panel()
    second = run_command("riad")
    expect second.exit_code == 1 and second.stderr.contains("another panel")
    press(first, "3", "Fig OPEN")
  })
}

test "a full disk is reported, and the change is saved once there's room" with scenarios {
  with_house(() => {
    process = start_panel()
    scenarios.set_disk_fault(:full)
    press(process, "3", "Not saved")
    scenarios.set_disk_fault(:ok)
    expect becomes_true(3s, () => not screen(process).contains("Not saved"))
    scenarios.power_loss()
    expect shows(start_panel(), "Fig OPEN")
  })
}

test "quitting with a change that can't be saved isn't a success" with scenarios {
  with_house(() => {
    process = start_panel()
    scenarios.set_disk_fault(:full)
    process.type_text("3q")
    expect process.wait_for_exit(1s) == 1
  })
}

test "a damaged diary is refused and left alone" with scenarios {
  with_house(() => {
    write_file("riad/diary.json", "[1,")
    ended = run_command("riad")
    expect ended.exit_code == 1 and ended.stderr.contains("can't read diary.json")
    expect scenarios.read_file("riad/diary.json") == "[1,"
  })
}

// Adds a line to the log for each reading, such as "Fig 27.4".
fn log_readings(readings: [Str]) {
  lines = readings.map(reading => "{Clock.now()} {reading}\n").join("")
  write_file(
    "riad/readings.log",
    ((scenarios.read_file("riad/readings.log") else "").bytes) + lines,
  )
}

test "the panel follows the log, and reports a bad line without stopping at it" with scenarios {
  with_house(() => {
    process = start_panel()
    expect shows(process, "No readings")
    log_readings(["Cedar 85", "Fig 27.4"])
    expect shows(process, "Fig shut 27.4°")
    expect shows(process, "line 1 of readings.log, which has an impossible temperature")
    scenarios.move_clock(16m)
    expect shows(process, "Fig shut silent")
  })
}

test "readings that a slow clock refused are taken once it's set right" with scenarios {
  with_house(() => {
    log_readings(["Fig 27.4"])
    scenarios.move_clock(-24h)
    process = start_panel()
    expect shows(process, "dated in the future")
    scenarios.move_clock(24h)
    expect shows(process, "Fig shut 27.4°")
  })
}

test "it needs either a folder or --demo" with scenarios {
  arguments = each("", "riad --demo")
  with_house(() => { expect run_command(arguments).exit_code == 2 })
}

test "the demo skips ahead to a round, which can then be made" with scenarios {
  set_time_limit(120s)
  with_house(() => {
    process = start_command("--demo", has_terminal: true)
    press(process, " ", "now open")
    press(process, "1", "Jasmine OPEN")
  })
}

test "the forecast and the count of rounds outlast a power cut" with scenarios {
  with_house(() => {
    press(start_panel(), "f17\r35\r3", "Fig OPEN")
    scenarios.power_loss()
    process = start_panel()
    expect shows(process, "forecast 17.0° to 35.0°") and shows(process, "1 of 3 rounds")
  })
}

// Starts the panel on a cool evening with Fig silent, so that the other four rooms are due.
fn start_without_fig(clock: Str = "22:02") -> HostProcess {
  move_to(clock)
  log_readings(["street 22", "courtyard 22", "Jasmine 27", "Cedar 27", "Roof room 27", "Salon 27"])
  process = start_panel()
  press(process, "f16\r33\r", "now open Jasmine, Cedar, Roof room, Salon")
  process
}

test "a round that he has finished is still finished after a restart" with scenarios {
  loses_power = each(false, true)
  with_house(() => {
    process = start_without_fig()
    press(process, "1245", "Salon OPEN")
    log_readings(["Fig 27"])
    expect shows(process, "22:30 open Fig")
    if loses_power {
      scenarios.power_loss()
    } else {
      process.type_text("q")
      expect process.wait_for_exit(1s) == 0
    }

    expect shows(start_panel(), "22:30 open Fig")
  })
}

test "a round that he's in the middle of goes on after a power cut" with scenarios {
  with_house(() => {
    press(start_without_fig(), "12", "Cedar OPEN")
    scenarios.power_loss()
    expect shows(start_panel(), "now open Roof room, Salon")
  })
}

test "whatever fails during a save, no key that was shown as saved is lost" with scenarios {
  with_house(() => {
    process = start_panel()
    press(process, "3", "Fig OPEN")
    was_confirmed = simulate(() => {
      process.type_text("2")
      is_saved = shows(process, "Cedar OPEN") and not screen(process).contains("Not saved")
      process.signal(:kill)
      is_saved
    })

    scenarios.power_loss()
    restarted = start_panel()
    expect shows(restarted, "Fig OPEN")
    if was_confirmed { expect shows(restarted, "Cedar OPEN") }
  })
}

test "his sleeping hours go by the computer's time zone" with scenarios {
  with_house_in("EET-2", () => {
    move_to("22:02")
    log_readings(["courtyard 22", "Fig 27"])
    process = start_panel()
    press(process, "f16\r33\r", "06:30 open Fig")
    expect shows(process, "Fri 00:02")
  })
}

test "a logger that's hours ahead doesn't pass off old air as the present" with scenarios {
  with_house(() => {
    move_to("07:00")
    write_file(
      "riad/readings.log",
      """
        2027-07-01T07:00:00Z courtyard 20
        2027-07-01T07:00:00Z Fig 27
        2027-07-01T10:00:00Z courtyard 32
        2027-07-01T10:00:00Z Fig 27

        """,
    )
    process = start_panel()
    press(process, "f16\r33\r", "forecast 16.0° to 33.0°")
    expect shows(process, "dated in the future") and not shows(process, "open now")
    log_readings(["courtyard 21", "Fig 27"])
    expect shows(process, "Fig shut 27.0° 27.0° 21.0°")
  })
}

// The tests take place on Thursday, July 1, unless they say otherwise.
table Day   | label: Str | after_thursday: Duration {
  wednesday | "Wed"      | -24h
  thursday  | "Thu"      | 0h
  friday    | "Fri"      | 24h
}

fn move_to(clock: Str, day: Day = :thursday) {
  scenarios.move_clock(july(1, clock) + day.after_thursday - Clock.now())
}

// Moves to that time, when the rooms and both sides of the house read as given.
fn read_at(clock: Str, rooms: F64, outside: F64) {
  move_to(clock)
  lines = example_house().rooms.map(room => "{room.name} {rooms}")
    + ["street {outside}", "courtyard {outside}"]
  log_readings(lines.map(line => line[..]))
}

fn start_with_forecast() -> HostProcess {
  process = start_panel()
  press(process, "f16\r33\r", "forecast 16.0° to 33.0°")
  process
}

// Writes a diary in which he opened every room on the evening before July 1.
fn leave_every_room_open() {
  entries = example_house().rooms.map(
    room => `{"at":"2027-06-30T22:00:00Z","is_open":true,"ends_round":true,"room":"`
      + room.name
      + `"}`
  )
  write_file(
    "riad/diary.json",
    `{"since":"2027-06-30T22:00:00Z","forecast":null,"entries":[` + entries.join(",") + "]}",
  )
}

// What's beside the countdown at this time, which has each round that's shown.
fn rounds_at(process: HostProcess, clock: Str) -> Text {
  expect shows(process, "Thu {clock}")
  _ = tasks.sleep(2s)
  lines = screen(process).lines()
  bottom = lines.find_where(line => line.starts_with("╰")) else panic("the box has no end")
  rows = lines[2..bottom].map(row => row.char_list()[30..79].map(char => "{char}"))
  rows.map(row => row.join("")).join(" ").words().list().join(" ")
}

test "an opening stays due though a later time comes to look better" with scenarios {
  with_house(() => {
    read_at("22:02", 27.0, 26.0)
    process = start_with_forecast()
    expect shows(process, "now open every room")
    for clock in ["22:03", "22:15"] {
      read_at(clock, 27.0, 26.6)
      expect rounds_at(process, clock).starts_with("now open every room")
    }
  })
}

test "warm air takes an opening out of a due round at once" with scenarios {
  with_house(() => {
    read_at("22:02", 27.0, 26.0)
    process = start_with_forecast()
    expect shows(process, "now open every room")
    log_readings(["street 27.3", "courtyard 27.3"])
    expect not rounds_at(process, "22:02").contains("now")
  })
}

test "a shutting stays due though the air outside cools again" with scenarios {
  with_house(() => {
    leave_every_room_open()
    read_at("09:32", 24.0, 23.9)
    process = start_with_forecast()
    expect shows(process, "now shut every room")
    read_at("09:33", 24.0, 23.0)
    expect rounds_at(process, "09:33").starts_with("now shut every room")
    press(process, "1", "now shut Cedar, Fig, Roof room, Salon")
  })
}

test "the evening's last round stays due until bedtime" with scenarios {
  with_house(() => {
    read_at("23:13", 27.0, 22.0)
    process = start_with_forecast()
    expect shows(process, "now open every room")
    for clock in ["23:21", "23:29"] {
      read_at(clock, 27.0, 22.0)
      expect rounds_at(process, clock).starts_with("now open every room")
    }

    read_at("23:30", 27.0, 22.0)
    expect rounds_at(process, "23:30").starts_with("06:30 open")
  })
}

// A line that's dated ahead silences its thermometer at once.
fn silence_both_sides(process: HostProcess) {
  log = scenarios.read_file("riad/readings.log") else ""
  later = Clock.now() + 3h
  write_file("riad/readings.log", "{log}{later} street 20\n{later} courtyard 20\n")
  expect becomes_true(3s, () => screen(process).count("suspended") == 5)
}

test "a moment's silence doesn't end the day's last round" with scenarios {
  with_house(() => {
    write_house(example().with_limit(1))
    leave_every_room_open()
    read_at("11:06", 27.0, 29.0)
    process = start_with_forecast()
    press(process, "1", "now shut Cedar, Fig, Roof room, Salon")
    silence_both_sides(process)
    read_at("11:08", 27.0, 29.0)
    expect rounds_at(process, "11:08").starts_with("now shut Cedar, Fig, Roof room, Salon")
    expect shows(process, "1 of 1 rounds made today")
    press(process, "2345", "Salon shut")
    expect shows(process, "1 of 1 rounds made today")
  })
}

// He opens Jasmine on the day's only round, and then both sides fall silent.
fn start_and_fall_silent() -> HostProcess {
  write_house(example().with_limit(1))
  read_at("22:06", 27.0, 22.0)
  process = start_with_forecast()
  press(process, "1", "Jasmine OPEN")
  silence_both_sides(process)
  process
}

test "a round goes on if the thermometers speak again in its twenty minutes" with scenarios {
  with_house(() => {
    process = start_and_fall_silent()
    read_at("22:10", 27.0, 22.0)
    expect rounds_at(process, "22:10").starts_with("now open Cedar, Fig, Roof room, Salon")
  })
}

test "a round is over if they first speak again after that" with scenarios {
  with_house(() => {
    process = start_and_fall_silent()
    read_at("22:27", 27.0, 22.0)
    (first_time, _) = rounds_at(process, "22:27").cut(' ')
    expect "06:30" <= first_time < "22:27"
  })
}

test "a power cut or a new forecast in the silence doesn't end the round" with scenarios {
  loses_power = each(false, true)
  with_house(() => {
    var process = start_and_fall_silent()
    if loses_power {
      scenarios.power_loss()
      process = start_panel()
    } else {
      press(process, "f17\r34\r", "forecast 17.0° to 34.0°")
    }

    move_to("22:08")
    expect not rounds_at(process, "22:08").contains("now")
    read_at("22:10", 27.0, 22.0)
    expect rounds_at(process, "22:10").starts_with("now open Cedar, Fig, Roof room, Salon")
  })
}

test "a room that was silent all along doesn't keep a round unfinished" with scenarios {
  loses_power = each(false, true)
  with_house(() => {
    move_to("21:06")
    log_readings(["Fig 27"])
    var process = start_without_fig("22:06")
    press(process, "12", "Cedar OPEN")
    if loses_power {
      scenarios.power_loss()
      process = start_panel()
    }

    press(process, "45", "Salon OPEN")
    for clock in ["22:08", "22:25"] {
      read_at(clock, 27.0, 22.0)
      expect rounds_at(process, clock).starts_with("22:30 open Fig")
    }
  })
}

test "it won't start with a porter who doesn't fit the house, and says why" with scenarios {
  (described, reason) = each(
    (
      example().with_porter(from: "22:00"),
      "porter's on_duty hours must all be within the caretaker's sleep",
    ),
    (
      example().with_porter(rooms: ["Cedar", "Roof room", "Attic"]),
      "porter's room Attic isn't one of the house's",
    ),
    (
      example().with_porter().with_key("Fig", "p"),
      `"Fig" can't have the key p, which marks the porter`,
    ),
  )

  with_house(() => {
    write_house(described)
    ended = run_command("riad")
    expect ended.exit_code == 1 and ended.stderr.contains(reason)
  })
}

test "with no porter, a room's key may be p" with scenarios {
  with_house(() => {
    write_house(example().with_key("Fig", "p"))
    process = start_panel()
    press(process, "p", "Fig OPEN")
    press(process, "p", "Fig shut")
    expect not screen(process).contains("porter")
  })
}

// Moves to that time, and presses these keys once the screen has caught up.
fn press_at(process: HostProcess, clock: Str, keys: Str, expected: Str, day: Day = :thursday) {
  move_to(clock, day)
  expect shows(process, "{day.label} {clock}")
  press(process, keys, expected)
}

test "a round stays its own man's, and its own night's, when the hours are edited" with scenarios {
  (from, until, porters_count) =
    each(("02:00", "06:30", 1), ("23:30", "06:00", 1), ("23:30", "00:45", 0))
  with_house(() => {
    write_house(example().with_porter("01:00", "06:30"))
    process = start_panel()
    press_at(process, "00:30", "1", "1 of 3 rounds made today")
    press_at(process, "01:00", "2", "porter: 1 of 2 tonight")
    scenarios.power_loss()
    write_house(example().with_porter(from, until))
    restarted = start_panel()
    expect shows(restarted, "1 of 3 rounds made today")
    expect shows(restarted, "porter: {porters_count} of 2 tonight")
  })
}

test "the rounds in a diary from before there were porters are the caretaker's" with scenarios {
  with_house(() => {
    write_house(example().with_porter())
    write_file(
      "riad/diary.json",
      """
        \{"since":"2027-07-01T00:00:00.000Z",
        "entries":[\{"at":"2027-07-01T01:00:00.000Z","room":"Fig","is_open":true,"ends_round":false}],
        "due_round":\{"from":"2027-07-01T01:00:00.000Z","requests":[]}}
        """,
    )
    move_to("01:02")
    process = start_panel()
    expect shows(process, "1 of 3 rounds made today") and shows(process, "porter: 0 of 2 tonight")
  })
}

// Starts the panel in this house at that time, with the rooms at 27 degrees.
fn start_in(described: HouseFile, clock: Str, outside: F64) -> HostProcess {
  write_house(described)
  read_at(clock, 27.0, outside)
  start_with_forecast()
}

// The rounds that are shown for before `end`, if it's now `clock`.
fn rounds_before(process: HostProcess, clock: Str, end: Str) -> Text {
  var kept = List<Text>(), is_next_day = false, last = Text(clock)
  for word in rounds_at(process, clock).words() {
    if word.size == 5 and word[2] == ':' {
      is_next_day = is_next_day or word < last
      last = word
      if (is_next_day, word) >= (end < clock, end) { break }
    }

    kept.push(word)
  }

  kept.join(" ")
}

const porter_opens = "now porter: open Cedar, Roof room, Salon"

test "the porter is sent to his own rooms, and the round is his after a power cut" with scenarios {
  with_house(() => {
    process = start_in(example().with_porter(), "01:02", 20.0)
    expect rounds_before(process, "01:02", "06:30") == porter_opens
    expect screen(process).count("porter: open now") == 3
    press(process, "245", "Salon OPEN")
    expect shows(process, "porter: 1 of 2 tonight") and shows(process, "0 of 3 rounds made today")
    scenarios.power_loss()
    restarted = start_panel()
    expect shows(restarted, "porter: 1 of 2 tonight")
      and shows(restarted, "0 of 3 rounds made today")
  })
}

test "with no porter, the same night has no round" with scenarios {
  with_house(() => {
    expect rounds_before(start_in(example(), "01:02", 20.0), "01:02", "06:30") == ""
  })
}

test "warm air takes an opening out of the porter's round" with scenarios {
  with_house(() => {
    process = start_in(example().with_porter(), "01:02", 20.0)
    expect shows(process, porter_opens)
    log_readings(["street 28"])
    _ = tasks.sleep(2s)
    expect screen(process).lines().filter(line => line.contains("open now")).map(line => line[..9])
      == [" 5  Salon"]
  })
}

test "a silent room is left out of the porter's round" with scenarios {
  with_house(() => {
    write_house(example().with_porter())
    read_at("00:02", 27.0, 20.0)
    move_to("01:02")
    log_readings(["street 20", "courtyard 20", "Jasmine 27", "Fig 27", "Roof room 27", "Salon 27"])
    process = start_with_forecast()
    expect shows(process, "suspended: Cedar silent")
    expect shows(process, "now porter: open Roof room, Salon")
  })
}

test "the porter is called though the caretaker has made all of his rounds" with scenarios {
  with_house(() => {
    write_house(example().with_porter())
    process = start_with_forecast()
    for made, (clock, keys) in [("10:00", "1"), ("15:00", "13"), ("20:00", "3")] {
      press_at(process, clock, keys, "{made + 1} of 3 rounds made today", day: :wednesday)
    }

    read_at("01:02", 27.0, 20.0)
    expect shows(process, porter_opens) and shows(process, "3 of 3 rounds made today")
  })
}

test "the porter's unasked trips use up his limit, and not the caretaker's" with scenarios {
  with_house(() => {
    write_house(example().with_porter())
    process = start_with_forecast()
    press_at(process, "23:40", "5", "Salon OPEN", day: :wednesday)
    press_at(process, "00:20", "5", "Salon shut")
    read_at("01:02", 27.0, 20.0)
    expect rounds_before(process, "01:02", "06:30") == ""
    expect shows(process, "porter: 2 of 2 tonight") and shows(process, "0 of 3 rounds made today")
  })
}

test "the caretaker opens only the rooms that the porter can shut for him" with scenarios {
  with_house(() => {
    rounds = rounds_before(start_in(late_sleeper_with_porter(), "00:42", 21.0), "00:42", "14:00")
    expect rounds.starts_with("now open Cedar, Roof room, Salon ")
    expect rounds[38..] == " porter: shut Cedar, Roof room, Salon"
  })
}

test "with no porter to shut them, he opens none" with scenarios {
  with_house(() => {
    expect rounds_before(start_in(late_sleeper(), "00:42", 21.0), "00:42", "14:00") == ""
  })
}

test "what's left of the caretaker's last round waits out its time, and goes to the porter"
    with scenarios {
  with_house(() => {
    write_house(example().with_porter())
    read_at("23:13", 27.0, 22.0)
    process = start_with_forecast()
    expect shows(process, "now open every room")
    read_at("23:25", 27.0, 22.0)
    press_at(process, "23:25", "1", "Jasmine OPEN")
    read_at("23:30", 27.0, 22.0)
    expect rounds_before(process, "23:30", "23:45") == ""
    press_at(process, "23:32", "3", "Fig OPEN")
    expect shows(process, "1 of 3 rounds made today") and shows(process, "porter: 0 of 2 tonight")
    for clock in ["23:33", "23:44"] {
      read_at(clock, 27.0, 22.0)
      expect rounds_before(process, clock, "23:45") == ""
    }

    read_at("23:51", 27.0, 22.0)
    expect shows(process, porter_opens)
    press(process, "245", "porter: 1 of 2 tonight")
  })
}

test "if the porter is marked as away, the caretaker shuts what was left for him" with scenarios {
  with_house(() => {
    process = start_with_open_rooms(late_sleeper_with_porter(), "245")
    read_at("00:02", 26.0, 21.0)
    expect rounds_before(process, "00:02", "14:00").contains("porter: shut Cedar, Roof room, Salon")
    press(process, "p", "porter away tonight")
    expect not rounds_before(process, "00:02", "14:00").contains("porter")
    expect rounds_before(process, "00:02", "01:00").ends_with("00:40 shut every room")
    expect shows(process, "1 of 3 rounds made today")
  })
}

// The porter was marked as away before a power cut, and the caretaker has since got up for Cedar.
fn start_on_a_night_off() -> HostProcess {
  write_house(example().with_porter())
  press_at(start_with_forecast(), "15:00", "p", "porter away tonight", day: :wednesday)
  scenarios.move_clock(1h)
  scenarios.power_loss()
  read_at("01:02", 27.0, 20.0)
  process = start_panel()
  expect rounds_before(process, "01:02", "06:30") == "" and shows(process, "porter away tonight")
  press_at(process, "01:05", "2", "1 of 3 rounds made today")
  process
}

test "bringing the porter back doesn't give him the rounds made while he was away" with scenarios {
  with_house(() => {
    process = start_on_a_night_off()
    read_at("01:30", 27.0, 20.0)
    press_at(process, "01:30", "p", "porter: 0 of 2 tonight")
    expect shows(process, "1 of 3 rounds made today")
    expect shows(process, "now porter: open Roof room, Salon")
  })
}

test "a night off lapses when that duty ends" with scenarios {
  with_house(() => {
    process = start_on_a_night_off()
    move_to("06:29")
    expect shows(process, "Thu 06:29") and shows(process, "porter away tonight")
    move_to("06:30")
    expect shows(process, "porter: 0 of 2 tonight")
    read_at("23:32", 27.0, 20.0)
    expect shows(process, "now porter: open Roof room, Salon")
  })
}

test "a night off stays that night's when the hours are edited" with scenarios {
  with_house(() => {
    write_house(example().with_porter(until: "05:00"))
    press_at(start_panel(), "06:00", "p", "porter away tonight")
    scenarios.power_loss()
    write_house(example().with_porter(until: "06:30"))
    move_to("23:40")
    expect shows(start_panel(), "porter away tonight")
  })
}

test "it won't start on bad do-not-disturb hours, and names the field" with scenarios {
  until = each("21:00", "25:00", "08:00:30", "")
  with_house(() => {
    write_house(example().with_guest("21:00", until))
    ended = run_command("riad")
    expect ended.exit_code == 1 and ended.stderr.contains("rooms[1].do_not_disturb")
  })
}

// The last column of Cedar's row.
fn cedars_advice(process: HostProcess) -> Text {
  lines = screen(process).lines()
  row = lines.first_where(line => line.starts_with(" 2  Cedar")) else panic("Cedar has no row")
  row.char_list()[51..].map(char => "{char}").join("").trim()
}

// Whether a round that's shown for before 08:00 has Cedar in it.
fn disturbs_cedar(process: HostProcess, clock: Str) -> Bool {
  rounds = rounds_before(process, clock, "08:00")
  rounds.contains("Cedar") or rounds.contains("every room")
}

test "a guest's room is left out of the evening's round, though its key works" with scenarios {
  with_house(() => {
    process = start_in(example().with_guest(), "22:02", 22.0)
    expect shows(process, "now open Jasmine, Fig, Roof room, Salon")
    expect cedars_advice(process) == "do not disturb until 08:00"
    expect not disturbs_cedar(process, "22:02")
    press(process, "2", "Cedar OPEN")
    expect shows(process, "1 of 3 rounds made today")
    expect shows(process, "now open Jasmine, Fig, Roof room, Salon")
  })
}

test "without those hours, the same round has every room" with scenarios {
  with_house(() => {
    expect shows(start_in(example(), "22:02", 22.0), "now open every room")
  })
}

test "a guest's room is opened before its hours, and stands open through them" with scenarios {
  with_house(() => {
    process = start_in(example().with_guest(), "20:02", 20.0)
    expect shows(process, "now open every room") and cedars_advice(process) == "open now"
    expect rounds_before(process, "20:02", "08:00") == "now open every room"
    press(process, "12345", "Salon OPEN")
    expect not disturbs_cedar(process, "20:02")
  })
}

test "the porter leaves a guest's room alone too" with scenarios {
  with_house(() => {
    process = start_in(example().with_porter().with_guest(), "01:02", 20.0)
    expect shows(process, "now porter: open Roof room, Salon")
    expect cedars_advice(process) == "do not disturb until 08:00"
    expect not disturbs_cedar(process, "01:02")
  })
}

test "a silent room says so in its do-not-disturb hours" with scenarios {
  with_house(() => {
    write_house(example().with_guest())
    read_at("21:02", 27.0, 22.0)
    move_to("22:02")
    log_readings(["street 22", "courtyard 22", "Jasmine 27", "Fig 27", "Roof room 27", "Salon 27"])
    expect cedars_advice(start_with_forecast()) == "suspended: Cedar silent"
  })
}

// Cedar's key opened it at 21:10, and by that time the street is the warmer.
fn start_with_cedar_warming(clock: Str, day: Day) -> HostProcess {
  write_house(example().with_guest())
  process = start_with_forecast()
  press_at(process, "21:10", "2", "Cedar OPEN")
  move_to(clock, day)
  log_readings(["street 29", "courtyard 22"])
  log_readings(["Jasmine 27", "Cedar 27", "Fig 27", "Roof room 27", "Salon 27"])
  process
}

test "warm air is pointed out in those hours, but nobody is sent to shut it out" with scenarios {
  with_house(() => {
    process = start_with_cedar_warming("22:02", :thursday)
    expect not disturbs_cedar(process, "22:02")
    expect cedars_advice(process) == "warm air is coming in"
  })
}

test "once those hours are over, it's to be shut at once" with scenarios {
  with_house(() => {
    process = start_with_cedar_warming("08:02", :friday)
    expect shows(process, "shut now") and cedars_advice(process) == "shut now, warm air in"
  })
}

const shut_his_rooms = "now shut Cedar, Roof room, Salon"

// The rooms with these keys, of which Salon's is the last, have been open since 23:00 on Wednesday.
// That was the last of so many rounds.
fn start_with_open_rooms(described: HouseFile, keys: Str, rounds_made: Int = 1) -> HostProcess {
  write_house(described)
  process = start_with_forecast()
  for made, earlier in ["15:00", "16:00"][..rounds_made - 1] {
    press_at(process, earlier, "1", "{made + 1} of 3 rounds made today", day: :wednesday)
  }

  press_at(process, "23:00", keys, "Salon OPEN", day: :wednesday)
  process
}

// Moves to that time, when the plan should be for the porter to shut his rooms.
fn expect_left_for_porter(process: HostProcess, clock: Str) {
  read_at(clock, 26.0, 21.0)
  expect rounds_before(process, clock, "14:00").ends_with("porter: shut Cedar, Roof room, Salon")
}

test "in his last twenty minutes, p calls the caretaker to shut the porter's rooms" with scenarios {
  loses_power = each(false, true)
  with_house(() => {
    var process = start_with_open_rooms(late_sleeper_with_porter(), "245")
    expect_left_for_porter(process, "00:52")
    press(process, "p", "porter away tonight")
    if loses_power {
      scenarios.power_loss()
      process = start_panel()
    }

    expect rounds_before(process, "00:52", "14:00") == shut_his_rooms
    press(process, "245", "Salon shut")
    expect shows(process, "2 of 3 rounds made today")
  })
}

test "p doesn't call him past his limit, or out of bed" with scenarios {
  (clock, rounds_made) = each(("00:52", 3), ("01:02", 1))
  with_house(() => {
    process = start_with_open_rooms(late_sleeper_with_porter(), "245", rounds_made)
    expect_left_for_porter(process, clock)
    press(process, "p", "porter away tonight")
    expect rounds_before(process, clock, "14:00") == ""
  })
}

test "p resumes a round that he has finished, which costs no new one" with scenarios {
  loses_power = each(false, true)
  with_house(() => {
    var process = start_in(late_sleeper_with_porter(), "00:42", 21.0)
    press(process, "245", "Salon OPEN")
    expect not rounds_at(process, "00:42").contains("now")
    read_at("00:45", 27.0, 21.0)
    press_at(process, "00:45", "p", "porter away tonight")
    if loses_power {
      scenarios.power_loss()
      process = start_panel()
    }

    expect rounds_before(process, "00:45", "14:00") == shut_his_rooms
    press(process, "245", "Salon shut")
    expect shows(process, "1 of 3 rounds made today")
    expect rounds_before(process, "00:45", "14:00") == ""
  })
}

// Starts the panel for the first time at 22:32, on so many days of readings.
fn start_after_days(
  described: HouseFile,
  days: Size,
  outside: fn(F64) -> (F64, F64),
) -> HostProcess {
  write_house(described)
  move_to("22:32")
  lines = past_readings(Clock.now(), days, outside)
    .map(((name, reading)) => "{reading.at} {name} {reading.celsius}\n")
  write_file("riad/readings.log", lines.join(""))
  start_with_forecast()
}

test "wet days don't move the night's low to midday" with scenarios {
  days = each(0, 2)
  with_house(() => {
    process = start_after_days(example(), days, hour => {
      if 10.0 <= hour < 18.0 { (19.0, 19.0) } else { (23.0, 23.0) }
    })

    expect rounds_before(process, "22:32", "14:00") == "now open every room 10:00 shut every room"
  })
}

test "dull days don't leave the courtyard's rooms open through a hot one" with scenarios {
  days = each(0, 2)
  with_house(() => {
    process = start_after_days(late_sleeper(), days, hour => {
      street = smooth_day(hour, 21.5, 24.5, low_hour: 3.0)
      (street, street - 2.0)
    })

    expect rounds_before(process, "22:32", "14:00") == "now open every room 00:40 shut every room"
  })
}

test "nor does sun on the street's thermometer" with scenarios {
  set_time_limit(120s)
  days = each(0, 14)
  with_house(() => {
    process = start_after_days(late_sleeper(), days, hour => {
      sun = if 15.0 <= hour < 16.0 { 12.0 } else { 0.0 }
      (smooth_day(hour, 16.0, 33.0) + sun, smooth_day(hour, 16.0, 31.0))
    })

    expect rounds_before(process, "22:32", "14:00") == "now open every room 00:40 shut every room"
  })
}

// Enters a forecast, and waits for its dialog to close.
fn enter_forecast(process: HostProcess, low: Int = 16, high: Int = 33) {
  press(process, "f", "Night's low")
  process.type_text("{low}\r{high}\r")
  expect becomes_true(3s, () => not screen(process).contains("Night's low"))
}

test "a forecast just before bedtime keeps a shutting due, if it's needed" with scenarios {
  (clock, low, high, rounds) = each(
    ("00:52", 16, 33, "now shut every room"),
    ("00:52", 15, 20, "No round is planned for the next 24 hours."),
    ("01:02", 16, 33, ""),
  )

  with_house(() => {
    process = start_with_open_rooms(late_sleeper(), "12345")
    read_at("00:41", 26.0, 21.0)
    expect rounds_before(process, "00:41", "14:00") == "now shut every room"
    read_at(clock, 26.0, 21.0)
    expect shows(process, "Thu {clock}")
    enter_forecast(process, low, high)
    expect rounds_before(process, clock, "14:00") == rounds
  })
}

test "a panel that comes on just before bedtime calls him, if his limit allows" with scenarios {
  (rounds_made, rounds) = each((1, "now shut every room"), (3, ""))
  with_house(() => {
    _ = start_with_open_rooms(late_sleeper(), "12345", rounds_made)
    _ = tasks.sleep(1s)
    scenarios.power_loss()
    read_at("00:52", 26.0, 21.0)
    expect rounds_before(start_panel(), "00:52", "14:00") == rounds
  })
}

test "a shutting that has shown for twenty minutes stays due until bedtime" with scenarios {
  with_house(() => {
    process = start_with_open_rooms(late_sleeper(), "12345")
    for clock in ["00:31", "00:45", "00:52", "00:59"] {
      read_at(clock, 26.0, 27.0)
      expect rounds_before(process, clock, "14:00") == "now shut every room"
    }
  })
}

test "a forecast doesn't lose p's call" with scenarios {
  with_house(() => {
    process = start_with_open_rooms(late_sleeper_with_porter(), "245")
    expect_left_for_porter(process, "00:52")
    press(process, "p", "porter away tonight")
    enter_forecast(process)
    expect rounds_before(process, "00:52", "14:00") == shut_his_rooms
  })
}

test "rooms that were silent when p was pressed are due once they speak" with scenarios {
  with_house(() => {
    process = start_with_open_rooms(late_sleeper_with_porter(), "245")
    move_to("00:52")
    log_readings(["street 21", "courtyard 21", "Jasmine 26", "Fig 26"])
    press_at(process, "00:52", "p", "porter away tonight")
    expect rounds_before(process, "00:52", "14:00") == ""
    read_at("00:55", 26.0, 21.0)
    expect rounds_before(process, "00:55", "14:00") == shut_his_rooms
  })
}

test "a guest's room is in no round just before its hours, nor left open through them"
    with scenarios {
  with_house(() => {
    process = start_in(example().with_guest("21:00", "12:00"), "20:02", 20.0)
    expect rounds_before(process, "20:02", "12:00")
      == "now open every room 20:40 shut Cedar 09:50 shut Jasmine, Fig, Roof room, Salon"
  })
}

test "a guest's room isn't opened in the last minutes before its hours" with scenarios {
  with_house(() => {
    process = start_in(example().with_guest(), "20:52", 20.0)
    expect shows(process, "now open Jasmine, Fig, Roof room, Salon")
    expect not disturbs_cedar(process, "20:52")

    // Nor does it join the round once he has begun.
    press_at(process, "20:53", "1", "Jasmine OPEN")
    expect not disturbs_cedar(process, "20:53")
  })
}

test "it's still shut in those minutes, if no later round could keep warm air out" with scenarios {
  with_house(() => {
    write_house(example().with_guest())
    process = start_with_forecast()
    press_at(process, "19:00", "2", "Cedar OPEN")
    move_to("20:52")
    log_readings(["street 29", "courtyard 20"])
    log_readings(["Jasmine 27", "Cedar 27", "Fig 27", "Roof room 27", "Salon 27"])
    expect shows(process, "shut now") and cedars_advice(process) == "shut now, warm air in"
  })
}

test "no opening is set under forty minutes before its shutting" with scenarios {
  clock = each("00:12", "00:32")
  with_house(() => {
    expect rounds_before(start_in(late_sleeper(), clock, 21.0), clock, "14:00") == ""
  })
}

test "an opening goes once under twenty minutes remain before its last shutting" with scenarios {
  with_house(() => {
    process = start_in(late_sleeper(), "00:02", 21.0)
    for clock in ["00:02", "00:19"] {
      read_at(clock, 27.0, 21.0)
      expect rounds_before(process, clock, "14:00") == "now open every room 00:40 shut every room"
    }

    read_at("00:21", 27.0, 21.0)
    expect rounds_before(process, "00:21", "14:00") == ""
  })
}

// What Jasmine's row says of its walls.
fn jasmines_walls(process: HostProcess) -> F64 {
  lines = screen(process).lines()
  row = lines.first_where(line => line.starts_with(" 1  Jasmine")) else panic("Jasmine has no row")
  row.words().get(4)?.trim_suffix("°").to_float() else panic("{row} has no walls")
}

test "a breeze after a gap in the readings isn't taken for cold walls" with scenarios {
  set_time_limit(120s)
  is_first_start = each(false, true)
  with_house(() => {
    move_to(if is_first_start { "22:45" } else { "16:45" })
    process = start_with_forecast()
    if not is_first_start {
      for step in 0..=27 {
        read_at(example_house().routine.clock(july(1, "16:50") + 10m * step), 27.0, 19.0)
      }
    }

    read_at("22:50", 27.0, 19.0)
    press_at(process, "22:52", "12345", "Salon OPEN")
    for (clock, rooms, outside) in [("23:00", 24.0, 18.9), ("23:10", 22.8, 18.8)] {
      read_at(clock, rooms, outside)
      expect rounds_before(process, clock, "06:30") == ""
        and 26.0 <= jasmines_walls(process) <= 28.0
    }
  })
}
