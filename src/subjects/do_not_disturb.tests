// Leaving a room alone in its guest's hours, and planning around them.
import server/scenarios { HostProcess, run_command }
import ../fixtures { example_house, july, panel_at, report, rooms_due, shuts_now, told_to_open }
import ../houses { example }
import ../main { with_house }
import ../real_main {
  Day, log_readings, move_to, press, press_at, read_at, rounds_before, screen, shows, start_in,
  start_with_forecast, write_house,
}

test "it won't start on bad do-not-disturb hours, and names the field" with scenarios {
  until = each("21:00", "25:00", "08:00:30", "")
  with_house(() => {
    write_house(example().with_guest("21:00", until))
    ended = run_command("riad")
    expect ended.exit_code == 1 and ended.stderr.contains("rooms[1].do_not_disturb")
  })
}

// The last column of Cedar's row.
fn cedars_advice(process: HostProcess) -> Text {
  lines = screen(process).lines()
  row = lines.first_where(line => line.starts_with(" 2  Cedar")) else panic("Cedar has no row")
  row.char_list()[51..].map(char => "{char}").join("").trim()
}

// Whether a round that's shown for before 08:00 has Cedar in it.
fn disturbs_cedar(process: HostProcess, clock: Str) -> Bool {
  rounds = rounds_before(process, clock, "08:00")
  rounds.contains("Cedar") or rounds.contains("every room")
}

test "a guest's room is left out of the evening's round, though its key works" with scenarios {
  with_house(() => {
    process = start_in(example().with_guest(), "22:02", 22.0)
    expect shows(process, "now open Jasmine, Fig, Roof room, Salon")
    expect cedars_advice(process) == "do not disturb until 08:00"
    expect not disturbs_cedar(process, "22:02")
    press(process, "2", "Cedar OPEN")
    expect shows(process, "1 of 3 rounds made today")
    expect shows(process, "now open Jasmine, Fig, Roof room, Salon")
  })
}

test "with no do-not-disturb hours, the evening's round has every room" with scenarios {
  with_house(() => {
    expect shows(start_in(example(), "22:02", 22.0), "now open every room")
  })
}

test "a guest's room is opened before its hours, and stands open through them" with scenarios {
  with_house(() => {
    process = start_in(example().with_guest(), "20:02", 20.0)
    expect shows(process, "now open every room") and cedars_advice(process) == "open now"
    expect rounds_before(process, "20:02", "08:00") == "now open every room"
    press(process, "12345", "Salon OPEN")
    expect not disturbs_cedar(process, "20:02")
  })
}

test "the porter leaves a guest's room alone" with scenarios {
  with_house(() => {
    process = start_in(example().with_porter().with_guest(), "01:02", 20.0)
    expect shows(process, "now porter: open Roof room, Salon")
    expect cedars_advice(process) == "do not disturb until 08:00"
    expect not disturbs_cedar(process, "01:02")
  })
}

test "a silent room says so in its do-not-disturb hours" with scenarios {
  with_house(() => {
    write_house(example().with_guest())
    read_at("21:02", 27.0, 22.0)
    move_to("22:02")
    log_readings(["street 22", "courtyard 22", "Jasmine 27", "Fig 27", "Roof room 27", "Salon 27"])
    expect cedars_advice(start_with_forecast()) == "suspended: Cedar silent"
  })
}

// Cedar's key opened it at 21:10, and by that time the street is the warmer.
fn start_with_cedar_warming(clock: Str, day: Day) -> HostProcess {
  write_house(example().with_guest())
  process = start_with_forecast()
  press_at(process, "21:10", "2", "Cedar OPEN")
  move_to(clock, day)
  log_readings(["street 29", "courtyard 22"])
  log_readings(["Jasmine 27", "Cedar 27", "Fig 27", "Roof room 27", "Salon 27"])
  process
}

test "warm air is pointed out in a guest's hours, but nobody is sent to shut it out"
    with scenarios {
  with_house(() => {
    process = start_with_cedar_warming("22:02", :thursday)
    expect not disturbs_cedar(process, "22:02")
    expect cedars_advice(process) == "warm air is coming in"
  })
}

test "a guest's room that lets in warm air is due to be shut once its hours end" with scenarios {
  with_house(() => {
    process = start_with_cedar_warming("08:02", :friday)
    expect shows(process, "shut now") and cedars_advice(process) == "shut now, warm air in"
  })
}

test "a guest's room is in no round just before its hours, nor left open through them"
    with scenarios {
  with_house(() => {
    process = start_in(example().with_guest("21:00", "12:00"), "20:02", 20.0)
    expect rounds_before(process, "20:02", "12:00")
      == "now open every room 20:40 shut Cedar 09:50 shut Jasmine, Fig, Roof room, Salon"
  })
}

test "a guest's room isn't opened in the last minutes before its hours" with scenarios {
  with_house(() => {
    process = start_in(example().with_guest(), "20:52", 20.0)
    expect shows(process, "now open Jasmine, Fig, Roof room, Salon")
    expect not disturbs_cedar(process, "20:52")

    // Nor does it join the round once he has begun.
    press_at(process, "20:53", "1", "Jasmine OPEN")
    expect not disturbs_cedar(process, "20:53")
  })
}

test "warm air still has a guest's room shut in the last minutes before its hours" with scenarios {
  with_house(() => {
    write_house(example().with_guest())
    process = start_with_forecast()
    press_at(process, "19:00", "2", "Cedar OPEN")
    move_to("20:52")
    log_readings(["street 29", "courtyard 20"])
    log_readings(["Jasmine 27", "Cedar 27", "Fig 27", "Roof room 27", "Salon 27"])
    expect shows(process, "shut now") and cedars_advice(process) == "shut now, warm air in"
  })
}

// The rest call a Panel directly.

test "a room leaves a due round the second that its do-not-disturb hours begin" {
  var panel = panel_at("20:42", 20.0, example().with_guest().house())
  report(edit panel, july(1, "21:00") - 1s, 20.0)
  expect rooms_due(panel) == 5
  panel.advance(july(1, "21:00"))
  expect rooms_due(panel) == 4
  for room in ["Jasmine", "Fig", "Roof room", "Salon"] { panel.toggle(room) }
  expect panel.facts.diary.has_finished_round()
}

test "a silent room keeps a round unfinished only until its do-not-disturb hours begin" {
  var panel = panel_at("20:42", 20.0, example().with_guest().house())
  report(edit panel, july(1, "20:58"), 20.0, silent: "Cedar")
  for room in ["Jasmine", "Fig", "Roof room", "Salon"] { panel.toggle(room) }
  expect not panel.facts.diary.has_finished_round()
  report(edit panel, july(1, "21:00"), 20.0, silent: "Cedar")
  expect panel.facts.diary.has_finished_round()
}

test "a room joins a due round when its do-not-disturb hours end, even between two steps" {
  var panel = panel_at("22:02", 22.0, example().with_guest("14:00", "22:05").house())
  panel.toggle("Fig")
  expect rooms_due(panel) == 3
  report(edit panel, july(1, "22:05"), 22.0)
  expect rooms_due(panel) == 4
}

test "a few minutes of do-not-disturb keep a room out of the round that they'd interrupt" {
  (clock, has_cedar) = each(("22:02", false), ("22:12", false), ("22:15", true))
  panel = panel_at(clock, 22.0, example().with_guest("22:13", "22:15").house())
  expect (panel.facts.due_round()?.leaves_open("Cedar") == true) == has_cedar
}

test "an opening leaves if its do-not-disturb hours would keep it open to warm air" {
  expect rooms_due(told_to_open(example().with_guest("09:15", "20:00"), "09:02", 26.5)) == 4
}

test "an opening stays if a round can shut it before the guest's hours, and that round is planned" {
  panel = told_to_open(example().with_guest("09:55", "20:00"), "09:02", 26.5)
  expect rooms_due(panel) == 5
  shutting = panel.advice().rounds[1]
  expect shutting.at == july(1, "09:30")
  expect shutting.changes.any(change => change.room.name == "Cedar" and not change.opens)
}

test "an open room is due in the last minutes before its hours, only if they'd keep it open too long" {
  (until, shut) = each<(Str, List<Text>)>(("08:00", []), ("12:00", ["Cedar"]))
  var panel = panel_at("19:02", 20.0, example().with_guest("21:00", until).house())
  for room in example_house().rooms { panel.toggle(room.name) }
  report(edit panel, july(1, "20:59"), 20.0)
  expect shuts_now(panel) == shut
  panel.advance(july(1, "21:00"))
  expect rooms_due(panel) == 0
}

test "his last round shuts the rooms that it still can, though a guest's has to stay open" {
  house = example().with_guest("21:00", "12:00").with_limit(1).house()
  var panel = panel_at("19:02", 20.0, house)
  for room in house.rooms { panel.toggle(room.name) }
  report(edit panel, july(2, "11:32"), 28.0)
  expect shuts_now(panel) == ["Jasmine", "Fig", "Roof room", "Salon"]
}
