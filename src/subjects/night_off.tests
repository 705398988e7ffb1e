// What p does: it marks the porter as away, and may call the caretaker to shut his rooms.
import server/scenarios { HostProcess }
import ../fixtures { due_now, example_house, july, panel_at, report, rooms_due, shuts_now }
import ../houses { HouseFile, example, late_sleeper_with_porter, porters_rooms }
import ../main { with_house }
import ../panel { Panel }
import ../real_main {
  enter_forecast, last_line, log_readings, move_to, press, press_at, quit, read_at, rounds_at,
  rounds_before, shows, start_in, start_panel, start_with_forecast, start_with_open_rooms,
  write_house,
}
import ../weather { Forecast }

// The porter was marked as away before a power cut, and the caretaker has since got up for Cedar.
fn start_on_a_night_off() -> HostProcess {
  write_house(example().with_porter())
  press_at(start_with_forecast(), "15:00", "p", "porter away tonight", day: :wednesday)
  scenarios.move_clock(1h)
  scenarios.power_loss()
  read_at("01:02", 27.0, 20.0)
  process = start_panel()
  expect rounds_before(process, "01:02", "06:30") == "" and shows(process, "porter away tonight")
  press_at(process, "01:05", "2", "1 of 3 rounds made today")
  process
}

test "bringing the porter back doesn't give him the rounds made while he was away" with scenarios {
  with_house(() => {
    process = start_on_a_night_off()
    read_at("01:30", 27.0, 20.0)
    press_at(process, "01:30", "p", "porter: 0 of 2 tonight")
    expect shows(process, "1 of 3 rounds made today")
    expect shows(process, "now porter: open Roof room, Salon")
  })
}

test "a night off lapses when that duty ends" with scenarios {
  with_house(() => {
    process = start_on_a_night_off()
    move_to("06:29")
    expect shows(process, "Thu 06:29") and shows(process, "porter away tonight")
    move_to("06:30")
    expect shows(process, "porter: 0 of 2 tonight")
    read_at("23:32", 27.0, 20.0)
    expect shows(process, "now porter: open Roof room, Salon")
  })
}

test "a night off stays that night's when the hours are edited" with scenarios {
  with_house(() => {
    write_house(example().with_porter(until: "05:00"))
    press_at(start_panel(), "06:00", "p", "porter away tonight")
    scenarios.power_loss()
    write_house(example().with_porter(until: "06:30"))
    move_to("23:40")
    expect shows(start_panel(), "porter away tonight")
  })
}

test "editing the caretaker's sleep can drop the mark, though a restart doesn't" with scenarios {
  with_house(() => {
    described = example().with_porter("08:00", "15:00")
    first = start_in(described.with_sleep("07:00", "15:00"), "06:02", 22.0)
    press(first, "p", "porter away tonight")
    quit(first)
    second = start_panel()
    expect shows(second, "porter away tonight")
    quit(second)
    write_house(described.with_sleep("08:00", "16:00"))
    expect shows(start_panel(), "porter: 0 of 2 tonight")
  })
}

test "a porter with no list of rooms has them all, and p leaves them for the morning"
    with scenarios {
  with_house(() => {
    process = start_in(example().with_porter(rooms: none), "01:02", 20.0)
    expect shows(process, "now porter: open every room")
    expect last_line(process).contains("p porter off")
    press(process, "p", "porter away tonight")
    expect rounds_at(process, "01:02").starts_with("06:30 open every room")
    expect last_line(process).contains("p porter back")
  })
}

test "if the porter is marked as away, the caretaker shuts what was left for him" with scenarios {
  with_house(() => {
    process = start_with_open_rooms(late_sleeper_with_porter(), "245")
    read_at("00:02", 26.0, 21.0)
    expect rounds_before(process, "00:02", "14:00").contains("porter: shut Cedar, Roof room, Salon")
    press(process, "p", "porter away tonight")
    expect not rounds_before(process, "00:02", "14:00").contains("porter")
    expect rounds_before(process, "00:02", "01:00").ends_with("00:40 shut every room")
    expect shows(process, "1 of 3 rounds made today")
  })
}

const shut_his_rooms = "now shut Cedar, Roof room, Salon"

// Moves to that time, when the plan should be for the porter to shut his rooms.
fn expect_left_for_porter(process: HostProcess, clock: Str) {
  read_at(clock, 26.0, 21.0)
  expect rounds_before(process, clock, "14:00").ends_with("porter: shut Cedar, Roof room, Salon")
}

test "in his last twenty minutes, p calls the caretaker to shut the porter's rooms" with scenarios {
  loses_power = each(false, true)
  with_house(() => {
    var process = start_with_open_rooms(late_sleeper_with_porter(), "245")
    expect_left_for_porter(process, "00:52")
    press(process, "p", "porter away tonight")
    if loses_power {
      scenarios.power_loss()
      process = start_panel()
    }

    expect rounds_before(process, "00:52", "14:00") == shut_his_rooms
    press(process, "245", "Salon shut")
    expect shows(process, "2 of 3 rounds made today")
  })
}

test "p doesn't call him past his limit, or out of bed" with scenarios {
  (clock, rounds_made) = each(("00:52", 3), ("01:02", 1))
  with_house(() => {
    process = start_with_open_rooms(late_sleeper_with_porter(), "245", rounds_made)
    expect_left_for_porter(process, clock)
    press(process, "p", "porter away tonight")
    expect rounds_before(process, clock, "14:00") == ""
  })
}

test "p resumes a round that he has finished, which costs no new one" with scenarios {
  loses_power = each(false, true)
  with_house(() => {
    var process = start_in(late_sleeper_with_porter(), "00:42", 21.0)
    press(process, "245", "Salon OPEN")
    expect not rounds_at(process, "00:42").contains("now")
    read_at("00:45", 27.0, 21.0)
    press_at(process, "00:45", "p", "porter away tonight")
    if loses_power {
      scenarios.power_loss()
      process = start_panel()
    }

    expect rounds_before(process, "00:45", "14:00") == shut_his_rooms
    press(process, "245", "Salon shut")
    expect shows(process, "1 of 3 rounds made today")
    expect rounds_before(process, "00:45", "14:00") == ""
  })
}

test "a round that p resumes costs another if its keys come after its twenty minutes"
    with scenarios {
  with_house(() => {
    write_house(late_sleeper_with_porter())
    process = start_with_forecast()
    press_at(process, "00:25", "245", "Salon OPEN")
    read_at("00:44", 26.0, 21.0)
    expect not rounds_at(process, "00:44").contains("now")
    press(process, "p", shut_his_rooms)
    expect shows(process, "1 of 3 rounds made today")
    press_at(process, "00:46", "245", "Salon shut")
    expect shows(process, "2 of 3 rounds made today")
  })
}

test "a forecast doesn't lose p's call" with scenarios {
  with_house(() => {
    process = start_with_open_rooms(late_sleeper_with_porter(), "245")
    expect_left_for_porter(process, "00:52")
    press(process, "p", "porter away tonight")
    enter_forecast(process)
    expect rounds_before(process, "00:52", "14:00") == shut_his_rooms
  })
}

test "rooms that were silent when p was pressed are due once they speak" with scenarios {
  with_house(() => {
    process = start_with_open_rooms(late_sleeper_with_porter(), "245")
    move_to("00:52")
    log_readings(["street 21", "courtyard 21", "Jasmine 26", "Fig 26"])
    press_at(process, "00:52", "p", "porter away tonight")
    expect rounds_before(process, "00:52", "14:00") == ""
    read_at("00:55", 26.0, 21.0)
    expect rounds_before(process, "00:55", "14:00") == shut_his_rooms
  })
}

// The rest call a Panel directly.

test "the porter's round goes when he's marked as away, even if it's waiting in silence" {
  var panel = panel_at("01:02", 20.0, example().with_porter().house())
  report(edit panel, july(1, "01:18"), 20.0, silent: "Cedar")
  panel.toggle_porter()
  expect rooms_due(panel) == 0 and panel.facts.diary.due_round is none
}

test "p twice in the middle of the porter's round finishes it" {
  var panel = panel_at("01:02", 20.0, example().with_porter().house())
  panel.toggle("Cedar")
  for _ in 0..2 { panel.toggle_porter() }
  expect rooms_due(panel) == 0 and panel.facts.diary.has_finished_round()
}

test "the porter's key plans the caretaker's due round afresh" {
  var panel = panel_at("21:02", 22.0, example().with_porter().house())
  report(edit panel, july(1, "21:03"), 26.9)
  expect rooms_due(panel) == 5
  panel.toggle_porter()
  expect rooms_due(panel) == 0 and panel.workload().made.is_empty()
}

test "a caretaker who's already called can shut the porter's rooms in his last minutes" {
  var panel = panel_at("23:00", 21.0, late_sleeper_with_porter().house())
  for room in example_house().rooms { panel.toggle(room.name) }
  for clock in ["00:42", "00:55"] {
    report(edit panel, july(2, clock), 21.0)
    expect rooms_due(panel) == 2
  }

  panel.toggle_porter()
  expect rooms_due(panel) == 5 and panel.advice().rounds[0].changes.all(change => not change.opens)
}

// The house has only the porter's rooms. The caretaker, who goes to bed at 01:00, has just opened
// them all.
fn left_for_porter(clock: Str, described: HouseFile = late_sleeper_with_porter()) -> Panel {
  var house = described.house()
  house.rooms.retain(room => porters_rooms.has(room.name))
  var panel = panel_at(clock, 21.0, house)
  for room in porters_rooms { panel.toggle(room) }
  panel.enter_forecast(Forecast { entered_at: panel.facts.now, low: 16.0, high: 33.0 })
  expect panel.facts.diary.has_finished_round()
  panel
}

test "p's call outlasts the round that it resumes, unless his limit forbids it" {
  (described, later) =
    each((late_sleeper_with_porter(), 3), (late_sleeper_with_porter().with_limit(1), 0))
  var panel = left_for_porter("00:33", described)
  report(edit panel, july(1, "00:52"), 21.0)
  panel.toggle_porter()
  expect shuts_now(panel) == porters_rooms
  report(edit panel, july(1, "00:59"), 21.0)
  expect rooms_due(panel) == later
  report(edit panel, july(1, "01:00"), 21.0)
  expect rooms_due(panel) == 0
}

test "p leaves a round finished if a later one can shut the rooms, and not if it was his last" {
  (described, count) =
    each((late_sleeper_with_porter(), 0), (late_sleeper_with_porter().with_limit(1), 3))
  var panel = left_for_porter("00:12", described)
  report(edit panel, july(1, "00:15"), 21.0)
  panel.toggle_porter()
  expect rooms_due(panel) == count
  expect panel.advice().rounds[0].at <= july(1, "00:40")
}

test "p calls him for no room that's silent, or not to be disturbed" {
  (described, silent) = each(
    (late_sleeper_with_porter(), "Cedar"),
    (late_sleeper_with_porter().with_guest("00:45", "05:00"), ""),
  )
  var panel = left_for_porter("00:32", described)
  report(edit panel, july(1, "00:55"), 21.0, silent)
  panel.toggle_porter()
  expect shuts_now(panel) == ["Roof room", "Salon"]
}

test "p calls him at once for a room whose do-not-disturb hours begin before any later round" {
  var panel = left_for_porter("00:12", late_sleeper_with_porter().with_guest("00:30", "05:00"))
  report(edit panel, july(1, "00:15"), 21.0)
  panel.toggle_porter()
  expect shuts_now(panel).has("Cedar")
}

test "p doesn't call him for rooms that he can shut in time when he wakes" {
  var panel = panel_at("22:02", 22.0, example().with_porter().house())
  for room in example_house().rooms { panel.toggle(room.name) }
  report(edit panel, july(1, "23:25"), 21.0)
  panel.toggle_porter()
  expect rooms_due(panel) == 0
}

test "bringing the porter back lets the caretaker go, and p then calls him again" {
  var panel = left_for_porter("00:42")
  for count in [3, 0, 3] {
    report(edit panel, panel.facts.now + 1m, 21.0)
    panel.toggle_porter()
    expect rooms_due(panel) == count and panel.facts.diary.has_finished_round() == (count == 0)
  }
}

test "taking back a slip doesn't call a porter who has been marked as away since" {
  var panel = panel_at("01:02", 20.0, example().with_porter().house())
  panel.toggle("Cedar")
  panel.toggle_porter()
  panel.toggle("Cedar")
  expect rooms_due(panel) == 0 and panel.workload().made.is_empty()
}

test "taking back a slip from just before p, or just after it, leaves him called" {
  (clock, is_before) = (each("00:12", "00:42"), each(false, true))
  var panel = left_for_porter(clock)
  report(edit panel, july(1, "00:52"), 21.0)
  if not is_before { panel.toggle_porter() }
  panel.toggle("Cedar")
  if is_before { panel.toggle_porter() }
  panel.toggle("Cedar")
  expect shuts_now(panel) == porters_rooms and panel.workload().made.size == 1
}

// He does all that's due.
fn Panel.obey(edit self) {
  for change in due_now(self) { @toggle(change.room.name) }
}

test "whenever p comes before bedtime, he can go to bed with no room open to the morning's heat" {
  set_time_limit(120s)
  (start, minutes_to_p) =
    (each("00:02", "00:21", "00:33", "00:42"), each(0, 1, 9, 17, 19, 20, 38, 57))
  p_at = july(1, start) + 1m * minutes_to_p
  if p_at >= july(1, "01:00") { return }
  var panel = panel_at(start, 21.0, late_sleeper_with_porter().house())
  while panel.facts.now < july(1, "01:00") {
    panel.obey()
    if panel.facts.now == p_at {
      // The rooms have been open too long for his next keys to be taken for slips.
      report(edit panel, p_at + 15s, 21.0)
      panel.toggle_porter()
      panel.obey()
    }

    report(edit panel, panel.facts.now.round_down(1m) + 1m, 21.0)
  }

  expect example_house().rooms.all(room => not panel.facts.diary.is_open(room.name))
  expect 1 <= panel.workload().made.size <= 3
}
