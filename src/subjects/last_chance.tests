// Calling a man to shut a room that no later round could shut before the air turns warm.
import tasks
import server/scenarios
import ../fixtures { example_house, july, panel_at, report, rooms_due, shuts_now }
import ../house { House }
import ../houses { example, late_sleeper, porters_rooms }
import ../main { with_house }
import ../panel { Panel }
import ../real_main {
  enter_forecast, read_at, rounds_before, shows, start_panel, start_with_open_rooms,
}

test "a forecast just before bedtime keeps a shutting due, if it's needed" with scenarios {
  (clock, low, high, rounds) = each(
    ("00:52", 16, 33, "now shut every room"),
    ("00:52", 15, 20, "No round is planned for the next 24 hours."),
    ("01:02", 16, 33, ""),
  )

  with_house(() => {
    process = start_with_open_rooms(late_sleeper(), "12345")
    read_at("00:41", 26.0, 21.0)
    expect rounds_before(process, "00:41", "14:00") == "now shut every room"
    read_at(clock, 26.0, 21.0)
    expect shows(process, "Thu {clock}")
    enter_forecast(process, low, high)
    expect rounds_before(process, clock, "14:00") == rounds
  })
}

test "a panel that comes on just before bedtime calls him, if his limit allows" with scenarios {
  (rounds_made, rounds) = each((1, "now shut every room"), (3, ""))
  with_house(() => {
    _ = start_with_open_rooms(late_sleeper(), "12345", rounds_made)
    _ = tasks.sleep(1s)
    scenarios.power_loss()
    read_at("00:52", 26.0, 21.0)
    expect rounds_before(start_panel(), "00:52", "14:00") == rounds
  })
}

test "a shutting that has shown for twenty minutes stays due until bedtime" with scenarios {
  with_house(() => {
    process = start_with_open_rooms(late_sleeper(), "12345")
    for clock in ["00:31", "00:45", "00:52", "00:59"] {
      read_at(clock, 26.0, 27.0)
      expect rounds_before(process, clock, "14:00") == "now shut every room"
    }
  })
}

// The rest call a Panel directly.

// Every room has been open since 22:02, and the air is still cool at that time.
fn open_all_night(house: House, at: Moment) -> Panel {
  var panel = panel_at("22:02", 22.0, house)
  for room in house.rooms { panel.toggle(room.name) }
  report(edit panel, at, 22.0)
  expect rooms_due(panel) == 0
  panel
}

test "warm air calls him even in his last minute" {
  var panel = open_all_night(example_house(), july(1, "23:29"))
  report(edit panel, july(1, "23:29") + 10s, 28.0)
  expect shuts_now(panel).size == 5
}

test "warm air calls the porter in his last twenty minutes, for his own rooms" {
  var panel = open_all_night(example().with_porter().house(), july(2, "06:21"))
  report(edit panel, july(2, "06:22"), 28.0)
  expect shuts_now(panel) == porters_rooms and panel.facts.due_round()?.by == :porter
}

test "warm air resumes no finished round, but calls him once that round's time is up" {
  var panel = panel_at("23:02", 22.0)
  for room in example_house().rooms { panel.toggle(room.name) }
  for (clock, count) in [("23:21", 0), ("23:22", 5)] {
    report(edit panel, july(1, clock), 28.0)
    expect shuts_now(panel).size == count
  }
}
