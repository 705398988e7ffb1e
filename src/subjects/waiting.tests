// How long a round that shows NOW waits for him, and what takes an opening out of it.
import server/scenarios
import ../fixtures {
  example_house, july, next_round, panel_at, report, rooms_due, told_to_open, waiting_for_him,
}
import ../house { Celsius }
import ../houses { example }
import ../main { with_house }
import ../real_main {
  leave_every_room_open, log_readings, press, read_at, rounds_at, shows, start_with_forecast,
}
import ../weather { Forecast }

test "an opening stays due though a later time comes to look better" with scenarios {
  with_house(() => {
    read_at("22:02", 27.0, 26.0)
    process = start_with_forecast()
    expect shows(process, "now open every room")
    for clock in ["22:03", "22:15"] {
      read_at(clock, 27.0, 26.6)
      expect rounds_at(process, clock).starts_with("now open every room")
    }
  })
}

test "a shutting stays due though the air outside cools again" with scenarios {
  with_house(() => {
    leave_every_room_open()
    read_at("09:32", 24.0, 23.9)
    process = start_with_forecast()
    expect shows(process, "now shut every room")
    read_at("09:33", 24.0, 23.0)
    expect rounds_at(process, "09:33").starts_with("now shut every room")
    press(process, "1", "now shut Cedar, Fig, Roof room, Salon")
  })
}

test "the evening's last round stays due until bedtime" with scenarios {
  with_house(() => {
    read_at("23:13", 27.0, 22.0)
    process = start_with_forecast()
    expect shows(process, "now open every room")
    for clock in ["23:21", "23:29"] {
      read_at(clock, 27.0, 22.0)
      expect rounds_at(process, clock).starts_with("now open every room")
    }

    read_at("23:30", 27.0, 22.0)
    expect rounds_at(process, "23:30").starts_with("06:30 open")
  })
}

test "warm air takes an opening out of a due round at once" with scenarios {
  with_house(() => {
    read_at("22:02", 27.0, 26.0)
    process = start_with_forecast()
    expect shows(process, "now open every room")
    log_readings(["street 27.3", "courtyard 27.3"])
    expect not rounds_at(process, "22:02").contains("now")
  })
}

// The rest call a Panel directly.

test "a round waits twenty minutes from when it fell due, and is then planned afresh" {
  var panel = waiting_for_him()
  report(edit panel, july(1, "21:22") - 1s, 26.9)
  expect rooms_due(panel) == 5
  report(edit panel, july(1, "21:22"), 26.9)
  expect rooms_due(panel) == 0
}

test "a round that he begins in time lasts twenty minutes from its first key" {
  var panel = waiting_for_him()
  for (at, room) in [(july(1, "21:21") + 30s, "Fig"), (july(1, "21:35"), "Cedar")] {
    report(edit panel, at, 26.9)
    panel.toggle(room)
  }

  report(edit panel, july(1, "21:41") + 29s, 26.9)
  expect rooms_due(panel) == 3
  panel.advance(july(1, "21:41") + 30s)
  expect rooms_due(panel) == 0
}

test "a room that's added to a due round stays in it" {
  var panel = panel_at("20:40", 30.0)
  report(edit panel, july(1, "21:02"), 22.0, silent: "Fig")
  expect rooms_due(panel) == 4
  for outside in [Celsius(22.0), 26.9] {
    report(edit panel, panel.facts.now + 1m, outside)
    expect rooms_due(panel) == 5
  }
}

test "a NOW that an unasked key brings on waits for him, unless his limit forbids it" {
  (earlier_keys, count) = each((0, 3), (2, 0))
  var panel = panel_at("12:00", 33.0)
  for hour in 0..earlier_keys {
    report(edit panel, july(1, "12:00") + 1h * hour, 33.0)
    panel.toggle("Salon")
  }

  // With every thermometer silent, nothing is due after the first key.
  panel.advance(july(1, "23:05"))
  panel.toggle("Fig")
  report(edit panel, july(1, "23:22"), 22.0)
  panel.toggle("Cedar")
  expect rooms_due(panel) == 3
  report(edit panel, july(1, "23:29"), 22.0)
  expect rooms_due(panel) == count
}

test "a new forecast plans afresh" {
  var panel = waiting_for_him()
  panel.enter_forecast(Forecast { entered_at: panel.facts.now, low: 16.0, high: 35.0 })
  expect rooms_due(panel) == 0
}

test "a gust of warm air withdraws a due opening within the second" {
  var panel = panel_at("22:00", 22.0)
  expect next_round(panel).at == panel.facts.now
  report(edit panel, july(1, "22:00") + 5s, 27.5)
  expect next_round(panel).at > panel.facts.now
}

test "a withdrawn opening leaves the projection too" {
  var panel = panel_at("22:00", 22.0)
  report(edit panel, july(1, "22:00") + 5s, 27.5)
  expect panel.projection(example_house().rooms[0]) is some(found) and not found.points[0].is_open
}

test "a round that warm air took away waits a full twenty minutes if it falls due again" {
  var panel = waiting_for_him()
  for (clock, outside, count) in [
    ("21:04", Celsius(27.1), 0),
    ("21:15", 22.0, 5),
    ("21:34", 26.9, 5),
  ] {
    report(edit panel, july(1, clock), outside)
    expect rooms_due(panel) == count
  }
}

test "an opening leaves at once if he has no round left, or no time, to shut it before warm air" {
  (limit, high, outside) = each<(Int, Celsius, Celsius)>((1, 25.0, 26.5), (3, 33.0, 26.7))
  var panel = told_to_open(example().with_limit(limit), "09:02", 15.0, high: high)
  expect rooms_due(panel) == 5
  report(edit panel, panel.facts.now + 5s, outside)
  expect rooms_due(panel) == 0
}

test "an opening stays if a round can shut it in time, and that round is planned" {
  var panel = told_to_open(example().with_limit(2), "09:02", 15.0)
  expect rooms_due(panel) == 5
  report(edit panel, panel.facts.now + 5s, 26.5)
  expect rooms_due(panel) == 5
  shutting = panel.advice().rounds[1]
  expect shutting.at < july(1, "14:00") and shutting.changes.count(change => not change.opens) == 5
}

test "a room that he has opened is shut again at once if warm air comes in" {
  var panel = waiting_for_him()
  panel.toggle("Fig")
  report(edit panel, july(1, "21:04"), 28.0)
  expect rooms_due(panel) == 1 and not panel.advice().rounds[0].changes[0].opens
}
