// What a silent thermometer does to advice, and to a round that is due.
import server/scenarios { HostProcess, becomes_true, write_file }
import ../fixtures { is_advised, july, panel_at, report, rooms_due, waiting_for_him }
import ../houses { HouseFile, example }
import ../main { with_house }
import ../real_main {
  add_to_log, leave_every_room_open, log_readings, move_to, press, read_at, rounds_at, screen,
  shows, start_panel, start_with_forecast, start_without_fig, write_house,
}

// A line that's dated ahead silences its thermometer at once.
fn silence_both_sides(process: HostProcess) {
  later = Clock.now() + 3h
  add_to_log("{later} street 20\n{later} courtyard 20\n")
  expect becomes_true(3s, () => screen(process).count("suspended") == 5)
}

test "a moment's silence doesn't end the day's last round" with scenarios {
  with_house(() => {
    write_house(example().with_limit(1))
    leave_every_room_open()
    read_at("11:06", 27.0, 29.0)
    process = start_with_forecast()
    press(process, "1", "now shut Cedar, Fig, Roof room, Salon")
    silence_both_sides(process)
    read_at("11:08", 27.0, 29.0)
    expect rounds_at(process, "11:08").starts_with("now shut Cedar, Fig, Roof room, Salon")
    expect shows(process, "1 of 1 rounds made today")
    press(process, "2345", "Salon shut")
    expect shows(process, "1 of 1 rounds made today")
  })
}

// He opens Jasmine on the day's only round, and then both sides fall silent.
fn start_and_fall_silent() -> HostProcess {
  write_house(example().with_limit(1))
  read_at("22:06", 27.0, 22.0)
  process = start_with_forecast()
  press(process, "1", "Jasmine OPEN")
  silence_both_sides(process)
  process
}

test "a round goes on if the thermometers speak again in its twenty minutes" with scenarios {
  with_house(() => {
    process = start_and_fall_silent()
    read_at("22:10", 27.0, 22.0)
    expect rounds_at(process, "22:10").starts_with("now open Cedar, Fig, Roof room, Salon")
  })
}

test "a round is over if the thermometers stay silent for its twenty minutes" with scenarios {
  with_house(() => {
    process = start_and_fall_silent()
    read_at("22:27", 27.0, 22.0)
    (first_time, _) = rounds_at(process, "22:27").cut(' ')
    expect "06:30" <= first_time < "22:27"
  })
}

test "a power cut or a new forecast during a silence doesn't end the round" with scenarios {
  loses_power = each(false, true)
  with_house(() => {
    var process = start_and_fall_silent()
    if loses_power {
      scenarios.power_loss()
      process = start_panel()
    } else {
      press(process, "f17\r34\r", "forecast 17.0° to 34.0°")
    }

    move_to("22:08")
    expect not rounds_at(process, "22:08").contains("now")
    read_at("22:10", 27.0, 22.0)
    expect rounds_at(process, "22:10").starts_with("now open Cedar, Fig, Roof room, Salon")
  })
}

test "a room that was silent all along doesn't keep a round unfinished" with scenarios {
  loses_power = each(false, true)
  with_house(() => {
    move_to("21:06")
    log_readings(["Fig 27"])
    var process = start_without_fig("22:06")
    press(process, "12", "Cedar OPEN")
    if loses_power {
      scenarios.power_loss()
      process = start_panel()
    }

    press(process, "45", "Salon OPEN")
    for clock in ["22:08", "22:25"] {
      read_at(clock, 27.0, 22.0)
      expect rounds_at(process, clock).starts_with("22:30 open Fig")
    }
  })
}

test "a thermometer is silent once its reading is older than the house's own setting"
    with scenarios {
  (age, is_silent) = each((3m + 50s, false), (4m + 5s, true))
  with_house(() => {
    write_house(HouseFile { ..example(), silent_after_minutes: 4 })
    move_to("22:02")
    write_file("riad/readings.log", "{Clock.now() - age} Fig 27\n")
    log_readings([
      "street 22", "courtyard 22", "Jasmine 27", "Cedar 27", "Roof room 27", "Salon 27",
    ])
    process = start_with_forecast()
    rounds = rounds_at(process, "22:02")
    expect screen(process).contains("suspended: Fig silent") == is_silent
    if is_silent {
      expect rounds.starts_with("now open Jasmine, Cedar, Roof room, Salon")
      expect not rounds.contains("Fig") and not rounds.contains("every room")
    } else {
      expect rounds.starts_with("now open every room")
    }
  })
}

// The rest call a Panel directly.

test "advice stops the second that a thermometer is silent, and resumes when it speaks" {
  var panel = panel_at("15:00", 35.0)
  silent = each("Cedar", "street")
  report(edit panel, july(1, "15:15"), 35.0, silent)
  expect is_advised(panel, "Cedar")
  panel.advance(july(1, "15:15") + 1s)
  expect not is_advised(panel, "Cedar") and is_advised(panel, "Fig")
  report(edit panel, july(1, "15:15") + 2s, 35.0)
  expect is_advised(panel, "Cedar")
}

test "a silent room keeps a round unfinished after he has done all the others" {
  var panel = waiting_for_him()
  report(edit panel, july(1, "21:19"), 26.9, silent: "Fig")
  for room in ["Jasmine", "Cedar", "Roof room", "Salon"] { panel.toggle(room) }
  expect rooms_due(panel) == 0
  report(edit panel, july(1, "21:38"), 26.9)
  expect rooms_due(panel) == 1
    and panel.workload().made.map(start => start.at) == [july(1, "21:19")]
}

test "rooms that fall due while a round's own are silent get their full twenty minutes" {
  var panel = panel_at("20:40", 30.0)
  report(edit panel, july(1, "21:02"), 22.0, silent: "street")
  expect rooms_due(panel) == 3
  report(edit panel, july(1, "21:20"), 22.0, silent: "courtyard")
  expect rooms_due(panel) == 2
  report(edit panel, july(1, "21:39"), 26.9, silent: "courtyard")
  expect rooms_due(panel) == 2
}

test "a NOW in his last twenty minutes lasts until bedtime, though its time started again" {
  var panel = panel_at("22:50", 30.0)
  report(edit panel, july(1, "23:06"), 22.0, silent: "street")
  for clock in ["23:22", "23:23", "23:29"] {
    report(edit panel, july(1, clock), 22.0, silent: "courtyard")
    expect rooms_due(panel) == 2
  }
}
