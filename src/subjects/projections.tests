// What past days and short records do to the projections, and so to the rounds.
import server/scenarios { HostProcess, write_file }
import ../diary { Diary }
import ../fixtures { example_house, july, past_readings, smooth_day }
import ../houses { HouseFile, example, late_sleeper }
import ../main { with_house }
import ../panel { Panel }
import ../real_main {
  move_to, press_at, read_at, rounds_before, screen, start_with_forecast, write_house,
}
import ../weather { Forecast }

// Starts the panel for the first time at 22:32, on so many days of readings.
fn start_after_days(
  described: HouseFile,
  days: Size,
  outside: fn(F64) -> (F64, F64),
) -> HostProcess {
  write_house(described)
  move_to("22:32")
  lines = past_readings(Clock.now(), days, outside)
    .map(((name, reading)) => "{reading.at} {name} {reading.celsius}\n")
  write_file("riad/readings.log", lines.join(""))
  start_with_forecast()
}

test "wet days don't move the night's low to midday" with scenarios {
  days = each(0, 2)
  with_house(() => {
    process = start_after_days(example(), days, hour => {
      if 10.0 <= hour < 18.0 { (19.0, 19.0) } else { (23.0, 23.0) }
    })

    expect rounds_before(process, "22:32", "14:00") == "now open every room 10:00 shut every room"
  })
}

test "dull days don't leave the courtyard's rooms open through a hot day" with scenarios {
  days = each(0, 2)
  with_house(() => {
    process = start_after_days(late_sleeper(), days, hour => {
      street = smooth_day(hour, 21.5, 24.5, low_hour: 3.0)
      (street, street - 2.0)
    })

    expect rounds_before(process, "22:32", "14:00") == "now open every room 00:40 shut every room"
  })
}

test "sun on the street's thermometer doesn't leave the courtyard's rooms open" with scenarios {
  set_time_limit(120s)
  days = each(0, 14)
  with_house(() => {
    process = start_after_days(late_sleeper(), days, hour => {
      sun = if 15.0 <= hour < 16.0 { 12.0 } else { 0.0 }
      (smooth_day(hour, 16.0, 33.0) + sun, smooth_day(hour, 16.0, 31.0))
    })

    expect rounds_before(process, "22:32", "14:00") == "now open every room 00:40 shut every room"
  })
}

// What Jasmine's row says of its walls.
fn jasmines_walls(process: HostProcess) -> F64 {
  lines = screen(process).lines()
  row = lines.first_where(line => line.starts_with(" 1  Jasmine")) else panic("Jasmine has no row")
  row.words().get(4)?.trim_suffix("°").to_float() else panic("{row} has no walls")
}

test "a breeze after a gap in the readings isn't taken for cold walls" with scenarios {
  set_time_limit(120s)
  is_first_start = each(false, true)
  with_house(() => {
    move_to(if is_first_start { "22:45" } else { "16:45" })
    process = start_with_forecast()
    if not is_first_start {
      for step in 0..=27 {
        read_at(example_house().routine.clock(july(1, "16:50") + 10m * step), 27.0, 19.0)
      }
    }

    read_at("22:50", 27.0, 19.0)
    press_at(process, "22:52", "12345", "Salon OPEN")
    for (clock, rooms, outside) in [("23:00", 24.0, 18.9), ("23:10", 22.8, 18.8)] {
      read_at(clock, rooms, outside)
      expect rounds_before(process, clock, "06:30") == ""
        and 26.0 <= jasmines_walls(process) <= 28.0
    }
  })
}

// The rest call a Panel directly.

test "past days that were like the forecast still show that the courtyard stays cooler" {
  now = july(1, "22:32")
  var panel = Panel.new(example_house(), Diary.new(now), now)
  readings =
    past_readings(now, 2, hour => (smooth_day(hour, 16.0, 33.0), smooth_day(hour, 16.0, 25.0)))
  for (name, reading) in readings { panel.record(name, reading, now) }
  panel.advance(now)

  // Each forecast is held against the days afresh.
  for (high, courtyard) in [(33.0, 25.0), (45.0, 45.0), (33.0, 25.0)] {
    panel.enter_forecast(Forecast { entered_at: now, low: 16.0, high })
    jasmine = panel.projection(example_house().rooms[0]) else panic("Jasmine is projected")
    expect jasmine.points.map(point => point.outside).max() is some(peak)
      and (peak - courtyard).abs() < 0.3
  }
}
