import ./fixtures { example_house, july }

fn fig_after(readings: [(Str, Celsius)]) -> Thermometers {
  var all = Thermometers.new(example_house())
  for (clock, celsius) in readings {
    all.record("Fig", Reading { at: july(1, clock), celsius }, july(1, "23:00"))
  }

  all
}

test "a line has a time with any offset, a name and a temperature" {
  (name, reading) = parse_line("2027-07-01T20:00:00+02:00 Roof room  -1.5\r")
  expect name == "Roof room" and reading == Reading { at: july(1, "18:00"), celsius: -1.5 }
}

expect parse_line(
  each("", "Fig 20", "noon Fig 20", "2027-07-01T18:00:00Z Fig warm")
) fails :malformed

expect parse_line("2027-07-01T18:00:00Z Fig {each("85", "-127")}") fails :impossible
expect parse_line("2027-07-01T18:00:00Z Fig {each("NaN", "inf", "1e999")}") fails _

test "a thermometer is silent until it reports, and again after fifteen minutes" {
  all = fig_after([("12:00", 25.0)])
  expect all.current("Cedar", july(1, "12:00")) is none
  expect all.current("Fig", july(1, "12:15")) == 25.0
  expect all.current("Fig", july(1, "12:15") + 1s) is none
}

test "a reading that arrives late doesn't replace a newer one" {
  expect fig_after([("12:05", 26.0), ("12:00", 25.0)]).current("Fig", july(1, "12:06")) == 26.0
}

test "a reading from the future can't keep a thermometer alive" {
  var all = fig_after([("12:00", 25.0)])
  earlier = july(1, "11:00")
  expect all.record(
    "Fig",
    Reading { at: july(9, "12:00"), celsius: 9.0 },
    earlier,
  ) fails :in_the_future
  expect all.current("Fig", earlier) is none
  all.record("Fig", Reading { at: earlier, celsius: 24.0 }, earlier)
  expect all.current("Fig", earlier) == 24.0
}

test "history takes the nearest reading, and bridges only short gaps" {
  all = fig_after([("11:59", 20.0), ("12:03", 29.0), ("12:20", 22.0), ("14:00", 30.0)])
  expect all.history("Fig", steps.containing(july(1, "11:50")), 5) == [none, 20.0, 21.0, 22.0, none]
}

test "history is dropped after two weeks" {
  var all = fig_after([("12:00", 20.0), ("12:10", 21.0)])
  all.forget_old(july(15, "12:05"))
  expect all.history("Fig", steps.containing(july(1, "12:00")), 2) == [none, 21.0]
}

type MinutesAhead = Int where 0 <= it <= 600
type FewMinutes = Int where 0 <= it <= 15

// Each reading is its own true age in tenths of a degree, whatever date the logger gave it.
test "however far ahead the logger has run, what a thermometer says was taken lately" (
  ahead: MinutesAhead,
  set_right_ago: FewMinutes?,
) {
  now = july(1, "12:00")
  var all = Thermometers.new(example_house())
  for age in reverse 0..=600 {
    is_set_right = set_right_ago is some(minutes) and age <= minutes
    at = now - 1m * age + (if is_set_right { 0m } else { 1m * ahead })
    all.record("Fig", Reading { at, celsius: F64(age) / 10.0 }, now) catch :in_the_future {}
  }

  said = all.current("Fig", now)
  if said is some(celsius) { expect celsius <= 1.6 }
  if ahead <= 1 or set_right_ago is not none { expect said is not none }
}
