import random
import zone
import ./fixtures { example_house, july }

fn forecast() -> Forecast {
  Forecast { entered_at: july(4, "00:00"), low: 18.0, high: 38.0 }
}

fn is_near(projected: F64, expected: F64) -> Bool { (projected - expected).abs() < 0.2 }

// Three days that swing by `swing` about 25 degrees, peak at `peak_hour`, and grow warmer.
fn three_days(swing: F64, peak_hour: Int) -> List<F64?> {
  List.filled_by(3 * steps.per_day + 1, step => {
    some(25.0 + swing * (pi * F64(step - peak_hour * 6) / 72.0).cos() + F64(step) / 100.0)
  })
}

fn learned_from(street: [F64?], courtyard: [F64?]) -> PastDays {
  PastDays.learn(steps.containing(july(1, "00:00")), street, courtyard, example_house().routine)
}

// The temperature at each hour of the second day, by when the thermometer's reading has faded.
fn PastDays.hourly(self, side: Side) -> List<F64> {
  projected =
    @project(forecast(), side, 25.0, steps.containing(july(4, "00:00")), 2 * steps.per_day)
  List.filled_by(24, hour => projected[steps.per_day + hour * steps.per_hour])
}

expect Forecast.parse(" 18,0", "38", july(4, "00:00")) == forecast()
expect Forecast.parse(each("", "hot", "99", "NaN"), "38", july(4, "00:00")) fails :not_a_temperature
expect Forecast.parse("38", "18", july(4, "00:00")) fails :low_above_high

test "the street's own day is stretched to the forecast, and the courtyard lags as it did" {
  usual = learned_from(three_days(8.0, 17), three_days(4.0, 19))
  expect is_near(usual.hourly(:street)[5], 18.0) and is_near(usual.hourly(:street)[17], 38.0)
  expect is_near(usual.hourly(:courtyard)[7], 23.0) and is_near(usual.hourly(:courtyard)[19], 33.0)
}

test "with no whole day, or only flat ones, the low is at six and the high at three" {
  history = each<List<F64?>>([], List.filled(500, none), three_days(0.0, 17))
  hourly = learned_from(history, history).hourly(each(Side.all))
  expect is_near(hourly[6], 18.0) and is_near(hourly[15], 38.0)
}

test "a day counts if its swing is within a third of the forecast's, to the tenth of a degree" {
  (high, counts) = each((28.0, false), (28.1, true), (40.1, true), (40.2, false))
  street = List.filled_by(steps.per_day + 1, step => some(if step == 90 { high } else { 16.1 }))
  given = Forecast { ..forecast(), low: 15.0, high: 33.0 }
  expect learned_from(street, street).days[0].is_like(given) == counts
}

test "a projection starts from what the thermometer says" {
  projected =
    learned_from([], []).project(forecast(), :street, 31.0, steps.containing(july(4, "06:00")), 2)
  expect is_near(projected[0], 31.0) and 30.0 < projected[1] < 31.0
}

// A day of any swing that peaks at any hour, and begins and ends at 25 degrees. One in four has an
// hour of sun on the street's thermometer. The courtyard swings by half as much.
fn any_day(edit rng: random.Rng) -> Outdoors {
  (swing, peak) = (32.0 * rng.float(), rng.below(steps.per_day))
  wave = List.filled_by(steps.per_day, step => swing / 2.0 * (pi * F64(step - peak) / 72.0).cos())
  var street = wave.map(degrees => 25.0 + degrees - wave[0])
  sunny = 1 + rng.below(steps.per_day - 7)
  if rng.below(4) == 0 {
    for step in sunny..sunny + 6 { street[step] += 12.0 }
  }

  Outdoors { street, courtyard: wave.map(degrees => 25.0 + (degrees - wave[0]) / 2.0) }
}

// What's expected on both sides after these days. Those that are left out have a gap at noon.
fn expected_after(
  days: [Outdoors],
  routine: Routine,
  is_left_out: fn(Outdoors) -> Bool,
) -> List<F64> {
  var street = List<F64?>(), courtyard = List<F64?>()
  for day in days {
    for step in 0..steps.per_day {
      street.push(if step == 72 and is_left_out(day) { none } else { day.street[step] })
      courtyard.push(day.courtyard[step])
    }
  }

  street.push(25.0)
  courtyard.push(25.0)
  first = steps.containing(july(1, "00:00"))
  learned = PastDays.learn(first, street, courtyard, routine)
  Side.all.flat_map(side => learned.project(forecast(), side, 25.0, first, steps.per_day))
}

test "whatever the past days were, just those that were like the forecast shape what's expected" (
  seed: u16,
) {
  (rule, hours_ahead) = each(("UTC0", 0), ("EET-2", 2), ("AEST-10", 10), ("MST7", -7))
  routine = Routine {
    ..example_house().routine,
    zone: zone.parse_posix(rule) else panic("that is a time zone"),
  }

  var rng = random.new(seed), days = List<Outdoors>()
  for _ in 0..1 + rng.below(4) { days.push(any_day(edit rng)) }

  // The forecast swings by twenty degrees.
  (dawn, afternoon) = ((6 - hours_ahead).floor_mod(24) * 6, (15 - hours_ahead).floor_mod(24) * 6)
  like = days.filter(day => {
    sorted = day.street.sorted_by(celsius => celsius)
    day.street[afternoon] > day.street[dawn] and 40.0 <= 3.0 * (sorted[143] - sorted[0]) <= 80.0
  })

  expected = expected_after(days, routine, _ => false)
  expect expected == expected_after(days, routine, day => not like.has(day))
  for counted in like {
    expect expected != expected_after(days, routine, day => day == counted)
  }
}
