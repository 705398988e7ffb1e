// Projects the air outside. The forecast gives the street's low and high, and the past days give
// the shape of the day between them, and how the courtyard differs from the street.
import math { pi }
import ./house { Celsius, Side }
import ./routine { Routine, minutes_per_day }
import ./steps

// The gap between a thermometer and the forecast fades over about this many steps.
const fading_steps = 4 * steps.per_hour

// A day whose range is smaller than this has no shape worth stretching.
const least_range = 2.0

pub data Forecast { entered_at: Moment, low: Celsius, high: Celsius } where low <= high

pub table ForecastError | message: Str {
  not_a_temperature     | "Enter degrees Celsius, from -60 to 70."
  low_above_high        | "The low can't be above the high."
}

pub fn parse_celsius(typed: Str) -> Celsius {
  number = typed.trim().replace(",", ".").to_float() else fail ForecastError.not_a_temperature
  Celsius.of(number) else fail ForecastError.not_a_temperature
}

pub fn Forecast.parse(typed_low: Str, typed_high: Str, now: Moment) -> Forecast {
  (low, high) = (parse_celsius(typed_low), parse_celsius(typed_high))
  if low > high { fail ForecastError.low_above_high }
  Forecast { entered_at: now, low, high }
}

// One that's dated far ahead was entered on a wrong clock, so its age is unknown.
pub fn Forecast.is_old(self, now: Moment) -> Bool { (now - @entered_at).abs() > 24h }

// A temperature for each step, on each side of the house.
pub data Outdoors { street: List<F64>, courtyard: List<F64> }

pub fn Outdoors.on(self, side: Side) -> [F64] {
  match side {
    :street => @street
    :courtyard => @courtyard
  }
}

// One day's steps, from midnight UTC.
pub type UsualDay { day: Outdoors }

// Averages the whole days of two histories that begin at step `first`.
pub fn UsualDay.learn(first: Int, street: [F64?], courtyard: [F64?], routine: Routine) -> UsualDay {
  var days = List<Outdoors>()
  for midnight in (-first).floor_mod(steps.per_day)..street.size - steps.per_day by steps.per_day {
    days.push(Outdoors {
      street: level_day(street[midnight..]) else continue,
      courtyard: level_day(courtyard[midnight..]) else continue,
    })
  }

  if not days.is_empty() {
    day = Outdoors { street: mean_day(days, :street), courtyard: mean_day(days, :courtyard) }
    (low, high) = extremes(day.street)
    if high - low >= least_range { return UsualDay { day } }
  }

  textbook = List.filled_by(steps.per_day, step => {
    textbook_shape(
      routine.minute_at(steps.start((first + street.size).round_up(steps.per_day) + step))
    )
  })

  UsualDay { day: Outdoors { street: textbook, courtyard: textbook } }
}

// A history's first day, tilted so that it ends where it began. It's none if the day has a gap.
fn level_day(history: [F64?]) -> List<F64>? {
  drift = (try history[steps.per_day]) - (try history[0])
  var day = List<F64>()
  for step in 0..steps.per_day {
    day.push((try history[step]) - drift * F64(step) / F64(steps.per_day))
  }

  day
}

fn mean_day(days: [Outdoors], side: Side) -> List<F64> {
  List.filled_by(steps.per_day, step => days.sum(day => day.on(side)[step]) / F64(days.size))
}

// Runs from -1 at six in the morning to 1 at three in the afternoon, and back.
fn textbook_shape(minute_of_day: Int) -> F64 {
  hours = F64((minute_of_day - 6 * 60).floor_mod(minutes_per_day)) / 60.0
  if hours < 9.0 { -(pi * hours / 9.0).cos() } else { (pi * (hours - 9.0) / 15.0).cos() }
}

fn extremes(day: [F64]) -> (F64, F64) {
  (day.min() else panic("a day has steps"), day.max() else panic("a day has steps"))
}

// One side's temperature at each of `count` steps from `first`, when its thermometer says
// `current`.
pub fn UsualDay.project(
  self,
  forecast: Forecast,
  side: Side,
  current: F64,
  first: Int,
  count: Size,
) -> List<F64> {
  (usual_low, usual_high) = extremes(@day.street)
  stretch = (forecast.high - forecast.low) / (usual_high - usual_low)
  expected = List.filled_by(count, index => {
    forecast.low + stretch * (@day.on(side)[(first + index).floor_mod(steps.per_day)] - usual_low)
  })

  List.filled_by(count, index => {
    expected[index] + (current - expected[0]) * (-F64(index) / F64(fading_steps)).exp()
  })
}
