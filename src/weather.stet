// Projects the air outside. The forecast gives the street's low and high, and the past days that
// were like it give the shape of the day between them, and how the courtyard differs from the
// street.
import math { pi }
import ./house { Celsius, Side }
import ./routine { Routine, minutes_per_day }
import ./steps

// The gap between a thermometer and the forecast fades over about this many steps.
const fading_steps = 4 * steps.per_hour

// A day whose range is smaller than this has no shape worth stretching.
const least_range = 2.0

// Tenths of a degree aren't exact as floats, which mustn't decide whether a day counts.
const rounding_error = 1e-9

pub data Forecast { entered_at: Moment, low: Celsius, high: Celsius } where low <= high

pub table ForecastError | message: Str {
  not_a_temperature     | "Enter degrees Celsius, from -60 to 70."
  low_above_high        | "The low can't be above the high."
}

pub fn parse_celsius(typed: Str) -> Celsius {
  number = typed.trim().replace(",", ".").to_float() else fail ForecastError.not_a_temperature
  Celsius.of(number) else fail ForecastError.not_a_temperature
}

pub fn Forecast.parse(typed_low: Str, typed_high: Str, now: Moment) -> Forecast {
  (low, high) = (parse_celsius(typed_low), parse_celsius(typed_high))
  if low > high { fail ForecastError.low_above_high }
  Forecast { entered_at: now, low, high }
}

// One that's dated far ahead was entered on a wrong clock, so its age is unknown.
pub fn Forecast.is_old(self, now: Moment) -> Bool { (now - @entered_at).abs() > 24h }

// A temperature for each step, on each side of the house.
pub data Outdoors { street: List<F64>, courtyard: List<F64> }

pub fn Outdoors.on(self, side: Side) -> [F64] {
  match side {
    :street => @street
    :courtyard => @courtyard
  }
}

// One day's steps from midnight UTC, with what the street's thermometer did before they were
// leveled. `has_warmed` is whether it was warmer at 15:00 than at 06:00.
type PastDay { leveled: Outdoors, swing: F64, has_warmed: Bool }

// `textbook` stands in for the days if none was like the forecast.
pub type PastDays { days: List<PastDay>, textbook: List<F64> }

// Keeps the whole days of two histories that begin at step `first`.
pub fn PastDays.learn(first: Int, street: [F64?], courtyard: [F64?], routine: Routine) -> PastDays {
  var days = List<PastDay>()
  for midnight in (-first).floor_mod(steps.per_day)..street.size - steps.per_day by steps.per_day {
    leveled = Outdoors {
      street: level_day(street[midnight..]) else continue,
      courtyard: level_day(courtyard[midnight..]) else continue,
    }

    readings = street[midnight..midnight + steps.per_day].filter_map(celsius => celsius)
    (low, high) = extremes(readings)
    has_warmed = step_at_hour(6, first + midnight, routine) is some(dawn)
      and step_at_hour(15, first + midnight, routine) is some(afternoon)
      and readings[afternoon] > readings[dawn]
    days.push(PastDay { leveled, swing: high - low, has_warmed })
  }

  textbook = List.filled_by(steps.per_day, step => {
    textbook_shape(
      routine.minute_at(steps.start((first + street.size).round_up(steps.per_day) + step))
    )
  })

  PastDays { days, textbook }
}

// How far into the day from step `first` the wall clock reaches this hour, unless it skips it.
fn step_at_hour(hour: Int, first: Int, routine: Routine) -> Size? {
  for step in 0..steps.per_day {
    if 0 <= routine.minute_at(steps.start(first + step)) - hour * 60 < steps.minutes { return step }
  }

  none
}

fn PastDay.is_like(self, forecast: Forecast) -> Bool {
  swing = forecast.high - forecast.low
  @has_warmed and (@swing - swing).abs() <= swing / 3.0 + rounding_error
}

// The mean of the days that were like this forecast.
fn PastDays.usual_day(self, forecast: Forecast) -> Outdoors {
  days = @days.filter(day => day.is_like(forecast)).map(day => day.leveled)
  if not days.is_empty() {
    day = Outdoors { street: mean_day(days, :street), courtyard: mean_day(days, :courtyard) }
    (low, high) = extremes(day.street)
    if high - low >= least_range { return day }
  }

  Outdoors { street: @textbook, courtyard: @textbook }
}

// A history's first day, tilted so that it ends where it began. It's none if the day has a gap.
fn level_day(history: [F64?]) -> List<F64>? {
  drift = (try history[steps.per_day]) - (try history[0])
  var day = List<F64>()
  for step in 0..steps.per_day {
    day.push((try history[step]) - drift * F64(step) / F64(steps.per_day))
  }

  day
}

fn mean_day(days: [Outdoors], side: Side) -> List<F64> {
  List.filled_by(steps.per_day, step => days.sum(day => day.on(side)[step]) / F64(days.size))
}

// Runs from -1 at six in the morning to 1 at three in the afternoon, and back.
fn textbook_shape(minute_of_day: Int) -> F64 {
  hours = F64((minute_of_day - 6 * 60).floor_mod(minutes_per_day)) / 60.0
  if hours < 9.0 { -(pi * hours / 9.0).cos() } else { (pi * (hours - 9.0) / 15.0).cos() }
}

fn extremes(day: [F64]) -> (F64, F64) {
  (day.min() else panic("a day has steps"), day.max() else panic("a day has steps"))
}

// One side's temperature at each of `count` steps from `first`, when its thermometer says
// `current`.
pub fn PastDays.project(
  self,
  forecast: Forecast,
  side: Side,
  current: F64,
  first: Int,
  count: Size,
) -> List<F64> {
  usual = @usual_day(forecast)
  (usual_low, usual_high) = extremes(usual.street)
  stretch = (forecast.high - forecast.low) / (usual_high - usual_low)
  expected = List.filled_by(count, index => {
    forecast.low + stretch * (usual.on(side)[(first + index).floor_mod(steps.per_day)] - usual_low)
  })

  List.filled_by(count, index => {
    expected[index] + (current - expected[0]) * (-F64(index) / F64(fading_steps)).exp()
  })
}
