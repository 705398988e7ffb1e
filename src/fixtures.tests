// What several modules' tests share.
import math { pi }
import time
import ./advice { Change, Round }
import ./airing { Prospect, horizon }
import ./diary { Diary }
import ./due_round { DueRound, Request }
import ./heat { Heat, Response }
import ./house { Celsius, House }
import ./houses { HouseFile, example }
import ./panel { Panel }
import ./routine { Hours }
import ./steps
import ./thermometers { Reading }
import ./weather { Forecast }

pub fn example_house() -> House { example().house() }

// A time such as "18:30", in UTC, on that day of July 2027.
pub fn july(day: Int, clock: Str) -> Moment {
  time.parse("2027-07-{day.zero_pad(2)}T{clock}:00Z") else panic("that isn't a time")
}

pub fn hours(from: Str, until: Str) -> Hours {
  Hours {
    from: time.TimeOfDay.parse(from) else panic("that isn't a time"),
    until: time.TimeOfDay.parse(until) else panic("that isn't a time"),
  }
}

// A shut bedroom at noon on July 1. Outside it's 35 degrees at three, and 17 twelve hours later.
pub fn bedroom_at_noon(celsius: F64 = 26.0) -> Prospect {
  Prospect {
    first: steps.containing(july(1, "12:00")),
    response: Response {},
    heat: Heat { air: celsius, walls: celsius },
    is_open: false,
    outside: List.filled_by(horizon + 1, step => 26.0 + 9.0 * (pi * F64(step - 18) / 72.0).cos()),
    importance: 1.0,
    weights: List.filled(horizon, 1.0),
    comfortable: 20.0,
  }
}

// Has every thermometer but the `silent` one report, with all the rooms at 27 degrees.
pub fn report(edit panel: Panel, at: Moment, outside: Celsius, silent: Str = "") {
  readings = panel.facts.house.rooms.map(room => ("{room.name}", Celsius(27.0)))
    + [("street", outside), ("courtyard", outside)]
  for (name, celsius) in readings {
    if name != silent {
      panel.record(name, Reading { at, celsius }, at) catch e { panic("{e}") }
    }
  }

  panel.advance(at)
}

// A panel that has just been installed on July 1, and has been given a forecast.
pub fn panel_at(clock: Str, outside: Celsius, house: House = example_house()) -> Panel {
  now = july(1, clock)
  var panel = Panel.new(house, Diary.new(now), now)
  report(edit panel, now, outside)
  panel.enter_forecast(Forecast { entered_at: now, low: 17.0, high: 35.0 })
  panel
}

// The changes that the screen shows as due now.
pub fn due_now(panel: Panel) -> List<Change> {
  panel.advice().rounds
    .filter(round => round.at <= panel.facts.now)
    .flat_map(round => round.changes)
}

pub fn rooms_due(panel: Panel) -> Size { due_now(panel).size }

pub fn shuts_now(panel: Panel) -> List<Text> {
  due_now(panel).filter(change => not change.opens).map(change => "{change.room.name}")
}

pub fn next_round(panel: Panel) -> Round { panel.advice().rounds[0] }

pub fn is_advised(panel: Panel, name: Str) -> Bool {
  panel.advice().rounds.any(round => round.changes.any(change => change.room.name == name))
}

// Every room fell due at 21:02, and is due at 21:03 only because he has been told so.
pub fn waiting_for_him() -> Panel {
  var panel = panel_at("21:02", 22.0)
  expect rooms_due(panel) == 5
  report(edit panel, july(1, "21:03"), 26.9)
  expect rooms_due(panel) == 5
  panel
}

// The panel starts at that time with a round due to open every room, whatever it would have
// planned.
pub fn told_to_open(
  described: HouseFile,
  clock: Str,
  outside: Celsius,
  low: Celsius = 14.0,
  high: Celsius = 25.0,
) -> Panel {
  now = july(1, clock)
  var diary = Diary.new(now)
  diary.forecast = Forecast { entered_at: now, low, high }
  requests = described.rooms.map(room => Request { room: room.name, opens: true })
  diary.due_round = DueRound { from: now, requests }
  var panel = Panel.new(described.house(), diary, now)
  report(edit panel, now, outside)
  panel
}

// The hours since midnight in UTC.
pub fn hour_of(at: Moment) -> F64 { F64(at.seconds().floor_mod(86_400)) / 3600.0 }

// The air at that hour, on a day that runs smoothly up from `low` to `high` at 15:00, and back.
pub fn smooth_day(hour: F64, low: F64, high: F64, low_hour: F64 = 6.0) -> F64 {
  (since_low, rise) =
    (hour - low_hour + (if hour < low_hour { 24.0 } else { 0.0 }), 15.0 - low_hour)
  phase = if since_low < rise { since_low / rise } else { (24.0 - since_low) / (24.0 - rise) }
  low + (high - low) * (1.0 - (pi * phase).cos()) / 2.0
}

// Readings five minutes apart for the days before `end`, with every room at 27 degrees. `outside`
// gives the street's and the courtyard's air at each hour.
pub fn past_readings(
  end: Moment,
  days: Size,
  outside: fn(F64) -> (F64, F64),
) -> List<(Text, Reading)> {
  var readings = List<(Text, Reading)>()
  rooms = example_house().rooms.map(room => ("{room.name}", 27.0))
  for ago in reverse 0..days * 24 * 12 + 1 {
    at = end.round_down(5m) - 5m * ago
    (street, courtyard) = outside(hour_of(at))
    for (name, celsius) in rooms + [("street", street), ("courtyard", courtyard)] {
      readings.push((name, Reading { at, celsius: (celsius * 10.0).round() / 10.0 }))
    }
  }

  readings
}
