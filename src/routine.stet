// The caretaker's, the porter's and the guests' hours, by the clock on the wall.
import json { Json }
import time { TimeOfDay }
import zone { Zone }
import ./diary { round_length }

pub const minutes_per_day = 24 * 60

// A part of every day, which may run past midnight. It includes `from`, and not `until`.
pub data Hours { from: TimeOfDay, until: TimeOfDay }
  where from.second == 0 and from.ms == 0 and until.second == 0 and until.ms == 0 and from != until,
    "must be two different times, in whole minutes"

pub Hours is Json

fn minute_of_day(time_of_day: TimeOfDay) -> Int { time_of_day.hour * 60 + time_of_day.minute }

// Whether these hours include the minute that's so far after midnight.
pub fn Hours.includes(self, minute: Int) -> Bool {
  require 0 <= minute < minutes_per_day

  // Going forward from `from`, that minute comes before `until` does.
  claim result
    == ((minute - @from.hour * 60 - @from.minute).floor_mod(1440)
      < ((@until.hour - @from.hour) * 60 + @until.minute - @from.minute).floor_mod(1440))

  (from, until) = (minute_of_day(@from), minute_of_day(@until))
  if from < until { from <= minute < until } else { minute >= from or minute < until }
}

pub fn Hours.covers(self, other: Hours) -> Bool {
  for minute in 0..minutes_per_day {
    if other.includes(minute) and not @includes(minute) { return false }
  }

  true
}

// `rooms` names those that he can reach without waking a guest, and is none if that's all of them.
pub data Porter { on_duty: Hours, rounds_per_night: Size, rooms: List<Text>? = none }

pub Porter is Json

pub data Routine {
  zone: Zone,
  sleep: Hours,
  guests_in: Hours,
  rounds_per_day: Size,
  porter: Porter? = none,
}

// The minutes that the wall clock has counted since 1970.
fn Routine.wall_minutes(self, at: Moment) -> Int {
  (at.seconds() + @zone.offset_at(at).seconds).floor_div(60)
}

pub fn Routine.minute_at(self, at: Moment) -> Int { @wall_minutes(at).floor_mod(minutes_per_day) }

pub fn Routine.is_asleep(self, at: Moment) -> Bool {
  claim result == @is_in_sleeping_hours(at)

  @sleep.includes(@minute_at(at))
}

pub fn Routine.has_guests(self, at: Moment) -> Bool { @guests_in.includes(@minute_at(at)) }

// Numbers the caretaker's days. Each begins a round's length before he wakes, so that a round which
// he starts a little early counts for the day in which he finishes it.
pub fn Routine.day_of(self, at: Moment) -> Int {
  claim every day: Int { (result == day) == @is_on_day(at, day) }

  first_minute = minute_of_day(@sleep.until) - round_length / 1m
  (@wall_minutes(at) - first_minute).floor_div(minutes_per_day)
}

pub fn Routine.clock(self, at: Moment) -> Text { @zone.format("%H:%M", at) }

// The rest is what claims mean by his hours. It calls none of the code above, so that a slip there
// can't change the rules too.

spec fn seconds_after_midnight(clock: TimeOfDay) -> Int { 3600 * clock.hour + 60 * clock.minute }

spec fn Routine.wall_seconds(self, at: Moment) -> Int { at.seconds() + @zone.offset_at(at).seconds }

pub spec fn Routine.is_in_sleeping_hours(self, at: Moment) -> Bool {
  (bedtime, waking) = (seconds_after_midnight(@sleep.from), seconds_after_midnight(@sleep.until))
  (@wall_seconds(at) - bedtime).floor_mod(86_400) < (waking - bedtime).floor_mod(86_400)
}

// Whether it's on that day, counted from 1970, which begins twenty minutes before he wakes.
pub spec fn Routine.is_on_day(self, at: Moment, day: Int) -> Bool {
  start = 86_400 * day + seconds_after_midnight(@sleep.until) - 20 * 60
  start <= @wall_seconds(at) < start + 86_400
}

// This is true of every zone on Earth. A made-up one could stretch a day over more than two weeks.
pub spec fn Routine.is_within_a_day_of_utc(self) -> Bool {
  every at: Moment { -86_400 <= @zone.offset_at(at).seconds <= 86_400 }
}
