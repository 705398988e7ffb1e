// The caretaker's, the porter's and the guests' hours, by the clock on the wall.
import json { Json }
import time { TimeOfDay }
import zone { Zone }
import ./diary { round_length }

pub const minutes_per_day = 24 * 60

// A part of every day, which may run past midnight. It includes `from`, and not `until`.
pub data Hours { from: TimeOfDay, until: TimeOfDay }
  where from.second == 0 and from.ms == 0 and until.second == 0 and until.ms == 0 and from != until,
    "must be two different times, in whole minutes"

pub Hours is Json

fn minute_of_day(time_of_day: TimeOfDay) -> Int { time_of_day.hour * 60 + time_of_day.minute }

// Whether these hours include the minute that's so far after midnight.
pub fn Hours.includes(self, minute: Int) -> Bool {
  require 0 <= minute < minutes_per_day

  // Going forward from `from`, that minute comes before `until` does.
  claim result
    == ((minute - @from.hour * 60 - @from.minute).floor_mod(1440)
      < ((@until.hour - @from.hour) * 60 + @until.minute - @from.minute).floor_mod(1440))

  (from, until) = (minute_of_day(@from), minute_of_day(@until))
  if from < until { from <= minute < until } else { minute >= from or minute < until }
}

pub fn Hours.covers(self, other: Hours) -> Bool {
  claim result == @has_all_of(other)

  for minute in 0..minutes_per_day {
    if other.includes(minute) and not @includes(minute) { return false }
  }

  true
}

// `rooms` names those that he can reach without waking a guest, and is none if that's all of them.
pub data Porter { on_duty: Hours, rounds_per_night: Size, rooms: List<Text>? = none }

pub Porter is Json

pub type Worker = caretaker | porter

// One of the caretaker's days or the porter's nights, each of which has its own limit of rounds.
pub data Shift { worker: Worker, date: Int }

pub data Routine {
  zone: Zone,
  sleep: Hours,
  guests_in: Hours,
  rounds_per_day: Size,
  porter: Porter? = none,
}

// The minutes that the wall clock has counted since 1970.
fn Routine.wall_minutes(self, at: Moment) -> Int {
  (at.seconds() + @zone.offset_at(at).seconds).floor_div(60)
}

pub fn Routine.minute_at(self, at: Moment) -> Int { @wall_minutes(at).floor_mod(minutes_per_day) }

pub fn Routine.is_asleep(self, at: Moment) -> Bool {
  claim result == @is_in_sleeping_hours(at)

  @sleep.includes(@minute_at(at))
}

pub fn Routine.has_guests(self, at: Moment) -> Bool { @guests_in.includes(@minute_at(at)) }

// Whether it's in a room's do-not-disturb hours, if it has any.
pub fn Routine.is_quiet(self, do_not_disturb: Hours?, at: Moment) -> Bool {
  claim result == (do_not_disturb is some(hours) and @is_during(hours, at))

  do_not_disturb is some(hours) and hours.includes(@minute_at(at))
}

// Whether those hours take any of what's left at `now` of a round that's set for `start`.
pub fn Routine.is_quiet_in_round(self, do_not_disturb: Hours?, start: Moment, now: Moment) -> Bool {
  claim result
    == (do_not_disturb is some(hours)
      and any minute in 0..20 { @is_during(hours, max(start + 1m * minute, now)) })

  if do_not_disturb is none { return false }
  for minute in 0..round_length / 1m {
    if @is_quiet(do_not_disturb, max(start + 1m * minute, now)) { return true }
  }

  false
}

// Numbers the caretaker's days. Each begins a round's length before he wakes, so that a round which
// he starts a little early counts for the day in which he finishes it.
pub fn Routine.day_of(self, at: Moment) -> Int {
  claim every day: Int { (result == day) == @is_on_day(at, day) }

  first_minute = minute_of_day(@sleep.until) - round_length / 1m
  (@wall_minutes(at) - first_minute).floor_div(minutes_per_day)
}

// Numbers the nights. One gives way to the next halfway through the caretaker's waking hours, so
// that editing anyone's hours doesn't move a round to another night.
pub fn Routine.night_of(self, at: Moment) -> Int {
  claim every night: Int { (result == night) == @is_in_night(at, night) }

  @night_of_minute(@wall_minutes(at))
}

fn Routine.night_of_minute(self, wall_minute: Int) -> Int {
  waking = minute_of_day(@sleep.until)
  minutes_awake = (minute_of_day(@sleep.from) - waking).floor_mod(minutes_per_day)
  midday = (waking + minutes_awake / 2).floor_mod(minutes_per_day)
  (wall_minute - midday).floor_div(minutes_per_day)
}

// The night of the porter's present duty or, between duties, of his next. It's none with no porter.
pub fn Routine.tonight(self, now: Moment) -> Int? {
  claim every night: Int { (result == night) == @is_tonight(now, night) }

  (porter, minute) = (try @porter, @wall_minutes(now))
  to_last_minute = (minute_of_day(porter.on_duty.until) - 1 - minute).floor_mod(minutes_per_day)
  @night_of_minute(minute + to_last_minute)
}

// Whose round it is, if its first key comes at this time. The porter isn't on duty on `night_off`.
pub fn Routine.worker_at(self, at: Moment, night_off: Int?) -> Worker {
  claim result == @whose_time(at, night_off)

  porter = @porter else return :caretaker
  if porter.on_duty.includes(@minute_at(at)) and night_off != @tonight(at) {
    :porter
  } else {
    :caretaker
  }
}

pub fn Routine.is_at_work(self, worker: Worker, at: Moment, night_off: Int?) -> Bool {
  claim result == @is_in_his_hours(worker, at, night_off)

  match worker {
    :caretaker => not @is_asleep(at)
    :porter => @worker_at(at, night_off) == :porter
  }
}

// The shift that a round of his counts for, if it begins at this time.
pub fn Routine.shift_of(self, worker: Worker, at: Moment) -> Shift {
  claim every shift: Shift { (result == shift) == @is_in_shift(worker, at, shift) }

  date = match worker {
    :caretaker => @day_of(at)
    :porter => @night_of(at)
  }

  Shift { worker, date }
}

pub fn Routine.limit_of(self, worker: Worker) -> Size {
  match worker {
    :caretaker => @rounds_per_day
    :porter => @porter?.rounds_per_night else 0
  }
}

pub fn Routine.can_reach(self, worker: Worker, room: Str) -> Bool {
  match worker {
    :caretaker => true
    :porter => @porter is some(porter) and not (porter.rooms is some(his) and not his.has(room))
  }
}

pub fn Routine.clock(self, at: Moment) -> Text { @zone.format("%H:%M", at) }

// The rest is what claims mean by their hours. It calls none of the code above, so that a slip
// there can't change the rules too.

spec fn seconds_after_midnight(clock: TimeOfDay) -> Int { 3600 * clock.hour + 60 * clock.minute }

spec fn Routine.wall_seconds(self, at: Moment) -> Int { at.seconds() + @zone.offset_at(at).seconds }

pub spec fn Hours.has_all_of(self, other: Hours) -> Bool {
  every minute in 0..1440 { @includes(minute) or not other.includes(minute) }
}

pub spec fn Routine.is_during(self, hours: Hours, at: Moment) -> Bool {
  (from, until) = (seconds_after_midnight(hours.from), seconds_after_midnight(hours.until))
  (@wall_seconds(at) - from).floor_mod(86_400) < (until - from).floor_mod(86_400)
}

pub spec fn Routine.is_in_sleeping_hours(self, at: Moment) -> Bool { @is_during(@sleep, at) }

pub spec fn Routine.whose_time(self, at: Moment, night_off: Int?) -> Worker {
  if night_off is some(night) and @is_tonight(at, night) { return :caretaker }
  if @porter is some(porter) and @is_during(porter.on_duty, at) { :porter } else { :caretaker }
}

pub spec fn Routine.is_in_his_hours(self, worker: Worker, at: Moment, night_off: Int?) -> Bool {
  match worker {
    :caretaker => not @is_in_sleeping_hours(at)
    :porter => @whose_time(at, night_off) == :porter
  }
}

// Whether it's on that day, counted from 1970, which begins twenty minutes before he wakes.
pub spec fn Routine.is_on_day(self, at: Moment, day: Int) -> Bool {
  start = 86_400 * day + seconds_after_midnight(@sleep.until) - 20 * 60
  start <= @wall_seconds(at) < start + 86_400
}

// A night begins on the minute that's halfway from waking to bedtime.
spec fn Routine.night_has(self, night: Int, wall_second: Int) -> Bool {
  (bedtime, waking) = (seconds_after_midnight(@sleep.from), seconds_after_midnight(@sleep.until))
  halfway = waking + (bedtime - waking).floor_mod(86_400) / 120 * 60
  start = 86_400 * night + halfway.floor_mod(86_400)
  start <= wall_second < start + 86_400
}

spec fn Routine.is_in_night(self, at: Moment, night: Int) -> Bool {
  @night_has(night, @wall_seconds(at))
}

// Whether that's the night in which the porter next comes off duty.
pub spec fn Routine.is_tonight(self, now: Moment, night: Int) -> Bool {
  porter = @porter else return false
  last_second = seconds_after_midnight(porter.on_duty.until) - 1
  @night_has(night, @wall_seconds(now) + (last_second - @wall_seconds(now)).floor_mod(86_400))
}

// Whether a round that this man begins at this time counts for that shift.
pub spec fn Routine.is_in_shift(self, worker: Worker, at: Moment, shift: Shift) -> Bool {
  worker == shift.worker and match worker {
    :caretaker => @is_on_day(at, shift.date)
    :porter => @is_in_night(at, shift.date)
  }
}

// This is true of every zone on Earth. A made-up one could stretch a day over more than two weeks.
pub spec fn Routine.is_within_a_day_of_utc(self) -> Bool {
  every at: Moment { -86_400 <= @zone.offset_at(at).seconds <= 86_400 }
}

// A duty is never split between two nights, where it would get two limits. So the rounds that the
// porter begins on duty are the ones that are counted as tonight's.
pub proof fn duty_is_one_night(routine: Routine, porter: Porter, at: Moment, night: Int) {
  require routine.porter == porter, routine.sleep.has_all_of(porter.on_duty)
  require routine.is_during(porter.on_duty, at)

  claim routine.is_in_night(at, night) == routine.is_tonight(at, night)

  (bedtime, waking) = (minute_of_day(routine.sleep.from), minute_of_day(routine.sleep.until))
  prove not porter.on_duty.includes(waking)
  prove not porter.on_duty.includes(
    (waking + (bedtime - waking).floor_mod(1440) / 2).floor_mod(1440)
  )
}
