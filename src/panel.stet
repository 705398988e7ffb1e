// All that the panel knows, and when it learns and plans again. There are no ports here, so the
// caller says what time it is.
import ./advice { Advice }
import ./diary { Diary, keeps_his_record, stays_finished }
import ./due_round { DueRound, is_awaited, is_awaited_in_silence, outlasts_silence }
import ./house { Celsius, House, Room }
import ./outlook { Facts, Knowledge, Plan, Projection }
import ./thermometers { Reading, Thermometers }
import ./weather { Forecast }
import ./workload { Workload, rounds_made, shift_is_recent }

const learning_interval = 3h

// How the rounds stood before a key.
type Snapshot { due_round: DueRound?, plan: Plan }

pub type Panel {
  pub readonly facts: Facts,
  pub readonly knowledge: Knowledge,
  // This is private so that its rounds can only be seen through `advice`.
  plan: Plan,
  has_new_readings: Bool = false,
  // There's one for each of the latest keys, for as long as they can be taken back.
  snapshots: List<Snapshot> = [],
}
  claim @facts.thermometers.silent_after == @facts.house.silent_after
  claim @plan.night_off == @facts.diary.night_off

  // Only a room's key changes which rooms are open or the rounds made.
  claim every method except [toggle] { keeps_his_record((old self).facts.diary, @facts.diary) }

  // Only a room's key or the porter's resumes a finished round.
  claim every method except [toggle, toggle_porter] {
    stays_finished((old self).facts.diary, @facts.diary)
  }

  // Only the porter's key marks him as away, or brings him back.
  claim every method except [toggle_porter] {
    @facts.diary.night_off == (old self).facts.diary.night_off
  }

  // A room that's silent stays in its round until the time is up, its man's hours end or its
  // do-not-disturb hours begin, and keeps the round unfinished.
  claim every method except [toggle] { outlasts_silence((old self).facts.diary, @facts) }

  // A plan is only ever replaced by one that's projected from the panel's own facts.
  claim every method {
    identical(@plan, (old self).plan) or @facts.are_projected_by(@plan, @knowledge)
  }

pub fn Panel.new(take house: House, take diary: Diary, now: Moment) -> Panel {
  claim identical(result.facts.house, house) and identical(result.facts.diary, diary)

  facts = Facts { thermometers: Thermometers.new(house), house, diary, now }

  // No reading has been recorded yet, so the first `advance` has to learn again.
  knowledge = Knowledge { ..facts.learn(), learned_at: now - learning_interval }
  plan = Plan { made_at: now, night_off: facts.diary.night_off }
  Panel { facts, knowledge, plan }
}

// Call `advance` after a batch of these.
pub fn Panel.record(edit self, name: Str, reading: Reading, now: Moment) {
  @facts.thermometers.record(name, reading, now)
  @has_new_readings = true
}

pub fn Panel.advance(edit self, now: Moment) {
  // No plan outlasts the minute in which it was made.
  claim @facts.now == now and @plan.made_at.round_down(1m) == now.round_down(1m)

  @facts.now = now
  if (now - @knowledge.learned_at).abs() >= learning_interval {
    @facts.thermometers.forget_old(now)
    @knowledge = @facts.learn()
  }

  if not @facts.diary.can_take_back(now) { @snapshots.clear() }

  is_new_minute = now.round_down(1m) != @plan.made_at.round_down(1m)
  if is_new_minute
      or not @plan_has_the_right_rooms()
      or @plan_is_overruled()
      or @due_round_needs_review()
      or @readings_bring_a_last_chance() {
    @plan = due_round.replan(edit @facts, @knowledge, @plan)
  }

  @has_new_readings = false
}

// This can't wait for the next minute, which may be his bedtime.
fn Panel.readings_bring_a_last_chance(self) -> Bool {
  @has_new_readings and due_round.misses_last_chance(@facts, @knowledge, @plan)
}

// Its time may be up, or a reading may show that an opening would let in warm air later.
fn Panel.due_round_needs_review(self) -> Bool {
  due = @facts.due_round() else return @facts.diary.due_round is not none
  @has_new_readings and due.requests.any(request => request.opens)
}

fn Panel.plan_is_overruled(self) -> Bool {
  @advice().rounds.sum(round => round.changes.size) < @plan.rounds.sum(round => round.changes.size)
}

// This is false once a thermometer has fallen silent or come back.
fn Panel.plan_has_the_right_rooms(self) -> Bool {
  @facts.diary.forecast is none
    or @facts.house.rooms.all(
      room => @plan.projections.has(room.name) == (@facts.silent_thermometer(room) is none)
    )
}

// Someone has just opened or shut this room.
pub fn Panel.toggle(edit self, room: Str) {
  // It flips that room, and no other.
  claim every other: Text {
    (@facts.diary.is_open(other) != (old @facts).diary.is_open(other)) == (other == room)
  }

  // The key is put down to the man whose time it is. Today's and tonight's counts of rounds are
  // what they would be if nothing were forgotten.
  spec was = old @facts
  spec routine = was.house.routine
  spec unforgotten =
    was.diary.presses_after(room, was.now, routine.whose_time(was.now, was.diary.night_off))
  spec today = routine.shift_of(:caretaker, was.now)
  spec tonight = routine.shift_of(:porter, was.now)
  claim if routine.is_within_a_day_of_utc() {
    every shift in [today, tonight] {
      rounds_made(@facts.diary.presses(), routine, shift)
        == rounds_made(unforgotten, routine, shift)
    }
  }

  // Unless it takes back a slip, the round goes on waiting for its other rooms that are silent.
  claim every other in was.house.rooms {
    if other.name != room
        and is_awaited_in_silence(other, was.diary, was)
        and not was.diary.is_taking_back(room, was.now) {
      is_awaited(other, @facts.diary.due_round, @facts.diary, @facts.now)
        and not @facts.diary.has_finished_round()
    }
  }

  is_taking_back = @facts.diary.is_taking_back(room, @facts.now)
  if not is_taking_back {
    @snapshots.push(Snapshot { due_round: @facts.diary.due_round, plan: @plan })
  }

  @facts.diary.toggle(room, @facts.now, @facts.worker_at(@facts.now))
  proof shift_is_recent(@facts.diary.presses(), routine, @facts.now, today)
  proof shift_is_recent(@facts.diary.presses(), routine, @facts.now, tonight)
  @facts.diary.forget_old(@facts.now)
  proof shift_is_recent(@facts.diary.presses(), routine, @facts.now, today)
  proof shift_is_recent(@facts.diary.presses(), routine, @facts.now, tonight)
  if not is_taking_back {
    @facts.diary.due_round = due_round.after_key(@facts, room)
  } else if @snapshots.pop() is some(before) {
    // The next plan is made from the last, which the slip may have brought forward.
    (@facts.diary.due_round, @plan) = (before.due_round, before.plan)
  } else {
    // The slip was made before a restart, and there's no telling what it added to the round.
    @facts.diary.due_round = none
  }

  @plan = due_round.replan(edit @facts, @knowledge, @plan)
}

pub fn Panel.enter_forecast(edit self, forecast: Forecast) {
  @facts.diary.forecast = forecast

  // What he was asked to do rested on the old forecast.
  @facts.diary.due_round = due_round.let_go(@facts)
  @plan = due_round.replan(edit @facts, @knowledge, @plan)
}

// Marks the porter as away tonight, or brings him back.
pub fn Panel.toggle_porter(edit self) {
  claim every night: Int {
    if @facts.house.routine.is_tonight(@facts.now, night) {
      (@facts.diary.night_off == night) != ((old @facts).diary.night_off == night)
    }
  }

  // Bringing him back resumes no round.
  claim if @facts.diary.night_off is none { stays_finished((old @facts).diary, @facts.diary) }

  tonight = @facts.house.routine.tonight(@facts.now)
  @facts.diary.night_off = if @facts.diary.night_off == tonight { none } else { tonight }
  @facts.diary.due_round = due_round.after_porter_key(@facts)
  @plan = due_round.replan(edit @facts, @knowledge, @plan)
}

pub fn Panel.workload(self) -> Workload { @facts.workload() }

pub fn Panel.advice(self) -> Advice {
  // It's vetted against the present facts, and never remembered from earlier ones.
  claim result.rounds == Advice.vet(@plan, @facts).rounds

  Advice.vet(@plan, @facts)
}

pub fn Panel.projection(self, room: Room) -> read Projection? { @plan.projections.get(room.name) }

// What the thermometer of this name says now, or none if it's silent.
pub fn Panel.temperature(self, name: Str) -> Celsius? {
  @facts.thermometers.current(name, @facts.now)
}
