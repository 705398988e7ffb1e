// All that the panel knows, and when it learns and plans again. There are no ports here, so the
// caller says what time it is.
import ./advice { Advice, Change, Round }
import ./diary { Diary }
import ./due_round { DueRound, is_awaited, is_awaited_in_silence }
import ./house { Celsius, House, Room }
import ./outlook { Facts, Knowledge, Plan, Projection }
import ./thermometers { Reading, Thermometers }
import ./weather { Forecast }
import ./workload { Workload, rounds_made, shift_is_recent }

const learning_interval = 3h

// How the rounds stood before a key.
type Snapshot { due_round: DueRound?, rounds: List<Round>, night_off: Int? }

pub type Panel {
  pub readonly facts: Facts,
  pub readonly knowledge: Knowledge,
  // This is private so that its rounds can only be seen through `advice`.
  plan: Plan,
  has_new_readings: Bool = false,
  // There's one for each of the latest keys, for as long as they can be taken back.
  snapshots: List<Snapshot> = [],
}
  claim @facts.thermometers.silent_after == @facts.house.silent_after

  // Only a room's key changes which rooms are open or the rounds made.
  claim every method except [toggle] { keeps_his_record((old self).facts.diary, @facts.diary) }

  // Only a room's key or the porter's resumes a finished round.
  claim every method except [toggle, toggle_porter] {
    stays_finished((old self).facts.diary, @facts.diary)
  }

  // Only the porter's key marks him as away, or brings him back.
  claim every method except [toggle_porter] {
    @facts.diary.night_off == (old self).facts.diary.night_off
  }

  // A room that's silent stays in its round until the time is up, its man's hours end or its
  // do-not-disturb hours begin, and keeps the round unfinished.
  claim every method except [toggle] { outlasts_silence((old self).facts.diary, @facts) }

  // A plan is only ever replaced by one that's projected from the panel's own facts.
  claim every method {
    identical(@plan, (old self).plan) or @facts.are_projected_by(@plan, @knowledge)
  }

spec fn outlasts_silence(before: Diary, facts: Facts) -> Bool {
  every room in facts.house.rooms {
    if is_awaited_in_silence(room, before, facts) {
      is_awaited(room, facts.diary.due_round, facts.diary, facts.now)
        and before.due_round is some(earlier)
        and facts.diary.due_round is some(due)
        and due.from >= earlier.from
        and (before.has_finished_round() or not facts.diary.has_finished_round())
    }
  }
}

spec fn keeps_his_record(before: Diary, after: Diary) -> Bool {
  after.presses() == before.presses()
    and every room: Text { after.is_open(room) == before.is_open(room) }
}

spec fn stays_finished(before: Diary, after: Diary) -> Bool {
  after.has_finished_round() or not before.has_finished_round()
}

pub fn Panel.new(take house: House, take diary: Diary, now: Moment) -> Panel {
  claim identical(result.facts.house, house) and identical(result.facts.diary, diary)

  facts = Facts { thermometers: Thermometers.new(house), house, diary, now }

  // No reading has been recorded yet, so the first `advance` has to learn again.
  knowledge = Knowledge { ..facts.learn(), learned_at: now - learning_interval }
  Panel { facts, knowledge, plan: Plan { made_at: now } }
}

// Call `advance` after a batch of these.
pub fn Panel.record(edit self, name: Str, reading: Reading, now: Moment) {
  @facts.thermometers.record(name, reading, now)
  @has_new_readings = true
}

pub fn Panel.advance(edit self, now: Moment) {
  // No plan outlasts the minute in which it was made.
  claim @facts.now == now and @plan.made_at.round_down(1m) == now.round_down(1m)

  @facts.now = now
  if (now - @knowledge.learned_at).abs() >= learning_interval {
    @facts.thermometers.forget_old(now)
    @knowledge = @facts.learn()
  }

  if not @facts.diary.can_take_back(now) { @snapshots.clear() }

  is_new_minute = now.round_down(1m) != @plan.made_at.round_down(1m)
  if is_new_minute
      or not @plan_has_the_right_rooms()
      or @plan_is_overruled()
      or @due_round_needs_review()
      or @readings_bring_a_last_chance() {
    @replan()
  }

  @has_new_readings = false
}

// This can't wait for the next minute, which may be his bedtime.
fn Panel.readings_bring_a_last_chance(self) -> Bool {
  @has_new_readings and shuttings(@last_chance_rooms()).any(change => not @due_now().has(change))
}

// Its time may be up, or a reading may show that an opening would let in warm air later.
fn Panel.due_round_needs_review(self) -> Bool {
  due = @facts.due_round() else return @facts.diary.due_round is not none
  @has_new_readings and due.requests.any(request => request.opens)
}

fn Panel.plan_is_overruled(self) -> Bool {
  @advice().rounds.sum(round => round.changes.size) < @plan.rounds.sum(round => round.changes.size)
}

// This is false once a thermometer has fallen silent or come back.
fn Panel.plan_has_the_right_rooms(self) -> Bool {
  @facts.diary.forecast is none
    or @facts.house.rooms.all(
      room => @plan.projections.has(room.name) == (@facts.silent_thermometer(room) is none)
    )
}

// Someone has just opened or shut this room.
pub fn Panel.toggle(edit self, room: Str) {
  // It flips that room, and no other.
  claim every other: Text {
    (@facts.diary.is_open(other) != (old @facts).diary.is_open(other)) == (other == room)
  }

  // The key is put down to the man whose time it is. Today's and tonight's counts of rounds are
  // what they would be if nothing were forgotten.
  spec was = old @facts
  spec routine = was.house.routine
  spec unforgotten =
    was.diary.presses_after(room, was.now, routine.whose_time(was.now, was.diary.night_off))
  spec today = routine.shift_of(:caretaker, was.now)
  spec tonight = routine.shift_of(:porter, was.now)
  claim if routine.is_within_a_day_of_utc() {
    every shift in [today, tonight] {
      rounds_made(@facts.diary.presses(), routine, shift)
        == rounds_made(unforgotten, routine, shift)
    }
  }

  // Unless it takes back a slip, the round goes on waiting for its other rooms that are silent.
  claim every other in was.house.rooms {
    if other.name != room
        and is_awaited_in_silence(other, was.diary, was)
        and not was.diary.is_taking_back(room, was.now) {
      is_awaited(other, @facts.diary.due_round, @facts.diary, @facts.now)
        and not @facts.diary.has_finished_round()
    }
  }

  is_taking_back = @facts.diary.is_taking_back(room, @facts.now)
  if not is_taking_back {
    @snapshots.push(Snapshot {
      due_round: @facts.diary.due_round,
      rounds: @plan.rounds,
      night_off: @facts.diary.night_off,
    })
  }

  @facts.diary.toggle(room, @facts.now, @facts.worker_at(@facts.now))
  proof shift_is_recent(@facts.diary.presses(), routine, @facts.now, today)
  proof shift_is_recent(@facts.diary.presses(), routine, @facts.now, tonight)
  @facts.diary.forget_old(@facts.now)
  proof shift_is_recent(@facts.diary.presses(), routine, @facts.now, today)
  proof shift_is_recent(@facts.diary.presses(), routine, @facts.now, tonight)
  if not is_taking_back {
    @facts.diary.due_round = due_round.after_key(@facts, room)
  } else if @snapshots.pop() is some(before) {
    // The search starts from the last plan, which the slip may have brought forward.
    (@facts.diary.due_round, @plan.rounds) = (before.due_round, before.rounds)

    // The porter's key may have come since, and its call isn't taken back.
    if @facts.diary.night_off != before.night_off {
      call_for_porters_rooms(edit @facts, @knowledge, @plan.rounds)
    }
  } else {
    // The slip was made before a restart, and there's no telling what it added to the round.
    @facts.diary.due_round = none
  }

  @replan()
}

pub fn Panel.enter_forecast(edit self, forecast: Forecast) {
  @facts.diary.forecast = forecast

  // What he was asked to do rested on the old forecast. Only a silent room can't be planned afresh.
  @facts.diary.due_round = due_round.after_advice(@facts, [])
  @replan()
}

// Marks the porter as away tonight, or brings him back.
pub fn Panel.toggle_porter(edit self) {
  claim every night: Int {
    if @facts.house.routine.is_tonight(@facts.now, night) {
      (@facts.diary.night_off == night) != ((old @facts).diary.night_off == night)
    }
  }

  // Bringing him back resumes no round.
  claim if @facts.diary.night_off is none { stays_finished((old @facts).diary, @facts.diary) }

  tonight = @facts.house.routine.tonight(@facts.now)
  @facts.diary.night_off = if @facts.diary.night_off == tonight { none } else { tonight }
  @facts.diary.due_round = due_round.after_porter_key(@facts)
  call_for_porters_rooms(edit @facts, @knowledge, @plan.rounds)
  @replan()
}

// If the porter's away, this calls the caretaker to shut what the last plan left for him, unless a
// later round could. Unlike any other call, it resumes a round that he has finished.
fn call_for_porters_rooms(edit facts: Facts, knowledge: Knowledge, last_plan: [Round]) {
  claim outlasts_silence((old facts).diary, facts)
  claim every room in facts.house.rooms {
    if is_awaited_in_silence(room, (old facts).diary, facts) {
      is_awaited_in_silence(room, facts.diary, facts)
    }
  }

  if facts.diary.night_off is none { return }
  workload = Workload.of(facts.diary, facts.house.routine, facts.now)
  last_chances = facts.last_chance_rooms(knowledge, workload)
    .filter(room => facts.is_left_for_porter(room, last_plan))
  if last_chances.is_empty() { return }
  facts.diary.due_round = due_round.after_call(facts, last_chances)
  facts.diary.resume_round(facts.now)
}

fn Panel.replan(edit self) {
  claim keeps_his_record((old @facts).diary, @facts.diary)
  claim stays_finished((old @facts).diary, @facts.diary)
  claim @facts.are_projected_by(@plan, @knowledge)

  // A round is finished as soon as nothing is due and none of its rooms is silent, and no sooner.
  claim if not (old @facts).diary.has_finished_round() and not @facts.diary.presses().is_empty() {
    @facts.diary.has_finished_round()
      == ((every round in @plan.rounds { round.at > @facts.now })
        and every room in @facts.house.rooms {
          not is_awaited_in_silence(room, (old @facts).diary, @facts)
        })
  }

  has_suspended_room = due_round.has_suspended_room(@facts)

  // It may be too near the end of his hours for a round that he hasn't been called to.
  last_chances = @last_chance_rooms()
  if @facts.due_round() is none {
    @facts.diary.due_round = due_round.after_advice(@facts, shuttings(last_chances))
  }

  @plan = @facts.plan(@knowledge, @workload(), @plan.rounds, last_chances)
  is_finished = @plan.rounds.all(round => round.at > @facts.now) and not has_suspended_room
  @facts.diary.due_round = due_round.after_advice(@facts, @due_now())
  if is_finished { @facts.diary.finish_round() }
}

fn Panel.last_chance_rooms(self) -> List<Room> {
  workload = @workload()
  if workload.has_just_finished() { [] } else { @facts.last_chance_rooms(@knowledge, workload) }
}

fn shuttings(rooms: [Room]) -> List<Change> { rooms.map(room => Change { room, opens: false }) }

fn Panel.due_now(self) -> List<Change> {
  @advice().rounds.filter(round => round.at <= @facts.now).flat_map(round => round.changes)
}

pub fn Panel.workload(self) -> Workload {
  Workload.of(@facts.diary, @facts.house.routine, @facts.now)
}

pub fn Panel.advice(self) -> Advice {
  // It's vetted against the present facts, and never remembered from earlier ones.
  claim result.rounds == Advice.vet(@plan, @facts).rounds

  Advice.vet(@plan, @facts)
}

pub fn Panel.projection(self, room: Room) -> read Projection? { @plan.projections.get(room.name) }

// What the thermometer of this name says now, or none if it's silent.
pub fn Panel.temperature(self, name: Str) -> Celsius? {
  @facts.thermometers.current(name, @facts.now)
}
