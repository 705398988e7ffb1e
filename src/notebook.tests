// A slow, plain model that the panel is held against. The `Notebook` works out its answers without
// any of the panel's code, and a `Watch` does each thing to both and then compares them.
import json
import time
import ./advice { Change, Round }
import ./diary { Diary }
import ./fixtures { due_now }
import ./house { Celsius, House, Room }
import ./houses { example }
import ./panel { Panel, proposed_rounds }
import ./routine { Shift, Worker }
import ./steps
import ./thermometers { Reading }
import ./weather { Forecast }

// A round that he has been called to, and the changes that he can still count on.
type Call { by: Worker, fell_due: Moment, changes: List<Change> }

// `is_last` is set once nothing is due after that key, and no room that was called for is silent.
type Press { at: Moment, by: Worker, room: Text, call_before: Call?, is_last: Bool = false }

type Trip { at: Moment, by: Worker }

// The porter's hours, and how long after the caretaker's waking they begin and end.
pub table Duty | from: Str | until: Str | begins: Duration | ends: Duration {
  all_night    | "23:30"   | "06:30"    | 17h              | 24h
  part_time    | "23:45"   | "04:05"    | 17h + 15m        | 21h + 35m
}

// Cedar's do-not-disturb hours, how long after the caretaker's waking they begin, and their length.
pub table Guest | from: Str | until: Str | begins: Duration | length: Duration {
  sleeps_early  | "22:25"   | "07:15"    | 15h + 55m        | 8h + 50m
  sleeps_late   | "03:45"   | "14:00"    | 21h + 15m        | 10h + 15m
}

// The caretaker's own account of a few days, kept without any of the panel's code.
type Notebook {
  now: Moment,
  presses: List<Press> = [],
  readings: Map<Text, Reading> = Map(),
  call: Call? = none,
  has_steady_rooms: Bool = false,
  duty: Duty? = none,
  guest: Guest? = none,
  // When the duty ends that the porter is away for.
  away_until: Moment? = none,
}

// When the porter next comes off duty.
fn Duty.end_after(self, at: Moment) -> Moment {
  end = at - time_up(at) + @ends
  if at < end { end } else { end + 24h }
}

fn Notebook.whose(self, at: Moment) -> Worker {
  duty = @duty else return :caretaker
  is_on_duty = duty.begins <= time_up(at) < duty.ends and @away_until != duty.end_after(at)
  if is_on_duty { :porter } else { :caretaker }
}

fn Notebook.can_go(self, by: Worker, at: Moment) -> Bool {
  if by == :porter { @whose(at) == :porter } else { time_up(at) < 17h }
}

fn Notebook.disturbs(self, room: Room, at: Moment) -> Bool {
  room.name == "Cedar" and @guest is some(guest) and time_up(at - guest.begins) < guest.length
}

// Only a silent room stays in the call. If he's now to shut a room that the rounds `before` left
// for the porter, his last round may be resumed.
fn Notebook.press_p(edit self, before: [Round], due_after: [Change]) {
  left_for_porter = before
    .filter(round => @whose(round.at) == :porter)
    .flat_map(round => round.changes.filter(change => not change.opens))
  end = (@duty else panic("there's no porter")).end_after(@now)
  @away_until = if @away_until == end { none } else { end }
  if @away_until is not none and due_after.any(change => left_for_porter.has(change)) {
    if edit @presses.last() is some(last) { last.is_last = false }
  }

  @let_call_go()
}

fn Notebook.let_call_go(edit self) {
  call = @call else return
  silent = call.changes.filter(change => @is_warmer_outside(change.room) is none)
  @call = Call { ..call, changes: silent }
}

fn Notebook.press(edit self, room: Str) {
  if @presses.last() is some(last) and last.room == room and @now - last.at < 10s {
    @call = last.call_before
    _ = @presses.pop()
  } else {
    @presses.push(Press { at: @now, by: @whose(@now), room, call_before: @call })
    if edit @call is some(call) { call.changes.retain(change => change.room.name != room) }
  }
}

fn Notebook.is_open(self, room: Str) -> Bool {
  @presses.count(press => press.room == room) % 2 == 1
}

fn Notebook.trips(self) -> List<Trip> {
  var starts = List<Trip>()
  for press in @presses {
    if starts.all(start => press.at >= start.at + 20m) {
      starts.push(Trip { at: press.at, by: press.by })
    }
  }

  starts
}

fn Notebook.fresh_reading(self, name: Str) -> F64? {
  reading = try @readings.get(name)
  if @now - reading.at <= 15m { reading.celsius } else { none }
}

// Whether the air outside is warmer than the room's, or none if either thermometer is silent.
fn Notebook.is_warmer_outside(self, room: Room) -> Bool? {
  (try @fresh_reading(room.faces.name)) > (try @fresh_reading(room.name))
}

// A clock that shows midnight as he wakes at 06:30. By it he's up until 17:00.
fn by_his_clock(at: Moment) -> Moment { at - 6h - 30m }

// How long it is since 06:30.
fn time_up(at: Moment) -> Duration { by_his_clock(at) - by_his_clock(at).round_down(24h) }

// The caretaker's trip belongs to the day in which its twenty minutes end. By that clock, all of a
// porter's duty has one date.
fn Trip.date(self) -> time.Date {
  time.date(by_his_clock(if @by == :caretaker { @at + 20m } else { @at }))
}

fn Trip.count_with(self, trips: [Trip]) -> Size {
  trips.count(other => other.by == @by and other.date() == @date())
}

fn limit_of(by: Worker, panel: Panel) -> Size {
  routine = panel.facts.house.routine
  if by == :caretaker { return routine.rounds_per_day }
  (routine.porter else panic("there's no porter")).rounds_per_night
}

fn Notebook.check(edit self, panel: Panel) {
  (rounds, made, workload) = (panel.advice().rounds, @trips(), panel.workload())
  expect workload.made_in(workload.routine.shift_of(:caretaker, @now))
    == Trip { at: @now, by: :caretaker }.count_with(made)
  if @duty is some(duty) { @check_porter(panel, duty) }
  for room in panel.facts.house.rooms {
    expect panel.facts.diary.is_open(room.name) == @is_open(room.name)
  }

  expect rounds.map(round => round.changes) == proposed_rounds(panel).map(round => round.changes)
  expect rounds.map(round => round.at).is_sorted()
  planned = rounds.map(round => Trip { at: round.at, by: @whose(round.at) })
  asked = planned.filter(trip => made.all(start => trip.at >= start.at + 20m))
  for trip in planned {
    expect trip.count_with(made + asked) <= limit_of(trip.by, panel)
    expect @can_go(trip.by, trip.at) and panel.facts.worker_at(trip.at) == trip.by
    for other in made + asked {
      if other.by != trip.by { expect not (other.at <= trip.at < other.at + 20m) }
    }
  }

  if @presses.last() is some(last) and last.is_last { expect asked.size == rounds.size }
  for round in rounds {
    for change in round.changes {
      if @whose(round.at) == :porter { expect change.room.name is "Cedar" | "Roof room" | "Salon" }
      expect not @disturbs(change.room, round.at)
      if @disturbs(change.room, round.at.round_down(10m) + 19m) {
        was_shown = @call is some(call) and call.changes.has(change)
        expect round.at == @now and (was_shown or not change.opens)
      }

      if change.opens { @check_airing(change.room, round.at, rounds) }
      is_warmer = @is_warmer_outside(change.room) else panic("{change.room.name} is silent")
      if round.at > @now { continue }
      expect change.opens != @is_open(change.room.name)
      if change.opens { expect not is_warmer }
    }
  }

  @check_open_rooms(panel)
  @check_call(panel)
  is_idle = not (@call is some(call) and not call.changes.is_empty())
  if is_idle and edit @presses.last() is some(last) { last.is_last = true }
}

// A new opening is set forty minutes before its shutting, and one that has shown keeps twenty.
fn Notebook.check_airing(self, room: Room, at: Moment, rounds: [Round]) {
  shutting = rounds.first_where(
    round => round.at >= at and round.changes.has(Change { room, opens: false })
  ) else return
  was_shown = at == @now and @call is some(call) and call.changes.has(Change { room, opens: true })
  expect shutting.at >= (if was_shown { at + 20m } else { at.round_down(10m) + 40m })
}

fn Notebook.check_porter(self, panel: Panel, duty: Duty) {
  end = duty.end_after(@now)
  night = panel.facts.house.routine.tonight(@now) else panic("there's a porter")
  expect (panel.facts.diary.night_off == night) == (@away_until == end)
  expect panel.workload().made_in(Shift { worker: :porter, date: night })
    == Trip { at: end - 1m, by: :porter }.count_with(@trips())

  // Whatever a room's projection counts on, a round that someone can be sent on does it.
  rounds = panel.advice().rounds
  for room in panel.facts.house.rooms {
    var is_open = @is_open(room.name)
    for index, point in (panel.projection(room) else continue).points {
      at = max(steps.start(steps.containing(@now) + index), @now)
      change = Change { room, opens: not is_open }
      if rounds.any(round => round.at == at and round.changes.has(change)) { is_open = not is_open }
      expect point.is_open == is_open
    }
  }
}

// Whether anyone could be sent to this room then, whatever else is planned.
fn Notebook.could_send(self, panel: Panel, room: Room, at: Moment) -> Bool {
  (trip, made) = (Trip { at, by: @whose(at) }, @trips())
  is_his = trip.by == :caretaker or room.name is "Cedar" | "Roof room" | "Salon"
  if not is_his or not @can_go(trip.by, at) or @disturbs(room, at) { return false }
  if at > @now and (not @can_go(trip.by, at + 19m) or @disturbs(room, at + 19m)) { return false }
  rounds_left = limit_of(trip.by, panel) - trip.count_with(made)
  begun = made.first_where(start => at < start.at + 20m) else return rounds_left > 0
  is_finished = @presses.last() is some(last) and last.is_last
  at == @now and not is_finished and trip.count_with([begun]) == 1 and rounds_left >= 0
}

// If a room is to stand open until the air is warmer, and only a round now could shut it before
// then, that round is due.
fn Notebook.check_open_rooms(self, panel: Panel) {
  for room in panel.facts.house.rooms {
    if not @is_open(room.name) or not @could_send(panel, room, @now) { continue }
    for index, point in (panel.projection(room) else continue).points {
      if point.outside > point.air {
        expect due_now(panel).has(Change { room, opens: false })
        break
      }

      at = steps.start(steps.containing(@now) + index)
      if not point.is_open or (index > 0 and @could_send(panel, room, at)) { break }
    }
  }
}

// He notes each NOW that he sees, and holds the panel to it.
fn Notebook.check_call(edit self, panel: Panel) {
  (trips, shown) = (@trips(), due_now(panel))
  if @call is some(call) {
    began = trips.first_where(trip => call.fell_due <= trip.at < call.fell_due + 20m)?.at
    is_new_trip = trips.all(trip => @now >= trip.at + 20m)
    count = Trip { at: @now, by: call.by }.count_with(trips) + (if is_new_trip { 1 } else { 0 })
    is_forbidden = not @can_go(call.by, @now) or count > limit_of(call.by, panel)
    changes = call.changes.filter(change => not @rules_out(change, shown))
    is_over = @now >= (began else call.fell_due) + 20m
      or is_forbidden
      or (changes.is_empty() and shown.is_empty() and began is none)
    is_new_call =
      began is none and not shown.is_empty() and not shown.any(change => changes.has(change))
    fell_due = if is_new_call { @now } else { call.fell_due }
    @call = if is_over { none } else { Call { ..call, fell_due, changes } }
  }

  if @call is none and not shown.is_empty() {
    @call = Call { by: @whose(@now), fell_due: @now, changes: [] }
  }

  edit call = @call else return
  for change in shown { call.changes.push_unique(change) }
  missing = call.changes.filter(change => not shown.has(change))
  expect missing.filter(change => @is_warmer_outside(change.room) is not none) == []
}

// After 22:00 the air cools until dawn, so it can't be projected to turn warm, unless readings
// that jump about make the walls look cold, or a guest sleeps into the day's heat.
fn Notebook.rules_out(self, change: Change, shown: [Change]) -> Bool {
  if @disturbs(change.room, @now) { return true }
  is_warmer = @is_warmer_outside(change.room) else return false
  may_turn_warm = 6 <= time.time_of_day(@now).hour < 22
    or not @has_steady_rooms
    or (change.room.name == "Cedar" and @guest == :sleeps_late)
  change.opens and (is_warmer or (may_turn_warm and not shown.has(change)))
}

// Who lives in the example house, and each man's limit of rounds.
pub data Household {
  limit: Size = 3,
  duty: Duty? = none,
  porters_limit: Size = 2,
  guest: Guest? = none,
}

fn Household.house(self) -> House {
  var described = example().with_limit(@limit)
  if @duty is some(duty) {
    described = described.with_porter(duty.from, duty.until, @porters_limit)
  }

  if @guest is some(guest) { described = described.with_guest(guest.from, guest.until) }
  described.house()
}

pub type Watch { pub readonly panel: Panel, notebook: Notebook }

fn hot_day(now: Moment) -> Forecast { Forecast { entered_at: now, low: 16.0, high: 33.0 } }

// The panel first ran at `since`, and if `is_open`, every room was opened then. It has a forecast.
pub fn Watch.new(
  household: Household,
  since: Moment,
  now: Moment,
  is_open: Bool = false,
  has_steady_rooms: Bool = false,
) -> Watch {
  house = household.house()
  var diary = Diary.new(since)
  var notebook = Notebook {
    now: since,
    has_steady_rooms,
    duty: household.duty,
    guest: household.guest,
  }

  for room in house.rooms.filter(_ => is_open) {
    diary.toggle(room.name, since, notebook.whose(since))
    notebook.press(room.name)
  }

  notebook.now = now
  diary.forecast = hot_day(now)
  Watch { panel: Panel.new(house, diary, now), notebook }
}

pub fn Watch.check(edit self) { @notebook.check(@panel) }

// Time passes, and these thermometers report. One with no temperature sends a line that's dated
// ahead, which silences it at once.
pub fn Watch.pass(edit self, time: Duration, reports: [(Text, Celsius?)]) {
  @notebook.now += time
  now = @notebook.now
  for (name, reported) in reports {
    if reported is some(celsius) {
      @notebook.readings[name] = Reading { at: now, celsius }
      @panel.record(name, Reading { at: now, celsius }, now)
    } else {
      _ = @notebook.readings.swap_remove(name)
      expect @panel.record(name, Reading { at: now + 1h, celsius: 20.0 }, now) fails :in_the_future
    }
  }

  @panel.advance(now)
  @check()
}

pub fn Watch.press(edit self, room: Str) {
  @notebook.press(room)
  @panel.toggle(room)
  @check()
}

// The room whose key was the last, if no time has passed since.
pub fn Watch.key_just_pressed(self) -> Text? {
  last = try @notebook.presses.last()
  if last.at == @notebook.now { last.room } else { none }
}

pub fn Watch.press_p(edit self) {
  before = @panel.advice().rounds
  @panel.toggle_porter()
  @notebook.press_p(before, due_now(@panel))
  @check()
}

pub fn Watch.enter_forecast(edit self) {
  @panel.enter_forecast(hot_day(@notebook.now))
  @notebook.let_call_go()
  @check()
}

// Starts a new panel from this one's saved diary, and the log's latest readings.
pub fn Watch.restart(edit self) {
  saved = json.decode_strict<Diary>(json.encode(@panel.facts.diary))
  expect saved == @panel.facts.diary
  @panel = Panel.new(@panel.facts.house, saved, @notebook.now)
  for name, reading in @notebook.readings { @panel.record(name, reading, @notebook.now) }
  @panel.advance(@notebook.now)

  // If he now takes back a key from before the restart, the panel may plan afresh.
  for edit press in @notebook.presses { press.call_before = none }
  @check()
}
