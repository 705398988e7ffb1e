import json
import random
import time
import ./advice { Change, Round }
import ./fixtures { example_house, hours, july, panel_at, past_readings, report, smooth_day }
import ./houses { example, late_sleeper, late_sleeper_with_porter }
import ./routine { Shift, Worker }
import ./steps

fn Panel.next_round(self) -> Round { @advice().rounds[0] }

fn Panel.is_advised(self, name: Str) -> Bool {
  @advice().rounds.any(round => round.changes.any(change => change.room.name == name))
}

test "there's no advice until there's a forecast" {
  var panel = Panel.new(example_house(), Diary.new(july(1, "23:00")), july(1, "23:00"))
  report(edit panel, july(1, "23:00"), 20.0)
  expect panel.advice().rounds.is_empty()
}

test "on a hot afternoon, the next round opens the house late in the evening" {
  round = panel_at("15:00", 35.0).next_round()
  expect july(1, "21:00") <= round.at <= july(1, "23:10")
  expect round.changes.count(change => change.opens) == 5
}

test "a round stays due until every room is done, and counts once" {
  var panel = panel_at("22:00", 22.0)
  for done, room in example_house().rooms {
    now = july(1, "22:15") + 3m * done
    report(edit panel, now, 22.0)
    expect panel.next_round().at == now and panel.next_round().changes.size == 5 - done
    panel.toggle(room.name)
  }

  expect panel.workload().made.map(start => start.at) == [july(1, "22:15")]
  expect panel.next_round().at >= july(2, "06:30")
}

test "once he has finished a round, he isn't sent out again as part of it" {
  var panel = panel_at("21:40", 22.0)
  report(edit panel, july(1, "22:00"), 22.0, silent: "Fig")
  for change in panel.next_round().changes { panel.toggle(change.room.name) }
  report(edit panel, july(1, "22:05"), 22.0)
  expect panel.is_advised("Fig") and panel.next_round().at >= july(1, "22:20")
}

test "a slip that's taken back leaves a finished round finished" {
  var panel = panel_at("21:40", 22.0)
  report(edit panel, july(1, "22:00"), 22.0, silent: "Fig")
  for change in panel.next_round().changes { panel.toggle(change.room.name) }
  report(edit panel, july(1, "22:05"), 22.0)
  for _ in 0..2 { panel.toggle("Cedar") }
  expect panel.is_advised("Fig") and panel.next_round().at >= july(1, "22:20")
}

test "taking back a round's last key makes that room due again" {
  var panel = panel_at("22:00", 22.0)
  for room in example_house().rooms { panel.toggle(room.name) }
  panel.toggle("Salon")
  expect panel.next_round().at == panel.facts.now and panel.next_round().changes.size == 1
}

test "a key of his own after the day's last round doesn't send him round the house" {
  var panel = panel_at("12:00", 33.0)
  for clock in ["12:00", "13:00", "14:00", "22:00"] {
    report(edit panel, july(1, clock), 22.0)
    panel.toggle("Salon")
  }

  expect panel.next_round().at >= july(2, "06:30")
}

test "the waking round counts for its own day, even if he begins it a little early" {
  var panel = panel_at("06:28", 17.0)
  expect panel.next_round().at == july(1, "06:30")
  panel.toggle("Jasmine")
  report(edit panel, july(1, "06:31"), 17.0)
  panel.toggle("Cedar")
  expect panel.next_round().at == july(1, "06:31")
  for clock in ["12:00", "13:00"] {
    report(edit panel, july(1, clock), 33.0)
    panel.toggle("Salon")
  }

  report(edit panel, july(1, "22:00"), 22.0)
  expect panel.next_round().at >= july(2, "06:30")
}

test "advice stops the second that a thermometer is silent, and resumes when it speaks" {
  var panel = panel_at("15:00", 35.0)
  silent = each("Cedar", "street")
  report(edit panel, july(1, "15:15"), 35.0, silent)
  expect panel.is_advised("Cedar")
  panel.advance(july(1, "15:15") + 1s)
  expect not panel.is_advised("Cedar") and panel.is_advised("Fig")
  report(edit panel, july(1, "15:15") + 2s, 35.0)
  expect panel.is_advised("Cedar")
}

test "a gust of warm air withdraws a due opening within the second" {
  var panel = panel_at("22:00", 22.0)
  expect panel.next_round().at == panel.facts.now
  report(edit panel, july(1, "22:00") + 5s, 27.5)
  expect panel.next_round().at > panel.facts.now
}

test "a withdrawn opening leaves the projection too" {
  var panel = panel_at("22:00", 22.0)
  report(edit panel, july(1, "22:00") + 5s, 27.5)
  expect panel.projection(example_house().rooms[0]) is some(found) and not found.points[0].is_open
}

test "it plans afresh when the clock is set back by days" {
  var panel = panel_at("22:00", 22.0)
  report(edit panel, july(1, "22:00") - 72h, 22.0)
  expect panel.next_round().at == panel.facts.now
}

// The panel at 23:00 on July 1, after Fig has been aired since 20:00. `at_noon` is what he did
// while the computer's clock was a year fast.
fn evening_after(at_noon: fn(edit Panel), since: Moment = july(1, "12:00")) -> Panel {
  var panel = Panel.new(example_house(), Diary.new(since), july(1, "12:00") + 24h * 365)
  at_noon(edit panel)
  for step in 0..=3 * 6 {
    report(edit panel, july(1, "20:00") + 10m * step, 22.0)
    if step == 0 { panel.toggle("Fig") }
  }

  panel
}

fn Panel.has_seen_fig_aired(self) -> Bool { @knowledge.lessons[2].hours_aired >= 3.0 }

test "a key that was pressed while the clock was fast doesn't stop a room being learned" {
  panel = evening_after((edit fast) => {
    fast.toggle("Fig")
    fast.advance(fast.facts.now + 1m)
    fast.toggle("Fig")
  })

  expect panel.has_seen_fig_aired()
}

test "a first start while the clock was fast doesn't stop a room being learned" {
  expect evening_after((edit _) => {}, since: july(1, "12:00") + 24h * 365).has_seen_fig_aired()
}

test "a forecast that was entered while the clock was fast is flagged" {
  panel = evening_after((edit fast) => {
    fast.enter_forecast(Forecast { entered_at: fast.facts.now, low: 17.0, high: 35.0 })
  })

  expect panel.facts.diary.forecast is some(forecast) and forecast.is_old(panel.facts.now)
}

test "past days that were like the forecast still show that the courtyard stays cooler" {
  now = july(1, "22:32")
  var panel = Panel.new(example_house(), Diary.new(now), now)
  readings =
    past_readings(now, 2, hour => (smooth_day(hour, 16.0, 33.0), smooth_day(hour, 16.0, 25.0)))
  for (name, reading) in readings { panel.record(name, reading, now) }
  panel.advance(now)

  // Each forecast is held against the days afresh.
  for (high, courtyard) in [(33.0, 25.0), (45.0, 45.0), (33.0, 25.0)] {
    panel.enter_forecast(Forecast { entered_at: now, low: 16.0, high })
    jasmine = panel.projection(example_house().rooms[0]) else panic("Jasmine is projected")
    expect jasmine.points.map(point => point.outside).max() is some(peak)
      and (peak - courtyard).abs() < 0.3
  }
}

type RoomIndex = Int where 0 <= it < 5

type Event =
  | press(RoomIndex)
  | readings(minutes_later: i16, outside: Celsius)
  | forecast(Celsius, Celsius)

test "whatever happens, the planner proposes nothing that has to be withheld" (
  events: List<Event>,
) {
  set_time_limit(120s)
  var panel = panel_at("22:00", 22.0)
  for event in events.first_items(8) {
    now = panel.facts.now
    match event {
      :press(index) => panel.toggle(example_house().rooms[index].name)
      :readings(minutes, outside) => report(edit panel, now + 1m * minutes, outside)
      :forecast(one, other) => panel.enter_forecast(Forecast {
        entered_at: now,
        low: min(one, other),
        high: max(one, other),
      })
    }

    expect panel.advice().rounds.map(round => round.changes)
      == panel.plan.rounds.map(round => round.changes)
  }
}

// A round that he has been called to, and the changes that he can still count on.
type Call { by: Worker, fell_due: Moment, changes: List<Change> }

// `is_last` is set once nothing is due after that key, and no room that was called for is silent.
type Press { at: Moment, by: Worker, room: Text, call_before: Call?, is_last: Bool = false }

type Trip { at: Moment, by: Worker }

// The porter's hours, and how long after the caretaker's waking they begin and end.
table Duty  | from: Str | until: Str | begins: Duration | ends: Duration {
  all_night | "23:30"   | "06:30"    | 17h              | 24h
  part_time | "23:45"   | "04:05"    | 17h + 15m        | 21h + 35m
}

fn Duty.house(self, limit: Size) -> House { example().with_porter(@from, @until, limit).house() }

// Cedar's do-not-disturb hours, how long after the caretaker's waking they begin, and their length.
table Guest    | from: Str | until: Str | begins: Duration | length: Duration {
  sleeps_early | "22:25"   | "07:15"    | 15h + 55m        | 8h + 50m
  sleeps_late  | "03:45"   | "14:00"    | 21h + 15m        | 10h + 15m
}

fn with_guest(take house: House, guest: Guest?) -> House {
  house.rooms[1].do_not_disturb = guest.map(his => hours(his.from, his.until))
  house
}

// The caretaker's own account of a few days, kept without any of the panel's code.
type Notebook {
  now: Moment,
  presses: List<Press> = [],
  readings: Map<Text, Reading> = Map(),
  call: Call? = none,
  has_steady_rooms: Bool = false,
  duty: Duty? = none,
  guest: Guest? = none,
  // When the duty ends that the porter is away for.
  away_until: Moment? = none,
}

// When the porter next comes off duty.
fn Duty.end_after(self, at: Moment) -> Moment {
  end = at - time_up(at) + @ends
  if at < end { end } else { end + 24h }
}

fn Notebook.whose(self, at: Moment) -> Worker {
  duty = @duty else return :caretaker
  is_on_duty = duty.begins <= time_up(at) < duty.ends and @away_until != duty.end_after(at)
  if is_on_duty { :porter } else { :caretaker }
}

fn Notebook.can_go(self, by: Worker, at: Moment) -> Bool {
  if by == :porter { @whose(at) == :porter } else { time_up(at) < 17h }
}

fn Notebook.disturbs(self, room: Room, at: Moment) -> Bool {
  room.name == "Cedar" and @guest is some(guest) and time_up(at - guest.begins) < guest.length
}

// Only a silent room stays in the call. If he's now to shut a room that was left for the porter,
// his last round may be resumed.
fn Notebook.press_p(edit self, edit panel: Panel) {
  left_for_porter = panel.advice().rounds
    .filter(round => @whose(round.at) == :porter)
    .flat_map(round => round.changes.filter(change => not change.opens))
  panel.toggle_porter()
  end = (@duty else panic("there's no porter")).end_after(@now)
  @away_until = if @away_until == end { none } else { end }
  if @away_until is not none and panel.due_now().any(change => left_for_porter.has(change)) {
    if edit @presses.last() is some(last) { last.is_last = false }
  }

  @let_call_go()
}

fn Notebook.let_call_go(edit self) {
  call = @call else return
  silent = call.changes.filter(change => @is_warmer_outside(change.room) is none)
  @call = Call { ..call, changes: silent }
}

fn Notebook.press(edit self, room: Str) {
  if @presses.last() is some(last) and last.room == room and @now - last.at < 10s {
    @call = last.call_before
    _ = @presses.pop()
  } else {
    @presses.push(Press { at: @now, by: @whose(@now), room, call_before: @call })
    if edit @call is some(call) { call.changes.retain(change => change.room.name != room) }
  }
}

fn Notebook.is_open(self, room: Str) -> Bool {
  @presses.count(press => press.room == room) % 2 == 1
}

fn Notebook.trips(self) -> List<Trip> {
  var starts = List<Trip>()
  for press in @presses {
    if starts.all(start => press.at >= start.at + 20m) {
      starts.push(Trip { at: press.at, by: press.by })
    }
  }

  starts
}

fn Notebook.fresh_reading(self, name: Str) -> F64? {
  reading = try @readings.get(name)
  if @now - reading.at <= 15m { reading.celsius } else { none }
}

// Whether the air outside is warmer than the room's, or none if either thermometer is silent.
fn Notebook.is_warmer_outside(self, room: Room) -> Bool? {
  (try @fresh_reading(room.faces.name)) > (try @fresh_reading(room.name))
}

// A clock that shows midnight as he wakes at 06:30. By it he's up until 17:00.
fn by_his_clock(at: Moment) -> Moment { at - 6h - 30m }

// How long it is since 06:30.
fn time_up(at: Moment) -> Duration { by_his_clock(at) - by_his_clock(at).round_down(24h) }

// The caretaker's trip belongs to the day in which its twenty minutes end. By that clock, all of a
// porter's duty has one date.
fn Trip.date(self) -> time.Date {
  time.date(by_his_clock(if @by == :caretaker { @at + 20m } else { @at }))
}

fn Trip.count_with(self, trips: [Trip]) -> Size {
  trips.count(other => other.by == @by and other.date() == @date())
}

fn Panel.limit_of(self, by: Worker) -> Size {
  routine = @facts.house.routine
  if by == :caretaker { return routine.rounds_per_day }
  (routine.porter else panic("there's no porter")).rounds_per_night
}

fn Notebook.check(edit self, panel: Panel) {
  (rounds, made, workload) = (panel.advice().rounds, @trips(), panel.workload())
  expect workload.made_in(workload.routine.shift_of(:caretaker, @now))
    == Trip { at: @now, by: :caretaker }.count_with(made)
  if @duty is some(duty) { @check_porter(panel, duty) }
  for room in panel.facts.house.rooms {
    expect panel.facts.diary.is_open(room.name) == @is_open(room.name)
  }

  expect rounds.map(round => round.changes) == panel.plan.rounds.map(round => round.changes)
  expect rounds.map(round => round.at).is_sorted()
  planned = rounds.map(round => Trip { at: round.at, by: @whose(round.at) })
  asked = planned.filter(trip => made.all(start => trip.at >= start.at + 20m))
  for trip in planned {
    expect trip.count_with(made + asked) <= panel.limit_of(trip.by)
    expect @can_go(trip.by, trip.at) and panel.facts.worker_at(trip.at) == trip.by
    for other in made + asked {
      if other.by != trip.by { expect not (other.at <= trip.at < other.at + 20m) }
    }
  }

  if @presses.last() is some(last) and last.is_last { expect asked.size == rounds.size }
  for round in rounds {
    for change in round.changes {
      if @whose(round.at) == :porter { expect change.room.name is "Cedar" | "Roof room" | "Salon" }
      expect not @disturbs(change.room, round.at)
      if @disturbs(change.room, round.at.round_down(10m) + 19m) {
        was_shown = @call is some(call) and call.changes.has(change)
        expect round.at == @now and (was_shown or not change.opens)
      }

      if change.opens { @check_airing(change.room, round.at, rounds) }
      is_warmer = @is_warmer_outside(change.room) else panic("{change.room.name} is silent")
      if round.at > @now { continue }
      expect change.opens != @is_open(change.room.name)
      if change.opens { expect not is_warmer }
    }
  }

  @check_open_rooms(panel)
  @check_call(panel)
  is_idle = not (@call is some(call) and not call.changes.is_empty())
  if is_idle and edit @presses.last() is some(last) { last.is_last = true }
}

// A new opening is set forty minutes before its shutting, and one that has shown keeps twenty.
fn Notebook.check_airing(self, room: Room, at: Moment, rounds: [Round]) {
  shutting = rounds.first_where(
    round => round.at >= at and round.changes.has(Change { room, opens: false })
  ) else return
  was_shown = at == @now and @call is some(call) and call.changes.has(Change { room, opens: true })
  expect shutting.at >= (if was_shown { at + 20m } else { at.round_down(10m) + 40m })
}

fn Notebook.check_porter(self, panel: Panel, duty: Duty) {
  end = duty.end_after(@now)
  night = panel.facts.house.routine.tonight(@now) else panic("there's a porter")
  expect (panel.facts.diary.night_off == night) == (@away_until == end)
  expect panel.workload().made_in(Shift { worker: :porter, date: night })
    == Trip { at: end - 1m, by: :porter }.count_with(@trips())

  // Whatever a room's projection counts on, a round that someone can be sent on does it.
  rounds = panel.advice().rounds
  for room in panel.facts.house.rooms {
    var is_open = @is_open(room.name)
    for index, point in (panel.projection(room) else continue).points {
      at = max(steps.start(steps.containing(@now) + index), @now)
      change = Change { room, opens: not is_open }
      if rounds.any(round => round.at == at and round.changes.has(change)) { is_open = not is_open }
      expect point.is_open == is_open
    }
  }
}

// Whether anyone could be sent to this room then, whatever else is planned.
fn Notebook.could_send(self, panel: Panel, room: Room, at: Moment) -> Bool {
  (trip, made) = (Trip { at, by: @whose(at) }, @trips())
  is_his = trip.by == :caretaker or room.name is "Cedar" | "Roof room" | "Salon"
  if not is_his or not @can_go(trip.by, at) or @disturbs(room, at) { return false }
  if at > @now and (not @can_go(trip.by, at + 19m) or @disturbs(room, at + 19m)) { return false }
  rounds_left = panel.limit_of(trip.by) - trip.count_with(made)
  begun = made.first_where(start => at < start.at + 20m) else return rounds_left > 0
  is_finished = @presses.last() is some(last) and last.is_last
  at == @now and not is_finished and trip.count_with([begun]) == 1 and rounds_left >= 0
}

// If a room is to stand open until the air is warmer, and only a round now could shut it before
// then, that round is due.
fn Notebook.check_open_rooms(self, panel: Panel) {
  for room in panel.facts.house.rooms {
    if not @is_open(room.name) or not @could_send(panel, room, @now) { continue }
    for index, point in (panel.projection(room) else continue).points {
      if point.outside > point.air {
        expect panel.due_now().has(Change { room, opens: false })
        break
      }

      at = steps.start(steps.containing(@now) + index)
      if not point.is_open or (index > 0 and @could_send(panel, room, at)) { break }
    }
  }
}

// He notes each NOW that he sees, and holds the panel to it.
fn Notebook.check_call(edit self, panel: Panel) {
  (trips, shown) = (@trips(), panel.due_now())
  if @call is some(call) {
    began = trips.first_where(trip => call.fell_due <= trip.at < call.fell_due + 20m)?.at
    is_new_trip = trips.all(trip => @now >= trip.at + 20m)
    count = Trip { at: @now, by: call.by }.count_with(trips) + (if is_new_trip { 1 } else { 0 })
    is_forbidden = not @can_go(call.by, @now) or count > panel.limit_of(call.by)
    changes = call.changes.filter(change => not @rules_out(change, shown))
    is_over = @now >= (began else call.fell_due) + 20m
      or is_forbidden
      or (changes.is_empty() and shown.is_empty() and began is none)
    is_new_call =
      began is none and not shown.is_empty() and not shown.any(change => changes.has(change))
    fell_due = if is_new_call { @now } else { call.fell_due }
    @call = if is_over { none } else { Call { ..call, fell_due, changes } }
  }

  if @call is none and not shown.is_empty() {
    @call = Call { by: @whose(@now), fell_due: @now, changes: [] }
  }

  edit call = @call else return
  for change in shown { call.changes.push_unique(change) }
  missing = call.changes.filter(change => not shown.has(change))
  expect missing.filter(change => @is_warmer_outside(change.room) is not none) == []
}

// After 22:00 the air cools until dawn, so it can't be projected to turn warm, unless readings
// that jump about make the walls look cold, or a guest sleeps into the day's heat.
fn Notebook.rules_out(self, change: Change, shown: [Change]) -> Bool {
  if @disturbs(change.room, @now) { return true }
  is_warmer = @is_warmer_outside(change.room) else return false
  may_turn_warm = 6 <= time.time_of_day(@now).hour < 22
    or not @has_steady_rooms
    or (change.room.name == "Cedar" and @guest == :sleeps_late)
  change.opens and (is_warmer or (may_turn_warm and not shown.has(change)))
}

// The panel that's started from this one's saved diary, and the log's latest readings.
fn Panel.restarted(self, notebook: Notebook) -> Panel {
  saved = json.decode_strict<Diary>(json.encode(@facts.diary))
  expect saved == @facts.diary
  var panel = Panel.new(@facts.house, saved, notebook.now)
  for name, reading in notebook.readings { panel.record(name, reading, notebook.now) }
  panel.advance(notebook.now)
  panel
}

// Unasked keys are rare, or they'd use up each day's limit before any round fell due.
table Happening      | weight: Size {
  moments_pass       | 4
  hours_pass         | 3
  he_obeys           | 6
  he_presses_any_key | 1
  he_repeats_his_key | 1
  restart            | 2
  p_is_pressed       | 1
}

test "through slips, silences and restarts, the panel agrees with his own notebook" {
  set_time_limit(120s)
  live_some_days(example_house(), none, each(1, 2, 3, 4))
}

test "with a porter, and his nights off, it still agrees with the notebook" {
  set_time_limit(120s)
  (duty, limit, seed) = each((Duty.all_night, 2, 1), (:all_night, 1, 2), (:part_time, 2, 3))
  live_some_days(duty.house(limit), duty, u64(seed))
}

test "with a guest who isn't to be disturbed, it still agrees with the notebook" {
  set_time_limit(120s)
  (duty, guest, seed) = each((some(Duty.all_night), Guest.sleeps_late, 1), (none, :sleeps_early, 2))
  live_some_days(with_guest(duty?.house(2) else example_house(), guest), duty, u64(seed), guest)
}

fn live_some_days(house: House, duty: Duty?, seed: u64, guest: Guest? = none) {
  var rng = random.new(seed), notebook = Notebook { now: july(1, "21:00"), duty, guest }
  var panel = Panel.new(house, Diary.new(notebook.now), notebook.now)
  panel.enter_forecast(Forecast { entered_at: notebook.now, low: 16.0, high: 33.0 })
  rooms = example_house().rooms.map(room => "{room.name}")
  deck = Happening.all
    .filter(happening => duty is not none or happening != :p_is_pressed)
    .flat_map(happening => List.filled(happening.weight, happening))
  for _ in 0..300 {
    happening = deck[rng.below(deck.size)]
    var key: Text? = none
    match happening {
      :moments_pass | :hours_pass => {
        notebook.now += 1us * rng.below((if happening is :hours_pass { 2h } else { 6m }).micros())
        for name in rooms + ["street", "courtyard"] {
          if rng.below(5) == 0 { continue }
          degrees = if rooms.has(name) { 25 + rng.below(4) } else { 18 + rng.below(12) }
          reading = Reading { at: notebook.now, celsius: F64(degrees) }
          notebook.readings[name] = reading
          panel.record(name, reading, notebook.now)
        }

        panel.advance(notebook.now)
      }
      :he_obeys => if panel.advice().rounds.first() is some(next) and next.at <= notebook.now {
        key = next.changes[0].room.name
      }
      :he_presses_any_key => key = rooms[rng.below(rooms.size)]
      :he_repeats_his_key => if notebook.presses.last() is some(last) and last.at == notebook.now {
        key = last.room
      }
      :p_is_pressed => notebook.press_p(edit panel)
      :restart => {
        panel = panel.restarted(notebook)

        // If he now takes back a key from before the restart, the panel may plan afresh.
        for edit press in notebook.presses { press.call_before = none }
      }
    }

    if key is some(room) {
      notebook.press(room)
      panel.toggle(room)
    }

    notebook.check(panel)
  }
}

// The panel and his notebook, minute by minute through one part of a day.
type Watch { panel: Panel, notebook: Notebook }

// The `silent` thermometers send a line that's dated ahead, which silences them at once.
fn Watch.pass(edit self, time: Duration, courtyard: Celsius, street: Celsius, silent: [Text]) {
  @notebook.now += time
  now = @notebook.now
  readings = example_house().rooms.map(room => ("{room.name}", Celsius(27.0)))
    + [("courtyard", courtyard), ("street", street)]
  for (name, celsius) in readings {
    if silent.has(name) {
      _ = @notebook.readings.swap_remove(name)
      expect @panel.record(name, Reading { at: now + 1h, celsius }, now) fails :in_the_future
    } else {
      @notebook.readings[name] = Reading { at: now, celsius }
      @panel.record(name, Reading { at: now, celsius }, now)
    }
  }

  @panel.advance(now)
  @notebook.check(@panel)
}

fn Watch.press(edit self, room: Str) {
  @notebook.press(room)
  @panel.toggle(room)
  @notebook.check(@panel)
}

// The air outside wanders between `coolest` and `warmest`, in tenths of a degree.
table Scene    | clock: Str | is_open: Bool | coolest: Int | warmest: Int {
  evening      | "22:02"    | false         | 245          | 273
  bedtime      | "23:07"    | false         | 245          | 273
  dawn         | "07:02"    | false         | 170          | 250
  morning      | "09:32"    | true          | 240          | 280
  night        | "03:32"    | false         | 200          | 273
  waking       | "06:02"    | false         | 170          | 250
  warm_bedtime | "22:52"    | true          | 255          | 280
  warm_night   | "03:32"    | true          | 255          | 280
  warm_waking  | "05:52"    | true          | 255          | 280
}

fn Watch.new(scene: Scene, limit: Size, duty: Duty?, guest: Guest?) -> Watch {
  var house = with_guest(duty?.house(limit) else example_house(), guest)
  var diary = Diary.new(july(1, "00:00"))
  var notebook = Notebook { now: diary.since, has_steady_rooms: true, duty, guest }
  house.routine.rounds_per_day = limit
  for room in house.rooms.filter(_ => scene.is_open) {
    diary.toggle(room.name, notebook.now, notebook.whose(notebook.now))
    notebook.press(room.name)
  }

  notebook.now = july(1, scene.clock)
  diary.forecast = Forecast { entered_at: notebook.now, low: 16.0, high: 33.0 }
  Watch { panel: Panel.new(house, diary, notebook.now), notebook }
}

// What happens after each few minutes.
table Turn     | weight: Size {
  waits        | 12
  obeys        | 4
  slips        | 3
  goes_unasked | 1
  restarts     | 2
  presses_p    | 1
  forecasts    | 1
}

test "once he's told NOW, each room stays due for the round's twenty minutes" {
  set_time_limit(120s)
  scene: Scene = each(:evening, :bedtime, :dawn, :morning)
  watch_an_hour(scene, each(1, 3), none, each(1, 2, 3), each(false, true))
}

test "a NOW waits for the porter too, and goes when its man's hours end" {
  set_time_limit(120s)
  (scene, duty) = each(
    (Scene.bedtime, Duty.all_night),
    (:bedtime, :part_time),
    (:night, :part_time),
    (:waking, :all_night),
  )

  watch_an_hour(scene, each(1, 3), duty, each(1, 2), each(false, true))
}

test "a NOW loses a room as its do-not-disturb hours begin, and nothing else" {
  set_time_limit(120s)
  (scene, guest) = each(
    (Scene.evening, Guest.sleeps_early),
    (:dawn, :sleeps_early),
    (:bedtime, :sleeps_late),
    (:night, :sleeps_late),
  )

  watch_an_hour(scene, each(1, 3), :all_night, each(1, 2), each(false, true), guest)
}

test "until his hours end, a man is called to shut any room that no later round could" {
  set_time_limit(120s)
  (scene, duty, guest) = each<(Scene, Duty?, Guest?)>(
    (:warm_bedtime, none, none),
    (:warm_bedtime, :part_time, :sleeps_late),
    (:warm_night, :part_time, :sleeps_late),
    (:warm_waking, :all_night, none),
  )

  watch_an_hour(scene, 3, duty, each(1, 2, 3), each(false, true), guest)
}

fn watch_an_hour(
  scene: Scene,
  limit: Size,
  duty: Duty?,
  seed: u64,
  has_silences: Bool,
  guest: Guest? = none,
) {
  var rng = random.new(seed + u64(10 * Int(scene) + 100 * limit))
  var watch = Watch.new(scene, limit, duty, guest)
  deck = Turn.all
    .filter(turn => duty is not none or turn != :presses_p)
    .flat_map(turn => List.filled(turn.weight, turn))
  for _ in 0..25 {
    names: List<Text> = ["courtyard", "street", "Cedar", "Fig"]
    silent = names.filter(_ => has_silences and rng.below(3) == 0)
    air = List.filled_by(
      2,
      _ => F64(scene.coolest + rng.below(scene.warmest - scene.coolest)) / 10.0,
    )
    watch.pass(1m + 1s * rng.below(150), air[0], air[1], silent)
    any_room = example_house().rooms[rng.below(5)].name
    match deck[rng.below(deck.size)] {
      :waits => {}
      :obeys => for change in watch.panel.due_now().first_items(1 + rng.below(5)) {
        watch.press(change.room.name)
      }
      :slips => {
        due = watch.panel.due_now()
        for _ in 0..2 { watch.press(any_room) }
        expect watch.panel.due_now() == due
      }
      :restarts => {
        watch.panel = watch.panel.restarted(watch.notebook)
        watch.notebook.check(watch.panel)
      }
      :presses_p => {
        watch.notebook.press_p(edit watch.panel)
        watch.notebook.check(watch.panel)
      }
      :forecasts => {
        watch.panel.enter_forecast(Forecast {
          entered_at: watch.notebook.now,
          low: 16.0,
          high: 33.0,
        })

        watch.notebook.let_call_go()
        watch.notebook.check(watch.panel)
      }
      :goes_unasked => watch.press(any_room)
    }
  }
}

// He does all that's due.
fn Panel.obey(edit self) {
  for change in @due_now() { @toggle(change.room.name) }
}

test "whenever p comes before bedtime, he can go to bed with no room open to the morning's heat" {
  set_time_limit(120s)
  (start, minutes_to_p) =
    (each("00:02", "00:21", "00:33", "00:42"), each(0, 1, 9, 17, 19, 20, 38, 57))
  p_at = july(1, start) + 1m * minutes_to_p
  if p_at >= july(1, "01:00") { return }
  var panel = panel_at(start, 21.0, late_sleeper_with_porter().house())
  while panel.facts.now < july(1, "01:00") {
    panel.obey()
    if panel.facts.now == p_at {
      // The rooms have been open too long for his next keys to be taken for slips.
      report(edit panel, p_at + 15s, 21.0)
      panel.toggle_porter()
      panel.obey()
    }

    report(edit panel, panel.facts.now.round_down(1m) + 1m, 21.0)
  }

  expect example_house().rooms.all(room => not panel.facts.diary.is_open(room.name))
  expect 1 <= panel.workload().made.size <= 3
}

test "whenever he comes to open a room, he isn't sent straight back to shut it" {
  set_time_limit(120s)

  // In each house, some room's last shutting can be set for 00:40.
  described = each(
    late_sleeper(),
    late_sleeper_with_porter(),
    late_sleeper_with_porter().with_guest("01:00", "14:00"),
  )
  (start, delay) = (each("00:02", "00:09", "00:12", "00:32"), each(0s, 11m, 11m + 1s, 18m + 1s))
  var panel = panel_at(start, 21.0, described.house())
  came_at = july(1, start) + delay
  for at in [came_at.round_down(1m), came_at] { report(edit panel, at, 21.0) }

  // He takes three minutes over each room.
  var opened = List<Room>()
  while panel.facts.now < came_at + 20m {
    due = panel.due_now()
    expect due.all(change => not opened.has(change.room))
    if due.first() is some(next) and (panel.facts.now == came_at or not opened.is_empty()) {
      panel.toggle(next.room.name)
      opened.push(next.room)
    }

    report(edit panel, panel.facts.now + 3m, 21.0)
  }
}
