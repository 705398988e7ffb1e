// The whole panel runs the pretend house, from the day that it's installed.
import time
import ./advice { Change }
import ./fixtures { example_house, july }
import ./houses { HouseFile, example, late_sleeper_with_porter }
import ./panel { Panel }

// `trips` has the time of each round that anyone was sent on, and `visits` each room of those.
type Trial {
  world: PretendHouse,
  panel: Panel,
  trips: List<Moment> = [],
  visits: List<(Text, Moment)> = [],
}

fn Trial.new(house: House, seed: u64 = 1) -> Trial {
  start = july(1, "18:00")
  Trial {
    world: PretendHouse.new(house, start, seed),
    panel: Panel.new(house, Diary.new(start), start),
  }
}

fn Trial.pass_ten_minutes(edit self) {
  if @world.now.seconds() % (12 * 3600) == 6 * 3600 { @panel.enter_forecast(@world.forecast()) }
  @world.pass(10m, @panel.facts.diary)
  for (name, reading) in @world.readings() { @panel.record(name, reading, @world.now) }
  @panel.advance(@world.now)
}

// The caretaker and any porter do whatever is due, for so many hours.
fn Trial.obey(edit self, hour_count: Int) {
  for _ in 0..hour_count * 6 {
    @pass_ten_minutes()
    advice = @panel.advice()
    due = advice.rounds.first_where(round => round.at <= @world.now) else continue
    @trips.push(@world.now)
    for change in due.changes {
      inside =
        @world.rooms.first_where(other => other.room == change.room) else panic("no such room")
      @visits.push((change.room.name, @world.now))
      if change.opens { expect @world.outside(change.room.faces) < inside.air }
      @panel.toggle(change.room.name)
    }
  }
}

// The house at `end`, if it's opened every night during these hours of the day.
fn by_habit(end: Moment, open_hours: [Int]) -> PretendHouse {
  var world = Trial.new(example_house()).world, diary = Diary.new(world.now)
  while world.now < end {
    for room in example_house().rooms {
      if diary.is_open(room.name) != open_hours.has(time.time_of_day(world.now).hour) {
        diary.toggle(room.name, world.now)
      }
    }

    world.pass(1h, diary)
  }

  world
}

test "after four days, the guests return to cooler rooms than habit would give them" {
  set_time_limit(120s)
  var trial = Trial.new(example_house())
  trial.obey(4 * 24)
  never_aired = by_habit(trial.world.now, [])
  aired_while_guests_are_in =
    by_habit(trial.world.now, [18, 19, 20, 21, 22, 23, 0, 1, 2, 3, 4, 5, 6, 7])
  for index, inside in trial.world.rooms {
    expect inside.air < never_aired.rooms[index].air - 2.0
    expect inside.air < aired_while_guests_are_in.rooms[index].air
  }
}

test "after four days, a night's projection comes true to within a degree" {
  set_time_limit(120s)
  var trial = Trial.new(example_house())
  trial.obey(4 * 24 + 6)
  at_dawn = example_house().rooms
    .map(room => (trial.panel.projection(room) else panic("no projection")).points[36].air)
  trial.obey(6)
  for index, inside in trial.world.rooms { expect (inside.air - at_dawn[index]).abs() < 1.0 }
}

test "over several days, he's never sent out in his sleep or past his limit" {
  set_time_limit(120s)
  limit = each(1, 2, 4)
  (bedtime, waking) = each((23, 6), (2, 9))
  described = example().with_sleep("{bedtime.zero_pad(2)}:00", "{waking.zero_pad(2)}:00")
  var trial = Trial.new(described.with_limit(limit).house(), u64(limit))
  trial.obey(60)

  // On a clock that shows midnight as he wakes, he's up until 17:00.
  trips = trial.trips.map(trip => trip - 1h * waking)
  expect trips.size >= 2
  for trip in trips {
    expect time.time_of_day(trip).hour < 17
    expect trips.count(other => time.date(other) == time.date(trip)) <= limit
  }
}

test "a caretaker who takes ten minutes to answer finds each room still due, but for warm air" {
  set_time_limit(120s)
  var trial = Trial.new(example_house()), asked = List<Change>(), round_count = 0
  for _ in 0..4 * 24 * 6 {
    trial.pass_ten_minutes()
    rounds = trial.panel.advice().rounds.filter(round => round.at <= trial.world.now)
    due = rounds.flat_map(round => round.changes)
    if asked.is_empty() {
      asked = due
      continue
    }

    for change in asked.filter(change => not due.has(change)) {
      inside = trial.panel.temperature(change.room.name) else panic("no room is silent")
      outside = trial.panel.temperature(change.room.faces.name) else panic("no side is silent")
      expect change.opens and outside > inside
    }

    for change in due { trial.panel.toggle(change.room.name) }
    asked.clear()
    round_count += 1
  }

  expect round_count >= 8
  never_aired = by_habit(trial.world.now, [])
  for index, inside in trial.world.rooms { expect inside.air < never_aired.rooms[index].air - 2.0 }
}

test "a porter cools his rooms when the caretaker's hours miss the cool air" {
  set_time_limit(120s)
  (described, bedtime, waking) = each(
    (example().with_sleep("21:00", "06:00").with_porter("21:00", "06:00", 1), 21, 6),
    (late_sleeper_with_porter(), 1, 14),
  )

  var trial = Trial.new(described.house())
  var alone = Trial.new(HouseFile { ..described, porter: none }.house())
  trial.obey(3 * 24)
  alone.obey(3 * 24)
  for index in [1, 3, 4] {
    expect trial.world.rooms[index].air < alone.world.rooms[index].air - 0.5
  }

  // On a clock that shows midnight at the caretaker's bedtime, each duty is the start of a day.
  trips = trial.trips.map(trip => trip - 1h * bedtime)
  porters = trips.filter(trip => time.time_of_day(trip).hour < (waking - bedtime).floor_mod(24))
  expect porters.size == 3 and Set.of(porters.map(time.date)).size == 3
}

test "a guest is never disturbed, and still comes back to a cooler room" {
  set_time_limit(120s)
  var trial = Trial.new(example().with_porter().with_guest().house())
  trial.obey(3 * 24)
  cedars = trial.visits.filter(((room, _)) => room == "Cedar")
  expect cedars.size >= 4 and cedars.all(((_, at)) => 8 <= time.time_of_day(at).hour < 21)
  never_aired = by_habit(trial.world.now, [])
  for index, inside in trial.world.rooms { expect inside.air < never_aired.rooms[index].air - 1.0 }
}
