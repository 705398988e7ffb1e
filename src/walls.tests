import random
import ./diary { Diary }
import ./fixtures { example_house, july }
import ./outlook { starting_walls }
import ./thermometers { Thermometers }
import ./weather { Forecast }

// Why Jasmine's record begins afresh.
type Break = first_start | every_gap | room_gap | side_gap

// Jasmine's walls at `now`, by a panel that has read what the log held then.
fn walls_at(now: Moment, log: [(Text, Reading)], diary: Diary) -> F64 {
  house = example_house()
  var facts = Facts { thermometers: Thermometers.new(house), house, diary, now }
  for (name, reading) in log {
    if reading.at <= now {
      facts.thermometers.record(name, reading, now) catch e { panic("{e}") }
    }
  }

  starting_walls(facts, house.rooms[0])
}

// The readings come every `period`, but for a `gap` that ends at `back`. Jasmine is then opened,
// and its air goes from 27 degrees toward `settled`.
fn airing_after(
  cause: Break,
  gap: Duration,
  back: Moment,
  period: Duration,
  settled: F64,
) -> (List<(Text, Reading)>, Diary) {
  var log = List<(Text, Reading)>()
  for index in -(8h / period)..=2h / period {
    at = back + period * index
    minutes = max((at - back).float_seconds() / 60.0, 0.0)
    air = settled + (27.0 - settled) * (-minutes / 8.0).exp()
    is_lost = back - gap < at < back
    if not is_lost or cause is :first_start | :side_gap {
      log.push(("Jasmine", Reading { at, celsius: air }))
    }

    if not is_lost or cause is :first_start | :room_gap {
      log.push(("courtyard", Reading { at, celsius: 19.0 }))
    }
  }

  var diary = Diary.new(if cause == :first_start { back } else { back - 24h })
  diary.forecast = Forecast { entered_at: back, low: 16.0, high: 33.0 }
  diary.toggle("Jasmine", back)
  (log, diary)
}

test "however a record begins afresh, its first hour keeps the walls within a degree of its start" (
  seed: u16,
) {
  var rng = random.new(seed)
  (back, period) = (july(1, "22:00") + 1s * rng.below(600), 1m * (1 + rng.below(15)))
  gap = 61m + 1m * rng.below(if rng.below(2) == 0 { 9 } else { 400 })
  (readings, diary) = airing_after(each(Break.all), gap, back, period, 15.0 + 20.0 * rng.float())
  var log = readings
  if rng.below(2) == 0 { rng.shuffle(edit log) }
  for now in [back, back + 1s * rng.below(3600), back + 1h] {
    expect 26.0 <= walls_at(now, log, diary) <= 28.0
  }
}

test "the walls go by the record alone after that hour, or after a gap of just an hour" {
  (gap, later) = each((70m, 70m), (60m, 60m))
  back = july(1, "22:00")
  (log, diary) = airing_after(each(Break.every_gap, :room_gap, :side_gap), gap, back, 10m, 10.0)
  expect walls_at(back + later, log, diary) < 26.0
}
