import math { tau }
import random
import ./heat { Heat }
import ./past { Sample }
import ./walls { best_fit }

const cellar = Response { air_rate: 1.8, airing_rate: 0.6, wall_rate: 0.02, leak_rate: 0.04 }
const attic = Response { air_rate: 0.6, airing_rate: 2.5, wall_rate: 0.09, sine_gain: -0.4 }

// A week in a room with this response, as noisy thermometers saw it, and its true heat at the end.
fn week_in(room: Response, is_aired: Bool = true) -> (Past, Heat) {
  var rng = random.new(7), heat = Heat { air: 27.0, walls: 29.0 }, samples = List<Sample?>()
  for step in 0..7 * steps.per_day {
    (day, hour) = (step / steps.per_day, step % steps.per_day / steps.per_hour)
    outside = 25.0 + F64(day % 3) - 8.0 * (tau * F64(step - 24) / F64(steps.per_day)).cos()
    open_share = if is_aired and 1 <= hour < 4 + day { 1.0 } else { 0.0 }
    samples.push(Sample {
      air: heat.air + 0.1 * rng.normal(),
      outside: outside + 0.1 * rng.normal(),
      open_share,
    })

    heat = room.after_step(heat, step, outside, open_share)
  }

  (Past { first: 0, samples }, heat)
}

fn is_near(learned: F64, truth: F64) -> Bool { (learned / truth - 1.0).abs() < 0.15 }

test "a week shows how quickly the air and the walls respond, even with gaps in it" {
  room = each(cellar, attic)
  (whole, truth) = week_in(room)
  var past = whole
  for index in 300..each(300, 310, 500) { past.samples[index] = none }

  lesson = Lesson.learn(past)
  expect not lesson.is_tentative()
  expect is_near(lesson.response.air_hours(), room.air_hours())
  expect is_near(lesson.response.wall_hours(), room.wall_hours())
  expect best_fit(past, lesson.response) is some(walls) and (walls - truth.walls).abs() < 0.4
}

test "a room that was never aired keeps the first guess at its airing" {
  lesson = Lesson.learn(week_in(attic, is_aired: false).0)
  expect lesson.is_tentative() and is_near(lesson.response.airing_rate, Response {}.airing_rate)
}

test "an empty record teaches nothing" {
  past = Past { first: 0, samples: List.filled(each(0, 100), none) }
  expect Lesson.learn(past).is_tentative() and best_fit(past, Response {}) is none
  expect is_near(Lesson.learn(past).response.wall_hours(), 25.0)
}

test "stuck or wild thermometers still give a response that can be computed with" (
  seed: u8,
  spread: u8,
) {
  var rng = random.new(seed)
  samples = List.filled_by(200, _ => some(Sample {
    air: F64(spread) / 4.0 * rng.float(),
    outside: F64(spread) / 4.0 * rng.float(),
    open_share: F64(rng.below(2)),
  }))

  past = Past { first: 0, samples }
  expect best_fit(past, Lesson.learn(past).response) is some(walls) and walls.is_finite()
}
