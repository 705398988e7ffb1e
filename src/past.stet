// A room's record on the grid of steps, and how well a response would have predicted it. Learning a
// response and estimating the walls both go by this.
import ./heat { Heat, Response }
import ./house { Room }
import ./least_squares { dot }
import ./outlook { Facts }
import ./steps

// How firmly the walls are taken to start as warm as the air. It only tells in a very short run.
const trust_in_air = 0.01

// The temperatures at the start of a step, and the share of it for which the room stood open.
pub data Sample { air: F64, outside: F64, open_share: F64 }

// A sample for each step from `first`, or none where a thermometer was silent.
pub data Past { first: Int, samples: List<Sample?> }

// The room's last `count` steps, up to the present one.
pub fn Past.of(facts: Facts, room: Room, count: Size) -> Past {
  first = steps.containing(facts.now) + 1 - count
  air = facts.thermometers.history(room.name, first, count)
  outside = facts.thermometers.history(room.faces.name, first, count)
  open_shares = facts.diary.open_shares(room.name, steps.start(first), steps.length, count)
  known_from = facts.diary.known_from()
  samples: List<Sample?> = List.filled_by(count, index => {
    if steps.start(first + index) < known_from { return none }
    some(Sample {
      air: try air[index],
      outside: try outside[index],
      open_share: open_shares[index],
    })
  })

  Past { first, samples }
}

// A part of the record that has no gaps.
pub type Run { first: Int, samples: List<Sample> }

pub fn Past.runs(self, longest: Size) -> List<Run> {
  var runs = List<Run>()
  for index, entry in @samples {
    sample = entry else continue
    step = @first + index
    continues = runs.last() is some(run)
      and run.first + run.samples.size == step
      and run.samples.size < longest
    if not continues { runs.push(Run { first: step, samples: [] }) }
    runs[runs.size - 1].samples.push(sample)
  }

  runs
}

// How far a prediction missed the air at each sample, and where it left the walls.
pub data Replay { misses: List<F64>, walls: F64 }

// Predicts the whole run from its first sample. Nobody measured the walls then, but the model is
// linear. So two predictions, with walls a degree apart, give the start that fits best.
pub fn Run.replay(self, response: Response) -> Replay {
  air = @samples[0].air
  var cooler = Heat { air, walls: air }, warmer = Heat { air, walls: air + 1.0 }
  var misses = List<F64>(), effects = List<F64>()
  for index, sample in @samples {
    misses.push(cooler.air - sample.air)
    effects.push(warmer.air - cooler.air)
    cooler = response.after_step(cooler, @first + index, sample.outside, sample.open_share)
    warmer = response.after_step(warmer, @first + index, sample.outside, sample.open_share)
  }

  degrees = -dot(misses, effects) / (dot(effects, effects) + trust_in_air)
  Replay {
    misses: List.filled_by(misses.size, index => misses[index] + degrees * effects[index]),
    walls: cooler.walls + degrees * (warmer.walls - cooler.walls),
  }
}
