// Learns a room's response from its past days, and estimates how warm its walls are.
import ./heat { Heat, Response }
import ./least_squares { dot }
import ./steps

// A response is judged by how well it predicts this far ahead. Over a few hours, a thermometer's
// noise would swamp the walls' slow drift.
const prediction_steps = 3 * steps.per_day

// The walls' present temperature is judged by this much of the record.
const recent_steps = 6 * steps.per_hour

// How firmly the walls are taken to start as warm as the air. It only tells in a very short run.
const trust_in_air = 0.01

// The error, in degrees, that's charged for each unit that a parameter strays from the first guess.
// It holds in place whatever the record says nothing about, such as a room that was never aired.
const trust_in_guess = 0.5

// The temperatures at the start of a step, and the share of it for which the room stood open.
pub data Sample { air: F64, outside: F64, open_share: F64 }

// A sample for each step from `first`, or none where a thermometer was silent.
pub data Past { first: Int, samples: List<Sample?> }

pub data Lesson { response: Response = Response {}, hours_seen: F64 = 0.0, hours_aired: F64 = 0.0 }

// Until a room has been seen for a day, both open and shut, its response is largely a guess.
pub fn Lesson.is_tentative(self) -> Bool {
  @hours_seen < 24.0 or @hours_aired < 2.0 or @hours_seen - @hours_aired < 2.0
}

// A part of the record that has no gaps.
type Run { first: Int, samples: List<Sample> }

fn Past.runs(self, longest: Size) -> List<Run> {
  var runs = List<Run>()
  for index, entry in @samples {
    sample = entry else continue
    step = @first + index
    continues = runs.last() is some(run)
      and run.first + run.samples.size == step
      and run.samples.size < longest
    if not continues { runs.push(Run { first: step, samples: [] }) }
    runs[runs.size - 1].samples.push(sample)
  }

  runs
}

pub fn Past.learn(self) -> Lesson {
  runs = @runs(prediction_steps)
  guess = to_parameters(Response {})
  fitted = least_squares.fit(guess, parameters => {
    strays =
      List.filled_by(guess.size, index => trust_in_guess * (parameters[index] - guess[index]))
    strays + runs.flat_map(run => run.replay(from_parameters(parameters)).misses)
  })

  seen = @samples.filter_map(sample => sample)
  Lesson {
    response: from_parameters(fitted),
    hours_seen: F64(seen.size) / F64(steps.per_hour),
    hours_aired: seen.sum(sample => sample.open_share) / F64(steps.per_hour),
  }
}

// The walls' temperature at the last sample, or none if there's no recent sample.
pub fn Past.walls(self, response: Response) -> F64? {
  samples = @samples.last_items(recent_steps)
  runs = Past { first: @first + @samples.size - samples.size, samples }.runs(recent_steps)
  (try runs.last()).replay(response).walls
}

// How far a prediction missed the air at each sample, and where it left the walls.
type Replay { misses: List<F64>, walls: F64 }

// Predicts the whole run from its first sample. Nobody measured the walls then, but the model is
// linear. So two predictions, with walls a degree apart, give the start that fits best.
fn Run.replay(self, response: Response) -> Replay {
  air = @samples[0].air
  var cooler = Heat { air, walls: air }, warmer = Heat { air, walls: air + 1.0 }
  var misses = List<F64>(), effects = List<F64>()
  for index, sample in @samples {
    misses.push(cooler.air - sample.air)
    effects.push(warmer.air - cooler.air)
    cooler = response.after_step(cooler, @first + index, sample.outside, sample.open_share)
    warmer = response.after_step(warmer, @first + index, sample.outside, sample.open_share)
  }

  degrees = -dot(misses, effects) / (dot(effects, effects) + trust_in_air)
  Replay {
    misses: List.filled_by(misses.size, index => misses[index] + degrees * effects[index]),
    walls: cooler.walls + degrees * (warmer.walls - cooler.walls),
  }
}

// Rates are fitted by their logarithms, so that heat can only ever flow from warm to cool.
fn to_parameters(response: Response) -> List<F64> {
  [
    response.air_rate.ln(),
    response.leak_rate.ln(),
    response.airing_rate.ln(),
    response.wall_rate.ln(),
    response.steady_gain,
    response.cosine_gain,
    response.sine_gain,
  ]
}

fn from_parameters(parameters: [F64]) -> Response {
  Response {
    air_rate: parameters[0].exp(),
    leak_rate: parameters[1].exp(),
    airing_rate: parameters[2].exp(),
    wall_rate: parameters[3].exp(),
    steady_gain: parameters[4],
    cosine_gain: parameters[5],
    sine_gain: parameters[6],
  }
}
