// Learns a room's response from its past days.
import ./heat { Response }
import ./least_squares
import ./past { Past }
import ./steps

// A response is judged by how well it predicts this far ahead. Over a few hours, a thermometer's
// noise would swamp the walls' slow drift.
const prediction_steps = 3 * steps.per_day

// The error, in degrees, that's charged for each unit that a parameter strays from the first guess.
// It holds in place whatever the record says nothing about, such as a room that was never aired.
const trust_in_guess = 0.5

pub data Lesson { response: Response = Response {}, hours_seen: F64 = 0.0, hours_aired: F64 = 0.0 }

// Until a room has been seen for a day, both open and shut, its response is largely a guess.
pub fn Lesson.is_tentative(self) -> Bool {
  @hours_seen < 24.0 or @hours_aired < 2.0 or @hours_seen - @hours_aired < 2.0
}

pub fn Lesson.learn(past: Past) -> Lesson {
  runs = past.runs(prediction_steps)
  guess = to_parameters(Response {})
  fitted = least_squares.fit(guess, parameters => {
    strays =
      List.filled_by(guess.size, index => trust_in_guess * (parameters[index] - guess[index]))
    strays + runs.flat_map(run => run.replay(from_parameters(parameters)).misses)
  })

  seen = past.samples.filter_map(sample => sample)
  Lesson {
    response: from_parameters(fitted),
    hours_seen: F64(seen.size) / F64(steps.per_hour),
    hours_aired: seen.sum(sample => sample.open_share) / F64(steps.per_hour),
  }
}

// Rates are fitted by their logarithms, so that heat can only ever flow from warm to cool.
fn to_parameters(response: Response) -> List<F64> {
  [
    response.air_rate.ln(),
    response.leak_rate.ln(),
    response.airing_rate.ln(),
    response.wall_rate.ln(),
    response.steady_gain,
    response.cosine_gain,
    response.sine_gain,
  ]
}

fn from_parameters(parameters: [F64]) -> Response {
  Response {
    air_rate: parameters[0].exp(),
    leak_rate: parameters[1].exp(),
    airing_rate: parameters[2].exp(),
    wall_rate: parameters[3].exp(),
    steady_gain: parameters[4],
    cosine_gain: parameters[5],
    sine_gain: parameters[6],
  }
}
