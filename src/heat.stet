// How a room holds heat. Its air trades heat with its walls and with the air outside, and the sun
// and the guests warm it in a daily rhythm.
import math { tau }
import ./steps

const step_hours = 1.0 / F64(steps.per_hour)

// The cosine and sine of the time of day, at each step of a day.
const daily_waves: List<(F64, F64)> = List.filled_by(steps.per_day, step => {
  angle = tau * F64(step) / F64(steps.per_day)
  (angle.cos(), angle.sin())
})

// In degrees Celsius. No thermometer measures the walls, so theirs is always an estimate.
pub data Heat { air: F64, walls: F64 }

// A rate is in degrees an hour for each degree of difference, and a gain is in degrees an hour.
// The defaults are a first guess at a room with thick walls.
pub data Response {
  // How quickly the air follows the walls.
  air_rate: F64 = 1.0,
  // How quickly the air follows the outside through closed shutters.
  leak_rate: F64 = 0.08,
  // How much more quickly it does so when they're open.
  airing_rate: F64 = 1.2,
  // How quickly the walls follow the air.
  wall_rate: F64 = 0.04,
  steady_gain: F64 = 0.2,
  cosine_gain: F64 = 0.0,
  sine_gain: F64 = 0.0,
}

// The heat at the end of this step, for `open_share` of which the room stands open. Each new
// temperature is a weighted mean, so it can't overshoot whatever rates have been learned.
pub fn Response.after_step(self, heat: Heat, step: Int, outside: F64, open_share: F64) -> Heat {
  (cosine, sine) = daily_waves[step.floor_mod(steps.per_day)]
  gain = step_hours * (@steady_gain + @cosine_gain * cosine + @sine_gain * sine)
  wall_weight = step_hours * @air_rate
  outside_weight = step_hours * (@leak_rate + open_share * @airing_rate)
  air = (heat.air + wall_weight * heat.walls + outside_weight * outside + gain)
    / (1.0 + wall_weight + outside_weight)
  air_weight = step_hours * @wall_rate
  Heat { air, walls: (heat.walls + air_weight * air) / (1.0 + air_weight) }
}

// The hours that an open room's air takes to make most (63%) of a change.
pub fn Response.air_hours(self) -> F64 { 1.0 / (@air_rate + @leak_rate + @airing_rate) }

// The same for its walls.
pub fn Response.wall_hours(self) -> F64 { 1.0 / @wall_rate }
