// Fits a few parameters to many observations, by the Levenberg-Marquardt method.

const max_attempts = 40

// How far a parameter is moved to measure its effect.
const nudge = 1e-5

// The search ends when an attempt removes less than this share of the error.
const tolerance = 1e-4

// Searches from `guess` for the parameters whose `errors` have the least sum of squares. `errors`
// has to return a list of the same size each time. The result is never worse than the guess.
pub fn fit(guess: [F64], errors: fn([F64]) -> List<F64>) -> List<F64> {
  var best = copy guess, misses = errors(guess), damping = 1.0
  var slopes = slopes_at(best, misses, errors)
  for _ in 0..max_attempts {
    correction = solve(normal_equations(slopes, misses, damping))
    trial = List.filled_by(best.size, index => best[index] - correction[index])
    trial_misses = errors(trial)
    (before, after) = (dot(misses, misses), dot(trial_misses, trial_misses))

    // An attempt that overflowed gives NaN, which isn't less than anything.
    if after < before {
      (best, misses) = (trial, trial_misses)
      if before - after < tolerance * before { break }
      slopes = slopes_at(best, misses, errors)
      damping /= 3.0
    } else {
      damping *= 4.0
    }
  }

  best
}

// For each parameter, how each error changes with it.
fn slopes_at(parameters: [F64], misses: [F64], errors: fn([F64]) -> List<F64>) -> List<List<F64>> {
  List.filled_by(parameters.size, parameter => {
    var nudged = copy parameters
    nudged[parameter] += nudge
    moved = errors(nudged)
    List.filled_by(misses.size, index => (moved[index] - misses[index]) / nudge)
  })
}

// Each row has an equation's coefficients, and then its right-hand side.
fn normal_equations(slopes: [List<F64>], misses: [F64], damping: F64) -> List<List<F64>> {
  List.filled_by(slopes.size, index => {
    var row = slopes.map(other => dot(slopes[index], other))
    row[index] += damping
    row.push(dot(slopes[index], misses))
    row
  })
}

// Gauss-Jordan elimination. The equations are positive definite, so no rows need swapping.
fn solve(take rows: List<List<F64>>) -> List<F64> {
  count = rows.size
  for pivot in 0..count {
    unit = rows[pivot].map(value => value / rows[pivot][pivot])
    for edit row in rows {
      factor = row[pivot]
      for column, value in unit { row[column] -= factor * value }
    }

    rows[pivot] = unit
  }

  rows.map(row => row[count])
}

pub fn dot(left: [F64], right: [F64]) -> F64 {
  var total = 0.0
  for index, value in left { total += value * right[index] }
  total
}
