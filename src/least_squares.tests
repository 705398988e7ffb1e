expect solve([[2.0, 1.0, 4.0], [1.0, 3.0, 7.0]]) == [1.0, 2.0]

test "it follows Rosenbrock's curved valley to the bottom" {
  found = fit([-1.2, 1.0], p => [10.0 * (p[1] - p[0] * p[0]), 1.0 - p[0]])
  expect found.all(value => (value - 1.0).abs() < 1e-3)
}

test "errors that aren't numbers leave the guess alone" {
  expect fit([-2.0], p => [p[0].sqrt()]) == [-2.0]
}
