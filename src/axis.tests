fn spanning(low: F64, high: F64) -> Axis { Axis { low, high, low_pixel: 500.0, high_pixel: 100.0 } }

test "values map to pixels, even upward" {
  expect [-10.0, 0.0, 30.0].map(value => spanning(-10.0, 30.0).pixel(value))
    == [500.0, 400.0, 100.0]
}

test "ticks are round, at any scale" {
  expect spanning(0.0, 600.0).ticks(4) == [0.0, 200.0, 400.0, 600.0]
  expect "{spanning(-0.15, 0.35).ticks(6)}" == "[-0.1, 0, 0.1, 0.2, 0.3]"
  expect spanning(0.0, 1.2e60).ticks(3) == [0.0, 5e59, 1e60]
  expect spanning(-2.5e-90, 0.0).ticks(3) == [-2e-90, -1e-90, 0.0]
}

test "a label is short" {
  expect [0.0, -0.25, 1500000.0, 2.5e9, 1e12, -0.000015].map(tick => label(tick))
    == ["0", "-0.25", "1500000", "2.5e9", "1e12", "-1.5e-5"]
}
