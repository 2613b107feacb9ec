test "the count is the length times the rate" {
  expect Timing(600, 10).sample_count == 6000
  expect Timing(1.1, 100).sample_count == 110
  expect Timing(30, 0.1).sample_count == 3
  expect Timing(0.000000001, 1_000_000_000).sample_count == 1
  expect Timing(1_000_000_000, 1_000_000).sample_count == 1_000_000_000_000_000
}

test "a count that isn't whole, or is too large, is refused" {
  expect Timing(10.5, 3) fails :not_whole
  expect Timing(0.1, 1) fails :not_whole
  expect Timing(1.000000001, 0.999999999) fails :not_whole
  expect Timing(1_000_000_001, 1_000_000) fails :too_many
  expect Timing(9_000_000_000, 9_000_000_000) fails :too_many
}

test "sample i is at i divided by the rate" (rate: u16, index: u32) {
  if rate == 0 { return }
  timing = Timing(5_000_000_000, Exact(rate))
  expect timing.time_of(Int(index)) == F64(index) / F64(rate)
}

test "a rate that no float holds still gives round times" {
  expect Timing(100, 0.7).time_of(21) == 30.0
}

test "the last sample is one interval before the end of the run" {
  expect Timing(600, 4).last_time() == 599.75
  expect Timing(1, 1).last_time() == 0.0
}
