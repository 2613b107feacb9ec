import ./peak { Peak }
import ./timing { Timing }

fn recording_of(timing: Timing, peaks: [Peak]) -> Recording {
  Recording { timing, peaks, drift: 1.0, seed: 3 }
}

test "a short run's trace has every sample" {
  times = signal_trace(recording_of(Timing(2, 2), [])).map(point => point.time)
  expect times == [0.0, 0.5, 1.0, 1.5, 1.5]
}

test "a long run's trace is small and in order, and keeps a spike of one sample" {
  spike = Peak { retention: 7777.0, width: 0.01, tailing: 0.0, amount: 5.0 }
  trace = signal_trace(recording_of(Timing(20_000, 1), [spike]))
  expect trace.size <= 2 * columns + 2
  expect trace.map(point => point.time).is_sorted()
  expect trace.count(point => point.level > 100.0) == 1
}

test "a flat line of one sample can be drawn" {
  drawn = svg(Recording { ..recording_of(Timing(1, 1), []), drift: 0.0 })
  expect drawn.contains("1 s at 1 Hz, 1 sample, drift 0, seed 3")
  expect not drawn.contains("NaN")
}
