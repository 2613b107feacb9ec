import ./timing { Exact }

fn blank(timing: Timing, seed: u64) -> Recording {
  Recording { timing, peaks: [], drift: 2.0, seed }
}

fn baseline_of(recording: Recording) -> List<F64> {
  List.filled_by(recording.timing.sample_count, i => recording.sample(i).baseline)
}

fn csv_of(recording: Recording) -> Text {
  var written = List<u8>()
  recording.write_csv(line => written.extend(line))
  written.utf8_lossy()
}

test "the baseline wanders slowly and smoothly, within the drift" (seed: u64) {
  levels = baseline_of(blank(Timing(500, 1), seed))
  expect levels.all(level => level.abs() <= 2.0)
  expect levels.any(level => (level - levels[0]).abs() > 0.05)
  for i in 2..levels.size {
    expect (levels[i] - levels[i - 1]).abs() < 0.05
    expect (levels[i] - 2.0 * levels[i - 1] + levels[i - 2]).abs() < 0.002
  }
}

test "another seed gives another baseline, from the first sample on" {
  expect blank(Timing(50, 1), 1).sample(0) != blank(Timing(50, 1), 2).sample(0)
}

test "every bit of the seed counts" {
  expect baseline_of(blank(Timing(5, 1), u64(1) << each(0..64)))
    != baseline_of(blank(Timing(5, 1), 0))
}

test "the baseline is scaled to the run" {
  expect baseline_of(blank(Timing(5000, 0.01), 7)) == baseline_of(blank(Timing(50, 1), 7))
}

test "the rate changes where the baseline is sampled, and not its course" {
  expect blank(Timing(50, 1), 7).sample(13) == blank(Timing(50, 10), 7).sample(130)
}

test "the signal is the baseline plus every peak" {
  first = Peak { retention: 20.0, width: 2.0, tailing: 3.0, amount: 100.0 }
  second = Peak { retention: 25.0, width: 1.0, tailing: 0.0, amount: 40.0 }
  sample = Recording { ..blank(Timing(50, 2), 7), peaks: [first, second] }.sample(48)
  expect sample.baseline == blank(Timing(50, 2), 7).sample(48).signal
  expect sample.signal.is_near(
    sample.baseline + first.signal_at(24.0) + second.signal_at(24.0),
    1e-13,
  )
}

test "with no drift and no peaks, the CSV is all zeros" {
  expect csv_of(Recording { ..blank(Timing(1, 4), 7), drift: 0.0 })
    == "time,signal,baseline\n0,0,0\n0.25,0,0\n0.5,0,0\n0.75,0,0\n"
}

type Small = Int where 1 <= it <= 20

test "the CSV has length times rate samples, each at its time" (length: Small, rate: Small) {
  lines = csv_of(blank(Timing(Exact(length), Exact(rate)), 7))
  expect lines.lines().size == 1 + length * rate
  for i, line in lines.lines()[1..] { expect line.cut(',').0.to_float() == F64(i) / F64(rate) }
}
