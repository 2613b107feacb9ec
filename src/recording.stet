// The detector's signal: the peaks on top of a drifting baseline.
import io
import extra/perlin
import ./bed_files { signal_header }
import ./cells
import ./peak { Peak, Quantity }
import ./timing { Timing }

pub data Recording { timing: Timing, peaks: List<Peak>, drift: Quantity, seed: u64 }

pub data Sample { time: F64, signal: F64, baseline: F64 }

// The noise is read along a line in its plane, which is measured in run lengths, so the baseline is
// slow on the scale of any run. The line keeps off the origin, where every seed gives 0.
const noise_spacing = 0.9
const noise_row = 0.23

pub fn Recording.baseline_at(self, time: F64) -> F64 {
  noise = perlin.Noise { grid_spacing: noise_spacing, seed: @seed, octaves: 2, gain: 0.3 }
  @drift * noise.sample(time / F64(@timing.length), noise_row)
}

// What these peaks add up to, in the order that they're listed.
pub spec fn total_at(peaks: [Peak], time: F64) -> F64 {
  last = peaks.last() else return 0.0
  total_at(peaks[..peaks.size - 1], time) + last.signal_at(time)
}

fn Recording.peaks_at(self, time: F64) -> F64 {
  claim identical(result, total_at(@peaks, time))

  var sum = 0.0
  for peak in @peaks { sum += peak.signal_at(time) }

  sum
}

pub fn Recording.signal_at(self, time: F64) -> F64 {
  claim identical(result, @baseline_at(time) + total_at(@peaks, time))

  @baseline_at(time) + @peaks_at(time)
}

pub fn Recording.sample(self, index: Int) -> Sample {
  require 0 <= index < @timing.sample_count
  claim identical(result.time, @timing.time_of(index))
  claim identical(result.baseline, @baseline_at(result.time))
  claim identical(result.signal, result.baseline + total_at(@peaks, result.time))

  time = @timing.time_of(index)
  baseline = @baseline_at(time)
  Sample { time, signal: baseline + @peaks_at(time), baseline }
}

// Passes the CSV to `add` a line at a time, so that a long run takes no more memory than a short
// one.
pub fn Recording.write_csv(self, add: fn([u8]) fails io.Error) uses nothing {
  claim if succeeds { write_sample.calls.size == @timing.sample_count }
  claim before write_sample(written, _) {
    write_sample.calls.size < @timing.sample_count
      and identical(written, @sample(write_sample.calls.size))
  }

  add("{signal_header}\n")
  for index in 0..@timing.sample_count { write_sample(@sample(index), add) }
}

fn write_sample(sample: Sample, add: fn([u8]) fails io.Error) {
  Sample { time, signal, baseline } = sample
  add("{cells.number(time)},{cells.number(signal)},{cells.number(baseline)}\n")
}
