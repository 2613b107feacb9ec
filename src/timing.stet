// When the samples are taken. The length and the rate are exact decimals, since as floats
// 1.1 × 100 isn't a whole number.

pub type Exact = Decimal(9)
pub type Positive = Exact where it > 0, "has to be above 0"

// The number of an Exact's units in 1.
const scale = 1_000_000_000

// With many more samples than this, neighboring times would round to the same float.
const max_samples = 1_000_000_000_000_000

pub table Problem | message: LogLine {
  not_whole       | "--length times --rate has to be a whole number of samples"
  too_many        | "--length times --rate has to be at most 1e15 samples"
}

pub type Timing {
  pub readonly length: Positive,  // in seconds
  pub readonly rate: Positive,    // in samples per second
  pub readonly sample_count: Int,
}
  // The count is exactly the length times the rate.
  claim @sample_count * scale * scale == @length.units * @rate.units
  claim 1 <= @sample_count <= max_samples

pub fn Timing.new(length: Positive, rate: Positive) -> Timing {
  claim succeeds
    == (length.units * rate.units % (scale * scale) == 0
      and length.units * rate.units <= max_samples * scale * scale)
  claim if succeeds { result.length == length and result.rate == rate }

  product = i128(length.units) * i128(rate.units)
  one = i128(scale * scale)
  if product % one != 0 { fail Problem.not_whole }
  if product / one > max_samples { fail Problem.too_many }
  Timing { length, rate, sample_count: Int(product / one) }
}

// Divides one whole number by another, so that the time is the float nearest to index / rate.
// Dividing by the rate as a float would put sample 21 at 0.7 Hz at 30.000000000000004.
pub fn Timing.time_of(self, index: Int) -> F64 {
  require 0 <= index < @sample_count
  claim (result * F64(@rate.units) / 1e9 - F64(index)).abs() <= 1e-15 * F64(index) + 1e-30

  F64(index) * F64(scale) / F64(@rate.units)
}

// The recording ends here, which is one interval short of its length.
pub fn Timing.last_time(self) -> F64 { @time_of(@sample_count - 1) }
