// One peak: an exponentially modified Gaussian, which is a bell curve smeared by a decaying tail.
import math { tau }
import extra/dual { Elementary }

// These ranges keep every square and ratio below within what a float can hold.
pub type Quantity = F64 where 0.0 <= it <= 1e30, "has to be from 0 to 1e30"
pub type Width = F64 where 1e-30 <= it <= 1e30, "has to be from 1e-30 to 1e30"

// Times are in seconds.
pub data Peak {
  retention: Quantity,  // the center of the Gaussian
  width: Width,         // its standard deviation
  tailing: Quantity,    // the time in which the tail falls by a factor of e, or 0 for no tail
  amount: Quantity,     // the area of the whole peak
}

pub type NonNegative = F64 where it >= 0.0

pub data Apex { time: NonNegative, height: NonNegative }

// How a peak's area falls before, inside and after a span of time.
pub data AreaSplit { before: F64, inside: F64, after: F64 }

// Returns what the peak adds to the signal at this time.
pub fn Peak.signal_at(self, time: F64) -> F64 {
  @amount / @width * density(@widths_from_center(time), @tail_ratio())
}

// Finds the highest point of this peak by itself, by bisecting on the sign of its slope.
pub fn Peak.apex(self) -> Apex {
  ratio = @tail_ratio()

  // The apex is between the Gaussian's center and the peak's mean, and inside the Gaussian.
  var rising = 0.0, falling = min(ratio, gaussian_reach)
  for _ in 0..64 {
    middle = (rising + falling) / 2.0
    slope = dual.derivative(z => density(z, ratio), middle)
    if slope > 0.0 { rising = middle } else { falling = middle }
  }

  Apex { time: @retention + @width * rising, height: @amount / @width * density(rising, ratio) }
}

pub fn Peak.split_area(self, start: F64, end: F64) -> AreaSplit {
  claim result.divides(@amount)

  // Rounding can leave a share a few bits above 1, or a later share above an earlier one.
  from_start = min(@share_after(start), 1.0)
  from_end = min(@share_after(end), from_start)
  split_by_shares(@amount, from_start, from_end)
}

// No part is negative or more than the whole, and the parts add up to it, apart from rounding.
pub spec fn AreaSplit.divides(self, whole: F64) -> Bool {
  0.0 <= @before <= whole
    and 0.0 <= @inside <= whole
    and 0.0 <= @after <= whole
    and (@before + @inside + @after - whole).abs() <= 1e-14 * whole + 1e-30
}

fn split_by_shares(whole: Quantity, from_start: F64, from_end: F64) -> AreaSplit {
  require 0.0 <= from_start <= 1.0, 0.0 <= from_end <= 1.0, from_end <= from_start
  claim result.divides(whole)

  AreaSplit {
    before: whole * (1.0 - from_start),
    inside: whole * (from_start - from_end),
    after: whole * from_end,
  }
}

// The integral of the shape from this time on. It's the Gaussian's own share, plus what the tail is
// holding back at that moment.
fn Peak.share_after(self, time: F64) -> NonNegative {
  z = @widths_from_center(time)
  ratio = @tail_ratio()
  NonNegative.of(0.5 * (z / root_two).erfc() + ratio * density(z, ratio))
    else panic("both terms are finite, and neither is negative")
}

fn Peak.widths_from_center(self, time: F64) -> F64 { (time - @retention) / @width }

fn Peak.tail_ratio(self) -> F64 { @tailing / @width }

// This many widths from its center, a Gaussian is too small for a float.
const gaussian_reach = 40.0

// Where the argument of the Mills ratio is above this, its series is as exact as a float.
const series_threshold = 12.0
const series_terms = 16

const root_two = F64(2).sqrt()
const root_tau = tau.sqrt()

// The shape of a peak whose area and width are 1 and whose tailing is `ratio`, at `z` from its
// center.
fn density<T: Elementary>(z: T, ratio: F64) -> T {
  gap = 1.0 - ratio * z
  if gap.real() <= series_threshold * ratio {
    decay = 1.0 / ratio
    return 0.5 * decay * (decay * (0.5 * decay - z)).exp() * ((decay - z) / root_two).erfc()
  }

  // For a short tail, the textbook formula above multiplies an overflow by an underflow. It equals
  // the Gaussian times the Mills ratio of 1 / ratio - z, over ratio. In that form it has a series,
  // 1 - w² + 3w⁴ - 15w⁶ …, which also covers a peak with no tail.
  w = ratio / gap
  w_squared = w * w
  var term = (-0.5 * z * z).exp() / (root_tau * gap)
  var sum = term
  for n in 0..series_terms {
    if term.real() == 0.0 { break }
    term = -F64(2 * n + 1) * w_squared * term
    sum = sum + term
  }

  sum
}
