// An axis of the plot, which maps values to pixels and chooses round values to label.

// Every axis includes 0, so its ticks are small multiples of their step.
pub data Axis { low: F64, high: F64, low_pixel: F64, high_pixel: F64 }
  where low <= 0.0 <= high and low < high

pub fn Axis.pixel(self, value: F64) -> F64 {
  @low_pixel + (value - @low) / (@high - @low) * (@high_pixel - @low_pixel)
}

// Returns up to about `most` values, whose step is 1, 2 or 5 times a power of ten. They're built
// from their digits, so that they print as 0.3 and not 0.30000000000000004.
pub fn Axis.ticks(self, most: Int) -> List<F64> {
  least_step = (@high - @low) / F64(most)
  exponent = whole(least_step.log10().floor())
  digit = [1, 2, 5].first_where(digit => F64.from_decimal(digit, exponent) >= least_step) else 10
  step = F64.from_decimal(digit, exponent)

  var ticks = List<F64>()
  for multiple in whole((@low / step).ceil())..=whole((@high / step).floor()) {
    ticks.push(F64.from_decimal(multiple * digit, exponent))
  }

  ticks
}

fn whole(value: F64) -> Int {
  value.to_int() else panic("an axis has a finite, nonzero span")
}

// Writes a round value, with an exponent if it would otherwise take more than `room` characters.
// By default that's the room in an axis's margin.
pub fn label(value: F64, room: Int = 7) -> Text {
  plain = "{value}"
  if plain.size <= room { return plain }
  (digits, exponent) = value.abs().decimal_digits() else panic("a label's value is finite")
  shift = "{digits}".size - 1
  "{F64.from_decimal(digits, -shift).copysign(value)}e{exponent + shift}"
}
