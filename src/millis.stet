// A score compares times in whole milliseconds, so that sums and ties are exact.

// An apex can be as much as a retention time plus a tailing, and each of those can be 1e30.
pub type Seconds = F64 where -1e31 <= it <= 1e31, "has to be from -1e31 to 1e31"

const max_millis: i128 = 10_000_000_000_000_000_000_000_000_000_000_000

pub type Millis = i128 where -max_millis <= it <= max_millis

// Rounds the digits that the time is written with. As a float, 1.0005 is a little under the half,
// and would go down while other halves went up.
pub fn nearest(time: Seconds) -> Millis {
  (digits, exponent) = time.decimal_digits() else panic("a time is finite")
  shift = exponent + 3
  if shift < -max_digits { return 0 }
  if shift < 0 {
    return i128(digits).div_round(power_of_ten(-shift), :half_up) else never
  }

  i128(digits) * power_of_ten(shift)
}

// No float is written with more significant digits than this.
const max_digits = 17

fn power_of_ten(exponent: Int) -> i128 {
  claim result >= 1

  var power: i128 = 1
  for _ in 0..exponent { power *= 10 }
  power
}

test nearest {
  0.0                   => 0
  -0.0                  => 0
  5e-324                => 0
  0.0004999999999999999 => 0
  0.0005                => 1
  1.0005                => 1001
  -1.0005               => -1001
  20.0004               => 20_000
  49.154826486260575    => 49_155
  600.0                 => 600_000
}

expect nearest(1e31) == max_millis and nearest(-1e31) == -max_millis

test "a time goes to the nearest millisecond" (whole: i32, micros: i16) {
  exact = Int(whole) * 1000 + Int(micros)
  error = nearest(F64.from_decimal(exact, -6)) * 1000 - exact
  expect error.abs() < 500 or error == 500 * exact.sign()
}

test "rounding keeps times in order" (a: Seconds, b: Seconds) {
  expect nearest(min(a, b)) <= nearest(max(a, b))
}
