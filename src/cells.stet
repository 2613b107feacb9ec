// How numbers are written in the CSV files.

// Returns the shortest text that reads back as the same float. A subnormal, as at the far edge of
// a peak, is written as 0, because readers such as C++'s stod report it as out of range.
pub fn number(value: F64) -> Text {
  if value.abs() < F64.smallest_normal() { "0" } else { "{value}" }
}

expect number(0.1) == "0.1"
expect number(-0.0) == "0"
expect number(1e-310) == "0"

test "a number reads back exactly" (value: F64) {
  if value.is_finite() and value.abs() >= F64.smallest_normal() {
    expect number(value).to_float() == value
  }
}
