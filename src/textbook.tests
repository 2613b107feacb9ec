// A plain model of the peaks, for tests of the whole command. It shares no code with the program,
// and mustn't, or one slip would change both.
import math { pi }

// The textbook formula overflows for a tail that's far shorter than the width, so these are small.
// They're also few, so that peaks often overlap, tie, or straddle an end of the recording.
pub type Seconds = Int where 0 <= it <= 30
pub type HalfSeconds = Int where 1 <= it <= 6

pub data Listed { retention: Seconds, width: HalfSeconds, tailing: Seconds, amount: u8 }

pub type Mix = List<Listed> where it.size <= 4

// Each compound is named for its position in the list.
pub fn to_csv(mix: [Listed]) -> Text {
  var text = "name,retention,width,tailing,amount\n"
  for i, each in mix {
    text.add("{i},{each.retention},{each.sigma()},{each.tailing},{each.amount}\n")
  }

  text
}

fn Listed.sigma(self) -> F64 { F64(@width) / 2.0 }

// The exponentially modified Gaussian.
pub fn Listed.level_at(self, time: F64) -> F64 {
  (area, sigma, tau) = (F64(@amount), @sigma(), F64(@tailing))
  z = (time - F64(@retention)) / sigma
  if @tailing == 0 {
    return area / (sigma * (2.0 * pi).sqrt()) * (-z * z / 2.0).exp()
  }

  k = sigma / tau
  area / (2.0 * tau) * (k * k / 2.0 - k * z).exp() * ((k - z) / F64(2).sqrt()).erfc()
}

// Simpson's rule, in steps of about 1/25 s.
pub fn Listed.area_between(self, from: F64, to: F64) -> F64 {
  steps = 1 + (25.0 * (to - from)).to_int_clamped(0, 10_000)
  step = (to - from) / F64(steps)
  var sum = 0.0
  for i in 0..steps {
    start = from + step * F64(i)
    sum += @level_at(start) + 4.0 * @level_at(start + step / 2.0) + @level_at(start + step)
  }

  sum * step / 6.0
}
