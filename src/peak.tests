import math { pi }

fn is_close(actual: F64, expected: F64, tolerance: F64) -> Bool {
  (actual - expected).abs() <= tolerance * expected.abs()
}

// Simpson's rule.
fn integral(from: F64, to: F64, steps: Int, f: fn(F64) -> F64) -> F64 {
  step = (to - from) / F64(steps)
  var sum = 0.0
  for i in 0..steps {
    left = from + step * F64(i)
    sum += f(left) + 4.0 * f(left + step / 2.0) + f(left + step)
  }

  sum * step / 6.0
}

fn bell(peak: Peak, time: F64) -> F64 {
  z = (time - peak.retention) / peak.width
  peak.amount * (-z * z / 2.0).exp() / (peak.width * (2.0 * pi).sqrt())
}

// The definition: each part of a bell curve is held back by an exponentially distributed delay.
fn smeared_bell(peak: Peak, time: F64) -> F64 {
  longest_delay = min(45.0 * peak.tailing, time - peak.retention + 12.0 * peak.width)
  integral(0.0, longest_delay, 8000, delay => {
    bell(peak, time - delay) * (-delay / peak.tailing).exp() / peak.tailing
  })
}

fn peak_with(tailing: Quantity) -> Peak {
  Peak { retention: 50.0, width: 2.0, tailing, amount: 7.0 }
}

test "a peak with no tailing is a Gaussian" {
  peak = peak_with(0.0)
  time = each(30.0, 48.0, 50.0, 51.0, 70.0)
  expect is_close(peak.signal_at(time), bell(peak, time), 1e-14)
  expect peak.apex().time == 50.0
}

test "the shape is a Gaussian smeared by an exponential delay" {
  // The tailings near 1/6 have times on both sides of the switch between the two formulas.
  peak = peak_with(each(1e-9, 0.01, 0.15, 0.17, 0.2, 1.0, 5.0, 300.0))
  time = each(40.0, 47.0, 50.0, 52.0, 55.0, 62.0)
  expect is_close(peak.signal_at(time), smeared_bell(peak, time), 1e-10)
}

test "the tail falls by a factor of e in each tailing time" {
  peak = peak_with(5.0)
  expect is_close(peak.signal_at(100.0) / peak.signal_at(105.0), F64(1).exp(), 1e-13)
}

test "the whole peak's area is the amount" {
  peak = peak_with(each(0.0, 0.01, 0.17, 1.0, 5.0, 30.0))
  area = integral(20.0, 80.0 + 40.0 * peak.tailing, 8000, time => peak.signal_at(time))
  expect is_close(area, 7.0, 1e-11)
}

test "the apex is the highest point" {
  peak = peak_with(each(0.0, 1e-9, 0.01, 0.165, 0.17, 1.0, 5.0, 300.0))
  apex = peak.apex()
  expect is_close(apex.height, peak.signal_at(apex.time), 1e-13)
  expect peak.signal_at(apex.time + each(-1.0, -1e-5, 1e-5, 1.0)) < apex.height
}

// The slope is (bell - peak) / tailing, so this checks the apex without any derivative.
test "the apex is where the peak crosses its own Gaussian" {
  peak = peak_with(each(0.01, 0.165, 0.17, 1.0, 5.0, 300.0, 1e12, 1e30))
  apex = peak.apex()
  expect is_close(apex.height, bell(peak, apex.time), 1e-12)
}

fn expect_sound(peak: Peak, time: Quantity) {
  apex = peak.apex()
  expect peak.retention <= apex.time <= peak.retention + peak.tailing * 1.000001
  expect apex.height.is_finite()
  expect 0.0 <= peak.signal_at(time) <= apex.height * (1.0 + 1e-12)
  expect 0.0 <= peak.split_area(0.0, time).inside <= peak.amount
}

test "no peak is ever negative, infinite or above its apex" (peak: Peak, time: Quantity) {
  expect_sound(peak, time)
}

test "nor is one at the ends of the ranges" {
  peak = Peak {
    retention: each(0.0, 1.0, 1e30),
    width: each(1e-30, 1.0, 1e30),
    tailing: each(0.0, 5e-324, 1e-30, 1.0, 1e30),
    amount: each(0.0, 1e30),
  }

  expect_sound(peak, each(0.0, 1.0, 1e30))
}

test "each part of the area is the integral of the shape over that part" {
  peak = peak_with(each(0.0, 0.01, 0.17, 1.0, 30.0))
  end = each(47.0, 50.0, 58.0)
  split = peak.split_area(46.0, end)
  far = 80.0 + 40.0 * peak.tailing
  expect is_close(split.before, integral(20.0, 46.0, 4000, time => peak.signal_at(time)), 1e-10)
  expect is_close(split.inside, integral(46.0, end, 4000, time => peak.signal_at(time)), 1e-10)
  expect is_close(split.after, integral(end, far, 16000, time => peak.signal_at(time)), 1e-10)
}

test "a span of no length has no area" {
  expect peak_with(5.0).split_area(51.0, 51.0).inside == 0.0
}
