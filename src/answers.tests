import ./compounds { Compound }
import ./peak { Peak }
import ./timing { Positive, Timing }
import ./truth

fn expect_to_read_back(listed: [Compound]) {
  rows = truth.rows(listed, Timing(100, 1))
  peaks = true_peaks(truth.to_csv(rows))
  expect peaks.size == rows.size
  for i, row in rows {
    expect peaks[i].id == row.id and peaks[i].name == row.compound.name

    // A subnormal is written as 0.
    expect peaks[i].apex_time.is_near(row.apex.time, F64.smallest_normal())
    expect peaks[i].true_area.is_near(row.true_area, F64.smallest_normal())
    expect peaks[i].area_inside.is_near(row.split.inside, F64.smallest_normal())
  }
}

test "any truth table reads back" (listed: List<Compound>) { expect_to_read_back(listed) }

test "so does one with an apex past 1e30, and an odd name" {
  peak = Peak { retention: 1e30, width: 1e30, tailing: 1e30, amount: 1e30 }
  name = each("", " 2,4-\"D\" ", "x".repeat(1_100_000))
  expect_to_read_back([Compound { name, peak }])
}

const header = "time,signal,baseline\n"

test "the last time is that of the last line" {
  expect last_sample_time("{header}0,1,2\n", "{header}0,1,2\n") == 0.0
  expect last_sample_time("{header}0,1,2\n0.", "9,2\n599.8,1,2\n599.9,-1e60,2\n") == 599.9
  expect last_sample_time("time,signal,baseline\r\n", "2\r\n7,1,2\r\n\r\n") == 7.0
}

test "a signal has to have its header" {
  text = each("\n", "0,1,2\n1,1,2\n", "id,name,apex_time\n1,2,3\n")
  expect last_sample_time(text, text) fails :bad_header
}

test "a signal has to end with a whole sample" {
  tail = each(header, "9.9,1,2\n", "2\n599.8,1,2\n59\n", "2\nNaN,1,2\n", "2\n1,x,2\n", "2\n,,\n")
  expect last_sample_time(header, tail) fails :no_last_sample
}

test "a file has to end with a line end" {
  text = each("", "time,sig", "{header}0,1,2\n59", "{header}0,1,2", "{header}0,1,2\r")
  expect last_sample_time(text, text) fails :no_line_end
  expect true_peaks(text) fails Problem.no_line_end
}

fn is_lost(apex_time: Seconds, area_inside: Quantity) -> Bool {
  peak = TruePeak { id: 1, name: "", apex_time, true_area: 100.0, area_inside }
  _ = Answers([peak], header, "{header}9,0,0\n") catch :lost_apex(1) { return true }
  false
}

test is_lost {
  9.0004, 100.0  => false
  9.0005, 51.0   => false
  9.0005, 51.001 => true
}

fn expect_to_be_whole(peaks: [Peak], timing: Timing) {
  rows = truth.rows(peaks.map(peak => Compound { name: "", peak }), timing)
  signal_tail = "{header}{timing.last_time()},0,0\n"
  expect Answers(true_peaks(truth.to_csv(rows)), header, signal_tail) succeeds
}

test "no bed that the program makes has lost a peak" (peaks: List<Peak>, length: u32) {
  expect_to_be_whole(peaks, Timing(Positive(Int(length) + 1), 1))
}

// The share inside is greatest for a peak with no tail, whose apex is just after the last sample.
test "nor does one whose peaks crowd around its last sample, whatever their scale" {
  timing = Timing(each(Positive(1), 20, 9_000_000_000), each(Positive(1), 2000))
  (width, amount) = (each(1e-30, 1e-6, 1e-3, 1.0, 1e6, 1e30), each(2.3e-308, 5e-308, 100.0, 1e30))
  var peaks = List<Peak>()
  for ratio in [0.0, 1e-9, 0.01, 0.09, 1.0, 1e3, 1e30] {
    tailing = min(width * ratio, 1e30)
    delay = Peak { retention: 0.0, width, tailing, amount }.apex().time
    for gap in [-1e-3, 0.0, 1e-6, 5e-4, 1e-3] {
      retention = max(timing.last_time() + gap - delay, 0.0)
      peaks.push(Peak { retention, width, tailing, amount })
    }
  }

  expect_to_be_whole(peaks, timing)
}
