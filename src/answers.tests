import ./compounds { Compound }
import ./peak { Peak }
import ./timing { Timing }
import ./truth

fn expect_to_read_back(listed: [Compound]) {
  rows = truth.rows(listed, Timing(100, 1))
  peaks = true_peaks(truth.to_csv(rows))
  expect peaks.size == rows.size
  for i, row in rows {
    expect peaks[i].id == row.id and peaks[i].name == row.compound.name

    // A subnormal is written as 0.
    expect peaks[i].apex_time.is_near(row.apex.time, F64.smallest_normal())
    expect peaks[i].true_area.is_near(row.true_area, F64.smallest_normal())
    expect peaks[i].area_inside.is_near(row.split.inside, F64.smallest_normal())
  }
}

test "any truth table reads back" (listed: List<Compound>) { expect_to_read_back(listed) }

test "so does one with an apex past 1e30, and an odd name" {
  peak = Peak { retention: 1e30, width: 1e30, tailing: 1e30, amount: 1e30 }
  name = each("", " 2,4-\"D\" ", "x".repeat(1_100_000))
  expect_to_read_back([Compound { name, peak }])
}

const header = "time,signal,baseline\n"

test "the last time is that of the last line" {
  expect last_time("{header}0,1,2\n", "{header}0,1,2\n") == 0.0
  expect last_time("{header}0,1,2\n0.", "9,2\n599.8,1,2\n599.9,-1e60,2\n") == 599.9
  expect last_time("time,signal,baseline\r\n", "2\r\n7,1,2\r\n\r\n") == 7.0
}

test "a signal has to have its header" {
  text = each("", "0,1,2\n1,1,2\n", "id,name,apex_time\n1,2,3\n")
  expect last_time(text, text) fails :bad_header
}

test "a signal has to end with a whole sample" {
  tail = each(header, "9.9,1,2\n", "2\n599.8,1,2\n59", "2\nNaN,1,2\n", "2\n1,x,2\n", "2\n,,\n")
  expect last_time(header, tail) fails :no_last_sample
}
