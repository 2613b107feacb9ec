// The numbers in signal.csv and truth.csv, and which options they depend on.
import server/scenarios { CommandResult, run_command, write_file }
import ./saved { SignalLine, files_in, signal_in, text_of, truth_in }
import ./tool { Setup, each_plot_flag, header, with_tool }

// The trapezoid rule, as software under test might apply it.
fn area_above_baseline(samples: [SignalLine]) -> F64 {
  var area = 0.0
  for i in 1..samples.size {
    (left, right) = (samples[i - 1], samples[i])
    heights = left.signal - left.baseline + right.signal - right.baseline
    area += heights / 2.0 * (right.time - left.time)
  }

  area
}

test "the signal holds the areas inside, and a longer run holds the true ones" with scenarios {
  with_tool(() => {
    expect run_command("mix.csv -o short --length 60 --rate 20") == CommandResult {}
    expect run_command("mix.csv -o long --length 250 --rate 4") == CommandResult {}
    [first, second, trailing] = truth_in("short") else panic("there are three compounds")
    expect [first.name, second.name, trailing.name] == ["first", "second", "trailing"]
    expect [first.id, second.id, trailing.id] == [1, 2, 3]
    expect [first.true_area, second.true_area, trailing.true_area] == [100.0, 40.0, 30.0]
    expect trailing.area_inside < 22.0

    inside = first.area_inside + second.area_inside + trailing.area_inside
    expect signal_in("short").size == 1200
    expect area_above_baseline(signal_in("short")).is_near(inside, 1e-4)
    expect area_above_baseline(signal_in("long")).is_near(170.0, 1e-9)
  })
}

test "a lone peak's highest sample is at its listed apex" with scenarios {
  with_tool(() => {
    write_file("one.csv", "{header}a,4,0.5,1.5,9\n")
    expect run_command("one.csv -o bed --length 10 --rate 100 --drift 5") == CommandResult {}
    [row] = truth_in("bed") else panic("there's one compound")
    samples = signal_in("bed")
    top = samples.max_by(sample => sample.signal - sample.baseline) else panic("there are samples")
    expect top.time.is_near(row.apex_time, 0.005)
    expect (top.signal - top.baseline).is_near(row.height, 2e-4)
  })
}

test "every sample is the baseline plus the textbook's peaks" (setup: Setup) with scenarios {
  with_tool(() => {
    setup.run()
    samples = signal_in("bed")
    expect samples.size == setup.length * setup.rate
    for i, sample in samples {
      expect sample.time == F64(i) / F64(setup.rate)
      expect sample.baseline.abs() <= F64(setup.drift)
      peaks = setup.mix.sum(listed => listed.level_at(sample.time))
      expect (sample.signal - sample.baseline).is_near(peaks, 1e-10)
    }
  })
}

test "every truth row has the textbook's apex and areas" (setup: Setup) with scenarios {
  with_tool(() => {
    setup.run()
    rows = truth_in("bed")
    expect rows.map(row => row.id) == List.filled_by(setup.mix.size, i => i + 1)
    expect rows.map(row => row.name).sorted() == List.filled_by(setup.mix.size, i => "{i}")
    expect rows.map(row => (row.apex_time, row.name)).is_sorted()

    last_time = F64(setup.length) - 1.0 / F64(setup.rate)
    for row in rows {
      listed = setup.mix[row.name.to_int() else panic("a name is a position")]
      expect row.height.is_near(listed.level_at(row.apex_time), 1e-10)
      expect [-1e-4, 1e-4].all(step => listed.level_at(row.apex_time + step) <= row.height)

      expect row.true_area == F64(listed.amount) and row.true_area >= row.area_inside
      expect row.area_before.is_near(listed.area_between(-30.0, 0.0), 1e-5)
      expect row.area_inside.is_near(listed.area_between(0.0, last_time), 1e-5)
      expect (row.area_before + row.area_inside + row.area_after).is_near(row.true_area, 1e-10)
    }
  })
}

test "a subnormal is written as 0, in any column" with scenarios {
  with_tool(() => {
    write_file("faint.csv", "{header}a,1e-310,1,0,1e-310\n")
    expect run_command("faint.csv -o bed --length 2 --rate 1 --drift 1e-310") == CommandResult {}
    expect text_of("bed/signal.csv") == "time,signal,baseline\n0,0,0\n1,0,0\n"
    expect text_of("bed/truth.csv").ends_with("\n1,a,0,0,0,0,0,0\n")
  })
}

test "a peak that falls between samples gets a warning" with scenarios {
  flag = each_plot_flag()
  with_tool(() => {
    write_file("narrow.csv", "{header}narrow,7,0.49,0,1\nenough,3,0.5,0,1\n")
    expect run_command("narrow.csv -o bed --length 10 --rate 2{flag}") == CommandResult {
      stderr: "chromatogram: warning: peak 2 is narrower than the time between samples, so they may not add up to its area\n",
    }

    expect truth_in("bed").size == 2
  })
}

test "the same options give the same bytes, and a seed doesn't change the truth" with scenarios {
  with_tool(() => {
    for (folder, seed) in [("a", 5), ("b", 5), ("c", 6)] {
      expect run_command("mix.csv -o {folder} --length 60 --rate 1 --seed {seed}").exit_code == 0
    }

    expect files_in("a") == files_in("b")
    expect text_of("a/truth.csv") == text_of("c/truth.csv")
    expect text_of("a/signal.csv") != text_of("c/signal.csv")
  })
}

test "--drift 0 is flat, and --drift 8 wanders 8 times as far as --drift 1" with scenarios {
  with_tool(() => {
    for drift in [0, 1, 8] {
      expect run_command("mix.csv -o {drift} --length 60 --rate 1 --seed 7 --drift {drift}")
        == CommandResult {}
    }

    (flat, slight, strong) = (signal_in("0"), signal_in("1"), signal_in("8"))
    expect flat.all(sample => sample.baseline == 0.0)
    expect slight.all(sample => sample.baseline.abs() <= 1.0)
    expect strong.any(sample => sample.baseline.abs() > 1.0)
    for i, sample in strong {
      expect sample.baseline == 8.0 * slight[i].baseline
      expect (sample.signal - sample.baseline).is_near(flat[i].signal, 1e-13)
    }

    expect text_of("0/truth.csv") == text_of("8/truth.csv")
  })
}

test "the baseline doesn't depend on the compounds" with scenarios {
  with_tool(() => {
    write_file("blank.csv", header)
    for list in ["mix", "blank"] {
      expect run_command("{list}.csv -o {list} --length 60 --rate 1 --drift 8") == CommandResult {}
    }

    expect signal_in("blank").map(sample => sample.signal)
      == signal_in("mix").map(sample => sample.baseline)
    expect truth_in("blank").is_empty()
  })
}
