// These tests run the real main on a simulated machine.
import csv
import file_details
import io
import sim
import server/scenarios {
  CommandResult, check_concurrent, read_file, run_command, set_disk_fault, write_file,
}
import ./picture { Picture, Spot, tolerance }
import ./textbook { Mix }

const header = "name,retention,width,tailing,amount\n"
const mix = "{header}late,52,1,6,30\nfirst,20,1,2,100\nsecond,24,1.5,0,40\n"

fn with_tool(scene: fn()) {
  scenarios.run(main, autostart: false, files: [("mix.csv", mix.bytes)], scene)
}

fn text_of(path: Str) -> Text { read_file(path) else panic("{path} should be there") }

const outputs: List<Text> = ["signal.csv", "plot.svg", "truth.csv"]

fn files_in(folder: Str) -> List<Text?> { outputs.map(name => read_file("{folder}/{name}")) }

data SignalRow { time: F64, signal: F64, baseline: F64 }

data TruthRow {
  id: Int,
  name: Text,
  apex_time: F64,
  height: F64,
  true_area: F64,
  area_before: F64,
  area_inside: F64,
  area_after: F64,
}

SignalRow is csv.Csv
TruthRow is csv.Csv

fn signal_in(folder: Str) -> List<SignalRow> {
  csv.decode<SignalRow>(text_of("{folder}/signal.csv"), ',')
}

fn truth_in(folder: Str) -> List<TruthRow> {
  csv.decode<TruthRow>(text_of("{folder}/truth.csv"), ',')
}

fn plot_in(folder: Str) -> Picture { Picture(text_of("{folder}/plot.svg")) }

// The trapezoid rule, as software under test might apply it.
fn area_above_baseline(samples: [SignalRow]) -> F64 {
  var area = 0.0
  for i in 1..samples.size {
    (left, right) = (samples[i - 1], samples[i])
    heights = left.signal - left.baseline + right.signal - right.baseline
    area += heights / 2.0 * (right.time - left.time)
  }

  area
}

test "the signal holds the areas inside, and a longer run holds the true ones" with scenarios {
  with_tool(() => {
    expect run_command("mix.csv -o short --length 60 --rate 20") == CommandResult {}
    expect run_command("mix.csv -o long --length 250 --rate 4") == CommandResult {}
    [first, second, late] = truth_in("short") else panic("there are three compounds")
    expect [first.name, second.name, late.name] == ["first", "second", "late"]
    expect [first.id, second.id, late.id] == [1, 2, 3]
    expect [first.true_area, second.true_area, late.true_area] == [100.0, 40.0, 30.0]
    expect late.area_inside < 22.0

    inside = first.area_inside + second.area_inside + late.area_inside
    expect signal_in("short").size == 1200
    expect area_above_baseline(signal_in("short")).is_near(inside, 1e-4)
    expect area_above_baseline(signal_in("long")).is_near(170.0, 1e-9)
  })
}

test "a lone peak's highest sample is at its listed apex" with scenarios {
  with_tool(() => {
    write_file("one.csv", "{header}a,4,0.5,1.5,9\n")
    expect run_command("one.csv -o bed --length 10 --rate 100 --drift 5") == CommandResult {}
    [row] = truth_in("bed") else panic("there's one compound")
    samples = signal_in("bed")
    top = samples.max_by(sample => sample.signal - sample.baseline) else panic("there are samples")
    expect top.time.is_near(row.apex_time, 0.005)
    expect (top.signal - top.baseline).is_near(row.height, 2e-4)
  })
}

type Length = Int where 1 <= it <= 40
type Rate = Int where 1 <= it <= 5

data Setup { mix: Mix, length: Length, rate: Rate, drift: u8, seed: u64 }

// Writes the files in bed/.
fn Setup.run(self) {
  write_file("listed.csv", textbook.to_csv(@mix))
  options = "--length {@length} --rate {@rate} --drift {@drift} --seed {@seed}"
  expect run_command("listed.csv -o bed {options}").exit_code == 0
}

test "every sample is the baseline plus the textbook's peaks" (setup: Setup) with scenarios {
  with_tool(() => {
    setup.run()
    samples = signal_in("bed")
    expect samples.size == setup.length * setup.rate
    for i, sample in samples {
      expect sample.time == F64(i) / F64(setup.rate)
      expect sample.baseline.abs() <= F64(setup.drift)
      peaks = setup.mix.sum(listed => listed.level_at(sample.time))
      expect (sample.signal - sample.baseline).is_near(peaks, 1e-10)
    }
  })
}

test "every truth row has the textbook's apex and areas" (setup: Setup) with scenarios {
  with_tool(() => {
    setup.run()
    rows = truth_in("bed")
    expect rows.map(row => row.id) == List.filled_by(setup.mix.size, i => i + 1)
    expect rows.map(row => row.name).sorted() == List.filled_by(setup.mix.size, i => "{i}")
    expect rows.map(row => (row.apex_time, row.name)).is_sorted()

    last_time = F64(setup.length) - 1.0 / F64(setup.rate)
    for row in rows {
      listed = setup.mix[row.name.to_int() else panic("a name is a position")]
      expect row.height.is_near(listed.level_at(row.apex_time), 1e-10)
      expect [-1e-4, 1e-4].all(step => listed.level_at(row.apex_time + step) <= row.height)

      expect row.true_area == F64(listed.amount) and row.true_area >= row.area_inside
      expect row.area_before.is_near(listed.area_between(-30.0, 0.0), 1e-5)
      expect row.area_inside.is_near(listed.area_between(0.0, last_time), 1e-5)
      expect (row.area_before + row.area_inside + row.area_after).is_near(row.true_area, 1e-10)
    }
  })
}

test "the legend gives a cut-off peak's whole area, and the share that's lost" with scenarios {
  with_tool(() => {
    expect run_command("mix.csv -o bed --length 60 --rate 20") == CommandResult {}
    [first, _, late] = plot_in("bed").legend() else panic("there are three compounds")
    expect first.cells["True area"] == "100" and first.cells["Past the end"] == "–"

    // Clear of the Gaussian, the share that's left is exp(1 / 72 - 7.95 / 6).
    expect late.cells["True area"] == "30" and late.cells["Past the end"] == "27.0%"
  })
}

fn is_to_four_digits(shown: Str, exact: F64) -> Bool {
  picture.number(shown).is_near(exact, 0.0005 * exact)
}

test "each line of the legend has the numbers of its row in truth.csv" (setup: Setup)
    with scenarios {
  with_tool(() => {
    setup.run()
    (legend, rows) = (plot_in("bed").legend(), truth_in("bed"))
    expect legend.size == rows.size
    for i, row in rows {
      cells = legend[i].cells
      expect legend[i].badge.label == "{row.id}" and cells["Compound"] == row.name
      expect is_to_four_digits(cells["Apex (s)"], row.apex_time)
      expect is_to_four_digits(cells["Height"], row.height)
      expect is_to_four_digits(cells["True area"], row.true_area)

      lost = if row.true_area == 0.0 { 0.0 } else { 100.0 * row.area_after / row.true_area }
      expect cells["Past the end"] == if lost > 0.05 { "{lost.to_fixed(1)}%" } else { "–" }
    }
  })
}

test "the plot's lines pass through the samples in signal.csv" (setup: Setup) with scenarios {
  with_tool(() => {
    setup.run()
    (plot, samples) = (plot_in("bed"), signal_in("bed"))
    (times, levels) = (plot.time_scale(), plot.level_scale())
    (signal, baseline) = (plot.line("signal"), plot.line("baseline"))
    expect times.pixels_per_unit > 0.0 and levels.pixels_per_unit < 0.0
    expect (signal + baseline).all(spot => plot.margin_of(spot) >= 0.0)

    // The last sample is drawn twice.
    expect signal.size == samples.size + 1 and signal[samples.size] == signal[samples.size - 1]
    for i, sample in samples {
      x = times.pixel(sample.time)
      expect signal[i].is_near(Spot { x, y: levels.pixel(sample.signal) })
      expect picture.y_at(baseline, x).is_near(levels.pixel(sample.baseline), tolerance)
    }

    is_cut_off = truth_in("bed").any(row => row.area_after > 0.0005 * row.true_area)
    expect plot.unrecorded_from() == if is_cut_off { signal[samples.size].x } else { none }
    shown = F64(setup.length) * if is_cut_off { 1.15 } else { 1.0 }
    expect times.pixel(shown).is_near(baseline[baseline.size - 1].x, tolerance)
  })
}

test "a mark is at its row's apex time, and its height above the baseline" (setup: Setup)
    with scenarios {
  with_tool(() => {
    setup.run()
    plot = plot_in("bed")
    (times, levels, legend) = (plot.time_scale(), plot.level_scale(), plot.legend())
    for i, row in truth_in("bed") {
      x = times.pixel(row.apex_time)
      y = picture.y_at(plot.line("baseline"), x) + row.height * levels.pixels_per_unit
      color = legend[i].badge.color
      marks = plot.marks().filter(mark => mark.color == color)
      if marks.is_empty() {
        expect row.apex_time > F64(setup.length) and plot.margin_of(Spot { x, y }) < tolerance
        continue
      }

      [mark] = marks else panic("a peak has one mark")
      expect mark.at.is_near(Spot { x, y }) and plot.margin_of(mark.at) >= 0.0
      expect plot.badges().any(badge => {
        badge.label == "{row.id}"
          and badge.color == color
          and badge.at == mark.leads_to
          and (badge.at.x == mark.at.x or plot.is_along_top(badge.at))
          and plot.margin_of(badge.at) >= 0.0
      })
    }
  })
}

test "a peak's shading has its true area, and reaches up to its mark" with scenarios {
  with_tool(() => {
    expect run_command("mix.csv -o bed --length 120 --rate 2 --drift 8 --seed 7")
      == CommandResult {}
    plot = plot_in("bed")
    unit_area = -plot.time_scale().pixels_per_unit * plot.level_scale().pixels_per_unit
    expect plot.shapes().size == 3
    for i, row in truth_in("bed") {
      (shape, mark) = (plot.shapes()[i], plot.marks()[i])
      expect shape.color == mark.color and shape.corners.has(mark.at)

      // The shading leaves out the end of the tail, where it's too thin to see.
      expect 0.995 * row.true_area < shape.area() / unit_area < 1.0005 * row.true_area
    }
  })
}

test "the same options give the same bytes, and a seed doesn't change the truth" with scenarios {
  with_tool(() => {
    for (folder, seed) in [("a", 5), ("b", 5), ("c", 6)] {
      expect run_command("mix.csv -o {folder} --length 60 --rate 1 --seed {seed}").exit_code == 0
    }

    expect files_in("a") == files_in("b")
    expect text_of("a/truth.csv") == text_of("c/truth.csv")
    expect text_of("a/signal.csv") != text_of("c/signal.csv")
  })
}

test "--drift 0 is flat, and --drift 8 wanders 8 times as far as --drift 1" with scenarios {
  with_tool(() => {
    for drift in [0, 1, 8] {
      expect run_command("mix.csv -o {drift} --length 60 --rate 1 --seed 7 --drift {drift}")
        == CommandResult {}
    }

    (flat, slight, strong) = (signal_in("0"), signal_in("1"), signal_in("8"))
    expect flat.all(sample => sample.baseline == 0.0)
    expect slight.all(sample => sample.baseline.abs() <= 1.0)
    expect strong.any(sample => sample.baseline.abs() > 1.0)
    for i, sample in strong {
      expect sample.baseline == 8.0 * slight[i].baseline
      expect (sample.signal - sample.baseline).is_near(flat[i].signal, 1e-13)
    }

    expect text_of("0/truth.csv") == text_of("8/truth.csv")
  })
}

test "by default, the drift is 1 and the seed is 0" with scenarios {
  with_tool(() => {
    expect run_command("mix.csv -o a --length 60 --rate 1") == CommandResult {}
    expect run_command("mix.csv -o b --length 60 --rate 1 --drift 1 --seed 0") == CommandResult {}
    expect files_in("a") == files_in("b")
  })
}

test "the baseline doesn't depend on the compounds" with scenarios {
  with_tool(() => {
    write_file("blank.csv", header)
    for list in ["mix", "blank"] {
      expect run_command("{list}.csv -o {list} --length 60 --rate 1 --drift 8") == CommandResult {}
    }

    expect signal_in("blank").map(sample => sample.signal)
      == signal_in("mix").map(sample => sample.baseline)
    expect truth_in("blank").is_empty()
  })
}

test "bad input is refused, and nothing is written" with scenarios {
  with_tool(() => {
    write_file("bad.csv", "{header}a,1,0,1,1\n")
    for (arguments, message) in [
      (
        "mix.csv --length 10.5 --rate 3",
        "--length times --rate has to be a whole number of samples",
      ),
      ("mix.csv --length 0 --rate 3", "--length: has to be above 0 (see --help)"),
      ("mix.csv --length 5 --rate 3 --drift -1", "--drift: has to be from 0 to 1e30 (see --help)"),
      ("bad.csv --length 5 --rate 3", "bad.csv: width: has to be from 1e-30 to 1e30, on line 2"),
      ("none.csv --length 5 --rate 3", "\"none.csv\": no such file or folder"),
    ] {
      outcome = run_command("{arguments} -o bed")
      expect outcome.exit_code == 2
      expect outcome.stderr.lines()[0] == "chromatogram: {message}"
      expect files_in("bed").all(file => file is none)
    }
  })
}

test "the list of compounds is never overwritten" with scenarios {
  name = each("signal.csv", "plot.svg", "truth.csv")
  with_tool(() => {
    write_file(name, mix)
    expect run_command("{name} -o . --length 5 --rate 1")
      == CommandResult { exit_code: 2, stderr: "chromatogram: the output would overwrite {name}\n" }

    expect text_of(name) == mix
  })
}

fn link_in_bed(name: Str, target: Str) {
  file_details.make_symlink_below(io.Folder.open_or_create("bed"), name, target)
}

test "links to an earlier run don't leave its truth table beside a new signal" with scenarios {
  with_tool(() => {
    expect run_command("mix.csv -o bed/kept --length 3 --rate 1") == CommandResult {}
    kept = files_in("bed/kept")
    for name in outputs { link_in_bed(name, "kept/{name}") }

    outcome = run_command("mix.csv -o bed --length 5 --rate 1")
    expect files_in("bed/kept") == kept
    expect outcome.exit_code == 1
  })
}

table Target | path: Str {
  signal     | "signal.csv"
  plot       | "plot.svg"
  truth      | "truth.csv"
  notes      | "notes.txt"
  missing    | "missing.txt"
}

test "a run saves its own three files or nothing, wherever their names lead" (links: [Target?; 3])
    with scenarios {
  with_tool(() => {
    write_file("bed/notes.txt", "mine")
    for i, link in links {
      if link is some(target) { link_in_bed(outputs[i], target.path) }
    }

    names = io.list_names("bed")
    outcome = run_command("mix.csv -o bed --length 3 --rate 1")
    expect text_of("bed/notes.txt") == "mine" and not io.exists("bed/missing.txt")
    if links.all(link => link is none) {
      expect outcome == CommandResult {} and files_in("bed").all(file => file is not none)
    } else {
      expect outcome.exit_code == 1 and io.list_names("bed") == names
    }
  })
}

test "a subnormal is written as 0, in any column" with scenarios {
  with_tool(() => {
    write_file("faint.csv", "{header}a,1e-310,1,0,1e-310\n")
    expect run_command("faint.csv -o bed --length 2 --rate 1 --drift 1e-310") == CommandResult {}
    expect text_of("bed/signal.csv") == "time,signal,baseline\n0,0,0\n1,0,0\n"
    expect text_of("bed/truth.csv").ends_with("\n1,a,0,0,0,0,0,0\n")
  })
}

test "a full disk is reported" with scenarios {
  with_tool(() => {
    set_disk_fault(:full, checks_next_run: false)
    outcome = run_command("mix.csv -o bed --length 5 --rate 1")
    expect outcome.exit_code == 1
    expect outcome.stderr.contains("full")
  })
}

test "two runs into one folder act as if one ran after the other" with scenarios {
  with_tool(() => {
    check_concurrent("mix.csv -o bed --length 3 --rate 1", "mix.csv -o bed --length 25 --rate 0.2")
  })
}

test "whatever fails, a truth table is only ever beside its own signal and plot" with scenarios {
  with_tool(() => {
    expect run_command("mix.csv -o bed --length 3 --rate 1").exit_code == 0
    expect run_command("mix.csv -o new --length 25 --rate 0.2").exit_code == 0
    earlier = files_in("bed")
    simulate(() => { _ = run_command("mix.csv -o bed --length 25 --rate 0.2") })
    if read_file("bed/truth.csv") is not none {
      expect files_in("bed") == earlier or files_in("bed") == files_in("new")
    }
  })
}

test "a peak that falls between samples gets a warning" with scenarios {
  with_tool(() => {
    write_file("narrow.csv", "{header}narrow,7,0.49,0,1\nenough,3,0.5,0,1\n")
    expect run_command("narrow.csv -o bed --length 10 --rate 2") == CommandResult {
      stderr: "chromatogram: warning: peak 2 is narrower than the time between samples, so they may not add up to its area\n",
    }

    expect truth_in("bed").size == 2
  })
}
