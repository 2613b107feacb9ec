// Input that a command refuses, because it's missing, bad or cut short.
import io
import server/scenarios { CommandResult, remove_file, run_command, write_file }
import ./beds { late_bed, misheaded_bed, odd_bed }
import ./saved { files_in, signal_in, text_of, truth_in }
import ./tool { Setup, each_plot_flag, header, mix, with_tool, write_found }

test "bad input is refused, and nothing is written" with scenarios {
  flag = each_plot_flag()
  with_tool(() => {
    write_file("bad.csv", "{header}a,1,0,1,1\n")
    for (arguments, message) in [
      (
        "mix.csv --length 10.5 --rate 3",
        "--length times --rate has to be a whole number of samples",
      ),
      (
        "mix.csv --length 10.25 --rate 2",
        "--length times --rate has to be a whole number of samples",
      ),
      ("mix.csv --length 0 --rate 3", "--length: has to be above 0 (see --help)"),
      ("mix.csv --length 5 --rate 3 --drift -1", "--drift: has to be from 0 to 1e30 (see --help)"),
      ("bad.csv --length 5 --rate 3", "bad.csv: width: has to be from 1e-30 to 1e30, on line 2"),
      ("none.csv --length 5 --rate 3", "\"none.csv\": no such file or folder"),
    ] {
      outcome = run_command("{arguments} -o bed{flag}")
      expect outcome.exit_code == 2
      expect outcome.stderr.lines()[0] == "chromatogram: {message}"
      expect files_in("bed").all(file => file is none)
    }
  })
}

test "an --out that's a file is refused, but a bad list is reported ahead of it" with scenarios {
  (list, exit_code, reason) =
    each(("mix.csv", 1, "isn't a folder"), ("bad.csv", 2, "bad.csv: width"))
  with_tool(() => {
    write_file("bad.csv", "{header}a,2,0,0,10\n")
    write_file("notes.txt", "mine\n")
    outcome = run_command("{list} --out notes.txt --length 5 --rate 1")
    expect outcome.exit_code == exit_code and outcome.stdout == ""
    expect outcome.stderr.contains(reason) and text_of("notes.txt") == "mine\n"
  })
}

test "the list of compounds is never overwritten" with scenarios {
  flag = each_plot_flag()
  name = each("signal.csv", "plot.svg", "truth.csv")
  with_tool(() => {
    write_file(name, mix)
    expect run_command("{name} -o . --length 5 --rate 1{flag}")
      == CommandResult { exit_code: 2, stderr: "chromatogram: the output would overwrite {name}\n" }

    expect text_of(name) == mix
  })
}

test "a list or a found table that isn't UTF-8 is refused" with scenarios {
  with_tool(() => {
    odd_bed.write()
    micro = [u8(0xb5)]  // This is µ in Windows-1252.
    write_file("list.csv", concat([header, micro, ",1,1,0,1\n"]))
    write_file("found.csv", concat(["apex_time,area,unit\n1,1,", micro]))
    for command in ["list.csv -o new --length 3 --rate 1", "score bed found.csv"] {
      outcome = run_command(command)
      expect outcome.exit_code == 2 and outcome.stderr.contains("UTF-8")
    }
  })
}

test "a missing test bed is refused, and isn't made" with scenarios {
  with_tool(() => {
    write_found()
    expect run_command("score bed found.csv") == CommandResult {
      exit_code: 2,
      stderr: "chromatogram: can't read bed/truth.csv: \"bed\": no such file or folder\n",
    }

    expect not io.exists("bed")
  })
}

test "a score's bad or missing file is named, and nothing is printed" with scenarios {
  (path, text, message) = each(
    ("found.csv", some("apex_time,area\n20,100\n90,NaN\n"), "found.csv: area: has to be from"),
    ("found.csv", none, "\"found.csv\": no such file"),
    ("bed/truth.csv", none, "\"bed/truth.csv\": no such file"),
    ("bed/truth.csv", "id,name,apex_time\n", "bed/truth.csv: true_area: "),
    ("bed/signal.csv", none, "\"bed/signal.csv\": no such file"),
    ("bed/signal.csv", "", "bed/signal.csv: it's cut short"),
    ("bed/signal.csv", "\n", "bed/signal.csv: the header isn't"),
    ("bed/signal.csv", "time,signal,baseline\n", "bed/signal.csv: it doesn't end with a sample"),
  )
  with_tool(() => {
    odd_bed.write()
    write_found()
    if text is some(contents) { write_file(path, contents) } else { remove_file(path) }
    outcome = run_command("score bed found.csv")
    expect outcome.exit_code == 2 and outcome.stdout == ""
    expect outcome.stderr.starts_with("chromatogram: {message}")
  })
}

test "a bad test bed is reported ahead of a missing found table" with scenarios {
  with_tool(() => {
    misheaded_bed.write()
    expect run_command("score bed missing.csv") == CommandResult {
      exit_code: 2,
      stderr: "chromatogram: bed/signal.csv: the header isn't time,signal,baseline\n",
    }
  })
}

test "a found table that's refused is named, with just the reason" with scenarios {
  (path, message) = each(
    ("blank.csv", "blank.csv: start: is empty, but must be a number, on line 3"),
    ("bed/plot.svg", "\"bed/plot.svg\": no such file or folder"),
  )
  with_tool(() => {
    odd_bed.write()
    write_file("blank.csv", "apex_time,area,start,end\n10,51,9,11\n40.5,190,,\n")
    expect run_command("score bed {path}")
      == CommandResult { exit_code: 2, stderr: "chromatogram: {message}\n" }
  })
}

fn is_refused_as_cut(outcome: CommandResult, name: Str) -> Bool {
  outcome.exit_code == 2
    and outcome.stdout == ""
    and outcome.stderr.starts_with("chromatogram: bed/{name}: it's cut short")
}

test "a test bed that's cut short doesn't give a pass" with scenarios {
  (name, whole, lost_from, found_rows) = each(
    ("signal.csv", late_bed.signal, "3866538\n", "3,100\n8,200\n"),
    ("signal.csv", late_bed.signal, "6,11.57", "3,100\n"),
    ("truth.csv", late_bed.truth, "77015e-8", "3,100\n"),
  )
  with_tool(() => {
    late_bed.write()
    write_found(found_rows)
    write_file("bed/{name}", whole.cut_text(lost_from).0)
    expect is_refused_as_cut(run_command("score bed found.csv"), name)
  })
}

// Scores the bed with this file cut to this size, and then mends it. Returns whether it was
// refused.
fn is_cut_noticed(name: Str, size: Int) -> Bool {
  whole = text_of("bed/{name}")
  write_file("bed/{name}", whole.bytes[..size])
  outcome = run_command("score bed found.csv")
  write_file("bed/{name}", whole)
  expect is_refused_as_cut(outcome, name) or outcome.exit_code is 0 | 3
  outcome.exit_code == 2
}

test "a file that's cut anywhere inside a line is refused" with scenarios {
  (name, whole) = each(("signal.csv", late_bed.signal), ("truth.csv", late_bed.truth))
  with_tool(() => {
    late_bed.write()
    write_found()
    for size in 0..whole.size {
      if size == 0 or whole[size - 1] != '\n' { expect is_cut_noticed(name, size) }
    }
  })
}

test "a signal is refused just when it has lost the apex of a peak that was mostly recorded" (
  setup: Setup,
) with scenarios {
  with_tool(() => {
    setup.run(flags: " --no-plot")
    write_found()
    recorded = truth_in("bed").filter(row => row.area_inside > 0.51 * row.true_area)
    lines = text_of("bed/signal.csv").lines().map(line => line.size + 1)
    for i, sample in signal_in("bed") {
      has_lost_one = recorded.any(row => row.apex_time.round_to(3) > sample.time.round_to(3))
      expect is_cut_noticed("signal.csv", lines[..i + 2].sum()) == has_lost_one
    }
  })
}
