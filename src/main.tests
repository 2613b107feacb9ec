// How the real main takes its command line. The tests of what each command then does are in
// end_to_end/, by subject.
import io
import server/scenarios { CommandResult, run_command, write_file }
import ./end_to_end/beds { odd_bed }
import ./end_to_end/saved { files_in, truth_in }
import ./end_to_end/tool { mix, with_tool, write_found }

test "--no-plot may stand anywhere among the other options" with scenarios {
  with_tool(() => {
    var arguments: List<Text> = ["--length 3", "mix.csv", "--rate 1", "-o bed"]
    arguments.insert(each(0..=4), "--no-plot")
    expect run_command(arguments.join(" ")) == CommandResult {}
    expect io.list_names("bed") == ["signal.csv", "truth.csv"]
  })
}

test "by default, the drift is 1 and the seed is 0" with scenarios {
  with_tool(() => {
    expect run_command("mix.csv -o a --length 60 --rate 1") == CommandResult {}
    expect run_command("mix.csv -o b --length 60 --rate 1 --drift 1 --seed 0") == CommandResult {}
    expect files_in("a") == files_in("b")
  })
}

test "a command line that's wrong for its command is refused" with scenarios {
  with_tool(() => {
    odd_bed.write()
    write_found()
    make = "mix.csv -o new --length 5 --rate 1"
    for (arguments, message) in [
      ("mix.csv --length 5 --rate 1", "--out is needed"),
      ("mix.csv -o new --rate 1", "--length is needed"),
      ("mix.csv -o new --length 5", "--rate is needed"),
      ("-o new --length 5 --rate 1", "too few arguments for COMPOUNDS: expected 1"),
      ("{make} mix.csv", "too many arguments for COMPOUNDS: expected 1"),
      ("{make} --no-plot=yes", "--no-plot doesn't take a value"),
      ("{make} --window 2", "unknown option --window"),
      ("{make} --tolerance 5", "unknown option --tolerance"),
      ("{make} --against whole", "unknown option --against"),
      ("--window 2 score bed found.csv", "unknown option --window"),
      ("score bed", "score takes two arguments, FOLDER and FOUND.csv"),
      ("score bed found.csv found.csv", "score takes two arguments, FOLDER and FOUND.csv"),
      ("score bed found.csv -o new", "score doesn't take --out"),
      ("score bed found.csv --length 5", "score doesn't take --length"),
      ("score bed found.csv --rate 1", "score doesn't take --rate"),
      ("score bed found.csv --drift 1", "score doesn't take --drift"),
      ("score bed found.csv --seed 0", "score doesn't take --seed"),
      ("score bed found.csv --no-plot", "score doesn't take --no-plot"),
      ("score bed found.csv --window -0.0001", "--window: has to be from 0 to 1e6"),
      ("score bed found.csv --tolerance 1000001", "--tolerance: has to be from 0 to 1e6"),
      ("score bed found.csv --against all", "--against has to be one of whole, inside"),
    ] {
      expect run_command(arguments)
        == CommandResult { exit_code: 2, stderr: "chromatogram: {message} (see --help)\n" }
    }
  })
}

test "after an option, score is a list of compounds" with scenarios {
  with_tool(() => {
    write_file("score", mix)
    expect run_command("-o bed score --length 5 --rate 1") == CommandResult {}
    expect truth_in("bed").size == 3
  })
}

test "the help gives both commands" with scenarios {
  with_tool(() => {
    for arguments in ["--help", "-h", "score --help"] {
      outcome = run_command(arguments)
      expect outcome.exit_code == 0
      expect outcome.stdout.contains("chromatogram [options] COMPOUNDS")
      expect outcome.stdout.contains("--no-plot")
      expect outcome.stdout.contains("chromatogram score FOLDER FOUND.csv")
    }
  })
}
