// How the real main takes its command line. The tests of what each command then does are in
// end_to_end/, by subject.
import io
import server/scenarios { CommandResult, run_command, write_file }
import ./end_to_end/beds { odd_bed }
import ./end_to_end/saved { files_in, truth_in }
import ./end_to_end/tool { mix, with_tool, write_found }

test "--no-plot may stand anywhere among the other options" with scenarios {
  with_tool(() => {
    var arguments: List<Text> = ["--length 3", "mix.csv", "--rate 1", "-o bed"]
    arguments.insert(each(0..=4), "--no-plot")
    expect run_command(arguments.join(" ")) == CommandResult {}
    expect io.list_names("bed") == ["signal.csv", "truth.csv"]
  })
}

test "by default, the drift is 1 and the seed is 0" with scenarios {
  with_tool(() => {
    expect run_command("mix.csv -o a --length 60 --rate 1") == CommandResult {}
    expect run_command("mix.csv -o b --length 60 --rate 1 --drift 1 --seed 0") == CommandResult {}
    expect files_in("a") == files_in("b")
  })
}

test "a command line that's wrong for its command is refused" with scenarios {
  with_tool(() => {
    odd_bed.write()
    write_found()
    make = "mix.csv -o new --length 5 --rate 1"
    for (arguments, message) in [
      ("mix.csv --length 5 --rate 1", "--out is needed"),
      ("mix.csv -o new --rate 1", "--length is needed"),
      ("mix.csv -o new --length 5", "--rate is needed"),
      ("-o new --length 5 --rate 1", "too few arguments for COMPOUNDS: expected 1"),
      ("{make} mix.csv", "too many arguments for COMPOUNDS: expected 1"),
      ("{make} --no-plot=yes", "--no-plot doesn't take a value"),
      ("{make} --window 2", "unknown option --window"),
      ("{make} --tolerance 5", "unknown option --tolerance"),
      ("{make} --against whole", "unknown option --against"),
      ("--window 2 score bed found.csv", "unknown option --window"),
      ("score bed", "score takes two arguments, FOLDER and FOUND.csv"),
      ("score bed found.csv found.csv", "score takes two arguments, FOLDER and FOUND.csv"),
      ("score bed found.csv -o new", "score doesn't take --out"),
      ("score bed found.csv --length 5", "score doesn't take --length"),
      ("score bed found.csv --rate 1", "score doesn't take --rate"),
      ("score bed found.csv --drift 1", "score doesn't take --drift"),
      ("score bed found.csv --seed 0", "score doesn't take --seed"),
      ("score bed found.csv --no-plot", "score doesn't take --no-plot"),
      ("score bed found.csv --window -0.0001", "--window: has to be from 0 to 1e6"),
      ("score bed found.csv --tolerance 1000001", "--tolerance: has to be from 0 to 1e6"),
      ("score bed found.csv --against all", "--against has to be one of whole, inside"),
    ] {
      expect run_command(arguments)
        == CommandResult { exit_code: 2, stderr: "chromatogram: {message} (see --help)\n" }
    }
  })
}

test "after an option, score is a list of compounds" with scenarios {
  with_tool(() => {
    write_file("score", mix)
    expect run_command("-o bed score --length 5 --rate 1") == CommandResult {}
    expect truth_in("bed").size == 3
  })
}

test "the help gives both commands" with scenarios {
  with_tool(() => {
    expect run_command(each("--help", "-h", "score --help")) == CommandResult {
      stdout: """
        usage: chromatogram [options] COMPOUNDS
        Makes a chromatogram whose true peak areas are known.
          COMPOUNDS         a CSV with the columns name, retention, width, tailing and amount
          -o, --out FOLDER  the folder for signal.csv, plot.svg and truth.csv (required)
          --length SECONDS  the run length, in seconds (required)
          --rate HZ         samples per second (required)
          --drift LEVEL     how far the baseline may wander from 0, in signal units (1 by default)
          --seed N          chooses the baseline's course (0 by default)
          --no-plot         don't draw the plot, and remove any earlier plot.svg from the folder
          -h, --help

        usage: chromatogram score FOLDER FOUND.csv [options]
        Scores a table of found peaks against a test bed's truth table.
          FOLDER                  a test bed that this program made
          FOUND.csv               a CSV with the columns apex_time and area, and maybe start and end
          --window SECONDS        how far a found apex may be from a true one (2 by default)
          --tolerance PERCENT     how far a found area may be from the expected one (5 by default)
          --against whole|inside  expect the true area, or the area inside the recording (whole by default)

        """,
    }
  })
}
