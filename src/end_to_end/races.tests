// Commands that run at the same time, or whose folder is replaced while they run.
import file_details
import io
import sim
import server/scenarios { CommandResult, check_concurrent, run_command, write_file }
import ./saved { files_in, outputs }
import ./tool { each_plot_flag, header, with_tool, write_found }

test "two runs into one folder act as if one ran after the other" with scenarios {
  (first, second) = (each_plot_flag(), each_plot_flag())
  with_tool(() => {
    check_concurrent(
      "mix.csv -o bed --length 3 --rate 1{first}",
      "mix.csv -o bed --length 25 --rate 0.2{second}",
    )
  })
}

test "a score never mixes two runs' files" with scenarios {
  with_tool(() => {
    // The earlier run's peaks would all be absent, if judged by the later run's last sample.
    expect run_command("mix.csv -o bed --length 60 --rate 1") == CommandResult {}
    write_file("other.csv", "{header}other,1,1,0,5\n")
    write_found()
    (scoring, making) = ("score bed found.csv", "other.csv -o bed --length 3 --rate 1")
    if each(true, false) {
      check_concurrent(scoring, making)
    } else {
      check_concurrent(making, scoring)
    }
  })
}

type Replacement = renamed | deleted | relinked

// Makes the path `bed` lead to the folder `first`.
fn Replacement.prepare(self) {
  if self == :relinked {
    file_details.make_symlink("first", "bed")
  } else {
    io.rename("first", "bed")
  }
}

// Makes it lead to the folder `second` instead. The first gets its name back, unless it's deleted.
fn Replacement.apply(self) {
  if self == :renamed { io.rename("bed", "first") } else { io.remove_tree("bed") }
  if self == :relinked {
    file_details.make_symlink("second", "bed")
  } else {
    io.rename("second", "bed")
  }
}

// A run begins with its first file operation.
test "a run keeps to the folder that it began with, whenever that's replaced" with scenarios {
  (replacement, flag, operation) = (each(Replacement.all), each_plot_flag(), each(2..=120))
  with_tool(() => {
    for name in outputs {
      for folder in ["first", "second"] { write_file("{folder}/{name}", folder) }
    }

    write_file("blank.csv", header)
    replacement.prepare()
    (outcome, replaced) = sim.pause_at_file_operation(
      operation,
      1m,
      () => run_command("blank.csv -o bed --length 2 --rate 1{flag}"),
      _ => replacement.apply(),
    )

    if replaced is none { return }
    expect operation < 120  // So no operation was left out.
    expect outputs.all(name => io.read_text("bed/{name}") == "second")
    expect io.list_names("bed").size == 3
    if replacement == :deleted {
      // With nothing left to save, it may have finished.
      expect outcome.exit_code is 0 | 1
    } else {
      expect run_command("blank.csv -o plain --length 2 --rate 1{flag}") == outcome
      expect outcome == CommandResult {} and files_in("first") == files_in("plain")
    }
  })
}

test "a score reads one bed, whenever its folder is replaced" with scenarios {
  (replacement, operation) = (each(Replacement.all), each(1..=40))
  with_tool(() => {
    // The first bed's peaks would all be absent, if judged by the second's last sample.
    write_file("other.csv", "{header}other,1,1,0,5\n")
    expect run_command("mix.csv -o first --length 60 --rate 1 --no-plot") == CommandResult {}
    expect run_command("other.csv -o second --length 3 --rate 1 --no-plot") == CommandResult {}
    write_found()
    scores = ["first", "second"].map(folder => run_command("score {folder} found.csv"))

    replacement.prepare()
    (outcome, replaced) = sim.pause_at_file_operation(
      operation,
      1m,
      () => run_command("score bed found.csv"),
      _ => replacement.apply(),
    )

    is_refused = outcome.exit_code == 2 and outcome.stdout == ""
    expect scores.has(outcome) or (replacement == :deleted and is_refused)
    if operation == 40 { expect replaced is none }  // So no operation was left out.
  })
}
