// Which files a run saves and removes, in which folder, and what it leaves if it fails.
import io
import server/scenarios { CommandResult, read_file, run_command, set_disk_fault, write_file }
import ./saved { files_in, text_of }
import ./tool { Setup, each_plot_flag, with_tool, write_found }

test "--out bed/. makes the test bed in bed, whether or not that exists" with scenarios {
  with_tool(() => {
    if each(false, true) { io.make_folders("bed") }
    expect run_command("mix.csv --out bed/. --length 3 --rate 1") == CommandResult {}
    expect io.list_names("bed") == ["plot.svg", "signal.csv", "truth.csv"]
  })
}

test "a folder is the same one to both commands, however its path is written" with scenarios {
  path = each("", "./", "../here/")
    + "a"
    + each("/", "//", "/./")
    + "bed"
    + each("", "/", "/.", "//.", "/./", "/./.")
  with_tool(() => {
    write_found()
    expect run_command("mix.csv -o plain --length 3 --rate 1") == CommandResult {}
    expect run_command("mix.csv -o {path} --length 3 --rate 1") == CommandResult {}
    expect files_in("a/bed") == files_in("plain")
    expect run_command("score {path} found.csv") == run_command("score plain found.csv")
  })
}

test "--no-plot writes the same signal and truth table, and no plot" (setup: Setup) with scenarios {
  with_tool(() => {
    setup.run(flags: " --no-plot")
    expect io.list_names("bed") == ["signal.csv", "truth.csv"]
    (signal, truth_table) = (text_of("bed/signal.csv"), text_of("bed/truth.csv"))

    setup.run()
    expect io.list_names("bed") == ["plot.svg", "signal.csv", "truth.csv"]
    expect text_of("bed/signal.csv") == signal and text_of("bed/truth.csv") == truth_table
  })
}

test "--no-plot removes an earlier run's plot, and nothing else" with scenarios {
  with_tool(() => {
    expect run_command("mix.csv -o bed --length 3 --rate 1") == CommandResult {}
    write_file("bed/mine.svg", "mine")
    for folder in ["bed", "new"] {
      expect run_command("mix.csv -o {folder} --length 5 --rate 1 --no-plot") == CommandResult {}
    }

    expect files_in("bed") == files_in("new")
    expect io.list_names("bed") == ["mine.svg", "signal.csv", "truth.csv"]
  })
}

test "--no-plot saves no truth table if it can't remove plot.svg" with scenarios {
  with_tool(() => {
    write_file("bed/plot.svg/notes.txt", "mine")
    expect run_command("mix.csv -o bed --length 5 --rate 1 --no-plot").exit_code == 1
    expect io.list_names("bed") == ["plot.svg"] and text_of("bed/plot.svg/notes.txt") == "mine"
  })
}

test "a full disk is reported" with scenarios {
  flag = each_plot_flag()
  with_tool(() => {
    set_disk_fault(:full, checks_next_run: false)
    outcome = run_command("mix.csv -o bed --length 5 --rate 1{flag}")
    expect outcome.exit_code == 1
    expect outcome.stderr.contains("full")
  })
}

test "whatever fails, a truth table is only ever beside its own signal and plot" with scenarios {
  flag = each_plot_flag()
  with_tool(() => {
    expect run_command("mix.csv -o bed --length 3 --rate 1").exit_code == 0
    expect run_command("mix.csv -o new --length 25 --rate 0.2{flag}").exit_code == 0
    earlier = files_in("bed")
    simulate(() => {
      _ = run_command("mix.csv -o bed --length 25 --rate 0.2{flag}")
    })

    if read_file("bed/truth.csv") is not none {
      expect files_in("bed") == earlier or files_in("bed") == files_in("new")
    }
  })
}
