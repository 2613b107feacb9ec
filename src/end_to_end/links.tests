// What both commands do with symbolic links.
import file_details
import io
import server/scenarios { CommandResult, remove_file, run_command, write_file }
import ./saved { files_in, outputs, text_of }
import ./tool { each_plot_flag, link_in_bed, with_tool, write_found }

// Chooses where one of a run's files leads, if it's a link. That may be an earlier run's file,
// another of this run's, one of the user's or nothing at all.
fn each_target(name: Str) -> Text? {
  each(none, some("kept/{name}"), "signal.csv", "plot.svg", "truth.csv", "notes.txt", "missing.txt")
}

test "a run saves its own files or changes nothing, wherever their names lead" with scenarios {
  (targets, flag) = (outputs.map(name => each_target(name)), each_plot_flag())
  with_tool(() => {
    expect run_command("mix.csv -o bed/kept --length 3 --rate 1") == CommandResult {}
    write_file("bed/notes.txt", "mine")
    for i, name in outputs {
      if targets[i] is some(target) { link_in_bed(name, target) }
    }

    (kept, names) = (files_in("bed/kept"), io.list_names("bed"))
    outcome = run_command("mix.csv -o bed --length 5 --rate 1{flag}")
    expect files_in("bed/kept") == kept
    expect text_of("bed/notes.txt") == "mine" and not io.exists("bed/missing.txt")
    if targets.all(target => target is none) {
      expect outcome == CommandResult {}
      expect files_in("bed").map(file => file is not none) == [true, flag == "", true]
    } else {
      expect outcome.exit_code == 1 and io.list_names("bed") == names
    }
  })
}

test "a score refuses a file of the bed that's a link, wherever it points" with scenarios {
  name = each("signal.csv", "truth.csv")
  target = each("kept/{name}", "../other/{name}", "missing.csv", "kept", name)
  with_tool(() => {
    for folder in ["bed", "bed/kept", "other"] {
      expect run_command("mix.csv -o {folder} --length 3 --rate 1") == CommandResult {}
    }

    write_found()
    remove_file("bed/{name}")
    file_details.make_symlink_below(io.Folder.open_to_edit("."), "bed/{name}", target)
    expect run_command("score bed found.csv") == CommandResult {
      exit_code: 2,
      stderr: "chromatogram: bed/{name} is a symbolic link, and a real copy is needed\n",
    }
  })
}

test "a signal that's a link is reported ahead of a bad truth table" with scenarios {
  with_tool(() => {
    write_file("bed/truth.csv", "")
    link_in_bed("signal.csv", "missing.csv")
    write_found()
    expect run_command("score bed found.csv") == CommandResult {
      exit_code: 2,
      stderr: "chromatogram: bed/signal.csv is a symbolic link, and a real copy is needed\n",
    }
  })
}

test "a score's folder and found table may be links, and so may the plot" with scenarios {
  with_tool(() => {
    expect run_command("mix.csv -o bed --length 3 --rate 1 --no-plot") == CommandResult {}
    write_found()
    plain = run_command("score bed found.csv")
    file_details.make_symlink("bed", "latest")
    file_details.make_symlink("found.csv", "mine.csv")
    link_in_bed("plot.svg", "missing.svg")
    expect plain.exit_code == 0 and run_command("score latest mine.csv") == plain
  })
}
