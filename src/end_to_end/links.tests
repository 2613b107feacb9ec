// What both commands do with symbolic links.
import file_details
import io
import server/scenarios { CommandResult, remove_file, run_command, write_file }
import ./saved { files_in, outputs, text_of }
import ./tool { link_in_bed, with_tool, write_found }

test "links to an earlier run don't leave its truth table beside a new signal" with scenarios {
  with_tool(() => {
    expect run_command("mix.csv -o bed/kept --length 3 --rate 1") == CommandResult {}
    kept = files_in("bed/kept")
    for name in outputs { link_in_bed(name, "kept/{name}") }

    outcome = run_command("mix.csv -o bed --length 5 --rate 1")
    expect files_in("bed/kept") == kept
    expect outcome.exit_code == 1
  })
}

test "--no-plot refuses a link too, and removes nothing" with scenarios {
  name = each(outputs)
  with_tool(() => {
    expect run_command("mix.csv -o bed/kept --length 3 --rate 1") == CommandResult {}
    kept = files_in("bed/kept")
    link_in_bed(name, "kept/{name}")

    expect run_command("mix.csv -o bed --length 5 --rate 1 --no-plot").exit_code == 1
    expect files_in("bed/kept") == kept and io.list_names("bed") == ["kept", name]
  })
}

table Target | path: Str {
  signal     | "signal.csv"
  plot       | "plot.svg"
  truth      | "truth.csv"
  notes      | "notes.txt"
  missing    | "missing.txt"
}

test "a run saves its own three files or nothing, wherever their names lead" (links: [Target?; 3])
    with scenarios {
  with_tool(() => {
    write_file("bed/notes.txt", "mine")
    for i, link in links {
      if link is some(target) { link_in_bed(outputs[i], target.path) }
    }

    names = io.list_names("bed")
    outcome = run_command("mix.csv -o bed --length 3 --rate 1")
    expect text_of("bed/notes.txt") == "mine" and not io.exists("bed/missing.txt")
    if links.all(link => link is none) {
      expect outcome == CommandResult {} and files_in("bed").all(file => file is not none)
    } else {
      expect outcome.exit_code == 1 and io.list_names("bed") == names
    }
  })
}

test "a score refuses a file of the bed that's a link, wherever it points" with scenarios {
  name = each("signal.csv", "truth.csv")
  target = each("kept/{name}", "../other/{name}", "missing.csv", "kept", name)
  with_tool(() => {
    for folder in ["bed", "bed/kept", "other"] {
      expect run_command("mix.csv -o {folder} --length 3 --rate 1") == CommandResult {}
    }

    write_found()
    remove_file("bed/{name}")
    file_details.make_symlink_below(io.Folder.open_to_edit("."), "bed/{name}", target)
    expect run_command("score bed found.csv") == CommandResult {
      exit_code: 2,
      stderr: "chromatogram: bed/{name} is a symbolic link, and a real copy is needed\n",
    }
  })
}

test "a score's folder and found table may be links, and so may the plot" with scenarios {
  with_tool(() => {
    expect run_command("mix.csv -o bed --length 3 --rate 1 --no-plot") == CommandResult {}
    write_found()
    plain = run_command("score bed found.csv")
    file_details.make_symlink("bed", "latest")
    file_details.make_symlink("found.csv", "mine.csv")
    link_in_bed("plot.svg", "missing.svg")
    expect plain.exit_code == 0 and run_command("score latest mine.csv") == plain
  })
}
