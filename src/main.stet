// The commands. One reads the options and the compounds, and saves the test bed's files in a
// folder. The other reads a test bed and a table of found peaks, and prints their score.
import cli
import io
import system
import ./bed_files { all_files, plot_file, refuse_links, signal_file, truth_file }
import ./command_line { Options }
import ./compounds { Compound }
import ./failure { Failure }
import ./plot
import ./recording { Recording }
import ./score_command
import ./timing { Timing }
import ./truth

// The files go in a folder that was opened by the path that the user gave.
claim before save(folder, _, _, _) {
  any command_line.read() returned :make(options) {
    io.Folder.open_to_edit(options.out.path()) returned folder
      or io.Folder.open_or_create(options.out.path()) returned folder
  }
}

// The signal and the truth table that are saved come from the same compounds and the same timing,
// and those are the ones that the user asked for.
claim before save(_, recording, rows, has_plot) {
  any command_line.read() returned :make(options) {
    has_plot == options.has_plot
      and follows_options(recording, options)
      and any read_compounds(path, _) returned listed {
        path == options.compounds.path()
          and identical(recording.peaks, listed.map(compound => compound.peak))
          and identical(rows, truth.rows(listed, recording.timing))
      }
  }
}

// With --no-plot, the plot isn't even drawn, since the option is there to save that time.
claim before plot.svg(_, _) {
  any command_line.read() returned :make(options) { options.has_plot }
}

claim never uses files except [
  files.read,
  io.Folder.open_to_edit,
  io.Folder.open_or_create,
  io.sync_parent,
  io.Folder.lock,
  save,
]

spec fn follows_options(recording: Recording, options: Options) -> Bool {
  recording.timing.length == options.length
    and recording.timing.rate == options.rate
    and identical(recording.drift, options.drift)
    and recording.seed == options.seed
}

fn read_compounds(path: Path, name: Str) -> List<Compound> {
  claim if succeeds {
    any io.read_text(from, _) returned text {
      from == path and identical(result, compounds.parse(text))
    }
  }

  text = io.read_text(path) catch e { fail Failure.bad_input("{e}") }
  compounds.parse(text) catch e { fail Failure.bad_input("{name}: {e}") }
}

// The truth table is removed first and saved last, under a lock. So if it's there, the other files
// belong to it, even after a crash or two runs at once.
fn save(folder: io.Folder, recording: Recording, rows: [truth.TruthRow], has_plot: Bool) {
  // Each file is made from this recording and these rows, and goes in this folder.
  claim before io.Folder.save_with(into, name, _, _, _) {
    identical(into, folder) and name == signal_file
  }

  claim before Recording.write_csv(written, _) { identical(written, recording) }
  claim Recording.write_csv.calls.size <= 1
  claim before io.Folder.save(into, name, bytes, _, _) {
    identical(into, folder)
      and ((name == plot_file and bytes == plot.svg(recording, rows).bytes)
        or (name == truth_file and bytes == truth.to_csv(rows).bytes))
  }

  claim if succeeds {
    Recording.write_csv returned _ and io.Folder.save(path: truth_file) returned _
  }

  // Each step waits until the one before it would survive a power cut.
  claim before io.Folder.save_with(_, _, _, _, _) {
    io.Folder.remove(path: truth_file, durable: true) returned _
  }

  claim before io.Folder.save(_, _, _, _, _) {
    io.Folder.save_with(path: signal_file, durable: true) returned _
  }

  claim before io.Folder.save(_, name, _, _, _) {
    if has_plot {
      name == plot_file or io.Folder.save(path: plot_file, durable: true) returned _
    } else {
      name == truth_file and io.Folder.remove(path: plot_file, durable: true) returned _
    }
  }

  // Nothing is removed but the earlier run's truth table, and then its plot if there's no new one.
  claim before io.Folder.remove(from, name, _) {
    identical(from, folder)
      and io.Folder.save_with never called
      and (name == truth_file
        or (not has_plot
          and name == plot_file
          and io.Folder.remove(path: truth_file, durable: true) returned _))
  }

  claim never uses files except [
    io.Folder.lock,
    io.Folder.remove,
    io.Folder.save,
    io.Folder.save_with,
  ]

  _lock = folder.lock()
  folder.remove(truth_file)
  if not has_plot { folder.remove(plot_file) }
  folder.save_with(signal_file, add => recording.write_csv(add))
  if has_plot { folder.save(plot_file, plot.svg(recording, rows)) }
  folder.save(truth_file, truth.to_csv(rows))
}

fn would_overwrite(input: Path, folder: io.Folder) -> Bool {
  listed = io.stat(input) else return false
  all_files.any(name => folder.stat(name) is some(output) and output.is_same_file(listed))
}

// The samples of such a peak can miss it, or add up to more than its true area.
fn warn_of_narrow_peaks(rows: [truth.TruthRow], timing: Timing) {
  for row in rows {
    if row.compound.peak.width * F64(timing.rate) < 1.0 {
      Log.line(
        "chromatogram: warning: peak {row.id} is narrower than the time between samples, so they may not add up to its area"
      )
    }
  }
}

fn run(options: Options) {
  timing = Timing(options.length, options.rate) catch problem {
    fail Failure.bad_input("{problem.message}")
  }

  // The folder could be replaced while the list is read, so it's opened first. But bad input makes
  // no folder, and is reported ahead of a bad one, so any failure is left to the second try below.
  existing = some(io.Folder.open_to_edit(options.out.path())) catch _ { none }
  listed = read_compounds(options.compounds.path(), options.compounds.text())
  peaks = listed.map(compound => compound.peak)
  recording = Recording { timing, peaks, drift: options.drift, seed: options.seed }
  rows = truth.rows(listed, timing)
  {
    // Whoever made the folder may not have synced its name.
    if existing is not none { io.sync_parent(options.out.path()) }
    folder = existing else io.Folder.open_or_create(options.out.path())
    refuse_links(folder, all_files)
    if would_overwrite(options.compounds.path(), folder) {
      fail Failure.bad_input("the output would overwrite {options.compounds.text()}")
    }

    save(folder, recording, rows, options.has_plot)
  } catch io.Error(e) {
    fail Failure.write_failed("{e}")
  }

  warn_of_narrow_peaks(rows, timing)
}

fn report(exit_code: u8, message: Str) -> u8 {
  io.report(exit_code, "chromatogram: {system.unquoted_line(message)}")
}

fn main() -> u8 {
  claim save.calls.size <= 1
  claim if result == 0 { save returned _ or not command_line.read() returned :make(_) }

  command = command_line.read() catch e { return cli.report(e) }
  {
    match command {
      :make(options) => run(options)
      :score(options) => return score_command.run(options)
      :help => Console.print(command_line.help)
    }
  } catch failure {
    return match failure {
      :bad_input(message) => report(2, message)
      :write_failed(message) => report(1, message)
    }
  }

  0
}
