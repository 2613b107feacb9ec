// The command: reads the options and the compounds, and saves the test bed's files in a folder.
import cli
import file_details
import io
import system
import ./compounds { Compound }
import ./peak { Quantity }
import ./plot
import ./recording { Recording }
import ./timing { Positive, Timing }
import ./truth

// Makes a chromatogram whose true peak areas are known.
data Options {
  compounds: cli.File,    // a CSV with the columns name, retention, width, tailing and amount
  out: cli.File,          // the folder for signal.csv, plot.svg and truth.csv
  length: Positive,       // the run length, in seconds
  rate: Positive,         // samples per second
  drift: Quantity = 1.0,  // how far the baseline may wander from 0, in signal units
  seed: u64 = 0,          // chooses the baseline's course
}

Options is cli.Cli {
  compounds as "COMPOUNDS",
  out as "-o --out FOLDER",
  length as "--length SECONDS",
  rate as "--rate HZ",
  drift as "--drift LEVEL"
}

// Each case holds the message for the user.
type Failure = bad_input(Text) | write_failed(Text)

// The signal and the truth table that are saved come from the same compounds and the same timing,
// and those are the ones that the user asked for.
claim before save(folder, recording, rows) {
  any cli.read<Options>(_, _, _, _, _) returned options {
    folder == options.out.path()
      and follows_options(recording, options)
      and any read_compounds(path, _) returned listed {
        path == options.compounds.path()
          and identical(recording.peaks, listed.map(compound => compound.peak))
          and identical(rows, truth.rows(listed, recording.timing))
      }
  }
}

claim never uses files except [files.read, save]

spec fn follows_options(recording: Recording, options: Options) -> Bool {
  recording.timing.length == options.length
    and recording.timing.rate == options.rate
    and identical(recording.drift, options.drift)
    and recording.seed == options.seed
}

fn read_compounds(path: Path, name: Str) -> List<Compound> {
  claim if succeeds {
    any io.read_text(from, _) returned text {
      from == path and identical(result, compounds.parse(text))
    }
  }

  text = io.read_text(path) catch e { fail Failure.bad_input("{e}") }
  compounds.parse(text) catch e { fail Failure.bad_input("{name}: {e}") }
}

fn signal_path(folder: Path) -> Path { "{folder}/signal.csv" }
fn plot_path(folder: Path) -> Path { "{folder}/plot.svg" }
fn truth_path(folder: Path) -> Path { "{folder}/truth.csv" }

fn output_paths(folder: Path) -> List<Path> {
  [signal_path(folder), plot_path(folder), truth_path(folder)]
}

// The truth table is removed first and saved last, under a lock. So if it's there, the other files
// belong to it, even after a crash or two runs at once.
fn save(folder: Path, recording: Recording, rows: [truth.Row]) {
  // Each file is made from this recording and these rows.
  claim before io.save_with(path, _, _) { path == signal_path(folder) }
  claim before Recording.write_csv(written, _) { identical(written, recording) }
  claim Recording.write_csv.calls.size <= 1
  claim before io.save(path, bytes, _) {
    (path == plot_path(folder) and bytes == plot.svg(recording, rows).bytes)
      or (path == truth_path(folder) and bytes == truth.to_csv(rows).bytes)
  }

  claim if succeeds {
    Recording.write_csv returned _ and io.save(truth_path(folder)) returned _
  }

  // Each step waits until the one before it would survive a power cut.
  claim before io.save_with(_, _, _) { io.remove(truth_path(folder), durable: true) returned _ }
  claim before io.save(_, _, _) { io.save_with(signal_path(folder), durable: true) returned _ }
  claim before io.save(path, _, _) {
    path == plot_path(folder) or io.save(plot_path(folder), durable: true) returned _
  }

  // Nothing is removed but the earlier run's truth table.
  claim before io.remove(path, _) { path == truth_path(folder) and io.save_with never called }

  claim never uses files except [io.make_folders, io.lock, io.remove, io.save, io.save_with]

  io.make_folders(folder)
  _lock = io.lock("{folder}/")
  io.remove(truth_path(folder))
  io.save_with(signal_path(folder), add => recording.write_csv(add))
  io.save(plot_path(folder), plot.svg(recording, rows))
  io.save(truth_path(folder), truth.to_csv(rows))
}

// A save follows a link, and so would replace a file that may belong to another run.
fn refuse_links(folder: Path) {
  for output in output_paths(folder) {
    if file_details.metadata(output, follow: false)?.kind == :link { fail io.error(output, :link) }
  }
}

fn would_overwrite(input: Path, folder: Path) -> Bool {
  for output in output_paths(folder) {
    if io.is_same_file(input, output) { return true }
  }

  false
}

// The samples of such a peak can miss it, or add up to more than its true area.
fn warn_of_narrow_peaks(rows: [truth.Row], timing: Timing) {
  for row in rows {
    if row.compound.peak.width * F64(timing.rate) < 1.0 {
      Log.line(
        "chromatogram: warning: peak {row.id} is narrower than the time between samples, so they may not add up to its area"
      )
    }
  }
}

fn run(options: Options) {
  timing = Timing(options.length, options.rate) catch problem {
    fail Failure.bad_input("{problem.message}")
  }

  listed = read_compounds(options.compounds.path(), options.compounds.text())
  peaks = listed.map(compound => compound.peak)
  recording = Recording { timing, peaks, drift: options.drift, seed: options.seed }
  rows = truth.rows(listed, timing)
  {
    refuse_links(options.out.path())
    if would_overwrite(options.compounds.path(), options.out.path()) {
      fail Failure.bad_input("the output would overwrite {options.compounds.text()}")
    }

    save(options.out.path(), recording, rows)
  } catch io.Error(e) {
    fail Failure.write_failed("{e}")
  }

  warn_of_narrow_peaks(rows, timing)
}

fn report(exit_code: u8, message: Str) -> u8 {
  io.report(exit_code, "chromatogram: {system.unquoted_line(message)}")
}

fn main() -> u8 {
  claim save.calls.size <= 1
  claim if result == 0 { save returned _ }

  options = cli.read<Options>("chromatogram") catch e { return cli.report(e) }
  run(options) catch failure {
    return match failure {
      :bad_input(message) => report(2, message)
      :write_failed(message) => report(1, message)
    }
  }

  0
}
