// The commands. One reads the options and the compounds, and saves the test bed's files in a
// folder. The other reads a test bed and a table of found peaks, and prints their score.
import cli
import file_details
import io
import system
import ./answers { Answers }
import ./command_line { Options, ScoreOptions }
import ./compounds { Compound }
import ./found { FoundPeak }
import ./plot
import ./recording { Recording }
import ./millis { Seconds }
import ./score
import ./score_report
import ./timing { Timing }
import ./truth

// Each case holds the message for the user.
type Failure = bad_input(Text) | write_failed(Text)

// The signal and the truth table that are saved come from the same compounds and the same timing,
// and those are the ones that the user asked for.
claim before save(folder, recording, rows, has_plot) {
  any command_line.read() returned :make(options) {
    folder == options.out.path()
      and has_plot == options.has_plot
      and follows_options(recording, options)
      and any read_compounds(path, _) returned listed {
        path == options.compounds.path()
          and identical(recording.peaks, listed.map(compound => compound.peak))
          and identical(rows, truth.rows(listed, recording.timing))
      }
  }
}

// With --no-plot, the plot isn't even drawn, since the option is there to save that time.
claim before plot.svg(_, _) {
  any command_line.read() returned :make(options) { options.has_plot }
}

claim never uses files except [files.read, io.Folder.lock, save]

spec fn follows_options(recording: Recording, options: Options) -> Bool {
  recording.timing.length == options.length
    and recording.timing.rate == options.rate
    and identical(recording.drift, options.drift)
    and recording.seed == options.seed
}

fn read_compounds(path: Path, name: Str) -> List<Compound> {
  claim if succeeds {
    any io.read_text(from, _) returned text {
      from == path and identical(result, compounds.parse(text))
    }
  }

  text = io.read_text(path) catch e { fail Failure.bad_input("{e}") }
  compounds.parse(text) catch e { fail Failure.bad_input("{name}: {e}") }
}

fn signal_path(folder: Path) -> Path { "{folder}/signal.csv" }
fn plot_path(folder: Path) -> Path { "{folder}/plot.svg" }
fn truth_path(folder: Path) -> Path { "{folder}/truth.csv" }

fn output_paths(folder: Path) -> List<Path> {
  [signal_path(folder), plot_path(folder), truth_path(folder)]
}

// The truth table is removed first and saved last, under a lock. So if it's there, the other files
// belong to it, even after a crash or two runs at once.
fn save(folder: Path, recording: Recording, rows: [truth.Row], has_plot: Bool) {
  // Each file is made from this recording and these rows.
  claim before io.save_with(path, _, _) { path == signal_path(folder) }
  claim before Recording.write_csv(written, _) { identical(written, recording) }
  claim Recording.write_csv.calls.size <= 1
  claim before io.save(path, bytes, _) {
    (path == plot_path(folder) and bytes == plot.svg(recording, rows).bytes)
      or (path == truth_path(folder) and bytes == truth.to_csv(rows).bytes)
  }

  claim if succeeds {
    Recording.write_csv returned _ and io.save(truth_path(folder)) returned _
  }

  // Each step waits until the one before it would survive a power cut.
  claim before io.save_with(_, _, _) { io.remove(truth_path(folder), durable: true) returned _ }
  claim before io.save(_, _, _) { io.save_with(signal_path(folder), durable: true) returned _ }
  claim before io.save(path, _, _) {
    if has_plot {
      path == plot_path(folder) or io.save(plot_path(folder), durable: true) returned _
    } else {
      path == truth_path(folder) and io.remove(plot_path(folder), durable: true) returned _
    }
  }

  // Nothing is removed but the earlier run's truth table, and then its plot if there's no new one.
  claim before io.remove(path, _) {
    io.save_with never called
      and (path == truth_path(folder)
        or (not has_plot
          and path == plot_path(folder)
          and io.remove(truth_path(folder), durable: true) returned _))
  }

  claim never uses files except [
    io.Folder.open_or_create,
    io.Folder.lock,
    io.remove,
    io.save,
    io.save_with,
  ]

  _lock = io.Folder.open_or_create(folder).lock()
  io.remove(truth_path(folder))
  if not has_plot { io.remove(plot_path(folder)) }
  io.save_with(signal_path(folder), add => recording.write_csv(add))
  if has_plot { io.save(plot_path(folder), plot.svg(recording, rows)) }
  io.save(truth_path(folder), truth.to_csv(rows))
}

// A link leads to a file that may belong to another run.
fn refuse_links(paths: [Path]) {
  for path in paths {
    if file_details.metadata(path, follow: false)?.kind == :link { fail io.error(path, :link) }
  }
}

fn would_overwrite(input: Path, folder: Path) -> Bool {
  for output in output_paths(folder) {
    if io.is_same_file(input, output) { return true }
  }

  false
}

// The samples of such a peak can miss it, or add up to more than its true area.
fn warn_of_narrow_peaks(rows: [truth.Row], timing: Timing) {
  for row in rows {
    if row.compound.peak.width * F64(timing.rate) < 1.0 {
      Log.line(
        "chromatogram: warning: peak {row.id} is narrower than the time between samples, so they may not add up to its area"
      )
    }
  }
}

fn run(options: Options) {
  timing = Timing(options.length, options.rate) catch problem {
    fail Failure.bad_input("{problem.message}")
  }

  listed = read_compounds(options.compounds.path(), options.compounds.text())
  peaks = listed.map(compound => compound.peak)
  recording = Recording { timing, peaks, drift: options.drift, seed: options.seed }
  rows = truth.rows(listed, timing)
  {
    refuse_links(output_paths(options.out.path()))
    if would_overwrite(options.compounds.path(), options.out.path()) {
      fail Failure.bad_input("the output would overwrite {options.compounds.text()}")
    }

    save(options.out.path(), recording, rows, options.has_plot)
  } catch io.Error(e) {
    fail Failure.write_failed("{e}")
  }

  warn_of_narrow_peaks(rows, timing)
}

fn read_found(path: Path, name: Str) -> List<FoundPeak> {
  text = io.read_text(path) catch e { fail Failure.bad_input("{e}") }
  found.parse(text) catch e { fail Failure.bad_input("{name}: {e}") }
}

// This holds many of the signal's lines, each of which is three numbers.
const signal_end_bytes = 4096

fn read_last_time(path: Path) -> Seconds {
  file = io.open(path)
  size = file.size()
  count = min(size, signal_end_bytes)
  head = file.read_exact(0, count) else fail file.error(:changed)
  tail = file.read_exact(size - count, count) else fail file.error(:changed)
  answers.last_time(head.utf8_lossy(), tail.utf8_lossy())
}

// Waits for any run that's saving there, so that the truth table and the signal belong together.
fn lock_to_read(folder: Path) -> io.Lock { io.Folder.open_to_read(folder).lock(shared: true) }

fn unreadable(e: io.Error) -> Failure {
  if e.reason != :link { return :bad_input("{e}") }
  :bad_input("{e.path} is a symbolic link, and a real copy is needed")
}

fn read_answers(folder: Path, name: Str) -> Answers {
  _lock = lock_to_read(folder) catch e {
    fail Failure.bad_input("can't read {name}/truth.csv: {e}")
  }

  refuse_links([truth_path(folder), signal_path(folder)]) catch e { fail unreadable(e) }
  text = io.read_text(truth_path(folder)) catch e { fail Failure.bad_input("{e}") }
  peaks = answers.true_peaks(text) catch e { fail Failure.bad_input("{name}/truth.csv: {e}") }
  last_time = read_last_time(signal_path(folder)) catch e {
    fail Failure.bad_input(match e {
      io.Error(reason) => "{reason}"
      answers.SignalProblem(problem) => "{name}/signal.csv: {problem.message}"
    })
  }

  Answers { peaks, last_time }
}

// Returns the exit code.
fn run_score(options: ScoreOptions) -> u8 {
  claim never uses files except [files.read, io.Folder.lock]
  claim if fails :bad_input(_) { io.write_stdout never called }

  // It prints the score of what it read, and passes only if every row does.
  claim if succeeds {
    any read_answers(folder, _) returned bed {
      any read_found(path, _) returned peaks {
        folder == options.folder.path()
          and path == options.found.path()
          and io.printed()
            == score_report.to_csv(score.rows(bed, peaks, options.rules), options.rules).bytes
          and result == if score.passes(score.rows(bed, peaks, options.rules)) { 0 } else { 3 }
      }
    }
  }

  rules = options.rules
  bed = read_answers(options.folder.path(), options.folder.text())
  rows = score.rows(bed, read_found(options.found.path(), options.found.text()), rules)
  io.write_stdout(score_report.to_csv(rows, rules)) catch e { fail Failure.write_failed("{e}") }
  Log.line("{system.unquoted_line(score_report.summary(rows))}")
  if score.passes(rows) { 0 } else { 3 }
}

fn report(exit_code: u8, message: Str) -> u8 {
  io.report(exit_code, "chromatogram: {system.unquoted_line(message)}")
}

fn main() -> u8 {
  claim save.calls.size <= 1
  claim if result == 0 { save returned _ or not command_line.read() returned :make(_) }

  command = command_line.read() catch e { return cli.report(e) }
  {
    match command {
      :make(options) => run(options)
      :score(options) => return run_score(options)
      :help => Console.print(command_line.help)
    }
  } catch failure {
    return match failure {
      :bad_input(message) => report(2, message)
      :write_failed(message) => report(1, message)
    }
  }

  0
}
