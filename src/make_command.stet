// The command that reads a list of compounds, and makes a test bed of them.
import io
import ./bed_files { all_files, refuse_links }
import ./bed_writer
import ./command_line { MakeOptions }
import ./compounds
import ./destination { Destination }
import ./failure { Failure }
import ./recording { Recording }
import ./timing { Timing }
import ./truth { TruthRow }
import ./user_file

pub fn run(options: MakeOptions) {
  timing = Timing(options.length, options.rate) catch problem {
    fail Failure.bad_input("{problem.message}")
  }

  // This comes before the list is read, since the folder could be replaced meanwhile.
  destination = Destination(options.out.path())
  listed = user_file.read(options.compounds, compounds.parse)
  peaks = listed.map(compound => compound.peak)
  recording = Recording { timing, peaks, drift: options.drift, seed: options.seed }
  rows = truth.rows(listed, timing)
  check_and_save(destination, options, recording, rows) catch io.Error(e) {
    fail Failure.write_failed("{e}")
  }

  warn_of_narrow_peaks(rows, timing)
}

fn check_and_save(
  take destination: Destination,
  options: MakeOptions,
  recording: Recording,
  rows: [TruthRow],
) {
  folder = destination.into_folder()
  refuse_links(folder, all_files)
  if would_overwrite(options.compounds.path(), folder) {
    fail Failure.bad_input("the output would overwrite {options.compounds.text()}")
  }

  bed_writer.save(folder, recording, rows, options.has_plot)
}

fn would_overwrite(input: Path, folder: io.Folder) -> Bool {
  listed = io.stat(input) else return false
  all_files.any(name => folder.stat(name) is some(output) and output.is_same_file(listed))
}

// The samples of such a peak can miss it, or add up to more than its true area.
fn warn_of_narrow_peaks(rows: [TruthRow], timing: Timing) {
  for row in rows {
    if row.compound.peak.width * F64(timing.rate) < 1.0 {
      Log.line(
        "chromatogram: warning: peak {row.id} is narrower than the time between samples, so they may not add up to its area"
      )
    }
  }
}
