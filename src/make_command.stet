// The command that reads a list of compounds, and makes a test bed of them.
import io
import ./bed_files { all_files, refuse_links }
import ./bed_writer
import ./command_line { MakeOptions }
import ./compounds
import ./failure { Failure }
import ./recording { Recording }
import ./timing { Timing }
import ./truth { TruthRow }
import ./user_file

fn would_overwrite(input: Path, folder: io.Folder) -> Bool {
  listed = io.stat(input) else return false
  all_files.any(name => folder.stat(name) is some(output) and output.is_same_file(listed))
}

// The samples of such a peak can miss it, or add up to more than its true area.
fn warn_of_narrow_peaks(rows: [TruthRow], timing: Timing) {
  for row in rows {
    if row.compound.peak.width * F64(timing.rate) < 1.0 {
      Log.line(
        "chromatogram: warning: peak {row.id} is narrower than the time between samples, so they may not add up to its area"
      )
    }
  }
}

pub fn run(options: MakeOptions) {
  timing = Timing(options.length, options.rate) catch problem {
    fail Failure.bad_input("{problem.message}")
  }

  // The folder could be replaced while the list is read, so it's opened first. But bad input makes
  // no folder, and is reported ahead of a bad one, so any failure is left to the second try below.
  existing = some(io.Folder.open_to_edit(options.out.path())) catch _ { none }
  listed = user_file.read(options.compounds, compounds.parse)
  peaks = listed.map(compound => compound.peak)
  recording = Recording { timing, peaks, drift: options.drift, seed: options.seed }
  rows = truth.rows(listed, timing)
  {
    // Whoever made the folder may not have synced its name.
    if existing is not none { io.sync_parent(options.out.path()) }
    folder = existing else io.Folder.open_or_create(options.out.path())
    refuse_links(folder, all_files)
    if would_overwrite(options.compounds.path(), folder) {
      fail Failure.bad_input("the output would overwrite {options.compounds.text()}")
    }

    bed_writer.save(folder, recording, rows, options.has_plot)
  } catch io.Error(e) {
    fail Failure.write_failed("{e}")
  }

  warn_of_narrow_peaks(rows, timing)
}
