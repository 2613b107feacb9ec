// Saves a test bed's files in an open folder. No other code writes or removes a file.
import io
import ./bed_files { plot_file, signal_file, truth_file }
import ./plot
import ./recording { Recording }
import ./truth { TruthRow }

// The truth table is removed first and saved last, under a lock. So if it's there, the other files
// belong to it, even after a crash or two runs at once.
pub fn save(folder: io.Folder, recording: Recording, rows: [TruthRow], has_plot: Bool) {
  // Each file is made from this recording and these rows, and goes in this folder.
  claim before io.Folder.save_with(into, name, _, _, _) {
    identical(into, folder) and name == signal_file
  }

  claim before Recording.write_csv(written, _) { identical(written, recording) }
  claim Recording.write_csv.calls.size <= 1
  claim before io.Folder.save(into, name, bytes, _, _) {
    identical(into, folder)
      and ((name == plot_file and bytes == plot.svg(recording, rows).bytes)
        or (name == truth_file and bytes == truth.to_csv(rows).bytes))
  }

  claim if succeeds {
    Recording.write_csv returned _ and io.Folder.save(path: truth_file) returned _
  }

  // Each step waits until the one before it would survive a power cut.
  claim before io.Folder.save_with(_, _, _, _, _) {
    io.Folder.remove(path: truth_file, durable: true) returned _
  }

  claim before io.Folder.save(_, _, _, _, _) {
    io.Folder.save_with(path: signal_file, durable: true) returned _
  }

  claim before io.Folder.save(_, name, _, _, _) {
    if has_plot {
      name == plot_file or io.Folder.save(path: plot_file, durable: true) returned _
    } else {
      name == truth_file and io.Folder.remove(path: plot_file, durable: true) returned _
    }
  }

  // Nothing is removed but the earlier run's truth table, and then its plot if there's no new one.
  claim before io.Folder.remove(from, name, _) {
    identical(from, folder)
      and io.Folder.save_with never called
      and (name == truth_file
        or (not has_plot
          and name == plot_file
          and io.Folder.remove(path: truth_file, durable: true) returned _))
  }

  claim never uses files except [
    io.Folder.lock,
    io.Folder.remove,
    io.Folder.save,
    io.Folder.save_with,
  ]

  _lock = folder.lock()
  folder.remove(truth_file)
  if not has_plot { folder.remove(plot_file) }
  folder.save_with(signal_file, add => recording.write_csv(add))
  if has_plot { folder.save(plot_file, plot.svg(recording, rows)) }
  folder.save(truth_file, truth.to_csv(rows))
}
