// Reads the answers from a test bed's folder, or says why the bed is refused.
import cli
import io
import ./answers { Answers }
import ./bed_files { refuse_links, signal_file, truth_file }
import ./failure { Failure, bad_file }

pub fn read(bed: cli.File) -> Answers {
  // Both files are read from one open folder.
  claim never uses files except [
    io.Folder.open_to_read,
    io.Folder.lock,
    io.Folder.stat,
    io.Folder.read_text,
    io.Folder.open,
    io.File.size,
    io.File.read_exact,
  ]
  claim io.Folder.open_to_read.calls.size <= 1

  (folder, _lock) = lock_to_read(bed.path()) catch e {
    fail Failure.bad_input("can't read {bed.text()}/{truth_file}: {e}")
  }

  read_files(folder, bed.text()) catch io.Error(e) { fail link_or_read_failure(e) }
}

// Waits for any run that's saving there, so that the truth table and the signal belong together.
fn lock_to_read(path: Path) -> (io.Folder, io.Lock) {
  folder = io.Folder.open_to_read(path)
  lock = folder.lock(shared: true)
  (folder, lock)
}

fn read_files(folder: io.Folder, folder_name: Str) -> Answers {
  // Opening a file refuses a link too, which covers one that's made after this check. The check is
  // here so that a link is reported ahead of anything that's wrong with the other file.
  refuse_links(folder, [truth_file, signal_file])

  truth_csv = folder.read_text(truth_file)
  peaks = answers.true_peaks(truth_csv) catch e { fail bad_file("{folder_name}/{truth_file}", e) }
  (head, tail) = read_signal_ends(folder)
  Answers(peaks, head, tail) catch e { fail bad_file("{folder_name}/{signal_file}", e) }
}

// This holds many of the signal's lines, each of which is three numbers.
const signal_end_bytes = 4096

fn read_signal_ends(folder: io.Folder) -> (Text, Text) {
  file = folder.open(signal_file)
  size = file.size()
  count = min(size, signal_end_bytes)
  head = file.read_exact(0, count) else fail file.error(:changed)
  tail = file.read_exact(size - count, count) else fail file.error(:changed)
  (head.utf8_lossy(), tail.utf8_lossy())
}

// A link gets the same advice, whether it was the check or the opening that refused it.
fn link_or_read_failure(e: io.Error) -> Failure {
  if e.reason != :link { return :bad_input("{e}") }
  :bad_input("{e.path} is a symbolic link, and a real copy is needed")
}
