// What a test bed's files have to be like, for the code that writes them and the code that reads
// them back.
import io

pub const signal_file = "signal.csv"
pub const plot_file = "plot.svg"
pub const truth_file = "truth.csv"
pub const all_files: [Str] = [signal_file, plot_file, truth_file]

// A signal is written and checked a line at a time, so its header is a whole line.
pub const signal_header = "time,signal,baseline"

pub const truth_columns: List<Text> = [
  "id", "name", "apex_time", "height", "true_area", "area_before", "area_inside", "area_after",
]

// A link leads to a file that may belong to another run.
pub fn refuse_links(folder: io.Folder, names: [Str]) {
  for name in names {
    if folder.stat(name)?.kind == :link { fail folder.error(name, :link) }
  }
}
