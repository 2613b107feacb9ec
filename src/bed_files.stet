// What a test bed's files are called, and what their columns are, for the code that writes them and
// the code that reads them back.

pub const signal_file = "signal.csv"
pub const plot_file = "plot.svg"
pub const truth_file = "truth.csv"
pub const all_files: [Str] = [signal_file, plot_file, truth_file]

// A signal is written and checked a line at a time, so its header is a whole line.
pub const signal_header = "time,signal,baseline"

pub const truth_columns: List<Text> = [
  "id", "name", "apex_time", "height", "true_area", "area_before", "area_inside", "area_after",
]
