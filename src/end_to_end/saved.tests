// Reads back the files that a run saved. It uses none of the program's own reading or file names,
// and mustn't, or one slip would change both.
import csv
import server/scenarios { read_file }
import ../picture { Picture }

pub const outputs: List<Text> = ["signal.csv", "plot.svg", "truth.csv"]

pub fn text_of(path: Str) -> Text { read_file(path) else panic("{path} should be there") }

pub fn files_in(folder: Str) -> List<Text?> { outputs.map(name => read_file("{folder}/{name}")) }

pub data SignalLine { time: F64, signal: F64, baseline: F64 }

pub data TruthLine {
  id: Int,
  name: Text,
  apex_time: F64,
  height: F64,
  true_area: F64,
  area_before: F64,
  area_inside: F64,
  area_after: F64,
}

pub SignalLine is csv.Csv
pub TruthLine is csv.Csv

pub fn signal_in(folder: Str) -> List<SignalLine> {
  csv.decode<SignalLine>(text_of("{folder}/signal.csv"), ',')
}

pub fn truth_in(folder: Str) -> List<TruthLine> {
  csv.decode<TruthLine>(text_of("{folder}/truth.csv"), ',')
}

pub fn plot_in(folder: Str) -> Picture { Picture(text_of("{folder}/plot.svg")) }
