// Reads back what a score needs from a test bed's files.
import csv
import system
import ./bed_files { signal_header }
import ./millis { Seconds }
import ./peak { Quantity }

pub data TruePeak {
  id: Int,
  name: Text,
  apex_time: Seconds,
  true_area: Quantity,
  area_inside: Quantity,
}

pub data Answers { peaks: List<TruePeak>, last_time: Seconds }

data SignalRow { time: Seconds, signal: F64, baseline: F64 }

TruePeak is csv.Csv
SignalRow is csv.Csv

// `lost_apex` holds the id of a peak which shows that the signal once went on for longer.
pub type Problem = bad_header | no_last_sample | no_line_end | lost_apex(Int)

Problem is Shown {
  fn text(self) -> LogLine {
    match self {
      :bad_header => "the header isn't {system.unquoted_line(signal_header)}"
      :no_last_sample => "it doesn't end with a sample"
      :no_line_end => "it's cut short, since it doesn't end with a line end"
      :lost_apex(id) =>
        "it's cut short, since it ends before the apex of peak {id}, which was mostly recorded"
    }
  }
}

pub fn true_peaks(truth_csv: Str) -> List<TruePeak> {
  if not truth_csv.ends_with("\n") { fail Problem.no_line_end }

  // A name can be of any length.
  csv.decode_with<TruePeak>(truth_csv, csv.Options { max_row_bytes: truth_csv.size })
}

// A signal can be larger than memory, so this takes just its first and last few lines, which may
// overlap. Any problem that it finds is with the signal.
pub fn Answers.new(take peaks: List<TruePeak>, signal_head: Str, signal_tail: Str) -> Answers {
  last_time = last_sample_time(signal_head, signal_tail)
  if peaks.first_where(peak => peak.is_lost(last_time)) is some(lost) {
    fail Problem.lost_apex(lost.id)
  }

  Answers { peaks, last_time }
}

fn last_sample_time(head: Str, tail: Str) -> Seconds {
  if not tail.ends_with("\n") { fail Problem.no_line_end }
  header = head.lines().first() else ""
  if header != signal_header { fail Problem.bad_header }

  // The tail's first line is the header, or else may have lost its start.
  whole_lines = tail.cut('\n').1 else ""
  last = whole_lines.lines().last_where(line => not line.is_empty()) else ""
  samples = csv.decode<SignalRow>("{header}\n{last}", ',') catch _ { fail Problem.no_last_sample }

  [sample] = samples else fail Problem.no_last_sample
  sample.time
}

pub fn TruePeak.is_after(self, last_time: Seconds) -> Bool {
  millis.nearest(@apex_time) > millis.nearest(last_time)
}

// At most half of a peak's area comes before its apex, and the other 1% is room for rounding.
fn TruePeak.is_lost(self, last_time: Seconds) -> Bool {
  @is_after(last_time) and 100.0 * @area_inside > 51.0 * @true_area
}
