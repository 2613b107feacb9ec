// The truth table: the answers that software under test should find.
import csv
import ./bed_files { truth_columns }
import ./cells
import ./compounds { Compound }
import ./peak { Apex, AreaSplit }
import ./timing { Timing }

pub data TruthRow { id: Int, compound: Compound, apex: Apex, true_area: F64, split: AreaSplit }

// Numbers the peaks from 1 in order of apex time. Ties keep the order in which they were listed.
pub fn rows(compounds: [Compound], timing: Timing) -> List<TruthRow> uses nothing {
  claim is_permutation(compounds_of(result), compounds)
  claim is_in_apex_order(result)
  claim every i in 0..result.size { result[i].id == i + 1 }
  claim every row in result { has_whole_area(row) and row.true_area >= row.split.inside }
  claim every row in result { describes_own_peak(row, timing) }

  numbered(in_apex_order(measured(compounds, timing)))
}

spec fn compounds_of(listed: [TruthRow]) -> [Compound] { listed.map(row => row.compound) }

spec fn is_in_apex_order(listed: [TruthRow]) -> Bool {
  every i in 1..listed.size { listed[i - 1].apex.time <= listed[i].apex.time }
}

// The true area is the whole peak's, however early the recording stops.
spec fn has_whole_area(row: TruthRow) -> Bool {
  row.true_area == row.compound.peak.amount and row.split.divides(row.true_area)
}

// The apex is that of the row's own compound, and its area is divided at the first and last
// samples.
spec fn describes_own_peak(row: TruthRow, timing: Timing) -> Bool {
  own = row.compound.peak
  identical(row.apex, own.apex())
    and identical(row.split, own.split_area(0.0, timing.time_of(timing.sample_count - 1)))
}

fn measured(compounds: [Compound], timing: Timing) -> List<TruthRow> {
  claim identical(compounds_of(result), compounds)
  claim every row in result { has_whole_area(row) }
  claim every row in result { describes_own_peak(row, timing) }

  List.filled_by(compounds.size, i => unnumbered_row(compounds[i], timing))
}

fn unnumbered_row(compound: Compound, timing: Timing) -> TruthRow {
  claim identical(result.compound, compound) and has_whole_area(result)
  claim describes_own_peak(result, timing)

  TruthRow {
    id: 0,
    compound,
    apex: compound.peak.apex(),
    true_area: compound.peak.amount,
    split: compound.peak.split_area(0.0, timing.last_time()),
  }
}

fn in_apex_order(unsorted: [TruthRow]) -> List<TruthRow> {
  claim is_permutation(result, unsorted) and is_in_apex_order(result)
  claim is_permutation(compounds_of(result), compounds_of(unsorted))

  unsorted.sorted_by(row => row.apex.time)
}

fn numbered(sorted: [TruthRow]) -> List<TruthRow> {
  claim identical(compounds_of(result), compounds_of(sorted))
  claim every i in 0..sorted.size { identical(result[i], TruthRow { ..sorted[i], id: i + 1 }) }

  List.filled_by(sorted.size, i => TruthRow { ..sorted[i], id: i + 1 })
}

pub fn to_csv(rows: [TruthRow]) -> Text uses nothing {
  var writer = csv.Writer.for_programs(',', line_ending: :lf)
  writer.write_row(truth_columns)
  for row in rows {
    writer.write_row([
      "{row.id}",
      row.compound.name,
      cells.number(row.apex.time),
      cells.number(row.apex.height),
      cells.number(row.true_area),
      cells.number(row.split.before),
      cells.number(row.split.inside),
      cells.number(row.split.after),
    ])
  }

  writer.take_text()
}
