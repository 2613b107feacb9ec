// How a score is written.
import csv
import ./cells
import ./score { ScoreRow, Rules, Verdict }

pub fn to_csv(rows: [ScoreRow], rules: Rules) -> Text uses nothing {
  var writer = csv.Writer.for_programs(',', line_ending: :lf)
  writer.write_row([
    "id", "name", "apex_time", "found_time", "expected_area", "found_area", "error_percent",
    "verdict",
  ])

  for row in rows {
    expected = row.truth.map(peak => rules.expected_area(peak))
    writer.write_row([
      row.truth.map(peak => "{peak.id}") else "",
      row.truth?.name else "",
      number_cell(row.truth?.apex_time),
      number_cell(row.found?.apex_time),
      number_cell(expected),
      number_cell(row.found?.area),
      if expected is some(area) and row.found is some(peak) {
        score.error_text(area, peak.area)
      } else {
        ""
      },
      row.verdict.name,
    ])
  }

  writer.take_text()
}

fn number_cell(value: F64?) -> Text { value.map(number => cells.number(number)) else "" }

// Counts the rows with each verdict.
pub fn summary(rows: [ScoreRow]) -> Text {
  Verdict.all
    .map(verdict => "{rows.count(row => row.verdict == verdict)} {verdict.name}")
    .join(", ")
}
