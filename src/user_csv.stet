// Reads a table that a user wrote. Its columns may be in any order, and other columns, blank lines
// and spaces around cells are ignored.
import csv

const padding = ascii_set(" \t")

// Drops the spaces that strict CSV refuses: those beside a quoted cell, or alone on a line.
fn without_stray_spaces(text: Str) -> Text {
  trimmed = text.lines().map(line => line.trim_chars(padding)).join("\n")
  csv.repair(trimmed, ',', csv.Leniency { trim_around_quotes: true })
}

pub fn column_names(text: Str) -> List<Text> {
  strict = without_stray_spaces(text)
  var header = csv.reader(strict, ',')
  _ = header.next()
  header.row.map(cell => Text(cell.trim_chars(padding)))
}

// Other columns may share a name, but if one of T's did, there'd be no telling which was meant.
fn refuse_repeated_columns<T: csv.Csv>(text: Str) {
  var header = csv.reader(text, ',')
  _ = header.next()
  for name in csv.column_names<T>() {
    if header.row.count(cell => cell.trim_chars(padding) == name) > 1 {
      fail csv.ParseError { line: header.line, kind: :duplicate_column }
    }
  }
}

pub fn decode<T: csv.Csv + Owned>(text: Str) -> List<T> {
  strict = without_stray_spaces(text)
  refuse_repeated_columns<T>(strict)
  options = csv.Options {
    header_rules: csv.HeaderRules { duplicate_names: :first },
    max_row_bytes: strict.size,  // The whole table is in memory already.
  }

  csv.decode_with<T>(strict, options, records: csv.RecordOptions { trim_cells: true })
}
