// Reads the user's list of compounds.
import csv
import ./peak { Peak, Quantity, Width }

// A name goes into the plot, and XML has no way to write most control characters.
pub type Name = Text where is_printable(it), "can't have control characters"

pub data Compound { name: Name, peak: Peak }

data Row { name: Name, retention: Quantity, width: Width, tailing: Quantity, amount: Quantity }

Row is csv.Csv

const padding = ascii_set(" \t")

fn is_printable(text: Str) -> Bool {
  text.chars.all(c => not c.is_unsafe_to_print() and c is not '\u{fffe}' | '\u{ffff}')
}

// Drops the spaces that strict CSV refuses: those beside a quoted cell, or alone on a line.
fn without_stray_spaces(text: Str) -> Text {
  trimmed = text.lines().map(line => line.trim_chars(padding)).join("\n")
  csv.repair(trimmed, ',', csv.Leniency { trim_around_quotes: true })
}

// Other columns may share a name, but if one of Row's did, there'd be no telling which was meant.
fn refuse_repeated_columns(text: Str) {
  var header = csv.reader(text, ',')
  _ = header.next()
  for name in csv.column_names<Row>() {
    if header.row.count(cell => cell.trim_chars(padding) == name) > 1 {
      fail csv.ParseError { line: header.line, kind: :duplicate_column }
    }
  }
}

pub fn parse(text: Str) -> List<Compound> {
  strict = without_stray_spaces(text)
  refuse_repeated_columns(strict)
  options = csv.Options {
    header_rules: csv.HeaderRules { duplicate_names: :first },
    max_row_bytes: strict.size,  // The whole list is in memory already.
  }

  rows = csv.decode_with<Row>(strict, options, records: csv.RecordOptions { trim_cells: true })
  rows.map(row => {
    Compound {
      name: row.name,
      peak: Peak {
        retention: row.retention,
        width: row.width,
        tailing: row.tailing,
        amount: row.amount,
      },
    }
  })
}
