// Reads the user's list of compounds.
import csv
import ./peak { Peak, Quantity, Width }
import ./user_csv

// A name goes into the plot, and XML has no way to write most control characters.
pub type Name = Text where is_printable(it), "can't have control characters"

pub data Compound { name: Name, peak: Peak }

data CompoundRow {
  name: Name,
  retention: Quantity,
  width: Width,
  tailing: Quantity,
  amount: Quantity,
}

CompoundRow is csv.Csv

fn is_printable(text: Str) -> Bool {
  text.chars.all(c => not c.is_unsafe_to_print() and c is not '\u{fffe}' | '\u{ffff}')
}

pub fn parse(text: Str) -> List<Compound> {
  rows = user_csv.decode<CompoundRow>(text)
  rows.map(row => {
    Compound {
      name: row.name,
      peak: Peak {
        retention: row.retention,
        width: row.width,
        tailing: row.tailing,
        amount: row.amount,
      },
    }
  })
}
