// Reads the table of peaks that the software under test found.
import csv
import ./millis { Millis }
import ./user_csv

pub type Number = F64 where -1e30 <= it <= 1e30, "has to be from -1e30 to 1e30"

pub data Span { start: Millis, end: Millis }

pub data FoundPeak { apex_time: Number, area: Number, span: Span? = none }

data PlainRow { apex_time: Number, area: Number }

data SpannedRow { apex_time: Number, area: Number, start: Number, end: Number }
  where millis.nearest(start) <= millis.nearest(end), "the start is after the end"

PlainRow is csv.Csv
SpannedRow is csv.Csv

pub fn parse(text: Str) -> List<FoundPeak> {
  // With just one of the two, the other is then reported as a missing column.
  if user_csv.column_names(text).any(name => name == "start" or name == "end") {
    return user_csv.decode<SpannedRow>(text).map(row => {
      span = Span { start: millis.nearest(row.start), end: millis.nearest(row.end) }
      FoundPeak { apex_time: row.apex_time, area: row.area, span }
    })
  }

  user_csv.decode<PlainRow>(text).map(row => FoundPeak { apex_time: row.apex_time, area: row.area })
}
