import ./user_csv { problem_with }

test "each row is a peak, and may have a span" {
  expect parse("apex_time,area\n49.2,2.6e2\n-1e30,1e30\n")
    == [FoundPeak { apex_time: 49.2, area: 260.0 }, FoundPeak { apex_time: -1e30, area: 1e30 }]
  expect parse("start,end,apex_time,area\n20,28.0004,23,-3\n")
    == [FoundPeak { apex_time: 23.0, area: -3.0, span: Span { start: 20_000, end: 28_000 } }]
}

test "the layout is as free as a list of compounds'" {
  expect parse(
    "\u{feff} \r\narea, unit, \"end\" ,unit,\tstart , apex_time\r\n\r\n4, s, \"3\", s, 1, 2\r\n \r\n"
  ) == parse("apex_time,area,start,end\n2,4,1,3\n")
}

test "a table may have no rows" {
  expect parse(each("apex_time,area", "apex_time,area,start,end\n")).is_empty()
}

test "a start is compared with its end after rounding" {
  expect parse("apex_time,area,start,end\n1,1,1.0004,1.0001\n")[0].span
    == Span { start: 1000, end: 1000 }
}

test "a bad row is refused, with its line" {
  (row, problem) = each(
    ("NaN,1,1,1", "apex_time: has to be from -1e30 to 1e30"),
    ("1,1.1e30,1,1", "area: has to be from -1e30 to 1e30"),
    ("1,1,-inf,1", "start: has to be from -1e30 to 1e30"),
    ("1,1,1,2e30", "end: has to be from -1e30 to 1e30"),
    ("1,,1,1", "area: is empty, but must be a number"),
    ("1,1,,", "start: is empty, but must be a number"),
    ("1,1,1,", "end: is empty, but must be a number"),
    ("1,1,1.001,1", "the start is after the end"),
  )
  expect problem_with(parse, "apex_time,area,start,end\n1,1,1,1\n{row}\n") == "{problem}, on line 3"
}

test "a missing column is refused, even with no rows" {
  (header, missing) = each(
    ("", "apex_time"),
    ("area", "apex_time"),
    ("apex_time", "area"),
    ("apex_time,area,start", "end"),
    ("apex_time,area,end", "start"),
  )
  expect problem_with(parse, header).starts_with("{missing}: ")
}

test "one of the four columns can't be given twice" {
  heading = each("apex_time", "area", "start", "end")
  expect parse("{heading},apex_time,area,start,end\n") fails csv.ParseError {
    line: 1,
    kind: :duplicate_column,
  }
}
