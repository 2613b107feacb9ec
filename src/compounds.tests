import ./user_csv { problem_with }

const header = "name,retention,width,tailing,amount\n"

test "each row is a compound" {
  expect parse("{header}caffeine,60,1.5,2,100\r\n\"2,4-D\", 0, 1e-3, 0, 0\n") == [
    Compound {
      name: "caffeine",
      peak: Peak { retention: 60.0, width: 1.5, tailing: 2.0, amount: 100.0 },
    },
    Compound {
      name: "2,4-D",
      peak: Peak { retention: 0.0, width: 1e-3, tailing: 0.0, amount: 0.0 },
    },
  ]
}

test "columns are found by name, and others are ignored" {
  expect parse("amount,note,tailing,width,retention,name\n4,x,3,2,1,β-pinene\n")
    == parse("{header}β-pinene,1,2,3,4\n")
}

test "spaces around a quoted name are ignored" {
  expect parse("retention, name, width, tailing, amount\n1, \"2,4-D\" , 2, 3, 4\n")
    == parse("{header}\"2,4-D\",1,2,3,4\n")
}

test "other columns are ignored even if they share a name" {
  expect parse("name,retention,unit,width,unit,tailing,amount\na,1,s,2,s,3,4\n")
    == parse("{header}a,1,2,3,4\n")
}

table Spaces | text: Str {
  no         | ""
  one        | " "
  tab        | "\t "
}

// How a column is written. The columns go in the order of their `place`.
data Layout { place: u8, before: Spaces, after: Spaces, is_quoted: Bool }

table Other | heading: Str {
  unnamed   | ""
  unit      | "unit"
  note      | "note"
}

fn Layout.cell(self, text: Str) -> Text {
  quote = if @is_quoted or text.has(',') { "\"" } else { "" }
  "{@before.text}{quote}{text}{quote}{@after.text}"
}

test "the layout of a list doesn't change its compounds" (
  own: [Layout; 5],
  others: List<(Other, Layout)>,
  blank: Spaces,
) {
  var columns: List<(Layout, Text, Text)> =
    others.map(((other, layout)) => (layout, "{other.heading}", "7"))
  for i, heading in ["name", "retention", "width", "tailing", "amount"] {
    columns.push((own[i], heading, if i == 0 { "2,4-D" } else { "{i}" }))
  }

  columns.sort_by(column => column.0.place)
  headings = columns.map(((layout, heading, _)) => layout.cell(heading)).join(",")
  row = columns.map(((layout, _, value)) => layout.cell(value)).join(",")
  peak = Peak { retention: 1.0, width: 2.0, tailing: 3.0, amount: 4.0 }
  (mark, ending) = each(("", "\n"), ("\u{feff}", "\r\n"))
  expect parse("{mark}{headings}{ending}{row}{ending}{blank.text}{ending}")
    == [Compound { name: "2,4-D", peak }]
}

test "one of the five columns can't be given twice" {
  heading = each("name", "retention", "width", "tailing", "amount")
  written = each("{heading}", " {heading} ", " \"{heading}\"")
  expect problem_with(parse, "{written},{header}9,a,1,2,3,4\n") != "no problem"
}

test "a blank run has only the header" { expect parse(header).is_empty() }

test "a bad row is refused, with its line and column" {
  (row, problem) = each(
    ("a,-1,1,1,1", "retention: has to be from 0 to 1e30"),
    ("a,1,0,1,1", "width: has to be from 1e-30 to 1e30"),
    ("a,1,1,nan,1", "tailing: has to be from 0 to 1e30"),
    ("a,1,1,,1", "tailing: is empty, but must be a number"),
    ("a,1,1,1,-5", "amount: has to be from 0 to 1e30"),
    ("a,1,1,1,1e31", "amount: has to be from 0 to 1e30"),
    ("a\u{1}b,1,1,1,1", "name: can't have control characters"),
    ("a\u{ffff}b,1,1,1,1", "name: can't have control characters"),
  )
  expect problem_with(parse, "{header}good,1,1,1,1\n{row}\n") == "{problem}, on line 3"
}

test "a missing column or cell is refused" {
  expect parse("") fails csv.RecordError { .. }
  expect parse("name,retention,width,amount\n") fails csv.RecordError { .. }
  expect parse("{header}a,1,1,1") fails csv.ParseError { line: 2, kind: :wrong_cell_count }
}
