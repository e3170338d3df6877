// replies.csv, the form where the office types what each school replies to its letter.
import csv

const headings: List<Text> = ["school", "table", "item", "field", "sheet", "cell", "found", "reply"]

// What one reply is about. The first three are the district's, and the rest are the school's.
pub data Row {
  table: Text,
  item: Text = "",
  field: Text = "",
  sheet: Text = "",
  cell: Text = "",
  found: Text = "",
}

pub fn Row.names_both(self) -> Bool { @item != "" and @field != "" }

// `open` has the rows that each of the schools has yet to reply to.
pub fn write(schools: [Text], open: [List<Row>]) -> Text {
  var writer = csv.Writer.for_people(',')
  writer.write_row(headings)
  for index, rows in open {
    for row in rows { writer.write_row(cells(schools[index], row, "")) }
  }

  "\u{feff}{writer.take_text()}"
}

fn cells(school: Str, row: Row, reply: Str) -> List<Text> {
  [school, row.table, row.item, row.field, row.sheet, row.cell, row.found, reply]
}
