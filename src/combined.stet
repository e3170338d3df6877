// The combined table, which has a row for each answer that each school was asked for.
import csv
import ./answers { Answer }
import ./areas
import ./form { Form }
import ./returns { Entry }

// What the table says of one answer.
data Finding { value: Text, unconfirmed: Text, status: Text, file: Text, sheet: Text, cell: Text }

fn finding(answer: Answer) -> Finding {
  claim result.value == if answer.status is :collected { answer.value else "" } else { "" }
  claim result.unconfirmed == if answer.status is :collected { "" } else { answer.value else "" }

  // No value is shown without its source.
  claim if result.value != "" or result.unconfirmed != "" {
    answer.source is some(source)
      and result.file == source.file
      and result.sheet == source.sheet
      and result.cell == areas.address(source.row, source.column)
  }

  value = answer.value else ""
  is_collected = answer.status is :collected
  Finding {
    value: if is_collected { value } else { "" },
    unconfirmed: if is_collected { "" } else { value },
    status: answer.status.text,
    file: answer.source?.file else "",
    sheet: answer.source?.sheet else "",
    cell: if answer.source is some(source) { areas.address(source.row, source.column) } else { "" },
  }
}

pub type Combined { writer: csv.Writer }

pub fn Combined.new() -> Combined {
  // Schools write these cells, so a spreadsheet mustn't run one as a formula.
  var writer = csv.Writer.for_people(',')
  writer.write_row([
    "school", "table", "item", "field", "value", "unconfirmed value", "status", "file", "sheet",
    "cell",
  ])
  Combined { writer }
}

pub fn Combined.add(edit self, form: Form, school: Str, entries: [Entry]) {
  for entry in entries {
    table = form.tables[entry.table]
    found = finding(entry.answer)
    @writer.write_row([
      school,
      table.sheet,
      table.items[entry.item].text,
      table.fields[entry.field].text,
      found.value,
      found.unconfirmed,
      found.status,
      found.file,
      found.sheet,
      found.cell,
    ])
  }
}

// Excel needs the byte-order mark to read UTF-8.
pub fn Combined.into_text(take self) -> Text { "\u{feff}{@writer.take_text()}" }
