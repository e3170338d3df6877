// The combined table, which has a row for each answer that each school was asked for.
import csv
import ./answers { Answer }
import ./areas
import ./form { Form }
import ./replies { Typed }
import ./returns { Entry }

// What the table says of one answer.
data Finding { value: Text, unconfirmed: Text, status: Text, file: Text, sheet: Text, cell: Text }

fn finding(answer: Answer) -> Finding {
  claim result.value == if answer.status is :collected { answer.value else "" } else { "" }
  claim result.unconfirmed == if answer.status is :collected { "" } else { answer.value else "" }

  // No value is shown without its source.
  claim if result.value != "" or result.unconfirmed != "" {
    answer.source is some(source)
      and result.file == source.file
      and result.sheet == source.sheet
      and result.cell == areas.address(source.row, source.column)
  }

  value = answer.value else ""
  is_collected = answer.status is :collected
  Finding {
    value: if is_collected { value } else { "" },
    unconfirmed: if is_collected { "" } else { value },
    status: answer.status.text,
    file: answer.source?.file else "",
    sheet: answer.source?.sheet else "",
    cell: if answer.source is some(source) { areas.address(source.row, source.column) } else { "" },
  }
}

fn replied(reply: Typed) -> Finding {
  Finding {
    value: reply.text,
    unconfirmed: "",
    status: "replied",
    file: reply.file,
    sheet: "",
    cell: reply.cell(),
  }
}

pub type Combined { writer: csv.Writer }

pub fn Combined.new() -> Combined {
  // Schools write these cells, so a spreadsheet mustn't run one as a formula.
  var writer = csv.Writer.for_people(',')
  writer.write_row([
    "school", "table", "item", "field", "value", "unconfirmed value", "status", "file", "sheet",
    "cell",
  ])
  Combined { writer }
}

// What the column `value` has for an answer. An unconfirmed value is never there.
pub spec fn value_of(entry: Entry) -> Text? {
  if entry.reply is some(reply) { return reply.text }
  if entry.answer.status is :collected { entry.answer.value } else { none }
}

fn row(form: Form, school: Str, entry: Entry) -> List<Text> {
  claim result.size == 10 and result[0] == school
  claim form.tables.get(entry.table) is some(table)
    and result[1] == table.sheet
    and table.items.get(entry.item)?.text == result[2]
    and table.fields.get(entry.field)?.text == result[3]

  // The column that's added up has what was replied or collected, and nothing else.
  claim result[4] == (value_of(entry) else "")
  claim if entry.reply is some(reply) {
    result[4] == reply.text
      and result[5] == ""
      and result[6] == "replied"
      and result[7] == reply.file
      and result[8] == ""
      and result[9] == "H{reply.row_number}"
  } else {
    result[4] == (if entry.answer.status is :collected { entry.answer.value else "" } else { "" })
      and result[5] == finding(entry.answer).unconfirmed
      and result[6] == entry.answer.status.text
  }

  claim if entry.reply is none and entry.answer.source is some(source) {
    result[7] == source.file
      and result[8] == source.sheet
      and result[9] == areas.address(source.row, source.column)
  }

  table = form.tables[entry.table]
  found = if entry.reply is some(reply) { replied(reply) } else { finding(entry.answer) }
  [
    school,
    table.sheet,
    table.items[entry.item].text,
    table.fields[entry.field].text,
    found.value,
    found.unconfirmed,
    found.status,
    found.file,
    found.sheet,
    found.cell,
  ]
}

pub fn Combined.add(edit self, form: Form, school: Str, entries: [Entry]) {
  // Each entry is written once, in order.
  claim csv.Writer.write_row.calls.size == entries.size
  claim before csv.Writer.write_row(_, cells) {
    entries.get(csv.Writer.write_row.calls.size) is some(entry)
      and cells == row(form, school, entry)
  }

  for entry in entries { @writer.write_row(row(form, school, entry)) }
}

// Excel needs the byte-order mark to read UTF-8.
pub fn Combined.into_text(take self) -> Text { "\u{feff}{@writer.take_text()}" }
