// totals.csv, which adds up each count over all the schools.
import csv
import ./counts { Counts }
import ./decimals
import ./form { Form }
import ./returns { Entry }

// One answer that the blank asks for, with the value of each school that has one.
pub data Total { table: Size, item: Size, field: Size, values: List<Text> }

// `entries` are those of all the schools, once they've been settled by the `counts`.
pub fn collect(form: Form, counts: Counts, entries: [Entry]) -> List<Total> {
  by_answer = values_by_answer(entries)
  var totals = List<Total>()
  for table, asked in form.tables {
    for item, slots in asked.slots {
      for field, slot in slots {
        if slot is :required and counts.has(table, field) {
          totals.push(Total {
            table,
            item,
            field,
            values: by_answer.get((table, item, field)) else [],
          })
        }
      }
    }
  }

  totals
}

fn values_by_answer(entries: [Entry]) -> Map<(Size, Size, Size), List<Text>> {
  var found = Map<(Size, Size, Size), List<Text>>()
  for entry in entries {
    if not entry.is_collected() { continue }
    value = entry.reply?.text else entry.answer.value else panic("what's collected has a value")
    found.get_or_insert((entry.table, entry.item, entry.field), []).push(value)
  }

  found
}

// Blank never becomes zero, so there's no sum if no school has a value.
fn Total.sum(self) -> Text? {
  if @values.is_empty() { none } else { decimals.sum(@values) }
}

fn Total.names(self, form: Form) -> List<Text> {
  table = form.tables[@table]
  [table.sheet, table.items[@item].text, table.fields[@field].text]
}

fn Total.row(self, form: Form) -> List<Text> { @names(form) + [@sum() else "", "{@values.size}"] }

pub fn Total.line(self, form: Form) -> Text {
  schools = @values.size.with_noun("school", "schools")
  "{@names(form).join(", ")}: {@sum() else "no total"} from {schools}"
}

pub fn write(form: Form, totals: [Total]) -> Text {
  var writer = csv.Writer.for_people(',')
  writer.write_row(["table", "item", "field", "total", "schools"])
  for total in totals { writer.write_row(total.row(form)) }
  "\u{feff}{writer.take_text()}"
}
