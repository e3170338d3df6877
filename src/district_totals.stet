// totals.csv, which adds up each count over all the schools.
import csv
import ./combined
import ./counts { Counts }
import ./decimals
import ./form { Form }
import ./returns { Entry }

// One answer that the blank asks for, with the value of each school that has one.
pub data Total { table: Size, item: Size, field: Size, values: List<Text> }

// An answer's table, item and field.
type Key = (Size, Size, Size)

// What the combined table has in `value` for one answer, school by school.
spec fn values_for(by_school: [List<Entry>], table: Int, item: Int, field: Int) -> [Text] {
  by_school.flat_map(entries => values_in(entries, table, item, field))
}

spec fn values_in(entries: [Entry], table: Int, item: Int, field: Int) -> [Text] {
  entries.filter_map(entry => {
    is_same = entry.table == table and entry.item == item and entry.field == field
    if is_same { combined.value_of(entry) } else { none }
  })
}

spec fn is_counted(form: Form, counts: Counts, table: Int, item: Int, field: Int) -> Bool {
  form.slot(table, item, field) is some(:required)
    and counts.by_table.get(table)?.get(field) == true
}

spec fn Total.is_before(self, table: Int, item: Int, field: Int) -> Bool {
  @table < table or (@table == table and (@item < item or (@item == item and @field < field)))
}

// In the blank's order, there's a total for each required count before this place, and no other.
spec fn covers(
  totals: [Total],
  form: Form,
  counts: Counts,
  table: Int,
  item: Int,
  field: Int,
) -> Bool {
  (every at in 1..totals.size {
    totals[at - 1].is_before(totals[at].table, totals[at].item, totals[at].field)
  })
    and (every total in totals {
      is_counted(form, counts, total.table, total.item, total.field)
        and total.is_before(table, item, field)
    })
    and every t, asked in form.tables {
      every i, slots in asked.slots {
        every f in 0..slots.size {
          is_done = t < table or (t == table and (i < item or (i == item and f < field)))
          not (is_done and is_counted(form, counts, t, i, f))
            or any total in totals { total.table == t and total.item == i and total.field == f }
        }
      }
    }
}

// `by_school` has each school's entries, once they've been judged by the `counts`.
pub fn collect(form: Form, counts: Counts, by_school: [List<Entry>]) -> List<Total> {
  claim covers(result, form, counts, form.tables.size, 0, 0)

  // Rule 13.
  claim every total in result {
    total.values == values_for(by_school, total.table, total.item, total.field)
  }

  by_key = values_by_key(by_school)
  var totals = List<Total>()
  for table, asked in form.tables {
    for item, slots in asked.slots {
      for field, slot in slots {
        invariant covers(totals, form, counts, table, item, field)

        if slot is :required and counts.has(table, field) {
          values = by_key.get((table, item, field)) else []
          totals.push(Total { table, item, field, values })
        }
      }
    }
  }

  totals
}

fn values_by_key(by_school: [List<Entry>]) -> Map<Key, List<Text>> {
  claim every key: Key {
    (result.get(key) else []) == values_for(by_school, key.0, key.1, key.2)
  }

  var found = Map<Key, List<Text>>()
  for school, entries in by_school {
    for at, entry in entries {
      invariant every key: Key {
        (found.get(key) else [])
          == values_for(by_school[..school], key.0, key.1, key.2)
            + values_in(entries[..at], key.0, key.1, key.2)
      }

      if not entry.is_collected() { continue }
      value = entry.reply?.text else entry.answer.value else panic("what's collected has a value")
      found.get_or_insert((entry.table, entry.item, entry.field), []).push(value)
    }
  }

  found
}

// Blank never becomes zero, so there's no sum if no school has a value.
fn Total.sum(self) -> Text? {
  if @values.is_empty() { none } else { decimals.sum(@values) }
}

fn Total.names(self, form: Form) -> List<Text> {
  table = form.tables[@table]
  [table.sheet, table.items[@item].text, table.fields[@field].text]
}

fn Total.row(self, form: Form) -> List<Text> {
  claim result.size == 5 and result[4] == "{@values.size}"
  claim form.tables.get(@table) is some(table)
    and result[0] == table.sheet
    and table.items.get(@item)?.text == result[1]
    and table.fields.get(@field)?.text == result[2]
  claim result[3] == if @values.is_empty() { "" } else { decimals.sum(@values) }

  @names(form) + [@sum() else "", "{@values.size}"]
}

pub fn Total.line(self, form: Form) -> Text {
  schools = @values.size.with_noun("school", "schools")
  "{@names(form).join(", ")}: {@sum() else "no total"} from {schools}"
}

pub fn write(form: Form, totals: [Total]) -> Text {
  // After the headings, each total is written once, in order.
  claim csv.Writer.write_row.calls.size == totals.size + 1
  claim before csv.Writer.write_row(_, cells) {
    done = csv.Writer.write_row.calls.size
    done == 0 or (totals.get(done - 1) is some(total) and cells == total.row(form))
  }

  var writer = csv.Writer.for_people(',')
  writer.write_row(["table", "item", "field", "total", "schools"])
  for total in totals { writer.write_row(total.row(form)) }
  "\u{feff}{writer.take_text()}"
}
