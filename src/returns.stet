// Everything that's gathered from one school's file.
import ./answers { Answer }
import ./copies { TableCopy }
import ./fods { Sheet }
import ./form { Form }
import ./layout

// One answer that the blank asks for. The numbers are positions in the blank's lists.
pub data Entry { table: Size, item: Size, field: Size, answer: Answer }

pub fn Entry.is_required(self, form: Form) -> Bool {
  form.tables[@table].slots[@item][@field] is :required
}

pub data Return {
  copies: List<TableCopy>,  // One for each of the blank's tables, even if it wasn't found.
  entries: List<Entry>,
  unread_sheets: List<Text>,  // The school wrote on these, but no table was found there.
  sheet_count: Size,
}

pub fn Return.of(form: Form, file: Str, sheets: [Sheet]) -> Return {
  layouts = layout.locate(form, sheets)
  copies = List.filled_by(form.tables.size, table => {
    own = layouts.filter_map(each => each).filter(each => each.table == table)
    TableCopy(form.tables[table], own, form.texts)
  })

  var unread_sheets = List<Text>()
  for index, sheet in sheets {
    is_written_on =
      sheet.cells.any(cell => cell.formula.is_empty() and not form.texts.has(cell.text))
    if layouts[index] is none and is_written_on { unread_sheets.push(sheet.name) }
  }

  entries = entries_for(form, (table, item, field) => copies[table].answer(file, item, field))
  Return { copies, entries, unread_sheets, sheet_count: sheets.size }
}

pub fn unreadable_entries(form: Form) -> List<Entry> {
  entries_for(form, (_, _, _) => Answer.unreadable())
}

fn entries_for(form: Form, answer: fn(Size, Size, Size) -> Answer) -> List<Entry> {
  var entries = List<Entry>()
  for table, asked in form.tables {
    for item, slots in asked.slots {
      for field, slot in slots {
        if slot.is_asked() {
          entries.push(Entry { table, item, field, answer: answer(table, item, field) })
        }
      }
    }
  }

  entries
}
