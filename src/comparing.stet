// Finds a school's copy of a column that the district filled in, such as its units.
import ./alignment { Alignment }
import ./form { Table }
import ./labels { Label }
import ./lines { Line }

// One of the blank's items, and the row of the grid where the school has it.
pub data Placed { item: Size, row: Int }

pub fn is_same(printed: Str, written: Str) -> Bool {
  labels.likeness(Label(printed), Label(written)).is_sure
}

// Pairs a field with each column that says what we printed beside at least half of the items.
pub fn echoes(table: Table, columns: [Line], placed: [Placed]) -> List<(Size, Size)> {
  var found = List<(Size, Size)>()
  for field, label in table.fields {
    if columns.any(column => column.likeness_to(label).is_sure) { continue }
    for index, column in columns {
      if column.denies(label) { continue }
      agreed = placed.count(each => {
        table.slots[each.item][field] is :printed(text)
          and column.covering(each.row) is some(spot)
          and is_same(text, spot.cell.text)
      })

      if agreed > 0 and 2 * agreed >= placed.size { found.push((field, index)) }
    }
  }

  found
}

// The columns of a school's that may stand for one of the district's.
pub type Comparison {
  headed: List<List<Size>>,     // For each field, those whose heading is like ours.
  echoes: List<(Size, Size)>,   // A field, and a column that's known only by what it says.
  is_only_numbers: List<Bool>,  // For each column, beside our items.
}

pub fn Comparison.new(
  table: Table,
  columns: [Line],
  fields: Alignment,
  placed: [Placed],
  found: [(Size, Size)],
) -> Comparison {
  // A column that merely stands where ours stood may hold anything.
  headed = List.filled_by(table.fields.size, field => {
    fields.matches[field].lines()
      .filter(index => columns[index].likeness_to(table.fields[field]) is not :unlike)
  })

  Comparison {
    echoes: found.filter(((_, column)) => not headed.any(each => each.has(column))),
    headed,
    is_only_numbers: columns.map(column => {
      placed.all(each => column.covering(each.row)?.cell.is_number() != false)
    }),
  }
}

// The columns to compare with what we printed for an item. A "Unit price" is no copy of our units.
pub fn Comparison.columns_for(
  self,
  table: Table,
  columns: [Line],
  item: Size,
  field: Size,
) -> List<Size> {
  headed = @headed[field].filter(column => @suits(table, columns, item, field, column))
  if not headed.is_empty() { return headed }
  @echoes
    .filter(((echoed, column)) => echoed == field and @suits(table, columns, item, field, column))
    .map(((_, column)) => column)
}

fn Comparison.suits(
  self,
  table: Table,
  columns: [Line],
  item: Size,
  field: Size,
  column: Size,
) -> Bool {
  not @is_only_numbers[column]
    or columns[column].likeness_to(table.fields[field]).is_sure
    or not prints_words(table, item, field)
}

// A gap goes by the rest of its column.
fn prints_words(table: Table, item: Size, field: Size) -> Bool {
  rows = if table.slots[item][field] == :printed("") {
    table.slots[..]
  } else {
    table.slots[item..=item]
  }

  rows.any(slots => slots[field] is :printed(text) and text != "" and text.to_float() is none)
}
