// Recognizes a row with no name as more of the item above it, such as another room's pencils.
import ./alignment { Alignment }
import ./form { Form, Table }
import ./formulas
import ./grid { Spot }
import ./labels
import ./lines { Line }
import ./subtotals

// A column of a school's grid that may be one of our required fields.
pub data Counted { field: Size, column: Int }

pub fn counted_columns(table: Table, columns: [Line], fields: Alignment) -> List<Counted> {
  var found = List<Counted>()
  for field, each in fields.matches {
    if table.requires(field) {
      found.append(each.lines().map(at => Counted { field, column: columns[at].row }))
    }
  }

  found
}

// The row at `index` has no name. It and the one before it are under the same headings.
pub fn is_part(form: Form, table: Table, rows: [Line], index: Size, counted: [Counted]) -> Bool {
  (above, line) = (rows[index - 1], rows[index])
  line.row == last_row(above, counted) + 1
    and counted.any(
      each => line.covering(each.column) is some(spot) and is_count(table, each, spot)
    )
    and form.prompt_in(line.first_cell()) is none
    and is_item(form, table, rows, index - 1)
    and not subtotals.is_declared(line)
    and not subtotals.is_sum_however_stored(rows, index)
}

// Its name or its counts may be merged down.
fn last_row(line: Line, counted: [Counted]) -> Int {
  bottoms = counted.filter_map(each => line.covering(each.column)?.area.bottom)
  max(line.heading?.area.bottom else line.row, bottoms.max() else line.row)
}

fn is_count(table: Table, counted: Counted, spot: Spot) -> Bool {
  spot.cell.is_number() and not table.nameless.has((counted.field, formulas.as_entered(spot.cell)))
}

// It could be matched to one of our items by its words, whatever has since got a `no`.
fn is_item(form: Form, table: Table, rows: [Line], index: Size) -> Bool {
  is_joined = rows[index].heading is none and rows[index].label.text != ""
  if is_joined { return true }

  words = rows[index].words()
  table.items.any(item => labels.likeness(item, words).is_sure)
    or (table.items.any(item => labels.likeness(item, words) is not :unlike)
      and alignment.role(rows, index, form.texts) is :other)
}

// The part is a rival for the item. A `yes` on the name beats it, unless it's only by that `yes`
// that the row above is the item at all: the school then hasn't been asked about the two.
pub fn join(above: Line, edit line: Line) {
  claim line.row == (old line).row and line.heading == (old line).heading
  claim line.label == above.label

  line.label = above.label
  if line.confirmed is none and labels.likeness(above.words(), above.label) is :unlike {
    line.confirmed = above.confirmed
  }
}
