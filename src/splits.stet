// Recognizes a row with no name as more of the item above it, such as another room's pencils.
import ./alignment
import ./blocks { FieldColumn }
import ./form { Form, Table }
import ./grid { Spot }
import ./labels
import ./lines { Line }
import ./subtotals

// The row at `index` has no name. It and the one before it are under the same headings.
pub fn continues_item(
  form: Form,
  table: Table,
  rows: [Line],
  index: Size,
  required: [FieldColumn],
) -> Bool {
  (above, line) = (rows[index - 1], rows[index])
  line.row == last_row(above, required) + 1
    and required.any(
      each => line.covering(each.column) is some(spot) and is_count(table, each.field, spot)
    )
    and form.prompt_in(line.first_cell()) is none
    and is_item(form, table, rows, index - 1)
    and not subtotals.is_declared(line)
    and not subtotals.is_sum_however_stored(rows, index)
}

// Its name or its counts may be merged down.
fn last_row(line: Line, required: [FieldColumn]) -> Int {
  bottoms = required.filter_map(each => line.covering(each.column)?.area.bottom)
  max(line.heading?.area.bottom else line.row, bottoms.max() else line.row)
}

fn is_count(table: Table, field: Size, spot: Spot) -> Bool {
  spot.cell.is_number() and not table.printed.has_nameless(field, spot.cell)
}

// It could be matched to one of our items by its words, whatever has since got a `no`.
fn is_item(form: Form, table: Table, rows: [Line], index: Size) -> Bool {
  is_joined = rows[index].heading is none and rows[index].label.text != ""
  if is_joined { return true }

  words = rows[index].words()
  table.items.any(item => labels.likeness(item, words).is_sure)
    or (table.items.any(item => labels.likeness(item, words) is not :unlike)
      and alignment.role(rows, index, form.printed) is :other)
}

// The part is a rival for the item. A `yes` on the name beats it, unless it's only by that `yes`
// that the row above is the item at all: the school then hasn't been asked about the two.
pub fn join(above: Line, edit line: Line) {
  claim line.row == (old line).row and line.heading == (old line).heading
  claim line.label == above.label

  line.label = above.label
  if line.confirmed is none and labels.likeness(above.words(), above.label) is :unlike {
    line.confirmed = above.confirmed
  }
}
