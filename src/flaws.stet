// Refuses a blank that would be misread.
import ./fields { Field }
import ./grid { Grid, Spot }
import ./labels { Label }
import ./outlines { Outline, is_prompt, is_same_at }

pub type Flaw =
  | no_table
  | two_tables(sheet: Text, first_row: Int, second_row: Int)
  | two_heading_rows(sheet: Text, upper_row: Int)
  | repeated_label(sheet: Text, label: Text)

pub fn Flaw.message(self) -> Text {
  match self {
    :no_table => "it has no table with headings, labelled rows and empty cells to fill in"
    :two_tables(sheet, first_row, second_row) => "sheet \"{sheet}\" has different headings in rows {first_row + 1} and {second_row + 1}, and can hold only one table"
    :two_heading_rows(sheet, upper_row) => "sheet \"{sheet}\" has headings in both rows {upper_row + 1} and {upper_row + 2}, and they have to be in one"
    :repeated_label(sheet, label) =>
      "sheet \"{sheet}\" has the label \"{label}\" twice, so those answers can't be told apart"
  }
}

// Fails if two of a table's items, or two of its fields, have the same label.
pub fn check_labels(sheet: Str, all: [Label]) {
  for index, label in all {
    if all[..index].any(earlier => labels.likeness(earlier, label) is :same) {
      fail Flaw.repeated_label(sheet, label.text)
    }
  }
}

// Fails if the table's headings take two rows, or its sheet has another table.
pub fn check_headings(grid: Grid, outline: Outline, fields: [Field]) {
  label_column = outline.label_column
  for upper in outline.heading_rows.flat_map(row => [row - 1, row]) {
    if share_headings(grid, upper, label_column) { fail Flaw.two_heading_rows(grid.sheet, upper) }
  }

  first = outline.heading_rows[0]
  others =
    headings_among(grid, outline, fields) + headings_outside(grid, first, outline.last_item_row())
  for row in others + outline.heading_rows[1..] {
    if not has_same_headings(grid, first, row, label_column) {
      fail Flaw.two_tables(grid.sheet, min(first, row), max(first, row))
    }
  }
}

fn has_same_headings(grid: Grid, a: Int, b: Int, label_column: Int) -> Bool {
  grid.headings(a, label_column).all(spot => is_same_at(grid, b, spot))
    and grid.headings(b, label_column).all(spot => is_same_at(grid, a, spot))
}

// Whether one heading in a row stands over several in the next, while another has none under it.
// Then neither row has them all.
fn share_headings(grid: Grid, upper: Int, label_column: Int) -> Bool {
  top = grid.rows.get(upper) else return false
  bottom = grid.rows.get(upper + 1) else return false

  // If both have a name, one of them is a title or an item.
  if top[0].column() <= label_column and bottom[0].column() <= label_column { return false }
  if is_prompt(top[0].cell.text) or is_prompt(bottom[0].cell.text) { return false }
  (wholes, parts) = (grid.headings(upper, label_column), grid.headings(upper + 1, label_column))
  is_split = wholes.any(whole => {
    // Over a row that could stand by itself, only merging tells a heading from a title.
    next = wholes.first_where(other => other.column() > whole.column())?.column()
    end = if bottom[0].column() <= label_column {
      whole.area.right + 1
    } else {
      next else Int.max_value()
    }

    parts.count(part => whole.column() <= part.column() < end) >= 2
  })

  // Unlike a date that's off in a corner, a heading adjoins the rest of the table.
  both = top + bottom
  is_split and wholes.any(whole => {
    (left, right) = (whole.area.left - 1, whole.area.right + 1)
    not parts.any(part => whole.area.has_column(part.column()))
      and both.any(spot => spot.area.has_column(left) or spot.area.has_column(right))
  })
}

// The rows that start another table among the items. Each is set off, by bold type or an empty row,
// and has words over two empty cells of the item below it, or over the only one that's required.
fn headings_among(grid: Grid, outline: Outline, fields: [Field]) -> List<Int> {
  items = outline.items
  label_column = outline.label_column
  after_gaps = grid.rows_after_gaps()
  grid.rows.keys().filter(row => {
    next = items.partition_point(item => item.row <= row)
    if not (0 < next < items.size) or is_prompt(grid.rows[row][0].cell.text) { return false }
    is_bold = grid.at(row, label_column) is some(name) and name.cell.is_bold
    is_set_off = after_gaps.has(row) or (is_bold and items[next - 1].row != row)
    if not is_set_off or after_gaps.any(gap => row < gap <= items[next].row) { return false }

    words = words_over(grid, row, label_column, grid.rows[items[next].row])
    required = fields.filter_map(field => {
      if field.slots[next] is :required { field.column } else { none }
    })

    words.any(spot => required.has(spot.column())) and (words.size >= 2 or required.size == 1)
  })
}

// The rows that start another table above the first headings, or below the last item. A title may
// well have a line of text under it, so these need two words over the empty cells of two names.
fn headings_outside(grid: Grid, first: Int, last: Int) -> List<Int> {
  grid.rows.keys().filter(row => {
    if first - 2 <= row <= last or is_prompt(grid.rows[row][0].cell.text) { return false }
    a = grid.rows.get(row + 1) else return false
    b = grid.rows.get(row + 2) else return false
    are_names = [a[0].cell.text, b[0].cell.text].all(text => {
      not is_prompt(text) and not text.ends_with(".")
    })

    are_names and words_over(grid, row, a[0].column(), a + b).size >= 2
  })
}

// What could be a row's headings for the empty cells `below`. Headings don't repeat, as "n/a" does.
fn words_over(grid: Grid, row: Int, label_column: Int, below: [Spot]) -> List<Spot> {
  words = grid.rows[row].filter(spot => {
    spot.column() > label_column
      and spot.is_words()
      and not is_prompt(spot.cell.text)
      and not below.any(other => other.area.has_column(spot.column()))
  })

  words.filter(spot => words.count(other => other.cell.text == spot.cell.text) == 1)
}
