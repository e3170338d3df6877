// Judges how a cell in a school's table came by its contents: whether it was typed, is a subtotal,
// or has a formula that can't be trusted.
import ./answers { Origin }
import ./areas { Area }
import ./blocks { Block }
import ./copies { TableCopy }
import ./formulas { Inputs }
import ./grid { Spot }
import ./labels { Label }
import ./subtotals

// It has no formula, or one that draws on nothing but its own row.
pub spec fn keeps_to_its_row(spot: Spot) -> Bool {
  not spot.inputs.has_others
    and every area in spot.inputs.areas { area.top == spot.row() and area.bottom == spot.row() }
}

pub fn of(table_copy: TableCopy, row: Size, field: Size, spot: Spot) -> Origin {
  claim if is_subtotal(table_copy, row) { result is :merged | :subtotal }
  claim if result is :direct { keeps_to_its_row(spot) }
  claim if spot.inputs == Inputs {}
      and not is_merged(table_copy, row, spot)
      and not is_subtotal(table_copy, row) {
    result is :direct
  }

  block = table_copy.block_of(row)
  if is_merged(table_copy, row, spot) { return :merged }
  if is_subtotal(table_copy, row) { return :subtotal }

  outside = spot.inputs.areas.filter(area => area.top != spot.row() or area.bottom != spot.row())
  if outside.any(area => takes_in_other_items(table_copy, row, area)) { return :subtotal }
  if spot.inputs.has_others or not outside.is_empty() { return :elsewhere }

  var origin = Origin.direct
  for area in spot.inputs.areas {
    inputs = block.grid.rows[spot.row()].filter(
      each => each.is_filled() and area.has_column(each.column())
    )
    has_blank = block.columns.any(column => {
      area.has_column(column.row) and not inputs.any(input => input.area.has_column(column.row))
    })

    if inputs.is_empty() or has_blank { return :from_blank }
    if inputs.any(input => input.cell.kind is not :number or not input.cell.formula.is_empty()) {
      origin = :elsewhere
    }
  }

  if adds_up_other_fields(block, table_copy.table.fields[field], spot) {
    :elsewhere
  } else {
    origin
  }
}

// The blank may list its items across the top, so a sum along a row can be a subtotal too.
fn adds_up_other_fields(block: Block, field: Label, spot: Spot) -> Bool {
  is_sum = not spot.cell.formula.bytes.any(byte => byte is '-' | '*' | '/')
  taken_in = block.fields.matches.count(each => {
    each.line() is some(column)
      and spot.inputs.areas.any(area => area.has_column(block.columns[column].row))
  })

  is_sum and taken_in >= 2 and not subtotals.mentions_total(field)
}

pub fn is_merged(table_copy: TableCopy, row: Size, spot: Spot) -> Bool {
  table_copy.rows.get(row + 1) is some(next)
      and table_copy.is_on_same_sheet(row, row + 1)
      and spot.area.has_row(next.row)
    or table_copy.block_of(row).columns
      .any(column => column.row != spot.column() and spot.area.has_column(column.row))
}

fn takes_in_other_items(table_copy: TableCopy, row: Size, area: Area) -> Bool {
  for other, line in table_copy.rows {
    if other != row and area.has_row(line.row) and table_copy.is_on_same_sheet(row, other) {
      if is_item(table_copy, other) or subtotals.is_declared(line) { return true }
    }
  }

  false
}

fn is_item(table_copy: TableCopy, row: Size) -> Bool {
  table_copy.items.matches.any(each => each.lines().has(row))
}

// Whether a row that was matched to an item is really a subtotal.
pub fn is_subtotal(table_copy: TableCopy, row: Size) -> Bool {
  is_formula_subtotal(table_copy, row) or is_typed_subtotal(table_copy, row)
}

// One formula gives the whole row away, even if the school added up its other columns by hand.
fn is_formula_subtotal(table_copy: TableCopy, row: Size) -> Bool {
  table_copy.rows[row].spots.any(spot => {
    subtotals.is_sum_in(table_copy.rows[row], spot)
      and spot.inputs.areas.any(area => takes_in_other_items(table_copy, row, area))
  })
}

// A school may use the name of an item, such as "Paper", for a subtotal. Small counts often add up
// by chance, so the row has to look the part too: by its bold type, or by naming all it adds up.
fn is_typed_subtotal(table_copy: TableCopy, row: Size) -> Bool {
  // Nobody adds up the prices or the item numbers beside the required fields.
  columns = table_copy.block_of(row).required.map(each => each.column)
  subtotals.all_possible_addends(table_copy.rows, row, columns)
    .any(addends => looks_like_sum_of(table_copy, row, addends))
}

fn looks_like_sum_of(table_copy: TableCopy, row: Size, addends: [Size]) -> Bool {
  line = table_copy.rows[row]
  is_emphasized = line.is_bold() and not addends.any(other => table_copy.rows[other].is_bold())
  names_them = addends.all(
    other => labels.likeness(line.words(), table_copy.rows[other].words()) is :containing
  )

  // A `yes` hides the school's own word for it, but doesn't make a total into an item.
  says_total = subtotals.mentions_total(line.label) and not subtotals.mentions_total(line.words())
  (is_emphasized or names_them or says_total) and addends.any(other => is_item(table_copy, other))
}
