// Matches the columns under one of a school's rows of headings to the blank's fields.
import ./alignment { Alignment }
import ./areas { Area }
import ./comparing { Comparison, Placed }
import ./fods { Cell }
import ./form { Table }
import ./grid { Grid }
import ./labels { Label }
import ./layout { Layout }
import ./lines { Line }
import ./printing { Printed }
import ./replies { Ruling }
import ./rulings { Axis }

// One row of headings, and what's under it. A school may split a table into several.
pub data Block {
  grid: Frozen<Grid>,
  columns: List<Line>,
  is_count: List<Bool>,  // For each column.
  fields: Alignment,
  required: List<FieldColumn>,
  beaten: Set<Size>,  // The columns that were up against one that got a `yes`.
  comparison: Comparison,
  accepted: List<Ruling>,  // The changes on its sheet that got a `yes`.
}

// A block whose columns have been matched by their headings alone.
//
// Columns are matched twice, because they and the rows depend on each other. Matching the rows
// takes knowing where the table and its counts are, to tell subtotals and split items. But a column
// under an unknown heading, such as "UOM", is only known by what it says beside the matched items.
pub data Draft {
  grid: Frozen<Grid>,
  columns: List<Line>,
  required: List<FieldColumn>,
  table_area: Area,
  accepted: List<Ruling>,
}

pub data FieldColumn { field: Size, column: Int }  // One of our fields, and a column of the grid.

pub spec fn Block.has_row(self, line: Line) -> Bool {
  line.lies_in(@grid.original, @grid.is_transposed) and line.is_named_on(@grid.original)
}

// Only a column with no heading cell of its own may be given another label.
pub spec fn is_column_of(grid: Grid, line: Line) -> Bool {
  line.lies_in(grid.original, not grid.is_transposed)
    and (line.heading?.area.top != line.row or line.goes_by_heading())
}

// `grid` is the layout's, which all of its blocks share.
pub fn Draft.of(
  table: Table,
  layout: Layout,
  take grid: Frozen<Grid>,
  take columns: List<Line>,
  printed: Printed,
) -> Draft {
  claim identical(result.grid, old grid) and identical(result.columns, old columns)

  fields = alignment.align(table.fields, columns, printed, [])
  Draft {
    grid,
    required: matched_to_required(table, columns, fields),
    table_area: table_area(layout.label_column, columns, fields),
    accepted: layout.rulings.filter(ruling => ruling.is_change()),
    columns,
  }
}

pub fn Block.of(table: Table, draft: Draft, placed: [Placed], printed: Printed) -> Block {
  claim identical(result.grid, draft.grid) and identical(result.columns, draft.columns)
  claim result.fields.is_fair(table.fields, result.columns, printed)

  columns = draft.columns
  echoes = comparing.echoes(table, columns, placed)
  fields = alignment.align(table.fields, columns, printed, echoes)
  Block {
    grid: draft.grid,
    columns,
    is_count: columns.map(column => column.spots.any(spot => looks_counted(spot.cell))),
    comparison: Comparison(table, columns, fields, placed, echoes),
    beaten: alignment.beaten(
      table.fields,
      columns,
      printed,
      each => comparing.echoes(table, each, placed),
    ),
    required: matched_to_required(table, columns, fields),
    fields,
    accepted: draft.accepted,
  }
}

// The columns that were matched to our required fields, or are tied for them.
fn matched_to_required(table: Table, columns: [Line], fields: Alignment) -> List<FieldColumn> {
  var found = List<FieldColumn>()
  for field, each in fields.matches {
    if table.requires(field) {
      found.append(each.lines().map(at => FieldColumn { field, column: columns[at].row }))
    }
  }

  found
}

// The table has the names, our fields, and any headed columns that adjoin them.
fn table_area(label_column: Int, columns: [Line], fields: Alignment) -> Area {
  var left = label_column, right = label_column
  for index in fields.matches.flat_map(found => found.lines()) {
    left = min(left, columns[index].row)
    right = max(right, columns[index].row)
  }

  // These are from the transposed grid.
  headings = columns.filter_map(column => column.heading?.area)
  for heading in headings {
    if heading.top <= right + 1 { right = max(right, heading.bottom) }
  }

  for heading in reverse headings {
    if heading.bottom >= left - 1 { left = min(left, heading.top) }
  }

  Area { ..areas.whole_sheet, left, right }
}

pub fn columns_of(table: Table, layout: Layout, transposed: Grid, body: Area) -> List<Line> {
  proved require transposed.original == layout.grid.original
  proved require transposed.is_transposed != layout.grid.is_transposed
  claim every column in result { is_column_of(layout.grid, column) }

  heading_row = body.top - 1
  var columns = lines.within(
    transposed,
    Area { ..body, top: heading_row }.transposed(),
    heading_row,
    layout.set_aside.places(),
  ).filter(column => column.row != layout.label_column)

  if could_be_subheadings(table, layout, body.top) { share_split_headings(edit columns, body.top) }

  name_unheaded_columns(edit columns, table, layout.label_column)
  axis = Axis {
    wanted: table.fields,
    is_items: false,
    is_transposed: transposed.is_transposed,
    label_column: heading_row,
  }

  rulings.mark(edit columns, axis, layout.rulings)
  columns
}

// The row has no label, or else it has only words, beside a title that's like none of the items.
fn could_be_subheadings(table: Table, layout: Layout, row: Int) -> Bool {
  first = layout.grid.at(row, layout.label_column) else return true
  title = Label(first.cell.text)
  layout.grid.headings(row, layout.label_column).all(spot => spot.cell.kind is not :number)
    and table.items.all(item => labels.likeness(item, title) is :unlike)
}

// Nothing has changed but the labels of columns that have no heading cell of their own.
spec fn is_relabelled(before: [Line], after: [Line]) -> Bool {
  after.size == before.size and every index, line in before {
    after[index].row == line.row
      and after[index].heading == line.heading
      and (line.heading?.area.top != line.row or after[index].label == line.label)
  }
}

// A school may split "On hand" into "New" and "Used" on the row below, without merging the heading
// over both. It's then the heading of both, or the first would be taken for the whole count.
fn share_split_headings(edit columns: [Line], row_below: Int) {
  claim is_relabelled(old columns, columns)

  for index in 1..columns.size {
    is_adjacent = columns[index].row == columns[index - 1].row + 1
    is_split = columns[index - 1..index + 1].all(column => {
      column.spots.first() is some(top) and top.column() == row_below
    })

    if columns[index].heading is none and is_adjacent and is_split {
      columns[index].label = columns[index - 1].label
    }
  }
}

// A column of categories that has no heading in the blank is known by what's in it.
fn name_unheaded_columns(edit columns: [Line], table: Table, label_column: Int) {
  claim is_relabelled(old columns, columns)

  var unfound = copy table.unheaded
  for edit column in columns {
    if column.row > label_column or column.heading?.row() == column.row { continue }
    at = unfound.find_where(field => {
      printed = table.printed_under(field)
      column.spots.any(spot => printed.has(spot.cell.text))
    }) else continue

    column.label = table.fields[unfound.remove(at)]
  }
}

fn looks_counted(cell: Cell) -> Bool {
  cell.kind is :number or (cell.kind is :words and cell.text[0].is_digit())
}
