// A school's copy of one of the blank's tables, lined up with it.
import ./alignment { Alignment }
import ./areas { Area }
import ./comparing { Comparison, Placed }
import ./fods { Cell }
import ./form { Form, Table }
import ./grid { Grid, Spot }
import ./labels { Label }
import ./layout { Layout }
import ./lines { Line }
import ./replies { Ruling }
import ./rulings { Axis }
import ./splits { Counted }

// One row of headings, and what's under it. A school may split a table into several.
pub data Block {
  grid: Frozen<Grid>,
  columns: List<Line>,
  is_count: List<Bool>,  // For each column.
  fields: Alignment,
  required: List<Counted>,
  beaten: Set<Size>,  // The columns that were up against one that got a `yes`.
  comparison: Comparison,
  accepted: List<Ruling>,  // The changes on its sheet that got a `yes`.
}

// A block whose columns haven't been matched yet, since that depends on the items beside them.
data Part {
  grid: Frozen<Grid>,
  columns: List<Line>,
  counted: List<Counted>,
  accepted: List<Ruling>,
}

pub spec fn Block.has_row(self, line: Line) -> Bool {
  line.lies_in(@grid.original, @grid.is_transposed) and line.is_named_on(@grid.original)
}

// Only a column with no heading cell of its own may be given another label.
pub spec fn is_column_of(grid: Grid, line: Line) -> Bool {
  line.lies_in(grid.original, not grid.is_transposed)
    and (line.heading?.area.top != line.row or line.goes_by_heading())
}

pub type TableCopy {
  pub readonly table: Table,
  pub readonly blocks: List<Block>,
  // Those of all the blocks, so that an item can only be found once.
  pub readonly rows: List<Line>,
  pub readonly block_indexes: List<Size>,  // For each row.
  pub readonly items: Alignment,
  pub readonly beaten: Set<Size>,  // The rows that were up against one that got a `yes`.
  pub readonly printed: ProofOnly<Set<Text>>,
}
  claim @items.is_fair(@table.items, @rows, @printed)
  claim every block in @blocks { block.fields.is_fair(@table.fields, block.columns, @printed) }

  // Each row and column is on the sheet of its block, and runs the right way.
  claim are_in_blocks(@rows, @block_indexes, @blocks)
  claim every block in @blocks {
    every column in block.columns { is_column_of(block.grid, column) }
  }

spec fn are_in_blocks(rows: [Line], indexes: [Size], blocks: [Block]) -> Bool {
  indexes.size == rows.size
    and every row, index in indexes { index < blocks.size and blocks[index].has_row(rows[row]) }
}

pub fn TableCopy.new(form: Form, table: Table, layouts: [Layout]) -> TableCopy {
  claim result.table == table and identical(result.printed, form.texts)
  claim every block in result.blocks {
    any layout in layouts { layout.grid.original == block.grid.original }
  }

  printed = form.texts
  var parts = List<Part>(), rows = List<Line>(), block_indexes = List<Size>()
  for layout in layouts {
    invariant are_in_parts(rows, block_indexes, parts)

    grid = Frozen.of(layout.grid)
    transposed = layout.grid.transposed()
    accepted = layout.rulings.filter(ruling => ruling.is_change())
    for body in layout.bodies() {
      invariant every each in parts {
        (every column in each.columns { is_column_of(each.grid, column) })
          and any other in layouts { other.grid.original == each.grid.original }
      }

      columns = columns_of(table, layout, transposed, body)
      fields = alignment.align(table.fields, columns, printed, [])
      rows.append(rows_of(table, layout, body, extent(body, layout.label_column, columns, fields)))
      block_indexes.grow_to(rows.size, parts.size)
      counted = splits.counted_columns(table, columns, fields)
      parts.push(Part { grid, columns, counted, accepted })
    }
  }

  name_split_rows(edit rows, form, table, block_indexes, parts)
  items = alignment.align(table.items, rows, printed, [])
  blocks = List.filled_by(parts.size, index => {
    Block.of(table, parts[index], placed_in(index, items, rows, block_indexes), printed)
  })

  beaten = alignment.beaten(table.items, rows, printed, _ => [])
  TableCopy { table, blocks, rows, block_indexes, items, beaten, printed: proof_only(printed) }
}

spec fn are_in_parts(rows: [Line], indexes: [Size], parts: [Part]) -> Bool {
  indexes.size == rows.size and every row, index in indexes {
    index < parts.size
      and rows[row].lies_in(parts[index].grid.original, parts[index].grid.is_transposed)
      and rows[row].is_named_on(parts[index].grid.original)
  }
}

// This waits for all the rows, since a nameless total may add up several blocks.
fn name_split_rows(edit rows: [Line], form: Form, table: Table, indexes: [Size], parts: [Part]) {
  proved require are_in_parts(rows, indexes, parts)
  claim are_in_parts(rows, indexes, parts)

  for row in 1..rows.size {
    if rows[row].heading is none
        and indexes[row] == indexes[row - 1]
        and splits.is_part(form, table, rows, row, parts[indexes[row]].counted) {
      splits.join(rows[row - 1], edit rows[row])
    }
  }
}

fn placed_in(block: Size, items: Alignment, rows: [Line], block_indexes: [Size]) -> List<Placed> {
  var placed = List<Placed>()
  for item, found in items.matches {
    row = found.line() else continue
    if block_indexes[row] == block { placed.push(Placed { item, row: rows[row].row }) }
  }

  placed
}

fn Block.of(table: Table, found: Part, placed: [Placed], printed: Set<Text>) -> Block {
  claim identical(result.grid, found.grid) and identical(result.columns, found.columns)
  claim result.fields.is_fair(table.fields, result.columns, printed)

  columns = found.columns
  echoes = comparing.echoes(table, columns, placed)
  fields = alignment.align(table.fields, columns, printed, echoes)
  Block {
    grid: found.grid,
    columns,
    is_count: columns.map(column => column.spots.any(spot => looks_counted(spot.cell))),
    comparison: Comparison(table, columns, fields, placed, echoes),
    beaten: alignment.beaten(
      table.fields,
      columns,
      printed,
      each => comparing.echoes(table, each, placed),
    ),
    required: splits.counted_columns(table, columns, fields),
    fields,
    accepted: found.accepted,
  }
}

// The table has the names, our fields, and any headed columns that adjoin them.
fn extent(body: Area, label_column: Int, columns: [Line], fields: Alignment) -> Area {
  var left = label_column, right = label_column
  for index in fields.matches.flat_map(found => found.lines()) {
    left = min(left, columns[index].row)
    right = max(right, columns[index].row)
  }

  // These are from the transposed grid.
  headings = columns.filter_map(column => column.heading?.area)
  for heading in headings {
    if heading.top <= right + 1 { right = max(right, heading.bottom) }
  }

  for heading in reverse headings {
    if heading.bottom >= left - 1 { left = min(left, heading.top) }
  }

  Area { ..body, left, right }
}

fn rows_of(table: Table, layout: Layout, body: Area, inside: Area) -> List<Line> {
  claim every row in result {
    row.lies_in(layout.grid.original, layout.grid.is_transposed) and row.goes_by_heading()
  }

  grid = layout.grid
  label_column = layout.label_column
  var rows = lines.within(grid, body, label_column, layout.set_aside.places(), inside)
  axis = Axis {
    wanted: table.items,
    is_items: true,
    is_transposed: grid.is_transposed,
    label_column,
  }

  rulings.mark(edit rows, axis, layout.rulings)
  rows
}

fn columns_of(table: Table, layout: Layout, transposed: Grid, body: Area) -> List<Line> {
  proved require transposed.original == layout.grid.original
  proved require transposed.is_transposed != layout.grid.is_transposed
  claim every column in result { is_column_of(layout.grid, column) }

  heading_row = body.top - 1
  var columns = lines.within(
    transposed,
    Area { ..body, top: heading_row }.transposed(),
    heading_row,
    layout.set_aside.places(),
  ).filter(column => column.row != layout.label_column)

  if could_be_subheadings(table, layout, body.top) { share_split_headings(edit columns, body.top) }

  name_unheaded_columns(edit columns, table, layout.label_column)
  axis = Axis {
    wanted: table.fields,
    is_items: false,
    is_transposed: transposed.is_transposed,
    label_column: heading_row,
  }

  rulings.mark(edit columns, axis, layout.rulings)
  columns
}

// The row has no label, or else it has only words, beside a title that's like none of the items.
fn could_be_subheadings(table: Table, layout: Layout, row: Int) -> Bool {
  first = layout.grid.at(row, layout.label_column) else return true
  title = Label(first.cell.text)
  layout.grid.headings(row, layout.label_column).all(spot => spot.cell.kind is not :number)
    and table.items.all(item => labels.likeness(item, title) is :unlike)
}

// Nothing has changed but the labels of columns that have no heading cell of their own.
spec fn is_relabelled(before: [Line], after: [Line]) -> Bool {
  after.size == before.size and every index, line in before {
    after[index].row == line.row
      and after[index].heading == line.heading
      and (line.heading?.area.top != line.row or after[index].label == line.label)
  }
}

// A school may split "On hand" into "New" and "Used" on the row below, without merging the heading
// over both. It's then the heading of both, or the first would be taken for the whole count.
fn share_split_headings(edit columns: [Line], row_below: Int) {
  claim is_relabelled(old columns, columns)

  for index in 1..columns.size {
    is_adjacent = columns[index].row == columns[index - 1].row + 1
    is_split = columns[index - 1..index + 1].all(column => {
      column.spots.first() is some(top) and top.column() == row_below
    })

    if columns[index].heading is none and is_adjacent and is_split {
      columns[index].label = columns[index - 1].label
    }
  }
}

// A column of categories that has no heading in the blank is known by what's in it.
fn name_unheaded_columns(edit columns: [Line], table: Table, label_column: Int) {
  claim is_relabelled(old columns, columns)

  var unfound = copy table.unheaded
  for edit column in columns {
    if column.row > label_column or column.heading?.row() == column.row { continue }
    at = unfound.find_where(field => {
      printed = table.printed_under(field)
      column.spots.any(spot => printed.has(spot.cell.text))
    }) else continue

    column.label = table.fields[unfound.remove(at)]
  }
}

fn looks_counted(cell: Cell) -> Bool {
  cell.kind is :number or (cell.kind is :words and cell.text[0].is_digit())
}

// Whether any of the school's columns for a field has numbers, even one that's in a tie.
pub fn TableCopy.counts(self, field: Size) -> Bool {
  @table.requires(field) and @blocks.any(block => {
    block.fields.matches[field].lines().any(column => block.is_count[column])
  })
}

// An item that wasn't found could be under any row of headings.
pub fn TableCopy.could_be_in(self, block: Size, item: Size) -> Bool {
  match @items.matches[item] {
    :sure(row) | :doubtful(row) => @block_indexes[row] == block
    :tied(rivals) => rivals.any(row => @block_indexes[row] == block)
    :missing => true
  }
}

// Whether there's anything in the cells that an answer might be in, when it's a tie.
pub fn TableCopy.has_filled_rival(self, item: Size, field: Size) -> Bool {
  @items.matches[item].lines().any(row => {
    block = @block_of(row)
    block.fields.matches[field].lines()
      .any(column => block.columns[column].covering(@rows[row].row) is not none)
  })
}

pub fn TableCopy.block_of(self, row: Size) -> read Block { @blocks[@block_indexes[row]] }

// Something that the district printed beside an item, such as its unit, and the school has altered.
pub data Change { field: Size, printed: Text, cell: Cell }

pub fn TableCopy.changes(self, item: Size) -> List<Change> {
  row = @items.matches[item].line() else return []
  block = @block_of(row)
  var changes = List<Change>()
  for field, slot in @table.slots[item] {
    :printed(printed) = slot else continue
    for index in block.comparison.columns_for(@table, block.columns, item, field) {
      spot = block.columns[index].covering(@rows[row].row) else continue
      if not comparing.is_same(printed, spot.cell.text)
          and not @is_accepted(row, field, printed, spot) {
        changes.push(Change { field, printed, cell: spot.cell })
      }
    }
  }

  changes
}

// Whether the cell got a `yes` for these words of ours, and is still beside the item that it was
// for.
// `spot` is from a column, and so from the transposed grid.
fn TableCopy.is_accepted(self, row: Size, field: Size, printed: Str, spot: Spot) -> Bool {
  @block_of(row).accepted.any(ruling => {
    spot.cell.covers(ruling.place)
      and ruling.field == field
      and ruling.item is some(item)
      and @table.slots[item][field] is :printed(words)
      and words == printed
      and @items.matches[item].lines().any(other => {
        @is_on_same_sheet(row, other) and spot.area.has_column(@rows[other].row)
      })
  })
}

pub fn TableCopy.is_on_same_sheet(self, a: Size, b: Size) -> Bool {
  @block_of(a).grid.sheet == @block_of(b).grid.sheet
}
