// A school's copy of one of the blank's tables, lined up with it.
import ./alignment { Alignment }
import ./areas { Area }
import ./blocks { Block, Draft, columns_of, is_column_of }
import ./comparing { Placed }
import ./fods { Cell }
import ./form { Form, Table }
import ./grid { Spot }
import ./layout { Layout }
import ./lines { Line }
import ./printing { Printed }
import ./rulings { Axis }
import ./splits

pub type TableCopy {
  pub readonly table: Table,
  pub readonly blocks: List<Block>,
  // Those of all the blocks, so that an item can only be found once.
  pub readonly rows: List<Line>,
  pub readonly block_indexes: List<Size>,  // For each row.
  pub readonly items: Alignment,
  pub readonly beaten: Set<Size>,  // The rows that were up against one that got a `yes`.
  pub readonly printed: ProofOnly<Printed>,
}
  claim @items.is_fair(@table.items, @rows, @printed)
  claim every block in @blocks { block.fields.is_fair(@table.fields, block.columns, @printed) }

  // Each row and column is on the sheet of its block, and runs the right way.
  claim are_in_blocks(@rows, @block_indexes, @blocks)
  claim every block in @blocks {
    every column in block.columns { is_column_of(block.grid, column) }
  }

spec fn are_in_blocks(rows: [Line], indexes: [Size], blocks: [Block]) -> Bool {
  indexes.size == rows.size
    and every row, index in indexes { index < blocks.size and blocks[index].has_row(rows[row]) }
}

pub fn TableCopy.new(form: Form, table: Table, layouts: [Layout]) -> TableCopy {
  claim result.table == table and identical(result.printed, form.printed)
  claim every block in result.blocks {
    any layout in layouts { layout.grid.original == block.grid.original }
  }

  printed = form.printed
  var drafts = List<Draft>(), rows = List<Line>(), block_indexes = List<Size>()
  for layout in layouts {
    invariant are_in_drafts(rows, block_indexes, drafts)

    grid = Frozen.of(layout.grid)
    transposed = layout.grid.transposed()
    for body in layout.bodies() {
      invariant every each in drafts {
        (every column in each.columns { is_column_of(each.grid, column) })
          and any other in layouts { other.grid.original == each.grid.original }
      }

      draft = Draft.of(table, layout, grid, columns_of(table, layout, transposed, body), printed)
      rows.append(rows_of(table, layout, body, draft.table_area))
      block_indexes.grow_to(rows.size, drafts.size)
      drafts.push(draft)
    }
  }

  name_split_rows(edit rows, form, table, block_indexes, drafts)
  items = alignment.align(table.items, rows, printed, [])
  blocks = List.filled_by(drafts.size, index => {
    Block.of(table, drafts[index], placed_in(index, items, rows, block_indexes), printed)
  })

  beaten = alignment.beaten(table.items, rows, printed, _ => [])
  TableCopy { table, blocks, rows, block_indexes, items, beaten, printed: proof_only(printed) }
}

spec fn are_in_drafts(rows: [Line], indexes: [Size], drafts: [Draft]) -> Bool {
  indexes.size == rows.size and every row, index in indexes {
    index < drafts.size
      and rows[row].lies_in(drafts[index].grid.original, drafts[index].grid.is_transposed)
      and rows[row].is_named_on(drafts[index].grid.original)
  }
}

// This waits for all the rows, since a nameless total may add up several blocks.
fn name_split_rows(edit rows: [Line], form: Form, table: Table, indexes: [Size], drafts: [Draft]) {
  proved require are_in_drafts(rows, indexes, drafts)
  claim are_in_drafts(rows, indexes, drafts)

  for row in 1..rows.size {
    if rows[row].heading is none
        and indexes[row] == indexes[row - 1]
        and splits.continues_item(form, table, rows, row, drafts[indexes[row]].required) {
      splits.join(rows[row - 1], edit rows[row])
    }
  }
}

fn placed_in(block: Size, items: Alignment, rows: [Line], block_indexes: [Size]) -> List<Placed> {
  var placed = List<Placed>()
  for item, found in items.matches {
    row = found.line() else continue
    if block_indexes[row] == block { placed.push(Placed { item, row: rows[row].row }) }
  }

  placed
}

fn rows_of(table: Table, layout: Layout, body: Area, inside: Area) -> List<Line> {
  claim every row in result {
    row.lies_in(layout.grid.original, layout.grid.is_transposed) and row.goes_by_heading()
  }

  grid = layout.grid
  label_column = layout.label_column
  var rows = lines.within(grid, body, label_column, layout.set_aside.places(), inside)
  axis = Axis {
    wanted: table.items,
    is_items: true,
    is_transposed: grid.is_transposed,
    label_column,
  }

  rulings.mark(edit rows, axis, layout.rulings)
  rows
}

// Whether any of the school's columns for a field has numbers, even one that's in a tie.
pub fn TableCopy.counts(self, field: Size) -> Bool {
  @table.requires(field) and @blocks.any(block => {
    block.fields.matches[field].lines().any(column => block.is_count[column])
  })
}

// An item that wasn't found could be under any row of headings.
pub fn TableCopy.could_be_in(self, block: Size, item: Size) -> Bool {
  match @items.matches[item] {
    :sure(row) | :doubtful(row) => @block_indexes[row] == block
    :tied(rivals) => rivals.any(row => @block_indexes[row] == block)
    :missing => true
  }
}

// Whether there's anything in the cells that an answer might be in, when it's a tie.
pub fn TableCopy.has_filled_rival(self, item: Size, field: Size) -> Bool {
  @items.matches[item].lines().any(row => {
    block = @block_of(row)
    block.fields.matches[field].lines()
      .any(column => block.columns[column].covering(@rows[row].row) is not none)
  })
}

pub fn TableCopy.block_of(self, row: Size) -> read Block { @blocks[@block_indexes[row]] }

// Something that the district printed beside an item, such as its unit, and the school has altered.
pub data Change { field: Size, printed: Text, cell: Cell }

pub fn TableCopy.changes(self, item: Size) -> List<Change> {
  row = @items.matches[item].line() else return []
  block = @block_of(row)
  var changes = List<Change>()
  for field, slot in @table.slots[item] {
    :printed(printed) = slot else continue
    for index in block.comparison.columns_for(@table, block.columns, item, field) {
      spot = block.columns[index].covering(@rows[row].row) else continue
      if not comparing.is_same(printed, spot.cell.text)
          and not @is_accepted(row, field, printed, spot) {
        changes.push(Change { field, printed, cell: spot.cell })
      }
    }
  }

  changes
}

// Whether the cell got a `yes` for these words of ours, and is still beside the item that it was
// for.
// `spot` is from a column, and so from the transposed grid.
fn TableCopy.is_accepted(self, row: Size, field: Size, printed: Str, spot: Spot) -> Bool {
  @block_of(row).accepted.any(ruling => {
    spot.cell.covers(ruling.place)
      and ruling.field == field
      and ruling.item is some(item)
      and @table.slots[item][field] is :printed(words)
      and words == printed
      and @items.matches[item].lines().any(other => {
        @is_on_same_sheet(row, other) and spot.area.has_column(@rows[other].row)
      })
  })
}

pub fn TableCopy.is_on_same_sheet(self, a: Size, b: Size) -> Bool {
  @block_of(a).grid.sheet == @block_of(b).grid.sheet
}
