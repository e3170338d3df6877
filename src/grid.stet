// A sheet as it's written, or turned on its side. The rest of the program takes items to run down
// the rows, and reads a transposed table through a transposed grid.
import ./areas { Area }
import ./fods { Cell, Sheet }
import ./formulas { Inputs }

// A cell and its place in a grid. `cell` keeps its place in the file, which is what gets cited.
pub data Spot { cell: Cell, area: Area, inputs: Inputs }

pub fn Spot.row(self) -> Int { @area.top }
pub fn Spot.column(self) -> Int { @area.left }

// A formula whose result is empty looks just like a cell with nothing in it.
pub fn Spot.is_filled(self) -> Bool { not @cell.text.is_empty() }

pub fn Spot.transposed(self) -> Spot {
  claim result.cell == @cell

  Spot { cell: @cell, area: @area.transposed(), inputs: @inputs.transposed() }
}

pub type Grid {
  pub readonly sheet: Text,
  pub readonly is_transposed: Bool,
  pub readonly rows: Map<Int, List<Spot>>,  // From the top, and each row from the left.
}

pub fn Grid.of(sheet: Sheet) -> Grid {
  spots = sheet.cells.map(cell => Spot {
    cell,
    area: Area {
      top: cell.row,
      left: cell.column,
      bottom: cell.row + cell.height - 1,
      right: cell.column + cell.width - 1,
    },
    inputs: formulas.inputs(cell.formula, sheet.name),
  })

  Grid { sheet: sheet.name, is_transposed: false, rows: by_row(spots) }
}

pub fn Grid.transposed(self) -> Grid {
  var spots = List<Spot>()
  for _, row in @rows { spots.append(row.map(spot => spot.transposed())) }
  Grid { sheet: @sheet, is_transposed: not @is_transposed, rows: by_row(spots) }
}

fn by_row(take spots: List<Spot>) -> Map<Int, List<Spot>> {
  spots.sort_by(spot => (spot.row(), spot.column()))
  var rows = Map<Int, List<Spot>>()
  for spot in take spots { rows.get_or_insert(spot.row(), []).push(spot) }
  rows
}

pub fn Grid.at(self, row: Int, column: Int) -> read Spot? {
  spots = try @rows.get(row)
  spot = try spots.get(spots.partition_point(each => each.column() < column))
  if spot.column() == column { spot } else { none }
}

// The cells in a column, and those that are merged across into it, from the top.
pub fn Grid.reaching(self, column: Int) -> List<Spot> {
  var found = List<Spot>()
  for _, spots in @rows {
    found.append(spots.filter(spot => spot.area.has_column(column)))
  }

  found
}
