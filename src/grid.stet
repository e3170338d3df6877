// A sheet as it's written, or turned on its side. The rest of the program takes items to run down
// the rows, and reads a transposed table through a transposed grid.
import ./areas { Area }
import ./fods { Cell, Place, Sheet }
import ./formulas { Inputs }

// A row and a column of a grid. They're the other way round in the file, if the grid is transposed.
pub data Point { row: Int, column: Int }

pub fn Point.of(place: Place, is_transposed: Bool) -> Point {
  (row, column) = (place.row, place.column)
  if is_transposed { Point { row: column, column: row } } else { Point { row, column } }
}

pub fn Point.in_file(self, is_transposed: Bool) -> Place {
  (row, column) = (@row, @column)
  if is_transposed { Place { row: column, column: row } } else { Place { row, column } }
}

// A cell and its area in a grid. `cell` keeps its place in the file, which is what gets cited.
pub data Spot { cell: Cell, area: Area, inputs: Inputs }

pub fn Spot.row(self) -> Int { @area.top }
pub fn Spot.column(self) -> Int { @area.left }

// A formula whose result is empty looks just like a cell with nothing in it.
pub fn Spot.is_filled(self) -> Bool { not @cell.text.is_empty() }

pub fn Spot.is_words(self) -> Bool {
  @is_filled() and @cell.kind is :words and not @cell.is_number()
}

pub fn Spot.transposed(self) -> Spot {
  claim result.cell == @cell and result.area == @area.transposed()

  Spot { cell: @cell, area: @area.transposed(), inputs: @inputs.transposed() }
}

pub type Grid {
  pub readonly sheet: Text,
  pub readonly is_transposed: Bool,
  pub readonly rows: Map<Int, List<Spot>>,  // From the top, and each row from the left.
  pub readonly original: ProofOnly<Sheet>,
}
  // It has all of the sheet's cells and no others, each in its place.
  claim @sheet == @original.name
  claim is_by_row(@rows)
  claim every _, spots in @rows {
    every spot in spots {
      @original.cells.has(spot.cell) and is_in_place(spot, @is_transposed)
    }
  }

  claim every cell in @original.cells {
    @rows.get(if @is_transposed { cell.column } else { cell.row }) is some(spots)
      and any spot in spots { spot.cell == cell }
  }

// Whether a grid's row and column are this cell's.
pub spec fn is_at(cell: Cell, row: Int, column: Int, is_transposed: Bool) -> Bool {
  if is_transposed {
    cell.row == column and cell.column == row
  } else {
    cell.row == row and cell.column == column
  }
}

// Whether a cell is in a grid's row, or is merged down into it.
pub spec fn reaches(cell: Cell, row: Int, is_transposed: Bool) -> Bool {
  if is_transposed {
    cell.column <= row < cell.column + cell.width
  } else {
    cell.row <= row < cell.row + cell.height
  }
}

pub spec fn is_in_place(spot: Spot, is_transposed: Bool) -> Bool {
  (height, width) = (spot.area.bottom - spot.area.top + 1, spot.area.right - spot.area.left + 1)
  is_at(spot.cell, spot.area.top, spot.area.left, is_transposed)
    and spot.cell.height == (if is_transposed { width } else { height })
    and spot.cell.width == (if is_transposed { height } else { width })
}

spec fn is_by_row(rows: Map<Int, List<Spot>>) -> Bool {
  every row, spots in rows {
    (every spot in spots { spot.area.top == row }) and is_from_left(spots)
  }
}

spec fn is_from_left(spots: [Spot]) -> Bool {
  every b in 0..spots.size {
    every a in 0..b { spots[a].area.left <= spots[b].area.left }
  }
}

pub fn Grid.of(sheet: Sheet) -> Grid {
  claim result.original == sheet and not result.is_transposed

  spots = sheet.cells.map(cell => Spot {
    cell,
    area: Area {
      top: cell.row,
      left: cell.column,
      bottom: cell.row + cell.height - 1,
      right: cell.column + cell.width - 1,
    },
    inputs: formulas.inputs(cell.formula, sheet.name),
  })

  Grid { sheet: sheet.name, is_transposed: false, rows: by_row(spots), original: proof_only(sheet) }
}

pub fn Grid.transposed(self) -> Grid {
  claim result.original == @original and result.is_transposed != @is_transposed

  var spots = List<Spot>()
  for _, row in @rows {
    invariant every spot in spots {
      @original.cells.has(spot.cell) and is_in_place(spot, not @is_transposed)
    }

    invariant every key, done in @rows {
      _rest.has(key) or every spot in done {
        any each in spots { each.cell == spot.cell }
      }
    }

    spots.append(row.map(spot => spot.transposed()))
  }

  Grid {
    sheet: @sheet,
    is_transposed: not @is_transposed,
    rows: by_row(spots),
    original: @original,
  }
}

fn by_row(take spots: List<Spot>) -> Map<Int, List<Spot>> {
  claim is_by_row(result)
  claim every _, row in result {
    every spot in row { (old spots).has(spot) }
  }

  claim every spot in old spots { result.get(spot.area.top) is some(row) and row.has(spot) }

  spots.sort_by(spot => (spot.row(), spot.column()))
  var rows = Map<Int, List<Spot>>()
  spec sorted = spots
  prove every b in 0..sorted.size {
    every a in 0..b {
      if sorted[a].area.top == sorted[b].area.top { sorted[a].area.left <= sorted[b].area.left }
    }
  }

  prove every spot in sorted { (old spots).has(spot) }
  prove every spot in old spots { sorted.has(spot) }
  for index, spot in take spots {
    invariant is_by_row(rows)
    invariant every _, row in rows {
      every each in row { sorted[..index].has(each) }
    }

    invariant every each in sorted[..index] {
      rows.get(each.area.top) is some(row) and row.has(each)
    }

    rows.get_or_insert(spot.row(), []).push(spot)
  }

  rows
}

pub fn Grid.at(self, row: Int, column: Int) -> read Spot? {
  // It finds the sheet's cell at that place, if there is one, and never any other.
  claim if result is some(spot) {
    @original.cells.has(spot.cell)
      and is_at(spot.cell, row, column, @is_transposed)
      and is_in_place(spot, @is_transposed)
  } else {
    every cell in @original.cells { not is_at(cell, row, column, @is_transposed) }
  }

  spots = try @rows.get(row)
  spot = try spots.get(spots.partition_point(each => each.column() < column))
  if spot.column() == column { spot } else { none }
}

// What a row would have for headings: its filled cells, apart from the one over the labels.
pub fn Grid.headings(self, row: Int, label_column: Int) -> List<Spot> {
  @rows[row].filter(spot => spot.is_filled() and spot.column() != label_column)
}

// The rows that have something in them, and follow one that hasn't.
pub fn Grid.rows_after_gaps(self) -> Set<Int> {
  var found = Set<Int>(), reach = -1
  for row, spots in @rows {
    bottom =
      spots.filter(spot => spot.is_filled()).map(spot => spot.area.bottom).max() else continue
    if reach < row - 1 { _ = found.add(row) }
    reach = max(reach, bottom)
  }

  found
}

// The cells in a column, and those that are merged across into it, from the top.
pub fn Grid.reaching(self, column: Int) -> List<Spot> {
  var found = List<Spot>()
  for _, spots in @rows {
    found.append(spots.filter(spot => spot.area.has_column(column)))
  }

  found
}

pub fn distinct_texts(spots: [Spot]) -> List<Text> {
  Set.of(spots.map(spot => spot.cell.text)).keys()
}
