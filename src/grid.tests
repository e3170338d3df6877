import ./samples

test "a transposed grid moves each cell, which still knows its place in the file" {
  grid = Grid.of(samples.sheet("Count", "Item | On hand | <\n\nGlue | | 4 =[.A1:.B1]")).transposed()
  expect grid.rows.keys() == [0, 1, 2] and grid.at(1, 2) is none

  heading = grid.at(1, 0) else panic("it has moved here")
  expect heading.area == Area { top: 1, left: 0, bottom: 2, right: 0 }
  expect (heading.cell.text, heading.cell.row, heading.cell.column) == ("On hand", 0, 1)

  formula = grid.at(2, 2) else panic("it's on the diagonal")
  expect formula.inputs.areas == [Area { top: 0, left: 0, bottom: 1, right: 0 }]
}
