// The labelled rows of a table. Its columns are the lines of the transposed grid.
import ./areas { Area }
import ./fods { Cell, Place, Sheet }
import ./grid { Grid, Point, Spot, is_in_place, reaches }
import ./labels { Label, Likeness }

pub data Line {
  row: Int,
  // Its heading's text, or empty, unless it's been given another: a nameless part takes its item's,
  // half of a split column takes its neighbor's, and unheaded categories take their field's.
  label: Label,
  heading: Spot?,              // Its own cell for a label, if that's filled.
  spots: List<Spot>,           // The others that are filled.
  table_area: Area,            // A formula to the side of this, as in a budget, makes it no total.
  confirmed: Label? = none,    // The district's label that the school has said it is.
  denied: List<Text> = [],     // The district's labels that the school has said it isn't.
  is_dismissed: Bool = false,  // It got a `no`, so it isn't asked about if it's left over.
}

// How well the line suits one of the district's labels, given the school's replies.
pub fn Line.likeness_to(self, ours: Label) -> Likeness {
  claim if @confirmed is none and @denied.is_empty() { result == labels.likeness(ours, @label) }
  claim if result.is_sure and @confirmed is none { labels.likeness(ours, @label).is_sure }

  if @denies(ours) { return :unlike }
  if @is_confirmed_as(ours) { :confirmed } else { labels.likeness(ours, @words()) }
}

// A confirmed line is read as if it had our words, but is still quoted by its own.
pub fn Line.words(self) -> read Label { @confirmed else @label }

pub fn Line.is_confirmed_as(self, ours: Label) -> Bool { @confirmed?.text == ours.text }

pub fn Line.denies(self, ours: Label) -> Bool { @denied.has(ours.text) }

// Its heading is a cell of the sheet that's in its row, or is merged down into it.
pub spec fn Line.lies_in(self, original: Sheet, is_transposed: Bool) -> Bool {
  heading = @heading else return true
  original.cells.has(heading.cell) and reaches(heading.cell, @row, is_transposed)
}

pub spec fn Line.goes_by_heading(self) -> Bool {
  if @heading is some(heading) { @label.text == heading.cell.text } else { @label.text == "" }
}

// A row with no name of its own may go by one that's elsewhere on its sheet.
pub spec fn Line.is_named_on(self, original: Sheet) -> Bool {
  @goes_by_heading()
    or (@heading is none and any cell in original.cells { cell.text == @label.text })
}

// Returns the rows that have anything inside `bounds`, apart from the places in the file that are
// `skipped`. The table is taken to fill the sheet, unless the caller knows where its sides are.
pub fn within(
  grid: Grid,
  bounds: Area,
  label_column: Int,
  skipped: Set<Place> = Set(),
  table_area: Area = areas.whole_sheet,
) -> List<Line> {
  claim every line in result {
    line.lies_in(grid.original, grid.is_transposed) and line.goes_by_heading()
  }

  var found = List<Line>(), heading: Spot? = none
  for row, spots in grid.rows {
    invariant if heading is some(above) {
      grid.original.cells.has(above.cell) and is_in_place(above, grid.is_transposed)
    }

    // A label that's merged down over several rows is the label of each.
    if heading is some(above) and not above.area.has_row(row) { heading = none }
    if grid.at(row, label_column) is some(own) and own.is_filled() { heading = own }
    if not bounds.has_row(row) { continue }

    filled = spots.filter(spot => {
      spot.is_filled() and bounds.has_column(spot.column()) and not skipped.has(spot.cell.place())
    })

    if filled.is_empty() { continue }
    found.push(Line {
      row,
      label: Label(heading?.cell.text else ""),
      heading,
      spots: filled.filter(spot => spot.column() != label_column),
      table_area,
    })
  }

  found
}

// The cell to point someone to: its label, or else the first thing in it.
pub fn Line.first_cell(self) -> Cell {
  if @heading is some(heading) { heading.cell } else { @spots[0].cell }
}

// The place that a reply knows the line by. Under a merged label, it's the line's own part of it.
pub fn Line.place(self, is_transposed: Bool) -> Place {
  first = @heading else @spots[0]
  Point { row: @row, column: first.column() }.in_file(is_transposed)
}

pub fn Line.is_bold(self) -> Bool { @heading is some(heading) and heading.cell.is_bold }

// The filled cell in a column, or the one that's merged along the line into it.
pub fn Line.covering(self, column: Int) -> read Spot? {
  spot = try @spots.get(@spots.partition_point(each => each.column() <= column) - 1)
  if spot.area.has_column(column) { spot } else { none }
}
