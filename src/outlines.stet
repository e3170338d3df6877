// Finds where the table is on a sheet of the blank: its headings, its names and its items.
import ./areas { Area }
import ./grid { Grid, Spot }
import ./labels { Label }
import ./lines { Line }
import ./subtotals

pub data Outline {
  heading_rows: List<Int>,  // The first gives the fields. Any others are above later sections.
  label_column: Int,
  items: List<Line>,
  nameless: List<Line>,  // The rows below the first headings that have no name.
}

// `columns` is the grid, transposed.
pub fn Outline.find(grid: Grid, columns: Grid) -> Outline? {
  clearest = try find_heading_row(grid, columns)
  heading_rows = rows_like(grid, clearest, try find_label_column(columns, clearest))
  heading_row = heading_rows[0]
  label_column = try find_label_column(columns, heading_row)
  body = lines.within(grid, Area.below(heading_row), label_column)
  items = item_lines(grid, body.filter(line => not heading_rows.has(line.row)), column => {
    column == label_column or grid.rows[heading_row].any(spot => spot.area.has_column(column))
  })

  Outline { heading_rows, label_column, items, nameless: body.filter(line => line.heading is none) }
}

pub fn Outline.last_item_row(self) -> Int { @items[@items.size - 1].row }

// The rest of what's on the sheet. Directly above an item, a row with no prompt after its first
// cell names a section, and so is part of the table.
pub fn Outline.texts_outside(self, grid: Grid, last_field_column: Int) -> List<Text> {
  last_column = max(@label_column, last_field_column)
  item_rows = Set.of(@items.map(item => item.row))
  var texts = List<Text>()
  for row, spots in grid.rows {
    is_section = item_rows.has(spots[0].area.bottom + 1)
      and not spots[1..].any(spot => is_prompt(spot.cell.text))
    if is_section or @heading_rows.has(row) { continue }
    for spot in spots {
      if not item_rows.has(row) or spot.column() > last_column { texts.push(spot.cell.text) }
    }
  }

  texts
}

fn is_item_heading(spot: Spot) -> Bool { Label(spot.cell.text).has_only_words(["item"]) }

// It's the row with the most headings. Of those, it's one that says "Item", since an item with
// words beside it can look just like headings, and then the one with the most room to write below.
fn find_heading_row(grid: Grid, columns: Grid) -> Int? {
  rows = grid.rows.keys()
  var best: Int? = none, best_score = (0, false, 0)
  for index in 1..rows.size {
    (spots, below) = (grid.rows[rows[index - 1]], grid.rows[rows[index]])
    if is_prompt(spots[0].cell.text) { continue }
    headings = spots.filter(spot => spot.is_filled() and spot.column() > below[0].column())
    if headings.is_empty() { continue }
    room = headings.sum(heading => room_below(columns, heading, rows[rows.size - 1]))
    score = (headings.size, spots.any(spot => is_item_heading(spot)), room)
    if score > best_score {
      best = rows[index - 1]
      best_score = score
    }
  }

  best
}

fn room_below(columns: Grid, heading: Spot, last_row: Int) -> Int {
  next = columns.rows[heading.column()].first_where(spot => {
    spot.column() > heading.row() and spot.cell.kind is :words and spot.cell.formula.is_empty()
  })

  (next?.column() else last_row + 1) - heading.row()
}

// A blank may have headings above each of its sections. Returns all such rows, given one of them.
fn rows_like(grid: Grid, known: Int, label_column: Int) -> List<Int> {
  grid.rows.keys().filter(row => {
    if (row - known).abs() <= 1 { return row == known }
    headings = grid.headings(row, label_column)
    has_corner = grid.at(row, label_column) is some(corner)
      and (is_item_heading(corner) or is_same_at(grid, known, corner))

    // In a column of the district's, a unit such as "box" may well match its heading.
    has_heading = headings.any(spot => {
      is_same_at(grid, known, spot)
        and [row - 1, row + 1].all(next => grid.at(next, spot.column()) is none)
    })

    ((has_corner and not headings.is_empty()) or has_heading)
      and not is_prompt(grid.rows[row][0].cell.text)
      and has_item_next(grid, row, known, label_column)
  })
}

// Unlike a note that mentions a heading, a row of headings is followed by an item.
fn has_item_next(grid: Grid, row: Int, known: Int, label_column: Int) -> Bool {
  for below, _ in grid.rows {
    if below <= row { continue }
    if below == known { return false }
    name = grid.at(below, label_column) else continue
    return not is_prompt(name.cell.text) and not stands_alone(grid, below)
  }

  false
}

// Whether a row has the same label as this cell, in the same column.
pub fn is_same_at(grid: Grid, row: Int, spot: Spot) -> Bool {
  other = grid.at(row, spot.column()) else return false
  labels.likeness(Label(other.cell.text), Label(spot.cell.text)) is :same
}

// It's the first column that's mostly different names, which passes over codes and categories.
// A short list can have nearly as many categories as items, so one that's headed "Item" goes first.
fn find_label_column(columns: Grid, heading_row: Int) -> Int? {
  name_counts = columns.rows.filter_map((column, spots) => {
    texts = spots.filter(spot => spot.column() > heading_row).map(spot => spot.cell.text)
    if texts.is_empty() { return none }
    (column, Set.of(texts).count(text => Label(text).is_name()))
  })

  most = try name_counts.map(((_, count)) => count).max()
  candidates =
    name_counts.filter(((_, count)) => 4 * count >= 3 * most).map(((column, _)) => column)
  headed = candidates.first_where(column => {
    columns.at(column, heading_row) is some(heading) and is_item_heading(heading)
  })

  headed else candidates.first()
}

// As in "School:" or "Signature:".
pub fn is_prompt(text: Str) -> Bool { text.ends_with(":") }

// Leaves out the blank's own totals, its section titles, and notes that stand apart from the table.
fn item_lines(grid: Grid, all: [Line], is_in_table: fn(Int) -> Bool) -> List<Line> {
  is_bold_rare = 2 * all.count(line => line.is_bold()) <= all.size
  is_merging_rare = 2 * all.count(line => is_merged_across(line)) <= all.size
  has_adjacent_rows = all.any(line => not stands_alone(grid, line.row))
  all.filter(line => {
    heading = line.heading else return false
    is_title = (is_bold_rare and line.is_bold()) or (is_merging_rare and is_merged_across(line))
    is_note = is_prompt(heading.cell.text) or (has_adjacent_rows and stands_alone(grid, line.row))
    is_total = subtotals.is_only_total(line.label)
      or grid.rows[line.row].any(
        spot => subtotals.sums_its_column(spot) and is_in_table(spot.column())
      )
    heading.row() == line.row and not is_title and not is_note and not is_total
  })
}

fn is_merged_across(line: Line) -> Bool { line.heading is some(heading) and heading.cell.width > 1 }

fn stands_alone(grid: Grid, row: Int) -> Bool {
  not grid.rows.has(row - 1) and not grid.rows.has(row + 1)
}
