// Applies a school's `yes` and `no` to the cells of its file.
import ./fods { Cell, Place, Sheet }
import ./form { Form }
import ./grid { Grid, Point }
import ./labels { Label }
import ./layout { Layout }
import ./lines { Line }
import ./replies { Refusal, Reply, Ruling }

// The ruling's cell, or one that's merged over it, holds this text. Where there's none, it's empty.
spec fn holds(sheet: Sheet, ruling: Ruling, text: Str) -> Bool {
  (any cell in sheet.cells { cell.covers(ruling.place) and cell.text == text })
    or (text == "" and every cell in sheet.cells { not cell.covers(ruling.place) })
}

// Returns each `yes` and `no` whose cell still holds what was found.
pub fn current(replied: [Reply], sheets: [Sheet]) -> List<Reply> {
  claim every reply in result {
    replied.has(reply) and reply.ruling() is some(ruling) and any sheet in sheets {
      sheet.name == ruling.sheet and holds(sheet, ruling, reply.row.found)
    }
  }

  var found = List<Reply>()
  for sheet in sheets {
    own = replied.filter(reply => reply.ruling()?.sheet == sheet.name)
    if own.is_empty() { continue }

    cells = Cells.of(sheet)
    found.append(own.filter(reply => {
      reply.ruling() is some(ruling) and (cells.at(ruling)?.text else "") == reply.row.found
    }))
  }

  found
}

// A changed cell can only be confirmed for two items if it's merged.
pub fn contradiction(current: [Reply], sheets: [Sheet]) -> Refusal? {
  var first = Map<(Text, Place), Size>()
  for index, reply in current {
    ruling = reply.ruling() else continue
    if not ruling.is_change() { continue }
    earlier = current[first.get_or_insert((ruling.sheet, ruling.place), index)]
    if earlier.row.item == reply.row.item { continue }
    is_merged = sheets.any(sheet => {
      sheet.name == ruling.sheet
        and sheet.cells.any(cell => cell.is_merged() and cell.covers(ruling.place))
    })

    if not is_merged { return reply.contradiction(earlier) }
  }

  none
}

type Cells { by_place: Map<Place, Cell>, merged: List<Cell> }

spec fn Cells.is_of(self, sheet: Sheet) -> Bool {
  (every place, cell in @by_place {
    sheet.cells.has(cell) and place.row == cell.row and place.column == cell.column
  })
    and (every cell in @merged { sheet.cells.has(cell) })
    and every cell in sheet.cells {
      @by_place.has(cell.place()) and (not cell.is_merged() or @merged.has(cell))
    }
}

fn Cells.of(sheet: Sheet) -> Cells {
  claim result.is_of(sheet)

  Cells {
    by_place: Map.of(sheet.cells, cell => (cell.place(), cell)),
    merged: sheet.cells.filter(cell => cell.is_merged()),
  }
}

fn Cells.at(self, ruling: Ruling) -> read Cell? {
  @by_place.get(ruling.place) else @merged.first_where(cell => cell.covers(ruling.place))
}

// Finds the table on a sheet, taking each label that got a `yes` for ours.
pub fn layout_of(form: Form, sheet: Sheet, ruled: [Ruling]) -> Layout? {
  claim if result is some(layout) { layout.grid.original == sheet }

  written = Layout.of(form, sheet)
  confirmed = ruled.filter(ruling => {
    ruling.is_yes
      and not ruling.is_change()
      and not (written is some(layout) and is_on_stand_in(layout, ruling))
  })

  var layout = if confirmed.is_empty() {
    try written
  } else if Layout.of(form, reworded(form, sheet, confirmed)) is some(found) {
    upright = Grid.of(sheet)
    Layout { ..found, grid: if found.grid.is_transposed { upright.transposed() } else { upright } }
  } else {
    // If the names are repeated at the side, our words in just one copy look like a second list.
    found = try written
    if not confirmed.all(ruling => is_on_label(found, ruling)) { return none }
    found
  }

  layout.rulings = ruled.filter(ruling => ruling.table == layout.table)
  layout
}

fn is_on_label(layout: Layout, ruling: Ruling) -> Bool {
  Point { row, column } = Point.of(ruling.place, layout.grid.is_transposed)
  column == layout.label_column or layout.heading_rows.has(row)
}

// A row or a column with no label of its own is named by its first cell, which is no label.
fn is_on_stand_in(layout: Layout, ruling: Ruling) -> Bool {
  Point { row, column } = Point.of(ruling.place, layout.grid.is_transposed)
  if ruling.item is not none {
    return row > layout.heading_rows[0]
      and column != layout.label_column
      and layout.grid.at(row, layout.label_column)?.is_filled() != true
  }

  layout.heading_rows.has(row - 1)
    and not layout.grid.rows[row - 1].any(spot => spot.is_filled() and spot.area.has_column(column))
}

// The sheet as it would be if each confirmed cell held our words. It's only for finding the table,
// and no value is ever read from it.
fn reworded(form: Form, sheet: Sheet, confirmed: [Ruling]) -> Sheet {
  var cells = Cells.of(sheet).by_place
  for ruling in confirmed {
    table = form.tables[ruling.table]
    ours = if ruling.item is some(item) {
      table.items[item]
    } else {
      table.fields[ruling.field else panic("a yes names one or the other")]
    }

    empty = Cell { row: ruling.place.row, column: ruling.place.column, kind: :words, text: "" }
    edit cell = cells.get_or_insert(ruling.place, empty)
    cell = Cell { ..cell, kind: :words, text: ours.text, formula: "" }
  }

  Sheet { name: sheet.name, cells: cells.values() }
}

// A school's rows stand for our items, and its columns for our fields.
pub data Axis { wanted: [Label], is_items: Bool, is_transposed: Bool, label_column: Int }

pub fn mark(edit lines: [Line], axis: Axis, all: [Ruling]) {
  claim lines.size == (old lines).size and every index, line in old lines {
    lines[index].row == line.row
      and lines[index].heading == line.heading
      and lines[index].label == line.label
  }

  if all.is_empty() { return }
  var by_place = Map<Place, List<Ruling>>()
  for ruling in all {
    other_axis = if axis.is_items { ruling.field } else { ruling.item }
    if other_axis is none { by_place.get_or_insert(ruling.place, []).push(ruling) }
  }

  for edit line in lines {
    for place in places(line, axis) {
      here = by_place.get(place) else continue
      for ruling in here { apply(edit line, axis, ruling) }
    }
  }
}

// A line with no label is known by its first cell, or by the empty one where its label would be.
fn places(line: Line, axis: Axis) -> Set<Place> {
  label = Point { row: line.row, column: axis.label_column }
  Set.of([line.place(axis.is_transposed), label.in_file(axis.is_transposed)])
}

fn apply(edit line: Line, axis: Axis, ruling: Ruling) {
  if not ruling.is_yes { line.is_dismissed = true }
  index = (ruling.item else ruling.field) else return
  ours = axis.wanted[index]
  if ruling.is_yes { line.confirmed = ours } else { line.denied.push(ours.text) }
}
