// Notices a second list beside a school's table. A heading might then belong to the other list's
// items, so neither list is read.
import ./areas { Area }
import ./fods { Place }
import ./grid { Spot }
import ./labels { Label, best_likeness }
import ./lines { Line }
import ./notes
import ./readings { Reading }

// Each of the `bodies` begins just below a row of headings.
pub fn has_second_list(reading: Reading, bodies: [Area], skipped: Set<Place>) -> Bool {
  table = reading.table
  columns = reading.grid.transposed()
  listed = Set.of(columns.rows[reading.label_column].map(spot => spot.cell.text))

  // One of the district's own categories or units may have the name of an item.
  printed = List
    .filled_by(table.fields.size, field => table.printed_under(field).keys())
    .flat_map(texts => texts.map(text => Label(text)))

  bodies.any(body => {
    rows = lines.within(reading.grid, body, reading.label_column, skipped)
    headings = notes.answer_headings(table, reading.headings(body.top - 1))
    items_beside = rows.flat_map(row => row.spots.filter(spot => {
      is_item = spot.cell.kind is :words and reading.item_likeness(spot).is_sure
      is_item
        and not is_answer(row, spot, headings)
        and not best_likeness(printed, spot.cell.text).is_sure
    }))

    if items_beside.any(spot => not listed.has(spot.cell.text)) { return true }

    // The names may be repeated, so long as they agree row for row.
    with_items = Set.of(items_beside.map(spot => spot.column()))
    repeats = columns.rows.keys().filter(column => {
      has_same_heading(reading, body.top - 1, column)
        or (with_items.has(column) and has_own_field(reading, body.top - 1, column))
    })

    rows.any(row => row.spots.any(spot => {
      repeats.has(spot.column()) and not labels.likeness(row.label, Label(spot.cell.text)).is_sure
    }))
  })
}

// In a row with no name, words with a stray number after them are a list that begins further down.
fn is_answer(row: Line, spot: Spot, headings: [Spot]) -> Bool {
  next = spot.area.right + 1
  is_listed = row.heading is none
    and row.covering(next)?.cell.is_number() == true
    and not headings.any(heading => heading.area.has_column(next))
  headings.any(heading => heading.area.has_column(spot.column())) and not is_listed
}

// Whether a column is headed just as the names are. "Item #" is too different from "Item".
fn has_same_heading(reading: Reading, heading_row: Int, column: Int) -> Bool {
  corner = reading.grid.at(heading_row, reading.label_column) else return false
  heading = reading.grid.at(heading_row, column) else return false
  heading.cell.text.equals_no_case_ascii(corner.cell.text)
}

// Whether a column stands apart from the names, and one of our fields could be read as going with
// it.
fn has_own_field(reading: Reading, heading_row: Int, column: Int) -> Bool {
  names = reading.label_column
  all = reading.headings(heading_row)
  fields = all
    .filter(spot => best_likeness(reading.table.fields, spot.cell.text) is not :unlike)
    .map(spot => spot.column())

  is_apart = all.any(spot => min(column, names) < spot.column() < max(column, names))
  is_apart
    and not fields.has(column)
    and fields.any(field => column < field and (names < column or field < names))
}
