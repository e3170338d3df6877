// One way to read a school's sheet: as one of the blank's tables, one way round, with the names in
// one column.
import ./fods { Sheet }
import ./form { Form, Table }
import ./grid { Grid, Spot }
import ./labels { Likeness }

pub data Reading {
  form: read Form,
  table: read Table,
  item_likenesses: read Map<Text, Likeness>,
  grid: read Grid,  // Turned so that the items run down it.
  label_column: Int,
}

// How much each text on the sheet is like one of the table's items.
pub fn item_likenesses(table: Table, sheet: Sheet) -> Map<Text, Likeness> {
  var found = Map.of(table.items, item => (item.text, Likeness.same))
  for cell in sheet.cells {
    if found.has(cell.text) { continue }
    found[cell.text] = if cell.kind is :words {
      labels.best_likeness(table.items, cell.text)
    } else {
      :unlike
    }
  }

  found
}

pub fn Reading.item_likeness(self, spot: Spot) -> Likeness { @item_likenesses[spot.cell.text] }

// Whether the row's name is surely one of our items.
pub fn Reading.names_our_item(self, row: Int) -> Bool {
  @grid.at(row, @label_column) is some(name) and @item_likeness(name).is_sure
}

pub fn Reading.headings(self, row: Int) -> List<Spot> { @grid.headings(row, @label_column) }
