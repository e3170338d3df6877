// What the blank asks for: a table of items and fields on each sheet that has one.
import ./fields { Field, Slot, find_fields }
import ./flaws { Flaw }
import ./fods { Cell, Sheet }
import ./grid { Grid }
import ./handouts { Handout }
import ./labels { Label }
import ./outlines { Outline, is_prompt }
import ./printing { Printed, PrintedInTable }
import ./subtotals

pub data Form {
  tables: List<Table>,
  printed: Printed,
  prompts: List<Text>,           // Its labels that end in a colon, and are outside its tables.
  handouts: List<Handout> = [],  // Its sheets that aren't empty, but have nothing to fill in.
}

// The prompt that a cell has. A school may type its response after it, in the same cell.
pub fn Form.prompt_in(self, cell: Cell) -> read Text? {
  @prompts.first_where(prompt => {
    cell.text == prompt or (cell.text.starts_with(prompt) and not @printed.has_text(cell.text))
  })
}

pub data Table {
  sheet: Text,
  corner: Label,  // The heading above the items.
  items: List<Label>,
  fields: List<Label>,
  unheaded: List<Size>,  // Fields of categories that have no heading, and so are named "column A".
  slots: List<List<Slot>>,  // By item, and then by field.
  printed: PrintedInTable,
} where slots.size == items.size and every row in slots { row.size == fields.size }

pub spec fn Form.slot(self, table: Int, item: Int, field: Int) -> Slot? {
  @tables.get(table)?.slots.get(item)?.get(field)
}

pub spec fn Form.asks(self, table: Int, item: Int, field: Int) -> Bool {
  @slot(table, item, field) is some(:required | :optional)
}

pub fn Table.requires(self, field: Size) -> Bool { @slots.any(slots => slots[field] is :required) }

pub fn Table.has_label(self, label: Label) -> Bool {
  @items.any(item => labels.likeness(item, label).is_sure)
    or @fields.any(field => labels.likeness(field, label).is_sure)
}

fn Table.fields_where(self, keep: fn(Size) -> Bool) -> List<Label> {
  var kept = List<Label>()
  for index, field in @fields {
    if keep(index) { kept.push(field) }
  }

  kept
}

pub fn Table.required_fields(self) -> List<Label> { @fields_where(field => @requires(field)) }

pub fn Table.asked_fields(self) -> List<Label> {
  @fields_where(field => @slots.any(slots => slots[field].is_asked()))
}

pub fn Table.printed_under(self, field: Size) -> Set<Text> {
  Set.of(@slots.filter_map(slots => if slots[field] is :printed(text) { "{text}" } else { none }))
}

pub fn Form.of(sheets: [Sheet]) -> Form {
  var tables = List<Table>(), prompts = Set<Text>()
  for sheet in sheets {
    var outside = sheet.cells.map(cell => cell.text)
    if read_table(Grid.of(sheet)) is some(found) {
      tables.push(found.table)
      outside = found.outside
    }

    prompts.extend(
      outside.filter(text => is_prompt(text) and not subtotals.is_only_total(Label(text)))
    )
  }

  if tables.is_empty() { fail Flaw.no_table }
  for table in tables {
    flaws.check_labels(table.sheet, table.items)
    flaws.check_labels(table.sheet, table.fields)
  }

  var form = Form {
    printed: Printed.of(sheets, tables.map(table => table.sheet)),
    tables,
    prompts: prompts.keys(),
  }

  form.handouts = sheets
    .filter(
      sheet => not sheet.cells.is_empty() and form.tables.all(each => each.sheet != sheet.name)
    )
    .map(sheet => Handout.of(form, sheet))
  form
}

data Found { table: Table, outside: List<Text> }  // With the rest of what's on its sheet.

// It's none if the sheet has nothing to fill in.
fn read_table(grid: Grid) -> Found? {
  columns = grid.transposed()
  outline = try Outline.find(grid, columns)
  fields = find_fields(grid, columns, outline)
  if not fields.any(field => field.slots.any(slot => slot.is_asked())) { return none }

  flaws.check_headings(grid, outline, fields)
  Found {
    table: Table.of(grid, outline, fields),
    outside: outline.texts_outside(grid, fields[fields.size - 1].column),
  }
}

fn Table.of(grid: Grid, outline: Outline, fields: [Field]) -> Table {
  Table {
    sheet: grid.sheet,
    corner: Label(grid.at(outline.heading_rows[0], outline.label_column)?.cell.text else ""),
    items: outline.items.map(item => item.label),
    fields: fields.map(field => field.label),
    unheaded: List.filled_by(fields.size, at => Size(at)).filter(at => fields[at].is_unheaded),
    slots: List.filled_by(outline.items.size, item => fields.map(field => field.slots[item])),
    printed: printed_in(grid, outline, fields),
  }
}

fn printed_in(grid: Grid, outline: Outline, fields: [Field]) -> PrintedInTable {
  texts = grid.rows.keys()
    .filter(row => outline.heading_rows[0] < row <= outline.last_item_row())
    .flat_map(row => grid.rows[row].map(spot => spot.cell.text))
  nameless = outline.nameless.flat_map(line => line.spots).filter_map(spot => {
    at: Size = try fields.find_where(field => field.column == spot.column())
    (at, spot.cell)
  })

  PrintedInTable.of(texts, nameless)
}
