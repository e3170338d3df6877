// What the blank asks for: a table of items and fields on each sheet that has one.
import ./areas { Area }
import ./fods { Cell, Sheet }
import ./grid { Grid, Spot }
import ./handouts { Handout }
import ./labels { Label }
import ./lines { Line }
import ./printing { Printed, PrintedInTable }
import ./subtotals

pub data Form {
  tables: List<Table>,
  printed: Printed,
  prompts: List<Text>,           // Its labels that end in a colon, and are outside its tables.
  handouts: List<Handout> = [],  // Its sheets that aren't empty, but have nothing to fill in.
}

// The prompt that a cell has. A school may type its response after it, in the same cell.
pub fn Form.prompt_in(self, cell: Cell) -> read Text? {
  @prompts.first_where(prompt => {
    cell.text == prompt or (cell.text.starts_with(prompt) and not @printed.has_text(cell.text))
  })
}

pub data Table {
  sheet: Text,
  corner: Label,  // The heading above the items.
  items: List<Label>,
  fields: List<Label>,
  unheaded: List<Size>,  // Fields of categories that have no heading, and so are named "column A".
  slots: List<List<Slot>>,  // By item, and then by field.
  printed: PrintedInTable,
} where slots.size == items.size and every row in slots { row.size == fields.size }

pub type Slot =
  | required
  | optional
  | printed(Text)  // The district filled it in, as with a unit or a category.
  | calculated

pub fn Slot.is_asked(self) -> Bool { self is :required | :optional }

pub spec fn Form.slot(self, table: Int, item: Int, field: Int) -> Slot? {
  @tables.get(table)?.slots.get(item)?.get(field)
}

pub spec fn Form.asks(self, table: Int, item: Int, field: Int) -> Bool {
  @slot(table, item, field) is some(:required | :optional)
}

pub fn Table.requires(self, field: Size) -> Bool { @slots.any(slots => slots[field] is :required) }

pub fn Table.has_label(self, label: Label) -> Bool {
  @items.any(item => labels.likeness(item, label).is_sure)
    or @fields.any(field => labels.likeness(field, label).is_sure)
}

fn Table.fields_where(self, keep: fn(Size) -> Bool) -> List<Label> {
  var kept = List<Label>()
  for index, field in @fields {
    if keep(index) { kept.push(field) }
  }

  kept
}

pub fn Table.required_fields(self) -> List<Label> { @fields_where(field => @requires(field)) }

pub fn Table.asked_fields(self) -> List<Label> {
  @fields_where(field => @slots.any(slots => slots[field].is_asked()))
}

pub fn Table.printed_under(self, field: Size) -> Set<Text> {
  Set.of(@slots.filter_map(slots => if slots[field] is :printed(text) { "{text}" } else { none }))
}

pub type Flaw =
  | no_table
  | two_tables(sheet: Text, first_row: Int, second_row: Int)
  | two_heading_rows(sheet: Text, upper_row: Int)
  | repeated_label(sheet: Text, label: Text)

pub fn Flaw.message(self) -> Text {
  match self {
    :no_table => "it has no table with headings, labelled rows and empty cells to fill in"
    :two_tables(sheet, first_row, second_row) => "sheet \"{sheet}\" has different headings in rows {first_row + 1} and {second_row + 1}, and can hold only one table"
    :two_heading_rows(sheet, upper_row) => "sheet \"{sheet}\" has headings in both rows {upper_row + 1} and {upper_row + 2}, and they have to be in one"
    :repeated_label(sheet, label) =>
      "sheet \"{sheet}\" has the label \"{label}\" twice, so those answers can't be told apart"
  }
}

// Beside one of these, or "post-it", a note is something to count.
const stationery: List<Text> = ["sticky", "postit", "adhesive", "card", "pad", "book", "paper"]

fn is_optional(heading: Label) -> Bool { heading.has_word("optional") or is_for_notes(heading) }

pub fn is_for_notes(heading: Label) -> Bool {
  is_stationery = stationery.any(word => heading.has_word(word))
    or (heading.has_word("post") and (heading.has_word("it") or heading.has_word("its")))
  heading.has_word("comment")
    or heading.has_word("remark")
    or (heading.has_word("note") and not is_stationery)
}

pub fn Form.of(sheets: [Sheet]) -> Form {
  var tables = List<Table>(), prompts = Set<Text>()
  for sheet in sheets {
    var outside = sheet.cells.map(cell => cell.text)
    if find_table(Grid.of(sheet)) is some(found) {
      tables.push(found.table)
      outside = found.outside
    }

    prompts.extend(
      outside.filter(text => is_prompt(text) and not subtotals.is_only_total(Label(text)))
    )
  }

  if tables.is_empty() { fail Flaw.no_table }
  for table in tables {
    if (repeated(table.items) else repeated(table.fields)) is some(label) {
      fail Flaw.repeated_label(table.sheet, label)
    }
  }

  var form = Form {
    printed: Printed.of(sheets, tables.map(table => table.sheet)),
    tables,
    prompts: prompts.keys(),
  }

  form.handouts = sheets
    .filter(
      sheet => not sheet.cells.is_empty() and form.tables.all(each => each.sheet != sheet.name)
    )
    .map(sheet => Handout.of(form, sheet))
  form
}

fn repeated(all: [Label]) -> Text? {
  for index, label in all {
    if all[..index].any(earlier => labels.likeness(earlier, label) is :same) { return label.text }
  }

  none
}

data Found { table: Table, outside: List<Text> }  // With the rest of what's on its sheet.

fn find_table(grid: Grid) -> Found? {
  columns = grid.transposed()
  clearest = try find_heading_row(grid, columns)
  heading_rows = rows_like(grid, clearest, try find_label_column(columns, clearest))
  heading_row = heading_rows[0]
  label_column = try find_label_column(columns, heading_row)
  body = lines.within(grid, Area.below(heading_row), label_column)
  items = item_lines(grid, body.filter(line => not heading_rows.has(line.row)), column => {
    column == label_column or grid.rows[heading_row].any(spot => spot.area.has_column(column))
  })

  var fields = List<Label>(), unheaded = List<Size>(), by_field = List<List<Slot>>()
  var field_columns = List<Int>()
  for column, spots in columns.rows {
    heading = grid.at(heading_row, column)?.cell.text else ""
    below =
      spots.filter(spot => spot.column() > heading_row and not heading_rows.has(spot.column()))
    if column < label_column and has_words_beside(below, items) {
      if heading.is_empty() { unheaded.push(fields.size) }
      fields.push(
        Label(if heading.is_empty() { "column {areas.column_letters(column)}" } else { heading })
      )
      by_field.push(items.map(item => category_of(item, below)))
      field_columns.push(column)
    } else if column != label_column and not heading.is_empty() {
      fields.push(Label(heading))
      by_field.push(slots_under(grid, column, Label(heading), items))
      field_columns.push(column)
    }
  }

  if not by_field.any(slots => slots.any(slot => slot.is_asked())) { return none }
  for upper in heading_rows.flat_map(row => [row - 1, row]) {
    if share_headings(grid, upper, label_column) { fail Flaw.two_heading_rows(grid.sheet, upper) }
  }

  slots = List.filled_by(items.size, item => by_field.map(each => each[item]))
  last_row = items[items.size - 1].row
  others = headings_among(grid, items, slots, field_columns, label_column)
    + headings_outside(grid, heading_row, last_row)
  for row in others + heading_rows[1..] {
    if not has_same_headings(grid, heading_row, row, label_column) {
      fail Flaw.two_tables(grid.sheet, min(heading_row, row), max(heading_row, row))
    }
  }

  texts = grid.rows.keys()
    .filter(row => heading_row < row <= last_row)
    .flat_map(row => grid.rows[row].map(spot => spot.cell.text))
  nameless = body.filter(line => line.heading is none).flat_map(line => {
    line.spots.filter_map(
      spot => field_columns.find(spot.column()).map(at => (Size(at), spot.cell))
    )
  })

  table = Table {
    sheet: grid.sheet,
    corner: Label(grid.at(heading_row, label_column)?.cell.text else ""),
    items: items.map(item => item.label),
    fields,
    unheaded,
    slots,
    printed: PrintedInTable.of(texts, nameless),
  }

  last_column = max(label_column, field_columns[field_columns.size - 1])
  Found { table, outside: texts_outside(grid, heading_rows, items, last_column) }
}

// Directly above an item, a row with no prompt after its first cell names a section of the table.
fn texts_outside(grid: Grid, heading_rows: [Int], items: [Line], last_column: Int) -> List<Text> {
  item_rows = Set.of(items.map(item => item.row))
  var texts = List<Text>()
  for row, spots in grid.rows {
    is_section = item_rows.has(spots[0].area.bottom + 1)
      and not spots[1..].any(spot => is_prompt(spot.cell.text))
    if is_section or heading_rows.has(row) { continue }
    for spot in spots {
      if not item_rows.has(row) or spot.column() > last_column { texts.push(spot.cell.text) }
    }
  }

  texts
}

fn is_item_heading(spot: Spot) -> Bool { Label(spot.cell.text).has_only_words(["item"]) }

// It's the row with the most headings. Of those, it's one that says "Item", since an item with
// words beside it can look just like headings, and then the one with the most room to write below.
fn find_heading_row(grid: Grid, columns: Grid) -> Int? {
  rows = grid.rows.keys()
  var best: Int? = none, best_score = (0, false, 0)
  for index in 1..rows.size {
    (spots, below) = (grid.rows[rows[index - 1]], grid.rows[rows[index]])
    if is_prompt(spots[0].cell.text) { continue }
    headings = spots.filter(spot => spot.is_filled() and spot.column() > below[0].column())
    if headings.is_empty() { continue }
    room = headings.sum(heading => room_below(columns, heading, rows[rows.size - 1]))
    score = (headings.size, spots.any(spot => is_item_heading(spot)), room)
    if score > best_score {
      best = rows[index - 1]
      best_score = score
    }
  }

  best
}

// A blank may have headings above each of its sections. Returns all such rows, given one of them.
fn rows_like(grid: Grid, known: Int, label_column: Int) -> List<Int> {
  grid.rows.keys().filter(row => {
    if (row - known).abs() <= 1 { return row == known }
    headings = grid.headings(row, label_column)
    has_corner = grid.at(row, label_column) is some(corner)
      and (is_item_heading(corner) or is_same_at(grid, known, corner))

    // In a column of the district's, a unit such as "box" may well match its heading.
    has_heading = headings.any(spot => {
      is_same_at(grid, known, spot)
        and [row - 1, row + 1].all(next => grid.at(next, spot.column()) is none)
    })

    ((has_corner and not headings.is_empty()) or has_heading)
      and not is_prompt(grid.rows[row][0].cell.text)
      and has_item_next(grid, row, known, label_column)
  })
}

// Unlike a note that mentions a heading, a row of headings is followed by an item.
fn has_item_next(grid: Grid, row: Int, known: Int, label_column: Int) -> Bool {
  for below, _ in grid.rows {
    if below <= row { continue }
    if below == known { return false }
    name = grid.at(below, label_column) else continue
    return not is_prompt(name.cell.text) and not stands_alone(grid, below)
  }

  false
}

// Whether a row has the same label as this cell, in the same column.
fn is_same_at(grid: Grid, row: Int, spot: Spot) -> Bool {
  other = grid.at(row, spot.column()) else return false
  labels.likeness(Label(other.cell.text), Label(spot.cell.text)) is :same
}

fn has_same_headings(grid: Grid, a: Int, b: Int, label_column: Int) -> Bool {
  grid.headings(a, label_column).all(spot => is_same_at(grid, b, spot))
    and grid.headings(b, label_column).all(spot => is_same_at(grid, a, spot))
}

// Whether one heading in a row stands over several in the next, while another has none under it.
// Then neither row has them all.
fn share_headings(grid: Grid, upper: Int, label_column: Int) -> Bool {
  top = grid.rows.get(upper) else return false
  bottom = grid.rows.get(upper + 1) else return false

  // If both have a name, one of them is a title or an item.
  if top[0].column() <= label_column and bottom[0].column() <= label_column { return false }
  if is_prompt(top[0].cell.text) or is_prompt(bottom[0].cell.text) { return false }
  (wholes, parts) = (grid.headings(upper, label_column), grid.headings(upper + 1, label_column))
  is_split = wholes.any(whole => {
    // Over a row that could stand by itself, only merging tells a heading from a title.
    next = wholes.first_where(other => other.column() > whole.column())?.column()
    end = if bottom[0].column() <= label_column {
      whole.area.right + 1
    } else {
      next else Int.max_value()
    }

    parts.count(part => whole.column() <= part.column() < end) >= 2
  })

  // Unlike a date that's off in a corner, a heading adjoins the rest of the table.
  both = top + bottom
  is_split and wholes.any(whole => {
    (left, right) = (whole.area.left - 1, whole.area.right + 1)
    not parts.any(part => whole.area.has_column(part.column()))
      and both.any(spot => spot.area.has_column(left) or spot.area.has_column(right))
  })
}

// The rows that start another table among the items. Each is set off, by bold type or an empty row,
// and has words over two empty cells of the item below it, or over the only one that's required.
fn headings_among(
  grid: Grid,
  items: [Line],
  slots: [List<Slot>],
  field_columns: [Int],
  label_column: Int,
) -> List<Int> {
  after_gaps = grid.rows_after_gaps()
  grid.rows.keys().filter(row => {
    next = items.partition_point(item => item.row <= row)
    if not (0 < next < items.size) or is_prompt(grid.rows[row][0].cell.text) { return false }
    is_bold = grid.at(row, label_column) is some(name) and name.cell.is_bold
    is_set_off = after_gaps.has(row) or (is_bold and items[next - 1].row != row)
    if not is_set_off or after_gaps.any(gap => row < gap <= items[next].row) { return false }

    words = words_over(grid, row, label_column, grid.rows[items[next].row])
    is_over_required = words.any(spot => {
      field_columns.find(spot.column()) is some(field) and slots[next][field] is :required
    })

    is_over_required and (words.size >= 2 or slots[next].count(slot => slot is :required) == 1)
  })
}

// The rows that start another table above the first headings, or below the last item. A title may
// well have a line of text under it, so these need two words over the empty cells of two names.
fn headings_outside(grid: Grid, first: Int, last: Int) -> List<Int> {
  grid.rows.keys().filter(row => {
    if first - 2 <= row <= last or is_prompt(grid.rows[row][0].cell.text) { return false }
    a = grid.rows.get(row + 1) else return false
    b = grid.rows.get(row + 2) else return false
    are_names = [a[0].cell.text, b[0].cell.text].all(text => {
      not is_prompt(text) and not text.ends_with(".")
    })

    are_names and words_over(grid, row, a[0].column(), a + b).size >= 2
  })
}

// What could be a row's headings for the empty cells `below`. Headings don't repeat, as "n/a" does.
fn words_over(grid: Grid, row: Int, label_column: Int, below: [Spot]) -> List<Spot> {
  words = grid.rows[row].filter(spot => {
    spot.column() > label_column
      and spot.is_words()
      and not is_prompt(spot.cell.text)
      and not below.any(other => other.area.has_column(spot.column()))
  })

  words.filter(spot => words.count(other => other.cell.text == spot.cell.text) == 1)
}

fn room_below(columns: Grid, heading: Spot, last_row: Int) -> Int {
  next = columns.rows[heading.column()].first_where(spot => {
    spot.column() > heading.row() and spot.cell.kind is :words and spot.cell.formula.is_empty()
  })

  (next?.column() else last_row + 1) - heading.row()
}

// It's the first column that's mostly different names, which passes over codes and categories.
// A short list can have nearly as many categories as items, so one that's headed "Item" goes first.
fn find_label_column(columns: Grid, heading_row: Int) -> Int? {
  name_counts = columns.rows.filter_map((column, spots) => {
    texts = spots.filter(spot => spot.column() > heading_row).map(spot => spot.cell.text)
    if texts.is_empty() { return none }
    (column, Set.of(texts).count(text => Label(text).is_name()))
  })

  most = try name_counts.map(((_, count)) => count).max()
  candidates =
    name_counts.filter(((_, count)) => 4 * count >= 3 * most).map(((column, _)) => column)
  headed = candidates.first_where(column => {
    columns.at(column, heading_row) is some(heading) and is_item_heading(heading)
  })

  headed else candidates.first()
}

// As in "School:" or "Signature:".
fn is_prompt(text: Str) -> Bool { text.ends_with(":") }

// Leaves out the blank's own totals, its section titles, and notes that stand apart from the table.
fn item_lines(grid: Grid, all: [Line], is_in_table: fn(Int) -> Bool) -> List<Line> {
  is_bold_rare = 2 * all.count(line => line.is_bold()) <= all.size
  is_merging_rare = 2 * all.count(line => is_merged_across(line)) <= all.size
  has_adjacent_rows = all.any(line => not stands_alone(grid, line.row))
  all.filter(line => {
    heading = line.heading else return false
    is_title = (is_bold_rare and line.is_bold()) or (is_merging_rare and is_merged_across(line))
    is_note = is_prompt(heading.cell.text) or (has_adjacent_rows and stands_alone(grid, line.row))
    is_total = subtotals.is_only_total(line.label)
      or grid.rows[line.row].any(
        spot => subtotals.sums_its_column(spot) and is_in_table(spot.column())
      )
    heading.row() == line.row and not is_title and not is_note and not is_total
  })
}

fn is_merged_across(line: Line) -> Bool { line.heading is some(heading) and heading.cell.width > 1 }

fn stands_alone(grid: Grid, row: Int) -> Bool {
  not grid.rows.has(row - 1) and not grid.rows.has(row + 1)
}

// `column` is from the transposed grid, here and in `category_of`.
fn has_words_beside(column: [Spot], items: [Line]) -> Bool {
  column.any(spot => spot.is_words() and items.any(item => spot.area.has_column(item.row)))
}

fn category_of(item: Line, column: [Spot]) -> Slot {
  nearest = column.last_where(spot => spot.column() <= item.row) else return :printed("")
  filled_slot(nearest)
}

fn slots_under(grid: Grid, column: Int, heading: Label, items: [Line]) -> List<Slot> {
  open: Slot = if is_optional(heading) { :optional } else { :required }
  filled_count = items.count(item => grid.at(item.row, column) is not none)
  covering = grid.reaching(column)
  items.map(item => {
    if covering.last_where(spot => spot.area.has_row(item.row)) is some(spot) {
      return filled_slot(spot)
    }

    // A gap in a column of the district's.
    if 2 * filled_count > items.size { :printed("") } else { open }
  })
}

fn filled_slot(spot: Spot) -> Slot {
  if spot.cell.formula.is_empty() { :printed(spot.cell.text) } else { :calculated }
}
