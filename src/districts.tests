// Draws a blank, and schools' copies of it. It knows what each cell that it writes really means, so
// it can say just what the program has to find. It uses none of the program's logic.
import sim
import ./fods { Cell, Kind, Sheet }

// One time in `odds`. A failing case shrinks toward false.
fn chance(odds: Int) -> Bool { Sim.below(odds) == odds - 1 }

fn shuffled<T: Copy>(take all: List<T>) -> List<T> {
  for index in 0..all.size { all.swap(index, index + Sim.below(all.size - index)) }
  all
}

pub data Table { name: Text, items: List<Text>, fields: List<Text> }

const stock: List<Table> = [
  Table {
    name: "Office",
    items: ["Pens", "Glue sticks", "Copy paper", "Scissors", "Folders", "Staples"],
    fields: ["On hand", "To order", "Damaged", "Borrowed"],
  },
  Table {
    name: "Art",
    items: ["Clay", "Paint", "Brushes", "Easels", "Chalk", "Yarn"],
    fields: ["Opened", "Sealed", "Damaged", "Donated"],
  },
]

fn is_count(field: Str) -> Bool { field is not "Unit" | "Notes" }

// Each table's first field is a count.
pub fn draw_tables() -> List<Table> {
  stock[..1 + Sim.below(2)].map(all => {
    var fields = copy all.fields[..1 + Sim.below(4)]
    for other in ["Unit", "Notes"] {
      if chance(2) { fields.insert(1 + Sim.below(fields.size), other) }
    }

    Table { name: all.name, items: all.items[..2 + Sim.below(5)], fields }
  })
}

pub fn draw_blank(tables: [Table]) -> List<Sheet> {
  tables.map(table => {
    var page = Page.draw(table.name, is_transposed: false)
    (top, left) = (page.next_row, page.left)
    page.put(top, left, :words, "Item")
    for index, item in table.items { page.put(top + 1 + index, left, :words, item) }
    for index, field in table.fields {
      page.put(top, left + 1 + index, :words, field)
      if field != "Unit" { continue }
      for row in 0..table.items.size { page.put(top + 1 + row, left + 1 + index, :words, "box") }
    }

    page.sheet
  })
}

// A sheet, whose rows here are the ones that items run down.
type Page { sheet: Sheet, is_transposed: Bool, left: Int, next_row: Int }

fn Page.draw(name: Str, is_transposed: Bool) -> Page {
  var page = Page {
    sheet: Sheet { name, cells: [] },
    is_transposed,
    left: sim.one_of([0, 1, 3, 24]),  // The last goes past column Z.
    next_row: Sim.below(4),
  }

  if page.next_row > 1 { page.put(0, page.left, :words, "Winter count", width: 3) }
  page
}

fn Page.put(
  edit self,
  row: Int,
  column: Int,
  kind: Kind,
  text: Str,
  height: Int = 1,
  width: Int = 1,
) {
  @sheet.cells.push(
    if @is_transposed {
      Cell { row: column, column: row, kind, text, height: width, width: height }
    } else {
      Cell { row, column, kind, text, height, width }
    }
  )
}

fn Page.last_cell(self) -> edit Cell { @sheet.cells[@sheet.cells.size - 1] }

fn letters(column: Int) -> Text {
  alphabet = "ABCDEFGHIJKLMNOPQRSTUVWXYZ".char_list()
  if column < 26 {
    "{alphabet[column]}"
  } else {
    "{alphabet[column / 26 - 1]}{alphabet[column % 26]}"
  }
}

fn Page.address(self, row: Int, column: Int) -> Text {
  if @is_transposed { "{letters(row)}{column + 1}" } else { "{letters(column)}{row + 1}" }
}

fn Page.place(self, row: Int, column: Int) -> Text { "{@address(row, column)} on {@sheet.name}" }

type Axis = rows | columns

// How a letter names a line whose label is at `edge`.
fn Page.cite(self, axis: Axis, line: Line, edge: Int) -> Text {
  place = if line.twin is :split {
    is_row = (axis is :rows) != @is_transposed
    "{if is_row { "row {line.start + 1}" } else { "column {letters(line.start)}" }} on {@sheet.name}"
  } else if axis is :rows {
    @place(line.start, edge)
  } else {
    @place(edge, line.start)
  }

  "\"{line.label}\" ({place})"
}

type Meaning = sure | reworded | rival | added | subtotal(Sign)

// What gives a subtotal away. It adds up the two lines before it.
type Sign = word | formula | bold | sum_alone

// A line may be followed by a copy of itself, or by another under the same merged label.
type Twin = single | copied | split

// A row or a column of a school's.
data Line {
  ours: Text = "",  // The district's item or field.
  label: Text,
  meaning: Meaning,
  twin: Twin = :single,

  // Each block has a row and a column that are left as they were, and are filled with numbers.
  is_anchor: Bool = false,
  is_second: Bool = false,
  size: Int = 1,  // It's 2 if all its cells are merged, to make it wider.
  start: Int = 0,
}

// How many rows or columns its label's cell takes up, which is 0 if it has no cell of its own.
fn Line.label_size(self) -> Int {
  if @label.is_empty() { return 0 }
  if @twin is not :split { @size } else if @is_second { 0 } else { 2 * @size }
}

fn Line.is_addend(self) -> Bool { is_count(@ours) and @meaning is not :subtotal(_) }

fn kept(ours: Str, is_anchor: Bool = false) -> Line {
  Line {
    ours,
    label: if chance(3) { "{ours.upper_ascii()}:" } else { ours },
    meaning: :sure,
    is_anchor,
  }
}

// What a school makes of the district's labels. It either deletes some or adds its own, since a new
// line that stands just where an old one stood is taken for a renaming, which rules.tests tries.
fn draw_lines(labels: [Text], anchor: Str) -> List<Line> {
  deletes = chance(2)
  lines = labels.flat_map(ours => {
    if deletes and chance(4) { return List<Line>() }
    if not is_count(ours) or not chance(2) { return [kept(ours)] }
    rival = Line { ours, label: ours, meaning: :rival }
    match Sim.below(6) {
      0 | 1 => [Line { ours, label: "{ours} (spare)", meaning: :reworded }]
      2 => [Line { ..rival, twin: :copied }]
      3 => [Line { ..rival, twin: :split }]
      4 => [rival, Line { ..rival, label: ours.lower_ascii() }]
      else => [Line { ..rival, label: "{ours} (main)" }, Line { ..rival, label: "{ours} (annex)" }]
    }
  })

  additions = if deletes { 0 } else { Sim.below(3) }
  lines + List.filled(additions, Line { label: "Lost {anchor}", meaning: :added })
}

// Its label is much like one of ours. It may even take the very name of an item that's `missing`.
fn draw_subtotal(labels: [Text], edit missing: List<Text>) -> Line {
  if chance(2) and missing.pop() is some(ours) {
    return Line { ours, label: ours, meaning: :subtotal(if chance(2) { :bold } else { :formula }) }
  }

  alike = sim.one_of(labels)
  match Sim.below(4) {
    0 => Line { label: "{alike} total", meaning: :subtotal(:word) }
    1 => Line { label: "All {alike}", meaning: :subtotal(:formula) }
    2 => Line { label: "All {alike}", meaning: :subtotal(:sum_alone) }
    else => Line { label: "", meaning: :subtotal(:sum_alone) }
  }
}

// Puts the lines in any order from `start` on, with gaps and subtotals between some.
fn arrange(
  take lines: List<Line>,
  start: Int,
  labels: [Text],
  edit missing: List<Text>,
) -> List<Line> {
  var next = start, arranged = List<Line>()
  for line in shuffled(lines) {
    if chance(6) { next += 1 + Sim.below(3) }
    size = if chance(5) { 2 } else { 1 }
    for index in 0..(if line.twin is :single { 1 } else { 2 }) {
      arranged.push(Line { ..line, is_second: index > 0, size, start: next })
      next += size
    }

    if arranged.last_items(2).count(each => each.is_addend()) == 2 and chance(2) {
      arranged.push(Line { ..draw_subtotal(labels, edit missing), start: next })
      next += 1
    }
  }

  arranged
}

type Written =
  | number(Int)
  | merged(Int)  // It covers the next row's cell too.
  | words(Text)
  | failed
  | nothing

fn Written.count(self) -> Int {
  if self is :number(count) | :merged(count) { count } else { 0 }
}

fn Written.text(self) -> Text {
  match self {
    :number(count) | :merged(count) => "{count}"
    :words(text) => text
    :failed => "#REF!"
    :nothing => ""
  }
}

// Every number but 0 is different, and less than any two together, so none is a sum by chance.
fn draw_cell(row: Line, column: Line, below: Line?, serial: Int) -> Written {
  if column.ours == "Unit" {
    return :words(if chance(5) { "each" } else { "box" })
  }

  if column.ours == "Notes" {
    return if chance(3) { :words("upstairs") } else { :nothing }
  }

  if row.is_anchor or column.is_anchor { return :number(10_000 + serial) }
  can_merge = below is some(next)
    and [row, column, next].all(line => line.is_addend() and line.twin is :single)
    and not next.is_anchor
  match Sim.below(8) {
    7 if can_merge => :merged(10_000 + serial)
    0 | 1 => :number(10_000 + serial)
    2 | 3 => :nothing
    4 => :words("a few")
    5 => :failed
    else => :number(0)
  }
}

// One row of headings, and what's under it.
data Block { top: Int, rows: List<Line>, columns: List<Line>, cells: List<List<Written>> = [] }

fn Block.draw(
  page: Page,
  table: Table,
  take rows: List<Line>,
  edit missing: List<Text>,
  serial: Int,
) -> Block {
  columns =
    [kept(table.fields[0], is_anchor: true)] + draw_lines(table.fields[1..], table.fields[0])
  var missing_fields = List<Text>()  // Only an item's name is taken for a subtotal.
  var block = Block {
    top: page.next_row,
    rows: arrange(rows, page.next_row + 1, table.items, edit missing),
    columns: arrange(columns, page.left + 1, table.fields, edit missing_fields),
  }

  for down, row in block.rows {
    var cells = List<Written>()
    for across, column in block.columns {
      cells.push(
        if row.meaning is :subtotal(_) {
          sum = block.cells[down - 2..].sum(above => above[across].count())
          if is_count(column.ours) { :number(sum) } else { :nothing }
        } else if column.meaning is :subtotal(_) {
          :number(cells[across - 2..].sum(written => written.count()))
        } else if down > 0 and block.cells[down - 1][across] is :merged(_) {
          :nothing
        } else if row.twin is :copied and row.is_second {
          block.cells[down - 1][across]
        } else if column.twin is :copied and column.is_second {
          cells[across - 1]
        } else {
          draw_cell(row, column, block.rows.get(down + 1), serial + 30 * down + across)
        }
      )
    }

    block.cells.push(cells)
  }

  block
}

fn Page.write(edit self, block: Block) {
  @put(block.top, @left, :words, "Item")
  for column in block.columns.filter(each => each.label_size() > 0) {
    @put(block.top, column.start, :words, column.label, width: column.label_size())
  }

  for down, row in block.rows {
    if row.label_size() > 0 {
      @put(row.start, @left, :words, row.label, height: row.label_size())
      @last_cell().is_bold = row.meaning is :subtotal(:bold)
    }

    for across, column in block.columns {
      written = block.cells[down][across]
      kind: Kind = match written {
        :number(_) | :merged(_) => :number
        :words(_) => :words
        :failed => :error
        :nothing => continue
      }

      last = block.rows[if written is :merged(_) { down + 1 } else { down }]
      height = last.start + last.size - row.start
      @put(row.start, column.start, kind, written.text(), height, column.size)

      // A school may have a formula for some of a subtotal's cells, and type the others.
      addends = if row.meaning is :subtotal(:formula) and (column.is_anchor or chance(2)) {
        block.rows[down - 2..down].map(each => @address(each.start, column.start))
      } else if column.meaning is :subtotal(:formula) and (row.is_anchor or chance(2)) {
        block.columns[across - 2..across].map(each => @address(row.start, each.start))
      } else {
        continue
      }

      @last_cell().formula = "of:=[.{addends[0]}]+[.{addends[1]}]"
    }

    @next_row = row.start + row.size + Sim.below(3)
  }
}

// How a letter quotes a line that was left out.
fn Block.quote(self, page: Page, axis: Axis, index: Int) -> Text {
  var values = List<Text>()
  for down, row in @rows {
    for across, column in @columns {
      written = @cells[down][across]
      if index == (if axis is :rows { down } else { across }) and written is not :nothing {
        values.push("{written.text()} in {page.address(row.start, column.start)}")
      }
    }
  }

  more = if values.size > 4 { ", and {values.size - 4} more" } else { "" }
  "{values.first_items(4).join(", ")}{more}"
}

pub type School {
  pub readonly name: Text,
  pub readonly sheets: List<Sheet> = [],
  shared_fields: List<Text>,  // Those in both tables, so that a question has to say which it means.
  findings: Map<(Text, Text), Text> = Map(),  // For an item and a field, the end of its row.
  cases: List<Text> = [],  // Each as its topic, and then its words in the letter.
}

pub fn School.draw(name: Str, tables: [Table]) -> School {
  fields = tables.flat_map(table => table.fields)
  shared_fields = fields.filter(field => fields.count(each => each == field) > 1)
  var school = School { name, shared_fields }
  for table in shuffled(copy tables) { school.add_table(table) }
  school
}

// The table is split into blocks, each with its own headings, on one sheet or on several.
fn School.add_table(edit self, table: Table) {
  items = shuffled(table.items)
  block_count = min(1 + Sim.below(3), items.size)
  lines = draw_lines(items[block_count..], items[0])
  var parts = items[..block_count].map(item => List.filled(1, kept(item, is_anchor: true)))
  for line in lines { parts[Sim.below(block_count)].push(line) }

  var missing = items[block_count..].filter(item => not lines.any(line => line.ours == item))
  var page = @draw_page(), rivals = Map<Text, List<Text>>()
  for index, rows in parts {
    if index > 0 and chance(2) {
      @sheets.push(page.sheet)
      page = @draw_page()
    }

    block = Block.draw(page, table, rows, edit missing, serial: 1000 * index)
    page.write(block)
    @expect_lines(page, block, :rows, edit rivals)
    @expect_fields(page, table, block, is_alone: block_count == 1)
    for down, row in block.rows {
      if row.ours != "" and row.meaning is not :rival { @expect_answers(page, block, down) }
    }
  }

  @sheets.push(page.sheet)
  @expect_ties(rivals)
  for item in missing { @cases.push("missing: \"{item}\"") }
  for item, _ in rivals {
    for field in table.fields { @findings[(item, field)] = tie }
  }
}

const tie = ",,more than one match,,,"

fn School.draw_page(self) -> Page { Page.draw("Sheet{@sheets.size + 1}", chance(2)) }

fn School.expect_lines(
  edit self,
  page: Page,
  block: Block,
  axis: Axis,
  edit rivals: Map<Text, List<Text>>,
) {
  (lines, edge) = if axis is :rows { (block.rows, page.left) } else { (block.columns, block.top) }
  for index, line in lines {
    name = page.cite(axis, line, edge)
    match line.meaning {
      :sure => {}
      :reworded => @cases.push("doubtful: your {name} and our \"{line.ours}\"")
      :rival => rivals.get_or_insert(line.ours, []).push(name)
      :added => @cases.push("addition: {name}: {block.quote(page, axis, index)}")
      :subtotal(:sum_alone) => {
        start = if line.label.is_empty() { "no label" } else { name }
        @cases.push("sum: {start}: {block.quote(page, axis, index)}")
      }
      :subtotal(_) => if line.ours.is_empty() { @cases.push("passed over: {name}") }
    }
  }
}

fn School.expect_ties(edit self, rivals: Map<Text, List<Text>>) {
  for ours, names in rivals { @cases.push("tied: \"{ours}\": {names.join(" or ")}") }
}

fn School.expect_fields(edit self, page: Page, table: Table, block: Block, is_alone: Bool) {
  var rivals = Map<Text, List<Text>>()
  @expect_lines(page, block, :columns, edit rivals)
  @expect_ties(rivals)

  first = page.cite(:columns, Line { ..block.columns[0], twin: :single }, block.top)
  for field in table.fields {
    if is_count(field) and not block.columns.any(column => column.ours == field) {
      whose = if @shared_fields.has(field) { " from our sheet \"{table.name}\"" } else { "" }
      @cases.push("missing: \"{field}\"{whose}{if is_alone { "" } else { ", beside {first}" }}")
    }
  }
}

fn School.expect_answers(edit self, page: Page, block: Block, down: Int) {
  (row, cells) = (block.rows[down], block.cells[down])
  is_changed = cells.has(:words("each"))
  for across, column in block.columns {
    (name, place) = ("{row.ours}, {column.ours}", page.place(row.start, column.start))
    if column.meaning is :rival { @findings[(row.ours, column.ours)] = tie }
    if column.meaning is not :sure | :reworded { continue }

    written = cells[across]
    is_sure = row.meaning is :sure and column.meaning is :sure and not is_changed
    finding = match written {
      :words("each") => {
        @cases.push("changed: {name}: \"each\" ({place}), where we had \"box\"")
        continue
      }
      :words("a few") => {
        @cases.push("unclear: {name}: \"a few\" ({place})")
        ",a few,not a plain count"
      }
      :merged(_) => {
        @cases.push("mixed: {name} ({place})")
        ",,merged with another cell"
      }
      :number(_) if row.meaning is :subtotal(_) => {
        @cases.push("mixed: {name} ({place})")
        ",,subtotal"
      }
      :failed => {
        @cases.push("formula: {name} ({place})")
        ",,formula error"
      }
      :nothing => {
        if is_count(column.ours) { @cases.push("blank: {name} ({place})") }
        ",,blank"
      }
      else => if is_sure {
        "{written.text()},,collected"
      } else {
        ",{written.text()},uncertain match"
      }
    }

    source = "{@name}.fods,{page.sheet.name},{page.address(row.start, column.start)}"
    @findings[(row.ours, column.ours)] = "{finding},{source}"
  }
}

// The school's rows of the combined table.
pub fn School.rows(self, tables: [Table]) -> List<Text> {
  var rows = List<Text>()
  for table in tables {
    for item in table.items {
      for field in table.fields.filter(field => field != "Unit") {
        finding = @findings.get((item, field)) else ",,not found,,,"
        rows.push("{@name},{table.name},{item},{field},{finding}")
      }
    }
  }

  rows
}

// The cases in its letter, which only names a sheet if there are several.
pub fn School.letter(self) -> List<Text> {
  Set.of(@cases.map(case => if @sheets.size > 1 { case } else { case.replace(" on Sheet1", "") }))
    .keys()
    .sorted()
}
