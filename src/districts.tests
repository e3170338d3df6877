// Draws a blank, and schools' copies of it. It knows what each cell that it writes really means, so
// it can say just what the program has to find. It uses none of the program's logic.
import sim
import ./fods { Cell, Kind, Sheet }

// One time in `odds`. A failing case shrinks toward false.
fn chance(odds: Int) -> Bool { Sim.below(odds) == odds - 1 }

fn shuffled<T: Copy>(take all: List<T>) -> List<T> {
  for index in 0..all.size { all.swap(index, index + Sim.below(all.size - index)) }
  all
}

pub data Table { name: Text, items: List<Text>, fields: List<Text> }

const stock: List<Table> = [
  Table {
    name: "Office",
    items: ["Pens", "Glue sticks", "Copy paper", "Scissors", "Folders", "Staples"],
    fields: ["On hand", "To order", "Damaged", "Borrowed"],
  },
  Table {
    name: "Art",
    items: ["Clay", "Paint", "Brushes", "Easels", "Chalk", "Yarn"],
    fields: ["Opened", "Sealed", "Damaged", "Donated"],
  },
]

fn is_count(field: Str) -> Bool { field is not "Unit" | "Notes" }

// Each table's first field is a count.
pub fn draw_tables() -> List<Table> {
  stock[..1 + Sim.below(2)].map(all => {
    var fields = copy all.fields[..1 + Sim.below(4)]
    for other in ["Unit", "Notes"] {
      if chance(2) { fields.insert(1 + Sim.below(fields.size), other) }
    }

    Table { name: all.name, items: all.items[..2 + Sim.below(5)], fields }
  })
}

pub fn draw_blank(tables: [Table]) -> List<Sheet> {
  tables.map(table => {
    var page = Page.draw(table.name, is_transposed: false)
    (top, left) = (page.next_row, page.left)
    page.put(top, left, :words, "Item")
    for index, item in table.items { page.put(top + 1 + index, left, :words, item) }
    for index, field in table.fields {
      page.put(top, left + 1 + index, :words, field)
      if field != "Unit" { continue }
      for row in 0..table.items.size { page.put(top + 1 + row, left + 1 + index, :words, "box") }
    }

    page.sheet
  })
}

// A sheet, whose rows here are the ones that items run down.
type Page { sheet: Sheet, is_transposed: Bool, left: Int, next_row: Int }

fn Page.draw(name: Str, is_transposed: Bool) -> Page {
  var page = Page {
    sheet: Sheet { name, cells: [] },
    is_transposed,
    left: sim.one_of([0, 1, 3, 24]),  // The last goes past column Z.
    next_row: Sim.below(4),
  }

  if page.next_row > 1 { page.put(0, page.left, :words, "Winter count", width: 3) }
  page
}

fn Page.put(
  edit self,
  row: Int,
  column: Int,
  kind: Kind,
  text: Str,
  height: Int = 1,
  width: Int = 1,
) {
  @sheet.cells.push(
    if @is_transposed {
      Cell { row: column, column: row, kind, text, height: width, width: height }
    } else {
      Cell { row, column, kind, text, height, width }
    }
  )
}

fn letters(column: Int) -> Text {
  alphabet = "ABCDEFGHIJKLMNOPQRSTUVWXYZ".char_list()
  if column < 26 {
    "{alphabet[column]}"
  } else {
    "{alphabet[column / 26 - 1]}{alphabet[column % 26]}"
  }
}

fn Page.address(self, row: Int, column: Int) -> Text {
  if @is_transposed { "{letters(row)}{column + 1}" } else { "{letters(column)}{row + 1}" }
}

// A row or a column of a school's.
data Line {
  ours: Text,  // The district's item or field.
  label: Text,

  // Each block has a row and a column that are left as they were, and are filled with numbers.
  is_anchor: Bool,
  size: Int,  // It's 2 if all its cells are merged, to make it wider.
  start: Int = 0,
}

fn draw_line(ours: Str, is_anchor: Bool) -> Line {
  label = if chance(3) { "{ours.upper_ascii()}:" } else { ours }
  Line { ours, label, is_anchor, size: if chance(5) { 2 } else { 1 } }
}

// Puts the lines in any order from `start` on, with gaps between some.
fn arrange(take lines: List<Line>, start: Int) -> List<Line> {
  var next = start, arranged = List<Line>()
  for line in shuffled(lines) {
    if chance(6) { next += 1 + Sim.below(3) }
    arranged.push(Line { ..line, start: next })
    next += line.size
  }

  arranged
}

type Written = number(Int) | words(Text) | nothing

// Every number but 0 is different, and less than any two together, so none is a sum by chance.
fn draw_cell(row: Line, column: Line, serial: Int) -> Written {
  if column.ours == "Unit" { return :words("box") }
  if column.ours == "Notes" {
    return if chance(3) { :words("upstairs") } else { :nothing }
  }

  if row.is_anchor or column.is_anchor { return :number(10_000 + serial) }
  match Sim.below(4) {
    0 => :number(10_000 + serial)
    1 => :nothing
    else => :number(0)
  }
}

pub type School {
  pub readonly name: Text,
  pub readonly sheets: List<Sheet> = [],
  findings: Map<(Text, Text), Text> = Map(),  // For an item and a field, the end of its row.
  cases: List<Text> = [],  // Each as its topic, and then its words in the letter.
  serial: Int = 0,
}

pub fn School.draw(name: Str, tables: [Table]) -> School {
  var school = School { name }
  for table in shuffled(copy tables) { school.add_table(table) }
  school
}

// The table is split into blocks, each with its own headings, on one sheet or on several.
fn School.add_table(edit self, table: Table) {
  items = shuffled(table.items)
  var blocks = List.filled_by(min(1 + Sim.below(3), items.size), index => {
    List.filled(1, draw_line(items[index], is_anchor: true))
  })

  for item in items[blocks.size..] {
    blocks[Sim.below(blocks.size)].push(draw_line(item, is_anchor: false))
  }

  var page = @draw_page()
  for index, rows in blocks {
    if index > 0 and chance(2) {
      @sheets.push(page.sheet)
      page = @draw_page()
    }

    columns = table.fields.map(field => draw_line(field, is_anchor: field == table.fields[0]))
    @add_block(edit page, arrange(rows, page.next_row + 1), arrange(columns, page.left + 1))
  }

  @sheets.push(page.sheet)
}

fn School.draw_page(self) -> Page { Page.draw("Sheet{@sheets.size + 1}", chance(2)) }

fn School.add_block(edit self, edit page: Page, rows: [Line], columns: [Line]) {
  (top, left) = (page.next_row, page.left)
  page.put(top, left, :words, "Item")
  for column in columns {
    page.put(top, column.start, :words, column.label, width: column.size)
  }

  for row in rows {
    page.put(row.start, left, :words, row.label, height: row.size)
    for column in columns {
      @serial += 1
      written = draw_cell(row, column, @serial)
      match written {
        :number(count) =>
          page.put(row.start, column.start, :number, "{count}", row.size, column.size)
        :words(text) => page.put(row.start, column.start, :words, text, row.size, column.size)
        :nothing => {}
      }

      @expect_answer(page, row, column, written)
    }

    page.next_row = row.start + row.size + Sim.below(3)
  }
}

fn School.expect_answer(edit self, page: Page, row: Line, column: Line, written: Written) {
  finding = match written {
    :number(count) => "{count},,collected"
    :words(text) => "{text},,collected"
    :nothing => ",,blank"
  }

  address = page.address(row.start, column.start)
  @findings[(row.ours, column.ours)] = "{finding},{@name}.fods,{page.sheet.name},{address}"
  if written is :nothing and is_count(column.ours) {
    @cases.push("blank: {row.ours}, {column.ours} ({address} on {page.sheet.name})")
  }
}

// The school's rows of the combined table.
pub fn School.rows(self, tables: [Table]) -> List<Text> {
  var rows = List<Text>()
  for table in tables {
    for item in table.items {
      for field in table.fields.filter(field => field != "Unit") {
        rows.push("{@name},{table.name},{item},{field},{@findings[(item, field)]}")
      }
    }
  }

  rows
}

// The cases in its letter, which only names a sheet if there are several.
pub fn School.letter(self) -> List<Text> {
  Set.of(@cases.map(case => if @sheets.size > 1 { case } else { case.replace(" on Sheet1", "") }))
    .keys()
    .sorted()
}
