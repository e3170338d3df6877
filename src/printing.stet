// What the district printed on the blank, so that it isn't taken for something that a school wrote.
// Words are ours wherever they've moved to. A number is too easily the school's own, so it also has
// to be in its column, wherever there's a table to go by.
import ./fods { Cell, Position, Sheet }
import ./formulas

pub type Printed {
  texts: Set<Text>,
  typed: Set<(Position, Text)>,     // Each cell that isn't a formula, with its column.
  formulas: Set<(Position, Text)>,  // Each formula on a table's sheet, as entered, with its column.
}

pub fn Printed.of(sheets: [Sheet], table_sheets: [Text]) -> Printed {
  // The claims about ties rely on this.
  claim every text: Text {
    result.has_text(text) == sheets.any(sheet => sheet.cells.any(cell => cell.text == text))
  }

  cells = sheets.flat_map(sheet => sheet.cells)
  typed = cells.filter(cell => cell.formula.is_empty())
  calculated = sheets
    .filter(sheet => table_sheets.has(sheet.name))
    .flat_map(sheet => sheet.cells.filter(cell => not cell.formula.is_empty()))
  Printed {
    texts: Set.of(cells.map(cell => cell.text)),
    typed: Set.of(typed.map(cell => (cell.column, cell.text))),
    formulas: Set.of(calculated.map(cell => (cell.column, formulas.as_entered(cell)))),
  }
}

// Whether any cell of the blank shows this, even as a number or a formula's result. It's for
// labels, and for sheets where no table was found.
pub fn Printed.has_text(self, text: Str) -> Bool { @texts.has(text) }

// Whether a school's cell shows our words, or a number that we typed in that column.
pub fn Printed.has_value_of(self, cell: Cell) -> Bool {
  if cell.kind is :words { @has_text(cell.text) } else { @typed.has((cell.column, cell.text)) }
}

// Whether it has a formula of ours from that column, whatever the result is now.
pub fn Printed.has_formula_of(self, cell: Cell) -> Bool {
  @formulas.has((cell.column, formulas.as_entered(cell)))
}

// What's printed among the rows of one table. A row of a school's that has only this is no new
// heading and no count. The rest of the blank has no say in that, or a price list or an example
// there could hide a real one.
pub type PrintedInTable { texts: Set<Text>, nameless: Set<(Size, Text)> }

// `texts` are those between its first headings and its last item. `nameless` has the cells in its
// rows that have no name, each with its field.
pub fn PrintedInTable.of(texts: [Text], nameless: [(Size, Cell)]) -> PrintedInTable {
  PrintedInTable {
    texts: Set.of(texts),
    nameless: Set.of(nameless.map(((field, cell)) => (field, formulas.as_entered(cell)))),
  }
}

pub fn PrintedInTable.has_text(self, text: Str) -> Bool { @texts.has(text) }

// This goes by the field and not the column, since the school's columns have been matched by then.
pub fn PrintedInTable.has_nameless(self, field: Size, cell: Cell) -> Bool {
  @nameless.has((field, formulas.as_entered(cell)))
}
