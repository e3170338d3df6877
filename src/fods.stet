// Reads a flat OpenDocument spreadsheet. fods.py answers the port, with xml.etree.ElementTree.

pub type Position = Int where 0 <= it < 1 << 31
pub type Span = Int where 1 <= it < 1 << 31

// Where a cell is on its sheet in the file. In a grid, which may be transposed, it has a Point.
pub data Place { row: Position, column: Position }

pub type Kind =
  | number
  | words
  | formatted  // A date, a time, a percentage or a truth value.
  | error      // A formula that failed.

// A cell that holds something. Rows and columns count from 0.
pub data Cell {
  row: Position,
  column: Position,
  kind: Kind,
  text: Text,  // A number as it's stored, and anything else as it's shown.
  formula: Text = "",
  height: Span = 1,  // A merged cell covers several rows or columns.
  width: Span = 1,
  is_bold: Bool = false,
}

// Whether it's stored as a number, or was typed as plain digits.
pub fn Cell.is_number(self) -> Bool {
  @kind is :number or (@kind is :words and @text.bytes.all(byte => byte.is_digit()))
}

pub fn Cell.is_merged(self) -> Bool { @height > 1 or @width > 1 }

pub fn Cell.place(self) -> Place { Place { row: @row, column: @column } }

pub fn Cell.covers(self, place: Place) -> Bool {
  @row <= place.row < @row + @height and @column <= place.column < @column + @width
}

pub data Sheet { name: Text, cells: List<Cell> }
pub data Unreadable { reason: Text }

pub port Fods {
  parse(document: [u8]) readonly -> List<Sheet> fails Unreadable
}
