// Rectangles of cells, and the names such as B7 that people know cells by.
import ./fods { Place, Position }

// All four edges are included. Rows and columns count from 0.
pub data Area { top: Int, left: Int, bottom: Int, right: Int }

pub const whole_sheet = Area { top: 0, left: 0, bottom: Int.max_value(), right: Int.max_value() }

// Everything below a row.
pub fn Area.below(row: Int) -> Area { Area { ..whole_sheet, top: row + 1 } }

pub fn Area.transposed(self) -> Area {
  Area { top: @left, left: @top, bottom: @right, right: @bottom }
}

pub fn Area.has_row(self, row: Int) -> Bool { @top <= row <= @bottom }
pub fn Area.has_column(self, column: Int) -> Bool { @left <= column <= @right }

pub fn address(row: Position, column: Position) -> Text { "{column_letters(column)}{row + 1}" }

pub fn column_letters(column: Position) -> Text {
  var letters = "", rest: Int = column
  while rest >= 0 {
    letters.insert(0, "{Char(u8('A') + u8(rest % 26))}")
    rest = rest / 26 - 1
  }

  letters
}

// Reads an address such as B7 or $B$7.
pub fn parse_address(text: Str) -> Place? {
  var column: Position = 0, digits = ""
  for byte in text.bytes {
    match byte {
      '$' => {}
      'A'..='Z' if digits.is_empty() => column = try Position.of(column * 26 + Int(byte - 'A') + 1)
      '0'..='9' => digits.push(byte)
      else => return none
    }
  }

  row = try digits.to_int()
  if row < 1 { return none }
  Place { row: try Position.of(row - 1), column: try Position.of(column - 1) }
}

test address {
  0, 0   => "A1"
  6, 25  => "Z7"
  9, 26  => "AA10"
  0, 701 => "ZZ1"
  0, 702 => "AAA1"
}

expect parse_address("$B$7") == Place { row: 6, column: 1 }
expect parse_address(each("", "B", "7", "B0", "7B", "#REF!", "ZZZZZZZZZZZZZZZZ1")) is none

test "an address reads back as the same cell" (row: u16, column: u16) {
  expect parse_address(address(row, column)) == Place { row, column }
}
