// Lets a test write a sheet as lines of text, with "|" between the cells.
import ./counts { Counts }
import ./fods { Cell, Kind, Sheet }
import ./form { Form }
import ./questions { Questions }
import ./returns { Return }
import ./review { Review }

// A cell that reads as a number is one. Otherwise:
//   12 =SUM([.B2:.B3])  is a formula and its result,
//   *Paper              is in bold,
//   <  and  ^           are merged into the cell to the left and the cell above, and
//   '12, @3/4 and #REF! are a number typed as text, a date and an error.
pub fn sheet(name: Str, picture: Str) -> Sheet {
  table = picture.lines().map(line => line.split('|').map(part => "{part.trim()}"))
  var cells = List<Cell>()
  for row, texts in table {
    for column, text in texts {
      if text is "" | "<" | "^" { continue }
      var cell = parse_cell(row, column, text)
      while texts.get(column + cell.width) is some(next) and next == "<" { cell.width += 1 }
      while table.get(row + cell.height)?.get(column) is some(below) and below == "^" {
        cell.height += 1
      }

      cells.push(cell)
    }
  }

  Sheet { name, cells }
}

// Writes rows of equal length as `sheet` reads them, or turned on their side.
pub fn picture(rows: [List<Text>], is_transposed: Bool = false) -> Text {
  if not is_transposed { return rows.map(row => row.join("|")).join("\n") }
  picture(List.filled_by(rows[0].size, column => rows.map(row => match row[column] {
    "<" => "^"
    "^" => "<"
    else => row[column]
  })))
}

fn parse_cell(row: Int, column: Int, written: Str) -> Cell {
  (shown, formula) = written.cut('=')
  kind: Kind = match shown.get(0) else ' ' {
    '@' => :formatted
    '#' => :error
    else => if shown.trim().to_float() is none { :words } else { :number }
  }

  Cell {
    row,
    column,
    kind,
    text: shown.trim().trim_prefix("*").trim_prefix("'").trim_prefix("@"),
    formula: if formula is some(expression) { "of:={expression}" } else { "" },
    is_bold: written.starts_with("*"),
  }
}

// Writes sheets as a flat OpenDocument file. Only texts, numbers, formulas and merges are kept.
pub fn document(sheets: [Sheet]) -> Text {
  namespaces = ["office", "table", "text"].map(
    name => "xmlns:{name}='urn:oasis:names:tc:opendocument:xmlns:{name}:1.0'"
  )
  tables = sheets.map(each => table_xml(each)).join("")
  body = "<office:body><office:spreadsheet>{tables}</office:spreadsheet></office:body>"
  "<office:document {namespaces.join(" ")}>{body}</office:document>"
}

fn table_xml(written: Sheet) -> Text {
  var xml = "<table:table table:name='{written.name}'><table:table-row>", row = 0, column = 0
  for cell in written.cells {
    if cell.row > row { column = 0 }
    xml += "</table:table-row><table:table-row>".repeat(cell.row - row)
    xml += "<table:table-cell/>".repeat(cell.column - column)
    xml += "<table:table-cell table:formula='{cell.formula}'"
    xml += " table:number-rows-spanned='{cell.height}' table:number-columns-spanned='{cell.width}'"
    if cell.kind is :number {
      xml += " office:value-type='float' office:value='{cell.text}'"
    }

    xml += "><text:p>{cell.text}</text:p></table:table-cell>"
    row = cell.row
    column = cell.column + 1
  }

  xml + "</table:table-row></table:table>"
}

// What a school is asked when it's run alone.
pub fn questions_for(form: Form, returned: Return) -> Questions {
  var counts = Counts.new()
  counts.add(form, returned.entries)
  Review.of(form, returned).finish(form, counts).questions
}
