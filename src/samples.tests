// Lets a test write a sheet as lines of text, with "|" between the cells.
import ./areas
import ./fods { Cell, Kind, Sheet }

// A cell that reads as a number is one. Otherwise:
//   12 =SUM([.B2:.B3])  is a formula and its result,
//   *Paper              is in bold,
//   <  and  ^           are merged into the cell to the left and the cell above, and
//   '12, @3/4 and #REF! are a number typed as text, a date and an error.
pub fn sheet(name: Str, picture: Str) -> Sheet {
  table = picture.lines().map(line => line.split('|').map(part => "{part.trim()}"))
  var cells = List<Cell>()
  for row, texts in table {
    for column, text in texts {
      if text is "" | "<" | "^" { continue }
      var cell = parse_cell(row, column, text)
      while texts.get(column + cell.width) is some(next) and next == "<" { cell.width += 1 }
      while table.get(row + cell.height)?.get(column) is some(below) and below == "^" {
        cell.height += 1
      }

      cells.push(cell)
    }
  }

  Sheet { name, cells }
}

// A file that has just this sheet.
pub fn one_sheet(name: Str, picture: Str) -> List<Sheet> { [sheet(name, picture)] }

// Each line is a sheet, as in "Count: Item | On hand / Pens | 4".
pub fn book(written: Str) -> List<Sheet> {
  written.lines().map(line => {
    (name, rows) = line.cut(':')
    sheet(name, (rows else "").replace(" /", "\n"))
  })
}

// A blank and a faultless copy of it, as `book` takes them.
pub const supplies_blank = "Supplies: Item | On hand / Pencils / Pens / Glue / Tape"
pub const four_counts = "Supplies: Item | On hand / Pencils | 7 / Pens | 10 / Glue | 13 / Tape | 16"

// Takes a comma-separated list for each column, and joins them side by side.
pub fn side_by_side(lists: [Text]) -> Text {
  cells = lists.map(list => list.split(',').map(text => "{text}"))
  List
    .filled_by(cells[0].size, row => cells.map(texts => texts.get(row) else "").join("|"))
    .join("\n")
}

pub const item_column = "Item,Pencils,Pens,Glue sticks,Copy paper"
pub const on_hand_column = "On hand,10,20,35,47"
pub const to_order_column = "To order,1,2,4,9"

// Writes rows of equal length as `sheet` reads them, or turned on their side.
pub fn picture(rows: [List<Text>], is_transposed: Bool = false) -> Text {
  if not is_transposed { return rows.map(row => row.join("|")).join("\n") }
  picture(List.filled_by(rows[0].size, column => rows.map(row => match row[column] {
    "<" => "^"
    "^" => "<"
    else => row[column]
  })))
}

// The sheet on its side, with its formulas' references turned too.
pub fn turned(upright: Sheet) -> Sheet {
  cells = upright.cells.map(cell => Cell {
    ..cell,
    row: cell.column,
    column: cell.row,
    height: cell.width,
    width: cell.height,
    formula: turned_formula(cell.formula),
  })

  Sheet { name: upright.name, cells }
}

fn turned_formula(formula: Str) -> Text {
  (before, some(rest)) = formula.cut('[') else return formula
  (reference, after) = rest.cut(']')
  corners = reference.split(':').map(corner => {
    place = areas.parse_address(corner.trim_prefix(".")) else panic("it's on this sheet")
    across = if corner.starts_with(".$") { "$" } else { "" }
    down = if corner.trim_prefix(".$").contains("$") { "$" } else { "" }
    ".{down}{areas.column_letters(place.row)}{across}{place.column + 1}"
  })

  "{before.replace("ROW", "COLUMN")}[{corners.join(":")}]{turned_formula(after else "")}"
}

fn parse_cell(row: Int, column: Int, written: Str) -> Cell {
  (shown, formula) = written.cut('=')
  kind: Kind = match shown.get(0) else ' ' {
    '@' => :formatted
    '#' => :error
    else => if shown.trim().to_float() is none { :words } else { :number }
  }

  Cell {
    row,
    column,
    kind,
    text: shown.trim().trim_prefix("*").trim_prefix("'").trim_prefix("@"),
    formula: if formula is some(expression) { "of:={expression}" } else { "" },
    is_bold: written.starts_with("*"),
  }
}

// Writes sheets as a flat OpenDocument file, the way that a spreadsheet program would. Equal rows
// and equal cells are written once and repeated, and a cell under a merged one keeps an old number.
pub fn document(sheets: [Sheet]) -> Text {
  namespaces = ["office", "table", "text", "style"].map(name => "xmlns:{name}='{urn}{name}:1.0'")
  bold = "<style:text-properties xmlns:fo='{urn}xsl-fo-compatible:1.0' fo:font-weight='bold'/>"
  styles = "<office:styles><style:style style:name='bold'>{bold}</style:style></office:styles>"
  tables = sheets.map(each => table_xml(each)).join("")
  body = "<office:body><office:spreadsheet>{tables}</office:spreadsheet></office:body>"
  "<office:document {namespaces.join(" ")}>{styles}{body}</office:document>"
}

const urn = "urn:oasis:names:tc:opendocument:xmlns:"

data Element { name: Text, attributes: Text = "", inside: Text = "" }

fn table_xml(written: Sheet) -> Text {
  height = written.cells.map(cell => cell.row + cell.height).max() else 0
  width = written.cells.map(cell => cell.column + cell.width).max() else 0
  rows = List.filled_by(height + 2, row => {
    cells = List.filled_by(width + 2, column => cell_element(written, row, column))
    Element { name: "table-row", inside: runs(cells, "columns") }
  })

  top = "<table:table-header-rows>{runs(rows[..1], "rows")}</table:table-header-rows>"
  rest = "<table:table-row-group>{runs(rows[1..], "rows")}</table:table-row-group>"
  "<table:table table:name='{written.name}'>{top}{rest}</table:table>"
}

fn runs(elements: [Element], direction: Str) -> Text {
  var xml = "", start = 0
  for index, element in elements {
    if elements.get(index + 1) is some(next) and next == element { continue }
    repeats = if index > start {
      " table:number-{direction}-repeated='{index + 1 - start}'"
    } else {
      ""
    }

    tag = "table:{element.name}"
    xml += "<{tag}{element.attributes}{repeats}>{element.inside}</{tag}>"
    start = index + 1
  }

  xml
}

fn cell_element(written: Sheet, row: Int, column: Int) -> Element {
  cell = written.cells.last_where(each => {
    each.row <= row < each.row + each.height and each.column <= column < each.column + each.width
  }) else return Element { name: "table-cell" }

  if cell.row != row or cell.column != column {
    return Element { name: "covered-table-cell", attributes: float("99"), inside: paragraph("99") }
  }

  var attributes = match cell.kind {
    :number => float(cell.text)
    :error => float("0")
    :formatted => " office:value-type='date' office:date-value='2027-03-04'"
    :words => " office:value-type='string'"
  }

  if not cell.formula.is_empty() { attributes += " table:formula='{cell.formula}'" }
  if cell.height > 1 { attributes += " table:number-rows-spanned='{cell.height}'" }
  if cell.width > 1 { attributes += " table:number-columns-spanned='{cell.width}'" }
  if cell.is_bold { attributes += " table:style-name='bold'" }
  Element { name: "table-cell", attributes, inside: paragraph(cell.text) }
}

fn float(stored: Str) -> Text { " office:value-type='float' office:value='{stored}'" }
fn paragraph(shown: Str) -> Text { "<text:p>{shown}</text:p>" }
