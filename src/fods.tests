import ./samples

const namespaces = `
  xmlns:office="urn:oasis:names:tc:opendocument:xmlns:office:1.0"
  xmlns:table="urn:oasis:names:tc:opendocument:xmlns:table:1.0"
  xmlns:text="urn:oasis:names:tc:opendocument:xmlns:text:1.0"
  xmlns:style="urn:oasis:names:tc:opendocument:xmlns:style:1.0"
  xmlns:fo="urn:oasis:names:tc:opendocument:xmlns:xsl-fo-compatible:1.0"
  `

const styles = `
  <office:automatic-styles><style:style style:name="strong">
  <style:text-properties fo:font-weight="bold"/></style:style></office:automatic-styles>
  `

fn document(rows: Str, named_styles: Str = "") -> Text {
  sheet = "<table:table table:name='Count'>{rows}</table:table>"
  body = "<office:body><office:spreadsheet>{sheet}</office:spreadsheet></office:body>"
  "<office:document {namespaces}><office:styles>{named_styles}</office:styles>{styles}{body}</office:document>"
}

fn cells_of(rows: Str) -> List<Cell> { Fods.parse(document(rows))[0].cells }

fn row(cells: Str, attributes: Str = "") -> Text {
  "<table:table-row {attributes}>{cells}</table:table-row>"
}

fn cell(shown: Str, attributes: Str = "") -> Text {
  "<table:table-cell {attributes}><text:p>{shown}</text:p></table:table-cell>"
}

fn float(stored: Str) -> Text { "office:value-type='float' office:value='{stored}'" }

fn content(shown: Str, attributes: Str = "") -> List<(Kind, Text)> {
  cells_of(row(cell(shown, attributes))).map(each => (each.kind, each.text))
}

fn places(rows: Str) -> Text {
  cells_of(rows).map(each => "{each.text}@{each.row},{each.column}").join(" ")
}

test "a number is read as it's stored, and anything else as it's shown" {
  expect content("1,235", float("1234.5")) == [(:number, "1234.5")]
  expect content("0", float("0")) == [(:number, "0")]
  expect content("", float("7")) == [(:number, "7")]
  expect content("Glue<text:s/><text:span>sticks</text:span> ") == [(:words, "Glue sticks")]
  expect content("03/04", "office:value-type='date' office:date-value='2027-03-04'")
    == [(:formatted, "03/04")]
}

test "what looks blank, or has failed, isn't read as zero" {
  expect content(" \u{a0}").is_empty()
  expect content("", float("0")).is_empty()
  expect content("", "office:value-type='float'").is_empty()
  expect content("", "office:value-type='percentage' office:value='0'").is_empty()
  expect content("#REF!", float("0")) == [(:error, "#REF!")]
}

test "repeated, grouped and merged cells keep their places" {
  gap = "<table:table-cell table:number-columns-repeated='3'/>"
  covered = "<table:covered-table-cell><text:p>hidden</text:p></table:covered-table-cell>"
  merged = row(cell("a", "table:number-columns-spanned='2'") + covered + cell("b"))
  twice =
    row(gap + cell("c", "table:number-columns-repeated='2'"), "table:number-rows-repeated='2'")
  rest = row(gap, "table:number-rows-repeated='1048570'")
  rows = "{merged}<table:table-row-group>{twice}</table:table-row-group>{rest}{row(cell("d"))}"
  expect places(rows) == "a@0,0 b@0,2 c@1,3 c@1,4 c@2,3 c@2,4 d@1048573,0"
  expect cells_of(rows)[0].width == 2
}

table Scrap | text: Str {
  nothing   | ""
  zero      | "0"
  words     | "Pens"
  bold      | "*Pens"
  formula   | "2 =[.A1]"
  date      | "@3/4"
  failed    | "#REF!"
  left      | "<"
  up        | "^"
}

type Repeats = Int where 1 <= it <= 3
type Row = List<(Scrap, Repeats)> where it.size <= 4
type Rows = List<(Row, Repeats)> where it.size <= 5

test "any runs of rows and cells, merged or not, are read back in their places" (drawn: [Rows; 2]) {
  sheets = List.filled_by(2, index => {
    lines = drawn[index].map(((scraps, times)) => {
      line = scraps.map(((scrap, count)) => "{scrap.text}|".repeat(count)).join("")
      "{line}\n".repeat(times)
    })

    samples.sheet("Sheet {index}", lines.join(""))
  })

  // The reader doesn't list a repeated row's cells in order, and nothing relies on that.
  found = Fods.parse(samples.document(sheets))
    .map(sheet => Sheet { ..sheet, cells: sheet.cells.sorted_by(each => (each.row, each.column)) })

  expect found == sheets
}

test "a comment isn't part of its cell" {
  comment = "<office:annotation><text:p>12</text:p></office:annotation>"
  expect cells_of(row("<table:table-cell>{comment}</table:table-cell>")).is_empty()
  expect content("a{comment}b") == [(:words, "ab")]
}

test "formulas and bold type are kept" {
  cells =
    cells_of(row(cell("", "table:formula='of:=[.B1]'") + cell("x", "table:style-name='strong'")))
  expect cells.map(each => (each.formula, each.is_bold)) == [("of:=[.B1]", false), ("", true)]
}

fn style(name: Str, parent: Str, weight: Str) -> Text {
  inside = if weight == "" { "" } else { "<style:text-properties fo:font-weight='{weight}'/>" }
  "<style:style style:name='{name}' style:parent-style-name='{parent}'>{inside}</style:style>"
}

fn is_bold(name: Str, named_styles: Str) -> Bool {
  Fods.parse(
    document(row(cell("Paper", "table:style-name='{name}'")), named_styles)
  )[0].cells[0].is_bold
}

test "a cell is bold if its style is based on a bold one" {
  expect is_bold("ce1", style("Result", "Default", "bold") + style("ce1", "Result", ""))
}

table Weight | text: Str | is_bold: Bool {
  inherited  | ""        | false
  normal     | "normal"  | false
  bold       | "bold"    | true
  light      | "400"     | false
  heavy      | "700"     | true
}

test "the nearest style that gives a weight decides, even if the styles form a ring" {
  chain = [each(Weight.all), each(Weight.all), each(Weight.all)]
  parents = ["s1", "s2", each("Default", "s0")]
  written = List.filled_by(3, at => style("s{at}", parents[at], chain[at].text)).join("")
  nearest = chain[..].first_where(weight => weight is not :inherited)
  expect is_bold("s0", written) == (nearest?.is_bold else false)
}

test "a file that isn't a flat spreadsheet is unreadable" {
  expect Fods.parse(
    each("", "PK..", "<a/>", "<?xml version='1.0' encoding='x'?><a/>")
  ) fails Unreadable { .. }
}

test "a file with two sheets of one name is unreadable, since neither could be cited" {
  expect cells_of("</table:table><table:table table:name='Count'>") fails Unreadable { .. }
  expect cells_of("</table:table><table:table table:name='Art'>") succeeds
}

test "a file that would take all the memory or stack is unreadable" {
  wide = cell("0", "table:number-columns-repeated='16384'")
  expect cells_of(row(wide, "table:number-rows-repeated='1048576'")) fails Unreadable { .. }
  expect content("<text:span>".repeat(5000) + "</text:span>".repeat(5000)) fails Unreadable { .. }
  expect content("x", "table:number-columns-repeated='0'") fails Unreadable { .. }
}

test "a damaged file is read or refused, and never crashes the reader" (position: u16, byte: u8) {
  var bytes = document(row(cell("Glue") + cell("3", float("3")))).into_bytes()
  index = Int(position) % bytes.size
  bytes[index] = byte
  _ = Fods.parse(bytes) catch _ { [] }
}
