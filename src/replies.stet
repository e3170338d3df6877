// replies.csv, the form where the office types what each school replies to its letter.
import csv
import unicode
import ./areas
import ./fods { Place }
import ./form { Form }
import ./labels { Label }

const headings: List<Text> = ["school", "table", "item", "field", "sheet", "cell", "found", "reply"]

// What one reply is about. The first three are the district's, and the rest are the school's.
pub data Row {
  table: Text,
  item: Text = "",
  field: Text = "",
  sheet: Text = "",
  cell: Text = "",
  found: Text = "",
}

pub fn Row.names_both(self) -> Bool { @item != "" and @field != "" }

// What the office typed, and where. The headings are in row 1.
pub data Typed { text: Text, file: Text, row_number: Size }

pub fn Typed.cell(self) -> Text { "H{@row_number}" }

// A `yes` or a `no` about one cell. Here and below, the district's things are known by their
// positions in the blank's lists.
pub data Ruling { is_yes: Bool, table: Size, item: Size?, field: Size?, sheet: Text, place: Place }

// It's about a unit or a category that the school changed, and not about a label.
pub fn Ruling.is_change(self) -> Bool { @item is not none and @field is not none }

pub type Meaning = answer(item: Size, field: Size) | ruling(Ruling)

pub data Reply { school: Text, row: Row, typed: Typed, table: Size, meaning: Meaning }

pub fn Reply.ruling(self) -> read Ruling? {
  if @meaning is :ruling(ruling) { ruling } else { none }
}

pub data Refusal { message: Text }

pub fn Reply.refusal(self, why: Str) -> Refusal { refusal(@typed, why) }

pub fn Reply.contradiction(self, earlier: Reply) -> Refusal {
  @refusal("it contradicts row {earlier.typed.row_number}")
}

fn refusal(typed: Typed, why: Str) -> Refusal {
  Refusal { message: "row {typed.row_number}: {why}" }
}

// `open` has the rows that each of the schools has yet to reply to.
pub fn write(used: [Reply], schools: [Text], open: [List<Row>]) -> Text {
  var writer = csv.Writer.for_people(',')
  writer.write_row(headings)
  for reply in used {
    writer.write_row(cells(reply.school, reply.row, reply.typed.text))
  }

  for index, rows in open {
    for row in rows { writer.write_row(cells(schools[index], row, "")) }
  }

  "\u{feff}{writer.take_text()}"
}

fn cells(school: Str, row: Row, reply: Str) -> List<Text> {
  [school, row.table, row.item, row.field, row.sheet, row.cell, row.found, reply]
}

// Returns the rows that have a reply, in order.
pub fn parse(form: Form, schools: [Text], file: Str, document: [u8]) -> List<Reply> {
  text = document.utf8()
    else fail Refusal { message: "it isn't text in UTF-8. Save it as CSV UTF-8" }
  rows = numbered_rows(text) catch e { fail Refusal { message: "it isn't a CSV file ({e})" } }
  if not (rows.first() is some((1, first)) and first == headings) {
    fail Refusal { message: "its first row has to be the headings {headings.join(",")}" }
  }

  var found = List<Reply>()
  for (row_number, texts) in rows[1..] {
    [school, table, item, field, sheet, cell, was, reply, ..] = texts else continue
    typed = Typed { text: unicode.trim(reply), file, row_number }
    if typed.text.is_empty() { continue }

    // Without its quotes, "1,200" would be read as 1.
    if texts.size > headings.size { fail refusal(typed, "it has a cell after the reply") }
    if not schools.has(school) {
      fail refusal(typed, "there's no school \"{school}\" in this run")
    }

    found.push(understand(form, school, Row { table, item, field, sheet, cell, found: was }, typed))
  }

  check_agreement(found)
  found
}

// A spreadsheet program may add empty cells to the end of a row, or leave them off.
fn numbered_rows(text: Str) -> List<(Size, List<Text>)> {
  var reader = csv.reader(text, ','), rows = List<(Size, List<Text>)>()
  while reader.next() {
    end = reader.row.find_last_where(cell => not cell.is_blank()) else continue
    rows.push((reader.row_number, reader.row[..=end].map(cell => csv.unescape_formula(cell))))
  }

  rows
}

fn understand(form: Form, school: Str, row: Row, typed: Typed) -> Reply {
  index = form.tables.find_where(table => table.sheet == row.table)
    else fail refusal(typed, "the blank has no table \"{row.table}\"")
  table = form.tables[index]
  item = position(table.items, "item", row.item, typed)
  field = position(table.fields, "field", row.field, typed)
  is_yes = typed.text.equals_no_case_ascii("yes")
  if item is some(i) and field is some(f) {
    match table.slots[i][f] {
      :required | :optional => return Reply {
        school,
        row,
        typed,
        table: index,
        meaning: :answer(i, f),
      }
      :printed(_) => if not is_yes { fail refusal(typed, "a change takes only yes") }
      :calculated => fail refusal(typed, "the blank calculates that, and doesn't ask for it")
    }
  }

  if not is_yes and not typed.text.equals_no_case_ascii("no") {
    fail refusal(typed, "a label takes only yes or no. An answer has to name an item and a field")
  }

  if is_yes and item is none and field is none {
    fail refusal(typed, "a yes has to name the item or the field that's meant")
  }

  if row.sheet.is_empty() { fail refusal(typed, "a yes or a no has to name a sheet") }
  place = areas.parse_address(row.cell)
    else fail refusal(typed, "a yes or a no has to name a cell, such as B7")
  ruling = Ruling { is_yes, table: index, item, field, sheet: row.sheet, place }

  Reply { school, row, typed, table: index, meaning: :ruling(ruling) }
}

// It's none if the row names none.
fn position(all: [Label], noun: Str, name: Str, typed: Typed) -> Size? {
  if name.is_empty() { return none }
  found = all.find_where(label => label.text == name)
  if found is none { fail refusal(typed, "that table has no {noun} \"{name}\"") }
  found
}

// Replies that found different texts can't both be used, so they're never at odds.
fn check_agreement(all: [Reply]) {
  var earlier = Map<(Text, Row), List<Size>>()
  for index, reply in all {
    edit alike = earlier.get_or_insert((reply.school, subject(reply)), [])
    if alike.first_where(other => are_at_odds(all[other], reply)) is some(other) {
      fail reply.contradiction(all[other])
    }

    alike.push(index)
  }
}

// An answer is about its item and field, wherever its cell is. A ruling is about its cell.
fn subject(reply: Reply) -> Row {
  ruling = reply.ruling() else return Row { ..reply.row, sheet: "", cell: "" }
  Row {
    ..reply.row,
    table: "",
    item: "",
    field: "",
    cell: areas.address(ruling.place.row, ruling.place.column),
  }
}

// They have the same subject.
fn are_at_odds(a: Reply, b: Reply) -> Bool {
  (some(one), some(other)) = (a.ruling(), b.ruling()) else return a.typed.text != b.typed.text

  // A unit may be merged beside several items, which only the school's file can show.
  if one.is_change() and other.is_change() {
    return (one.table, one.field) != (other.table, other.field)
  }

  names_same = (one.table, one.item, one.field) == (other.table, other.item, other.field)
  if names_same { one.is_yes != other.is_yes } else { one.is_yes and other.is_yes }
}

// Whether it will do for a count.
pub fn Typed.is_number(self) -> Bool {
  (whole, fraction) = @text.cut('.')
  digits = "{whole}{fraction else ""}"
  not digits.is_empty() and digits.bytes.all(byte => byte.is_digit())
}
