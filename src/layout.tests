import server/scenarios
import ./commands { summary_of, with_books }
import ./locating
import ./samples { sheet }

const blank = "Item | On hand | To order\nPens\nGlue\nTape\nPaint"

// Says where the table is on each sheet, counting from 0.
fn outline(blanks: [Sheet], sheets: [Sheet]) -> List<Text> {
  locating.locate(Form.of(blanks), sheets).map(found => {
    layout = found.layout else return "nothing"
    way = if layout.grid.is_transposed { "transposed" } else { "upright" }
    "table {layout.table}, {way}, labels {layout.label_column}, headings {layout.heading_rows}"
  })
}

fn find_in(picture: Str) -> Text {
  outline([sheet("Count", blank)], [sheet("Mine", picture)])[0]
}

test "a table that has moved is found, under any title" {
  expect find_in("""
    Pens and things on hand

      | Room | Item | To order | On hand
      | 12   | Glue | 1        | 2
    """)
    == "table 0, upright, labels 2, headings [2]"
}

test "a transposed table is found" {
  expect find_in("Lincoln\n | Pens | Glue\nOn hand | 1 | 2\nTo order | 3 | 4")
    == "table 0, transposed, labels 1, headings [0]"
}

test "a table is found by its items if every heading has changed" {
  expect find_in("Lincoln | 2027\nThing | Now | Later\nClay | 1 | 2\nPens | 1 | 2\nGlue | 3 | 4")
    == "table 0, upright, labels 0, headings [1]"
}

test "headings may start again further down" {
  expect find_in("""
    Item | On hand  | To order
    Pens | 1        | on hand
    Art  | To order | On hand
    Glue | 1        | 2
    Item | Old      | New
    Tape | 1        | 2
    """)
    == "table 0, upright, labels 0, headings [0, 2, 4]"
}

test "other sheets, and lists that stand side by side, aren't taken for the table" {
  expect find_in(each("", "Staff | Room\nAnn | 12", "Pens | 1\nGlue | 2")) == "nothing"
  expect find_in("Item | On hand | Item | Left\nPens | 1 | Glue | 2\n | | Tape | 3") == "nothing"
}

test "a list of the same items with other headings is no rival" {
  prices = sheet("Prices", "Item | Price\nPens | 2\nGlue | 3")
  expect outline([sheet("Count", blank)], [prices, sheet("Count", blank)])
    == ["nothing", "table 0, upright, labels 0, headings [0]"]
}

test "tables are told apart by their items, or else by their sheets' names" {
  art = "Item | On hand\nPaint\nClay\nBrushes"
  blanks = [sheet("Fall", blank), sheet("Spring", blank), sheet("Art", art)]
  found =
    outline(blanks, [sheet("Sheet1", art), sheet("Spring 2027", blank), sheet("Sheet3", blank)])
  expect found.map(text => text.first_bytes(7)) == ["table 2", "table 1", "nothing"]
}

test "a sheet isn't taken for another table because of what the school added to it" {
  blanks = [sheet("Classroom", blank), sheet("Office", "Item | On hand | To order\nPens\nStaples")]
  office = sheet("Office", "Item | On hand\nPens | 1\nStaples | 2\nGlue | 4\nTape | 8\nPaint | 16")
  expect outline(blanks, [office]) == ["table 1, upright, labels 0, headings [0]"]
}

test "one shared word in a sheet's name doesn't choose between two tables" {
  blanks = [sheet("Elementary", blank), sheet("Middle school", blank)]
  expect outline(blanks, [sheet("High school", blank)]) == ["nothing"]
}

const stock: List<Text> = ["Pens", "Glue", "Tape", "Paint", "Clay", "Yarn"]

fn listing(name: Str, has: [Bool; 6]) -> Sheet {
  rows = List.filled_by(6, at => if has[at] { "\n{stock[at]}" } else { "" })
  sheet(name, "Item | On hand{rows.join("")}")
}

test "a sheet with one table's name and any of its items is never taken for another" (
  office: [Bool; 6],
  art: [Bool; 6],
  written: [Bool; 6],
) {
  if not office[..].has(true) or not art[..].has(true) { return }
  blanks = [listing("Main office", office), listing("Art", art)]
  found = outline(blanks, [listing("Main office", written)])[0]
  if any at in 0..6 { office[at] and written[at] } { expect not found.starts_with("table 1") }
  if every at in 0..6 { written[at] or not office[at] } { expect found.starts_with("table 0") }

  // A name that merely shares a word does no more than one that says nothing.
  expect outline(blanks, [listing("Front office", written)])
    == outline(blanks, [listing("Sheet1", written)])
}

test "tables with the same items get the counts of the sheets that are named for them"
    with scenarios {
  top = "Item | On hand"
  items = "{top} / Pencils / Glue"
  returned: List<(Text, Text)> = [
    ("Elm", "Spring 2027: {top} / Pencils | 1 / Glue | 2\nFall: {top} / Pencils | 30 / Glue | 40"),
    ("Oak", "Fall: {top} / Pencils | 500 / Glue | 600\nSheet3: {top} / Pencils | 7 / Glue | 8"),
  ]

  with_books("Fall: {items}\nSpring: {items}", returned, files => {
    expect summary_of("{files} --totals") == [
      `The blank's sheet "Fall" asks about 2 items: On hand`,
      `The blank's sheet "Spring" asks about 2 items: On hand`,
      "Elm: 4 of 4 collected, 0 questions",
      "Oak: 2 of 4 collected, 2 questions",
      "Fall, Pencils, On hand: 530 from 2 schools",
      "Fall, Glue, On hand: 640 from 2 schools",
      "Spring, Pencils, On hand: 1 from 1 school",
      "Spring, Glue, On hand: 2 from 1 school",
    ]
  })
}
