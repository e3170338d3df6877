import server/scenarios
import ./areas
import ./commands { summary_of, with_books }
import ./samples { sheet }

const two_by_two = "Item | On hand | To order\nPens\nGlue"
const papers = "Item | On hand\nCopy paper\nCardstock\nPaper"

// Gives each answer as its value, its cell and, unless it was collected, its status.
fn answers_in(sheets: [Sheet], blank: Str) -> Text {
  Return.of(Form.of([sheet("Count", blank)]), "lincoln.fods", sheets).entries
    .map(entry => {
      var parts = List<Text>()
      if entry.answer.value is some(value) { parts.push(value) }
      if entry.answer.source is some(source) {
        parts.push(areas.address(source.row, source.column))
      }

      if entry.answer.status is not :collected { parts.push(entry.answer.status.name) }
      parts.join(" ")
    })
    .join(", ")
}

fn answers(picture: Str, blank: Str = two_by_two) -> Text {
  answers_in([sheet("Count", picture)], blank)
}

test "a zero is collected, and a blank isn't" {
  expect answers("Item | On hand | To order\nPens | 0 |\nGlue | | 4")
    == "0 B2, C2 blank, B3 blank, 4 C3"
}

test "a transposed table cites the cells of the file" {
  expect answers("Item | Glue | Clay | Pens\nTo order | 1 | 2 | 7\nOn hand | 4 | 5")
    == "D3 blank, 7 D2, 4 B3, 1 B2"
}

test "two equally plausible columns give no value, even if one is empty" {
  for headings in ["On hand | On hand", "On hand | <", "On hand (fall) | On hand (spring)"] {
    expect answers("Item | {headings} | To order\nPens | 1 | 2 | 7\nGlue | 4 | 5 | 6")
      == "tied, 7 D2, tied, 6 D3"
  }

  expect answers("Item | On hand | On hand\nPens | 1\nGlue | 4") == "tied, missing, tied, missing"
}

test "a column that's split in two under one heading gives no value" {
  expect answers("Item | On hand | | To order\n | New | Used\nPens | 1 | 2 | 7\nGlue | 4 | 5 | 6")
    == "tied, 7 D3, tied, 6 D4"
}

test "a sum of the other columns is only collected if the blank asked for a total" {
  for (heading, last) in [("Paper", "5 D2 calculated"), ("Total", "5 D2")] {
    headings = "Room | Card | Tissue | {heading}"
    expect answers("{headings}\nOffice | 2 | 3 | 5 =SUM([.B2:.C2])", "{headings}\nOffice")
      == "2 B2, 3 C2, {last}"
  }
}

test "a table may be split, with other columns in each part" {
  top = "Item | On hand | To order\nPens | 1 | 2"
  bottom = "Item | To order | On hand\nGlue | 3 | 4"
  expect answers("{top}\n{bottom}") == "1 B2, 2 C2, 4 C4, 3 B4"
  expect answers_in([sheet("A", top), sheet("B", bottom)], two_by_two) == "1 B2, 2 C2, 4 C2, 3 B2"
  expect answers_in([sheet("A", top), sheet("B", top)], two_by_two)
    == "tied, tied, missing, missing"
}

test "a subtotal isn't collected, even under the very name of an item" {
  for last in ["Paper | 5 =SUM([.B2:.B3])", "*Paper | 5"] {
    expect answers("Item | On hand\nCopy paper | 2\nCardstock | 3\n{last}", papers)
      == "2 B2, 3 B3, B4 subtotal"
  }

  expect answers("Item | Copy paper | Cardstock | Paper\nOn hand | 2 | 3 | 5 =[.B2]+[.C2]", papers)
    == "2 B2, 3 C2, D2 subtotal"
}

test "a formula that adds up other items withholds the typed numbers in its row too" {
  blank = "Item | On hand | To order\nCopy paper\nCardstock\nPaper"
  above = "Item | On hand | To order\nCopy paper | 2 | 10\nCardstock | 3 | 20"
  expect answers("{above}\nPaper | 5 =SUM([.B2:.B3]) | 30", blank)
    == "2 B2, 10 C2, 3 B3, 20 C3, B4 subtotal, C4 subtotal"

  // Copying one other cell doesn't make the row a subtotal.
  expect answers("{above}\nPaper | 3 =[.B3] | 7", blank)
    == "2 B2, 10 C2, 3 B3, 20 C3, B4 subtotal, 7 C4"
}

test "a plain row that adds up its neighbors is a subtotal only if it names them all" {
  expect answers(
    "Item | On hand\nCopy paper | 2\nArt paper | 3\nPaper | 5",
    "Item | On hand\nPaper\nCopy paper\nArt paper",
  ) == "B4 subtotal, 2 B2, 3 B3"
  expect answers("Item | On hand\nCopy paper | 2\nCardstock | 3\nPaper | 5", papers)
    == "2 B2, 3 B3, 5 B4"
}

test "an item that adds up the school's own breakdown is kept for confirming" {
  breakdown = "Item | On hand\nRoom 1 | 2\nRoom 2 | 3\nPaper | 5 =SUM([.B2:.B3])"
  expect answers("{breakdown}\nCopy paper | 9\nCardstock | 8", papers)
    == "9 B5, 8 B6, 5 B4 calculated"

  // Here the rooms stand just where two items are missing, so they may be those items.
  expect answers(breakdown, papers) == "2 B2 doubtful_match, 3 B3 doubtful_match, B4 subtotal"
}

test "a formula may use the item's other numbers, but not its blanks" {
  expect answers("Item | On hand | To order\nPens | 4 | 6 =10-[.B2]\nGlue | | 10 =10-[.B3]")
    == "4 B2, 6 C2, B3 blank, C3 from_blank"
}

test "a formula that goes through another formula, or through words, isn't collected" {
  headings = "Item | On hand | To order | Room"
  expect answers("{headings}\nPens | 0 =[.D2] | 0 =[.B2]\nGlue | 1 | 7 =[.D3] | '7")
    == "B2 from_blank, C2 from_blank, 1 B3, 7 C3 calculated"
}

test "one number that's merged over two answers is neither" {
  expect answers("Item | On hand | To order\nPens | 9 | <\nGlue | 1 | 2")
    == "B2 merged, C2 blank, 1 B3, 2 C3"
  expect answers("Item | On hand | To order\nPens | 9 | 1\nGlue | ^ | 2")
    == "B2 merged, 1 C2, B3 blank, 2 C3"
}

test "merging that only widens a column changes nothing" {
  expect answers("Item | On hand | < | To order\nPens | 1 | < | 2\nGlue | 3 | < | 4")
    == "1 B2, 2 D2, 3 B3, 4 D3"
}

test "a count in another unit is uncertain" {
  blank = "Item | Unit | On hand\nPens | box\nGlue | each"
  expect answers("Item | Unit | On hand\nPens | each | 240\nGlue | EACH | 3", blank)
    == "240 C2 doubtful_match, 3 C3"
}

test "a changed unit is noticed under a reworded or repeated heading, but not an unrelated one" {
  blank = "Item | Unit | On hand\nPens | box\nGlue | each"
  expect answers("Item | Unit used | On hand\nPens | each | 240\nGlue | each | 3", blank)
    == "240 C2 doubtful_match, 3 C3"
  expect answers("Item | Unit | Unit | On hand\nPens | box | each | 240\nGlue | each | | 3", blank)
    == "240 D2 doubtful_match, 3 D3"
  expect answers("Item | Shelf | On hand\nPens | top | 240\nGlue | low | 3", blank)
    == "240 C2, 3 C3"
}

test "a category or a unit that's changed in a merged cell is changed for each item beside it" {
  blank = "Kind | Item | On hand\nOffice | Pens\n^ | Glue\nArt | Clay"
  expect answers("Kind | Item | On hand\nCraft | Pens | 1\n^ | Glue | 2\nArt | Clay | 4", blank)
    == "1 C2 doubtful_match, 2 C3 doubtful_match, 4 C4"
  expect answers(
    "Item | Unit | On hand\nPens | box | 1\nGlue | ^ | 2",
    "Item | Unit | On hand\nPens | box\nGlue | each",
  ) == "1 C2, 2 C3 doubtful_match"
}

test "two columns of categories may share one heading, or have none" {
  for headings in ["Kind | <", " | "] {
    blank = "{headings} | Item | On hand\nOffice | Desk | Pens\n| | Tape\n| Wall | Pins"
    filled =
      "{headings} | Item | On hand\nOffice | Desk | Pens | 1\n| Wall | Tape | 2\n| Wall | Pins | 4"
    expect answers(filled, blank) == "1 D2, 2 D3 doubtful_match, 4 D4"
  }
}

test "a count beside a second list isn't given to the first list's item" {
  unread = "missing, missing, missing, missing"
  expect answers("Item | On hand | | Item | To order\nPens | 4 | | Glue | 6\nGlue | 9") == unread
  expect answers("Item | On hand | Item | To order\nPens | 4 | Easels | 6\nGlue | 9") == unread
  expect answers("Item | Pens | Glue\nOn hand | 4 | 9\n\nItem | Glue | Pens\nTo order | 6 | 1")
    == unread
}

test "counts go by the headings that are nearest above them" {
  top = "Item | On hand | To order\nPens | 1 | 2"
  expect answers("{top}\nArt room | Need | Have\nGlue | 30 | 4")
    == "1 B2, 2 C2, 4 C4 doubtful_match, 30 B4 doubtful_match"

  swapped = "1 B2, 2 C2, 4 C4, 30 B4"
  expect answers("{top}\nArt room | To order | On hand | 2026\nGlue | 30 | 4 | 9") == swapped
  expect answers("{top}\nPens | To order | On hand\nGlue | 30 | 4") == swapped
  expect answers(
    "{top}\nArt room | To order | On hand\nGlue | 30 | 4",
    "Item | Code | Unit | Size | On hand | To order\nPens | A1 | box | M\nGlue | A2 | each | L",
  ) == swapped
}

test "an added item whose answer reads like a heading doesn't start a new table" {
  expect answers("Item | On hand | To order\nPens | 1 | 2\nClay | to order\nGlue | 30 | 4")
    == "1 B2, 2 C2, 30 B4, 4 C4"
}

test "a column that's split in two gives no value, even with a title beside its halves" {
  expect answers(
    "Item | On hand | | To order\nOffice | New | Used\nPens | 1 | 2 | 7\nGlue | 4 | 5 | 6"
  ) == "tied, 7 D3, tied, 6 D4"
}

test "a typed subtotal isn't hidden by the price beside it" {
  expect answers(
    "Item | Price | On hand\nCopy paper | 4 | 20\nArt paper | 6 | 30\n*Paper | 3 | 50",
    "Item | Price | On hand\nCopy paper | 4\nArt paper | 6\nPaper | 3",
  ) == "20 C2, 30 C3, C4 subtotal"
}

test "numbers that weren't asked for make no difference to what's a subtotal" (
  counts: [u8; 3],
  others: [u8; 3],
  is_sum: Bool,
  is_bold: Bool,
  is_ours: Bool,
  is_transposed: Bool,
) {
  names: List<Text> = ["Copy paper", if is_bold { "Cardstock" } else { "Art paper" }, "Paper"]
  var blank = "Item | On hand | Price", plain: List<List<Text>> = [["Item", "On hand"]]
  var priced: List<List<Text>> = [["Item", "On hand", if is_ours { "Price" } else { "Shelf" }]]
  for at, name in names {
    blank += "\n{name} | | {others[at]}"
    count = if at == 2 and is_sum { Int(counts[0]) + Int(counts[1]) } else { Int(counts[at]) }
    plain.push([if at == 2 and is_bold { "*{name}" } else { name }, "{count}"])
    priced.push(plain[at + 1] + ["{others[at]}"])
  }

  expect answers(samples.picture(priced, is_transposed), blank)
    == answers(samples.picture(plain, is_transposed), blank)
}

test "a range that takes in a blank doesn't make it zero" {
  expect answers(
    "Item | Room 1 | Room 2 | On hand\nPens | 0 | | 0 =SUM([.B2:.C2])",
    "Item | On hand\nPens",
  ) == "D2 from_blank"
}

test "a formula that works out its own reference may be drawing on a blank" {
  for formula in [`INDIRECT("Rooms.B2")`, "OFFSET([.C2];5;0)"] {
    expect answers("Item | On hand | To order\nPens | 0 ={formula} | 1", "Item | On hand\nPens")
      == "B2 from_blank"
  }
}

test "however a sum of rooms is written, it's collected just when none of them is blank" {
  rooms: List<Text> = [each("", "0", "2"), each("", "0", "3"), each("", "4")]
  total = rooms.sum(room => room.to_int() else 0)

  // Column C is only a gap, and Room 2's cells are two columns wide.
  formula = each("[.B2]+[.D2]+[.F2]", "SUM([.B2:.F2])", "SUM([.B2:.D2];[.F2])", "SUM([.F2:.B2])")
  wide = if rooms[1] == "" { "" } else { "<" }
  found = answers(
    "Item | Room 1 | | Room 2 | < | Room 3 | On hand\nPens | {rooms[0]} | | {rooms[1]} | {wide} | {rooms[2]} | {total} ={formula}",
    "Item | On hand\nPens",
  )

  expect found == if rooms.has("") { "G2 from_blank" } else { "{total} G2" }
}

test "a title with an item's name doesn't hide the table" {
  expect answers("Paper\nItem | On hand\nCopy paper | 2\nCardstock | 3\nPaper | 9", papers)
    == "2 B3, 3 B4, 9 B5"
}

test "the first part of a table is read even if none of its items is sure" {
  expect answers(
    "Item | On hand | To order\nBlue pens | 1 | 2\nItem | On hand | To order\nGlue | 30 | 4"
  ) == "1 B2 doubtful_match, 2 C2 doubtful_match, 30 B4, 4 C4"
}

type Small = Int where 0 <= it <= 3  // These are often 0, and often add up by chance.
data Entered { count: Small, is_text: Bool }
type Addends = List<[Entered; 2]> where 2 <= it.size <= 4

fn entered_row(name: Str, counts: [Entered; 2]) -> List<Text> {
  ["{name}"] + counts[..].map(each => "{if each.is_text { "'" } else { "" }}{each.count}")
}

test "a typed subtotal is withheld whatever its numbers are, and whatever is on its other side" (
  addends: Addends,
  others: [[Entered; 2]; 2],
  is_sum_text: [Bool; 2],
  is_bold: Bool,
  is_sum: Bool,
  is_above: Bool,
  is_transposed: Bool,
) {
  names: List<Text> = if is_bold {
    ["Cardstock", "Tissue", "Vellum", "Foil"]
  } else {
    ["Copy paper", "Art paper", "Lined paper", "Graph paper"]
  }

  sums = [0, 1][..].map(field => addends.sum(counts => Int(counts[field].count)))
  typed = [0, 1][..].map(field => {
    "{if is_sum_text[field] { "'" } else { "" }}{if is_sum { sums[field] } else { 50 }}"
  })

  var rows = List.filled_by(addends.size, at => entered_row(names[at], addends[at]))
  rows.push([if is_bold { "*Paper" } else { "Paper" }] + typed)
  rows.extend([entered_row("Pens", others[0]), entered_row("Glue", others[1])])
  if is_above { rows.reverse() }

  listed = rows.map(row => row[0].trim_prefix("*")).join("\n")
  form = Form.of([sheet("Count", "Item | On hand | To order\n{listed}")])
  rows.insert(0, ["Item", "On hand", "To order"])
  returned = Return.of(form, "oak.fods", [sheet("Count", samples.picture(rows, is_transposed))])
  for entry in returned.entries {
    is_paper = form.tables[0].items[entry.item].text == "Paper"
    is_subtotal = is_paper and is_sum and sums != [0, 0]
    expect entry.answer.status == if is_subtotal { :subtotal } else { :collected }
  }
}

test "a subtotal isn't hidden by a 0 among its parts, or by a chance sum on its other side" {
  blank = "Item | On hand\nPaper\nCopy paper\nArt paper"
  rows = each(
    "Copy paper | 4 / Glue | 0 / Art paper | 8 / Paper | 12",
    "Pencils | 5 / Pens | 7 / Paper | 12 / Copy paper | 4 / Art paper | 8",
  )

  expect answers("Item | On hand / {rows}".replace(" /", "\n"), blank)
    .cut(',').0
    .ends_with("subtotal")
}

test "a blank is no part of a subtotal, as 0 is" {
  blank = "Item | On hand\nCopy paper\nArt paper\nPaper"
  expect answers("Item | On hand\nCopy paper\nArt paper | 12\nPaper | 12", blank)
    == "B2 blank, 12 B3, 12 B4"
}

test "a formula reaches the totals only if it uses its own item's numbers" with scenarios {
  top = "Item | On hand | To order"
  returned: List<(Text, Text)> = [
    ("Ash", "Supplies: {top} / Pencils | 5 =[$Rooms.A1] | 2 / Glue | '#REF! | 8"),
    ("Elm", "Supplies: {top} / Pencils | | 10 =10-[.B2] / Glue | 9 | 1"),
    ("Oak", "Supplies: {top} / Pencils | 4 | 6 =10-[.B2] / Glue | 7 | 3 =10-[.B3]"),
  ]

  with_books("Supplies: {top} / Pencils / Glue", returned, files => {
    expect summary_of("{files} --totals") == [
      `The blank's sheet "Supplies" asks about 2 items: On hand, To order`,
      "Ash: 2 of 4 collected, 1 question",
      "Elm: 2 of 4 collected, 2 questions",
      "Oak: 4 of 4 collected, 0 questions",
      "Supplies, Pencils, On hand: 4 from 1 school",
      "Supplies, Pencils, To order: 8 from 2 schools",
      "Supplies, Glue, On hand: 16 from 2 schools",
      "Supplies, Glue, To order: 12 from 3 schools",
    ]
  })
}

test "a number that's merged over two items is in neither's total" with scenarios {
  returned: List<(Text, Text)> = [
    ("Elm", "Supplies: Item | On hand / Pencils | 0 / Glue | 9 / Tape | ^"),
    ("Oak", "Supplies: Item | On hand / Pencils | 0 / Glue / Tape | 5"),
  ]

  with_books("Supplies: Item | On hand / Pencils / Glue / Tape", returned, files => {
    expect summary_of("{files} --totals") == [
      `The blank's sheet "Supplies" asks about 3 items: On hand`,
      "Elm: 1 of 3 collected, 2 questions",
      "Oak: 2 of 3 collected, 1 question",
      "Supplies, Pencils, On hand: 0 from 2 schools",
      "Supplies, Glue, On hand: no total from 0 schools",
      "Supplies, Tape, On hand: 5 from 1 school",
    ]
  })
}
