import ./samples

fn table_in(picture: Str) -> Table { Form.of([samples.sheet("Count", picture)]).tables[0] }

fn outline(picture: Str) -> Text {
  table = table_in(picture)
  "{table.items.map(item => item.text).join(", ")} by {table.fields.map(each => each.text).join(", ")}"
}

test "titles, prompts, sections, totals and footnotes aren't items" {
  expect outline("""
    Supply count | 2027
    School:      |         | Date: | Room:

    Item         | On hand
    Writing      | <
    Pens
    Pencils
    Subtotal
    *Art
    Paint
    Everything   | 0 =SUM([.B6:.B10])
    Signature:

    Return this by Friday
    """)
    == "Pens, Pencils, Paint by On hand"
}

test "labels that are all bold, or all merged, are still items" {
  expect outline("Item | < | On hand\n*Pens | <\n*Glue | <") == "Pens, Glue by On hand"
}

test "the corner may be empty, and the headings may be numbers" {
  expect outline("Count\n | 2026 | 2027\nPens\nGlue") == "Pens, Glue by 2026, 2027"
}

test "the items are the names, and not the codes or categories" {
  expect outline("""
    Code | Kind   | Item  | Count
    A-1  | Office | Pens
    A-2  | Office | Tape
    B-1  | Art    | Paint
    """)
    == "Pens, Tape, Paint by Code, Kind, Count"
}

test "only the empty cells are asked for" {
  table = table_in("""
    Item  | Unit | On hand | Cost       | Notes
    Pens  | box  |         | 0 =[.C2]*2
    Glue  | each |         | =[.C3]*3
    Paint |      |         | =[.C4]*4
    """)
  expect table.slots[0] == [:printed("box"), :required, :calculated, :optional]
  expect table.slots[2] == [:printed(""), :required, :calculated, :optional]
}

test "an item's category is the nearest at or above it, even on a row of its own" {
  table = table_in("Kind | Supply | On hand\n| Pens\nArt | Paint\n| Clay\nOffice\n| Tape\n| Glue")
  expect table.slots.map(slots => slots[0])
    == [:printed(""), :printed("Art"), :printed("Art"), :printed("Office"), :printed("Office")]
}

test "only words beside an item, to the left of the names, make a column the district's" {
  for (first, last) in [("5", ""), ("'5", ""), ("", "Return by Friday")] {
    table = table_in("Count | Item | Room\n{first} | Pens | Office\n| Glue\n| Tape\n\n{last}")
    expect table.slots[1] == [:required, :required]
  }
}

test "nothing under a merged cell is asked for, and its words aren't taken for a heading" {
  table = table_in("Item | On hand\nPens | not stocked\nGlue | ^\nTape\nPaint")
  expect table.slots.map(slots => slots[0])
    == [:printed("not stocked"), :printed("not stocked"), :required, :required]
}

test "a sheet of instructions is passed over" {
  help = samples.sheet("Help", "Count each item.\nDue | Friday\nSend to | The office")
  form = Form.of([help, samples.sheet("Count", "Item | On hand\nPens")])
  expect form.tables.map(table => table.sheet) == ["Count"]
}

test "a blank that asks nothing, or asks the same thing twice, is refused" {
  expect table_in(each("", "Item | On hand", "Item | On hand\nPens | 3\nGlue | 4")) fails :no_table
  expect table_in("Item | On hand\nPens\npen") fails :repeated_label("Count", "pen")
  expect table_in("Item | Count | Count\nPens") fails :repeated_label("Count", "Count")
}

test "every section is asked for when the blank repeats its headings" {
  expect outline("*Item | On hand\nPens\n\n*Item | On hand\nClay\nPaint\nChalk\nYarn")
    == "Pens, Clay, Paint, Chalk, Yarn by On hand"
  expect outline("Writing | On hand\nPens\nPencils\nArt | On hand\nClay")
    == "Pens, Pencils, Clay by On hand"
}

test "a sheet with two different tables is refused, so that neither is lost" {
  expect table_in(
    "Item | Boxes\nPens\nPencils\n\nItem | Reams | To order\nCardstock"
  ) fails :two_tables("Count", 0, 4)
}

test "a title above the headings, or a heading's words beside an item, isn't a second table" {
  expect outline("Item | Counts | <\n^ | On hand | To order\nPens\nGlue")
    == "Pens, Glue by On hand, To order"
  expect outline("Item | Box | On hand\nPens | each\nGlue | box\nTape | box")
    == "Pens, Glue, Tape by Box, On hand"
}

fn slot_under(heading: Str) -> Slot { table_in("Room | {heading}\nOffice").slots[0][0] }

test "notes that are a supply have to be counted, however they're written" {
  kinds = "sticky,stickies,Post-it,post-its,POST IT,Postit,postits,adhesive,adhesives"
  kind =
    each("{kinds},card,cards,pad,pads,book,books,paper,papers".split(',').map(text => "{text}"))
  note = each("note", "Notes")
  heading = each("{kind} {note}", "{note} {kind}", "{note}, {kind} (3x3)")
  expect slot_under(heading) is :required

  // The district can still say that it's optional.
  expect slot_under("{heading} {each("(optional)", "comments", "remarks")}") is :optional
}

test "any other notes are optional" {
  expect slot_under(each("Note", "Delivery notes", "Notes on post", "Notes on it", "Booking notes"))
    is :optional
}
