// Tries tables that are written in several parts. Each count tells which item and field it's really
// for, so one that's collected for any other shows up.
import server/scenarios
import ./commands { letter_to, rows_of, summary_of, with_books, with_files }
import ./form { Form }
import ./reports { report_from }
import ./returns { Return }
import ./samples { item_column, side_by_side }

// The last two are the school's own.
const items: List<Text> = ["Pens", "Paper", "Copy paper", "Art paper", "Easels", "Yarn"]
const fields: List<Text> = ["On hand", "To order"]

fn count(item: Int, field: Int) -> Text { "{3.pow(item) * 10 + field}" }

fn blank() -> Form {
  Form.of([samples.sheet("Count", "Item | {fields.join(" | ")}\n{items[..4].join("\n")}")])
}

// Returns how many counts were collected, having checked each.
fn count_collected(form: Form, rows: [List<Text>], is_transposed: Bool) -> Int {
  sheet = samples.sheet("Mine", samples.picture(rows, is_transposed))
  collected =
    Return.of(form, "oak.fods", [sheet]).entries.filter(entry => entry.answer.status is :collected)
  for entry in collected {
    field = fields.find(form.tables[0].fields[entry.field].text) else panic("only these are asked")
    expect entry.answer.value == count(entry.item, field)
  }

  collected.size
}

type Item = Int where 0 <= it < 6
type Items = List<Item> where 1 <= it.size <= 6

fn half_row(item: Item?, field: Int) -> List<Text> {
  if item is some(at) { [items[at], count(at, field)] } else { ["", ""] }
}

test "with two lists side by side, no count goes to another item" (
  drawn: [Items; 2],
  has_other_corner: Bool,
  has_gap: Bool,
  is_transposed: Bool,
) {
  lists = drawn[..].map(list => Set.of(list).keys())

  // With none of our items and another heading, a list is just like a column of remarks.
  is_known = lists.all(list => list.any(item => item < 4))
  corner = if has_other_corner and is_known { "Supply" } else { "Item" }
  var rows: List<List<Text>> = [["Item", fields[0], "", corner, fields[1]]]
  for at in 0..max(lists[0].size, lists[1].size) {
    rows.push(half_row(lists[0].get(at), 0) + [""] + half_row(lists[1].get(at), 1))
  }

  if not has_gap {
    for edit row in rows { row.remove(2) }
  }

  collected = count_collected(blank(), rows, is_transposed)
  if lists[0] == lists[1] and lists[0].count(item => item < 4) >= 2 {
    expect collected == 2 * lists[0].count(item => item < 4)
  }
}

// Its heading, and what's beside each item.
table Aside   | text: Str {
  category    | "Kind,Office,Paper,Paper,Paper"
  description | "Description,Blue pens,Lined paper,White paper,For painting"
  code        | "Item #,PEN-1,PAP-1,PAP-2,PAP-3"
  same_names  | "Item,Pens,Paper,Copy paper,Art paper"
}

test "another column of words isn't a second list, even if it names an item" {
  (aside, column) = (each(Aside.all).text.split(',').list(), each(0, 1, 3))
  var rows: List<List<Text>> = [["Item"] + fields]
  for item in 0..4 { rows.push([items[item], count(item, 0), count(item, 1)]) }
  for index, edit row in rows { row.insert(column, aside[index]) }
  expect count_collected(blank(), rows, each(false, true)) == 8
}

table Wording | on_hand: Str    | to_order: Str {
  ours        | "On hand"       | "To order"
  synonyms    | "Have"          | "Need"
  longer      | "Boxes on hand" | "Boxes to order"
}

// A blank with more columns of the district's, which a school may well delete.
fn wide_blank() -> Form {
  rows = items[..4].map(item => "{item} | A1 | box | large").join("\n")
  Form.of([samples.sheet("Count", "Item | Code | Unit | Size | {fields.join(" | ")}\n{rows}")])
}

test "however a second row of headings is written, no count goes to another field" {
  wording = each(Wording.all)
  corner = each("Item", "Art room", "Paper", "")
  order: List<Int> = each([0, 1], [1, 0], [1])
  extra = each("", "Shelf", "2026")

  // A single heading can only be told from an answer if it's ours, and nothing speaks against it.
  if order.size == 1 and (wording is not :ours or corner == "Paper" or extra == "2026") { return }
  names: List<Text> = [wording.on_hand, wording.to_order]
  var rows: List<List<Text>> = [["Item"] + fields, [items[0], count(0, 0), count(0, 1)]]
  rows.push([corner] + order.map(field => names[field]) + [extra])
  for item in 2..4 {
    rows.push([items[item]] + order.map(field => count(item, field)))
    if extra != "" { rows[rows.size - 1].push("7") }
  }

  for edit row in rows { row.grow_to(4, "") }

  // Reworded headings that move nothing pass for answers if they're beside an item or a number.
  is_disguised = corner == "Paper" or (corner != "Item" and extra == "2026")
  is_sure = wording is :ours or (order == [0, 1] and is_disguised)
  expect count_collected(each(blank(), wide_blank()), rows, each(false, true))
    == 2 + if is_sure { 2 * order.size } else { 0 }
}

test "answers that echo their headings aren't a row of headings" {
  form = Form.of([samples.sheet("Count", "Item | On hand | Room | Shelf\nPens\nPaper")])
  above = "Item | On hand | Room | Shelf\n{each("Pens", "Easels")} | 10 | Art room | Top shelf"
  sheet = samples.sheet("Mine", "{above}\nPaper | 30 | Room 12 | Shelf 3")
  entries = Return.of(form, "oak.fods", [sheet]).entries
  expect entries[3..].all(entry => entry.answer.status is :collected)
}

test "no single answer in words is taken for a row of headings" {
  var rows: List<List<Text>> = [["Item"] + fields + ["Remarks"]]
  for item in 0..4 { rows.push([items[item], count(item, 0), count(item, 1), ""]) }

  var added: List<Text> = ["Easels", "", "", ""]
  added[each(1..4)] = each("to order", "on hand", "need", "lots")
  rows.insert(each(1..6), added)
  expect count_collected(each(blank(), wide_blank()), rows, each(false, true)) == 8
}

test "however a column is split, neither part is taken for the whole" {
  (is_merged, part_count) = (each(false, true), each(2, 3))
  corners: List<Text> = each(["Item", ""], ["Item", "^"], ["Item", "Office"], ["", "Supply"])
  parts: List<Text> = ["New", "Used", "Worn"]
  var rows: List<List<Text>> = [
    [corners[0], fields[0]]
      + List.filled_by(part_count - 1, _ => if is_merged { "<" } else { "" })
      + [fields[1]],
    [corners[1]] + parts[..part_count] + [""],
  ]

  for item in 0..4 {
    rows.push([items[item]] + List<Text>.filled(part_count, "5") + [count(item, 1)])
  }

  expect count_collected(blank(), rows, each(false, true)) == 4
}

test "under any title, every part of a table is read, whichever of them have our items" {
  title = each("Winter count", "Paper", "Art paper")
  is_ours = [each(false, true), each(false, true), true]
  var rows: List<List<Text>> = [[title, "", ""]]
  for part, item in [0, 2, 3] {
    order: List<Int> = each([0, 1], [1, 0])
    rows.push(["Item"] + order.map(field => fields[field]))
    rows.push(
      [if is_ours[part] { items[item] } else { "Extra {part}" }]
        + order.map(field => count(item, field))
    )
  }

  is_transposed = each(false, true)
  expect count_collected(blank(), rows, is_transposed) == 2 * is_ours[..].count(each => each)

  // The school's own are asked about, as additions or as new names.
  returned =
    Return.of(blank(), "oak.fods", [samples.sheet("Mine", samples.picture(rows, is_transposed))])
  asked = report_from(blank(), returned).questions.asked
  for part in 0..3 {
    expect asked.any(question => question.case.contains("Extra {part}")) != is_ours[part]
  }
}

type Setting = plain | bold | after_gap

test "counts stop at a row of unknown words just when it's set off, whole, and over our items" {
  (name, setting, at) = (each("Prices", "", "Pens", "Total"), each(Setting.all), each(1..=4))
  cells: List<Text> = each(["Each", "Case"], ["Each", ""], ["Each", "12"], ["'5", "Case"])

  // A field of words, or a column of the school's own, is no column of counts.
  (heading, beside) = each(("Location", "Closet"), ("Order code", "7"))
  form = Form.of([
    samples.sheet("Count", "Item | {fields.join(" | ")} | Location\n{items[..4].join("\n")}"),
  ])

  var rows: List<List<Text>> = [["Item"] + fields + [heading]]
  for item in 0..4 {
    rows.push([items[item], count(item, 0), count(item, 1), beside])
  }

  rows.push([items[4], "1", "2", beside])
  inserted = ([name] + cells + [""]).map(text => {
    if setting is :bold and text != "" { "*{text}" } else { text }
  })

  rows.insert(at + 1, inserted)
  if setting is :after_gap { rows.insert(at + 1, List.filled(4, "")) }

  is_headings = setting is not :plain and name is "Prices" | "" and cells == ["Each", "Case"]
  is_split = name == "" and setting is not :after_gap and (cells.has("12") or cells.has("'5"))
  sheet = samples.sheet("Mine", samples.picture(rows, each(false, true)))
  returned = Return.of(form, "oak.fods", [sheet])
  for entry in returned.entries.filter(entry => entry.field < 2) {
    is_twice = items[entry.item] == name or (is_split and entry.item == at - 1)
    is_collected = not is_twice and not (is_headings and entry.item >= at)
    expect (entry.answer.status is :collected) == is_collected
    if is_collected { expect entry.answer.value == count(entry.item, entry.field) }
  }

  expect returned.copies[0].blocks.size == if is_headings and at < 4 { 2 } else { 1 }
}

test "each row of unknown headings is asked about, and ours take over again" {
  sheet = samples.sheet(
    "Mine",
    """
      Item       | On hand | To order
      Pens       | 10      | 11

      Prices     | Each    | Case
      Paper      | 3       | 41

      Places     | Shelf   | Room
      Copy paper | 2       | 114

      Art        | On hand | To order
      Art paper  | 270     | 271
      """,
  )

  returned = Return.of(blank(), "oak.fods", [sheet])
  expect returned.entries.map(entry => entry.answer.status is :collected)
    == [true, true, false, false, false, false, true, true]
  expect report_from(blank(), returned).questions.asked.map(question => question.case) == [
    `your "Each" (B4) and our "On hand"`,
    `your "Case" (C4) and our "To order"`,
    `your "Shelf" (B7) and our "On hand"`,
    `your "Room" (C7) and our "To order"`,
  ]
}

test "an added item under one that's two rows high doesn't follow an empty row" {
  rows: List<List<Text>> = [
    ["Item"] + fields,
    [items[0], count(0, 0), count(0, 1)],
    ["^", "^", "^"],
    ["Glitter", "lots", "none"],
    [items[1], count(1, 0), count(1, 1)],
  ]

  expect count_collected(blank(), rows, each(false, true)) == 4
}

test "unknown headings are noticed even if the blank has their words somewhere else" {
  form = Form.of([
    samples.sheet("Count", "Item | On hand | To order\nPens\nPaper"),
    samples.sheet("Prices", "Prices | Each | Case\nPaper | 3 | 41"),
  ])

  rows: List<List<Text>> = [
    ["Item"] + fields,
    [items[0], count(0, 0), count(0, 1)],
    ["*Prices", "Each", "Case"],
    [items[1], "3", "41"],
  ]

  expect count_collected(form, rows, each(false, true)) == 2
}

test "a price under headings of the school's own isn't collected as stock" with scenarios {
  top = "Item | On hand | To order\nPencils | 10 | 1\nPens | 20 | 2"
  (glue, paper) = ("Glue sticks | 35 | 4", "Copy paper | 47 | 9")
  art = "*Art | *Price | *Shelf\nGlue sticks | 1.25 | 4"
  returned: List<(Text, Text)> = [
    ("Adams", "{top}\n{glue}\n\nPrices | Each | Case\nCopy paper | 3.99 | 41"),
    ("Lincoln", "{top}\n{art}\nItem | On hand | To order\n{paper}"),
    ("Roosevelt", "{top}\nGlitter | lots | none\n{glue}\n{paper}"),
  ]

  with_files(side_by_side([item_column, "On hand", "To order"]), returned, files => {
    expect summary_of(files) == [
      `The blank's sheet "Supplies" asks about 4 items: On hand, To order`,
      "Adams: 6 of 8 collected, 1 question",
      "Lincoln: 6 of 8 collected, 1 question",
      "Roosevelt: 8 of 8 collected, 1 question",
    ]
    expect rows_of("out/combined.csv")
      .has("Adams,Supplies,Copy paper,On hand,,3.99,uncertain match,Adams.fods,Supplies,B7")
    expect letter_to("Adams") == [
      `doubtful: your "Case" (C6) and our "To order"`,
      `doubtful: your "Each" (B6) and our "On hand"`,
    ]
    expect letter_to("Roosevelt") == [`addition: "Glitter" (A4): lots in B4, none in C4`]
  })
}

test "a table's parts are all added up, unless an item is in two of them" with scenarios {
  top = "Item | On hand | To order"
  returned: List<(Text, Text)> = [
    ("Ash", "Supplies: {top} / Pencils | 10 | 1 / Item | To order | On hand / Glue | 2 | 20"),
    ("Elm", "Office: {top} / Pencils | 100 | 3\nArt: Item | Glue / To order | 4 / On hand | 200"),
    ("Oak", "Office: {top} / Pencils | 1000 | 5 / Glue | 2000 | 6\nArt: {top} / Glue"),
  ]

  with_books("Supplies: {top} / Pencils / Glue", returned, files => {
    expect summary_of("{files} --totals") == [
      `The blank's sheet "Supplies" asks about 2 items: On hand, To order`,
      "Ash: 4 of 4 collected, 0 questions",
      "Elm: 4 of 4 collected, 0 questions",
      "Oak: 2 of 4 collected, 1 question",
      "Supplies, Pencils, On hand: 1110 from 3 schools",
      "Supplies, Pencils, To order: 9 from 3 schools",
      "Supplies, Glue, On hand: 220 from 2 schools",
      "Supplies, Glue, To order: 6 from 2 schools",
    ]
  })
}
