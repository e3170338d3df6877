// Tries generated blanks on a school that answers every cell that's really left open to it.
import server/scenarios
import ./commands { cases_for, letter_to, refusal_of, rows_of, summary_of, with_files }
import ./fods { Sheet }
import ./form { Form }
import ./reports { report_on, values_of }
import ./samples { item_column, on_hand_column, side_by_side, to_order_column }

const items: List<Text> = ["Pencils", "Paper", "Glue", "Tape", "Paint", "Clay"]

// A category may well have the name of an item.
const categories: List<Text> = ["Writing", "PAPER", "Art", "Office", "Craft", "Spare"]

type Item = Int where 0 <= it < 6
type Style = merged | beside_first | beside_each

// Some answers that the district has struck out, with one merged cell.
data Strike { first: Item, last: Item, is_wide: Bool }

data Blank {
  last: Item,
  starts_category: [Bool; 6],
  style: Style,
  has_category_heading: Bool,
  has_left_field: Bool,
  strike: Strike?,
} where last >= 1

type Habit = keeps | repeats | deletes | changes(Item)

fn Blank.category(self, item: Int) -> Text {
  categories[@starts_category[..=item].find_last_where(starts => starts) else 0]
}

fn Blank.category_cell(self, item: Int, style: Style) -> Text {
  if item == 0 or @starts_category[item] or style is :beside_each { return @category(item) }
  if style is :merged { "^" } else { "" }
}

fn Blank.fields(self) -> List<Text> {
  if @has_left_field { ["On hand", "To order", "Damaged"] } else { ["On hand", "To order"] }
}

// What the district has put where an answer would go, if anything.
fn Blank.struck_cell(self, item: Int, field: Int) -> Text? {
  strike = try @strike
  if not (strike.first <= item <= strike.last) or field > (if strike.is_wide { 1 } else { 0 }) {
    return none
  }

  if item > strike.first { "^" } else if field > 0 { "<" } else { "not stocked" }
}

fn count(item: Int, field: Int) -> Text { "{3.pow(item) * 10 + field}" }

// The blank itself, or a school's copy of it.
fn Blank.picture(self, habit: Habit?) -> List<List<Text>> {
  heading = if @has_category_heading { "Category" } else { "" }
  var rows: List<List<Text>> = [[heading, "Damaged", "Item", "On hand", "To order"]]
  for item in 0..=@last {
    category = match habit {
      some(:changes(changed)) if changed == item => "Science"
      some(:changes(_) | :repeats) => @category(item)
      else => @category_cell(item, @style)
    }

    cells = List.filled_by(3, field => {
      @struck_cell(item, field) else if habit is none { "" } else { count(item, field) }
    })

    rows.push([category, cells[2], items[item], cells[0], cells[1]])
  }

  for edit row in rows {
    if not @has_left_field { row.remove(1) }
    if habit is some(:deletes) { row.remove(0) }
  }

  rows
}

test "just the open cells are asked for, and only a changed category raises a question" (
  blank: Blank,
  habit: Habit,
  is_transposed: Bool,
) {
  var expected = List<Text>()
  for item in 0..=blank.last {
    status = if habit == :changes(item) { "doubtful_match" } else { "collected" }
    for field, name in blank.fields() {
      if blank.struck_cell(item, field) is none {
        expected.push("{items[item]}, {name}: {count(item, field)} {status}")
      }
    }
  }

  sent = samples.sheet("Count", samples.picture(blank.picture(none)))
  if expected.is_empty() {
    expect Form.of([sent]) fails :no_table
    return
  }

  form = Form.of([sent])
  filled = samples.sheet("Count", samples.picture(blank.picture(habit), is_transposed))
  report = report_on([sent], [filled])
  found = report.entries.map(entry => {
    name = "{form.tables[0].items[entry.item].text}, {form.tables[0].fields[entry.field].text}"
    "{name}: {entry.answer.value else "nothing"} {entry.answer.status.name}"
  })

  expect found.sorted() == expected.sorted()
  topics = report.questions.asked.map(question => question.topic.name)
  expect topics == if habit is :changes(item) and item <= blank.last { ["changed"] } else { [] }
}

type Corner = item | section_name | empty
type Length = Int where 1 <= it <= 2
data Section { length: Length, has_gap: Bool, has_more_fields: Bool }
type Sections = List<Section> where 1 <= it.size <= 3

test "a blank in sections is refused if their headings differ, and otherwise loses no item" (
  sections: Sections,
  corner: Corner,
  is_bold: Bool,
  has_two_fields: Bool,
  is_transposed: Bool,
) {
  fields: List<Text> = if has_two_fields { ["On hand", "To order"] } else { ["On hand", ""] }
  var sent = List<List<Text>>(), filled = List<List<Text>>(), expected = List<Text>(), item = 0
  for index, section in sections {
    name = match corner {
      :item => "Item"
      :section_name => ["Writing", "Craft", "Office"][index]
      :empty => ""
    }

    var top: List<List<Text>> = [[if is_bold and name != "" { "*{name}" } else { name }] + fields]
    top[0].push(if section.has_more_fields { "Damaged" } else { "" })
    if section.has_gap { top.insert(0, List.filled(4, "")) }
    sent.extend(top)
    filled.extend(top)
    for _ in 0..section.length {
      counts = List.filled_by(3, field => {
        if top[top.size - 1][field + 1] == "" { "" } else { count(item, field) }
      })

      sent.push([items[item], "", "", ""])
      filled.push([items[item]] + counts)
      expected.extend(counts.filter(each => each != ""))
      item += 1
    }
  }

  blank = samples.sheet("Count", samples.picture(sent))
  if sections.any(section => section.has_more_fields != sections[0].has_more_fields) {
    expect Form.of([blank]) fails :two_tables(_, _, _)
    return
  }

  report = report_on([blank], [samples.sheet("Count", samples.picture(filled, is_transposed))])
  expect values_of(report) == expected
  expect report.questions.asked.is_empty()
}

// The blank and a school's copy, from rows in which "?" is a cell to fill in. No two counts are
// the same.
data Pair { sent: Sheet, filled: Sheet, counts: List<Text> }

fn Pair.of(rows: [Text]) -> Pair {
  var filled = "", counts = List<Text>()
  picture = rows.join("\n")
  for char in picture.chars {
    if char == '?' { counts.push("{1000 + counts.size}") }
    filled += if char == '?' { counts[counts.size - 1] } else { "{char}" }
  }

  Pair {
    sent: samples.sheet("Count", picture.replace("?", "")),
    filled: samples.sheet("Count", filled),
    counts,
  }
}

fn Pair.expect_read_whole(self) {
  report = report_on([@sent], [@filled])
  expect values_of(report) == @counts
  expect report.questions.asked.is_empty()
}

fn table_rows(headings: [Text], names: [Text]) -> List<Text> {
  cells = headings[1..].map(heading => if heading == "Unit" { "box" } else { "?" })
  [headings.join("|")] + names.map(name => "{name}|{cells.join("|")}")
}

fn supply_headings(corner: Text) -> List<Text> {
  fields: List<Text> = each(
    ["On hand", "To order"],
    ["Unit", "On hand", "To order"],
    ["On hand", "To order", "Damaged", "Notes"],
  )

  [corner] + fields
}

test "a second table is refused wherever it is, and both rows are named" {
  supplies = table_rows(supply_headings(each("Item", "Supply", "")), items[..each(2, 4)])
  (corner, gap): (Text, List<Text>) = each(("Equipment", [""]), ("", [""]), ("*Equipment", []))
  headings: List<Text> = [corner, "Working", "Broken", "Lent"]
  machines: List<Text> = ["Projectors", "Laptops", "Radios"]
  equipment = table_rows(headings[..each(3, 4)], machines[..each(2, 3)])
  (upper, lower) = each((supplies, equipment), (equipment, supplies))

  // Without an empty row or a bold name, a table's headings could be one more item.
  rows = upper + (if upper == supplies { gap } else { [""] }) + lower
  expect Form.of([Pair.of(rows).sent]) fails :two_tables("Count", 0, second)
    and second == rows.size - lower.size
}

test "headings in two rows are refused, unless the lower has them all" (
  is_split: [Bool; 4],
  is_merged_across: Bool,
  is_merged_down: Bool,
  is_corner_low: Bool,
  has_title: Bool,
) {
  down = if is_merged_down { "^" } else { "" }
  var upper: Text = if is_corner_low { "" } else { "Item" }
  var lower: Text = if is_corner_low { "Item" } else { down }
  var cells = ""
  for field, name in ["On hand", "To order", "Damaged", "Borrowed"] {
    if is_split[field] {
      upper += "|{name}|{if is_merged_across { "<" } else { "" }}"
      lower += "|Fall {field}|Spring {field}"
      cells += "|?|?"
    } else {
      upper += "|{name}"
      lower += "|{down}"
      cells += "|?"
    }
  }

  // Unmerged, and above the row that says "Item", the upper headings are just like a title.
  if not is_split[..].has(true) or (is_corner_low and not is_merged_across) { return }
  title: List<Text> = if has_title { ["Winter count"] } else { [] }
  pair = Pair.of(title + [upper, lower] + items[..3].map(item => "{item}{cells}"))
  if is_split[..].has(false) {
    _ = Form.of([pair.sent]) catch flaw {
      expect flaw.message().contains("rows {title.size + 1} and {title.size + 2}")
      return
    }

    panic("it was accepted")
  }

  pair.expect_read_whole()
}

test "titles, prompts, keys, section names and struck cells aren't a second table" {
  top = each(
    "Winter count | | | | | Due Friday",
    "| Winter count | | | | 2027",
    "| Winter count | < | | | | 2027",
    "Winter count | Main office | < | | | Due Friday",
    "Winter count | North district | Due Friday\nCount every shelf\n",
    "Winter count | North district | Due Friday\nCount every shelf.\nWrite 0 for none.\n",
    "Winter count | North district | Due Friday\nSchool:\nContact:\n",
    "Key | Short for | Example\nQty | quantity | twelve\nPkg | package | a box\n",
  )

  headings = supply_headings("Item")
  rows = table_rows(headings, items[..4])
  struck = headings[1..].map(heading => if heading == "Unit" { "box" } else { "n/a" })
  middle = each(
    "\n*Art",
    "\n*Art | see the closet",
    "\n{rows[0]}",
    "\nKey | N is new | U is used\n",
    "\nYarn|{struck.join("|")}",
  )

  Pair.of([top] + rows[..3] + [middle] + rows[3..]).expect_read_whole()
}

const six_items = "Item,Pencils,Pens,Markers,Copy paper,Cardstock,Envelopes"
const six_counts = "On hand,1,3,9,27,81,0"

test "a category that's merged down beside its items isn't asked for" with scenarios {
  category_column = "Category,Writing,^,^,Paper,^,^"
  returned: List<(Text, Text)> = [("Oak", side_by_side([category_column, six_items, six_counts]))]

  with_files(side_by_side([category_column, six_items, "On hand"]), returned, files => {
    expect summary_of(files) == [
      `The blank's sheet "Supplies" asks about 6 items: On hand`,
      "Oak: 6 of 6 collected, 0 questions",
    ]
    expect not rows_of("out/combined.csv").any(row => row.contains("Category"))
  })
}

test "a school may repeat or delete the categories, but is asked if it changes one" with scenarios {
  category_column = "Category,Writing,,,Paper,,"
  returned: List<(Text, Text)> = [
    ("Oak", side_by_side([category_column, six_items, six_counts])),
    (
      "Elm",
      side_by_side(["Category,Writing,Writing,Writing,Paper,Paper,Paper", six_items, six_counts]),
    ),
    ("Ash", side_by_side([six_items, "On hand,1,,9,27,81,0"])),
    ("Fir", side_by_side(["Category,Writing,,Art,Paper,,", six_items, six_counts])),
  ]

  with_files(side_by_side([category_column, six_items, "On hand"]), returned, files => {
    expect summary_of(files) == [
      `The blank's sheet "Supplies" asks about 6 items: On hand`,
      "Oak: 6 of 6 collected, 0 questions",
      "Elm: 6 of 6 collected, 0 questions",
      "Ash: 5 of 6 collected, 1 question",
      "Fir: 5 of 6 collected, 1 question",
    ]
    expect cases_for("Ash") == ["Pens, On hand (B3)"]
    expect cases_for("Fir") == [`Markers, Category: "Art" (A4), where we had "Writing"`]
    expect rows_of("out/combined.csv")
      .has("Fir,Supplies,Markers,On hand,,9,uncertain match,Fir.fods,Supplies,C4")
  })
}

test "an empty column to the left of the names is asked for" with scenarios {
  blank = "On hand | Item | To order\n| Pencils\n| Pens\n| Glue sticks\n| Copy paper"
  returned: List<(Text, Text)> = [
    ("Oak", side_by_side([on_hand_column, item_column, to_order_column])),
  ]

  with_files(blank, returned, files => {
    expect summary_of(files) == [
      `The blank's sheet "Supplies" asks about 4 items: On hand, To order`,
      "Oak: 8 of 8 collected, 0 questions",
    ]
  })
}

test "sticky notes and note cards are counted like any other supply" with scenarios {
  headings = "Room | Pencils | Sticky notes | Note cards | Delivery notes"
  returned: List<(Text, Text)> = [
    ("Adams", "{headings}\nOffice | 1 | | 2\nLibrary | 3 | a few | 4 | side door\nGym | 5 | 6"),
    ("Lincoln", "{headings}\nOffice | 1 | 8 | 2\nLibrary | 3 | 0 | 4\nGym | 5 | 6 | 9"),
  ]

  with_files("{headings}\nOffice\nLibrary\nGym", returned, files => {
    expect summary_of(files) == [
      `The blank's sheet "Supplies" asks about 3 items: Pencils, Sticky notes, Note cards, Delivery notes`,
      "Adams: 6 of 9 collected, 2 questions",
      "Lincoln: 9 of 9 collected, 0 questions",
    ]
    expect letter_to("Adams") == [
      "blank: Gym, Note cards (D4)",
      "blank: Office, Sticky notes (C2)",
      `unclear: Library, Sticky notes: "a few" (C3)`,
    ]
  })
}

test "a blank with a second table, below or above, is refused" with scenarios {
  supplies = side_by_side([item_column, "On hand", "To order"])
  equipment = "Equipment | Working | Broken\nProjectors\nLaptops"
  (blank, row) = each(("{supplies}\n\n{equipment}", 7), ("{equipment}\n\n{supplies}", 5))
  with_files(blank, [("Adams", blank)], files => {
    expect refusal_of(files)
      == "blank.fods: sheet \"Supplies\" has different headings in rows 1 and {row}, and can hold only one table"
  })
}

test "a blank with its headings in two rows is refused" with scenarios {
  blank = "Item | On hand | < | To order\n| New | Used\nPencils\nPens\nGlue sticks\nCopy paper"
  with_files(blank, [("Adams", blank)], files => {
    expect refusal_of(files)
      == "blank.fods: sheet \"Supplies\" has headings in both rows 1 and 2, and they have to be in one"
  })
}
