// Tries a column that the district printed, under any heading and among a school's own columns.
import server/scenarios
import ./commands { letter_to, rows_of, summary_of, with_files }
import ./questions { Topic }
import ./reports { cases_about, report_on }
import ./review { Report }
import ./samples { item_column, on_hand_column, one_sheet, side_by_side, to_order_column }
import ./fods { Sheet }

const items: List<Text> = ["Item", "Pencils", "Pens", "Glue", "Paper"]
const units: List<Text> = ["Unit", "box", "box", "jar", "ream"]
const on_hand: List<Text> = ["On hand", "10", "20", "35", "47"]

// The blank and a school's file are both given column by column.
fn blank(printed: List<Text> = units) -> List<Sheet> {
  blank_of([items, printed, ["On hand", "", "", "", ""]])
}

fn blank_of(columns: [List<Text>]) -> List<Sheet> {
  one_sheet("Count", samples.picture(columns, is_transposed: true))
}

fn file_of(columns: [List<Text>], is_transposed: Bool = false) -> List<Sheet> {
  one_sheet("Mine", samples.picture(columns, not is_transposed))
}

fn Report.collected(self) -> List<Bool> { @entries.map(entry => entry.answer.status is :collected) }

table Heading | text: Str   | is_like_ours: Bool {
  ours        | "Unit"      | true
  reworded    | "Unit used" | true
  unknown     | "UOM"       | false
  deleted     | ""          | false
}

table Own  | cells: Str {
  nothing  | ",,,,"
  location | "Location,closet,closet,box,office"
  price    | "Unit price,1.5,2.5,'3,4.5"
}

test "a count is withheld just when its unit is changed in a column that can be told for ours" (
  is_changed: [Bool; 4],
  heading: Heading,
  own: Own,
  places: [u8; 2],
  is_transposed: Bool,
) {
  written: List<Text> =
    List.filled_by(4, item => if is_changed[item] { "each" } else { units[item + 1] })
  var columns: List<List<Text>> = [items, on_hand]
  columns.insert(Int(places[0]) % 3, List<Text>.filled(1, heading.text) + written)
  columns.insert(Int(places[1]) % 4, own.cells.split(',').map(text => "{text}"))
  found = report_on(blank(), file_of(columns, is_transposed))

  is_known = heading.is_like_ours or is_changed[..].count(each => each) <= 2
  is_withheld = is_changed[..].map(each => each and is_known)
  expect found.collected() == is_withheld.map(each => not each)
  expect cases_about(found, :changed).size == is_withheld.count(each => each)
  if is_known and heading is :unknown {
    topic: Topic = if own is :price { :addition } else { :doubtful }
    expect cases_about(found, topic).any(case => case.contains(`"UOM"`))
    expect not cases_about(found, :doubtful).any(case => case.contains("Location"))
  }
}

test "numbers are compared with our words only under our heading, and with our numbers under any" {
  heading = each(Heading.all)
  sizes = report_on(
    blank(["Unit", "12", "24", "box", ""]),
    file_of([items, [heading.text, "12", "24", "6", "6"], on_hand]),
  )

  expect sizes.collected() == [true, true, heading is not :ours, heading is not :ours]
  changed = report_on(
    blank(["Unit", "12", "24", "6", ""]),
    file_of([items, [heading.text, "12", "24", "1", "6"], on_hand]),
  )

  expect changed.collected() == [true, true, false, false]
}

test "two unknown columns that both say what we printed are a tie, and both are compared" {
  found = report_on(
    blank(),
    file_of([
      items,
      ["UOM", "each", "box", "jar", "ream"],
      on_hand,
      ["Pack", "box", "box", "jar", "sheet"],
    ]),
  )

  expect found.collected() == [false, true, true, false]
  expect cases_about(found, :tied) == [`"Unit": "UOM" (B1) or "Pack" (D1)`]
}

test "our units aren't taken for the missing count in whose place they stand" {
  found = report_on(
    blank_of([items, ["On hand", "", "", "", ""], units, ["To order", "", "", "", ""]]),
    file_of([items, ["Pack"] + units[1..], ["To order"] + on_hand[1..]]),
  )

  expect cases_about(found, :doubtful) == [`your "Pack" (B1) and our "Unit"`]
  expect cases_about(found, :missing) == [`"On hand"`]
}

test "each part of a table is judged by the items that it has" {
  top = "Item | Unit | On hand\nPencils | box | 10\nPens | box | 20"
  sheet = samples.sheet("Mine", "{top}\nItem | On hand | UOM\nGlue | 35 | jar\nPaper | 47 | sheet")
  expect report_on(blank(), [sheet]).collected() == [true, true, true, false]
}

test "units are compared under an unknown heading, and prices aren't taken for them"
    with scenarios {
  changed = "each,box,box,box"
  blank = side_by_side([item_column, "Unit,box,box,box,box", "On hand", "To order"])
  returned: List<(Text, Text)> = [
    (
      "Adams",
      side_by_side([item_column, "UOM,{changed}", "On hand,240,20,35,47", to_order_column]),
    ),
    (
      "Grant",
      side_by_side([item_column, "On hand,240,20,35,47", to_order_column, "Pack,{changed}"]),
    ),
    (
      "Lincoln",
      side_by_side([item_column, "Unit price,1.5,2.5,3.5,4.5", on_hand_column, to_order_column]),
    ),
    (
      "Roosevelt",
      side_by_side([
        item_column,
        "Location,closet,closet,closet,closet",
        on_hand_column,
        to_order_column,
      ]),
    ),
  ]

  with_files(blank, returned, files => {
    expect summary_of(files) == [
      `The blank's sheet "Supplies" asks about 4 items: On hand, To order`,
      "Adams: 6 of 8 collected, 2 questions",
      "Grant: 6 of 8 collected, 2 questions",
      "Lincoln: 8 of 8 collected, 1 question",
      "Roosevelt: 8 of 8 collected, 1 question",
    ]
    expect rows_of("out/combined.csv")
      .has("Adams,Supplies,Pencils,On hand,,240,uncertain match,Adams.fods,Supplies,C2")
    expect letter_to("Grant") == [
      `changed: Pencils, Unit: "each" (D2), where we had "box"`,
      `doubtful: your "Pack" (D1) and our "Unit"`,
    ]
  })
}
