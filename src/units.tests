// Tries a column that the district printed, under any heading and among a school's own columns.
import ./form { Form }
import ./questions { Topic }
import ./returns { Return }
import ./review { Report }
import ./samples

const items: List<Text> = ["Item", "Pencils", "Pens", "Glue", "Paper"]
const units: List<Text> = ["Unit", "box", "box", "jar", "ream"]
const on_hand: List<Text> = ["On hand", "10", "20", "35", "47"]

// Both are given column by column.
fn report(blank: [List<Text>], filled: [List<Text>], is_transposed: Bool = false) -> Report {
  form = Form.of([samples.sheet("Count", samples.picture(blank, is_transposed: true))])
  sheet = samples.sheet("Mine", samples.picture(filled, not is_transposed))
  samples.report_on(form, Return.of(form, "oak.fods", [sheet]))
}

fn blank(printed: List<Text> = units) -> List<List<Text>> {
  [items, printed, ["On hand", "", "", "", ""]]
}

fn Report.collected(self) -> List<Bool> { @entries.map(entry => entry.answer.status is :collected) }

fn Report.cases(self, topic: Topic) -> List<Text> {
  @questions.asked.filter(question => question.topic == topic).map(question => question.case)
}

table Heading | text: Str   | is_like_ours: Bool {
  ours        | "Unit"      | true
  reworded    | "Unit used" | true
  unknown     | "UOM"       | false
  deleted     | ""          | false
}

table Own  | cells: Str {
  nothing  | ",,,,"
  location | "Location,closet,closet,box,office"
  price    | "Unit price,1.5,2.5,'3,4.5"
}

test "a count is withheld just when its unit is changed in a column that can be told for ours" (
  is_changed: [Bool; 4],
  heading: Heading,
  own: Own,
  places: [u8; 2],
  is_transposed: Bool,
) {
  written: List<Text> =
    List.filled_by(4, item => if is_changed[item] { "each" } else { units[item + 1] })
  var columns: List<List<Text>> = [items, on_hand]
  columns.insert(Int(places[0]) % 3, List<Text>.filled(1, heading.text) + written)
  columns.insert(Int(places[1]) % 4, own.cells.split(',').map(text => "{text}"))
  found = report(blank(), columns, is_transposed)

  is_known = heading.is_like_ours or is_changed[..].count(each => each) <= 2
  is_withheld = is_changed[..].map(each => each and is_known)
  expect found.collected() == is_withheld.map(each => not each)
  expect found.cases(:changed).size == is_withheld.count(each => each)
  if is_known and heading is :unknown {
    topic: Topic = if own is :price { :addition } else { :doubtful }
    expect found.cases(topic).any(case => case.contains(`"UOM"`))
    expect not found.cases(:doubtful).any(case => case.contains("Location"))
  }
}

test "numbers are compared with our words only under our heading, and with our numbers under any" {
  heading = each(Heading.all)
  sizes = report(blank(["Unit", "12", "24", "box", ""]), [
    items,
    [heading.text, "12", "24", "6", "6"],
    on_hand,
  ])

  expect sizes.collected() == [true, true, heading is not :ours, heading is not :ours]
  changed = report(blank(["Unit", "12", "24", "6", ""]), [
    items,
    [heading.text, "12", "24", "1", "6"],
    on_hand,
  ])

  expect changed.collected() == [true, true, false, false]
}

test "two unknown columns that both say what we printed are a tie, and both are compared" {
  found = report(blank(), [
    items,
    ["UOM", "each", "box", "jar", "ream"],
    on_hand,
    ["Pack", "box", "box", "jar", "sheet"],
  ])

  expect found.collected() == [false, true, true, false]
  expect found.cases(:tied) == [`"Unit": "UOM" (B1) or "Pack" (D1)`]
}

test "our units aren't taken for the missing count in whose place they stand" {
  found = report(
    [items, ["On hand", "", "", "", ""], units, ["To order", "", "", "", ""]],
    [items, ["Pack"] + units[1..], ["To order"] + on_hand[1..]],
  )

  expect found.cases(:doubtful) == [`your "Pack" (B1) and our "Unit"`]
  expect found.cases(:missing) == [`"On hand"`]
}

test "each part of a table is judged by the items that it has" {
  form = Form.of([samples.sheet("Count", samples.picture(blank(), is_transposed: true))])
  top = "Item | Unit | On hand\nPencils | box | 10\nPens | box | 20"
  sheet = samples.sheet("Mine", "{top}\nItem | On hand | UOM\nGlue | 35 | jar\nPaper | 47 | sheet")
  expect samples.report_on(form, Return.of(form, "oak.fods", [sheet])).collected()
    == [true, true, true, false]
}
