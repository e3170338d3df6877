// Tries blanks that have a sheet with nothing to fill in, and what schools do to their copies of
// it.
import ./fods { Sheet }
import ./form { Form }
import ./returns { Return }
import ./review { Report }
import ./samples { book, sheet }

const items: List<Text> = ["Pencils", "Pens", "Glue", "Tape"]

fn report_on(blank: [Sheet], sheets: [Sheet]) -> Report {
  form = Form.of(blank)
  samples.report_on(form, Return.of(form, "oak.fods", sheets))
}

fn unread(report: Report) -> List<Text> {
  report.questions.asked.filter_map(each => if each.topic is :unread_sheet {
    each.case
  } else {
    none
  })
}

type Style = example | last_year | guide | turned | formulas

// Formulas have new results once the school has counted, and follow the cells that it has moved.
fn printed_rows(style: Style, is_returned: Bool) -> List<List<Text>> {
  var rows: List<List<Text>> = [
    ["Item", if style is :guide { "Minimum on hand" } else { "On hand" }],
  ]
  for at, item in items.first_items(if style is :example { 1 } else { 4 }) {
    rows.push([
      item,
      match (style, is_returned) {
        (:formulas, false) => "0 =[$Supplies.B{at + 2}]"
        (:formulas, true) => "{at + 1} =[$Supplies.B{at + 4}]"
        else => "{90 + at}"
      },
    ])
  }

  rows
}

type Edit = keeps | renames | shouts | retypes | reuses_a_number | adds | deletes | clears

test "a sheet that we printed changes no answer, and is asked about just when it's changed" (
  style: Style,
  change: Edit,
  counts: [u8?; 4],
  is_first: Bool,
) {
  var rows = printed_rows(style, is_returned: true)
  match change {
    :retypes | :shouts => rows[1][1] = "5"
    :reuses_a_number => rows[1][1] = "91"
    :adds => rows.push(["Glue", "90"])
    :deletes => _ = rows.pop()
    :clears => rows[1][1] = ""
    :keeps | :renames => {}
  }

  name = match change {
    :renames => "Sheet2"
    :shouts => "FOR REFERENCE"
    else => "For reference"
  }

  theirs = sheet(name, samples.picture(rows, style is :turned))
  ours = sheet("For reference", samples.picture(printed_rows(style, false), style is :turned))
  table = sheet("Supplies", "Item | On hand\n{items.join("\n")}")

  // The school deletes the items that it has no count for.
  kept = List.filled_by(4, at => counts[at].map(count => "\n{items[at]} | {count}") else "")
  own = sheet("Supplies", "Item | On hand{kept.join("")}")
  report = report_on([ours, table], if is_first { [theirs, own] } else { [own, theirs] })

  // As if it had never been sent.
  without = report_on([table], [own])
  expect report.entries == without.entries
  expect unread(report) == if change is :keeps | :renames { [] } else { ["\"{name}\""] }
}

const four_sheets = """
  Supplies: Item | On hand / Pencils / Pens
  Last year: Item | On hand / Pencils | 50 / Pens | 61
  Cover: Count everything. / Signed: | ____ / Other items:
  Spare:
  """

const last_year = "Item | On hand / Pencils | 50 / Pens | 61"
const counted = "Item | On hand / Pencils | 7 / Pens | 10"

// Returns the values that are collected, and then the sheets that are asked about.
fn outcome(returned: Str) -> Text {
  report = report_on(book(four_sheets), book(returned))
  (report.entries.filter_map(entry => entry.answer.value) + unread(report)).join(" ")
}

test "a copy that's renamed and changed, or a sheet that we left empty, is read like any other" {
  expect outcome("{each("2027", "Spare")}: {counted}") == "7 10"
  expect outcome("Last year: {counted}") == `"Last year"`
}

test "a school may have the same counts as we printed, but not by renaming our sheet" {
  expect outcome("Supplies: {last_year}\n{each("Last year", "Old")}: {last_year}") == "50 61"
  expect outcome("Supplies: {last_year}") == ""
}

test "a table isn't taken for a sheet of ours whose name is much like its own" {
  form = Form.of(book("Supplies: Item | On hand / Pencils / Pens\nSupply: {last_year}"))
  expect standings(form, book("SUPPLIES: {counted}\nSupply: {counted}")) == [:own, :changed_copy]
}

test "a formula is changed if it's rewritten or typed over" {
  form = Form.of(book("Supplies: Item | On hand / Pens\nCosts: Pens | 0 =[$Supplies.B2]*2"))
  expect standings(form, book("Costs: Pens | 8 =[$'Our count'.C5]*2")) == [:unchanged_copy]
  expect standings(form, book("Costs: Pens | {each("0", "0 =[$Supplies.B2]*3")}"))
    == [:changed_copy]
}

test "answering a prompt isn't a change, unless it invites more supplies" {
  signed = each("Signed: | Ann Lee", "Signed: Ann Lee", "Signed: | ____ | Ann")
  cover = "Supplies: {counted}\nCover: Count everything. / {signed} / Other items:"
  expect outcome(cover) == "7 10"
  expect report_on(book(four_sheets), book(cover)).questions.passed_over.size == 1
  expect outcome("{cover} {each("| Pens", "glitter")}") == `7 10 "Cover"`
}
