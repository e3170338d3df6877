// Tries blanks that have a sheet with nothing to fill in, and what schools do to their copies of
// it.
import ./fods { Sheet }
import ./form { Form }
import ./returns { Return }
import ./review { Report }
import ./samples { book, sheet }

const items: List<Text> = ["Pencils", "Pens", "Glue", "Tape"]

fn report_on(blank: [Sheet], sheets: [Sheet]) -> Report {
  form = Form.of(blank)
  samples.report_on(form, Return.of(form, "oak.fods", sheets))
}

fn unread(report: Report) -> List<Text> {
  report.questions.asked.filter_map(each => if each.topic is :unread_sheet {
    each.case
  } else {
    none
  })
}

type Style = example | last_year | guide | turned | formulas

// Formulas have new results once the school has counted, and follow the cells that it has moved.
fn printed_rows(style: Style, is_returned: Bool) -> List<List<Text>> {
  var rows: List<List<Text>> = [
    ["Item", if style is :guide { "Minimum on hand" } else { "On hand" }],
  ]
  for at, item in items.first_items(if style is :example { 1 } else { 4 }) {
    rows.push([
      item,
      match (style, is_returned) {
        (:formulas, false) => "0 =[$Supplies.B{at + 2}]"
        (:formulas, true) => "{at + 1} =[$Supplies.B{at + 4}]"
        else => "{90 + at}"
      },
    ])
  }

  rows
}

type Edit = keeps | renames | shouts | retypes | reuses_a_number | adds | deletes | clears

test "a sheet that we printed changes no answer, and is asked about just when it's changed" (
  style: Style,
  change: Edit,
  counts: [u8?; 4],
  is_first: Bool,
) {
  var rows = printed_rows(style, is_returned: true)
  match change {
    :retypes | :shouts => rows[1][1] = "5"
    :reuses_a_number => rows[1][1] = "91"
    :adds => rows.push(["Glue", "90"])
    :deletes => _ = rows.pop()
    :clears => rows[1][1] = ""
    :keeps | :renames => {}
  }

  name = match change {
    :renames => "Sheet2"
    :shouts => "FOR REFERENCE"
    else => "For reference"
  }

  theirs = sheet(name, samples.picture(rows, style is :turned))
  ours = sheet("For reference", samples.picture(printed_rows(style, false), style is :turned))
  table = sheet("Supplies", "Item | On hand\n{items.join("\n")}")

  // The school deletes the items that it has no count for.
  kept = List.filled_by(4, at => counts[at].map(count => "\n{items[at]} | {count}") else "")
  own = sheet("Supplies", "Item | On hand{kept.join("")}")
  report = report_on([ours, table], if is_first { [theirs, own] } else { [own, theirs] })

  // As if it had never been sent.
  without = report_on([table], [own])
  expect report.entries == without.entries
  expect unread(report) == if change is :keeps | :renames { [] } else { ["\"{name}\""] }
}
