// Tries formulas that are no business of the counts: row numbers, and sums that are off to one
// side.
import server/scenarios
import ./areas
import ./commands { summary_of, with_books, with_files }
import ./form { Form }
import ./reports { report_from }
import ./returns { Return }
import ./samples

// `@` stands for the formula's own column, ROW0 for its row and ROW1 for the one above.
table Numbering | formula: Str {
  rows          | "ROWS([.@$2:.@ROW0])"
  most          | "MAX([.@$1:.@ROW1])+1"
  count         | "1 + COUNT([.@1:.@ROW1])"
  filled        | "COUNTA([.$@$1:.@ROW1])"
  visible       | "SUBTOTAL(103;[.@$1:.@ROW1])"
  offset        | "ROW([.@ROW0])-ROW([.@$1])"
  next          | "IF(ISNUMBER([.@ROW1]);[.@ROW1]+1;1)"
  tens          | `IF([.B2]="";"";MAX([.@$1:.@ROW1])+10)`
}

table Budget | formula: Str {
  difference | "[.@2]-[.@3]"
  sum        | "SUM([.@2:.@4])"
}

// A budget is in one row, with or without a gap before it. Only a school heads it.
type Aside = numbers(Numbering, is_left: Bool, is_headed: Bool) | budget(Budget, Row, Setting)
type Setting = adjoining | apart | headed_and_apart
type Row = Int where 1 <= it <= 6

fn with_aside(take rows: List<List<Text>>, aside: Aside) -> List<List<Text>> {
  for at, edit row in rows {
    match aside {
      :numbers(numbering, is_left, is_headed) => {
        column = if is_left { 0 } else { row.size }
        heading = if is_headed { "No." } else { "" }
        number = "{at} ={placed(numbering.formula, at, column)}"
        row.insert(
          column,
          if at == 0 { heading } else if row[0] == "Everything" { "" } else { number },
        )
      }
      :budget(budget, own_row, setting) => {
        if setting is not :adjoining { row.push("") }
        heading = if at == 0 and setting is :headed_and_apart { "Budget" } else { "" }
        row.push(
          if at == own_row { "400 ={placed(budget.formula, at, row.size)}" } else { heading }
        )
      }
    }
  }

  rows
}

fn placed(formula: Str, row: Int, column: Int) -> Text {
  formula
    .replace("@", areas.column_letters(column))
    .replace("ROW0", "{row + 1}")
    .replace("ROW1", "{row}")
}

fn table_of(names: [Text], counts: [Text], aside: Aside?) -> List<List<Text>> {
  column = if aside is some(:numbers(_, true, _)) { "C" } else { "B" }
  var rows: List<List<Text>> = [["Item", "On hand"]]
  for at, name in names { rows.push([name, counts.get(at) else ""]) }
  rows.push(["Everything", "0 =SUM([.{column}2:.{column}{names.size + 1}])"])
  if aside is some(each) { with_aside(rows, each) } else { rows }
}

test "no formula beside an item makes it a total, or hides a real one" (
  aside: Aside,
  is_ours: Bool,
  is_transposed: Bool,
) {
  names: List<Text> = ["Copy paper", "Art paper", "Paper", "Glue", "Tape", "Rulers"]
  printed: Aside? = if is_ours and aside is not :budget(_, _, :headed_and_apart) {
    aside
  } else {
    none
  }

  form = Form.of([samples.sheet("Count", samples.picture(table_of(names, [], printed)))])
  expect form.tables[0].items.map(item => item.text) == names

  // The school has typed a subtotal, and reworded one item.
  written: List<Text> = names.map(name => if name == "Tape" { "Tape rolls" } else { name })
  rows = table_of(written, ["20", "30", "50", "71", "93", "115"], aside)
  sheet = samples.sheet("Count", samples.picture(rows))
  report = report_from(form, Return.of(form, "oak.fods", [
    if is_transposed { samples.turned(sheet) } else { sheet },
  ]))

  expect report.entries.map(entry => entry.answer.status)
    == [:collected, :collected, :subtotal, :collected, :doubtful_match, :collected]
  if printed is not none and not is_transposed {
    expect report.questions.topics() == [:doubtful, :mixed]
  }
}

// Each row begins with a formula that numbers it.
fn numbered(formula: fn(Int) -> Text, counts: [Text]) -> Text {
  names: List<Text> = ["Pencils", "Pens", "Glue", "Tape"]
  rows = List.filled_by(4, at => " / {at + 1} ={formula(at + 2)} | {names[at]} | {counts[at]}")
  "Supplies: No. | Item | On hand{rows.join("")} / | All supplies | {counts[4]} =SUM([.C2:.C5])"
}

test "items that are numbered by a formula are all collected" with scenarios {
  is_max = each(false, true)
  books = [["", "", "", "", "0"], ["7", "10", "13", "16", "46"]][..].map(counts => {
    numbered(
      row => if is_max { "MAX([.A$1:.A{row - 1}])+1" } else { "ROWS([.A$2:.A{row}])" },
      counts[..].map(count => "{count}"),
    )
  })

  with_books(books[0], [("Oak", books[1])], files => {
    expect summary_of("{files} --totals") == [
      `The blank's sheet "Supplies" asks about 4 items: On hand`,
      "Oak: 4 of 4 collected, 0 questions",
      "Supplies, Pencils, On hand: 7 from 1 school",
      "Supplies, Pens, On hand: 10 from 1 school",
      "Supplies, Glue, On hand: 13 from 1 school",
      "Supplies, Tape, On hand: 16 from 1 school",
    ]
  })
}

test "a budget beside the table costs no item, and raises no question" with scenarios {
  blank = """
    Item    | On hand | To order | Notes
    Pencils
    Pens    |         |          |       | | Budget | 500
    Glue    |         |          |       | | Spent  | 100
    Tape    |         |          |       | | Left   | 400 =[.G3]-[.G4]
    Rulers
    """
  returned = """
    Item    | On hand | To order | Notes
    Pencils | 7       | 1
    Pens    | 10      | 2        |       | | Budget | 500
    Glue    | 13      | 5        |       | | Spent  | 100
    Tape    | 16      | 10       |       | | Left   | 400 =[.G3]-[.G4]
    Rulers  | 19      | 17
    """
  with_files(blank, [("Oak", returned)], files => {
    expect summary_of(files) == [
      `The blank's sheet "Supplies" asks about 5 items: On hand, To order, Notes`,
      "Oak: 10 of 10 collected, 0 questions",
    ]
  })
}
