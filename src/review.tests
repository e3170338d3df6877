import server/scenarios
import ./commands { cases_for, summary_of, with_files }
import ./fods { Sheet }
import ./reports { questions_about, report_on }
import ./samples { item_column, sheet, side_by_side }

const blank = """
  Item  | Unit | On hand | Notes
  Pens  | box
  Glue  | each
  Paper | ream
  Total |      | 0 =SUM([.C2:.C4])
  """

fn outline(questions: Questions) -> List<Text> {
  questions.asked.map(question => "{question.topic.name}: {question.case}")
}

fn asked(picture: Str) -> List<Text> { outline(questions_about(blank, picture)) }

fn asked_of_file(sheets: [Sheet]) -> List<Text> {
  outline(report_on([sheet("Count", blank)], sheets).questions)
}

test "a rearranged copy with its own subtotal raises no question" {
  report = report_on(
    [sheet("Count", blank)],
    [
      sheet(
        "Mine",
        """
          ITEM     | On hand
          Classroom
          Paper    | 0
          glue     | 2
          Subtotal | 2
          Pen      | 7
          Total    | 9 =[.B5]+[.B6]
          """,
      ),
    ],
  )
  expect report.questions.letter("Oak") == """
    Questions for Oak

    There are none. Thank you!

    We took these for your own totals, titles or notes, and didn't count them:
       - "Classroom" (A2)
       - "Subtotal" (A5)

    """
}

test "blanks, additions and uncertain matches are each one question" {
  report = report_on(
    [sheet("Count", blank)],
    [
      sheet(
        "Count",
        """
          Item       | On hand | Room | Notes
          Pens       |         | 12
          Clay       | 40
          Glue stick | 2
          Paper      |
          """,
      ),
    ],
  )
  expect report.questions.letter("Oak") == """
    Questions for Oak

    1. {Topic.doubtful.question}
       - your "Glue stick" (A4) and our "Glue"

    2. {Topic.blank.question}
       - Pens, On hand (B2)
       - Paper, On hand (B5)

    3. {Topic.addition.question}
       - "Clay" (A3): 40 in B3
       - "Room" (C1): 12 in C2

    """
}

test "two equally plausible columns produce a question" {
  expect asked(
    "Item | On hand (fall) | On hand (spring)\nPens | 1 | 2\nGlue | 4 | 5\nPaper | 7 | 8"
  ) == [`tied: "On hand": "On hand (fall)" (B1) or "On hand (spring)" (C1)`]
}

test "a row that suits two items equally is asked about for each" {
  sent = sheet("Count", "Item | On hand\nRed pens\nBlue pens\nGlue")
  report = report_on([sent], [sheet("Count", "Item | On hand\nPens | 4\nGlue | 1")])
  expect report.entries.map(entry => entry.answer.status) == [:tied, :tied, :collected]
  expect outline(report.questions) == [
    `tied: "Red pens": "Pens" (A2), which could also be another of ours`,
    `tied: "Blue pens": "Pens" (A2), which could also be another of ours`,
  ]
}

test "a column that's all blank is one case" { expect asked(blank) == [`blank: all of "On hand"`] }

test "odd cells are quoted back to the school" {
  expect asked("""
    Item  | Unit | On hand
    Pens  | each | lots
    Glue  | each | #REF!
    Paper | ream | 4 =SUM([.C2:.C3])

          |      | 6
    """)
    == [
      `changed: Pens, Unit: "each" (B2), where we had "box"`,
      "addition: no label: 6 in C6",
      `unclear: Pens, On hand: "lots" (C2)`,
      "formula: Glue, On hand (C3)",
      "mixed: Paper, On hand (C4)",
    ]
}

test "a row that adds up its neighbors without saying so is asked about" {
  expect asked("Item | On hand\nPens | 1\nGlue | 4\nMisc | 5\nPaper | 7")
    == [`sum: "Misc" (A4): 5 in B4`]
}

test "the district's own numbers aren't additions, but the same number in another column is" {
  sent = "| Item | On hand\n1 | Pens\n2 | Glue\n\n| Year | 2027"
  filled = "| Item | On hand\n1 | Pens | 5\n2 | Glue | 9\n\n| Year | 2027"
  for (more, expected) in [("", ""), ("\n| | 2", "addition: no label: 2 in C6")] {
    expect outline(questions_about(sent, filled + more)).join("\n") == expected
  }
}

test "what wasn't found, or wasn't read, is asked about" {
  extra = sheet("Extra", "We also have | 3 easels")
  expect asked_of_file([extra])
    == [`unread_sheet: "Extra"`, `missing: everything on our sheet "Count"`]
  expect asked_of_file([sheet("Mine", "Item | On hand\nPens | 1\nGlue"), extra])
    == [`unread_sheet: "Extra"`, `missing: "Paper"`, "blank: Glue, On hand (B3 on Mine)"]
}

type Span = Int where 1 <= it <= 3
type Spans = List<Span> where 1 <= it.size <= 3

test "each rival is named by its label's cell, or by its own line if it shares that" (
  spans: Spans,
  is_item: Bool,
  is_transposed: Bool,
  has_other_sheet: Bool,
) {
  // The label is repeated from the third line of the table, and each is merged over its span.
  (label, merged) = if is_item { ("Pens", "^") } else { ("On hand", "<") }
  runs_down = is_item != is_transposed
  on_sheet = if has_other_sheet { " on Art" } else { "" }
  var repeats = List<Text>(), choices = List<Text>()
  for span in spans {
    for offset in 0..span {
      (letter, number) = ("CDEFGHIJK".char_list()[repeats.size], repeats.size + 3)
      cell = if runs_down { "A{number}" } else { "{letter}1" }
      line = if runs_down { "row {number}" } else { "column {letter}" }
      choices.push("\"{label}\" ({if span == 1 { cell } else { line }}{on_sheet})")
      repeats.push(if offset == 0 { label } else { merged })
    }
  }

  var items: List<Text> = ["Glue"], fields: List<Text> = ["Notes"]
  items.append(if is_item { repeats } else { ["Pens"] })
  fields.append(if is_item { ["On hand"] } else { repeats })
  var rows: List<List<Text>> = [["Item"] + fields]
  for item in items + ["Paper"] { rows.push([item] + fields.map(_ => "1")) }

  var sheets: List<Sheet> = [sheet("Art", samples.picture(rows, is_transposed))]
  if has_other_sheet { sheets.push(sheet("Spare", "")) }
  expect asked_of_file(sheets)
    == if choices.size == 1 { [] } else { ["tied: \"{label}\": {choices.join(" or ")}"] }
}

test "a column that's split without merging is named by the cells that it has" {
  expect asked("Item | On hand\n| New | Used\nPens | 1 | 2\nGlue | 4 | 5\nPaper | 7 | 8")[1]
    == `tied: "On hand": "On hand" (B1) or "Used" (C2)`
}

test "a missing item that's in two of our tables is asked about for each" {
  sent = [sheet("Office", "Item | On hand\nPens\nTape"), sheet("Art", "Item | On hand\nPens\nClay")]
  sheets = [sheet("Office", "Item | On hand\nTape | 1"), sheet("Art", "Item | On hand\nClay | 2")]
  expect outline(report_on(sent, sheets).questions)
    == [`missing: "Pens" from our sheet "Office"`, `missing: "Pens" from our sheet "Art"`]
}

test "the district's notes may mention its headings, above the table or below it" {
  notes = each(
    "Supply count | | Date",
    "Signed: | | Date:\n\nReturn by Friday",
    "| | Date | when it was counted\n\nReturn by Friday",
    "| Qty | what's on the shelf\n| Date | when it was counted",
    "Key: | Qty | Date\nMeans: | what's on the shelf | when it was counted",
  )

  pages = ["Pens\nGlue", "Pens | 1 | Monday | 0\nGlue | 3 | Friday | 2"][..].map(rows => {
    table = "Item | Qty | Date | Damaged\n{rows}"
    ("{notes}\n\n{table}", "{table}\n\n{notes}")
  })

  (sent, filled) = each((pages[0].0, pages[1].0), (pages[0].1, pages[1].1))
  report = report_on([sheet("Count", sent)], [sheet("Count", filled)])
  expect report.entries.map(entry => entry.answer.status) == List.filled(6, Status.collected)
  expect outline(report.questions).is_empty()
}

test "rivals that share a label cell are named by their columns or rows" with scenarios {
  returned: List<(Text, Text)> = [
    (
      "Oak",
      """
        Item        | On hand | <    | To order
                    | New     | Used
        Pencils     | 10      | 1    | 1
        Pens        | 20      | 1    | 2
        Glue sticks | 35      | 1    | 4
        Copy paper  | 47      | 1    | 9
        """,
    ),
    (
      "Elm",
      side_by_side([
        "Item,Pencils,^,Pens,Glue sticks,Copy paper",
        "On hand,10,5,20,35,47",
        "To order,1,1,2,4,9",
      ]),
    ),
  ]

  with_files(side_by_side([item_column, "On hand", "To order"]), returned, files => {
    expect summary_of(files) == [
      `The blank's sheet "Supplies" asks about 4 items: On hand, To order`,
      "Oak: 4 of 8 collected, 2 questions",
      "Elm: 6 of 8 collected, 1 question",
    ]
    expect cases_for("Oak")[0] == `"On hand": "On hand" (column B) or "On hand" (column C)`
    expect cases_for("Elm") == [`"Pencils": "Pencils" (row 2) or "Pencils" (row 3)`]
  })
}
