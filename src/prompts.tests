// Tries a blank's prompts in every place, on a school that fills them in along with its counts.
import server/scenarios
import ./areas
import ./commands { letter_to, summary_of, with_files }
import ./fods { Sheet }
import ./questions { Question, Questions }
import ./replies { Row }
import ./reports { questions_about, report_on, values_of }
import ./samples

type Position = above | between | between_headings | below | beside | cover
type Turn = upright | table_alone | whole_sheet

fn split_rows(picture: Str) -> List<List<Text>> {
  picture.lines().map(line => {
    var row = line.split('|').map(text => "{text.trim()}")
    row.grow_to(12, "")
    row
  })
}

// Without a `reply`, it's the blank. "Item" and "Date" are headings as well as prompts.
fn sheets(place: Position, has_codes: Bool, turn: Turn, reply: Text?) -> List<Sheet> {
  var rows: List<Text> = ["Item | On hand | Date"]
  for at, item in ["Pens", "Glue", "Tape", "Clay"] {
    rows.push(if reply is none { "{item} | |" } else { "{item} | {3.pow(at)} | Monday" })
  }

  for at, edit row in rows {
    if has_codes { row = "{if at == 0 { "Code" } else { "A-{at}" }} | {row}" }
  }

  if turn is :table_alone {
    turned = samples.picture(split_rows(rows.join("\n")), is_transposed: true)
    rows = turned.lines().first_items(4).map(line => "{line}")
  }

  typed = reply else ""
  prompts: List<Text> = [
    "Signed: | {typed} | Date: | {typed}",
    "Item: | {typed} | Phone: | {typed}",
  ]
  match place {
    :above => rows = prompts + [""] + rows
    :between => rows = rows[..3] + [""] + prompts + [""] + rows[3..]
    :between_headings => rows = rows[..3] + [""] + prompts + rows[..1] + rows[3..]
    :below => rows += prompts
    :beside => for at, line in prompts { rows[at + 1] += " | | {line}" }
    :cover => {}
  }

  table = samples.picture(split_rows(rows.join("\n")), turn is :whole_sheet)
  var all: List<Sheet> = [samples.sheet("Count", table)]
  if place is :cover { all.push(samples.sheet("Cover", prompts.join("\n"))) }
  all
}

test "whatever is typed beside a prompt is listed, and changes no answer and raises no question" {
  (place, has_codes, turn) = (each(Position.all), each(false, true), each(Turn.all))

  // A table with prompts inside it can't be turned without them.
  if turn is :table_alone and place is :between | :between_headings | :beside { return }

  // The last three could pass for a subtotal, an item or a heading.
  reply: Text = each("Ann Lee", "555-0100", "36", "Spare pens", "In stock")
  report =
    report_on(sheets(place, has_codes, :upright, none), sheets(place, has_codes, turn, reply))
  expect values_of(report).join(" ") == "1 Monday 3 Monday 9 Monday 27 Monday"
  expect report.questions.asked.map(question => question.case) == []
  expect report.questions.passed_over.count(line => line.contains(": {reply} in ")) == 4
  expect report.questions.passed_over.size == 4
}

fn Questions.cases(self) -> List<Text> { @asked.map(question => question.case) }

const blank = "Item | On hand\nPens\nGlue"
const filled = "Item | On hand\nPens | 1\nGlue | 4"

test "a prompt that invites more supplies is asked about" {
  prompt = each("Other items:", "OTHERS:", "Additional supplies:", "Anything else:")
  expect questions_about("{blank}\n\n{prompt}", "{filled}\n\n{prompt} | glitter").cases()
    == ["\"{prompt}\" (A5): glitter in B5"]
  expect questions_about("{blank}\n\nBrother:", "{filled}\n\nBrother: | Tom").cases() == []
}

test "a section's name, or a label of the school's own, is no prompt" {
  expect questions_about("{blank}\nArt:\nClay", "{filled}\nArt: | 7\nClay | 9").cases()
    == [`"Art:" (A4): 7 in B4`]
  expect questions_about("{blank}\n\nSigned:", "{filled}\n\nGlitter: | 7").cases()
    == [`"Glitter:" (A5): 7 in B5`]
}

test "a prompt may be answered in its own cell, or not at all" {
  sent = "{blank}\n\nSigned: | | Date:\nDue: | Friday"
  questions = questions_about(sent, "{filled}\n\nSigned: | | Date: Jan 5\nDue: | Friday")
  expect questions.cases() == []
  expect questions.passed_over == [`"Date: Jan 5" (C5)`]
}

test "a heading or an answer that reads like a prompt is still part of the table" {
  questions = questions_about(
    "Item | Date | On hand\nPens\nGlue\n\nDate:",
    "Item | Date: | On hand | Shelf\nPens | Date: | 1 | top\nGlue | Monday | lots",
  )

  expect questions.cases() == [`"Shelf" (D1): top in D2`, `Glue, On hand: "lots" (C3)`]
  expect questions.passed_over == []
}

test "headings are still followed when their row begins with a colon, or with a prompt" {
  top = "Item | On hand | To order\nPens"
  sent = each("{top}\nArt: | On hand | To order\nClay", "{top}\nClay\n\nArt:")
  returned = samples.sheet("Count", "{top} | 1 | 2\nArt: | To order | On hand\nClay | 4 | 30")
  expect values_of(report_on([samples.sheet("Count", sent)], [returned])).join(" ") == "1 2 30 4"
}

test "a section's name is no prompt, even with the district's words beside it" {
  questions = questions_about("{blank}\nArt: | | see closet\nClay", "{filled}\nArt: | 7\nClay | 9")
  expect questions.cases() == [`"Art:" (A4): 7 in B4`]
}

test "other items are asked about above the table too" {
  sent = "Other items: | | | Signed:\n\n{blank}"
  expect questions_about(sent, "Other items: | | | Signed:\n\n{filled}") == Questions {}
  expect questions_about(sent, "Other items: | Glitter | 4 | Signed: | Ann\n\n{filled}").cases()
    == [`"Other items:" (A1): Glitter in B1, 4 in C1`]
  expect questions_about(sent, "Other items: glitter\n\n{filled}").cases()
    == [`"Other items: glitter" (A1)`]
}

test "what the district printed beside other items isn't asked about" {
  prompt = "Other items: | (if any)"
  expect questions_about("{prompt}\n\n{blank}", "{prompt}\n\n{filled}") == Questions {}
}

test "other items are asked about above a table that's turned, with or without them" {
  (margin, typed) = (each("", "|", "| | |"), each("", "Glitter"))
  prompt = "Other items: | {typed}"
  returned = if each(false, true) {
    rows = filled.lines().map(line => "{margin}{line}").join("\n")
    samples.picture(split_rows("{prompt}\n\n{rows}"), is_transposed: true)
  } else {
    "{prompt}\n\n{margin}Item | Pens | Glue\n{margin}On hand | 1 | 4"
  }

  cases = questions_about("Other items:\n\n{blank}", returned).cases()
  expect cases.size == if typed == "" { 0 } else { 1 }
  expect cases.all(case => case.starts_with(`"Other items:" (A1): Glitter in `))
}

test "other items in the prompt's own cell are asked about once, above or below the table" {
  (is_above, turn, margin) = (each(false, true), each(Turn.all), each("", "| | |"))
  typed = each("", "glitter", "red pens", "2 easels in total")
  prompt = "Other items: {typed}".trim()
  table = if turn is :table_alone { "Item | Pens | Glue\nOn hand | 1 | 4" } else { filled }
  rows = table.lines().map(line => "{margin}{line}").join("\n")

  // Below the table, the prompt stays under its first column.
  picture = if is_above {
    "{prompt}\nCompleted by: Ann\n\n{rows}"
  } else {
    "{rows}\n\n{margin}{prompt}\n{margin}Completed by: Ann"
  }

  sent = samples.sheet("Count", "{blank}\n\nOther items:\nCompleted by:")
  sheet = samples.sheet("Count", samples.picture(split_rows(picture), turn is :whole_sheet))
  report = report_on([sent], [sheet])
  cell = sheet.cells.first_where(each => each.text == prompt) else panic("it was written")
  addresses: List<Text> = if typed == "" { [] } else { [areas.address(cell.row, cell.column)] }
  expect values_of(report) == ["1", "4"]
  expect report.questions.asked.keys()
    == addresses.map(at => Question { topic: :addition, case: "\"{prompt}\" ({at})" })
  expect report.open
    == addresses.map(at => Row { table: "Count", sheet: "Count", cell: at, found: prompt })
}

test "what's typed in a prompt's own cell and beside it is one addition" {
  (sent, typed) = ("{blank}\n\nOther items:", "Other items: glitter | 7")
  expect questions_about(sent, "{filled}\n\n{typed}").cases()
    == [`"Other items: glitter" (A5): 7 in B5`]
  table = each("{filled}", "| | Item | Pens | Glue\n| | On hand | 1 | 4")
  expect questions_about(sent, "{typed}\n\n{table}").cases()
    == [`"Other items: glitter" (A1): 7 in B1`]
}

test "other items in the prompt's own cell are asked about in any place around the table" {
  (place, has_codes, turn) = (each(Position.all), each(false, true), each(Turn.all))
  if place is :cover or (turn is :table_alone and place is :between | :between_headings | :beside) {
    return
  }

  (prompt, typed) = (each("Signed:", "Date:", "Item:", "Phone:"), "Other items: glitter")
  var sent = sheets(place, has_codes, :upright, none), returned = sheets(place, has_codes, turn, "")
  for edit cell in sent[0].cells {
    if cell.text == prompt { cell.text = "Other items:" }
  }

  edit cell = returned[0].cells.first_where(each => each.text == prompt) else panic("it's there")
  cell.text = typed
  at = areas.address(cell.row, cell.column)
  report = report_on(sent, returned)
  expect values_of(report).join(" ") == "1 Monday 3 Monday 9 Monday 27 Monday"
  expect report.questions.asked.keys()
    == [Question { topic: :addition, case: "\"{typed}\" ({at})" }]
  expect report.open == [Row { table: "Count", sheet: "Count", cell: at, found: typed }]
}

test "an answer that begins like a prompt is no addition" {
  sent = "Item | On hand | Notes\nPens\nGlue\n\nOther:"
  expect questions_about(sent, "Item | On hand | Notes\nPens | 1 | Other: red\nGlue | 4")
    == Questions {}
}

test "a prompt that's also a heading doesn't make a row of headings beside other items" {
  sent = "Item | On hand | Date\nPens\nGlue\n\nOther items: | | Date:\n\nTape\nClay"
  var returned = "{sent}"
  for at, item in ["Pens", "Glue", "Tape", "Clay"] {
    returned = returned.replace(item, "{item} | {3.pow(at)} | Monday")
  }

  expect questions_about(sent, returned) == Questions {}
}

// With "" for each answer, it's the blank.
fn with_prompts(school: Str, other: Str) -> Text {
  answers = ["555-0100", "10 | 1", "20 | 2", "35 | 4", "47 | 9", "Front office", "Jan 5"][..].map(
    text => if school == "" { "" } else { "{text}" }
  )

  """
    *Winter supply count
    School:       | {school} | Phone: | {answers[0]}

    Item          | On hand | To order
    Pencils       | {answers[1]}
    Pens          | {answers[2]}

    Item          | On hand | To order
    Glue sticks   | {answers[3]}
    Copy paper    | {answers[4]}

    Other items:  | {other}
    Completed by: | {answers[5]} | Date: | {answers[6]}
    """
}

test "a school that signs isn't questioned, unless it names other items" with scenarios {
  returned: List<(Text, Text)> = [
    ("Adams", with_prompts("Adams", "")),
    ("Lincoln", with_prompts("Lincoln", "glitter")),
  ]

  with_files(with_prompts("", ""), returned, files => {
    expect summary_of(files) == [
      `The blank's sheet "Supplies" asks about 4 items: On hand, To order`,
      "Adams: 8 of 8 collected, 0 questions",
      "Lincoln: 8 of 8 collected, 1 question",
    ]
    expect letter_to("Lincoln") == [
      `addition: "Other items:" (A12): glitter in B12`,
      `passed over: "Completed by:" (A13): Front office in B13`,
      `passed over: "Date:" (C13): Jan 5 in D13`,
      `passed over: "Phone:" (C2): 555-0100 in D2`,
      `passed over: "School:" (A2): Lincoln in B2`,
    ]
  })
}

test "a table may be turned with its prompts, or without them" with scenarios {
  (names, who) = ("Item | Pencils | Glue | Tape", "Front office")
  signed = "Completed by: | {who}"
  returned: List<(Text, Text)> = [
    ("Ash", "Other items:\n\n{names}\nOn hand | 1 | 3 | 9\n\n{signed}"),
    ("Elm", "Other items: | | {names} | | Completed by:\n| | On hand | 10 | 30 | 90 | | {who}"),
    ("Oak", "Other items: | glitter\n\n{names}\nOn hand | 100 | 300 | 900\n\n{signed}"),
  ]

  sent = "Other items:\n\nItem | On hand\nPencils\nGlue\nTape\n\nCompleted by:"
  with_files(sent, returned, files => {
    expect summary_of("{files} --totals") == [
      `The blank's sheet "Supplies" asks about 3 items: On hand`,
      "Ash: 3 of 3 collected, 0 questions",
      "Elm: 3 of 3 collected, 0 questions",
      "Oak: 3 of 3 collected, 1 question",
      "Supplies, Pencils, On hand: 111 from 3 schools",
      "Supplies, Glue, On hand: 333 from 3 schools",
      "Supplies, Tape, On hand: 999 from 3 schools",
    ]
  })
}
