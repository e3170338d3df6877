// Runs the real main on the form for replies: what it lists, and what each kind of reply does.
import csv
import sim
import server/scenarios { read_file, read_file_bytes, write_file }
import ./areas
import ./commands {
  cases_for, foot_for, refusal_of, reply_headings, rows_of, summary_of, table_at, text_of,
  type_replies, with_books, with_files, with_sheets,
}
import ./districts { School }
import ./fods { Sheet }
import ./questions { Topic }
import ./samples

const supplies = """
  Item        | Unit | On hand | To order
  Pencils     | box
  Glue sticks | each
  Copy paper  | ream
  Tissues     | box
  """

const lincoln = """
  Item        | Unit | On hand | To order
  Pencils     | box  | 18      | 6
  Easels      |      | 3       | 1
  Glue sticks | each |         | 25
  Copy paper  | ream | 40      | a few
  Kleenex     | box  | 9       | 12
  """

const two_counts = """
  Item        | Unit | On hand (office) | On hand (annex) | To order
  Pencils     | box  | 18               | 4               | 6
  Glue sticks | each | 41               | 7               | 25
  Copy paper  | case | 33               | 1               | 2
  Tissues     | box  | 9                | 5               | 12
  """

const two_items = "Item | On hand\nPens\nGlue"

fn form_for(files: Str) -> List<Text> {
  _ = summary_of(files, out: "first")
  rows_of("first/replies.csv")
}

test "the form has each school's labels, then its changes, then its answers" with scenarios {
  with_files(supplies, [("Lincoln", lincoln), ("Grant", two_counts)], files => {
    expect form_for(files) == [
      "Lincoln,Supplies,Tissues,,Supplies,A6,Kleenex,",
      "Lincoln,Supplies,,,Supplies,A3,Easels,",
      "Lincoln,Supplies,Glue sticks,On hand,Supplies,C4,,",
      "Lincoln,Supplies,Copy paper,To order,Supplies,D5,a few,",
      "Lincoln,Supplies,Tissues,On hand,Supplies,C6,9,",
      "Lincoln,Supplies,Tissues,To order,Supplies,D6,12,",
      "Grant,Supplies,,On hand,Supplies,C1,On hand (office),",
      "Grant,Supplies,,On hand,Supplies,D1,On hand (annex),",
      "Grant,Supplies,Copy paper,Unit,Supplies,B4,case,",
      "Grant,Supplies,Pencils,On hand,,,,",
      "Grant,Supplies,Glue sticks,On hand,,,,",
      "Grant,Supplies,Copy paper,On hand,,,,",
      "Grant,Supplies,Copy paper,To order,Supplies,E4,2,",
      "Grant,Supplies,Tissues,On hand,,,,",
    ]
  })
}

test "a form with nothing to ask has only its headings" with scenarios {
  with_files("Item | On hand | Notes\nPens", [("Oak", "Item | On hand\nPens | 0")], files => {
    expect form_for(files) == []
    expect read_file_bytes("first/replies.csv") == concat(["\u{feff}{reply_headings}\r\n"])
  })
}

test "rivals under one merged label each give their own cell of it" with scenarios {
  (picture, ours, second, found) = each(
    ("Item | On hand | <\nPens | 1 | 2\nGlue | 4 | 9", ",On hand", "B1 C1", "On hand"),
    ("Item | Pens | Glue\nOn hand | 1 | 4\n^ | 2 | 9", ",On hand", "A2 A3", "On hand"),
    ("Item | On hand\nPens | 1\n^ | 2\nGlue | 9", "Pens,", "A2 A3", "Pens"),
    ("Item | Pens | < | Glue\nOn hand | 1 | 2 | 9", "Pens,", "B1 C1", "Pens"),
  )

  with_files(two_items, [("Oak", picture)], files => {
    expect form_for(files)[..2]
      == second.words().map(cell => "Oak,Supplies,{ours},Supplies,{cell},{found},")
  })
}

test "a sum or an addition has a row if it has a label, and a total has none" with scenarios {
  returned = """
    Other items: | Glitter

    Item  | On hand
    Pens  | 2
    Glue  | 3
    Both  | 5
    Total | 5
          | 70
    """
  with_files("Other items:\n\n{two_items}", [("Oak", returned)], files => {
    expect form_for(files)
      == ["Oak,Supplies,,,Supplies,A1,Other items:,", "Oak,Supplies,,,Supplies,A6,Both,"]
  })
}

test "a cell that gives no value still has its text in the form" with scenarios {
  with_files(two_items, [("Oak", "Item | On hand\nPens | #REF!\nGlue | -")], files => {
    expect form_for(files) == [
      `"Oak","Supplies","Pens","On hand","Supplies","B2","#REF!",""`,
      `"Oak","Supplies","Glue","On hand","Supplies","B3","'-",""`,
    ]
  })
}

// Returns the summary after its first line, having checked that the new form changes nothing.
fn summary_with(files: Str, rows: [Text], exit_code: Int = 0) -> List<Text> {
  summary = summary_of(type_replies(files, rows), "out", exit_code)
  again = summary_of("{files} --replies out/replies.csv", "again", exit_code).join("\n")
  expect again.ends_with(" used, 0 out of date")
  expect again.cut_text(" used, ").0 == summary.join("\n").cut_text(" used, ").0
  expect read_file("again/replies.csv") == read_file("out/replies.csv")
  expect values_in("again") == values_in("out")
  for file in files.words().list()[1..] {
    letter = "questions/{file.trim_suffix(".fods")}.txt"
    expect read_file("again/{letter}") == read_file("out/{letter}")
  }

  copy summary[1..]
}

// Each answer's value, unconfirmed value and status.
fn values_in(folder: Str) -> List<Text> {
  table_at("{folder}/combined.csv").map(row => row[4..7].join(","))
}

const pens_blank = "Item | On hand\nPens\nGlue | 4"

test "a replied answer cites its own cell, even in place of a collected one" with scenarios {
  with_files(two_items, [("Oak", pens_blank), ("Elm", pens_blank)], files => {
    expect summary_with(files, [
      "Oak,Supplies,Glue,On hand,Supplies,B3,4, 14.5 ",
      "",
      "Nobody,,,,,,\"two\nlines\", ",
      "Oak,Supplies,Pens,On hand,Supplies,B2,,0,,",
      "Oak,Supplies,Pens,On hand,,,,0",
      "Elm,Supplies,Pens,On hand",
    ])
      == [
        "Oak: 2 of 2 collected, 0 questions",
        "Elm: 1 of 2 collected, 1 question",
        "Replies: 3 used, 0 out of date",
      ]
    expect rows_of("out/combined.csv")[..3] == [
      "Oak,Supplies,Pens,On hand,0,,replied,typed.csv,,H5",
      "Oak,Supplies,Glue,On hand,14.5,,replied,typed.csv,,H2",
      "Elm,Supplies,Pens,On hand,,,blank,Elm.fods,Supplies,B2",
    ]
    expect rows_of("out/replies.csv") == [
      "Oak,Supplies,Glue,On hand,Supplies,B3,4,14.5",
      "Oak,Supplies,Pens,On hand,Supplies,B2,,0",
      "Oak,Supplies,Pens,On hand,,,,0",
      "Elm,Supplies,Pens,On hand,Supplies,B2,,",
    ]
  })
}

test "an answer follows its cell, and is out of date once that changes" with scenarios {
  with_files(two_items, [("Oak", "Item | On hand\nGlue | 7\nPens | 180")], files => {
    expect summary_with(files, [
      "Oak,Supplies,Glue,On hand,Supplies,B3,,0",
      "Oak,Supplies,Pens,On hand,Supplies,B2,180,18",
      "Oak,Supplies,Pens,On hand,Supplies,B2,7,19",
    ])
      == [
        "Oak: 2 of 2 collected, 0 questions",
        "Replies: 1 used, 2 out of date",
        "Row 2 is out of date",
        "Row 4 is out of date",
      ]
    expect values_in("out") == ["18,,replied", "7,,collected"]
  })
}

test "text that could run as a formula survives being given back" with scenarios {
  found = each("-", "+ lots", "a,-b", `say "x"`, "é")
  with_files(two_items, [("Oak", "Item | On hand\nPens | {found}\nGlue | 4")], files => {
    row = form_for(files)[0]
    typed = if row.strip_suffix(`""`) is some(start) { "{start}3" } else { "{row}3" }
    expect summary_with(files, [typed])[1] == "Replies: 1 used, 0 out of date"
  })
}

test "once one blank in a column is replied, only the rest are asked about" with scenarios {
  with_files("{two_items}\nTape", [("Oak", "{two_items}\nTape")], files => {
    _ = summary_with(files, ["Oak,Supplies,Glue,On hand,,,,2"])
    expect cases_for("Oak") == ["Pens, On hand (B2)", "Tape, On hand (B4)"]
  })
}

test "a count takes only digits, whichever school shows it to be one" with scenarios {
  reply = each("about 3", "yes", "-1", "1.2.3", ".", "1e3", `"1,200"`, "٣")
  (oak, elm) = each(
    (pens_blank, "Item | On hand\nPens | few\nGlue | many"),
    (two_items, pens_blank),
    ("Item | On hand | <\nPens | 1 | 2\nGlue | 4 | 9", two_items),
  )

  with_files(two_items, [("Oak", oak), ("Elm", elm)], files => {
    expect refusal_of(type_replies(files, ["Oak,Supplies,Pens,On hand,,,,{reply}"]))
      == "typed.csv: row 2: a count has to be digits, with or without a decimal point"
  })
}

test "replies don't make a field a count, and other fields take any words" with scenarios {
  top = "Item | Room | Notes\nPens"
  with_files("{top}\nGlue\nTape", [("Oak", "{top} | Office | 5\nGlue\nTape")], files => {
    _ = summary_with(files, [
      "Oak,Supplies,Glue,Room,,,,12",
      "Oak,Supplies,Tape,Room,,,,14",
      "Oak,Supplies,Tape,Notes,,,,No",
    ])
    expect values_in("out") == [
      "Office,,collected", "5,,collected", "12,,replied", ",,blank", "14,,replied", "No,,replied",
    ]
  })
}

test "a row that's unknown, unsuitable or contradictory is refused" with scenarios {
  (row, why) = each(
    ("Elm,Supplies,Pens,On hand,,,,1", `there's no school "Elm" in this run`),
    ("Oak,Art,Pens,On hand,,,,1", `the blank has no table "Art"`),
    ("Oak,Supplies,Clay,On hand,,,,1", `that table has no item "Clay"`),
    ("Oak,Supplies,Pens,Lost,,,,1", `that table has no field "Lost"`),
    ("Oak,Supplies,Glue,On hand,,,,1,200", "it has a cell after the reply"),
    ("Oak,Supplies,Pens,On hand,Supplies,B9,,2", "it contradicts row 2"),
  )

  with_files(two_items, [("Oak", pens_blank)], files => {
    expect refusal_of(type_replies(files, ["Oak,Supplies,Pens,On hand,,,,1", ",,,,,,,", row]))
      == "typed.csv: row 4: {why}"
  })
}

test "a replies file that can't be read, or has other headings, is refused" with scenarios {
  with_files(two_items, [("Oak", pens_blank)], files => {
    command = "{files} --replies typed.csv"
    expect refusal_of(command) == "typed.csv: no such file or folder"
    for text in ["", "school,table\n", "\n{reply_headings}\n", "{reply_headings},more\n"] {
      write_file("typed.csv", text)
      expect refusal_of(command)
        == "typed.csv: its first row has to be the headings {reply_headings}"
    }

    write_file("typed.csv", "{reply_headings}\n\"Oak")
    expect refusal_of(command).starts_with("typed.csv: it isn't a CSV file")
    write_file("typed.csv", concat([reply_headings, [0xe9]]))
    expect refusal_of(command).starts_with("typed.csv: it isn't text in UTF-8")
  })
}

test "a question goes with the last answer that it held back, and not before" with scenarios {
  // Each of these holds back both of the answers for Pens, or both for "On hand".
  (returned, first, second) = each(
    (
      "Item | On hand | Lost\nPens (box) | 1 | 2\nGlue | 4 | 9",
      "Pens,On hand,,,1",
      "Pens,Lost,,,2",
    ),
    ("Item | On hand | Lost\nPens | 1\nPens | 2\nGlue | 4 | 9", "Pens,On hand,,,", "Pens,Lost,,,"),
    ("Item | On hand | Lost\nGlue | 4 | 9", "Pens,On hand,,,", "Pens,Lost,,,"),
    ("Item | Stock | Lost\nPens | 1 | 2\nGlue | 4 | 9", "Pens,On hand,,,1", "Glue,On hand,,,4"),
    (
      "Item | On hand | < | Lost\nPens | 1 | 5 | 2\nGlue | 4 | 3 | 9",
      "Pens,On hand,,,",
      "Glue,On hand,,,",
    ),
    ("Item | Lost\nPens | 2\nGlue | 9", "Pens,On hand,,,", "Glue,On hand,,,"),
  )

  rows = [first, second][..each(1, 2)].map(row => "Oak,Supplies,{row},7")
  with_files("Item | On hand | Lost\nPens\nGlue", [("Oak", returned)], files => {
    expect summary_with(files, rows)[0]
      == if rows.size == 2 {
        "Oak: 4 of 4 collected, 0 questions"
      } else {
        "Oak: 3 of 4 collected, 1 question"
      }

    if rows.size == 2 { expect rows_of("out/replies.csv") == rows }
  })
}

test "answers that settle a tie leave the question about a changed unit" with scenarios {
  with_files(supplies, [("Grant", two_counts)], files => {
    rows = ["Pencils", "Glue sticks", "Copy paper", "Tissues"][..].map(
      item => "Grant,Supplies,{item},On hand,,,,22"
    )
    expect summary_with(files, rows)[0] == "Grant: 7 of 8 collected, 1 question"
    expect cases_for("Grant") == [`Copy paper, Unit: "case" (B4), where we had "ream"`]
  })
}

test "a doubt waits for an optional value, but not for a blank" with scenarios {
  (note, doubts) = each(("", 0), ("upstairs", 1))
  top = "Item | On hand | Lost | Notes"
  with_files("{top}\nPens", [("Oak", "{top}\nPens (box) | 1 | | {note}")], files => {
    _ = summary_with(files, ["Oak,Supplies,Pens,On hand,,,1,12"])
    expect cases_for("Oak")[doubts..] == ["Pens, Lost (C2)"]
  })
}

test "a tie waits for an optional answer only if a rival has one" with scenarios {
  (note, questions) = each(("", "0 questions"), ("upstairs", "1 question"))
  top = "Item | On hand | Notes"
  with_files("{top}\nPens", [("Oak", "{top}\nPens | 1\nPens | 2 | {note}")], files => {
    expect summary_with(files, ["Oak,Supplies,Pens,On hand,,,,3"])[0]
      == "Oak: 1 of 1 collected, {questions}"
  })
}

test "each row of headings is settled by the answers under it" with scenarios {
  with_files(two_items, [("Oak", "Item | Stock\nPens | 1\nItem | Stock\nGlue | 4")], files => {
    _ = summary_with(files, ["Oak,Supplies,Pens,On hand,,,1,12"])
    expect cases_for("Oak") == [`your "Stock" (B3) and our "On hand"`]
  })
}

test "answers settle a table that's lost, or a file that's unreadable" with scenarios {
  (is_readable, count) = (each(false, true), each(1, 2))
  with_files("Item | On hand | Notes\nPens\nGlue", [("Oak", "")], files => {
    if not is_readable { write_file("Oak.fods", "PK") }
    rows = ["Pens", "Glue"][..count].map(item => "Oak,Supplies,{item},On hand,,,,7")
    expect summary_with(files, rows, exit_code: if is_readable { 0 } else { 1 })[0]
      == "Oak: {count} of 2 collected, {(2 - count).with_noun("question", "questions")}"
  })
}

test "a label that got no isn't matched or asked about, but is listed" with scenarios {
  with_files(supplies, [("Lincoln", lincoln)], files => {
    expect summary_with(files, [
      "Lincoln,Supplies,Tissues,,Supplies,A6,Kleenex, NO",
      "Lincoln,Supplies,,,Supplies,A3,Easels,no",
    ]) == ["Lincoln: 4 of 8 collected, 3 questions", "Replies: 2 used, 0 out of date"]
    expect cases_for("Lincoln")[0] == `"Tissues"`
    expect foot_for("Lincoln") == [`"Easels" (A3)`, `"Kleenex" (A6)`]
  })
}

test "a no for one rival leaves the other" with scenarios {
  (returned, row, values) = each(
    ("Item | On hand | <\nPens | 1 | 2\nGlue | 4 | 9", ",On hand,Supplies,B1,On hand", "2 9"),
    ("Item | On hand | <\nPens | 1 | 2\nGlue | 4 | 9", ",On hand,Supplies,C1,On hand", "1 4"),
    ("Item | Pens | Glue | Pens\nOn hand | 1 | 4 | 2", "Pens,,Supplies,B1,Pens", "2 4"),
  )

  with_files(two_items, [("Oak", returned)], files => {
    expect summary_with(files, ["Oak,Supplies,{row},no"])[0] == "Oak: 2 of 2 collected, 0 questions"
    expect values_in("out") == values.words().map(value => "{value},,collected")
  })
}

test "a label that got no for one item may still be another" with scenarios {
  with_files(
    "Item | On hand\nArt paper\nCopy paper",
    [("Oak", "Item | On hand\nPaper | 3")],
    files => {
      _ = summary_with(files, ["Oak,Supplies,Art paper,,Supplies,A2,Paper,no"])
      expect cases_for("Oak") == [`your "Paper" (A2) and our "Copy paper"`, `"Art paper"`]
    },
  )
}

test "a column that isn't our units is no longer compared with them" with scenarios {
  (field, status) = each(("Unit", "4,,collected"), ("", ",4,uncertain match"))
  returned = "Item | UOM | On hand\nPens | box | 1\nGlue | case | 4"
  with_files("Item | Unit | On hand\nPens | box\nGlue | each", [("Oak", returned)], files => {
    _ = summary_with(files, ["Oak,Supplies,,{field},Supplies,B1,UOM,no"])
    expect values_in("out")[1] == status
  })
}

test "no ends the question about a sum, other items or a row with no label" with scenarios {
  returned = "Other items: | Glitter\n\nItem | On hand\nPens | 2\nGlue | 3\nBoth | 5\n | 70"
  with_files("Other items:\n\n{two_items}", [("Oak", returned)], files => {
    rows =
      ["A1,Other items:", "A6,Both", "A7,"][..].map(cell => "Oak,Supplies,,,Supplies,{cell},no")
    expect summary_with(files, rows)[0] == "Oak: 2 of 2 collected, 0 questions"
    expect foot_for("Oak") == [`"Other items:" (A1): Glitter in B1`, `"Both" (A6)`, `"70" (B7)`]
  })
}

test "other items in the prompt's own cell have a label row, and no ends the question"
    with scenarios {
  (table, typed) = ("Item | On hand\nPens | 2\nGlue | 3", "Other items: glitter")
  (returned, cell) = each(
    ("{typed}\n\n{table}", "A1"),
    ("{table}\n\n{typed}", "A5"),
    ("{table}\n\n| | {typed}", "C5"),
  )

  with_files("{two_items}\n\nOther items:", [("Oak", returned)], files => {
    row = "Oak,Supplies,,,Supplies,{cell},{typed},"
    expect form_for(files) == [row]
    expect summary_with(files, ["{row}no"])[0] == "Oak: 2 of 2 collected, 0 questions"
    expect foot_for("Oak") == ["\"{typed}\" ({cell})"]
  })
}

test "a no is out of date if its own cell has changed, and is for one school" with scenarios {
  with_files(supplies, [("Lincoln", lincoln), ("Grant", lincoln)], files => {
    expect summary_with(files, [
      "Lincoln,Supplies,,,Supplies,A4,Easels,no",
      "Lincoln,Supplies,,,Gone,A3,Easels,no",
      "Grant,Supplies,,,Supplies,A3,Easels,no",
    ])
      == [
        "Lincoln: 4 of 8 collected, 4 questions",
        "Grant: 4 of 8 collected, 3 questions",
        "Replies: 1 used, 2 out of date",
        "Row 2 is out of date",
        "Row 3 is out of date",
      ]
  })
}

test "replies settle a whole letter" with scenarios {
  with_files(supplies, [("Lincoln", lincoln)], files => {
    expect summary_with(files, [
      "Lincoln,Supplies,Tissues,,Supplies,A6,Kleenex, Yes",
      "Lincoln,Supplies,,,Supplies,A3,Easels,no",
      "Lincoln,Supplies,Glue sticks,On hand,Supplies,C4,,0",
      `Lincoln,Supplies,Copy paper,To order,Supplies,D5,"a few",3`,
      "Lincoln,Supplies,Tissues,On hand,Supplies,C6,9,",
    ]) == ["Lincoln: 8 of 8 collected, 0 questions", "Replies: 4 used, 0 out of date"]
    expect rows_of("out/combined.csv")[6]
      == "Lincoln,Supplies,Tissues,On hand,9,,collected,Lincoln.fods,Supplies,C6"
  })
}

test "a yes beats its rivals, which are listed and not asked about" with scenarios {
  (returned, row, values, loser) = each(
    (
      "Item | On hand | <\nPens | 1 | 2\nGlue | 4 | 9",
      ",On hand,Supplies,B1,On hand",
      "1 4",
      `"On hand" (B1)`,
    ),
    (
      "Item | Stock | <\nPens | 1 | 2\nGlue | 4 | 9",
      ",On hand,Supplies,C1,Stock",
      "2 9",
      `"Stock" (B1)`,
    ),
    (
      "Item | Pens | Glue | Pens\nOn hand | 1 | 4 | 2",
      "Pens,,Supplies,D1,Pens",
      "2 4",
      `"Pens" (B1)`,
    ),
    (
      "Item | On hand\nPens | 1\nGlue | 4\nBiros | 9",
      "Pens,,Supplies,A4,Biros",
      "9 4",
      `"Pens" (A2)`,
    ),
    (
      "Item | On hand\nInk | 1\nGlue | 4\nBiros | 9",
      "Pens,,Supplies,A4,Biros",
      "9 4",
      `"Ink" (A2)`,
    ),
    (
      "Item | On hand | Mine\nPens | 1 | 2\nGlue | 4 | 9",
      ",On hand,Supplies,C1,Mine",
      "2 9",
      `"On hand" (B1)`,
    ),
    (
      "Item | On hand\nPens | 1 | 2\nGlue | 4 | 9",
      ",On hand,Supplies,C1,",
      "2 9",
      `"On hand" (B1)`,
    ),
  )

  with_files(two_items, [("Oak", returned)], files => {
    expect summary_with(files, ["Oak,Supplies,{row},yes"])[0]
      == "Oak: 2 of 2 collected, 0 questions"
    expect values_in("out") == values.words().map(value => "{value},,collected")
    expect foot_for("Oak") == [loser]
  })
}

test "an addition that was no rival is still asked about" with scenarios {
  returned = "Item | On hand\nPens | 1\nPens | 3\nRed pens | 9\nGlue | 27"
  with_files(two_items, [("Oak", returned)], files => {
    _ = summary_with(files, ["Oak,Supplies,Pens,,Supplies,A2,Pens,yes"])
    expect cases_for("Oak") == [`"Red pens" (A4): 9 in B4`]
  })
}

test "a rival that only came up after one yes loses to the next" with scenarios {
  returned = "Item | On hand\nPaper | 1\nLaser paper | 3\nInkjet paper | 9"
  with_files("Item | On hand\nArt paper\nCopy paper", [("Oak", returned)], files => {
    expect summary_with(files, [
      "Oak,Supplies,Art paper,,Supplies,A2,Paper,yes",
      "Oak,Supplies,Copy paper,,Supplies,A3,Laser paper,yes",
    ])[0] == "Oak: 2 of 2 collected, 0 questions"
  })
}

test "two confirmed rivals still tie, and are quoted in the school's words" with scenarios {
  returned = "Item | On hand\nRed pens | 1\nBlue pens | 3\nGlue | 9"
  with_files(two_items, [("Oak", returned)], files => {
    rows = ["A2,Red pens", "A3,Blue pens"][..].map(cell => "Oak,Supplies,Pens,,Supplies,{cell},yes")
    _ = summary_with(files, rows)
    expect cases_for("Oak") == [`"Pens": "Red pens" (A2) or "Blue pens" (A3)`]
    expect rows_of("out/replies.csv") == rows + ["Oak,Supplies,Pens,On hand,,,,"]
  })
}

test "half of a column that's split under one heading can be confirmed" with scenarios {
  returned = "Item | On hand | | Lost\n | New | Used\nPens | 1 | 2\nGlue | 4 | 9 | 30"
  with_files("Item | On hand | Lost\nPens\nGlue", [("Oak", returned)], files => {
    expect form_for(files).has("Oak,Supplies,,On hand,Supplies,C2,Used,")
    _ = summary_with(files, ["Oak,Supplies,,On hand,Supplies,C2,Used,yes"])
    expect values_in("out") == ["2,,collected", ",,blank", "9,,collected", "30,,collected"]
  })
}

test "what's under a confirmed label is judged as usual" with scenarios {
  (label, cell, outcome) = each(
    ("Kleenex", "", ",,blank"),
    ("Kleenex", "a few", ",a few,not a plain count"),
    ("Kleenex", "7 =[$Art.B2]", ",7,calculated elsewhere"),
    ("Everything", "5 =SUM([.B2:.B3])", ",,subtotal"),
    ("*Everything", "5", ",,subtotal"),
    ("Subtotal", "5", ",,subtotal"),
    ("Kleenex", "5", "5,,collected"),
    ("Kleenex in total", "7", "7,,collected"),
  )

  returned = "Item | On hand\nPens | 2\nGlue | 3\n{label} | {cell}"
  with_files("{two_items}\nTissues", [("Oak", returned)], files => {
    _ = summary_with(files, ["Oak,Supplies,Tissues,,Supplies,A4,{label.trim_prefix("*")},yes"])
    expect values_in("out")[2] == outcome
  })
}

test "a yes lets a sheet be read that had none of our words" with scenarios {
  with_files(two_items, [("Oak", "What | How many\nBiros | 1\nPaste | 4")], files => {
    expect summary_with(files, [
      "Oak,Supplies,Pens,,Supplies,A2,Biros,yes",
      "Oak,Supplies,Glue,,Supplies,A3,Paste,yes",
      "Oak,Supplies,,On hand,Supplies,B1,How many,yes",
    ])[0] == "Oak: 2 of 2 collected, 0 questions"
  })
}

test "a yes doesn't lose a sheet whose names are repeated at the side" with scenarios {
  returned = "Item | On hand | Item\nPens | 1 | Pens\nPaste | 4 | Paste"
  with_files(two_items, [("Oak", returned)], files => {
    _ = summary_with(files, ["Oak,Supplies,Glue,,Supplies,A3,Paste,yes"])
    expect values_in("out") == ["1,,collected", "4,,collected"]
  })
}

test "a yes about a cell that holds a value never changes that value" with scenarios {
  (ours, returned) = (each("Glue,", ",Room"), "Item | Room\nPens | Office\nGlue | Gym")
  with_files("Item | Room\nPens\nGlue", [("Oak", returned)], files => {
    _ = summary_with(files, ["Oak,Supplies,{ours},Supplies,B2,Office,yes"])
    expect values_in("out") == ["Office,,collected", "Gym,,collected"]
  })
}

test "an answer is compared with the cell that's found after a yes" with scenarios {
  with_files(two_items, [("Oak", "Item | On hand | <\nPens | 1 | 2\nGlue | 4 | 9")], files => {
    expect summary_with(files, [
      "Oak,Supplies,Pens,On hand,,,,3",
      "Oak,Supplies,Glue,On hand,,,9,13",
      "Oak,Supplies,,On hand,Supplies,C1,On hand,yes",
    ])[1..] == ["Replies: 2 used, 1 out of date", "Row 2 is out of date"]
    expect values_in("out") == ["2,,collected", "13,,replied"]
  })
}

test "a yes or a no that's unsuitable or contradictory is refused" with scenarios {
  (row, why) = each(
    ("Pens,,Supplies,A3,Glue,12", "a label takes only yes or no"),
    (",,Supplies,A3,Glue,yes", "a yes has to name the item or the field"),
    ("Pens,,,A3,Glue,no", "a yes or a no has to name a sheet"),
    ("Pens,,Supplies,,Glue,yes", "a yes or a no has to name a cell"),
    ("Glue,,Supplies,A2,Pens,yes", "it contradicts row 2"),
    (",On hand,Supplies,$A$2,Pens,yes", "it contradicts row 2"),
    ("Pens,,Supplies,A2,Pens,no", "it contradicts row 2"),
  )

  with_files(two_items, [("Oak", pens_blank)], files => {
    expect refusal_of(type_replies(files, [
      "Oak,Supplies,Pens,,Supplies,A2,Pens,yes",
      "Oak,Supplies,{row}",
    ])).starts_with("typed.csv: row 3: {why}")
  })
}

test "replies about one cell needn't contradict each other" with scenarios {
  with_files(two_items, [("Oak", pens_blank)], files => {
    expect summary_with(files, [
      "Oak,Supplies,Pens,,Supplies,A2,Pens,yes",
      "Oak,Supplies,Pens,,Supplies,A2,Pens,YES",
      "Oak,Supplies,Glue,,Supplies,A2,Pens,no",
      "Oak,Supplies,Glue,,Supplies,A2,Paste,yes",
    ])[1] == "Replies: 3 used, 1 out of date"
  })
}

test "a yes for a heading and one for a changed unit settle that school alone" with scenarios {
  with_files(supplies, [("Adams", two_counts), ("Roosevelt", two_counts)], files => {
    expect summary_with(files, [
      "Roosevelt,Supplies,,On hand,Supplies,C1,On hand (office),yes",
      "Roosevelt,Supplies,,On hand,Supplies,D1,On hand (annex),",
      "Roosevelt,Supplies,Copy paper,Unit,Supplies,B4,case,yes",
    ])
      == [
        "Adams: 3 of 8 collected, 2 questions",
        "Roosevelt: 8 of 8 collected, 0 questions",
        "Replies: 2 used, 0 out of date",
      ]
  })
}

const with_units = "Item | Unit | On hand\nPens | box\nGlue | box\nTape | roll"

test "a yes for a merged unit counts for the items that have the same words of ours"
    with scenarios {
  (items, left) = each(("Pens", ["Tape"]), ("Tape", ["Pens", "Glue"]), ("Glue Tape", List<Text>()))
  returned = "Item | Unit | On hand\nPens | case | 1\nGlue | ^ | 3\nTape | ^ | 9"
  with_files(with_units, [("Oak", returned)], files => {
    _ = summary_with(
      files,
      items.words().map(item => "Oak,Supplies,{item},Unit,Supplies,B2,case,yes"),
    )
    expect cases_for("Oak").map(case => "{case.cut(',').0}") == left
  })
}

test "a yes for one item's unit doesn't pass to an item that has taken its row" with scenarios {
  returned = "Item | Unit | On hand\nGlue | case | 1\nPens | case | 3\nTape | roll | 9"
  with_files(with_units, [("Oak", returned)], files => {
    _ = summary_with(files, ["Oak,Supplies,Pens,Unit,Supplies,B2,case,yes"])
    expect values_in("out") == [",3,uncertain match", ",1,uncertain match", "9,,collected"]
  })
}

test "a change takes only yes, and its own cell is for one item" with scenarios {
  (row, why) = each(
    ("Glue,Unit,Supplies,B3,box,no", "a change takes only yes"),
    ("Glue,Unit,Supplies,B3,box,each", "a change takes only yes"),
    ("Glue,Unit,Supplies,B2,case,yes", "it contradicts row 2"),
    ("Glue,,Supplies,B2,case,yes", "it contradicts row 2"),
    ("Glue,Value,Supplies,D3,,5", "the blank calculates that"),
  )

  blank = "Item | Unit | On hand | Value\nPens | box | | 0 =[.C2]*2\nGlue | box | | 0 =[.C3]*2"
  with_files(blank, [("Oak", "Item | Unit | On hand\nPens | case | 1\nGlue | box | 3")], files => {
    rows: List<Text> = ["Oak,Supplies,Pens,Unit,Supplies,B2,case,yes", "Oak,Supplies,{row}"]
    expect refusal_of(type_replies(files, rows)).starts_with("typed.csv: row 3: {why}")
  })
}

const three_rows = """
  Item        | Unit | On hand | To order
  Pencils     | box  | 18      | 6
  Glue sticks | each | 41      | 25
  Copy paper  | ream | 33      | 2
  """

test "the office may name the item itself, but a blank or a subtotal stays out" with scenarios {
  grant = three_rows.replace("Glue sticks | each | 41      | 25\n", "")
  returned: List<(Text, Text)> = [
    ("Adams", "{three_rows}\nKleenex | box | 9 | 12"),
    ("Grant", "{grant}\nTissues | box | 9 | 12\nElmer's | each | 41"),
    ("Hayes", "{three_rows}\nEverything | box | 92 =SUM([.C2:.C4]) | 33 =SUM([.D2:.D4])"),
  ]

  with_files(supplies, returned, files => {
    expect summary_with(files, [
      "Adams,Supplies,Tissues,,Supplies,A5,Kleenex,no",
      "Grant,Supplies,Glue sticks,,Supplies,A5,Elmer's,yes",
      "Hayes,Supplies,Tissues,,Supplies,A5,Everything,yes",
    ])
      == [
        "Adams: 6 of 8 collected, 1 question",
        "Grant: 7 of 8 collected, 1 question",
        "Hayes: 6 of 8 collected, 1 question",
        "Replies: 3 used, 0 out of date",
      ]
  })
}

test "a school's new file keeps only the replies that still fit it" with scenarios {
  returned = """
    Item        | Unit | On hand | To order
    Glue sticks | each | 7       | 25
    Pencils     | box  | 180     | 6
    Copy paper  | ream | 33      | 2
    Wipes       | box  | 9       | 12
    """
  with_files(supplies, [("Lincoln", returned)], files => {
    expect summary_with(files, [
      "Lincoln,Supplies,Tissues,,Supplies,A5,Kleenex,yes",
      "Lincoln,Supplies,Tissues,On hand,Supplies,C5,9,",
      "Lincoln,Supplies,Pencils,On hand,Supplies,C2,180,18",
      "Lincoln,Supplies,Glue sticks,On hand,Supplies,C3,,0",
    ])
      == [
        "Lincoln: 6 of 8 collected, 1 question",
        "Replies: 1 used, 2 out of date",
        "Row 2 is out of date",
        "Row 5 is out of date",
      ]
  })
}

test "a label in a tie can't be confirmed for both of its items" with scenarios {
  returned = "Item | On hand\nPaper | 3"
  with_files("Item | On hand\nArt paper\nCopy paper", [("Lincoln", returned)], files => {
    rows = form_for(files)[..2].map(row => "{row}yes")
    expect refusal_of(type_replies(files, rows)) == "typed.csv: row 3: it contradicts row 2"
  })
}

test "the form offers each part of a split item, and a yes or a no chooses" with scenarios {
  split =
    "Item | Shelf | Room | On hand\nPens | top | Art | 7\n | | Gym | 50\nGlue | top | Art | 13"
  (reply, value) =
    each(("A2,Pens,yes", "7"), ("C3,Gym,no", "7"), ("C3,Gym,yes", "50"), ("A3,,yes", "50"))
  with_files(two_items, [("Oak", split)], files => {
    expect form_for(files)[..2]
      == ["Oak,Supplies,Pens,,Supplies,A2,Pens,", "Oak,Supplies,Pens,,Supplies,C3,Gym,"]
    _ = summary_with(files, ["Oak,Supplies,Pens,,Supplies,{reply}"])
    expect values_in("out") == ["{value},,collected", "13,,collected"]
  })
}

test "a yes for a new name doesn't make its first part the whole" with scenarios {
  with_files(two_items, [("Oak", "Item | On hand\nBiros | 7\n | 50\nGlue | 13")], files => {
    _ = summary_with(files, ["Oak,Supplies,Pens,,Supplies,A2,Biros,yes"])
    expect values_in("out") == [",,more than one match", "13,,collected"]
    expect cases_for("Oak") == [`"Pens": "Biros" (A2) or "50" (B3)`]
  })
}

test "a yes finds its name, part or heading in a transposed table" with scenarios {
  rivals = "On hand (office) | 2 | 4 | 8 / On hand (annex) | 100 | 300 | 900"
  returned: List<(Text, Text)> = [
    ("Ash", "Supplies: Item | Pencils | Paste | Tape / On hand | 1 | 3 | 9"),
    ("Elm", "Supplies: Item | Pencils | | Glue | Tape / On hand | 7 | 50 | 30 | 90"),
    ("Oak", "Supplies: Item | Pencils | Glue | Tape / {rivals}"),
  ]

  with_books("Supplies: Item | On hand / Pencils / Glue / Tape", returned, files => {
    arguments = type_replies(files, [
      "Ash,Supplies,Glue,,Supplies,C1,Paste,yes",
      "Elm,Supplies,Pencils,,Supplies,C2,50,yes",
      "Oak,Supplies,,On hand,Supplies,A3,On hand (annex),yes",
    ])

    expect summary_of("{arguments} --totals") == [
      `The blank's sheet "Supplies" asks about 3 items: On hand`,
      "Ash: 3 of 3 collected, 0 questions",
      "Elm: 3 of 3 collected, 0 questions",
      "Oak: 3 of 3 collected, 0 questions",
      "Replies: 3 used, 0 out of date",
      "Supplies, Pencils, On hand: 151 from 3 schools",
      "Supplies, Glue, On hand: 333 from 3 schools",
      "Supplies, Tape, On hand: 999 from 3 schools",
    ]
  })
}

// The rest of the tests are of generated districts. Their parameter only makes them run many times.

fn type_in(path: Str, rows: [List<Text>]) {
  var writer = csv.Writer.for_programs(',')
  for row in rows { writer.write_row(row) }
  write_file(path, "{reply_headings}\r\n{writer.take_text()}")
}

// Oak and Elm send the same file, and only Oak replies.
fn with_district(scene: fn(List<Sheet>)) {
  tables = districts.draw_tables()
  (blank, school) = (districts.draw_blank(tables), School.draw("Oak", tables))
  with_sheets(blank, [("Oak", school.sheets), ("Elm", school.sheets)], files => {
    _ = summary_of(files, out: "round0")
    scene(school.sheets)
  })
}

fn is_answer(row: [Text]) -> Bool { row[2] != "" and row[3] is not "" | "Unit" }

fn text_at(sheets: [Sheet], name: Str, address: Str) -> Text {
  place = areas.parse_address(address) else panic("it's an address")
  sheet = sheets.first_where(each => each.name == name) else panic("it's the school's")
  sheet.cells.first_where(cell => cell.covers(place))?.text else ""
}

// The pivot table that the office used to make. Which fields are counts is taken from totals.csv.
fn check_totals(folder: Str) {
  (combined, totals) = (table_at("{folder}/combined.csv"), table_at("{folder}/totals.csv"))
  counted = Set.of(totals.map(row => (row[0], row[2])))
  answers = combined.filter(row => row[0] == "Oak" and counted.has((row[1], row[3])))
  expect totals == answers.map(answer => {
    values = combined.filter(row => row[1..4] == answer[1..4] and row[4] != "")
    sum = values.sum(row => row[4].to_int() else panic("these schools count in whole numbers"))
    answer[1..4] + [if values.is_empty() { "" } else { "{sum}" }, "{values.size}"]
  })

  // Each table's first field is always filled with numbers.
  expect totals.any(row => row[2] == "On hand") and not totals.any(row => row[2] == "Notes")
}

test "whatever is replied, values are as cited and the form can be given back" (_seed: u8)
    with scenarios {
  with_district(sheets => {
    for round in 1..=2 {
      var rows = table_at("round{round - 1}/replies.csv")
      var confirmed = Set.of(rows.filter(row => row[7] == "yes").map(row => (row[4], row[5])))
      for index, edit row in rows {
        if row[0] != "Oak" or row[7] != "" or Sim.below(2) == 0 { continue }
        is_change = row[2] != "" and row[3] != ""
        wants_yes = (row[2] != "" or row[3] != "") and (is_change or Sim.below(2) == 0)
        row[7] = if is_answer(row) {
          "{round}{index}"
        } else if wants_yes and confirmed.add((row[4], row[5])) {
          "yes"
        } else if is_change {
          ""
        } else {
          "no"
        }
      }

      type_in("typed.csv", rows)
      files = "blank.fods Oak.fods Elm.fods"
      _ = summary_of("{files} --replies typed.csv", out: "round{round}")
      combined = table_at("round{round}/combined.csv")
      for row in combined.filter(each => each[4] != "" or each[5] != "") {
        expect row[4] + row[5]
          == if row[6] == "replied" {
            rows[(row[9].trim_prefix("H").to_int() else panic("it's in column H")) - 2][7]
          } else {
            text_at(sheets, row[8], row[9])
          }
      }

      check_totals("round{round}")
      expect combined.filter(row => row[0] == "Elm")
        == table_at("round0/combined.csv").filter(row => row[0] == "Elm")

      again = summary_of("{files} --replies round{round}/replies.csv", out: "again{round}")
      expect again[again.size - 1].ends_with(" 0 out of date")
      expect values_in("again{round}") == values_in("round{round}")
      for name in ["replies.csv", "questions/Oak.txt"] {
        expect read_file("again{round}/{name}") == read_file("round{round}/{name}")
      }
    }
  })
}

test "a yes for every doubt and change gives what our words in those cells would" (_seed: u8)
    with scenarios {
  with_district(sheets => {
    var edited = sheets, rows = List<List<Text>>()
    for row in table_at("round0/replies.csv") {
      is_change = row[2] != "" and row[3] == "Unit"
      if row[0] != "Oak" or not (is_change or row[6].ends_with("(spare)")) { continue }
      rows.push(row[..7] + ["yes"])
      for edit sheet in edited {
        for edit cell in sheet.cells {
          if sheet.name == row[4] and areas.address(cell.row, cell.column) == row[5] {
            cell.text = if is_change { "box" } else { row[2] + row[3] }
          }
        }
      }
    }

    type_in("typed.csv", rows)
    replied = summary_of("blank.fods Oak.fods --replies typed.csv", out: "replied")
    write_file("Oak.fods", samples.document(edited))
    unreplied = summary_of("blank.fods Oak.fods", out: "edited")
    expect replied.first_items(unreplied.size) == unreplied
    expect table_at("replied/combined.csv") == table_at("edited/combined.csv")
  })
}

test "answering every answer row leaves nothing to ask about an answer" (_seed: u8) with scenarios {
  with_district(_ => {
    rows = table_at("round0/replies.csv").filter(row => row[0] == "Oak" and is_answer(row))
    type_in("typed.csv", rows.map(row => row[..7] + ["7"]))
    summary = summary_of("blank.fods Oak.fods --replies typed.csv")
    expect summary.last() == "Replies: {rows.size} used, 0 out of date"
    combined = table_at("out/combined.csv")
    expect combined.all(row => row[3] == "Notes" or row[4] != "")

    // What's left is about additions and sums, or holds back a note.
    has_notes = combined.any(row => row[3] == "Notes")
    letter = text_of("out/questions/Oak.txt")
    for topic in Topic.all.filter(each => letter.contains(each.question)) {
      expect topic is :addition | :sum or (has_notes and topic is :doubtful | :tied | :changed)
    }
  })
}
