// Runs the real main, and reads its totals.
import server/scenarios { write_file }
import ./commands { rows_of, summary_of, text_of, type_replies, with_books, with_files }

test "every run writes the totals, in the style of the combined table" with scenarios {
  (adams, brook) = ("Item | On hand\nPens, red | 20\n+Glue | -4", "Item | On hand\nPens, red | 15")
  with_files("Item | On hand\nPens, red\n+Glue", [("Adams", adams), ("Brook", brook)], files => {
    expect summary_of(files) == [
      `The blank's sheet "Supplies" asks about 2 items: On hand`,
      "Adams: 2 of 2 collected, 0 questions",
      "Brook: 1 of 2 collected, 1 question",
    ]
    expect text_of("out/totals.csv").starts_with("\u{feff}table,item,field,total,schools\r\n")
    expect rows_of("out/totals.csv")
      == [`Supplies,"Pens, red",On hand,35,2`, `"Supplies","'+Glue","On hand","-4","1"`]
  })
}

test "an answer that no school has a value for has no total, and 0 is a value" with scenarios {
  adams = "Item | On hand\nPens | 0\nGlue\nTape | 5 =[$Rooms.A1]"
  brook = "Item | On hand\nPens | 0"
  with_files("Item | On hand\nPens\nGlue\nTape", [("Adams", adams), ("Brook", brook)], files => {
    expect summary_of("{files} --totals")[3..] == [
      "Supplies, Pens, On hand: 0 from 2 schools",
      "Supplies, Glue, On hand: no total from 0 schools",
      "Supplies, Tape, On hand: no total from 0 schools",
    ]
    expect rows_of("out/totals.csv")
      == ["Supplies,Pens,On hand,0,2", "Supplies,Glue,On hand,,0", "Supplies,Tape,On hand,,0"]
  })
}

test "only what's required in a field that's a count for every school is added up" with scenarios {
  headings = "Item | On hand | Room | Notes | Value"
  with_files(
    "{headings}\nPens | | | | 0 =[.B2]*2\nGlue | | | | 0 =[.B3]*2\nTape | 12 | | | 0 =[.B4]*2",
    [
      ("Adams", "{headings}\nPens | 1 | 101 | 7 | 2 =[.B2]*2\nGlue | 4 | 102 | 8\nTape | 12"),
      ("Brook", "{headings}\nPens | 2 | Office | 7\nGlue | 9 | Gym | 8\nTape | 12"),
    ],
    files => {
      _ = summary_of(files)
      expect rows_of("out/totals.csv")
        == ["Supplies,Pens,On hand,3,2", "Supplies,Glue,On hand,13,2"]
    },
  )
}

test "a blank with no counts has only the headings" with scenarios {
  blank = "Item | State\nPens"
  with_files(blank, [("Adams", "{blank} | good"), ("Brook", "{blank} | worn")], files => {
    _ = summary_of(files)
    expect rows_of("out/totals.csv") == []
  })
}

test "a number that's too long to write out doesn't stop the run" with scenarios {
  (blank, huge) = ("Item | On hand\nPens", "1e999999999999")
  with_files(blank, [("Adams", "{blank} | 777"), ("Brook", "{blank} | 1E+003")], files => {
    write_file("Adams.fods", text_of("Adams.fods").replace("777", huge))
    _ = summary_of(files)
    expect rows_of("out/totals.csv") == [`"Supplies","Pens","On hand","1000 + 1e999999999999","2"`]
  })
}

// Returns the totals that are printed, having checked that the same ones were written.
fn printed_after(arguments: Str, last_line: Text, exit_code: Int = 0) -> List<Text> {
  printed = summary_of("{arguments} --totals", "out", exit_code)
  end = printed.find(last_line) else panic("the summary ends with that")
  lines = copy printed[end + 1..]
  expect rows_of("out/totals.csv") == lines.map(line => {
    row = line.replace(", ", ",").replace(": ", ",").replace(" from ", ",")
    "{row.cut_text(" school").0}"
  })

  lines
}

test "the totals are printed in the blank's order, without the optional field" with scenarios {
  with_files(
    "Item | On hand | To order | Notes\nPencils\nGlue",
    [
      ("Adams", "Item | On hand | To order | Notes\nPencils | 20 | 5 | 101\nGlue | 4 | 900 | 102"),
      ("Brook", "Item | Glue | Pencils\nTo order | 600 | 7\nOn hand | 9 | 15"),
    ],
    files => {
      expect printed_after(files, "Brook: 4 of 4 collected, 0 questions") == [
        "Supplies, Pencils, On hand: 35 from 2 schools",
        "Supplies, Pencils, To order: 12 from 2 schools",
        "Supplies, Glue, On hand: 13 from 2 schools",
        "Supplies, Glue, To order: 1500 from 2 schools",
      ]
    },
  )
}

fn with_doubts(scene: fn(Str)) {
  top = "Item | On hand | To order"
  with_files(
    "{top}\nPencils\nGlue\nTissues",
    [
      ("Adams", "{top}\nPencils | 20 | 5\nGlue | 4 | 1\nTissues | 30 | 11"),
      (
        "Brook",
        "{top}\nPensils | 15 | 7\nGlue | 9 | a few\nSubtotal | 24 | 7\nTissues | 2 | 3\nEasels | 50 | 60",
      ),
    ],
    scene,
  )
}

test "unconfirmed values, subtotals and additions don't count" with scenarios {
  with_doubts(files => {
    expect printed_after(files, "Brook: 3 of 6 collected, 3 questions") == [
      "Supplies, Pencils, On hand: 20 from 1 school",
      "Supplies, Pencils, To order: 5 from 1 school",
      "Supplies, Glue, On hand: 13 from 2 schools",
      "Supplies, Glue, To order: 1 from 1 school",
      "Supplies, Tissues, On hand: 32 from 2 schools",
      "Supplies, Tissues, To order: 14 from 2 schools",
    ]
  })
}

test "a reply counts in place of what was found, unless it's out of date" with scenarios {
  with_doubts(files => {
    arguments = type_replies(files, [
      "Brook,Supplies,Pencils,,Supplies,A2,Pensils,yes",
      "Brook,Supplies,Glue,To order,Supplies,C3,a few,2.50",
      "Adams,Supplies,Tissues,On hand,Supplies,B4,30,3",
      "Adams,Supplies,Tissues,To order,Supplies,C4,12,99",
    ])

    expect printed_after(arguments, "Row 5 is out of date") == [
      "Supplies, Pencils, On hand: 35 from 2 schools",
      "Supplies, Pencils, To order: 12 from 2 schools",
      "Supplies, Glue, On hand: 13 from 2 schools",
      "Supplies, Glue, To order: 3.5 from 2 schools",
      "Supplies, Tissues, On hand: 5 from 2 schools",
      "Supplies, Tissues, To order: 14 from 2 schools",
    ]
  })
}

test "fractions and typed digits are added exactly" with scenarios {
  with_files(
    "Item | On hand\nPaint\nClay\nRulers\nYarn",
    [
      ("Adams", "Item | On hand\nPaint | 0.1\nClay | 1.5\nRulers | '007\nYarn | 99.95"),
      ("Brook", "Item | On hand\nPaint | 0.2\nClay | 2.5\nRulers | 3\nYarn | 0.1"),
    ],
    files => {
      expect printed_after(files, "Brook: 4 of 4 collected, 0 questions") == [
        "Supplies, Paint, On hand: 0.3 from 2 schools",
        "Supplies, Clay, On hand: 4 from 2 schools",
        "Supplies, Rulers, On hand: 10 from 2 schools",
        "Supplies, Yarn, On hand: 100.05 from 2 schools",
      ]
    },
  )
}

test "an item that's in two tables has a total in each" with scenarios {
  blank = """
    Office: Item | On hand / Scissors / Staplers / Envelopes
    Art: Item | On hand | Condition / Brushes / Aprons / Scissors
    """
  adams = """
    Office: Item | On hand / Scissors | 3 / Staplers | 5 / Envelopes | 200
    Art: Item | On hand | Condition / Brushes | 40 | good / Aprons | 12 | worn / Scissors | 25 | good
    """
  brook = """
    Art: Item | On hand | Condition / Brushes | 18 | worn / Aprons | 6 | good / Scissors | 30 | fair
    Office: Item | On hand / Scissors | 4 / Staplers | 2 / Envelopes | 150
    """
  with_books(blank, [("Adams", adams), ("Brook", brook)], files => {
    expect printed_after(files, "Brook: 9 of 9 collected, 0 questions") == [
      "Office, Scissors, On hand: 7 from 2 schools",
      "Office, Staplers, On hand: 7 from 2 schools",
      "Office, Envelopes, On hand: 350 from 2 schools",
      "Art, Brushes, On hand: 58 from 2 schools",
      "Art, Aprons, On hand: 18 from 2 schools",
      "Art, Scissors, On hand: 55 from 2 schools",
    ]
  })
}

test "a file that can't be read doesn't stop the totals of the rest" with scenarios {
  returned: List<(Text, Text)> = [
    ("Adams", "Item | On hand\nPencils | 20\nGlue | 4"),
    ("Brook", ""),
    ("Cole", "Item | On hand\nPencils | 6\nGlue | 11"),
  ]

  with_files("Item | On hand\nPencils\nGlue", returned, files => {
    write_file("Brook.fods", "not a spreadsheet\n")
    expect printed_after(files, "Cole: 2 of 2 collected, 0 questions", exit_code: 1) == [
      "Supplies, Pencils, On hand: 26 from 2 schools",
      "Supplies, Glue, On hand: 15 from 2 schools",
    ]
  })
}
