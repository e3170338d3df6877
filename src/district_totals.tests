// Runs the real main, and reads its totals.
import server/scenarios { read_file, run_command, write_file }
import ./main
import ./samples

fn write_sheet(name: Str, picture: Str) {
  write_file("{name}.fods", samples.document([samples.sheet("Supplies", picture)]))
}

// Writes the blank and the copies of Adams and Brook.
fn with_files(blank: Str, adams: Str, brook: Str, scene: fn()) {
  scenarios.run(main.main, autostart: false, () => {
    write_sheet("blank", blank)
    write_sheet("Adams", adams)
    write_sheet("Brook", brook)
    scene()
  })
}

const command = "blank.fods Adams.fods Brook.fods --out out"

// It leaves out the headings.
fn written_rows() -> List<Text> {
  (read_file("out/totals.csv") else panic("it was written")).lines()[1..].map(line => "{line}")
}

test "every run writes the totals, in the style of the combined table" with scenarios {
  (adams, brook) = ("Item | On hand\nPens, red | 20\n+Glue | -4", "Item | On hand\nPens, red | 15")
  with_files("Item | On hand\nPens, red\n+Glue", adams, brook, () => {
    expect run_command(command).stdout == """
      The blank's sheet "Supplies" asks about 2 items: On hand
      Adams: 2 of 2 collected, 0 questions
      Brook: 1 of 2 collected, 1 question

      """
    expect read_file("out/totals.csv") is some(text)
      and text.starts_with("\u{feff}table,item,field,total,schools\r\n")
    expect written_rows()
      == [`Supplies,"Pens, red",On hand,35,2`, `"Supplies","'+Glue","On hand","-4","1"`]
  })
}

test "an answer that no school has a value for has no total, and 0 is a value" with scenarios {
  adams = "Item | On hand\nPens | 0\nGlue\nTape | 5 =[$Rooms.A1]"
  with_files("Item | On hand\nPens\nGlue\nTape", adams, "Item | On hand\nPens | 0", () => {
    result = run_command("{command} --totals")
    expect result.exit_code == 0
    expect result.stdout.lines()[3..] == [
      "Supplies, Pens, On hand: 0 from 2 schools",
      "Supplies, Glue, On hand: no total from 0 schools",
      "Supplies, Tape, On hand: no total from 0 schools",
    ]
    expect written_rows()
      == ["Supplies,Pens,On hand,0,2", "Supplies,Glue,On hand,,0", "Supplies,Tape,On hand,,0"]
  })
}

test "only what's required in a field that's a count for every school is added up" with scenarios {
  headings = "Item | On hand | Room | Notes | Value"
  with_files(
    "{headings}\nPens | | | | 0 =[.B2]*2\nGlue | | | | 0 =[.B3]*2\nTape | 12 | | | 0 =[.B4]*2",
    "{headings}\nPens | 1 | 101 | 7 | 2 =[.B2]*2\nGlue | 4 | 102 | 8\nTape | 12",
    "{headings}\nPens | 2 | Office | 7\nGlue | 9 | Gym | 8\nTape | 12",
    () => {
      expect run_command(command).exit_code == 0
      expect written_rows() == ["Supplies,Pens,On hand,3,2", "Supplies,Glue,On hand,13,2"]
    },
  )
}

test "a blank with no counts has only the headings" with scenarios {
  with_files("Item | State\nPens", "Item | State\nPens | good", "Item | State\nPens | worn", () => {
    expect run_command(command).exit_code == 0
    expect written_rows() == []
  })
}

test "a number that's too long to write out doesn't stop the run" with scenarios {
  (blank, huge) = ("Item | On hand\nPens", "1e999999999999")
  with_files(blank, "{blank} | 777", "{blank} | 1E+003", () => {
    write_file(
      "Adams.fods",
      (read_file("Adams.fods") else panic("it's there")).replace("777", huge),
    )
    expect run_command(command).exit_code == 0
    expect written_rows() == [`"Supplies","Pens","On hand","1000 + 1e999999999999","2"`]
  })
}

// Returns the totals that are printed, having checked that the same ones were written.
fn printed_after(summary: Str, options: Str = "", exit_code: Int = 0) -> List<Text> {
  result = run_command("{command} {options} --totals")
  expect result.exit_code == exit_code
  rest = result.stdout.cut_text("{summary}\n").1 else panic("the summary ends with that")
  lines = rest.lines().map(line => "{line}")
  expect written_rows() == lines.map(line => {
    row = line.replace(", ", ",").replace(": ", ",").replace(" from ", ",")
    "{row.cut_text(" school").0}"
  })

  lines
}

test "the totals are printed in the blank's order, without the optional field" with scenarios {
  with_files(
    "Item | On hand | To order | Notes\nPencils\nGlue",
    "Item | On hand | To order | Notes\nPencils | 20 | 5 | 101\nGlue | 4 | 900 | 102",
    "Item | Glue | Pencils\nTo order | 600 | 7\nOn hand | 9 | 15",
    () => {
      expect printed_after("Brook: 4 of 4 collected, 0 questions") == [
        "Supplies, Pencils, On hand: 35 from 2 schools",
        "Supplies, Pencils, To order: 12 from 2 schools",
        "Supplies, Glue, On hand: 13 from 2 schools",
        "Supplies, Glue, To order: 1500 from 2 schools",
      ]
    },
  )
}

fn with_doubts(scene: fn()) {
  top = "Item | On hand | To order"
  with_files(
    "{top}\nPencils\nGlue\nTissues",
    "{top}\nPencils | 20 | 5\nGlue | 4 | 1\nTissues | 30 | 11",
    "{top}\nPensils | 15 | 7\nGlue | 9 | a few\nSubtotal | 24 | 7\nTissues | 2 | 3\nEasels | 50 | 60",
    scene,
  )
}

test "unconfirmed values, subtotals and additions don't count" with scenarios {
  with_doubts(() => {
    expect printed_after("Brook: 3 of 6 collected, 3 questions") == [
      "Supplies, Pencils, On hand: 20 from 1 school",
      "Supplies, Pencils, To order: 5 from 1 school",
      "Supplies, Glue, On hand: 13 from 2 schools",
      "Supplies, Glue, To order: 1 from 1 school",
      "Supplies, Tissues, On hand: 32 from 2 schools",
      "Supplies, Tissues, To order: 14 from 2 schools",
    ]
  })
}

test "a reply counts in place of what was found, unless it's out of date" with scenarios {
  with_doubts(() => {
    write_file(
      "replies.csv",
      """
        school,table,item,field,sheet,cell,found,reply
        Brook,Supplies,Pencils,,Supplies,A2,Pensils,yes
        Brook,Supplies,Glue,To order,Supplies,C3,a few,2.50
        Adams,Supplies,Tissues,On hand,Supplies,B4,30,3
        Adams,Supplies,Tissues,To order,Supplies,C4,12,99
        """,
    )
    expect printed_after("Row 5 is out of date", "--replies replies.csv") == [
      "Supplies, Pencils, On hand: 35 from 2 schools",
      "Supplies, Pencils, To order: 12 from 2 schools",
      "Supplies, Glue, On hand: 13 from 2 schools",
      "Supplies, Glue, To order: 3.5 from 2 schools",
      "Supplies, Tissues, On hand: 5 from 2 schools",
      "Supplies, Tissues, To order: 14 from 2 schools",
    ]
  })
}

test "fractions and typed digits are added exactly" with scenarios {
  with_files(
    "Item | On hand\nPaint\nClay\nRulers\nYarn",
    "Item | On hand\nPaint | 0.1\nClay | 1.5\nRulers | '007\nYarn | 99.95",
    "Item | On hand\nPaint | 0.2\nClay | 2.5\nRulers | 3\nYarn | 0.1",
    () => {
      expect printed_after("Brook: 4 of 4 collected, 0 questions") == [
        "Supplies, Paint, On hand: 0.3 from 2 schools",
        "Supplies, Clay, On hand: 4 from 2 schools",
        "Supplies, Rulers, On hand: 10 from 2 schools",
        "Supplies, Yarn, On hand: 100.05 from 2 schools",
      ]
    },
  )
}

test "an item that's in two tables has a total in each" with scenarios {
  office = "Item | On hand\nScissors | 3\nStaplers | 5\nEnvelopes | 200"
  art = "Item | On hand | Condition\nBrushes | 40 | good\nAprons | 12 | worn\nScissors | 25 | good"
  scenarios.run(main.main, autostart: false, () => {
    write_file("blank.fods", samples.document([
      samples.sheet("Office", "Item | On hand\nScissors\nStaplers\nEnvelopes"),
      samples.sheet("Art", "Item | On hand | Condition\nBrushes\nAprons\nScissors"),
    ]))
    write_file("Adams.fods", samples.document([
      samples.sheet("Office", office),
      samples.sheet("Art", art),
    ]))
    write_file("Brook.fods", samples.document([
      samples.sheet(
        "Art",
        "Item | On hand | Condition\nBrushes | 18 | worn\nAprons | 6 | good\nScissors | 30 | fair",
      ),
      samples.sheet("Office", "Item | On hand\nScissors | 4\nStaplers | 2\nEnvelopes | 150"),
    ]))
    expect printed_after("Brook: 9 of 9 collected, 0 questions") == [
      "Office, Scissors, On hand: 7 from 2 schools",
      "Office, Staplers, On hand: 7 from 2 schools",
      "Office, Envelopes, On hand: 350 from 2 schools",
      "Art, Brushes, On hand: 58 from 2 schools",
      "Art, Aprons, On hand: 18 from 2 schools",
      "Art, Scissors, On hand: 55 from 2 schools",
    ]
  })
}

test "a file that can't be read doesn't stop the totals of the rest" with scenarios {
  with_files("Item | On hand\nPencils\nGlue", "Item | On hand\nPencils | 20\nGlue | 4", "", () => {
    write_file("Brook.fods", "not a spreadsheet\n")
    write_sheet("Cole", "Item | On hand\nPencils | 6\nGlue | 11")
    expect printed_after("Cole: 2 of 2 collected, 0 questions", "Cole.fods", exit_code: 1) == [
      "Supplies, Pencils, On hand: 26 from 2 schools",
      "Supplies, Glue, On hand: 15 from 2 schools",
    ]
  })
}
