// Runs the real main, and reads its totals.
import server/scenarios { read_file, run_command, write_file }
import ./main
import ./samples

fn write_sheet(name: Str, picture: Str) {
  write_file("{name}.fods", samples.document([samples.sheet("Supplies", picture)]))
}

// Writes the blank and the copies of Adams and Brook.
fn with_files(blank: Str, adams: Str, brook: Str, scene: fn()) {
  scenarios.run(main.main, autostart: false, () => {
    write_sheet("blank", blank)
    write_sheet("Adams", adams)
    write_sheet("Brook", brook)
    scene()
  })
}

const command = "blank.fods Adams.fods Brook.fods --out out"

// It leaves out the headings.
fn written_rows() -> List<Text> {
  (read_file("out/totals.csv") else panic("it was written")).lines()[1..].map(line => "{line}")
}

test "every run writes the totals, in the style of the combined table" with scenarios {
  (adams, brook) = ("Item | On hand\nPens, red | 20\n+Glue | -4", "Item | On hand\nPens, red | 15")
  with_files("Item | On hand\nPens, red\n+Glue", adams, brook, () => {
    expect run_command(command).stdout == """
      The blank's sheet "Supplies" asks about 2 items: On hand
      Adams: 2 of 2 collected, 0 questions
      Brook: 1 of 2 collected, 1 question

      """
    expect read_file("out/totals.csv") is some(text)
      and text.starts_with("\u{feff}table,item,field,total,schools\r\n")
    expect written_rows()
      == [`Supplies,"Pens, red",On hand,35,2`, `"Supplies","'+Glue","On hand","-4","1"`]
  })
}

test "an answer that no school has a value for has no total, and 0 is a value" with scenarios {
  adams = "Item | On hand\nPens | 0\nGlue\nTape | 5 =[$Rooms.A1]"
  with_files("Item | On hand\nPens\nGlue\nTape", adams, "Item | On hand\nPens | 0", () => {
    expect run_command(command).exit_code == 0
    expect written_rows()
      == ["Supplies,Pens,On hand,0,2", "Supplies,Glue,On hand,,0", "Supplies,Tape,On hand,,0"]
  })
}

test "only what's required in a field that's a count for every school is added up" with scenarios {
  headings = "Item | On hand | Room | Notes | Value"
  with_files(
    "{headings}\nPens | | | | 0 =[.B2]*2\nGlue | | | | 0 =[.B3]*2\nTape | 12 | | | 0 =[.B4]*2",
    "{headings}\nPens | 1 | 101 | 7 | 2 =[.B2]*2\nGlue | 4 | 102 | 8\nTape | 12",
    "{headings}\nPens | 2 | Office | 7\nGlue | 9 | Gym | 8\nTape | 12",
    () => {
      expect run_command(command).exit_code == 0
      expect written_rows() == ["Supplies,Pens,On hand,3,2", "Supplies,Glue,On hand,13,2"]
    },
  )
}

test "a blank with no counts has only the headings" with scenarios {
  with_files("Item | State\nPens", "Item | State\nPens | good", "Item | State\nPens | worn", () => {
    expect run_command(command).exit_code == 0
    expect written_rows() == []
  })
}

test "a number that's too long to write out doesn't stop the run" with scenarios {
  (blank, huge) = ("Item | On hand\nPens", "1e999999999999")
  with_files(blank, "{blank} | 777", "{blank} | 1E+003", () => {
    write_file(
      "Adams.fods",
      (read_file("Adams.fods") else panic("it's there")).replace("777", huge),
    )
    expect run_command(command).exit_code == 0
    expect written_rows() == [`"Supplies","Pens","On hand","1000 + 1e999999999999","2"`]
  })
}
