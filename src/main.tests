// Tries the command as a whole: the files that it reads and writes, and its exit codes. A test of
// one subject is in that subject's file, even if it runs the whole command.
import server/scenarios {
  CommandResult, check_all_or_nothing, check_concurrent, read_file, read_file_bytes, run_command,
  write_file,
}
import ./commands { letter_to, refusal_of, rows_of, summary_of, text_of, with_files, with_sheets }
import ./districts { School }

fn with_returns(scene: fn()) {
  oak = "Item | On hand\nGlue | 0\nPens | 12"
  elm = "Item | Pens (boxes) | Glue\nOn hand | 3"
  with_files("Item | On hand\nPens\nGlue", [("oak", oak), ("elm", elm)], _ => {
    write_file("ash.fods", "PK")
    scene()
  })
}

test "the combined table cites a cell for each value" with scenarios {
  with_returns(() => {
    expect run_command("blank.fods oak.fods elm.fods --out out").exit_code == 0
    expect read_file_bytes("out/combined.csv") is some([0xef, 0xbb, 0xbf, ..])
    expect text_of("out/combined.csv").lines() == [
      "school,table,item,field,value,unconfirmed value,status,file,sheet,cell",
      "oak,Supplies,Pens,On hand,12,,collected,oak.fods,Supplies,B3",
      "oak,Supplies,Glue,On hand,0,,collected,oak.fods,Supplies,B2",
      "elm,Supplies,Pens,On hand,,3,uncertain match,elm.fods,Supplies,B2",
      "elm,Supplies,Glue,On hand,,,blank,elm.fods,Supplies,C2",
    ]
  })
}

test "each school gets its own questions" with scenarios {
  with_returns(() => {
    expect run_command("blank.fods oak.fods elm.fods --out out").stdout == """
      The blank's sheet "Supplies" asks about 2 items: On hand
      oak: 2 of 2 collected, 0 questions
      elm: 0 of 2 collected, 2 questions

      """
    expect text_of("out/questions/oak.txt").lines()
      == ["Questions for oak", "", "There are none. Thank you!"]
    expect text_of("out/questions/elm.txt").lines().filter(line => line.starts_with("   - "))
      == [`   - your "Pens (boxes)" (B1) and our "Pens"`, "   - Glue, On hand (C2)"]
  })
}

test "an unreadable file doesn't hold up the others" with scenarios {
  with_returns(() => {
    result = run_command("blank.fods ash.fods oak.fods --out out")
    expect result.exit_code == 1
    expect result.stderr == """
      collect: ash.fods: it's a zipped file, such as .ods or .xlsx, and not a flat .fods one

      """
    expect text_of("out/questions/ash.txt").lines()[2].contains("couldn't open your file")
    rows = rows_of("out/combined.csv")
    expect rows[0] == "ash,Supplies,Pens,On hand,,,file unreadable,,,"
    expect rows[2] == "oak,Supplies,Pens,On hand,12,,collected,oak.fods,Supplies,B3"
  })
}

test "a bad blank, a missing file or one that's given twice writes nothing" with scenarios {
  with_returns(() => {
    expect run_command("oak.fods elm.fods --out out").stderr.contains("oak.fods: it has no table")
    expect run_command("ash.fods oak.fods --out out").stderr
      .contains("ash.fods: it's a zipped file")
    expect run_command("blank.fods oak.fods oak.fods --out out") == CommandResult {
      exit_code: 2,
      stderr: "collect: oak.fods and oak.fods would both be the school oak\n",
    }

    expect run_command("blank.fods oak.fods gone.fods --out out")
      == CommandResult { exit_code: 2, stderr: "collect: gone.fods: no such file or folder\n" }
    expect run_command("blank.fods --out out").exit_code == 2
    expect read_file("out/combined.csv") is none
  })
}

test "one file isn't taken for two schools when it's named by two paths" with scenarios {
  with_returns(() => {
    write_file("in/ash.fods", "PK")
    expect run_command("blank.fods oak.fods in/../oak.fods --out out") == CommandResult {
      exit_code: 2,
      stderr: "collect: oak.fods and in/../oak.fods are the same file\n",
    }
  })
}

test "schools whose files share a name are told apart by their folders" with scenarios {
  returned: List<(Text, Text)> = [
    ("elm/count", "Item | On hand\nPencils | 1\nGlue | 2"),
    ("oak/count", "Item | On hand\nPencils | 3\nGlue"),
    ("oak/Annex", "Item | On hand\nPencils | 5\nGlue | 6"),
  ]

  with_files("Item | On hand\nPencils\nGlue", returned, files => {
    expect summary_of(files) == [
      `The blank's sheet "Supplies" asks about 2 items: On hand`,
      "elm-count: 2 of 2 collected, 0 questions",
      "oak-count: 1 of 2 collected, 1 question",
      "Annex: 2 of 2 collected, 0 questions",
    ]

    again = run_command("blank.fods elm/count.fods --out out")
    expect again.exit_code == 2 and again.stdout == ""
    expect again.stderr.starts_with("collect: can't make the new folder out: ")
  })
}

test "a missing blank writes nothing" with scenarios {
  scenarios.run(main, autostart: false, () => {
    expect refusal_of("blank.fods elm/count.fods") == "blank.fods: no such file or folder"
  })
}

test "an earlier result or an input is never overwritten" with scenarios {
  with_returns(() => {
    expect run_command("blank.fods oak.fods --out out").exit_code == 0
    before = [read_file("out/combined.csv"), read_file("elm.fods")]
    for out in ["out", "elm.fods", "."] {
      expect run_command("blank.fods elm.fods --out {out}").exit_code == 2
    }

    expect [read_file("out/combined.csv"), read_file("elm.fods")] == before
  })
}

test "whatever fails, the results are all there or not there at all" with scenarios {
  with_returns(() => check_all_or_nothing("blank.fods oak.fods elm.fods --out out"))
}

test "of two runs into one folder, only one writes" with scenarios {
  with_returns(
    () => check_concurrent("blank.fods oak.fods --out out", "blank.fods elm.fods --out out", busy: [
      "busy",
    ])
  )
}

// The parameter only makes it run many times. The district is drawn by Sim, which shrinks a
// failure.
test "a generated district's table and letters are exactly right" (_seed: u8) with scenarios {
  tables = districts.draw_tables()
  blank = districts.draw_blank(tables)
  drawn = ["Oak", "Elm", "Ash"][..].map(name => School.draw(name, tables))
  with_sheets(blank, drawn.map(school => (school.name, school.sheets)), files => {
    _ = summary_of(files)
    expect rows_of("out/combined.csv") == drawn.flat_map(school => school.rows(tables))
    for school in drawn { expect letter_to(school.name) == school.letter() }
  })
}
