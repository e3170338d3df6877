// These tests run the real main, and the real Python reader, on a simulated machine.
import server/scenarios {
  CommandResult, check_all_or_nothing, check_concurrent, read_file, read_file_bytes, run_command,
  write_file,
}
import ./commands {
  cases_for, letter_to, refusal_of, rows_of, summary_of, text_of, type_replies, with_books,
  with_files, with_sheets,
}
import ./districts { School }

fn with_returns(scene: fn()) {
  oak = "Item | On hand\nGlue | 0\nPens | 12"
  elm = "Item | Pens (boxes) | Glue\nOn hand | 3"
  with_files("Item | On hand\nPens\nGlue", [("oak", oak), ("elm", elm)], _ => {
    write_file("ash.fods", "PK")
    scene()
  })
}

test "the combined table cites a cell for each value" with scenarios {
  with_returns(() => {
    expect run_command("blank.fods oak.fods elm.fods --out out").exit_code == 0
    expect read_file_bytes("out/combined.csv") is some([0xef, 0xbb, 0xbf, ..])
    expect text_of("out/combined.csv").lines() == [
      "school,table,item,field,value,unconfirmed value,status,file,sheet,cell",
      "oak,Supplies,Pens,On hand,12,,collected,oak.fods,Supplies,B3",
      "oak,Supplies,Glue,On hand,0,,collected,oak.fods,Supplies,B2",
      "elm,Supplies,Pens,On hand,,3,uncertain match,elm.fods,Supplies,B2",
      "elm,Supplies,Glue,On hand,,,blank,elm.fods,Supplies,C2",
    ]
  })
}

test "each school gets its own questions" with scenarios {
  with_returns(() => {
    expect run_command("blank.fods oak.fods elm.fods --out out").stdout == """
      The blank's sheet "Supplies" asks about 2 items: On hand
      oak: 2 of 2 collected, 0 questions
      elm: 0 of 2 collected, 2 questions

      """
    expect text_of("out/questions/oak.txt").lines()
      == ["Questions for oak", "", "There are none. Thank you!"]
    expect text_of("out/questions/elm.txt").lines().filter(line => line.starts_with("   - "))
      == [`   - your "Pens (boxes)" (B1) and our "Pens"`, "   - Glue, On hand (C2)"]
  })
}

test "an unreadable file doesn't hold up the others" with scenarios {
  with_returns(() => {
    result = run_command("blank.fods ash.fods oak.fods --out out")
    expect result.exit_code == 1
    expect result.stderr == """
      collect: ash.fods: it's a zipped file, such as .ods or .xlsx, and not a flat .fods one

      """
    expect text_of("out/questions/ash.txt").lines()[2].contains("couldn't open your file")
    rows = rows_of("out/combined.csv")
    expect rows[0] == "ash,Supplies,Pens,On hand,,,file unreadable,,,"
    expect rows[2] == "oak,Supplies,Pens,On hand,12,,collected,oak.fods,Supplies,B3"
  })
}

test "a bad blank, a missing file or one that's given twice writes nothing" with scenarios {
  with_returns(() => {
    expect run_command("oak.fods elm.fods --out out").stderr.contains("oak.fods: it has no table")
    expect run_command("ash.fods oak.fods --out out").stderr
      .contains("ash.fods: it's a zipped file")
    expect run_command("blank.fods oak.fods oak.fods --out out") == CommandResult {
      exit_code: 2,
      stderr: "collect: oak.fods and oak.fods would both be the school oak\n",
    }

    expect run_command("blank.fods oak.fods gone.fods --out out")
      == CommandResult { exit_code: 2, stderr: "collect: gone.fods: no such file or folder\n" }
    expect run_command("blank.fods --out out").exit_code == 2
    expect read_file("out/combined.csv") is none
  })
}

test "one file isn't taken for two schools when it's named by two paths" with scenarios {
  with_returns(() => {
    write_file("in/ash.fods", "PK")
    expect run_command("blank.fods oak.fods in/../oak.fods --out out") == CommandResult {
      exit_code: 2,
      stderr: "collect: oak.fods and in/../oak.fods are the same file\n",
    }
  })
}

test "an earlier result or an input is never overwritten" with scenarios {
  with_returns(() => {
    expect run_command("blank.fods oak.fods --out out").exit_code == 0
    before = [read_file("out/combined.csv"), read_file("elm.fods")]
    for out in ["out", "elm.fods", "."] {
      expect run_command("blank.fods elm.fods --out {out}").exit_code == 2
    }

    expect [read_file("out/combined.csv"), read_file("elm.fods")] == before
  })
}

test "whatever fails, the results are all there or not there at all" with scenarios {
  with_returns(() => check_all_or_nothing("blank.fods oak.fods elm.fods --out out"))
}

test "of two runs into one folder, only one writes" with scenarios {
  with_returns(
    () => check_concurrent("blank.fods oak.fods --out out", "blank.fods elm.fods --out out", busy: [
      "busy",
    ])
  )
}

// Takes a comma-separated list for each column, and joins them side by side.
fn columns(lists: [Text]) -> Text {
  cells = lists.map(list => list.split(',').map(text => "{text}"))
  List
    .filled_by(cells[0].size, row => cells.map(texts => texts.get(row) else "").join("|"))
    .join("\n")
}

const six_items = "Item,Pencils,Pens,Markers,Copy paper,Cardstock,Envelopes"
const six_counts = "On hand,1,3,9,27,81,0"

test "a category that's merged down beside its items isn't asked for" with scenarios {
  categories = "Category,Writing,^,^,Paper,^,^"
  returned: List<(Text, Text)> = [("Oak", columns([categories, six_items, six_counts]))]

  with_files(columns([categories, six_items, "On hand"]), returned, files => {
    expect summary_of(files) == [
      `The blank's sheet "Supplies" asks about 6 items: On hand`,
      "Oak: 6 of 6 collected, 0 questions",
    ]
    expect not rows_of("out/combined.csv").any(row => row.contains("Category"))
  })
}

test "a school may repeat or delete the categories, but is asked if it changes one" with scenarios {
  categories = "Category,Writing,,,Paper,,"
  returned: List<(Text, Text)> = [
    ("Oak", columns([categories, six_items, six_counts])),
    ("Elm", columns(["Category,Writing,Writing,Writing,Paper,Paper,Paper", six_items, six_counts])),
    ("Ash", columns([six_items, "On hand,1,,9,27,81,0"])),
    ("Fir", columns(["Category,Writing,,Art,Paper,,", six_items, six_counts])),
  ]

  with_files(columns([categories, six_items, "On hand"]), returned, files => {
    expect summary_of(files) == [
      `The blank's sheet "Supplies" asks about 6 items: On hand`,
      "Oak: 6 of 6 collected, 0 questions",
      "Elm: 6 of 6 collected, 0 questions",
      "Ash: 5 of 6 collected, 1 question",
      "Fir: 5 of 6 collected, 1 question",
    ]
    expect cases_for("Ash") == ["Pens, On hand (B3)"]
    expect cases_for("Fir") == [`Markers, Category: "Art" (A4), where we had "Writing"`]
    expect rows_of("out/combined.csv")
      .has("Fir,Supplies,Markers,On hand,,9,uncertain match,Fir.fods,Supplies,C4")
  })
}

const four_items = "Item,Pencils,Pens,Glue sticks,Copy paper"
const on_hand = "On hand,10,20,35,47"
const to_order = "To order,1,2,4,9"

test "an empty column to the left of the names is asked for" with scenarios {
  blank = "On hand | Item | To order\n| Pencils\n| Pens\n| Glue sticks\n| Copy paper"
  returned: List<(Text, Text)> = [("Oak", columns([on_hand, four_items, to_order]))]

  with_files(blank, returned, files => {
    expect summary_of(files) == [
      `The blank's sheet "Supplies" asks about 4 items: On hand, To order`,
      "Oak: 8 of 8 collected, 0 questions",
    ]
  })
}

test "words are questioned in a field that the other schools answer in numbers" with scenarios {
  blank = columns([four_items, "On hand", "To order"])
  oak = ("Oak", columns([four_items, on_hand, to_order]))
  elm = ("Elm", columns([four_items, on_hand, "To order,a few"]))
  with_files(blank, [oak, elm], files => {
    expect summary_of(files) == [
      `The blank's sheet "Supplies" asks about 4 items: On hand, To order`,
      "Oak: 8 of 8 collected, 0 questions",
      "Elm: 4 of 8 collected, 2 questions",
    ]
    expect rows_of("out/combined.csv")
      .has("Elm,Supplies,Pencils,To order,,a few,not a plain count,Elm.fods,Supplies,C2")
    expect cases_for("Elm").last() == `Pencils, To order: "a few" (C2)`
  })
}

test "later schools make a field a count too, even by digits stored as text" with scenarios {
  returned: List<(Text, Text)> = [
    ("Elm", columns([four_items, on_hand, "To order,none,none,lots,x"])),
    ("Oak", columns([four_items, on_hand, to_order])),
    ("Ash", columns([four_items, on_hand, "To order,'1,'0,'5,'12"])),
  ]

  with_files(columns([four_items, "On hand", "To order"]), returned, files => {
    expect summary_of(files) == [
      `The blank's sheet "Supplies" asks about 4 items: On hand, To order`,
      "Elm: 4 of 8 collected, 1 question",
      "Oak: 8 of 8 collected, 0 questions",
      "Ash: 8 of 8 collected, 0 questions",
    ]
  })
}

test "a field whose answers are exactly half numbers isn't a count" with scenarios {
  returned: List<(Text, Text)> = [
    ("Oak", columns([four_items, on_hand, "Location,101,101,114,207"])),
    ("Elm", columns([four_items, on_hand, "Location,Office,Office,Art room,Library"])),
  ]

  with_files(columns([four_items, "On hand", "Location"]), returned, files => {
    expect summary_of(files) == [
      `The blank's sheet "Supplies" asks about 4 items: On hand, Location`,
      "Oak: 8 of 8 collected, 0 questions",
      "Elm: 8 of 8 collected, 0 questions",
    ]
  })
}

table Written | cell: Str        | value: Str | is_number: Bool {
  nothing     | ""               | ""         | false
  stored      | "2.5"            | "2.5"      | true
  digits      | "'12"            | "12"       | true
  from_afar   | "7 =[$Rooms.A1]" | "7"        | true
  failed      | "#REF!"          | ""         | false
  words       | "a few"          | "a few"    | false
  evasion     | "tbd"            | "tbd"      | false
  date        | "@Friday"        | "Friday"   | false
}

// What a school writes for each of two items. It puts the same under "To order" and under "Notes".
data Filling { written: [Written; 2], is_renamed: Bool }

fn Filling.picture(self) -> Text {
  cells = @written[..].map(each => each.cell).join(",")
  heading = if @is_renamed { "Needed" } else { "To order" }
  columns(["Item,Pens,Glue", "{heading},{cells}", "Notes,{cells}", "Shelf,top,low"])
}

test "words are questioned just where a field is a count, in any order of files" (
  replies: [Filling; 3],
) with scenarios {
  returned = List.filled_by(3, index => ("school{index}", replies[index].picture()))
  values = replies[..].flat_map(reply => reply.written[..].filter(each => each.value != ""))
  is_count = values.count(each => each.is_number) > values.count(each => not each.is_number)
  with_files("Item | To order | Notes | Shelf\nPens\nGlue", returned, files => {
    _ = summary_of(files)
    _ = summary_of("blank.fods school2.fods school1.fods school0.fods", out: "reversed")
    rows = rows_of("out/combined.csv")
    expect rows.sorted() == rows_of("reversed/combined.csv").sorted()

    for index, reply in replies {
      school = "school{index}"
      expect text_of("out/questions/{school}.txt") == text_of("reversed/questions/{school}.txt")
      is_questioned = is_count or reply.written[..].any(each => each.is_number)
      for at, item in ["Pens", "Glue"] {
        written = reply.written[at]
        (start, text) = ("{school},Supplies,{item}", written.value)
        expect rows.any(row => row.starts_with("{start},Shelf,") and row.contains(",collected,"))
        if written is :words | :date {
          expect rows.any(row => row.starts_with("{start},Notes,{text},,collected,"))
        }

        finding = match written {
          :nothing => ",,blank"
          :failed => ",,formula error"
          :from_afar => ",{text},calculated elsewhere"
          :evasion => ",{text},not a plain count"
          :words | :date if is_questioned => ",{text},not a plain count"
          else => if reply.is_renamed { ",{text},uncertain match" } else { "{text},,collected" }
        }

        expect rows.any(row => row.starts_with("{start},To order,{finding},"))
        expect cases_for(school).any(case => case.starts_with("{item}, To order"))
          == not (finding.ends_with("collected") or finding.ends_with("uncertain match"))
      }
    }
  })
}

test "rivals that share a label cell are named by their columns or rows" with scenarios {
  returned: List<(Text, Text)> = [
    (
      "Oak",
      """
        Item        | On hand | <    | To order
                    | New     | Used
        Pencils     | 10      | 1    | 1
        Pens        | 20      | 1    | 2
        Glue sticks | 35      | 1    | 4
        Copy paper  | 47      | 1    | 9
        """,
    ),
    (
      "Elm",
      columns([
        "Item,Pencils,^,Pens,Glue sticks,Copy paper",
        "On hand,10,5,20,35,47",
        "To order,1,1,2,4,9",
      ]),
    ),
  ]

  with_files(columns([four_items, "On hand", "To order"]), returned, files => {
    expect summary_of(files) == [
      `The blank's sheet "Supplies" asks about 4 items: On hand, To order`,
      "Oak: 4 of 8 collected, 2 questions",
      "Elm: 6 of 8 collected, 1 question",
    ]
    expect cases_for("Oak")[0] == `"On hand": "On hand" (column B) or "On hand" (column C)`
    expect cases_for("Elm") == [`"Pencils": "Pencils" (row 2) or "Pencils" (row 3)`]
  })
}

// The parameter only makes it run many times. The district is drawn by Sim, which shrinks a
// failure.
test "a generated district's table and letters are exactly right" (_seed: u8) with scenarios {
  tables = districts.draw_tables()
  blank = districts.draw_blank(tables)
  drawn = ["Oak", "Elm", "Ash"][..].map(name => School.draw(name, tables))
  with_sheets(blank, drawn.map(school => (school.name, school.sheets)), files => {
    _ = summary_of(files)
    expect rows_of("out/combined.csv") == drawn.flat_map(school => school.rows(tables))
    for school in drawn { expect letter_to(school.name) == school.letter() }
  })
}

const supplies = "Item | On hand | To order\nPencils\nPens\nGlue sticks\nCopy paper"

test "a blank with a second table, below or above, is refused" with scenarios {
  equipment = "Equipment | Working | Broken\nProjectors\nLaptops"
  (blank, row) = each(("{supplies}\n\n{equipment}", 7), ("{equipment}\n\n{supplies}", 5))
  with_files(blank, [("Adams", blank)], files => {
    expect refusal_of(files)
      == "blank.fods: sheet \"Supplies\" has different headings in rows 1 and {row}, and can hold only one table"
  })
}

test "a blank with its headings in two rows is refused" with scenarios {
  blank = "Item | On hand | < | To order\n| New | Used\nPencils\nPens\nGlue sticks\nCopy paper"
  with_files(blank, [("Adams", blank)], files => {
    expect refusal_of(files)
      == "blank.fods: sheet \"Supplies\" has headings in both rows 1 and 2, and they have to be in one"
  })
}

test "a price under headings of the school's own isn't collected as stock" with scenarios {
  top = "Item | On hand | To order\nPencils | 10 | 1\nPens | 20 | 2"
  (glue, paper) = ("Glue sticks | 35 | 4", "Copy paper | 47 | 9")
  art = "*Art | *Price | *Shelf\nGlue sticks | 1.25 | 4"
  returned: List<(Text, Text)> = [
    ("Adams", "{top}\n{glue}\n\nPrices | Each | Case\nCopy paper | 3.99 | 41"),
    ("Lincoln", "{top}\n{art}\nItem | On hand | To order\n{paper}"),
    ("Roosevelt", "{top}\nGlitter | lots | none\n{glue}\n{paper}"),
  ]

  with_files(supplies, returned, files => {
    expect summary_of(files) == [
      `The blank's sheet "Supplies" asks about 4 items: On hand, To order`,
      "Adams: 6 of 8 collected, 1 question",
      "Lincoln: 6 of 8 collected, 1 question",
      "Roosevelt: 8 of 8 collected, 1 question",
    ]
    expect rows_of("out/combined.csv")
      .has("Adams,Supplies,Copy paper,On hand,,3.99,uncertain match,Adams.fods,Supplies,B7")
    expect letter_to("Adams") == [
      `doubtful: your "Case" (C6) and our "To order"`,
      `doubtful: your "Each" (B6) and our "On hand"`,
    ]
    expect letter_to("Roosevelt") == [`addition: "Glitter" (A4): lots in B4, none in C4`]
  })
}

test "units are compared under an unknown heading, and prices aren't taken for them"
    with scenarios {
  units = "each,box,box,box"
  blank = columns([four_items, "Unit,box,box,box,box", "On hand", "To order"])
  returned: List<(Text, Text)> = [
    ("Adams", columns([four_items, "UOM,{units}", "On hand,240,20,35,47", to_order])),
    ("Grant", columns([four_items, "On hand,240,20,35,47", to_order, "Pack,{units}"])),
    ("Lincoln", columns([four_items, "Unit price,1.5,2.5,3.5,4.5", on_hand, to_order])),
    ("Roosevelt", columns([four_items, "Location,closet,closet,closet,closet", on_hand, to_order])),
  ]

  with_files(blank, returned, files => {
    expect summary_of(files) == [
      `The blank's sheet "Supplies" asks about 4 items: On hand, To order`,
      "Adams: 6 of 8 collected, 2 questions",
      "Grant: 6 of 8 collected, 2 questions",
      "Lincoln: 8 of 8 collected, 1 question",
      "Roosevelt: 8 of 8 collected, 1 question",
    ]
    expect rows_of("out/combined.csv")
      .has("Adams,Supplies,Pencils,On hand,,240,uncertain match,Adams.fods,Supplies,C2")
    expect letter_to("Grant") == [
      `changed: Pencils, Unit: "each" (D2), where we had "box"`,
      `doubtful: your "Pack" (D1) and our "Unit"`,
    ]
  })
}

test "sticky notes and note cards are counted like any other supply" with scenarios {
  headings = "Room | Pencils | Sticky notes | Note cards | Delivery notes"
  returned: List<(Text, Text)> = [
    ("Adams", "{headings}\nOffice | 1 | | 2\nLibrary | 3 | a few | 4 | side door\nGym | 5 | 6"),
    ("Lincoln", "{headings}\nOffice | 1 | 8 | 2\nLibrary | 3 | 0 | 4\nGym | 5 | 6 | 9"),
  ]

  with_files("{headings}\nOffice\nLibrary\nGym", returned, files => {
    expect summary_of(files) == [
      `The blank's sheet "Supplies" asks about 3 items: Pencils, Sticky notes, Note cards, Delivery notes`,
      "Adams: 6 of 9 collected, 2 questions",
      "Lincoln: 9 of 9 collected, 0 questions",
    ]
    expect letter_to("Adams") == [
      "blank: Gym, Note cards (D4)",
      "blank: Office, Sticky notes (C2)",
      `unclear: Library, Sticky notes: "a few" (C3)`,
    ]
  })
}

// With "" for each answer, it's the blank.
fn with_prompts(school: Str, other: Str) -> Text {
  answers = ["555-0100", "10 | 1", "20 | 2", "35 | 4", "47 | 9", "Front office", "Jan 5"][..].map(
    text => if school == "" { "" } else { "{text}" }
  )

  """
    *Winter supply count
    School:       | {school} | Phone: | {answers[0]}

    Item          | On hand | To order
    Pencils       | {answers[1]}
    Pens          | {answers[2]}

    Item          | On hand | To order
    Glue sticks   | {answers[3]}
    Copy paper    | {answers[4]}

    Other items:  | {other}
    Completed by: | {answers[5]} | Date: | {answers[6]}
    """
}

test "a school that signs isn't questioned, unless it names other items" with scenarios {
  returned: List<(Text, Text)> = [
    ("Adams", with_prompts("Adams", "")),
    ("Lincoln", with_prompts("Lincoln", "glitter")),
  ]

  with_files(with_prompts("", ""), returned, files => {
    expect summary_of(files) == [
      `The blank's sheet "Supplies" asks about 4 items: On hand, To order`,
      "Adams: 8 of 8 collected, 0 questions",
      "Lincoln: 8 of 8 collected, 1 question",
    ]
    expect letter_to("Lincoln") == [
      `addition: "Other items:" (A12): glitter in B12`,
      `passed over: "Completed by:" (A13): Front office in B13`,
      `passed over: "Date:" (C13): Jan 5 in D13`,
      `passed over: "Phone:" (C2): 555-0100 in D2`,
      `passed over: "School:" (A2): Lincoln in B2`,
    ]
  })
}

const supplies_blank = "Supplies: Item | On hand / Pencils / Pens / Glue / Tape"
const four_counts = "Supplies: Item | On hand / Pencils | 7 / Pens | 10 / Glue | 13 / Tape | 16"

test "our example is never a school's count, or a rival for it" with scenarios {
  example = "Example: Item | On hand / Pencils | 99"
  returned: List<(Text, Text)> = [
    ("Ash", "{example}\n{four_counts.replace("Pencils | 7 / ", "")}"),
    ("Elm", "{example}\n{four_counts.replace("Pencils | 7", "No. 2 pencils | 8")}"),
    ("Oak", "{example}\n{four_counts}"),
  ]

  with_books("{example}\n{supplies_blank}", returned, files => {
    expect summary_of("{files} --totals") == [
      `The blank's sheet "Supplies" asks about 4 items: On hand`,
      "Ash: 3 of 4 collected, 1 question",
      "Elm: 3 of 4 collected, 1 question",
      "Oak: 4 of 4 collected, 0 questions",
      "Supplies, Pencils, On hand: 7 from 1 school",
      "Supplies, Pens, On hand: 30 from 3 schools",
      "Supplies, Glue, On hand: 39 from 3 schools",
      "Supplies, Tape, On hand: 48 from 3 schools",
    ]

    expect letter_to("Ash") == [`missing: "Pencils"`]
  })
}

// A sheet that repeats these counts from "Supplies", by formulas.
fn summary_sheet(counts: [Int]) -> Text {
  names: List<Text> = ["Pencils", "Pens", "Glue", "Tape"]
  rows = List.filled_by(4, at => " / {names[at]} | {counts[at]} =[$Supplies.B{at + 2}]")
  "Summary: Item | On hand{rows.join("")}"
}

test "a copy of our own sheet is asked about only if the school changed it" with scenarios {
  last_year = "Last year: Item | On hand / Pencils | 50 / Pens | 61 / Glue | 75 / Tape | 99"
  summary = summary_sheet([7, 10, 13, 16])
  blank = "{supplies_blank}\n{last_year}\n{summary_sheet([0, 0, 0, 0])}"
  returned: List<(Text, Text)> = [
    ("Fir", "{four_counts}\n{last_year}\n{summary}"),
    ("Ivy", "{last_year.replace("Last year", "2026")}\n{four_counts}"),
    ("Yew", "{four_counts}\n{last_year.replace("50", "55")}\n{summary}"),
  ]

  with_books(blank, returned, files => {
    expect summary_of("{files} --totals")[1..] == [
      "Fir: 4 of 4 collected, 0 questions",
      "Ivy: 4 of 4 collected, 0 questions",
      "Yew: 4 of 4 collected, 1 question",
      "Supplies, Pencils, On hand: 21 from 3 schools",
      "Supplies, Pens, On hand: 30 from 3 schools",
      "Supplies, Glue, On hand: 39 from 3 schools",
      "Supplies, Tape, On hand: 48 from 3 schools",
    ]

    expect letter_to("Yew") == [`unread_sheet: "Last year"`]
  })
}

test "not even a yes lets our example be read" with scenarios {
  example = "Example: Item | On hand / Pencils | 99"
  returned = "{example}\n{four_counts.replace("Pencils | 7 / ", "")}"
  with_books("{example}\n{supplies_blank}", [("Ash", returned)], files => {
    arguments = type_replies(files, ["Ash,Supplies,Pencils,,Example,A2,Pencils,yes"])
    expect summary_of(arguments)[1] == "Ash: 3 of 4 collected, 1 question"
  })
}

// Each row begins with a formula that numbers it.
fn numbered(formula: fn(Int) -> Text, counts: [Text]) -> Text {
  names: List<Text> = ["Pencils", "Pens", "Glue", "Tape"]
  rows = List.filled_by(4, at => " / {at + 1} ={formula(at + 2)} | {names[at]} | {counts[at]}")
  "Supplies: No. | Item | On hand{rows.join("")} / | All supplies | {counts[4]} =SUM([.C2:.C5])"
}

test "items that are numbered by a formula are all collected" with scenarios {
  is_max = each(false, true)
  books = [["", "", "", "", "0"], ["7", "10", "13", "16", "46"]][..].map(counts => {
    numbered(
      row => if is_max { "MAX([.A$1:.A{row - 1}])+1" } else { "ROWS([.A$2:.A{row}])" },
      counts[..].map(count => "{count}"),
    )
  })

  with_books(books[0], [("Oak", books[1])], files => {
    expect summary_of("{files} --totals") == [
      `The blank's sheet "Supplies" asks about 4 items: On hand`,
      "Oak: 4 of 4 collected, 0 questions",
      "Supplies, Pencils, On hand: 7 from 1 school",
      "Supplies, Pens, On hand: 10 from 1 school",
      "Supplies, Glue, On hand: 13 from 1 school",
      "Supplies, Tape, On hand: 16 from 1 school",
    ]
  })
}

test "a budget beside the table costs no item, and raises no question" with scenarios {
  blank = """
    Item    | On hand | To order | Notes
    Pencils
    Pens    |         |          |       | | Budget | 500
    Glue    |         |          |       | | Spent  | 100
    Tape    |         |          |       | | Left   | 400 =[.G3]-[.G4]
    Rulers
    """
  returned = """
    Item    | On hand | To order | Notes
    Pencils | 7       | 1
    Pens    | 10      | 2        |       | | Budget | 500
    Glue    | 13      | 5        |       | | Spent  | 100
    Tape    | 16      | 10       |       | | Left   | 400 =[.G3]-[.G4]
    Rulers  | 19      | 17
    """
  with_files(blank, [("Oak", returned)], files => {
    expect summary_of(files) == [
      `The blank's sheet "Supplies" asks about 5 items: On hand, To order, Notes`,
      "Oak: 10 of 10 collected, 0 questions",
    ]
  })
}

test "an item that's split over two rows is a tie, but not one above a nameless total"
    with scenarios {
  rooms =
    "Item | Room | On hand / Pencils | Art | 7 / | Gym | 50 / Pens | Art | 10 / Glue | Art | 13"
  returned: List<(Text, Text)> = [
    ("Elm", "Supplies: {rooms} / Tape | Art | 16"),
    ("Fir", "Supplies: Item | Pencils | | Pens | Glue | Tape / On hand | 7 | 50 | 10 | 13 | 16"),
    ("Oak", "{four_counts} / | 46 =SUM([.B2:.B5])"),
    ("Yew", "{four_counts} / | 46"),
  ]

  with_books(supplies_blank, returned, files => {
    expect summary_of("{files} --totals")[1..] == [
      "Elm: 3 of 4 collected, 2 questions",
      "Fir: 3 of 4 collected, 1 question",
      "Oak: 4 of 4 collected, 0 questions",
      "Yew: 4 of 4 collected, 1 question",
      "Supplies, Pencils, On hand: 14 from 2 schools",
      "Supplies, Pens, On hand: 40 from 4 schools",
      "Supplies, Glue, On hand: 52 from 4 schools",
      "Supplies, Tape, On hand: 64 from 4 schools",
    ]

    expect letter_to("Fir") == [`tied: "Pencils": "Pencils" (B1) or "50" (C2)`]
  })
}

test "one reply settles an item that's split over three rows" with scenarios {
  returned = four_counts.replace("Pencils | 7", "Pencils | 7 / | 50 / | 4")
  with_books(supplies_blank, [("Elm", returned)], files => {
    arguments = type_replies(files, ["Elm,Supplies,Pencils,On hand,,,,61"])
    expect summary_of("{arguments} --totals")[1..4] == [
      "Elm: 4 of 4 collected, 0 questions",
      "Replies: 1 used, 0 out of date",
      "Supplies, Pencils, On hand: 61 from 1 school",
    ]
  })
}

test "a subtotal is withheld even if a part is 0, or is stored as text" with scenarios {
  blank = "Supplies: Item | On hand / Copy paper / Art paper / Paper / Glue"
  schools: List<Text> = [
    "Ash 0 12 12 3", "Elm '5 7 12 3", "Fir '5 '7 '12 '3", "Oak 0 0 0 3", "Yew 0 12 20 3",
  ]
  returned: List<(Text, Text)> = schools.map(school => {
    [name, a, b, c, d] = school.words().list() else panic("each has four counts")
    (
      "{name}",
      "Supplies: Item | On hand / Copy paper | {a} / Art paper | {b} / Paper | {c} / Glue | {d}",
    )
  })

  with_books(blank, returned, files => {
    expect summary_of("{files} --totals")[1..] == [
      "Ash: 3 of 4 collected, 1 question",
      "Elm: 3 of 4 collected, 1 question",
      "Fir: 3 of 4 collected, 1 question",
      "Oak: 4 of 4 collected, 0 questions",
      "Yew: 4 of 4 collected, 0 questions",
      "Supplies, Copy paper, On hand: 10 from 5 schools",
      "Supplies, Art paper, On hand: 38 from 5 schools",
      "Supplies, Paper, On hand: 20 from 2 schools",
      "Supplies, Glue, On hand: 15 from 5 schools",
    ]

    expect letter_to("Ash") == ["mixed: Paper, On hand (B4)"]
  })
}

test "a note that names an item is only a note, but a real second list isn't read" with scenarios {
  headings = "Supplies: Item | On hand | Notes"
  returned: List<(Text, Text)> = [
    ("Elm", "{headings} / Pencils | 4 / Pens | 0 | pencils / Glue | 2 / Tape | 9"),
    ("Fir", "{headings} / Pencils | 4 | Pens / Glue | 2 / Tape | 9"),
    ("Yew", "{headings} | Item | On hand / Pencils | 4 | | Glue | 2 / Pens | 0 | | Tape | 9"),
  ]

  with_books("{headings} / Pencils / Pens / Glue / Tape", returned, files => {
    expect summary_of("{files} --totals")[1..] == [
      "Elm: 4 of 4 collected, 0 questions",
      "Fir: 3 of 4 collected, 1 question",
      "Yew: 0 of 4 collected, 2 questions",
      "Supplies, Pencils, On hand: 8 from 2 schools",
      "Supplies, Pens, On hand: 0 from 1 school",
      "Supplies, Glue, On hand: 4 from 2 schools",
      "Supplies, Tape, On hand: 18 from 2 schools",
    ]
  })
}
