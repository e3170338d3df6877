import server/scenarios
import ./commands { cases_for, rows_of, summary_of, text_of, with_files }
import ./returns { Return }
import ./samples { item_column, on_hand_column, sheet, side_by_side, to_order_column }

test "a field is a count in one table, and not in another that has the same heading" {
  form =
    Form.of([sheet("Office", "Item | Kept\nPens\nGlue"), sheet("Art", "Item | Kept\nClay\nPaint")])
  oak = Return.of(form, "oak.fods", [sheet("Office", "Item | Kept\nPens | 1\nGlue | 2")])
  elm = Return.of(form, "elm.fods", [
    sheet("Office", "Item | Kept\nPens | lots"),
    sheet("Art", "Item | Kept\nClay | upstairs"),
  ])

  counts = Counts.of(form, [Review.of(form, oak), Review.of(form, elm)])
  expect elm.entries.map(entry => counts.rejudge(entry).answer.status)
    == [:unclear, :missing, :collected, :missing]
}

test "words are questioned in a field that the other schools answer in numbers" with scenarios {
  blank = side_by_side([item_column, "On hand", "To order"])
  oak = ("Oak", side_by_side([item_column, on_hand_column, to_order_column]))
  elm = ("Elm", side_by_side([item_column, on_hand_column, "To order,a few"]))
  with_files(blank, [oak, elm], files => {
    expect summary_of(files) == [
      `The blank's sheet "Supplies" asks about 4 items: On hand, To order`,
      "Oak: 8 of 8 collected, 0 questions",
      "Elm: 4 of 8 collected, 2 questions",
    ]
    expect rows_of("out/combined.csv")
      .has("Elm,Supplies,Pencils,To order,,a few,not a plain count,Elm.fods,Supplies,C2")
    expect cases_for("Elm").last() == `Pencils, To order: "a few" (C2)`
  })
}

test "later schools make a field a count too, even by digits stored as text" with scenarios {
  returned: List<(Text, Text)> = [
    ("Elm", side_by_side([item_column, on_hand_column, "To order,none,none,lots,x"])),
    ("Oak", side_by_side([item_column, on_hand_column, to_order_column])),
    ("Ash", side_by_side([item_column, on_hand_column, "To order,'1,'0,'5,'12"])),
  ]

  with_files(side_by_side([item_column, "On hand", "To order"]), returned, files => {
    expect summary_of(files) == [
      `The blank's sheet "Supplies" asks about 4 items: On hand, To order`,
      "Elm: 4 of 8 collected, 1 question",
      "Oak: 8 of 8 collected, 0 questions",
      "Ash: 8 of 8 collected, 0 questions",
    ]
  })
}

test "a field whose answers are exactly half numbers isn't a count" with scenarios {
  returned: List<(Text, Text)> = [
    ("Oak", side_by_side([item_column, on_hand_column, "Location,101,101,114,207"])),
    ("Elm", side_by_side([item_column, on_hand_column, "Location,Office,Office,Art room,Library"])),
  ]

  with_files(side_by_side([item_column, "On hand", "Location"]), returned, files => {
    expect summary_of(files) == [
      `The blank's sheet "Supplies" asks about 4 items: On hand, Location`,
      "Oak: 8 of 8 collected, 0 questions",
      "Elm: 8 of 8 collected, 0 questions",
    ]
  })
}

table Written | cell: Str        | value: Str | is_number: Bool {
  nothing     | ""               | ""         | false
  stored      | "2.5"            | "2.5"      | true
  digits      | "'12"            | "12"       | true
  from_afar   | "7 =[$Rooms.A1]" | "7"        | true
  failed      | "#REF!"          | ""         | false
  words       | "a few"          | "a few"    | false
  evasion     | "tbd"            | "tbd"      | false
  date        | "@Friday"        | "Friday"   | false
}

// What a school writes for each of two items. It puts the same under "To order" and under "Notes".
data Filling { written: [Written; 2], is_renamed: Bool }

fn Filling.picture(self) -> Text {
  cells = @written[..].map(each => each.cell).join(",")
  heading = if @is_renamed { "Needed" } else { "To order" }
  side_by_side(["Item,Pens,Glue", "{heading},{cells}", "Notes,{cells}", "Shelf,top,low"])
}

test "words are questioned just where a field is a count, in any order of files" (
  replies: [Filling; 3],
) with scenarios {
  returned = List.filled_by(3, index => ("school{index}", replies[index].picture()))
  values = replies[..].flat_map(reply => reply.written[..].filter(each => each.value != ""))
  is_count = values.count(each => each.is_number) > values.count(each => not each.is_number)
  with_files("Item | To order | Notes | Shelf\nPens\nGlue", returned, files => {
    _ = summary_of(files)
    _ = summary_of("blank.fods school2.fods school1.fods school0.fods", out: "reversed")
    rows = rows_of("out/combined.csv")
    expect rows.sorted() == rows_of("reversed/combined.csv").sorted()

    for index, reply in replies {
      school = "school{index}"
      expect text_of("out/questions/{school}.txt") == text_of("reversed/questions/{school}.txt")
      is_questioned = is_count or reply.written[..].any(each => each.is_number)
      for at, item in ["Pens", "Glue"] {
        written = reply.written[at]
        (start, text) = ("{school},Supplies,{item}", written.value)
        expect rows.any(row => row.starts_with("{start},Shelf,") and row.contains(",collected,"))
        if written is :words | :date {
          expect rows.any(row => row.starts_with("{start},Notes,{text},,collected,"))
        }

        finding = match written {
          :nothing => ",,blank"
          :failed => ",,formula error"
          :from_afar => ",{text},calculated elsewhere"
          :evasion => ",{text},not a plain count"
          :words | :date if is_questioned => ",{text},not a plain count"
          else => if reply.is_renamed { ",{text},uncertain match" } else { "{text},,collected" }
        }

        expect rows.any(row => row.starts_with("{start},To order,{finding},"))
        expect cases_for(school).any(case => case.starts_with("{item}, To order"))
          == not (finding.ends_with("collected") or finding.ends_with("uncertain match"))
      }
    }
  })
}
