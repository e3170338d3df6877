import server/scenarios
import ./areas
import ./commands { letter_to, summary_of, with_books }
import ./grid { Grid }
import ./lines
import ./samples

fn lines_of(picture: Str) -> List<Line> {
  lines.within(Grid.of(samples.sheet("Count", picture)), areas.whole_sheet, 0)
}

test "a total is declared by a word, or by a formula over its own column" {
  table = lines_of("""
    Pens      | 2
    Glue      | 3 =1+2
    Sub-total | 9
    Writing   | 5 =SUM([.B1:.B2])
              | 5 =[.B1]+[.B2]
    Tape      | 4 | 1 | 3 =[.B6]-[.C6]
    Summary   | 1
    """)
  expect table.map(line => is_declared(line)) == [false, false, true, true, true, false, false]
}

test "a typed subtotal is found below or above what it adds up" {
  table = lines_of("""
    Pens   | 0.1 | 1
    Total  | 0.1 | 1
    Glue   | 0.2 |
    Office | 0.3 | 1
    Art    | 12  | 7
    Paint  | 4   | 7
    Clay   | 8   | n/a
    """)
  expect addends(table, 3) == [2, 0] and addends(table, 4) == [5, 6]
  expect addends(table, each(0, 2, 5, 6)) is none
}

test "a repeated number, a row of zeros and a near miss aren't sums" {
  expect addends(lines_of("a | 0\nb | 5\nc | 5"), 2) is none
  expect addends(lines_of("a | 0\nb | 0\nc | 0"), 2) is none
  expect addends(lines_of("a | 2 | 1\nb | 3 | 1\nc | 5 | 1"), 2) is none
}

test "a merged label labels each row that it covers" {
  expect lines_of("Pens | 1\n^ | 2\n | 3").map(line => line.label.text) == ["Pens", "Pens", ""]
}

test "a subtotal is withheld even if a part is 0, or is stored as text" with scenarios {
  blank = "Supplies: Item | On hand / Copy paper / Art paper / Paper / Glue"
  schools: List<Text> = [
    "Ash 0 12 12 3", "Elm '5 7 12 3", "Fir '5 '7 '12 '3", "Oak 0 0 0 3", "Yew 0 12 20 3",
  ]
  returned: List<(Text, Text)> = schools.map(school => {
    [name, a, b, c, d] = school.words().list() else panic("each has four counts")
    (
      "{name}",
      "Supplies: Item | On hand / Copy paper | {a} / Art paper | {b} / Paper | {c} / Glue | {d}",
    )
  })

  with_books(blank, returned, files => {
    expect summary_of("{files} --totals")[1..] == [
      "Ash: 3 of 4 collected, 1 question",
      "Elm: 3 of 4 collected, 1 question",
      "Fir: 3 of 4 collected, 1 question",
      "Oak: 4 of 4 collected, 0 questions",
      "Yew: 4 of 4 collected, 0 questions",
      "Supplies, Copy paper, On hand: 10 from 5 schools",
      "Supplies, Art paper, On hand: 38 from 5 schools",
      "Supplies, Paper, On hand: 20 from 2 schools",
      "Supplies, Glue, On hand: 15 from 5 schools",
    ]

    expect letter_to("Ash") == ["mixed: Paper, On hand (B4)"]
  })
}
