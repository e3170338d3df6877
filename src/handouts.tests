// Tries blanks that have a sheet with nothing to fill in, and what schools do to their copies of
// it.
import server/scenarios
import ./commands { letter_to, summary_of, type_replies, with_books }
import ./form { Form }
import ./reports { cases_about, report_on }
import ./samples { book, four_counts, sheet, supplies_blank }

const items: List<Text> = ["Pencils", "Pens", "Glue", "Tape"]

type Style = example | last_year | guide | turned | formulas

// Formulas have new results once the school has counted, and follow the cells that it has moved.
fn printed_rows(style: Style, is_returned: Bool) -> List<List<Text>> {
  var rows: List<List<Text>> = [
    ["Item", if style is :guide { "Minimum on hand" } else { "On hand" }],
  ]
  for at, item in items.first_items(if style is :example { 1 } else { 4 }) {
    rows.push([
      item,
      match (style, is_returned) {
        (:formulas, false) => "0 =[$Supplies.B{at + 2}]"
        (:formulas, true) => "{at + 1} =[$Supplies.B{at + 4}]"
        else => "{90 + at}"
      },
    ])
  }

  rows
}

type Edit = keeps | renames | shouts | retypes | reuses_a_number | adds | deletes | clears

test "a sheet that we printed changes no answer, and is asked about just when it's changed" (
  style: Style,
  change: Edit,
  counts: [u8?; 4],
  is_first: Bool,
) {
  var rows = printed_rows(style, is_returned: true)
  match change {
    :retypes | :shouts => rows[1][1] = "5"
    :reuses_a_number => rows[1][1] = "91"
    :adds => rows.push(["Glue", "90"])
    :deletes => _ = rows.pop()
    :clears => rows[1][1] = ""
    :keeps | :renames => {}
  }

  name = match change {
    :renames => "Sheet2"
    :shouts => "FOR REFERENCE"
    else => "For reference"
  }

  theirs = sheet(name, samples.picture(rows, style is :turned))
  ours = sheet("For reference", samples.picture(printed_rows(style, false), style is :turned))
  table = sheet("Supplies", "Item | On hand\n{items.join("\n")}")

  // The school deletes the items that it has no count for.
  kept = List.filled_by(4, at => counts[at].map(count => "\n{items[at]} | {count}") else "")
  own = sheet("Supplies", "Item | On hand{kept.join("")}")
  report = report_on([ours, table], if is_first { [theirs, own] } else { [own, theirs] })

  // As if it had never been sent.
  without = report_on([table], [own])
  expect report.entries == without.entries
  expect cases_about(report, :unread_sheet)
    == if change is :keeps | :renames { [] } else { ["\"{name}\""] }
}

const four_sheets = """
  Supplies: Item | On hand / Pencils / Pens
  Last year: Item | On hand / Pencils | 50 / Pens | 61
  Cover: Count everything. / Signed: | ____ / Other items:
  Spare:
  """

const last_year = "Item | On hand / Pencils | 50 / Pens | 61"
const counted = "Item | On hand / Pencils | 7 / Pens | 10"

// Returns the values that are collected, and then the sheets that are asked about.
fn values_and_unread(returned: Str) -> Text {
  report = report_on(book(four_sheets), book(returned))
  (
    report.entries.filter_map(entry => entry.answer.value) + cases_about(report, :unread_sheet)
  ).join(" ")
}

test "a copy that's renamed and changed, or a sheet that we left empty, is read like any other" {
  expect values_and_unread("{each("2027", "Spare")}: {counted}") == "7 10"
  expect values_and_unread("Last year: {counted}") == `"Last year"`
}

test "a school may have the same counts as we printed, but not by renaming our sheet" {
  expect values_and_unread("Supplies: {last_year}\n{each("Last year", "Old")}: {last_year}")
    == "50 61"
  expect values_and_unread("Supplies: {last_year}") == ""
}

test "a table isn't taken for a sheet of ours whose name is much like its own" {
  form = Form.of(book("Supplies: Item | On hand / Pencils / Pens\nSupply: {last_year}"))
  expect standings(form, book("SUPPLIES: {counted}\nSupply: {counted}")) == [:own, :changed_copy]
}

test "a formula is changed if it's rewritten or typed over" {
  form = Form.of(book("Supplies: Item | On hand / Pens\nCosts: Pens | 0 =[$Supplies.B2]*2"))
  expect standings(form, book("Costs: Pens | 8 =[$'Our count'.C5]*2")) == [:unchanged_copy]
  expect standings(form, book("Costs: Pens | {each("0", "0 =[$Supplies.B2]*3")}"))
    == [:changed_copy]
}

test "answering a prompt isn't a change, unless it invites more supplies" {
  signed = each("Signed: | Ann Lee", "Signed: Ann Lee", "Signed: | ____ | Ann")
  cover = "Supplies: {counted}\nCover: Count everything. / {signed} / Other items:"
  expect values_and_unread(cover) == "7 10"
  expect report_on(book(four_sheets), book(cover)).questions.passed_over.size == 1
  expect values_and_unread("{cover} {each("| Pens", "glitter")}") == `7 10 "Cover"`
}

test "our example is never a school's count, or a rival for it" with scenarios {
  example = "Example: Item | On hand / Pencils | 99"
  returned: List<(Text, Text)> = [
    ("Ash", "{example}\n{four_counts.replace("Pencils | 7 / ", "")}"),
    ("Elm", "{example}\n{four_counts.replace("Pencils | 7", "No. 2 pencils | 8")}"),
    ("Oak", "{example}\n{four_counts}"),
  ]

  with_books("{example}\n{supplies_blank}", returned, files => {
    expect summary_of("{files} --totals") == [
      `The blank's sheet "Supplies" asks about 4 items: On hand`,
      "Ash: 3 of 4 collected, 1 question",
      "Elm: 3 of 4 collected, 1 question",
      "Oak: 4 of 4 collected, 0 questions",
      "Supplies, Pencils, On hand: 7 from 1 school",
      "Supplies, Pens, On hand: 30 from 3 schools",
      "Supplies, Glue, On hand: 39 from 3 schools",
      "Supplies, Tape, On hand: 48 from 3 schools",
    ]

    expect letter_to("Ash") == [`missing: "Pencils"`]
  })
}

// A sheet that repeats these counts from "Supplies", by formulas.
fn summary_sheet(counts: [Int]) -> Text {
  names: List<Text> = ["Pencils", "Pens", "Glue", "Tape"]
  rows = List.filled_by(4, at => " / {names[at]} | {counts[at]} =[$Supplies.B{at + 2}]")
  "Summary: Item | On hand{rows.join("")}"
}

test "a copy of our own sheet is asked about only if the school changed it" with scenarios {
  ours = "Last year: Item | On hand / Pencils | 50 / Pens | 61 / Glue | 75 / Tape | 99"
  summary = summary_sheet([7, 10, 13, 16])
  blank = "{supplies_blank}\n{ours}\n{summary_sheet([0, 0, 0, 0])}"
  returned: List<(Text, Text)> = [
    ("Fir", "{four_counts}\n{ours}\n{summary}"),
    ("Ivy", "{ours.replace("Last year", "2026")}\n{four_counts}"),
    ("Yew", "{four_counts}\n{ours.replace("50", "55")}\n{summary}"),
  ]

  with_books(blank, returned, files => {
    expect summary_of("{files} --totals")[1..] == [
      "Fir: 4 of 4 collected, 0 questions",
      "Ivy: 4 of 4 collected, 0 questions",
      "Yew: 4 of 4 collected, 1 question",
      "Supplies, Pencils, On hand: 21 from 3 schools",
      "Supplies, Pens, On hand: 30 from 3 schools",
      "Supplies, Glue, On hand: 39 from 3 schools",
      "Supplies, Tape, On hand: 48 from 3 schools",
    ]

    expect letter_to("Yew") == [`unread_sheet: "Last year"`]
  })
}

test "not even a yes lets our example be read" with scenarios {
  example = "Example: Item | On hand / Pencils | 99"
  returned = "{example}\n{four_counts.replace("Pencils | 7 / ", "")}"
  with_books("{example}\n{supplies_blank}", [("Ash", returned)], files => {
    arguments = type_replies(files, ["Ash,Supplies,Pencils,,Example,A2,Pencils,yes"])
    expect summary_of(arguments)[1] == "Ash: 3 of 4 collected, 1 question"
  })
}
