// Tries answers in words that name our items.
import server/scenarios
import ./answers { Answer }
import ./commands { summary_of, with_books }
import ./form { Form }
import ./questions { Topic }
import ./returns { Return }
import ./samples

const items: List<Text> = ["Pencils", "Pens", "Glue", "Tape"]

// Gives the counts, and what the school is asked about.
fn outcome(blank: Str, sheet_text: Str) -> (List<Answer>, List<Topic>) {
  form = Form.of(samples.book(blank))
  report = samples.report_on(form, Return.of(form, "oak.fods", [samples.sheet("Mine", sheet_text)]))
  counts = report.entries.filter(entry => entry.field == 0).map(entry => entry.answer)
  (counts, report.questions.topics())
}

// The blank's heading, if it has such a field, and the school's.
table Wording | ours: Str    | theirs: Str {
  optional    | "Notes"      | "Notes"
  required    | "Substitute" | "SUBSTITUTES"
  synonym     | "Notes"      | "Comments"
  longer      | "Notes"      | "Notes from staff"
  added       | ""           | "Notes"
}

type Name = kept | extended | replaced | removed
type Spelling = same | lower | shouted
type Item = Int where 0 <= it < 4
type Column = Int where 0 <= it <= 2
data Listed { name: Name, note: (Item, Spelling)? }

fn picture(
  listed: [Listed; 4],
  heading: Wording,
  column: Column,
  names_items: Bool,
) -> List<List<Text>> {
  var rows: List<List<Text>> = [["Item", "On hand"]]
  rows[0].insert(column, heading.theirs)
  for at, each in listed {
    name: Text = match each.name {
      :kept => items[at]
      :extended => "Spare {items[at]}"
      :replaced => ["Easels", "Yarn", "Clay", "Chalk"][at]
      :removed => continue
    }

    note: Text = match each.note {
      none => ""
      some(_) if not names_items => "upstairs"
      some((item, :same)) => items[item]
      some((item, :lower)) => items[item].lower_ascii()
      some((item, :shouted)) => items[item].upper_ascii()
    }

    rows.push([name, "{100 + at}"])
    rows[rows.size - 1].insert(column, note)
  }

  rows
}

test "a note that names one of our items changes no count and no question" (
  listed: [Listed; 4],
  heading: Wording,
  column: Column,
  has_other_table: Bool,
  is_transposed: Bool,
) {
  var blank = "Supplies: Item | On hand | {heading.ours} / {items.join(" / ")}"
  if has_other_table {
    blank += "\nOffice: Item | On hand / Pens / Tape / Staples / Folders"
  }

  expect outcome(blank, samples.picture(picture(listed, heading, column, true), is_transposed))
    == outcome(blank, samples.picture(picture(listed, heading, column, false), is_transposed))
}

const supplies = "Supplies: Item | On hand | Notes / Pencils / Pens / Glue / Tape"

fn values_in(rows: Str) -> Text {
  (counts, _) = outcome(supplies, rows.replace(" /", "\n"))
  counts.map(answer => answer.value else answer.status.name).join(" ")
}

test "notes aren't taken for the names, even if they have more of our items" {
  expect values_in("Item | On hand | Notes / No. 2 pencils | 4 | Pens / Glue | 2 | Tape")
    == "4 missing 2 missing"
}

test "a note may be beside a nameless part of an item" {
  expect values_in("Item | On hand | Notes / Pencils | 4 / | 5 | pens / Glue | 2 / Tape | 9")
    == "tied missing 2 9"
  expect values_in("Item | Notes | On hand / Pencils | | 4 / | pens | 5 / Glue | | 2 / Tape | | 9")
    == "tied missing 2 9"
}

test "a real second list is still noticed, beside the notes or below them" {
  rows = each(
    "Item | On hand | Notes | Supply | Left / Pencils | 4 | pens | Glue | 2 / Pens | 1",
    "Item | On hand | Items on hand | Left / Pencils | 4 | Glue | 2 / Pens | 1",
    "Item | On hand | Notes / Pencils | 4 / Pens | 1 / | | Glue | 2",
  )

  expect values_in(rows) == "missing missing missing missing"
}

test "a note that names an item is only a note, but a real second list isn't read" with scenarios {
  headings = "Supplies: Item | On hand | Notes"
  returned: List<(Text, Text)> = [
    ("Elm", "{headings} / Pencils | 4 / Pens | 0 | pencils / Glue | 2 / Tape | 9"),
    ("Fir", "{headings} / Pencils | 4 | Pens / Glue | 2 / Tape | 9"),
    ("Yew", "{headings} | Item | On hand / Pencils | 4 | | Glue | 2 / Pens | 0 | | Tape | 9"),
  ]

  with_books("{headings} / Pencils / Pens / Glue / Tape", returned, files => {
    expect summary_of("{files} --totals")[1..] == [
      "Elm: 4 of 4 collected, 0 questions",
      "Fir: 3 of 4 collected, 1 question",
      "Yew: 0 of 4 collected, 2 questions",
      "Supplies, Pencils, On hand: 8 from 2 schools",
      "Supplies, Pens, On hand: 0 from 1 school",
      "Supplies, Glue, On hand: 4 from 2 schools",
      "Supplies, Tape, On hand: 18 from 2 schools",
    ]
  })
}
