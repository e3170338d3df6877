// Tries answers in words that name our items.
import server/scenarios
import ./commands { summary_of, with_books }
import ./fods { Sheet }
import ./reports { first_field_of, report_on }
import ./samples { book, one_sheet }

const items: List<Text> = ["Pencils", "Pens", "Glue", "Tape"]

// The blank's heading, if it has such a field, and the school's.
table Wording | ours: Str    | theirs: Str {
  optional    | "Notes"      | "Notes"
  required    | "Substitute" | "SUBSTITUTES"
  synonym     | "Notes"      | "Comments"
  longer      | "Notes"      | "Notes from staff"
  added       | ""           | "Notes"
}

type Name = kept | extended | replaced | removed
type Spelling = same | lower | shouted
type Item = Int where 0 <= it < 4
type Column = Int where 0 <= it <= 2
data Listed { name: Name, note: (Item, Spelling)? }

fn file_with(
  listed: [Listed; 4],
  heading: Wording,
  column: Column,
  names_items: Bool,
  is_transposed: Bool,
) -> List<Sheet> {
  var rows: List<List<Text>> = [["Item", "On hand"]]
  rows[0].insert(column, heading.theirs)
  for at, each in listed {
    name: Text = match each.name {
      :kept => items[at]
      :extended => "Spare {items[at]}"
      :replaced => ["Easels", "Yarn", "Clay", "Chalk"][at]
      :removed => continue
    }

    note: Text = match each.note {
      none => ""
      some(_) if not names_items => "upstairs"
      some((item, :same)) => items[item]
      some((item, :lower)) => items[item].lower_ascii()
      some((item, :shouted)) => items[item].upper_ascii()
    }

    rows.push([name, "{100 + at}"])
    rows[rows.size - 1].insert(column, note)
  }

  one_sheet("Mine", samples.picture(rows, is_transposed))
}

test "a note that names one of our items changes no count and no question" (
  listed: [Listed; 4],
  heading: Wording,
  column: Column,
  has_other_table: Bool,
  is_transposed: Bool,
) {
  var blank = "Supplies: Item | On hand | {heading.ours} / {items.join(" / ")}"
  if has_other_table {
    blank += "\nOffice: Item | On hand / Pens / Tape / Staples / Folders"
  }

  named = report_on(book(blank), file_with(listed, heading, column, true, is_transposed))
  plain = report_on(book(blank), file_with(listed, heading, column, false, is_transposed))
  expect named.entries.filter(entry => entry.field == 0)
    == plain.entries.filter(entry => entry.field == 0)
  expect named.questions.topics() == plain.questions.topics()
}

const supplies = "Supplies: Item | On hand | Notes / Pencils / Pens / Glue / Tape"

fn counts_beside_notes(rows: Str) -> Text {
  first_field_of(report_on(book(supplies), book("Mine: {rows}")))
}

test "notes aren't taken for the names, even if they have more of our items" {
  expect counts_beside_notes("Item | On hand | Notes / No. 2 pencils | 4 | Pens / Glue | 2 | Tape")
    == "4 missing 2 missing"
}

test "a note may be beside a nameless part of an item" {
  expect counts_beside_notes(
    "Item | On hand | Notes / Pencils | 4 / | 5 | pens / Glue | 2 / Tape | 9"
  ) == "tied missing 2 9"
  expect counts_beside_notes(
    "Item | Notes | On hand / Pencils | | 4 / | pens | 5 / Glue | | 2 / Tape | | 9"
  ) == "tied missing 2 9"
}

test "a real second list is still noticed, beside the notes or below them" {
  rows = each(
    "Item | On hand | Notes | Supply | Left / Pencils | 4 | pens | Glue | 2 / Pens | 1",
    "Item | On hand | Items on hand | Left / Pencils | 4 | Glue | 2 / Pens | 1",
    "Item | On hand | Notes / Pencils | 4 / Pens | 1 / | | Glue | 2",
  )

  expect counts_beside_notes(rows) == "missing missing missing missing"
}

test "a note that names an item is only a note, but a real second list isn't read" with scenarios {
  headings = "Supplies: Item | On hand | Notes"
  returned: List<(Text, Text)> = [
    ("Elm", "{headings} / Pencils | 4 / Pens | 0 | pencils / Glue | 2 / Tape | 9"),
    ("Fir", "{headings} / Pencils | 4 | Pens / Glue | 2 / Tape | 9"),
    ("Yew", "{headings} | Item | On hand / Pencils | 4 | | Glue | 2 / Pens | 0 | | Tape | 9"),
  ]

  with_books("{headings} / Pencils / Pens / Glue / Tape", returned, files => {
    expect summary_of("{files} --totals")[1..] == [
      "Elm: 4 of 4 collected, 0 questions",
      "Fir: 3 of 4 collected, 1 question",
      "Yew: 0 of 4 collected, 2 questions",
      "Supplies, Pencils, On hand: 8 from 2 schools",
      "Supplies, Pens, On hand: 0 from 1 school",
      "Supplies, Glue, On hand: 4 from 2 schools",
      "Supplies, Tape, On hand: 18 from 2 schools",
    ]
  })
}
