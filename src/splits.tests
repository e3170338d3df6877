// Tries items that a school splits over several rows, having typed the name only once.
import server/scenarios
import ./commands { letter_to, summary_of, type_replies, with_books }
import ./fods { Sheet }
import ./reports { first_field_of, report_on }
import ./samples { book, four_counts, one_sheet, supplies_blank }

const items: List<Text> = ["Pencils", "Pens", "Glue", "Tape"]

type Name = ours | shouted | extended
type Count = number | digits | zero | formula
data Part { count: Count, is_on_hand: Bool, has_room: Bool }
type Parts = List<Part> where it.size <= 3
data Split { name: Name, is_first_empty: Bool, parts: Parts }

// No number here is the sum of others.
fn file_with(splits: [Split; 4], is_merged: Bool, is_transposed: Bool) -> List<Sheet> {
  var rows: List<List<Text>> = [["Item", "Room", "On hand", "To order"]]
  for at, split in splits {
    name: Text = match split.name {
      :ours => items[at]
      :shouted => items[at].upper_ascii()
      :extended => "{items[at]} (spare)"
    }

    rows.push([name, "Art", if split.is_first_empty { "" } else { "{100 + rows.size}" }, ""])
    for part in split.parts {
      number = 100 + rows.size
      count: Text = match part.count {
        :number => "{number}"
        :digits => "'{number}"
        :zero => "0"
        :formula => "{number} ={number - 1}+1"
      }

      rows.push([
        if is_merged { "^" } else { "" },
        if part.has_room { "Gym" } else { "" },
        if part.is_on_hand { count } else { "" },
        if part.is_on_hand { "" } else { count },
      ])
    }
  }

  one_sheet("Supplies", samples.picture(rows, is_transposed))
}

test "no part of an item is taken for the whole, whether or not its name is merged" (
  splits: [Split; 4],
  is_transposed: Bool,
) {
  // Another sheet of ours has the same numbers, which doesn't make them ours here.
  year = List.filled_by(20, at => " / {at} | | {100 + at} | {100 + at}").join("")
  blank = book("Supplies: Item | On hand | To order / {items.join(" / ")}\nKey: Codes{year}")
  report = report_on(blank, file_with(splits, false, is_transposed))
  for entry in report.entries {
    expect (entry.answer.status is :tied) == not splits[entry.item].parts.is_empty()
  }

  merged = report_on(blank, file_with(splits, true, is_transposed))
  expect report.entries == merged.entries
  expect report.questions.topics() == merged.questions.topics()
}

const supplies = "Supplies: Item | On hand | Notes / Pencils / Pens"

// Gives each count's value, or else its status.
fn counts_in(rows: Str, blank: Str = supplies) -> Text {
  first_field_of(report_on(book(blank), book("Supplies: Item | On hand | Notes / {rows}")))
}

test "a nameless row is no part unless it has a count, and is directly under an item" {
  between =
    each("| | 50", "| lots", " / | 50", "Easels | 3 / | 50", "All pencils in total | 7 / | 50")
  expect counts_in("Pencils | 7 / {between} / Pens | 10") == "7 10"
}

test "a part is directly under a name, or a count, that's two rows high" {
  expect counts_in("Pencils | 7 / {each("^ | ^", "| ^")} / | 50 / Pens | 10") == "tied 10"
}

test "a nameless subtotal is no part, even of several rows of headings" {
  expect counts_in("Pencils | '7 / Pens | 10 / | {each("17", "'17")}") == "7 10"
  expect counts_in("Pencils | 7 / | 50 / | 57 / Pens | 10") == "tied 10"
  expect counts_in("Pencils | 7 / Item | On hand / Pens | 10 / | 17") == "7 10"
}

test "a nameless subtotal is no part, even beside digits that aren't a sum" {
  expect counts_in("Pencils | 7 / Pens | 10 / | 17 | '101") == "7 10"
}

test "a nameless row of headings is no part" {
  expect counts_in("Pencils | 7 / | Notes | On hand | 2027 / Pens | | 10") == "7 10"
}

test "what we printed under an item is no part of it" {
  (ours, theirs) = each(("| 2027", "| 2027"), ("| 0 =[.B3]*2", "| 20 =[.B3]*2"))
  blank = "{supplies} / {ours}"
  expect counts_in("Pencils | 7 / Pens | 10 / {theirs}", blank) == "7 10"
  expect counts_in("Pencils | 7 / Pens | 10 / | 4 / {theirs}", blank) == "7 tied"
}

test "a number after a prompt is no part of the item above" {
  blank = "Supplies: No. | Item | On hand / 1 | Pencils / 2 | Pens / / Other items:"
  picture = "No. | Item | On hand\n1 | Pencils | 7\n2 | Pens | 10\nOther items: | | 3"
  report = report_on(book(blank), one_sheet("Supplies", picture))
  expect report.entries.all(entry => entry.answer.status is :collected)
}

test "an item that's split over two rows is a tie, but not one above a nameless total"
    with scenarios {
  rooms =
    "Item | Room | On hand / Pencils | Art | 7 / | Gym | 50 / Pens | Art | 10 / Glue | Art | 13"
  returned: List<(Text, Text)> = [
    ("Elm", "Supplies: {rooms} / Tape | Art | 16"),
    ("Fir", "Supplies: Item | Pencils | | Pens | Glue | Tape / On hand | 7 | 50 | 10 | 13 | 16"),
    ("Oak", "{four_counts} / | 46 =SUM([.B2:.B5])"),
    ("Yew", "{four_counts} / | 46"),
  ]

  with_books(supplies_blank, returned, files => {
    expect summary_of("{files} --totals")[1..] == [
      "Elm: 3 of 4 collected, 2 questions",
      "Fir: 3 of 4 collected, 1 question",
      "Oak: 4 of 4 collected, 0 questions",
      "Yew: 4 of 4 collected, 1 question",
      "Supplies, Pencils, On hand: 14 from 2 schools",
      "Supplies, Pens, On hand: 40 from 4 schools",
      "Supplies, Glue, On hand: 52 from 4 schools",
      "Supplies, Tape, On hand: 64 from 4 schools",
    ]

    expect letter_to("Fir") == [`tied: "Pencils": "Pencils" (B1) or "50" (C2)`]
  })
}

test "one reply settles an item that's split over three rows" with scenarios {
  returned = four_counts.replace("Pencils | 7", "Pencils | 7 / | 50 / | 4")
  with_books(supplies_blank, [("Elm", returned)], files => {
    arguments = type_replies(files, ["Elm,Supplies,Pencils,On hand,,,,61"])
    expect summary_of("{arguments} --totals")[1..4] == [
      "Elm: 4 of 4 collected, 0 questions",
      "Replies: 1 used, 0 out of date",
      "Supplies, Pencils, On hand: 61 from 1 school",
    ]
  })
}
