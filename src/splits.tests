// Tries items that a school splits over several rows, having typed the name only once.
import ./form { Form }
import ./returns { Return }
import ./review { Report }
import ./samples

const items: List<Text> = ["Pencils", "Pens", "Glue", "Tape"]

fn report_on(blank: Str, picture: Str) -> Report {
  form = Form.of(samples.book(blank))
  samples.report_on(form, Return.of(form, "oak.fods", [samples.sheet("Supplies", picture)]))
}

type Name = ours | shouted | extended
type Count = number | digits | zero | formula
data Part { count: Count, is_on_hand: Bool, has_room: Bool }
type Parts = List<Part> where it.size <= 3
data Split { name: Name, is_first_empty: Bool, parts: Parts }

// No number here is the sum of others.
fn rows_of(splits: [Split; 4], is_merged: Bool) -> List<List<Text>> {
  var rows: List<List<Text>> = [["Item", "Room", "On hand", "To order"]]
  for at, split in splits {
    name: Text = match split.name {
      :ours => items[at]
      :shouted => items[at].upper_ascii()
      :extended => "{items[at]} (spare)"
    }

    rows.push([name, "Art", if split.is_first_empty { "" } else { "{100 + rows.size}" }, ""])
    for part in split.parts {
      number = 100 + rows.size
      count: Text = match part.count {
        :number => "{number}"
        :digits => "'{number}"
        :zero => "0"
        :formula => "{number} ={number - 1}+1"
      }

      rows.push([
        if is_merged { "^" } else { "" },
        if part.has_room { "Gym" } else { "" },
        if part.is_on_hand { count } else { "" },
        if part.is_on_hand { "" } else { count },
      ])
    }
  }

  rows
}

test "no part of an item is taken for the whole, whether or not its name is merged" (
  splits: [Split; 4],
  is_transposed: Bool,
) {
  // Another sheet of ours has the same numbers, which doesn't make them ours here.
  year = List.filled_by(20, at => " / {at} | | {100 + at} | {100 + at}").join("")
  blank = "Supplies: Item | On hand | To order / {items.join(" / ")}\nKey: Codes{year}"
  report = report_on(blank, samples.picture(rows_of(splits, false), is_transposed))
  for entry in report.entries {
    expect (entry.answer.status is :tied) == not splits[entry.item].parts.is_empty()
  }

  merged = report_on(blank, samples.picture(rows_of(splits, true), is_transposed))
  expect report.entries == merged.entries
  expect report.questions.topics() == merged.questions.topics()
}
