// Tries generated blanks on a school that answers every cell that's really left open to it.
import ./form { Form }
import ./returns { Return }
import ./samples

const items: List<Text> = ["Pencils", "Paper", "Glue", "Tape", "Paint", "Clay"]

// A category may well have the name of an item.
const categories: List<Text> = ["Writing", "PAPER", "Art", "Office", "Craft", "Spare"]

type Item = Int where 0 <= it < 6
type Style = merged | beside_first | beside_each

// Some answers that the district has struck out, with one merged cell.
data Strike { first: Item, last: Item, is_wide: Bool }

data Blank {
  last: Item,
  starts_category: [Bool; 6],
  style: Style,
  has_category_heading: Bool,
  has_left_field: Bool,
  strike: Strike?,
} where last >= 1

type Habit = keeps | repeats | deletes | changes(Item)

fn Blank.category(self, item: Int) -> Text {
  categories[@starts_category[..=item].find_last_where(starts => starts) else 0]
}

fn Blank.category_cell(self, item: Int, style: Style) -> Text {
  if item == 0 or @starts_category[item] or style is :beside_each { return @category(item) }
  if style is :merged { "^" } else { "" }
}

fn Blank.fields(self) -> List<Text> {
  if @has_left_field { ["On hand", "To order", "Damaged"] } else { ["On hand", "To order"] }
}

// What the district has put where an answer would go, if anything.
fn Blank.struck_cell(self, item: Int, field: Int) -> Text? {
  strike = try @strike
  if not (strike.first <= item <= strike.last) or field > (if strike.is_wide { 1 } else { 0 }) {
    return none
  }

  if item > strike.first { "^" } else if field > 0 { "<" } else { "not stocked" }
}

fn count(item: Int, field: Int) -> Text { "{3.pow(item) * 10 + field}" }

// The blank itself, or a school's copy of it.
fn Blank.picture(self, habit: Habit?) -> List<List<Text>> {
  heading = if @has_category_heading { "Category" } else { "" }
  var rows: List<List<Text>> = [[heading, "Damaged", "Item", "On hand", "To order"]]
  for item in 0..=@last {
    category = match habit {
      some(:changes(changed)) if changed == item => "Science"
      some(:changes(_) | :repeats) => @category(item)
      else => @category_cell(item, @style)
    }

    cells = List.filled_by(3, field => {
      @struck_cell(item, field) else if habit is none { "" } else { count(item, field) }
    })

    rows.push([category, cells[2], items[item], cells[0], cells[1]])
  }

  for edit row in rows {
    if not @has_left_field { row.remove(1) }
    if habit is some(:deletes) { row.remove(0) }
  }

  rows
}

test "just the open cells are asked for, and only a changed category raises a question" (
  blank: Blank,
  habit: Habit,
  is_transposed: Bool,
) {
  var expected = List<Text>()
  for item in 0..=blank.last {
    status = if habit == :changes(item) { "doubtful_match" } else { "collected" }
    for field, name in blank.fields() {
      if blank.struck_cell(item, field) is none {
        expected.push("{items[item]}, {name}: {count(item, field)} {status}")
      }
    }
  }

  sent = samples.sheet("Count", samples.picture(blank.picture(none)))
  if expected.is_empty() {
    expect Form.of([sent]) fails :no_table
    return
  }

  form = Form.of([sent])
  filled = samples.sheet("Count", samples.picture(blank.picture(habit), is_transposed))
  returned = Return.of(form, "oak.fods", [filled])
  found = returned.entries.map(entry => {
    name = "{form.tables[0].items[entry.item].text}, {form.tables[0].fields[entry.field].text}"
    "{name}: {entry.answer.value else "nothing"} {entry.answer.status.name}"
  })

  expect found.sorted() == expected.sorted()
  topics = samples.questions_for(form, returned).asked.map(question => question.topic.name)
  expect topics == if habit is :changes(item) and item <= blank.last { ["changed"] } else { [] }
}

type Corner = item | section_name | empty
type Length = Int where 1 <= it <= 2
data Section { length: Length, has_gap: Bool, has_more_fields: Bool }
type Sections = List<Section> where 1 <= it.size <= 3

test "a blank in sections is refused if their headings differ, and otherwise loses no item" (
  sections: Sections,
  corner: Corner,
  is_bold: Bool,
  has_two_fields: Bool,
  is_transposed: Bool,
) {
  fields: List<Text> = if has_two_fields { ["On hand", "To order"] } else { ["On hand", ""] }
  var sent = List<List<Text>>(), filled = List<List<Text>>(), expected = List<Text>(), item = 0
  for index, section in sections {
    name = match corner {
      :item => "Item"
      :section_name => ["Writing", "Craft", "Office"][index]
      :empty => ""
    }

    var top: List<List<Text>> = [[if is_bold and name != "" { "*{name}" } else { name }] + fields]
    top[0].push(if section.has_more_fields { "Damaged" } else { "" })
    if section.has_gap { top.insert(0, List.filled(4, "")) }
    sent.extend(top)
    filled.extend(top)
    for _ in 0..section.length {
      counts = List.filled_by(3, field => {
        if top[top.size - 1][field + 1] == "" { "" } else { count(item, field) }
      })

      sent.push([items[item], "", "", ""])
      filled.push([items[item]] + counts)
      expected.extend(counts.filter(each => each != ""))
      item += 1
    }
  }

  blank = samples.sheet("Count", samples.picture(sent))
  if sections.any(section => section.has_more_fields != sections[0].has_more_fields) {
    expect Form.of([blank]) fails :two_tables(_, _, _)
    return
  }

  form = Form.of([blank])
  returned =
    Return.of(form, "oak.fods", [samples.sheet("Count", samples.picture(filled, is_transposed))])
  expect returned.entries.map(entry => "{entry.answer.value else "nothing"}") == expected
  expect samples.questions_for(form, returned).asked.is_empty()
}
