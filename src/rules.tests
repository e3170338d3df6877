// Tries the rules in NOTES.md on generated schools. Each makes a list of edits to its copy, and the
// test keeps track of what every row and column really means.
import ./areas
import ./fods { Cell, Kind, Sheet }
import ./form { Form }
import ./questions { Question, Topic }
import ./reports { report_from }
import ./returns { Entry, Return }
import ./review { Report }
import ./samples

const items: List<Text> = ["Pens", "Glue sticks", "Copy paper", "Paper", "Scissors"]
const fields: List<Text> = ["On hand", "To order"]

fn blank() -> Form {
  Form.of([samples.sheet("Count", "Item | {fields.join(" | ")}\n{items.join("\n")}")])
}

type Meaning = asked(Int) | extra | typed_subtotal | formula_subtotal
data Line { label: Text, meaning: Meaning }

type Axis = rows | columns
type Harmless = move(u8) | shout | add | add_typed_subtotal | add_formula_subtotal
type Harmful = delete | extend_label | rename | duplicate | add_subtotal_named_as_item
type Action = harmless(Harmless) | harmful(Harmful)
data Edit { axis: Axis, position: u8, action: Action }

type Count = Int where 0 <= it <= 4  // Small counts often add up by chance.
type Margin = Int where 0 <= it <= 2
data Habits { counts: [Count?; 10], is_transposed: Bool, top: Margin, left: Margin }

type School { habits: Habits, rows: List<Line>, columns: List<Line> }

fn School.new(habits: Habits, edits: [Edit]) -> School {
  var rows = List.filled_by(items.size, at => Line { label: items[at], meaning: :asked(at) })
  var columns = List.filled_by(fields.size, at => Line { label: fields[at], meaning: :asked(at) })
  for change in edits {
    if change.axis is :rows { apply(edit rows, change) } else { apply(edit columns, change) }
  }

  School { habits, rows, columns }
}

fn apply(edit lines: List<Line>, change: Edit) {
  at = Int(change.position) % lines.size
  Line { label, meaning } = copy lines[at]
  match change.action {
    :harmless(:move(to)) => lines.swap(at, Int(to) % lines.size)
    :harmless(:shout) => lines[at].label = "{label.upper_ascii()}:"
    :harmless(:add) => lines.insert(at, Line { label: "{label} (broken)", meaning: :extra })
    :harmless(:add_typed_subtotal) =>
      lines.insert(at + 1, Line { label: "{label} total", meaning: :typed_subtotal })
    :harmless(:add_formula_subtotal) =>
      lines.insert(at + 1, Line { label: "All {label}", meaning: :formula_subtotal })
    :harmful(:delete) => if lines.size > 1 { lines.remove(at) }
    :harmful(:extend_label) => lines[at].label = "{label} (boxes)"
    :harmful(:rename) => lines[at].label = "Whatsit"
    :harmful(:duplicate) => lines.insert(at, Line { label, meaning })
    :harmful(:add_subtotal_named_as_item) =>
      lines.insert(at + 1, Line { label: "Paper", meaning: :formula_subtotal })
  }
}

// Where a row and a column of the table are in the file. The labels are at -1.
fn School.place(self, row: Int, column: Int) -> (Int, Int) {
  (down, across) = if @habits.is_transposed { (column, row) } else { (row, column) }
  (@habits.top + down + 1, @habits.left + across + 1)
}

fn School.count(self, row: Int, column: Int) -> Int? {
  match (@rows[row].meaning, @columns[column].meaning) {
    (:asked(item), :asked(field)) =>
      @habits.counts[item * fields.size + field].map(count => Int(count))
    else => 100 + row * 20 + column  // No real count is this large.
  }
}

// A subtotal's formula adds up all the other lines.
fn School.formula(self, row: Int, column: Int) -> Text {
  var terms = List<(Int, Int)>()
  if @rows[row].meaning is :formula_subtotal {
    for other in 0..@rows.size {
      if other != row { terms.push(@place(other, column)) }
    }
  } else if @columns[column].meaning is :formula_subtotal {
    for other in 0..@columns.size {
      if other != column { terms.push(@place(row, other)) }
    }
  } else {
    return ""
  }

  terms.append([@place(@rows.size, column), @place(@rows.size + 1, column)])
  "of:={terms.map(((down, across)) => "[.{areas.address(down, across)}]").join("+")}"
}

fn School.cell(self, row: Int, column: Int, kind: Kind, text: Str, formula: Str = "") -> Cell {
  (down, across) = @place(row, column)
  Cell { row: down, column: across, kind, text, formula }
}

fn School.sheet(self) -> Sheet {
  var cells: List<Cell> = [@cell(-1, -1, :words, "Item")]
  for column, line in @columns { cells.push(@cell(-1, column, :words, line.label)) }
  for row, line in @rows {
    cells.push(@cell(row, -1, :words, line.label))
    for column in 0..@columns.size {
      count = @count(row, column) else continue
      cells.push(@cell(row, column, :number, "{count}", @formula(row, column)))
    }
  }

  Sheet { name: "Mine", cells }
}

// The cell that really holds an answer, if there's exactly one.
fn School.true_place(self, item: Int, field: Int) -> (Int, Int)? {
  @place(try only(@rows, item), try only(@columns, field))
}

fn only(lines: [Line], asked: Int) -> Int? {
  if lines.count(line => line.meaning == :asked(asked)) != 1 { return none }
  lines.find_where(line => line.meaning == :asked(asked))
}

// Whether the question asks just what's needed to settle an answer that wasn't collected.
fn settles(question: Question, returned: Return, entry: Entry) -> Bool {
  (item, field, answer) = (items[entry.item], fields[entry.field], entry.answer)
  Question { topic, case } = question
  table_copy = returned.copies[0]
  row_match = table_copy.items.matches[entry.item]
  is_about_item = row_match is :tied(_) | :missing
    or (row_match is :doubtful(_) and answer.status is :doubtful_match)
  label = "\"{if is_about_item { item } else { field }}\""
  cell = answer.source.map(source => areas.address(source.row, source.column)) else ""
  value = answer.value.map(text => ": \"{text}\"") else ""
  cell_topic: Topic = match answer.status {
    :tied => return topic is :tied and case.starts_with("{label}: ")
    :missing if table_copy.blocks.is_empty() =>
      return topic is :missing and case == `everything on our sheet "Count"`
    :missing => return topic is :missing and case.cut_text(", beside ").0 == label
    :doubtful_match => return topic is :doubtful and case.ends_with(" and our {label}")
    :blank if case == "all of \"{field}\"" => {
      others = returned.entries.filter(other => other.field == entry.field)
      return topic is :blank
        and others.all(other => other.answer.status is :blank | :tied | :missing)
    }
    :blank => :blank
    :unclear => :unclear
    :subtotal | :merged => :mixed
    :calculated | :from_blank | :error => :formula
    :collected | :unreadable => return false
  }

  topic == cell_topic and case == "{item}, {field}{value} ({cell})"
}

// The rules that hold of any sheet at all.
fn expect_cited_or_asked(sheet: Sheet) {
  form = blank()
  returned = Return.of(form, "oak.fods", [sheet])
  Report { entries, questions, open: _ } = report_from(form, returned)
  for question in questions.asked {
    choices = (question.case.cut_text(`": `).1 else "").split_text(" or ").map(choice => "{choice}")
    expect Set.of(choices).size == choices.size
  }

  var cited = Set<(Int, Int)>()
  for entry in entries {
    if entry.answer.value is some(value) {
      source = entry.answer.source else panic("a value has a source")
      expect source.file == "oak.fods" and source.sheet == sheet.name
      expect sheet.cells.any(
        cell => (cell.row, cell.column) == (source.row, source.column) and cell.text == value
      )
      expect cited.add((source.row, source.column))
    }

    if entry.answer.status is :collected {
      name = "{items[entry.item]}, {fields[entry.field]}"
      expect not questions.asked.any(question => question.case.starts_with(name))
    } else {
      expect questions.asked.any(question => settles(question, returned, entry))
    }
  }
}

test "rearranging, inserting and adding subtotals change no answer" (
  habits: Habits,
  steps: List<(Axis, u8, Harmless)>,
) {
  school = School(habits, steps.map(((axis, position, step)) => Edit {
    axis,
    position,
    action: :harmless(step),
  }))

  entries = Return.of(blank(), "oak.fods", [school.sheet()]).entries
  expect entries.size == 10
  for entry in entries {
    count = habits.counts[entry.item * fields.size + entry.field]
    expect entry.answer.value == count.map(number => "{number}")
    expect entry.answer.status == if count is none { :blank } else { :collected }
    expect entry.answer.source.map(source => (Int(source.row), Int(source.column)))
      == school.true_place(entry.item, entry.field)
  }
}

test "whatever a school does, only its real answers are collected" (
  habits: Habits,
  edits: List<Edit>,
) {
  school = School(habits, edits)
  sheet = school.sheet()
  expect_cited_or_asked(sheet)
  for entry in Return.of(blank(), "oak.fods", [sheet]).entries {
    (some(_), some(source)) = (entry.answer.value, entry.answer.source) else continue
    place = (Int(source.row), Int(source.column))
    if entry.answer.status is :collected
        and school.true_place(entry.item, entry.field) is some(truth) {
      expect place == truth
    }

    // A subtotal that's labelled as one isn't even offered as a guess.
    for row, line in school.rows {
      if line.meaning is :typed_subtotal and line.label.lower_ascii().contains("total") {
        expect not List
          .filled_by(school.columns.size, column => school.place(row, column))
          .has(place)
      }
    }

    if entry.answer.status is :collected { expect entry.answer.value?.size == 1 }
  }
}

table Scrap | text: Str {
  nothing   | ""
  corner    | "Item"
  pens      | "Pens"
  paper     | "Paper"
  red_pens  | "Red pens"
  on_hand   | "On hand"
  to_order  | "To order"
  total     | "Total"
  zero      | "0"
  one       | "1"
  sum       | "2 =SUM([.B2:.C3])"
  empty     | "=[.B2]"
  left      | "<"
  up        | "^"
}

test "a jumble of cells is cited truly or asked about" (rows: List<[Scrap; 4]>, is_headed: Bool) {
  jumble = rows.map(row => row[..].map(scrap => scrap.text).join("|")).join("\n")
  heading = if is_headed { "Item | On hand | To order\nScissors | 1\n" } else { "" }
  expect_cited_or_asked(samples.sheet("Mine", heading + jumble))

  // It may be all that the district sent, too.
  form = Form.of([samples.sheet("Count", jumble)]) catch _ { return }
  _ = report_from(form, Return.of(form, "oak.fods", [samples.sheet("Mine", heading + jumble)]))
}
