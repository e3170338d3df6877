// Decides what one cell is worth as an answer. Only this module can make an Answer.
import ./fods { Cell, Position, Sheet }
import ./labels { Label }

pub data Source { file: Text, sheet: Text, row: Position, column: Position }

spec fn Source.is_of(self, cell: Cell) -> Bool { @row == cell.row and @column == cell.column }

pub table Status | text: Str                  | has_value: Bool {
  collected      | "collected"                | true
  doubtful_match | "uncertain match"          | true
  unclear        | "not a plain count"        | true
  calculated     | "calculated elsewhere"     | true
  blank          | "blank"                    | false
  from_blank     | "calculated from a blank"  | false
  error          | "formula error"            | false
  subtotal       | "subtotal"                 | false
  merged         | "merged with another cell" | false
  tied           | "more than one match"      | false
  missing        | "not found"                | false
  unreadable     | "file unreadable"          | false
}

// How a cell came by its contents.
pub type Origin =
  | direct      // It was typed, or worked out from numbers that were typed for the same item.
  | elsewhere   // Its formula uses cells that we can't vouch for.
  | from_blank  // Its formula takes an empty cell for zero.
  | subtotal    // It takes in other items.
  | merged      // It stretches over more than one answer.

// Where an item's row crosses a field's column in a school's file.
pub data Crossing {
  source: Source,
  cell: Cell?,
  origin: Origin,
  is_match_sure: Bool,
  is_count: Bool,  // The column holds numbers, and not words.
}

pub type Answer {
  pub readonly status: Status,
  pub readonly value: Text?,
  pub readonly source: Source?,
  pub readonly is_number: Bool = false,
  pub readonly found: Text = "",  // The text of the cell that's cited, even if it gives no value.
}
  claim (@value is not none) == @status.has_value
  claim if @value is some(text) { not text.is_empty() and @source is not none }

// What it says of the place that it cites is what the sheet has there.
pub spec fn Answer.is_true_to(self, file: Str, sheet: Sheet) -> Bool {
  source = @source else return false
  source.file == file
    and source.sheet == sheet.name
    and ((any cell in sheet.cells { source.is_of(cell) and cell.text == @found })
      or (@found == "" and every cell in sheet.cells { not source.is_of(cell) }))
    and if @value is some(value) {
      any cell in sheet.cells { source.is_of(cell) and cell.text == value }
    } else {
      @status is not :blank
        or (every cell in sheet.cells { not source.is_of(cell) })
        or any cell in sheet.cells { source.is_of(cell) and cell.text.is_empty() }
    }
}

pub fn Answer.tied() -> Answer { Answer { status: :tied, value: none, source: none } }
pub fn Answer.missing() -> Answer { Answer { status: :missing, value: none, source: none } }
pub fn Answer.unreadable() -> Answer { Answer { status: :unreadable, value: none, source: none } }

pub fn Answer.at(crossing: Crossing) -> Answer {
  // A value is the text of a cell, and the cell that's cited is that one.
  claim if result.value is some(value) {
    crossing.cell is some(cell)
      and value == cell.text
      and result.is_number == cell.is_number()
      and result.source == Source { ..crossing.source, row: cell.row, column: cell.column }
  }

  claim result.found == (crossing.cell?.text else "")

  // Blank never becomes zero, or anything else.
  claim if crossing.cell is none or (crossing.cell is some(cell) and cell.text.is_empty()) {
    result.status is :blank and result.value is none and result.source == crossing.source
  }

  claim if crossing.origin is :subtotal | :merged | :from_blank { result.value is none }
  claim if result.status is :collected { crossing.is_match_sure and crossing.origin is :direct }

  // A number that was typed under the right labels is always collected, even if it's 0.
  claim if crossing.cell is some(cell) and cell.kind is :number and not cell.text.is_empty() {
    if crossing.is_match_sure and crossing.origin is :direct { result.status is :collected }
  }

  if crossing.cell is some(cell) and not cell.text.is_empty() {
    status = judge(cell, crossing)
    value: Text? = if status.has_value { cell.text } else { none }
    Answer {
      status,
      value,
      source: Source { ..crossing.source, row: cell.row, column: cell.column },
      is_number: cell.is_number(),
      found: cell.text,
    }
  } else {
    Answer { status: :blank, value: none, source: crossing.source }
  }
}

// The answer, once the other schools have shown that its field is a count.
pub fn Answer.as_count(self) -> Answer {
  is_words = @status is :collected | :doubtful_match and not @is_number
  if is_words { Answer { ..self, status: :unclear } } else { self }
}

// It's all the same whether the numbers were in the school's own column or in the others'.
pub proof fn a_count_is_judged_one_way(crossing: Crossing) {
  claim Answer.at(crossing).as_count() == Answer.at(Crossing { ..crossing, is_count: true })
}

fn judge(cell: Cell, crossing: Crossing) -> Status {
  if cell.kind is :error { return :error }
  match crossing.origin {
    :subtotal => :subtotal
    :merged => :merged
    :from_blank => :from_blank

    // A spreadsheet shows a reference to an empty cell as 0.
    :elsewhere => if cell.text.to_float() == 0.0 { :from_blank } else { :calculated }
    :direct if not is_plain(cell, crossing.is_count) => :unclear
    :direct => if crossing.is_match_sure { :collected } else { :doubtful_match }
  }
}

const evasions: List<Text> = ["n", "a", "na", "tbd", "unknown", "same", "ditto"]

fn is_plain(cell: Cell, is_count: Bool) -> Bool {
  if cell.is_number() { return true }
  if is_count { return false }

  label = Label(cell.text)
  label.has_words() and not label.has_only_words(evasions)
}
