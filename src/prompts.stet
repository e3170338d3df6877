// Finds what a school typed beside the blank's prompts, as in "Completed by:". It's no part of a
// table.
import ./fods { Cell, Place }
import ./form { Form }
import ./grid { Grid, Spot }
import ./labels { Label }
import ./readings { Reading }

pub data Response { sheet: Text, prompt: Cell, beside: List<Cell> }

// What's typed after "Other items:" may well be a supply.
const inviting_words: List<Text> = ["other", "additional", "else"]

// Whether a cell is a prompt whose response needs no question.
pub fn takes_response(form: Form, cell: Cell) -> Bool {
  prompt = form.prompt_in(cell) else return false
  not inviting_words.any(word => Label(prompt).has_word(word))
}

// Whether a prompt that invites more supplies was answered in its own cell: "Other items: glitter".
pub fn holds_addition(form: Form, cell: Cell) -> Bool {
  form.prompt_in(cell) is some(prompt) and cell.text != prompt and not takes_response(form, cell)
}

// The responses in a grid where no table is in their way.
pub fn responses(form: Form, grid: Grid) -> List<Response> {
  responses_outside(form, grid, _ => false)
}

fn responses_outside(form: Form, grid: Grid, is_in_table: fn(Spot) -> Bool) -> List<Response> {
  typed_beside(form, grid, prompt => takes_response(form, prompt), is_in_table)
}

// The same for the prompts that invite more supplies.
fn additions_outside(form: Form, grid: Grid, is_in_table: fn(Spot) -> Bool) -> List<Response> {
  typed_beside(form, grid, prompt => not takes_response(form, prompt), is_in_table)
}

// A response runs along the grid's row, as far as the next prompt.
fn typed_beside(
  form: Form,
  grid: Grid,
  is_wanted: fn(Cell) -> Bool,
  is_in_table: fn(Spot) -> Bool,
) -> List<Response> {
  var found = List<Response>()
  for _, spots in grid.rows {
    var is_responding = false
    for spot in spots {
      is_prompt = form.prompt_in(spot.cell) is not none
      if not spot.is_filled() or not (is_prompt or is_responding) { continue }
      if is_in_table(spot) {
        is_responding = false
      } else if is_prompt {
        is_responding = is_wanted(spot.cell)
        if is_responding {
          found.push(Response { sheet: grid.sheet, prompt: spot.cell, beside: [] })
        }
      } else {
        found[found.size - 1].beside.push(spot.cell)
      }
    }
  }

  found
}

// The place of each prompt, and of each cell beside one.
pub fn places(all: [Response]) -> Set<Place> {
  var found = Set<Place>()
  for response in all {
    _ = found.add(response.prompt.place())
    for cell in response.beside { _ = found.add(cell.place()) }
  }

  found
}

// What's typed at the prompts on a table's sheet, and is no part of any of its rows or columns.
pub data SetAside { responses: List<Response>, additions: List<Response> }

pub fn SetAside.around(reading: Reading, heading_rows: [Int], upright: Grid) -> SetAside {
  found = responses_around(reading, heading_rows, upright)
  above = additions_above(reading, heading_rows[0], upright, found)
  SetAside { responses: found, additions: above + stray_additions(reading, heading_rows) }
}

pub fn SetAside.places(self) -> Set<Place> {
  var found = places(@responses)
  for each in @additions { _ = found.add(each.prompt.place()) }
  found
}

fn responses_around(reading: Reading, heading_rows: [Int], upright: Grid) -> List<Response> {
  if reading.grid.is_transposed and not are_turned(reading, upright) {
    return responses(reading.form, upright)
  }

  responses_outside(reading.form, reading.grid, spot => {
    (row, column) = (spot.row(), spot.column())
    is_headed = heading_rows.any(top => reading.grid.at(top, column) is not none)
    heading_rows.has(row)
      or (reading.names_our_item(row) and (is_headed or column == reading.label_column))
  })
}

// A school may turn just the table, or the prompts with it. Those then share a row with our labels,
// or else they're all below the table, with no response to their right.
fn are_turned(reading: Reading, upright: Grid) -> Bool {
  form = reading.form
  is_among_labels = upright.rows.any((_, spots) => {
    others = spots.filter(spot => form.prompt_in(spot.cell) is none)
    others.size < spots.size and others.any(spot => reading.table.has_label(Label(spot.cell.text)))
  })

  is_among_labels or responses(form, upright).all(response => {
    response.prompt.row > reading.label_column
      and response.beside.is_empty()
      and form.printed.has_value_of(response.prompt)
  })
}

// A school that turns the table may or may not turn "Other items:" with it.
fn additions_above(reading: Reading, top: Int, upright: Grid, known: [Response]) -> List<Response> {
  var found = additions_outside(reading.form, reading.grid, spot => spot.row() >= top)
  if not reading.grid.is_transposed { return found }

  taken = places(known)
  across = additions_outside(reading.form, upright, spot => {
    (spot.column() >= top and spot.row() >= reading.label_column) or taken.has(spot.cell.place())
  })

  for response in across.filter(each => each.prompt.column < top) {
    if edit found.first_where(each => each.prompt == response.prompt) is some(same) {
      same.beside.extend(response.beside)
    } else {
      found.push(response)
    }
  }

  found
}

// Further down, "Other items: glitter" is a row's or a column's label, unless it's off to one side.
fn stray_additions(reading: Reading, heading_rows: [Int]) -> List<Response> {
  form = reading.form
  grid = reading.grid
  var found = List<Response>()
  for row, spots in grid.rows {
    if row < heading_rows[0] or heading_rows.has(row) { continue }
    for spot in spots {
      if spot.column() == reading.label_column or not holds_addition(form, spot.cell) { continue }
      is_headed = heading_rows.any(top => {
        grid.at(top, spot.column()) is some(heading) and not takes_response(form, heading.cell)
      })

      if not (reading.names_our_item(row) and is_headed) {
        found.push(Response { sheet: grid.sheet, prompt: spot.cell, beside: [] })
      }
    }
  }

  found
}
