// Finds what a school typed beside the blank's prompts, as in "Completed by:". It's no part of a
// table.
import ./fods { Cell, Place }
import ./form { Form }
import ./grid { Grid, Spot }
import ./labels { Label }

pub data Response { sheet: Text, prompt: Cell, beside: List<Cell> }

// What's typed after "Other items:" may well be a supply.
const inviting_words: List<Text> = ["other", "additional", "else"]

// Whether a cell is a prompt whose response needs no question.
pub fn takes_response(form: Form, cell: Cell) -> Bool {
  prompt = form.prompt_in(cell) else return false
  not inviting_words.any(word => Label(prompt).has_word(word))
}

// Whether a prompt that invites more supplies was answered in its own cell: "Other items: glitter".
pub fn holds_addition(form: Form, cell: Cell) -> Bool {
  form.prompt_in(cell) is some(prompt) and cell.text != prompt and not takes_response(form, cell)
}

pub fn responses(form: Form, grid: Grid, is_in_table: fn(Spot) -> Bool) -> List<Response> {
  typed_beside(form, grid, prompt => takes_response(form, prompt), is_in_table)
}

// The same for the prompts that invite more supplies.
pub fn additions(form: Form, grid: Grid, is_in_table: fn(Spot) -> Bool) -> List<Response> {
  typed_beside(form, grid, prompt => not takes_response(form, prompt), is_in_table)
}

// A response runs along the grid's row, as far as the next prompt.
fn typed_beside(
  form: Form,
  grid: Grid,
  is_wanted: fn(Cell) -> Bool,
  is_in_table: fn(Spot) -> Bool,
) -> List<Response> {
  var found = List<Response>()
  for _, spots in grid.rows {
    var is_responding = false
    for spot in spots {
      is_prompt = form.prompt_in(spot.cell) is not none
      if not spot.is_filled() or not (is_prompt or is_responding) { continue }
      if is_in_table(spot) {
        is_responding = false
      } else if is_prompt {
        is_responding = is_wanted(spot.cell)
        if is_responding {
          found.push(Response { sheet: grid.sheet, prompt: spot.cell, beside: [] })
        }
      } else {
        found[found.size - 1].beside.push(spot.cell)
      }
    }
  }

  found
}

// The place of each prompt, and of each cell beside one.
pub fn places(all: [Response]) -> Set<Place> {
  var found = Set<Place>()
  for response in all {
    _ = found.add(response.prompt.place())
    for cell in response.beside { _ = found.add(cell.place()) }
  }

  found
}
