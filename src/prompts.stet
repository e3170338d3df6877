// Finds what a school typed beside the blank's prompts, as in "Completed by:". It's no part of a
// table.
import ./fods { Cell }
import ./form { Form }
import ./grid { Grid, Spot }
import ./labels { Label }

pub data Reply { sheet: Text, prompt: Cell, beside: List<Cell> }

// What's typed after "Other items:" may well be a supply.
const inviting_words: List<Text> = ["other", "additional", "else"]

// Whether a cell is a prompt whose reply needs no question.
pub fn takes_reply(form: Form, cell: Cell) -> Bool {
  prompt = form.prompt_in(cell) else return false
  not inviting_words.any(word => Label(prompt).has_word(word))
}

// A reply runs along the grid's row, as far as the next prompt.
pub fn replies(form: Form, grid: Grid, is_in_table: fn(Spot) -> Bool) -> List<Reply> {
  var found = List<Reply>()
  for _, spots in grid.rows {
    var is_replying = false
    for spot in spots {
      is_prompt = form.prompt_in(spot.cell) is not none
      if not spot.is_filled() or not (is_prompt or is_replying) { continue }
      if is_in_table(spot) {
        is_replying = false
      } else if is_prompt {
        is_replying = takes_reply(form, spot.cell)
        if is_replying {
          found.push(Reply { sheet: grid.sheet, prompt: spot.cell, beside: [] })
        }
      } else {
        found[found.size - 1].beside.push(spot.cell)
      }
    }
  }

  found
}

// The row and column in the file of each prompt, and of each cell beside one.
pub fn places(all: [Reply]) -> Set<(Int, Int)> {
  var found = Set<(Int, Int)>()
  for reply in all {
    _ = found.add((reply.prompt.row, reply.prompt.column))
    for cell in reply.beside { _ = found.add((cell.row, cell.column)) }
  }

  found
}
