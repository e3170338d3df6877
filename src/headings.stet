// Finds the rows of headings in a school's table.
import ./form { Table }
import ./grid { Grid, Spot, distinct_texts }
import ./labels { Label, Likeness, best_likeness }
import ./prompts
import ./readings { Reading }
import ./subtotals

// How well a row's cells suit our fields. It's 0 if none is like any.
pub fn score(reading: Reading, row: Int) -> Int {
  distinct_texts(reading.headings(row)).sum(text => Int(best_likeness(reading.table.fields, text)))
}

// If every heading has been renamed, this goes by the fullest row of words.
pub fn best_row_above(reading: Reading, item_row: Int) -> Int? {
  reading.grid.rows.keys()
    .filter(row => row < item_row and not reading.headings(row).is_empty())
    .max_by(row => {
      word_count = reading.headings(row).count(spot => spot.cell.kind is :words)
      (score(reading, row), word_count, row)
    })
}

// The columns whose heading in this row is at all like one of our required fields.
pub fn columns_like_required(reading: Reading, row: Int) -> List<Int> {
  required = reading.table.required_fields()
  reading.headings(row)
    .filter(spot => best_likeness(required, spot.cell.text) is not :unlike)
    .map(spot => spot.column())
}

// Given one row of headings, returns those of all the table's parts.
pub fn all_rows(reading: Reading, known: Int) -> List<Int> {
  grid = reading.grid
  after_gaps = grid.rows_after_gaps()
  item_rows = grid.rows.keys().filter(row => reading.names_our_item(row))

  // `above` is the latest row of headings that says where our answers go.
  var found = List<Int>(), above = known, counts = List<Int>()
  for row, spots in grid.rows {
    if row < known and score(reading, row) == 0 { continue }
    is_new = row > known
      and item_rows.last() is some(last)
      and row < last
      and heads_counts(reading, row, counts, after_gaps.has(row))
      and not spots.all(spot => reading.table.printed.has_text(spot.cell.text))
      and reading.form.prompt_in(spots[0].cell) is none
    if row == known or is_new or repeats_headings(reading, above, row) {
      found.push(row)
      if columns_like_required(reading, row).is_empty() { continue }
      above = row
      counts = columns_expecting_numbers(reading, row, item_rows)
    }
  }

  // A key to the headings looks like a row of them, but has no item or number under it.
  found.filter(top => {
    bottom = found.first_where(next => next > top) else Int.max_value()
    top == known or grid.rows.any((row, spots) => {
      top < row < bottom and spots.any(spot => {
        spot.cell.kind is :number
          or (spot.column() == reading.label_column and reading.item_likeness(spot) is not :unlike)
      })
    })
  })
}

// The columns that best suit our required fields, less any that have only words beside our items.
fn columns_expecting_numbers(reading: Reading, heading_row: Int, item_rows: [Int]) -> List<Int> {
  headings = reading.headings(heading_row)
  reading.table.required_fields()
    .filter_map(field => {
      likenesses = headings.map(spot => labels.likeness(field, Label(spot.cell.text)))
      best = try likenesses.find_max_by(likeness => Int(likeness))
      if likenesses[best] is :unlike { none } else { headings[best].column() }
    })
    .filter(column => {
      are_words = item_rows.filter_map(row => reading.grid.at(row, column)?.is_words())
      are_words.is_empty() or are_words.has(false)
    })
}

// Whether a row is set off, and has words in each column of counts, as "Prices | Each | Case" has.
fn heads_counts(reading: Reading, row: Int, counts: [Int], is_after_gap: Bool) -> Bool {
  grid = reading.grid
  has_words = counts.all(column => grid.at(row, column) is some(spot) and spot.is_words())
  if counts.is_empty() or not has_words { return false }
  is_set_off = is_after_gap or counts.all(column => grid.at(row, column)?.cell.is_bold == true)
  name = grid.at(row, reading.label_column)?.cell else return is_set_off
  (is_set_off or name.is_bold)
    and not reading.names_our_item(row)
    and not subtotals.mentions_total(Label(name.text))
}

// Whether a row takes over from the headings in the row `above`.
fn repeats_headings(reading: Reading, above: Int, row: Int) -> Bool {
  spots = possible_headings(reading, above, row)
  if spots.is_empty() { return false }

  table = reading.table
  name = reading.grid.at(row, reading.label_column)?.cell.text else ""
  is_item = reading.names_our_item(row)
  if not is_item and labels.likeness(table.corner, Label(name)).is_sure { return true }

  // A count can happen to equal a heading such as the grade 3, so numbers are no evidence.
  words = spots.filter(spot => spot.cell.kind is not :number)
  sure_count = sure_headings(table, words)
  if sure_count >= 2 and not is_item { return true }

  // Beside an item or a number, words that echo their own column's heading are just answers, as
  // "Art room" is under "Room".
  is_bare = not is_item and words.size == spots.size
  reworded = words.filter(spot => {
    heading = Label(reading.grid.at(above, spot.column())?.cell.text else "")
    is_rewording(table.fields, spot) and (is_bare or not is_rewording([heading], spot))
  })

  // Even so they may be answers, such as "to order", unless they head what comes next.
  (sure_count >= (if is_bare { 1 } else { 2 }) or distinct_texts(reworded).size >= 2)
    and heads_next_answers(reading.grid, row, columns_like_required(reading, above))
}

// A prompt, and what follows it, may begin the row or stand beside the table. It's no evidence,
// unless the response is two of our very headings.
fn possible_headings(reading: Reading, above: Int, row: Int) -> List<Spot> {
  form = reading.form
  grid = reading.grid
  begins_with_prompt = form.prompt_in(grid.rows[row][0].cell) is not none
  prompt = grid.rows[row].first_where(spot => {
    prompts.takes_response(form, spot.cell)
      and (begins_with_prompt or grid.at(above, spot.column()) is none)
  })

  var spots = reading.headings(row)
  if prompt is some(first) {
    typed = spots.filter(spot => spot.is_words() and form.prompt_in(spot.cell) is none)
    if sure_headings(reading.table, typed) < 2 {
      spots.retain(spot => spot.column() < first.column())
    }
  }

  spots
}

fn sure_headings(table: Table, spots: [Spot]) -> Int {
  distinct_texts(spots).count(text => best_likeness(table.fields, text).is_sure)
}

fn is_rewording(wanted: [Label], spot: Spot) -> Bool {
  Int(best_likeness(wanted, spot.cell.text)) >= Int(Likeness.containing)
}

// Whether there are more answers in these columns, and the row has a cell above each of the first.
fn heads_next_answers(grid: Grid, row: Int, columns: [Int]) -> Bool {
  for below, spots in grid.rows {
    if below <= row { continue }
    answers = spots.filter(spot => spot.is_filled() and columns.has(spot.column()))
    if not answers.is_empty() {
      return answers.all(spot => grid.at(row, spot.column()) is not none)
    }
  }

  false
}
