// Finds the blank's tables on a school's sheets: which way round they are, and where the labels
// are.
import ./areas { Area }
import ./fods { Place, Sheet }
import ./form { Form, Table }
import ./grid { Grid, Point, Spot }
import ./handouts
import ./labels { Label, Likeness }
import ./lines { Line }
import ./notes
import ./prompts { Response }
import ./replies { Ruling }
import ./rulings
import ./subtotals

pub data Layout {
  table: Size,  // Which of the blank's tables this is.
  grid: Grid,   // Turned so that the items run down it.
  label_column: Int,
  heading_rows: List<Int>,  // A school may start again below, with its columns in another order.
  item_score: Int,
  heading_score: Int,
  has_required_field: Bool,
  responses: List<Response> = [],
  additions: List<Response> = [],  // Those that aren't read as rows or columns of the table.
  rulings: List<Ruling> = [],      // Those about this sheet and this table.
}

// Returns the area that each row of headings applies to, which begins just below it.
pub fn Layout.bodies(self) -> List<Area> {
  List.filled_by(@heading_rows.size, index => {
    below = Area.below(@heading_rows[index])
    if @heading_rows.get(index + 1) is some(next) {
      Area { ..below, bottom: next - 1 }
    } else {
      below
    }
  })
}

// The places in the file that are no part of any of the table's rows or columns.
pub fn Layout.set_aside(self) -> Set<Place> {
  var places = prompts.places(@responses)
  for each in @additions { _ = places.add(each.prompt.place()) }
  places
}

// Returns a layout for each sheet, or none for one that can't be taken for one of the tables.
pub fn locate(form: Form, sheets: [Sheet], ruled: [Ruling] = []) -> List<Layout?> {
  claim every each in result {
    if each is some(layout) {
      sheets.has(layout.grid.original)
        and every handout in form.handouts { handout.name != layout.grid.original.name }
    }
  }

  standings = handouts.standings(form, sheets)
  found = List.filled_by(sheets.size, index => {
    if standings[index] is not :own { return none }
    sheet = sheets[index]
    locate_as_ruled(form, sheet, ruled.filter(ruling => ruling.sheet == sheet.name))
  })

  // A price list has the same items, but it's no rival to a sheet with the right headings.
  answered = found.filter_map(each => {
    if each is some(layout) and layout.has_required_field { layout.table } else { none }
  })

  found.map(each => {
    layout = try each
    if layout.has_required_field or not answered.has(layout.table) { layout } else { none }
  })
}

fn locate_as_ruled(form: Form, sheet: Sheet, ruled: [Ruling]) -> Layout? {
  claim if result is some(layout) { layout.grid.original == sheet }

  written = locate_on(form, sheet)
  confirmed = ruled.filter(ruling => {
    ruling.is_yes
      and not ruling.is_change()
      and not (written is some(layout) and layout.has_stand_in(ruling))
  })

  var layout = if confirmed.is_empty() {
    try written
  } else if locate_on(form, rulings.reworded(form, sheet, confirmed)) is some(found) {
    upright = Grid.of(sheet)
    Layout { ..found, grid: if found.grid.is_transposed { upright.transposed() } else { upright } }
  } else {
    // If the names are repeated at the side, our words in just one copy look like a second list.
    found = try written
    if not confirmed.all(ruling => found.has_label(ruling)) { return none }
    found
  }

  layout.rulings = ruled.filter(ruling => ruling.table == layout.table)
  layout
}

fn Layout.has_label(self, ruling: Ruling) -> Bool {
  Point { row, column } = Point.of(ruling.place, @grid.is_transposed)
  column == @label_column or @heading_rows.has(row)
}

// A row or a column with no label of its own is named by its first cell, which is no label.
fn Layout.has_stand_in(self, ruling: Ruling) -> Bool {
  Point { row, column } = Point.of(ruling.place, @grid.is_transposed)
  if ruling.item is not none {
    return row > @heading_rows[0]
      and column != @label_column
      and @grid.at(row, @label_column)?.is_filled() != true
  }

  @heading_rows.has(row - 1)
    and not @grid.rows[row - 1].any(spot => spot.is_filled() and spot.area.has_column(column))
}

fn locate_on(form: Form, sheet: Sheet) -> Layout? {
  claim if result is some(layout) { layout.grid.original == sheet }

  upright = Grid.of(sheet)
  transposed = upright.transposed()
  likenesses = form.tables.map(table => item_likenesses(table, sheet))
  answers = notes.places(form, upright, transposed)
  var layouts = List<Layout>()
  for index, items in likenesses {
    invariant every layout in layouts { layout.grid.original == sheet }

    both_ways = [
      find_layout(form, index, items, answers, upright, transposed),
      find_layout(form, index, items, answers, transposed, upright),
    ]

    found = both_ways.filter_map(each => each)
    if found.min_by(layout => -(layout.item_score + layout.heading_score)) is some(best) {
      layouts.push(best)
    }
  }

  // Tables with much the same items, as for two terms, can only be told apart by the sheet's name.
  best_score = try layouts.map(layout => layout.item_score).max()
  is_named = layouts.any(layout => name_likeness(form, layout).is_sure)
  layouts.retain(layout => {
    is_close = 2 * layout.item_score > best_score
    if not is_named { return is_close }

    // However much a school adds to a sheet, it doesn't become another table.
    full_score = form.tables[layout.table].items.size * Int(Likeness.same)
    name_likeness(form, layout).is_sure and (is_close or 2 * layout.item_score > full_score)
  })

  best_name = try layouts.map(layout => Int(name_likeness(form, layout))).max()
  layouts.retain(layout => Int(name_likeness(form, layout)) == best_name)
  if layouts.size > 1 { return none }

  // This comes last, or a worse reading of the same sheet would be taken instead.
  var layout = try layouts.pop()
  (table, items) = (form.tables[layout.table], likenesses[layout.table])
  layout.responses = find_responses(form, items, layout, upright)
  layout.additions =
    find_additions_above(form, layout, upright) + find_stray_additions(form, items, layout)
  if has_second_list(table, items, layout) { none } else { layout }
}

// A school that turns the table may or may not turn "Other items:" with it.
fn find_additions_above(form: Form, layout: Layout, upright: Grid) -> List<Response> {
  top = layout.heading_rows[0]
  var found = prompts.additions(form, layout.grid, spot => spot.row() >= top)
  if not layout.grid.is_transposed { return found }

  taken = prompts.places(layout.responses)
  across = prompts.additions(form, upright, spot => {
    (spot.column() >= top and spot.row() >= layout.label_column) or taken.has(spot.cell.place())
  })

  for response in across.filter(each => each.prompt.column < top) {
    if edit found.first_where(each => each.prompt == response.prompt) is some(same) {
      same.beside.extend(response.beside)
    } else {
      found.push(response)
    }
  }

  found
}

// Further down, "Other items: glitter" is a row's or a column's label, unless it's off to one side.
fn find_stray_additions(form: Form, items: Map<Text, Likeness>, layout: Layout) -> List<Response> {
  grid = layout.grid
  var found = List<Response>()
  for row, spots in grid.rows {
    if row < layout.heading_rows[0] or layout.heading_rows.has(row) { continue }
    for spot in spots {
      if spot.column() == layout.label_column or not prompts.holds_addition(form, spot.cell) {
        continue
      }

      is_item = grid.at(row, layout.label_column) is some(name) and items[name.cell.text].is_sure
      is_headed = layout.heading_rows.any(top => {
        grid.at(top, spot.column()) is some(heading)
          and not prompts.takes_response(form, heading.cell)
      })

      if not (is_item and is_headed) {
        found.push(Response { sheet: grid.sheet, prompt: spot.cell, beside: [] })
      }
    }
  }

  found
}

fn find_responses(
  form: Form,
  items: Map<Text, Likeness>,
  layout: Layout,
  upright: Grid,
) -> List<Response> {
  if layout.grid.is_transposed and not are_prompts_turned(form, layout, upright) {
    return prompts.responses(form, upright, _ => false)
  }

  prompts.responses(form, layout.grid, spot => {
    (row, column) = (spot.row(), spot.column())
    is_item =
      layout.grid.at(row, layout.label_column) is some(name) and items[name.cell.text].is_sure
    is_headed = layout.heading_rows.any(top => layout.grid.at(top, column) is not none)
    layout.heading_rows.has(row) or (is_item and (is_headed or column == layout.label_column))
  })
}

// A school may turn just the table, or the prompts with it. Those then share a row with our labels,
// or else they're all below the table, with no response to their right.
fn are_prompts_turned(form: Form, layout: Layout, upright: Grid) -> Bool {
  table = form.tables[layout.table]
  is_among_labels = upright.rows.any((_, spots) => {
    others = spots.filter(spot => form.prompt_in(spot.cell) is none)
    others.size < spots.size and others.any(spot => table.has_label(Label(spot.cell.text)))
  })

  is_among_labels or prompts.responses(form, upright, _ => false).all(response => {
    response.prompt.row > layout.label_column
      and response.beside.is_empty()
      and form.prints(response.prompt)
  })
}

// A shared word says nothing here: "High school" is no "Middle school".
fn name_likeness(form: Form, layout: Layout) -> Likeness {
  likeness = labels.likeness(Label(form.tables[layout.table].sheet), Label(layout.grid.sheet))
  if likeness is :overlapping { :unlike } else { likeness }
}

// How much each text on the sheet is like one of the table's items.
fn item_likenesses(table: Table, sheet: Sheet) -> Map<Text, Likeness> {
  var found = Map.of(table.items, item => (item.text, Likeness.same))
  for cell in sheet.cells {
    if found.has(cell.text) { continue }
    found[cell.text] = if cell.kind is :words {
      best_likeness(table.items, cell.text)
    } else {
      :unlike
    }
  }

  found
}

fn best_likeness(wanted: [Label], text: Str) -> Likeness {
  label = Label(text)
  var best = Likeness.unlike
  for each in wanted {
    likeness = labels.likeness(each, label)
    if Int(likeness) > Int(best) { best = likeness }
  }

  best
}

fn find_layout(
  form: Form,
  index: Size,
  items: Map<Text, Likeness>,
  answers: Set<Place>,
  grid: Grid,
  columns: Grid,
) -> Layout? {
  claim if result is some(layout) { layout.grid.original == grid.original }

  table = form.tables[index]
  label_column = try columns.rows.keys().min_by(column => {
    -item_score(items, names_among(columns.rows[column], items, answers))
  })

  // A title may have an item's name. It's alone in its row, above any of our headings.
  top = grid.rows.keys()
    .first_where(row => heading_score(table, grid.headings(row, label_column)) > 0)
  alike = names_among(columns.rows[label_column], items, answers).filter(spot => {
    row = spot.column()
    is_title = top is some(first) and row < first and grid.headings(row, label_column).is_empty()
    not is_title
  })

  first_sure = alike.first_where(spot => items[spot.cell.text].is_sure)
  first_item_row = try (first_sure?.column() else alike.first()?.column())

  // If every heading has been renamed, go by the fullest row of words above the items.
  heading_row = try grid.rows.keys()
    .filter(row => row < first_item_row and not grid.headings(row, label_column).is_empty())
    .max_by(row => {
      spots = grid.headings(row, label_column)
      (heading_score(table, spots), spots.count(spot => spot.cell.kind is :words), row)
    })

  spots = grid.headings(heading_row, label_column)
  score = heading_score(table, spots)
  is_recognized = (first_sure is not none and score > 0) or 2 * alike.size >= table.items.size
  if not is_recognized { return none }

  Layout {
    table: index,
    grid,
    label_column,
    heading_rows: all_heading_rows(form, table, items, grid, label_column, heading_row),
    item_score: item_score(items, alike),
    heading_score: score,
    has_required_field: not required_columns(table, spots).is_empty(),
  }
}

fn names_among(spots: [Spot], items: Map<Text, Likeness>, answers: Set<Place>) -> List<Spot> {
  spots.filter(spot => {
    items[spot.cell.text] is not :unlike and not answers.has(spot.cell.place())
  })
}

fn distinct_texts(spots: [Spot]) -> List<Text> { Set.of(spots.map(spot => spot.cell.text)).keys() }

fn item_score(items: Map<Text, Likeness>, spots: [Spot]) -> Int {
  distinct_texts(spots).sum(text => Int(items[text]))
}

fn heading_score(table: Table, spots: [Spot]) -> Int {
  distinct_texts(spots).sum(text => Int(best_likeness(table.fields, text)))
}

fn required_columns(table: Table, spots: [Spot]) -> List<Int> {
  required = table.fields_where(field => table.requires(field))
  spots
    .filter(spot => best_likeness(required, spot.cell.text) is not :unlike)
    .map(spot => spot.column())
}

// With two lists side by side, a heading might belong to the other list's items.
fn has_second_list(table: Table, items: Map<Text, Likeness>, layout: Layout) -> Bool {
  columns = layout.grid.transposed()
  listed = Set.of(columns.rows[layout.label_column].map(spot => spot.cell.text))

  // One of the district's own categories or units may have the name of an item.
  printed = List
    .filled_by(table.fields.size, field => table.printed_under(field).keys())
    .flat_map(texts => texts.map(text => Label(text)))

  skipped = layout.set_aside()
  layout.bodies().any(body => {
    rows = lines.within(layout.grid, body, layout.label_column, skipped)
    headings = notes.answer_headings(table, layout.grid.headings(body.top - 1, layout.label_column))
    items_beside = rows.flat_map(row => row.spots.filter(spot => {
      is_item = spot.cell.kind is :words and items[spot.cell.text].is_sure
      is_item
        and not is_answer(row, spot, headings)
        and not best_likeness(printed, spot.cell.text).is_sure
    }))

    if items_beside.any(spot => not listed.has(spot.cell.text)) { return true }

    // The names may be repeated, so long as they agree row for row.
    with_items = Set.of(items_beside.map(spot => spot.column()))
    repeats = columns.rows.keys().filter(column => {
      has_same_heading(layout, body.top - 1, column)
        or (with_items.has(column) and has_own_field(table, layout, body.top - 1, column))
    })

    rows.any(row => row.spots.any(spot => {
      repeats.has(spot.column()) and not labels.likeness(row.label, Label(spot.cell.text)).is_sure
    }))
  })
}

// In a row with no name, words with a stray number after them are a list that begins further down.
fn is_answer(row: Line, spot: Spot, headings: [Spot]) -> Bool {
  next = spot.area.right + 1
  is_listed = row.heading is none
    and row.covering(next)?.cell.is_number() == true
    and not headings.any(heading => heading.area.has_column(next))
  headings.any(heading => heading.area.has_column(spot.column())) and not is_listed
}

// Whether a column is headed just as the names are. "Item #" is too different from "Item".
fn has_same_heading(layout: Layout, heading_row: Int, column: Int) -> Bool {
  corner = layout.grid.at(heading_row, layout.label_column) else return false
  heading = layout.grid.at(heading_row, column) else return false
  heading.cell.text.equals_no_case_ascii(corner.cell.text)
}

// Whether a column stands apart from the names, and one of our fields could be read as going with
// it.
fn has_own_field(table: Table, layout: Layout, heading_row: Int, column: Int) -> Bool {
  names = layout.label_column
  all = layout.grid.headings(heading_row, names)
  fields = all
    .filter(spot => best_likeness(table.fields, spot.cell.text) is not :unlike)
    .map(spot => spot.column())

  is_apart = all.any(spot => min(column, names) < spot.column() < max(column, names))
  is_apart
    and not fields.has(column)
    and fields.any(field => column < field and (names < column or field < names))
}

// Given one row of headings, returns those of all the table's parts.
fn all_heading_rows(
  form: Form,
  table: Table,
  items: Map<Text, Likeness>,
  grid: Grid,
  label_column: Int,
  known: Int,
) -> List<Int> {
  after_gaps = grid.rows_after_gaps()
  item_rows = grid.rows.keys()
    .filter(row => grid.at(row, label_column) is some(name) and items[name.cell.text].is_sure)

  // `above` is the latest row of headings that says where our answers go.
  var found = List<Int>(), above = known, counts = List<Int>()
  for row, spots in grid.rows {
    if row < known and heading_score(table, grid.headings(row, label_column)) == 0 { continue }
    is_new = row > known
      and item_rows.last() is some(last)
      and row < last
      and heads_counts(items, grid, label_column, row, counts, after_gaps.has(row))
      and not spots.all(spot => table.texts.has(spot.cell.text))
      and form.prompt_in(spots[0].cell) is none
    if row == known
        or is_new
        or repeats_headings(form, table, items, grid, label_column, above, row) {
      found.push(row)
      headings = grid.headings(row, label_column)
      if required_columns(table, headings).is_empty() { continue }
      above = row
      counts = count_columns(table, grid, headings, item_rows)
    }
  }

  // A key to the headings looks like a row of them, but has no item or number under it.
  found.filter(top => {
    bottom = found.first_where(next => next > top) else Int.max_value()
    top == known or grid.rows.any((row, spots) => {
      top < row < bottom and spots.any(spot => {
        spot.cell.kind is :number
          or (spot.column() == label_column and items[spot.cell.text] is not :unlike)
      })
    })
  })
}

// The columns that best suit our required fields, less any that have only words beside our items.
fn count_columns(table: Table, grid: Grid, headings: [Spot], item_rows: [Int]) -> List<Int> {
  table
    .fields_where(field => table.requires(field))
    .filter_map(field => {
      likenesses = headings.map(spot => labels.likeness(field, Label(spot.cell.text)))
      best = try likenesses.find_max_by(likeness => Int(likeness))
      if likenesses[best] is :unlike { none } else { headings[best].column() }
    })
    .filter(column => {
      are_words = item_rows.filter_map(row => grid.at(row, column)?.is_words())
      are_words.is_empty() or are_words.has(false)
    })
}

// Whether a row is set off, and has words in each column of counts, as "Prices | Each | Case" has.
fn heads_counts(
  items: Map<Text, Likeness>,
  grid: Grid,
  label_column: Int,
  row: Int,
  counts: [Int],
  is_after_gap: Bool,
) -> Bool {
  has_words = counts.all(column => grid.at(row, column) is some(spot) and spot.is_words())
  if counts.is_empty() or not has_words { return false }
  is_set_off = is_after_gap or counts.all(column => grid.at(row, column)?.cell.is_bold == true)
  name = grid.at(row, label_column)?.cell else return is_set_off
  (is_set_off or name.is_bold)
    and not items[name.text].is_sure
    and not subtotals.mentions_total(Label(name.text))
}

// Whether a row takes over from the headings in the row `above`.
fn repeats_headings(
  form: Form,
  table: Table,
  items: Map<Text, Likeness>,
  grid: Grid,
  label_column: Int,
  above: Int,
  row: Int,
) -> Bool {
  // A prompt, and what follows it, may begin the row or stand beside the table. It's no evidence,
  // unless the response is two of our very headings.
  begins_with_prompt = form.prompt_in(grid.rows[row][0].cell) is not none
  prompt = grid.rows[row].first_where(spot => {
    prompts.takes_response(form, spot.cell)
      and (begins_with_prompt or grid.at(above, spot.column()) is none)
  })

  var spots = grid.headings(row, label_column)
  if prompt is some(first) {
    typed = spots.filter(spot => spot.is_words() and form.prompt_in(spot.cell) is none)
    if sure_headings(table, typed) < 2 { spots.retain(spot => spot.column() < first.column()) }
  }

  if spots.is_empty() { return false }
  name = grid.at(row, label_column)?.cell.text else ""
  is_item = name != "" and items[name].is_sure
  if not is_item and labels.likeness(table.corner, Label(name)).is_sure { return true }

  // A count can happen to equal a heading such as the grade 3, so numbers are no evidence.
  words = spots.filter(spot => spot.cell.kind is not :number)
  sure_count = sure_headings(table, words)
  if sure_count >= 2 and not is_item { return true }

  // Beside an item or a number, words that echo their own column's heading are just answers, as
  // "Art room" is under "Room".
  is_bare = not is_item and words.size == spots.size
  reworded = words.filter(spot => {
    heading = Label(grid.at(above, spot.column())?.cell.text else "")
    is_rewording(table.fields, spot) and (is_bare or not is_rewording([heading], spot))
  })

  // Even so they may be answers, such as "to order", unless they head what comes next.
  (sure_count >= (if is_bare { 1 } else { 2 }) or distinct_texts(reworded).size >= 2)
    and heads_next_answers(grid, row, required_columns(table, grid.headings(above, label_column)))
}

fn sure_headings(table: Table, spots: [Spot]) -> Int {
  distinct_texts(spots).count(text => best_likeness(table.fields, text).is_sure)
}

fn is_rewording(wanted: [Label], spot: Spot) -> Bool {
  Int(best_likeness(wanted, spot.cell.text)) >= Int(Likeness.containing)
}

// Whether there are more answers in these columns, and the row has a cell above each of the first.
fn heads_next_answers(grid: Grid, row: Int, columns: [Int]) -> Bool {
  for below, spots in grid.rows {
    if below <= row { continue }
    answers = spots.filter(spot => spot.is_filled() and columns.has(spot.column()))
    if not answers.is_empty() {
      return answers.all(spot => grid.at(row, spot.column()) is not none)
    }
  }

  false
}
