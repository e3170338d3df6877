// Picks which of the blank's tables is on a school's sheet, which way round it is, and where its
// names are.
import ./areas { Area }
import ./fods { Place, Sheet }
import ./form { Form }
import ./grid { Grid, Spot, distinct_texts }
import ./headings
import ./labels { Label, Likeness }
import ./notes
import ./prompts { SetAside }
import ./readings { Reading }
import ./replies { Ruling }
import ./second_lists { has_second_list }

pub data Layout {
  table: Size,  // Which of the blank's tables this is.
  grid: Grid,   // Turned so that the items run down it.
  label_column: Int,
  heading_rows: List<Int>,  // A school may start again below, with its columns in another order.
  has_required_field: Bool,
  set_aside: SetAside,
  rulings: List<Ruling> = [],  // Those about this sheet and this table.
}

// Returns the area that each row of headings applies to, which begins just below it.
pub fn Layout.bodies(self) -> List<Area> {
  List.filled_by(@heading_rows.size, index => {
    below = Area.below(@heading_rows[index])
    if @heading_rows.get(index + 1) is some(next) {
      Area { ..below, bottom: next - 1 }
    } else {
      below
    }
  })
}

// It's none if the sheet can't be taken for one of the tables.
pub fn Layout.of(form: Form, sheet: Sheet) -> Layout? {
  claim if result is some(layout) { layout.grid.original == sheet }

  upright = Grid.of(sheet)
  transposed = upright.transposed()
  likenesses = form.tables.map(table => readings.item_likenesses(table, sheet))
  answers = notes.places(form, upright, transposed)
  var candidates = List<Candidate>()
  for index, item_likenesses in likenesses {
    invariant every each in candidates { each.reading.grid.original == sheet }

    both_ways = [
      find_candidate(form, index, item_likenesses, answers, upright, transposed),
      find_candidate(form, index, item_likenesses, answers, transposed, upright),
    ]

    found = both_ways.filter_map(each => each)
    if found.min_by(each => -(each.item_score + each.heading_score)) is some(best) {
      candidates.push(best)
    }
  }

  chosen = try choose(candidates)
  reading = chosen.reading
  heading_rows = headings.all_rows(reading, chosen.heading_row)
  layout = Layout {
    table: chosen.table,
    grid: reading.grid,
    label_column: reading.label_column,
    heading_rows,
    has_required_field: not headings.columns_like_required(reading, chosen.heading_row).is_empty(),
    set_aside: SetAside.around(reading, heading_rows, upright),
  }

  // This comes last, or a worse reading of the same sheet would be taken instead.
  if has_second_list(reading, layout.bodies(), layout.set_aside.places()) { none } else { layout }
}

// A reading that has enough of the table's items or headings to be worth comparing with others.
data Candidate {
  table: Size,
  reading: Reading,
  heading_row: Int,
  item_score: Int,
  heading_score: Int,
}

// `columns` is the grid the other way round. The words at `answers` are never taken for names.
fn find_candidate(
  form: Form,
  index: Size,
  item_likenesses: Map<Text, Likeness>,
  answers: Set<Place>,
  grid: Grid,
  columns: Grid,
) -> Candidate? {
  claim if result is some(found) { found.reading.grid.original == grid.original }

  label_column = try columns.rows.keys().min_by(column => {
    -item_score(item_likenesses, names_among(columns.rows[column], item_likenesses, answers))
  })

  reading = Reading { form, table: form.tables[index], item_likenesses, grid, label_column }

  // A title may have an item's name. It's alone in its row, above any of our headings.
  top = grid.rows.keys().first_where(row => headings.score(reading, row) > 0)
  alike = names_among(columns.rows[label_column], item_likenesses, answers).filter(spot => {
    row = spot.column()
    is_title = top is some(first) and row < first and reading.headings(row).is_empty()
    not is_title
  })

  first_sure = alike.first_where(spot => reading.item_likeness(spot).is_sure)
  first_item_row = try (first_sure?.column() else alike.first()?.column())
  heading_row = try headings.best_row_above(reading, first_item_row)
  heading_score = headings.score(reading, heading_row)
  is_recognized =
    (first_sure is not none and heading_score > 0) or 2 * alike.size >= reading.table.items.size
  if not is_recognized { return none }

  Candidate {
    table: index,
    reading,
    heading_row,
    item_score: item_score(item_likenesses, alike),
    heading_score,
  }
}

fn names_among(spots: [Spot], likenesses: Map<Text, Likeness>, answers: Set<Place>) -> List<Spot> {
  spots.filter(spot => {
    likenesses[spot.cell.text] is not :unlike and not answers.has(spot.cell.place())
  })
}

fn item_score(likenesses: Map<Text, Likeness>, spots: [Spot]) -> Int {
  distinct_texts(spots).sum(text => Int(likenesses[text]))
}

// Tables with much the same items, as for two terms, can only be told apart by the sheet's name.
fn choose(take candidates: List<Candidate>) -> Candidate? {
  best_score = try candidates.map(each => each.item_score).max()
  is_named = candidates.any(each => each.name_likeness().is_sure)
  candidates.retain(each => {
    is_close = 2 * each.item_score > best_score
    if not is_named { return is_close }

    // However much a school adds to a sheet, it doesn't become another table.
    full_score = each.reading.table.items.size * Int(Likeness.same)
    each.name_likeness().is_sure and (is_close or 2 * each.item_score > full_score)
  })

  best_name = try candidates.map(each => Int(each.name_likeness())).max()
  candidates.retain(each => Int(each.name_likeness()) == best_name)
  if candidates.size > 1 { none } else { candidates.pop() }
}

// A shared word says nothing here: "High school" is no "Middle school".
fn Candidate.name_likeness(self) -> Likeness {
  likeness = labels.likeness(Label(@reading.table.sheet), Label(@reading.grid.sheet))
  if likeness is :overlapping { :unlike } else { likeness }
}
