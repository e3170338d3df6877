// Works out what each column of one of the blank's tables asks for.
import ./areas
import ./grid { Grid, Spot }
import ./labels { Label }
import ./lines { Line }
import ./outlines { Outline }

pub type Slot =
  | required
  | optional
  | printed(Text)  // The district filled it in, as with a unit or a category.
  | calculated

pub fn Slot.is_asked(self) -> Bool { self is :required | :optional }

pub data Field {
  label: Label,
  is_unheaded: Bool,
  column: Int,
  slots: List<Slot>,  // One for each item.
}

// From the left. `columns` is the grid, transposed.
pub fn find_fields(grid: Grid, columns: Grid, outline: Outline) -> List<Field> {
  heading_row = outline.heading_rows[0]
  items = outline.items
  columns.rows.filter_map((column, spots) => {
    heading = grid.at(heading_row, column)?.cell.text else ""
    below = spots.filter(spot => {
      spot.column() > heading_row and not outline.heading_rows.has(spot.column())
    })

    is_unheaded = heading.is_empty()
    has_categories = column < outline.label_column and has_words_beside(below, items)
    if column == outline.label_column or (is_unheaded and not has_categories) { return none }

    label = Label(if is_unheaded { "column {areas.column_letters(column)}" } else { heading })
    slots = if has_categories {
      items.map(item => category_of(item, below))
    } else {
      slots_under(grid, column, label, items)
    }

    Field { label, is_unheaded, column, slots }
  })
}

// `column` is from the transposed grid, here and in `category_of`.
fn has_words_beside(column: [Spot], items: [Line]) -> Bool {
  column.any(spot => spot.is_words() and items.any(item => spot.area.has_column(item.row)))
}

fn category_of(item: Line, column: [Spot]) -> Slot {
  nearest = column.last_where(spot => spot.column() <= item.row) else return :printed("")
  filled_slot(nearest)
}

fn slots_under(grid: Grid, column: Int, heading: Label, items: [Line]) -> List<Slot> {
  open: Slot = if is_optional(heading) { :optional } else { :required }
  filled_count = items.count(item => grid.at(item.row, column) is not none)
  covering = grid.reaching(column)
  items.map(item => {
    if covering.last_where(spot => spot.area.has_row(item.row)) is some(spot) {
      return filled_slot(spot)
    }

    // A gap in a column of the district's.
    if 2 * filled_count > items.size { :printed("") } else { open }
  })
}

fn filled_slot(spot: Spot) -> Slot {
  if spot.cell.formula.is_empty() { :printed(spot.cell.text) } else { :calculated }
}

// Beside one of these, or "post-it", a note is something to count.
const stationery: List<Text> = ["sticky", "postit", "adhesive", "card", "pad", "book", "paper"]

fn is_optional(heading: Label) -> Bool { heading.has_word("optional") or is_for_notes(heading) }

pub fn is_for_notes(heading: Label) -> Bool {
  is_stationery = stationery.any(word => heading.has_word(word))
    or (heading.has_word("post") and (heading.has_word("it") or heading.has_word("its")))
  heading.has_word("comment")
    or heading.has_word("remark")
    or (heading.has_word("note") and not is_stationery)
}
