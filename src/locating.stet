// Says which sheets of a school's file are to be read, and as which of the blank's tables.
import ./fods { Sheet }
import ./form { Form }
import ./handouts { Standing }
import ./layout { Layout }
import ./replies { Ruling }
import ./rulings

pub data Located { standing: Standing, layout: Layout? }  // A sheet with no layout isn't read.

// Returns one for each sheet.
pub fn locate(form: Form, sheets: [Sheet], ruled: [Ruling] = []) -> List<Located> {
  claim every each in result {
    if each.layout is some(layout) {
      sheets.has(layout.grid.original)
        and every handout in form.handouts { handout.name != layout.grid.original.name }
    }
  }

  standings = handouts.standings(form, sheets)
  found = List.filled_by(sheets.size, index => {
    if standings[index] is not :own { return none }
    sheet = sheets[index]
    rulings.layout_of(form, sheet, ruled.filter(ruling => ruling.sheet == sheet.name))
  })

  // A price list has the same items, but it's no rival to a sheet with the right headings.
  answered = found.filter_map(each => {
    if each is some(layout) and layout.has_required_field { layout.table } else { none }
  })

  List.filled_by(sheets.size, index => {
    is_read =
      found[index] is some(layout) and (layout.has_required_field or not answered.has(layout.table))
    Located { standing: standings[index], layout: if is_read { found[index] } else { none } }
  })
}
