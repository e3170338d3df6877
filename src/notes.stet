// Finds where a school answers in words. A note may name one of our items, and is no list of them.
import ./fields { is_for_notes }
import ./fods { Place }
import ./form { Form, Table }
import ./grid { Grid, Spot }
import ./labels { Label, Likeness }

type Heading = corner | field | notes | other

// The places of the words that are under a heading for answers, whichever way round the
// sheet is. This is for before its table has been found, so it goes only by what's plain.
pub fn places(blank: Form, upright: Grid, transposed: Grid) -> Set<Place> {
  fields = blank.tables.flat_map(table => table.asked_fields())
  var kinds = Map<Text, Heading>()
  for _, spots in upright.rows {
    for spot in spots {
      if spot.is_words() and not kinds.has(spot.cell.text) {
        kinds[spot.cell.text] = kind_of(blank, fields, Label(spot.cell.text))
      }
    }
  }

  places_in(upright, kinds).union(places_in(transposed, kinds))
}

fn kind_of(blank: Form, fields: [Label], label: Label) -> Heading {
  if blank.tables.any(table => labels.likeness(table.corner, label).is_sure) { return :corner }
  if fields.any(field => labels.likeness(field, label).is_sure) { return :field }
  if is_for_notes(label) and not blank.printed.has_text(label.text) { :notes } else { :other }
}

// A row of headings has one of ours, and at least one more.
fn places_in(grid: Grid, kinds: Map<Text, Heading>) -> Set<Place> {
  var found = Set<Place>(), columns = Set<Int>()
  for _, spots in grid.rows {
    words = spots.filter(spot => spot.is_words())
    headings = words.filter(spot => kinds[spot.cell.text] is not :other)
    if headings.size >= 2 and headings.any(spot => kinds[spot.cell.text] is not :notes) {
      columns = Set.of(
        headings.filter(spot => kinds[spot.cell.text] is not :corner).map(spot => spot.column())
      )
    } else {
      for spot in words {
        if columns.has(spot.column()) { _ = found.add(spot.cell.place()) }
      }
    }
  }

  found
}

// Of a table's headings, those that best suit one of our fields, or say that they're for notes.
pub fn answer_headings(table: Table, headings: [Spot]) -> List<Spot> {
  texts = headings.map(spot => Label(spot.cell.text))
  var are_answers = texts.map(label => is_for_notes(label))
  for field in table.fields {
    scores = texts.map(label => Int(labels.likeness(field, label)))
    best = scores.max() else continue
    for at, score in scores {
      if score == best and score >= Int(Likeness.containing) { are_answers[at] = true }
    }
  }

  List.filled_by(headings.size, at => at).filter(at => are_answers[at]).map(at => headings[at])
}
