// The blank's sheets that have nothing to fill in, such as an example, and a school's copies of
// them.
import ./fods { Place, Sheet }
import ./form { Form }
import ./formulas
import ./grid { Grid }
import ./labels { Label }
import ./prompts

pub type Handout { pub readonly name: Text, contents: Contents }

// Each cell's place, and its text or its formula. What's beside a prompt is left out.
type Contents = Set<(Place, Text)>

pub fn Handout.of(form: Form, sheet: Sheet) -> Handout {
  Handout { name: sheet.name, contents: contents_of(form, sheet) }
}

fn contents_of(form: Form, sheet: Sheet) -> Contents {
  skipped = prompts.places(prompts.responses(form, Grid.of(sheet)))
  Set.of(
    sheet.cells
      .filter(cell => not skipped.has(cell.place()))
      .map(cell => (cell.place(), formulas.as_entered(cell)))
  )
}

// Whose a returned sheet is.
pub type Standing = own | unchanged_copy | changed_copy

pub fn standings(form: Form, sheets: [Sheet]) -> List<Standing> {
  claim result.size == sheets.size
  claim every index, sheet in sheets {
    if form.handouts.any(handout => handout.name == sheet.name) { result[index] is not :own }
  }

  if form.handouts.is_empty() { return List.filled(sheets.size, Standing.own) }
  contents = sheets.map(sheet => contents_of(form, sheet))
  List.filled_by(sheets.size, index => {
    name = sheets[index].name
    same = form.handouts.first_where(handout => handout.contents == contents[index])
    if form.handouts.any(handout => is_named_for(form, handout, name)) {
      return if same is none { Standing.changed_copy } else { :unchanged_copy }
    }

    // A school may have the very counts that we printed for last year. They're its own if they're
    // on a sheet with a table's name, and its copy of ours is somewhere else.
    handout = same else return :own
    is_elsewhere = sheets.any(other => is_named_for(form, handout, other.name))
      or contents.count(each => each == handout.contents) > 1
    if is_elsewhere and names_table(form, name) { :own } else { :unchanged_copy }
  })
}

fn is_named_for(form: Form, handout: Handout, name: Str) -> Bool {
  name == handout.name or (is_alike(handout.name, name) and not names_table(form, name))
}

fn names_table(form: Form, name: Str) -> Bool {
  form.tables.any(table => is_alike(table.sheet, name))
}

fn is_alike(a: Str, b: Str) -> Bool { labels.likeness(Label(a), Label(b)).is_sure }
