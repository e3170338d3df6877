// Works out which of the blank's fields are counts, from what all the schools wrote in them.
import ./form { Form }
import ./returns { Entry }

// For each table and required field, how many more of its values are numbers than aren't.
pub type Counts { margins: Map<(Size, Size), Int> }

pub fn Counts.new() -> Counts { Counts { margins: Map() } }

pub fn Counts.add(edit self, form: Form, entries: [Entry]) {
  for entry in entries {
    if entry.is_required(form) and entry.answer.value is not none {
      @margins.get_or_insert((entry.table, entry.field), 0) += if entry.answer.is_number {
        1
      } else {
        -1
      }
    }
  }
}

fn Counts.has_field_of(self, entry: Entry) -> Bool {
  @margins.get((entry.table, entry.field)) is some(margin) and margin > 0
}

pub fn Counts.settle(self, entry: Entry) -> Entry {
  // Only numbers reach the column that's added up, and no number is kept from it.
  claim if @has_field_of(entry) and result.answer.status is :collected { entry.answer.is_number }
  claim if entry.answer.is_number or not @has_field_of(entry) { result == entry }
  claim result.answer.value == entry.answer.value and result.answer.source == entry.answer.source
  claim if result.answer.status is :collected { entry.answer.status is :collected }

  if @has_field_of(entry) { Entry { ..entry, answer: entry.answer.as_count() } } else { entry }
}
