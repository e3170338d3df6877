// Works out which of the blank's fields are counts, from what all the schools wrote in them.
import ./form { Form }
import ./replies { Reply }
import ./returns { Entry }
import ./review { Review }

pub type Counts { pub readonly by_table: List<List<Bool>> }  // And then by field.

spec fn has_value(entry: Entry, table: Int, field: Int) -> Bool {
  entry.table == table and entry.field == field and entry.answer.value is not none
}

spec fn values_in(entries: [Entry], table: Int, field: Int) -> Int {
  entries.count(entry => has_value(entry, table, field))
}

spec fn numbers_in(entries: [Entry], table: Int, field: Int) -> Int {
  entries.count(entry => has_value(entry, table, field) and entry.answer.is_number)
}

// More than half of the field's values, confirmed or not, are numbers. Exactly half won't do.
spec fn is_mostly_numbers(reviews: [Review], table: Int, field: Int) -> Bool {
  2 * reviews.sum(review => numbers_in(review.entries, table, field))
    > reviews.sum(review => values_in(review.entries, table, field))
}

pub fn Counts.of(form: Form, reviews: [Review]) -> Counts {
  claim result.by_table.size == form.tables.size
  claim every table, asked in form.tables {
    result.by_table[table].size == asked.fields.size and every field in 0..asked.fields.size {
      result.by_table[table][field]
        == (asked.requires(field) and is_mostly_numbers(reviews, table, field))
    }
  }

  by_table = List.filled_by(form.tables.size, table => {
    asked = form.tables[table]
    List.filled_by(asked.fields.size, field => {
      asked.requires(field) and margin(reviews, table, field) > 0
    })
  })

  Counts { by_table }
}

// How many more of a field's values are numbers than aren't.
fn margin(reviews: [Review], table: Size, field: Size) -> Int {
  claim (result > 0) == is_mostly_numbers(reviews, table, field)

  var total = 0
  for review in reviews {
    spec before = total
    for at, entry in review.entries {
      invariant total
        == before
          + 2 * numbers_in(review.entries[..at], table, field)
          - values_in(review.entries[..at], table, field)

      if entry.table == table and entry.field == field and entry.answer.value is not none {
        total += if entry.answer.is_number { 1 } else { -1 }
      }
    }
  }

  total
}

pub proof fn order_is_ignored(form: Form, a: [Review], b: [Review]) {
  require is_permutation(a, b)
  claim if Counts.of(form, a) returns one and Counts.of(form, b) returns other { one == other }
}

// Fails if a school replied to a count with anything but a number.
pub fn Counts.check(self, review: Review, replied: [Reply]) {
  for reply in replied {
    :answer(_, field) = reply.meaning else continue
    is_count = @by_table[reply.table][field] or review.own_counts[reply.table][field]
    if is_count and not reply.typed.is_number() {
      fail reply.refusal("a count has to be digits, with or without a decimal point")
    }
  }
}

// Whether a field is a count for every school.
pub fn Counts.has(self, table: Size, field: Size) -> Bool { @by_table[table][field] }

fn Counts.has_field_of(self, entry: Entry) -> Bool { @has(entry.table, entry.field) }

// The entry, once it's known whether its field is a count for every school.
pub fn Counts.rejudge(self, entry: Entry) -> Entry {
  // Only numbers reach the column that's added up, and no number is kept from it.
  claim if @has_field_of(entry) and result.answer.status is :collected { entry.answer.is_number }
  claim if entry.answer.is_number or not @has_field_of(entry) { result == entry }
  claim if @has_field_of(entry) { result.answer == entry.answer.as_count() }
  claim result.table == entry.table and result.item == entry.item and result.field == entry.field
  claim result.reply == entry.reply and result.answer.found == entry.answer.found
  claim result.answer.value == entry.answer.value and result.answer.source == entry.answer.source
  claim if result.answer.status is :collected { entry.answer.status is :collected }

  if @has_field_of(entry) { Entry { ..entry, answer: entry.answer.as_count() } } else { entry }
}
