// The rules in NOTES.md, proved of a school's finished report. Nothing here runs.
import ./alignment { is_clear_winner, is_contender, looks_like_total }
import ./asking
import ./blocks
import ./copies { TableCopy }
import ./counts { Counts }
import ./crossings { accounts_for }
import ./fods { Sheet }
import ./form { Form }
import ./formulas { Inputs }
import ./grid { Spot }
import ./origins
import ./questions { Questions }
import ./replies { Reply }
import ./returns { Entry, Return }
import ./review { Report, Review }
import ./settling { Settled }

// What main makes of a file that could be read.
pub data Outcome { form: Form, file: Text, sheets: List<Sheet>, returned: Return, report: Report }

spec fn Outcome.is_sound(self) -> Bool {
  @returned.is_of(@form)
    and returns.is_complete(@form, @report.entries)
    and @returned.accounts_for(@file, @report.entries)
    and @returned.settles_fairly(@report.entries)
    and (every index, table_copy in @returned.copies {
      @returned.settled.get(index) is some(settled)
        and asking.about_labels(@report.questions, table_copy, settled)
        and every block in table_copy.blocks {
          @sheets.has(block.grid.original)
            and every handout in @form.handouts { handout.name != block.grid.original.name }
        }
    })
    and every entry in @report.entries {
      asking.about_cell(@report.questions, @form.tables[entry.table], entry)
    }
}

spec fn Outcome.has(self, entry: Entry, table_copy: TableCopy) -> Bool {
  @is_sound()
    and @report.entries.has(entry)
    and identical(@returned.copies[entry.table], table_copy)
}

// It takes main's steps, so the lemmas below hold for any blank and any file, whatever the other
// schools wrote.
pub fn Outcome.of(
  form: Form,
  file: Str,
  sheets: [Sheet],
  replied: [Reply],
  counts: Counts,
) -> Outcome {
  claim result.is_sound()

  // Rule 11, for answers. `citations_are_true` says that what was found is what the cell holds.
  claim every entry in result.report.entries { entry.heeds(replied) }

  returned = Return.of(form, file, sheets, replied)
  review = Review.of(form, returned)
  spec asked = review.questions
  report = review.finish(form, counts)
  proof stays_complete(form, returned.entries, report.entries)

  prove every index, entry in report.entries {
    accounts_for(returned.copies[entry.table], file, entry.item, entry.field, entry.answer)
  } by {
    stays_accounted_for(returned.copies[entry.table], file, returned.entries[index], counts)
  }

  prove every index, table_copy in returned.copies {
    asking.about_labels(report.questions, table_copy, returned.settled[index])
  } by {
    stays_asked(table_copy, returned.settled[index], asked, report.questions)
  }

  Outcome { form, file, sheets, returned, report }
}

proof fn stays_complete(form: Form, before: [Entry], after: [Entry]) {
  require returns.is_complete(form, before), after.size == before.size
  require every index, entry in before {
    after[index].table == entry.table
      and after[index].item == entry.item
      and after[index].field == entry.field
  }

  claim returns.is_complete(form, after)
}

proof fn stays_accounted_for(table_copy: TableCopy, file: Str, entry: Entry, counts: Counts) {
  require accounts_for(table_copy, file, entry.item, entry.field, entry.answer)
  claim if counts.rejudge(entry) returns judged {
    accounts_for(table_copy, file, entry.item, entry.field, judged.answer)
  }
}

proof fn stays_asked(table_copy: TableCopy, settled: Settled, before: Questions, after: Questions) {
  require asking.about_labels(before, table_copy, settled), after.includes(before)
  claim asking.about_labels(after, table_copy, settled)
}

// Rules 1 and 3: a value is the text of the cited cell, and a blank is cited where nothing is.
pub proof fn citations_are_true(outcome: Outcome, entry: Entry) {
  require outcome.is_sound(), outcome.report.entries.has(entry)
  claim if entry.answer.source is not none {
    any sheet in outcome.sheets { entry.answer.is_true_to(outcome.file, sheet) }
  }
}

// Rule 14, for a copy that has kept its name.
pub proof fn nothing_comes_from_a_handout(outcome: Outcome, entry: Entry) {
  require outcome.is_sound(), outcome.report.entries.has(entry)
  claim every handout in outcome.form.handouts { entry.answer.source?.sheet != handout.name }
}

// The entry's item was matched to this row, and its field to this column of the row's block.
spec fn is_matched(table_copy: TableCopy, entry: Entry, row: Size, column: Size) -> Bool {
  row < table_copy.rows.size
    and table_copy.items.matches.get(entry.item)?.line() == row
    and column < table_copy.block_of(row).columns.size
    and table_copy.block_of(row).fields.matches.get(entry.field)?.line() == column
}

// A cited cell is where a row and a column cross, whose labels are cells of that same sheet.
pub proof fn cells_lie_under_their_labels(outcome: Outcome, entry: Entry, table_copy: TableCopy) {
  require outcome.has(entry, table_copy), entry.answer.source is not none
  claim any row in 0..table_copy.rows.size {
    block = table_copy.block_of(row)
    any column in 0..block.columns.size {
      (down, across) = (table_copy.rows[row], block.columns[column])
      is_matched(table_copy, entry, row, column)
        and entry.answer.is_true_to(outcome.file, block.grid.original)
        and crossings.is_cited(entry.answer, down.row, across.row, block.grid.is_transposed)
        and block.has_row(down)
        and blocks.is_column_of(block.grid, across)
    }
  }
}

// Both labels are surely ours or got a `yes`, and nothing that we printed beside the item was found
// changed, unless that got one too.
pub proof fn nothing_collected_is_a_guess(
  outcome: Outcome,
  entry: Entry,
  table_copy: TableCopy,
  row: Size,
  column: Size,
) {
  require outcome.has(entry, table_copy), is_matched(table_copy, entry, row, column)
  require entry.answer.status is :collected

  spec table = outcome.form.tables[entry.table]
  claim table_copy.rows[row].likeness_to(table.items[entry.item]).is_sure
  claim table_copy.block_of(row).columns[column].likeness_to(table.fields[entry.field]).is_sure
  claim table_copy.changes(entry.item).is_empty()
}

// Rule 2. A line that looks like a total isn't even a guess, unless it surely has our label. If a
// row with our label is still taken for a subtotal, it gives no value.
pub proof fn subtotals_give_no_value(
  outcome: Outcome,
  entry: Entry,
  table_copy: TableCopy,
  row: Size,
  column: Size,
) {
  require outcome.has(entry, table_copy), is_matched(table_copy, entry, row, column)

  spec table = outcome.form.tables[entry.table]
  spec block = table_copy.block_of(row)
  claim if looks_like_total(table_copy.rows, row) {
    table_copy.rows[row].likeness_to(table.items[entry.item]).is_sure
  }

  claim if looks_like_total(block.columns, column) {
    block.columns[column].likeness_to(table.fields[entry.field]).is_sure
  }

  claim if origins.is_subtotal(table_copy, row) { entry.answer.value is none }

  // However it's labelled, a formula that reaches into another row is never collected.
  claim if entry.answer.status is :collected {
    block.grid.at(table_copy.rows[row].row, block.columns[column].row) is some(spot)
      and origins.keeps_to_its_row(spot)
  }
}

// The answer was replied. Or it's optional and empty whichever way the tie goes, and another was.
spec fn Outcome.excuses_tie(self, entry: Entry) -> Bool {
  entry.answer.status is :tied
    and (entry.reply is not none
      or (@form.slot(entry.table, entry.item, entry.field) is some(:optional)
        and not @returned.copies[entry.table].has_filled_rival(entry.item, entry.field)
        and any other in @report.entries { other.reply is not none }))
}

// Rule 4, for rows.
pub proof fn rival_rows_are_asked_about(
  outcome: Outcome,
  entry: Entry,
  table_copy: TableCopy,
  a: Size,
  b: Size,
) {
  require outcome.has(entry, table_copy), a != b

  spec items = outcome.form.tables[entry.table].items

  require is_contender(items, table_copy.rows, table_copy.printed, entry.item, a)
  require is_contender(items, table_copy.rows, table_copy.printed, entry.item, b)

  claim entry.answer.status is :tied and entry.answer.value is none
  claim outcome.excuses_tie(entry)
    or asking.about_tie(outcome.report.questions, items[entry.item].text)
}

// Rule 4, for the columns above the item's row.
pub proof fn rival_columns_are_asked_about(
  outcome: Outcome,
  entry: Entry,
  table_copy: TableCopy,
  row: Size,
  a: Size,
  b: Size,
) {
  require outcome.has(entry, table_copy), a != b
  require row < table_copy.rows.size, table_copy.items.matches.get(entry.item)?.line() == row

  spec fields = outcome.form.tables[entry.table].fields

  require is_contender(fields, table_copy.block_of(row).columns, table_copy.printed, entry.field, a)
  require is_contender(fields, table_copy.block_of(row).columns, table_copy.printed, entry.field, b)

  claim entry.answer.status is :tied and entry.answer.value is none
  claim outcome.excuses_tie(entry)
    or asking.about_tie(outcome.report.questions, fields[entry.field].text)
}

// So the rules above aren't kept by collecting nothing.
pub proof fn a_plain_number_is_collected(
  outcome: Outcome,
  entry: Entry,
  table_copy: TableCopy,
  row: Size,
  column: Size,
  spot: Spot,
) {
  require outcome.has(entry, table_copy)

  spec table = outcome.form.tables[entry.table]

  require is_clear_winner(table.items, table_copy.rows, entry.item, row)

  spec block = table_copy.block_of(row)

  require is_clear_winner(table.fields, block.columns, entry.field, column)
  require block.grid.at(table_copy.rows[row].row, block.columns[column].row) == spot
  require spot.cell.kind is :number, spot.is_filled(), spot.inputs == Inputs {}
  require table_copy.changes(entry.item).is_empty()
  require not origins.is_merged(table_copy, row, spot), not origins.is_subtotal(table_copy, row)

  claim entry.answer.status is :collected
}

// Rule 6. Unless it's replied, only an optional answer may go unmentioned, and only if it's blank,
// wasn't found or is in a tie that's excused.
pub proof fn every_answer_is_collected_or_asked_about(outcome: Outcome, entry: Entry) {
  require outcome.is_sound(), outcome.report.entries.has(entry)
  claim asking.about_answer(outcome.report.questions, outcome.form.tables[entry.table], entry)
    or outcome.excuses_tie(entry)

  spec table_copy = outcome.returned.copies[entry.table]
  spec settled = outcome.returned.settled[entry.table]
  prove table_copy.table == outcome.form.tables[entry.table]
  unsettled_answers_are_asked_about(
    table_copy, settled, outcome.report.questions, outcome.file, entry,
  )
}

proof fn unsettled_answers_are_asked_about(
  table_copy: TableCopy,
  settled: Settled,
  questions: Questions,
  file: Str,
  entry: Entry,
) {
  spec slot = table_copy.table.slots.get(entry.item)?.get(entry.field)

  require slot is some(:required | :optional)
  require accounts_for(table_copy, file, entry.item, entry.field, entry.answer)
  require asking.about_labels(questions, table_copy, settled), settled.spares(table_copy, entry)
  require asking.about_cell(questions, table_copy.table, entry)

  claim asking.about_answer(questions, table_copy.table, entry)
    or (entry.answer.status is :tied
      and slot is some(:optional)
      and not table_copy.has_filled_rival(entry.item, entry.field)
      and not settled.is_nothing())
}
