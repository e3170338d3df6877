// Reads an answer where an item's row crosses a field's column in a school's table.
import ./alignment { Match }
import ./answers { Answer, Crossing, Source }
import ./copies { TableCopy }
import ./formulas { Inputs }
import ./grid { Point }
import ./origins { is_merged, is_subtotal, keeps_to_its_row }

// The answer is for the place where the item's row crosses the field's column, if each has one.
pub spec fn accounts_for(
  table_copy: TableCopy,
  file: Str,
  item: Size,
  field: Size,
  answer: Answer,
) -> Bool {
  opaque
  row_match = table_copy.items.matches.get(item) else return false
  row = row_match.line() else return has_no_cell(answer, row_match)
  if row >= table_copy.rows.size { return false }
  block = table_copy.blocks[table_copy.block_indexes[row]]
  column_match = block.fields.matches.get(field) else return false
  column = column_match.line() else return has_no_cell(answer, column_match)
  if column >= block.columns.size { return false }

  is_sure =
    row_match is :sure(_) and column_match is :sure(_) and table_copy.changes(item).is_empty()
  answer.is_true_to(file, block.grid.original)
    and is_cited(
      answer,
      table_copy.rows[row].row,
      block.columns[column].row,
      block.grid.is_transposed,
    )
    and answer.status is not :tied | :missing | :unreadable
    and (answer.status is not :collected or is_sure)
    and (answer.status is not :doubtful_match or not is_sure)
    and (answer.value is none or not is_subtotal(table_copy, row))
    and if block.grid.at(table_copy.rows[row].row, block.columns[column].row) is some(spot) {
      is_typed = spot.cell.kind is :number and spot.is_filled() and spot.inputs == Inputs {}
      if answer.status is :collected {
        keeps_to_its_row(spot) and answer.is_number == spot.cell.is_number()
      } else {
        not (is_typed and is_sure)
          or is_merged(table_copy, row, spot)
          or is_subtotal(table_copy, row)
      }
    } else {
      answer.status is :blank
    }
}

spec fn has_no_cell(answer: Answer, found: Match) -> Bool {
  answer.source is none
    and answer.found == ""
    and answer.status == if found is :tied(_) { :tied } else { :missing }
}

pub spec fn is_cited(answer: Answer, down: Int, across: Int, is_transposed: Bool) -> Bool {
  source = answer.source else return false
  if is_transposed {
    source.row == across and source.column == down
  } else {
    source.row == down and source.column == across
  }
}

pub fn answer_for(table_copy: TableCopy, file: Str, item: Size, field: Size) -> Answer {
  claim accounts_for(table_copy, file, item, field, result)

  row_match = table_copy.items.matches[item]
  row = row_match.line() else return unmatched(row_match)
  block = table_copy.block_of(row)
  column_match = block.fields.matches[field]
  column = column_match.line() else return unmatched(column_match)

  point = Point { row: table_copy.rows[row].row, column: block.columns[column].row }
  place = point.in_file(block.grid.is_transposed)
  spot = block.grid.at(point.row, point.column)
  Answer.at(Crossing {
    source: Source { file, sheet: block.grid.sheet, row: place.row, column: place.column },
    cell: spot?.cell,
    origin: if spot is some(found) { origins.of(table_copy, row, field, found) } else { :direct },
    is_match_sure: row_match is :sure(_)
      and column_match is :sure(_)
      and table_copy.changes(item).is_empty(),
    is_count: block.is_count[column] and table_copy.table.slots[item][field] is :required,
  })
}

fn unmatched(found: Match) -> Answer {
  if found is :tied(_) { Answer.tied() } else { Answer.missing() }
}
