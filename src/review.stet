// Goes over a school's return, and works out what to ask about it.
import ./alignment { Alignment, Match }
import ./answers { Status }
import ./areas
import ./asking
import ./blocks { Block }
import ./copies { TableCopy }
import ./counts { Counts }
import ./fods { Cell }
import ./form { Form, Table }
import ./labels { Label }
import ./lines { Line }
import ./prompts { Response }
import ./questions { Questions, Topic }
import ./replies { Refusal, Reply, Row }
import ./returns { Addition, Entry, Return }
import ./settling { Settled }

// The most values that are quoted from a row or a column that the school added.
const quoted_values = 4

// Its answers can't be judged until every school is in, so it keeps those, but not the sheets.
pub type Review {
  pub readonly is_readable: Bool = true,
  names_sheets: Bool,
  pub readonly entries: List<Entry>,
  pub readonly questions: Questions = Questions {},
  pub readonly used: List<Reply>,
  pub readonly refusal: Refusal? = none,
  // By table and field, whether the school's own columns show it to be a count.
  pub readonly own_counts: List<List<Bool>>,
  open: List<Row> = [],  // The label rows and change rows of the form for replies.
}

pub data Report { entries: List<Entry>, questions: Questions, open: List<Row> }

// The ways to refer to one of a school's rows or columns.
data Mention {
  by_cell: Text,
  by_line: Text,
  row: Row,  // It names no item or field yet.
}

// Asks about the school's sheets, rows and columns.
pub fn Review.of(form: Form, returned: Return) -> Review {
  claim result.is_readable and result.entries == returned.entries
  claim every index, table_copy in returned.copies {
    returned.settled.get(index) is some(settled)
      and asking.about_labels(result.questions, table_copy, settled)
  }

  var review = Review {
    names_sheets: returned.sheet_count > 1,
    entries: returned.entries,
    used: returned.used,
    refusal: returned.refusal,
    own_counts: returned.copies.map(
      each => List.filled_by(each.table.fields.size, field => each.counts(field))
    ),
  }

  for sheet in returned.unread_sheets { review.questions.ask(:unread_sheet, quoted(sheet)) }
  review.questions.passed_over =
    returned.responses.filter_map(response => review.cite_response(form, response))
  for addition in returned.additions { review.check_addition(form, addition) }

  for index, table_copy in returned.copies {
    invariant every done in 0..index {
      returned.settled.get(done) is some(settled)
        and asking.about_labels(review.questions, returned.copies[done], settled)
    }

    review.check_labels(form, table_copy, returned.settled[index])
  }

  review
}

pub fn Review.of_unreadable(form: Form, reason: Str, replied: [Reply]) -> Review {
  claim not result.is_readable and returns.is_complete(form, result.entries)
  claim every entry in result.entries { entry.answer.status is :unreadable }
  claim (any question in result.questions.asked { question.topic is :unreadable })
    or ((any entry in result.entries { entry.reply is not none })
      and every entry in result.entries { entry.reply is not none or not entry.is_required(form) })

  entries = returns.unreadable_entries(form, replied)
  is_settled = entries.any(entry => entry.reply is not none)
    and entries.all(entry => entry.reply is not none or not entry.is_required(form))
  Review {
    is_readable: false,
    names_sheets: false,
    used: returns.used_answers(replied, entries),
    own_counts: form.tables.map(table => List.filled(table.fields.size, false)),
    entries,
    questions: if is_settled { Questions {} } else { Questions.about_unreadable(reason) },
  }
}

// Judges the school's answers again by the whole run's counts, and asks about them.
pub fn Review.finish(take self, form: Form, counts: Counts) -> Report {
  claim every entry in old @entries { counts.rejudge(entry) returns _ }
  claim result.entries == (old @entries).map(entry => counts.rejudge(entry))
  claim result.questions.includes(old @questions)
  claim every entry in result.entries {
    if form.asks(entry.table, entry.item, entry.field) {
      asking.about_cell(result.questions, form.tables[entry.table], entry)
    }
  }

  entries = @entries.map(entry => counts.rejudge(entry))
  for index, table in form.tables {
    invariant every entry in entries {
      if entry.table < index and form.asks(entry.table, entry.item, entry.field) {
        asking.about_cell(@questions, form.tables[entry.table], entry)
      }
    }

    @check_answers(table, entries.filter(entry => entry.table == index))
  }

  // Two rivals that were both confirmed are still in question.
  replied = Set.of(@used.map(reply => reply.row))
  open = @open.filter(row => not replied.has(row)).sorted_by(row => row.names_both())
    + entries.filter_map(entry => answer_row(form, entry))
  Report { entries, questions: @questions, open }
}

fn answer_row(form: Form, entry: Entry) -> Row? {
  if not entry.is_required(form) or entry.is_collected() { return none }
  (table, source) = (form.tables[entry.table], entry.answer.source)
  Row {
    table: table.sheet,
    item: table.items[entry.item].text,
    field: table.fields[entry.field].text,
    sheet: source?.sheet else "",
    cell: source.map(each => areas.address(each.row, each.column)) else "",
    found: entry.answer.found,
  }
}

fn row_for(table: Table, sheet: Str, cell: Cell) -> Row {
  Row { table: table.sheet, sheet, cell: areas.address(cell.row, cell.column), found: cell.text }
}

fn quoted(text: Str) -> Text { "\"{text}\"" }

// Says which table a label is from, if another has it too.
fn from_table(form: Form, table: Table, label: Label) -> Text {
  is_shared = form.tables.count(each => each.has_label(label)) > 1
  if is_shared { " from our sheet {quoted(table.sheet)}" } else { "" }
}

fn Review.on_sheet(self, sheet: Str) -> Text {
  if @names_sheets { " on {sheet}" } else { "" }
}

fn Review.address(self, sheet: Str, row: Int, column: Int) -> Text {
  "{areas.address(row, column)}{@on_sheet(sheet)}"
}

fn Review.cite(self, sheet: Str, cell: Cell) -> Text {
  "{quoted(cell.text)} ({@address(sheet, cell.row, cell.column)})"
}

// It's none if the school added nothing to what the district printed.
fn Review.cite_response(self, form: Form, response: Response) -> Text? {
  name = @cite(response.sheet, response.prompt)
  typed = response.beside.filter(cell => not form.printed.has_value_of(cell))
  if not typed.is_empty() { return "{name}: {quote_values(typed)}" }
  if form.printed.has_value_of(response.prompt) { none } else { name }
}

fn Review.check_addition(edit self, form: Form, addition: Addition) {
  claim @extends(old self)

  response = addition.response
  case = @cite_response(form, response) else return
  is_typed = prompts.holds_addition(form, response.prompt)
    or response.beside.any(cell => not form.printed.has_value_of(cell))
  if addition.is_dismissed or not is_typed {
    @questions.passed_over.push(case)
  } else {
    @questions.ask(:addition, case)
    @open.push(row_for(form.tables[addition.table], response.sheet, response.prompt))
  }
}

// `is_column` is how the line runs in the school's file.
fn Review.mention(self, table: Table, sheet: Str, line: Line, is_column: Bool) -> Mention {
  (cell, place) = (line.first_cell(), line.place(is_column))
  whole = if is_column { "column {areas.column_letters(line.row)}" } else { "row {line.row + 1}" }
  Mention {
    by_cell: @cite(sheet, cell),
    by_line: "{quoted(cell.text)} ({whole}{@on_sheet(sheet)})",
    row: Row { ..row_for(table, sheet, cell), cell: areas.address(place.row, place.column) },
  }
}

// It has the same answers, and all the questions that it had.
spec fn Review.extends(self, earlier: Review) -> Bool {
  @is_readable == earlier.is_readable
    and @entries == earlier.entries
    and @questions.includes(earlier.questions)
}

fn Review.check_labels(edit self, form: Form, table_copy: TableCopy, settled: Settled) {
  claim @extends(old self) and asking.about_labels(@questions, table_copy, settled)

  if table_copy.blocks.is_empty() {
    if settled.is_whole { return }
    @questions.ask(:missing, "everything on our sheet {quoted(table_copy.table.sheet)}")
    return
  }

  @check_items(form, table_copy, settled.items)
  for index, block in table_copy.blocks {
    invariant @extends(old self) and asking.about_items(@questions, table_copy, settled.items)
    invariant every done in 0..index {
      settled.fields.get(done) is some(fields)
        and asking.about_fields(@questions, table_copy.table, table_copy.blocks[done], fields)
    }

    @check_fields(form, table_copy, block, settled.fields[index])
  }
}

fn Review.check_items(edit self, form: Form, table_copy: TableCopy, settled: [Bool]) {
  claim @extends(old self) and asking.about_items(@questions, table_copy, settled)

  names = List.filled_by(table_copy.rows.size, row => {
    grid = table_copy.block_of(row).grid
    @mention(table_copy.table, grid.sheet, table_copy.rows[row], grid.is_transposed)
  })

  for item in 0..table_copy.items.matches.size {
    invariant @extends(old self)
    invariant every done in 0..item {
      settled.get(done) == true or asking.about_item(@questions, table_copy, done)
    }

    if not settled[item] { @check_item(form, table_copy, item, names) }
  }

  @check_leftovers(form, table_copy.items, table_copy.beaten, table_copy.rows, names)
}

fn Review.check_item(edit self, form: Form, table_copy: TableCopy, item: Size, names: [Mention]) {
  claim @extends(old self) and asking.about_item(@questions, table_copy, item)

  table = table_copy.table
  found = table_copy.items.matches[item]
  @check_match(table.items[item], found, names)
  for line in in_question(found) {
    @open.push(Row { ..names[line].row, item: table.items[item].text })
  }

  if found is :missing and table.slots[item].has(:required) {
    label = table.items[item]
    @questions.ask(:missing, "{quoted(label.text)}{from_table(form, table, label)}")
  }

  row = found.line() else return
  spec matched = self
  for index, change in table_copy.changes(item) {
    invariant @extends(matched)
    invariant index == 0 or asking.about_change(@questions, table.items[item].text)

    sheet = table_copy.block_of(row).grid.sheet
    (ours, field) = (table.items[item].text, table.fields[change.field].text)
    now = @cite(sheet, change.cell)
    @questions.ask(:changed, "{ours}, {field}: {now}, where we had {quoted(change.printed)}")
    @open.push(Row { ..row_for(table, sheet, change.cell), item: ours, field })
  }
}

fn Review.check_fields(
  edit self,
  form: Form,
  table_copy: TableCopy,
  block: Block,
  settled: [Bool],
) {
  claim @extends(old self) and asking.about_fields(@questions, table_copy.table, block, settled)

  table = table_copy.table
  names = block.columns.map(
    column => @mention(table, block.grid.sheet, column, not block.grid.is_transposed)
  )
  for field, found in block.fields.matches {
    invariant @extends(old self)
    invariant every done in 0..field {
      settled.get(done) == true or asking.about_field(@questions, table, block, done)
    }

    if settled[field] { continue }
    @check_match(table.fields[field], found, names)
    for line in in_question(found) {
      @open.push(Row { ..names[line].row, field: table.fields[field].text })
    }

    if found is :missing and table.requires(field) {
      near = if table_copy.blocks.size > 1 and names.first() is some(name) {
        ", beside {name.by_cell}"
      } else {
        ""
      }

      label = table.fields[field]
      @questions.ask(:missing, "{quoted(label.text)}{from_table(form, table, label)}{near}")
    }
  }

  @check_leftovers(form, block.fields, block.beaten, block.columns, names)
}

fn in_question(found: Match) -> List<Size> {
  if found is :sure(_) { [] } else { found.lines() }
}

fn Review.check_match(edit self, label: Label, found: Match, names: [Mention]) {
  claim @extends(old self) and asking.about_match(@questions, label.text, found, false)

  ours = quoted(label.text)
  match found {
    :doubtful(line) => @questions.ask(:doubtful, "your {names[line].by_cell} and our {ours}")
    :tied([line]) =>
      @questions.ask(:tied, "{ours}: {names[line].by_cell}, which could also be another of ours")
    :tied(lines) => {
      // A merged label's cell doesn't tell its lines apart.
      var uses = Map<Text, Int>()
      for line in lines { uses.increment(names[line].by_cell) }
      choices = lines.map(line => {
        is_shared = uses[names[line].by_cell] > 1
        if is_shared { names[line].by_line } else { names[line].by_cell }
      })

      @questions.ask(:tied, "{ours}: {choices.join(" or ")}")
    }
    :sure(_) | :missing => {}
  }
}

fn Review.check_leftovers(
  edit self,
  form: Form,
  alignment: Alignment,
  beaten: Set<Size>,
  lines: [Line],
  names: [Mention],
) {
  claim @extends(old self)

  for (index, role) in alignment.leftovers {
    line = lines[index]
    name = names[index].by_cell
    if line.is_dismissed or beaten.has(index) {
      @questions.passed_over.push(name)
      continue
    }

    is_ours = (line.heading is none or form.printed.has_text(line.label.text))
      and line.spots.all(spot => {
        form.printed.has_value_of(spot.cell) or form.printed.has_formula_of(spot.cell)
      })

    if is_ours { continue }

    // "Other items: 2 easels in total" is neither a title nor a total.
    is_invited = line.heading is some(heading) and prompts.holds_addition(form, heading.cell)
    if role is :total and not is_invited {
      if not form.printed.has_text(line.label.text) { @questions.passed_over.push(name) }
    } else if line.spots.is_empty() and not is_invited {
      @questions.passed_over.push(name)
    } else {
      cells = line.spots
        .map(spot => spot.cell)
        .filter(cell => not (is_invited and form.printed.has_value_of(cell)))
      @questions.ask(
        if role is :possible_total { :sum } else { :addition },
        with_values(if line.heading is none { "no label" } else { name }, cells),
      )
      if line.heading is not none { @open.push(names[index].row) }
    }
  }
}

fn with_values(name: Str, cells: [Cell]) -> Text {
  if cells.is_empty() { name } else { "{name}: {quote_values(cells)}" }
}

fn quote_values(cells: [Cell]) -> Text {
  values = cells.first_items(quoted_values)
    .map(cell => "{cell.text} in {areas.address(cell.row, cell.column)}")
  rest = cells.size - values.size
  more = if rest > 0 { ", and {rest} more" } else { "" }
  "{values.join(", ")}{more}"
}

// The other statuses come from a row or a column, which is asked about once as a whole.
table cell_topic(status: Status) -> Topic? {
  :blank                               => :blank
  :unclear                             => :unclear
  :subtotal or :merged                 => :mixed
  :calculated or :from_blank or :error => :formula
  :collected or :doubtful_match or :tied or :missing or :unreadable => none
}

fn Review.check_answers(edit self, table: Table, entries: [Entry]) {
  claim @extends(old self)
  claim every entry in entries {
    entry.field >= table.fields.size
      or entry.item >= table.items.size
      or asking.about_cell(@questions, table, entry)
  }

  for field in 0..table.fields.size {
    invariant every entry in entries {
      entry.field >= field
        or entry.item >= table.items.size
        or asking.about_cell(@questions, table, entry)
    }

    found = entries.filter(entry => entry.field == field and entry.answer.source is not none)
    is_all_blank =
      found.size > 2 and found.all(entry => entry.answer.status is :blank and entry.reply is none)
    spec before = self
    for index, entry in found {
      invariant @extends(before)
      invariant every done in found[..index] {
        done.item >= table.items.size or asking.about_cell(@questions, table, done)
      }

      @check_answer(table, entry, is_all_blank)
    }
  }
}

fn Review.check_answer(edit self, table: Table, entry: Entry, is_all_blank: Bool) {
  proved require not is_all_blank or entry.answer.status is :blank
  claim @extends(old self)
  claim if entry.item < table.items.size and entry.field < table.fields.size {
    asking.about_cell(@questions, table, entry)
  }

  if entry.reply is not none { return }
  topic = cell_topic(entry.answer.status) else return
  if topic is :blank and table.slots[entry.item][entry.field] is :optional { return }

  heading = table.fields[entry.field]
  source = entry.answer.source else panic("these entries were chosen for having one")
  if is_all_blank {
    @questions.ask(:blank, "all of {quoted(heading.text)}{@on_sheet(source.sheet)}")
  } else {
    name = "{table.items[entry.item].text}, {heading.text}"
    value = if entry.answer.value is some(text) { ": {quoted(text)}" } else { "" }
    @questions.ask(topic, "{name}{value} ({@address(source.sheet, source.row, source.column)})")
  }
}
