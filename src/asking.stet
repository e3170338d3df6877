// What it takes for a school to have been asked about something. These are for claims, and spell
// out each case afresh, so that a slip in review.stet can't change both.
import ./alignment { Match }
import ./areas
import ./blocks { Block }
import ./copies { TableCopy }
import ./form { Table }
import ./questions { Questions, Topic }
import ./returns { Entry }
import ./settling { Settled }

spec fn begins(questions: Questions, topic: Topic, start: [u8]) -> Bool {
  any question in questions.asked {
    question.topic == topic and question.case.bytes.starts_with(start)
  }
}

spec fn ends(questions: Questions, topic: Topic, end: [u8]) -> Bool {
  any question in questions.asked {
    question.topic == topic and question.case.bytes.ends_with(end)
  }
}

pub spec fn about_tie(questions: Questions, label: Str) -> Bool {
  begins(questions, :tied, "\"{label}\": ")
}

pub spec fn about_guess(questions: Questions, label: Str) -> Bool {
  ends(questions, :doubtful, " and our \"{label}\"")
}

pub spec fn about_missing(questions: Questions, label: Str) -> Bool {
  begins(questions, :missing, "\"{label}\"")
}

pub spec fn about_change(questions: Questions, item: Str) -> Bool {
  begins(questions, :changed, "{item}, ")
}

pub spec fn about_lost_table(questions: Questions, table: Table) -> Bool {
  begins(questions, :missing, "everything on our sheet \"{table.sheet}\"")
}

pub spec fn about_match(questions: Questions, label: Str, found: Match, is_required: Bool) -> Bool {
  match found {
    :sure(_) => true
    :doubtful(_) => about_guess(questions, label)
    :tied(_) => about_tie(questions, label)
    :missing => not is_required or about_missing(questions, label)
  }
}

pub spec fn about_item(questions: Questions, table_copy: TableCopy, item: Size) -> Bool {
  found = table_copy.items.matches.get(item) else return false
  label = table_copy.table.items.get(item) else return false
  about_match(questions, label.text, found, table_copy.table.slots[item].has(:required))
    and (table_copy.changes(item).is_empty() or about_change(questions, label.text))
}

pub spec fn about_field(questions: Questions, table: Table, block: Block, field: Size) -> Bool {
  found = block.fields.matches.get(field) else return false
  label = table.fields.get(field) else return false
  is_required = any slots in table.slots { slots[field] is :required }
  about_match(questions, label.text, found, is_required)
}

pub spec fn about_items(questions: Questions, table_copy: TableCopy, settled: [Bool]) -> Bool {
  every item in 0..table_copy.items.matches.size {
    settled.get(item) == true or about_item(questions, table_copy, item)
  }
}

pub spec fn about_fields(
  questions: Questions,
  table: Table,
  block: Block,
  settled: [Bool],
) -> Bool {
  every field in 0..block.fields.matches.size {
    settled.get(field) == true or about_field(questions, table, block, field)
  }
}

// Every label that wasn't surely found is asked about, unless it could be left out or is settled.
pub spec fn about_labels(questions: Questions, table_copy: TableCopy, settled: Settled) -> Bool {
  opaque
  if table_copy.blocks.is_empty() {
    return settled.is_whole or about_lost_table(questions, table_copy.table)
  }

  about_items(questions, table_copy, settled.items) and every index, block in table_copy.blocks {
    settled.fields.get(index) is some(fields)
      and about_fields(questions, table_copy.table, block, fields)
  }
}

// A cell that was found, but wasn't collected for what it holds, is named along with its address,
// unless the school has replied.
pub spec fn about_cell(questions: Questions, table: Table, entry: Entry) -> Bool {
  opaque
  if entry.reply is not none { return true }
  source = entry.answer.source else return true
  item = table.items.get(entry.item) else return false
  field = table.fields.get(entry.field) else return false
  topic: Topic = match entry.answer.status {
    :blank => :blank
    :unclear => :unclear
    :subtotal | :merged => :mixed
    :calculated | :from_blank | :error => :formula
    :collected | :doubtful_match | :tied | :missing | :unreadable => return true
  }

  address = areas.address(source.row, source.column)
  if entry.answer.value is some(value) {
    return begins(questions, topic, "{item.text}, {field.text}: \"{value}\" ({address}")
  }

  begins(questions, topic, "{item.text}, {field.text} ({address}")
    or topic is :blank
      and (table.slots[entry.item][entry.field] is :optional
        or begins(questions, :blank, "all of \"{field.text}\""))
}

// The question suits the reason that the answer wasn't collected.
pub spec fn about_answer(questions: Questions, table: Table, entry: Entry) -> Bool {
  item = table.items.get(entry.item)?.text else return false
  field = table.fields.get(entry.field)?.text else return false
  if entry.reply is not none { return true }
  match entry.answer.status {
    :collected => true
    :tied => about_tie(questions, item) or about_tie(questions, field)
    :doubtful_match =>
      about_guess(questions, item) or about_guess(questions, field) or about_change(questions, item)
    :missing => table.slots[entry.item][entry.field] is :optional
      or about_missing(questions, item)
      or about_missing(questions, field)
      or about_lost_table(questions, table)
    :unreadable => any question in questions.asked { question.topic is :unreadable }
    :blank | :unclear | :subtotal | :merged | :calculated | :from_blank | :error =>
      entry.answer.source is not none and about_cell(questions, table, entry)
  }
}
