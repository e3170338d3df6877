// Everything that's gathered from one school's file.
import ./answers { Answer }
import ./copies { TableCopy }
import ./crossings
import ./fods { Place, Sheet }
import ./form { Form }
import ./grid { Grid }
import ./locating
import ./prompts { Response }
import ./replies { Refusal, Reply, Typed }
import ./rulings
import ./settling { Settled }

// One answer that the blank asks for. The numbers are positions in the blank's lists.
pub data Entry {
  table: Size,
  item: Size,
  field: Size,
  answer: Answer,        // What the school's file says.
  reply: Typed? = none,  // It takes the answer's place in the combined table, and in nothing else.
}

pub fn Entry.is_collected(self) -> Bool { @reply is not none or @answer.status is :collected }

pub fn Entry.is_required(self, form: Form) -> Bool {
  form.tables[@table].slots[@item][@field] is :required
}

// What's typed after "Other items:", where that isn't a row or a column of one of the tables.
pub data Addition { table: Size, response: Response, is_dismissed: Bool }

pub data Return {
  copies: List<TableCopy>,  // One for each of the blank's tables, even if it wasn't found.
  entries: List<Entry>,
  unread_sheets: List<Text>,  // The school wrote on these, but no table was found there.
  responses: List<Response>,
  additions: List<Addition>,
  sheet_count: Size,
  used: List<Reply>,       // Those that aren't out of date.
  refusal: Refusal?,       // For replies that only this file shows to be at odds.
  settled: List<Settled>,  // For each table.
}

// There's an entry for each answer that the blank asks for, in the blank's order, and no other.
pub spec fn is_complete(form: Form, entries: [Entry]) -> Bool {
  opaque
  (every entry in entries { form.asks(entry.table, entry.item, entry.field) })
    and is_in_order(entries)
    and every table, asked in form.tables {
      every item, slots in asked.slots {
        every field, slot in slots {
          not slot.is_asked() or has_entry(entries, table, item, field)
        }
      }
    }
}

spec fn has_entry(entries: [Entry], table: Int, item: Int, field: Int) -> Bool {
  any entry in entries {
    entry.table == table and entry.item == item and entry.field == field
  }
}

spec fn is_in_order(entries: [Entry]) -> Bool {
  every at in 1..entries.size {
    entries[at - 1].is_before(entries[at].table, entries[at].item, entries[at].field)
  }
}

spec fn Entry.is_before(self, table: Int, item: Int, field: Int) -> Bool {
  @table < table or (@table == table and (@item < item or (@item == item and @field < field)))
}

// Each entry is what the school's copy of its table has to say.
pub spec fn Return.accounts_for(self, file: Str, entries: [Entry]) -> Bool {
  every entry in entries {
    entry.table < @copies.size
      and crossings.accounts_for(@copies[entry.table], file, entry.item, entry.field, entry.answer)
  }
}

// A question only goes if something was replied, and nothing is still waiting for it.
pub spec fn Return.settles_fairly(self, entries: [Entry]) -> Bool {
  @settled.size == @copies.size
    and (every entry in entries {
      entry.table < @copies.size and @settled[entry.table].spares(@copies[entry.table], entry)
    })
    and ((every each in @settled { each.is_nothing() })
      or any entry in entries { entry.reply is not none })
}

// The reply is to this answer, and found just what the answer's cell holds now.
spec fn Entry.suits(self, reply: Reply) -> Bool {
  reply.table == @table
    and reply.meaning == :answer(@item, @field)
    and reply.row.found == @answer.found
}

// It has a reply just when one suits it.
pub spec fn Entry.heeds(self, replied: [Reply]) -> Bool {
  if @reply is some(typed) {
    any reply in replied { @suits(reply) and reply.typed == typed }
  } else {
    every reply in replied { not @suits(reply) }
  }
}

pub spec fn Return.is_of(self, form: Form) -> Bool {
  @copies.size == form.tables.size
    and (every index, table_copy in @copies { table_copy.table == form.tables[index] })
    and is_complete(form, @entries)
}

pub fn Return.of(form: Form, file: Str, sheets: [Sheet], replied: [Reply] = []) -> Return {
  claim result.is_of(form)
  claim result.accounts_for(file, result.entries)
  claim result.settles_fairly(result.entries)
  claim every entry in result.entries { entry.heeds(replied) }
  claim every table_copy in result.copies {
    every block in table_copy.blocks {
      sheets.has(block.grid.original)
        and every handout in form.handouts { handout.name != block.grid.original.name }
    }
  }

  current = rulings.current(replied, sheets)
  located = locating.locate(form, sheets, current.filter_map(reply => reply.ruling()))
  copies = List.filled_by(form.tables.size, table => {
    own = located.filter_map(each => each.layout).filter(each => each.table == table)
    TableCopy(form, form.tables[table], own)
  })

  var unread_sheets = List<Text>(), responses = List<Response>()
  var additions = List<Addition>()
  for index, sheet in sheets {
    if located[index].layout is some(found) {
      responses.extend(found.set_aside.responses)
      additions.append(found.set_aside.additions.map(response => Addition {
        table: found.table,
        response,
        is_dismissed: found.rulings.any(
          ruling => not ruling.is_yes and response.prompt.covers(ruling.place)
        ),
      }))
    } else {
      own = prompts.responses(form, Grid.of(sheet))
      is_in_question = match located[index].standing {
        :own => is_written_on(form, sheet, prompts.places(own))
        :unchanged_copy => false
        :changed_copy => true
      }

      if is_in_question { unread_sheets.push(sheet.name) }
      responses.append(own)
    }
  }

  entries = entries_for(form, replied, (table, item, field) => {
    crossings.answer_for(copies[table], file, item, field)
  })

  used = current + used_answers(replied, entries)
  settled = List.filled_by(copies.size, table => {
    Settled.of(copies[table], entries.filter(entry => entry.table == table))
  })

  Return {
    copies,
    entries,
    unread_sheets,
    responses,
    additions,
    sheet_count: sheets.size,
    used,
    refusal: rulings.contradiction(current, sheets),
    settled,
  }
}

fn is_written_on(form: Form, sheet: Sheet, skipped: Set<Place>) -> Bool {
  sheet.cells.any(cell => {
    cell.formula.is_empty()
      and not form.printed.has_text(cell.text)
      and not skipped.has(cell.place())
  })
}

pub fn unreadable_entries(form: Form, replied: [Reply]) -> List<Entry> {
  claim is_complete(form, result)
  claim every entry in result { entry.answer.status is :unreadable and entry.heeds(replied) }

  entries_for(form, replied, (_, _, _) => Answer.unreadable())
}

spec fn is_complete_before(
  form: Form,
  entries: [Entry],
  table: Int,
  item: Int,
  field: Int,
) -> Bool {
  is_in_order(entries)
    and (every entry in entries {
      form.asks(entry.table, entry.item, entry.field) and entry.is_before(table, item, field)
    })
    and every t, asked in form.tables {
      every i, slots in asked.slots {
        every f, slot in slots {
          is_done = t < table or (t == table and (i < item or (i == item and f < field)))
          not (is_done and slot.is_asked()) or has_entry(entries, t, i, f)
        }
      }
    }
}

fn entries_for(
  form: Form,
  replied: [Reply],
  answer: fn(Size, Size, Size) -> Answer,
) -> List<Entry> {
  claim is_complete(form, result)
  claim every entry in result { entry.answer == answer(entry.table, entry.item, entry.field) }
  claim every entry in result { entry.heeds(replied) }

  by_key = first_answers(replied)
  var entries = List<Entry>()
  for table, asked in form.tables {
    for item, slots in asked.slots {
      for field, slot in slots {
        invariant is_complete_before(form, entries, table, item, field)

        if slot.is_asked() {
          found = answer(table, item, field)
          reply = by_key.get((table, item, field, found.found))
          entries.push(Entry { table, item, field, answer: found, reply })
        }
      }
    }
  }

  entries
}

// An answer's table, item and field, and the text that its cell has to hold, wherever that is now.
type AnswerKey = (Size, Size, Size, Text)

fn key_of(reply: Reply) -> AnswerKey? {
  :answer(item, field) = reply.meaning else return none
  (reply.table, item, field, reply.row.found)
}

fn first_answers(replied: [Reply]) -> Map<AnswerKey, Typed> {
  claim every key, typed in result {
    any reply in replied { key_of(reply) == key and reply.typed == typed }
  }

  claim every reply in replied {
    if key_of(reply) is some(key) { result.has(key) }
  }

  var found = Map<AnswerKey, Typed>()
  for reply in reverse replied {
    if key_of(reply) is some(key) { found[key] = reply.typed }
  }

  found
}

pub fn used_answers(replied: [Reply], entries: [Entry]) -> List<Reply> {
  var keys = Set<AnswerKey>()
  for entry in entries {
    if entry.reply is not none {
      _ = keys.add((entry.table, entry.item, entry.field, entry.answer.found))
    }
  }

  replied.filter(reply => key_of(reply) is some(key) and keys.has(key))
}
