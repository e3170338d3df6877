// Works out which questions about a table's labels have been made needless by replied answers.
import ./copies { TableCopy }
import ./returns { Entry }

pub data Settled {
  is_whole: Bool,            // For a table that wasn't found.
  items: List<Bool>,         // This covers an item's changes too.
  fields: List<List<Bool>>,  // By block, and then by field.
}

spec fn is_waiting(table_copy: TableCopy, entry: Entry, is_about_missing: Bool) -> Bool {
  if entry.reply is not none { return false }
  status = entry.answer.status
  if table_copy.table.slots.get(entry.item)?.get(entry.field) is some(:optional) {
    status is :doubtful_match
      or (status is :tied and table_copy.has_filled_rival(entry.item, entry.field))
  } else {
    status is :doubtful_match | :tied or (is_about_missing and status is :missing | :unreadable)
  }
}

// No question has gone that the entry is still waiting for.
pub spec fn Settled.spares(self, table_copy: TableCopy, entry: Entry) -> Bool {
  is_item_missing = table_copy.items.matches.get(entry.item) is some(:missing)
  not (@is_whole and is_waiting(table_copy, entry, true))
    and not (@items.get(entry.item) == true and is_waiting(table_copy, entry, is_item_missing))
    and every index, block in table_copy.blocks {
      is_field_missing = block.fields.matches.get(entry.field) is some(:missing)
      not (@fields.get(index)?.get(entry.field) == true
        and table_copy.could_be_in(index, entry.item)
        and is_waiting(table_copy, entry, is_field_missing))
    }
}

pub spec fn Settled.is_nothing(self) -> Bool {
  not @is_whole and (every each in @items { not each }) and every fields in @fields {
    every each in fields { not each }
  }
}

// Whether a question about the entry's row or column still holds it back. A blank or a formula has
// a question of its own, and an answer with no cell waits only for what wasn't found.
fn is_held(table_copy: TableCopy, entry: Entry, is_about_missing: Bool) -> Bool {
  claim result == is_waiting(table_copy, entry, is_about_missing)

  is_optional = table_copy.table.slots[entry.item][entry.field] is :optional
  entry.reply is none and match entry.answer.status {
    :doubtful_match => true
    :tied => not is_optional or table_copy.has_filled_rival(entry.item, entry.field)
    :missing | :unreadable => is_about_missing and not is_optional
    :collected | :blank | :unclear | :subtotal | :merged | :calculated | :from_blank | :error =>
      false
  }
}

// A question that no reply has touched stays, even if it holds nothing back.
fn is_settled(
  table_copy: TableCopy,
  entries: [Entry],
  is_about_missing: Bool,
  is_covered: fn(Entry) -> Bool,
) -> Bool {
  entries.any(entry => entry.reply is not none and is_covered(entry))
    and not entries.any(entry => is_covered(entry) and is_held(table_copy, entry, is_about_missing))
}

// `entries` are those of this table.
pub fn Settled.of(table_copy: TableCopy, entries: [Entry]) -> Settled {
  claim every entry in entries { result.spares(table_copy, entry) }
  claim result.is_nothing() or any entry in entries { entry.reply is not none }

  table = table_copy.table
  has_replies = entries.any(entry => entry.reply is not none)
  Settled {
    is_whole: is_settled(table_copy, entries, true, _ => true),
    items: List.filled_by(table.items.size, item => {
      is_missing = table_copy.items.matches[item] is :missing
      has_replies and is_settled(table_copy, entries, is_missing, entry => entry.item == item)
    }),
    fields: List.filled_by(table_copy.blocks.size, block => {
      List.filled_by(table.fields.size, field => {
        is_missing = table_copy.blocks[block].fields.matches[field] is :missing
        has_replies and is_settled(table_copy, entries, is_missing, entry => {
          entry.field == field and table_copy.could_be_in(block, entry.item)
        })
      })
    }),
  }
}
