// Runs the real main on the form for replies: what it lists, and what each kind of reply does.
import server/scenarios { CommandResult, read_file, read_file_bytes, run_command, write_file }
import ./main
import ./samples

const headings = "school,table,item,field,sheet,cell,found,reply"

const supplies = """
  Item        | Unit | On hand | To order
  Pencils     | box
  Glue sticks | each
  Copy paper  | ream
  Tissues     | box
  """

const lincoln = """
  Item        | Unit | On hand | To order
  Pencils     | box  | 18      | 6
  Easels      |      | 3       | 1
  Glue sticks | each |         | 25
  Copy paper  | ream | 40      | a few
  Kleenex     | box  | 9       | 12
  """

const two_counts = """
  Item        | Unit | On hand (office) | On hand (annex) | To order
  Pencils     | box  | 18               | 4               | 6
  Glue sticks | each | 41               | 7               | 25
  Copy paper  | case | 33               | 1               | 2
  Tissues     | box  | 9                | 5               | 12
  """

const two_items = "Item | On hand\nPens\nGlue"

fn write_sheet(name: Str, picture: Str) {
  write_file("{name}.fods", samples.document([samples.sheet("Supplies", picture)]))
}

// Writes the blank and the schools' copies, and gives the scene the names of those files.
fn with_files(blank: Str, returned: [(Text, Text)], scene: fn(Str)) {
  scenarios.run(main.main, autostart: false, () => {
    write_sheet("blank", blank)
    for (school, picture) in returned { write_sheet(school, picture) }
    scene("blank.fods {returned.map(((school, _)) => "{school}.fods").join(" ")}")
  })
}

// It leaves out the headings.
fn rows_of(path: Str) -> List<Text> {
  (read_file(path) else panic("it was written")).lines()[1..].map(line => "{line}")
}

fn form_for(files: Str) -> List<Text> {
  expect run_command("{files} --out first").exit_code == 0
  rows_of("first/replies.csv")
}

test "the form has each school's labels, then its changes, then its answers" with scenarios {
  with_files(supplies, [("Lincoln", lincoln), ("Grant", two_counts)], files => {
    expect form_for(files) == [
      "Lincoln,Supplies,Tissues,,Supplies,A6,Kleenex,",
      "Lincoln,Supplies,,,Supplies,A3,Easels,",
      "Lincoln,Supplies,Glue sticks,On hand,Supplies,C4,,",
      "Lincoln,Supplies,Copy paper,To order,Supplies,D5,a few,",
      "Lincoln,Supplies,Tissues,On hand,Supplies,C6,9,",
      "Lincoln,Supplies,Tissues,To order,Supplies,D6,12,",
      "Grant,Supplies,,On hand,Supplies,C1,On hand (office),",
      "Grant,Supplies,,On hand,Supplies,D1,On hand (annex),",
      "Grant,Supplies,Copy paper,Unit,Supplies,B4,case,",
      "Grant,Supplies,Pencils,On hand,,,,",
      "Grant,Supplies,Glue sticks,On hand,,,,",
      "Grant,Supplies,Copy paper,On hand,,,,",
      "Grant,Supplies,Copy paper,To order,Supplies,E4,2,",
      "Grant,Supplies,Tissues,On hand,,,,",
    ]
  })
}

test "a form with nothing to ask has only its headings" with scenarios {
  with_files("Item | On hand | Notes\nPens", [("Oak", "Item | On hand\nPens | 0")], files => {
    expect form_for(files) == []
    expect read_file_bytes("first/replies.csv") == concat(["\u{feff}{headings}\r\n"])
  })
}

test "rivals under one merged label each give their own cell of it" with scenarios {
  (picture, ours, second, found) = each(
    ("Item | On hand | <\nPens | 1 | 2\nGlue | 4 | 9", ",On hand", "B1 C1", "On hand"),
    ("Item | Pens | Glue\nOn hand | 1 | 4\n^ | 2 | 9", ",On hand", "A2 A3", "On hand"),
    ("Item | On hand\nPens | 1\n^ | 2\nGlue | 9", "Pens,", "A2 A3", "Pens"),
    ("Item | Pens | < | Glue\nOn hand | 1 | 2 | 9", "Pens,", "B1 C1", "Pens"),
  )

  with_files(two_items, [("Oak", picture)], files => {
    expect form_for(files)[..2]
      == second.words().map(cell => "Oak,Supplies,{ours},Supplies,{cell},{found},")
  })
}

test "a sum or an addition has a row if it has a label, and a total has none" with scenarios {
  returned = """
    Other items: | Glitter

    Item  | On hand
    Pens  | 2
    Glue  | 3
    Both  | 5
    Total | 5
          | 70
    """
  with_files("Other items:\n\n{two_items}", [("Oak", returned)], files => {
    expect form_for(files)
      == ["Oak,Supplies,,,Supplies,A1,Other items:,", "Oak,Supplies,,,Supplies,A6,Both,"]
  })
}

test "a cell that gives no value still has its text in the form" with scenarios {
  with_files(two_items, [("Oak", "Item | On hand\nPens | #REF!\nGlue | -")], files => {
    expect form_for(files) == [
      `"Oak","Supplies","Pens","On hand","Supplies","B2","#REF!",""`,
      `"Oak","Supplies","Glue","On hand","Supplies","B3","'-",""`,
    ]
  })
}
