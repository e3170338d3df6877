// Lets a test run the real main, and the real Python reader, on a simulated machine, and read what
// it wrote.
import csv
import server/scenarios { read_file, run_command, write_file }
import ./fods { Sheet }
import ./main
import ./questions { Topic }
import ./samples

// Writes the blank and each school's file. The scene gets their names, as the command takes them.
pub fn with_sheets(blank: [Sheet], returned: [(Text, List<Sheet>)], scene: fn(Str)) {
  scenarios.run(main.main, autostart: false, () => {
    write_file("blank.fods", samples.document(blank))
    for (school, sheets) in returned { write_file("{school}.fods", samples.document(sheets)) }
    scene("blank.fods {returned.map(((school, _)) => "{school}.fods").join(" ")}")
  })
}

// The same for files of one sheet, "Supplies", that are written as `samples.sheet` takes them.
pub fn with_files(blank: Str, returned: [(Text, Text)], scene: fn(Str)) {
  with_sheets(
    samples.one_sheet("Supplies", blank),
    returned.map(((school, picture)) => (school, samples.one_sheet("Supplies", picture))),
    scene,
  )
}

// The same for files that are written as `samples.book` takes them.
pub fn with_books(blank: Str, returned: [(Text, Text)], scene: fn(Str)) {
  books = returned.map(((school, written)) => (school, samples.book(written)))
  with_sheets(samples.book(blank), books, scene)
}

pub const reply_headings = "school,table,item,field,sheet,cell,found,reply"

// Writes these rows to typed.csv, and returns the arguments that give it along with the files.
pub fn type_replies(files: Str, rows: [Text]) -> Text {
  write_file("typed.csv", "{reply_headings}\n{rows.join("\n")}\n")
  "{files} --replies typed.csv"
}

// Runs the command, and returns the lines that it prints.
pub fn summary_of(arguments: Str, out: Str = "out", exit_code: Int = 0) -> List<Text> {
  result = run_command("{arguments} --out {out}")
  lines = result.stdout.lines().map(line => "{line}")
  expect result.exit_code == exit_code and result.stdout == "{lines.join("\n")}\n"
  lines
}

// Runs the command, and returns why it refused, having checked that nothing was written.
pub fn refusal_of(arguments: Str) -> Text {
  result = run_command("{arguments} --out out")
  expect result.exit_code == 2 and result.stdout == "" and read_file("out/combined.csv") is none
  message = result.stderr.trim_prefix("collect: ").trim()
  expect result.stderr == "collect: {message}\n"
  message
}

pub fn text_of(path: Str) -> Text { read_file(path) else panic("it was written") }

// The lines of a CSV file, after its headings.
pub fn rows_of(path: Str) -> List<Text> { text_of(path).lines()[1..].map(line => "{line}") }

// The same rows, each as a list of its cells.
pub fn table_at(path: Str) -> List<List<Text>> {
  copy (csv.rows(text_of(path), ',') catch _ { panic("it's valid") })[1..]
}

data Listed { topic: Topic?, case: Text }  // It has no topic at the letter's foot.

fn listed_for(school: Str) -> List<Listed> {
  var topic: Topic? = none, found = List<Listed>()
  for line in text_of("out/questions/{school}.txt").lines() {
    if line.strip_prefix("   - ") is some(case) {
      found.push(Listed { topic, case })
    } else {
      topic = Topic.all.first_where(each => line.ends_with(each.question))
    }
  }

  found
}

// All that a school's letter lists, sorted, each after its question's topic or "passed over".
pub fn letter_to(school: Str) -> List<Text> {
  listed_for(school).map(each => "{each.topic?.name else "passed over"}: {each.case}").sorted()
}

// The cases that the letter asks about, in its own order.
pub fn cases_for(school: Str) -> List<Text> {
  listed_for(school).filter(each => each.topic is not none).map(each => each.case)
}

// What the letter only lists at its foot.
pub fn foot_for(school: Str) -> List<Text> {
  listed_for(school).filter(each => each.topic is none).map(each => each.case)
}
