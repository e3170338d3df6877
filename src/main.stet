// collect BLANK RETURNED... --out FOLDER
import cli
import file_trees
import io
import printf
import system
import ./combined { Combined }
import ./counts { Counts }
import ./fods { Fods }
import ./form { Form, Table }
import ./questions { Questions }
import ./returns { Entry, Return }
import ./review { Report, Review }
import ./schools

// Gathers schools' copies of one spreadsheet into a table, with questions for each school.
data Options {
  blank: cli.File,  // the spreadsheet that was sent out, as a .fods file
  returned: Files,  // the copies that came back, each named after its school
  out: cli.File,    // a new folder for the results
}

type Files = List<cli.File> where it.size > 0

Options is cli.Cli {
  blank as "BLANK", returned as "RETURNED", out as "-o --out FOLDER"
}

// Nothing was written.
type Failure { message: Text }

data Output { name: Text, text: Text }

// A file that the disk won't give us is no fault of the school's, so that stops the whole run.
fn read_document(file: cli.File) -> List<u8> {
  io.read(file.path()) catch e { fail Failure { message: e.unquoted() } }
}

fn read_form(blank: cli.File) -> Form {
  document = read_document(blank)
  sheets = Fods.parse(document) catch e { fail Failure { message: "{blank.text()}: {e.reason}" } }
  Form.of(sheets) catch flaw { fail Failure { message: "{blank.text()}: {flaw.message()}" } }
}

fn name_schools(files: [cli.File]) -> List<Text> {
  paths = files.map(file => "{file.text()}")
  names = schools.names(paths)
  if schools.clash(names) is some((a, b)) {
    fail Failure { message: "{paths[a]} and {paths[b]} would both be the school {names[a]}" }
  }

  names
}

// The folder appears whole or not at all, and never in place of one that has anything in it.
fn save(folder: cli.File, outputs: [Output]) {
  options = system.TreeOptions {
    max_total_bytes: Size.largest(),
    mode: 0o666,
    allow_empty_target: true,
  }

  file_trees.save_tree_with(folder.path(), options, (edit tree) => {
    for output in outputs { tree.add_file(output.name, fill: add => add(output.text)) }
  }) catch e {
    fail Failure { message: "can't make the new folder {folder.text()}: {e}" }
  }
}

fn warn(message: Str) { Log.line("collect: {system.unquoted_line(message)}") }

fn describe(table: Table) -> Text {
  fields = table.asked_fields().map(field => field.text).join(", ")
  "The blank's sheet \"{table.sheet}\" asks about {table.items.size.with_noun("item", "items")}: {fields}"
}

fn tally(form: Form, school: Str, entries: [Entry], questions: Questions) -> Text {
  required = entries.filter(entry => entry.is_required(form))
  collected = required.count(entry => entry.answer.status is :collected)
  asked = questions.topics().size.with_noun("question", "questions")
  "{school}: {collected} of {required.size} collected, {asked}"
}

// Returns whether every returned file could be read.
fn run(options: Options) -> Bool {
  names = name_schools(options.returned)
  form = read_form(options.blank)
  var reviews = List<Review>(), is_complete = true
  for file in options.returned {
    document = read_document(file)
    reviewed = Review.of(form, Return.of(form, file.text(), Fods.parse(document))) catch e {
      warn("{file.text()}: {e.reason}")
      is_complete = false
      Review.of_unreadable(form, e.reason)
    }

    reviews.push(reviewed)
  }

  counts = Counts.of(form, reviews)
  var table = Combined.new(), outputs = List<Output>()
  var summary = form.tables.map(each => describe(each))
  for index, reviewed in take reviews {
    school = names[index]
    Report { entries, questions } = reviewed.finish(form, counts)
    table.add(form, school, entries)
    outputs.push(Output { name: "questions/{school}.txt", text: questions.letter(school) })
    summary.push(tally(form, school, entries, questions))
  }

  outputs.push(Output { name: "combined.csv", text: table.into_text() })
  save(options.out, outputs)
  for line in summary { Console.print(printf.replace_control_chars(line)) }
  is_complete
}

fn main() -> u8 {
  options = cli.read<Options>("collect") catch e { return cli.report(e) }
  is_complete = run(options) catch failure {
    warn(failure.message)
    return 2
  }

  if is_complete { 0 } else { 1 }
}
