// collect BLANK RETURNED... --out FOLDER [--replies FILE] [--totals]
import cli
import file_trees
import io
import printf
import system
import ./combined { Combined }
import ./counts { Counts }
import ./district_totals { Total }
import ./fods { Fods }
import ./form { Form, Table }
import ./questions { Questions }
import ./replies { Reply, Row }
import ./returns { Entry, Return }
import ./review { Report, Review }
import ./schools

// Gathers schools' copies of one spreadsheet into a table, with questions for each school.
data Options {
  blank: cli.File,     // the spreadsheet that was sent out, as a .fods file
  returned: Files,     // the copies that came back, each named after its school
  out: cli.File,       // a new folder for the results
  replies: cli.File?,  // an earlier run's replies.csv, with the schools' replies typed in
  totals: Bool,        // print the district's totals too
}

type Files = List<cli.File> where it.size > 0

Options is cli.Cli {
  blank as "BLANK", returned as "RETURNED", out as "-o --out FOLDER", replies as "--replies FILE"
}

// Nothing was written.
type Failure { message: Text }

data Output { name: Text, text: Text }

// A file that the disk won't give us is no fault of the school's, so that stops the whole run.
fn read_document(file: cli.File) -> List<u8> {
  io.read(file.path()) catch e { fail Failure { message: e.unquoted() } }
}

fn read_form(blank: cli.File) -> Form {
  document = read_document(blank)
  sheets = Fods.parse(document) catch e { fail Failure { message: "{blank.text()}: {e.reason}" } }
  Form.of(sheets) catch flaw { fail Failure { message: "{blank.text()}: {flaw.message()}" } }
}

fn read_replies(form: Form, names: [Text], given: cli.File?) -> List<Reply> {
  file = given else return []
  document = read_document(file)
  replies.parse(form, names, file.text(), document) catch e { fail refused(file, e) }
}

fn refused(file: cli.File, refusal: replies.Refusal) -> Failure {
  Failure { message: "{file.text()}: {refusal.message}" }
}

fn replies_of(school: Str, all: [Reply]) -> List<Reply> {
  all.filter(reply => reply.school == school)
}

// Some replies can only be judged once the schools' files have been read.
fn check_replies(form: Form, names: [Text], reviews: [Review], replied: [Reply]) {
  counts = Counts.of(form, reviews)
  for index, review in reviews {
    if review.refusal is some(refusal) { fail refusal }
    counts.check(review, replies_of(names[index], replied))
  }
}

fn name_schools(files: [cli.File]) -> List<Text> {
  paths = files.map(file => "{file.text()}")
  names = schools.names(paths)
  if schools.clash(names) is some((a, b)) {
    fail Failure { message: "{paths[a]} and {paths[b]} would both be the school {names[a]}" }
  }

  for later, file in files {
    if files[..later].first_where(earlier => is_same_file(earlier, file)) is some(earlier) {
      fail Failure { message: "{earlier.text()} and {file.text()} are the same file" }
    }
  }

  names
}

fn is_same_file(a: cli.File, b: cli.File) -> Bool {
  io.is_same_file(a.path(), b.path()) catch e { fail Failure { message: e.unquoted() } }
}

// The folder appears whole or not at all, and never in place of one that has anything in it.
fn save(folder: cli.File, outputs: [Output]) {
  options = system.TreeOptions {
    max_total_bytes: Size.largest(),
    mode: 0o666,
    allow_empty_target: true,
  }

  file_trees.save_tree_with(folder.path(), options, (edit tree) => {
    for output in outputs { tree.add_file(output.name, fill: add => add(output.text)) }
  }) catch e {
    fail Failure { message: "can't make the new folder {folder.text()}: {e}" }
  }
}

fn warn(message: Str) { Log.line("collect: {system.unquoted_line(message)}") }

fn describe(table: Table) -> Text {
  fields = table.asked_fields().map(field => field.text).join(", ")
  "The blank's sheet \"{table.sheet}\" asks about {table.items.size.with_noun("item", "items")}: {fields}"
}

fn tally(form: Form, school: Str, entries: [Entry], questions: Questions) -> Text {
  required = entries.filter(entry => entry.is_required(form))
  collected = required.count(entry => entry.is_collected())
  asked = questions.topics().size.with_noun("question", "questions")
  "{school}: {collected} of {required.size} collected, {asked}"
}

fn tally_replies(replied: [Reply], used: [Reply]) -> List<Text> {
  used_rows = Set.of(used.map(reply => reply.typed.row_number))
  stale = replied.map(reply => reply.typed.row_number).filter(row => not used_rows.has(row))
  ["Replies: {used.size} used, {stale.size} out of date"]
    + stale.map(row => "Row {row} is out of date")
}

fn review_file(form: Form, file: cli.File, replied: [Reply]) -> Review {
  claim before Fods.parse(document) {
    last read_document(file) returned bytes and bytes == document
  }

  claim if succeeds and result.is_readable {
    last Fods.parse returned sheets
      and identical(result, Review.of(form, Return.of(form, file.text(), sheets, replied)))
  }

  claim if succeeds and not result.is_readable {
    last Review.of_unreadable(form, _, replied) returned unread and identical(result, unread)
  }

  document = read_document(file)
  Review.of(form, Return.of(form, file.text(), Fods.parse(document), replied)) catch e {
    warn("{file.text()}: {e.reason}")
    Review.of_unreadable(form, e.reason, replied)
  }
}

data Results { outputs: List<Output>, summary: List<Text>, used: List<Reply>, totals: List<Total> }

// Each school's rows and letter are those of its own review, judged by the counts of them all.
fn gather(form: Form, names: [Text], take reviews: List<Review>) -> Results {
  claim Combined.add.calls.size == (old reviews).size
  claim before Combined.add(_, _, school, entries) {
    index = Combined.add.calls.size
    names.get(index) == school
      and (old reviews).get(index) is some(reviewed)
      and entries == reviewed.finish(form, Counts.of(form, old reviews)).entries
  }

  claim result.outputs.size == (old reviews).size + 3
  claim every index, reviewed in old reviews {
    names.get(index) is some(school)
      and result.outputs[index].name == "questions/{school}.txt"
      and result.outputs[index].text
        == reviewed.finish(form, Counts.of(form, old reviews)).questions.letter(school)
  }

  claim last Combined.into_text returned text
    and result.outputs.last() == Output { name: "combined.csv", text }

  // The totals are of the very entries that are in the combined table.
  claim before district_totals.collect(blank, counts, by_school) {
    identical(blank, form)
      and counts == Counts.of(form, old reviews)
      and by_school.size == (old reviews).size
      and every index, reviewed in old reviews {
        by_school[index] == reviewed.finish(form, Counts.of(form, old reviews)).entries
      }
  }

  claim last district_totals.collect returned totals
    and result.totals == totals
    and result.outputs[(old reviews).size]
      == Output { name: "totals.csv", text: district_totals.write(form, totals) }

  counts = Counts.of(form, reviews)
  used = reviews.flat_map(each => each.used).sorted_by(reply => reply.typed.row_number)
  var table = Combined.new(), outputs = List<Output>(), open_rows = List<List<Row>>()
  var summary = form.tables.map(each => describe(each)), by_school = List<List<Entry>>()
  for index, reviewed in take reviews {
    school = names[index]
    Report { entries, questions, open } = reviewed.finish(form, counts)
    table.add(form, school, entries)
    outputs.push(Output { name: "questions/{school}.txt", text: questions.letter(school) })
    summary.push(tally(form, school, entries, questions))
    open_rows.push(open)
    by_school.push(entries)
  }

  totals = district_totals.collect(form, counts, by_school)
  outputs.push(Output { name: "totals.csv", text: district_totals.write(form, totals) })
  outputs.push(Output { name: "replies.csv", text: replies.write(used, names, open_rows) })
  outputs.push(Output { name: "combined.csv", text: table.into_text() })
  Results { outputs, summary, used, totals }
}

// Returns whether every returned file could be read.
fn run(options: Options) -> Bool {
  // What's saved is gathered from one review of each file, in the order of the schools' names,
  // and each review is given only its own school's replies.
  claim before save(_, outputs) { last gather returned results and results.outputs == outputs }
  claim before gather(form, names, reviews) {
    (last name_schools(options.returned) returned named and named == names)
      and (last read_form(options.blank) returned blank and identical(blank, form))
      and reviews.size == options.returned.size
      and every index, file in options.returned {
        any review_file(used, given, own) returned reviewed {
          identical(used, form)
            and identical(given, file)
            and identical(reviewed, reviews[index])
            and every reply in own { names.get(index) == reply.school }
        }
      }
  }

  names = name_schools(options.returned)
  form = read_form(options.blank)
  replied = read_replies(form, names, options.replies)
  var reviews = List<Review>()
  for index, file in options.returned {
    reviews.push(review_file(form, file, replies_of(names[index], replied)))
  }

  if options.replies is some(file) {
    check_replies(form, names, reviews, replied) catch e { fail refused(file, e) }
  }

  is_complete = reviews.all(each => each.is_readable)
  results = gather(form, names, reviews)
  save(options.out, results.outputs)
  for line in results.summary { Console.print(printf.replace_control_chars(line)) }
  if options.replies is not none {
    for line in tally_replies(replied, results.used) { Console.print(line) }
  }

  if options.totals {
    for total in results.totals {
      Console.print(printf.replace_control_chars(total.line(form)))
    }
  }

  is_complete
}

fn main() -> u8 {
  options = cli.read<Options>("collect") catch e { return cli.report(e) }
  is_complete = run(options) catch failure {
    warn(failure.message)
    return 2
  }

  if is_complete { 0 } else { 1 }
}
