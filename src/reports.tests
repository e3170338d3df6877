// Lets a test see what's found in one school's sheets, and what it's asked, without any files.
import ./counts { Counts }
import ./fods { Sheet }
import ./form { Form }
import ./questions { Questions, Topic }
import ./returns { Return }
import ./review { Report, Review }
import ./samples { one_sheet }

// The school is run alone, and its file is oak.fods.
pub fn report_on(blank: [Sheet], returned: [Sheet]) -> Report {
  form = Form.of(blank)
  report_from(form, Return.of(form, "oak.fods", returned))
}

// The same for a test that also looks into the Form or the Return.
pub fn report_from(form: Form, returned: Return) -> Report {
  review = Review.of(form, returned)
  review.finish(form, Counts.of(form, [review]))
}

// For files of one sheet, "Count", that are written as `samples.sheet` takes them.
pub fn questions_about(blank: Str, returned: Str) -> Questions {
  report_on(one_sheet("Count", blank), one_sheet("Count", returned)).questions
}

pub fn cases_about(report: Report, topic: Topic) -> List<Text> {
  report.questions.asked.filter(question => question.topic == topic).map(question => question.case)
}

// Each answer's value, confirmed or not, or else "nothing".
pub fn values_of(report: Report) -> List<Text> {
  report.entries.map(entry => entry.answer.value else "nothing")
}

// Each value in the first field, or else its status.
pub fn first_field_of(report: Report) -> Text {
  report.entries
    .filter(entry => entry.field == 0)
    .map(entry => entry.answer.value else entry.answer.status.name)
    .join(" ")
}
