// The questions for one school. There's one for each topic, with its cases listed below it.
import printf

pub table Topic | question: Str {
  unreadable    | "We couldn't open your file. Could you save it as flat OpenDocument (.fods) and send it again?"
  unread_sheet  | "We couldn't line up these sheets with ours. Is there anything on them that we should count?"
  tied          | "We couldn't tell which row or column to use for these. Which one, if any, is right?"
  doubtful      | "We matched these labels to ours, but aren't sure. Do they mean the same thing?"
  missing       | "We couldn't find these. Where are they, or what should they be?"
  blank         | "These were left blank. What should they be? If there are none, please say 0."
  unclear       | "We weren't sure how to count these. What exactly should they be?"
  mixed         | "These seem to cover more than one answer. What is each by itself?"
  formula       | "These come from formulas that fail, or that rely on blanks or on other cells. What should they be?"
  changed       | "These differ from what we sent. Do the counts beside them still go by ours?"
  sum           | "These equal the sum of their neighbors, so we left them out. Are they subtotals?"
  addition      | "These aren't on our sheet, so we left them out. Are they new, or part of something that we listed?"
}

pub data Question { topic: Topic, case: Text }

pub data Questions {
  asked: Set<Question> = Set(),
  // What's listed at the letter's foot, and needs no answer: totals, titles, responses to prompts,
  // and whatever got a `no` or lost to a `yes`.
  passed_over: List<Text> = [],
}

pub fn Questions.about_unreadable(reason: Str) -> Questions {
  claim any question in result.asked { question.topic is :unreadable }

  Questions { asked: Set.of([Question { topic: :unreadable, case: reason }]) }
}

pub spec fn Questions.includes(self, earlier: Questions) -> Bool {
  every question in earlier.asked { @asked.has(question) }
}

pub fn Questions.ask(edit self, topic: Topic, take case: Text) {
  claim @asked.has(Question { topic, case: old case }) and @includes(old self)

  _ = @asked.add(Question { topic, case })
}

pub fn Questions.topics(self) -> List<Topic> {
  Topic.all.filter(topic => @asked.any(question => question.topic == topic))
}

pub fn Questions.letter(self, school: Str) -> Text {
  @lines(school).map(line => "{printf.replace_control_chars(line)}\n").join("")
}

fn Questions.lines(self, school: Str) -> List<Text> {
  claim every question in @asked { result.has("   - {question.case}") }

  var lines: List<Text> = ["Questions for {school}"]
  if @asked.is_empty() { lines.extend(["", "There are none. Thank you!"]) }
  topics = @topics()
  prove every question in @asked { topics.has(question.topic) }
  for index, topic in topics {
    invariant every question in @asked {
      not topics[..index].has(question.topic) or lines.has("   - {question.case}")
    }

    lines.extend(["", "{index + 1}. {topic.question}"])
    for question in @asked {
      invariant every each in @asked {
        is_done = topics[..index].has(each.topic) or (each.topic == topic and not _rest.has(each))
        not is_done or lines.has("   - {each.case}")
      }

      if question.topic == topic { lines.push("   - {question.case}") }
    }
  }

  if not @passed_over.is_empty() {
    lines.extend(["", "We took these for your own totals, titles or notes, and didn't count them:"])
    for line in Set.of(@passed_over) { lines.push("   - {line}") }
  }

  lines
}
