import ./fods { Sheet }
import ./samples { sheet }

const blank = """
  Item  | Unit | On hand | Notes
  Pens  | box
  Glue  | each
  Paper | ream
  Total |      | 0 =SUM([.C2:.C4])
  """

fn questions_about(sheets: [Sheet]) -> Questions {
  form = Form.of([sheet("Count", blank)])
  samples.questions_for(form, Return.of(form, "oak.fods", sheets))
}

fn outline(questions: Questions) -> List<Text> {
  questions.asked.map(question => "{question.topic.name}: {question.case}")
}

fn asked(picture: Str) -> List<Text> { outline(questions_about([sheet("Count", picture)])) }

test "a rearranged copy with its own subtotal raises no question" {
  questions = questions_about([
    sheet(
      "Mine",
      """
        ITEM     | On hand
        Classroom
        Paper    | 0
        glue     | 2
        Subtotal | 2
        Pen      | 7
        Total    | 9 =[.B5]+[.B6]
        """,
    ),
  ])
  expect questions.letter("Oak") == """
    Questions for Oak

    There are none. Thank you!

    We took these for your own totals, titles or notes, and didn't count them:
       - "Classroom" (A2)
       - "Subtotal" (A5)

    """
}

test "blanks, additions and uncertain matches are each one question" {
  questions = questions_about([
    sheet(
      "Count",
      """
        Item       | On hand | Room | Notes
        Pens       |         | 12
        Clay       | 40
        Glue stick | 2
        Paper      |
        """,
    ),
  ])
  expect questions.letter("Oak") == """
    Questions for Oak

    1. {Topic.doubtful.question}
       - your "Glue stick" (A4) and our "Glue"

    2. {Topic.blank.question}
       - Pens, On hand (B2)
       - Paper, On hand (B5)

    3. {Topic.addition.question}
       - "Clay" (A3): 40 in B3
       - "Room" (C1): 12 in C2

    """
}

test "two equally plausible columns produce a question" {
  expect asked(
    "Item | On hand (fall) | On hand (spring)\nPens | 1 | 2\nGlue | 4 | 5\nPaper | 7 | 8"
  ) == [`tied: "On hand": "On hand (fall)" (B1) or "On hand (spring)" (C1)`]
}

test "a column that's all blank is one case" { expect asked(blank) == [`blank: all of "On hand"`] }

test "odd cells are quoted back to the school" {
  expect asked("""
    Item  | Unit | On hand
    Pens  | each | lots
    Glue  | each | #REF!
    Paper | ream | 4 =SUM([.C2:.C3])
          |      | 6
    """)
    == [
      `changed: Pens, Unit: "each" (B2), where we had "box"`,
      "addition: no label: 6 in C5",
      `unclear: Pens, On hand: "lots" (C2)`,
      "formula: Glue, On hand (C3)",
      "mixed: Paper, On hand (C4)",
    ]
}

test "a row that adds up its neighbors without saying so is asked about" {
  expect asked("Item | On hand\nPens | 1\nGlue | 4\nMisc | 5\nPaper | 7")
    == [`sum: "Misc" (A4): 5 in B4`]
}

test "what wasn't found, or wasn't read, is asked about" {
  extra = sheet("Extra", "We also have | 3 easels")
  expect outline(questions_about([extra]))
    == [`unread_sheet: "Extra"`, `missing: everything on our sheet "Count"`]
  expect outline(questions_about([sheet("Mine", "Item | On hand\nPens | 1\nGlue"), extra]))
    == [`unread_sheet: "Extra"`, `missing: "Paper"`, "blank: Glue, On hand (B3 on Mine)"]
}
