// Pairs the blank's labels with a school's rows or columns, given a score for every pair.

// `rows[label][line]` says how alike a label and a line are, and 0 is not at all.
pub data Scores { rows: List<List<u8>>, line_count: Size }
  where every row in rows { row.size == line_count }

pub type Choice =
  | one(Size)
  | tied(List<Size>)  // Several lines suit the label, or its line suits another label as well.
  | missing

// No line suits the label better, and no label suits the line better.
pub spec fn plausible(scores: Scores, label: Int, line: Int) -> Bool {
  0 <= label < scores.rows.size
    and 0 <= line < scores.line_count
    and scores.rows[label][line] > 0
    and (every other in 0..scores.line_count {
      scores.rows[label][other] <= scores.rows[label][line]
    })
    and (every other in 0..scores.rows.size {
      scores.rows[other][line] <= scores.rows[label][line]
    })
}

fn is_plausible(scores: Scores, label: Size, line: Size) -> Bool {
  require label < scores.rows.size, line < scores.line_count
  claim result == plausible(scores, label, line)

  score = scores.rows[label][line]
  score > 0
    and scores.rows[label].all(other => other <= score)
    and scores.rows.all(row => row[line] <= score)
}

fn plausible_lines(scores: Scores, label: Size) -> List<Size> {
  require label < scores.rows.size
  claim every line in result { plausible(scores, label, line) }
  claim every line in 0..scores.line_count {
    if plausible(scores, label, line) { result.has(line) }
  }

  claim every i in 1..result.size { result[i - 1] < result[i] }

  // Thousands of lines may be level, so the label's row is read only once.
  best = scores.rows[label].max() else return []
  if best == 0 { return [] }
  var lines = List<Size>()
  for line in 0..scores.line_count {
    if scores.rows[label][line] == best and scores.rows.all(row => row[line] <= best) {
      lines.push(line)
    }
  }

  lines
}

fn has_rival(scores: Scores, label: Size, line: Size) -> Bool {
  proved require plausible(scores, label, line)
  claim result
    == any other in 0..scores.rows.size { other != label and plausible(scores, other, line) }

  for other in 0..scores.rows.size {
    is_level = scores.rows[other][line] == scores.rows[label][line]
    if other != label and is_level and is_plausible(scores, other, line) { return true }
  }

  false
}

// The label and the line are plausible for each other, and for nothing else.
pub spec fn belong_together(scores: Scores, label: Int, line: Int) -> Bool {
  plausible(scores, label, line)
    and (every other in 0..scores.line_count {
      other == line or not plausible(scores, label, other)
    })
    and (every other in 0..scores.rows.size {
      other == label or not plausible(scores, other, line)
    })
}

pub fn choose(scores: Scores, label: Size) -> Choice {
  require label < scores.rows.size
  claim if result is :one(line) { belong_together(scores, label, line) }
  claim every line in 0..scores.line_count {
    if belong_together(scores, label, line) { result == :one(line) }
  }

  // A tie is never settled by picking one, or by dropping both.
  claim every line in 0..scores.line_count {
    if plausible(scores, label, line) and not belong_together(scores, label, line) {
      result is :tied(lines) and lines.has(line)
    }
  }

  claim if result is :tied(lines) {
    not lines.is_empty() and every line in lines { plausible(scores, label, line) }
  }

  lines = plausible_lines(scores, label)
  if lines.is_empty() { return :missing }
  if lines.size == 1 and not has_rival(scores, label, lines[0]) {
    :one(lines[0])
  } else {
    :tied(lines)
  }
}

// Two lines that no label can tell apart, such as two columns with the same heading.
pub proof fn neither_twin_is_chosen(scores: Scores, label: Size, a: Size, b: Size) {
  require label < scores.rows.size, a != b, a < scores.line_count, b < scores.line_count
  require every row in scores.rows { row[a] == row[b] }
  claim choose(scores, label) != :one(a)
}

fn choices(take rows: List<List<u8>>) -> List<Choice> {
  scores = Scores { line_count: rows[0].size, rows }
  List.filled_by(scores.rows.size, label => choose(scores, label))
}

expect choices([[0, 5], [5, 0]]) == [:one(1), :one(0)]
expect choices([[2, 5, 2]]) == [:one(1)]
expect choices([[2, 0, 2], [0, 0, 0]]) == [:tied([0, 2]), :missing]
expect choices([[2], [2]]) == [:tied([0]), :tied([0])]

// The first line is taken by a label that suits it better, so it's no rival for the second.
expect choices([[2, 2], [5, 0]]) == [:one(1), :one(0)]
