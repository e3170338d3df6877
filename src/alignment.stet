// Lines up the blank's items with a school's rows, or its fields with their columns.
import ./labels { Label }
import ./lines { Line }
import ./matching { Scores }
import ./totals

pub type Match = sure(Size) | doubtful(Size) | tied(List<Size>) | missing

pub fn Match.line(self) -> Size? {
  if self is :sure(line) | :doubtful(line) { line } else { none }
}

pub fn Match.lines(self) -> List<Size> {
  match self {
    :sure(line) | :doubtful(line) => [line]
    :tied(lines) => lines
    :missing => []
  }
}

// What a line is, if its label isn't surely one of the blank's.
pub type Role =
  | total
  | possible_total  // It adds up its neighbors, but doesn't say so.
  | printed         // One of the blank's own titles or notes.
  | other

pub data Alignment {
  matches: List<Match>,           // One for each label.
  leftovers: List<(Size, Role)>,  // The lines that no label has a use for.
}

// No line is used for two labels.
spec fn is_one_to_one(matches: [Match]) -> Bool {
  every a in 0..matches.size {
    every b in 0..a {
      matches[a].line() is none or matches[a].line() != matches[b].line()
    }
  }
}

// Standing in the right place counts for less than any likeness.
const position_score: u8 = 1

pub fn align(wanted: [Label], lines: [Line], printed: Set<Text>) -> Alignment {
  claim result.matches.size == wanted.size
  claim is_one_to_one(result.matches)

  // A line that says it's a total only stands for a label that it surely has.
  claim every each in result.matches {
    if each is :doubtful(line) { not totals.is_declared(lines[line]) }
  }

  roles = List.filled_by(lines.size, index => role(lines, index, printed))
  var rows = wanted.map(label => {
    List.filled_by(lines.size, index => score(label, lines[index], roles[index]))
  })

  by_label = decide(wanted, lines, Scores { rows, line_count: lines.size })
  for (label, line) in guesses_by_position(by_label, lines, roles) {
    invariant rows.size == wanted.size
    invariant every i in 0..rows.size {
      rows[i].size == lines.size and every j in 0..lines.size {
        rows[i][j] == 0 or roles[j] is :other or labels.likeness(wanted[i], lines[j].label).is_sure
      }
    }

    rows[label][line] = position_score
  }

  matches = decide(wanted, lines, Scores { rows, line_count: lines.size })
  used = Set.of(matches.flat_map(each => each.lines()))
  leftovers = List
    .filled_by(lines.size, index => (Size(index), roles[index]))
    .filter(((index, _)) => not used.has(index))

  Alignment { matches, leftovers }
}

fn role(lines: [Line], index: Size, printed: Set<Text>) -> Role {
  claim if result is :other { not totals.is_declared(lines[index]) }

  if totals.is_declared(lines[index]) { return :total }
  if totals.addends(lines, index) is not none { return :possible_total }
  if printed.has(lines[index].label.text) { :printed } else { :other }
}

fn score(label: Label, line: Line, line_role: Role) -> u8 {
  claim result == 0 or line_role is :other or labels.likeness(label, line.label).is_sure

  likeness = labels.likeness(label, line.label)

  // "Paper subtotal" is much like "Paper", and mustn't stand in for it.
  is_allowed = likeness.is_sure or (likeness is not :unlike and line_role is :other)
  if is_allowed { position_score + u8(Int(likeness)) } else { 0 }
}

fn decide(wanted: [Label], lines: [Line], scores: Scores) -> List<Match> {
  List.filled_by(wanted.size, label => match matching.choose(scores, label) {
    :one(line) if labels.likeness(wanted[label], lines[line].label).is_sure => Match.sure(line)
    :one(line) => :doubtful(line)
    :tied(rivals) => :tied(rivals)
    :missing => :missing
  })
}

// Where some labels are missing, and just as many unknown lines stand between the same neighbors,
// they've probably been renamed.
fn guesses_by_position(matches: [Match], lines: [Line], roles: [Role]) -> List<(Size, Size)> {
  claim every guess in result { guess.1 < roles.size and roles[guess.1] is :other }

  used = Set.of(matches.flat_map(each => each.lines()))
  var guesses = List<(Size, Size)>(), gap = List<Size>(), previous: Int? = -1
  for label in 0..=matches.size {
    if matches.get(label) is some(:missing) {
      gap.push(label)
      continue
    }

    next: Int? = if matches.get(label) is some(found) { found.line() } else { lines.size }
    if not gap.is_empty() and previous is some(above) and next is some(below) and above < below {
      between = List.filled_by(below - above - 1, offset => Size(above + 1 + offset))
      unknown = between.filter(index => roles[index] is :other and could_be_renamed(lines[index]))
      if unknown.size == gap.size and not between.any(index => used.has(index)) {
        for at, missing in gap { guesses.push((missing, unknown[at])) }
      }
    }

    gap.clear()
    previous = next
  }

  guesses
}

fn could_be_renamed(line: Line) -> Bool { line.heading is not none and not line.spots.is_empty() }
