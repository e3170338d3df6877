// Lines up the blank's items with a school's rows, or its fields with their columns.
import ./labels { Label }
import ./lines { Line }
import ./matching { Scores }
import ./printing { Printed }
import ./subtotals

pub type Match = sure(Size) | doubtful(Size) | tied(List<Size>) | missing

pub fn Match.line(self) -> Size? {
  if self is :sure(line) | :doubtful(line) { line } else { none }
}

pub fn Match.lines(self) -> List<Size> {
  match self {
    :sure(line) | :doubtful(line) => [line]
    :tied(lines) => lines
    :missing => []
  }
}

pub spec fn Match.names(self, line: Int) -> Bool {
  match self {
    :sure(only) | :doubtful(only) => only == line
    :tied(rivals) => any rival in rivals { rival == line }
    :missing => false
  }
}

// What a line is, if its label isn't surely one of the blank's.
pub type Role =
  | total
  | possible_total  // It adds up its neighbors, but doesn't say so.
  | printed         // One of the blank's own titles or notes.
  | other

pub data Alignment {
  matches: List<Match>,           // One for each label.
  leftovers: List<(Size, Role)>,  // The lines that no label has a use for.
}

// Rule 5: no line is used for two labels.
spec fn is_one_to_one(matches: [Match]) -> Bool {
  every a in 0..matches.size {
    every b in 0..a {
      matches[a].line() is none or matches[a].line() != matches[b].line()
    }
  }
}

// It says that it's a total, in words or in a formula, or else it adds up its neighbors.
pub spec fn looks_like_total(lines: [Line], line: Int) -> Bool {
  0 <= line < lines.size
    and (subtotals.is_declared(lines[line]) or subtotals.addends(lines, line) is not none)
}

// The line could be the label's, no line is more like the label, and no label is more like the
// line.
pub spec fn is_contender(
  wanted: [Label],
  lines: [Line],
  printed: Printed,
  label: Int,
  line: Int,
) -> Bool {
  if not (0 <= label < wanted.size and 0 <= line < lines.size) { return false }
  likeness = lines[line].likeness_to(wanted[label])
  is_ordinary = not looks_like_total(lines, line) and not printed.has_text(lines[line].label.text)
  (likeness.is_sure or (likeness is not :unlike and is_ordinary))
    and (every other in lines { Int(other.likeness_to(wanted[label])) <= Int(likeness) })
    and (every other in wanted { Int(lines[line].likeness_to(other)) <= Int(likeness) })
}

// They're surely alike, and more alike than either is to anything else.
pub spec fn is_clear_winner(wanted: [Label], lines: [Line], label: Int, line: Int) -> Bool {
  if not (0 <= label < wanted.size and 0 <= line < lines.size) { return false }
  likeness = lines[line].likeness_to(wanted[label])
  likeness.is_sure
    and (every other in 0..lines.size {
      other == line or Int(lines[other].likeness_to(wanted[label])) < Int(likeness)
    })
    and (every other in 0..wanted.size {
      other == label or Int(lines[line].likeness_to(wanted[other])) < Int(likeness)
    })
}

pub spec fn Alignment.is_fair(self, wanted: [Label], lines: [Line], printed: Printed) -> Bool {
  @matches.size == wanted.size and is_one_to_one(@matches) and every label, each in @matches {
    is_earned(each, wanted[label], lines) and every line in 0..lines.size {
      // No contender is passed over, so two of them are a tie. A clear winner is always taken.
      (if is_contender(wanted, lines, printed, label, line) { each.names(line) })
        and if is_clear_winner(wanted, lines, label, line) { each == :sure(line) }
    }
  }
}

// A match is sure just when the labels are surely alike, and a total is never taken as a guess.
// Nor is a line ever matched, or a rival, once the school has said that it isn't the label's.
spec fn is_earned(found: Match, label: Label, lines: [Line]) -> Bool {
  match found {
    :sure(line) => line < lines.size and lines[line].likeness_to(label).is_sure
    :doubtful(line) => line < lines.size
      and not lines[line].likeness_to(label).is_sure
      and not looks_like_total(lines, line)
      and not lines[line].denies(label)
    :tied(rivals) => not rivals.is_empty()
      and every line in rivals { line < lines.size and not lines[line].denies(label) }
    :missing => true
  }
}

// Standing in the right place counts for less than any likeness.
const position_score: u8 = 1

// Each of the `hints` is a label, and a line that suits it by what's in it.
pub fn align(wanted: [Label], lines: [Line], printed: Printed, hints: [(Size, Size)]) -> Alignment {
  claim result.is_fair(wanted, lines, printed)

  roles = List.filled_by(lines.size, index => role(lines, index, printed))
  by_likeness = score_all(wanted, lines, roles)
  guesses = all_guesses(decide(wanted, lines, by_likeness), lines, roles, hints)
    .filter(((label, line)) => not lines[line].denies(wanted[label]))
  spec first = by_likeness
  prove every label in 0..wanted.size {
    every line in 0..lines.size {
      if is_contender(wanted, lines, printed, label, line) {
        matching.plausible(first, label, line)
      }
    }
  }

  prove every label in 0..wanted.size {
    every line in 0..lines.size {
      if is_clear_winner(wanted, lines, label, line) { is_far_ahead(first, label, line) }
    }
  }

  // A guess is only made for a label and a line that have no plausible match, so it upsets none.
  scores = with_guesses(by_likeness, guesses)
  prove every label in 0..wanted.size {
    every line in 0..lines.size {
      if matching.plausible(first, label, line) { matching.plausible(scores, label, line) }
    }
  }

  prove every label in 0..wanted.size {
    every line in 0..lines.size {
      if is_far_ahead(first, label, line) { matching.belong_together(scores, label, line) }
    }
  }

  matches = decide(wanted, lines, scores)
  used = Set.of(matches.flat_map(each => each.lines()))
  leftovers = List
    .filled_by(lines.size, index => (Size(index), roles[index]))
    .filter(((index, _)) => not used.has(index))

  Alignment { matches, leftovers }
}

// The lines that were in the running for a label that has been confirmed. One `yes` can raise the
// question that the next one answers, so this takes them a round at a time, as the office did.
pub fn beaten(
  wanted: [Label],
  lines: [Line],
  printed: Printed,
  hints: fn([Line]) -> List<(Size, Size)>,
) -> Set<Size> {
  var found = Set<Size>(), pending = List<(Size, Size)>()
  for index, line in lines {
    if line.confirmed is not none
        and wanted.find_where(ours => line.is_confirmed_as(ours)) is some(label) {
      pending.push((label, index))
    }
  }

  if pending.is_empty() { return found }
  var earlier = lines.map(line => Line { ..line, confirmed: none })
  loop {
    matches = align(wanted, earlier, printed, hints(earlier)).matches
    for (label, _) in pending { found.extend(matches[label].lines()) }
    offered = pending.filter(((label, line)) => matches[label].lines().has(line))
    if offered.is_empty() or offered.size == pending.size { return found }
    for (_, line) in offered { earlier[line] = lines[line] }
    pending.retain(each => not offered.has(each))
  }
}

// No other score in its row or its column comes up to it, and nor could a guess.
spec fn is_far_ahead(scores: Scores, label: Int, line: Int) -> Bool {
  matching.plausible(scores, label, line)
    and scores.rows[label][line] > position_score
    and (every other in 0..scores.line_count {
      other == line or scores.rows[label][other] < scores.rows[label][line]
    })
    and (every other in 0..scores.rows.size {
      other == label or scores.rows[other][line] < scores.rows[label][line]
    })
}

pub fn role(lines: [Line], index: Size, printed: Printed) -> Role {
  claim (result is :total | :possible_total) == looks_like_total(lines, index)
  claim (result is :other)
    == (not looks_like_total(lines, index) and not printed.has_text(lines[index].label.text))

  if subtotals.is_declared(lines[index]) { return :total }
  if subtotals.addends(lines, index) is not none { return :possible_total }
  if printed.has_text(lines[index].label.text) { :printed } else { :other }
}

fn score(label: Label, line: Line, line_role: Role) -> u8 {
  likeness = line.likeness_to(label)

  // "Paper subtotal" is much like "Paper", and mustn't stand in for it.
  is_allowed = likeness.is_sure or (likeness is not :unlike and line_role is :other)
  if is_allowed { position_score + u8(Int(likeness)) } else { 0 }
}

fn score_all(wanted: [Label], lines: [Line], roles: [Role]) -> Scores {
  require roles.size == lines.size
  claim result.rows.size == wanted.size and result.line_count == lines.size
  claim every label in 0..wanted.size {
    every line in 0..lines.size {
      result.rows[label][line] == score(wanted[label], lines[line], roles[line])
    }
  }

  rows = wanted.map(label => {
    List.filled_by(lines.size, index => score(label, lines[index], roles[index]))
  })

  Scores { rows, line_count: lines.size }
}

fn with_guesses(take scores: Scores, guesses: [(Size, Size)]) -> Scores {
  claim result.rows.size == (old scores).rows.size and result.line_count == (old scores).line_count
  claim every label in 0..result.rows.size {
    every line in 0..result.line_count {
      result.rows[label][line] == (old scores).rows[label][line]
        or (result.rows[label][line] == position_score
          and any guess in guesses { guess.0 == label and guess.1 == line })
    }
  }

  Scores { rows: by_likeness, line_count } = take scores
  var rows = by_likeness
  for (label, line) in guesses { rows[label][line] = position_score }
  Scores { rows, line_count }
}

fn decide(wanted: [Label], lines: [Line], scores: Scores) -> List<Match> {
  require scores.rows.size == wanted.size, scores.line_count == lines.size
  claim result.size == wanted.size and is_one_to_one(result)
  claim every label, each in result {
    if each is :tied(rivals) {
      not rivals.is_empty() and every line in rivals { matching.plausible(scores, label, line) }
    }
  }

  claim every label, each in result {
    if each is :sure(line) | :doubtful(line) {
      matching.plausible(scores, label, line)
        and (each is :sure(_)) == lines[line].likeness_to(wanted[label]).is_sure
    }
  }

  claim every label, each in result {
    every line in 0..lines.size {
      if matching.plausible(scores, label, line) { each.names(line) }
    }
  }

  claim every label, each in result {
    every line in 0..lines.size {
      if matching.belong_together(scores, label, line) { each is :sure(_) | :doubtful(_) }
    }
  }

  List.filled_by(wanted.size, label => match matching.choose(scores, label) {
    :one(line) if lines[line].likeness_to(wanted[label]).is_sure => Match.sure(line)
    :one(line) => :doubtful(line)
    :tied(rivals) => :tied(rivals)
    :missing => :missing
  })
}

// The label is missing, and the line is an ordinary one that no label has a use for.
spec fn is_free(matches: [Match], roles: [Role], guess: (Size, Size)) -> Bool {
  guess.0 < matches.size
    and matches[guess.0] is :missing
    and guess.1 < roles.size
    and roles[guess.1] is :other
    and every each in matches { not each.names(guess.1) }
}

// What a line holds says more than where it stands.
fn all_guesses(
  matches: [Match],
  lines: [Line],
  roles: [Role],
  hints: [(Size, Size)],
) -> List<(Size, Size)> {
  require roles.size == lines.size
  claim every guess in result { is_free(matches, roles, guess) }

  hinted = hints.filter(((label, line)) => {
    matches[label] is :missing
      and roles[line] is :other
      and lines[line].heading is not none
      and not matches.any(each => each.lines().has(line))
  })

  hinted + guesses_by_position(matches, lines, roles)
    .filter(guess => hinted.all(hint => hint.0 != guess.0 and hint.1 != guess.1))
}

// Where some labels are missing, and just as many unknown lines stand between the same neighbors,
// they've probably been renamed.
fn guesses_by_position(matches: [Match], lines: [Line], roles: [Role]) -> List<(Size, Size)> {
  require roles.size == lines.size
  claim every guess in result { is_free(matches, roles, guess) }

  used = Set.of(matches.flat_map(each => each.lines()))
  var guesses = List<(Size, Size)>(), gap = List<Size>(), previous: Int? = -1
  prove every each in matches {
    every line in 0..lines.size {
      if each.names(line) { used.has(line) }
    }
  }

  for label in 0..=matches.size {
    invariant every each in gap { each < matches.size and matches[each] is :missing }
    invariant every guess in guesses { is_free(matches, roles, guess) }

    if matches.get(label) is some(:missing) {
      gap.push(label)
      continue
    }

    next: Int? = if matches.get(label) is some(found) { found.line() } else { lines.size }
    if not gap.is_empty() and previous is some(above) and next is some(below) and above < below {
      between = List.filled_by(below - above - 1, offset => Size(above + 1 + offset))
      unknown = between.filter(index => roles[index] is :other and could_be_renamed(lines[index]))
      if unknown.size == gap.size and not between.any(index => used.has(index)) {
        for at, missing in gap { guesses.push((missing, unknown[at])) }
      }
    }

    gap.clear()
    previous = next
  }

  guesses
}

fn could_be_renamed(line: Line) -> Bool { line.heading is not none and not line.spots.is_empty() }
