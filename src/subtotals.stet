// Recognizes a homemade subtotal by its label, by its formula or by its arithmetic.
import ./formulas
import ./grid { Spot }
import ./labels { Label }
import ./lines { Line }

const total_words: List<Text> = ["total", "subtotal", "sum"]

pub fn mentions_total(label: Label) -> Bool { total_words.any(word => label.has_word(word)) }

// "Grand total" and "Paper subtotal" can only be totals, but "Total students" could be an item.
pub fn is_only_total(label: Label) -> Bool {
  label.has_word("subtotal") or label.has_only_words(total_words + ["sub", "grand"])
}

// Whether the line says that it's a total, in words or in a formula.
pub fn is_declared(line: Line) -> Bool {
  mentions_total(line.words()) or line.spots.any(spot => is_sum_in(line, spot))
}

// Whether one of a line's cells adds up a column of its table.
pub fn is_sum_in(line: Line, spot: Spot) -> Bool {
  line.table.has_column(spot.column()) and sums_its_column(spot)
}

pub fn sums_its_column(spot: Spot) -> Bool {
  in_column = spot.inputs.areas.filter(area => area.has_column(spot.column()))
  in_column.sum(area => area.bottom - area.top + 1) >= 2
    and not formulas.is_numbering(spot.cell.formula)
}

// If each number in a line is the sum of those in the two or more lines just above it, or just
// below it, returns those lines' indexes. That can be chance, so it's only a reason to ask.
pub fn addends(lines: [Line], index: Size, has_text: Bool = false) -> List<Size>? {
  require index < lines.size

  rule = Rule { has_text, has_zeros: false }
  targets = numbers(lines[index], rule)
  addends_toward(lines, index, targets, -1, rule)
    else addends_toward(lines, index, targets, 1, rule)
}

// Every run of lines that a row with an item's name could be the sum of, in these columns. One that
// adds up by chance mustn't hide the real one, and nor must a 0 for something else in its midst.
pub fn runs_of_addends(lines: [Line], index: Size, columns: [Int]) -> List<List<Size>> {
  var runs = List<List<Size>>()
  for has_zeros in [true, false] {
    rule = Rule { has_text: true, has_zeros }
    targets = numbers(lines[index], rule).filter(((column, _)) => columns.has(column))
    for step in [-1, 1] {
      if addends_toward(lines, index, targets, step, rule) is some(run) { runs.push(run) }
    }
  }

  runs
}

// Whether digits that are stored as text can be addends, and whether a line of zeros can.
data Rule { has_text: Bool, has_zeros: Bool }

fn addends_toward(
  lines: [Line],
  index: Size,
  targets: [(Int, F64)],
  step: Int,
  rule: Rule,
) -> List<Size>? {
  // These are never a sum, and a whole sheet of them would each be compared with all the rest.
  if targets.all(((_, target)) => target == 0.0) { return none }

  var sums = List.filled(targets.size, 0.0), found = List<Size>(), next = index + step
  while lines.get(next) is some(line) {
    terms = targets.map(((column, _)) => number_in(line, column, rule))
    has_term = terms.any(term => term is some(number) and (rule.has_zeros or number != 0.0))
    if has_term and not is_declared(line) {
      found.push(next)
      var is_reached = true, is_passed = false
      for at, (_, target) in targets {
        if terms[at] is some(number) { sums[at] += number }
        if (sums[at] - target).abs() > target.abs() * 1e-9 {
          is_reached = false
          if sums[at].abs() > target.abs() { is_passed = true }
        }
      }

      if is_reached and found.size >= 2 { return found }
      if is_passed { return none }
    }

    next += step
  }

  none
}

fn numbers(line: Line, rule: Rule) -> List<(Int, F64)> {
  line.spots.filter_map(spot => number_of(spot, rule).map(number => (spot.column(), number)))
}

fn number_in(line: Line, column: Int, rule: Rule) -> F64? {
  spot = try line.spots.get(line.spots.partition_point(each => each.column() < column))
  if spot.column() == column { number_of(spot, rule) } else { none }
}

fn number_of(spot: Spot, rule: Rule) -> F64? {
  is_number = if rule.has_text { spot.cell.is_number() } else { spot.cell.kind is :number }
  if is_number { spot.cell.text.to_float() } else { none }
}
