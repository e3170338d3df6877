// Recognizes a homemade subtotal by its label, by its formula or by its arithmetic.
import ./formulas
import ./grid { Spot }
import ./labels { Label }
import ./lines { Line }

const total_words: List<Text> = ["total", "subtotal", "sum"]

pub fn mentions_total(label: Label) -> Bool { total_words.any(word => label.has_word(word)) }

// "Grand total" and "Paper subtotal" can only be totals, but "Total students" could be an item.
pub fn is_only_total(label: Label) -> Bool {
  label.has_word("subtotal") or label.has_only_words(total_words + ["sub", "grand"])
}

// Whether the line says that it's a total, in words or in a formula.
pub fn is_declared(line: Line) -> Bool {
  mentions_total(line.words()) or line.spots.any(spot => is_sum_in(line, spot))
}

// Whether one of a line's cells adds up a column of its table.
pub fn is_sum_in(line: Line, spot: Spot) -> Bool {
  line.table_area.has_column(spot.column()) and sums_its_column(spot)
}

pub fn sums_its_column(spot: Spot) -> Bool {
  in_column = spot.inputs.areas.filter(area => area.has_column(spot.column()))
  in_column.sum(area => area.bottom - area.top + 1) >= 2
    and not formulas.is_numbering(spot.cell.formula)
}

// A line is a sum if each of its numbers adds up those in two or more lines just above it, or just
// below it. That can be chance, so the three questions below differ in what they take for a term.
// The more it would cost to miss a sum, the more they take.
table Terms      | has_text: Bool | has_zeros: Bool {
  stored_numbers | false          | false
  any_digits     | true           | false  // Those that are stored as text too.
  even_zeros     | true           | true   // A line of zeros is then one of the two.
}

// For any line: the indexes of those that it's the sum of. This is only a reason to ask.
pub fn addends(lines: [Line], index: Size) -> List<Size>? {
  require index < lines.size

  first_run(lines, index, :stored_numbers)
}

// For a nameless row, which would otherwise put the item above it in a tie. It's tried both ways,
// since digits stored as text may be terms, or may be a room's number that spoils a real sum.
pub fn is_sum_however_stored(lines: [Line], index: Size) -> Bool {
  [Terms.stored_numbers, :any_digits].any(terms => first_run(lines, index, terms) is not none)
}

// For a row with an item's name, which would otherwise be collected: every run of lines that it's
// the sum of in these columns. One that adds up by chance mustn't hide the real one, and nor must a
// 0 for something else in its midst.
pub fn all_possible_addends(lines: [Line], index: Size, columns: [Int]) -> List<List<Size>> {
  var runs = List<List<Size>>()
  for terms in [Terms.even_zeros, :any_digits] {
    targets = numbers(lines[index], terms).filter(((column, _)) => columns.has(column))
    for step in [-1, 1] {
      if run_toward(lines, index, targets, step, terms) is some(run) { runs.push(run) }
    }
  }

  runs
}

fn first_run(lines: [Line], index: Size, terms: Terms) -> List<Size>? {
  targets = numbers(lines[index], terms)
  run_toward(lines, index, targets, -1, terms) else run_toward(lines, index, targets, 1, terms)
}

fn run_toward(
  lines: [Line],
  index: Size,
  targets: [(Int, F64)],
  step: Int,
  terms: Terms,
) -> List<Size>? {
  // These are never a sum, and a whole sheet of them would each be compared with all the rest.
  if targets.all(((_, target)) => target == 0.0) { return none }

  var sums = List.filled(targets.size, 0.0), found = List<Size>(), next = index + step
  while lines.get(next) is some(line) {
    values = targets.map(((column, _)) => number_in(line, column, terms))
    has_term = values.any(value => value is some(number) and (terms.has_zeros or number != 0.0))
    if has_term and not is_declared(line) {
      found.push(next)
      var is_reached = true, is_passed = false
      for at, (_, target) in targets {
        if values[at] is some(number) { sums[at] += number }
        if (sums[at] - target).abs() > target.abs() * 1e-9 {
          is_reached = false
          if sums[at].abs() > target.abs() { is_passed = true }
        }
      }

      if is_reached and found.size >= 2 { return found }
      if is_passed { return none }
    }

    next += step
  }

  none
}

fn numbers(line: Line, terms: Terms) -> List<(Int, F64)> {
  line.spots.filter_map(spot => number_of(spot, terms).map(number => (spot.column(), number)))
}

fn number_in(line: Line, column: Int, terms: Terms) -> F64? {
  spot = try line.spots.get(line.spots.partition_point(each => each.column() < column))
  if spot.column() == column { number_of(spot, terms) } else { none }
}

fn number_of(spot: Spot, terms: Terms) -> F64? {
  is_number = if terms.has_text { spot.cell.is_number() } else { spot.cell.kind is :number }
  if is_number { spot.cell.text.to_float() } else { none }
}
