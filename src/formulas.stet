// Finds which cells a formula draws on. Nothing is recalculated: the file holds each result.
import ./areas { Area }
import ./fods { Cell, Place }

pub data Inputs {
  areas: List<Area> = [],  // On the formula's own sheet.
  // It also uses another sheet, a whole column, or cells that it doesn't cite.
  has_others: Bool = false,
}

pub fn Inputs.transposed(self) -> Inputs {
  Inputs { areas: @areas.map(area => area.transposed()), has_others: @has_others }
}

// OpenDocument puts each reference in brackets, as in "of:=SUM([.B2:.B5])+[$Art.B9]".
pub fn inputs(formula: Str, sheet: Str) -> Inputs {
  var found = Inputs {}, rest = formula.cut('=').1 else formula
  while rest.find('[') is some(start) {
    if mentions_name(rest[..start]) { found.has_others = true }
    (reference, after) = rest[start + 1..].cut(']')
    match parse_reference(reference, sheet) {
      some(area) => found.areas.push(area)
      none => found.has_others = true
    }

    rest = after else ""
  }

  is_indirect = ["INDIRECT(", "OFFSET("].any(call => formula.upper_ascii().contains(call))
  if mentions_name(rest) or is_indirect { found.has_others = true }
  found
}

// What someone put in a cell: its text, or else its formula. That's given without its references,
// which a spreadsheet program rewrites when their cells move or their sheet is renamed.
pub fn as_entered(cell: Cell) -> Text {
  if cell.formula.is_empty() { cell.text } else { "={outline(cell.formula)}" }
}

const adding: List<Text> = ["SUM", "SUBTOTAL(9", "SUBTOTAL(109", "]+["]
const placing: List<Text> = ["ROW(", "ROWS(", "COLUMN(", "COLUMNS("]
const counting: List<Text> = ["COUNT", "SUBTOTAL(2", "SUBTOTAL(3", "SUBTOTAL(102", "SUBTOTAL(103"]

// Whether it's a way to number rows, or columns: by their place, by a step from the last number, or
// by counting those so far.
pub fn is_numbering(formula: Str) -> Bool {
  calls = outline(formula).upper_ascii().replace(" ", "")
  if adding.any(call => calls.contains(call)) { return false }
  placing.any(call => calls.contains(call))
    or calls.split_in(ascii_set("();&")).any(term => is_step(term))
    or (counting.any(call => calls.contains(call)) and has_growing_range(formula))
}

// As in "[]+1", or the "+1" after a call.
fn is_step(term: Str) -> Bool {
  [a, b] = term.split('+').list() else return false
  a.to_int() is not none or b.to_int() is not none
}

// A range such as A$1:A4 is held at its start, so it grows as it's filled down.
fn has_growing_range(formula: Str) -> Bool {
  formula.split('[').any(part => {
    (from, some(to)) = part.cut(']').0.cut(':') else return false
    (from.cut_last('.').1 else "").count("$") > (to.cut_last('.').1 else "").count("$")
  })
}

// "of:=SUM([.B2:.B5])+1" is "SUM([])+1".
fn outline(formula: Str) -> Text {
  var found = "", rest = formula.cut('=').1 else formula
  while rest.find('[') is some(start) {
    found.add("{rest[..start]}[]")
    rest = rest[start..].cut(']').1 else ""
  }

  found + rest
}

// Whether there's a word, outside quotes, that isn't the name of a function.
fn mentions_name(part: Str) -> Bool {
  var in_word = false, in_quotes = false
  for byte in part.bytes {
    if byte == '"' { in_quotes = not in_quotes }
    if in_quotes { continue }
    if byte.is_letter() or byte >= 0x80 or (in_word and byte is '0'..='9' | '_' | '.') {
      in_word = true
    } else if in_word and byte != '(' {
      return true
    } else {
      in_word = false
    }
  }

  in_word
}

fn parse_reference(reference: Str, sheet: Str) -> Area? {
  (from, to) = reference.cut(':')
  first = try parse_corner(from, sheet)
  last = try parse_corner(to else from, sheet)
  Area {
    top: min(first.row, last.row),
    left: min(first.column, last.column),
    bottom: max(first.row, last.row),
    right: max(first.column, last.column),
  }
}

fn parse_corner(corner: Str, sheet: Str) -> Place? {
  (prefix, address) = corner.cut_last('.')
  name = prefix.trim_prefix("$")
  if name != "" and name != sheet and name != "'{sheet.replace("'", "''")}'" { return none }
  areas.parse_address(try address)
}

const b2_to_b5 = Area { top: 1, left: 1, bottom: 4, right: 1 }
const c2 = Area { top: 1, left: 2, bottom: 1, right: 2 }

test "references to the formula's own sheet are found" {
  expect inputs(each("", "of:=12*3"), "Count") == Inputs {}
  expect inputs("of:=SUM([.B2:.B5])-[.$C$2]", "Count") == Inputs { areas: [b2_to_b5, c2] }
  expect inputs("of:=SUM([$'My art'.B5:.B2])", "My art") == Inputs { areas: [b2_to_b5] }
  expect inputs(`of:=IF([.C2]>0;"yes";"no")`, "Count") == Inputs { areas: [c2] }
}

test "any other reference is noticed" {
  expect inputs("of:=[$Art.B2]+[.C2]", "Count") == Inputs { areas: [c2], has_others: true }
  expect inputs(each("of:=SUM(paper)", "of:=SUM([.B:.B])"), "Count") == Inputs { has_others: true }
}

test "a formula that sums up a column isn't numbering it" {
  range = each("[.B2:.B5]", "[.$B$2:.$B$5]")
  expect not is_numbering("of:={each("SUM", "MAX", "COUNT", "AVERAGE")}({range})")
  expect not is_numbering(
    "of:={each("SUM([.B$2:.B5])+1", "MAX([.B$2:.B5])", "[.B2]+[.B3]+1", "[.B2]+2*[.B3]")}"
  )
}

test "any text can be read as a formula" (formula: Text) {
  expect inputs(formula, "Count").areas.size <= formula.count("[")
  expect is_numbering(formula) == is_numbering(formula.lower_ascii())
}
