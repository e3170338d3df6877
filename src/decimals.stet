// Adds numbers that are written in decimal. It goes column by column, as on paper, so it's exact
// however long they are, and its time only grows in step with their digits.

// Spreadsheets stop at about 308. A few bytes can ask for a billion zeros, and one such file
// mustn't take all the memory.
const max_exponent = 9999

// `lowest` is the power of ten that its last digit stands for.
data Number { sign: Int, digits: Text, lowest: Int }

// Takes numbers as a cell stores them, such as 007, -.5 or 1E+020, and writes their sum plainly.
// Any that are too long to write out follow it as they are.
pub fn sum(texts: [Text]) -> Text {
  var numbers = List<Number>(), unwritten = List<Text>()
  for text in texts {
    if parse(text) is some(number) { numbers.push(number) } else { unwritten.push(text) }
  }

  total =
    add(numbers, sign: 1) else add(numbers, sign: -1) else panic("it has one sign or the other")
  ([total] + unwritten).join(" + ")
}

// It's none if the exponent is too large.
fn parse(text: Str) -> Number? {
  (mantissa, power) = text.cut(if text.has('E') { 'E' } else { 'e' })
  (whole, after_point) = mantissa.trim_prefix("+").trim_prefix("-").cut('.')
  fraction = after_point else ""
  digits = "{whole}{fraction}"
  if digits.is_empty() or not digits.bytes.all(byte => byte.is_digit()) {
    panic("a count's values are all numbers")
  }

  if digits.bytes.all(byte => byte == '0') { return Number { sign: 1, digits: "0", lowest: 0 } }
  exponent = try (power else "0").to_int()
  if not (-max_exponent <= exponent <= max_exponent) { return none }
  Number {
    sign: if text.starts_with("-") { -1 } else { 1 },
    digits,
    lowest: exponent - fraction.size,
  }
}

// It's none if the sum turns out to have the other sign.
fn add(numbers: [Number], sign: Int) -> Text? {
  places = max(0, numbers.map(number => -number.lowest).max() else 0)
  var columns = List.filled(places + 1, 0)  // From the right.
  for number in numbers {
    end = places + number.lowest + number.digits.size
    columns.grow_to(end, 0)
    for at, digit in number.digits.bytes {
      columns[end - 1 - at] += sign * number.sign * Int(digit - '0')
    }
  }

  var carry = 0
  for edit column in columns {
    (column, carry) = ((column + carry).floor_mod(10), (column + carry).floor_div(10))
  }

  if carry < 0 { return none }
  var digits = "{carry}"
  for column in reverse columns { digits.add_int(column) }
  "{if sign < 0 { "-" } else { "" }}{with_point(digits, digits.size - places)}"
}

// It leaves out the needless zeros at both ends.
fn with_point(digits: Str, point: Int) -> Text {
  start = min(digits.skip(0, "0"), point - 1)
  last = digits.bytes[point..].find_last_where(byte => byte != '0') else return digits[start..point]
  "{digits[start..point]}.{digits[point..=point + last]}"
}
