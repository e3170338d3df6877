import big

fn sum_of(numbers: Str) -> Text { sum(numbers.words().map(word => "{word}")) }

test "the adding is exact" {
  expect sum_of("0.1 0.2") == "0.3"
  expect sum_of("99.95 0.1") == "100.05"
  expect sum_of("9223372036854775807 1") == "9223372036854775808"
  expect sum_of("1E+020 1e-20") == "100000000000000000000.00000000000000000001"
  expect sum_of("{"9".repeat(20_000)} 1") == "1{"0".repeat(20_000)}"
}

test "a sum has no separators and no needless zeros" {
  expect sum_of("1.5 2.5") == "4"
  expect sum_of("007 3") == "10"
  expect sum_of("900 600") == "1500"
  expect sum_of(".50 +0.") == "0.5"
  expect sum_of("0.00 000") == "0"
}

test "negative numbers are taken away" {
  expect sum_of("10 -0.01") == "9.99"
  expect sum_of("-10 0.01") == "-9.99"
  expect sum_of("-5 -5") == "-10"
  expect sum_of("-2.5 2.50") == "0"
  expect sum_of("-0") == "0"
}

test "a number that's too long to write out follows the sum of the rest" {
  expect sum_of("1e9999 1e-9999") == "1{"0".repeat(9999)}.{"0".repeat(9998)}1"
  expect sum_of("20 1e10000 15 -1E-10000") == "35 + 1e10000 + -1E-10000"
  expect sum_of("1e99999999999999999999") == "0 + 1e99999999999999999999"
  expect sum_of("4 0.0e99999999999999999999") == "4"
  expect sum_of("1e+0000000000000000000000002") == "100"
}

type Small = Int where 0 <= it <= 25

// A number, and one of the ways to write it.
data Drawn { units: Int, places: Small, zeros: Small, exponent: i8?, has_plus: Bool }

fn Drawn.written(self) -> Text {
  digits = "{@units}".trim_prefix("-").pad_start(@places + @zeros, '0')
  point = digits.size - @places
  sign = if @units < 0 { "-" } else if @has_plus { "+" } else { "" }
  fraction = if @places > 0 or @has_plus { ".{digits[point..]}" } else { "" }
  "{sign}{digits[..point]}{fraction}{@exponent.map(power => "E{power}") else ""}"
}

test "a sum is what big integers make it" (drawn: List<Drawn>) {
  scale = 160
  var total = big.Integer.from_int(0)
  for each in drawn {
    power = scale + Int(each.exponent else 0) - each.places
    total = total.add(big.Integer.from_int(10).pow(power).mul_int(each.units))
  }

  digits = "{total.abs()}".pad_start(scale + 1, '0')
  var expected = "{digits[..digits.size - scale]}.{digits[digits.size - scale..]}"
  while expected.ends_with("0") { _ = expected.pop() }
  expect sum(drawn.map(each => each.written()))
    == "{if total.negative { "-" } else { "" }}{expected.trim_suffix(".")}"
}
