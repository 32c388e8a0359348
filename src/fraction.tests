fn number(numeral: Str) -> Fraction { Fraction.read(numeral) else panic("that's a numeral") }

fn ratio(numerator: Int, denominator: Int) -> Fraction {
  Fraction.whole(numerator).over(Fraction.whole(denominator)) else panic("it isn't zero")
}

test "decimals are exact" {
  expect number("0.1").plus(number(".2")) == number("0.30")
  expect number("1.1").times(number("1000")).round_up() == 1_100
  expect number("007") == Fraction.whole(7)
}

test "what isn't a numeral is refused" {
  expect Fraction.read(each("", ".", "1.2.3", "-1", "1e3")) is none
}

test "nothing can be divided by zero" { expect number("1").over(number("0.0")) is none }

test "rounding goes upward, and doesn't overflow" {
  expect ratio(7, 2).round_up() == 4 and not ratio(7, 2).is_whole()
  expect ratio(8, 2).round_up() == 4 and ratio(8, 2).is_whole()
  expect number("9223372036854775807.1").round_up() is none
}

type Divisor = Int where -99 <= it <= 99 and it != 0

test "the arithmetic is that of fractions" (top: i16, b: Divisor, c: Divisor, d: Divisor) {
  a = Int(top)
  (left, right) = (ratio(a, b), ratio(c, d))
  expect left.plus(right) == ratio(a * d + c * b, b * d)
  expect left.minus(right) == ratio(a * d - c * b, b * d)
  expect left.times(right) == ratio(a * c, b * d)
  expect left.over(right) == ratio(a * d, b * c)
  expect left.is_less_than(right) == (F64(a) / F64(b) < F64(c) / F64(d))
}
