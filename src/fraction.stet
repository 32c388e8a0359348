// Exact fractions, so that a formula is only rounded once it's finished.
import big { Integer }

// It's kept in lowest terms with a positive denominator, so `==` compares values.
pub type Fraction { numerator: Integer, denominator: Integer }

pub fn Fraction.whole(number: Int) -> Fraction {
  Fraction { numerator: Integer.from_int(number), denominator: Integer.from_int(1) }
}

// Reads digits with an optional decimal point, as in 12, 0.85 or .5.
pub fn Fraction.read(numeral: Str) -> Fraction? {
  (units, after_point) = numeral.cut('.')
  decimals = after_point else ""
  digits = units + decimals
  if not digits.bytes.all(byte => byte.is_digit()) { return none }
  numerator = try Integer.parse_decimal(digits)
  in_lowest_terms(numerator, Integer.from_int(10).pow(decimals.size))
}

pub fn Fraction.plus(self, other: Fraction) -> Fraction {
  in_lowest_terms(
    @numerator.mul(other.denominator).add(other.numerator.mul(@denominator)),
    @denominator.mul(other.denominator),
  )
}

pub fn Fraction.minus(self, other: Fraction) -> Fraction {
  @plus(Fraction { ..other, numerator: other.numerator.neg() })
}

pub fn Fraction.times(self, other: Fraction) -> Fraction {
  in_lowest_terms(@numerator.mul(other.numerator), @denominator.mul(other.denominator))
}

// Returns none if the divisor is zero.
pub fn Fraction.over(self, divisor: Fraction) -> Fraction? {
  if divisor.numerator.is_zero() { return none }
  in_lowest_terms(
    @numerator.mul(divisor.denominator).mul_int(divisor.numerator.sign()),
    @denominator.mul(divisor.numerator.abs()),
  )
}

pub fn Fraction.is_negative(self) -> Bool { @numerator.negative }

pub fn Fraction.is_less_than(self, other: Fraction) -> Bool { @minus(other).is_negative() }

pub fn Fraction.is_whole(self) -> Bool { @denominator.to_int() == 1 }

// Returns none if the result doesn't fit in an Int.
pub fn Fraction.round_up(self) -> Int? { divide(@numerator, @denominator, :ceiling).to_int() }

// The size of the numerator or the denominator, whichever is longer.
pub fn Fraction.bit_length(self) -> Int {
  max(@numerator.magnitude.bit_length(), @denominator.magnitude.bit_length())
}

fn in_lowest_terms(numerator: Integer, denominator: Integer) -> Fraction {
  common = numerator.magnitude.gcd(denominator.magnitude).to_integer()
  Fraction {
    numerator: divide(numerator, common, :down),
    denominator: divide(denominator, common, :down),
  }
}

fn divide(dividend: Integer, divisor: Integer, rounding: Round) -> Integer {
  dividend.div_rounded(divisor, rounding) else panic("a denominator is never zero")
}
