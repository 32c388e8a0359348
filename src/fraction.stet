// Exact fractions, so that a formula is only rounded once it's finished.
import big { Integer }

// About 1,000 digits. Without a limit, a few lines of repeated squaring would fill the memory.
pub const max_bits = 3_400

// It's kept in lowest terms with a positive denominator, so `==` compares values.
pub type Fraction { numerator: Integer, denominator: Integer }

pub fn Fraction.whole(number: Int) -> Fraction {
  Fraction { numerator: Integer.from_int(number), denominator: Integer.from_int(1) }
}

// Reads digits with an optional decimal point, as in 12, 0.85 or .5.
pub fn Fraction.read(numeral: Str) -> Fraction? {
  (units, after_point) = numeral.cut('.')
  decimals = after_point else ""
  digits = units + decimals
  if not digits.bytes.all(byte => byte.is_digit()) { return none }
  numerator = try Integer.parse_decimal(digits)
  in_lowest_terms(numerator, Integer.from_int(10).pow(decimals.size))
}

pub fn Fraction.plus(self, other: Fraction) -> Fraction {
  in_lowest_terms(
    @numerator.mul(other.denominator).add(other.numerator.mul(@denominator)),
    @denominator.mul(other.denominator),
  )
}

pub fn Fraction.minus(self, other: Fraction) -> Fraction {
  @plus(Fraction { ..other, numerator: other.numerator.neg() })
}

pub fn Fraction.times(self, other: Fraction) -> Fraction {
  in_lowest_terms(@numerator.mul(other.numerator), @denominator.mul(other.denominator))
}

// Returns none if the divisor is zero.
pub fn Fraction.over(self, divisor: Fraction) -> Fraction? {
  if divisor.numerator.is_zero() { return none }
  in_lowest_terms(
    @numerator.mul(divisor.denominator).mul_int(divisor.numerator.sign()),
    @denominator.mul(divisor.numerator.abs()),
  )
}

pub fn Fraction.is_negative(self) -> Bool { @numerator.negative }

pub fn Fraction.is_less_than(self, other: Fraction) -> Bool { @minus(other).is_negative() }

pub fn Fraction.is_whole(self) -> Bool { @denominator.to_int() == 1 }

// Returns none if the result doesn't fit in an Int.
pub fn Fraction.round_up(self) -> Int? { divide(@numerator, @denominator, :ceiling).to_int() }

// The size of the numerator or the denominator, whichever is longer.
pub fn Fraction.bit_length(self) -> Int {
  max(@numerator.magnitude.bit_length(), @denominator.magnitude.bit_length())
}

// The least common multiple of this fraction's denominator and another.
pub fn Fraction.common_denominator(self, other: Integer) -> Integer {
  other.mul(in_lowest_terms(other, @denominator).denominator)
}

// Whether this is the same number as `numerator / denominator`.
pub spec fn Fraction.equals(self, numerator: Integer, denominator: Integer) -> Bool {
  denominator.value() > 0
    and numerator.value() * @denominator.value() == @numerator.value() * denominator.value()
}

// The numerator, when this is written over a multiple of its denominator.
pub fn Fraction.numerator_over(self, denominator: Integer) -> Integer {
  require denominator.sign() > 0
  claim @equals(result, denominator)

  if denominator.div_rem_floor(@denominator) is some(times) and times.remainder.is_zero() {
    return @numerator.mul(times.quotient)
  }

  panic("that's a multiple of the denominator")
}

fn in_lowest_terms(numerator: Integer, denominator: Integer) -> Fraction {
  common = numerator.magnitude.gcd(denominator.magnitude).to_integer()
  Fraction {
    numerator: divide(numerator, common, :down),
    denominator: divide(denominator, common, :down),
  }
}

fn divide(dividend: Integer, divisor: Integer, rounding: Round) -> Integer {
  dividend.div_rounded(divisor, rounding) else panic("a denominator is never zero")
}
