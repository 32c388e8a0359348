// The values of formulas. Each has a kind, so that `35` isn't taken for `35%`, nor `3` for `3 kVA`.
import ./fraction { Fraction, max_bits }

pub table Kind | description: Str {
  number       | "a plain number"
  percentage   | "a percentage"
  power        | "a power"
}

// A power's value is in volt-amperes, and 100% has the value 1.
pub data Amount { kind: Kind, value: Fraction }

pub table Operator | symbol: Str {
  plus             | "+"
  minus            | "-"
  times            | "*"
  divide           | "/"
}

// Why an operation has no result.
pub data Undefined { reason: Text }

table product_kind(left: Kind, right: Kind) -> Kind? {
  :power  | :power  => none
  :power  | _       => :power
  _       | :power  => :power
  :number | :number => :number
  _       | _       => :percentage
}

table quotient_kind(dividend: Kind, divisor: Kind) -> Kind? {
  :power | :power => :number
  _      | :power => none
  _      | _      => dividend
}

fn result_kind(left: Kind, operator: Operator, right: Kind) -> Kind? {
  match operator {
    :plus | :minus => if left == right { left } else { none }
    :times => product_kind(left, right)
    :divide => quotient_kind(left, right)
  }
}

pub fn Amount.apply(self, operator: Operator, other: Amount) -> Amount {
  kind = result_kind(@kind, operator, other.kind) else fail Undefined {
    reason: "can't work out {@kind.description} {operator.symbol} {other.kind.description}",
  }

  value = match operator {
    :plus => @value.plus(other.value)
    :minus => @value.minus(other.value)
    :times => @value.times(other.value)
    :divide => @value.over(other.value) else fail Undefined { reason: "can't divide by zero" }
  }

  if value.bit_length() > max_bits {
    fail Undefined { reason: "this has too many digits to be worked out exactly" }
  }

  Amount { kind, value }
}

pub fn Amount.is_less_than(self, other: Amount) -> Bool {
  if @kind != other.kind {
    fail Undefined { reason: "can't compare {@kind.description} with {other.kind.description}" }
  }

  @value.is_less_than(other.value)
}
