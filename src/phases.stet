// The three phases, and how a whole is shared among them.
import decimal
import ./units { Va }

pub table Phase | letter: Str {
  a             | "A"
  b             | "B"
  c             | "C"
}

// The largest figure is a raw current, of up to 3 * 10^17 parts of an ampere. This range holds
// that, and three figures still add up within an Int.
pub type Figure = Int where 0 <= it <= 1 << 61

// An amount on each phase, in one of the units of units.stet.
pub data PerPhase<Unit> { a: Figure = 0, b: Figure = 0, c: Figure = 0 }

pub fn PerPhase.on(self, phase: Phase) -> Figure {
  match phase {
    :a => @a
    :b => @b
    :c => @c
  }
}

pub fn PerPhase.total(self) -> Int { @a + @b + @c }

pub fn PerPhase.plus(self, other: PerPhase<Unit>) -> PerPhase<Unit> {
  PerPhase { a: @a + other.a, b: @b + other.b, c: @c + other.c }
}

// Whether the shares add up to `whole`, and each is less than 1 from its exact proportion. It
// follows that a phase with no weight gets nothing.
pub spec fn is_fair_split<Unit>(shares: PerPhase<Va>, whole: Int, weights: PerPhase<Unit>) -> Bool {
  sum = weights.a + weights.b + weights.c
  shares.a + shares.b + shares.c == whole
    and is_near(shares.a, whole * weights.a, sum)
    and is_near(shares.b, whole * weights.b, sum)
    and is_near(shares.c, whole * weights.c, sum)
}

spec fn is_near(share: Int, numerator: Int, denominator: Int) -> Bool {
  (share - 1) * denominator < numerator < (share + 1) * denominator
}

// Shares `whole` VA in proportion to the weights, by the largest remainder method. A tie goes to
// the earlier phase.
pub fn share<Unit>(whole: Size, weights: PerPhase<Unit>) -> PerPhase<Va> {
  require weights.total() > 0
  claim is_fair_split(result, whole, weights)

  split_in_three(whole, weights.a, weights.b, weights.c)
}

// This isn't generic, so that the library has one caller and is compiled for just three weights.
fn split_in_three(
  whole: Size,
  weight_a: Figure,
  weight_b: Figure,
  weight_c: Figure,
) -> PerPhase<Va> {
  some([a, b, c]) = decimal.split_by_weights(whole, [weight_a, weight_b, weight_c])
    else panic("there's a share for each weight, and one weight is positive")
  PerPhase { a, b, c }
}

// Sharing out a reduced whole never makes a phase's figure larger than its raw load.
pub proof fn a_reduction_raises_no_phase(raw: PerPhase<Va>, whole: Size) {
  require 0 < raw.total() and whole <= raw.total()
  claim every phase: Phase { share(whole, raw).on(phase) <= raw.on(phase) }
}
