// Rounds a row of the report to tenths of a kVA.
import ./phases { PerPhase }

const tenth = 100  // in volt-amperes

// The total is rounded up. So is each phase, as far as the phases still add up to that total: those
// with the most above a whole tenth go first, and a tie goes to the earlier phase.
//
// This isn't `phases.share`, which could move a figure that's already a whole number of tenths.
pub fn to_tenths(load: PerPhase) -> PerPhase {
  (a, b, c) = (load.a % tenth, load.b % tenth, load.c % tenth)
  raised_count = (a + b + c).ceil_div(tenth)

  // How many phases go before each.
  before_a = Int(b > a) + Int(c > a)
  before_b = Int(a >= b) + Int(c > b)
  before_c = Int(a >= c) + Int(b >= c)
  PerPhase {
    a: load.a / tenth + Int(before_a < raised_count),
    b: load.b / tenth + Int(before_b < raised_count),
    c: load.c / tenth + Int(before_c < raised_count),
  }
}
