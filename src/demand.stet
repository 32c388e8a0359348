// Demand factors, which count successive tiers of a category's total at different percentages.
import big { Integer }
import ./fraction { Fraction }

// These two limits keep every figure within 64 bits, and are far above any real building's needs.
pub const max_power = 1_000_000_000_000
pub const max_rate = 100

// A raw load, in volt-amperes (VA).
pub type Power = Int where 0 <= it <= max_power

// A percentage, where 1 stands for 100%.
pub type Rate = Fraction
  where not it.is_negative() and not Fraction.whole(max_rate).is_less_than(it)

// A tier begins where the one before it ends.
pub data Tier { up_to: Power, rate: Rate }

// A factor counts in *parts* of a VA, which are so small that each of its rates is a whole number
// of them. So no percentage is ever rounded.
type Parts = Integer where not it.negative

// A tier, or the rest above them all. `below` is what the load up to `start` counts as. It's kept
// so that a feeder takes one multiplication, however many tiers it reaches.
data Stretch { start: Power, rate: Parts, below: Parts }

// `full_rate` is the number of parts in a VA.
pub type Factor { stretches: List<Stretch>, full_rate: Parts }
  claim @full_rate.value() > 0 and @stretches.size > 0 and are_joined(@stretches)

// A factor's rates have no common denominator that's short enough to work with.
pub data TooManyDigits {}

// The first stretch begins at 0 VA, and each later one where the one before it leaves off.
spec fn are_joined(stretches: [Stretch]) -> Bool {
  every at, stretch in stretches {
    if at == 0 {
      stretch.start == 0 and stretch.below.value() == 0
    } else {
      follows(stretches[at - 1], stretch.start, stretch.below.value())
    }
  }
}

spec fn follows(earlier: Stretch, start: Int, below: Int) -> Bool {
  earlier.start <= start
    and below == earlier.below.value() + earlier.rate.value() * (start - earlier.start)
}

// Whatever is above the last tier counts at the rate `rest`.
pub fn Factor.new(tiers: [Tier], rest: Rate) -> Factor {
  require every at in 1..tiers.size { tiers[at - 1].up_to <= tiers[at].up_to }

  // Each tier keeps its end and its exact rate, and so does the rest.
  claim if succeeds {
    result.stretches.size == tiers.size + 1
      and rest.equals(result.stretches[tiers.size].rate, result.full_rate)
      and every at, tier in tiers {
        result.stretches[at + 1].start == tier.up_to
          and tier.rate.equals(result.stretches[at].rate, result.full_rate)
      }
  }

  var full_rate = rest.common_denominator(Integer.from_int(1))
  for tier in tiers {
    full_rate = tier.rate.common_denominator(full_rate)
    if full_rate.magnitude.bit_length() > fraction.max_bits { fail TooManyDigits {} }
  }

  var stretches = List<Stretch>(), start: Power = 0, below = Integer.from_int(0)
  for at, tier in tiers {
    invariant stretches.size == at and are_joined(stretches)
    invariant if at == 0 {
      start == 0 and below.value() == 0
    } else {
      start == tiers[at - 1].up_to and follows(stretches[at - 1], start, below.value())
    }

    invariant every done in 1..at { stretches[done].start == tiers[done - 1].up_to }
    invariant every done in 0..at { tiers[done].rate.equals(stretches[done].rate, full_rate) }

    rate = tier.rate.numerator_over(full_rate)
    stretches.push(Stretch { start, rate, below })
    below = below.add(rate.mul_int(tier.up_to - start))
    start = tier.up_to
  }

  stretches.push(Stretch { start, rate: rest.numerator_over(full_rate), below })
  Factor { stretches, full_rate }
}

// The rate for the one volt-ampere that comes after the first `before`.
spec fn rate_after(factor: Factor, before: Int) -> Int {
  claim result >= 0

  at = factor.stretches.find_last_where(stretch => stretch.start <= before) else return 0
  factor.stretches[at].rate.value()
}

// What a total counts as, in parts, when it's taken one volt-ampere at a time.
pub spec fn exact_demand(factor: Factor, total: Int) -> Int {
  claim result >= 0

  if total <= 0 {
    0
  } else {
    exact_demand(factor, total - 1) + rate_after(factor, total - 1)
  }
}

// Whether `reduced` is the least whole number of volt-amperes that covers the exact demand.
pub spec fn is_reduction(reduced: Int, factor: Factor, total: Int) -> Bool {
  full_rate = factor.full_rate.value()
  (reduced - 1) * full_rate < exact_demand(factor, total) <= reduced * full_rate
}

// The one number that `is_reduction` accepts.
pub spec fn reduction(factor: Factor, total: Int) -> Int {
  claim is_reduction(result, factor, total)

  full_rate = factor.full_rate.value()
  (exact_demand(factor, total) + full_rate - 1) / full_rate
}

// Applies the factor to a category's raw total. It rounds once, and upward, which is the safe side.
pub fn Factor.reduce(self, total: Power) -> Size {
  claim is_reduction(result, self, total)

  at = @stretches.partition_point(stretch => stretch.start <= total) - 1
  stretch = @stretches[at]
  proof demand_within(self, at, total)
  parts = stretch.below.add(stretch.rate.mul_int(total - stretch.start))
  parts.div_rounded(@full_rate, :ceiling)?.to_int()
    else panic("the limits on loads and percentages keep a reduced total in range")
}

proof fn demand_within(factor: Factor, at: Int, total: Int) {
  require 0 <= at < factor.stretches.size, factor.stretches[at].start <= total
  require at + 1 == factor.stretches.size or total <= factor.stretches[at + 1].start
  claim follows(factor.stretches[at], total, exact_demand(factor, total))
  decreases at + total

  if total > factor.stretches[at].start {
    demand_within(factor, at, total - 1)
    prove every later in at + 1..factor.stretches.size { total <= factor.stretches[later].start }
  } else if at > 0 {
    demand_within(factor, at - 1, total)
  }
}

// Adding load can never make a cable look smaller.
pub proof fn more_load_never_counts_less(factor: Factor, smaller: Int, larger: Int) {
  require 0 <= smaller <= larger
  claim exact_demand(factor, smaller) <= exact_demand(factor, larger)
  decreases larger

  if smaller < larger { more_load_never_counts_less(factor, smaller, larger - 1) }
}
