// Demand factors, which count successive tiers of a category's total at different percentages.
import big { Integer }
import ./fraction { Fraction }

// These two limits keep every figure within 64 bits, and are far above any real building's needs.
pub const max_power = 1_000_000_000_000
pub const max_percent = 10_000

// A raw load, in volt-amperes (VA).
pub type Power = Int where 0 <= it <= max_power

// A percentage, where 1 stands for 100%.
pub type Rate = Fraction
  where not it.is_negative() and not Fraction.whole(max_percent / 100).is_less_than(it)

// A tier begins where the one before it ends, and the first at 0 VA.
pub data Tier { up_to: Power, rate: Rate }

// The top of a fraction whose bottom is its factor's `denominator`. All of a factor's rates are
// written over that one number, so they add up quickly and no percentage is ever rounded.
type Numerator = Integer where not it.negative

// A Tier with its rate as a numerator. `demand_at_end` is what a total of `up_to` counts as. It's
// kept so that a feeder takes one multiplication, however many tiers it reaches.
data ScaledTier { up_to: Power, numerator: Numerator, demand_at_end: Numerator }

// Whatever is above the last tier counts at `rest_numerator`.
pub type Factor { tiers: List<ScaledTier>, rest_numerator: Numerator, denominator: Integer }
  claim @denominator.value() > 0 and are_joined(@tiers)

// A factor's rates have no common denominator that's short enough to work with.
pub data TooManyDigits {}

// Each tier takes up where the one before it leaves off.
spec fn are_joined(tiers: [ScaledTier]) -> Bool {
  every at, tier in tiers {
    carries_on(tiers, at, tier.numerator, tier.up_to, tier.demand_at_end.value())
  }
}

// Whether `total` counts as `demand`, if it fills the first `filled` tiers and what's left of it
// counts at `numerator`.
spec fn carries_on(
  tiers: [ScaledTier],
  filled: Int,
  numerator: Numerator,
  total: Int,
  demand: Int,
) -> Bool {
  last = tiers.get(filled - 1) else return 0 <= total and demand == numerator.value() * total
  last.up_to <= total
    and demand == last.demand_at_end.value() + numerator.value() * (total - last.up_to)
}

// Each tier keeps its end and its exact rate.
spec fn are_scaled(scaled: [ScaledTier], tiers: [Tier], denominator: Integer) -> Bool {
  scaled.size == tiers.size and every at, tier in tiers {
    scaled[at].up_to == tier.up_to and tier.rate.equals(scaled[at].numerator, denominator)
  }
}

// Whatever is above the last tier counts at the rate `rest`.
pub fn Factor.new(tiers: [Tier], rest: Rate) -> Factor {
  require every at in 1..tiers.size { tiers[at - 1].up_to <= tiers[at].up_to }
  claim if succeeds {
    are_scaled(result.tiers, tiers, result.denominator)
      and rest.equals(result.rest_numerator, result.denominator)
  }

  denominator = common_denominator(tiers, rest)
  Factor {
    tiers: scale(tiers, denominator),
    rest_numerator: rest.numerator_over(denominator),
    denominator,
  }
}

fn common_denominator(tiers: [Tier], rest: Rate) -> Integer {
  var denominator = rest.common_denominator(Integer.from_int(1))
  for tier in tiers {
    denominator = tier.rate.common_denominator(denominator)
    if denominator.magnitude.bit_length() > fraction.max_bits { fail TooManyDigits {} }
  }

  denominator
}

fn scale(tiers: [Tier], denominator: Integer) -> List<ScaledTier> {
  proved require every at in 1..tiers.size { tiers[at - 1].up_to <= tiers[at].up_to }
  claim are_scaled(result, tiers, denominator) and are_joined(result)

  var scaled = List<ScaledTier>()
  for tier in tiers {
    numerator = tier.rate.numerator_over(denominator)
    demand_at_end = demand_past(scaled, numerator, tier.up_to)
    scaled.push(ScaledTier { up_to: tier.up_to, numerator, demand_at_end })
  }

  scaled
}

// What a total counts as, if it fills these tiers and what's left of it counts at `numerator`.
fn demand_past(filled: [ScaledTier], numerator: Numerator, total: Power) -> Numerator {
  last = filled.last() else return numerator.mul_int(total)
  last.demand_at_end.add(numerator.mul_int(total - last.up_to))
}

// The rate's numerator for the one volt-ampere that comes after the first `before`.
spec fn numerator_after(factor: Factor, before: Int) -> Int {
  claim result >= 0

  at = factor.tiers.find_where(tier => before < tier.up_to)
    else return factor.rest_numerator.value()
  factor.tiers[at].numerator.value()
}

// What a total counts as, over the factor's denominator, when it's taken one volt-ampere at a time.
pub spec fn exact_demand(factor: Factor, total: Int) -> Int {
  claim result >= 0

  if total <= 0 {
    0
  } else {
    exact_demand(factor, total - 1) + numerator_after(factor, total - 1)
  }
}

// Whether `reduced` is the least whole number of volt-amperes that covers the exact demand.
pub spec fn is_reduction(reduced: Int, factor: Factor, total: Int) -> Bool {
  denominator = factor.denominator.value()
  (reduced - 1) * denominator < exact_demand(factor, total) <= reduced * denominator
}

// The one number that `is_reduction` accepts.
pub spec fn reduction(factor: Factor, total: Int) -> Int {
  claim is_reduction(result, factor, total)

  denominator = factor.denominator.value()
  (exact_demand(factor, total) + denominator - 1) / denominator
}

// Applies the factor to a category's raw total. It rounds once, and upward, which is the safe side.
pub fn Factor.reduce(self, total: Power) -> Size {
  claim is_reduction(result, self, total)

  filled = @tiers.partition_point(tier => tier.up_to <= total)
  proof demand_within(self, filled, total)
  demand = if @tiers.get(filled) is some(tier) {
    demand_past(@tiers[..filled], tier.numerator, total)
  } else {
    demand_past(@tiers, @rest_numerator, total)
  }

  demand.div_rounded(@denominator, :ceiling)?.to_int()
    else panic("the limits on loads and percentages keep a reduced total in range")
}

proof fn demand_within(factor: Factor, filled: Int, total: Int) {
  require 0 <= filled <= factor.tiers.size, 0 <= total
  require filled == 0 or factor.tiers[filled - 1].up_to <= total
  require filled == factor.tiers.size or total <= factor.tiers[filled].up_to
  claim carries_on(
    factor.tiers,
    filled,
    if filled < factor.tiers.size { factor.tiers[filled].numerator } else { factor.rest_numerator },
    total,
    exact_demand(factor, total),
  )
  decreases filled + total

  if filled > 0 and total == factor.tiers[filled - 1].up_to {
    demand_within(factor, filled - 1, total)
  } else if total > 0 {
    demand_within(factor, filled, total - 1)
    prove every earlier in 0..filled { factor.tiers[earlier].up_to < total }
  }
}

// Adding load can never make a cable look smaller.
pub proof fn more_load_never_counts_less(factor: Factor, smaller: Int, larger: Int) {
  require 0 <= smaller <= larger
  claim exact_demand(factor, smaller) <= exact_demand(factor, larger)
  decreases larger

  if smaller < larger { more_load_never_counts_less(factor, smaller, larger - 1) }
}
