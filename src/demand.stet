// Demand factors, which count successive tiers of a category's total at different percentages.

// These two limits keep every figure within 64 bits, and are far above any real building's needs.
pub const max_power = 1_000_000_000_000
pub const max_rate = 100 * full_rate

// The rate that stands for 100%.
pub const full_rate = 1_000_000

// A raw load, in volt-amperes (VA).
pub type Power = Int where 0 <= it <= max_power

// A percentage, in millionths.
pub type Rate = Int where 0 <= it <= max_rate

// A tier begins where the one before it ends.
pub data Tier { up_to: Power, rate: Rate }

// Whatever is above the last tier counts at the rate `rest`.
pub data Factor { tiers: List<Tier>, rest: Rate }

// The rate for the one volt-ampere that comes after the first `before`.
pub spec fn rate_after(factor: Factor, before: Int) -> Int {
  claim result >= 0

  at = factor.tiers.find_where(tier => before < tier.up_to) else return factor.rest
  factor.tiers[at].rate
}

// What a total counts as, in millionths of a VA, when it's taken one volt-ampere at a time.
pub spec fn exact_demand(factor: Factor, total: Int) -> Int {
  claim result >= 0

  if total <= 0 {
    0
  } else {
    exact_demand(factor, total - 1) + rate_after(factor, total - 1)
  }
}

// Whether `reduced` is the exact demand, rounded up to a whole volt-ampere.
pub spec fn is_reduction(reduced: Int, factor: Factor, total: Int) -> Bool {
  (reduced - 1) * full_rate < exact_demand(factor, total) <= reduced * full_rate
}

// Applies the factor to a category's raw total. It rounds once, and upward, which is the safe side.
pub fn Factor.reduce(self, total: Power) -> Size {
  claim is_reduction(result, self, total)

  var counted: Power = 0, millionths: i128 = 0
  for at, tier in @tiers {
    invariant counted <= total and millionths == exact_demand(self, counted)
    invariant every earlier in @tiers[..at] { min(total, earlier.up_to) <= counted }

    end = min(total, tier.up_to)
    if end <= counted { continue }
    proof flat_stretch(self, counted, end, tier.rate)
    millionths += i128(end - counted) * tier.rate
    counted = end
  }

  proof flat_stretch(self, counted, total, @rest)
  millionths += i128(total - counted) * @rest
  Int((millionths + full_rate - 1) / full_rate)
}

proof fn flat_stretch(factor: Factor, start: Int, end: Int, rate: Int) {
  require 0 <= start <= end
  require every before in start..end { rate_after(factor, before) == rate }
  claim exact_demand(factor, end) == exact_demand(factor, start) + (end - start) * rate
  decreases end - start

  if start < end { flat_stretch(factor, start, end - 1, rate) }
}

// Adding load can never make a cable look smaller.
pub proof fn more_load_never_counts_less(factor: Factor, smaller: Int, larger: Int) {
  require 0 <= smaller <= larger
  claim exact_demand(factor, smaller) <= exact_demand(factor, larger)
  decreases larger

  if smaller < larger { more_load_never_counts_less(factor, smaller, larger - 1) }
}
