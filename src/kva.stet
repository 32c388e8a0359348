// Rounds the report's figures to tenths of a kVA.
import ./building { Category, Panel }
import ./feeders { Feeder, Row, covers_all_below, is_right_feeder, shows_wholes, whole_below }
import ./phases { PerPhase, Phase }
import ./units { TenthsOfKva, Va }

part proofs/kva

const tenth = 100  // in volt-amperes

// How far, in VA, a shown figure can be from its load. Only the claims use these.
//
// A load that's rounded up is at least 1 VA into its last tenth.
const most_above = 99

// A phase is rounded down only if the three phases have no more than 200 VA above their whole
// tenths, and it has at most a third of that. Two are rounded down only if there's no more than
// 100 VA, and together they have at most two thirds of it.
const most_below = 66

// A phase that's handed a tenth may have to make up for what the other two lose, as well as for the
// rounding of the Total. That comes to 165 VA.
const most_above_if_reduced = most_below + most_above

// Whether so many tenths of a kVA are the least that cover a load in VA.
spec fn is_rounded_up(tenths: Int, load: Int) -> Bool { load <= 100 * tenths < load + 100 }

// Whether the phases can all be rounded up, and still add up to the rounded total.
spec fn can_round_all_up(load: PerPhase<Va>) -> Bool {
  tenths = (load.a + 99) / 100 + (load.b + 99) / 100 + (load.c + 99) / 100
  is_rounded_up(tenths, load.a + load.b + load.c)
}

// The phases add up to the total in VA, rounded up. None is more than `most_below` VA below its
// load, or more than `above` VA above it.
spec fn is_near(tenths: PerPhase<TenthsOfKva>, load: PerPhase<Va>, above: Int) -> Bool {
  is_rounded_up(tenths.a + tenths.b + tenths.c, load.a + load.b + load.c)
    and -most_below <= 100 * tenths.a - load.a <= above
    and -most_below <= 100 * tenths.b - load.b <= above
    and -most_below <= 100 * tenths.c - load.c <= above
}

spec fn is_near_row(shown: Row<TenthsOfKva>, row: Row<Va>) -> Bool {
  shown.category == row.category
    and is_near(shown.raw, row.raw, most_above)
    and is_near(shown.reduced, row.reduced, most_above_if_reduced)
}

// Each row is near its figures in VA, and so on for every feeder below.
spec fn is_near_feeder(shown: Feeder<TenthsOfKva>, feeder: Feeder<Va>) -> Bool {
  shown.panel == feeder.panel
    and shown.rows.size == feeder.rows.size
    and (every at, row in feeder.rows { is_near_row(shown.rows[at], row) })
    and shown.subfeeders.size == feeder.subfeeders.size
    and every at, subfeeder in feeder.subfeeders { is_near_feeder(shown.subfeeders[at], subfeeder) }
}

// Whether no phase may show raised, since the factor doesn't raise the total. It's the claims' own
// term, so that a slip in `raises_total` can't change them too.
spec fn must_show_no_rise(row: Row<Va>) -> Bool { row.reduced.total() <= row.raw.total() }

// Only the categories' rows are rounded, so ALL LOADS is the sum of the figures that are printed.
pub fn convert(feeder: Feeder<Va>) -> Feeder<TenthsOfKva> {
  claim is_near_feeder(result, feeder)

  Feeder {
    panel: feeder.panel,
    rows: feeder.rows.map(row => convert_row(row)),
    subfeeders: feeder.subfeeders.map(subfeeder => convert(subfeeder)),
  }
}

fn convert_row(row: Row<Va>) -> Row<TenthsOfKva> {
  require raises_phases_only_with_total(row)
  claim is_near_row(result, row)
  claim if must_show_no_rise(row) {
    every phase: Phase { result.reduced.on(phase) <= result.raw.on(phase) }
  }

  // Nothing else moves a figure from where `to_tenths` puts it.
  claim result.raw == to_tenths(row.raw)
  claim result.reduced == to_tenths(row.reduced)
    or (must_show_no_rise(row)
      and any phase: Phase { to_tenths(row.reduced).on(phase) > result.raw.on(phase) })

  raw = to_tenths(row.raw)
  rounded = to_tenths(row.reduced)
  reduced = if raises_total(row) {
    rounded
  } else {
    hand_on_raised_tenth(raw, rounded, row.reduced)
  }

  Row { category: row.category, raw, reduced }
}

fn raises_total(row: Row<Va>) -> Bool { row.reduced.total() > row.raw.total() }

// That's so of every row in VA, by `phases.a_reduction_raises_no_phase`.
fn raises_phases_only_with_total(row: Row<Va>) -> Bool {
  raises_total(row)
    or (row.reduced.a <= row.raw.a and row.reduced.b <= row.raw.b and row.reduced.c <= row.raw.c)
}

// The total is rounded up. So is each phase, as far as the phases still add up to that total: those
// with the most above a whole tenth go first, and a tie goes to the earlier phase.
//
// This isn't `phases.share`, which could move a figure that's already a whole number of tenths.
fn to_tenths(load: PerPhase<Va>) -> PerPhase<TenthsOfKva> {
  claim is_rounded_up(result.a + result.b + result.c, load.a + load.b + load.c)
  claim if can_round_all_up(load) {
    every phase: Phase { is_rounded_up(result.on(phase), load.on(phase)) }
  }

  claim every phase: Phase {
    -most_below <= 100 * result.on(phase) - load.on(phase) <= most_above
  }

  (a, b, c) = (load.a % tenth, load.b % tenth, load.c % tenth)
  round_up_count = (a + b + c).ceil_div(tenth)

  // How many phases go before each.
  before_a = Int(b > a) + Int(c > a)
  before_b = Int(a >= b) + Int(c > b)
  before_c = Int(a >= c) + Int(b >= c)
  PerPhase {
    a: load.a / tenth + Int(before_a < round_up_count),
    b: load.b / tenth + Int(before_b < round_up_count),
    c: load.c / tenth + Int(before_c < round_up_count),
  }
}

// A phase that's rounded down raw but up reduced hands that tenth to one that shows less than its
// raw figure. The claim on `convert_row` shows that there's never a second tenth to hand over.
fn hand_on_raised_tenth(
  raw: PerPhase<TenthsOfKva>,
  reduced: PerPhase<TenthsOfKva>,
  reduced_load: PerPhase<Va>,
) -> PerPhase<TenthsOfKva> {
  giver = Phase.all.first_where(phase => reduced.on(phase) > raw.on(phase)) else return reduced
  takers = Phase.all.filter(phase => reduced.on(phase) < raw.on(phase))
  taker = takers.min_by(phase => tenth * reduced.on(phase) - reduced_load.on(phase))
    else panic("the reduced total is no more than the raw total")

  PerPhase {
    a: reduced.a + Int(taker == :a) - Int(giver == :a),
    b: reduced.b + Int(taker == :b) - Int(giver == :b),
    c: reduced.c + Int(taker == :c) - Int(giver == :c),
  }
}
