// Rounds the report's figures to tenths of a kVA.
import ./building { Category, Panel }
import ./feeders { Feeder, Row, covers_all_below, is_right_feeder, reduced_total, whole_below }
import ./phases { PerPhase, Phase }
import ./units { TenthsOfKva, Va }

part proofs/kva

const tenth = 100  // in volt-amperes

// Whether so many tenths of a kVA are the least that cover a load in VA.
spec fn is_rounded_up(tenths: Int, load: Int) -> Bool { load <= 100 * tenths < load + 100 }

// Whether the phases can all be rounded up, and still add up to the rounded total.
spec fn can_round_all_up(load: PerPhase<Va>) -> Bool {
  tenths = (load.a + 99) / 100 + (load.b + 99) / 100 + (load.c + 99) / 100
  is_rounded_up(tenths, load.a + load.b + load.c)
}

// The phases add up to the total in VA, rounded up. None is more than 66 VA below its load, or more
// than `excess` above it.
spec fn is_near(tenths: PerPhase<TenthsOfKva>, load: PerPhase<Va>, excess: Int) -> Bool {
  is_rounded_up(tenths.a + tenths.b + tenths.c, load.a + load.b + load.c)
    and -66 <= 100 * tenths.a - load.a <= excess
    and -66 <= 100 * tenths.b - load.b <= excess
    and -66 <= 100 * tenths.c - load.c <= excess
}

spec fn is_near_row(shown: Row<TenthsOfKva>, row: Row<Va>) -> Bool {
  shown.category == row.category
    and is_near(shown.raw, row.raw, 99)
    and is_near(shown.reduced, row.reduced, 165)
}

// Each row is near its figures in VA, and so on for every feeder below.
spec fn is_near_feeder(shown: Feeder<TenthsOfKva>, feeder: Feeder<Va>) -> Bool {
  shown.panel == feeder.panel
    and shown.rows.size == feeder.rows.size
    and (every at, row in feeder.rows { is_near_row(shown.rows[at], row) })
    and shown.subfeeders.size == feeder.subfeeders.size
    and every at, subfeeder in feeder.subfeeders { is_near_feeder(shown.subfeeders[at], subfeeder) }
}

// The same feeder, with its figures in tenths of a kVA. Only the categories' rows are rounded, so
// ALL LOADS is the sum of the figures that are printed.
pub fn convert(feeder: Feeder<Va>) -> Feeder<TenthsOfKva> {
  claim is_near_feeder(result, feeder)

  Feeder {
    panel: feeder.panel,
    rows: feeder.rows.map(row => convert_row(row)),
    subfeeders: feeder.subfeeders.map(subfeeder => convert(subfeeder)),
  }
}

fn convert_row(row: Row<Va>) -> Row<TenthsOfKva> {
  require is_convertible(row)
  claim is_near_row(result, row)

  // A factor that doesn't raise the total shows no phase raised.
  claim if row.reduced.total() <= row.raw.total() {
    every phase: Phase { result.reduced.on(phase) <= result.raw.on(phase) }
  }

  // Nothing else moves a figure from where `to_tenths` puts it.
  claim result.raw == to_tenths(row.raw)
  claim result.reduced == to_tenths(row.reduced)
    or (row.reduced.total() <= row.raw.total()
      and any phase: Phase { to_tenths(row.reduced).on(phase) > result.raw.on(phase) })

  raw = to_tenths(row.raw)
  reduced = to_tenths(row.reduced)
  if row.reduced.total() > row.raw.total() { return Row { category: row.category, raw, reduced } }
  Row { category: row.category, raw, reduced: keep_within(raw, reduced, row.reduced) }
}

// A phase that's rounded down raw but up reduced hands that tenth to one that shows less than its
// raw figure. The claim on `convert_row` shows that there's never a second tenth to hand over.
fn keep_within(
  raw: PerPhase<TenthsOfKva>,
  reduced: PerPhase<TenthsOfKva>,
  reduced_load: PerPhase<Va>,
) -> PerPhase<TenthsOfKva> {
  giver = Phase.all.first_where(phase => reduced.on(phase) > raw.on(phase)) else return reduced
  takers = Phase.all.filter(phase => reduced.on(phase) < raw.on(phase))
  taker = takers.min_by(phase => tenth * reduced.on(phase) - reduced_load.on(phase))
    else panic("the reduced total is no more than the raw total")

  PerPhase {
    a: reduced.a + Int(taker == :a) - Int(giver == :a),
    b: reduced.b + Int(taker == :b) - Int(giver == :b),
    c: reduced.c + Int(taker == :c) - Int(giver == :c),
  }
}

// In VA, a factor raises a phase only if it raises the total
// (`phases.a_reduction_raises_no_phase`).
fn is_convertible(row: Row<Va>) -> Bool {
  row.reduced.total() > row.raw.total()
    or (row.reduced.a <= row.raw.a and row.reduced.b <= row.raw.b and row.reduced.c <= row.raw.c)
}

// The total is rounded up. So is each phase, as far as the phases still add up to that total: those
// with the most above a whole tenth go first, and a tie goes to the earlier phase.
//
// This isn't `phases.share`, which could move a figure that's already a whole number of tenths.
fn to_tenths(load: PerPhase<Va>) -> PerPhase<TenthsOfKva> {
  claim is_rounded_up(result.a + result.b + result.c, load.a + load.b + load.c)
  claim if can_round_all_up(load) {
    every phase: Phase { is_rounded_up(result.on(phase), load.on(phase)) }
  }

  // No phase is shown more than 66 VA short, or a whole tenth over.
  claim every phase: Phase { -66 <= 100 * result.on(phase) - load.on(phase) < 100 }

  (a, b, c) = (load.a % tenth, load.b % tenth, load.c % tenth)
  raised_count = (a + b + c).ceil_div(tenth)

  // How many phases go before each.
  before_a = Int(b > a) + Int(c > a)
  before_b = Int(a >= b) + Int(c > b)
  before_c = Int(a >= c) + Int(b >= c)
  PerPhase {
    a: load.a / tenth + Int(before_a < raised_count),
    b: load.b / tenth + Int(before_b < raised_count),
    c: load.c / tenth + Int(before_c < raised_count),
  }
}

// Whether the sum of some rows is no further from its figures in VA than that many rows can be.
spec fn is_near_sum(shown: [PerPhase<TenthsOfKva>], loads: [PerPhase<Va>], excess: Int) -> Bool {
  a = 100 * shown.sum(tenths => tenths.a) - loads.sum(load => load.a)
  b = 100 * shown.sum(tenths => tenths.b) - loads.sum(load => load.b)
  c = 100 * shown.sum(tenths => tenths.c) - loads.sum(load => load.c)
  0 <= a + b + c <= 99 * loads.size
    and -66 * loads.size <= min(a, min(b, c))
    and max(a, max(b, c)) <= excess * loads.size
}

// How far ALL LOADS can be from its figures in VA, as README.md gives it.
pub proof fn roundings_add_up(shown: [Row<TenthsOfKva>], rows: [Row<Va>]) {
  require shown.size == rows.size
  require every at, row in rows { is_near_row(shown[at], row) }
  claim is_near_sum(shown.map(row => row.raw), rows.map(row => row.raw), 99)
  claim is_near_sum(shown.map(row => row.reduced), rows.map(row => row.reduced), 165)
  decreases rows.size

  if not rows.is_empty() {
    roundings_add_up(shown[..shown.size - 1], rows[..rows.size - 1])
  }
}

// Totals keep their order in kVA, so in each category a feeder still covers those that it supplies.
pub proof fn a_larger_total_never_shows_less(larger: Row<Va>, smaller: Row<Va>) {
  require larger.reduced.total() >= smaller.reduced.total()
  require is_convertible(larger), is_convertible(smaller)
  claim convert_row(larger).reduced.total() >= convert_row(smaller).reduced.total()
}

// So it does in ALL LOADS, though the two feeders may add up the roundings of different categories.
pub proof fn feeders_still_cover(
  shown: Feeder<TenthsOfKva>,
  feeder: Feeder<Va>,
  panel: Panel,
  categories: [Category],
) {
  require is_right_feeder(feeder, panel, categories), is_near_feeder(shown, feeder)
  claim covers_all_below(shown)

  total_is_over_all_categories(shown, feeder, panel, categories)
  prove every at, below in shown.subfeeders {
    reduced_total(shown) >= reduced_total(below) and covers_all_below(below)
  } by {
    subpanel = panel.subpanels[at]
    feeders_still_cover(below, feeder.subfeeders[at], subpanel, categories)
    total_is_over_all_categories(below, feeder.subfeeders[at], subpanel, categories)
    prove every category in 0..categories.size {
      tenths_below(subpanel, categories, category) <= tenths_below(panel, categories, category)
    } by {
      feeders.wholes_grow_upward(panel, subpanel, categories, category)
    }
  }
}
