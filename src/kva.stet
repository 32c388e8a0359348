// Rounds the report's figures to tenths of a kVA.
import ./feeders { Feeder, Row }
import ./phases { PerPhase, Phase }

const tenth = 100  // in volt-amperes

// Whether so many tenths of a kVA are the least that cover a load in VA.
spec fn is_rounded_up(tenths: Int, load: Int) -> Bool { load <= 100 * tenths < load + 100 }

// Whether the phases can all be rounded up, and still add up to the rounded total.
spec fn can_round_all_up(load: PerPhase) -> Bool {
  tenths = (load.a + 99) / 100 + (load.b + 99) / 100 + (load.c + 99) / 100
  is_rounded_up(tenths, load.a + load.b + load.c)
}

// The same feeder, with its figures in tenths of a kVA. Only the categories' rows are rounded, so
// ALL LOADS is the sum of the figures that are printed.
pub fn convert(feeder: Feeder) -> Feeder {
  Feeder {
    panel: feeder.panel,
    rows: feeder.rows.map(row => convert_row(row)),
    subfeeders: feeder.subfeeders.map(subfeeder => convert(subfeeder)),
  }
}

fn convert_row(row: Row) -> Row {
  require row.reduced.total() > row.raw.total() or raises_no_phase(row)

  // A factor that doesn't raise the total shows no phase raised.
  claim if row.reduced.total() <= row.raw.total() {
    every phase: Phase { result.reduced.on(phase) <= result.raw.on(phase) }
  }

  raw = to_tenths(row.raw)
  reduced = to_tenths(row.reduced)
  if row.reduced.total() > row.raw.total() { return Row { ..row, raw, reduced } }
  Row { ..row, raw, reduced: keep_within(raw, reduced, row.reduced) }
}

// A phase that's rounded down raw but up reduced hands that tenth to one that shows less than its
// raw figure. The claim on `convert_row` shows that there's never a second tenth to hand over.
fn keep_within(raw: PerPhase, reduced: PerPhase, reduced_load: PerPhase) -> PerPhase {
  giver = Phase.all.first_where(phase => reduced.on(phase) > raw.on(phase)) else return reduced
  takers = Phase.all.filter(phase => reduced.on(phase) < raw.on(phase))
  taker = takers.min_by(phase => tenth * reduced.on(phase) - reduced_load.on(phase))
    else panic("the reduced total is no more than the raw total")

  PerPhase {
    a: reduced.a + Int(taker == :a) - Int(giver == :a),
    b: reduced.b + Int(taker == :b) - Int(giver == :b),
    c: reduced.c + Int(taker == :c) - Int(giver == :c),
  }
}

fn raises_no_phase(row: Row) -> Bool {
  row.reduced.a <= row.raw.a and row.reduced.b <= row.raw.b and row.reduced.c <= row.raw.c
}

// The total is rounded up. So is each phase, as far as the phases still add up to that total: those
// with the most above a whole tenth go first, and a tie goes to the earlier phase.
//
// This isn't `phases.share`, which could move a figure that's already a whole number of tenths.
fn to_tenths(load: PerPhase) -> PerPhase {
  claim is_rounded_up(result.a + result.b + result.c, load.a + load.b + load.c)
  claim if can_round_all_up(load) {
    every phase: Phase { is_rounded_up(result.on(phase), load.on(phase)) }
  }

  // No phase is shown more than 66 VA short, or a whole tenth over.
  claim every phase: Phase { -66 <= 100 * result.on(phase) - load.on(phase) < 100 }

  (a, b, c) = (load.a % tenth, load.b % tenth, load.c % tenth)
  raised_count = (a + b + c).ceil_div(tenth)

  // How many phases go before each.
  before_a = Int(b > a) + Int(c > a)
  before_b = Int(a >= b) + Int(c > b)
  before_c = Int(a >= c) + Int(b >= c)
  PerPhase {
    a: load.a / tenth + Int(before_a < raised_count),
    b: load.b / tenth + Int(before_b < raised_count),
    c: load.c / tenth + Int(before_c < raised_count),
  }
}

// Totals keep their order in kVA, so a feeder still covers the feeders that it supplies.
pub proof fn a_larger_total_never_shows_less(larger: PerPhase, smaller: PerPhase) {
  require larger.total() >= smaller.total()
  claim to_tenths(larger).total() >= to_tenths(smaller).total()
}
