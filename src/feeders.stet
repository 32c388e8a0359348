// Works out the raw and the reduced load on every feeder.
//
// Only raw loads are passed up from a panel to the one that feeds it.
import ./building { Building, Category, Load, Panel }
import ./demand { Factor, Power, is_reduction }
import ./phases { PerPhase, Phase, is_fair_split }
import ./tally { Weights }
import ./units { SixthsOfVa, Va }

part proofs/feeders

// One category's load on a feeder. `category` is as in a Load.
pub data Row<Unit> { category: Size, raw: PerPhase<Unit>, reduced: PerPhase<Unit> }

// The cable that supplies a panel. It has a row for each category that has any load below it.
pub data Feeder<Unit> { panel: Text, rows: List<Row<Unit>>, subfeeders: List<Feeder<Unit>> }

// The combined size of a category's loads, in a panel and in all the panels below it.
pub spec fn raw_below(panel: Panel, category: Int) -> Int {
  claim result >= 0

  panel.loads.sum(load => if load.category == category { load.power } else { 0 })
    + panel.subpanels.sum(subpanel => raw_below(subpanel, category))
}

// The part of a load that's on a phase, in sixths of a volt-ampere, if it's in the category.
pub spec fn sixths_of(load: Load, category: Int, phase: Phase) -> Int {
  if load.category != category or not load.connection.has(phase) { return 0 }
  match load.connection.phase_count() {
    1 => 6 * load.power
    2 => 3 * load.power
    else => 2 * load.power
  }
}

// The part of `raw_below` that's on a phase, in sixths of a volt-ampere.
pub spec fn sixths_below(panel: Panel, category: Int, phase: Phase) -> Int {
  panel.loads.sum(load => sixths_of(load, category, phase))
    + panel.subpanels.sum(subpanel => sixths_below(subpanel, category, phase))
}

// A row's raw figures add up to the raw load below the panel, and each is less than 1 VA from its
// phase's exact load. Its reduced figures are a fair split of what the factor makes of that total.
pub spec fn is_right_row(row: Row<Va>, panel: Panel, factor: Factor) -> Bool {
  total = raw_below(panel, row.category)
  reduced = row.reduced.a + row.reduced.b + row.reduced.c
  row.raw.a + row.raw.b + row.raw.c == total
    and -6 < 6 * row.raw.a - sixths_below(panel, row.category, :a) < 6
    and -6 < 6 * row.raw.b - sixths_below(panel, row.category, :b) < 6
    and -6 < 6 * row.raw.c - sixths_below(panel, row.category, :c) < 6
    and is_reduction(reduced, factor, total)
    and is_fair_split(row.reduced, reduced, row.raw)
}

// Each category that has any load below the panel has one row, and that row is right.
pub spec fn are_right_rows(rows: [Row<Va>], panel: Panel, categories: [Category]) -> Bool {
  rows.map(row => row.category)
      == range_list(0, categories.size).filter(category => raw_below(panel, category) > 0)
    and every row in rows {
      row.category < categories.size and is_right_row(row, panel, categories[row.category].factor)
    }
}

// The rows are right for this panel, and so on for every panel below it.
pub spec fn is_right_feeder(feeder: Feeder<Va>, panel: Panel, categories: [Category]) -> Bool {
  feeder.panel == panel.name
    and are_right_rows(feeder.rows, panel, categories)
    and feeder.subfeeders.size == panel.subpanels.size
    and every at, subpanel in panel.subpanels {
      is_right_feeder(feeder.subfeeders[at], subpanel, categories)
    }
}

// In no category is a feeder's reduced whole less than that of a feeder that it supplies.
pub proof fn a_feeder_covers_its_subfeeder(
  panel: Panel,
  row: Row<Va>,
  subpanel: Panel,
  subrow: Row<Va>,
  factor: Factor,
) {
  require panel.subpanels.has(subpanel) and row.category == subrow.category
  require is_right_row(row, panel, factor) and is_right_row(subrow, subpanel, factor)
  claim row.reduced.total() >= subrow.reduced.total()

  category = row.category

  // Both wholes come from raw totals by the same factor, and the larger total counts no less.
  demand.more_load_never_counts_less(
    factor,
    raw_below(subpanel, category),
    raw_below(panel, category),
  )
}

// The figure in the Total column of a feeder's reduced ALL LOADS.
pub spec fn reduced_total<Unit>(feeder: Feeder<Unit>) -> Int {
  feeder.rows.sum(row => row.reduced.a + row.reduced.b + row.reduced.c)
}

// No feeder from this one down has a smaller reduced total than a feeder that it supplies.
pub spec fn covers_all_below<Unit>(feeder: Feeder<Unit>) -> Bool {
  every subfeeder in feeder.subfeeders {
    reduced_total(feeder) >= reduced_total(subfeeder) and covers_all_below(subfeeder)
  }
}

// Returns the feeder of each main panel.
pub fn calculate(building: Building) -> List<Feeder<Va>> {
  claim result.size == building.main_panels.size
  claim every at, panel in building.main_panels {
    is_right_feeder(result[at], panel, building.categories)
  }

  claim every feeder in result { covers_all_below(feeder) }

  feeders = building.main_panels.map(panel => feed(panel, building.categories).feeder)
  prove every at, feeder in feeders { covers_all_below(feeder) } by {
    right_feeders_show_wholes(feeder, building.main_panels[at], building.categories)
    wholes_cover_all_below(feeder, building.main_panels[at], building.categories, 1)
  }

  feeders
}

// A load is divided equally among its phases.
const equal_parts = Weights<SixthsOfVa> { on_one: 6, on_two: 3, on_three: 2 }

// A feeder, and the raw load that it passes upward for each category.
data Fed { feeder: Feeder<Va>, sixths: List<PerPhase<SixthsOfVa>> }

fn feed(panel: Panel, categories: [Category]) -> Fed {
  claim is_right_feeder(result.feeder, panel, categories)
  claim result.sixths.size == categories.size
  claim every category, sixths in result.sixths { is_load_below(sixths, panel, category) }

  var sixths = tally.add_up(panel.loads, equal_parts, categories.size)
  var subfeeders = List<Feeder<Va>>()
  proof tally_is_in_sixths(sixths, panel.loads)
  for at, subpanel in panel.subpanels {
    invariant sixths.size == categories.size and subfeeders.size == at
    invariant every category, sum in sixths {
      is_sum(sum, panel.loads, panel.subpanels[..at], category)
    }

    Fed { feeder, sixths: below } = take feed(subpanel, categories)
    tally.add_to(edit sixths, below)
    subfeeders.push(feeder)
  }

  rows = make_rows(sixths, categories)
  proof rows_are_right(rows, sixths, panel, categories)
  Fed { feeder: Feeder { panel: panel.name, rows, subfeeders }, sixths }
}

fn make_rows(sixths: [PerPhase<SixthsOfVa>], categories: [Category]) -> List<Row<Va>> {
  claim result.map(row => row.category)
    == range_list(0, sixths.size).filter(category => is_loaded(sixths[category]))
  claim every row in result { is_row_from(row, sixths, categories) }

  var rows = List<Row<Va>>()
  for category, load in sixths {
    if load.total() > 0 {
      rows.push(make_row(category, load, categories[category].factor))
    }
  }

  rows
}

// The reduced whole is shared by the raw figures as they're printed, so that a reader can check it.
fn make_row(category: Size, sixths: PerPhase<SixthsOfVa>, factor: Factor) -> Row<Va> {
  claim result.category == category and is_row_for(result, sixths, factor)

  total: Power = sixths.total() / 6
  raw = phases.share(total, sixths)
  Row { category, raw, reduced: phases.share(factor.reduce(total), raw) }
}

// The raw load of all categories together.
pub fn Feeder.raw(self) -> PerPhase<Unit> {
  claim every phase: Phase { result.on(phase) == @rows.sum(row => row.raw.on(phase)) }

  total_of(@rows.map(row => row.raw))
}

// The reduced load of all categories together, which is what the cable has to carry.
pub fn Feeder.reduced(self) -> PerPhase<Unit> {
  claim every phase: Phase { result.on(phase) == @rows.sum(row => row.reduced.on(phase)) }
  claim result.a + result.b + result.c == reduced_total(self)

  total_of(@rows.map(row => row.reduced))
}

fn total_of<Unit>(amounts: [PerPhase<Unit>]) -> PerPhase<Unit> {
  PerPhase {
    a: amounts.sum(amount => amount.a),
    b: amounts.sum(amount => amount.b),
    c: amounts.sum(amount => amount.c),
  }
}
