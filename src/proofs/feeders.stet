// The terms and lemmas that connect the steps in feeders.stet to its claims.
part of feeders

spec fn sixths_in(loads: [Load], subpanels: [Panel], category: Int, phase: Phase) -> Int {
  loads.sum(load => sixths_of(load, category, phase))
    + subpanels.sum(subpanel => sixths_below(subpanel, category, phase))
}

spec fn is_sum(
  sixths: PerPhase<SixthsOfVa>,
  loads: [Load],
  subpanels: [Panel],
  category: Int,
) -> Bool {
  sixths.a == sixths_in(loads, subpanels, category, :a)
    and sixths.b == sixths_in(loads, subpanels, category, :b)
    and sixths.c == sixths_in(loads, subpanels, category, :c)
}

proof fn tally_is_in_sixths(sixths: [PerPhase<SixthsOfVa>], loads: [Load]) {
  require every category, sum in sixths { tally.is_tally(sum, loads, category, equal_parts) }
  claim every category, sum in sixths { is_sum(sum, loads, [], category) }
}

spec fn is_load_below(sixths: PerPhase<SixthsOfVa>, panel: Panel, category: Int) -> Bool {
  sixths.a == sixths_below(panel, category, :a)
    and sixths.b == sixths_below(panel, category, :b)
    and sixths.c == sixths_below(panel, category, :c)
}

spec fn is_loaded(sixths: PerPhase<SixthsOfVa>) -> Bool { sixths.a + sixths.b + sixths.c > 0 }

spec fn is_row_for(row: Row<Va>, sixths: PerPhase<SixthsOfVa>, factor: Factor) -> Bool {
  total = (sixths.a + sixths.b + sixths.c) / 6
  reduced = row.reduced.a + row.reduced.b + row.reduced.c
  is_fair_split(row.raw, total, sixths)
    and is_reduction(reduced, factor, total)
    and is_fair_split(row.reduced, reduced, row.raw)
}

spec fn is_row_from(row: Row<Va>, sixths: [PerPhase<SixthsOfVa>], categories: [Category]) -> Bool {
  row.category < sixths.size
    and row.category < categories.size
    and is_row_for(row, sixths[row.category], categories[row.category].factor)
}

proof fn loads_divide_exactly(loads: [Load], category: Int) {
  claim loads.sum(load => sixths_of(load, category, :a))
      + loads.sum(load => sixths_of(load, category, :b))
      + loads.sum(load => sixths_of(load, category, :c))
    == 6 * loads.sum(load => if load.category == category { load.power } else { 0 })
}

// No power is lost or gained in dividing loads among their phases.
proof fn phases_hold_everything(panel: Panel, category: Int) {
  claim sixths_below(panel, category, :a)
      + sixths_below(panel, category, :b)
      + sixths_below(panel, category, :c)
    == 6 * raw_below(panel, category)

  loads_divide_exactly(panel.loads, category)
  prove every subpanel in panel.subpanels {
    sixths_below(subpanel, category, :a)
        + sixths_below(subpanel, category, :b)
        + sixths_below(subpanel, category, :c)
      == 6 * raw_below(subpanel, category)
  } by {
    phases_hold_everything(subpanel, category)
  }
}

proof fn row_is_right(row: Row<Va>, sixths: PerPhase<SixthsOfVa>, panel: Panel, factor: Factor) {
  require is_load_below(sixths, panel, row.category), is_row_for(row, sixths, factor)
  claim is_right_row(row, panel, factor)

  phases_hold_everything(panel, row.category)
}

proof fn rows_are_right(
  rows: [Row<Va>],
  sixths: [PerPhase<SixthsOfVa>],
  panel: Panel,
  categories: [Category],
) {
  require sixths.size == categories.size
  require every category, sum in sixths { is_load_below(sum, panel, category) }
  require rows.map(row => row.category)
    == range_list(0, sixths.size).filter(category => is_loaded(sixths[category]))
  require every row in rows { is_row_from(row, sixths, categories) }
  claim are_right_rows(rows, panel, categories)

  prove every category, sum in sixths { is_loaded(sum) == (raw_below(panel, category) > 0) } by {
    phases_hold_everything(panel, category)
  }

  prove every row in rows { is_right_row(row, panel, categories[row.category].factor) } by {
    row_is_right(row, sixths[row.category], panel, categories[row.category].factor)
  }
}

// A category's reduced whole on a panel's feeder, whether or not it has a row there.
pub spec fn whole_below(panel: Panel, categories: [Category], category: Int) -> Int {
  if not (0 <= category < categories.size) { return 0 }
  demand.reduction(categories[category].factor, raw_below(panel, category))
}

// The size in VA of the unit that's shown. With it, one proof serves the report in VA and in kVA.
type Step = Int where it >= 1

// A category's reduced whole in steps, rounded up.
spec fn steps_below(panel: Panel, categories: [Category], category: Int, step: Step) -> Int {
  (whole_below(panel, categories, category) + step - 1) / step
}

// From this feeder down, each category that has any load has a row, whose reduced total is its
// whole in steps.
pub spec fn shows_wholes<Unit>(
  feeder: Feeder<Unit>,
  panel: Panel,
  categories: [Category],
  step: Step,
) -> Bool {
  feeder.rows.map(row => row.category)
      == range_list(0, categories.size).filter(category => raw_below(panel, category) > 0)
    and (every row in feeder.rows {
      row.reduced.a + row.reduced.b + row.reduced.c
        == steps_below(panel, categories, row.category, step)
    })
    and feeder.subfeeders.size == panel.subpanels.size
    and every at, subpanel in panel.subpanels {
      shows_wholes(feeder.subfeeders[at], subpanel, categories, step)
    }
}

proof fn right_feeders_show_wholes(feeder: Feeder<Va>, panel: Panel, categories: [Category]) {
  require is_right_feeder(feeder, panel, categories)
  claim shows_wholes(feeder, panel, categories, 1)

  prove every at, subpanel in panel.subpanels {
    shows_wholes(feeder.subfeeders[at], subpanel, categories, 1)
  } by {
    right_feeders_show_wholes(feeder.subfeeders[at], subpanel, categories)
  }
}

// Summing over every category makes two feeders comparable, though they have different rows.
proof fn total_is_over_all_categories<Unit>(
  feeder: Feeder<Unit>,
  panel: Panel,
  categories: [Category],
  step: Step,
) {
  require shows_wholes(feeder, panel, categories, step)
  claim reduced_total(feeder) == range_list(0, categories.size)
    .sum(category => steps_below(panel, categories, category, step))

  filter_sum(
    range_list(0, categories.size),
    category => raw_below(panel, category) > 0,
    category => steps_below(panel, categories, category, step),
  )
  prove every category in 0..categories.size {
    raw_below(panel, category) > 0 or steps_below(panel, categories, category, step) == 0
  }
}

pub proof fn wholes_cover_all_below<Unit>(
  feeder: Feeder<Unit>,
  panel: Panel,
  categories: [Category],
  step: Step,
) {
  require shows_wholes(feeder, panel, categories, step)
  claim covers_all_below(feeder)

  total_is_over_all_categories(feeder, panel, categories, step)
  prove every at, subfeeder in feeder.subfeeders {
    reduced_total(feeder) >= reduced_total(subfeeder) and covers_all_below(subfeeder)
  } by {
    subpanel = panel.subpanels[at]
    wholes_cover_all_below(subfeeder, subpanel, categories, step)
    total_is_over_all_categories(subfeeder, subpanel, categories, step)
    prove every category in 0..categories.size {
      steps_below(subpanel, categories, category, step)
        <= steps_below(panel, categories, category, step)
    } by {
      // A panel's raw total includes its subpanel's, and the larger total counts no less.
      demand.more_load_never_counts_less(
        categories[category].factor,
        raw_below(subpanel, category),
        raw_below(panel, category),
      )
    }
  }
}
