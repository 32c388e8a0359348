// The terms and lemmas that connect the steps in currents.stet to its claims.
part of currents

spec fn parts_in(
  loads: [Load],
  subpanels: [Panel],
  category: Int,
  phase: Phase,
  voltages: Voltages,
) -> Int {
  loads.sum(load => parts_of(load, category, phase, voltages))
    + subpanels.sum(subpanel => parts_below(subpanel, category, phase, voltages))
}

spec fn is_sum(
  sum: PerPhase<PartsOfAmpere>,
  loads: [Load],
  subpanels: [Panel],
  category: Int,
  voltages: Voltages,
) -> Bool {
  sum.a == parts_in(loads, subpanels, category, :a, voltages)
    and sum.b == parts_in(loads, subpanels, category, :b, voltages)
    and sum.c == parts_in(loads, subpanels, category, :c, voltages)
}

proof fn tally_is_in_parts(raw: [PerPhase<PartsOfAmpere>], loads: [Load], voltages: Voltages) {
  require every category, sum in raw {
    tally.is_tally(sum, loads, category, parts_per_va(voltages))
  }

  claim every category, sum in raw { is_sum(sum, loads, [], category, voltages) }
}

spec fn is_drawn_below(
  sum: PerPhase<PartsOfAmpere>,
  panel: Panel,
  category: Int,
  voltages: Voltages,
) -> Bool {
  sum.a == parts_below(panel, category, :a, voltages)
    and sum.b == parts_below(panel, category, :b, voltages)
    and sum.c == parts_below(panel, category, :c, voltages)
}

spec fn term_of_row(row: Row<Va>, raw: [PerPhase<PartsOfAmpere>], phase: Phase) -> Term {
  parts = if row.category < raw.size { raw[row.category].on(phase) } else { 0 }
  Term {
    numerator: parts * (row.reduced.a + row.reduced.b + row.reduced.c),
    denominator: row.raw.a + row.raw.b + row.raw.c,
  }
}

spec fn terms_of_rows(rows: [Row<Va>], raw: [PerPhase<PartsOfAmpere>], phase: Phase) -> [Term] {
  rows.map(row => term_of_row(row, raw, phase))
}

// The report's rows have just the totals that the terms are defined by.
proof fn rows_give_the_terms(
  rows: [Row<Va>],
  raw: [PerPhase<PartsOfAmpere>],
  panel: Panel,
  categories: [Category],
  voltages: Voltages,
) {
  require feeders.are_right_rows(rows, panel, categories), raw.size == categories.size
  require every category, sum in raw { is_drawn_below(sum, panel, category, voltages) }
  claim every phase: Phase {
    terms_of_rows(rows, raw, phase) == exact_current(panel, phase, categories, voltages)
  }

  prove every row in rows {
    row.reduced.a + row.reduced.b + row.reduced.c == whole_below(panel, categories, row.category)
  }
}

pub proof fn more_is_enough(tenths: Int, more: Int, current: [Term], voltages: Voltages) {
  require is_rounded_up(tenths, current, voltages), tenths <= more
  claim is_enough(more, current, voltages)
}
