// What follows from the claims in kva.stet, for ALL LOADS and from one feeder to the next.
part of kva

// Whether the sum of some rows is no further from its figures in VA than that many rows can be.
spec fn is_near_sum(shown: [PerPhase<TenthsOfKva>], loads: [PerPhase<Va>], above: Int) -> Bool {
  a = 100 * shown.sum(tenths => tenths.a) - loads.sum(load => load.a)
  b = 100 * shown.sum(tenths => tenths.b) - loads.sum(load => load.b)
  c = 100 * shown.sum(tenths => tenths.c) - loads.sum(load => load.c)
  0 <= a + b + c <= most_above * loads.size
    and -most_below * loads.size <= min(a, min(b, c))
    and max(a, max(b, c)) <= above * loads.size
}

// How far ALL LOADS can be from its figures in VA, as README.md gives it.
pub proof fn roundings_add_up(shown: [Row<TenthsOfKva>], rows: [Row<Va>]) {
  require shown.size == rows.size
  require every at, row in rows { is_near_row(shown[at], row) }
  claim is_near_sum(shown.map(row => row.raw), rows.map(row => row.raw), most_above)
  claim is_near_sum(
    shown.map(row => row.reduced),
    rows.map(row => row.reduced),
    most_above_if_reduced,
  )
  decreases rows.size

  if not rows.is_empty() {
    roundings_add_up(shown[..shown.size - 1], rows[..rows.size - 1])
  }
}

// Totals keep their order in kVA, so in each category a feeder still covers those that it supplies.
pub proof fn a_larger_total_never_shows_less(larger: Row<Va>, smaller: Row<Va>) {
  require larger.reduced.total() >= smaller.reduced.total()
  require raises_phases_only_with_total(larger), raises_phases_only_with_total(smaller)
  claim convert_row(larger).reduced.total() >= convert_row(smaller).reduced.total()
}

// So it does in ALL LOADS, though the two feeders may add up the roundings of different categories.
pub proof fn feeders_still_cover(
  shown: Feeder<TenthsOfKva>,
  feeder: Feeder<Va>,
  panel: Panel,
  categories: [Category],
) {
  require is_right_feeder(feeder, panel, categories), is_near_feeder(shown, feeder)
  claim covers_all_below(shown)

  near_feeders_show_wholes(shown, feeder, panel, categories)
  feeders.wholes_cover_all_below(shown, panel, categories, 100)
}

proof fn near_feeders_show_wholes(
  shown: Feeder<TenthsOfKva>,
  feeder: Feeder<Va>,
  panel: Panel,
  categories: [Category],
) {
  require is_right_feeder(feeder, panel, categories), is_near_feeder(shown, feeder)
  claim shows_wholes(shown, panel, categories, 100)

  prove every row in feeder.rows {
    row.reduced.a + row.reduced.b + row.reduced.c == whole_below(panel, categories, row.category)
  }

  prove every at, subpanel in panel.subpanels {
    shows_wholes(shown.subfeeders[at], subpanel, categories, 100)
  } by {
    near_feeders_show_wholes(shown.subfeeders[at], feeder.subfeeders[at], subpanel, categories)
  }
}
