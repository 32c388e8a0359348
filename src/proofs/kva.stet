// The terms and lemmas that connect the steps in kva.stet to its claims.
part of kva

// A category's reduced whole on a panel's feeder in tenths, whether or not it has a row there.
spec fn tenths_below(panel: Panel, categories: [Category], category: Int) -> Int {
  (whole_below(panel, categories, category) + 99) / 100
}

proof fn total_is_over_all_categories(
  shown: Feeder<TenthsOfKva>,
  feeder: Feeder<Va>,
  panel: Panel,
  categories: [Category],
) {
  require feeders.are_right_rows(feeder.rows, panel, categories), is_near_feeder(shown, feeder)
  claim reduced_total(shown)
    == range_list(0, categories.size).sum(category => tenths_below(panel, categories, category))

  prove every row in feeder.rows {
    row.reduced.a + row.reduced.b + row.reduced.c == whole_below(panel, categories, row.category)
  }

  prove every row in shown.rows {
    row.reduced.a + row.reduced.b + row.reduced.c == tenths_below(panel, categories, row.category)
  }

  prove shown.rows.map(row => row.category) == feeder.rows.map(row => row.category)

  filter_sum(
    range_list(0, categories.size),
    category => feeders.raw_below(panel, category) > 0,
    category => tenths_below(panel, categories, category),
  )
  prove every category in 0..categories.size {
    feeders.raw_below(panel, category) > 0 or tenths_below(panel, categories, category) == 0
  }
}
