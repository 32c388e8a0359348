// Why trees that are as written hold each panel, and so each load, exactly once.
//
// A panel appears once for each appearance of the panel that feeds it, and once more if it's a main
// panel. Following feeders upward ends at a main panel, since the feeds have no cycle.
part of wiring

spec fn name_at(description: Description, panel: Int) -> Str {
  if 0 <= panel < description.panels.size { description.panels[panel].name } else { "" }
}

spec fn has_single_feeders(description: Description) -> Bool {
  every at in 0..description.feeds.size { not is_second_feeder(description, at) }
}

// All that `connect` has checked about the panels and feeds, apart from cycles.
spec fn is_well_wired(description: Description) -> Bool {
  are_panels_distinct(description)
    and are_feeds_known(description)
    and has_single_feeders(description)
}

spec fn are_main_panels(panels: [Panel], description: Description) -> Bool {
  panels.map(panel => panel.name)
      == description.panels.map(panel => panel.name).filter(name => not is_fed(description, name))
    and every panel in panels { is_as_written(panel, description) }
}

spec fn count_named(panels: [Panel], name: Str) -> Int {
  panels.sum(panel => Int(panel.name == name))
}

proof fn subpanels_are_the_feeds(panel: Panel, description: Description, name: Str) {
  require is_as_written(panel, description)
  claim count_named(panel.subpanels, name) == description.feeds.sum(
    feed => Int(feed.panel == panel_named(description, panel.name) and feed.subpanel == name)
  )

  position = panel_named(description, panel.name)
  feeds = feeds_in(description, position)
  prove count_named(panel.subpanels, name) == feeds.sum(feed => Int(feed.subpanel == name))
}

proof fn an_unfed_panel_is_only_a_root(panel: Panel, description: Description, name: Str) {
  require is_as_written(panel, description), not is_fed(description, name)
  claim times_in(panel, name) == Int(panel.name == name)

  prove every subpanel in panel.subpanels {
    times_in(subpanel, name) == Int(subpanel.name == name)
  } by {
    an_unfed_panel_is_only_a_root(subpanel, description, name)
  }
}

proof fn a_fed_panel_follows_its_feeder(panel: Panel, description: Description, at: Int) {
  require is_as_written(panel, description),
    is_well_wired(description),
    0 <= at < description.feeds.size

  spec name = description.feeds[at].subpanel
  spec parent = name_at(description, description.feeds[at].panel)
  claim times_in(panel, name) == Int(panel.name == name) + times_in(panel, parent)

  subpanels_are_the_feeds(panel, description, name)

  // Only one feed has this name, so only the panel that it's written in has such a subpanel.
  prove count_named(panel.subpanels, name) == Int(panel.name == parent)
  prove every subpanel in panel.subpanels {
    times_in(subpanel, name) == Int(subpanel.name == name) + times_in(subpanel, parent)
  } by {
    a_fed_panel_follows_its_feeder(subpanel, description, at)
  }
}

proof fn main_panels_are_the_unfed(panels: [Panel], description: Description, at: Int) {
  require are_main_panels(panels, description),
    are_panels_distinct(description),
    0 <= at < description.panels.size

  spec name = description.panels[at].name
  claim count_named(panels, name) == Int(not is_fed(description, name))

  names = description.panels.map(panel => panel.name)
  filter_sum(names, other => not is_fed(description, other), other => Int(other == name))
  sum_differs_at(
    names,
    at,
    other => if not is_fed(description, other) { Int(other == name) } else { 0 },
    _ => 0,
  )
}

proof fn is_placed_once(panels: [Panel], description: Description, order: [u32], position: Int) {
  require are_main_panels(panels, description), is_well_wired(description)
  require is_feeding_order(order, description), 0 <= position < description.panels.size
  claim times_among(panels, description.panels[position].name) == 1
  decreases order.size - rank(order, position)

  name = description.panels[position].name
  main_panels_are_the_unfed(panels, description, position)
  if description.feeds.find_where(feed => feed.subpanel == name) is some(at) {
    parent = description.feeds[at].panel
    is_placed_once(panels, description, order, parent)
    prove every panel in panels {
      times_in(panel, name)
        == Int(panel.name == name) + times_in(panel, name_at(description, parent))
    } by {
      a_fed_panel_follows_its_feeder(panel, description, at)
    }
  } else {
    prove every panel in panels { times_in(panel, name) == Int(panel.name == name) } by {
      an_unfed_panel_is_only_a_root(panel, description, name)
    }
  }
}

proof fn each_panel_is_placed_once(panels: [Panel], description: Description) {
  require are_main_panels(panels, description), is_well_wired(description)
  require any order: List<u32> { is_feeding_order(order, description) }
  claim every panel in description.panels { times_among(panels, panel.name) == 1 }

  prove every at, panel in description.panels { times_among(panels, panel.name) == 1 } by {
    prove every order: List<u32> {
      if is_feeding_order(order, description) { times_among(panels, panel.name) == 1 }
    } by {
      is_placed_once(panels, description, order, at)
    }
  }
}

// What a load adds to a category below a panel: its size, for each appearance of its own panel.
spec fn part_below(
  panel: Panel,
  description: Description,
  load: LoadStatement,
  category: Int,
) -> Int {
  size_in(description, load, category) * times_in(panel, name_at(description, load.panel))
}

spec fn part_among(
  panels: [Panel],
  description: Description,
  load: LoadStatement,
  category: Int,
) -> Int {
  size_in(description, load, category) * times_among(panels, name_at(description, load.panel))
}

proof fn parts_add_up(panels: [Panel], description: Description, category: Int) {
  require every panel in panels {
    raw_below(panel, category)
      == description.loads.sum(load => part_below(panel, description, load, category))
  }

  claim panels.sum(panel => raw_below(panel, category))
    == description.loads.sum(load => part_among(panels, description, load, category))

  prove every load in description.loads {
    part_among(panels, description, load, category)
      == panels.sum(panel => part_below(panel, description, load, category))
  } by {
    sum_scaled(
      panels,
      size_in(description, load, category),
      panel => times_in(panel, name_at(description, load.panel)),
      panel => part_below(panel, description, load, category),
    )
  }

  sum_by_rows_or_columns(
    panels,
    description.loads,
    (panel, load) => part_below(panel, description, load, category),
    panel => raw_below(panel, category),
    load => part_among(panels, description, load, category),
  )
}

proof fn own_loads_are_written(panel: Panel, description: Description, category: Int) {
  require is_as_written(panel, description)

  spec position = panel_named(description, panel.name)
  claim panel.loads.sum(load => if load.category == category { load.power } else { 0 })
    == description.loads.sum(load => if load.panel == position {
      size_in(description, load, category)
    } else {
      0
    })

  prove panel.loads.map(load => if load.category == category { Int(load.power) } else { 0 })
    == loads_in(description, position).map(load => size_in(description, load, category))
  filter_sum(
    description.loads,
    load => load.panel == position,
    load => size_in(description, load, category),
  )
}

proof fn raw_load_is_written(panel: Panel, description: Description, category: Int) {
  require is_as_written(panel, description),
    are_panels_distinct(description),
    are_loads_placed(description)
  claim raw_below(panel, category)
    == description.loads.sum(load => part_below(panel, description, load, category))

  position = panel_named(description, panel.name)
  own_loads_are_written(panel, description, category)
  prove every subpanel in panel.subpanels {
    raw_below(subpanel, category)
      == description.loads.sum(load => part_below(subpanel, description, load, category))
  } by {
    raw_load_is_written(subpanel, description, category)
  }

  parts_add_up(panel.subpanels, description, category)
  prove every load in description.loads {
    part_below(panel, description, load, category)
      == (if load.panel == position { size_in(description, load, category) } else { 0 })
        + part_among(panel.subpanels, description, load, category)
  }
}

proof fn no_power_is_lost(panels: [Panel], description: Description) {
  require are_panels_distinct(description), are_loads_placed(description)
  require every panel in panels { is_as_written(panel, description) }
  require every panel in description.panels { times_among(panels, panel.name) == 1 }
  claim every category in 0..description.categories.size {
    panels.sum(panel => raw_below(panel, category))
      == description.loads.sum(load => size_in(description, load, category))
  }

  prove every category in 0..description.categories.size {
    panels.sum(panel => raw_below(panel, category))
      == description.loads.sum(load => size_in(description, load, category))
  } by {
    prove every panel in panels {
      raw_below(panel, category)
        == description.loads.sum(load => part_below(panel, description, load, category))
    } by {
      raw_load_is_written(panel, description, category)
    }

    parts_add_up(panels, description, category)
  }
}
