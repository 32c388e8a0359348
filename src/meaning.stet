// What a description's statements mean, as terms for the claims in wiring.stet. Nothing here runs,
// and nothing here calls the code that it judges.
import ./building { Load, Panel }
import ./parser { Description, FeedStatement, LoadStatement }

// The position of the panel that has this name, or -1 if there's none.
pub spec fn panel_named(description: Description, name: Str) -> Int {
  description.panels.find_where(statement => statement.name == name) else -1
}

// The position of the category that has this name, or -1 if there's none.
pub spec fn category_named(description: Description, name: Str) -> Int {
  description.categories.find_where(statement => statement.category.name == name) else -1
}

pub spec fn loads_in(description: Description, panel: Int) -> [LoadStatement] {
  description.loads.filter(load => load.panel == panel)
}

pub spec fn feeds_in(description: Description, panel: Int) -> [FeedStatement] {
  description.feeds.filter(feed => feed.panel == panel)
}

pub spec fn is_fed(description: Description, name: Str) -> Bool {
  any feed in description.feeds { feed.subpanel == name }
}

// There's one load for each statement, with that statement's category, size and phases.
pub spec fn are_loads_of(
  loads: [Load],
  statements: [LoadStatement],
  description: Description,
) -> Bool {
  loads.size == statements.size and every at, statement in statements {
    loads[at].category == category_named(description, statement.category)
      and loads[at].power == statement.power
      and loads[at].connection == statement.connection
  }
}

// The panel has just the loads and the subpanels that were written in it, in their order, and so
// does every panel below it.
pub spec fn is_as_written(panel: Panel, description: Description) -> Bool {
  position = panel_named(description, panel.name)
  feeds = feeds_in(description, position)
  position >= 0
    and are_loads_of(panel.loads, loads_in(description, position), description)
    and panel.subpanels.size == feeds.size
    and every at, subpanel in panel.subpanels {
      subpanel.name == feeds[at].subpanel and is_as_written(subpanel, description)
    }
}

// Whether `levels` feeds, one after another, lead down from the panel `outer` to the panel `inner`.
pub spec fn is_below(description: Description, inner: Int, outer: Int, levels: Int) -> Bool {
  if levels <= 0 { return inner == outer }
  any feed in description.feeds {
    panel_named(description, feed.subpanel) == inner
      and is_below(description, feed.panel, outer, levels - 1)
  }
}

// Whether the feed is written in the panel that it names, or in a panel at any depth below that.
pub spec fn is_in_cycle(description: Description, feed: FeedStatement) -> Bool {
  any levels: Size {
    is_below(description, feed.panel, panel_named(description, feed.subpanel), levels)
  }
}

// Whether an earlier feed names the same panel as the one at this position.
pub spec fn is_second_feeder(description: Description, at: Int) -> Bool {
  0 <= at < description.feeds.size and any earlier in 0..at {
    description.feeds[earlier].subpanel == description.feeds[at].subpanel
  }
}

// How many panels have this name, in the tree from this panel down.
pub spec fn times_in(panel: Panel, name: Str) -> Int {
  Int(panel.name == name) + panel.subpanels.sum(subpanel => times_in(subpanel, name))
}

pub spec fn times_among(panels: [Panel], name: Str) -> Int {
  panels.sum(panel => times_in(panel, name))
}

// A load's size if it's in the category, and otherwise 0.
pub spec fn size_in(description: Description, load: LoadStatement, category: Int) -> Int {
  if category_named(description, load.category) == category { load.power } else { 0 }
}
