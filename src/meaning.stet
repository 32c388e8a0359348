// What a description's statements mean, as terms for the claims in wiring.stet and supplies.stet.
// Nothing here runs, and nothing here calls the code that it judges.
import ./building { Load, Panel }
import ./parser { Description, FeedStatement, LoadStatement }
import ./source { Mistake }

// The position of the panel that has this name, or -1 if there's none.
pub spec fn panel_named(description: Description, name: Str) -> Int {
  description.panels.find_where(statement => statement.name == name) else -1
}

// The position of the category that has this name, or -1 if there's none.
pub spec fn category_named(description: Description, name: Str) -> Int {
  description.categories.find_where(statement => statement.category.name == name) else -1
}

pub spec fn loads_in(description: Description, panel: Int) -> [LoadStatement] {
  description.loads.filter(load => load.panel == panel)
}

pub spec fn feeds_in(description: Description, panel: Int) -> [FeedStatement] {
  description.feeds.filter(feed => feed.panel == panel)
}

pub spec fn is_fed(description: Description, name: Str) -> Bool {
  any feed in description.feeds { feed.subpanel == name }
}

// There's one load for each statement, with that statement's category, size and phases.
pub spec fn are_loads_of(
  loads: [Load],
  statements: [LoadStatement],
  description: Description,
) -> Bool {
  loads.size == statements.size and every at, statement in statements {
    loads[at].category == category_named(description, statement.category)
      and loads[at].power == statement.power
      and loads[at].connection == statement.connection
  }
}

// The panel has just the rating, the loads and the subpanels that were written in it, in their
// order, and so does every panel below it.
pub spec fn is_as_written(panel: Panel, description: Description) -> Bool {
  position = panel_named(description, panel.name)
  feeds = feeds_in(description, position)
  position >= 0
    and panel.rating == description.panels[position].rating?.amperes
    and are_loads_of(panel.loads, loads_in(description, position), description)
    and panel.subpanels.size == feeds.size
    and every at, subpanel in panel.subpanels {
      subpanel.name == feeds[at].subpanel and is_as_written(subpanel, description)
    }
}

// Whether `levels` feeds, one after another, lead down from the panel `outer` to the panel `inner`.
pub spec fn is_below(description: Description, inner: Int, outer: Int, levels: Int) -> Bool {
  if levels <= 0 { return inner == outer }
  any feed in description.feeds {
    panel_named(description, feed.subpanel) == inner
      and is_below(description, feed.panel, outer, levels - 1)
  }
}

// Whether the feed is written in the panel that it names, or in a panel at any depth below that.
pub spec fn is_in_cycle(description: Description, feed: FeedStatement) -> Bool {
  any levels: Size {
    is_below(description, feed.panel, panel_named(description, feed.subpanel), levels)
  }
}

// Whether an earlier feed names the same panel as the one at this position.
pub spec fn is_second_feeder(description: Description, at: Int) -> Bool {
  0 <= at < description.feeds.size and any earlier in 0..at {
    description.feeds[earlier].subpanel == description.feeds[at].subpanel
  }
}

// How many panels have this name, in the tree from this panel down.
pub spec fn times_in(panel: Panel, name: Str) -> Int {
  Int(panel.name == name) + panel.subpanels.sum(subpanel => times_in(subpanel, name))
}

pub spec fn times_among(panels: [Panel], name: Str) -> Int {
  panels.sum(panel => times_in(panel, name))
}

// A load's size if it's in the category, and otherwise 0.
pub spec fn size_in(description: Description, load: LoadStatement, category: Int) -> Int {
  if category_named(description, load.category) == category { load.power } else { 0 }
}

pub spec fn is_repeated_category(description: Description, at: Int) -> Bool {
  0 <= at < description.categories.size
    and category_named(description, description.categories[at].category.name) != at
}

pub spec fn is_repeated_panel(description: Description, at: Int) -> Bool {
  0 <= at < description.panels.size and panel_named(description, description.panels[at].name) != at
}

// The limit is repeated from NOTES.md, so that a slip in the code's constant doesn't change it.
pub spec fn are_too_large(loads: [LoadStatement]) -> Bool {
  loads.sum(load => load.power) > 1_000_000_000_000
}

// Whether the feed would supply a panel that's 1,001 deep.
pub spec fn is_too_deep(description: Description, feed: FeedStatement) -> Bool {
  any top in 0..description.panels.size { is_below(description, feed.panel, top, 999) }
}

pub spec fn has_undefined_category(description: Description, load: LoadStatement) -> Bool {
  category_named(description, load.category) < 0
}

pub spec fn has_repeated_category(description: Description) -> Bool {
  opaque

  any at in 0..description.categories.size { is_repeated_category(description, at) }
}

pub spec fn blames_a_repeated_category(mistake: Mistake, description: Description) -> Bool {
  opaque

  any at, category in description.categories {
    category.line == mistake.line and is_repeated_category(description, at)
  }
}

pub spec fn has_repeated_panel(description: Description) -> Bool {
  opaque

  any at in 0..description.panels.size { is_repeated_panel(description, at) }
}

pub spec fn blames_a_repeated_panel(mistake: Mistake, description: Description) -> Bool {
  opaque

  any at, panel in description.panels {
    panel.line == mistake.line and is_repeated_panel(description, at)
  }
}

// The load on the mistake's line uses the undefined category that the message names, or it takes
// the total past the limit.
pub spec fn blames_a_load(mistake: Mistake, description: Description) -> Bool {
  opaque

  any at, load in description.loads {
    load.line == mistake.line
      and if has_undefined_category(description, load) {
        mistake.message == "category '{load.category}' isn't defined"
      } else {
        mistake.message.starts_with("the loads add up")
          and are_too_large(description.loads[..at + 1])
          and not are_too_large(description.loads[..at])
      }
  }
}

pub spec fn has_bad_load(description: Description) -> Bool {
  opaque

  are_too_large(description.loads)
    or any load in description.loads { has_undefined_category(description, load) }
}

pub spec fn has_undefined_panel(description: Description) -> Bool {
  opaque

  any feed in description.feeds { panel_named(description, feed.subpanel) < 0 }
}

pub spec fn blames_an_undefined_panel(mistake: Mistake, description: Description) -> Bool {
  opaque

  any feed in description.feeds {
    feed.line == mistake.line and panel_named(description, feed.subpanel) < 0
  }
}

pub spec fn has_cycle(description: Description) -> Bool {
  opaque

  any feed in description.feeds { is_in_cycle(description, feed) }
}

pub spec fn blames_a_cycle(mistake: Mistake, description: Description) -> Bool {
  opaque

  any feed in description.feeds { feed.line == mistake.line and is_in_cycle(description, feed) }
}

pub spec fn has_second_feeder(description: Description) -> Bool {
  opaque

  any at in 0..description.feeds.size { is_second_feeder(description, at) }
}

pub spec fn blames_a_second_feeder(mistake: Mistake, description: Description) -> Bool {
  opaque

  any at, feed in description.feeds {
    feed.line == mistake.line and is_second_feeder(description, at)
  }
}

pub spec fn blames_the_depth(mistake: Mistake, description: Description) -> Bool {
  opaque

  any feed in description.feeds { feed.line == mistake.line and is_too_deep(description, feed) }
}

// The description really has a fault, and the mistake's line is that of a statement which has it.
// The kinds of fault are in the order that they're reported. Their terms are opaque, so that the
// proof of `connect` only has to put its steps' claims together.
pub spec fn is_right_mistake(mistake: Mistake, description: Description) -> Bool {
  if has_repeated_category(description) {
    blames_a_repeated_category(mistake, description)
  } else if has_repeated_panel(description) {
    blames_a_repeated_panel(mistake, description)
  } else if description.panels.is_empty() {
    mistake.line == 1
  } else if has_bad_load(description) {
    blames_a_load(mistake, description)
  } else if has_undefined_panel(description) {
    blames_an_undefined_panel(mistake, description)
  } else if has_cycle(description) {
    blames_a_cycle(mistake, description)
  } else if has_second_feeder(description) {
    blames_a_second_feeder(mistake, description)
  } else {
    blames_the_depth(mistake, description)
  }
}

// Whether the supply at this position is for a panel that's undefined, is fed, or has one already.
pub spec fn is_wrong_supply(description: Description, at: Int) -> Bool {
  if not (0 <= at < description.supplies.size) { return false }
  name = description.supplies[at].panel
  panel_named(description, name) < 0
    or is_fed(description, name)
    or any earlier in 0..at { description.supplies[earlier].panel == name }
}

pub spec fn has_wrong_supply(description: Description) -> Bool {
  any at in 0..description.supplies.size { is_wrong_supply(description, at) }
}

// Whether the panel has neither a feeder nor a supply.
pub spec fn is_unsupplied(description: Description, name: Str) -> Bool {
  not is_fed(description, name) and every supply in description.supplies { supply.panel != name }
}

// Whether no supply is wrong or missing.
pub spec fn are_supplies_sound(description: Description) -> Bool {
  not has_wrong_supply(description)
    and every panel in description.panels { not is_unsupplied(description, panel.name) }
}
