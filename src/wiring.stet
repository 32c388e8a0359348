// Looks up the names in a description, and connects its panels into a building.
import graph
import ./building { Building, Load, Panel }
import ./demand { max_power }
import ./feeders { raw_below }
import ./meaning {
  are_loads_of, category_named, feeds_in, is_as_written, is_below, is_fed, is_in_cycle,
  is_right_mistake, is_second_feeder, loads_in, panel_named, size_in, times_among, times_in,
}
import ./parser { Description, FeedStatement, LoadStatement }
import ./source { Mistake }

part proofs/wiring, proofs/placing

// The calculation recurses once for each level, so this keeps it well inside the stack.
const max_levels = 1_000

// A feeder to the panel at the position `subpanel`, and the line that asks for it.
data Link { line: Int, subpanel: Size }

pub fn connect(description: Description) -> Building {
  // A load whose category isn't defined always stops the run.
  claim if succeeds {
    every load in description.loads {
      any statement in description.categories { statement.category.name == load.category }
    }
  }

  // So does a panel that contains itself, and a second feeder to a panel.
  claim if succeeds {
    every at, feed in description.feeds {
      not is_in_cycle(description, feed) and not is_second_feeder(description, at)
    }
  }

  // The building has the categories that were written, and a tree for each panel that isn't fed.
  claim if succeeds {
    result.categories == description.categories.map(statement => statement.category)
      and result.main_panels.map(panel => panel.name)
        == description.panels.map(panel => panel.name).filter(name => not is_fed(description, name))
      and every panel in result.main_panels { is_as_written(panel, description) }
  }

  // It has just the breakers that were listed.
  claim if succeeds {
    if description.breakers is some(listed) {
      result.breakers == listed.sizes
    } else {
      result.breakers.is_empty()
    }
  }

  // Every panel is in those trees exactly once, and so each load is too.
  claim if succeeds {
    (every load in description.loads { load.panel < description.panels.size })
      and every panel in description.panels { times_among(result.main_panels, panel.name) == 1 }
  }

  // No power is lost or counted twice: in each category, the main panels carry all that's written.
  claim if succeeds {
    every category in 0..result.categories.size {
      result.main_panels.sum(panel => raw_below(panel, category))
        == description.loads.sum(load => size_in(description, load, category))
    }
  }

  // A sound description is never refused, and the line that's named has the fault.
  claim if fails mistake { is_right_mistake(mistake, description) }

  categories = index_categories(description)
  panels = index_panels(description)
  if panels.is_empty() {
    fail Mistake { line: 1, message: "this file describes no panels" }
  }

  loads = loads_by_panel(description, categories)
  links = links_by_panel(description, panels)
  refuse_cycles(description, links)
  main_panels = assemble_all(find_main_panels(description), description, loads, links)

  proof each_panel_is_placed_once(main_panels, description)
  proof no_power_is_lost(main_panels, description)
  Building {
    categories: description.categories.map(statement => statement.category),
    main_panels,
    breakers: description.breakers?.sizes else [],
  }
}

fn index_categories(description: Description) -> Map<Text, Size> {
  claim if succeeds { indexes_categories(result, description) }
  claim fails == meaning.has_repeated_category(description)
  claim if fails mistake { meaning.blames_a_repeated_category(mistake, description) }

  index_names(
    "category",
    description.categories.map(statement => (statement.category.name[..], statement.line)),
  )
}

fn index_panels(description: Description) -> Map<Text, Size> {
  claim if succeeds {
    indexes_panels(result, description) and are_panels_distinct(description)
  }

  claim fails == meaning.has_repeated_panel(description)
  claim if fails mistake { meaning.blames_a_repeated_panel(mistake, description) }

  index_names("panel", description.panels.map(statement => (statement.name[..], statement.line)))
}

// Takes each definition's name and line, and returns the position of each name.
fn index_names(what: Str, definitions: [(Str, Int)]) -> Map<Text, Size> {
  claim if succeeds {
    every name, at in result { at < definitions.size and definitions[at].0 == name }
  }

  claim if succeeds {
    every at, definition in definitions { result.get(definition.0) == at }
  }

  claim if fails mistake {
    any at, definition in definitions {
      definition.1 == mistake.line and any first in 0..at { definitions[first].0 == definition.0 }
    }
  }

  var positions = Map<Text, Size>()
  for at, (name, line) in definitions {
    invariant every earlier, position in positions {
      position < at and definitions[position].0 == earlier
    }

    if positions.get(name) is some(first) {
      fail Mistake {
        line,
        message: "{what} '{name}' is already defined, on line {definitions[first].1}",
      }
    }

    positions[name] = at
  }

  positions
}

fn look_up(what: Str, name: Str, line: Int, positions: Map<Text, Size>) -> Size {
  positions.get(name) else fail Mistake { line, message: "{what} '{name}' isn't defined" }
}

fn loads_by_panel(description: Description, categories: Map<Text, Size>) -> List<List<Load>> {
  proved require indexes_categories(categories, description)
  claim if succeeds {
    every load in description.loads { categories.has(load.category) }
  }

  claim if succeeds {
    are_loads_by_panel(result, description) and are_loads_placed(description)
  }

  claim if fails mistake { meaning.blames_a_load(mistake, description) }
  claim fails == meaning.has_bad_load(description)

  var loads = List.filled(description.panels.size, List<Load>()), total = 0
  for at, load in description.loads {
    invariant total == description.loads[..at].sum(earlier => earlier.power) and total <= max_power
    invariant every panel, own in loads {
      are_loads_of(
        own,
        description.loads[..at].filter(earlier => earlier.panel == panel),
        description,
      )
    }

    category = look_up("category", load.category, load.line, categories)
    total += load.power
    if total > max_power {
      fail Mistake {
        line: load.line,
        message: "the loads add up to more than {max_power.with_commas()} VA",
      }
    }

    loads[load.panel].push(Load { category, power: load.power, connection: load.connection })
  }

  loads
}

fn links_by_panel(description: Description, panels: Map<Text, Size>) -> List<List<Link>> {
  proved require indexes_panels(panels, description)
  claim if succeeds {
    are_links_by_panel(result, description) and are_feeds_known(description)
  }

  claim fails == meaning.has_undefined_panel(description)
  claim if fails mistake { meaning.blames_an_undefined_panel(mistake, description) }

  var links = List.filled(description.panels.size, List<Link>())
  for at, feed in description.feeds {
    invariant every panel, own in links {
      are_links_of(
        own,
        description.feeds[..at].filter(earlier => earlier.panel == panel),
        description,
      )
    }

    subpanel = look_up("panel", feed.subpanel, feed.line, panels)
    links[feed.panel].push(Link { line: feed.line, subpanel })
  }

  links
}

// Blames the cycle's last line in the file, since that's the one that closes it.
fn refuse_cycles(description: Description, links: [List<Link>]) {
  proved require are_links_by_panel(links, description), are_feeds_known(description)
  claim if succeeds {
    every feed in description.feeds { not is_in_cycle(description, feed) }
  }

  claim if succeeds {
    any order: List<u32> { is_feeding_order(order, description) }
  }

  claim fails == meaning.has_cycle(description)
  claim if fails mistake { meaning.blames_a_cycle(mistake, description) }

  var edges = List<(Int, Int)>()
  for panel, own in links {
    invariant every earlier in 0..panel {
      every link in links[earlier] { edges.has((earlier, link.subpanel)) }
    }

    edges.append(own.map(link => (Int(panel), Int(link.subpanel))))
  }

  feeding =
    graph.Graph.from_edges(links.size, edges) else panic("each link joins two of the panels")
  order = feeding.reverse_toposort() catch cycle {
    ring = cycle.nodes.map(node => Int(node))
    lines = List.filled_by(ring.size, at => line_of(links[ring[at]], ring[(at + 1) % ring.size]))
    last = lines.find_max_by(line => line) else panic("a cycle has at least one panel")
    proof a_ring_is_a_cycle(ring, lines, last, links, description)
    names = (ring[last + 1..] + ring[..last + 1]).map(panel => description.panels[panel].name)
    fail Mistake {
      line: lines[last],
      message: "panel '{names[0]}' contains itself: {names.join(" > ")} > {names[0]}",
    }
  }

  prove every feed in description.feeds {
    rank(order, panel_named(description, feed.subpanel)) < rank(order, feed.panel)
  } by {
    link_of(feed, links, description)
    prove feeding.has_edge(feed.panel, u32.wrap(panel_named(description, feed.subpanel)))
    prove rank(order, feed.panel) < order.size
    prove feeding.all_successors_in(feed.panel, order, rank(order, feed.panel))
  }

  proof ordered_feeds_have_no_cycle(description, order)
}

fn line_of(links: [Link], subpanel: Int) -> Int {
  links.first_where(link => link.subpanel == subpanel)?.line else panic("a cycle follows links")
}

// Returns the panels that no other feeds. A second feeder to a panel would count its loads twice.
fn find_main_panels(description: Description) -> List<Size> {
  claim if succeeds {
    (every at in result { at < description.panels.size })
      and result.map(at => description.panels[at].name)
        == description.panels.map(panel => panel.name).filter(name => not is_fed(description, name))
  }

  claim if succeeds {
    every at in 0..description.feeds.size { not is_second_feeder(description, at) }
  }

  claim fails == meaning.has_second_feeder(description)
  claim if fails mistake { meaning.blames_a_second_feeder(mistake, description) }

  var fed_on = Map<Text, Int>()
  for at, feed in description.feeds {
    invariant every name, _ in fed_on {
      any earlier in 0..at { description.feeds[earlier].subpanel == name }
    }

    if fed_on.get(feed.subpanel) is some(first) {
      fail Mistake {
        line: feed.line,
        message: "panel '{feed.subpanel}' already has a feeder, on line {first}",
      }
    }

    fed_on[feed.subpanel] = feed.line
  }

  prove every name: Text { fed_on.has(name) == is_fed(description, name) }
  var main_panels = List<Size>()
  for at, panel in description.panels {
    invariant main_panels.map(earlier => description.panels[earlier].name)
      == description.panels[..at]
        .map(earlier => earlier.name)
        .filter(name => not is_fed(description, name))

    if not fed_on.has(panel.name) { main_panels.push(at) }
  }

  main_panels
}

fn assemble_all(
  main_panels: [Size],
  description: Description,
  loads: [List<Load>],
  links: [List<Link>],
) -> List<Panel> {
  proved require are_panels_distinct(description),
    every at in main_panels { at < description.panels.size }
  proved require are_loads_by_panel(loads, description), are_links_by_panel(links, description)
  claim if succeeds {
    result.map(panel => panel.name) == main_panels.map(at => description.panels[at].name)
      and every panel in result { is_as_written(panel, description) }
  }

  claim if fails mistake { meaning.blames_the_depth(mistake, description) }

  main_panels.map(panel => assemble(panel, description, loads, links, level: 1))
}

fn assemble(
  panel: Size,
  description: Description,
  loads: [List<Load>],
  links: [List<Link>],
  level: Int,
) -> Panel {
  proved require panel < description.panels.size, are_panels_distinct(description)
  proved require are_loads_by_panel(loads, description), are_links_by_panel(links, description)
  proved require level >= 1,
    any top in 0..description.panels.size { is_below(description, panel, top, level - 1) }
  claim if succeeds {
    result.name == description.panels[panel].name and is_as_written(result, description)
  }

  claim if fails mistake { meaning.blames_the_depth(mistake, description) }

  prove every link in links[panel] { is_link_of(link, panel, description) }

  subpanels = links[panel].map(link => {
    if level == max_levels {
      fail Mistake {
        line: link.line,
        message: "panels can't be nested more than {max_levels.with_commas()} deep",
      }
    }

    assemble(link.subpanel, description, loads, links, level + 1)
  })

  statement = description.panels[panel]
  Panel { name: statement.name, rating: statement.rating?.amperes, loads: loads[panel], subpanels }
}
