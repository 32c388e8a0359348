// Looks up the names in a description, and connects its panels into a building.
import graph
import ./building { Building, Load, Panel }
import ./demand { max_power }
import ./parser { Description }
import ./source { Mistake }

// The calculation recurses once for each level, so this keeps it well inside the stack.
const max_levels = 1_000

// A feeder to the panel at the position `subpanel`, and the line that asks for it.
data Link { line: Int, subpanel: Size }

pub fn connect(description: Description) -> Building {
  // A load whose category isn't defined always stops the run.
  claim if succeeds {
    every load in description.loads {
      any statement in description.categories { statement.category.name == load.category }
    }
  }

  categories = index_names(
    "category",
    description.categories.map(statement => (statement.category.name[..], statement.line)),
  )
  panels =
    index_names("panel", description.panels.map(statement => (statement.name[..], statement.line)))
  if panels.is_empty() {
    fail Mistake { line: 1, message: "this file describes no panels" }
  }

  loads = loads_by_panel(description, categories)
  links = links_by_panel(description, panels)
  refuse_cycles(description, links)
  Building {
    categories: description.categories.map(statement => statement.category),
    main_panels: find_main_panels(description, panels)
      .map(panel => { assemble(panel, description, loads, links, level: 1) }),
  }
}

// Takes each definition's name and line, and returns the position of each name.
fn index_names(what: Str, definitions: [(Str, Int)]) -> Map<Text, Size> {
  claim if succeeds {
    every name, at in result { at < definitions.size and definitions[at].0 == name }
  }

  var positions = Map<Text, Size>()
  for at, (name, line) in definitions {
    if positions.get(name) is some(first) {
      fail Mistake {
        line,
        message: "{what} '{name}' is already defined, on line {definitions[first].1}",
      }
    }

    positions[name] = at
  }

  positions
}

fn look_up(what: Str, name: Str, line: Int, positions: Map<Text, Size>) -> Size {
  positions.get(name) else fail Mistake { line, message: "{what} '{name}' isn't defined" }
}

fn loads_by_panel(description: Description, categories: Map<Text, Size>) -> List<List<Load>> {
  claim if succeeds {
    every load in description.loads { categories.has(load.category) }
  }

  var loads = List.filled(description.panels.size, List<Load>()), total = 0
  for load in description.loads {
    category = look_up("category", load.category, load.line, categories)
    total += load.power
    if total > max_power {
      fail Mistake {
        line: load.line,
        message: "the loads add up to more than {max_power.with_commas()} VA",
      }
    }

    loads[load.panel].push(Load { category, power: load.power, connection: load.connection })
  }

  loads
}

fn links_by_panel(description: Description, panels: Map<Text, Size>) -> List<List<Link>> {
  var links = List.filled(description.panels.size, List<Link>())
  for feed in description.feeds {
    subpanel = look_up("panel", feed.subpanel, feed.line, panels)
    links[feed.panel].push(Link { line: feed.line, subpanel })
  }

  links
}

// Blames the cycle's last line in the file, since that's the one that closes it.
fn refuse_cycles(description: Description, links: [List<Link>]) {
  subpanels = links.map(from_panel => from_panel.map(link => Int(link.subpanel)))
  _ = graph.Graph.of_lists(subpanels).reverse_toposort() catch cycle {
    ring = cycle.nodes.map(node => Int(node))
    lines = List.filled_by(ring.size, at => line_of(links[ring[at]], ring[(at + 1) % ring.size]))
    last = lines.find_max_by(line => line) else panic("a cycle has at least one panel")
    names = (ring[last + 1..] + ring[..last + 1]).map(panel => description.panels[panel].name)
    fail Mistake {
      line: lines[last],
      message: "panel '{names[0]}' contains itself: {names.join(" > ")} > {names[0]}",
    }
  }
}

fn line_of(links: [Link], subpanel: Int) -> Int {
  links.first_where(link => link.subpanel == subpanel)?.line else panic("a cycle follows links")
}

// Returns the panels that no other feeds. A second feeder to a panel would count its loads twice.
fn find_main_panels(description: Description, panels: Map<Text, Size>) -> List<Size> {
  var fed_on = Map<Text, Int>()
  for feed in description.feeds {
    if fed_on.get(feed.subpanel) is some(first) {
      fail Mistake {
        line: feed.line,
        message: "panel '{feed.subpanel}' already has a feeder, on line {first}",
      }
    }

    fed_on[feed.subpanel] = feed.line
  }

  panels.filter_map((name, panel) => if fed_on.has(name) { none } else { panel })
}

fn assemble(
  panel: Size,
  description: Description,
  loads: [List<Load>],
  links: [List<Link>],
  level: Int,
) -> Panel {
  subpanels = links[panel].map(link => {
    if level == max_levels {
      fail Mistake {
        line: link.line,
        message: "panels can't be nested more than {max_levels.with_commas()} deep",
      }
    }

    assemble(link.subpanel, description, loads, links, level + 1)
  })

  Panel { name: description.panels[panel].name, loads: loads[panel], subpanels }
}
