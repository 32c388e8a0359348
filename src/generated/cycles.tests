// Cycles and second feeders, among panels that feed each other in any way.
import ../interpreter
import ./plans { PanelNumber, panel_count }

data PlanFeed { from: PanelNumber, to: PanelNumber }

fn leads_to(feeds: [PlanFeed], start: Int, goal: Int) -> Bool {
  var reached = Set.of([start])
  for _ in 0..panel_count {
    for feed in feeds {
      if reached.has(feed.from) { _ = reached.add(feed.to) }
    }
  }

  reached.has(goal)
}

test "any feeds are accepted if they form trees, and otherwise a guilty line is named" (
  feeds: List<PlanFeed>,
) {
  var lines = List<Text>(), feed_on_line = Map<Int, PlanFeed>()
  for panel in 0..panel_count {
    lines.push("panel P{panel} \{")
    for feed in feeds.filter(feed => feed.from == panel) {
      lines.push("feed P{feed.to}")
      feed_on_line[lines.size] = feed
    }

    lines.push("}")
  }

  has_cycle = feeds.any(feed => leads_to(feeds, feed.to, feed.from))
  report = interpreter.interpret(lines.join("\n")).text catch mistake {
    blamed = feed_on_line.get(mistake.line) else panic("only a feed can be wrong")
    if has_cycle {
      expect leads_to(feeds, blamed.to, blamed.from)
      expect mistake.message.starts_with("panel 'P{blamed.to}' contains itself: ")
    } else {
      expect feed_on_line.any((line, feed) => line < mistake.line and feed.to == blamed.to)
      expect mistake.message.starts_with("panel 'P{blamed.to}' already has a feeder")
    }

    return
  }

  expect not has_cycle and Set.of(feeds.map(feed => feed.to)).size == feeds.size
  for panel in 0..panel_count { expect report.count("Feeder to P{panel},") == 1 }
}
