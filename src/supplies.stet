// Matches the `supply` statements with the main panels.
import ./building { Voltages }
import ./parser { Description, SupplyStatement }
import ./source { Mistake }

// Returns the voltages of each main panel, by its name. Every main panel needs a supply, since one
// without may only be a subpanel whose `feed` was forgotten.
pub fn voltages_by_panel(description: Description) -> Map<Text, Voltages> {
  defined = Set.of(description.panels.map(panel => panel.name))
  fed_on = Map.of(description.feeds, feed => (feed.subpanel, feed.line))

  var supplied = Map<Text, SupplyStatement>()
  for supply in description.supplies {
    if not defined.has(supply.panel) { fail refusal(supply, "isn't defined") }
    if fed_on.get(supply.panel) is some(line) {
      fail refusal(supply, "can't have a supply, since another panel feeds it, on line {line}")
    }

    if supplied.get(supply.panel) is some(first) {
      fail refusal(supply, "already has a supply, on line {first.line}")
    }

    supplied[supply.panel] = supply
  }

  for panel in description.panels {
    if not fed_on.has(panel.name) and not supplied.has(panel.name) {
      fail Mistake {
        line: panel.line,
        message: "panel '{panel.name}' has no supply, and no panel feeds it",
      }
    }
  }

  Map.of(description.supplies, supply => (supply.panel, supply.voltages))
}

fn refusal(supply: SupplyStatement, reason: Str) -> Mistake {
  Mistake { line: supply.line, message: "panel '{supply.panel}' {reason}" }
}
