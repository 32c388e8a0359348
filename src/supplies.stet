// Matches the `supply` statements with the main panels.
import ./building { Voltages }
import ./meaning { are_supplies_sound, has_wrong_supply, is_fed, is_unsupplied, is_wrong_supply }
import ./parser { Description, SupplyStatement }
import ./source { Mistake }

// Every main panel needs a supply, since one without may only be a subpanel whose `feed` was
// forgotten.
pub fn verify(description: Description) {
  claim succeeds == are_supplies_sound(description)

  // The line that's named has the fault, and a wrong supply comes before a missing one.
  claim if fails mistake {
    if has_wrong_supply(description) {
      any at, supply in description.supplies {
        supply.line == mistake.line and is_wrong_supply(description, at)
      }
    } else {
      any panel in description.panels {
        panel.line == mistake.line and is_unsupplied(description, panel.name)
      }
    }
  }

  defined = Set.of(description.panels.map(panel => panel.name))
  fed_on = Map.of(description.feeds, feed => (feed.subpanel, feed.line))
  prove every name: Text { fed_on.has(name) == is_fed(description, name) }

  var supplied = Map<Text, SupplyStatement>()
  for at, supply in description.supplies {
    invariant every earlier in 0..at { not is_wrong_supply(description, earlier) }
    invariant every earlier in 0..at { supplied.has(description.supplies[earlier].panel) }
    invariant every name, _ in supplied {
      any earlier in 0..at { description.supplies[earlier].panel == name }
    }

    if not defined.has(supply.panel) { fail refusal(supply, "isn't defined") }
    if fed_on.get(supply.panel) is some(line) {
      fail refusal(supply, "can't have a supply, since another panel feeds it, on line {line}")
    }

    if supplied.get(supply.panel) is some(first) {
      fail refusal(supply, "already has a supply, on line {first.line}")
    }

    supplied[supply.panel] = supply
  }

  prove not has_wrong_supply(description)
  for panel in description.panels {
    prove is_unsupplied(description, panel.name)
      == (not fed_on.has(panel.name) and not supplied.has(panel.name))
    if not fed_on.has(panel.name) and not supplied.has(panel.name) {
      fail Mistake {
        line: panel.line,
        message: "panel '{panel.name}' has no supply, and no panel feeds it",
      }
    }
  }
}

// Returns the voltages of each main panel, by its name.
pub fn voltages_by_panel(description: Description) -> Map<Text, Voltages> {
  proved require are_supplies_sound(description)

  // Every main panel gets the voltages that were written for it.
  claim every supply in description.supplies { result.get(supply.panel) == supply.voltages }
  claim every panel in description.panels {
    is_fed(description, panel.name) or result.has(panel.name)
  }

  Map.of(description.supplies, supply => (supply.panel, supply.voltages))
}

fn refusal(supply: SupplyStatement, reason: Str) -> Mistake {
  Mistake { line: supply.line, message: "panel '{supply.panel}' {reason}" }
}
