// Gives every feeder a rating, and compares that with what the feeder needs.
import ./building { Amperes, Building, Panel, Voltages }
import ./currents { Currents }
import ./feeders
import ./phases { PerPhase }

pub table Status | label: Str {
  ok             | "ok"
  chosen         | "chosen"
  unrated        | "unrated"
  too_small      | "TOO SMALL"
}

pub data Rating { amperes: Amperes?, status: Status }

// A feeder's line of the schedule. `tenths` and `needs` are in tenths of an ampere.
pub data Entry {
  panel: Text,
  voltages: Voltages,
  tenths: PerPhase,
  needs: Size,
  rating: Rating,
  subfeeders: List<Entry>,
}

// Returns the entry of each main panel. `supplies` has their voltages, by name.
pub fn draw_up(building: Building, supplies: Map<Text, Voltages>) -> List<Entry> {
  main_feeders = feeders.calculate(building)
  List.filled_by(building.main_panels.size, at => {
    panel = building.main_panels[at]
    voltages = supplies.get(panel.name) else panic("every main panel has a supply")
    drawn = currents.calculate(panel, main_feeders[at], building.categories, voltages)
    make_entry(panel, drawn, voltages, building.breakers)
  })
}

fn make_entry(panel: Panel, drawn: Currents, voltages: Voltages, breakers: [Amperes]) -> Entry {
  Entry {
    panel: panel.name,
    voltages,
    tenths: drawn.tenths,
    needs: drawn.needs,
    rating: rate(drawn.needs, panel.rating, breakers),
    subfeeders: List.filled_by(
      panel.subpanels.size,
      at => make_entry(panel.subpanels[at], drawn.subfeeders[at], voltages, breakers),
    ),
  }
}

fn rate(needs: Size, fixed: Amperes?, breakers: [Amperes]) -> Rating {
  fixed_or_chosen = fixed else choose(needs, breakers)
  amperes = fixed_or_chosen else return Rating { amperes: none, status: :unrated }
  if 10 * amperes < needs { return Rating { amperes, status: :too_small } }
  Rating { amperes, status: if fixed is none { :chosen } else { :ok } }
}

// Returns the smallest breaker that's enough, or else the largest.
fn choose(needs: Size, breakers: [Amperes]) -> Amperes? {
  breakers.filter(amperes => 10 * amperes >= needs).min() else breakers.max()
}

// Whether any of these feeders, or any below them, has too small a rating.
pub fn has_too_small(entries: [Entry]) -> Bool {
  entries.any(entry => entry.rating.status is :too_small or has_too_small(entry.subfeeders))
}
