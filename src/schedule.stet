// Gives every feeder a rating, and compares that with what the feeder needs.
import ./building { Amperes, Building, Category, Panel, Voltages }
import ./currents {
  Currents, are_right_currents, are_right_tenths, exact_current, is_enough, is_largest,
}
import ./feeders
import ./phases { PerPhase, Phase }
import ./units { TenthsOfAmpere }

part proofs/schedule

pub table Status | label: Str {
  ok             | "ok"
  chosen         | "chosen"
  unrated        | "unrated"
  too_small      | "TOO SMALL"
}

pub data Rating { amperes: Amperes?, status: Status }

// A feeder's line of the schedule. `tenths` and `needs` are in tenths of an ampere.
pub data Entry {
  panel: Text,
  voltages: Voltages,
  tenths: PerPhase<TenthsOfAmpere>,
  needs: Size,
  rating: Rating,
  subfeeders: List<Entry>,
}

// Whether this is the smallest listed breaker that's enough, or the largest if none is.
spec fn is_best_breaker(amperes: Int, needs: Int, breakers: [Amperes]) -> Bool {
  is_listed = any listed in breakers { listed == amperes }
  if 10 * amperes >= needs {
    is_listed and every other in breakers { other >= amperes or 10 * other < needs }
  } else {
    is_listed and every other in breakers { other <= amperes }
  }
}

spec fn is_right_rating(rating: Rating, needs: Int, fixed: Amperes?, breakers: [Amperes]) -> Bool {
  amperes =
    rating.amperes else return fixed is none and breakers.is_empty() and rating.status is :unrated

  if fixed is none {
    is_best_breaker(amperes, needs, breakers)
      and rating.status == if 10 * amperes < needs { Status.too_small } else { Status.chosen }
  } else {
    fixed == amperes
      and rating.status == if 10 * amperes < needs { Status.too_small } else { Status.ok }
  }
}

// Every column is right for this panel, and so on for every panel below it.
pub spec fn is_right_entry(
  entry: Entry,
  panel: Panel,
  building: Building,
  voltages: Voltages,
) -> Bool {
  entry.panel == panel.name
    and entry.voltages == voltages
    and are_right_tenths(entry.tenths, panel, building.categories, voltages)
    and is_largest(entry.needs, entry.tenths, entry.subfeeders.map(below => below.needs))
    and is_right_rating(entry.rating, entry.needs, panel.rating, building.breakers)
    and entry.subfeeders.size == panel.subpanels.size
    and every at, subpanel in panel.subpanels {
      is_right_entry(entry.subfeeders[at], subpanel, building, voltages)
    }
}

spec fn none_needs_more(entry: Entry, limit: Int) -> Bool {
  entry.needs <= limit and every subfeeder in entry.subfeeders { none_needs_more(subfeeder, limit) }
}

// No feeder from this one down needs less than its exact current on any phase, or than a feeder at
// any depth below it.
pub spec fn needs_enough(entry: Entry, panel: Panel, categories: [Category]) -> Bool {
  none_needs_more(entry, entry.needs)
    and (every phase: Phase {
      is_enough(
        entry.needs,
        exact_current(panel, phase, categories, entry.voltages),
        entry.voltages,
      )
    })
    and entry.subfeeders.size == panel.subpanels.size
    and every at, subpanel in panel.subpanels {
      needs_enough(entry.subfeeders[at], subpanel, categories)
    }
}

spec fn is_undersized(entry: Entry) -> Bool {
  entry.rating.amperes is some(amperes) and 10 * amperes < entry.needs
}

// Whether this feeder, or any below it, has a rating below its needs, whatever its status says.
pub spec fn has_undersized(entry: Entry) -> Bool {
  is_undersized(entry) or any subfeeder in entry.subfeeders { has_undersized(subfeeder) }
}

// From this feeder down, the status is TOO SMALL just where the rating is below the needs.
pub spec fn warns_truly(entry: Entry) -> Bool {
  (entry.rating.status is :too_small) == is_undersized(entry)
    and every subfeeder in entry.subfeeders { warns_truly(subfeeder) }
}

// Returns the entry of each main panel. `supplies` has their voltages, by name.
pub fn draw_up(building: Building, supplies: Map<Text, Voltages>) -> List<Entry> {
  claim result.size == building.main_panels.size
  claim every at, panel in building.main_panels {
    supplies.get(panel.name) is some(voltages)
      and is_right_entry(result[at], panel, building, voltages)
  }

  claim every at, panel in building.main_panels {
    needs_enough(result[at], panel, building.categories)
  }

  claim every entry in result { warns_truly(entry) }

  main_feeders = feeders.calculate(building)
  entries = List.filled_by(building.main_panels.size, at => {
    panel = building.main_panels[at]
    voltages = supplies.get(panel.name) else panic("every main panel has a supply")
    drawn = currents.calculate(panel, main_feeders[at], building.categories, voltages)
    make_entry(panel, drawn, voltages, building)
  })

  prove every at, entry in entries {
    needs_enough(entry, building.main_panels[at], building.categories) and warns_truly(entry)
  } by {
    right_entries_are_safe(entry, building.main_panels[at], building, entry.voltages)
  }

  entries
}

fn make_entry(panel: Panel, drawn: Currents, voltages: Voltages, building: Building) -> Entry {
  proved require are_right_currents(drawn, panel, building.categories, voltages)
  claim is_right_entry(result, panel, building, voltages) and result.needs == drawn.needs

  Entry {
    panel: panel.name,
    voltages,
    tenths: drawn.tenths,
    needs: drawn.needs,
    rating: rate(drawn.needs, panel.rating, building.breakers),
    subfeeders: List.filled_by(
      panel.subpanels.size,
      at => make_entry(panel.subpanels[at], drawn.subfeeders[at], voltages, building),
    ),
  }
}

fn rate(needs: Size, fixed: Amperes?, breakers: [Amperes]) -> Rating {
  claim is_right_rating(result, needs, fixed, breakers)

  fixed_or_chosen = fixed else choose(needs, breakers)
  amperes = fixed_or_chosen else return Rating { amperes: none, status: :unrated }
  if 10 * amperes < needs { return Rating { amperes, status: :too_small } }
  Rating { amperes, status: if fixed is none { :chosen } else { :ok } }
}

// Returns the smallest breaker that's enough, or else the largest.
fn choose(needs: Size, breakers: [Amperes]) -> Amperes? {
  breakers.filter(amperes => 10 * amperes >= needs).min() else breakers.max()
}

// Whether any of these feeders, or any below them, has too small a rating.
pub fn has_too_small(entries: [Entry]) -> Bool {
  claim if every entry in entries { warns_truly(entry) } {
    result == any entry in entries { has_undersized(entry) }
  }

  entries.any(entry => entry.rating.status is :too_small or has_too_small(entry.subfeeders))
}
