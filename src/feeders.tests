import ./building { Connection }
import ./demand { Tier }
import ./helpers { percent }

// The first 10 kVA of outlets count in full and the rest at half. Motors count in full.
const categories: List<Category> = [
  Category {
    name: "outlets",
    factor: Factor([Tier { up_to: 10_000, rate: percent(100) }], rest: percent(50)),
  },
  Category { name: "motors", factor: Factor([], rest: percent(100)) },
]

const on_a = Connection { a: true }
const on_b = Connection { b: true }
const on_all = Connection { a: true, b: true, c: true }

fn outlets(power: Power, connection: Connection) -> Load { Load { category: 0, power, connection } }

fn motor(power: Power, connection: Connection) -> Load { Load { category: 1, power, connection } }

fn feeder_of(panel: Panel) -> Feeder<Va> {
  calculate(Building { categories, main_panels: [panel] })[0]
}

test "a factor applies to the raw loads below, and not to their reduced subtotals" {
  floor = Panel { name: "Floor", loads: [outlets(30_000, on_a)] }
  feeder = feeder_of(Panel { name: "Main", subpanels: [floor, floor] })

  expect feeder.subfeeders[0].reduced() == PerPhase { a: 20_000 }
  expect feeder.raw() == PerPhase { a: 60_000 }

  // Reducing the two subtotals again would give 25,000, and adding them would give 40,000.
  expect feeder.reduced() == PerPhase { a: 35_000 }
}

test "the total of all phases decides which tiers are reached" {
  feeder = feeder_of(Panel { name: "Main", loads: [outlets(9_000, on_a), outlets(3_000, on_b)] })
  expect feeder.reduced() == PerPhase { a: 8_250, b: 2_750 }
}

test "a category's reduction stays on the phases that it loads" {
  feeder = feeder_of(Panel { name: "Main", loads: [outlets(30_000, on_a), motor(5_000, on_b)] })
  expect feeder.reduced() == PerPhase { a: 20_000, b: 5_000 }
}

test "rounding in one panel isn't passed up to the next" {
  pump = Panel { name: "Pump", loads: [motor(1_000, on_all)] }
  feeder = feeder_of(Panel { name: "Main", subpanels: [pump, pump, pump] })

  expect feeder.subfeeders[0].raw() == PerPhase { a: 334, b: 333, c: 333 }
  expect feeder.raw() == PerPhase { a: 1_000, b: 1_000, c: 1_000 }
}

test "a category with no load has no row" {
  expect feeder_of(Panel { name: "Spare", loads: [motor(0, on_a)] }).rows.is_empty()
}
