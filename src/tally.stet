// Adds up raw loads by category and by phase: as power for feeders.stet, and as current for
// currents.stet.
import ./building { Load, max_volts_or_amperes }
import ./phases { PerPhase, Phase }

// What each VA of a load puts on each of its phases, by how many phases it's on.
pub data Weights<Unit> { on_one: Weight, on_two: Weight, on_three: Weight }

// The largest is that of a current, at the highest voltage.
type Weight = Int where 0 <= it <= 3 * max_volts_or_amperes

// What a load puts on a phase, if it's in the category.
pub spec fn weight_of<Unit>(
  load: Load,
  category: Int,
  phase: Phase,
  weights: Weights<Unit>,
) -> Int {
  if load.category != category or not load.connection.has(phase) { return 0 }
  load.power * match load.connection.phase_count() {
    1 => weights.on_one
    2 => weights.on_two
    else => weights.on_three
  }
}

pub spec fn is_tally<Unit>(
  sum: PerPhase<Unit>,
  loads: [Load],
  category: Int,
  weights: Weights<Unit>,
) -> Bool {
  sum.a == loads.sum(load => weight_of(load, category, :a, weights))
    and sum.b == loads.sum(load => weight_of(load, category, :b, weights))
    and sum.c == loads.sum(load => weight_of(load, category, :c, weights))
}

// Returns a sum for each category.
pub fn add_up<Unit>(
  loads: [Load],
  weights: Weights<Unit>,
  category_count: Size,
) -> List<PerPhase<Unit>> {
  claim result.size == category_count
  claim every category, sum in result { is_tally(sum, loads, category, weights) }

  var sums = List.filled(category_count, PerPhase<Unit> {})
  for at, load in loads {
    invariant every category, sum in sums { is_tally(sum, loads[..at], category, weights) }

    sums[load.category] = sums[load.category].plus(spread(load, weights))
  }

  sums
}

fn spread<Unit>(load: Load, weights: Weights<Unit>) -> PerPhase<Unit> {
  claim result.a == weight_of(load, load.category, :a, weights)
  claim result.b == weight_of(load, load.category, :b, weights)
  claim result.c == weight_of(load, load.category, :c, weights)

  wired = load.connection
  part = load.power * match wired.phase_count() {
    1 => weights.on_one
    2 => weights.on_two
    else => weights.on_three
  }

  PerPhase { a: part * Int(wired.a), b: part * Int(wired.b), c: part * Int(wired.c) }
}

// Adds a subpanel's sums to those of the panel that feeds it, category by category.
pub fn add_to<Unit>(edit sums: [PerPhase<Unit>], below: [PerPhase<Unit>]) {
  require sums.size == below.size

  for category, edit sum in sums { sum = sum.plus(below[category]) }
}
