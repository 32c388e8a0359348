// Works out the current on each phase of every feeder, and what the feeder needs.
//
// Only raw currents are passed up from a panel to the one that feeds it.
import big { Integer }
import ./building { Category, Load, Panel, Voltages }
import ./feeders { Feeder, Row, is_right_feeder, raw_below, whole_below }
import ./phases { PerPhase, Phase }
import ./tally { Weights }
import ./units { PartsOfAmpere, TenthsOfAmpere, Va }

part proofs/currents

// What a feeder carries and what it needs, in tenths of an ampere.
pub data Currents { tenths: PerPhase<TenthsOfAmpere>, needs: Size, subfeeders: List<Currents> }

// A feeder's currents, and the raw current that it passes upward for each category.
data Drawn { currents: Currents, raw: List<PerPhase<PartsOfAmpere>> }

spec fn ampere_in_parts(voltages: Voltages) -> Int {
  3 * voltages.between_phases * voltages.to_neutral
}

// The current that a load draws on a phase, in parts, if it's in the category.
spec fn parts_of(load: Load, category: Int, phase: Phase, voltages: Voltages) -> Int {
  if load.category != category or not load.connection.has(phase) { return 0 }
  load.power * match load.connection.phase_count() {
    1 => ampere_in_parts(voltages) / voltages.to_neutral
    2 => ampere_in_parts(voltages) / voltages.between_phases
    else => ampere_in_parts(voltages) / voltages.to_neutral / 3
  }
}

// The raw current of a category's loads, in a panel and in all the panels below it.
spec fn parts_below(panel: Panel, category: Int, phase: Phase, voltages: Voltages) -> Int {
  panel.loads.sum(load => parts_of(load, category, phase, voltages))
    + panel.subpanels.sum(subpanel => parts_below(subpanel, category, phase, voltages))
}

// One fraction in a sum.
pub spec data Term { numerator: Int, denominator: Int }

spec fn sum_of(terms: [Term]) -> Term {
  last = terms.last() else return Term { numerator: 0, denominator: 1 }
  others = sum_of(terms[..terms.size - 1])
  Term {
    numerator: others.numerator * last.denominator + others.denominator * last.numerator,
    denominator: others.denominator * last.denominator,
  }
}

// The current on a phase of a panel's feeder, in parts. There's a term for each category that has
// any load below it, which is all of that raw current times the reduced total over the raw total.
pub spec fn exact_current(
  panel: Panel,
  phase: Phase,
  categories: [Category],
  voltages: Voltages,
) -> [Term] {
  range_list(0, categories.size)
    .filter(category => raw_below(panel, category) > 0)
    .map(category => Term {
      numerator: parts_below(panel, category, phase, voltages)
        * whole_below(panel, categories, category),
      denominator: raw_below(panel, category),
    })
}

// Whether so many tenths of an ampere are at least the current.
pub spec fn is_enough(tenths: Int, current: [Term], voltages: Voltages) -> Bool {
  sum = sum_of(current)
  10 * sum.numerator <= tenths * (sum.denominator * ampere_in_parts(voltages))
}

pub spec fn is_rounded_up(tenths: Int, current: [Term], voltages: Voltages) -> Bool {
  is_enough(tenths, current, voltages) and not is_enough(tenths - 1, current, voltages)
}

// Each phase has its exact current, rounded up to a tenth of an ampere.
pub spec fn are_right_tenths(
  tenths: PerPhase<TenthsOfAmpere>,
  panel: Panel,
  categories: [Category],
  voltages: Voltages,
) -> Bool {
  is_rounded_up(tenths.a, exact_current(panel, :a, categories, voltages), voltages)
    and is_rounded_up(tenths.b, exact_current(panel, :b, categories, voltages), voltages)
    and is_rounded_up(tenths.c, exact_current(panel, :c, categories, voltages), voltages)
}

// Whether `needs` is the largest of a feeder's currents and its subfeeders' needs.
pub spec fn is_largest(needs: Int, tenths: PerPhase<TenthsOfAmpere>, below: [Size]) -> Bool {
  needs >= tenths.a
    and needs >= tenths.b
    and needs >= tenths.c
    and (every other in below { needs >= other })
    and (needs == tenths.a
      or needs == tenths.b
      or needs == tenths.c
      or any other in below { needs == other })
}

// The figures are right for this panel, and so on for every panel below it.
pub spec fn are_right_currents(
  currents: Currents,
  panel: Panel,
  categories: [Category],
  voltages: Voltages,
) -> Bool {
  are_right_tenths(currents.tenths, panel, categories, voltages)
    and is_largest(currents.needs, currents.tenths, currents.subfeeders.map(below => below.needs))
    and currents.subfeeders.size == panel.subpanels.size
    and every at, subpanel in panel.subpanels {
      are_right_currents(currents.subfeeders[at], subpanel, categories, voltages)
    }
}

// `feeder` has the report's figures for the main panel `panel`.
pub fn calculate(
  panel: Panel,
  feeder: Feeder<Va>,
  categories: [Category],
  voltages: Voltages,
) -> Currents {
  proved require is_right_feeder(feeder, panel, categories)
  claim are_right_currents(result, panel, categories, voltages)

  draw(panel, feeder, categories, voltages).currents
}

// This walks the panels as `feeders.feed` does, but stays apart from it. The report has no voltages
// and shouldn't pay for currents, and a current needs its feeder's finished rows. A shared walk
// would have to keep every panel's sums, or take a closure that hides each walk's own claims.
fn draw(panel: Panel, feeder: Feeder<Va>, categories: [Category], voltages: Voltages) -> Drawn {
  proved require is_right_feeder(feeder, panel, categories)
  claim are_right_currents(result.currents, panel, categories, voltages)
  claim result.raw.size == categories.size
  claim every category, sum in result.raw { is_drawn_below(sum, panel, category, voltages) }

  var raw = tally.add_up(panel.loads, parts_per_va(voltages), categories.size)
  var subfeeders = List<Currents>()
  proof tally_is_in_parts(raw, panel.loads, voltages)
  for at, subpanel in panel.subpanels {
    invariant every category, sum in raw {
      is_sum(sum, panel.loads, panel.subpanels[..at], category, voltages)
    }

    Drawn { currents, raw: below } =
      take draw(subpanel, feeder.subfeeders[at], categories, voltages)
    tally.add_to(edit raw, below)
    subfeeders.push(currents)
  }

  proof rows_give_the_terms(feeder.rows, raw, panel, categories, voltages)
  tenths = PerPhase<TenthsOfAmpere> {
    a: reduce(raw, :a, feeder.rows, voltages),
    b: reduce(raw, :b, feeder.rows, voltages),
    c: reduce(raw, :c, feeder.rows, voltages),
  }

  needs = largest_need(tenths, subfeeders)
  Drawn { currents: Currents { tenths, needs, subfeeders }, raw }
}

fn parts_per_va(voltages: Voltages) -> Weights<PartsOfAmpere> {
  Weights {
    on_one: 3 * voltages.between_phases,  // Its size over the voltage to neutral.
    on_two: 3 * voltages.to_neutral,      // Its whole size over the voltage between phases.
    on_three: voltages.between_phases,    // A third of its size over the voltage to neutral.
  }
}

// Scales each category's raw current by its row's reduced total over its raw total, adds them
// exactly, and rounds up to tenths of an ampere. The sum isn't a Fraction, since putting it in
// lowest terms at each step would be very slow with many categories.
fn reduce(
  raw: [PerPhase<PartsOfAmpere>],
  phase: Phase,
  rows: [Row<Va>],
  voltages: Voltages,
) -> Size {
  claim is_rounded_up(result, terms_of_rows(rows, raw, phase), voltages)

  var numerator = Integer.from_int(0), denominator = Integer.from_int(1)
  for at, row in rows {
    invariant denominator.value() >= 0
    invariant sum_of(terms_of_rows(rows[..at], raw, phase))
      == Term { numerator: numerator.value(), denominator: denominator.value() }

    added = denominator.mul_int(raw[row.category].on(phase)).mul_int(row.reduced.total())
    numerator = numerator.mul_int(row.raw.total()).add(added)
    denominator = denominator.mul_int(row.raw.total())
  }

  parts_in_ampere = 3 * voltages.between_phases * voltages.to_neutral
  tenths = numerator.mul_int(10).div_rounded(denominator.mul_int(parts_in_ampere), :ceiling)
    else panic("a row's raw total is never zero")
  tenths.to_int() else panic("the limits on loads and percentages keep a current in range")
}

// A reduction can leave a feeder's phases below those of a feeder that it supplies.
fn largest_need(tenths: PerPhase<TenthsOfAmpere>, subfeeders: [Currents]) -> Size {
  claim is_largest(result, tenths, subfeeders.map(below => below.needs))

  var needs = max(tenths.a, max(tenths.b, tenths.c))
  for subfeeder in subfeeders { needs = max(needs, subfeeder.needs) }
  needs
}
