// Works out the current on each phase of every feeder, and what the feeder needs.
//
// Only raw currents are passed up from a panel to the one that feeds it. They're counted in
// *parts*, of which an ampere has 3 times the product of the two voltages, so that every load draws
// a whole number of them.
import big { Integer }
import ./building { Load, Panel, Voltages }
import ./feeders { Feeder, Row }
import ./phases { PerPhase, Phase }

// What a feeder carries and what it needs, in tenths of an ampere.
pub data Currents { tenths: PerPhase, needs: Size, subfeeders: List<Currents> }

// A raw current on each phase, in parts. The largest wouldn't fit in a PerPhase.
data Parts { a: Int = 0, b: Int = 0, c: Int = 0 }

// A feeder's currents, and the raw current that it passes upward for each category.
data Drawn { currents: Currents, raw: List<Parts> }

// `feeder` has the report's figures for the main panel `panel`.
pub fn calculate(
  panel: Panel,
  feeder: Feeder,
  voltages: Voltages,
  category_count: Size,
) -> Currents {
  draw(panel, feeder, voltages, category_count).currents
}

fn draw(panel: Panel, feeder: Feeder, voltages: Voltages, category_count: Size) -> Drawn {
  var raw = add_up(panel.loads, voltages, category_count), subfeeders = List<Currents>()
  for at, subpanel in panel.subpanels {
    Drawn { currents, raw: below } =
      take draw(subpanel, feeder.subfeeders[at], voltages, category_count)
    raw = combine(raw, below)
    subfeeders.push(currents)
  }

  tenths = PerPhase {
    a: reduce(raw, :a, feeder.rows, voltages),
    b: reduce(raw, :b, feeder.rows, voltages),
    c: reduce(raw, :c, feeder.rows, voltages),
  }

  needs = largest_need(tenths, subfeeders)
  Drawn { currents: Currents { tenths, needs, subfeeders }, raw }
}

fn add_up(loads: [Load], voltages: Voltages, category_count: Size) -> List<Parts> {
  var raw = List.filled(category_count, Parts {})
  for load in loads {
    raw[load.category] = raw[load.category].plus(drawn_by(load, voltages))
  }

  raw
}

fn drawn_by(load: Load, voltages: Voltages) -> Parts {
  wired = load.connection
  parts = load.power * match wired.phase_count() {
    1 => 3 * voltages.between_phases  // Its size over the voltage to neutral.
    2 => 3 * voltages.to_neutral      // Its whole size over the voltage between phases.
    else => voltages.between_phases   // A third of its size over the voltage to neutral.
  }

  Parts { a: parts * Int(wired.a), b: parts * Int(wired.b), c: parts * Int(wired.c) }
}

fn combine(left: [Parts], right: [Parts]) -> List<Parts> {
  List.filled_by(left.size, category => left[category].plus(right[category]))
}

// Scales each category's raw current by its row's reduced total over its raw total, adds them
// exactly, and rounds up to tenths of an ampere. The sum isn't a Fraction, since putting it in
// lowest terms at each step would be very slow with many categories.
fn reduce(raw: [Parts], phase: Phase, rows: [Row], voltages: Voltages) -> Size {
  var numerator = Integer.from_int(0), denominator = Integer.from_int(1)
  for row in rows {
    added = denominator.mul_int(raw[row.category].on(phase)).mul_int(row.reduced.total())
    numerator = numerator.mul_int(row.raw.total()).add(added)
    denominator = denominator.mul_int(row.raw.total())
  }

  parts_in_ampere = 3 * voltages.between_phases * voltages.to_neutral
  tenths = numerator.mul_int(10).div_rounded(denominator.mul_int(parts_in_ampere), :ceiling)
    else panic("a row's raw total is never zero")
  tenths.to_int() else panic("the limits on loads and percentages keep a current in range")
}

// A reduction can leave a feeder's phases below those of a feeder that it supplies.
fn largest_need(tenths: PerPhase, subfeeders: [Currents]) -> Size {
  var needs = max(tenths.a, max(tenths.b, tenths.c))
  for subfeeder in subfeeders { needs = max(needs, subfeeder.needs) }
  needs
}

fn Parts.on(self, phase: Phase) -> Int {
  match phase {
    :a => @a
    :b => @b
    :c => @c
  }
}

fn Parts.plus(self, other: Parts) -> Parts {
  Parts { a: @a + other.a, b: @b + other.b, c: @c + other.c }
}
