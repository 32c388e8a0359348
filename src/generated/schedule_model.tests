// Compares the printed schedule with a slow, plain model, on generated buildings. The model calls
// nothing of the program's.
import big { Integer }
import ../interpreter
import ./plans { Plan, panel_count }
import ./report_model { plain_lines, reduce }

type LowerVolts = Int where 1 <= it <= 50_000
type PlanAmperes = Int where 1 <= it <= 100_000

// `excess` picks the higher voltage from those that are allowed.
data PlanSupply { lower: LowerVolts, excess: u16, is_lower_first: Bool }

// A panel's supply is only written if it's a main panel.
data RatedPlan {
  plan: Plan,
  supplies: [PlanSupply; panel_count],
  ratings: [PlanAmperes?; panel_count],
  breakers: List<PlanAmperes>,
}

fn PlanSupply.higher(self) -> Int {
  least = (17 * @lower).ceil_div(10)
  least + @excess % (2 * @lower - least + 1)
}

// With a few volts and amperes, a current is often a whole number, and near a rating.
fn RatedPlan.simplified(take self) -> RatedPlan {
  @plan = @plan.simplified()
  for edit supply in @supplies { supply.lower = supply.lower % 20 + 1 }
  for edit rating in @ratings {
    if rating is some(amperes) { rating = amperes % 100 + 1 }
  }

  for edit amperes in @breakers { amperes = amperes % 100 + 1 }
  self
}

fn RatedPlan.source(self) -> Text {
  var text = @plan.source()
  for panel, rating in @ratings {
    opening = "panel P{panel} \{\n"
    if rating is some(amperes) {
      text = text.replace(opening, "{opening}rating {amperes} A\n")
    }
  }

  for panel in @plan.children(none) {
    supply = @supplies[panel]
    (lower, higher) = (supply.lower, supply.higher())
    volts = if supply.is_lower_first { "{lower}/{higher}" } else { "{higher}/{lower}" }
    text = "supply P{panel} at {volts} V\n{text}"
  }

  if @breakers.is_empty() { return text }
  "{text}breakers {@breakers.map(amperes => "{amperes}").join(" ")} A\n"
}

fn RatedPlan.supply_of(self, panel: Int) -> PlanSupply {
  if @plan.parent(panel) is some(parent) { @supply_of(parent) } else { @supplies[panel] }
}

// Adds up the reduced current of one load at a time, and returns tenths of an ampere.
fn RatedPlan.current(self, panel: Int, letter: Str) -> Int {
  supply = @supply_of(panel)
  below = @plan.loads.filter(load => @plan.is_within(load.panel, panel))
  totals = [0, 1].map(category => {
    below.filter(load => load.category == category).sum(load => load.size.quantity().value)
  })

  var top = Integer.from_int(0), bottom = Integer.from_int(1)
  for load in below {
    raw = totals[load.category]
    if raw == 0 or not load.wires.letters.contains(letter) { continue }

    volts = [Int(supply.lower), supply.higher(), 3 * supply.lower][load.wires.name.size - 1]
    reduced = reduce(@plan.factors[load.category], raw)
    over = Integer.from_int(load.size.quantity().value).mul_int(reduced)
    under = Integer.from_int(volts).mul_int(raw)
    top = top.mul(under).add(over.mul(bottom))
    bottom = bottom.mul(under)
  }

  tenths = top.mul_int(10).add(bottom).sub_int(1).div_rem_floor(bottom)?.quotient
  tenths?.to_int() else panic("it's in range")
}

// Returns the last two columns.
fn RatedPlan.rating(self, panel: Int, needs: Int) -> Text {
  if @ratings[panel] is some(fixed) {
    return if fixed * 10 >= needs { "{fixed} ok" } else { "{fixed} TOO SMALL" }
  }

  var shown: Text = "- unrated"
  for size in @breakers.sorted() {
    if size * 10 >= needs { return "{size} chosen" }
    shown = "{size} TOO SMALL"
  }

  shown
}

// `currents` has those of every panel.
fn RatedPlan.expected_lines(self, panel: Int, currents: [List<Int>]) -> List<Text> {
  within = List.filled_by(panel_count, at => Int(at)).filter(at => @plan.is_within(at, panel))
  needs = within.flat_map(at => currents[at]).max() else panic("a panel is within itself")
  amperes = (currents[panel] + [needs]).map(tenths => "{tenths / 10}.{tenths % 10}").join(" ")

  source = if @plan.parent(panel) is some(parent) { "P{parent}" } else { "the supply" }
  supply = @supply_of(panel)
  lines: List<Text> = [
    "P{panel} {source} {supply.higher()}/{supply.lower} {amperes} {@rating(panel, needs)}",
  ]
  lines + @plan.children(panel).flat_map(child => @expected_lines(child, currents))
}

fn RatedPlan.expect_schedule(self) {
  currents = List.filled_by(panel_count, at => ["A", "B", "C"].map(letter => @current(at, letter)))
  expected = @plan.children(none).flat_map(panel => @expected_lines(panel, currents))

  output = interpreter.interpret(@source(), :schedule)
  expect plain_lines(output.text)[1..] == expected
  expect output.has_too_small == expected.any(line => line.ends_with("TOO SMALL"))
}

test "the schedule matches the model, with small whole numbers" (generated: RatedPlan) {
  generated.simplified().expect_schedule()
}

test "the schedule matches the model, with formulas and large sizes" (rated: RatedPlan) {
  rated.expect_schedule()
}

test "supplies, ratings and breakers don't change the report" (rated: RatedPlan) {
  expect interpreter.interpret(rated.source()) == interpreter.interpret(rated.plan.source())
}
