// Compares the printed report with a slow, plain model, on generated buildings. The model calls
// nothing of the program's.
import ../interpreter { View, interpret }
import ./formula_model { Ratio, ratio, work_out }
import ./plans { Plan, PlanFactor, PlanRate, Width }

table Unit | view: View {
  va       | :report_in_va
  kva      | :report_in_kva
}

fn add_part(sum: Ratio, volt_amperes: Int, rate: PlanRate) -> Ratio {
  part = work_out(ratio(volt_amperes, 1), :times, rate.quantity().value) else panic("it's defined")
  work_out(sum, :plus, part) else panic("it's defined")
}

// Fills each tier in turn from what's left of the total, and finds the least whole VA that covers
// it.
pub fn reduce(factor: PlanFactor, total: Int) -> Int {
  var left = total, sum = ratio(0, 1)
  for tier in factor.tiers {
    counted = min(left, tier.volt_amperes())
    if counted > 0 { sum = add_part(sum, counted, tier.rate) }
    left -= counted
  }

  add_part(sum, left, factor.rest).steps_up(1, 100 * total) else panic("no rate is above 10,000%")
}

// Rounds each share down, and then tops up whichever is furthest short until they add up.
fn split(whole: Int, weights: [Int]) -> List<Int> {
  var shares = weights.map(weight => Int(i128(whole) * weight / weights.sum()))
  while shares.sum() < whole {
    shortfalls =
      List.filled_by(3, at => i128(whole) * weights[at] - i128(shares[at]) * weights.sum())
    shares[[0, 1, 2].filter(at => shortfalls.all(other => other <= shortfalls[at]))[0]] += 1
  }

  shares
}

// Rounds every figure up to a tenth of a kVA. Then, until the phases add up, it takes a tenth from
// the last of those that gained the most.
fn in_tenths(per_phase: [Int]) -> List<Int> {
  total = (per_phase.sum() + 99) / 100
  var tenths = per_phase.map(load => (load + 99) / 100)
  while tenths.sum() > total {
    gains = List.filled_by(3, at => 100 * tenths[at] - per_phase[at])
    tenths[[2, 1, 0].filter(at => gains.all(other => other <= gains[at]))[0]] -= 1
  }

  tenths
}

// Each phase that shows more than its raw figure hands a tenth to one that shows less.
fn reduced_in_tenths(raw: [Int], reduced: [Int]) -> List<Int> {
  limits = in_tenths(raw)
  var tenths = in_tenths(reduced)
  for giver in 0..3 {
    if reduced.sum() > raw.sum() or tenths[giver] <= limits[giver] { continue }

    shortfalls = List.filled_by(3, at => reduced[at] - 100 * tenths[at])
    takers = [0, 1, 2].filter(at => tenths[at] < limits[at])
    tenths[takers.filter(at => takers.all(other => shortfalls[other] <= shortfalls[at]))[0]] += 1
    tenths[giver] -= 1
  }

  tenths
}

fn figures(per_phase: [Int], unit: Unit) -> Text {
  numbers = per_phase + [per_phase.sum()]
  numbers.map(n => if unit == :kva { "{n / 10}.{n % 10}" } else { "{n}" }).join(" ")
}

fn Plan.expected_lines(self, panel: Int, unit: Unit) -> List<Text> {
  source = if @parent(panel) is some(parent) { "P{parent}" } else { "the supply" }
  symbol = if unit == :kva { "kVA" } else { "VA" }
  var lines: List<Text> = ["Feeder to P{panel} from {source} {symbol} A B C Total"]
  var all_raw = [0; 3], all_reduced = [0; 3]
  for number, factor in @factors {
    below = @loads.filter(load => load.category == number and @is_within(load.panel, panel))
    total = below.sum(load => load.size.quantity().value)
    if total == 0 { continue }

    sixths = ["A", "B", "C"].map(letter => {
      wired = below.filter(load => load.wires.letters.contains(letter))
      wired.sum(load => 6 * load.size.quantity().value / load.wires.name.size)
    })

    var raw = split(total, sixths)
    var reduced = split(reduce(factor, total), raw)
    if unit == :kva {
      (raw, reduced) = (in_tenths(raw), reduced_in_tenths(raw, reduced))
    }

    lines.append(["c{number} raw {figures(raw, unit)}", "reduced {figures(reduced, unit)}"])
    for phase in 0..3 {
      all_raw[phase] += raw[phase]
      all_reduced[phase] += reduced[phase]
    }
  }

  lines.append(["ALL LOADS raw {figures(all_raw, unit)}", "reduced {figures(all_reduced, unit)}"])
  lines + @children(panel).flat_map(child => @expected_lines(child, unit))
}

// Leaves out the layout: blank lines, padding and commas.
pub fn plain_lines(report: Str) -> List<Text> {
  plain = report.replace(",", "")
  plain.lines().filter(line => not line.is_blank()).map(line => line.words().list().join(" "))
}

fn Plan.expected_report(self, unit: Unit) -> List<Text> {
  @children(none).flat_map(panel => @expected_lines(panel, unit))
}

test "the report matches the model, with small whole numbers" (generated: Plan) {
  plan = generated.simplified()
  unit = each(Unit.all)
  expect plain_lines(interpret(plan.source(), unit.view).text) == plan.expected_report(unit)
}

test "the report matches the model, with formulas and large sizes" (plan: Plan) {
  unit = each(Unit.all)
  expect plain_lines(interpret(plan.source(), unit.view).text) == plan.expected_report(unit)
}

type Term = Int where 1 <= it <= 99

// A tier that's `bottom * count` VA wide, at `top / bottom`, counts as just `top * count` VA.
data WholeTier { top: Term, bottom: Term, count: Width }

// Where the exact answer is a whole number, any rounding of a percentage would show.
test "percentages that make a whole number of VA give just that number" (
  tiers: List<WholeTier>,
  rest: WholeTier,
) {
  var text = "category c \{\n", raw = 0
  for tier in tiers {
    raw += tier.bottom * tier.count
    text.add("up to {raw} VA at {tier.top} / {tier.bottom} * 100%\n")
  }

  raw += rest.bottom * rest.count
  text.add("rest at {rest.top}00% / {rest.bottom}\n}\npanel P \{ load c {raw} VA on A }")
  reduced = (tiers + [rest]).sum(tier => tier.top * tier.count)
  expect plain_lines(interpret(text).text)[2] == "reduced {reduced} 0 0 {reduced}"
}

// The figures that end a line of the report, in VA or in tenths of a kVA: A, B, C and Total.
fn printed_figures(line: Str) -> List<Int> {
  words = line.replace(".", "").words().map(word => Text(word))
  words.last_items(4).map(word => word.to_int() else panic("that's a figure"))
}

// This reads only what's printed, as someone who checks a drawing would.
test "every row adds up to its Total, and every column to ALL LOADS" (generated: Plan) {
  plan = each(generated.simplified(), generated)
  lines = plain_lines(interpret(plan.source(), each(Unit.all).view).text)
  for feeder in lines.split_where(line => line.starts_with("Feeder to ")) {
    if feeder.is_empty() { continue }

    for kind in ["raw", "reduced"] {
      rows = feeder.filter(line => line.contains(kind)).map(line => printed_figures(line))
      for row in rows { expect row[..3].sum() == row[3] }

      (categories, all_loads) = (rows[..rows.size - 1], rows[rows.size - 1])
      for column in 0..4 {
        expect categories.sum(row => row[column]) == all_loads[column]
      }
    }
  }
}
