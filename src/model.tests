// Compares the printed report and schedule with a slow, plain model, on generated buildings. The
// model calls nothing of the program's.
import big { Integer }
import unicode
import ./formula_model { Formula, Ratio, ratio, work_out }
import ./interpreter
import ./report { Unit }
import ./source

const panel_count = 6

type PanelNumber = Int where 0 <= it < panel_count
type CategoryNumber = Int where 0 <= it < 2
type Percent = Int where 0 <= it <= 150
type Width = Int where 1 <= it <= 400
type VoltAmperes = Int where 0 <= it <= 500

table Wires | letters: Str {
  a         | "A"
  b         | "B"
  c         | "C"
  ab        | "A B"
  bc        | "B C"
  ca        | "C A"
  abc       | "A B C"
}

table Scale | unit: Str | volt_amperes: Int {
  single    | "VA"      | 1
  kilo      | "kVA"     | 1_000
  mega      | "MVA"     | 1_000_000
}

// The formula is written in place of the plain number, if it has a value that's in range.
data PlanSize { plain: VoltAmperes, formula: Formula? }
data PlanRate { plain: Percent, formula: Formula? }

data PlanTier { width: Width, scale: Scale, rate: PlanRate, is_written_by_end: Bool }
data PlanFactor { tiers: List<PlanTier>, rest: PlanRate }
data PlanLoad { panel: PanelNumber, category: CategoryNumber, size: PlanSize, wires: Wires }
data PlanPanel { parent_choice: PanelNumber, is_written_in_place: Bool }

data Plan { factors: [PlanFactor; 2], panels: [PlanPanel; panel_count], loads: List<PlanLoad> }

// A size in VA or an exact rate, with its text and the lines that define its constants.
data Quantity<T> { lets: Text = "", text: Text, value: T }

// A thousand loads of this size stay within the limit on all loads together.
const largest_size = 1_000_000_000

fn PlanSize.quantity(self, name: Str = "k") -> Quantity<Int> {
  if @formula?.write(:power, name) is some(written)
      and written.value?.steps_up(1, largest_size) is some(value) {
    return Quantity { lets: written.lets, text: written.text, value }
  }

  Quantity { text: "{@plain} VA", value: @plain }
}

fn PlanRate.quantity(self, name: Str = "k") -> Quantity<Ratio> {
  if @formula?.write(:percentage, name) is some(written)
      and written.value is some(value)
      and value.steps_up(1, 100) is not none {
    return Quantity { lets: written.lets, text: written.text, value }
  }

  Quantity { text: "{@plain}%", value: ratio(@plain, 100) }
}

fn PlanTier.volt_amperes(self) -> Int { @width * @scale.volt_amperes }

// The same building with only small, whole numbers, where ties and the ends of tiers are often met.
fn Plan.simplified(take self) -> Plan {
  for edit load in @loads { load.size.formula = none }
  for edit factor in @factors {
    factor.rest.formula = none
    for edit tier in factor.tiers {
      tier.scale = :single
      tier.rate.formula = none
    }
  }

  self
}

// A panel is fed by an earlier one, or by none.
fn Plan.parent(self, panel: Int) -> Int? {
  parent = @panels[panel].parent_choice % (panel + 1)
  if parent == panel { none } else { parent }
}

fn Plan.children(self, parent: Int?) -> List<Int> {
  List.filled_by(panel_count, panel => Int(panel)).filter(panel => @parent(panel) == parent)
}

fn Plan.is_within(self, panel: Int, outer: Int) -> Bool {
  panel == outer or (@parent(panel) is some(parent) and @is_within(parent, outer))
}

fn PlanFactor.source(self, name: Str) -> Text {
  rest = @rest.quantity("{name}_rest")
  var lets = rest.lets, tiers = ""
  for at, tier in @tiers {
    end = @tiers[..at + 1].sum(earlier => earlier.volt_amperes())
    keyword = if at == 0 { "first" } else { "next" }
    span = if tier.is_written_by_end {
      "up to {end} VA"
    } else {
      "{keyword} {tier.width} {tier.scale.unit}"
    }

    rate = tier.rate.quantity("{name}_tier{at}")
    lets.add(rate.lets)
    tiers.add("{span} at {rate.text}\n")
  }

  "{lets}category {name} \{\n{tiers}rest at {rest.text}\n}\n"
}

fn Plan.source(self) -> Text {
  var text = ""
  for number, factor in @factors { text.add(factor.source("c{number}")) }
  for at, load in @loads { text.add(load.size.quantity("load{at}").lets) }
  for number, panel in @panels {
    if @parent(number) is none or not panel.is_written_in_place { text.add(@panel_source(number)) }
  }

  text
}

fn Plan.panel_source(self, panel: Int) -> Text {
  var text = "panel P{panel} \{\n"
  for child in @children(panel) {
    text.add(
      if @panels[child].is_written_in_place { @panel_source(child) } else { "feed P{child}\n" }
    )
  }

  for at, load in @loads {
    if load.panel == panel {
      size = load.size.quantity("load{at}")
      text.add("load c{load.category} {size.text} on {load.wires.letters}\n")
    }
  }

  text + "}\n"
}

fn add_part(sum: Ratio, volt_amperes: Int, rate: PlanRate) -> Ratio {
  part = work_out(ratio(volt_amperes, 1), :times, rate.quantity().value) else panic("it's defined")
  work_out(sum, :plus, part) else panic("it's defined")
}

// Fills each tier in turn from what's left of the total, and finds the least whole VA that covers
// it.
fn reduce(factor: PlanFactor, total: Int) -> Int {
  var left = total, sum = ratio(0, 1)
  for tier in factor.tiers {
    counted = min(left, tier.volt_amperes())
    if counted > 0 { sum = add_part(sum, counted, tier.rate) }
    left -= counted
  }

  add_part(sum, left, factor.rest).steps_up(1, 100 * total) else panic("no rate is above 10,000%")
}

// Rounds each share down, and then tops up whichever is furthest short until they add up.
fn split(whole: Int, weights: [Int]) -> List<Int> {
  var shares = weights.map(weight => Int(i128(whole) * weight / weights.sum()))
  while shares.sum() < whole {
    shortfalls =
      List.filled_by(3, at => i128(whole) * weights[at] - i128(shares[at]) * weights.sum())
    shares[[0, 1, 2].filter(at => shortfalls.all(other => other <= shortfalls[at]))[0]] += 1
  }

  shares
}

// Rounds every figure up to a tenth of a kVA. Then, until the phases add up, it takes a tenth from
// the last of those that gained the most.
fn in_tenths(per_phase: [Int]) -> List<Int> {
  total = (per_phase.sum() + 99) / 100
  var tenths = per_phase.map(load => (load + 99) / 100)
  while tenths.sum() > total {
    gains = List.filled_by(3, at => 100 * tenths[at] - per_phase[at])
    tenths[[2, 1, 0].filter(at => gains.all(other => other <= gains[at]))[0]] -= 1
  }

  tenths
}

// Each phase that shows more than its raw figure hands a tenth to one that shows less.
fn reduced_in_tenths(raw: [Int], reduced: [Int]) -> List<Int> {
  limits = in_tenths(raw)
  var tenths = in_tenths(reduced)
  for giver in 0..3 {
    if reduced.sum() > raw.sum() or tenths[giver] <= limits[giver] { continue }

    shortfalls = List.filled_by(3, at => reduced[at] - 100 * tenths[at])
    takers = [0, 1, 2].filter(at => tenths[at] < limits[at])
    tenths[takers.filter(at => takers.all(other => shortfalls[other] <= shortfalls[at]))[0]] += 1
    tenths[giver] -= 1
  }

  tenths
}

fn figures(per_phase: [Int], unit: Unit) -> Text {
  numbers = per_phase + [per_phase.sum()]
  numbers.map(n => if unit == :kva { "{n / 10}.{n % 10}" } else { "{n}" }).join(" ")
}

fn Plan.expected_lines(self, panel: Int, unit: Unit) -> List<Text> {
  source = if @parent(panel) is some(parent) { "P{parent}" } else { "the supply" }
  symbol = if unit == :kva { "kVA" } else { "VA" }
  var lines: List<Text> = ["Feeder to P{panel} from {source} {symbol} A B C Total"]
  var all_raw = [0; 3], all_reduced = [0; 3]
  for number, factor in @factors {
    below = @loads.filter(load => load.category == number and @is_within(load.panel, panel))
    total = below.sum(load => load.size.quantity().value)
    if total == 0 { continue }

    sixths = ["A", "B", "C"].map(letter => {
      wired = below.filter(load => load.wires.letters.contains(letter))
      wired.sum(load => 6 * load.size.quantity().value / load.wires.name.size)
    })

    var raw = split(total, sixths)
    var reduced = split(reduce(factor, total), raw)
    if unit == :kva {
      (raw, reduced) = (in_tenths(raw), reduced_in_tenths(raw, reduced))
    }

    lines.append(["c{number} raw {figures(raw, unit)}", "reduced {figures(reduced, unit)}"])
    for phase in 0..3 {
      all_raw[phase] += raw[phase]
      all_reduced[phase] += reduced[phase]
    }
  }

  lines.append(["ALL LOADS raw {figures(all_raw, unit)}", "reduced {figures(all_reduced, unit)}"])
  lines + @children(panel).flat_map(child => @expected_lines(child, unit))
}

// Leaves out the layout: blank lines, padding and commas.
fn plain_lines(report: Str) -> List<Text> {
  plain = report.replace(",", "")
  plain.lines().filter(line => not line.is_blank()).map(line => line.words().list().join(" "))
}

fn Plan.expected_report(self, unit: Unit) -> List<Text> {
  @children(none).flat_map(panel => @expected_lines(panel, unit))
}

test "the report matches the model, with small whole numbers" (generated: Plan) {
  plan = generated.simplified()
  unit = each(Unit.all)
  expect plain_lines(interpreter.interpret(plan.source(), unit)) == plan.expected_report(unit)
}

test "the report matches the model, with formulas and large sizes" (plan: Plan) {
  unit = each(Unit.all)
  expect plain_lines(interpreter.interpret(plan.source(), unit)) == plan.expected_report(unit)
}

type Term = Int where 1 <= it <= 99

// A tier that's `bottom * count` VA wide, at `top / bottom`, counts as just `top * count` VA.
data WholeTier { top: Term, bottom: Term, count: Width }

// Where the exact answer is a whole number, any rounding of a percentage would show.
test "percentages that make a whole number of VA give just that number" (
  tiers: List<WholeTier>,
  rest: WholeTier,
) {
  var text = "category c \{\n", raw = 0
  for tier in tiers {
    raw += tier.bottom * tier.count
    text.add("up to {raw} VA at {tier.top} / {tier.bottom} * 100%\n")
  }

  raw += rest.bottom * rest.count
  text.add("rest at {rest.top}00% / {rest.bottom}\n}\npanel P \{ load c {raw} VA on A }")
  reduced = (tiers + [rest]).sum(tier => tier.top * tier.count)
  expect plain_lines(interpreter.interpret(text))[2] == "reduced {reduced} 0 0 {reduced}"
}

// The figures that end a line of the report, in VA or in tenths of a kVA: A, B, C and Total.
fn printed_figures(line: Str) -> List<Int> {
  words = line.replace(".", "").words().map(word => Text(word))
  words.last_items(4).map(word => word.to_int() else panic("that's a figure"))
}

// This reads only what's printed, as someone who checks a drawing would.
test "every row adds up to its Total, and every column to ALL LOADS" (generated: Plan) {
  plan = each(generated.simplified(), generated)
  lines = plain_lines(interpreter.interpret(plan.source(), each(Unit.all)))
  for feeder in lines.split_where(line => line.starts_with("Feeder to ")) {
    if feeder.is_empty() { continue }

    for kind in ["raw", "reduced"] {
      rows = feeder.filter(line => line.contains(kind)).map(line => printed_figures(line))
      for row in rows { expect row[..3].sum() == row[3] }

      (categories, all_loads) = (rows[..rows.size - 1], rows[rows.size - 1])
      for column in 0..4 {
        expect categories.sum(row => row[column]) == all_loads[column]
      }
    }
  }
}

type LowerVolts = Int where 1 <= it <= 50_000
type PlanAmperes = Int where 1 <= it <= 100_000

// `excess` picks the higher voltage from those that are allowed.
data PlanSupply { lower: LowerVolts, excess: u16, is_lower_first: Bool }

// A panel's supply is only written if it's a main panel.
data RatedPlan {
  plan: Plan,
  supplies: [PlanSupply; panel_count],
  ratings: [PlanAmperes?; panel_count],
  breakers: List<PlanAmperes>,
}

fn PlanSupply.higher(self) -> Int {
  least = (17 * @lower).ceil_div(10)
  least + @excess % (2 * @lower - least + 1)
}

// With a few volts and amperes, a current is often a whole number, and near a rating.
fn RatedPlan.simplified(take self) -> RatedPlan {
  @plan = @plan.simplified()
  for edit supply in @supplies { supply.lower = supply.lower % 20 + 1 }
  for edit rating in @ratings {
    if rating is some(amperes) { rating = amperes % 100 + 1 }
  }

  for edit amperes in @breakers { amperes = amperes % 100 + 1 }
  self
}

fn RatedPlan.source(self) -> Text {
  var text = @plan.source()
  for panel, rating in @ratings {
    opening = "panel P{panel} \{\n"
    if rating is some(amperes) {
      text = text.replace(opening, "{opening}rating {amperes} A\n")
    }
  }

  for panel in @plan.children(none) {
    supply = @supplies[panel]
    (lower, higher) = (supply.lower, supply.higher())
    volts = if supply.is_lower_first { "{lower}/{higher}" } else { "{higher}/{lower}" }
    text = "supply P{panel} at {volts} V\n{text}"
  }

  if @breakers.is_empty() { return text }
  "{text}breakers {@breakers.map(amperes => "{amperes}").join(" ")} A\n"
}

fn RatedPlan.supply_of(self, panel: Int) -> PlanSupply {
  if @plan.parent(panel) is some(parent) { @supply_of(parent) } else { @supplies[panel] }
}

// Adds up the reduced current of one load at a time, and returns tenths of an ampere.
fn RatedPlan.current(self, panel: Int, letter: Str) -> Int {
  supply = @supply_of(panel)
  below = @plan.loads.filter(load => @plan.is_within(load.panel, panel))
  totals = [0, 1].map(category => {
    below.filter(load => load.category == category).sum(load => load.size.quantity().value)
  })

  var top = Integer.from_int(0), bottom = Integer.from_int(1)
  for load in below {
    raw = totals[load.category]
    if raw == 0 or not load.wires.letters.contains(letter) { continue }

    volts = [Int(supply.lower), supply.higher(), 3 * supply.lower][load.wires.name.size - 1]
    reduced = reduce(@plan.factors[load.category], raw)
    over = Integer.from_int(load.size.quantity().value).mul_int(reduced)
    under = Integer.from_int(volts).mul_int(raw)
    top = top.mul(under).add(over.mul(bottom))
    bottom = bottom.mul(under)
  }

  tenths = top.mul_int(10).add(bottom).sub_int(1).div_rem_floor(bottom)?.quotient
  tenths?.to_int() else panic("it's in range")
}

// Returns the last two columns.
fn RatedPlan.rating(self, panel: Int, needs: Int) -> Text {
  if @ratings[panel] is some(fixed) {
    return if fixed * 10 >= needs { "{fixed} ok" } else { "{fixed} TOO SMALL" }
  }

  var shown: Text = "- unrated"
  for size in @breakers.sorted() {
    if size * 10 >= needs { return "{size} chosen" }
    shown = "{size} TOO SMALL"
  }

  shown
}

// `currents` has those of every panel.
fn RatedPlan.expected_lines(self, panel: Int, currents: [List<Int>]) -> List<Text> {
  within = List.filled_by(panel_count, at => Int(at)).filter(at => @plan.is_within(at, panel))
  needs = within.flat_map(at => currents[at]).max() else panic("a panel is within itself")
  amperes = (currents[panel] + [needs]).map(tenths => "{tenths / 10}.{tenths % 10}").join(" ")

  source = if @plan.parent(panel) is some(parent) { "P{parent}" } else { "the supply" }
  supply = @supply_of(panel)
  lines: List<Text> = [
    "P{panel} {source} {supply.higher()}/{supply.lower} {amperes} {@rating(panel, needs)}",
  ]
  lines + @plan.children(panel).flat_map(child => @expected_lines(child, currents))
}

fn RatedPlan.expect_schedule(self) {
  currents = List.filled_by(panel_count, at => ["A", "B", "C"].map(letter => @current(at, letter)))
  expected = @plan.children(none).flat_map(panel => @expected_lines(panel, currents))

  output = interpreter.interpret_amps(@source())
  expect plain_lines(output.text)[1..] == expected
  expect output.has_too_small == expected.any(line => line.ends_with("TOO SMALL"))
}

test "the schedule matches the model, with small whole numbers" (generated: RatedPlan) {
  generated.simplified().expect_schedule()
}

test "the schedule matches the model, with formulas and large sizes" (rated: RatedPlan) {
  rated.expect_schedule()
}

test "supplies, ratings and breakers don't change the report" (rated: RatedPlan) {
  expect interpreter.interpret(rated.source()) == interpreter.interpret(rated.plan.source())
}

data PlanFeed { from: PanelNumber, to: PanelNumber }

fn leads_to(feeds: [PlanFeed], start: Int, goal: Int) -> Bool {
  var reached = Set.of([start])
  for _ in 0..panel_count {
    for feed in feeds {
      if reached.has(feed.from) { _ = reached.add(feed.to) }
    }
  }

  reached.has(goal)
}

test "any feeds are accepted if they form trees, and otherwise a guilty line is named" (
  feeds: List<PlanFeed>,
) {
  var lines = List<Text>(), feed_on_line = Map<Int, PlanFeed>()
  for panel in 0..panel_count {
    lines.push("panel P{panel} \{")
    for feed in feeds.filter(feed => feed.from == panel) {
      lines.push("feed P{feed.to}")
      feed_on_line[lines.size] = feed
    }

    lines.push("}")
  }

  has_cycle = feeds.any(feed => leads_to(feeds, feed.to, feed.from))
  report = interpreter.interpret(lines.join("\n")) catch mistake {
    blamed = feed_on_line.get(mistake.line) else panic("only a feed can be wrong")
    if has_cycle {
      expect leads_to(feeds, blamed.to, blamed.from)
      expect mistake.message.starts_with("panel 'P{blamed.to}' contains itself: ")
    } else {
      expect feed_on_line.any((line, feed) => line < mistake.line and feed.to == blamed.to)
      expect mistake.message.starts_with("panel 'P{blamed.to}' already has a feeder")
    }

    return
  }

  expect not has_cycle and Set.of(feeds.map(feed => feed.to)).size == feeds.size
  for panel in 0..panel_count { expect report.count("Feeder to P{panel},") == 1 }
}

table Filler | text: Str {
  nothing    | ""
  blank_line | "\n"
  comment    | "  # load c0 5 VA on A }"
  hidden     | "\n# panel Old \{\n\t"
}

table LineEnd | text: Str {
  lf          | "\n"
  cr_lf       | "\r\n"
  cr          | "\r"
}

// The proofs take each statement's line on trust from the parser, so this checks it in the text.
test "a misspelled category or feed is reported on the line where it's written" (
  plan: Plan,
  fillers: [Filler; 3],
  line_end: LineEnd,
  choice: u8,
) {
  written = plan.source().lines()
  padded = List.filled_by(written.size, at => written[at] + fillers[at % 3].text).join("\n")
  var lines = padded.lines().map(line => Text(line))
  (keyword, what) = each(("load ", "category"), ("feed ", "panel"))
  uses = List.filled_by(lines.size, at => Int(at)).filter(at => lines[at].starts_with(keyword))
  if uses.is_empty() { return }

  at = uses[Int(choice) % uses.size]
  lines[at].insert(keyword.size, "x")
  name = lines[at].words().get(1) else panic("a name follows the keyword")
  expect interpreter.interpret(lines.join(line_end.text)) fails source.Mistake {
    line: at + 1,
    message: "{what} '{name}' isn't defined",
  }
}

test "comments and blank lines change no figure" (plan: Plan, filler: Filler) {
  padded = plan.source().replace("\n", "{filler.text}\n")
  expect interpreter.interpret(padded) == interpreter.interpret(plan.source())
}

// All of Unicode's white space that doesn't just move along the line. It ends at U+3000.
fn line_breaks() -> List<Char> {
  chars = List.filled_by(0x3001, code => u32(code)).filter_map(code => Char.of(code))
  chars.filter(char => {
    char.is_space() and char != '\t' and unicode.category(char) != :space_separator
  })
}

const all_line_breaks: List<Char> = line_breaks()

// Returns none if the description is refused.
fn report_of(text: Str) -> Text? {
  interpreter.interpret(text) catch _ { none }
}

test "a statement that looks as if it's below a comment is never silently left out" (
  plan: Plan,
  choice: u8,
) {
  var lines = plan.source().lines().map(line => Text(line))
  lines[Int(choice) % lines.size].insert(0, "# note{each(all_line_breaks)}")
  report = report_of(lines.join("\n"))
  expect report is none or report == interpreter.interpret(plan.source())
}
