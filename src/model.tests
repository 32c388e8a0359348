// Compares the printed report with a slow, plain model, on generated buildings. The model calls
// nothing of the program's.
import ./interpreter

const panel_count = 6

type PanelNumber = Int where 0 <= it < panel_count
type CategoryNumber = Int where 0 <= it < 2
type Percent = Int where 0 <= it <= 150
type Width = Int where 1 <= it <= 400
type VoltAmperes = Int where 0 <= it <= 500

table Wires | letters: Str {
  a         | "A"
  b         | "B"
  c         | "C"
  ab        | "A B"
  bc        | "B C"
  ca        | "C A"
  abc       | "A B C"
}

data PlanTier { width: Width, percent: Percent, is_written_by_end: Bool }
data PlanFactor { tiers: List<PlanTier>, rest: Percent }
data PlanLoad { panel: PanelNumber, category: CategoryNumber, size: VoltAmperes, wires: Wires }
data PlanPanel { parent_choice: PanelNumber, is_written_in_place: Bool }

data Plan { factors: [PlanFactor; 2], panels: [PlanPanel; panel_count], loads: List<PlanLoad> }

// A panel is fed by an earlier one, or by none.
fn Plan.parent(self, panel: Int) -> Int? {
  parent = @panels[panel].parent_choice % (panel + 1)
  if parent == panel { none } else { parent }
}

fn Plan.children(self, parent: Int?) -> List<Int> {
  List.filled_by(panel_count, panel => Int(panel)).filter(panel => @parent(panel) == parent)
}

fn Plan.is_within(self, panel: Int, outer: Int) -> Bool {
  panel == outer or (@parent(panel) is some(parent) and @is_within(parent, outer))
}

fn Plan.source(self) -> Text {
  var text = ""
  for number, factor in @factors {
    text.add("category c{number} \{\n")
    for at, tier in factor.tiers {
      end = factor.tiers[..at + 1].sum(earlier => earlier.width)
      keyword = if at == 0 { "first" } else { "next" }
      span = if tier.is_written_by_end { "up to {end}" } else { "{keyword} {tier.width}" }
      text.add("{span} VA at {tier.percent}%\n")
    }

    text.add("rest at {factor.rest}%\n}\n")
  }

  for number, panel in @panels {
    if @parent(number) is none or not panel.is_written_in_place { text.add(@panel_source(number)) }
  }

  text
}

fn Plan.panel_source(self, panel: Int) -> Text {
  var text = "panel P{panel} \{\n"
  for child in @children(panel) {
    text.add(
      if @panels[child].is_written_in_place { @panel_source(child) } else { "feed P{child}\n" }
    )
  }

  for load in @loads {
    if load.panel == panel {
      text.add("load c{load.category} {load.size} VA on {load.wires.letters}\n")
    }
  }

  text + "}\n"
}

// Counts one volt-ampere at a time.
fn reduce(factor: PlanFactor, total: Int) -> Int {
  percents = factor.tiers.flat_map(tier => List.filled(tier.width, Int(tier.percent)))
  var hundredths = 0
  for counted in 0..total { hundredths += (percents.get(counted) else factor.rest) }
  hundredths.ceil_div(100)
}

// Rounds each share down, and then tops up whichever is furthest short until they add up.
fn split(whole: Int, weights: [Int]) -> List<Int> {
  var shares = weights.map(weight => whole * weight / weights.sum())
  while shares.sum() < whole {
    shortfalls = List.filled_by(3, at => whole * weights[at] - shares[at] * weights.sum())
    shares[[0, 1, 2].filter(at => shortfalls.all(other => other <= shortfalls[at]))[0]] += 1
  }

  shares
}

fn figures(per_phase: [Int]) -> Text { (per_phase + [per_phase.sum()]).map(n => "{n}").join(" ") }

fn Plan.expected_lines(self, panel: Int) -> List<Text> {
  source = if @parent(panel) is some(parent) { "P{parent}" } else { "the supply" }
  var lines: List<Text> = ["Feeder to P{panel} from {source} VA A B C Total"]
  var all_raw = [0; 3], all_reduced = [0; 3]
  for number, factor in @factors {
    below = @loads.filter(load => load.category == number and @is_within(load.panel, panel))
    total = below.sum(load => load.size)
    if total == 0 { continue }

    sixths = ["A", "B", "C"].map(letter => {
      wired = below.filter(load => load.wires.letters.contains(letter))
      wired.sum(load => 6 * load.size / load.wires.name.size)
    })

    raw = split(total, sixths)
    reduced = split(reduce(factor, total), raw)
    lines.append(["c{number} raw {figures(raw)}", "reduced {figures(reduced)}"])
    for phase in 0..3 {
      all_raw[phase] += raw[phase]
      all_reduced[phase] += reduced[phase]
    }
  }

  lines.append(["ALL LOADS raw {figures(all_raw)}", "reduced {figures(all_reduced)}"])
  lines + @children(panel).flat_map(child => @expected_lines(child))
}

// Leaves out the layout: blank lines, padding and commas.
fn plain_lines(report: Str) -> List<Text> {
  plain = report.replace(",", "")
  plain.lines().filter(line => not line.is_blank()).map(line => line.words().list().join(" "))
}

test "the report matches the model" (plan: Plan) {
  expect plain_lines(interpreter.interpret(plan.source()))
    == plan.children(none).flat_map(panel => plan.expected_lines(panel))
}

data PlanFeed { from: PanelNumber, to: PanelNumber }

fn leads_to(feeds: [PlanFeed], start: Int, goal: Int) -> Bool {
  var reached = Set.of([start])
  for _ in 0..panel_count {
    for feed in feeds {
      if reached.has(feed.from) { _ = reached.add(feed.to) }
    }
  }

  reached.has(goal)
}

test "any feeds are accepted if they form trees, and otherwise a guilty line is named" (
  feeds: List<PlanFeed>,
) {
  var lines = List<Text>(), feed_on_line = Map<Int, PlanFeed>()
  for panel in 0..panel_count {
    lines.push("panel P{panel} \{")
    for feed in feeds.filter(feed => feed.from == panel) {
      lines.push("feed P{feed.to}")
      feed_on_line[lines.size] = feed
    }

    lines.push("}")
  }

  has_cycle = feeds.any(feed => leads_to(feeds, feed.to, feed.from))
  report = interpreter.interpret(lines.join("\n")) catch mistake {
    blamed = feed_on_line.get(mistake.line) else panic("only a feed can be wrong")
    if has_cycle {
      expect leads_to(feeds, blamed.to, blamed.from)
      expect mistake.message.starts_with("panel 'P{blamed.to}' contains itself: ")
    } else {
      expect feed_on_line.any((line, feed) => line < mistake.line and feed.to == blamed.to)
      expect mistake.message.starts_with("panel 'P{blamed.to}' already has a feeder")
    }

    return
  }

  expect not has_cycle and Set.of(feeds.map(feed => feed.to)).size == feeds.size
  for panel in 0..panel_count { expect report.count("Feeder to P{panel},") == 1 }
}
