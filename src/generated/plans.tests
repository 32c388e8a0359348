// The plan of a generated building, and the description that's written from it.
import ./formula_model { Formula, Ratio, ratio }

pub const panel_count = 6

pub type PanelNumber = Int where 0 <= it < panel_count
type CategoryNumber = Int where 0 <= it < 2
type Percent = Int where 0 <= it <= 150
pub type Width = Int where 1 <= it <= 400
type VoltAmperes = Int where 0 <= it <= 500

pub table Wires | letters: Str {
  a             | "A"
  b             | "B"
  c             | "C"
  ab            | "A B"
  bc            | "B C"
  ca            | "C A"
  abc           | "A B C"
}

pub table Scale | unit: Str | volt_amperes: Int {
  single        | "VA"      | 1
  kilo          | "kVA"     | 1_000
  mega          | "MVA"     | 1_000_000
}

// The formula is written in place of the plain number, if it has a value that's in range.
pub data PlanSize { plain: VoltAmperes, formula: Formula? }
pub data PlanRate { plain: Percent, formula: Formula? }

pub data PlanTier { width: Width, scale: Scale, rate: PlanRate, is_written_by_end: Bool }
pub data PlanFactor { tiers: List<PlanTier>, rest: PlanRate }
pub data PlanLoad { panel: PanelNumber, category: CategoryNumber, size: PlanSize, wires: Wires }
pub data PlanPanel { parent_choice: PanelNumber, is_written_in_place: Bool }

pub data Plan { factors: [PlanFactor; 2], panels: [PlanPanel; panel_count], loads: List<PlanLoad> }

// A size in VA or an exact rate, with its text and the lines that define its constants.
pub data Quantity<T> { lets: Text = "", text: Text, value: T }

// A thousand loads of this size stay within the limit on all loads together.
const largest_size = 1_000_000_000

pub fn PlanSize.quantity(self, name: Str = "k") -> Quantity<Int> {
  if @formula?.write(:power, name) is some(written)
      and written.value?.steps_up(1, largest_size) is some(value) {
    return Quantity { lets: written.lets, text: written.text, value }
  }

  Quantity { text: "{@plain} VA", value: @plain }
}

pub fn PlanRate.quantity(self, name: Str = "k") -> Quantity<Ratio> {
  if @formula?.write(:percentage, name) is some(written)
      and written.value is some(value)
      and value.steps_up(1, 100) is not none {
    return Quantity { lets: written.lets, text: written.text, value }
  }

  Quantity { text: "{@plain}%", value: ratio(@plain, 100) }
}

pub fn PlanTier.volt_amperes(self) -> Int { @width * @scale.volt_amperes }

// The same building with only small, whole numbers, where ties and the ends of tiers are often met.
pub fn Plan.simplified(take self) -> Plan {
  for edit load in @loads { load.size.formula = none }
  for edit factor in @factors {
    factor.rest.formula = none
    for edit tier in factor.tiers {
      tier.scale = :single
      tier.rate.formula = none
    }
  }

  self
}

// A panel is fed by an earlier one, or by none.
pub fn Plan.parent(self, panel: Int) -> Int? {
  parent = @panels[panel].parent_choice % (panel + 1)
  if parent == panel { none } else { parent }
}

pub fn Plan.children(self, parent: Int?) -> List<Int> {
  List.filled_by(panel_count, panel => Int(panel)).filter(panel => @parent(panel) == parent)
}

pub fn Plan.is_within(self, panel: Int, outer: Int) -> Bool {
  panel == outer or (@parent(panel) is some(parent) and @is_within(parent, outer))
}

fn PlanFactor.source(self, name: Str) -> Text {
  rest = @rest.quantity("{name}_rest")
  var lets = rest.lets, tiers = ""
  for at, tier in @tiers {
    end = @tiers[..at + 1].sum(earlier => earlier.volt_amperes())
    keyword = if at == 0 { "first" } else { "next" }
    span = if tier.is_written_by_end {
      "up to {end} VA"
    } else {
      "{keyword} {tier.width} {tier.scale.unit}"
    }

    rate = tier.rate.quantity("{name}_tier{at}")
    lets.add(rate.lets)
    tiers.add("{span} at {rate.text}\n")
  }

  "{lets}category {name} \{\n{tiers}rest at {rest.text}\n}\n"
}

pub fn Plan.source(self) -> Text {
  var text = ""
  for number, factor in @factors { text.add(factor.source("c{number}")) }
  for at, load in @loads { text.add(load.size.quantity("load{at}").lets) }
  for number, panel in @panels {
    if @parent(number) is none or not panel.is_written_in_place { text.add(@panel_source(number)) }
  }

  text
}

fn Plan.panel_source(self, panel: Int) -> Text {
  var text = "panel P{panel} \{\n"
  for child in @children(panel) {
    text.add(
      if @panels[child].is_written_in_place { @panel_source(child) } else { "feed P{child}\n" }
    )
  }

  for at, load in @loads {
    if load.panel == panel {
      size = load.size.quantity("load{at}")
      text.add("load c{load.category} {size.text} on {load.wires.letters}\n")
    }
  }

  text + "}\n"
}
