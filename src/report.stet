// Writes the report as one table, so that its columns line up from feeder to feeder.
import ./building { Category }
import ./columns { Cells, lay_out }
import ./feeders { Feeder }
import ./notation { main_source, with_one_decimal }
import ./phases { PerPhase, Phase }
import ./right_to_left { marked }
import ./units { TenthsOfKva, Va }

// How the report writes the figures of a unit.
trait Written {
  const symbol: Str
  figure(amount: Size) -> Text
}

Va is Written {
  symbol = "VA"
  fn figure(amount: Size) -> Text { amount.with_commas() }
}

TenthsOfKva is Written {
  symbol = "kVA"
  fn figure(amount: Size) -> Text { with_one_decimal(amount) }
}

// Each feeder comes before the ones that it supplies.
pub fn format_report<Unit: Written>(main_feeders: [Feeder<Unit>], categories: [Category]) -> Text {
  var rows = List<Cells>()
  for feeder in main_feeders { add_feeder(edit rows, feeder, main_source, categories) }
  lay_out(rows, [:left, :left, :right, :right, :right, :right])
}

fn add_feeder<Unit: Written>(
  edit rows: List<Cells>,
  feeder: Feeder<Unit>,
  source: Str,
  categories: [Category],
) {
  if not rows.is_empty() { rows.push([]) }
  heading = "Feeder to {marked(feeder.panel)}, from {marked(source)}"
  rows.push(cells(heading, Unit.symbol, phase => phase.letter, "Total"))
  for row in feeder.rows {
    add_loads(edit rows, marked(categories[row.category].name), row.raw, row.reduced)
  }

  add_loads(edit rows, "ALL LOADS", feeder.raw(), feeder.reduced())

  for subfeeder in feeder.subfeeders { add_feeder(edit rows, subfeeder, feeder.panel, categories) }
}

fn add_loads<Unit: Written>(
  edit rows: List<Cells>,
  label: Str,
  raw: PerPhase<Unit>,
  reduced: PerPhase<Unit>,
) {
  rows.push(figures("  {label}", "raw", raw))
  rows.push(figures("", "reduced", reduced))
}

fn figures<Unit: Written>(label: Str, kind: Str, load: PerPhase<Unit>) -> Cells {
  cells(label, kind, phase => Unit.figure(load.on(phase)), Unit.figure(load.total()))
}

fn cells(label: Str, kind: Str, on_phase: fn(Phase) -> Text, total: Str) -> Cells {
  [label, kind, on_phase(:a), on_phase(:b), on_phase(:c), total]
}
