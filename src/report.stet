// Lays out the feeders' loads as one table, so that its columns line up from feeder to feeder.
import unicode
import ./building { Category }
import ./feeders { Feeder }
import ./phases { PerPhase, Phase }

type Cells = List<Text>

// Each feeder comes before the ones that it supplies.
pub fn format(main_feeders: [Feeder], categories: [Category]) -> Text {
  var rows = List<Cells>()
  for feeder in main_feeders { add_feeder(edit rows, feeder, "the supply", categories) }
  unicode.format_table(rows, [:left, :left, :right, :right, :right, :right])
}

fn add_feeder(edit rows: List<Cells>, feeder: Feeder, source: Str, categories: [Category]) {
  if not rows.is_empty() { rows.push([]) }
  rows.push(cells("Feeder to {feeder.panel}, from {source}", "VA", phase => phase.letter, "Total"))
  for row in feeder.rows {
    add_loads(edit rows, categories[row.category].name, row.raw, row.reduced)
  }

  add_loads(edit rows, "ALL LOADS", feeder.raw(), feeder.reduced())

  for subfeeder in feeder.subfeeders { add_feeder(edit rows, subfeeder, feeder.panel, categories) }
}

fn add_loads(edit rows: List<Cells>, label: Str, raw: PerPhase, reduced: PerPhase) {
  rows.push(figures("  {label}", "raw", raw))
  rows.push(figures("", "reduced", reduced))
}

fn figures(label: Str, kind: Str, load: PerPhase) -> Cells {
  cells(label, kind, phase => load.on(phase).with_commas(), load.total().with_commas())
}

fn cells(label: Str, kind: Str, on_phase: fn(Phase) -> Text, total: Str) -> Cells {
  [label, kind, on_phase(:a), on_phase(:b), on_phase(:c), total]
}
