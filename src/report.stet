// Lays out the report or the schedule as one table, so that its columns line up from feeder to
// feeder.
import unicode { Align }
import ./building { Category }
import ./feeders { Feeder }
import ./kva
import ./phases { PerPhase, Phase }
import ./schedule { Entry }

type Cells = List<Text>

const main_source: Str = "the supply"

// What the report's figures are shown in.
pub table Unit | symbol: Str {
  va           | "VA"
  kva          | "kVA"
}

// Each feeder comes before the ones that it supplies.
pub fn format(main_feeders: [Feeder], categories: [Category], unit: Unit) -> Text {
  var rows = List<Cells>()
  for feeder in main_feeders {
    match unit {
      :va => add_feeder(edit rows, feeder, main_source, categories, unit)
      :kva => add_feeder(edit rows, kva.convert(feeder), main_source, categories, unit)
    }
  }

  lay_out(rows, [:left, :left, :right, :right, :right, :right])
}

// The feeder's figures are already in whole VA or in tenths of a kVA, as `unit` says.
fn add_feeder(
  edit rows: List<Cells>,
  feeder: Feeder,
  source: Str,
  categories: [Category],
  unit: Unit,
) {
  if not rows.is_empty() { rows.push([]) }
  heading = "Feeder to {marked(feeder.panel)}, from {marked(source)}"
  rows.push(cells(heading, unit.symbol, phase => phase.letter, "Total"))
  for row in feeder.rows {
    add_loads(edit rows, marked(categories[row.category].name), row.raw, row.reduced, unit)
  }

  add_loads(edit rows, "ALL LOADS", feeder.raw(), feeder.reduced(), unit)

  for subfeeder in feeder.subfeeders {
    add_feeder(edit rows, subfeeder, feeder.panel, categories, unit)
  }
}

fn add_loads(edit rows: List<Cells>, label: Str, raw: PerPhase, reduced: PerPhase, unit: Unit) {
  rows.push(figures("  {label}", "raw", raw, unit))
  rows.push(figures("", "reduced", reduced, unit))
}

fn figures(label: Str, kind: Str, load: PerPhase, unit: Unit) -> Cells {
  cells(label, kind, phase => unit.figure(load.on(phase)), unit.figure(load.total()))
}

fn Unit.figure(self, amount: Size) -> Text {
  match self {
    :va => amount.with_commas()
    :kva => with_one_decimal(amount)
  }
}

fn cells(label: Str, kind: Str, on_phase: fn(Phase) -> Text, total: Str) -> Cells {
  [label, kind, on_phase(:a), on_phase(:b), on_phase(:c), total]
}

// The feeders come in the same order as in the report.
pub fn format_schedule(entries: [Entry]) -> Text {
  var rows: List<Cells> = [
    ["Feeder to", "From", "Volts", "A", "B", "C", "Needs", "Rating", "Status"],
  ]
  for entry in entries { add_entry(edit rows, entry, main_source) }
  lay_out(rows, [:left, :left, :left, :right, :right, :right, :right, :right, :left])
}

fn add_entry(edit rows: List<Cells>, entry: Entry, source: Str) {
  rows.push([
    marked(entry.panel),
    marked(source),
    "{entry.voltages.between_phases.with_commas()}/{entry.voltages.to_neutral.with_commas()}",
    with_one_decimal(entry.tenths.a),
    with_one_decimal(entry.tenths.b),
    with_one_decimal(entry.tenths.c),
    with_one_decimal(entry.needs),
    entry.rating.amperes?.with_commas() else "-",
    entry.rating.status.label,
  ])

  for subfeeder in entry.subfeeders { add_entry(edit rows, subfeeder, entry.panel) }
}

fn with_one_decimal(tenths: Size) -> Text { "{(tenths / 10).with_commas()}.{tenths % 10}" }

// Without a left-to-right mark on each side, a right-to-left name would take the columns beside it
// into its own direction, and the phases would read backwards.
fn marked(name: Str) -> Text {
  if name.chars.any(is_right_to_left_letter) { "\u{200e}{name}\u{200e}" } else { name }
}

// Unicode keeps these ranges for right-to-left scripts, and has no such letter outside them.
fn is_right_to_left_letter(char: Char) -> Bool {
  char is '\u{590}'..='\u{8ff}' | '\u{fb1d}'..='\u{fdff}' | '\u{fe70}'..='\u{feff}'
      | '\u{10800}'..='\u{10fff}' | '\u{1e800}'..='\u{1efff}'
    and unicode.is_letter(char)
}

// This isn't `unicode.format_table`, which leaves out left-to-right marks. No cell needs escaping,
// since a name can't have a control character or a mark of its own.
fn lay_out(rows: [Cells], alignments: [Align]) -> Text {
  var widths = List.filled(alignments.size, 0)
  for row in rows {
    for column, cell in row {
      widths[column] = max(widths[column], unicode.display_width(cell))
    }
  }

  var text = ""
  for row in rows {
    for column, cell in row {
      padding = widths[column] - unicode.display_width(cell)
      if column > 0 { text.add("  ") }
      if alignments[column] is :right { add_spaces(edit text, padding) }
      text.add(cell)
      if alignments[column] is :left and column < row.size - 1 { add_spaces(edit text, padding) }
    }

    text.push('\n')
  }

  text
}

fn add_spaces(edit text: Text, count: Size) {
  for _ in 0..count { text.push(' ') }
}
