// Lays out the report or the schedule as one table, so that its columns line up from feeder to
// feeder.
import unicode { Align }
import ./building { Category }
import ./feeders { Feeder }
import ./kva
import ./phases { PerPhase, Phase }
import ./schedule { Entry }
import ./units { TenthsOfKva, Va }

type Cells = List<Text>

const main_source: Str = "the supply"

// What the user wants the report's figures in.
pub type Unit = va | kva

// How the report writes the figures of a unit.
trait Written {
  const symbol: Str
  figure(amount: Size) -> Text
}

Va is Written {
  symbol = "VA"
  fn figure(amount: Size) -> Text { amount.with_commas() }
}

TenthsOfKva is Written {
  symbol = "kVA"
  fn figure(amount: Size) -> Text { with_one_decimal(amount) }
}

// Each feeder comes before the ones that it supplies.
pub fn format(main_feeders: [Feeder<Va>], categories: [Category], unit: Unit) -> Text {
  var rows = List<Cells>()
  for feeder in main_feeders {
    match unit {
      :va => add_feeder(edit rows, feeder, main_source, categories)
      :kva => add_feeder(edit rows, kva.convert(feeder), main_source, categories)
    }
  }

  lay_out(rows, [:left, :left, :right, :right, :right, :right])
}

fn add_feeder<U: Written>(
  edit rows: List<Cells>,
  feeder: Feeder<U>,
  source: Str,
  categories: [Category],
) {
  if not rows.is_empty() { rows.push([]) }
  heading = "Feeder to {marked(feeder.panel)}, from {marked(source)}"
  rows.push(cells(heading, U.symbol, phase => phase.letter, "Total"))
  for row in feeder.rows {
    add_loads(edit rows, marked(categories[row.category].name), row.raw, row.reduced)
  }

  add_loads(edit rows, "ALL LOADS", feeder.raw(), feeder.reduced())

  for subfeeder in feeder.subfeeders { add_feeder(edit rows, subfeeder, feeder.panel, categories) }
}

fn add_loads<U: Written>(
  edit rows: List<Cells>,
  label: Str,
  raw: PerPhase<U>,
  reduced: PerPhase<U>,
) {
  rows.push(figures("  {label}", "raw", raw))
  rows.push(figures("", "reduced", reduced))
}

fn figures<U: Written>(label: Str, kind: Str, load: PerPhase<U>) -> Cells {
  cells(label, kind, phase => U.figure(load.on(phase)), U.figure(load.total()))
}

fn cells(label: Str, kind: Str, on_phase: fn(Phase) -> Text, total: Str) -> Cells {
  [label, kind, on_phase(:a), on_phase(:b), on_phase(:c), total]
}

// The feeders come in the same order as in the report.
pub fn format_schedule(entries: [Entry]) -> Text {
  var rows: List<Cells> = [
    ["Feeder to", "From", "Volts", "A", "B", "C", "Needs", "Rating", "Status"],
  ]
  for entry in entries { add_entry(edit rows, entry, main_source) }
  lay_out(rows, [:left, :left, :left, :right, :right, :right, :right, :right, :left])
}

fn add_entry(edit rows: List<Cells>, entry: Entry, source: Str) {
  rows.push([
    marked(entry.panel),
    marked(source),
    "{entry.voltages.between_phases.with_commas()}/{entry.voltages.to_neutral.with_commas()}",
    with_one_decimal(entry.tenths.a),
    with_one_decimal(entry.tenths.b),
    with_one_decimal(entry.tenths.c),
    with_one_decimal(entry.needs),
    entry.rating.amperes?.with_commas() else "-",
    entry.rating.status.label,
  ])

  for subfeeder in entry.subfeeders { add_entry(edit rows, subfeeder, entry.panel) }
}

fn with_one_decimal(tenths: Size) -> Text { "{(tenths / 10).with_commas()}.{tenths % 10}" }

// Without a left-to-right mark on each side, a right-to-left name would take the columns beside it
// into its own direction, and the phases would read backwards.
fn marked(name: Str) -> Text {
  if name.chars.any(is_right_to_left_letter) { "\u{200e}{name}\u{200e}" } else { name }
}

// Unicode keeps these ranges for right-to-left scripts, and has no such letter outside them.
fn is_right_to_left_letter(char: Char) -> Bool {
  char is '\u{590}'..='\u{8ff}' | '\u{fb1d}'..='\u{fdff}' | '\u{fe70}'..='\u{feff}'
      | '\u{10800}'..='\u{10fff}' | '\u{1e800}'..='\u{1efff}'
    and unicode.is_letter(char)
}

// This isn't `unicode.format_table`, which leaves out left-to-right marks. No cell needs escaping,
// since a name can't have a control character or a mark of its own.
fn lay_out(rows: [Cells], alignments: [Align]) -> Text {
  var widths = List.filled(alignments.size, 0)
  for row in rows {
    for column, cell in row {
      widths[column] = max(widths[column], unicode.display_width(cell))
    }
  }

  var text = ""
  for row in rows {
    for column, cell in row {
      padding = widths[column] - unicode.display_width(cell)
      if column > 0 { text.add("  ") }
      if alignments[column] is :right { add_spaces(edit text, padding) }
      text.add(cell)
      if alignments[column] is :left and column < row.size - 1 { add_spaces(edit text, padding) }
    }

    text.push('\n')
  }

  text
}

fn add_spaces(edit text: Text, count: Size) {
  for _ in 0..count { text.push(' ') }
}
