// Writes the feeder schedule as a table.
import ./columns { Cells, lay_out }
import ./notation { main_source, with_one_decimal }
import ./right_to_left { marked }
import ./schedule { Entry }

// The feeders come in the same order as in the report.
pub fn format_schedule(entries: [Entry]) -> Text {
  var rows: List<Cells> = [
    ["Feeder to", "From", "Volts", "A", "B", "C", "Needs", "Rating", "Status"],
  ]
  for entry in entries { add_entry(edit rows, entry, main_source) }
  lay_out(rows, [:left, :left, :left, :right, :right, :right, :right, :right, :left])
}

fn add_entry(edit rows: List<Cells>, entry: Entry, source: Str) {
  rows.push([
    marked(entry.panel),
    marked(source),
    "{entry.voltages.between_phases.with_commas()}/{entry.voltages.to_neutral.with_commas()}",
    with_one_decimal(entry.tenths.a),
    with_one_decimal(entry.tenths.b),
    with_one_decimal(entry.tenths.c),
    with_one_decimal(entry.needs),
    entry.rating.amperes?.with_commas() else "-",
    entry.rating.status.label,
  ])

  for subfeeder in entry.subfeeders { add_entry(edit rows, subfeeder, entry.panel) }
}
