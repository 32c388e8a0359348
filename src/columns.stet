// Lays out rows of text so that their columns line up.
import unicode { Align }

pub type Cells = List<Text>

// This isn't `unicode.format_table`, which leaves out left-to-right marks. No cell needs escaping,
// since a name can't have a control character or a mark of its own.
pub fn lay_out(rows: [Cells], alignments: [Align]) -> Text {
  var widths = List.filled(alignments.size, 0)
  for row in rows {
    for column, cell in row {
      widths[column] = max(widths[column], unicode.display_width(cell))
    }
  }

  var text = ""
  for row in rows {
    for column, cell in row {
      padding = widths[column] - unicode.display_width(cell)
      if column > 0 { text.add("  ") }
      if alignments[column] is :right { add_spaces(edit text, padding) }
      text.add(cell)
      if alignments[column] is :left and column < row.size - 1 { add_spaces(edit text, padding) }
    }

    text.push('\n')
  }

  text
}

fn add_spaces(edit text: Text, count: Size) {
  for _ in 0..count { text.push(' ') }
}
