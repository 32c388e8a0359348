// Turns the bytes of a description into its report or its schedule, without using any port.
import printf
import unicode
import ./feeders
import ./parser
import ./report
import ./schedule
import ./schedule_text
import ./source { Mistake }
import ./supplies
import ./wiring

// What's to be printed, and whether it shows a rating that's too small.
pub data Output { text: Text, has_too_small: Bool = false }

// Returns the report, or fails with the first mistake that it finds.
pub fn interpret(input: [u8], unit: report.Unit = :va) -> Text {
  description = parser.parse(decode(input))
  building = wiring.connect(description)

  // The report needs no voltages, but a file that gives any has to give them all.
  if not description.supplies.is_empty() { _ = supplies.voltages_by_panel(description) }
  report.format_report(feeders.calculate(building), building.categories, unit)
}

// Like `interpret`, for the feeder schedule.
pub fn interpret_amps(input: [u8]) -> Output {
  description = parser.parse(decode(input))
  building = wiring.connect(description)
  entries = schedule.draw_up(building, supplies.voltages_by_panel(description))
  Output {
    text: schedule_text.format_schedule(entries),
    has_too_small: schedule.has_too_small(entries),
  }
}

// Says where the mistake is, as compilers do, and then shows the offending line.
pub fn describe(mistake: Mistake, file_name: Str, input: [u8]) -> Text {
  heading = "{file_name}:{mistake.line}: {mistake.message}"
  offending = split_lines(input)[mistake.line - 1].utf8_lossy().replace("\t", " ")
  if offending.is_blank() { return heading }
  "{heading}\n  {mistake.line} | {printf.replace_control_chars(offending.trim())}"
}

fn decode(input: [u8]) -> Text {
  var text = ""
  for at, bytes in split_lines(input) {
    line = bytes.utf8() else fail Mistake { line: at + 1, message: "this line isn't UTF-8" }
    if line.chars.any(is_doubtful_line_break) {
      fail Mistake { line: at + 1, message: "this line has a line break in it that isn't LF or CR" }
    }

    if at > 0 { text.push('\n') }
    text.add(unicode.nfc(line))  // An accented letter is the same, typed as one character or two.
  }

  text
}

// Only some editors start a new line at these, so there's no telling whether one ends a comment.
fn is_doubtful_line_break(char: Char) -> Bool {
  char is '\u{b}' | '\u{c}' | '\u{85}' | '\u{2028}' | '\u{2029}'
}

// A lone CR ends a line too. Otherwise a comment could hide a load that an editor shows below it.
fn split_lines(input: [u8]) -> List<List<u8>> {
  without_mark = input.strip_prefix("\u{feff}") else input
  without_mark.replace("\r\n", "\n").replace("\r", "\n").split('\n').map(line => copy line)
}
