// Comments, blank lines and line breaks, put into the descriptions of generated buildings.
import unicode
import ../interpreter
import ../source
import ./plans { Plan }

table Filler | text: Str {
  nothing    | ""
  blank_line | "\n"
  comment    | "  # load c0 5 VA on A }"
  hidden     | "\n# panel Old \{\n\t"
}

table LineEnd | text: Str {
  lf          | "\n"
  cr_lf       | "\r\n"
  cr          | "\r"
}

// The proofs take each statement's line on trust from the parser, so this checks it in the text.
test "a misspelled category or feed is reported on the line where it's written" (
  plan: Plan,
  fillers: [Filler; 3],
  line_end: LineEnd,
  choice: u8,
) {
  written = plan.source().lines()
  padded = List.filled_by(written.size, at => written[at] + fillers[at % 3].text).join("\n")
  var lines = padded.lines().map(line => Text(line))
  (keyword, what) = each(("load ", "category"), ("feed ", "panel"))
  uses = List.filled_by(lines.size, at => Int(at)).filter(at => lines[at].starts_with(keyword))
  if uses.is_empty() { return }

  at = uses[Int(choice) % uses.size]
  lines[at].insert(keyword.size, "x")
  name = lines[at].words().get(1) else panic("a name follows the keyword")
  expect interpreter.interpret(lines.join(line_end.text)) fails source.Mistake {
    line: at + 1,
    message: "{what} '{name}' isn't defined",
  }
}

test "comments and blank lines change no figure" (plan: Plan, filler: Filler) {
  padded = plan.source().replace("\n", "{filler.text}\n")
  expect interpreter.interpret(padded) == interpreter.interpret(plan.source())
}

// All of Unicode's white space that doesn't just move along the line. It ends at U+3000.
fn line_breaks() -> List<Char> {
  chars = List.filled_by(0x3001, code => u32(code)).filter_map(code => Char.of(code))
  chars.filter(char => {
    char.is_space() and char != '\t' and unicode.category(char) != :space_separator
  })
}

const all_line_breaks: List<Char> = line_breaks()

// Returns none if the description is refused.
fn report_of(text: Str) -> Text? {
  interpreter.interpret(text).text catch _ { none }
}

test "a statement that looks as if it's below a comment is never silently left out" (
  plan: Plan,
  choice: u8,
) {
  var lines = plan.source().lines().map(line => Text(line))
  lines[Int(choice) % lines.size].insert(0, "# note{each(all_line_breaks)}")
  report = report_of(lines.join("\n"))
  expect report is none or report == interpreter.interpret(plan.source()).text
}
