// Turns the bytes of a description into text whose lines end in LF alone.
import unicode
import ./source { Mistake }

pub fn decode(input: [u8]) -> Text {
  var text = ""
  for at, bytes in split_lines(input) {
    line = bytes.utf8() else fail Mistake { line: at + 1, message: "this line isn't UTF-8" }
    if line.chars.any(is_doubtful_line_break) {
      fail Mistake { line: at + 1, message: "this line has a line break in it that isn't LF or CR" }
    }

    if at > 0 { text.push('\n') }
    text.add(unicode.nfc(line))  // An accented letter is the same, typed as one character or two.
  }

  text
}

// Only some editors start a new line at these, so there's no telling whether one ends a comment.
fn is_doubtful_line_break(char: Char) -> Bool {
  char is '\u{b}' | '\u{c}' | '\u{85}' | '\u{2028}' | '\u{2029}'
}

// A lone CR ends a line too. Otherwise a comment could hide a load that an editor shows below it.
pub fn split_lines(input: [u8]) -> List<List<u8>> {
  without_mark = input.strip_prefix("\u{feff}") else input
  without_mark.replace("\r\n", "\n").replace("\r", "\n").split('\n').map(line => copy line)
}
