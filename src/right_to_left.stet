// Keeps a name in a script such as Hebrew or Arabic from turning the rest of its line around.
import unicode

// Without a left-to-right mark on each side, a right-to-left name would take the columns beside it
// into its own direction, and the phases would read backwards.
pub fn marked(name: Str) -> Text {
  if name.chars.any(is_right_to_left_letter) { "\u{200e}{name}\u{200e}" } else { name }
}

// Unicode keeps these ranges for right-to-left scripts, and has no such letter outside them.
fn is_right_to_left_letter(char: Char) -> Bool {
  char is '\u{590}'..='\u{8ff}' | '\u{fb1d}'..='\u{fdff}' | '\u{fe70}'..='\u{feff}'
      | '\u{10800}'..='\u{10fff}' | '\u{1e800}'..='\u{1efff}'
    and unicode.is_letter(char)
}
