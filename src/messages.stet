// Words a mistake for the person who has to mend it.
import printf
import ./decoding
import ./source { Mistake }

// Says where the mistake is, as compilers do, and then shows the offending line.
pub fn describe(mistake: Mistake, file_name: Str, input: [u8]) -> Text {
  heading = "{file_name}:{mistake.line}: {mistake.message}"
  offending = decoding.split_lines(input)[mistake.line - 1].utf8_lossy().replace("\t", " ")
  if offending.is_blank() { return heading }
  "{heading}\n  {mistake.line} | {printf.replace_control_chars(offending.trim())}"
}
