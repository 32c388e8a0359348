// Reads the words and symbols of a description, and keeps track of the line that they're on.
import scan
import unicode

// Something that's wrong with a description. Lines are counted from 1.
pub data Mistake { line: Int, message: Text }

// Only `start_statement` moves on to another line, so a mistake is reported on its own line.
pub type Reader { scanner: scan.Scanner, pub readonly line: Int = 1 }

const spaces = ascii_set(" \t")
const quote_or_line_end = ascii_set("\"\n")

// Lines have to end in LF alone.
pub fn Reader.new(text: Str) -> Reader { Reader { scanner: scan.new(text) } }

// Skips blank lines and comments. Returns false at the end of the text.
pub fn Reader.start_statement(edit self) -> Bool {
  while @eat("\n") { @line += 1 }
  @peek() is not none
}

// Like `start_statement`, inside a block that has to be closed before the text ends.
pub fn Reader.continue_block(edit self, opening_line: Int) {
  if not @start_statement() {
    fail Mistake { line: opening_line, message: "this '\{' is never closed" }
  }
}

// A statement ends with its line, or with the brace that closes its block.
pub fn Reader.is_at_statement_end(edit self) -> Bool { @peek() is none | some('\n' | '}') }

pub fn Reader.end_statement(edit self) {
  if not @is_at_statement_end() { fail @unexpected("the end of the line") }
}

// Skips spaces and a comment, and returns the character that comes next.
pub fn Reader.peek(edit self) -> Char? {
  @scanner.skip_while(spaces)
  if @scanner.eat("#") { _ = @scanner.eat_until('\n') }
  @scanner.peek()
}

// Consumes the symbol if it comes next.
pub fn Reader.eat(edit self, symbol: Str) -> Bool { @peek() is not none and @scanner.eat(symbol) }

pub fn Reader.expect_symbol(edit self, symbol: Str) {
  if not @eat(symbol) { fail @unexpected("'{symbol}'") }
}

// Consumes the letters, digits and underscores that come next, if there are any.
pub fn Reader.word(edit self) -> Text { @eat_while(is_word_char) }

// Whether a word comes next that doesn't begin with a digit.
pub fn Reader.is_at_identifier(edit self) -> Bool { @peek() is some(char) and is_word_start(char) }

// Returns what `word` would, without consuming it.
pub fn Reader.peek_word(self) -> Text {
  var ahead = copy self
  ahead.word()
}

// Consumes the keyword if it comes next as a whole word.
pub fn Reader.eat_keyword(edit self, keyword: Str) -> Bool {
  @peek_word() == keyword and @eat(keyword)
}

pub fn Reader.expect_keyword(edit self, keyword: Str) {
  if not @eat_keyword(keyword) { fail @unexpected("'{keyword}'") }
}

// Consumes the digits and points that come next, if there are any.
pub fn Reader.numeral(edit self) -> Text {
  numeral = @eat_while(char => char is '0'..='9' | '.')

  // Otherwise `min(area, 3,000)` would be read as `min(area, 3, 0)`.
  var ahead = copy @scanner
  if not numeral.is_empty() and ahead.eat(",") and ahead.peek() is some('0'..='9') {
    fail @mistake(
      "a number can't have a comma in it: write 3000 or 0.8, and max(2, 3) with a space"
    )
  }

  numeral
}

// Reads the name of a panel or a category, such as LP-2.1 or "Plant room".
pub fn Reader.name(edit self, what: Str) -> Text {
  if not @eat("\"") {
    bare = @eat_while(is_name_char)
    if bare.is_empty() { fail @unexpected("the name of a {what}") }
    return bare
  }

  quoted: Text = @scanner.eat_until_one_of(quote_or_line_end)
  if not @scanner.eat("\"") { fail @mistake("this name has no closing quote") }
  if quoted.is_blank() { fail @mistake("a name can't be blank") }
  if quoted.chars.any(char => char.is_unsafe_to_print()) {
    fail @mistake("a name can't have a control character in it")
  }

  quoted
}

pub fn Reader.mistake(self, message: Str) -> Mistake { Mistake { line: @line, message } }

// The mistake of finding whatever comes next, in place of what was expected.
pub fn Reader.unexpected(edit self, expected: Str) -> Mistake {
  found: Text = match @peek() {
    none | some('\n') => "the end of the line"
    some(char) if is_name_char(char) => "'{@eat_while(is_name_char)}'"
    some(char) if char is '!'..='~' => "'{char}'"
    some(char) => "the character U+{Int(char).hex(4).upper_ascii()}"
  }

  @mistake("expected {expected}, but found {found}")
}

fn Reader.eat_while(edit self, accepts: fn(Char) -> Bool) -> Text {
  _ = @peek()
  @scanner.eat_chars_while(accepts)
}

fn is_word_start(char: Char) -> Bool { unicode.is_letter(char) or char == '_' }

fn is_word_char(char: Char) -> Bool { is_word_start(char) or char.is_digit() or is_mark(char) }

// An accent or a vowel sign, which belongs to the letter before it.
fn is_mark(char: Char) -> Bool { unicode.category(char) is :nonspacing_mark | :spacing_mark }

fn is_name_char(char: Char) -> Bool { is_word_char(char) or char is '-' | '.' }
