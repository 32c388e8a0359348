import ./interpreter { View, interpret }

// What would be printed, or else the message about a file called `f`.
pub fn outcome(input: [u8], view: View = :report_in_va) -> Text {
  interpret(input, view).text catch mistake { describe(mistake, "f", input) }
}

test "lines are counted the same way, whatever ends them" {
  input = ["# one", "", "  three  ", ""].join(each("\n", "\r\n", "\r"))
  expect outcome(input)
    == "f:3: expected 'let', 'category', 'panel', 'supply' or 'breakers', but found 'three'\n  3 | three"
}

test "the offending line can't send codes to the terminal" {
  expect outcome("panel\t\u{1b}[8mX").ends_with("\n  1 | panel \u{fffd}[8mX")
}

test "an empty file has no line to show" {
  expect outcome("") == "f:1: this file describes no panels"
}
